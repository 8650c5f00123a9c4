import ./sketch

// Returns the top and the bottom of each patch, over a seabed at 20 m.
fn spans(marks: [(Int, Int)], bubbles: Int = 50) -> List<(Int, Int)> {
  over = Spot { number: 1, time: Moment.epoch(), depth: 2000 }
  profile = sketch.profile(marks + [(2000, 220)], bubbles)
  find(profile, over).map(patch => (Int(patch.top), Int(patch.bottom)))
}

test "echoes up to a meter apart are one patch" {
  expect spans([(500, 80), (650, 200), (825, 80)]) == [(500, 700), (825, 875)]
}

test "nothing that touches the seabed or lies below it is a patch" {
  expect spans([(each(1950, 2000, 2050, 2500, 4000), 90)]) == []
  expect spans([(1925, 90)]) == [(1925, 1975)]
}

test "the fringe of the bubbles isn't a patch" {
  expect spans([(325, 70), (500, 70)], bubbles: 300) == [(500, 550)]
}

test "a cloud that has come loose from the surface isn't a patch" {
  expect spans([(175, 200), (225, 150)]) == []
  expect spans([(200, 200)]) == [(200, 250)]
}

test "a shred within a meter of the bubbles isn't a patch, but a thicker echo is" {
  expect spans([(375, 70), (425, 70)], bubbles: 300) == []
  expect spans([(400, 70)], bubbles: 300) == [(400, 450)]
  expect spans([(350, 70), (400, 70), (425, 70)], bubbles: 300) == [(350, 475)]
}

// The same for a ping of 100 m that has no depth.
fn open_spans(marks: [(Int, Int)], least_depth: Depth?) -> List<(Int, Int)> {
  over = Spot { number: 1, time: Moment.epoch(), depth: none }
  find(sketch.profile(marks), over, least_depth).map(patch => (Int(patch.top), Int(patch.bottom)))
}

test "without a depth, an echo of any strength is a patch, but only if the water is known to be deep" {
  marks = [(500, each(48, 255))]
  expect open_spans(marks, 2000) == [(500, 550)]
  expect open_spans(marks, none) == []
}

test "no part of an echo that reaches the least depth, or the ping's end, is a patch" {
  expect open_spans([(1800, 90), (1900, 90), (1950, 90), (3000, 90)], 2000) == [(1800, 1850)]
  expect open_spans([(1925, 90)], 2000) == [(1925, 1975)]
  expect open_spans([(9900, 90), (9950, 90)], 20_000) == []
  expect open_spans([(9925, 90)], 20_000) == [(9925, 9975)]
}
