import ./sketch

// Returns the top and the bottom of each patch, over a seabed at 20 m.
fn spans(marks: [(Int, Int)], bubbles: Int = 50) -> List<(Int, Int)> {
  over = Sounding { number: 1, time: Moment.epoch(), depth: 2000 }
  profile = sketch.profile(marks + [(2000, 220)], bubbles)
  find(profile, over).map(patch => (Int(patch.top), Int(patch.bottom)))
}

test "echoes up to a meter apart are one patch" {
  expect spans([(500, 80), (650, 200), (825, 80)]) == [(500, 700), (825, 875)]
}

test "nothing that touches the seabed or lies below it is a patch" {
  expect spans([(each(1950, 2000, 2050, 2500, 4000), 90)]) == []
  expect spans([(1925, 90)]) == [(1925, 1975)]
}

test "the fringe of the bubbles isn't a patch" {
  expect spans([(325, 70), (500, 70)], bubbles: 300) == [(500, 550)]
}

test "nor is a cloud that has come loose from the surface" {
  expect spans([(175, 200), (225, 150)]) == []
  expect spans([(200, 200)]) == [(200, 250)]
}

test "a shred within a meter of the bubbles isn't one either, but a thicker echo is" {
  expect spans([(375, 70), (425, 70)], bubbles: 300) == []
  expect spans([(400, 70)], bubbles: 300) == [(400, 450)]
  expect spans([(350, 70), (400, 70), (425, 70)], bubbles: 300) == [(350, 475)]
}
