import ./ping
import ./sketch

fn chosen(marks: [(Int, Int)], bubbles: Int = 50) -> Int {
  choose(sketch.profile(marks, bubbles), none, []).face
}

test "a second bottom is passed over, even when it's as strong as the first" {
  expect chosen([(1000, 255), (each(1950, 2000, 2050), each(100, 200, 255))]) == 1000
}

test "a second bottom is passed over when it's the stronger, with a fourth to back it up" {
  expect chosen([(1000, 200), (2000, 220), (4000, 80)]) == 1000
}

test "a second bottom is passed over when coarse samples make it two samples late" {
  coarse = ping.Ping {
    time: Moment.epoch(),
    spacing: 100,
    strengths: [255, 0, 0, 200, 110, 0, 0, 0, 170, 93],
  }

  expect choose(Profile(coarse, echoes.Levels {}), none, []).face == 300
}

test "a whole train of bounces in shallow water is passed over" {
  expect chosen(List.filled_by(7, bounce => (300 * (bounce + 1), 255))) == 300
}

test "a school at half the depth doesn't make the seabed a second bottom" {
  expect chosen([(1000, each(90, 150)), (2000, 230)]) == 2000
}

test "a stronger school just above the seabed doesn't make it a bounce" {
  expect chosen([(3850, 220), (4000, 200)]) == 4000
}

test "a second bottom tells the seabed from a stronger school" {
  expect chosen([(700, 255), (2000, 200), (4000, 90)]) == 2000
  expect chosen([(700, 255), (2000, 200)]) fails :ambiguous
}

test "the seabed is found under bubbles that are stronger than it" {
  expect chosen([(800, 140)], bubbles: 400) == 800
}

test "the bounce of a seabed that's too shallow to measure isn't a depth" {
  expect chosen([(75, 255), (175, 200)], bubbles: 25) fails :no_echo
}

test "a ping without a seabed says why" {
  expect chosen([(1000, 127)]) fails :no_echo
  expect chosen([], bubbles: each(400, 10_000)) fails :bubbles
  expect chosen(List.filled_by(20, at => (300 + 125 * at, 130 + 5 * at))) fails :noise
}
