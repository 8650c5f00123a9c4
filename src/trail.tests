import ./cover
import ./echoes { Levels }
import ./ping { Ping, Strength }

// Returns a ping of 60 m, whose one echo has a strength of 220 from `face` down to `foot`, and of
// 170 for the length `fish` above that.
fn one_echo(face: Int, foot: Int, fish: Int = 0) -> Profile {
  strengths: List<Strength> = List.filled_by(240, at => {
    if face <= 25 * at < foot { 220 } else if face - fish <= 25 * at < face { 170 } else { 0 }
  })

  cover.look_under(Ping { time: Moment.epoch(), spacing: 25, strengths }, Levels {}, none)
}

// Adds such a ping, and returns "+" if its face is believed.
fn Trail.say(edit self, ms: Int, face: Int, foot: Int, fish: Int = 0) -> Text {
  profile = one_echo(face, foot, fish)
  previous = @marks.last_items(1).map(mark => mark.echo)
  if @add(Moment.from_ms(ms), profile, profile.echoes[0], previous) { "+" } else { "-" }
}

// Each ping is a face and a foot, in meters.
fn verdicts(pings: [(Int, Int)], ms: Int = 500) -> Text {
  var trail = Trail(), said = ""
  for at, (face, foot) in pings { said += trail.say(at * ms, 100 * face, 100 * foot) }
  said
}

test "a long echo is a wall once it has moved a meter in three seconds" {
  expect verdicts([(40, 44), (41, 45), (42, 46), (41, 45)], ms: each(200, 3000)) == "-+++"
  expect verdicts([(40, 44), (41, 45), (42, 46)], ms: 3001) == "---"
}

test "a boat that stops over a wall loses the depth" {
  expect verdicts([(40, 44), (41, 45), (41, 45), (41, 45), (41, 45)], ms: 1000) == "-+++-"
}

test "a jump to another long echo isn't a wall" {
  expect verdicts([(40, 44), (15, 19), (15, 19)]) == "---"
}

test "two jumps aren't a wall, unless they go the same way by 10 m at most, in pings running" {
  expect verdicts([(20, 23), (30, 33), (40, 43), (50, 53)]) == "--++"
  expect verdicts([(20, 23), (31, 34), (42, 45), (53, 56)]) == "----"
  expect verdicts([(20, 23), (28, 31), (20, 23), (28, 31)]) == "----"
  expect verdicts([(20, 23), (28, 31), (28, 31), (36, 39), (36, 39)]) == "-----"
}

test "neither a swell nor a slow drift counts as a wall's first leap" {
  expect verdicts([(42, 45), (41, 44), (41, 44), (33, 36)]) == "-++-"
  expect verdicts([(42, 43), (41, 42), (33, 36), (33, 36)]) == "++--"
}

test "nothing is carried across a pause or a change of the clock" {
  expect verdicts([(40, 44), (43, 47)], ms: each(5001, -1)) == "--"
}

test "a school at the foot of a wall isn't more wall" {
  expect verdicts([(38, 42), (39, 43), (40, 41), (37, 41), (36, 41)]) == "-++--"
}

test "a school that grows on a seabed at the very end of the range isn't a wall" {
  expect verdicts([(59, 60), (59, 60), (59, 60), (56, 60), (55, 60), (56, 60)]) == "+++---"
  expect verdicts([(59, 60), (58, 60), (57, 60), (56, 60), (55, 60), (54, 60)]) == "++++++"
}

test "a wall that rises from near the end of the range is one, since its echo reaches deeper" {
  expect verdicts([(58, 59), (58, 59), (58, 59), (56, 60), (55, 60), (54, 60)]) == "++++++"
  expect verdicts([(58, 59), (58, 59), (58, 60), (56, 60), (55, 60), (54, 60)]) == "++-+++"
}

test "a school that was seen to arrive isn't made a wall by the swell" {
  expect verdicts([(40, 41), (35, 41), (36, 42), (37, 43), (36, 42), (35, 41)]) == "+-----"
}

test "a school that's only beginning to grow isn't made a wall by the swell" {
  var trail = Trail()
  expect trail.say(0, 4000, 4050) + trail.say(500, 3900, 3950) + trail.say(1000, 3725, 3900)
    == "++-"
}

test "a school isn't a wall if it grows at the far end of the swell from the first sighting" {
  var trail = Trail()
  for at, face in [4200, 4150, 4100, 4050] { _ = trail.say(500 * at, face, face + 50) }
  expect trail.say(2000, 3850, 4050) == "-"
}

test "a school isn't a wall if it kept the depth in doubt while the swell moved the seabed" {
  var trail = Trail()
  _ = trail.say(0, 4200, 4250)
  for at in 1..=4 {
    trail.renew(Moment.from_ms(500 * at), one_echo(4200 - 50 * at, 4250 - 50 * at).echoes[0])
  }

  expect trail.say(2500, 3600, 4050) + trail.say(3000, 3700, 4150) == "--"
}

test "a step in a wall's echo is only believed once it has lasted" {
  var trail = Trail()
  fish = [0, 0, 200, 0, 200, 200, 200, 200]
  said = List.filled_by(fish.size, at => {
    trail.say(200 * at, 3000 + 100 * at + fish[at], 3500 + 100 * at, fish[at])
  })

  expect said.join("") == "-+-+---+"
}

test "the trail stays short, however fast the pings come" {
  ms = each(0, 1, 200)
  var trail = Trail()
  for at in 0..500 { _ = trail.say(at * ms, 4000, 4050) }
  expect trail.marks.size <= 26
}
