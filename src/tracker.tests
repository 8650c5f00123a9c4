import ./sketch

type Marks = List<(Int, Int)>

fn Tracker.say(edit self, ms: Int, marks: [(Int, Int)], bubbles: Int = 50) -> Text {
  echo = @follow(Moment.from_ms(ms), sketch.profile(marks, bubbles)) catch loss { return loss.word }
  "{echo.face}"
}

// Returns what's made of each ping, at five pings a second.
fn readings(pings: [Marks]) -> Text {
  var tracker = Tracker(), said = List<Text>()
  for at, marks in pings { said.push(tracker.say(200 * at, marks)) }
  said.join(" ")
}

// The same, for a bare seabed at these depths.
fn over(depths: [Int]) -> Text { readings(depths.map(depth => List.filled(1, (depth, 200)))) }

test "a first sighting needs a second bottom or a second ping" {
  expect over([1000, 1025]) == "unconfirmed 1025"
  expect readings([[(1000, 200), (2000, 80)]]) == "1000"
}

test "a cliff costs one ping, down or up" {
  expect over([500, 500, 4000, 4000, 600, 600])
    == "unconfirmed 500 unconfirmed 4000 unconfirmed 600"
}

test "a cliff to exactly twice the depth is real" {
  expect over([1000, 1000, 2000, 2000]) == "unconfirmed 1000 unconfirmed 2000"
}

test "a steep wall is followed all the way" {
  expect over([500, 500, 800, 1300, 2100, 3000, 3100])
    == "unconfirmed 500 unconfirmed 1300 2100 3000 3100"
  expect over([3000, 3000, 2200, 1400, 700]) == "unconfirmed 3000 unconfirmed 1400 700"
}

test "when the seabed rises by half, its second bottom doesn't take its place" {
  deep: Marks = [(2000, 200), (4000, 80)]
  expect readings([deep, [(1000, 240), (2000, 150)]]) == "2000 1000"
  expect readings([deep, [(1000, 240), (2000, 200)]]) == "2000 ambiguous"
}

test "a lost bottom is unknown, and is picked up again at once" {
  bottom: Marks = [(1000, 200)]
  expect readings([bottom, bottom, [], [(6000, 255)], [(1000, 90)], bottom])
    == "unconfirmed 1000 no-echo unconfirmed no-echo 1000"
}

test "a dense school doesn't take the place of the seabed below it" {
  bottom: Marks = [(2000, 200)]
  expect readings([bottom, bottom, [(700, 255), (2000, 200)], [(1000, 255), (2000, 200)]])
    == "unconfirmed 2000 2000 ambiguous"
}

// A school that's a meter and a half thick, and covers the depth of 10 m.
fn school_at_half(strength: Int) -> Marks { [(900, strength), (950, strength), (1000, strength)] }

test "a seabed under a hard school at half its depth needs a past, or its own second bottom" {
  bottom: Marks = [(2000, 180)]
  under_school = school_at_half(200) + bottom
  expect readings([under_school, under_school]) == "ambiguous ambiguous"
  expect readings([bottom, bottom, under_school]) == "unconfirmed 2000 2000"
  expect readings([under_school + [(4000, 100)]]) == "2000"
}

test "a stray sample doesn't pass for the second bottom of a seabed under a school" {
  var tracker = Tracker(), noisy = sketch.ping(0, school_at_half(200) + [(2000, 180)])
  noisy.strengths[4000 / 25] = 55
  expect tracker.follow(noisy.time, Profile(noisy, echoes.Levels {})) fails :ambiguous
}

test "a third bottom isn't the depth when noise makes it a little stronger than the second" {
  covered: Marks = [(800, 200), (850, 200)] + school_at_half(200) + [(2000, 170), (3000, 180)]
  expect readings([covered, covered]) == "ambiguous ambiguous"
}

test "a ledge at half the depth, with a school on it, doesn't leave its second bottom as the depth" {
  deep: Marks = [(2000, 240), (4000, 100)]
  ledge: Marks = [(800, 200), (850, 200)] + school_at_half(200) + [(2000, 180)]
  expect readings([deep, ledge, ledge]) == "2000 ambiguous ambiguous"
}

test "a seabed that still shows isn't forgotten, however long a school stays at half its depth" {
  bottom: Marks = each([(2000, 180)], [(2000, 180), (4000, 100)])
  said = readings([bottom, bottom] + List.filled(40, bottom + [(1000, 200)]) + [bottom])
  expect said.ends_with(" 2000{" ambiguous".repeat(40)} 2000")
}

test "a ledge at half the depth takes over in five seconds, if the later bounces have changed" {
  bottom: Marks = [(2000, 180), (4000, 100)]
  later: Marks = each([], [(3000, 120), (4000, 80)])
  said = readings([bottom] + List.filled(26, later + [(1000, 240), (2000, 180)]))
  expect said == "2000{" ambiguous".repeat(25)} 1000"
}

test "a seabed that bubbles hid from the start takes over from its second bottom" {
  var tracker = Tracker()
  marks = [(300, 240), (600, 180)]
  for second in 0..7 {
    _ = tracker.say(1000 * second, marks, if second < 2 { 400 } else { 50 })
  }

  expect tracker.say(7000, marks) == "300"
}

test "the second bottom hasn't changed if a swell has only put it out of range" {
  bottom: Marks = [(4950, 180), (9900, 100)]
  under: Marks = [(2500, 200), (5025, 180)]
  expect readings([bottom] + List.filled(30, under)) == "4950{" ambiguous".repeat(30)}"
}

test "a hard school that lifts off the seabed doesn't take the depth with it" {
  bottom: Marks = [(2000, 160)]
  rising = [1900, 1800, 1700, 1600].map(depth => bottom + [(depth, 255)])
  expect readings([bottom, bottom] + rising) == "unconfirmed 2000{" ambiguous".repeat(4)}"
}

test "a school that hangs off the edge of a reef isn't more reef" {
  reef: Marks = [(800, 230), (1600, 140)]
  beyond: Marks = [(800, 150), (3000, 200)]
  expect readings([reef, beyond, beyond]) == "800 unconfirmed 3000"
}

test "a second bottom isn't the depth, however long bubbles hide the first" {
  var tracker = Tracker()
  marks = [(300, 240), (600, 180)]
  expect tracker.say(0, marks) == "300"
  for second in 1..60 {
    expect tracker.say(1000 * second, marks, bubbles: 400) == "bubbles"
  }

  expect tracker.say(60_000, marks) == "300"
}

test "a third bottom gives away a seabed that bubbles have hidden from the start" {
  var tracker = Tracker()
  for ms in [0, 200] {
    expect tracker.say(ms, [(600, 180), (900, 110)], bubbles: 400) == "bubbles"
  }
}

// Returns what's made of the same samples of 25 cm, in the third ping running.
fn settled(strengths: List<ping.Strength>) -> Text {
  var tracker = Tracker(), said = ""
  profile = Profile(ping.Ping { time: Moment.epoch(), spacing: 25, strengths }, echoes.Levels {})
  for at in 0..3 {
    said = "{tracker.follow(Moment.from_ms(200 * at), profile).face}" catch loss { loss.word }
  }

  said
}

test "a third bottom gives away a seabed that's buried in the top meter, and nothing else does" {
  expect settled([255, 250, 245, 240, 120, 0, 170, 90, 0, 110, 0]) == "bubbles"
  expect settled([255, 250, 245, 240, 120, 0, 170, 90, 0, 0, 0]) == "150"
}

test "a third bottom isn't the depth when the surface's echo takes in the first two" {
  expect settled([
    255, 140, 90, 60, 60, 100, 150, 240, 170, 120, 100, 90, 100, 120, 190, 120, 60, 0, 0, 0, 0, 140,
    70,
  ]) == "bubbles"
}

test "a third bottom isn't the depth when each bounce is late by the draft" {
  var tracker = Tracker()
  third: List<ping.Strength> = each([132, 72], [0, 140, 77])
  late = ping.Ping {
    time: Moment.epoch(),
    spacing: 50,
    strengths: [255, 101, 200, 110, 0, 0, 166, 91, 0] + third,
  }

  expect tracker.follow(late.time, Profile(late, echoes.Levels {})) fails :bubbles
}

test "a slight rise in the surface's echo is overlooked if the seabed has its own second bottom" {
  shallow: List<ping.Strength> = [255, 230, 240, 140, 0, 0, 220, 120, 0, 0, 0, 0]
  expect settled(shallow) == "ambiguous"
  expect settled(shallow + [160, 90]) == "150"

  // A third bottom that's late by the draft falls near there too.
  expect settled([255, 213, 170, 200, 110, 43, 0, 0, 170, 93, 0, 0, 0, 0, 140, 77]) == "ambiguous"
}

test "the seabed is forgotten after five seconds, or when the clock goes back" {
  var tracker = Tracker()
  expect tracker.say(1000, [(1000, 200), (2000, 80)]) == "1000"
  (ms, expected) = each((6000, "1000"), (6001, "unconfirmed"), (999, "unconfirmed"))
  expect tracker.say(ms, [(1000, 200)]) == expected
}

// Like `say`, with one sample of full strength at the depth `spike`.
fn Tracker.say_with_spike(edit self, ms: Int, marks: [(Int, Int)], spike: Int) -> Text {
  var noisy = sketch.ping(ms, marks)
  noisy.strengths[spike / 25] = 255
  echo = @follow(noisy.time, Profile(noisy, echoes.Levels {})) catch loss { return loss.word }
  "{echo.face}"
}

test "a stray spike doesn't draw the depth away from a seabed that's still there" {
  var tracker = Tracker()
  for ms in [0, 200] { _ = tracker.say(ms, [(4000, 150)]) }
  expect tracker.say_with_spike(400, [(4000, 150)], each(700, 3850, 4200, 5500)) == "4000"
}

test "a stray spike doesn't stand in for a seabed that's gone" {
  var tracker = Tracker()
  for ms in [0, 200] { _ = tracker.say(ms, [(4000, 150)]) }
  expect tracker.say_with_spike(400, [], 4100) == "unconfirmed"
}

test "a stray spike isn't the second bottom that confirms a school" {
  var tracker = Tracker()
  expect tracker.say_with_spike(0, [(1000, 240)], 2000) == "unconfirmed"
}

test "a seabed that's one sample thick is followed" {
  var tracker = Tracker()
  expect tracker.say_with_spike(0, [], 1000) == "unconfirmed"
  expect tracker.say_with_spike(200, [], 1100) == "1100"
  expect tracker.say_with_spike(400, [], 1300) == "1300"
}

test "a stray sample doesn't confirm a weak, thick echo" {
  var tracker = Tracker()
  var noisy = sketch.ping(0, [(1000, 130), (1050, 100), (1100, 100), (1150, 100)])
  noisy.strengths[2000 / 25] = 55
  expect tracker.follow(noisy.time, Profile(noisy, echoes.Levels {})) fails :unconfirmed
}

type LedgeMeters = Int where 4 <= it <= 30
type SandStrength = Int where 130 <= it <= 200
type Lead = Int where 0 <= it <= 50
type Leads = List<Lead> where 1 <= it.size <= 40

// The ledge's last bounce falls where the sand was, and is as strong.
test "no bounce of a ledge gets the refused depth back by being up to 20 stronger" (
  meters: LedgeMeters,
  strength: SandStrength,
  is_third: Bool,
  first: Lead,
  later: Leads,
) {
  count = if is_third { 3 } else { 2 }
  sand: Marks = [(count * 100 * meters, strength)]
  ledges = ([Int(first)] + later.map(lead => lead - 20)).map(lead => {
    sand + List.filled_by(count - 1, bounce => ((bounce + 1) * 100 * meters, strength + lead))
  })

  said = readings([sand, sand] + ledges + [sand, sand])
  depths = said.words().map(word => word.to_int())
  expect depths.last() == some(some(sand[0].0))
  if depths[2] is none { expect not depths[2..2 + ledges.size].has(sand[0].0) }
}

test "a refused depth is back once it's 21 stronger, even if the ledge is no longer hard" {
  sand: Marks = [(4000, 140)]
  pings = [0, 0, 160, 120, 119, 120].map(strength => sand + [(2000, strength)])
  expect readings(pings) == "unconfirmed 4000 ambiguous ambiguous 4000 4000"
}

test "a weaker school at half the depth doesn't prolong a refusal that it didn't cause" {
  sand: Marks = [(4000, 160)]
  under = sand + [(2000, 150)]
  expect readings([sand, sand, under, under + [(3300, 255)], under])
    == "unconfirmed 4000 4000 ambiguous 4000"
  expect readings([sand, sand, under, under + [(6000, 90)], under])
    == "unconfirmed 4000 4000 ambiguous ambiguous"
}

test "one thick school from a third to two thirds of the depth isn't two bottoms" {
  bottom: Marks = [(1800, 180)]
  under = bottom + List.filled_by(14, at => (600 + 50 * at, 170))
  expect readings([bottom, bottom, under, under]) == "unconfirmed 1800 1800 1800"
}

test "two schools aren't a ledge if one is soft or was there before, or the seabed has its second" {
  sand: Marks = [(3000, 150)]
  (upper, lower): (Marks, Marks) = ([(1000, 250)], [(2000, 190)])
  (before, then) = each(
    (sand, sand + upper + [(2000, 120)]),
    (sand + upper, sand + upper + lower),
    (sand, sand + upper + lower + [(6000, 90)]),
  )

  expect readings([sand, sand, before, then, then]).ends_with(" ambiguous ambiguous")
}

type HalfMeters = Int where 3 <= it <= 15
type SurfPings = Int where 1 <= it <= 10

test "surf over a level seabed never lets a school at half its depth become the depth" (
  half: HalfMeters,
  count: SurfPings,
  strength: SandStrength,
  lead: Lead,
) {
  depth = 200 * half
  bottom: Marks = [(depth, strength), (2 * depth, 129)]
  var tracker = Tracker()
  for at in 0..2 + count + 10 {
    is_surf = 2 <= at < 2 + count
    marks = if at < 2 + count { bottom } else { bottom + [(depth / 2, strength + lead)] }
    said = tracker.say(1000 * at, marks, if is_surf { depth + 100 } else { 50 })
    expect said.to_int() is none or said == "{depth}"
  }
}

test "a step down to twice the depth isn't the second bottom of a soft school at the old depth" {
  reef: Marks = [(800, 140)]
  beyond: Marks = [(800, 110), (1600, 200)]
  expect readings([reef, reef, beyond, beyond]) == "unconfirmed 800 unconfirmed 1600"
}
