import random
import ./echoes { Levels }
import ./flat { Bottom }
import ./ping { Ping, Strength }
import ./sketch
import ./survey { Reading, Survey }
import ./voyage { Layer, Voyage }

fn Voyage.has_depth(self) -> Bool { @depths.any(depth => depth is not none) }

test "at most one trip in twenty across a wake in blue water has a depth" {
  set_time_limit(120s)
  spacing = each(5, 10, 25)
  calm: List<Layer> = [Layer { top: 0, flat: 0, fade: 60, strength: 255 }]
  wake = calm + [Layer { top: 150, flat: 60, strength: 160 }]
  water = List.filled(50, calm) + List.filled(20, wake) + List.filled(50, calm)
  trips = List.filled_by(40, seed => voyage.sail(water, spacing, seed))
  expect trips.count(trip => trip.has_depth()) <= 2
}

fn sail_in_chop(ground: List<Layer>, spacing: Int, seed: Int) -> Voyage {
  var rng = random.new(1000 + seed)
  water = List.filled_by(120, _ => {
    ground
      + [Layer { top: 0, flat: 0, fade: rng.between(200, 500), strength: 240, is_ragged: true }]
  })

  voyage.sail(water, spacing, seed)
}

test "at most one trip in twenty through chop in blue water has a depth" {
  set_time_limit(120s)
  spacing = each(5, 10, 25)
  expect List.filled_by(40, seed => sail_in_chop([], spacing, seed)).count(trip => trip.has_depth())
    <= 2
}

type Quarters = Int where 6 <= it <= 14
type Sight = soft | rock | short | nothing | garbled

// One clean ping, in samples of 25 cm. Only rock has a second bottom, and a short ping ends just
// short of where one would have to show.
data Look { sight: Sight, face: Quarters, delay: u8 }

fn Look.answer(self, edit trip: Survey, time: Moment) -> Reading {
  if @sight is :garbled { return trip.miss(:strength).depth }

  var strengths: List<Strength> = List.filled(2 * @face + if @sight is :short { 1 } else { 2 }, 0)
  strengths[0] = 255
  for at in 0..2 {
    if @sight is not :nothing { strengths[@face + at] = 220 }
    if @sight is :rock { strengths[2 * @face + at] = 90 }
  }

  trip.hear(Ping { time, spacing: 25, strengths }).depth
}

// An echo that a ping showed, and how much deeper it was than the one before.
data Seen { time: Moment, depth: Int, step: Int }

fn Seen.leads_to(self, next: Seen) -> Bool {
  (slack, furthest) = (75 + @depth / 20, @depth + 2 * @step)
  next.time - @time <= 5s
    and min(@depth, furthest) - slack <= next.depth <= max(@depth, furthest) + slack
}

test "a new depth of under 3 m is given just when two pings running have its second bottom" (
  looks: List<Look>,
) {
  var trip = Survey(Levels {}), time = Moment.epoch()
  var given = List<Seen>(), last: Seen? = none, witness: Seen? = none
  for look in looks {
    time += 100ms + 22ms * Int(look.delay)
    reading = look.answer(edit trip, time)
    before = witness.take()
    if look.sight is :nothing { last = none }
    if look.sight is :nothing | :garbled { continue }

    depth = 25 * look.face
    step = if last is some(seen) and time - seen.time <= 5s { depth - seen.depth } else { 0 }
    now = Seen { time, depth, step }
    if depth >= 300 or given.any(seen => seen.leads_to(now)) {
      is_borne_out = look.sight is :rock or (last is some(seen) and seen.leads_to(now))
      expect reading == :known(depth) or (reading == :lost(:unconfirmed) and not is_borne_out)
    } else if look.sight is :soft {
      expect reading == :lost(:bubbles)
    } else if before is some(seen) and seen.leads_to(now) {
      expect reading == :known(depth)
    } else {
      expect reading == :lost(:unconfirmed)
    }

    last = now
    if look.sight is not :soft { witness = now }
    if reading is :known(_) { given.push(now) }
  }
}

type Shoal = Int where 150 <= it < 300

test "any shallow seabed with a second bottom gets its depth from its second ping on" (
  bottom: Bottom,
  truth: Shoal,
  seed: u16,
) {
  (spacing, bounces) = (each(5, 10, 25), max(bottom.bounces, 2))
  var rng = random.new(seed), trip = Survey(Levels {})
  for number in 0..4 {
    heard = Bottom { ..bottom, bounces }.ping(edit rng, number, spacing, truth, _ => 0)
    reading = trip.hear(heard).depth

    // A tail that runs on into its bounces may be refused as a school, or hide its second bottom.
    is_one_echo = bottom.shape is :tail and truth + bottom.draft < 200 + spacing
    (second, near) = ((2 * truth + bottom.draft) / spacing, 25.ceil_div(spacing))
    shows = heard.strengths[second..second + near].all(strength => {
      heard.strengths[second - near..second].all(tail => strength > tail + 30)
    })

    if is_one_echo and (reading == :lost(:ambiguous) or not shows) { return }

    // Noise can put a hard bounce's face so deep that it's a rival, as it can at any depth.
    if bottom.is_noisy and reading == :lost(:ambiguous) { return }

    expect reading
      == if number == 0 { :lost(:unconfirmed) } else { :known(truth / spacing * spacing) }
  }
}

// Returns what's made of each ping, when they come `ms` apart.
fn readings(pings: [Ping], ms: Int = 500) -> Text {
  var trip = Survey(Levels {}), said = List<Text>()
  for at, heard in pings {
    said.push(match trip.hear(Ping { ..heard, time: Moment.from_ms(ms * at) }).depth {
      :known(depth) => "{depth}"
      :lost(loss) => loss.word
      :unreadable(flaw) => flaw.word
    })
  }

  said.join(" ")
}

fn rock(depth: Int, bubbles: Int = 50) -> Ping {
  sketch.ping(0, [(depth, 220), (2 * depth, 160)], bubbles)
}

fn mud(depth: Int) -> Ping { sketch.ping(0, [(depth, 160)]) }

test "a second bottom counts when noise has made it the stronger" {
  heard = sketch.ping(0, [(200, 200), (400, 210)])
  expect readings([heard, heard, heard]) == "unconfirmed 200 200"
}

test "a second bottom counts when it comes up out of the seabed's tail, but the tail alone doesn't" {
  (second, expected) = each((140, "unconfirmed 125 125"), (70, "bubbles bubbles bubbles"))
  heard = sketch.ping(0, [(125, 220), (175, 140), (225, 90), (275, second)])
  expect readings([heard, heard, heard]) == expected
}

test "a second bottom counts when noise has put its face too deep" {
  bottom = Bottom { shape: :block, strength: 200, fall: 67, bounces: 3, draft: 50, is_noisy: true }
  var rng = random.new(2)
  pings = List.filled_by(4, number => bottom.ping(edit rng, number, 10, 225, _ => 0))
  expect readings(pings) == "unconfirmed 220 220 220"
}

test "one faint sample is a second bottom, unless the noise below it is stronger" {
  (noise, expected) = each((0, "unconfirmed 200"), (55, "unconfirmed 200"), (56, "bubbles bubbles"))
  var heard = mud(200)
  heard.strengths[400 / 25] = 55
  heard.strengths[3000 / 25] = noise
  expect readings([heard, heard]) == expected
}

test "a shoal whose depth was held back is still known by its bounce under surf" {
  surf = rock(200, bubbles: 300)
  expect readings([rock(200), surf, surf]) == "unconfirmed bubbles bubbles"
}

test "a shoal that was only followed under surf for over 5 s is new again" {
  (seconds, expected) = each((4, "200 200"), (5, "unconfirmed 200"))
  calm = [rock(200), rock(200)]
  said = readings(calm + List.filled(seconds, rock(200, bubbles: 300)) + calm, ms: 1000)
  expect said == "unconfirmed 200{" bubbles".repeat(seconds)} {expected}"
}

test "soft ground is picked up again beyond a hole, until 5 s have passed" {
  (seconds, expected) = each((3, "250"), (4, "bubbles"))
  pings = [mud(300), mud(300), mud(250)] + List.filled(seconds, mud(800)) + [mud(250), mud(250)]
  expect readings(pings, ms: 1000).ends_with(" {expected}")
}

test "a wall that steepens is followed into the shallows, with no second bottom" {
  wall = [600, 500, 400, 375, 225, 150].map(top => {
    sketch.ping(0, List.filled_by(6, at => (top + 50 * at, 220)))
  })

  expect readings(wall) == "ambiguous 500 400 375 225 150"
}

test "the depths that were given are forgotten when the clock goes back" {
  var trip = Survey(Levels {})
  said = [0, 1000, 2000, 1500, 2500].map(ms => {
    heard = if ms % 1000 == 0 { rock(200) } else { mud(200) }
    trip.hear(Ping { ..heard, time: Moment.from_ms(ms) }).depth
  })

  expect said[2..] == [:known(200), :lost(:bubbles), :lost(:bubbles)]
}

test "the depths that were given don't pile up when the clock runs slowly or stands still" {
  var recent = RecentDepths()
  ms = each(0, 1, 60, 200)
  for at in 0..10_000 {
    time = Moment.from_ms(ms * at)
    recent.forget(time)
    recent.add(Sighting { time, depth: 100 + at % 200, peak: 200, is_spike: false })
    expect recent.sightings.size <= 52 and recent.sightings.last()?.time == time
  }
}
