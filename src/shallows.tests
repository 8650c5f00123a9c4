import random
import ./echoes { Levels }
import ./ping { Ping, Strength }
import ./survey { Reading, Survey }
import ./voyage { Layer, Voyage }

fn Voyage.has_depth(self) -> Bool { @depths.any(depth => depth is not none) }

test "at most one trip in twenty across a wake in blue water has a depth" {
  set_time_limit(120s)
  spacing = each(5, 10, 25)
  calm: List<Layer> = [Layer { top: 0, flat: 0, fade: 60, strength: 255 }]
  wake = calm + [Layer { top: 150, flat: 60, strength: 160 }]
  water = List.filled(50, calm) + List.filled(20, wake) + List.filled(50, calm)
  trips = List.filled_by(40, seed => voyage.sail(water, spacing, seed))
  expect trips.count(trip => trip.has_depth()) <= 2
}

fn sail_in_chop(ground: List<Layer>, spacing: Int, seed: Int) -> Voyage {
  var rng = random.new(1000 + seed)
  water = List.filled_by(120, _ => {
    ground
      + [Layer { top: 0, flat: 0, fade: rng.between(200, 500), strength: 240, is_ragged: true }]
  })

  voyage.sail(water, spacing, seed)
}

test "and at most one in twenty through chop" {
  set_time_limit(120s)
  spacing = each(5, 10, 25)
  expect List.filled_by(40, seed => sail_in_chop([], spacing, seed)).count(trip => trip.has_depth())
    <= 2
}

type Quarters = Int where 6 <= it <= 14
type Sight = soft | rock | short | nothing | garbled

// One clean ping, in samples of 25 cm. Only rock has a second bottom, and a short ping ends just
// short of where one would have to show.
data Look { sight: Sight, face: Quarters, delay: u8 }

fn Look.answer(self, edit trip: Survey, time: Moment) -> Reading {
  if @sight is :garbled { return trip.miss(:strength).depth }

  var strengths: List<Strength> = List.filled(2 * @face + if @sight is :short { 1 } else { 2 }, 0)
  strengths[0] = 255
  for at in 0..2 {
    if @sight is not :nothing { strengths[@face + at] = 220 }
    if @sight is :rock { strengths[2 * @face + at] = 90 }
  }

  trip.hear(Ping { time, spacing: 25, strengths }).depth
}

// An echo that a ping showed, and how much deeper it was than the one before.
data Seen { time: Moment, depth: Int, step: Int }

fn Seen.leads_to(self, next: Seen) -> Bool {
  (slack, furthest) = (75 + @depth / 20, @depth + 2 * @step)
  next.time - @time <= 5s
    and min(@depth, furthest) - slack <= next.depth <= max(@depth, furthest) + slack
}

test "a new depth of under 3 m is given just when two pings running have its second bottom" (
  looks: List<Look>,
) {
  var trip = Survey(Levels {}), time = Moment.epoch()
  var given = List<Seen>(), last: Seen? = none, witness: Seen? = none
  for look in looks {
    time += 100ms + 22ms * Int(look.delay)
    reading = look.answer(edit trip, time)
    before = witness.take()
    if look.sight is :nothing { last = none }
    if look.sight is :nothing | :garbled { continue }

    depth = 25 * look.face
    step = if last is some(seen) and time - seen.time <= 5s { depth - seen.depth } else { 0 }
    now = Seen { time, depth, step }
    if depth >= 300 or given.any(seen => seen.leads_to(now)) {
      is_borne_out = look.sight is :rock or (last is some(seen) and seen.leads_to(now))
      expect reading == :known(depth) or (reading == :lost(:unconfirmed) and not is_borne_out)
    } else if look.sight is :soft {
      expect reading == :lost(:bubbles)
    } else if before is some(seen) and seen.leads_to(now) {
      expect reading == :known(depth)
    } else {
      expect reading == :lost(:unconfirmed)
    }

    last = now
    if look.sight is not :soft { witness = now }
    if reading is :known(_) { given.push(now) }
  }
}
