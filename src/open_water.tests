// Each ping is a time in milliseconds, and the depth that it was given, if any.
fn OpenWater.sail(edit self, pings: [(Int, Size?)]) {
  for (ms, depth) in pings { expect not @note(Moment.from_ms(ms), depth) }
}

// Whether the last of these pings is searched. It's the same if OPEN 100 only comes before that
// one.
fn is_searched(pings: [(Int, Size?)]) -> Bool {
  var early = OpenWater(), late = OpenWater()
  early.set(100)
  early.sail(pings)
  late.sail(pings[..pings.size - 1])
  late.set(100)
  late.sail(pings.last_items(1))
  expect early.least_depth() == late.least_depth()
  early.least_depth() == 10_000
}

test "a shallower depth overrules the fisher's for 5 s, exactly 5 s included" {
  expect not is_searched([(1000, 9999), (each(1000, 6000), none)])
  expect is_searched([(1000, 9999), (3000, none), (6001, none)])
}

test "a depth that's as deep as the fisher's, or deeper, doesn't overrule it" {
  expect is_searched([(1000, each(10_000, 10_001)), (1001, none)])
}

test "a deeper depth doesn't end the 5 s after a shallower one, however soon it comes" {
  expect not is_searched([(0, 20_000), (1, 5000), (2, 20_000), (3, 20_000), (5001, none)])
}

test "OPEN is overruled for 5 s from the last shallower depth, even if it isn't the shallowest" {
  expect not is_searched([(0, 5000), (3000, each(4000, 5000, 9000)), (8000, none)])
}

test "a clock that goes back forgets the depths, but leaves OPEN on" {
  expect is_searched([(1000, 5000), (4000, none), (each(0, 1000, 3999), none)])
}

test "the depths are compared with the latest OPEN, and outlast OPEN off" {
  var open = OpenWater()
  open.set(100)
  open.sail([(0, 5000)])
  open.set(50)
  expect open.least_depth() == 5000
  open.set(none)
  expect open.least_depth() is none
  open.set(51)
  expect open.least_depth() is none
}

test "a clock that stands still doesn't make the depths pile up" {
  var open = OpenWater()
  for depth in 100..10_000 { open.sail([(0, depth)]) }
  expect open.recent.size == 99
}

// Returns the time of the ping that turns OPEN 100 off. Each has a time and a depth in meters.
fn turns_off_at(pings: [(Int, Int)]) -> Int? {
  var open = OpenWater()
  open.set(100)
  for (ms, meters) in pings {
    has_ended = open.note(Moment.from_ms(ms), 100 * meters)
    expect has_ended == (open.at_least is none)
    if has_ended { return ms }
  }

  none
}

fn shoal(times: [Int]) -> List<(Int, Int)> { times.map(ms => (ms, 99)) }

test "OPEN turns itself off once shallower depths span 10 s" {
  expect turns_off_at(shoal([0, 5000, 9999, 10_000])) == 10_000
  expect turns_off_at(shoal([0, 5000, 10_000])) == 10_000
}

test "deeper depths neither break nor lengthen the 10 s that turn OPEN off" {
  expect turns_off_at([(0, 99), (2000, 100), (5000, 9), (8000, 99), (10_000, 100), (11_000, 99)])
    == 11_000
}

test "the 10 s that turn OPEN off begin again after a gap of over 5 s, or a clock that goes back" {
  expect turns_off_at([(0, 99), (3000, 100)] + shoal([5001, 10_000, 15_000, 15_001])) == 15_001
  expect turns_off_at(shoal([0, 5001, 10_000, 15_000, 15_001])) == 15_001
  expect turns_off_at(shoal([0, 5000, 4999, 9999, 14_998, 14_999])) == 14_999
}

test "the 10 s that turn OPEN off begin again after any OPEN, even of the same depth" {
  var open = OpenWater()
  open.set(100)
  open.sail([(0, 5000), (5000, 5000)])
  open.set(100)
  open.sail([(6000, 5000), (11_000, 5000), (15_999, 5000)])
  expect open.note(Moment.from_ms(16_000), 5000)
  open.sail([(17_000, 5000)])
}
