import ./echoes
import ./sketch

// The depths in one ping that have half a meter of fish.
type Fish = List<Int>

fn describe(event: Event) -> Text {
  match event {
    :below(id, _) => "{id}"
    :joined(id, into) => "{id}>{into}"
    :withdrawn(id) => "{id} withdrawn"
    :passed(id, School { first, latest, thickest }) =>
      "{id} passed {first.number}-{latest.over.number} {thickest.top}..{thickest.bottom}"
  }
}

// Returns the events of each ping, and then those at the end of the stream.
fn story(pings: [Fish], ms: Int = 200) -> List<Text> {
  open_story(pings.map(fish => (fish, some(Depth(3000)))), ms)
}

// The same in water that's said to be 30 m deep, where each ping has its own depth or none.
fn open_story(pings: [(Fish, Depth?)], ms: Int = 200) -> List<Text> {
  var finder = Finder(), told = List<List<Event>>()
  for at, (fish, depth) in pings {
    over = Spot { number: at + 1, time: Moment.from_ms(at * ms), depth }
    found = patches.find(sketch.profile(fish.map(top => (top, 90))), over, least_depth: 3000)
    withdrawn = depth.map(seabed => finder.withdraw(seabed)) else []
    told.push(withdrawn + finder.add(over.number, found, proof_only([])))
  }

  told.push(finder.finish())
  told.map(events => events.map(describe).join(", "))
}

test "a school is reported from its third ping, and summed up where it was thickest" {
  expect story([[500], [500, 550, 600], [575], [650], [], [], []])
    == ["", "", "1", "1", "", "", "1 passed 1-4 500..650", ""]
}

test "scattered echoes aren't a school" {
  expect story([[500], [500], [675], [850], [1500]]).join("") == ""
}

test "a lone fish isn't a school" {
  var finder = Finder(), lone = sketch.ping(0, [])
  lone.strengths[40] = 90
  profile = echoes.Profile(lone, echoes.Levels {})
  for number in 1..10 {
    found = patches.find(profile, Spot { number, time: lone.time, depth: 3000 })
    expect found.size == 1 and finder.add(number, found, proof_only([])).is_empty()
  }
}

test "a school outlasts two missed pings, but not three" {
  expect story([[500], [500], [500], [], [], [500], [], [], [], [500], [500], [500]]) == [
    "",
    "",
    "1",
    "",
    "",
    "1",
    "",
    "",
    "1 passed 1-6 500..550",
    "",
    "",
    "2",
    "2 passed 10-12 500..550",
  ]
}

test "echoes aren't grouped across a pause" {
  expect story([[500], [500], [500]], ms: 5001).join("") == ""
}

test "schools that meet become the older one" {
  expect story([[800], [500, 800], [500, 800], [500, 800], [500, 650, 800]])
    == ["", "", "1", "2, 1", "2>1, 1", "1 passed 1-5 500..850"]
}

test "when a school splits, the larger part keeps its id" {
  whole: Fish = [500, 650, 800, 850]
  split: Fish = [500, 800, 850]
  expect story([whole, whole, whole, split, split, split])
    == ["", "", "1", "1", "1", "2, 1", "2 passed 4-6 500..550, 1 passed 1-6 500..900"]
}

fn adrift(count: Int, fish: Fish) -> List<(Fish, Depth?)> { List.filled(count, (fish, none)) }

test "a school is withdrawn by a depth at or above its underside, and not by a deeper one" {
  expect open_story(adrift(3, [900]) + [([], each(950, 400))])[3..] == ["1 withdrawn", ""]
  expect open_story(adrift(3, [900]) + [([], 951)])[3..] == ["", "1 passed 1-3 900..950"]
}

test "a school can be withdrawn up to the ping in which it would pass" {
  expect open_story(adrift(3, [900]) + adrift(2, []) + [([], 900)])[5..] == ["1 withdrawn", ""]
  expect open_story(adrift(3, [900]) + adrift(3, []) + [([], 900)])[5..]
    == ["1 passed 1-3 900..950", "", ""]
}

test "only a school's last sighting counts toward withdrawing it" {
  expect open_story(adrift(3, [900]) + [([900], 2000), ([], 900)])[4..]
    == ["", "1 passed 1-4 900..950"]
  expect open_story(adrift(3, [900, 950]) + adrift(1, [850]) + [([], 950)])[4..]
    == ["", "1 passed 1-4 900..1000"]
}

test "withdrawals come first, lowest id first" {
  expect open_story(adrift(1, [1500]) + adrift(3, [500, 1200, 1500]) + [([500], 1000)])[3..5]
    == ["2, 3, 1", "1 withdrawn, 3 withdrawn, 2"]
}

test "no later echo carries on a group that was dropped, with an id or without" {
  expect open_story(adrift(3, [900]) + [([800], 900)] + adrift(2, [800]))[3..6]
    == ["1 withdrawn", "", "2"]
  expect open_story(adrift(2, [900]) + [([800], 900)] + adrift(2, [800]))
    == ["", "", "", "", "1", "1 passed 3-5 800..850"]
}

test "every school that's reported ends exactly once" (pings: List<List<u8>>) {
  var finder = Finder(), events = List<Event>()
  for at, fish in pings {
    over = Spot { number: at + 1, time: Moment.epoch(), depth: 3000 }
    profile = sketch.profile(fish.map(place => (500 + Int(place) % 8 * 100, 90)))
    events += finder.add(over.number, patches.find(profile, over), proof_only([]))
  }

  var open = Set<Int>(), count = 0
  for event in events + finder.finish() {
    match event {
      :below(id, _) => if open.add(id) {
        count += 1
        expect id == count
      }
      :passed(id, _) | :withdrawn(id) => expect open.swap_remove(id)
      :joined(id, into) => expect open.swap_remove(id) and open.has(into)
    }
  }

  expect open.is_empty()
}
