import ./echoes
import ./sketch

// The depths in one ping that have half a meter of fish.
type Fish = List<Int>

fn describe(event: Event) -> Text {
  match event {
    :below(id, _) => "{id}"
    :joined(id, into) => "{id}>{into}"
    :passed(id, School { first, latest, thickest }) =>
      "{id} passed {first.number}-{latest.over.number} {thickest.top}..{thickest.bottom}"
  }
}

// Returns the events of each ping, and then those at the end of the stream.
fn story(pings: [Fish], ms: Int = 200) -> List<Text> {
  var finder = Finder(), told = List<List<Event>>()
  for at, fish in pings {
    over = Spot { number: at + 1, time: Moment.from_ms(at * ms), depth: 3000 }
    found = patches.find(sketch.profile(fish.map(depth => (depth, 90))), over)
    told.push(finder.add(over.number, found, proof_only([])))
  }

  told.push(finder.finish())
  told.map(events => events.map(describe).join(", "))
}

test "a school is reported from its third ping, and summed up where it was thickest" {
  expect story([[500], [500, 550, 600], [575], [650], [], [], []])
    == ["", "", "1", "1", "", "", "1 passed 1-4 500..650", ""]
}

test "scattered echoes aren't a school" {
  expect story([[500], [500], [675], [850], [1500]]).join("") == ""
}

test "a lone fish isn't a school" {
  var finder = Finder(), lone = sketch.ping(0, [])
  lone.strengths[40] = 90
  profile = echoes.Profile(lone, echoes.Levels {})
  for number in 1..10 {
    found = patches.find(profile, Spot { number, time: lone.time, depth: 3000 })
    expect found.size == 1 and finder.add(number, found, proof_only([])).is_empty()
  }
}

test "a school outlasts two missed pings, but not three" {
  expect story([[500], [500], [500], [], [], [500], [], [], [], [500], [500], [500]]) == [
    "",
    "",
    "1",
    "",
    "",
    "1",
    "",
    "",
    "1 passed 1-6 500..550",
    "",
    "",
    "2",
    "2 passed 10-12 500..550",
  ]
}

test "echoes aren't grouped across a pause" {
  expect story([[500], [500], [500]], ms: 5001).join("") == ""
}

test "schools that meet become the older one" {
  expect story([[800], [500, 800], [500, 800], [500, 800], [500, 650, 800]])
    == ["", "", "1", "2, 1", "2>1, 1", "1 passed 1-5 500..850"]
}

test "when a school splits, the larger part keeps its id" {
  whole: Fish = [500, 650, 800, 850]
  split: Fish = [500, 800, 850]
  expect story([whole, whole, whole, split, split, split])
    == ["", "", "1", "1", "1", "2, 1", "2 passed 4-6 500..550, 1 passed 1-6 500..900"]
}

test "every school that's reported ends exactly once" (pings: List<List<u8>>) {
  var finder = Finder(), events = List<Event>()
  for at, fish in pings {
    over = Spot { number: at + 1, time: Moment.epoch(), depth: 3000 }
    profile = sketch.profile(fish.map(place => (500 + Int(place) % 8 * 100, 90)))
    events += finder.add(over.number, patches.find(profile, over), proof_only([]))
  }

  var open = Set<Int>(), count = 0
  for event in events + finder.finish() {
    match event {
      :below(id, _) => if open.add(id) {
        count += 1
        expect id == count
      }
      :passed(id, _) => expect open.swap_remove(id)
      :joined(id, into) => expect open.swap_remove(id) and open.has(into)
    }
  }

  expect open.is_empty()
}
