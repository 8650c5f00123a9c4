// Whole trips with OPEN: drawn ones against a slow model of its rules, and noisy made-up ones.
import random { Rng }
import ../echoes { Levels }
import ../open_water { Meters }
import ../ping { Draft, Ping, Strength }
import ../schools { Event }
import ../survey { Reading, Survey }
import ../voyage { Layer }

// The tops of the echoes that a ping of 40 m may have. Each is 1.5 m thick, so they never meet, and
// the last reaches the ping's end.
const lanes = [1000, 2300, 2850, 3850]

type Mark = quiet | soft | hard
type Water = calm | bubbly | noisy | garbled
data Scene { marks: List<Mark>, water: Water }

fn Scene.ping(self, ms: Int) -> Ping {
  var strengths: List<Strength> = List.filled(80, 0)
  strengths[0] = 255
  for at in 1..if @water is :bubbly { 6 } else { 2 } { strengths[at] = 100 }
  for lane, mark in @marks {
    for at, strength in [200, 150, 85] {
      if mark is not :quiet {
        strengths[lanes[lane] / 50 + at] = if mark is :hard { strength } else { 90 }
      }
    }
  }

  if @water is :noisy {
    for at in 6..80 {
      strengths[at] = if at % 2 == 0 { 200 } else { 0 }
    }
  }

  Ping { time: Moment.from_ms(ms), spacing: 50, strengths }
}

data Answered { ms: Int, depth: Int, is_since_open: Bool }
data Group { top: Int, id: Int?, hits: Int, number: Int, ms: Int, had_depth: Bool }

// The rules in the fisher's words. It keeps every depth, and takes them from a trip without OPEN or
// DRAFT. `mine`, `given` and `limit` are from the surface.
type Model {
  draft: Draft,
  mine: Int? = none,
  ms: Int = 0,
  given: List<Answered> = [],
  groups: List<Group> = [],
  ids: Int = 0,
}

fn Model.open(edit self, meters: Meters?) {
  @mine = meters.map(it => 100 * it)
  for edit given in @given { given.is_since_open = false }
}

// Returns whether the ping turns it off.
fn Model.note(edit self, ms: Int, reading: Reading) -> Bool {
  if ms < @ms or ms > @ms + 5000 { @given.clear() }
  @ms = ms
  if reading is :known(depth) {
    @given.push(Answered { ms, depth: depth + @draft, is_since_open: true })
  }

  mine = @mine else return false
  times = @given.filter(given => given.is_since_open and given.depth < mine).map(given => given.ms)
  var start = times.size - 1
  while start > 0 and times[start] - times[start - 1] <= 5000 { start -= 1 }
  if start < 0 or times[times.size - 1] - times[start] < 10_000 { return false }
  @mine = none
  true
}

// The depth that fish have to be above, or 0 if the ping isn't searched.
fn Model.limit(self, reading: Reading) -> Int {
  if reading is :known(depth) { return depth + @draft }
  mine = @mine else return 0
  is_overruled = @given.any(given => given.depth < mine and @ms - given.ms <= 5000)
  is_searched = reading is :lost(:no_echo | :ambiguous | :bubbles) and not is_overruled
  if is_searched { min(mine, 4000 + @draft) } else { 0 }
}

fn Model.schools(edit self, number: Int, scene: Scene, reading: Reading) -> List<Text> {
  var told = List<Text>()
  if reading is :known(depth) {
    for id in 1..=@ids {
      if @groups.any(group => group.id == id and not group.had_depth and depth <= group.top + 150) {
        told.push("{id} withdrawn")
      }
    }

    @groups.retain(group => group.had_depth or depth > group.top + 150)
  }

  var below = List<Text>()
  for lane, top in lanes {
    if scene.marks[lane] is :quiet or top + 150 + @draft >= @limit(reading) { continue }
    var seen = Group { top, id: none, hits: 1, number, ms: @ms, had_depth: reading is :known(_) }
    for group in @groups {
      if group.top == top and 0 <= @ms - group.ms <= 5000 {
        seen.hits = max(seen.hits, group.hits + 1)
        seen.id = [seen.id, group.id].filter_map(id => id).min()
      }
    }

    if seen.id is none and seen.hits >= 3 {
      @ids += 1
      seen.id = @ids
    }

    @groups.retain(group => not (group.top == top and 0 <= @ms - group.ms <= 5000))
    @groups.push(seen)
    height = if reading is :known(depth) { "{depth - top - 150}" } else { "unknown" }
    if seen.id is some(id) { below.push("{id} below {top} {height}") }
  }

  for group in @groups {
    if number - group.number >= 3 and group.id is some(id) { told.push("{id} passed") }
  }

  @groups.retain(group => number - group.number < 3)
  told + below
}

fn describe(event: Event) -> Text? {
  match event {
    :below(id, school) => {
      height = school.latest.height_above_seabed().map(length => "{length}") else "unknown"
      "{id} below {school.latest.top} {height}"
    }
    :passed(id, _) => "{id} passed"
    :withdrawn(id) => "{id} withdrawn"
    :joined(_, _) => none
  }
}

fn pick<T: Copy>(edit rng: Rng, choices: [T]) -> T { choices[rng.below(choices.size)] }

test "any trip keeps the rules of OPEN, and has the depths and drop-offs of one without it" (
  seed: u32,
) {
  var rng = random.new(seed), trip = Survey(Levels {}), plain = Survey(Levels {})
  var model = Model { draft: each(0, 49, 50) }
  expect trip.set_draft(model.draft)
  var scene = Scene { marks: List.filled(4, Mark.quiet), water: :calm }, ms = 100_000
  for _ in 0..200 {
    if rng.chance(0.08) {
      meters = Meters.of(pick(edit rng, [0, 11, 12, 23, 24, 25, 29, 30, 31, 100, 100, 4000]))
      trip.set_open(meters)
      model.open(meters)
    }

    if rng.chance(0.4) {
      scene.marks[rng.below(4)] = pick(edit rng, [Mark.quiet, :soft, :soft, :hard])
    }

    scene.water = if rng.chance(0.8) { :calm } else { pick(edit rng, Water.all) }
    ms += if rng.chance(0.85) { 1000 } else { pick(edit rng, [-1, 0, 1, 999, 2500, 5000, 5001]) }
    (answer, without) = if scene.water is :garbled {
      (trip.miss(:strength), plain.miss(:strength))
    } else {
      (trip.hear(scene.ping(ms)), plain.hear(scene.ping(ms)))
    }

    expect answer.depth == without.depth and answer.news.dropoff == without.news.dropoff
    expect answer.news.has_ended_open
      == (scene.water is not :garbled and model.note(ms, without.depth))
    expect answer.news.schools.filter_map(describe)
      == model.schools(answer.number, scene, without.depth)
  }
}

fn surface(fade: Int) -> List<Layer> {
  [Layer { top: 0, flat: 0, fade, strength: 240, is_ragged: true }]
}

test "a school that's 8 m thick in blue water is reported once, and only with OPEN" {
  (spacing, strength) = (each(5, 10, 25, 50), each(90, 120, 170))
  tuna = surface(60) + [Layer { top: 2000, flat: 800, strength }]
  water = List.filled(20, surface(60)) + List.filled(40, tuna) + List.filled(20, surface(60))
  for seed in 0..5 {
    expect voyage.sail(water, spacing, seed).schools == 0

    // In coarse samples, a hard school can pass for the seabed, and its depth then overrules OPEN.
    trip = voyage.sail(water, spacing, seed, open: 100)
    is_overruled = trip.depths.any(depth => depth is not none)
    expect trip.schools == 1 or (is_overruled and spacing >= 25 and strength >= 120)
  }
}

test "neither a wake nor chop is a school in open water" {
  var rng = random.new(1)
  wake = List.filled(60, surface(60) + [Layer { top: 150, flat: 60, strength: 160 }])
  chop = List.filled_by(120, _ => surface(rng.between(200, 500)))
  spacing = each(5, 10, 25)
  for seed in 0..10 {
    expect voyage.sail(wake + chop, spacing, seed, open: 100).schools == 0
  }
}
