import random
import ./flat { Bottom, Grain }
import ./schools { School }
import ./sea
import ./trips/drawn { Density, Percent, Sand }
import ./voyage { Layer, level_ground }

// Interference is only added where samples are fine enough to tell it from a real echo. The tests
// of the tracker have the cases that can be told apart in coarse ones.
fn sail(seed: Int, spacing: Int) -> List<Answer> {
  var rng = random.new(seed), trip = Survey(Levels {})
  List.filled_by(sea.length, at => trip.hear(sea.ping(edit rng, at, spacing, spacing < 15)))
}

fn expect_true_depths(answers: [Answer], error: Int) {
  var missed = 0
  for at, answer in answers {
    expect answer.number == at + 1
    if answer.depth is :known(depth) {
      expect (depth - sea.depth_at(at)).abs() <= error
    } else if sea.depth_at(at) < sea.range and not sea.is_in_surf(at) {
      missed += 1
    }
  }

  expect missed <= sea.length * 3 / 100
}

fn expect_true_dropoffs(answers: [Answer], error: Int) {
  slopes = answers.filter_map(answer => answer.news.dropoff)
  expect slopes.map(slope => slope.is_down()) == [false, true, true, false]
  outer_wall = slopes[1]
  expect (outer_wall.from.depth - 280).abs() <= error
  expect (outer_wall.to.depth - 4000).abs() <= error
}

fn expect_true_schools(answers: [Answer], error: Int) {
  var passed = List<School>()
  for event in answers.flat_map(answer => answer.news.schools) {
    if event is :passed(_, school) { passed.push(school) }
  }

  expect passed.size == sea.shoals.size
  for at, shoal in sea.shoals {
    patch = passed[at].thickest
    true_height = sea.depth_at(patch.over.number - 1) - shoal.middle - shoal.thickness / 2
    expect shoal.first < patch.over.number <= shoal.last
    expect (patch.thickness() - shoal.thickness).abs() <= error
    expect patch.height_above_seabed() is some(height) and (height - true_height).abs() <= error
  }
}

test "a noisy trip over a reef gives its true depths, drop-offs and schools" {
  set_time_limit(120s)
  spacing = each(5, 10, 25, 50)
  answers = sail(each(0..10), spacing)
  error = spacing + 20
  expect_true_depths(answers, error)
  expect_true_dropoffs(answers, error)
  expect_true_schools(answers, error)
}

// A ping that's short and soon after the last, so that generated ones often bear on each other.
data Step { delay: u8, is_coarse: Bool, strengths: List<u8> } where strengths.size <= 40

test "any pings keep the rules" (steps: List<Step>) {
  var trip = Survey(Levels {}), time = Moment.epoch()
  for step in steps {
    spacing = if step.is_coarse { 100 } else { 25 }
    for _ in 0..4 {
      time += Duration.from_ms(step.delay)
      answer =
        trip.hear(Ping { time, spacing, strengths: step.strengths.map(strength => strength) })
      if answer.depth is :known(depth) {
        expect depth >= 100 and step.strengths[depth / spacing] >= 128
      }

      for event in answer.news.schools {
        if event is :below(_, school) {
          expect answer.depth is :known(depth)
            and 100 < school.latest.top < school.latest.bottom < depth
        }
      }
    }
  }
}

test "pings at any times, scales and levels are each answered" (pings: List<Ping>, levels: Levels) {
  var trip = Survey(levels)
  for at, ping in pings { expect trip.hear(ping).number == at + 1 }
}

type Open = Int where 300 <= it <= 4000

test "a bare seabed gets its depth from its second ping on, with noise and bounces" (
  bottom: Bottom,
  grain: Grain,
  truth: Open,
  seed: u16,
) {
  for at, (_, reading) in sail_shallows(bottom, grain.spacing, 100, [truth, truth], seed) {
    if at == 0 and reading == :lost(:unconfirmed) { continue }
    expect reading == :known(truth / grain.spacing * grain.spacing)
  }
}

type Shallow = Int where 25 <= it < 200
type Ring = Int where 25 <= it <= 300

// The surface's echo fades to nothing at the depth `ring`. The boat stays over one depth and then
// over another, for four pings each.
fn sail_shallows(
  bottom: Bottom,
  spacing: Int,
  ring: Int,
  depths: [Int],
  seed: Int,
) -> List<(Ping, Reading)> {
  var rng = random.new(seed), trip = Survey(Levels {})
  List.filled_by(4 * depths.size, at => {
    heard = bottom.ping(edit rng, at, spacing, depths[at / 4], down => 255 - 255 * down / ring)
    (heard, trip.hear(heard).depth)
  })
}

test "a seabed that shows through the surface's echo gives its own depth or none" (
  bottom: Bottom,
  grain: Grain,
  ring: Ring,
  before: Shallow,
  after: Shallow,
  seed: u16,
) {
  spacing = grain.spacing
  for at, (heard, reading) in sail_shallows(bottom, spacing, ring, [before, after], seed) {
    face = (if at < 4 { before } else { after }) / spacing
    shows = face > 0 and heard.strengths[face] > heard.strengths[face - 1] + 30
    if shows and reading is :known(depth) {
      expect face * spacing >= 100 and (depth - face * spacing).abs() <= spacing + 20
    }
  }
}

test "a seabed at 1 to 2 m gets its depth, however shallow it was before" (
  bottom: Bottom,
  before: Shallow,
) {
  (spacing, ring, after) = (each(5, 10, 25), each(50, 100, 150), each(100, 125, 150, 175, 190))
  clean = Bottom { ..bottom, shape: :crest, bounces: max(bottom.bounces, 2), is_noisy: false }
  trip = sail_shallows(clean, spacing, ring, [before, after, after, after], 0)
  truth = Reading.known(after / spacing * spacing)

  // A seabed that was too buried to show may have left a false depth, which takes 5 s to forget.
  was_misled = trip[3].1 is :known(depth) and depth > before + spacing + 20
  expect trip[15].1 == truth and (was_misled or trip[7].1 == truth)
}

test "a false depth in the shallows isn't kept alive by the real seabed near it" {
  bottom = Bottom { shape: :block, strength: 200, fall: 30, bounces: 3, draft: 29, is_noisy: false }
  expect sail_shallows(bottom, 5, 150, [36, 100, 100, 100], 0)[15].1 == :known(100)
}

test "a bounce that's refused as bubbles doesn't keep the real seabed out" {
  bottom = Bottom { shape: :crest, strength: 200, fall: 30, bounces: 3, draft: 16, is_noisy: false }
  expect sail_shallows(bottom, 10, 150, [47, 100], 0)[5].1 == :known(100)
}

test "a noisy ledge at half the depth never gives the old depth back" {
  set_time_limit(120s)
  sand: List<Layer> = [Layer { top: 4000, flat: 0, fade: 120, strength: 160 }]
  ledge = Layer { top: 2000, flat: 0, fade: 120, strength: 220 }.with_second(73)
  trip = voyage.sail(List.filled(10, sand) + List.filled(100, ledge), 10, each(0..40))
  expect trip.depths[10..].filter_map(depth => depth).all(depth => (depth - 2000).abs() <= 25)
}

type Reef = Int where 150 <= it <= 900
type Rock = Int where 230 <= it <= 255
type Repeats = Int where 1 <= it <= 12

// A hard seabed and its bounces, which are `count` echoes in all.
data Train { depth: Reef, draft: flat.Draft, strength: Rock, count: Repeats }

fn Train.samples(self, spacing: Int) -> Int { (@count * (@depth + @draft) + 200) / spacing }

// Whether it's a lone echo, in a ping that has room for its second bottom. It's then under 3 m.
fn Train.is_like_wake(self, spacing: Int) -> Bool {
  @count == 1 and 2 * (@depth / spacing * spacing) + 50 <= @samples(spacing) * spacing
}

// Each bounce is 12 weaker than the last, and then loses up to `noise`. Even bubbles of the
// strength `surf` reach down to the depth `reach`.
fn Train.ping(
  self,
  edit rng: random.Rng,
  number: Int,
  spacing: Int,
  surf: Int,
  reach: Int,
  noise: Size = 10,
) -> Ping {
  var strengths: List<ping.Strength> =
    List.filled_by(@samples(spacing), at => if at * spacing < reach { surf } else { 0 })
  for bounce in 0..@count {
    face = (@depth + bounce * (@depth + @draft)) / spacing
    strength = @strength - 12 * bounce - if bounce > 0 { rng.below(noise + 1) } else { 0 }
    for at in face..face + 20.ceil_div(spacing) { strengths[at] = max(strengths[at], strength) }
  }

  Ping { time: Moment.from_ms(200 * number), spacing, strengths }
}

test "no bounce is the depth while the seabed shows above it, in whatever order their strengths come" (
  train: Train,
  reach: Percent,
  seed: u16,
) {
  (spacing, bubbles) = (each(5, 10, 25), 3 * train.depth * reach / 100)
  var rng = random.new(seed), trip = Survey(Levels {})
  for number in 0..20 {
    answer = trip.hear(train.ping(edit rng, number, spacing, 125, bubbles, noise: 29))
    if answer.depth is :known(depth) { expect depth == train.depth / spacing * spacing }
    expect answer.news == News { dropoff: none, schools: [] }
  }
}

type Faint = Int where 48 <= it <= 79

test "a seabed under faint bubbles gets its depth, after any step down or speck" (
  train: Train,
  before: Reef,
  faint: Faint,
  reach: Percent,
  place: Percent,
) {
  (spacing, specked) = (each(5, 10, 25), each(0, 3))
  var rng = random.new(0), trip = Survey(Levels {})
  first = Train { ..train, depth: min(before, train.depth) }
  bubbles = first.depth * reach / 100

  // In a first ping, a lone echo under 2 m and a speck can be the bounces of a seabed that's
  // buried.
  if specked == 0 and train.count == 1 and first.depth < 200 { return }

  is_wake = first.is_like_wake(spacing) and train.is_like_wake(spacing)
  truth = if is_wake { Reading.lost(:bubbles) } else { :known(train.depth / spacing * spacing) }
  for number in 0..9 {
    var heard =
      (if number < 4 { first } else { train }).ping(edit rng, number, spacing, faint, bubbles)
    for at in 0..50 / spacing { heard.strengths[at] = 255 }
    if number == specked {
      edit sample = heard.strengths[(heard.strengths.size - 1) * place / 100]
      sample = max(sample, faint)
    }

    reading = trip.hear(heard).depth
    if number > 4 { expect reading == truth }
  }
}

test "no surf over a followed seabed makes the water deeper, and the depth is back once it clears" (
  train: Train,
  seed: u16,
) {
  spacing = each(5, 10, 25)
  var rng = random.new(seed), trip = Survey(Levels {})
  is_wake = train.is_like_wake(spacing)
  truth = if is_wake { Reading.lost(:bubbles) } else { :known(train.depth / spacing * spacing) }

  // The surf never hides the last bounce, by which the seabed is followed for over 5 s.
  deepest = max((train.count - 1) * (train.depth + train.draft), 100) + 50
  for number in 0..40 {
    is_calm = number < 3 or number >= 37
    reach = if is_calm { 50 } else { rng.between(50, deepest) }
    answer = trip.hear(train.ping(edit rng, number, spacing, 255, reach))
    expect answer.depth == truth or (answer.depth is :lost(_) and number < 39)
    expect answer.news == News { dropoff: none, schools: [] }
  }
}

type Froth = List<ping.Strength> where it.size <= 12

test "bubbles of any strengths are never fish, while their gaps are under half a meter" (
  froth: Froth,
  seed: u16,
) {
  spacing = each(5, 10, 25)
  var rng = random.new(seed), trip = Survey(Levels {})
  var bubbles: List<ping.Strength> = List.filled(100 / spacing, 255)
  for strength in froth {
    bubbles.grow_by(rng.below(50 / spacing), 0)
    bubbles.grow_by(rng.between(1, 75 / spacing), max(strength, 48))
  }

  for number in 0..6 {
    var strengths: List<ping.Strength> = if number < 2 { [] } else { bubbles }
    strengths.grow_to(4000 / spacing, 0)
    strengths.grow_by(50 / spacing, 255)
    answer = trip.hear(Ping { time: Moment.from_ms(200 * number), spacing, strengths })
    expect answer.news.schools == []
  }
}

test "noisy bubbles that fade slowly make at most one school in twenty minutes" {
  set_time_limit(120s)
  water: List<Layer> = [
    level_ground(2000, 220),
    Layer { top: 0, flat: 0, fade: 500, strength: 200 },
  ]
  expect voyage.sail(List.filled(6000, water), each(25, 50), 0).schools <= 1
}

type Inshore = Int where 250 <= it <= 2500
type Beneath = Int where 125 <= it <= 3000
type Heave = Int where 0 <= it <= 100

// An echo that's some way beneath the seabed's face, as a rock face off to the side makes.
data SideEcho { beneath: Beneath, strength: Density, has_second: Bool }

fn expect_level_over(side: SideEcho, depth: Int, strength: Int, heave: Int, seed: Int) {
  spacing = [5, 10, 25][seed % 3]
  bare = voyage.in_swell(List.filled(55, [level_ground(depth + heave, strength)]), heave, 37.5)
  water = List.filled_by(bare.size, at => {
    rock = level_ground(bare[at][0].top + side.beneath, side.strength)
    rocks = rock.with_second(if side.has_second { 65 } else { 0 })
    bare[at][0].with_second(65) + if 5 <= at < 50 { rocks } else { [] }
  })

  // The second bottom doesn't show in a ping in which the other echo lies over it.
  if bare.any(layers => 0 <= layers[0].top + 30 - side.beneath <= 90 + spacing) { return }

  trip = voyage.sail(water, spacing, seed)
  expect trip.dropoffs == [] and trip.schools == 0
  for at, layers in water {
    if trip.depths[at] is some(given) { expect (given - layers[0].top).abs() <= 50 }
  }

  expect trip.depths.last_items(5).any(given => given is not none)
}

test "nothing below a followed seabed is the depth, for as long as it shows its second bottom" (
  depth: Inshore,
  strength: Sand,
  side: SideEcho,
  heave: Heave,
  seed: u16,
) {
  set_time_limit(120s)
  expect_level_over(side, depth, strength, heave, seed)
}

test "nor is an echo that runs into its second bottom in a swell" {
  side = SideEcho { beneath: 518, strength: 127, has_second: true }
  expect_level_over(side, 294, 160, 49, 19_844)
}

type Times = Int where 3 <= it <= 6
type Offset = Int where -100 <= it <= 100

// The sand is about where one of the rock's bottoms will fall, and may be just as strong.
test "any step up onto rock with hard bounces gets its depth by its second ping, and its drop-off" (
  train: Train,
  times: Times,
  offset: Offset,
  strength: Sand,
) {
  spacing = each(5, 10, 25)
  rock = Train { ..train, depth: max(train.depth, 300), count: max(train.count, times) }
  face = (times * (rock.depth + rock.draft) - rock.draft + offset) / spacing
  var rng = random.new(0), trip = Survey(Levels {}), found = List<Slope?>()
  for number in 0..30 {
    var heard = rock.ping(edit rng, number, spacing, 255, 50, noise: 0)
    if number < 4 {
      for at in 50 / spacing..heard.strengths.size {
        heard.strengths[at] = if face <= at < face + 50 / spacing { strength } else { 0 }
      }
    }

    answer = trip.hear(heard)
    if number > 4 {
      expect answer.depth == :known(rock.depth / spacing * spacing)
    }

    found.push(answer.news.dropoff)
  }

  expect found.filter_map(slope => slope) is [step]
    and step.from.depth == face * spacing
    and step.to.depth == rock.depth / spacing * spacing
}
