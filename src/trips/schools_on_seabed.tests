// Made-up schools that lie on a level seabed, with and without a swell.
import random
import ../echoes { Levels }
import ../flat { Bottom, Grain }
import ../survey { Answer, News, Survey }
import ../voyage { Layer, level_ground }
import ./drawn { Density, Floor, Percent, Sand }

// The errors that a level seabed must never give, whatever lies on it.
fn expect_no_news(answers: [Answer], last: News) {
  for news in answers.map(answer => answer.news) + [last] {
    expect news.dropoff is none and news.schools.is_empty()
  }
}

type Meters = Int where 6 <= it <= 25

// A school that lies on the seabed for 7 s. Its height is a share of the water under 3 m.
data Carpet { strength: Density, height: Percent, is_domed: Bool, is_there_at_first: Bool }

fn sail_over(bottom: Bottom, spacing: Int, depth: Int, school: Carpet, seed: Int) -> List<Answer> {
  var rng = random.new(seed), trip = Survey(Levels {})
  first = if school.is_there_at_first { 0 } else { 3 }
  answers = List.filled_by(first + 17, at => {
    along = at - first
    share = if school.is_domed { min(min(along + 1, 14 - along), 5) } else { 5 }
    height = if 0 <= along < 14 { (depth - 300) * school.height * share / 500 } else { 0 }
    trip.hear(bottom.ping(edit rng, at, spacing, depth, down => {
      if down < 50 { 255 } else if depth - height <= down < depth { school.strength } else { 0 }
    }))
  })

  expect_no_news(answers, trip.finish())
  answers
}

test "any school on a level seabed gives the seabed's depth or none, and no news" (
  bottom: Bottom,
  grain: Grain,
  meters: Meters,
  school: Carpet,
  seed: u16,
) {
  set_time_limit(120s)
  (spacing, truth) = (grain.spacing, 100 * meters)
  answers = sail_over(bottom, spacing, truth, school, seed)

  // A thin layer of fish passes for part of the seabed if it's about as hard, or harder. It can in
  // the first ping too, where a thin crest under it looks like interference.
  is_clear = school.strength + 70 <= bottom.strength
  for answer in answers {
    shallowest = truth - spacing - if is_clear and answer.number > 1 { 20 } else { 200 }
    if answer.depth is :known(depth) { expect shallowest <= depth <= truth + spacing + 20 }
  }

  known = answers.count(answer => answer.depth is :known(_))
  if is_clear { expect known >= answers.size - 3 }
  expect answers.last()?.depth is some(:known(_))
}

test "a noisy school that reaches half way up isn't a seabed with its second bottom" {
  bottom = Bottom { shape: :block, strength: 200, fall: 30, bounces: 1, draft: 0, is_noisy: true }
  school = Carpet { strength: 155, height: 95, is_domed: false, is_there_at_first: false }
  for answer in sail_over(bottom, 5, 700, school, 29_194) {
    if answer.depth is :known(depth) { expect 700 <= depth <= 725 }
  }
}

test "a strong school that's only three samples thick isn't a seabed with its second bottom" {
  bottom = Bottom { shape: :tail, strength: 200, fall: 30, bounces: 4, draft: 0, is_noisy: true }
  school = Carpet { strength: 227, height: 100, is_domed: true, is_there_at_first: false }
  for answer in sail_over(bottom, 100, 600, school, 19) {
    if answer.depth is :known(depth) { expect 400 <= depth <= 600 }
  }
}

test "a step that stays in place is believed, though the school over it is growing" {
  bottom = Bottom { shape: :crest, strength: 200, fall: 30, bounces: 1, draft: 0, is_noisy: false }
  school = Carpet { strength: 128, height: 19, is_domed: true, is_there_at_first: true }
  expect sail_over(bottom, 10, 1900, school, 0)[3..].all(answer => answer.depth == :known(1900))
}

test "the depth holds through a long stop over a noisy school" {
  set_time_limit(120s)
  (spacing, shape) = (each(5, 10, 25), each(flat.Shape.all))
  bottom = Bottom { shape, strength: 220, fall: 60, bounces: 2, draft: 30, is_noisy: true }
  var rng = random.new(1), trip = Survey(Levels {})
  answers = List.filled_by(177, at => {
    trip.hear(bottom.ping(edit rng, at, spacing, 2500, down => if 2200 <= down < 2500 {
      150
    } else {
      0
    }))
  })

  expect_no_news(answers, trip.finish())
  for answer in answers {
    expect answer.depth is :known(depth) and (depth - 2500).abs() <= spacing + 20
  }
}

// A school on the seabed, which begins after `delay` pings. It grows by `growth` in each ping until
// it's 6 m thick, and then shrinks again.
fn mound(seabed: Layer, strength: Int, growth: Int, delay: Int) -> List<List<Layer>> {
  length = 2 * (600 / growth)
  List.filled_by(delay + length + 10, at => {
    thickness = growth * max(min(at - delay, delay + length - at), 0)
    [seabed, Layer { top: seabed.top - thickness, flat: thickness, strength }]
  })
}

// The first layer of each ping is the seabed.
fn expect_no_dropoff(water: [List<Layer>], spacing: Int, seed: Int, error: Int) {
  trip = voyage.sail(water, spacing, seed)
  expect trip.dropoffs == []
  for at, layers in water {
    if trip.depths[at] is some(depth) { expect -error <= depth - layers[0].top <= 75 }
  }

  expect trip.depths.last_items(5).any(depth => depth is not none)
}

test "a school that grows on the seabed in a swell isn't a wall" {
  set_time_limit(120s)
  water = mound(level_ground(3500, 220), each(150, 180), 10, 40)
  expect_no_dropoff(voyage.in_swell(water, 100, 37.5), 10, each(0..20), error: 150)
}

test "a seabed that a swell moves still shows under a school at half its depth" {
  set_time_limit(120s)
  bare: List<Layer> = [level_ground(2500, 210)]
  under = bare + [Layer { top: 1250, flat: 130, strength: 220 }]
  water = List.filled(each(9, 28), bare) + List.filled(50, under) + List.filled(5, bare)
  expect_no_dropoff(voyage.in_swell(water, 100, 37.5), 10, each(0..10), error: 50)
}

test "a swell and a thin layer of fish don't add up to a drop-off" {
  set_time_limit(120s)
  water = mound(level_ground(3500, 220), 250, 10, 40)
  expect_no_dropoff(voyage.in_swell(water, 100, 37.5), 25, each(0..20), error: 200)
}

type Period = Int where 25 <= it <= 70
type Growth = Int where 4 <= it <= 60
type Delay = Int where 3 <= it <= 40

test "no school on a level seabed makes a drop-off in a swell of 2 m" (
  school: Density,
  growth: Growth,
  delay: Delay,
  period: Period,
  depth: Floor,
  strength: Sand,
  seed: u16,
) {
  set_time_limit(120s)
  water = mound(level_ground(depth - 100, strength), school, growth, delay)
  expect_no_dropoff(
    voyage.in_swell(water, 100, F64(period)),
    [5, 10, 25][seed % 3],
    seed,
    error: 250,
  )
}

test "a spike in a faint school makes no drop-off in the ping in which a swell dips the sand" {
  water = mound(level_ground(1109, 160), 97, 4, 3)
  expect_no_dropoff(voyage.in_swell(water, 100, 30.0), 25, 17, error: 250)
}
