// Made-up seabeds under the surface's echo, and bubbles that mustn't pass for fish.
import random
import ../echoes { Levels }
import ../flat { Bottom, Grain }
import ../ping { Ping }
import ../survey { Reading, Survey }
import ../voyage { Layer, level_ground }

// The surface's echo fades to nothing at the depth `ring`. The boat stays over one depth and then
// over another, for four pings each.
fn sail_shallows(
  bottom: Bottom,
  spacing: Int,
  ring: Int,
  depths: [Int],
  seed: Int,
) -> List<(Ping, Reading)> {
  var rng = random.new(seed), trip = Survey(Levels {})
  List.filled_by(4 * depths.size, at => {
    heard = bottom.ping(edit rng, at, spacing, depths[at / 4], down => 255 - 255 * down / ring)
    (heard, trip.hear(heard).depth)
  })
}

type Open = Int where 300 <= it <= 4000

test "a bare seabed gets its depth from its second ping on, with noise and bounces" (
  bottom: Bottom,
  grain: Grain,
  truth: Open,
  seed: u16,
) {
  for at, (_, reading) in sail_shallows(bottom, grain.spacing, 100, [truth, truth], seed) {
    if at == 0 and reading == :lost(:unconfirmed) { continue }
    expect reading == :known(truth / grain.spacing * grain.spacing)
  }
}

type Shallow = Int where 25 <= it < 200
type Ring = Int where 25 <= it <= 300

test "a seabed that shows through the surface's echo gives its own depth or none" (
  bottom: Bottom,
  grain: Grain,
  ring: Ring,
  before: Shallow,
  after: Shallow,
  seed: u16,
) {
  spacing = grain.spacing
  for at, (heard, reading) in sail_shallows(bottom, spacing, ring, [before, after], seed) {
    face = (if at < 4 { before } else { after }) / spacing
    shows = face > 0 and heard.strengths[face] > heard.strengths[face - 1] + 30
    if shows and reading is :known(depth) {
      expect face * spacing >= 100 and (depth - face * spacing).abs() <= spacing + 20
    }
  }
}

test "a seabed at 1 to 2 m gets its depth, however shallow it was before" (
  bottom: Bottom,
  before: Shallow,
) {
  (spacing, ring, after) = (each(5, 10, 25), each(50, 100, 150), each(100, 125, 150, 175, 190))
  clean = Bottom { ..bottom, shape: :crest, bounces: max(bottom.bounces, 2), is_noisy: false }
  trip = sail_shallows(clean, spacing, ring, [before, after, after, after], 0)
  truth = Reading.known(after / spacing * spacing)

  // A seabed that was too buried to show may have left a false depth, which takes 5 s to forget.
  was_misled = trip[3].1 is :known(depth) and depth > before + spacing + 20
  expect trip[15].1 == truth and (was_misled or trip[7].1 == truth)
}

test "a false depth in the shallows isn't kept alive by the real seabed near it" {
  bottom = Bottom { shape: :block, strength: 200, fall: 30, bounces: 3, draft: 29, is_noisy: false }
  expect sail_shallows(bottom, 5, 150, [36, 100, 100, 100], 0)[15].1 == :known(100)
}

test "a bounce that's refused as bubbles doesn't keep the real seabed out" {
  bottom = Bottom { shape: :crest, strength: 200, fall: 30, bounces: 3, draft: 16, is_noisy: false }
  expect sail_shallows(bottom, 10, 150, [47, 100], 0)[5].1 == :known(100)
}

type Froth = List<ping.Strength> where it.size <= 12

test "bubbles of any strengths are never fish, while their gaps are under half a meter" (
  froth: Froth,
  seed: u16,
) {
  spacing = each(5, 10, 25)
  var rng = random.new(seed), trip = Survey(Levels {})
  var bubbles: List<ping.Strength> = List.filled(100 / spacing, 255)
  for strength in froth {
    bubbles.grow_by(rng.below(50 / spacing), 0)
    bubbles.grow_by(rng.between(1, 75 / spacing), max(strength, 48))
  }

  for number in 0..6 {
    var strengths: List<ping.Strength> = if number < 2 { [] } else { bubbles }
    strengths.grow_to(4000 / spacing, 0)
    strengths.grow_by(50 / spacing, 255)
    answer = trip.hear(Ping { time: Moment.from_ms(200 * number), spacing, strengths })
    expect answer.news.schools == []
  }
}

test "noisy bubbles that fade slowly make at most one school in twenty minutes" {
  set_time_limit(120s)
  water: List<Layer> = [
    level_ground(2000, 220),
    Layer { top: 0, flat: 0, fade: 500, strength: 200 },
  ]
  expect voyage.sail(List.filled(6000, water), each(25, 50), 0).schools <= 1
}
