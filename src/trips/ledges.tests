// Made-up ledges that take over from the seabed, and echoes below it that don't.
import random
import ../dropoffs { Slope }
import ../echoes { Levels }
import ../survey { Survey }
import ../voyage { Layer, level_ground }
import ./drawn { Density, Sand }
import ./train { Train }

test "a noisy ledge at half the depth never gives the old depth back" {
  set_time_limit(120s)
  sand: List<Layer> = [Layer { top: 4000, flat: 0, fade: 120, strength: 160 }]
  ledge = Layer { top: 2000, flat: 0, fade: 120, strength: 220 }.with_second(73)
  trip = voyage.sail(List.filled(10, sand) + List.filled(100, ledge), 10, each(0..40))
  expect trip.depths[10..].filter_map(depth => depth).all(depth => (depth - 2000).abs() <= 25)
}

type Times = Int where 3 <= it <= 6
type Offset = Int where -100 <= it <= 100

// The sand is about where one of the rock's bottoms will fall, and may be just as strong.
test "any step up onto rock with hard bounces gets its depth by its second ping, and its drop-off" (
  train: Train,
  times: Times,
  offset: Offset,
  strength: Sand,
) {
  spacing = each(5, 10, 25)
  rock = Train { ..train, depth: max(train.depth, 300), count: max(train.count, times) }
  face = (times * (rock.depth + rock.draft) - rock.draft + offset) / spacing
  var rng = random.new(0), trip = Survey(Levels {}), found = List<Slope?>()
  for number in 0..30 {
    var heard = rock.ping(edit rng, number, spacing, 255, 50, noise: 0)
    if number < 4 {
      for at in 50 / spacing..heard.strengths.size {
        heard.strengths[at] = if face <= at < face + 50 / spacing { strength } else { 0 }
      }
    }

    answer = trip.hear(heard)
    if number > 4 {
      expect answer.depth == :known(rock.depth / spacing * spacing)
    }

    found.push(answer.news.dropoff)
  }

  expect found.filter_map(slope => slope) is [step]
    and step.from.depth == face * spacing
    and step.to.depth == rock.depth / spacing * spacing
}

type Inshore = Int where 250 <= it <= 2500
type Beneath = Int where 125 <= it <= 3000
type Heave = Int where 0 <= it <= 100

// An echo that's some way beneath the seabed's face, as a rock face off to the side makes.
data SideEcho { beneath: Beneath, strength: Density, has_second: Bool }

fn expect_level_over(side: SideEcho, depth: Int, strength: Int, heave: Int, seed: Int) {
  spacing = [5, 10, 25][seed % 3]
  bare = voyage.in_swell(List.filled(55, [level_ground(depth + heave, strength)]), heave, 37.5)
  water = List.filled_by(bare.size, at => {
    rock = level_ground(bare[at][0].top + side.beneath, side.strength)
    rocks = rock.with_second(if side.has_second { 65 } else { 0 })
    bare[at][0].with_second(65) + if 5 <= at < 50 { rocks } else { [] }
  })

  // The second bottom doesn't show in a ping in which the other echo lies over it.
  if bare.any(layers => 0 <= layers[0].top + 30 - side.beneath <= 90 + spacing) { return }

  trip = voyage.sail(water, spacing, seed)
  expect trip.dropoffs == [] and trip.schools == 0
  for at, layers in water {
    if trip.depths[at] is some(given) { expect (given - layers[0].top).abs() <= 50 }
  }

  expect trip.depths.last_items(5).any(given => given is not none)
}

test "nothing below a followed seabed is the depth, for as long as it shows its second bottom" (
  depth: Inshore,
  strength: Sand,
  side: SideEcho,
  heave: Heave,
  seed: u16,
) {
  set_time_limit(120s)
  expect_level_over(side, depth, strength, heave, seed)
}

test "an echo that runs into the seabed's second bottom in a swell isn't the depth" {
  side = SideEcho { beneath: 518, strength: 127, has_second: true }
  expect_level_over(side, 294, 160, 49, 19_844)
}
