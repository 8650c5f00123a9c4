// Made-up schools that pass over a level seabed, or swim in blue water, and aren't the depth.
import ../voyage { Layer, level_ground }
import ./drawn { Density, Floor, Percent, Sand }

type Thickness = Int where 30 <= it <= 600
type Dive = Int where -40 <= it <= 40

// A school that stays for 10 s. It begins at a percentage of the depth, and dives or rises in each
// ping, until it's 3 m from the surface or lies on the seabed.
data Passerby { strength: Density, start: Percent, thickness: Thickness, dive: Dive }

fn expect_level_under(school: Passerby, seabed: Layer, has_second: Bool, spacing: Int, seed: Int) {
  bare = seabed.with_second(if has_second { 65 } else { 0 })
  passing = List.filled_by(50, at => {
    top = (seabed.top * school.start / 100 + at * school.dive).clamp(
      300,
      seabed.top - school.thickness,
    )
    bare + [Layer { top, flat: school.thickness, strength: school.strength }]
  })

  trip = voyage.sail(List.filled(10, bare) + passing + List.filled(5, bare), spacing, seed)

  // README.md's limit: a thin school that arrives at half the depth just as the seabed dims is the
  // same ping as a coral head, unless the seabed's own second bottom shows.
  is_like_ledge = school.thickness < 300 + spacing
    and not (has_second and 2 * seabed.top + 100 < voyage.range)
    and trip.depths[10] is some(first)
    and (2 * first - seabed.top).abs() <= 100 + seabed.top * 3 / 100
  if is_like_ledge { return }

  expect trip.dropoffs == []
  for depth in trip.depths.filter_map(depth => depth) {
    expect seabed.top - 250 <= depth <= seabed.top + 50  // A thin layer may pass for the seabed.
  }

  expect trip.depths.last_items(5).any(depth => depth is not none)
}

test "no school makes a drop-off on a level seabed that's being followed" (
  school: Passerby,
  depth: Floor,
  strength: Sand,
  has_second: Bool,
  seed: u16,
) {
  set_time_limit(120s)
  expect_level_under(school, level_ground(depth, strength), has_second, [5, 10, 25][seed % 3], seed)
}

test "a school that stays at half the depth makes no drop-off" {
  set_time_limit(120s)
  (start, thickness) = each((40, 400), (50, 400), (50, 60))
  school = Passerby { strength: 170, start, thickness, dive: 0 }
  expect_level_under(school, level_ground(2500, 160), true, each(10, 25), each(0..20))
}

test "a school that lies on sand makes no drop-off, however the noise falls" {
  set_time_limit(120s)
  school = Passerby { strength: each(150, 220), start: 100, thickness: 500, dive: 0 }
  expect_level_under(school, level_ground(2500, 160), true, 25, each(0..20))
}

test "a school that's only hard in the ping in which the sand isn't makes no drop-off" {
  school = Passerby { strength: 119, start: 0, thickness: 30, dive: 38 }
  expect_level_under(school, level_ground(1201, 160), false, 25, 11)
}

test "a stray sample doesn't bear out the second bottom of a seabed under a faint school" {
  school = Passerby { strength: 100, start: 0, thickness: 445, dive: 16 }
  expect_level_under(school, level_ground(1220, 165), true, 25, 15_362)
}

test "a thin school isn't forgotten when it flickers" {
  school = Passerby { strength: 136, start: 21, thickness: 40, dive: 22 }
  expect_level_under(school, level_ground(1976, 160), false, 25, 2)
}

test "a thin school isn't forgotten when it first comes as one sample, like a stray" {
  school = Passerby { strength: 161, start: 48, thickness: 30, dive: 0 }
  expect_level_under(school, level_ground(5732, 160), false, 25, 32)
}

test "two stray samples aren't a second bottom for a school on the sand" {
  school = Passerby { strength: 123, start: 56, thickness: 423, dive: 3 }
  expect_level_under(school, level_ground(1200, 160), false, 10, 250)
}

test "a thin school that lifts off the sand is still known at half the depth" {
  school = Passerby { strength: 229, start: 100, thickness: 96, dive: -32 }
  expect_level_under(school, level_ground(1201, 160), false, 25, 128)
}

test "a spike in a faint school on the sand isn't new ground" {
  school = Passerby { strength: 96, start: 87, thickness: 576, dive: 0 }
  expect_level_under(school, level_ground(4201, 160), false, 25, 5)
}

test "a school at half the depth isn't a ledge if it's hardly stronger than the sand" {
  school = Passerby { strength: 154, start: 49, thickness: 55, dive: 0 }
  expect_level_under(school, level_ground(1626, 160), false, 25, 17)
}

test "the sand is judged by its own strength, and not that of a school that lay on it" {
  school = Passerby { strength: 198, start: 93, thickness: 151, dive: -11 }
  expect_level_under(school, level_ground(1726, 160), false, 25, 2)
}

test "the bare sand is remembered until a hard school has dived onto it" {
  school = Passerby { strength: 242, start: 3, thickness: 592, dive: 27 }
  expect_level_under(school, level_ground(1501, 160), false, 25, 65)
}

test "a thick school is too thick for a ledge, even if it's barely hard" {
  school = Passerby { strength: 141, start: 48, thickness: 325, dive: 0 }
  expect_level_under(school, level_ground(2801, 160), false, 25, 2)
}

test "the sand's second bottom still counts when the sand dims below it" {
  school = Passerby { strength: 145, start: 44, thickness: 30, dive: 0 }
  expect_level_under(school, level_ground(1201, 160), true, 25, 5471)
}

// Returns the depths that were given in 12 s over the same water.
fn linger(layers: List<Layer>, spacing: Int, seed: Int) -> List<Int> {
  voyage.sail(List.filled(60, layers), spacing, seed).depths.filter_map(depth => depth)
}

test "at most one trip in twenty over a soft school in blue water has a depth" {
  set_time_limit(120s)
  (top, flat) = each((1500, 200), (1500, 600), (300, 600))
  (strength, spacing) = (each(90, 100), each(5, 10, 25))
  trips = List.filled_by(20, seed => linger([Layer { top, flat, strength }], spacing, seed))
  expect trips.count(depths => not depths.is_empty()) <= 1
}

test "bare sand, and rock under a soft school, keep 95% of their depths" {
  set_time_limit(120s)
  ((strength, fish), spacing) = (each((160, 0), (220, 200)), each(5, 10, 25))
  seabed = Layer { top: 4000, flat: 0, fade: 120, strength }
  school = Layer { top: 4000 - fish, flat: fish, strength: 100 }
  trips = List.filled_by(20, seed => linger([seabed, school], spacing, seed))
  expect trips.sum(depths => depths.count(depth => (depth - 4000).abs() <= 25)) >= 1140
}
