// Noise lifts a few samples of a soft school to the seabed level. In a thick one it does so in ping
// after ping, so a second ping doesn't bear the first out, and the echo has to show more.
part proofs/strays

import ./bounces
import ./echoes { Echo, Profile, clear_rise, fading_length }
import ./ping { Strength }

const thick_school = 200
const max_gap = 20  // Noise can break a school into pieces that are this far apart.

// Noise evens out over this many samples. A long echo gives it more chances, and so needs more.
const steady_samples = 4
const samples_per_extra = 50

// Whether the echo is thick, even and soft but for its face, which is under 25 over the seabed
// level and below its top, and has no second bottom.
pub spec fn is_plain_school(profile: Profile, echo: Echo) -> Bool {
  echo.bottom - echo.top >= 200
    and echo.top < echo.face
    and echo.peak < profile.levels.seabed + 25
    and profile.has_no_second(echo)
    and any strength: Int { is_even(profile, echo, strength) }
}

spec fn is_even(profile: Profile, echo: Echo, strength: Int) -> Bool {
  Profile { spacing, strengths, .. } = profile
  (start, face, end) = (echo.top / spacing, echo.face / spacing, echo.bottom / spacing)
  strength <= profile.levels.seabed - 25
    and face < end <= strengths.size
    and strengths[face] < profile.levels.seabed + 25
    and every at in start..end {
      at == face or 3 * strength <= 4 * strengths[at] <= 4 * strength
    }
}

// Whether the echo may be just a thick, soft school, with stray samples at the seabed level.
pub fn is_soft_school(profile: Profile, echo: Echo, previous_echoes: [Echo]) -> Bool {
  claim if is_plain_school(profile, echo) { result }
  claim if profile.shows_only(echo.face) and profile.echoes.last() == echo { not result }

  is_weak_and_thick(profile, echo)
    and not stays_hard(profile, echo)
    and not looks_bare(profile, echo)
    and not has_long_fade(profile, echo)
    and not bounces_clear_of_fish(profile, echo)
    and not previous_echoes.any(before => moves_as_wall(before, echo))
}

// One sample with fish above it and a thick school below counts as weak, however strong it is.
pub fn is_weak_and_thick(profile: Profile, echo: Echo) -> Bool {
  is_amid_fish = echo.is_spike and echo.top < echo.face and echo.bottom - echo.face > thick_school
  (echo.peak <= strongest_stray(profile) or is_amid_fish) and is_thick(profile, echo)
}

fn strongest_stray(profile: Profile) -> Int { profile.levels.seabed + clear_rise }

fn is_thick(profile: Profile, echo: Echo) -> Bool {
  claim if echo.bottom - echo.top >= 200 { result }

  var top = echo.top, bottom = echo.bottom
  for above in reverse profile.echoes {
    if profile.bubbles_end <= above.top < top <= above.bottom + max_gap { top = above.top }
  }

  for below in profile.echoes {
    if below.top - max_gap <= bottom < below.bottom { bottom = below.bottom }
  }

  (bottom - top) / profile.spacing >= thick_school / profile.spacing
}

// Whether some stretch of the echo averages the seabed level, and not because of one strong sample.
// Two samples will do at its top, where a wall is hardest and noise has only one chance.
fn stays_hard(profile: Profile, echo: Echo) -> Bool {
  claim if is_plain_school(profile, echo) { not result }

  samples = samples_from(profile, echo, echo.top)
  count = steady_samples + samples.size / samples_per_extra
  for end in 2..=samples.size {
    start = max(end - count, 0)
    stretch = samples[start..end]
    spec face = echo.face / profile.spacing - echo.top / profile.spacing - start
    proof one_stray_adds_little(stretch, face, profile.levels.seabed)
    total = stretch.sum(strength => min(strength, strongest_stray(profile)))
    if total >= stretch.size * profile.levels.seabed { return true }
  }

  false
}

// Whether the echo begins hard, and is as short and as quick to fade as a bare seabed's.
fn looks_bare(profile: Profile, echo: Echo) -> Bool {
  echo.top == echo.face
    and echo.bottom - echo.top <= thick_school
    and not profile.any_sample(echo.top + fading_length, echo.bottom, at => {
      5 * profile.strengths[at] >= 4 * echo.peak
    })
}

// Whether the echo is thick under its face, and a quarter weaker in the lower half of that than in
// the upper. The face itself is left out, since it may be the stray.
fn has_long_fade(profile: Profile, echo: Echo) -> Bool {
  claim if is_plain_school(profile, echo) { not result }

  tail = samples_from(profile, echo, echo.face)[1..]
  (upper, lower) = (tail.first_items(tail.size / 2), tail.last_items(tail.size / 2))
  echo.bottom - echo.face >= thick_school and 4 * lower.sum() < 3 * upper.sum()
}

// Whether the whole echo has moved, and begun hard both times. Strays don't keep to a school's top.
fn moves_as_wall(before: Echo, echo: Echo) -> Bool {
  before.is_hard
    and before.top == before.onset
    and echo.top == echo.face
    and echo.is_near(before)
    and (echo.top - before.top) * (echo.bottom - before.bottom) > 0
}

// Whether it has a firm second bottom that's neither a shred of the same school nor another thick
// one.
fn bounces_clear_of_fish(profile: Profile, echo: Echo) -> Bool {
  profile.echoes.any(second => {
    bounces.is_second(profile, second, echo, :firm)
      and not second.is_near(echo)
      and not is_thick(profile, second)
  })
}

fn samples_from(profile: Profile, echo: Echo, depth: Int) -> [Strength] {
  profile.strengths[depth / profile.spacing..echo.bottom / profile.spacing]
}
