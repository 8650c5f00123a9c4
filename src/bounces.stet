// Sound that comes up from the seabed bounces off the surface and goes down again. So the seabed,
// which is the first bottom, shows again as a second bottom at twice the depth, a fainter third at
// three times, and so on. Any bottom after the first is a bounce, and together they're a train.
import ./echoes { Echo, Profile, clear_rise }
import ./ping { max_draft }
import ./terms { is_about_twice, is_earlier_bounce }

pub const max_bounces = 16  // No later bottom than this is looked for.

const rise_length = 25  // Noise in an echo's tail is averaged over this much.

// Whether a bounce that's due at the depth `due` could show as this echo.
fn lines_up(profile: Profile, echo: Echo, due: Int) -> Bool {
  // The seabed's depth was rounded down to a sample, so twice that can fall short by two.
  latest = max(max_draft + slack(profile, echo), 2 * profile.spacing)
  -latest <= due - echo.face <= slack(profile, echo)
}

fn slack(profile: Profile, echo: Echo) -> Int { profile.spacing + 20 + echo.face * 3 / 100 }

// What has to show at twice an echo's depth, to count as its second bottom. `fading` and `firm`
// each ask for more than `placed`, and neither takes in the other.
pub type Evidence =
  // Any echo but a blip, whose face is there. Use it for a hint, or to suspect that echo.
  | placed
  // It's also no stronger than the first, as a true bounce is. Use it to believe the first.
  | fading
  // It's also more than a sample or two of noise. Use it to overrule what earlier pings showed.
  | firm
  // It stands out of this ping's noise, at any strength, and may be just a rise in a tail. Use it
  // where missing a real one would cost a depth, as in the shallows.
  | audible

// Whether `second` is the second bottom of `first`. It's inlined so that a caller only pays for the
// evidence that it asks for.
pub inline fn is_second(profile: Profile, second: Echo, first: Echo, evidence: Evidence) -> Bool {
  is_placed = is_under(second, first) and lines_up(profile, second, 2 * first.face)
  match evidence {
    :placed => is_placed
    :fading => is_placed and second.peak <= first.peak
    :firm => is_placed and is_firm(profile, second, first)
    :audible => (is_placed or rises_at_second(profile, second, first))
      and not is_lost_in_noise(profile, second)
  }
}

// Whether any echo is the second bottom of this one. Fish seldom reflect enough to have one.
pub inline fn has_second(profile: Profile, first: Echo, evidence: Evidence) -> Bool {
  profile.echoes.any(second => is_second(profile, second, first, evidence))
}

// Whether the echo has a second bottom, and nothing between them to make it a second itself.
pub fn is_first_bottom(profile: Profile, echo: Echo) -> Bool {
  has_second(profile, echo, :fading) and not profile.echoes.any(below => {
    echo.face < below.face < 2 * echo.face - profile.spacing
      and lines_up(profile, below, echo.face * 3 / 2)
  })
}

// Whether there's more to the bounce than a stray sample or two of noise, or one of interference.
// A faint echo's foot tells how far over the noise it is.
fn is_firm(profile: Profile, bounce: Echo, source: Echo) -> Bool {
  samples = (bounce.bottom - bounce.top) / profile.spacing
  is_over_noise = 5 * (bounce.foot - bounce.top) >= 2 * profile.spacing
  (samples > 2 or is_over_noise) and (samples > 1 or bounce.peak <= source.peak)
}

// Whether the echo has a sample at about twice this depth, other than the depth's own.
pub spec fn spans_second(profile: Profile, echo: Echo, depth: Int) -> Bool {
  any at: Int {
    max(echo.top, depth + profile.spacing) <= at * profile.spacing < echo.bottom
      and is_about_twice(at * profile.spacing, depth, profile.spacing)
  }
}

// Whether the samples of `other` clearly rise at twice the first echo's depth.
fn rises_at_second(profile: Profile, other: Echo, first: Echo) -> Bool {
  claim if result { spans_second(profile, other, first.face) }

  Profile { spacing, strengths, .. } = profile
  count = rise_length.ceil_div(spacing)
  from = max(2 * first.face - slack(profile, first), first.face + count * spacing)
  to = 2 * first.face + max_draft + slack(profile, first)
  not other.is_blip() and profile.any_sample(max(from, other.top), min(to, other.bottom), at => {
    strengths[at..].first_items(count).sum() > strengths[at - count..at].sum() + count * clear_rise
  })
}

// Whether the echo is a speck, and there's a stronger one further down.
fn is_lost_in_noise(profile: Profile, echo: Echo) -> Bool {
  is_speck(profile, echo) and profile.echoes.any(below => {
    below.face > echo.face and below.peak > echo.peak and is_speck(profile, below)
  })
}

fn is_speck(profile: Profile, echo: Echo) -> Bool {
  echo.bottom - echo.top == profile.spacing and echo.peak <= profile.levels.echo + clear_rise
}

// Whether something shows where the third bottom would be, if this echo were the second.
pub fn has_third(profile: Profile, echo: Echo) -> Bool {
  profile.echoes.any(below => is_third(profile, below, echo))
}

pub fn has_firm_third(profile: Profile, echo: Echo) -> Bool {
  profile.echoes.any(below => is_third(profile, below, echo) and is_firm(profile, below, echo))
}

fn is_third(profile: Profile, third: Echo, second: Echo) -> Bool {
  is_under(third, second)
    and lines_up(profile, third, second.face * 3 / 2)
    and not is_second(profile, third, second, :placed)
}

// Whether the echo is a bounce of those above it. A bounce is no stronger than they are, and its
// depth is the sum of theirs: the seabed's twice over, or the seabed's and an earlier bounce's.
pub fn is_bounce_of_stronger(profile: Profile, echo: Echo) -> Bool {
  sources = profile.echoes.filter(above => above.face < echo.face and above.peak >= echo.peak)
  sources.any(first => {
    lines_up(profile, echo, 2 * first.face)
      or (sources.any(second => is_second(profile, second, first, :placed))
        and sources.any(later => lines_up(profile, echo, first.face + later.face)))
  })
}

// Whether the echo may be the second or third bottom of something under the bubbles, if noise can
// have made it the stronger by the `leeway`.
pub fn may_be_bounce_of_target(profile: Profile, echo: Echo, leeway: Int) -> Bool {
  sources =
    profile.echoes.filter(above => profile.is_target(above) and above.peak + leeway >= echo.peak)
  sources.any(above => {
    is_second(profile, echo, above, :placed)
      or (is_third(profile, echo, above)
        and sources.any(first => is_second(profile, above, first, :placed)))
  })
}

// Whether the echo could be the second or third bottom of a seabed that has no echo of its own,
// and begins at a sample that `may_be_face` accepts. A third bottom may be stronger than the
// second by the `leeway`.
pub fn may_be_bounce_of_buried(
  profile: Profile,
  echo: Echo,
  may_be_face: fn(Int) -> Bool,
  leeway: Int = 0,
) -> Bool {
  has_source(profile, echo, 1, 2, may_be_face)
    or (has_source(profile, echo, 1, 3, may_be_face)
      and has_source(profile, echo, 2, 3, at => profile.strengths[at] >= echo.peak - leeway))
}

// Whether the echo could be the last of `count` evenly spaced bottoms. The first begins at a sample
// that `may_be_face` accepts, and those between them reach the `strength`.
pub fn is_last_of(
  profile: Profile,
  echo: Echo,
  count: Int,
  may_be_face: fn(Int) -> Bool,
  strength: Int,
) -> Bool {
  has_source(profile, echo, 1, count, at => {
    may_be_face(at) and has_bounces_between(profile, echo, at * profile.spacing, count, strength)
  })
}

// The least that a seabed's depth can be measured as, if its `count`th bottom is this echo.
pub fn shallowest_source(profile: Profile, echo: Echo, count: Int) -> Int {
  max((echo.face - (count - 1) * max_draft) / count - profile.spacing, 0)
}

pub spec fn shows_bounces_between(
  profile: Profile,
  echo: Echo,
  first: Int,
  count: Int,
  strength: Int,
) -> Bool {
  every back in 1..count - 1 {
    any at in 0..profile.strengths.size {
      at * profile.spacing < echo.top
        and profile.strengths[at] >= strength
        and is_earlier_bounce(at, back, echo.face, first, count, profile.spacing)
    }
  }
}

fn has_bounces_between(
  profile: Profile,
  echo: Echo,
  first: Int,
  count: Int,
  strength: Int,
) -> Bool {
  claim if shows_bounces_between(profile, echo, first, count, strength) { result }

  // The last of them is at least about halfway down.
  claim if result and count > 2 and 0 <= first <= echo.face {
    any at in 0..profile.strengths.size {
      echo.face / 2 - slack(profile, echo) <= at * profile.spacing < echo.top
        and profile.strengths[at] >= strength
    }
  }

  for back in 1..count - 1 {
    due = echo.face - (echo.face - first) * back / (count - 1)
    (from, to) = (max(due - slack(profile, echo), 0), min(due + slack(profile, echo) + 1, echo.top))
    if not profile.any_sample(from, to, at => profile.strengths[at] >= strength) { return false }
  }

  true
}

// Whether `accepts` takes any sample at this fraction of the echo's depth.
fn has_source(
  profile: Profile,
  echo: Echo,
  part: Int,
  whole: Int,
  accepts: fn(Int) -> Bool,
) -> Bool {
  // Each bounce since then has added the draft, and up to a sample that was lost in rounding.
  delay = (whole - part) * (max_draft + profile.spacing)
  from = max(echo.face - delay - slack(profile, echo), 0) * part / whole
  to = min((echo.face + slack(profile, echo)) * part / whole + 1, echo.top)
  profile.any_sample(from, to, accepts)
}

// Whether `last` is the third or a later bottom of `first`, and all those before it are hard and
// not clearly stronger than `first`. A second bottom of its own rules that out, unless the bounces
// go on below it.
pub fn leads_down_to(profile: Profile, first: Echo, last: Echo) -> Bool {
  if not first.is_hard { return false }

  var bottom = first
  for next in profile.echoes {
    if not is_next(profile, next, bottom, first) { continue }
    if next == last {
      goes_on = profile.echoes.any(below => is_next(profile, below, last, first))
      return bottom != first and (goes_on or not has_second(profile, last, :firm))
    }

    if next.is_hard and next.peak <= first.peak + clear_rise { bottom = next }
  }

  false
}

// Whether the echo is where the bounce after `bottom` would be, for a seabed at `first`.
fn is_next(profile: Profile, echo: Echo, bottom: Echo, first: Echo) -> Bool {
  is_under(echo, bottom) and lines_up(profile, echo, bottom.face + first.face)
}

pub fn is_under(below: Echo, echo: Echo) -> Bool { below.face > echo.face and not below.is_blip() }
