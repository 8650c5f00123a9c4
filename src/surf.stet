// Keeps up with a seabed that surf hides, so that its bounces aren't taken for deeper water.
import ./bounces
import ./echoes { Echo, Profile, clear_rise, surface_zone }
import ./ping { Depth }
import ./seabed { flicker, is_plain }
import ./sighting { Sighting, is_expected }

// Where bubbles reach the seabed, the first thing to show below them is one of its bounces. If this
// seems to have happened, returns that echo and about where the seabed is.
pub fn find_hidden(profile: Profile, followed: Sighting?) -> (Echo, Depth)? {
  claim if is_plain(profile) { result is none }

  if seabed.is_noise(profile) { return none }

  echo = try seabed.candidates(profile).first()
  if followed is some(seen) and follow_hidden(profile, seen, echo) is some(depth) {
    return (echo, depth)
  }

  if is_second_of_hidden(profile, followed, echo) { (echo, echo.face / 2) } else { none }
}

// If the echo can be a bounce of the followed seabed, and bubbles can be hiding all those before
// it, returns about where that seabed now is.
fn follow_hidden(profile: Profile, followed: Sighting, echo: Echo) -> Depth? {
  claim if is_plain(profile) and profile.echoes.last() == echo { result is none }

  if is_expected(followed, echo.face, profile.spacing) or is_plainly_no_bounce(profile, echo) {
    return none
  }

  var depths = List<Depth>()
  for count in 2..=bounces.max_bounces {
    // The draft isn't known, so the seabed is moved no further than it has to be.
    depth = followed.depth.clamp(bounces.shallowest_source(profile, echo, count), echo.face / count)
    if is_expected(followed, depth, profile.spacing) and may_hide_earlier(profile, echo, count) {
      depths.push(depth)
    }
  }

  depths.min_by(depth => (depth - followed.depth).abs())
}

// A bounce can have a second bottom too, but that's seldom the strongest thing below it.
fn is_plainly_no_bounce(profile: Profile, echo: Echo) -> Bool {
  below = profile.echoes.filter(other => bounces.is_under(other, echo))
  strongest = below.max_by(other => other.peak) else return false
  bounces.is_first_bottom(profile, echo) and bounces.is_second(profile, strongest, echo, :placed)
}

// Whether the bubbles can be hiding the earlier bottoms, if the echo is the last of `count`.
fn may_hide_earlier(profile: Profile, echo: Echo, count: Int) -> Bool {
  proved require count >= 2
  claim if is_plain(profile) and profile.echoes.last() == echo { not result }

  strength = echo.peak - clear_rise
  shallowest = bounces.shallowest_source(profile, echo, count)
  bounces.is_last_of(profile, echo, count, at => {
    shallowest < at * profile.spacing < profile.bubbles_end and profile.strengths[at] >= strength
  }, strength)
}

// A second bottom is given away by a third, even if its seabed was never followed.
fn is_second_of_hidden(profile: Profile, followed: Sighting?, echo: Echo) -> Bool {
  half = echo.face / 2
  if half >= profile.bubbles_end { return false }

  is_new = not is_expected(followed, echo.face, profile.spacing)
  was_at_half = is_new and is_expected(followed, half, profile.spacing)
  has_third = if is_new {
    bounces.has_third(profile, echo)
  } else {
    bounces.has_firm_third(profile, echo)
  }

  if half >= surface_zone {
    // Bubbles that are much fainter than this echo can't hide the stronger one that it's a bounce
    // of.
    bounces.may_be_bounce_of_buried(profile, echo, at => profile.strengths[at] >= echo.peak * 2 / 3)
      and (was_at_half or (is_new and has_third))
  } else {
    // Here a seabed and its second bottom are so close that either can pass for the followed one.
    bounces.may_be_bounce_of_buried(
      profile,
      echo,
      at => profile.strengths[at] >= echo.peak - flicker,
    ) and (has_third or (was_at_half and not bounces.has_second(profile, echo, :fading)))
  }
}
