// The reasons to refuse the echo that scored best, since it could be something other than the
// seabed.
part of seabed

const max_rise = 100  // An echo that's hard for longer than this above its face may be two.

// Whether the echo may be a school. As the depth, it would make a shoal and a drop-off that aren't
// there. `choices` has the echoes that it beat.
fn may_be_too_shallow(
  profile: Profile,
  followed: Sighting?,
  echo: Echo,
  choices: [Echo],
  previous_echoes: [Echo],
) -> Bool {
  hangs_over(profile, followed, echo)  // a school over the followed seabed
    or may_cover(profile, echo, choices)  // a school that lies on the seabed
    // a soft school that noise has made hard
    or strays.is_soft_school(profile, echo, previous_echoes)
}

// Whether the real seabed may be above the echo. As the depth, it would promise water that isn't
// there, and show that seabed as fish.
fn may_be_too_deep(profile: Profile, followed: Sighting?, echo: Echo) -> Bool {
  is_below_followed(profile, followed, echo)  // a rock face off to the side
    or bounces_from_covered(profile, followed, echo)  // a bounce of a seabed under fish or bubbles
    or ends_train(profile, echo)                      // a late bounce that has come out strong
    or is_still_contested(profile, followed, echo)    // a ledge's bounce, at the old depth
}

// Whether the echo is new, and the followed seabed still shows below it as strongly as before. It
// may then be a dense school, or a ledge whose second bottom falls at the old depth. If it's a
// later bottom that falls there, those between them show that it's a ledge.
fn hangs_over(profile: Profile, followed: Sighting?, echo: Echo) -> Bool {
  old_peak = followed?.peak else return false
  if is_expected(followed, echo.face, profile.spacing) { return false }
  profile.echoes.any(below => {
    below.face > echo.face
      and below.peak >= old_peak - flicker
      and is_expected(followed, below.face, profile.spacing)
      and not bounces.leads_down_to(profile, echo, below)
  })
}

// Whether one of the others may be the second bottom of a seabed that's further down in this echo.
// If the echo reaches to twice its own depth, what's down there is likelier to be its own bounce.
fn may_cover(profile: Profile, echo: Echo, others: [Echo]) -> Bool {
  echo.bottom < 2 * echo.face and others.any(second => {
    bounces.may_be_bounce_of_buried(profile, second, at => {
      echo.face < at * profile.spacing < echo.bottom and profile.strengths[at] >= second.peak
    }) and not bounces.is_first_bottom(profile, second)
  })
}

fn is_below_followed(profile: Profile, followed: Sighting?, echo: Echo) -> Bool {
  followed is some(seen) and find_followed_above(profile, seen, echo) is not none
}

// Returns the followed seabed's echo, if it still shows above the deeper one with a second bottom
// of its own. Fish that are just over the seabed mustn't pass for it, so the echo has to be the
// nearer to the followed depth.
pub fn find_followed_above(profile: Profile, followed: Sighting, deeper: Echo) -> Echo? {
  // A strong echo in the seabed's tail makes one echo with it, and draws the face down.
  joined = profile.echoes.filter(echo => echo.cover() > max_rise)
  (profile.echoes + joined.map(echo => Echo { ..echo, face: echo.onset })).first_where(echo => {
    (echo.face - followed.depth).abs() < deeper.face - followed.depth
      and is_expected(followed, echo.face, profile.spacing)
      and floor.is_strong(profile, echo, profile.levels.seabed)
      and profile.echoes.any(second => is_own_second(profile, second, echo, deeper))
  })
}

// Whether `second` is the upper echo's second bottom, and isn't better explained by the deeper one.
fn is_own_second(profile: Profile, second: Echo, upper: Echo, deeper: Echo) -> Bool {
  if second.top > upper.face + deeper.face { return false }  // It's nearer to twice the deeper one.

  // After a step down to twice the depth, a soft school at the old depth has the new seabed just
  // where its second bottom would be. So only a hard echo may claim the deeper one as its own.
  if not upper.is_hard and second == deeper { return false }

  bounces.is_second(profile, second, upper, :audible)
}

// Whether the echo may be the bounce of a seabed that can't be told from the school or the bubbles
// that lie on it.
fn bounces_from_covered(profile: Profile, followed: Sighting?, echo: Echo) -> Bool {
  claim if may_be_bounce_of_covered(profile, echo) {
    result or is_expected(followed, echo.face, profile.spacing)
  }

  claim if is_plain(profile) and profile.echoes.last() == echo { not result }

  is_suspect =
    is_expected(followed, echo.face / 2, profile.spacing) or bounces.has_third(profile, echo)
  is_as_before = is_expected(followed, echo.face, profile.spacing)
    and followed is some(seen)
    and echo.peak >= near_peak(seen.peak)
  has_own_second =
    bounces.is_first_bottom(profile, echo) and bounces.has_second(profile, echo, :firm)
  if has_own_second or (is_as_before and not is_suspect) { return false }

  level = if is_suspect { echo.peak - clear_rise } else { echo.peak }
  bounces.may_be_bounce_of_buried(profile, echo, at => {
    profile.strengths[at] >= level
      and (at * profile.spacing >= profile.bubbles_end or profile.rise_at(at) > 0)
  }, clear_rise)
}

// Whether the echo ends a train of evenly spaced ones, as a third or later bottom does. Bounces
// only fade on average, so it may be stronger than those just before it.
fn ends_train(profile: Profile, echo: Echo) -> Bool {
  claim if is_later_bottom(profile, echo) { result }
  claim if is_plain(profile) and profile.echoes.last() == echo { not result }

  for count in 3..=bounces.max_bounces {
    if ends_train_of(profile, echo, count) { return true }
  }

  false
}

fn ends_train_of(profile: Profile, echo: Echo, count: Int) -> Bool {
  proved require count >= 3
  claim every at in 0..profile.strengths.size {
    if is_nth_bottom(profile, echo, at, count) { result }
  }

  claim if is_plain(profile) and profile.echoes.last() == echo { not result }

  strength = max(near_peak(echo.peak), profile.levels.echo)
  bounces.is_last_of(profile, echo, count, at => may_begin_train(profile, at, echo), strength)
}

// Whether something about as strong as the `last` echo has its face at this sample, or clearly
// rises there among the bubbles. A school that goes on past halfway to it isn't a train.
fn may_begin_train(profile: Profile, at: Int, last: Echo) -> Bool {
  (depth, strength) = (at * profile.spacing, last.peak - flicker)
  is_rise = depth <= profile.bubbles_end
    and profile.strengths[at] >= strength
    and profile.rise_at(at) > clear_rise
  is_rise or profile.echoes.any(first => {
    0 < first.face == depth and first.peak >= strength and 2 * first.bottom <= depth + last.face
  })
}

// Once the followed depth has been refused as a ledge's bounce, a flicker doesn't bring it back.
fn is_still_contested(profile: Profile, followed: Sighting?, echo: Echo) -> Bool {
  followed?.is_contested == true and bounces.may_be_bounce_of_target(profile, echo, flicker)
}
