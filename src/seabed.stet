// Decides which of a ping's echoes is the seabed.
import ./bounces
import ./echoes { Echo, Profile, clear_rise, near_peak }
import ./floor
import ./strays
import ./terms { is_bounce, is_nth_bounce, is_third_bounce }
import ./sighting { Sighting, is_expected }

const max_hard_echoes = 16   // A ping with more is taken to be noise.
const masking_bubbles = 200  // Bubbles that reach deeper than this get the blame for a lost bottom.

// An echo's score is its peak strength, plus a bonus for each sign that it's the seabed.
const sign_bonus = 50
const winning_margin = 25

pub const flicker = 20  // how much the same seabed's peak may fall between pings
const max_rise = 100    // An echo that's hard for longer than this above its face may be two.

// Why a ping gave no depth.
pub table Loss | word: Str {
  no_echo      | "no-echo"
  bubbles      | "bubbles"
  noise        | "noise"
  ambiguous    | "ambiguous"
  unconfirmed  | "unconfirmed"
}

spec fn may_come_from(echo: Echo, above: Echo) -> Bool {
  above.face < echo.face and above.peak >= echo.peak
}

// Whether the echo is at twice the depth of another that's at least as strong.
spec fn is_second_bottom(profile: Profile, echo: Echo) -> Bool {
  any first in profile.echoes {
    may_come_from(echo, first) and is_bounce(echo.face, 2 * first.face, profile.spacing)
  }
}

// Whether it's the next bounce after such a pair, which are both at least as strong.
spec fn is_third_bottom(profile: Profile, echo: Echo) -> Bool {
  any first in profile.echoes {
    may_come_from(echo, first) and any second in profile.echoes {
      may_come_from(echo, second)
        and first.face < second.face
        and second.bottom - second.top >= 15
        and is_bounce(second.face, 2 * first.face, profile.spacing)
        and is_bounce(echo.face, first.face + second.face, profile.spacing)
    }
  }
}

// Whether it's the `count`th bottom of an echo that begins at the sample `at`, and the bottoms
// between them have four fifths of its strength.
pub spec fn is_nth_bottom(profile: Profile, echo: Echo, at: Int, count: Int) -> Bool {
  (first, strength) = (at * profile.spacing, max((4 * echo.peak + 4) / 5, profile.levels.echo))
  0 < first < echo.top
    and (any above in profile.echoes {
      above.face == first and above.peak >= echo.peak and 2 * above.bottom <= first + echo.face
    })
    and is_nth_bounce(echo.face, first, count, profile.spacing)
    and bounces.shows_bounces_between(profile, echo, first, count, strength)
}

spec fn is_later_bottom(profile: Profile, echo: Echo) -> Bool {
  any count in 3..17 {
    any at in 0..profile.strengths.size { is_nth_bottom(profile, echo, at, count) }
  }
}

// Whether the echo is at twice the depth of the sample `at`, or at three times with another sample
// between them for the second bottom. Those samples are above it, and at least as strong.
spec fn is_bounce_of_sample(profile: Profile, echo: Echo, at: Int) -> Bool {
  Profile { spacing, strengths, .. } = profile
  may_come_from_sample(profile, echo, at)
    and (is_bounce(echo.face, 2 * at * spacing, spacing) or any second in 0..strengths.size {
      may_come_from_sample(profile, echo, second)
        and is_third_bounce(echo.face, at * spacing, second * spacing, spacing)
    })
}

spec fn may_come_from_sample(profile: Profile, echo: Echo, at: Int) -> Bool {
  at * profile.spacing < echo.top
    and profile.strengths.get(at) is some(strength)
    and strength >= echo.peak
}

// Whether it's a bounce of a sample among the bubbles that's over 30 stronger than the one above
// it.
spec fn is_bounce_of_buried(profile: Profile, echo: Echo) -> Bool {
  any at in 1..profile.strengths.size {
    at * profile.spacing < profile.bubbles_end
      and profile.strengths[at] > profile.strengths[at - 1] + 30
      and is_bounce_of_sample(profile, echo, at)
  }
}

// Whether it's a bounce of any sample but those of fading bubbles, and has no second bottom of its
// own.
pub spec fn may_be_bounce_of_covered(profile: Profile, echo: Echo) -> Bool {
  profile.has_no_second(echo) and any at in 1..profile.strengths.size {
    (at * profile.spacing >= profile.bubbles_end
        or profile.strengths[at] > profile.strengths[at - 1])
      and is_bounce_of_sample(profile, echo, at)
  }
}

// What's true of any echo that's taken for the seabed, however the scores fall.
pub spec fn may_be_seabed(profile: Profile, echo: Echo) -> Bool {
  echo.is_hard
    and echo.top >= profile.bubbles_end
    and not is_second_bottom(profile, echo)
    and not is_third_bottom(profile, echo)
    and not is_later_bottom(profile, echo)
    and not is_bounce_of_buried(profile, echo)
}

// Whether two hard echoes show under the bubbles, and one of them is at least 15 cm thick.
pub spec fn has_two_hard_echoes(profile: Profile) -> Bool {
  any one in profile.echoes {
    one.bottom - one.top >= 15 and any other in profile.echoes {
      one != other
        and one.is_hard
        and other.is_hard
        and min(one.top, other.top) >= profile.bubbles_end
    }
  }
}

pub spec fn is_plain(profile: Profile) -> Bool {
  profile.echoes.last() is some(echo) and profile.shows_only(echo.face)
}

// Returns the echo that's most like the seabed, given the one that was being followed and the
// echoes of the previous ping.
pub fn choose(profile: Profile, followed: Sighting?, previous: [Echo]) -> Echo fails Loss {
  claim if succeeds {
    profile.echoes.has(result) and may_be_seabed(profile, result)
  }

  claim if succeeds and may_be_bounce_of_covered(profile, result) {
    is_expected(followed, result.face, profile.spacing)
  }

  claim if succeeds { not strays.is_plain_school(profile, result) }
  claim if fails :no_echo { not has_two_hard_echoes(profile) }
  claim if is_plain(profile) { succeeds and profile.echoes.last() == result }

  if is_noise(profile) { fail Loss.noise }

  is_holding = profile.echoes.any(echo => {
    echo.is_hard
      and profile.is_target(echo)
      and not echo.may_be_stray(previous, profile.spacing)
      and is_expected(followed, echo.face, profile.spacing)
  })

  var choices = candidates(profile)
  is_masked = profile.bubbles_end > masking_bubbles
    or choices.any(echo => bounces_from_surface_rise(profile, echo))
  choices.retain(echo => not bounces_from_surface_rise(profile, echo))
  prove every echo in choices {
    profile.echoes.has(echo) and (may_be_seabed(profile, echo) or is_later_bottom(profile, echo))
  }

  if is_holding {
    choices.retain(echo => not echo.may_be_stray(previous, profile.spacing))
  }

  scores = choices.map(echo => score(profile, followed, echo, choices))
  best = scores.find_max_by(points => points) else {
    fail if is_masked { Loss.bubbles } else { why_passed_over(profile) }
  }

  has_rival = scores.count(points => scores[best] - points < winning_margin) > 1
  chosen = choices[best]
  if has_rival or hangs_over(profile, followed, chosen) { fail Loss.ambiguous }
  if followed is some(seen) and find_followed_above(profile, seen, chosen) is not none {
    fail Loss.ambiguous
  }

  if may_cover(profile, chosen, choices) { fail Loss.ambiguous }
  if bounces_from_covered(profile, followed, chosen) { fail Loss.ambiguous }
  if ends_train(profile, chosen) { fail Loss.ambiguous }
  if strays.is_soft_school(profile, chosen, previous) { fail Loss.ambiguous }
  if followed?.is_contested == true and bounces.may_be_bounce_of_target(profile, chosen, flicker) {
    fail Loss.ambiguous
  }

  chosen
}

// Two hard echoes can rule each other out, one as the other's bounce and that one as a stray.
fn why_passed_over(profile: Profile) -> Loss {
  hard = profile.echoes.filter(echo => echo.is_hard and echo.top >= profile.bubbles_end)
  if hard.size > 1 and hard.any(echo => not echo.is_blip()) { :ambiguous } else { :no_echo }
}

// Returns the followed seabed's echo, if it still shows above the deeper one with a second bottom
// of its own. Fish that are just over the seabed mustn't pass for it, so the echo has to be the
// nearer to the followed depth, and its second bottom mustn't fit the deeper one better.
pub fn find_followed_above(profile: Profile, followed: Sighting, deeper: Echo) -> Echo? {
  // A strong echo in the seabed's tail makes one echo with it, and draws the face down.
  joined = profile.echoes.filter(echo => echo.cover() > max_rise)
  (profile.echoes + joined.map(echo => Echo { ..echo, face: echo.onset })).first_where(echo => {
    (echo.face - followed.depth).abs() < deeper.face - followed.depth
      and is_expected(followed, echo.face, profile.spacing)
      and floor.is_strong(profile, echo, profile.levels.seabed)
      and profile.echoes.any(second => {
        second.top <= echo.face + deeper.face
          and (echo.is_hard or second != deeper)
          and bounces.is_second(profile, second, echo, :audible)
      })
  })
}

// Bubbles fade with depth. Where they clearly grow again, a seabed may be showing through them.
fn bounces_from_surface_rise(profile: Profile, echo: Echo) -> Bool {
  claim if echo.top >= profile.bubbles_end and is_bounce_of_buried(profile, echo) { result }
  claim if is_plain(profile) and profile.echoes.last() == echo { not result }

  bounces.may_be_bounce_of_buried(profile, echo, at => {
    at * profile.spacing < profile.bubbles_end
      and profile.strengths[at] >= echo.peak - flicker
      and profile.rise_at(at) > clear_rise
  })
}

// Whether the echo ends a train of evenly spaced ones, as a third or later bottom does. Bounces
// only fade on average, so it may be stronger than those just before it.
fn ends_train(profile: Profile, echo: Echo) -> Bool {
  claim if is_later_bottom(profile, echo) { result }
  claim if is_plain(profile) and profile.echoes.last() == echo { not result }

  for count in 3..=bounces.max_bounces {
    if ends_train_of(profile, echo, count) { return true }
  }

  false
}

fn ends_train_of(profile: Profile, echo: Echo, count: Int) -> Bool {
  proved require count >= 3
  claim every at in 0..profile.strengths.size {
    if is_nth_bottom(profile, echo, at, count) { result }
  }

  claim if is_plain(profile) and profile.echoes.last() == echo { not result }

  strength = max(near_peak(echo.peak), profile.levels.echo)
  bounces.is_last_of(profile, echo, count, at => may_begin_train(profile, at, echo), strength)
}

// Whether something about as strong as the `last` echo has its face at this sample, or clearly
// rises there among the bubbles. A school that goes on past halfway to it isn't a train.
fn may_begin_train(profile: Profile, at: Int, last: Echo) -> Bool {
  (depth, strength) = (at * profile.spacing, last.peak - flicker)
  is_rise = depth <= profile.bubbles_end
    and profile.strengths[at] >= strength
    and profile.rise_at(at) > clear_rise
  is_rise or profile.echoes.any(first => {
    0 < first.face == depth and first.peak >= strength and 2 * first.bottom <= depth + last.face
  })
}

// Whether the echo may be the bounce of a seabed that can't be told from the school or the bubbles
// that lie on it.
fn bounces_from_covered(profile: Profile, followed: Sighting?, echo: Echo) -> Bool {
  claim if may_be_bounce_of_covered(profile, echo) {
    result or is_expected(followed, echo.face, profile.spacing)
  }

  claim if is_plain(profile) and profile.echoes.last() == echo { not result }

  is_suspect =
    is_expected(followed, echo.face / 2, profile.spacing) or bounces.has_third(profile, echo)
  is_as_before = is_expected(followed, echo.face, profile.spacing)
    and followed is some(seen)
    and echo.peak >= near_peak(seen.peak)
  has_own_second =
    bounces.is_first_bottom(profile, echo) and bounces.has_second(profile, echo, :firm)
  if has_own_second or (is_as_before and not is_suspect) { return false }

  level = if is_suspect { echo.peak - clear_rise } else { echo.peak }
  bounces.may_be_bounce_of_buried(profile, echo, at => {
    profile.strengths[at] >= level
      and (at * profile.spacing >= profile.bubbles_end or profile.rise_at(at) > 0)
  }, clear_rise)
}

// Whether one of the others may be the second bottom of a seabed that's further down in this echo.
// If the echo reaches to twice its own depth, what's down there is likelier to be its own bounce.
fn may_cover(profile: Profile, echo: Echo, others: [Echo]) -> Bool {
  echo.bottom < 2 * echo.face and others.any(second => {
    bounces.may_be_bounce_of_buried(profile, second, at => {
      echo.face < at * profile.spacing < echo.bottom and profile.strengths[at] >= second.peak
    }) and not bounces.is_first_bottom(profile, second)
  })
}

pub fn is_noise(profile: Profile) -> Bool {
  profile.echoes.count(echo => echo.is_hard) > max_hard_echoes
}

// Returns the hard echoes that aren't plainly bounces, from the top down. This compares them with
// each other, so rule out noise first.
pub fn candidates(profile: Profile) -> List<Echo> {
  claim every echo in result {
    profile.echoes.has(echo)
      and echo.is_hard
      and echo.top >= profile.bubbles_end
      and not is_second_bottom(profile, echo)
      and not is_third_bottom(profile, echo)
  }

  claim if is_plain(profile) { result.size == 1 and profile.echoes.last() == result[0] }

  profile.echoes.filter(echo => {
    echo.is_hard and profile.is_target(echo) and not bounces.is_bounce_of_stronger(profile, echo)
  })
}

fn score(profile: Profile, followed: Sighting?, echo: Echo, choices: [Echo]) -> Int {
  is_in_place = is_expected(followed, echo.face, profile.spacing)

  // A second bottom can come out stronger than the first, and would then have the other signs too.
  may_be_second = choices.any(first => bounces.is_second(profile, echo, first, :placed))
  if may_be_second and not is_in_place { return echo.peak }

  is_deepest = choices.last() == echo  // Sound passes through fish, but not through rock.
  signs = [is_in_place, is_deepest, bounces.has_second(profile, echo, :placed)]
  echo.peak + sign_bonus * signs.count(is_there => is_there)
}

// Whether the echo is new, and the followed seabed still shows below it as strongly as before. It
// may then be a dense school, or a ledge whose second bottom falls at the old depth. If it's a
// later bottom that falls there, those between them show that it's a ledge.
fn hangs_over(profile: Profile, followed: Sighting?, echo: Echo) -> Bool {
  old_peak = followed?.peak else return false
  if is_expected(followed, echo.face, profile.spacing) { return false }
  profile.echoes.any(below => {
    below.face > echo.face
      and below.peak >= old_peak - flicker
      and is_expected(followed, below.face, profile.spacing)
      and not bounces.leads_down_to(profile, echo, below)
  })
}
