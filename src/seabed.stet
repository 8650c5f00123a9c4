// Decides which of a ping's echoes is the seabed.
part refusals, proofs/seabed

import ./bounces
import ./echoes { Echo, Profile, clear_rise, near_peak }
import ./floor
import ./strays
import ./terms { is_bounce, is_nth_bounce, is_third_bounce }
import ./sighting { Sighting, is_expected }

const max_hard_echoes = 16   // A ping with more is taken to be noise.
const masking_bubbles = 200  // Bubbles that reach deeper than this get the blame for a lost bottom.

// An echo's score is its peak strength, plus a bonus for each sign that it's the seabed.
const sign_bonus = 50
const winning_margin = 25

pub const flicker = 20  // how much the same seabed's peak may fall between pings

// Why a ping gave no depth.
pub table Loss | word: Str {
  no_echo      | "no-echo"
  bubbles      | "bubbles"
  noise        | "noise"
  ambiguous    | "ambiguous"
  unconfirmed  | "unconfirmed"
}

// Returns the echo that's most like the seabed, given the one that was being followed and the
// echoes of the previous ping.
pub fn choose(profile: Profile, followed: Sighting?, previous_echoes: [Echo]) -> Echo fails Loss {
  claim if succeeds {
    profile.echoes.has(result) and may_be_seabed(profile, result)
  }

  claim if succeeds and may_be_bounce_of_covered(profile, result) {
    is_expected(followed, result.face, profile.spacing)
  }

  claim if succeeds { not strays.is_plain_school(profile, result) }
  claim if fails :no_echo { not has_two_hard_echoes(profile) }
  claim if is_plain(profile) { succeeds and profile.echoes.last() == result }

  if is_noise(profile) { fail Loss.noise }

  is_holding = profile.echoes.any(echo => {
    echo.is_hard
      and profile.is_target(echo)
      and not echo.may_be_stray(previous_echoes, profile.spacing)
      and is_expected(followed, echo.face, profile.spacing)
  })

  var choices = candidates(profile)
  is_masked = profile.bubbles_end > masking_bubbles
    or choices.any(echo => bounces_from_surface_rise(profile, echo))
  choices.retain(echo => not bounces_from_surface_rise(profile, echo))
  prove every echo in choices {
    profile.echoes.has(echo) and (may_be_seabed(profile, echo) or is_later_bottom(profile, echo))
  }

  if is_holding {
    choices.retain(echo => not echo.may_be_stray(previous_echoes, profile.spacing))
  }

  scores = choices.map(echo => score(profile, followed, echo, choices))
  best = scores.find_max_by(points => points) else {
    fail if is_masked { Loss.bubbles } else { why_passed_over(profile) }
  }

  chosen = choices[best]
  has_rival = scores.count(points => scores[best] - points < winning_margin) > 1
  is_in_doubt = has_rival
    or may_be_too_shallow(profile, followed, chosen, choices, previous_echoes)
    or may_be_too_deep(profile, followed, chosen)
  if is_in_doubt { fail Loss.ambiguous }

  chosen
}

// Two hard echoes can rule each other out, one as the other's bounce and that one as a stray.
fn why_passed_over(profile: Profile) -> Loss {
  hard = profile.echoes.filter(echo => echo.is_hard and echo.top >= profile.bubbles_end)
  if hard.size > 1 and hard.any(echo => not echo.is_blip()) { :ambiguous } else { :no_echo }
}

// Bubbles fade with depth. Where they clearly grow again, a seabed may be showing through them.
fn bounces_from_surface_rise(profile: Profile, echo: Echo) -> Bool {
  claim if echo.top >= profile.bubbles_end and is_bounce_of_buried(profile, echo) { result }
  claim if is_plain(profile) and profile.echoes.last() == echo { not result }

  bounces.may_be_bounce_of_buried(profile, echo, at => {
    at * profile.spacing < profile.bubbles_end
      and profile.strengths[at] >= echo.peak - flicker
      and profile.rise_at(at) > clear_rise
  })
}

pub fn is_noise(profile: Profile) -> Bool {
  profile.echoes.count(echo => echo.is_hard) > max_hard_echoes
}

// Returns the hard echoes that aren't plainly bounces, from the top down. This compares them with
// each other, so rule out noise first.
pub fn candidates(profile: Profile) -> List<Echo> {
  claim every echo in result {
    profile.echoes.has(echo)
      and echo.is_hard
      and echo.top >= profile.bubbles_end
      and not is_second_bottom(profile, echo)
      and not is_third_bottom(profile, echo)
  }

  claim if is_plain(profile) { result.size == 1 and profile.echoes.last() == result[0] }

  profile.echoes.filter(echo => {
    echo.is_hard and profile.is_target(echo) and not bounces.is_bounce_of_stronger(profile, echo)
  })
}

fn score(profile: Profile, followed: Sighting?, echo: Echo, choices: [Echo]) -> Int {
  is_in_place = is_expected(followed, echo.face, profile.spacing)

  // A second bottom can come out stronger than the first, and would then have the other signs too.
  may_be_second = choices.any(first => bounces.is_second(profile, echo, first, :placed))
  if may_be_second and not is_in_place { return echo.peak }

  is_deepest = choices.last() == echo  // Sound passes through fish, but not through rock.
  signs = [is_in_place, is_deepest, bounces.has_second(profile, echo, :placed)]
  echo.peak + sign_bonus * signs.count(is_there => is_there)
}
