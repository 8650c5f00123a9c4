// Decides which of a ping's echoes is the seabed.
import ./bounces
import ./echoes { Echo, Profile }
import ./sighting { Sighting, is_expected }

const max_hard_echoes = 16   // A ping with more is taken to be noise.
const masking_bubbles = 200  // Bubbles that reach deeper than this get the blame for a lost bottom.

// An echo's score is its peak strength, plus these for each sign that it's the seabed.
const repeat_bonus = 50
const expected_bonus = 50
const deepest_bonus = 40  // Sound passes through fish, but not through rock.
const winning_margin = 25

const flicker = 20  // how much the same seabed's peak may fall between pings

// Why a ping gave no depth.
pub table Loss | word: Str {
  no_echo      | "no-echo"
  bubbles      | "bubbles"
  noise        | "noise"
  ambiguous    | "ambiguous"
  unconfirmed  | "unconfirmed"
}

// Returns the echo that's most like the seabed, given the one that was being followed.
pub fn choose(profile: Profile, followed: Sighting?) -> Echo fails Loss {
  if is_noise(profile) { fail Loss.noise }

  choices = candidates(profile)
  scores = choices.map(echo => score(profile, followed, echo, is_deepest: choices.last() == echo))
  best = scores.find_max_by(points => points) else {
    fail if profile.bubbles_end > masking_bubbles { Loss.bubbles } else { Loss.no_echo }
  }

  has_rival = scores.count(points => scores[best] - points < winning_margin) > 1
  if has_rival or hangs_over(profile, followed, choices[best]) { fail Loss.ambiguous }
  choices[best]
}

// Where bubbles reach the seabed, the first thing to show below them is the second bottom. Returns
// that echo, if this seems to have happened.
pub fn repeat_of_hidden(profile: Profile, followed: Sighting?) -> Echo? {
  if is_noise(profile) { return none }

  echo = try candidates(profile).first()
  half = echo.face / 2
  is_hidden = half < profile.bubbles_end
    and not is_expected(followed, echo.face, profile.spacing)
    and (is_expected(followed, half, profile.spacing) or bounces.has_third(profile, echo))
  if is_hidden { echo } else { none }
}

fn is_noise(profile: Profile) -> Bool {
  profile.echoes.count(echo => echo.is_hard) > max_hard_echoes
}

// The work is cubic in the number of hard echoes, so rule out noise first.
fn candidates(profile: Profile) -> List<Echo> {
  profile.echoes.filter(echo => {
    echo.is_hard and profile.is_target(echo) and not bounces.is_repeat(profile, echo)
  })
}

fn score(profile: Profile, followed: Sighting?, echo: Echo, is_deepest: Bool) -> Int {
  var points: Int = echo.peak
  if bounces.has_repeat(profile, echo) { points += repeat_bonus }
  if is_expected(followed, echo.face, profile.spacing) { points += expected_bonus }
  if is_deepest { points += deepest_bonus }
  points
}

// Whether the echo is new, and the followed seabed still shows below it as strongly as before. It
// may then be a dense school, or a ledge whose second bottom falls at the old depth.
fn hangs_over(profile: Profile, followed: Sighting?, echo: Echo) -> Bool {
  old_peak = followed?.peak else return false
  if is_expected(followed, echo.face, profile.spacing) { return false }
  profile.echoes.any(below => {
    below.face > echo.face
      and below.peak >= old_peak - flicker
      and is_expected(followed, below.face, profile.spacing)
  })
}
