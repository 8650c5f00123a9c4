// Decides which of a ping's echoes is the seabed.
import ./bounces
import ./echoes { Echo, Profile }

const max_hard_echoes = 16   // A ping with more is taken to be noise.
const masking_bubbles = 200  // Bubbles that reach deeper than this get the blame for a lost bottom.

// An echo's score is its peak strength, plus these for each sign that it's the seabed.
const repeat_bonus = 50
const deepest_bonus = 40  // Sound passes through fish, but not through rock.
const winning_margin = 25

// Why a ping gave no depth.
pub table Loss | word: Str {
  no_echo      | "no-echo"
  bubbles      | "bubbles"
  noise        | "noise"
  ambiguous    | "ambiguous"
}

// Returns the echo that's most like the seabed.
pub fn choose(profile: Profile) -> Echo fails Loss {
  hard = profile.echoes.filter(echo => echo.is_hard)
  if hard.size > max_hard_echoes { fail Loss.noise }

  candidates = hard.filter(echo => profile.is_target(echo) and not bounces.is_repeat(profile, echo))
  scores = candidates.map(echo => score(profile, echo, is_deepest: candidates.last() == echo))
  best = scores.find_max_by(points => points) else {
    fail if profile.bubbles_end > masking_bubbles { Loss.bubbles } else { Loss.no_echo }
  }

  if scores.count(points => scores[best] - points < winning_margin) > 1 { fail Loss.ambiguous }
  candidates[best]
}

fn score(profile: Profile, echo: Echo, is_deepest: Bool) -> Int {
  var points: Int = echo.peak
  if bounces.has_repeat(profile, echo) { points += repeat_bonus }
  if is_deepest { points += deepest_bonus }
  points
}
