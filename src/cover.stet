// A school that lies on the seabed makes one echo with it, whose face is then the school's. This
// looks under such a face for the seabed's own.
part proofs/cover

import ./bounces
import ./echoes { Echo, Levels, Profile, clear_rise, fading_length, has_bare_faces, near_peak }
import ./ping { Ping, Strength, follows_closely, max_draft }
import ./terms { is_plain_seabed }

const slowest_fade = 1200  // Level ground's echo fades fast enough to be gone within this.

// A sample that's clearly stronger than the `cover`, which is the peak of the echo above it.
data Step { at: Int, cover: Strength, peak: Strength }

// Whether the echo is hard from its first sample, and never clearly stronger than there.
spec fn never_steps_up(profile: Profile, levels: Levels, echo: Echo) -> Bool {
  (start, end) = (echo.top / profile.spacing, echo.bottom / profile.spacing)
  start < end <= profile.strengths.size
    and profile.strengths[start] >= levels.seabed
    and every at in start..end {
      profile.strengths[at] <= profile.strengths[start] + clear_rise
    }
}

// Measures the ping, with the face of each hard echo under whatever lies on it.
pub fn look_under(ping: Ping, levels: Levels, last: Ping?) -> Profile {
  claim result.strengths == ping.strengths and result.spacing == ping.spacing
  claim result.levels == levels and result.bubbles_end == Profile(ping, levels).bubbles_end
  claim every echo in result.echoes {
    echo.fits(ping, levels) and echo.is_whole(ping, levels, result.bubbles_end, result.bubbles_end)
  }

  claim has_bare_faces(result.echoes, ping, levels, 0, ping.strengths.size)
  claim result.is_in_order()
  claim every face in 0..ping.strengths.size {
    if is_plain_seabed(ping, levels, face) { result.shows_only(face * ping.spacing) }
  } by {
    shows_plain_seabed(ping, levels, result, face)
  }

  profile = Profile(ping, levels)
  is_recent = last is some(heard) and follows_closely(heard.time, ping.time)
  previous_ping = if is_recent { last } else { none }
  uncovered = profile.echoes.map(echo => {
    if not (echo.is_hard and profile.is_target(echo)) { return echo }
    found = step_down(profile, levels, echo, previous_ping)
    Echo { ..found, is_blurred: is_blurred(profile, found, previous_ping) }
  })

  Profile { ..profile, echoes: uncovered }
}

// Moves the face down to the echo's strongest step, if it has one that's real.
fn step_down(profile: Profile, levels: Levels, echo: Echo, previous_ping: Ping?) -> Echo {
  claim result == Echo { ..echo, face: result.face, peak: result.peak }
  claim result.peak == echo.peak
    or any at in echo.top / profile.spacing..echo.bottom / profile.spacing {
      profile.strengths[at] >= result.peak
    }

  claim if never_steps_up(profile, levels, echo) { result == echo }
  claim result.face == echo.face
    or (profile.strengths.get(result.face / profile.spacing) is some(strength)
      and strength >= levels.seabed)

  steps =
    find_steps(profile, levels, echo).filter(step => is_real(profile, echo, step, previous_ping))
  step = steps.max_by(step => step.peak) else return echo
  depth = step.at * profile.spacing
  peak = max(echo.peak, step.peak)

  // An echo may take two samples to rise, and the face is then the first that's near the peak.
  is_rising =
    depth == echo.face + profile.spacing and profile.strengths[step.at - 1] >= near_peak(peak)
  Echo { ..echo, face: if is_rising { echo.face } else { max(depth, echo.face) }, peak }
}

fn find_steps(profile: Profile, levels: Levels, echo: Echo) -> List<Step> {
  claim every step in result {
    profile.strengths.get(step.at) is some(strength)
      and strength >= levels.seabed
      and any at in echo.top / profile.spacing..echo.bottom / profile.spacing {
        profile.strengths[at] >= step.peak
      }
  }

  claim if never_steps_up(profile, levels, echo) { result.is_empty() }

  start = echo.top / profile.spacing
  samples = profile.strengths[..echo.bottom / profile.spacing]
  onset =
    start + (samples[start..].find_where(strength => strength >= levels.seabed) else return [])
  var steps = List<Step>(), cover = samples[onset]
  if samples.get(onset + 1) is some(next) { cover = max(cover, next) }
  for at in onset + 2..samples.size {
    invariant cover >= levels.seabed

    if samples[at - 1] <= cover + clear_rise < samples[at] {
      steps.push(Step { at, cover, peak: max(samples[at], samples.get(at + 1) else 0) })
    }

    cover = max(cover, min(samples[at], samples[at - 1]))
  }

  steps
}

// Interference makes steps too, but doesn't last, come twice in one place or have a second bottom.
// Nor is a step real if it's the echo's own second bottom, coming up out of its tail.
fn is_real(profile: Profile, echo: Echo, step: Step, previous_ping: Ping?) -> Bool {
  depth = step.at * profile.spacing
  under = Echo { ..echo, face: max(depth, echo.face), peak: step.peak }
  has_faded = is_faded(profile.strengths[step.at - 1], step.cover)
  if has_faded and bounces.is_second(profile, under, echo, :placed) { return false }

  level = step.cover + clear_rise
  (profile.strengths.get(step.at + 1) is some(next) and next > level)
    or strength_near(previous_ping, depth) > level
    or profile.echoes.any(second => {
      bounces.is_second(profile, second, under, :placed)
        and second.peak + clear_rise <= step.peak
        and second.face - max_draft > echo.face + depth  // It fits the step better.
    })
}

// Whether the echo goes on too long without fading to be bare, level ground, and no second bottom
// shows that its face is the seabed's.
fn is_blurred(profile: Profile, echo: Echo, previous_ping: Ping?) -> Bool {
  claim if result {
    any at in echo.top / profile.spacing..echo.bottom / profile.spacing {
      (at - echo.face / profile.spacing) * profile.spacing >= 100
        and 5 * profile.strengths[at] >= 4 * echo.peak
    }
  }

  face = echo.face / profile.spacing
  from = face + max(fading_length.ceil_div(profile.spacing), 2)
  run = profile.strengths[face..echo.bottom / profile.spacing]

  // Once it has faded, what's at twice its depth may be its own second bottom.
  has_faded = run.first_items(face).any(strength => is_faded(strength, run[0]))
  to = face + if has_faded { min(run.size, face) } else { run.size }
  if from >= to { return false }

  is_confirmed = profile.echoes.any(second => {
    bounces.is_second(profile, second, echo, :placed)
      and second.face / 2 < from * profile.spacing
      and (second.is_hard or second.top >= echo.bottom + fading_length)  // It's no shred of a tail.
  })

  if is_confirmed { return false }

  head = profile.strengths[face..from]
  mean = head.sum() / head.size
  for at in from..to {
    // One sample could be interference, unless the one above it or the last ping bears it out.
    again = max(profile.strengths[at - 1], strength_near(previous_ping, at * profile.spacing))
    is_unfaded = profile.strengths[at] >= unfaded(echo, mean, (at - face) * profile.spacing)
      and again >= unfaded(echo, mean, (max(at - 1, from) - face) * profile.spacing)
    if is_unfaded { return true }
  }

  false
}

// The least strength that's too much for a bare seabed this far below its face. `mean` is that of
// its first meter.
fn unfaded(echo: Echo, mean: Int, below: Int) -> Int {
  max(mean - mean * (below - fading_length / 2) / slowest_fade, near_peak(echo.peak))
}

fn is_faded(strength: Strength, from: Strength) -> Bool { strength < from * 2 / 3 }

// The ping's greatest strength within a sample of this depth.
fn strength_near(heard: Ping?, depth: Int) -> Strength {
  ping = heard else return 0
  at = depth / ping.spacing
  [at - 1, at, at + 1].filter_map(near => ping.strengths.get(near)).max() else 0
}
