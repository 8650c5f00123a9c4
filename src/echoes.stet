// Divides one ping into its separate echoes, and finds where the surface bubbles end.
import ./ping { Depth, Ping, Spacing, Strength }

const surface_zone = 100  // The transducer rings this far down, even in calm water.
const clear_water = 50    // This much quiet water ends the bubbles.
const min_thickness = 15  // A real echo is at least as long as the sounder's pulse.

pub const usual_echo_level = 48
pub const usual_seabed_level = 128

// How the sounder is calibrated. A sample weaker than `echo` is noise, and only one that reaches
// `seabed` can be the seabed.
pub data Levels { echo: Strength = usual_echo_level, seabed: Strength = usual_seabed_level }
  where 0 < echo <= seabed

// A run of samples that are stronger than the noise. It includes its top and not its bottom.
pub data Echo {
  top: Depth,
  face: Depth,  // where it first comes near its peak, which is the depth of what made it
  bottom: Depth,
  peak: Strength,
  is_hard: Bool,  // whether the face is strong enough to be the seabed
} where top <= face < bottom

// A blip is interference, as from the engine or another boat's sounder.
pub fn Echo.is_blip(self) -> Bool { @bottom - @top < min_thickness }

// The echoes are in order from the surface down, and include those of the bubbles.
pub data Profile { spacing: Spacing, bubbles_end: Depth, echoes: List<Echo> }

pub fn Profile.new(ping: Ping, levels: Levels) -> Profile {
  bubbles = count_bubble_samples(ping, levels)
  Profile {
    spacing: ping.spacing,
    bubbles_end: bubbles * ping.spacing,
    echoes: find_echoes(ping, levels, 0, bubbles)
      + find_echoes(ping, levels, bubbles, ping.strengths.size),
  }
}

// Whether the echo is of something in the water, as opposed to bubbles or interference.
pub fn Profile.is_target(self, echo: Echo) -> Bool {
  echo.top >= @bubbles_end and not echo.is_blip()
}

// Bubbles hang from the surface, with small gaps, and fade with depth. So they end at clear water,
// or where the strength leaps, as it does at a seabed that they reach all the way down to.
fn count_bubble_samples(ping: Ping, levels: Levels) -> Int {
  window = clear_water.ceil_div(ping.spacing)
  first = min(surface_zone.ceil_div(ping.spacing), ping.strengths.size)
  var count = first
  for at in first..ping.strengths.size {
    strength = ping.strengths[at]
    above = ping.strengths[..at].last_items(window)
    is_leap = strength >= levels.seabed and strength * above.size >= 2 * above.sum()
    if is_leap or at - count >= window { break }
    if strength >= levels.echo { count = at + 1 }
  }

  count
}

fn find_echoes(ping: Ping, levels: Levels, from: Int, to: Int) -> List<Echo> {
  var echoes = List<Echo>(), start = from
  for at in from..to {
    if ping.strengths[at] < levels.echo {
      if start < at { echoes.push(measure(ping, levels, start, at)) }
      start = at + 1
    }
  }

  if start < to { echoes.push(measure(ping, levels, start, to)) }
  echoes
}

fn measure(ping: Ping, levels: Levels, start: Int, end: Int) -> Echo {
  peak = ping.strengths[start..end].max() else panic("an echo has at least one sample")
  near_peak = (peak * 4).ceil_div(5)
  face_level = if peak >= levels.seabed { max(near_peak, levels.seabed) } else { near_peak }
  var face = start
  while ping.strengths[face] < face_level { face += 1 }

  Echo {
    top: start * ping.spacing,
    face: face * ping.spacing,
    bottom: end * ping.spacing,
    peak,
    is_hard: peak >= levels.seabed,
  }
}
