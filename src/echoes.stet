// Divides one ping into its separate echoes, and finds where the surface bubbles end.
import ./ping { Depth, Ping, Spacing, Strength, max_draft }
import ./terms { is_about_twice, is_bare_face, is_loud, is_plain_seabed, is_unbroken }

pub const surface_zone = 100  // The transducer rings this far down, even in calm water.
pub const clear_water = 50    // This much quiet water ends the bubbles.
const shallows = 200          // A seabed down to here may touch the surface's echo on a calm day.
const min_thickness = 15      // A real echo is at least as long as the sounder's pulse.
const foot_wander = 150       // A level seabed's foot may seem to move this far, in coarse samples.
const drift = 100             // An echo may be this far from where it was in the last ping.

pub const clear_rise = 30  // Noise alone doesn't make an echo grow by more than this.

// A bare, level seabed's echo has lost a fifth this far below its face.
pub const fading_length = 100

pub const usual_echo_level = 48
pub const usual_seabed_level = 128

// How the sounder is calibrated. A sample weaker than `echo` is noise, and only one that reaches
// `seabed` can be the seabed.
pub data Levels { echo: Strength = usual_echo_level, seabed: Strength = usual_seabed_level }
  where 0 < echo <= seabed

// A run of samples that are stronger than the noise. It includes its top and not its bottom.
pub data Echo {
  top: Depth,
  onset: Depth,  // where it first reaches the seabed level, or its top if it never does
  face: Depth,   // where it first comes near its peak, which is the depth of what made it
  foot: Depth,   // the middle of its last fade, from the seabed level to the noise
  bottom: Depth,
  peak: Strength,
  is_hard: Bool,             // whether the face is strong enough to be the seabed
  is_spike: Bool,            // whether just one of its samples is that strong
  is_blurred: Bool = false,  // whether it's too long for bare, level ground
} where top <= onset <= face < bottom and top <= foot <= bottom and (face < foot or not is_hard)

// How much of the echo is hard above its face, as fish that lie on the seabed are.
pub fn Echo.cover(self) -> Int { @face - @onset }

pub fn Echo.length(self) -> Int { @foot - @face }

// Whether it's short and fading, with nothing on top of it.
pub spec fn Echo.is_bare(self) -> Bool {
  @onset == @face and @foot - @face <= 200 and not @is_blurred
}

// Faint fish can draw the foot up, so anywhere in the echo's last fade is near.
pub fn Echo.ends_near(self, depth: Int) -> Bool {
  @foot - foot_wander <= depth <= max(@foot + foot_wander, @bottom)
}

// Whether an echo of another ping could be of the same thing.
pub fn Echo.is_near(self, other: Echo) -> Bool {
  @top <= other.bottom + drift and other.top <= @bottom + drift
}

// A blip is interference, as from the engine or another boat's sounder.
pub fn Echo.is_blip(self) -> Bool { @bottom - @top < min_thickness }

// Where samples are coarse, interference and a real seabed can both be one sample thick. But
// interference doesn't come at the same depth in two pings running.
pub fn Echo.may_be_stray(self, previous_echoes: [Echo], spacing: Spacing) -> Bool {
  @is_spike
    and not previous_echoes.any(echo => echo.is_hard and (echo.face - @face).abs() <= spacing)
}

// The echoes are in order from the surface down, and include those of the bubbles.
pub data Profile {
  levels: Levels,
  spacing: Spacing,
  strengths: List<Strength>,
  bubbles_end: Depth,
  echoes: List<Echo>,
}

// Whether the ping's own sample at this depth is strong enough to be the seabed.
pub spec fn is_hard_at(ping: Ping, levels: Levels, depth: Int) -> Bool {
  ping.strengths.get(depth / ping.spacing) is some(strength) and strength >= levels.seabed
}

// What ties a measured echo to the ping's samples.
pub spec fn Echo.fits(self, ping: Ping, levels: Levels) -> Bool {
  (start, end) = (@top / ping.spacing, @bottom / ping.spacing)
  @top == start * ping.spacing
    and @bottom == end * ping.spacing
    and is_unbroken(ping, levels, start, end)
    and (any at in start..end { ping.strengths[at] >= @peak })
    and (not @is_hard or is_hard_at(ping, levels, @face))
    and (not @is_blurred or any at in start..end {
      (at - @face / ping.spacing) * ping.spacing >= 100 and 5 * ping.strengths[at] >= 4 * @peak
    })
    and (not is_bare_face(ping, levels, start)
      or (@is_hard and @top == @onset == @face and @peak >= ping.strengths[start]))
}

// Whether one of the echoes begins at each bare face among the samples `from..to`.
pub spec fn has_bare_faces(echoes: [Echo], ping: Ping, levels: Levels, from: Int, to: Int) -> Bool {
  every at in from..to {
    if is_bare_face(ping, levels, at) {
      any echo in echoes { echo.top == at * ping.spacing }
    }
  }
}

// Whether the echo goes on each way as far as quiet water, or one of these depths.
pub spec fn Echo.is_whole(self, ping: Ping, levels: Levels, from: Int, to: Int) -> Bool {
  (@top == from or not is_loud(ping, levels, @top / ping.spacing - 1))
    and (@bottom == to or not is_loud(ping, levels, @bottom / ping.spacing))
}

// Whether the echo is under four fifths of its peak, from a meter below its top.
spec fn Profile.has_lost_a_fifth(self, echo: Echo) -> Bool {
  echo.bottom <= @strengths.size * @spacing and every at, strength in @strengths {
    if echo.top + 100 <= at * @spacing < echo.bottom { 5 * strength < 4 * echo.peak }
  }
}

// Whether all that shows under the surface's echo is a bare seabed at this depth.
pub spec fn Profile.shows_only(self, depth: Int) -> Bool {
  seabed = @echoes.last() else return false
  seabed.is_hard
    and seabed.is_bare()
    and seabed.top == seabed.face == depth
    and 15 <= seabed.bottom - depth <= 200
    and @has_lost_a_fifth(seabed)
    and depth >= 300 + 3 * @spacing
    and @bubbles_end < 100 + @spacing
    and (@echoes.size == 1 or (@echoes.size == 2 and @echoes[0].bottom <= @bubbles_end))
    and every at, strength in @strengths {
      if 100 <= at * @spacing < depth { strength < @levels.echo <= seabed.peak - 30 }
    }
}

spec fn are_in_order(echoes: [Echo]) -> Bool {
  every at, echo in echoes {
    every above in 0..at { echoes[above].bottom <= echo.top }
  }
}

pub fn Profile.new(ping: Ping, levels: Levels) -> Profile {
  claim every echo in result.echoes { echo.fits(ping, levels) }
  claim has_bare_faces(result.echoes, ping, levels, 0, ping.strengths.size)
  claim result.is_in_order()
  claim result.bubbles_end >= min(100, ping.strengths.size * ping.spacing)
  claim every echo in result.echoes {
    echo.is_whole(ping, levels, result.bubbles_end, result.bubbles_end)
  }

  claim if any face in 0..ping.strengths.size { is_plain_seabed(ping, levels, face) } {
    result.bubbles_end == surface_zone.ceil_div(ping.spacing) * ping.spacing
  }

  bubbles = count_bubble_samples(ping, levels)
  Profile {
    levels,
    spacing: ping.spacing,
    strengths: ping.strengths,
    bubbles_end: bubbles * ping.spacing,
    echoes: find_echoes(ping, levels, 0, bubbles)
      + find_echoes(ping, levels, bubbles, ping.strengths.size),
  }
}

pub spec fn Profile.is_in_order(self) -> Bool { are_in_order(@echoes) }

pub spec fn Profile.has_no_second(self, echo: Echo) -> Bool {
  every below in @echoes { not is_about_twice(below.face, echo.face, @spacing) }
}

// The depth at which the ping ends.
pub fn Profile.range(self) -> Size { @strengths.size * @spacing }

// Whether the echo is of something in the water, as opposed to bubbles or interference.
pub fn Profile.is_target(self, echo: Echo) -> Bool {
  echo.top >= @bubbles_end and not echo.is_blip()
}

// Whether `accepts` takes the position of any sample that begins in this range of depths.
pub fn Profile.any_sample(self, from: Size, to: Size, accepts: fn(Int) -> Bool) -> Bool {
  claim result == any at: Int { from <= at * @spacing < to and accepts(at) }

  for at in from.ceil_div(@spacing)..to.ceil_div(@spacing) {
    if accepts(at) { return true }
  }

  false
}

// How much the echo has grown over the last half meter, if it's still growing at this sample.
pub fn Profile.rise_at(self, at: Int) -> Int {
  above = @strengths[..at].last_items(clear_water.ceil_div(@spacing))
  is_growing = above.last() is some(last) and @strengths[at] > last
  if is_growing and above.min() is some(low) { @strengths[at] - low } else { 0 }
}

// Bubbles hang from the surface, with small gaps, and fade with depth. So they end at clear water,
// or where the strength leaps, as it does at a seabed that they reach all the way down to.
fn count_bubble_samples(ping: Ping, levels: Levels) -> Int {
  spec is_plain = any face in 0..ping.strengths.size { is_plain_seabed(ping, levels, face) }
  claim if is_plain { result == surface_zone.ceil_div(ping.spacing) }

  window = clear_water.ceil_div(ping.spacing)
  first = min(surface_zone.ceil_div(ping.spacing), ping.strengths.size)
  prove if is_plain {
    first == surface_zone.ceil_div(ping.spacing)
      and every at in first..first + window { not is_loud(ping, levels, at) }
  }

  var count = first
  for at in first..ping.strengths.size {
    strength = ping.strengths[at]
    above = ping.strengths[..at].last_items(window)

    // A seabed that was already this strong in the top meter doesn't begin again below it.
    is_leap = strength >= levels.seabed
      and strength * above.size >= 2 * above.sum()
      and ping.strengths[first - 1..at].any(earlier => earlier < near_peak(strength))
    if is_leap or at - count >= window { break }
    if strength >= levels.echo { count = at + 1 }
  }

  find_shallow_seabed(ping, levels, count) else count
}

// A shallow seabed can't leap out of a surface echo that's still strong. But it shows as the one
// clear rise in the first `count` samples, which has a second bottom below them.
fn find_shallow_seabed(ping: Ping, levels: Levels, count: Int) -> Int? {
  var rises = List<Int>()
  for at in 1..count {
    if ping.strengths[at] > ping.strengths[at - 1] + clear_rise { rises.push(at) }
  }

  [face] = rises else return none
  strength = ping.strengths[face]
  is_shallow = surface_zone <= face * ping.spacing <= shallows and count < 2 * face
  if not is_shallow or strength < levels.seabed { return none }

  due = ping.strengths[min(2 * face, ping.strengths.size)..]
  second = try due.first_items(max_draft / ping.spacing + 2).max()
  if levels.echo <= second <= strength { face } else { none }
}

fn find_echoes(ping: Ping, levels: Levels, from: Int, to: Int) -> List<Echo> {
  claim every echo in result { echo.fits(ping, levels) }
  claim has_bare_faces(result, ping, levels, from, to)
  claim are_in_order(result)
  claim every echo in result {
    echo.is_whole(ping, levels, from * ping.spacing, to * ping.spacing)
  }

  claim every echo in result {
    from * ping.spacing <= echo.top and echo.bottom <= to * ping.spacing
  }

  var echoes = List<Echo>(), start = from
  for at in from..to {
    invariant from <= start <= at and (start == at or is_unbroken(ping, levels, start, at))
    invariant start == from or not is_loud(ping, levels, start - 1)

    invariant every echo in echoes {
      from * ping.spacing <= echo.top and echo.bottom <= start * ping.spacing
    }

    invariant has_bare_faces(echoes, ping, levels, from, start)

    if ping.strengths[at] < levels.echo {
      if start < at { echoes.push(measure(ping, levels, start, at)) }
      start = at + 1
    }
  }

  if start < to { echoes.push(measure(ping, levels, start, to)) }
  echoes
}

fn measure(ping: Ping, levels: Levels, start: Int, end: Int) -> Echo {
  proved require is_unbroken(ping, levels, start, end)
  claim result.top == start * ping.spacing and result.bottom == end * ping.spacing
  claim result.fits(ping, levels)

  samples = ping.strengths[start..end]
  hard_samples = samples.count(strength => strength >= levels.seabed)
  onset = samples.find_where(strength => strength >= levels.seabed) else 0
  peak = find_peak(samples, onset)
  face_level = if hard_samples > 0 { max(near_peak(peak), levels.seabed) } else { near_peak(peak) }
  face = samples.find_where(strength => strength >= face_level)
    else panic("the peak is at least at the face's level")

  Echo {
    top: start * ping.spacing,
    onset: (start + onset) * ping.spacing,
    face: (start + face) * ping.spacing,
    foot: start * ping.spacing + find_foot(samples, levels, ping.spacing),
    bottom: end * ping.spacing,
    peak,
    is_hard: hard_samples > 0,
    is_spike: hard_samples == 1,
  }
}

// Each sample after the last hard one counts for a share of its length, by its strength. Noise
// moves that sum much less than it moves the place where the echo crosses any one level.
fn find_foot(samples: [Strength], levels: Levels, spacing: Spacing) -> Int {
  hard_end = (samples.find_last_where(strength => strength >= levels.seabed) else -1) + 1
  tail = samples[hard_end..].sum(strength => strength - levels.echo)
  hard_end * spacing + if tail > 0 { tail * spacing / (levels.seabed - levels.echo) } else { 0 }
}

pub fn near_peak(peak: Strength) -> Strength { (peak * 4).ceil_div(5) }

// An echo rises within two samples. After that, a strength only counts if it lasts for two, so that
// interference in the seabed's tail doesn't pull the face down.
fn find_peak(samples: [Strength], onset: Size) -> Strength {
  claim if onset < samples.size {
    result >= samples[onset] and any strength in samples { strength >= result }
  }

  var peak: Strength = 0
  for at, strength in samples {
    peak = max(peak, if at < onset + 2 { strength } else { min(strength, samples[at - 1]) })
  }

  peak
}
