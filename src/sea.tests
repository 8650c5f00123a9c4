// A made-up trip whose truth is known: from a lagoon, over the reef flat, down the outer wall and
// out of the sounder's range, and then up onto a bank. Its pings have noise, interference, ragged
// bubbles and bounces.
import random { Rng }
import ./ping { Ping, Spacing, Strength }

pub const length = 500
pub const range = 6000

// The seabed runs straight between these pings and depths.
const bends = [
  (0, 1200),
  (80, 1300),
  (95, 300),
  (200, 280),
  (212, 4000),
  (320, 4200),
  (330, 9000),
  (400, 9000),
  (412, 2500),
  (length, 2400),
]

pub fn depth_at(at: Int) -> Int {
  next = bends.find_where(bend => bend.0 > at) else panic("the trip is over")
  ((start, from), (end, to)) = (bends[next - 1], bends[next])
  from + (to - from) * (at - start) / (end - start)
}

pub data Shoal { first: Int, last: Int, middle: Int, thickness: Int, strength: Int }

pub const shoals = [
  Shoal { first: 20, last: 60, middle: 700, thickness: 200, strength: 90 },  // at half the depth
  Shoal { first: 230, last: 290, middle: 1500, thickness: 600, strength: 170 },  // as hard as rock
  Shoal { first: 440, last: 470, middle: 2300, thickness: 120, strength: 80 },  // near the bottom
]

// Surf on the reef flat drives bubbles down past the seabed.
pub fn is_in_surf(at: Int) -> Bool { 130 <= at < 170 }

pub fn ping(edit rng: Rng, at: Int, spacing: Spacing, has_interference: Bool) -> Ping {
  bubbles = if is_in_surf(at) { rng.between(350, 450) } else { rng.between(50, 180) }
  var strengths: List<Strength> = List.filled_by(range / spacing, sample => {
    depth = sample * spacing
    ragged = if depth < bubbles { 255 - 130 * depth / bubbles - rng.below(70) } else { 0 }
    signal = max(ragged, max(seabed_strength(at, depth), fish_strength(at, depth)))
    (signal + rng.between(-20, 20)).clamp(0, 255)
  })

  if has_interference and rng.chance(0.1) { strengths[rng.below(strengths.size)] = 255 }
  Ping { time: Moment.from_ms(200 * at), spacing, strengths }
}

// Each bounce is weaker than the one before, and has a tail that fades.
fn seabed_strength(at: Int, depth: Int) -> Int {
  seabed = depth_at(at)
  bounce = depth / seabed
  if bounce == 0 { 0 } else { 240 - seabed / 100 - 55 * (bounce - 1) - depth % seabed }
}

fn fish_strength(at: Int, depth: Int) -> Int {
  shoal = shoals.first_where(shoal => shoal.first <= at <= shoal.last) else return 0
  along = F64(2 * at - shoal.first - shoal.last) / F64(shoal.last - shoal.first)
  down = F64(2 * (depth - shoal.middle)) / F64(shoal.thickness)
  if along * along + down * down <= 1.0 { shoal.strength } else { 0 }
}
