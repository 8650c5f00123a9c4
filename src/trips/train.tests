// Makes pings of a hard seabed with a train of bounces.
import random
import ../flat
import ../ping { Ping }

pub type Reef = Int where 150 <= it <= 900
pub type Rock = Int where 230 <= it <= 255
pub type Bottoms = Int where 1 <= it <= 12

// A hard seabed and its bounces, which are `count` echoes in all.
pub data Train { depth: Reef, draft: flat.Draft, strength: Rock, count: Bottoms }

fn Train.samples(self, spacing: Int) -> Int { (@count * (@depth + @draft) + 200) / spacing }

// Whether it's a lone echo, in a ping that has room for its second bottom. It's then under 3 m.
pub fn Train.is_like_wake(self, spacing: Int) -> Bool {
  @count == 1 and 2 * (@depth / spacing * spacing) + 50 <= @samples(spacing) * spacing
}

// Each bounce is 12 weaker than the last, and then loses up to `noise`. Even bubbles of the
// strength `surf` reach down to the depth `reach`.
pub fn Train.ping(
  self,
  edit rng: random.Rng,
  number: Int,
  spacing: Int,
  surf: Int,
  reach: Int,
  noise: Size = 10,
) -> Ping {
  var strengths: List<ping.Strength> =
    List.filled_by(@samples(spacing), at => if at * spacing < reach { surf } else { 0 })
  for bounce in 0..@count {
    face = (@depth + bounce * (@depth + @draft)) / spacing
    strength = @strength - 12 * bounce - if bounce > 0 { rng.below(noise + 1) } else { 0 }
    for at in face..face + 20.ceil_div(spacing) { strengths[at] = max(strengths[at], strength) }
  }

  Ping { time: Moment.from_ms(200 * number), spacing, strengths }
}
