// Makes pings of a level seabed whose truth is known, for the tests of what lies on it.
import random { Rng }
import ./ping { Ping, Spacing }

pub table Grain | spacing: Spacing {
  finest        | 5
  fine          | 10
  medium        | 25
  coarse        | 50
  coarsest      | 100
}

// An echo is a thin crest, a block of half a meter, or a tail that fades over two meters.
pub type Shape = crest | block | tail

pub type Hard = Int where 200 <= it <= 240
pub type Fall = Int where 30 <= it <= 70
pub type Bounces = Int where 1 <= it <= 4
pub type Draft = Int where 0 <= it <= 50

// Each bounce is weaker than the one before by `fall`, which noise can't make up, and is late by
// the draft. The sounder's range takes in `bounces` of them, counting the seabed's own.
pub data Bottom {
  shape: Shape,
  strength: Hard,
  fall: Fall,
  bounces: Bounces,
  draft: Draft,
  is_noisy: Bool,
}

// `other` gives the strength, at each depth, of whatever else is in the water.
pub fn Bottom.ping(
  self,
  edit rng: Rng,
  number: Int,
  spacing: Spacing,
  depth: Int,
  other: fn(Int) -> Int,
) -> Ping {
  range = @bounces * (depth + @draft) + depth / 2 + 200
  strengths = List.filled_by(range / spacing, at => {
    var signal = other(at * spacing)
    for bounce in 0..@bounces {
      face = (depth + bounce * (depth + @draft)) / spacing
      share = @shape.percent((at - face) * spacing, spacing)
      signal = max(signal, (@strength - bounce * @fall) * share / 100)
    }

    ping.Strength((signal + if @is_noisy { rng.between(-15, 15) } else { 0 }).clamp(0, 255))
  })

  Ping { time: Moment.from_ms(500 * number), spacing, strengths }
}

// How much of its strength the echo has this far below its face.
fn Shape.percent(self, below: Int, spacing: Spacing) -> Int {
  if below < 0 { return 0 }
  if self is :tail { return max(100 - below / 2, 0) }
  width = max(spacing, if self is :crest { 10 } else { 50 })
  if below < width { 100 } else if below < width + max(spacing, 10) { 55 } else { 0 }
}
