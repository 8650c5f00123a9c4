// What the sounder sends, and the units that it's measured in.

pub const max_samples = 4096
pub const max_spacing = 100
pub const max_strength = 255
pub const max_draft = 50

pub type Strength = Int where 0 <= it <= max_strength

// The centimeters of water that one sample covers.
pub type Spacing = Int where 1 <= it <= max_spacing

// Centimeters below the transducer. Every length in this program is in centimeters.
pub type Depth = Int where 0 <= it <= max_samples * max_spacing

// Centimeters from the surface down to the transducer. It's added to the depths that the fisher is
// told, and plays no part in finding them. Each bounce comes later by the draft, so every ping
// allows for the greatest.
pub type Draft = Int where 0 <= it <= max_draft

// Sample i begins at the depth `i * spacing`. The time is by the sounder's own clock.
pub data Ping { time: Moment, spacing: Spacing, strengths: List<Strength> }
  where strengths.size <= max_samples

// The depth that was measured from the ping with this number.
pub data Sounding {
  number: Int,
  time: Moment,
  depth: Depth,
  doubt: Size = 0,  // how much too shallow it is, if a thin layer of fish has passed for the seabed
}

// `answered` has the depth that each ping so far was answered with, if it had one.
pub spec fn Sounding.is_in(self, answered: [Depth?]) -> Bool {
  1 <= @number <= answered.size and answered[@number - 1] == some(@depth)
}

// Where the boat was at the ping with this number. Unlike a sounding, it may have no depth.
pub data Spot { number: Int, time: Moment, depth: Depth? }

pub spec fn Spot.is_in(self, answered: [Depth?]) -> Bool {
  1 <= @number <= answered.size and answered[@number - 1] == @depth
}

// Whether the boat can be taken to be in about the same place at both times. It can't after a long
// pause, or if the clock was set back.
pub fn follows_closely(earlier: Moment, later: Moment) -> Bool { 0s <= later - earlier <= 5s }
