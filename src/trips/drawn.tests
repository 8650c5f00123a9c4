// The ranges that several subjects' trips are drawn from.

pub type Percent = Int where 0 <= it <= 100
pub type Density = Int where 80 <= it <= 255   // a school's strength
pub type Sand = Int where 160 <= it <= 230     // a seabed's strength
pub type Floor = Int where 1200 <= it <= 5900  // a seabed's depth
