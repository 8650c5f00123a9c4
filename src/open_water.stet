// What the fisher has said with OPEN about the depth of the water.
import ./ping { Depth }

pub type Meters = Int where 10 <= it <= 4000

pub type OpenWater {
  pub readonly at_least: Meters? = none,  // none while it's off
}

pub fn OpenWater.new() -> OpenWater { OpenWater {} }

pub fn OpenWater.set(edit self, at_least: Meters?) { @at_least = at_least }

// The depth that may stand in for the seabed.
pub fn OpenWater.least_depth(self) -> Depth? { 100 * try @at_least }
