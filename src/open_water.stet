// What the fisher has said with OPEN about the depth of the water, and whether the sounder has
// overruled it.
import ./ping { Depth, follows_closely }

const max_overruled = 10s  // It turns itself off once shallower depths have gone on this long.

pub type Meters = Int where 10 <= it <= 4000

// A depth that was given, rounded down, which is all that it takes to compare it with OPEN's.
data Measured { time: Moment, meters: Size }

pub type OpenWater {
  pub readonly at_least: Meters? = none,  // none while it's off
  now: Moment = Moment.epoch(),           // the time of the last ping

  // The depths of the last 5 s, kept even while it's off. Each is deeper than the one before, so
  // there's at most one for each meter, however fast the pings come.
  recent: List<Measured> = [],

  // When the shallower depths began, counting only those since the last OPEN.
  overruled_since: Moment? = none,
}

pub fn OpenWater.new() -> OpenWater { OpenWater {} }

pub fn OpenWater.set(edit self, at_least: Meters?) {
  @at_least = at_least
  @overruled_since = none
}

// Notes a ping that was read, and the depth that it was given, if any. Returns whether that turned
// it off.
pub fn OpenWater.note(edit self, time: Moment, depth: Depth?) -> Bool {
  if not follows_closely(@now, time) { @recent.clear() }
  @recent.retain(seen => follows_closely(seen.time, time))
  @now = time
  if not @is_overruled() { @overruled_since = none }

  meters = (depth else return false) / 100
  @recent.retain(seen => seen.meters < meters)
  @recent.push(Measured { time, meters })
  if meters >= (@at_least else return false) { return false }

  since = @overruled_since else time
  @overruled_since = since
  if time - since < max_overruled { return false }
  @set(none)
  true
}

// The depth that may stand in for the seabed in the last ping.
pub fn OpenWater.least_depth(self) -> Depth? {
  if @is_overruled() { none } else { 100 * try @at_least }
}

fn OpenWater.is_overruled(self) -> Bool {
  @at_least is some(meters) and @recent.any(seen => seen.meters < meters)
}
