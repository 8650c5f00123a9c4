// What the fisher has said with OPEN about the depth of the water, and whether the sounder has
// overruled it. Every depth here is from the surface, as the fisher's is.
import ./ping { follows_closely }

const max_overruled = 10s  // It turns itself off once shallower depths have gone on this long.

pub type Meters = Int where 10 <= it <= 4000

// A depth that was given, rounded down, which is all that it takes to compare it with OPEN's.
data RoundedDepth { time: Moment, meters: Size }

// The same, exactly, for the claims.
pub data ExactDepth { time: Moment, depth: Size }

pub type OpenWater {
  pub readonly at_least: Meters? = none,      // none while it's off
  pub readonly now: Moment = Moment.epoch(),  // the time of the last ping

  // The depths of the last 5 s, kept even while it's off. Each is deeper than the one before, so
  // there's at most one for each meter, however fast the pings come.
  recent: List<RoundedDepth> = [],

  // When the shallower depths began, counting only those since the last OPEN.
  overruled_since: Moment? = none,

  // Every depth since the last gap of over 5 s, or the last time that the clock went back.
  pub readonly given: ProofOnly<List<ExactDepth>> = proof_only([]),
}
  claim every seen in @given {
    seen.time <= @now
      and (@now - seen.time > 5s or any kept in @recent {
        seen.time <= kept.time <= @now and 100 * kept.meters <= seen.depth
      })
  }

// Whether its clock and its given depths are those of `before`, followed by this ping.
pub spec fn OpenWater.has_noted(self, before: OpenWater, time: Moment, depth: Size?) -> Bool {
  kept = if 0s <= time - before.now <= 5s { before.given } else { [] }
  @now == time
    and @given
      == if depth is some(known) { kept + [ExactDepth { time, depth: known }] } else { kept }
}

// Whether it's on, this depth is above the fisher's, and no depth that was given in the last 5 s is
// shallower than the fisher's.
pub spec fn OpenWater.vouches_for(self, depth: Int) -> Bool {
  @at_least is some(meters)
    and depth < 100 * meters
    and every seen in @given { @now - seen.time > 5s or seen.depth >= 100 * meters }
}

pub fn OpenWater.new() -> OpenWater { OpenWater {} }

pub fn OpenWater.set(edit self, at_least: Meters?) {
  @at_least = at_least
  @overruled_since = none
}

// Notes a ping that was read, and the depth that it was given, if any. Returns whether that turned
// it off.
pub fn OpenWater.note(edit self, time: Moment, depth: Size?) -> Bool {
  claim @has_noted(old self, time, depth)
  claim @at_least == if result { none } else { old @at_least }
  claim if result {
    depth is some(known) and old @at_least is some(meters) and known < 100 * meters
  }

  if not follows_closely(@now, time) {
    @recent.clear()
    @given = proof_only([])
  }

  @recent.retain(seen => follows_closely(seen.time, time))
  @now = time
  if not @is_overruled() { @overruled_since = none }

  known = depth else return false
  meters = known / 100
  @recent.retain(seen => seen.meters < meters)
  @recent.push(RoundedDepth { time, meters })
  @given = proof_only(@given + [ExactDepth { time, depth: known }])
  if meters >= (@at_least else return false) { return false }

  since = @overruled_since else time
  @overruled_since = since
  if time - since < max_overruled { return false }
  @set(none)
  true
}

// The depth that may stand in for the seabed in the last ping.
pub fn OpenWater.least_depth(self) -> Size? {
  claim if result is some(least) { @vouches_for(least - 1) }

  if @is_overruled() { none } else { 100 * try @at_least }
}

fn OpenWater.is_overruled(self) -> Bool {
  @at_least is some(meters) and @recent.any(seen => seen.meters < meters)
}
