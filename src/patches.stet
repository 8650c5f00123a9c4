// The midwater echoes of one ping.
import ./echoes { Profile, clear_water }
import ./ping { Depth, Spot }

pub const reach = 100  // Fish with no more than this between them are together.
const surf_zone = 200  // An echo that begins above this is taken for loose bubbles.
const max_shred = 100  // A thicker echo near the bubbles is fish.

// A stretch of water with fish in it, over the spot that its ping was sent from.
pub type Patch { pub readonly over: Spot, pub readonly top: Depth, pub readonly bottom: Depth }
  // Nothing in the top 2 m is fish, and nor is anything at or below the seabed.
  claim 200 <= @top < @bottom
  claim if @over.depth is some(seabed) { @bottom < seabed }

pub fn Patch.thickness(self) -> Size { @bottom - @top }
pub fn Patch.height_above_seabed(self) -> Size? { (try @over.depth) - @bottom }

// The length that both cover. If they're apart, it's negative by the gap between them.
pub fn Patch.overlap(self, other: Patch) -> Int {
  min(@bottom, other.bottom) - max(@top, other.top)
}

// An echo only counts if there's quiet water between it and both the bubbles and the seabed. In a
// ping without a depth, the shallower of `least_depth` and the ping's end stands in for the seabed.
// If there's no least depth either, any echo might be at or below the seabed, so none counts.
pub fn find(profile: Profile, over: Spot, least_depth: Depth? = none) -> List<Patch> {
  claim every patch in result { patch.over == over and patch.top > profile.bubbles_end }
  claim every patch in result {
    over.depth is not none
      or (least_depth is some(least)
        and patch.bottom < min(least, profile.strengths.size * profile.spacing))
  }

  seabed = over.depth else min(least_depth else return [], profile.range())
  fringe_end = find_fringe_end(profile)
  var patches = List<Patch>()
  for echo in profile.echoes {
    is_bubbles = echo.top <= fringe_end or echo.top < surf_zone
    if is_bubbles or echo.bottom >= seabed or echo.is_blip() { continue }

    // Where bubbles fade out, noise breaks shreds off them.
    if echo.top < fringe_end + reach and echo.bottom - echo.top <= max_shred { continue }

    var top = echo.top
    if patches.last() is some(above) and 0 <= echo.top - above.bottom <= reach {
      top = above.top
      _ = patches.pop()
    }

    patches.push(Patch { over, top, bottom: echo.bottom })
  }

  patches
}

// The bubbles were taken to end at any leap that might be the seabed, but may go on below it.
fn find_fringe_end(profile: Profile) -> Depth {
  claim result >= profile.bubbles_end

  var end = profile.bubbles_end
  for echo in profile.echoes {
    if echo.top < end + clear_water { end = max(end, echo.bottom) }
  }

  end
}
