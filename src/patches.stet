// The midwater echoes of one ping.
import ./echoes { Profile, clear_water }
import ./ping { Depth, Sounding }

pub const reach = 100  // Fish with no more than this between them are together.
const surf_zone = 200  // An echo that begins above this is taken for loose bubbles.
const max_shred = 100  // A thicker echo near the bubbles is fish.

// A stretch of water with fish in it, over the seabed that was measured in the same ping.
pub type Patch { pub readonly over: Sounding, pub readonly top: Depth, pub readonly bottom: Depth }
  // Nothing in the top 2 m is fish, and nor is anything at or below the seabed.
  claim 200 <= @top < @bottom < @over.depth

pub fn Patch.thickness(self) -> Size { @bottom - @top }
pub fn Patch.height_above_seabed(self) -> Size { @over.depth - @bottom }

// The length that both cover. If they're apart, it's negative by the gap between them.
pub fn Patch.overlap(self, other: Patch) -> Int {
  min(@bottom, other.bottom) - max(@top, other.top)
}

// An echo only counts if there's quiet water between it and both the bubbles and the seabed.
pub fn find(profile: Profile, over: Sounding) -> List<Patch> {
  claim every patch in result { patch.over == over and patch.top > profile.bubbles_end }

  fringe_end = find_fringe_end(profile)
  var patches = List<Patch>()
  for echo in profile.echoes {
    is_bubbles = echo.top <= fringe_end or echo.top < surf_zone
    if is_bubbles or echo.bottom >= over.depth or echo.is_blip() { continue }

    // Where bubbles fade out, noise breaks shreds off them.
    if echo.top < fringe_end + reach and echo.bottom - echo.top <= max_shred { continue }

    var top = echo.top
    if patches.last() is some(above) and 0 <= echo.top - above.bottom <= reach {
      top = above.top
      _ = patches.pop()
    }

    patches.push(Patch { over, top, bottom: echo.bottom })
  }

  patches
}

// The bubbles were taken to end at any leap that might be the seabed, but may go on below it.
fn find_fringe_end(profile: Profile) -> Depth {
  claim result >= profile.bubbles_end

  var end = profile.bubbles_end
  for echo in profile.echoes {
    if echo.top < end + clear_water { end = max(end, echo.bottom) }
  }

  end
}
