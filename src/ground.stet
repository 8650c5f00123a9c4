// A stretch of level seabed, remembered so that fish which settle on it aren't taken for a rise.
//
// Such fish make one echo with the seabed, and lengthen it a little in each ping. A Floor is
// renewed by each believed echo, and so would drift with them. A Ground keeps the barest echo
// instead, at any depth, and the trail learns it before the tracker believes anything.
import ./echoes { Echo }
import ./ping { Depth }

pub const thin_layer = 200  // Fish up to this thick may pass for part of the seabed.
const clear_layer = 100     // More than this is a sign of fish.
const wobble = 50           // Noise alone can move a bare seabed's foot this far.
pub const swell = 300       // The boat may rise and fall by less than this.

pub type Ground {
  pub readonly bare: Echo,  // the shortest echo that it has had
  was_seen_bare: Bool,      // as opposed to only ever as a step in a longer echo
  held_face: Depth,         // the deepest that was believed since the echo began to grow

  // In a swell, its foot comes and goes between these.
  pub readonly shallowest_foot: Depth,
  pub readonly deepest_foot: Depth,
}
  // A slope is never followed so far that it hides a drop-off.
  claim 0 <= @deepest_foot - @shallowest_foot < 300
  claim @bare.is_hard and @shallowest_foot <= @bare.foot <= @deepest_foot

pub fn Ground.new(bare: Echo) -> Ground {
  proved require bare.is_hard

  was_seen_bare = bare.cover() <= clear_layer
  Ground {
    bare,
    was_seen_bare,
    held_face: bare.face,
    shallowest_foot: bare.foot,
    deepest_foot: bare.foot,
  }
}

fn Ground.growth(self, echo: Echo) -> Int { echo.length() - @bare.length() }

// Whether the echo has grown at its foot while its face stayed put, as it does near a lip.
fn Ground.has_grown_down_in(self, echo: Echo) -> Bool {
  @growth(echo) > wobble and echo.foot > @deepest_foot and (echo.face - @held_face).abs() <= wobble
}

// Whether the echo has grown upward from the bare seabed, as under a school.
pub fn Ground.is_covered_in(self, echo: Echo) -> Bool {
  @growth(echo) > thin_layer and not @has_grown_down_in(echo)
}

pub fn Ground.is_growing_in(self, echo: Echo) -> Bool {
  @bare.length() <= thin_layer and @growth(echo) > clear_layer
}

// How much of an echo that was believed may be a thin layer of fish. They lengthen it upward, so
// that's no more than its face has risen.
pub fn Ground.doubt(self, echo: Echo) -> Size {
  (growth, rise) = (@growth(echo), @held_face - echo.face)
  is_layer = wobble < growth <= thin_layer and echo.foot > @shallowest_foot - clear_layer
  if is_layer and rise > 0 { min(growth - wobble, rise) } else { 0 }
}

// Whether the echo ends where this ground has been seen to, at some point of the swell.
pub spec fn Ground.ends_like(self, echo: Echo) -> Bool {
  @shallowest_foot <= echo.foot <= @deepest_foot
}

// Whether the echo is of this same ground, given the `last` one that was.
pub fn Ground.goes_on(self, echo: Echo, last: Echo) -> Bool {
  claim if @ends_like(echo) { result }

  if @is_covered_in(last) { return (echo.foot - @bare.foot).abs() < swell }

  // Faint fish can draw the foot up, so it may really be anywhere down to the echo's bottom.
  nearest = min(max(echo.foot, @shallowest_foot), @deepest_foot)
  foot = max(echo.foot, min(nearest, echo.bottom))
  is_in_place = echo.ends_near(@bare.foot) or (echo.ends_near(nearest) and @is_in_swell(foot))

  // A wall lengthens the echo downward, even as it rises. Fish can't.
  is_in_place and echo.foot <= max(last.bottom, @deepest_foot) + wobble
}

// Notes an echo whose face was believed.
pub fn Ground.add(edit self, echo: Echo, is_barest: Bool) {
  proved require echo.is_hard

  if is_barest and not @is_in_swell(echo.foot) { self = Ground(echo) }
  @held_face = if @growth(echo) > wobble { max(@held_face, echo.face) } else { echo.face }
  if @is_growing_in(echo) { return }

  if echo.cover() <= clear_layer { @was_seen_bare = true }
  @ride_to(echo.foot)
  if is_barest { @bare = echo }
}

// Notes where the foot is while the face is in doubt. Ground that was never seen bare may be just
// noise in a wall's echo, so it isn't followed then.
pub fn Ground.keep_up(edit self, echo: Echo) {
  if @was_seen_bare and not @has_grown_down_in(echo) { @ride_to(echo.foot) }
}

fn Ground.ride_to(edit self, foot: Depth) {
  if not @is_in_swell(foot) { return }
  @shallowest_foot = min(@shallowest_foot, foot)
  @deepest_foot = max(@deepest_foot, foot)
}

fn Ground.is_in_swell(self, foot: Depth) -> Bool {
  @deepest_foot - swell < foot < @shallowest_foot + swell
}
