// A wall's echo is long, and so is that of a school that lies on the seabed. The last few seconds
// tell them apart, since a wall's echo moves as a whole, and under a school the foot stays put.
//
// A wall that creeps overlaps its earlier echo, so one move is enough to know it by. One that leaps
// doesn't, and could be a jump to a school, so it takes a run of two strides the same way.
import ./bounces
import ./echoes { Echo, Profile }
import ./ground { Ground, swell, thin_layer }
import ./history
import ./ping { Depth, Spacing, follows_closely }

const min_move = 100                  // A wall moves at least this far, and two samples,
const max_time_per_centimeter = 30ms  // at a meter in 3 s or faster.
const max_leap = 1000                 // It's lost if it leaps further than this in a ping.

const settling = 1s  // A seabed that keeps its depth for this long is level.

// A move of the whole echo in one ping, or across pings that didn't show a sure wall.
data Stride {
  fall: Int,        // which is negative if it rose
  is_in_run: Bool,  // whether the stride before went the same way, and was no swell's
}

// The echo that was most like the seabed in one ping.
data Mark {
  time: Moment,
  echo: Echo,
  is_cut: Bool,      // whether the ping ended before it did
  is_covered: Bool,  // whether it has grown upward from the bare seabed, as under a school
  stride: Stride? = none,
  is_wall: Bool = false,
  is_clear: Bool = false,  // whether its face was taken for the seabed's own
}

// Whether the echo was still hard when the ping ended.
fn Mark.is_open_ended(self) -> Bool { @is_cut and @echo.foot == @echo.bottom }

fn Mark.is_long(self) -> Bool { @echo.is_blurred or @echo.length() > thin_layer }

fn Mark.is_in_run(self) -> Bool { @stride?.is_in_run == true }

// Whether it's a long echo that has moved as a whole, the same way, in two pings running.
fn Mark.is_sure_wall(self) -> Bool { @is_wall and @is_in_run() and @is_long() }

pub type Trail {
  marks: List<Mark> = [],  // oldest first
  ground: Ground? = none,
}

pub fn Trail.new() -> Trail { Trail {} }

// Whether the echo ends where the level seabed of the last 5 s has, but is over 2 m longer, and has
// no second bottom.
pub spec fn Trail.is_plainly_covered(self, time: Moment, profile: Profile, echo: Echo) -> Bool {
  @marks.last() is some(last)
    and 0s <= time - last.time <= 5s
    and @ground is some(ground)
    and ground.ends_like(echo)
    and echo.foot - echo.face > ground.bare.foot - ground.bare.face + 200
    and profile.has_no_second(echo)
}

// Whether both ends of the echo have moved alike since the last ping, within 3 s, by a meter and
// two samples but no more than its length. Nothing may lie on it, or have made it longer.
pub spec fn Trail.has_moved_as_wall(self, time: Moment, echo: Echo, spacing: Spacing) -> Bool {
  last = @marks.last() else return false
  (fall, foot_fall) = (echo.onset - last.echo.onset, echo.foot - last.echo.foot)
  0s <= time - last.time <= 3s
    and max(100, 2 * spacing) <= fall.abs() <= echo.bottom - echo.onset
    and 2 * (foot_fall - fall).abs() <= fall.abs()
    and echo.face - echo.onset < 100
    and not (@ground is some(ground)
      and echo.foot - echo.face > ground.bare.foot - ground.bare.face + 100)
}

// Takes the echo that's most like the seabed, and returns whether its face is the seabed's own.
pub fn Trail.add(
  edit self,
  time: Moment,
  profile: Profile,
  echo: Echo,
  previous_echoes: [Echo],
) -> Bool {
  proved require echo.is_hard

  // The top of a thick school is never believed.
  claim if (old self).is_plainly_covered(time, profile, echo) { not result }

  // A wall always is, and so is a bare seabed.
  claim if (old self).has_moved_as_wall(time, echo, profile.spacing) or echo.is_bare() { result }

  @forget(time, echo)
  var now = Mark {
    time,
    echo,
    is_cut: echo.bottom == profile.range(),
    is_covered: @ground is some(ground) and ground.is_covered_in(echo),
  }

  if @moved_whole_from(now, profile.spacing) is some(before) {
    now.stride = @stride_from(before, profile, echo, previous_echoes)
    moves_as_wall = has_crept(before.echo, echo, profile.spacing) or now.is_in_run()
    now.is_wall = moves_as_wall and not now.is_covered and not @is_growing(echo)
  }

  now.is_clear = (now.is_wall or now.looks_bare(profile)) and not @has_slipped(now)
  if now.is_clear { @add_to_ground(now) }

  history.add(edit @marks, now, mark => mark.time)
  now.is_clear
}

fn Trail.add_to_ground(edit self, now: Mark) {
  proved require now.echo.is_hard

  is_barest = @is_barest(now)
  if edit @ground is some(ground) {
    ground.add(now.echo, is_barest)
  } else if is_barest {
    @ground = Ground(now.echo)
  }
}

// Whether the echo that was just believed is surely a wall's.
pub fn Trail.is_on_wall(self) -> Bool { @marks.last() is some(last) and last.is_sure_wall() }

// How much of the echo that was just believed may be a thin layer of fish.
pub fn Trail.doubt(self, echo: Echo) -> Size { @ground?.doubt(echo) else 0 }

// Notes that the seabed still shows, as this echo, though this ping's choice was in doubt.
pub fn Trail.renew(edit self, time: Moment, echo: Echo) {
  if edit @ground is some(ground) { ground.keep_up(echo) }
  if @marks.pop() is some(last) { @marks.push(Mark { ..last, time }) }
}

// Noise can make a school seem to fade, so over a seabed that was seen bare, that isn't enough.
fn Mark.looks_bare(self, profile: Profile) -> Bool {
  not @echo.is_blurred and (not @is_covered or bounces.has_second(profile, @echo, :firm))
}

fn Trail.forget(edit self, time: Moment, echo: Echo) {
  last = @marks.last() else return
  if not follows_closely(last.time, time) { self = Trail() }
  if @ground is some(ground) and not ground.goes_on(echo, last.echo) { @ground = none }
  @marks.retain(mark => follows_closely(mark.time, time))
}

// In a swell, level ground moves as a whole too, so an echo that's growing on it is no wall. But no
// swell takes its foot 3 m in two pings.
fn Trail.is_growing(self, echo: Echo) -> Bool {
  @ground is some(ground)
    and ground.is_growing_in(echo)
    and @marks.last_items(2).all(mark => (mark.echo.foot - echo.foot).abs() < swell)
}

fn least_move(spacing: Spacing) -> Int { max(min_move, 2 * spacing) }

// Returns the mark that the onset's latest move was from, if the foot has kept up with it.
fn Trail.moved_whole_from(self, now: Mark, spacing: Spacing) -> Mark? {
  before =
    try @marks.last_where(mark => (now.echo.onset - mark.echo.onset).abs() >= least_move(spacing))

  fall = now.echo.onset - before.echo.onset
  (moved, foot_moved) = (fall.abs(), (now.echo.foot - before.echo.foot) * fall.sign())
  is_steep = now.time - before.time <= max_time_per_centimeter * moved

  // A wall's foot is the first of it to go out of range, and the last to come in. It lags as
  // soon as the tail is cut, which is excused if the seabed has been seen.
  is_foot_hidden = [before, now].any(mark => {
    mark.is_open_ended() or (mark.is_cut and @marks.any(seen => seen.is_clear))
  })

  // Noise blurs the foot of a long fade, so a wall that's already known has more leeway.
  leeway = if before.is_wall { 4 } else { 2 }
  is_whole = is_foot_hidden or moved / leeway <= foot_moved <= leeway * moved
  if is_steep and is_whole { before } else { none }
}

// Whether the echo has moved by little more than its own length, and so is plainly the same one.
fn has_crept(before: Echo, echo: Echo, spacing: Spacing) -> Bool {
  (echo.onset - before.onset).abs() <= echo.bottom - echo.onset + least_move(spacing)
}

// Returns the echo's move from that mark, if it counts as a stride.
fn Trail.stride_from(
  self,
  before: Mark,
  profile: Profile,
  echo: Echo,
  previous_echoes: [Echo],
) -> Stride? {
  is_from_last_ping = @marks.last() == before and previous_echoes.has(before.echo)
  if not (is_from_last_ping or before.is_sure_wall()) { return none }

  is_leap = not has_crept(before.echo, echo, profile.spacing)
  if is_leap and not may_have_leapt(profile, before.echo, echo) { return none }

  fall = echo.onset - before.echo.onset
  Stride { fall, is_in_run: before.leads_on_to(fall) }
}

// Whether its own stride went the same way as this fall. A swell moves level ground as a whole too,
// so a short echo's stride has to be more than that.
fn Mark.leads_on_to(self, fall: Int) -> Bool {
  @stride is some(own) and own.fall * fall > 0 and (@is_long() or own.fall.abs() >= swell)
}

// Whether the last ping's echo can have become this one, though they don't overlap. If it's still
// in its old place, they're two things.
fn may_have_leapt(profile: Profile, before: Echo, echo: Echo) -> Bool {
  (echo.onset - before.onset).abs() < max_leap + profile.spacing
    and not profile.echoes.any(other => {
      other.is_hard
        and (other.onset - before.onset).abs() < least_move(profile.spacing)
        and not bounces.is_second(profile, other, echo, :placed)
    })
}

// Whether the face has suddenly gone further into the echo, to where no seabed was seen. In an echo
// as long as a wall's, noise now and then makes a step like that of a seabed under a school.
fn Trail.has_slipped(self, now: Mark) -> Bool {
  deepest = @marks.filter(mark => mark.is_clear).map(mark => mark.echo.face).max()
  is_deeper = deepest is some(face) and now.echo.face > face + min_move / 2
  is_steady = @marks.last() is some(last) and last.echo.face == now.echo.face
  (now.is_wall or (is_deeper and not is_steady)) and @marks.last_items(3).any(mark => {
    now.echo.is_near(mark.echo) and now.echo.cover() >= mark.echo.cover() + min_move
  })
}

// A wall that's coming into range is short too. So a cut echo only counts if it fades as soon as
// level ground's does, or once it has settled.
fn Trail.is_barest(self, now: Mark) -> Bool {
  if @ground is some(ground) and ground.bare.length() <= now.echo.length() { return false }

  has_faded = not now.is_open_ended() and now.echo.length() <= thin_layer
  not now.is_cut or has_faded or @marks.any(mark => {
    mark.is_cut and mark.echo.onset == now.echo.onset and now.time - mark.time >= settling
  })
}
