// Follows the seabed from ping to ping.
import ./bounces
import ./echoes { Echo, Profile, clear_rise }
import ./floor { Floor }
import ./ping { Depth, Spacing }
import ./seabed { Loss }
import ./shallows { RecentDepths }
import ./sighting { Sighting, is_expected }
import ./strays
import ./surf
import ./terms { is_bounce }
import ./trail { Trail }

const max_slope_step = 1500  // A larger change in one ping is a jump, and not a slope that goes on.

pub type Tracker {
  followed: Sighting? = none,  // the last seabed that was believed
  floor: Floor? = none,        // what it looks like
  latest: Sighting? = none,    // what the last ping showed, whether or not it was believed
  echoes: List<Echo> = [],     // all those of the last ping
  trail: Trail = Trail(),
  pub readonly recent_depths: RecentDepths = RecentDepths(),

  // What the ping just before showed, unless it lacked its second bottom.
  pub readonly witness: Sighting? = none,
}

pub fn Tracker.new() -> Tracker { Tracker {} }

// Whether a seabed has been followed in the last 5 s, and leads to this depth.
pub spec fn Tracker.expects(self, time: Moment, depth: Depth, spacing: Spacing) -> Bool {
  @followed is some(seen) and 0s <= time - seen.time <= 5s and is_expected(seen, depth, spacing)
}

// Whether the echo has all the marks of a school, over or on the seabed that's being followed.
pub spec fn Tracker.knows_as_school(self, time: Moment, profile: Profile, echo: Echo) -> Bool {
  is_over = @followed is some(seen)
    and 0s <= time - seen.time <= 5s
    and @floor is some(ground)
    and ground.is_plainly_under(profile, echo)
  is_over or @trail.is_plainly_covered(time, profile, echo)
}

// Whether the seabed that was followed in the last 5 s shows as this echo, within 50 cm of where it
// was, and has a second bottom that's at least 15 cm and two samples thick.
pub spec fn Tracker.still_sees(self, time: Moment, profile: Profile, echo: Echo) -> Bool {
  @followed is some(seen)
    and 0s <= time - seen.time <= 5s
    and (echo.face - seen.depth).abs() <= 50
    and echo.is_hard
    and echo.top >= profile.bubbles_end
    and echo.bottom - echo.top >= 15
    and any second in profile.echoes {
      second.face > echo.face
        and is_bounce(second.face, 2 * echo.face, profile.spacing)
        and second.bottom - second.top >= max(15, 2 * profile.spacing)
    }
}

// Whether the last ping came at this time, and showed a seabed at this depth, believed or not.
pub spec fn Tracker.has_just_seen(self, time: Moment, depth: Int) -> Bool {
  @latest is some(seen)
    and seen.time == time
    and seen.depth == depth
    and any echo in @echoes { echo.is_hard and echo.face == depth }
}

// Whether that was in the last 5 s, and within a sample of this depth.
pub spec fn Tracker.bears_out(self, time: Moment, depth: Int, spacing: Spacing) -> Bool {
  @latest is some(seen)
    and @has_just_seen(seen.time, seen.depth)
    and 0s <= time - seen.time <= 5s
    and (seen.depth - depth).abs() <= spacing
}

// Whether the witness is from the last 5 s, and leads to this depth.
pub spec fn Tracker.has_witness(self, time: Moment, depth: Depth, spacing: Spacing) -> Bool {
  @witness is some(seen) and 0s <= time - seen.time <= 5s and is_expected(seen, depth, spacing)
}

// Returns this ping's echo of the seabed. An echo in an unexpected place is only believed if it has
// a second bottom, or once the next ping bears it out. A new one in the shallows needs both.
pub fn Tracker.follow(edit self, time: Moment, profile: Profile) -> Echo fails Loss {
  claim if succeeds {
    profile.echoes.has(result)
      and seabed.may_be_seabed(profile, result)
      and not strays.is_plain_school(profile, result)
  }

  claim if succeeds and seabed.may_be_bounce_of_covered(profile, result) {
    (old self).expects(time, result.face, profile.spacing)
  }

  claim if succeeds and profile.is_in_order() {
    not (old self).knows_as_school(time, profile, result)
  }

  claim if fails :no_echo { not seabed.has_two_hard_echoes(profile) }

  claim every echo in profile.echoes {
    if succeeds and (old self).still_sees(time, profile, echo) {
      result.face <= echo.face + 100 + profile.spacing
    }
  }

  claim if succeeds
      and result.face < 300
      and not (old @recent_depths).leads_to(time, result, profile.spacing) {
    shallows.may_have_second(profile, result.face)
      and (old self).has_witness(time, result.face, profile.spacing)
  }

  claim if @witness is some(seen) {
    seen.time == time
      and shallows.may_have_second(profile, seen.depth)
      and any echo in profile.echoes { echo.is_hard and echo.face == seen.depth }
  }

  claim every seen in @recent_depths.sightings {
    (old @recent_depths.sightings).has(seen)
      or (succeeds and seen.time == time and seen.depth == result.face)
  }

  claim if seabed.is_plain(profile) and profile.echoes.last() is some(bare) {
    @has_just_seen(time, bare.face)
      and if succeeds {
        result == bare
      } else {
        fails :unconfirmed and not (old self).bears_out(time, bare.face, profile.spacing)
      }
  }

  previous = if_recent(@latest.take(), time)
  witness = if_recent(@witness.take(), time)
  previous_echoes = replace(edit @echoes, profile.echoes)
  @followed = if_recent(@followed, time)
  if @followed is none { @floor = none }
  @recent_depths.forget(time)
  if surf.find_hidden(profile, @followed) is some((bounce, depth)) {
    // Keep up with the seabed by its bounce, for however long the bubbles last. What it looks like
    // only holds as long as it hasn't moved.
    if @followed?.depth != depth { @floor = none }
    @followed = Sighting { ..Sighting(time, bounce), depth }
    fail Loss.bubbles
  }

  echo = @choose(time, profile, previous_echoes) catch loss {
    if loss is not :noise {
      @keep_place(time, profile)
      if edit @followed is some(seen) and is_contested(profile, seen) { seen.is_contested = true }
    }

    fail loss
  }

  now = Sighting { ..Sighting(time, echo), step: step(previous, echo.face) }
  @latest = now
  is_new_shoal = @recent_depths.is_new_shoal(echo, profile.spacing)
  if not shallows.lacks_second(profile, echo) {
    @witness = now
  } else if is_new_shoal {
    fail Loss.bubbles
  }

  is_followed = is_expected(@followed, echo.face, profile.spacing)
  is_in_place = is_followed
    or is_expected(previous, echo.face, profile.spacing)
    or echo.is_blurred  // The trail only takes such an echo if it has followed it here, as a wall.
    or @trail.is_on_wall()

  // A stray spike can't carry on from a seabed that looked solid, or from nothing.
  is_alike = previous?.is_spike == true or not echo.may_be_stray(previous_echoes, profile.spacing)
  is_confirmed = (is_in_place and is_alike) or confirms_itself(profile, echo)
  if not is_confirmed { fail Loss.unconfirmed }

  @followed = now
  @floor = floor.describe(profile, echo, if is_followed { @floor } else { none })

  // A shoal is followed even while its depth is held back, so that its bounces are still known.
  is_witnessed = is_expected(witness, echo.face, profile.spacing) and is_alike
  if is_new_shoal and not is_witnessed { fail Loss.unconfirmed }

  @recent_depths.add(now)
  echo
}

// Notes a ping that couldn't be read. Those on either side of it aren't two pings running.
pub fn Tracker.miss(edit self) { @witness = none }

pub fn Tracker.doubt(self, bottom: Echo) -> Size { @trail.doubt(bottom) }

// Returns the echo that's most like the seabed, unless earlier pings show that it may be a school.
fn Tracker.choose(edit self, time: Moment, profile: Profile, previous: [Echo]) -> Echo fails Loss {
  echo = seabed.choose(profile, @followed, previous)
  if @floor is some(ground) and ground.lies_under(profile, echo) { fail Loss.ambiguous }
  if not @trail.add(time, profile, echo, previous) { fail Loss.ambiguous }
  echo
}

// A seabed that still shows isn't forgotten, however long another echo keeps its depth in doubt.
fn Tracker.keep_place(edit self, time: Moment, profile: Profile) {
  if @followed is some(seen) and find_outshone(profile, seen) is some(depth) {
    @followed = Sighting { ..seen, time, depth, step: step(seen, depth) }
  }

  if edit @floor is some(ground) and ground.look_again(profile) is some(echo) {
    @followed = @followed.map(seen => Sighting { ..seen, time })
    @trail.renew(time, echo)
  }
}

// Whether what's in the followed seabed's place looks like the bounce of a ledge above it.
fn is_contested(profile: Profile, followed: Sighting) -> Bool {
  in_place = profile.echoes.filter(echo => is_expected(followed, echo.face, profile.spacing))
  echo = in_place.max_by(echo => echo.peak) else return false
  leeway = if bounces.has_third(profile, echo) { clear_rise } else { 0 }
  bounces.may_be_bounce_of_target(profile, echo, leeway)
}

// Returns the followed seabed's depth in this ping, if a deeper echo may be keeping it in doubt.
// It isn't returned if a ledge may have taken over, and left only a bounce in its place.
fn find_outshone(profile: Profile, followed: Sighting) -> Depth? {
  deepest = try seabed.candidates(profile).last()
  echo = try seabed.find_followed_above(profile, followed, deepest)
  if bounces.is_bounce_of_stronger(profile, echo) { none } else { echo.face }
}

// Whether the echo's second bottom is reason enough to believe it from one ping. A stray in a
// school and another in the quiet water under it mustn't bear each other out.
fn confirms_itself(profile: Profile, echo: Echo) -> Bool {
  bounces.has_second(profile, echo, :fading)
    and (bounces.has_second(profile, echo, :firm) or not strays.is_weak_and_thick(profile, echo))
}

fn if_recent(seen: Sighting?, now: Moment) -> Sighting? {
  if ping.follows_closely((try seen).time, now) { seen } else { none }
}

fn step(previous: Sighting?, depth: Depth) -> Int {
  change = depth - (previous else return 0).depth
  if change.abs() <= max_slope_step { change } else { 0 }
}
