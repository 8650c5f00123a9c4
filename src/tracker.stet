// Follows the seabed from ping to ping.
import ./bounces
import ./echoes { Echo, Profile, clear_rise }
import ./floor { Floor }
import ./ping { Depth, Spacing }
import ./seabed { Loss }
import ./shallows { RecentDepths }
import ./sighting { Sighting, is_expected }
import ./strays
import ./surf
import ./terms { is_bounce }
import ./trail { Trail }

const max_slope_step = 1500  // A larger change in one ping is a jump, and not a slope that goes on.

// What one ping showed, whether or not it was believed.
pub data Glimpse {
  echoes: List<Echo> = [],
  choice: Sighting? = none,  // the echo that was most like the seabed, unless it was refused

  // The same, if it can bear out a new shoal in the next ping. For that it mustn't lack its second
  // bottom, and no unreadable ping may come between them.
  shoal_sign: Sighting? = none,
}

pub type Tracker {
  followed: Sighting? = none,  // where the seabed is believed to be, even if no depth was given
  floor: Floor? = none,        // what it looks like there
  trail: Trail = Trail(),
  pub readonly glimpse: Glimpse = Glimpse {},  // of the latest ping that could be read
  pub readonly recent_depths: RecentDepths = RecentDepths(),
}

pub fn Tracker.new() -> Tracker { Tracker {} }

// Whether a seabed has been followed in the last 5 s, and leads to this depth.
pub spec fn Tracker.expects(self, time: Moment, depth: Depth, spacing: Spacing) -> Bool {
  @followed is some(seen) and 0s <= time - seen.time <= 5s and is_expected(seen, depth, spacing)
}

// Whether the echo has all the marks of a school, over or on the seabed that's being followed.
pub spec fn Tracker.knows_as_school(self, time: Moment, profile: Profile, echo: Echo) -> Bool {
  is_over = @followed is some(seen)
    and 0s <= time - seen.time <= 5s
    and @floor is some(floor)
    and floor.is_plainly_under(profile, echo)
  is_over or @trail.is_plainly_covered(time, profile, echo)
}

// Whether the seabed that was followed in the last 5 s shows as this echo, within 50 cm of where it
// was, and has a second bottom that's at least 15 cm and two samples thick.
pub spec fn Tracker.still_sees(self, time: Moment, profile: Profile, echo: Echo) -> Bool {
  @followed is some(seen)
    and 0s <= time - seen.time <= 5s
    and (echo.face - seen.depth).abs() <= 50
    and echo.is_hard
    and echo.top >= profile.bubbles_end
    and echo.bottom - echo.top >= 15
    and any second in profile.echoes {
      second.face > echo.face
        and is_bounce(second.face, 2 * echo.face, profile.spacing)
        and second.bottom - second.top >= max(15, 2 * profile.spacing)
    }
}

// Whether the last ping came at this time, and showed a seabed at this depth, believed or not.
pub spec fn Tracker.has_just_seen(self, time: Moment, depth: Int) -> Bool {
  @glimpse.choice is some(seen)
    and seen.time == time
    and seen.depth == depth
    and any echo in @glimpse.echoes { echo.is_hard and echo.face == depth }
}

// Whether that was in the last 5 s, and within a sample of this depth.
pub spec fn Tracker.bears_out(self, time: Moment, depth: Int, spacing: Spacing) -> Bool {
  @glimpse.choice is some(seen)
    and @has_just_seen(seen.time, seen.depth)
    and 0s <= time - seen.time <= 5s
    and (seen.depth - depth).abs() <= spacing
}

// Whether the last ping came in the last 5 s, and had the sign of a shoal that leads to this depth.
pub spec fn Tracker.has_shoal_sign(self, time: Moment, depth: Depth, spacing: Spacing) -> Bool {
  @glimpse.shoal_sign is some(seen)
    and 0s <= time - seen.time <= 5s
    and is_expected(seen, depth, spacing)
}

// Returns this ping's echo of the seabed. An echo in an unexpected place is only believed if it has
// a second bottom, or once the next ping bears it out. A new one in the shallows needs both.
pub fn Tracker.follow(edit self, time: Moment, profile: Profile) -> Echo fails Loss {
  claim if succeeds {
    profile.echoes.has(result)
      and seabed.may_be_seabed(profile, result)
      and not strays.is_plain_school(profile, result)
  }

  claim if succeeds and seabed.may_be_bounce_of_covered(profile, result) {
    (old self).expects(time, result.face, profile.spacing)
  }

  claim if succeeds and profile.is_in_order() {
    not (old self).knows_as_school(time, profile, result)
  }

  claim if fails :no_echo { not seabed.has_two_hard_echoes(profile) }

  claim every echo in profile.echoes {
    if succeeds and (old self).still_sees(time, profile, echo) {
      result.face <= echo.face + 100 + profile.spacing
    }
  }

  claim if succeeds
      and result.face < 300
      and not (old @recent_depths).leads_to(time, result, profile.spacing) {
    shallows.may_have_second(profile, result.face)
      and (old self).has_shoal_sign(time, result.face, profile.spacing)
  }

  claim if @glimpse.shoal_sign is some(seen) {
    seen.time == time
      and shallows.may_have_second(profile, seen.depth)
      and any echo in profile.echoes { echo.is_hard and echo.face == seen.depth }
  }

  claim every seen in @recent_depths.sightings {
    (old @recent_depths.sightings).has(seen)
      or (succeeds and seen.time == time and seen.depth == result.face)
  }

  claim if seabed.is_plain(profile) and profile.echoes.last() is some(bare) {
    @has_just_seen(time, bare.face)
      and if succeeds {
        result == bare
      } else {
        fails :unconfirmed and not (old self).bears_out(time, bare.face, profile.spacing)
      }
  }

  previous = replace(edit @glimpse, Glimpse { echoes: profile.echoes }).as_of(time)
  @forget(time)
  if @follow_under_surf(time, profile) { fail Loss.bubbles }

  echo = @choose(time, profile, previous.echoes) catch loss {
    if loss is not :noise { @keep_place(time, profile) }
    fail loss
  }

  now = Sighting { ..Sighting(time, echo), step: step(previous.choice, echo.face) }
  lacks_second = shallows.lacks_second(profile, echo)
  @glimpse.choice = now
  if not lacks_second { @glimpse.shoal_sign = now }

  is_new_shoal = @recent_depths.is_new_shoal(echo, profile.spacing)
  if is_new_shoal and lacks_second { fail Loss.bubbles }
  if not @is_confirmed(profile, echo, previous) { fail Loss.unconfirmed }

  // A shoal is followed even while its depth is held back, so that its bounces are still known.
  @believe(profile, echo, now)
  if is_new_shoal and not previous.bears_out_shoal(echo, profile.spacing) { fail Loss.unconfirmed }

  @recent_depths.add(now)
  echo
}

// Notes a ping that couldn't be read. Those on either side of it aren't two pings running.
pub fn Tracker.miss(edit self) { @glimpse.shoal_sign = none }

pub fn Tracker.doubt(self, bottom: Echo) -> Size { @trail.doubt(bottom) }

fn Tracker.forget(edit self, now: Moment) {
  @followed = if_recent(@followed, now)
  if @followed is none { @floor = none }
  @recent_depths.forget(now)
}

// Returns whether surf hides the seabed. It's then followed by its bounce, for however long that
// lasts, but what it looks like only holds as long as it hasn't moved.
fn Tracker.follow_under_surf(edit self, time: Moment, profile: Profile) -> Bool {
  (bounce, depth) = surf.find_hidden(profile, @followed) else return false
  if @followed?.depth != depth { @floor = none }
  @followed = Sighting { ..Sighting(time, bounce), depth }
  true
}

// Returns the echo that's most like the seabed, unless earlier pings show that it may be a school.
fn Tracker.choose(edit self, time: Moment, profile: Profile, previous_echoes: [Echo]) -> Echo
    fails Loss {
  claim every shown in profile.echoes {
    if succeeds and (old self).still_sees(time, profile, shown) {
      result.face <= shown.face + 100 + profile.spacing
    }
  }

  echo = seabed.choose(profile, @followed, previous_echoes)
  if @floor is some(floor) and floor.lies_under(profile, echo) { fail Loss.ambiguous }
  if not @trail.add(time, profile, echo, previous_echoes) { fail Loss.ambiguous }
  echo
}

// Notes a ping in which no echo could be chosen. A seabed that still shows isn't forgotten, however
// long another echo keeps its depth in doubt, but it's marked if it now looks like a bounce.
fn Tracker.keep_place(edit self, time: Moment, profile: Profile) {
  if @followed is some(seen) and find_outshone(profile, seen) is some(depth) {
    @followed = Sighting { ..seen, time, depth, step: step(seen, depth) }
  }

  if edit @floor is some(floor) and floor.look_again(profile) is some(echo) {
    @followed = @followed.map(seen => Sighting { ..seen, time })
    @trail.renew(time, echo)
  }

  if edit @followed is some(seen) and is_contested(profile, seen) { seen.is_contested = true }
}

// Whether what's in the followed seabed's place looks like the bounce of a ledge above it.
fn is_contested(profile: Profile, followed: Sighting) -> Bool {
  in_place = profile.echoes.filter(echo => is_expected(followed, echo.face, profile.spacing))
  echo = in_place.max_by(echo => echo.peak) else return false
  leeway = if bounces.has_third(profile, echo) { clear_rise } else { 0 }
  bounces.may_be_bounce_of_target(profile, echo, leeway)
}

// Returns the followed seabed's depth in this ping, if a deeper echo may be keeping it in doubt.
// It isn't returned if a ledge may have taken over, and left only a bounce in its place.
fn find_outshone(profile: Profile, followed: Sighting) -> Depth? {
  deepest = try seabed.candidates(profile).last()
  echo = try seabed.find_followed_above(profile, followed, deepest)
  if bounces.is_bounce_of_stronger(profile, echo) { none } else { echo.face }
}

// Whether the echo is where earlier pings lead, or else has a second bottom to show for itself.
fn Tracker.is_confirmed(self, profile: Profile, echo: Echo, previous: Glimpse) -> Bool {
  is_in_place = is_expected(@followed, echo.face, profile.spacing)
    or is_expected(previous.choice, echo.face, profile.spacing)
    or echo.is_blurred  // The trail only takes such an echo if it has followed it here, as a wall.
    or @trail.is_on_wall()
  (is_in_place and previous.may_go_on_as(echo, profile.spacing)) or confirms_itself(profile, echo)
}

// Whether the echo's second bottom is reason enough to believe it from one ping. A stray in a
// school and another in the quiet water under it mustn't bear each other out.
fn confirms_itself(profile: Profile, echo: Echo) -> Bool {
  bounces.has_second(profile, echo, :fading)
    and (bounces.has_second(profile, echo, :firm) or not strays.is_weak_and_thick(profile, echo))
}

fn Tracker.believe(edit self, profile: Profile, echo: Echo, sighting: Sighting) {
  has_jumped = not is_expected(@followed, echo.face, profile.spacing)
  @followed = sighting
  @floor = floor.describe(profile, echo, if has_jumped { none } else { @floor })
}

// Drops the sightings if they're too old to say where the seabed is now.
fn Glimpse.as_of(take self, now: Moment) -> Glimpse {
  Glimpse { ..self, choice: if_recent(@choice, now), shoal_sign: if_recent(@shoal_sign, now) }
}

// A stray spike can't carry on from a seabed that looked solid, or from nothing.
fn Glimpse.may_go_on_as(self, echo: Echo, spacing: Spacing) -> Bool {
  @choice?.is_spike == true or not echo.may_be_stray(@echoes, spacing)
}

fn Glimpse.bears_out_shoal(self, echo: Echo, spacing: Spacing) -> Bool {
  is_expected(@shoal_sign, echo.face, spacing) and @may_go_on_as(echo, spacing)
}

fn if_recent(seen: Sighting?, now: Moment) -> Sighting? {
  if ping.follows_closely((try seen).time, now) { seen } else { none }
}

fn step(from: Sighting?, depth: Depth) -> Int {
  change = depth - (from else return 0).depth
  if change.abs() <= max_slope_step { change } else { 0 }
}
