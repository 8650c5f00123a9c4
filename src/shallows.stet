// Bubbles can look just like a shallow seabed, but they seldom have a second bottom in two pings
// running. This says which echoes have to show that, and whether one does.
import ./bounces
import ./echoes { Echo, Profile }
import ./history
import ./ping { Spacing, follows_closely, max_draft }
import ./sighting { Sighting, is_expected }
import ./terms { is_about_twice }

const deep_enough = 300  // Bubbles seldom pass for a seabed at this depth or more.

// The depths that were given in the last 5 s. A seabed may also be followed without being given,
// as it is under surf, and that doesn't count here.
pub type RecentDepths { pub readonly sightings: List<Sighting> = [] }  // oldest first

pub fn RecentDepths.new() -> RecentDepths { RecentDepths {} }

// Whether one from the last 5 s leads to the echo, or the echo is a wall's and is within its own
// length of one.
pub spec fn RecentDepths.leads_to(self, time: Moment, echo: Echo, spacing: Spacing) -> Bool {
  any seen in @sightings {
    is_on_wall = echo.is_blurred and (seen.depth - echo.face).abs() <= echo.bottom - echo.face
    0s <= time - seen.time <= 5s and (is_expected(seen, echo.face, spacing) or is_on_wall)
  }
}

pub fn RecentDepths.add(edit self, seen: Sighting) {
  history.add(edit @sightings, seen, entry => entry.time)
}

pub fn RecentDepths.forget(edit self, now: Moment) {
  if @sightings.last() is some(last) and not follows_closely(last.time, now) { @sightings.clear() }
  @sightings.retain(seen => follows_closely(seen.time, now))
}

// Whether the echo is shallow, and none of the depths leads to it. The trail only takes a blurred
// echo as a wall, which may have moved by as much as its length.
pub fn RecentDepths.is_new_shoal(self, echo: Echo, spacing: Spacing) -> Bool {
  echo.face < deep_enough and not @sightings.any(seen => {
    is_expected(seen, echo.face, spacing)
      or (echo.is_blurred and (seen.depth - echo.face).abs() <= echo.bottom - echo.face)
  })
}

// Whether something shows at about twice the depth, or the ping ends short of 50 cm beyond there.
pub spec fn may_have_second(profile: Profile, depth: Int) -> Bool {
  profile.strengths.size * profile.spacing < 2 * depth + 50 or any other in profile.echoes {
    is_about_twice(other.face, depth, profile.spacing)
      or bounces.spans_second(profile, other, depth)
  }
}

// Whether the echo has no second bottom, though the ping is long enough to show one.
pub fn lacks_second(profile: Profile, echo: Echo) -> Bool {
  claim result or may_have_second(profile, echo.face)

  2 * echo.face + max_draft <= profile.range() and not bounces.has_second(profile, echo, :audible)
}
