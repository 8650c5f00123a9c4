// Sound that comes up from the seabed bounces off the surface and goes down again. So a false
// bottom shows at twice the depth, and fainter ones at three times and more.
import ./echoes { Echo, Profile }

const max_draft = 50  // A bounce comes later by the transducer's own depth below the surface.

// Whether a bounce that's due at the depth `due` could show as this echo.
fn lines_up(profile: Profile, echo: Echo, due: Int) -> Bool {
  slack = profile.spacing + 20 + echo.face * 3 / 100
  echo.face - max_draft - slack <= due <= echo.face + slack
}

// Whether the echo is a repeat of those above it. A repeat is no stronger than what it repeats, and
// its depth is the sum of theirs: the seabed's twice over, or the seabed's and an earlier repeat's.
pub fn is_repeat(profile: Profile, echo: Echo) -> Bool {
  sources = profile.echoes.filter(above => above.face < echo.face and above.peak >= echo.peak)
  sources.any(first => {
    lines_up(profile, echo, 2 * first.face)
      or (sources.any(second => is_double(profile, second, first))
        and sources.any(later => lines_up(profile, echo, first.face + later.face)))
  })
}

// Whether something shows at twice the echo's depth. Fish seldom reflect enough for that.
pub fn has_repeat(profile: Profile, echo: Echo) -> Bool {
  profile.echoes.any(below => is_double(profile, below, echo))
}

// The same, but firmer, since what's there is no stronger than the echo.
pub fn has_fading_repeat(profile: Profile, echo: Echo) -> Bool {
  profile.echoes.any(below => is_double(profile, below, echo) and below.peak <= echo.peak)
}

pub fn is_double(profile: Profile, second: Echo, first: Echo) -> Bool {
  is_under(second, first) and lines_up(profile, second, 2 * first.face)
}

// Whether something shows where the third bottom would be, if this echo were the second.
pub fn has_third(profile: Profile, echo: Echo) -> Bool {
  profile.echoes.any(below => {
    is_under(below, echo)
      and lines_up(profile, below, echo.face * 3 / 2)
      and not is_double(profile, below, echo)
  })
}

fn is_under(below: Echo, echo: Echo) -> Bool { below.face > echo.face and not below.is_blip() }
