// What the followed seabed looks like, so that it keeps its place while fish pass over it.
//
// A Floor is for a school with an echo of its own, above the seabed's. It's the believed seabed as
// it last showed, and goes when the tracker loses that. A school whose echo joins the seabed's
// needs a different memory, which is ground.stet's.
import ./bounces
import ./echoes { Echo, Profile, clear_rise, near_peak }
import ./ping { Depth, Strength, max_draft }
import ./terms { is_about_twice }

// In less water than this, a seabed and its bounces are too close to tell apart by their feet. Nor
// is there room over it for a drop-off.
const min_depth = 400

// A bare coral head's echo has at most this much above its face, and is at most this long.
const head_cover = 100
const head_length = 300

// A foot that keeps on moving is a slope's, or its second bottom's, and isn't followed.
const max_heave = 150

pub type Floor {
  foot: Depth,
  heave: Int = 0,      // how much deeper a swell has since put that, while the depth was in doubt
  usual: Strength,     // its peak, averaged over the last few pings
  faintest: Strength,  // the lowest that this has been, since fish that lie on it raise it
  has_second: Bool,
  may_be_second: Bool,  // whether bubbles could have hidden a real seabed at half its depth
  fish: List<Echo>,     // the strong echoes above it, when it last showed
}
  claim -150 <= @heave <= 150

// `before` is what was known of the same seabed, if it hasn't jumped since.
pub fn describe(profile: Profile, seabed: Echo, before: Floor?) -> Floor? {
  if seabed.face < min_depth { return none }

  usual = (3 * (before?.usual else seabed.peak) + seabed.peak) / 4
  faintest = min(usual, before?.faintest else usual)
  Floor {
    foot: seabed.foot,
    usual,
    faintest,
    has_second: bounces.has_second(profile, seabed, :firm),
    may_be_second: seabed.face / 2 <= profile.bubbles_end + max_draft,
    fish: strong_echoes_above(profile, seabed, faintest),
  }
}

// Notes a ping that gave no depth, and returns the seabed's echo if it still shows.
pub fn Floor.look_again(edit self, profile: Profile) -> Echo? {
  claim if any echo in profile.echoes { (old self).plainly_shows_as(profile, echo) } {
    result is not none
  }

  claim @foot == old @foot

  seabed = try profile.echoes.last_where(echo => @shows_as(profile, echo))

  @heave = (seabed.foot - @foot).clamp(-max_heave, max_heave)

  // An echo may be a coral head if it comes just as the seabed dims, or with bounces down to it.
  @fish = strong_echoes_above(profile, seabed, @faintest).filter(echo => {
    @is_known_fish(echo)
      or (@is_undimmed(seabed) and not bounces.leads_down_to(profile, echo, seabed))
  })

  seabed
}

// Whether a hard echo ends within 1.5 m of where the seabed did, and can't be a second bottom.
pub spec fn Floor.plainly_shows_as(self, profile: Profile, seabed: Echo) -> Bool {
  seabed.is_hard
    and seabed.top >= profile.bubbles_end
    and seabed.bottom - seabed.top >= 15
    and (seabed.foot - @foot).abs() <= 150
    and every above in profile.echoes {
      above.peak < seabed.peak or not is_about_twice(seabed.face, above.face, profile.spacing)
    }
}

// Whether the seabed plainly shows, and this echo ends over 3 m above it, with no second bottom.
pub spec fn Floor.is_plainly_under(self, profile: Profile, echo: Echo) -> Bool {
  echo.bottom < @foot - 300
    and profile.has_no_second(echo)
    and any seabed in profile.echoes { @plainly_shows_as(profile, seabed) }
}

// Whether the seabed still shows under this echo, which may then be a school.
pub fn Floor.lies_under(self, profile: Profile, echo: Echo) -> Bool {
  claim if profile.is_in_order() and profile.echoes.has(echo) and @is_plainly_under(profile, echo) {
    result
  }

  claim if result {
    any below in profile.echoes { below.face > echo.face }
  }

  seabed = profile.echoes.last_where(below => @shows_as(profile, below)) else return false
  is_under = seabed.face > echo.face
    and [@foot, @foot + @heave].any(foot => (seabed.foot - foot).abs() <= (echo.foot - foot).abs())
  is_under and not @is_coral_head(profile, echo, seabed)
}

// A coral head has a second bottom, but other things can pass for that.
fn Floor.is_coral_head(self, profile: Profile, echo: Echo, seabed: Echo) -> Bool {
  is_like_fish =
    echo.cover() > head_cover or echo.bottom - echo.top > head_length or @is_known_fish(echo)

  // At half the depth, it's the seabed itself that can.
  if bounces.is_second(profile, seabed, echo, :placed) {
    is_weaker = not @is_undimmed(seabed) and seabed.peak + clear_rise < echo.peak
    return is_weaker and not is_like_fish and not bounces.has_second(profile, seabed, :firm)
  }

  // So can the seabed's own second bottom, a shred of its tail, or more fish above it.
  profile.echoes.any(second => {
    bounces.is_second(profile, second, echo, :firm)
      and not bounces.is_second(profile, second, seabed, :placed)
      and not second.ends_near(seabed.bottom)
      and (second.face > seabed.face or not is_like_fish)
  })
}

// Fish may shade the seabed, or lie on it, but its foot stays in place. A ledge at half the depth
// has its second bottom there too, and is given away by how the later bounces have changed.
fn Floor.shows_as(self, profile: Profile, echo: Echo) -> Bool {
  is_in_place = echo.ends_near(@foot) or echo.ends_near(@foot + @heave)
  if not is_strong(profile, echo, @faintest) or not is_in_place { return false }

  has_room = 2 * (echo.face + max_draft) <= profile.range()
  is_suspect = @may_be_second
    or bounces.has_firm_third(profile, echo)
    or (@has_second and has_room and not bounces.has_second(profile, echo, :placed))
  not (is_suspect and profile.echoes.any(first => {
    first.peak >= echo.peak and bounces.is_second(profile, echo, first, :placed)
  }))
}

fn Floor.is_known_fish(self, echo: Echo) -> Bool { @fish.any(before => before.is_near(echo)) }
fn Floor.is_undimmed(self, seabed: Echo) -> Bool { seabed.peak >= near_peak(@usual) }

fn strong_echoes_above(profile: Profile, seabed: Echo, level: Strength) -> List<Echo> {
  profile.echoes.filter(echo => echo.top < seabed.top and is_strong(profile, echo, level))
}

// Whether the echo is hard, or near enough to a seabed's `level` that the next ping's may be.
pub fn is_strong(profile: Profile, echo: Echo, level: Strength) -> Bool {
  profile.is_target(echo) and (echo.is_hard or echo.peak >= level * 2 / 3)
}
