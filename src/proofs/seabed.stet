// Words for the claims on which echo is the seabed. Like terms.stet, they have their own numbers.
part of seabed

spec fn may_come_from(echo: Echo, above: Echo) -> Bool {
  above.face < echo.face and above.peak >= echo.peak
}

// Whether the echo is at twice the depth of another that's at least as strong.
spec fn is_second_bottom(profile: Profile, echo: Echo) -> Bool {
  any first in profile.echoes {
    may_come_from(echo, first) and is_bounce(echo.face, 2 * first.face, profile.spacing)
  }
}

// Whether it's the next bounce after such a pair, which are both at least as strong.
spec fn is_third_bottom(profile: Profile, echo: Echo) -> Bool {
  any first in profile.echoes {
    may_come_from(echo, first) and any second in profile.echoes {
      may_come_from(echo, second)
        and first.face < second.face
        and second.bottom - second.top >= 15
        and is_bounce(second.face, 2 * first.face, profile.spacing)
        and is_bounce(echo.face, first.face + second.face, profile.spacing)
    }
  }
}

// Whether it's the `count`th bottom of an echo that begins at the sample `at`, and the bottoms
// between them have four fifths of its strength.
pub spec fn is_nth_bottom(profile: Profile, echo: Echo, at: Int, count: Int) -> Bool {
  (first, strength) = (at * profile.spacing, max((4 * echo.peak + 4) / 5, profile.levels.echo))
  0 < first < echo.top
    and (any above in profile.echoes {
      above.face == first and above.peak >= echo.peak and 2 * above.bottom <= first + echo.face
    })
    and is_nth_bounce(echo.face, first, count, profile.spacing)
    and bounces.shows_bounces_between(profile, echo, first, count, strength)
}

spec fn is_later_bottom(profile: Profile, echo: Echo) -> Bool {
  any count in 3..17 {
    any at in 0..profile.strengths.size { is_nth_bottom(profile, echo, at, count) }
  }
}

// Whether the echo is at twice the depth of the sample `at`, or at three times with another sample
// between them for the second bottom. Those samples are above it, and at least as strong.
spec fn is_bounce_of_sample(profile: Profile, echo: Echo, at: Int) -> Bool {
  Profile { spacing, strengths, .. } = profile
  may_come_from_sample(profile, echo, at)
    and (is_bounce(echo.face, 2 * at * spacing, spacing) or any second in 0..strengths.size {
      may_come_from_sample(profile, echo, second)
        and is_third_bounce(echo.face, at * spacing, second * spacing, spacing)
    })
}

spec fn may_come_from_sample(profile: Profile, echo: Echo, at: Int) -> Bool {
  at * profile.spacing < echo.top
    and profile.strengths.get(at) is some(strength)
    and strength >= echo.peak
}

// Whether it's a bounce of a sample among the bubbles that's over 30 stronger than the one above
// it.
spec fn is_bounce_of_buried(profile: Profile, echo: Echo) -> Bool {
  any at in 1..profile.strengths.size {
    at * profile.spacing < profile.bubbles_end
      and profile.strengths[at] > profile.strengths[at - 1] + 30
      and is_bounce_of_sample(profile, echo, at)
  }
}

// Whether it's a bounce of any sample but those of fading bubbles, and has no second bottom of its
// own.
pub spec fn may_be_bounce_of_covered(profile: Profile, echo: Echo) -> Bool {
  profile.has_no_second(echo) and any at in 1..profile.strengths.size {
    (at * profile.spacing >= profile.bubbles_end
        or profile.strengths[at] > profile.strengths[at - 1])
      and is_bounce_of_sample(profile, echo, at)
  }
}

// What's true of any echo that's taken for the seabed, however the scores fall.
pub spec fn may_be_seabed(profile: Profile, echo: Echo) -> Bool {
  echo.is_hard
    and echo.top >= profile.bubbles_end
    and not is_second_bottom(profile, echo)
    and not is_third_bottom(profile, echo)
    and not is_later_bottom(profile, echo)
    and not is_bounce_of_buried(profile, echo)
}

// Whether two hard echoes show under the bubbles, and one of them is at least 15 cm thick.
pub spec fn has_two_hard_echoes(profile: Profile) -> Bool {
  any one in profile.echoes {
    one.bottom - one.top >= 15 and any other in profile.echoes {
      one != other
        and one.is_hard
        and other.is_hard
        and min(one.top, other.top) >= profile.bubbles_end
    }
  }
}

pub spec fn is_plain(profile: Profile) -> Bool {
  profile.echoes.last() is some(echo) and profile.shows_only(echo.face)
}
