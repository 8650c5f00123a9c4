part of survey

// What's proved of the measured echoes carries over to the samples that they were measured from.
proof fn holds_of_samples(ping: Ping, levels: Levels, profile: Profile, echo: Echo) {
  require profile.strengths == ping.strengths, profile.spacing == ping.spacing
  require profile.levels == levels
  require every each in profile.echoes { each.fits(ping, levels) }
  require echoes.has_bare_faces(profile.echoes, ping, levels, 0, ping.strengths.size)
  require echo.fits(ping, levels), seabed.may_be_seabed(profile, echo)
  claim every first in 0..ping.strengths.size {
    not (terms.is_bare_face(ping, levels, first)
      and terms.is_second_of(ping, levels, echo.face, first))
  }

  claim every first in 0..ping.strengths.size {
    not (terms.is_bare_face(ping, levels, first)
      and terms.is_later_of(ping, levels, echo.face, first))
  }

  claim if may_be_bounce_of_a_sample(ping, levels, profile.bubbles_end, echo.face) {
    terms.has_own_second(ping, levels, echo.face) or seabed.may_be_bounce_of_covered(profile, echo)
  }

  prove every at in 0..ping.strengths.size {
    if terms.outshines(ping, levels, at, echo.face) {
      at * ping.spacing < echo.top and ping.strengths[at] >= echo.peak
    }
  }

  prove every first in 0..ping.strengths.size {
    not (terms.is_bare_face(ping, levels, first)
      and terms.is_later_of(ping, levels, echo.face, first))
  } by {
    if terms.is_bare_face(ping, levels, first)
        and terms.is_later_of(ping, levels, echo.face, first) {
      train_is_known(ping, levels, profile, echo, first)
    }
  }
}

proof fn train_is_known(ping: Ping, levels: Levels, profile: Profile, echo: Echo, first: Int) {
  require profile.strengths == ping.strengths, profile.spacing == ping.spacing
  require profile.levels == levels, echo.fits(ping, levels)
  require every each in profile.echoes { each.fits(ping, levels) }
  require echoes.has_bare_faces(profile.echoes, ping, levels, 0, ping.strengths.size)
  require terms.is_bare_face(ping, levels, first), terms.is_later_of(ping, levels, echo.face, first)
  claim any count in 3..17 { seabed.is_nth_bottom(profile, echo, first, count) }

  prove first * ping.spacing < echo.top and ping.strengths[first] >= echo.peak
  prove any above in profile.echoes {
    above.face == first * ping.spacing
      and above.peak >= echo.peak
      and 2 * above.bottom <= above.face + echo.face
  }

  prove every at in 0..ping.strengths.size {
    if terms.rivals(ping, levels, at, echo.face) {
      at * ping.spacing < echo.top
        and ping.strengths[at] >= max((4 * echo.peak + 4) / 5, levels.echo)
    }
  }
}

proof fn stray_is_known(ping: Ping, levels: Levels, profile: Profile, echo: Echo) {
  require profile.strengths == ping.strengths, profile.spacing == ping.spacing
  require profile.levels == levels
  require every each in profile.echoes { each.fits(ping, levels) }
  require echo.fits(ping, levels), echo.is_hard
  require echo.is_whole(ping, levels, profile.bubbles_end, profile.bubbles_end)
  claim if terms.is_stray(ping, levels, profile.bubbles_end, echo.face) {
    terms.has_own_second(ping, levels, echo.face) or strays.is_plain_school(profile, echo)
  }
}

proof fn seconds_are_samples(ping: Ping, levels: Levels, profile: Profile) {
  require profile.strengths == ping.strengths, profile.spacing == ping.spacing
  require profile.is_in_order(), every each in profile.echoes { each.fits(ping, levels) }
  claim every echo in profile.echoes {
    if shallows.may_have_second(profile, echo.face) {
      terms.has_second_if_in_range(ping, levels, echo.face)
    }
  } by {
    prove every other in profile.echoes {
      if terms.is_about_twice(other.face, echo.face, ping.spacing)
          or bounces.spans_second(profile, other, echo.face) {
        terms.has_second_if_in_range(ping, levels, echo.face)
      }
    } by {
      if terms.is_about_twice(other.face, echo.face, ping.spacing) {
        prove other.face / ping.spacing > echo.face / ping.spacing
        is_second_sample(ping, levels, other, echo.face, other.face)
      } else {
        prove every at: Int {
          if max(other.top, echo.face + ping.spacing) <= at * ping.spacing < other.bottom
              and terms.is_about_twice(at * ping.spacing, echo.face, ping.spacing) {
            terms.has_second_if_in_range(ping, levels, echo.face)
          }
        }
      }
    }
  }
}

proof fn is_second_sample(ping: Ping, levels: Levels, other: Echo, depth: Depth, second: Depth) {
  require other.fits(ping, levels), other.top <= second < other.bottom
  require second / ping.spacing > depth / ping.spacing,
    terms.is_about_twice(second, depth, ping.spacing)
  claim terms.has_second_if_in_range(ping, levels, depth)
}

// Whether two trips differ in nothing but OPEN, the draft and their schools.
spec fn Survey.sounds_like(self, other: Survey) -> Bool {
  identical(self, Survey { ..other, draft: @draft, open: @open, fish: @fish })
}

// Two such trips find the same depth and drop-off for a ping, whether or not it can be read.
// They're still alike afterward, and would have the same last drop-off if they ended there.
pub fn open_and_draft_are_ignored(
  take one: Survey,
  take other: Survey,
  ping: Ping,
  flaw: Flaw?,
) -> ProofOnly<Bool> {
  proved require one.sounds_like(other)
  claim result

  var a = one, b = other
  (first, second) = if flaw is some(why) {
    (a.miss(why), b.miss(why))
  } else {
    (a.hear(ping), b.hear(ping))
  }

  spec are_alike = a.sounds_like(b)
  ends_alike = a.finish().dropoff == b.finish().dropoff
  proof_only(
    first.depth == second.depth
      and first.news.dropoff == second.news.dropoff
      and are_alike
      and ends_alike
  )
}
