// Words for the claims, in terms of depths and raw samples. They share no code or limit with what
// measures a ping, so a slip there can't change what they mean.
import ./echoes { Levels }
import ./ping { Depth, Ping }

// Whether a bounce that's due at `due` could show at this depth. It's late by up to 50 cm of draft,
// give or take 20 cm and a sample.
pub spec fn is_bounce(depth: Int, due: Int, spacing: Int) -> Bool {
  -20 - spacing <= depth - due <= 70 + spacing
}

// The same for a third bottom, which is late by twice the draft.
pub spec fn is_third_bounce(depth: Int, first: Int, second: Int, spacing: Int) -> Bool {
  -20 - spacing <= depth - 3 * first <= 120 + spacing and is_bounce(depth, second * 3 / 2, spacing)
}

pub spec fn is_loud(ping: Ping, levels: Levels, at: Int) -> Bool {
  ping.strengths.get(at) is some(strength) and strength >= levels.echo
}

// Whether the ping has all of the samples `start..end`, and none of them is noise.
pub spec fn is_unbroken(ping: Ping, levels: Levels, start: Int, end: Int) -> Bool {
  0 <= start < end <= ping.strengths.size
    and every at in start..end { ping.strengths[at] >= levels.echo }
}

// Whether no sample of the unbroken echo around the sample `at` is over this strength.
pub spec fn is_no_stronger(ping: Ping, levels: Levels, at: Int, strength: Int) -> Bool {
  every other in 0..ping.strengths.size {
    if is_unbroken(ping, levels, min(at, other), max(at, other) + 1) {
      ping.strengths[other] <= strength
    }
  }
}

// Whether a hard echo begins at this sample, straight out of quiet water, and nowhere grows by over
// 30 or a quarter.
pub spec fn is_bare_face(ping: Ping, levels: Levels, at: Int) -> Bool {
  1 <= at < ping.strengths.size
    and ping.strengths[at - 1] < levels.echo
    and ping.strengths[at] >= levels.seabed
    and is_no_stronger(ping, levels, at, ping.strengths[at] + min(30, ping.strengths[at] / 4))
}

// Whether the sample `at` is above the echo at this depth, apart from it, and at least as strong.
pub spec fn outshines(ping: Ping, levels: Levels, at: Int, depth: Int) -> Bool {
  below = depth / ping.spacing
  0 <= at < below < ping.strengths.size
    and not is_unbroken(ping, levels, at, below + 1)
    and is_no_stronger(ping, levels, below, ping.strengths[at])
}

// Whether the echo at this depth could be the second bottom of a seabed at the sample `first`.
pub spec fn is_second_of(ping: Ping, levels: Levels, depth: Int, first: Int) -> Bool {
  outshines(ping, levels, first, depth) and is_bounce(depth, 2 * first * ping.spacing, ping.spacing)
}

// Whether it could be that seabed's second or third bottom.
pub spec fn is_second_or_third_of(ping: Ping, levels: Levels, depth: Int, first: Int) -> Bool {
  is_second_of(ping, levels, depth, first) or any second in 0..ping.strengths.size {
    outshines(ping, levels, first, depth)
      and outshines(ping, levels, second, depth)
      and is_third_bounce(depth, first * ping.spacing, second * ping.spacing, ping.spacing)
  }
}

// Whether the depth is that of the `count`th bottom of a seabed at `first`. Each bounce is late by
// up to 50 cm of draft.
pub spec fn is_nth_bounce(depth: Int, first: Int, count: Int, spacing: Int) -> Bool {
  -20 - spacing <= depth - count * first <= (count - 1) * 50 + 20 + spacing
}

// Whether the sample `at` is within 20 cm and a sample of the bottom that's `back` before the last,
// if `count` of them are evenly spaced from `first` to `depth`.
pub spec fn is_earlier_bounce(
  at: Int,
  back: Int,
  depth: Int,
  first: Int,
  count: Int,
  spacing: Int,
) -> Bool {
  count > 1
    and (at * spacing - (depth - (depth - first) * back / (count - 1))).abs() <= 20 + spacing
}

// Like `outshines`, for a sample that has four fifths of the echo's strength.
pub spec fn rivals(ping: Ping, levels: Levels, at: Int, depth: Int) -> Bool {
  below = depth / ping.spacing
  0 <= at < below < ping.strengths.size
    and is_loud(ping, levels, at)
    and not is_unbroken(ping, levels, at, below + 1)
    and is_no_stronger(ping, levels, below, ping.strengths[at] * 5 / 4)
}

// Whether the echo at this depth could be any bottom, from the third to the sixteenth, of a seabed
// at the sample `first`, whose own echo ends by halfway there. Those between may be a fifth weaker.
pub spec fn is_later_of(ping: Ping, levels: Levels, depth: Int, first: Int) -> Bool {
  halfway = (first + depth / ping.spacing) / 2
  outshines(ping, levels, first, depth)
    and not is_unbroken(ping, levels, first, halfway + 1)
    and any count in 3..17 {
      is_nth_bounce(depth, first * ping.spacing, count, ping.spacing)
        and every back in 1..count - 1 {
          any at in 0..ping.strengths.size {
            rivals(ping, levels, at, depth)
              and is_earlier_bounce(at, back, depth, first * ping.spacing, count, ping.spacing)
          }
        }
    }
}

// Whether `second` is twice the depth, give or take 70 cm, a sample and 3%, or else two samples.
pub spec fn is_about_twice(second: Int, depth: Int, spacing: Int) -> Bool {
  second > depth and (second - 2 * depth).abs() <= max(70 + spacing + second * 3 / 100, 2 * spacing)
}

pub spec fn has_own_second(ping: Ping, levels: Levels, depth: Int) -> Bool {
  any second: Depth {
    is_about_twice(second, depth, ping.spacing) and is_loud(ping, levels, second / ping.spacing)
  }
}

// Whether a later sample is over the noise at about twice the depth, or the ping ends short of 50
// cm beyond there.
pub spec fn has_second_if_in_range(ping: Ping, levels: Levels, depth: Int) -> Bool {
  ping.strengths.size * ping.spacing < 2 * depth + 50 or any second: Depth {
    second / ping.spacing > depth / ping.spacing
      and is_about_twice(second, depth, ping.spacing)
      and is_loud(ping, levels, second / ping.spacing)
  }
}

// Whether the ping shows a bare seabed that begins at the sample `face`, and nothing else but noise
// and the surface's echo in the top meter. The seabed is at least 3 m and three samples down, and
// 30 over the echo level. Its echo is 15 cm to 2 m long, and has lost a fifth after the first
// meter.
pub spec fn is_plain_seabed(ping: Ping, levels: Levels, face: Int) -> Bool {
  Ping { spacing, strengths, .. } = ping
  is_bare_face(ping, levels, face)
    and face * spacing >= 300 + 3 * spacing
    and strengths[face] >= levels.echo + 30
    and is_unbroken(ping, levels, face, face + 14 / spacing + 1)
    and every at, strength in strengths {
      below = (at - face) * spacing
      goes_on = at == 0 or at == face or strengths[at - 1] >= levels.echo
      is_seabed =
        0 <= below <= 200 - spacing and (below < 100 or 5 * strength < 4 * strengths[face])
      strength < levels.echo or (goes_on and (at * spacing < 100 or is_seabed))
    }
}

// Whether the samples `start..end` are a soft school, with quiet water above and below, and the
// sample `at` is a stray in it, under 25 over the seabed level. The others are within a quarter of
// `strength`, which is at least 25 under that level. The school is at least 2 m thick, and doesn't
// begin with the stray, as a plain seabed or a weak wall could.
pub spec fn is_stray_in(
  ping: Ping,
  levels: Levels,
  at: Int,
  start: Int,
  end: Int,
  strength: Int,
) -> Bool {
  is_unbroken(ping, levels, start, end)
    and not is_loud(ping, levels, start - 1)
    and not is_loud(ping, levels, end)
    and start < at < end
    and (end - start) * ping.spacing >= 200
    and ping.strengths[at] < levels.seabed + 25
    and strength <= levels.seabed - 25
    and every other in start..end {
      other == at or 3 * strength <= 4 * ping.strengths[other] <= 4 * strength
    }
}

// Whether the sample at this depth is such a stray, in a school that's under the bubbles.
pub spec fn is_stray(ping: Ping, levels: Levels, bubbles_end: Int, depth: Int) -> Bool {
  any start: Int, end: Int, strength: Int {
    start * ping.spacing >= bubbles_end
      and is_stray_in(ping, levels, depth / ping.spacing, start, end, strength)
  }
}

// A slip in these terms could leave the claims true of no ping at all, so here's one for each.
pub proof fn terms_fit_real_pings(ping: Ping, levels: Levels) {
  require ping.spacing == 100, levels.echo == 48, levels.seabed == 128
  claim if ping.strengths == [255, 9, 0, 40, 0, 20, 220, 110, 7] {
    is_plain_seabed(ping, levels, 6)
  }

  claim if ping.strengths == [255, 0, 0, 220, 90, 0, 160, 80] {
    is_bare_face(ping, levels, 3) and is_second_of(ping, levels, 600, 3)
  }

  claim if ping.strengths == [255, 0, 180, 220, 0, 0, 160, 0, 0, 130] {
    is_second_or_third_of(ping, levels, 900, 3) and not has_own_second(ping, levels, 900)
  }

  claim if ping.strengths == [255, 0, 160, 0, 0, 0] {
    not has_second_if_in_range(ping, levels, 200)
  }

  claim if ping.strengths == [255, 0, 0, 230, 0, 0, 170, 0, 0, 210] {
    is_bare_face(ping, levels, 3) and is_later_of(ping, levels, 900, 3)
  }

  claim if ping.strengths == [255, 0, 0, 100, 135, 90, 0] {
    is_stray_in(ping, levels, 4, 3, 6, 100)
      and is_stray(ping, levels, 100, 400)
      and not has_own_second(ping, levels, 400)
  }
}
