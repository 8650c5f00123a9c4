import ./cover
import ./echoes { Levels }
import ./ping { Ping, Spacing }

// Judges the first hard echo among these samples, which begin at 10 m.
fn is_school(spacing: Spacing, samples: List<Strength>) -> Bool {
  heard = Ping { time: Moment.epoch(), spacing, strengths: run(1000 / spacing, 0) + samples }
  profile = cover.look_under(heard, Levels {}, none)
  hard = profile.echoes.first_where(echo => echo.is_hard) else panic("no echo is hard")
  is_soft_school(profile, hard, profile.echoes)
}

fn run(count: Int, strength: Strength) -> List<Strength> { List.filled(count, strength) }

test "a stray is at most 30 over the seabed level, in a school of 2 m or more" {
  expect is_school(50, [100, 100, 158, 100])
  expect not is_school(50, [100, 100, 159, 100])
  expect not is_school(50, [100, 135, 100])
}

test "a stray that has a thick school under it may be any strength" {
  expect is_school(50, run(each(1, 5), 90) + [255] + run(4, 90))
  expect not is_school(50, run(1, 255) + run(4, 90))
}

test "four samples that average the seabed level aren't strays, nor are two at the top" {
  expect is_school(10, run(20, 100) + [150, 140, 121, 100])
  expect not is_school(10, run(20, 100) + [150, 140, 122, 100])
  expect not is_school(50, [140, 116, 110, 110, 110])
}

test "a weak seabed is known by its fade, whether that's quick or long" {
  expect not is_school(50, [128, 100, 100, 100])
  expect is_school(50, [128, 100, 100, 103])
  expect is_school(50, [128, 100, 100, 100, 100])
  expect not is_school(50, run(each(0, 4), 90) + [135, 115, 95, 75, 55])
}

test "a weak seabed is known by a second bottom that's neither noise nor another thick school" {
  covered = run(3, 90) + [135, 90] + run(21, 0)
  expect not is_school(50, covered + [90, 60])
  expect is_school(50, covered + each(run(1, 55), run(4, 90)))
}

test "a school that noise has split is still thick, but clear water parts it from a seabed" {
  expect is_school(10, run(7, 90) + [40, 90, 135, 90, 90, 40] + run(7, 90))
  expect not is_school(50, run(7, 90) + [40, 90, 135, 90])
}
