fn heard(spacing: ping.Spacing, strengths: List<Strength>) -> Ping {
  Ping { time: Moment.epoch(), spacing, strengths }
}

// Returns the first hard echo under the bubbles.
fn first_target(now: Ping, previous: Ping? = none) -> Echo {
  profile = look_under(now, Levels {}, previous)
  profile.echoes.first_where(echo => echo.is_hard and profile.is_target(echo))
    else panic("there's no target")
}

const quiet: List<Strength> = List.filled(7, 0)

test "a step that lasts for two samples is the seabed's face" {
  echo = first_target(heard(100, quiet + [180, 180, 180, 220, 220, 120]))
  expect (echo.top, echo.face, echo.peak, echo.is_blurred) == (700, 1000, 220, false)
}

test "the school's last sample isn't the face, even if it's near what lasts of the seabed" {
  covered = heard(50, quiet + [120, 128, 120, 134, 199, 161, 112])
  echo = first_target(covered, covered)
  expect (echo.face, echo.is_blurred) == (550, false)
}

test "a step of one sample needs a second bottom, or to have shown in the ping before" {
  covered = heard(100, quiet + [150, 150, 150, 220, 120])
  expect first_target(covered).is_blurred
  expect first_target(covered, covered).face == 1000
  expect first_target(covered, heard(50, List.filled(20, 0) + [220, 120])).face == 1000
  expect first_target(heard(100, covered.strengths + quiet + [0, 160])).face == 1000
}

test "a ping from before a gap doesn't bear a step out" {
  covered = heard(100, quiet + [150, 150, 150, 220, 120])
  expect first_target(Ping { ..covered, time: covered.time + 6s }, covered).is_blurred
}

test "interference in a bare seabed's tail isn't a step" {
  bare = heard(100, quiet + [180, 170, 150, 130, 110])
  echo = first_target(heard(100, quiet + [180, 170, 150, 255, 110]), each(none, some(bare)))
  expect (echo.face, echo.is_blurred) == (700, false)
}

test "a second bottom that comes up out of the tail isn't a step" {
  shallow = heard(50, [0, 0, 0, 180, 120, 70, 220, 220, 90])
  echo = first_target(shallow, shallow)
  expect (echo.face, echo.is_blurred) == (150, false)
}

test "an echo that doesn't fade is blurred, unless its face has a second bottom" {
  thick = quiet + [220, 220, 220, 120]
  expect first_target(heard(100, thick)).is_blurred
  expect not first_target(heard(100, thick + [0, 0, 0, 160])).is_blurred
}

test "a long tail that fades isn't blurred" {
  long = heard(100, quiet + [220, 200, 180, 160, 140, 120, 100])
  expect not first_target(long, long).is_blurred
}
