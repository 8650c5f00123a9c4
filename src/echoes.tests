fn profile(spacing: Spacing, strengths: List<Strength>) -> Profile {
  Profile(Ping { time: Moment.epoch(), spacing, strengths }, Levels {})
}

fn targets(spacing: Spacing, strengths: List<Strength>) -> List<Echo> {
  found = profile(spacing, strengths)
  found.echoes.filter(echo => found.is_target(echo))
}

test "quiet water separates echoes, and a faint fringe isn't the face" {
  expect targets(100, [255, 0, 48, 47, 60, 190, 220, 90]) == [
    Echo {
      top: 200,
      onset: 200,
      face: 200,
      foot: 200,
      bottom: 300,
      peak: 48,
      is_hard: false,
      is_spike: false,
    },
    Echo {
      top: 400,
      onset: 500,
      face: 500,
      foot: 752,
      bottom: 800,
      peak: 220,
      is_hard: true,
      is_spike: false,
    },
  ]
}

test "the face of a hard echo is itself at the seabed level" {
  expect targets(100, [0, 0, 127, 128]).map(echo => (echo.face, echo.is_hard)) == [(300, true)]
  expect targets(100, [0, 0, 127, 127]).map(echo => (echo.face, echo.is_hard)) == [(200, false)]
}

test "interference in an echo's tail moves neither its face nor its peak" {
  expect targets(100, [0, 0, 180, 170, 150, 255, 110]).map(echo => (echo.face, echo.peak))
    == [(200, 180)]
}

test "a sample that just crosses a level hardly moves the foot" {
  [echo] = targets(100, [0, 0, 220, each(127, 128), 88, each(47, 48)]) else panic("not one echo")
  expect 448 <= echo.foot <= 450
}

test "the top meter counts as bubbles even when it's quiet" {
  expect profile(25, [0, 0, 0, 0, 0, 0]).bubbles_end == 100
  expect profile(25, [0]).bubbles_end == 25
}

test "bubbles go on over a small gap, and end at half a meter of clear water" {
  expect profile(25, [255, 255, 240, 200, 0, 90, 70, 0, 0, 90]).bubbles_end == 175
}

test "loud, ragged bubbles hold no target" {
  expect targets(25, [255, 255, 255, 220, 130, 240, 120, 210, 100, 180, 60, 0]) == []
}

test "a seabed stands out from bubbles that reach it" {
  expect targets(50, [255, 200, 150, 100, 80, 230, 150, 0]).map(echo => echo.face) == [250]
}

test "a seabed that begins in the top meter has no face below it" {
  expect targets(25, [255, 0, 0, 240, 240, 120, 0]) == []
  ragged: List<Strength> =
    List.filled(13, 0) + [40, 30, 20, 10, 210, 215, 212, 185, 185, 215, 100, 0]
  expect targets(5, ragged) == []
  expect targets(25, [255, 0, 0, 130, 240, 120, 0]).map(echo => echo.face) == [100]
}

test "a shallow seabed stands out from a surface echo that only fades, if it has a second bottom" {
  touching: List<Strength> = [255, 240, 200, 140, 220, 120, 0, 0]
  expect profile(25, touching + [160, 90]).bubbles_end == 100
  expect profile(25, touching + [each(0, 230), 0]).bubbles_end == 150
  expect profile(25, [255, 150, 200, 140, 220, 120, 0, 0, 160, 90]).bubbles_end == 150
}

test "a blip isn't a target" {
  quiet: List<Strength> = List.filled(20, 0)
  expect targets(10, quiet + [255, 0, 90, 90]).map(echo => echo.top) == [220]
}

test "the echoes cover just the samples that are above the noise" (ping: Ping, levels: Levels) {
  echoes = Profile(ping, levels).echoes
  for at, strength in ping.strengths {
    covering = echoes.count(echo => echo.top <= at * ping.spacing < echo.bottom)
    expect covering == if strength >= levels.echo { 1 } else { 0 }
  }
}
