// Made-up trains of bounces, under bubbles and surf, none of which is the depth.
import random
import ../echoes { Levels }
import ../survey { News, Reading, Survey }
import ./drawn { Percent }
import ./train { Reef, Train }

test "no bounce is the depth while the seabed shows above it, in whatever order their strengths come" (
  train: Train,
  reach: Percent,
  seed: u16,
) {
  (spacing, bubbles) = (each(5, 10, 25), 3 * train.depth * reach / 100)
  var rng = random.new(seed), trip = Survey(Levels {})
  for number in 0..20 {
    answer = trip.hear(train.ping(edit rng, number, spacing, 125, bubbles, noise: 29))
    if answer.depth is :known(depth) { expect depth == train.depth / spacing * spacing }
    expect answer.news == News { dropoff: none, schools: [] }
  }
}

type Faint = Int where 48 <= it <= 79

test "a seabed under faint bubbles gets its depth, after any step down or speck" (
  train: Train,
  before: Reef,
  faint: Faint,
  reach: Percent,
  place: Percent,
) {
  (spacing, specked) = (each(5, 10, 25), each(0, 3))
  var rng = random.new(0), trip = Survey(Levels {})
  first = Train { ..train, depth: min(before, train.depth) }
  bubbles = first.depth * reach / 100

  // In a first ping, a lone echo under 2 m and a speck can be the bounces of a seabed that's
  // buried.
  if specked == 0 and train.count == 1 and first.depth < 200 { return }

  is_wake = first.is_like_wake(spacing) and train.is_like_wake(spacing)
  truth = if is_wake { Reading.lost(:bubbles) } else { :known(train.depth / spacing * spacing) }
  for number in 0..9 {
    var heard =
      (if number < 4 { first } else { train }).ping(edit rng, number, spacing, faint, bubbles)
    for at in 0..50 / spacing { heard.strengths[at] = 255 }
    if number == specked {
      edit sample = heard.strengths[(heard.strengths.size - 1) * place / 100]
      sample = max(sample, faint)
    }

    reading = trip.hear(heard).depth
    if number > 4 { expect reading == truth }
  }
}

test "no surf over a followed seabed makes the water deeper, and the depth is back once it clears" (
  train: Train,
  seed: u16,
) {
  spacing = each(5, 10, 25)
  var rng = random.new(seed), trip = Survey(Levels {})
  is_wake = train.is_like_wake(spacing)
  truth = if is_wake { Reading.lost(:bubbles) } else { :known(train.depth / spacing * spacing) }

  // The surf never hides the last bounce, by which the seabed is followed for over 5 s.
  deepest = max((train.count - 1) * (train.depth + train.draft), 100) + 50
  for number in 0..40 {
    is_calm = number < 3 or number >= 37
    reach = if is_calm { 50 } else { rng.between(50, deepest) }
    answer = trip.hear(train.ping(edit rng, number, spacing, 255, reach))
    expect answer.depth == truth or (answer.depth is :lost(_) and number < 39)
    expect answer.news == News { dropoff: none, schools: [] }
  }
}
