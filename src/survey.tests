// Trips that take in every subject at once. Those on one subject are in trips/.
import random
import ./schools { School }
import ./sea

// Interference is only added where samples are fine enough to tell it from a real echo. The tests
// of the tracker have the cases that can be told apart in coarse ones.
fn sail(seed: Int, spacing: Int) -> List<Answer> {
  var rng = random.new(seed), trip = Survey(Levels {})
  List.filled_by(sea.length, at => trip.hear(sea.ping(edit rng, at, spacing, spacing < 15)))
}

fn expect_true_depths(answers: [Answer], error: Int) {
  var missed = 0
  for at, answer in answers {
    expect answer.number == at + 1
    if answer.depth is :known(depth) {
      expect (depth - sea.depth_at(at)).abs() <= error
    } else if sea.depth_at(at) < sea.range and not sea.is_in_surf(at) {
      missed += 1
    }
  }

  expect missed <= sea.length * 3 / 100
}

fn expect_true_dropoffs(answers: [Answer], error: Int) {
  slopes = answers.filter_map(answer => answer.news.dropoff)
  expect slopes.map(slope => slope.is_down()) == [false, true, true, false]
  outer_wall = slopes[1]
  expect (outer_wall.from.depth - 280).abs() <= error
  expect (outer_wall.to.depth - 4000).abs() <= error
}

fn expect_true_schools(answers: [Answer], error: Int) {
  var passed = List<School>()
  for event in answers.flat_map(answer => answer.news.schools) {
    if event is :passed(_, school) { passed.push(school) }
  }

  expect passed.size == sea.shoals.size
  for at, shoal in sea.shoals {
    patch = passed[at].thickest
    true_height = sea.depth_at(patch.over.number - 1) - shoal.middle - shoal.thickness / 2
    expect shoal.first < patch.over.number <= shoal.last
    expect (patch.thickness() - shoal.thickness).abs() <= error
    expect patch.height_above_seabed() is some(height) and (height - true_height).abs() <= error
  }
}

test "a noisy trip over a reef gives its true depths, drop-offs and schools" {
  set_time_limit(120s)
  spacing = each(5, 10, 25, 50)
  answers = sail(each(0..10), spacing)
  error = spacing + 20
  expect_true_depths(answers, error)
  expect_true_dropoffs(answers, error)
  expect_true_schools(answers, error)
}

// A ping that's short and soon after the last, so that generated ones often bear on each other.
data Step { delay: u8, is_coarse: Bool, strengths: List<u8> } where strengths.size <= 40

test "any pings keep the rules" (steps: List<Step>) {
  var trip = Survey(Levels {}), time = Moment.epoch()
  for step in steps {
    spacing = if step.is_coarse { 100 } else { 25 }
    for _ in 0..4 {
      time += Duration.from_ms(step.delay)
      answer =
        trip.hear(Ping { time, spacing, strengths: step.strengths.map(strength => strength) })
      if answer.depth is :known(depth) {
        expect depth >= 100 and step.strengths[depth / spacing] >= 128
      }

      for event in answer.news.schools {
        if event is :below(_, school) {
          expect answer.depth is :known(depth)
            and 100 < school.latest.top < school.latest.bottom < depth
        }
      }
    }
  }
}

test "pings at any times, scales and levels are each answered" (pings: List<Ping>, levels: Levels) {
  var trip = Survey(levels)
  for at, ping in pings { expect trip.hear(ping).number == at + 1 }
}
