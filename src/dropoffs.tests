const lost = -1

// Returns the depths at the ends of each drop-off, for pings that are `ms` apart.
fn found(depths: [Int], ms: Int = 200) -> List<(Int, Int)> {
  var finder = Finder(), ended = List<Slope?>()
  for number, depth in depths {
    time = Moment.from_ms(number * ms)
    ended.push(
      if depth == lost {
        finder.advance_to(time)
      } else {
        finder.add(Sounding { number, time, depth })
      }
    )
  }

  ended.push(finder.finish())
  ended.filter_map(slope => slope).map(slope => (Int(slope.from.depth), Int(slope.to.depth)))
}

test "a wall is one drop-off, despite a ledge, a wobble or a lost ping" {
  expect found([500, 500, 700, 700, 1200, 1180, lost, 3000, 3000]) == [(500, 3000)]
}

test "a channel has a side down and a side up" {
  expect found([500, 1000, 2000, 1200, 600]) == [(500, 2000), (2000, 600)]
}

test "a cliff is found across a short loss, whatever came before it" {
  expect found([560, 500, 500, lost, lost, lost, lost, 3000], ms: 1000) == [(500, 3000)]
}

test "a terrace divides two drop-offs" {
  expect found([500, 1000, 1000, 1000, 2000], ms: 1000) == [(500, 1000), (1000, 2000)]
}

test "a loss neither makes a stall nor hides one" {
  expect found([500, 1000, 1000, lost, lost, lost, 1200, 2000], ms: 1000) == [(500, 2000)]
  expect found([500, 1000, 1000, 1000, lost, 2000], ms: 1000) == [(500, 1000), (1000, 2000)]
  expect found([500, 1000, lost, lost, lost, 1199, 2000], ms: 1000) == [(500, 1000), (1199, 2000)]
}

test "a loss doesn't hide a turn, or lose the start of one" {
  expect found([500, 1000, lost, lost, lost, 600], ms: 1000) == [(500, 1000), (1000, 600)]
  expect found([1050, 1000, 1090, lost, lost, 1300], ms: 1000) == [(1000, 1300)]
}

test "a drop-off is at least three meters high" {
  expect found([500, 799]) == []
  expect found([500, 800]) == [(500, 800)]
}

test "a drop-off's three meters don't include a thin layer of fish at its shallow end" {
  (is_down, doubt) = (each(false, true), each(50, 51))
  shallow = Sounding { number: 1, time: Moment.epoch(), depth: 500, doubt }
  deep = Sounding { ..shallow, depth: 850, doubt: 100 }
  var finder = Finder()
  for sounding in if is_down { [shallow, deep] } else { [deep, shallow] } {
    _ = finder.add(sounding)
  }

  expect (finder.finish() is none) == (doubt > 50)
}

test "a gentle slope isn't a drop-off, even in coarse samples" {
  expect found(List.filled_by(100, at => 500 + 9 * at)) == []
  expect found(List.filled_by(100, at => 500 + at / 12 * 100)) == []
  expect found(List.filled_by(100, at => 500 + 10 * at)) == [(500, 1490)]
}

test "a steep slope is a drop-off, even in coarse samples" {
  expect found(List.filled_by(40, at => 500 + at / 8 * 100)) == [(500, 900)]
}

test "nothing is made up across a long loss, a pause or a change of the clock" {
  expect found([500, lost, lost, lost, lost, 3000], ms: 2001) == []
  expect found([500, 3000], ms: each(5001, -1)) == []
}

test "a wall that goes out of range is reported as far as it was measured" {
  var finder = Finder()
  top = Sounding { number: 1, time: Moment.from_ms(0), depth: 500 }
  foot = Sounding { number: 2, time: Moment.from_ms(200), depth: 1500 }
  expect finder.add(top) is none and finder.add(foot) is none
  for ms in [5200, 10_200] { expect finder.advance_to(Moment.from_ms(ms)) is none }
  expect finder.advance_to(Moment.from_ms(10_201)) == Slope { from: top, to: foot }
  expect finder.finish() is none
}

test "a wobble just before a drop-off doesn't hide it" {
  slope = List.filled_by(25, at => 1000 + 15 * at)
  expect found([1010, 1000, 1000, 1000, 1000] + slope) == [(1000, 1360)]
  expect found([1000, 1020, 950, 1260]) == [(950, 1260)]
  expect found([1020, 1000, 991, 982, 973, 1280]) == [(973, 1280)]
}

type Bump = Int where 0 <= it < 100
type Bumps = List<Bump> where it.size <= 15
type Pace = Int where 10 <= it <= 150
type Rest = Int where 1 <= it <= 12

test "any steep 3 m is one drop-off, at its full height, whatever bumps lead up to it" (
  bumps: Bumps,
  lip: Bump,
  rest: Rest,
  pace: Pace,
) {
  (way, steps) = (each(1, -1), 300.ceil_div(pace))
  slope = List.filled_by(steps, at => 1000 + lip + way * pace * (at + 1))
  all = found(bumps.map(bump => 1000 + bump) + List.filled(rest, 1000 + lip) + slope)
  expect all is [(from, to)] and to == slope.last() and way * (to - from) >= pace * steps
}

test "a drop-off keeps its full height if a ping is lost just as the last bump stalls" {
  slope = List.filled_by(22, at => if at == 7 { lost } else { 1000 + 15 * at })
  expect found([1010, 1000, 1000, 1000] + slope) == [(1000, 1315)]
}

type Gap = Int where 1 <= it <= 10_000
type Extra = Int where 0 <= it <= 500
type Losses = Int where 0 <= it <= 12

// From one depth to the next: the time, how much more than half a meter a second the depth changes
// by, and the least number of pings that give none.
data Stretch { ms: Gap, extra: Extra, losses: Losses }
type Stretches = List<Stretch> where 1 <= it.size <= 8

test "a steep edge is one drop-off from end to end, whichever of its pings have no depth" (
  stretches: Stretches,
  after: Losses,
) {
  way = each(1, -1)
  lip = Sounding { number: 0, time: Moment.epoch(), depth: 10_000 }
  var finder = Finder(), last = lip
  expect finder.add(lip) is none
  for stretch in stretches {
    count = max(stretch.losses + 1, stretch.ms.ceil_div(5000))
    for at in 1..count {
      expect finder.advance_to(last.time + Duration.from_ms(stretch.ms * at / count)) is none
    }

    last = Sounding {
      number: last.number + count,
      time: last.time + Duration.from_ms(stretch.ms),
      depth: last.depth + way * (stretch.ms.ceil_div(20) + stretch.extra),
    }

    expect finder.add(last) is none
  }

  // It's reported by the first ping that's over 10 s later, and only once.
  for at in 1..=after + 2 {
    expect finder.advance_to(last.time + Duration.from_ms(10_000 * at / (after + 2))) is none
  }

  edge = Slope { from: lip, to: last }
  expect finder.advance_to(last.time + 10_001ms)
    == if edge.height() >= 300 { some(edge) } else { none }
  expect finder.finish() is none
}

test "a pause or a clock that goes back ends an edge, even among pings without a depth" {
  times: List<Int> = each([6001], [2000, 7001], [999], [3000, 2999], [0, 2000])
  top = Sounding { number: 1, time: Moment.from_ms(0), depth: 500 }
  foot = Sounding { number: 2, time: Moment.from_ms(1000), depth: 1500 }
  var finder = Finder(), ended = List<Slope?>()
  for sounding in [top, foot] { ended.push(finder.add(sounding)) }
  for ms in times { ended.push(finder.advance_to(Moment.from_ms(ms))) }

  next = Sounding { number: 9, time: Moment.from_ms(times[times.size - 1] + 1000), depth: 3000 }
  ended += [finder.add(next), finder.finish()]
  expect ended.filter_map(slope => slope) == [Slope { from: top, to: foot }]
}
