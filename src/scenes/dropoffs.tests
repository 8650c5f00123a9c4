// A steep edge is one drop-off, even if some of its pings have no depth.
import server/scenarios
import ./boat {
  Sounder, blue_water, garbled, ground, medium, no_echo, over, pings, reef, resample, rock, short,
  slow, surf, with_server,
}

with scenarios

test "a real drop to twice the depth is reported" {
  with_server(() => {
    replies = short.play(pings(2, reef) + over("220 120", [2000; 4]))
    expect replies.depths == "10.00 10.00 unconfirmed 20.00 20.00 20.00"
    expect replies.news == ["DROPOFF down pings=2-4 from=10.00 to=20.00"]
  })
}

test "a step keeps its drop-off when the echo lengthens downward near the lip" {
  lip = ["220 180 110", "220 180 150 110", "220 180 150 130 110"].flat_map(echo => over(echo, [
    1800,
  ]))
  with_server(() => {
    replies = medium.play(over(rock, [1800; 3]) + lip + over(rock, [2150; 4]))
    expect replies.depths == "unconfirmed{" 18.00".repeat(5)} unconfirmed 21.50 21.50 21.50"
    expect replies.news == ["DROPOFF down pings=6-8 from=18.00 to=21.50"]
  })
}

test "a step keeps its drop-off when pings are slow" {
  trip = resample(each(50, 10)) + over(ground, [1000; 4]) + over(ground, [3000; 4])
  slower = Sounder { ..slow, ms: each(3000, 5000) }
  with_server(() => {
    replies = slower.play(trip)
    expect replies.depths == "unconfirmed 10.00 10.00 10.00 unconfirmed 30.00 30.00 30.00"
    expect replies.news == ["DROPOFF down pings=4-6 from=10.00 to=30.00"]
  })
}

test "a step keeps its drop-off under surf, if its depths are at most 10 s apart" {
  (spacing, count) = (each(50, 10), each(4, 8, 9))
  trip = resample(spacing) + over(ground, [500; 4]) + surf(count) + over(ground, [3000; 5])
  with_server(() => {
    expect slow.play(trip).news
      == if count > 8 { [] } else { ["DROPOFF down pings=4-{6 + count} from=5.00 to=30.00"] }
  })
}

test "a step of 4 m under 9 s of surf isn't steep enough for a drop-off" {
  trip = resample(each(50, 10)) + over(ground, [1000; 4]) + surf(7) + over(ground, [1400; 5])
  with_server(() => { expect slow.play(trip).news == [] })
}

test "surf on a slope doesn't lose its drop-off, or cut it in two" {
  spacing = each(50, 10)
  (beyond, dropoff) = each(
    (
      over(ground, [1100, 1200]) + surf(2) + over(ground, [1450; 5]),
      "DROPOFF down pings=4-9 from=10.00 to=14.50",
    ),
    (
      over(ground, [1200, 1400, 1600])
        + surf(2)
        + over(ground, [2200, 2400, 2600])
        + over(ground, [2800; 4]),
      "DROPOFF down pings=4-13 from=10.00 to=28.00",
    ),
  )

  with_server(() => {
    expect slow.play(resample(spacing) + over(ground, [1000; 4]) + beyond).news == [dropoff]
  })
}

test "a step keeps its drop-off across pings that can't be read, if the others are 5 s apart" {
  dropoff = "DROPOFF down pings=4-10 from=10.00 to=24.00"
  with_server(() => {
    replies = slow.play(over(ground, [1000; 4]) + garbled(4) + over(ground, [2400; 4]))
    expect replies.depths
      == "unconfirmed 10.00 10.00 10.00{" bad-time".repeat(4)} unconfirmed 24.00 24.00 24.00"
    expect replies.news == [dropoff] and replies.line_after(dropoff) == "DEPTH 12 24.00"
  })
}

test "a step has no drop-off if the pings that can be read are 6 s apart" {
  with_server(() => {
    replies = slow.play(over(ground, [1000; 4]) + garbled(5) + over(ground, [2400; 4]))
    expect replies.depths
      == "unconfirmed 10.00 10.00 10.00{" bad-time".repeat(5)} unconfirmed 24.00 24.00 24.00"
    expect replies.news == []
  })
}

test "an edge whose depths stop is reported once they've stopped for over 10 s" {
  edge = over(ground, [1000; 4]) + over(ground, [1200, 1400, 1600])
  trip = resample(each(50, 10)) + edge + blue_water(14)
  with_server(() => {
    expect slow.play(trip).lines[7..]
      == no_echo(8, 17)
        + ["DROPOFF down pings=4-7 from=10.00 to=16.00"]
        + no_echo(18, 21)
        + ["BYE end"]
  })
}
