// A wall's long echo gets its depths, and a thick school's doesn't.
import server/scenarios
import ./boat { blue_water, coarse, ground, medium, over, pings, resample, rock, slow, with_server }

with scenarios

const wall = "220 220 220 220 110"
const sheer_wall = "200 200 200 200 200 150 85"

test "a wall is followed down, with no second bottom in range" {
  trip =
    over(rock, [2300; 3]) + over(wall, [2400, 2500, 2600, 2700, 2800, 2900]) + over(rock, [3000; 2])
  with_server(() => {
    replies = coarse.play(trip)
    expect replies.depths
      == "unconfirmed 23.00 23.00 ambiguous ambiguous 26.00 27.00 28.00 29.00 30.00 30.00"
    expect replies.news == ["DROPOFF down pings=3-10 from=23.00 to=30.00"]
  })
}

test "a wall is followed up, with no second bottom in range" {
  trip =
    over(rock, [3000; 3]) + over(wall, [2900, 2800, 2700, 2600, 2500, 2400]) + over(rock, [2300; 2])
  with_server(() => {
    replies = coarse.play(trip)
    expect replies.depths
      == "unconfirmed 30.00 30.00 ambiguous ambiguous 27.00 26.00 25.00 24.00 23.00 23.00"
    expect replies.news == ["DROPOFF up pings=3-10 from=30.00 to=23.00"]
  })
}

test "a wall is followed until it's out of range" {
  fading = over("220 210 200 190 150 110 70", [2500, 2700, 2900, 3100, 3300, 3500, 3700])
  with_server(() => {
    replies = coarse.play(over(rock, [2300; 3]) + fading + blue_water(2))
    expect replies.depths
      == "unconfirmed 23.00 23.00 ambiguous 27.00 29.00 31.00 33.00 35.00 37.00 no-echo no-echo"
    expect replies.news == ["DROPOFF down pings=3-10 from=23.00 to=37.00"]
  })
}

test "a wall is followed from when it comes into range" {
  rising = over(wall, [4000, 3800, 3600, 3400, 3200, 3000, 2800, 2600])
  with_server(() => {
    replies = coarse.play(blue_water(2) + rising + over(rock, [2400; 2]))
    expect replies.depths
      == "no-echo no-echo ambiguous 38.00 36.00 34.00 32.00 30.00 28.00 26.00 unconfirmed 24.00"
    expect replies.news == ["DROPOFF up pings=4-12 from=38.00 to=24.00"]
  })
}

test "a wall that's hardly stronger than a soft school is still followed" {
  weak = over("135 100 100 100 100 100", [1900, 2000, 2100, 2200, 2300, 2400])
  with_server(() => {
    replies = medium.play(over(rock, [1800; 3]) + weak + over(rock, [2500; 2]))
    expect replies.depths
      == "unconfirmed 18.00 18.00 19.00 20.00 21.00 22.00 23.00 24.00 25.00 25.00"
    expect replies.news == ["DROPOFF down pings=3-10 from=18.00 to=25.00"]
  })
}

test "a wall that moves 5 m a ping gets its depths and one drop-off" {
  spacing = each(50, 10)
  face = over(sheer_wall, [3500, 3000, 2500, 2000, 1500])
  rising = over(ground, [4000; 4]) + face + over(ground, [1000; 4])
  (trip, expected, dropoff) = each(
    (
      rising,
      "40.00 40.00 40.00 ambiguous 30.00 25.00 20.00 15.00 10.00 10.00 10.00 10.00",
      "DROPOFF up pings=4-10 from=40.00 to=10.00",
    ),
    (
      rising.reversed(),
      "10.00 10.00 10.00 ambiguous 20.00 25.00 30.00 35.00 40.00 40.00 40.00 40.00",
      "DROPOFF down pings=4-10 from=10.00 to=40.00",
    ),
  )

  with_server(() => {
    replies = slow.play(resample(spacing) + trip)
    expect replies.depths == "unconfirmed {expected}"
    expect replies.news == [dropoff]
  })
}

test "a wall that moves 11 m a ping has no depths, but still has its drop-off" {
  trip = over(ground, [500; 4]) + over(sheer_wall, [1600, 2700, 3800]) + over(ground, [4900; 4])
  dropoff = "DROPOFF down pings=4-9 from=5.00 to=49.00"
  with_server(() => {
    replies = slow.play(trip)
    expect replies.depths
      == "unconfirmed 5.00 5.00 5.00 ambiguous ambiguous ambiguous unconfirmed 49.00 49.00 49.00"
    expect replies.news == [dropoff] and replies.line_after(dropoff) == "DEPTH 11 49.00"
  })
}

test "a mound of fish on a level seabed isn't a wall" {
  mound = [2700, 2600, 2500, 2400, 2500, 2600, 2700].flat_map(top => {
    over("220 ".repeat((3000 - top) / 100) + rock, [top])
  })

  with_server(() => {
    replies = coarse.play(over(rock, [3000; 3]) + mound + over(rock, [3000; 2]))
    expect replies.depths == "unconfirmed 30.00 30.00{" ambiguous".repeat(7)} unconfirmed 30.00"
    expect replies.news == []
  })
}

test "a hard school over deep water isn't a wall" {
  with_server(() => {
    replies = coarse.play(blue_water(2) + over("150 ".repeat(6), [1500; 6]))
    expect replies.depths == "no-echo no-echo{" ambiguous".repeat(6)}"
    expect replies.news == []
  })
}

test "three schools in steps aren't a wall if they stay, or have empty pings between them" {
  tops: List<List<Int>> =
    each([[1500], [1500, 2200], [1500, 2200, 2900]], [[1500], [], [2200], [], [2900]])
  trip = tops.flat_map(depths => pings(1, depths.map(depth => (depth, "170 ".repeat(6)))))
  with_server(() => {
    replies = slow.play(trip)
    expect replies.depths.words().all(word => word is "ambiguous" | "no-echo")
    expect replies.news == []
  })
}
