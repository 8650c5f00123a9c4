// A school isn't the depth, whether it lies on the seabed, swims over it or has no seabed under it.
import server/scenarios
import ./boat {
  Echo, Trip, blue_water, coarse, ground, medium, mud, over, pings, reef, resample, rock, short,
  slow, with_server,
}

with scenarios

// A school that's 3 m thick, and lies on the reef.
fn school_on_reef(count: Int, strength: Int) -> Trip {
  pings(count, reef + [(700, "{strength} ".repeat(3))])
}

test "a school that lies on the seabed leaves the depth as it was" {
  trip = pings(2, reef) + school_on_reef(5, each(150, 180)) + pings(2, reef)
  with_server(() => {
    replies = short.play(trip)
    expect replies.depths == "10.00{" 10.00".repeat(8)}"
    expect replies.news == []
  })
}

test "the seabed is found under a school that's there from the start" {
  with_server(() => {
    replies = short.play(school_on_reef(4, 150))
    expect replies.depths == "10.00 10.00 10.00 10.00"
    expect replies.news == []
  })
}

test "a school that can't be told from the seabed under it gives no depth" {
  trip = pings(2, reef) + school_on_reef(3, each(200, 220, 255)) + pings(1, reef)
  with_server(() => {
    replies = short.play(trip)
    expect replies.depths == "10.00 10.00 ambiguous ambiguous ambiguous 10.00"
    expect replies.news == []
  })
}

test "a midwater school isn't the depth when the seabed under it flickers" {
  sand: List<Echo> = [(2000, "170 90"), (4000, "100 60")]
  under = sand + [(700, "170 170 170 170 170")]
  flicker = pings(1, [(700, "170 170 170 205 205"), (2000, "145 90"), (4000, "100 60")])
  with_server(() => {
    replies =
      coarse.play(pings(2, sand) + pings(3, under) + flicker + pings(2, under) + pings(2, sand))
    expect replies.depths == "20.00 20.00 20.00 20.00 20.00 ambiguous 20.00 20.00 20.00 20.00"
    expect replies.news.filter(line => not line.starts_with("SCHOOL 1 below"))
      == ["SCHOOL 1 passed pings=3-8 seconds=2.5 top=7.00 thickness=5.00 above-bottom=8.00"]
  })
}

test "a school isn't the depth when a stray sample falls where its second or third bottom would" {
  (top, stray) = each((1100, 2200), (1700, 3400), (1400, 4300))
  sand: List<Echo> = [(3000, "170 140")]
  passing = pings(1, sand + [(top, "250 250")])
    + pings(1, [(top, "250 250"), (3000, "135 130"), (stray, "75")])
  with_server(() => {
    replies = coarse.play(pings(2, sand) + passing + pings(1, sand))
    expect replies.depths == "unconfirmed 30.00 ambiguous ambiguous 30.00"
    expect replies.news == []
  })
}

test "one ping of deep surf doesn't let a school at half the depth make drop-offs" {
  spacing = each(50, 10)
  lagoon: List<Echo> = [(800, ground), (1600, "140 100 60")]
  breaker = pings(1, [(0, List.filled_by(20, at => "{255 - 5 * at}").join(" ")), lagoon[1]])
  trip = pings(4, lagoon) + breaker + pings(10, lagoon + [(400, "220 220")]) + pings(4, lagoon)
  with_server(() => {
    replies = slow.play(resample(spacing) + trip)
    expect replies.depths
      == "{"8.00 ".repeat(4)}bubbles{" ambiguous".repeat(10)}{" 8.00".repeat(4)}"
    expect replies.news == []
  })
}

// A school from 15 to 22 m, with a stray sample at each of these depths in turn.
fn soft_school(strays: [Int]) -> Trip {
  strays.flat_map(depth => pings(1, [(1500, "100 ".repeat(14)), (depth, "135")]))
}

test "a stray sample in a soft school isn't the depth, whether it stays or moves" {
  strays: List<Int> = each(
    [1700, 1700, 1700, 1700],
    [1600, 1600, 1700, 1800, 1900, 1900],
    [1500, 1500, 1500, 2100, 2100, 2100],
  )

  with_server(() => {
    replies = medium.play(blue_water(2) + soft_school(strays) + blue_water(2))
    expect replies.depths == "no-echo no-echo{" ambiguous".repeat(strays.size)} no-echo no-echo"
    expect replies.news == []
  })
}

test "a stray sample in a soft school isn't the depth where the seabed has just been" {
  with_server(() => {
    replies = medium.play(over(rock, [1600; 3]) + blue_water(1) + soft_school([1600, 1700, 1600]))
    expect replies.depths == "unconfirmed 16.00 16.00 no-echo ambiguous ambiguous ambiguous"
    expect replies.news == []
  })
}

test "a seabed with one hard sample gets its depth, bare or under soft fish" {
  fish = each("", "90 90 90 90")
  with_server(() => {
    replies = medium.play(blue_water(2) + pings(4, [(3800, fish), (4000, mud)]))
    expect replies.depths == "no-echo no-echo unconfirmed 40.00 40.00 40.00"
    expect replies.news == []
  })
}
