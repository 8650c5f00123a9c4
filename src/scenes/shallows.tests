// A shallow seabed gets its depth, and bubbles are taken for neither a seabed nor fish.
import server/scenarios
import ./boat {
  Echo, Sounder, blue_water, fine, ground, mud, over, pings, rock, with_server, written,
}

with scenarios

const reef_at_75 = "255 140 90 240 120 0 170 90 0 0 0 0 0 0"
const reef_at_100 = "255 140 0 0 240 120 0 0 170 90 0 0 0 0"
const reef_at_125 = "255 140 0 0 0 240 120 0 0 0 170 90 0 0"
const reef_at_150 = "255 240 200 140 0 0 220 120 0 0 0 0 160 90"

test "running up onto a reef flat doesn't deepen the water" {
  trip = written([reef_at_125; 2]) + written([reef_at_100; 2]) + written([reef_at_75; 6])
  with_server(() => {
    expect fine.play(trip).depths == "unconfirmed 1.25 1.00 1.00{" bubbles".repeat(6)}"
  })
}

test "water that's under a meter deep from the start has no depth" {
  with_server(() => {
    expect fine.play(written([reef_at_75; 4])).depths == "bubbles bubbles bubbles bubbles"
  })
}

test "a shallow seabed is found under a surface echo that only fades" {
  (before, first) =
    each((reef_at_150, "unconfirmed 1.50 1.50"), (reef_at_75, "bubbles bubbles unconfirmed"))
  with_server(() => {
    expect fine.play(written([before; 2]) + written([reef_at_150; 4])).depths
      == "{first} 1.50 1.50 1.50"
  })
}

const reef_flat: List<Echo> = [(200, "220 120"), (400, "160 90")]

test "a new depth of under 3 m takes two pings, even with a second bottom" {
  with_server(() => {
    replies = fine.play(pings(3, reef_flat))
    expect replies.depths == "unconfirmed 2.00 2.00"
    expect replies.news == []
  })
}

test "a drop-off up to a new depth of under 3 m ends at the second ping that shows it" {
  with_server(() => {
    replies = fine.play(over(ground, [2000; 3]) + pings(3, reef_flat))
    expect replies.depths == "unconfirmed 20.00 20.00 unconfirmed 2.00 2.00"
    expect replies.news == ["DROPOFF up pings=3-5 from=20.00 to=2.00"]
  })
}

test "soft ground keeps its depths when it's followed into the shallows" {
  with_server(() => {
    replies = fine.play(over(mud, [350, 350, 325, 300, 275, 250, 225, 200, 200, 200]))
    expect replies.depths == "unconfirmed 3.50 3.25 3.00 2.75 2.50 2.25 2.00 2.00 2.00"
    expect replies.news == []
  })
}

test "a trip that starts on soft, shallow ground has no depth until it's 3 m" {
  with_server(() => {
    replies = fine.play(over(mud, [275; 3]) + blue_water(1) + over(mud, [300; 3]))
    expect replies.depths == "bubbles bubbles bubbles no-echo unconfirmed 3.00 3.00"
    expect replies.news == []
  })
}

test "a ping that ends short of the second bottom needn't show it" {
  with_server(() => {
    replies = Sounder { ..fine, range: 350 }.play(over(mud, [200; 3]))
    expect replies.depths == "unconfirmed 2.00 2.00"
    expect replies.news == []
  })
}

test "a wake isn't a depth" {
  with_server(() => {
    replies = fine.play(blue_water(2) + over("160 160 160", [150; 4]) + blue_water(2))
    expect replies.depths == "no-echo no-echo{" bubbles".repeat(4)} no-echo no-echo"
    expect replies.news == []
  })
}

const chop = [
  "255 255 255 162 194 164 178 65 96 171 134 55 24 48 98 87",
  "255 249 225 182 163 195 133 123 138 34 42 46 74",
]

test "chop that has a second bottom in one ping isn't a depth" {
  trip = blue_water(2) + chop.flat_map(bubbles => over(bubbles, [0])) + blue_water(2)
  with_server(() => {
    replies = fine.play(trip)
    expect replies.depths.words().count() == 6 and not replies.depths.has('.')
    expect replies.news == []
  })
}

test "chop makes no drop-offs over a deep seabed" {
  calm = over(ground, [2000; 3])
  trip = calm + chop.flat_map(bubbles => pings(1, [(0, bubbles), (2000, ground)])) + calm
  with_server(() => {
    replies = fine.play(trip)
    depths = replies.depths.words().list()
    expect depths[1..3] + depths[6..] == List.filled(4, "20.00")
    expect depths[3..6].all(depth => depth == "20.00" or not depth.has('.'))
    expect replies.news == []
  })
}

test "the ragged underside of the bubbles isn't a school" {
  bubbles = each(
    "255 255 240 200 190 0 170 150 0 90 60 0 0 0 0 0 0 0",
    "255 200 180 160 140 130 120 110 100 90 80 70 60 55 45 45 52 50",
  )

  with_server(() => {
    replies = Sounder { ..fine, range: 1350 }.play(pings(5, [(0, bubbles), (1300, rock)]))
    expect replies.depths == "unconfirmed{" 13.00".repeat(4)}"
    expect replies.news == []
  })
}
