// A coral head or a ledge takes over from the seabed below it, and an echo from off to the side
// doesn't take over from the seabed above it.
import server/scenarios
import ./boat {
  Echo, Trip, coarse, command, medium, mud, over, pings, resample, rock, slow, with_server,
}

with scenarios

test "a coral head gets its depth and its drop-offs, even if the sand still shows" {
  (depth, head): (Int, List<Echo>) = each(
    (10, [(1000, "220 200 110"), (2000, "145 90")]),
    (10, [(1000, "220 200 110"), (2000, "145 90"), (3000, "100 60"), (4000, "60")]),
    (10, [(1000, "220 220 220 220 110"), (2000, "145 145 145 90")]),
    (14, [(1400, "220 200 110"), (2800, "145 90")]),
    (14, [(1400, "240 200 110"), (2000, "130 60"), (2800, "120 90")]),
    (6, [(600, "240 200 110"), (1200, "120 90"), (2000, "130 60")]),
  )

  width = each(1, 4)
  around = pings(2, [(2000, "170 90"), (4000, "100 60")])
  with_server(() => {
    replies = coarse.play(around + pings(width, head) + around)
    expect replies.depths == "20.00 20.00{" {depth}.00".repeat(width)} 20.00 20.00"
    expect replies.news == [
      "DROPOFF up pings=2-3 from=20.00 to={depth}.00",
      "DROPOFF down pings={if width == 1 { "3-4" } else { "6-7" }} from={depth}.00 to=20.00",
    ]
  })
}

test "a coral head gets its depth if its second bottom is all that shows at the old depth" {
  around = over(rock, [3000; 2])
  with_server(() => {
    replies = coarse.play(around + pings(3, [(1500, rock), (3000, "150 90")]) + around)
    expect replies.depths == "unconfirmed 30.00 ambiguous 15.00 15.00 unconfirmed 30.00"
    expect replies.news
      == ["DROPOFF up pings=2-4 from=30.00 to=15.00", "DROPOFF down pings=4-7 from=15.00 to=30.00"]
  })
}

test "a step up to a third of the depth gets its depth and its drop-off" {
  (spacing, meters, is_open) = (each(50, 10), each(10, 5), each(false, true))
  depth = 100 * meters
  ringing =
    pings(20, [(depth, "250 190 100"), (2 * depth, "190 140 70"), (3 * depth, "140 100 50")])
  trip = resample(spacing) + over("150 110 60", [3 * depth; 4]) + ringing
  dropoff = "DROPOFF up pings=4-5 from={3 * meters}.00 to={meters}.00"
  with_server(() => {
    replies = slow.play(if is_open { command("OPEN 20") + trip } else { trip })
    expect replies.depths == "unconfirmed{" {3 * meters}.00".repeat(3)}{" {meters}.00".repeat(20)}"
    expect replies.news == if is_open { ["OPEN 20", dropoff, "OPEN off seabed"] } else { [dropoff] }
  })
}

// A ledge at 20 m, whose second bottom looks just like mud at 40 m.
fn ledge(count: Int, first: Int = 220, second: Int = 160) -> Trip {
  pings(count, [(2000, "{first} 120"), (4000, "{second} 90")])
}

test "a ledge's second bottom isn't the depth in the one ping where it's stronger" {
  with_server(() => {
    replies = medium.play(over(mud, [4000; 4]) + ledge(4) + ledge(1, 195, 200) + ledge(2))
    expect replies.depths == "unconfirmed 40.00 40.00 40.00{" ambiguous".repeat(7)}"
    expect replies.news == []
  })
}

test "a ledge at half the depth is ambiguous from its first ping, and only until it has gone" {
  sounder = each(medium, slow)
  with_server(() => {
    replies = sounder.play(over(mud, [4000; 4]) + ledge(4) + over(mud, [4000; 3]))
    expect replies.depths
      == "unconfirmed 40.00 40.00 40.00{" ambiguous".repeat(4)} 40.00 40.00 40.00"
    expect replies.news == []
  })
}

const sand: List<Echo> = [(500, "150 110 60"), (1000, "90 60")]
const rock_face: Echo = (1300, "230 160 90")

test "a strong echo below a seabed that shows its second bottom isn't the depth" {
  (spacing, count, second) = (each(50, 10), each(5, 60), each("", "150 100 60"))
  trip = pings(4, sand) + pings(count, sand + [rock_face, (2600, second)]) + pings(4, sand)
  with_server(() => {
    replies = slow.play(resample(spacing) + trip)
    expect replies.depths == "{"5.00 ".repeat(4)}{"ambiguous ".repeat(count)}5.00 5.00 5.00 5.00"
    expect replies.news == []
  })
}

test "a strong echo below the seabed becomes the depth once that seabed has gone" {
  spacing = each(50, 10)
  trip = pings(4, sand) + pings(3, sand + [rock_face]) + pings(5, [rock_face])
  with_server(() => {
    replies = slow.play(resample(spacing) + trip)
    expect replies.depths
      == "{"5.00 ".repeat(4)}{"ambiguous ".repeat(3)}unconfirmed{" 13.00".repeat(4)}"
    expect replies.news == ["DROPOFF down pings=4-9 from=5.00 to=13.00"]
  })
}
