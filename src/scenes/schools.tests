// Schools over a seabed are reported, and followed from ping to ping.
import server/scenarios
import ./boat { Echo, garbled, ground, pings, reef, resample, short, slow, with_server }

with scenarios

test "a school with quiet water under it is reported" {
  with_server(() => {
    replies = short.play(pings(2, reef) + pings(4, reef + [(600, "150 150 150")]))
    expect replies.depths == "10.00 10.00 10.00 10.00 10.00 10.00"
    expect replies.news == [
      "SCHOOL 1 below pings=3-5 seconds=1.0 top=6.00 thickness=3.00 above-bottom=1.00",
      "SCHOOL 1 below pings=3-6 seconds=1.5 top=6.00 thickness=3.00 above-bottom=1.00",
      "SCHOOL 1 passed pings=3-6 seconds=1.5 top=6.00 thickness=3.00 above-bottom=1.00",
    ]
  })
}

const seabed: Echo = (3000, ground)
const fish: Echo = (1000, "90 90")

// The line for school 1, when it's those fish over that seabed and has shown since ping 2.
fn school(verb: Str, last: Int) -> Text {
  span = "pings=2-{last} seconds={last - 2}.0"
  "SCHOOL 1 {verb} {span} top=10.00 thickness=1.00 above-bottom=19.00"
}

const first_depths: List<Text> = ["DEPTH 1 unknown unconfirmed", "DEPTH 2 30.00", "DEPTH 3 30.00"]

test "a school is followed across a change of spacing" {
  water = [seabed, fish]
  trip = pings(3, water) + resample(10) + pings(2, water) + resample(50) + pings(1, water)
  with_server(() => {
    expect slow.play(trip).lines
      == first_depths + [
        school("below", 4),
        "DEPTH 4 30.00",
        school("below", 5),
        "DEPTH 5 30.00",
        school("below", 6),
        "DEPTH 6 30.00",
        school("passed", 6),
        "BYE end",
      ]
  })
}

test "two schools that meet go on as the first" {
  apart = pings(3, [seabed, fish, (1300, "90 90")])
  together = pings(1, [seabed, (1000, "90 ".repeat(8))])
  with_server(() => {
    expect slow.play(pings(1, [seabed]) + apart + together).lines
      == first_depths + [
        "SCHOOL 1 below pings=2-4 seconds=2.0 top=10.00 thickness=1.00 above-bottom=19.00",
        "SCHOOL 2 below pings=2-4 seconds=2.0 top=13.00 thickness=1.00 above-bottom=16.00",
        "DEPTH 4 30.00",
        "SCHOOL 2 joined 1",
        "SCHOOL 1 below pings=2-5 seconds=3.0 top=10.00 thickness=4.00 above-bottom=16.00",
        "DEPTH 5 30.00",
        "SCHOOL 1 passed pings=2-5 seconds=3.0 top=10.00 thickness=4.00 above-bottom=16.00",
        "BYE end",
      ]
  })
}

test "a school outlasts two pings that can't be read, but not three" {
  (count, ending): (Int, List<Text>) = each(
    (2, [school("below", 7), "DEPTH 7 30.00", school("passed", 7), "BYE end"]),
    (3, [school("passed", 4), "DEPTH 7 unknown bad-time", "DEPTH 8 30.00", "BYE end"]),
  )

  trip = pings(4, [seabed, fish]) + garbled(count) + pings(1, [seabed, fish])
  with_server(() => {
    expect slow.play(trip).lines
      == first_depths
        + [school("below", 4), "DEPTH 4 30.00"]
        + ["DEPTH 5 unknown bad-time", "DEPTH 6 unknown bad-time"]
        + ending
  })
}
