// With OPEN, schools are shown in pings that have no depth, until the seabed overrules it.
import server/scenarios { write_bytes }
import ./boat {
  Echo, bait, blue_water, command, fine, ground, no_echo, over, pings, send, slow, surf,
  with_server,
}

with scenarios

const tuna: Echo = (2000, "170 ".repeat(12))

// The line for school 1, when it's at 20 m.
fn school(verb: Str, first: Int, last: Int, thickness: Int = 4, height: Str = "unknown") -> Text {
  span = "pings={first}-{last} seconds={last - first}.0"
  "SCHOOL 1 {verb} {span} top=20.00 thickness={thickness}.00 above-bottom={height}"
}

test "a school is shown in open water" {
  trip = command("OPEN 100") + blue_water(1) + pings(4, [bait]) + blue_water(3)
  with_server(() => {
    expect slow.play(trip).lines == [
      "OPEN 100",
      "DEPTH 1 unknown no-echo",
      "DEPTH 2 unknown no-echo",
      "DEPTH 3 unknown no-echo",
      "SCHOOL 1 below pings=2-4 seconds=2.0 top=20.00 thickness=4.00 above-bottom=unknown",
      "DEPTH 4 unknown no-echo",
      "SCHOOL 1 below pings=2-5 seconds=3.0 top=20.00 thickness=4.00 above-bottom=unknown",
      "DEPTH 5 unknown no-echo",
      "DEPTH 6 unknown no-echo",
      "DEPTH 7 unknown no-echo",
      "SCHOOL 1 passed pings=2-5 seconds=3.0 top=20.00 thickness=4.00 above-bottom=unknown",
      "DEPTH 8 unknown no-echo",
      "BYE end",
    ]
  })
}

test "one boat's OPEN doesn't show schools to another" {
  with_server(() => {
    expect send("other", "OPEN 100\n") == "OPEN 100\n"
    expect slow.play(pings(4, [bait])).lines == no_echo(1, 4) + ["BYE end"]
  })
}

test "a school in open water is shown even if it's as hard as rock, or under bubbles" {
  trip = command("OPEN 100")
    + pings(1, [bait])
    + pings(2, [tuna])
    + pings(1, [(100, "100 100 100 100"), bait])
  with_server(() => {
    expect slow.play(trip).lines == [
      "OPEN 100",
      "DEPTH 1 unknown no-echo",
      "DEPTH 2 unknown ambiguous",
      school("below", 1, 3, thickness: 6),
      "DEPTH 3 unknown ambiguous",
      school("below", 1, 4),
      "DEPTH 4 unknown bubbles",
      school("passed", 1, 4, thickness: 6),
      "BYE end",
    ]
  })
}

test "an echo that reaches the fisher's depth, or the ping's end, isn't fish" {
  trip = command("OPEN 24")
    + pings(3, [bait])
    + command("OPEN 25")
    + pings(3, [bait, (4000, "90 90 90 90")])
    + command("OPEN 100")
    + pings(3, [bait, (5600, bait.1)])
  with_server(() => {
    expect slow.play(trip).lines
      == ["OPEN 24"]
        + no_echo(1, 3)
        + ["OPEN 25"]
        + no_echo(4, 5)
        + [school("below", 4, 6)]
        + no_echo(6, 6)
        + ["OPEN 100"]
        + [7, 8, 9].flat_map(number => [school("below", 4, number)] + no_echo(number, number))
        + [school("passed", 4, 9), "BYE end"]
  })
}

test "a ping that's noise isn't searched for fish" {
  noise = over("200 0 ".repeat(17), [300; 3])
  trip = command("OPEN 30") + over(ground, [4000; 3]) + noise + over(ground, [4000])
  with_server(() => {
    replies = slow.play(trip)
    expect replies.depths == "unconfirmed 40.00 40.00 noise noise noise 40.00"
    expect replies.news == ["OPEN 30"]
  })
}

test "a school keeps its id, and only has a height in the pings that have a depth" {
  over_ground: List<Echo> = [bait, (5000, ground)]
  trip = command("OPEN 30") + pings(4, over_ground) + pings(1, [bait]) + pings(1, over_ground)
  with_server(() => {
    expect slow.play(trip).lines == [
      "OPEN 30",
      "DEPTH 1 unknown unconfirmed",
      "DEPTH 2 50.00",
      "DEPTH 3 50.00",
      school("below", 2, 4, height: "26.00"),
      "DEPTH 4 50.00",
      school("below", 2, 5),
      "DEPTH 5 unknown no-echo",
      school("below", 2, 6, height: "26.00"),
      "DEPTH 6 50.00",
      school("passed", 2, 6, height: "26.00"),
      "BYE end",
    ]
  })
}

test "nothing is searched for 5 s after a shallower depth, even one from before OPEN" {
  with_server(() => {
    expect slow.play(pings(2, [(5000, ground)]) + command("OPEN 100") + pings(8, [bait])).lines
      == ["DEPTH 1 unknown unconfirmed", "DEPTH 2 50.00", "OPEN 100"]
        + no_echo(3, 9)
        + [school("below", 8, 10)]
        + no_echo(10, 10)
        + [school("passed", 8, 10), "BYE end"]
  })
}

test "a school that may have been the seabed is withdrawn, even once OPEN is off" {
  trip = command("OPEN 100") + pings(3, [bait]) + command("OPEN off") + pings(2, [(2400, ground)])
  with_server(() => {
    lines = slow.play(trip).lines
    expect lines[3..] == [
      school("below", 1, 3),
      "DEPTH 3 unknown no-echo",
      "OPEN off",
      "DEPTH 4 unknown unconfirmed",
      "SCHOOL 1 withdrawn",
      "DEPTH 5 24.00",
      "BYE end",
    ]
  })
}

test "a faint seabed is withdrawn once it gets a depth, and 10 s of those turn OPEN off" {
  trip = command("OPEN 100")
    + pings(3, [bait, (3000, "100 100")])
    + pings(12, [bait, (3000, ground)])
    + pings(9, [bait])
  over_ground = List.filled_by(11, at => {
    last_words: List<Text> = if at == 10 { ["OPEN off seabed"] } else { [] }
    [school("below", 1, at + 5, height: "6.00")] + last_words + ["DEPTH {at + 5} 30.00"]
  })

  start: List<Text> = [
    "OPEN 100",
    "DEPTH 1 unknown no-echo",
    "DEPTH 2 unknown no-echo",
    school("below", 1, 3),
    "SCHOOL 2 below pings=1-3 seconds=2.0 top=30.00 thickness=1.00 above-bottom=unknown",
    "DEPTH 3 unknown no-echo",
    "DEPTH 4 unknown unconfirmed",
    "SCHOOL 2 withdrawn",
  ]

  end = no_echo(16, 17) + [school("passed", 1, 15, height: "6.00")] + no_echo(18, 24) + ["BYE end"]
  with_server(() => {
    expect slow.play(trip).lines == start + over_ground.join([]) + end
  })
}

test "a boat that comes home through surf gets its drop-off, and the reef turns OPEN off" {
  water = over(ground, [3000; 4]) + surf(4) + over(ground, [500; 13])
  dropoff = "DROPOFF up pings=4-10 from=30.30 to=5.30"
  with_server(() => {
    replies = slow.play(command("DRAFT 30") + command("OPEN 20") + water)
    expect replies.depths
      == "unconfirmed 30.30 30.30 30.30{" bubbles".repeat(4)} unconfirmed{" 5.30".repeat(12)}"
    expect replies.news == ["DRAFT 30", "OPEN 20", dropoff, "OPEN off seabed"]
    expect replies.line_after(dropoff) == "DEPTH 12 5.30"
    expect replies.line_after("OPEN off seabed") == "DEPTH 20 5.30"
  })
}

test "an OPEN that's refused changes nothing, and OPEN off ends the search" {
  trip = ["100", "9", "4001", "50.5", ""].flat_map(words => command("OPEN {words}"))
    + pings(3, [bait])
    + command("OPEN off")
    + pings(3, [bait])
  with_server(() => {
    expect slow.play(trip).lines
      == ["OPEN 100"]
        + List<Text>.filled(4, "OPEN refused")
        + no_echo(1, 2)
        + [school("below", 1, 3)]
        + no_echo(3, 3)
        + ["OPEN off"]
        + no_echo(4, 5)
        + [school("passed", 1, 3)]
        + no_echo(6, 6)
        + ["BYE end"]
  })
}

test "an OPEN line doesn't come between two pings running" {
  (words, reply) = each(("100", "100"), ("off", "off"), ("x", "refused"))
  reef_flat = fine.samples([(200, "220 120"), (400, "160 90")])
  with_server(() => {
    expect send("a", "PING 0 25 {reef_flat}\nOPEN {words}\nPING 500 25 {reef_flat}\n").lines()
      == ["DEPTH 1 unknown unconfirmed", "OPEN {reply}", "DEPTH 2 2.00"]
  })
}

test "an overlong OPEN closes the connection" {
  with_server(() => {
    reply = write_bytes("a", "OPEN 100".pad_end(33 << 10) + "\n", 1s)
    expect reply.bytes() == "BYE bad-command\n" and reply.is_closed()
  })
}
