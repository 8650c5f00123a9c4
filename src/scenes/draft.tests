// DRAFT is added to each depth, and can't change once a ping has come.
import random
import tasks
import server/scenarios { write_bytes }
import ./boat {
  Echo, bait, blue_water, command, fine, ground, no_echo, pings, reef, send, short, slow,
  with_server,
}

with scenarios

test "the draft is added to a depth" {
  with_server(() => {
    expect slow.play(command("DRAFT 35") + pings(2, [(2000, ground)]) + blue_water(1)).lines == [
      "DRAFT 35",
      "DEPTH 1 unknown unconfirmed",
      "DEPTH 2 20.35",
      "DEPTH 3 unknown no-echo",
      "BYE end",
    ]
  })
}

test "the draft is added to a school's top, but not its thickness or its height" {
  with_server(() => {
    expect slow.play(command("DRAFT 40") + pings(4, [bait, (5000, ground)])).lines == [
      "DRAFT 40",
      "DEPTH 1 unknown unconfirmed",
      "DEPTH 2 50.40",
      "DEPTH 3 50.40",
      "SCHOOL 1 below pings=2-4 seconds=2.0 top=20.40 thickness=4.00 above-bottom=26.00",
      "DEPTH 4 50.40",
      "SCHOOL 1 passed pings=2-4 seconds=2.0 top=20.40 thickness=4.00 above-bottom=26.00",
      "BYE end",
    ]
  })
}

test "the draft is added to both ends of a drop-off" {
  trip = command("DRAFT 25") + pings(3, [(1000, ground)]) + pings(5, [(1600, ground)])
  with_server(() => {
    expect slow.play(trip).lines == [
      "DRAFT 25",
      "DEPTH 1 unknown unconfirmed",
      "DEPTH 2 10.25",
      "DEPTH 3 10.25",
      "DEPTH 4 unknown unconfirmed",
      "DEPTH 5 16.25",
      "DEPTH 6 16.25",
      "DROPOFF down pings=3-5 from=10.25 to=16.25",
      "DEPTH 7 16.25",
      "DEPTH 8 16.25",
      "BYE end",
    ]
  })
}

test "the 3 m of shallow water are still from the transducer" {
  with_server(() => {
    expect slow.play(command("DRAFT 50") + pings(3, [(250, ground)])).lines == [
      "DRAFT 50",
      "DEPTH 1 unknown bubbles",
      "DEPTH 2 unknown bubbles",
      "DEPTH 3 unknown bubbles",
      "BYE end",
    ]
  })
}

test "a school has to be above OPEN's depth from the surface, whichever line came first" {
  (centimeters, is_open_first) = (each(49, 50), each(true, false))
  (said, hung) = ("OPEN 24", "DRAFT {centimeters}")
  start: List<Text> = if is_open_first { [said, hung] } else { [hung, said] }
  fish = pings(3, [(1950, bait.1)])  // They end 23.5 m below the transducer.
  size = "pings=1-3 seconds=2.0 top=19.99 thickness=4.00 above-bottom=unknown"
  end = if centimeters == 50 {
    no_echo(3, 3)
  } else {
    ["SCHOOL 1 below {size}"] + no_echo(3, 3) + ["SCHOOL 1 passed {size}"]
  }

  with_server(() => {
    expect slow.play(start.flat_map(line => command(line)) + fish).lines
      == start + no_echo(1, 2) + end + ["BYE end"]
  })
}

test "only a DEPTH line that's shallower than OPEN's overrules it" {
  (centimeters, depth, is_overruled) = each((49, "29.99", true), (50, "30.00", false))
  start = command("OPEN 30") + command("DRAFT {centimeters}")
  sand: Echo = (2950, ground)
  with_server(() => {
    lines = slow.play(start + pings(2, [sand]) + pings(3, [bait]) + pings(12, [sand])).lines
    expect lines[3] == "DEPTH 2 {depth}"
    expect lines.any(line => line.starts_with("SCHOOL 1 below pings=3-5")) == not is_overruled
    expect lines.has("OPEN off seabed") == is_overruled
  })
}

test "a DRAFT replaces the one before, unless it's refused" {
  trip = ["50", "020", "51", "-1", "0.3", ""].flat_map(words => command("DRAFT {words}"))
  with_server(() => {
    expect slow.play(trip + pings(2, [(2000, ground)])).lines
      == ["DRAFT 50", "DRAFT 20"]
        + List<Text>.filled(4, "DRAFT refused")
        + ["DEPTH 1 unknown unconfirmed", "DEPTH 2 20.20", "BYE end"]
  })
}

test "a DRAFT is refused after a ping, and doesn't come between two pings running" {
  sand = pings(1, [(2000, ground)])
  late = each("30", "10", "x")
  with_server(() => {
    expect slow.play(command("DRAFT 10") + sand + command("DRAFT {late}") + sand).lines
      == ["DRAFT 10", "DEPTH 1 unknown unconfirmed", "DRAFT refused", "DEPTH 2 20.10", "BYE end"]
  })
}

test "a DRAFT is refused even after a ping that couldn't be read" {
  (first, why) = each(("PING x", "bad-time"), ("PING".pad_end(33 << 10), "too-long"))
  with_server(() => {
    expect send("boat", "{first}\n") == "DEPTH 1 unknown {why}\n"
    expect slow.play(command("DRAFT 30") + pings(2, [(2000, ground)])).lines
      == ["DRAFT refused", "DEPTH 2 unknown unconfirmed", "DEPTH 3 20.00", "BYE end"]
  })
}

test "boats that send at once each have their own draft, or none" {
  starts = ["DRAFT 35\n", "", "DRAFT 5\n"]
  with_server(() => {
    answers = simulate(only: [], () => tasks.map_index(3, boat => {
      send("boat-{boat}", starts[boat]) + send("boat-{boat}", "PING 0 100 {short.samples(reef)}\n")
    }))

    expect answers == ["DRAFT 35\nDEPTH 1 10.35\n", "DEPTH 1 10.00\n", "DRAFT 5\nDEPTH 1 10.05\n"]
  })
}

test "an overlong DRAFT closes the connection" {
  with_server(() => {
    reply = write_bytes("a", "DRAFT 30".pad_end(33 << 10) + "\n", 1s)
    expect reply.bytes() == "BYE bad-command\n" and reply.is_closed()
  })
}

// Takes the draft off each depth in a line, and leaves its other words as they are.
fn from_transducer(line: Str, centimeters: Int) -> Text {
  words = line.words().map(word => {
    label = word[..word.find('=').map(at => at + 1) else 0]
    is_depth = line.starts_with("DEPTH") or label is "from=" | "to=" | "top="
    if not (is_depth and word.has('.')) { return "{word}" }
    depth = (word[label.size..].replace(".", "").to_int() else panic("not a depth")) - centimeters
    "{label}{depth / 100}.{(depth % 100).zero_pad(2)}"
  })

  words.join(" ")
}

test "on any trip, DRAFT adds itself to each depth and changes nothing else" (seed: u32) {
  var rng = random.new(seed), text = "", seabed = 1000, fish = 500
  for at in 0..30 {
    if rng.chance(0.25) {
      seabed = rng.between(100, if rng.chance(0.5) { 400 } else { 3000 })
    }

    if rng.chance(0.2) { fish = rng.between(100, 2000) }
    second = if rng.chance(0.7) { "150 90" } else { "" }
    echoes: List<Echo> = [
      (fish, "90 90 90"),
      (seabed, ground),
      (2 * seabed + rng.between(0, 50), second),
    ]

    text += "PING {500 * at} 25 {fine.samples(echoes.filter(echo => echo.0 < fine.range))}\n"
  }

  centimeters = rng.between(0, 50)
  with_server(() => {
    lines = send("with", "DRAFT {centimeters}\n{text}END\n").lines()
    expect lines.map(line => from_transducer(line, centimeters)).join("\n") + "\n"
      == "DRAFT {centimeters}\n" + send("without", "{text}END\n")
  })
}
