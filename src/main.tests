// These tests run the real main on a simulated network and clock.
import random
import tasks
import server/scenarios { checkpoint, send_sigterm, wait, write_bytes }
import ./scenes/boat { send, with_server }

fn receive(connection: Str) -> Text { send(connection, "") }

test "each ping gets one answer, in order, even if it can't be read" with scenarios {
  with_server(() => {
    expect send("a", "PING 0 100 0 0\r\n\nPING 200 100 0 x\nPING 400 100 0 0\n").lines()
      == ["DEPTH 1 unknown no-echo", "DEPTH 2 unknown bad-strength", "DEPTH 3 unknown no-echo"]
  })
}

test "the levels can be set for a sounder with weak echoes" with scenarios {
  settings = ["--listen", "127.0.0.1:8090", "--echo-level", "10", "--seabed-level", "40"]
  scenarios.run(main, settings: settings, () => {
    expect send("a", "PING 0 100 60 0 0 0 40 0 0 0 10\n") == "DEPTH 1 4.00\n"
  })
}

test "a ping that arrives in pieces is answered once" with scenarios {
  with_server(() => {
    expect send("a", "PI") == ""
    expect send("a", "NG 0 100 0") == ""
    expect send("a", " 0\n") == "DEPTH 1 unknown no-echo\n"
  })
}

test "an overlong ping is answered, and so is the next" with scenarios {
  with_server(() => {
    expect send("a", "PING 0 100{" 0".repeat(20_000)}\nPING 200 100 0\n")
      == "DEPTH 1 unknown too-long\nDEPTH 2 unknown no-echo\n"
  })
}

type Line = quiet | indented | garbled | blank | longest | overlong
type Lines = List<Line> where it.size <= 8

table text_of(line: Line) -> Text {
  :quiet    => "PING 0 100 0\n"
  :indented => " \tPING 0 100 0\r\n"
  :garbled  => "PING PING\n"
  :blank    => "\r\n"
  :longest  => "PING 0 100 0".pad_end(32 << 10) + "\r\n"
  :overlong => "PING 0 100 0".pad_end(32 << 10) + "PING 0 100 0\n"
}

table reason_for(line: Line) -> Str? {
  :quiet or :indented or :longest => "no-echo"
  :garbled                        => "bad-time"
  :blank                          => none
  :overlong                       => "too-long"
}

test "any mix of lines, split anywhere, gets one answer for each ping" (lines: Lines, split: u32)
    with scenarios {
  text = lines.map(text_of).join("") + "END\n"
  at = Int(split) % text.size
  reasons = lines.filter_map(reason_for)
  expected =
    List.filled_by(reasons.size, number => "DEPTH {number + 1} unknown {reasons[number]}\n")
  with_server(() => {
    expect send("a", text[..at]) + send("a", text[at..]) == expected.join("") + "BYE end\n"
  })
}

test "END, or a line that isn't a command, closes the connection" with scenarios {
  with_server(() => {
    for (line, goodbye) in [("END", "BYE end\n"), ("HELLO", "BYE bad-command\n")] {
      reply = write_bytes(line, "{line}\n", 1s)
      expect reply.bytes() == goodbye
      expect reply.is_closed()
    }
  })
}

test "a sounder that falls silent is told so" with scenarios {
  last_words = each("PING 0 100 0\n", "PING 0 100 0\nPING 2")
  with_server(() => {
    _ = send("a", last_words)
    wait(61s)
    expect receive("a") == "BYE idle\n"
  })
}

test "a shutdown doesn't wait for an idle client" with scenarios {
  with_server(() => {
    _ = send("a", "PING 0 100 0\n")
    since = checkpoint()
    send_sigterm()
    expect since.exit_codes() == [0]
    elapsed_ms = checkpoint().at - since.at
    expect elapsed_ms < 1000
    expect receive("a") == "BYE shutdown\n"
  })
}

test "an unfinished drop-off is reported however the stream ends" with scenarios {
  ending = each("end", "idle", "shutdown")
  with_server(() => {
    expect send("a", "PING 0 100 255 0 0 220 0 0 90\n") == "DEPTH 1 3.00\n"
    expect send("a", "PING 200 100 255 0 0 0 0 0 0 220 0 0 0 0 0 0 90\n") == "DEPTH 2 7.00\n"
    if ending == "idle" { wait(61s) }
    if ending == "shutdown" { send_sigterm() }
    expect send("a", if ending == "end" { "END\n" } else { "" })
      == "DROPOFF down pings=1-2 from=3.00 to=7.00\nBYE {ending}\n"
  })
}

test "boats that send at once each get their own answers" with scenarios {
  with_server(() => {
    answers = simulate(only: [], () => tasks.map_index(3, boat => {
      samples = "255 0 0{" 0".repeat(boat)} 220 150"
      send("boat-{boat}", "PING 0 100 {samples}\nPING 200 100 {samples}\n")
    }))

    for boat, text in answers {
      expect text == "DEPTH 1 unknown unconfirmed\nDEPTH 2 {3 + boat}.00\n"
    }
  })
}

// In samples of a meter.
const bare_at_10 = "255 0 0 0 0 0 0 0 0 0 220 120 0 0 0 0 0 0 0 0 160 80"

// Returns a ping of 44 m in samples of a meter. Each part is a depth and the strengths from there.
fn column(parts: [(Int, Str)], size: Size = 44) -> Text {
  var samples = List.filled_by(size, at => "{if at == 0 { 255 } else { 0 }}")
  for (depth, strengths) in parts {
    for at, strength in strengths.words().list().first_items(size - depth) {
      samples[depth + at] = strength
    }
  }

  samples.join(" ")
}

fn sand(above: [(Int, Str)] = []) -> Text { column([(20, "170 90"), (40, "100 60")] + above) }

// Returns a ping in samples of 25 cm. Each part is a depth in centimeters and the strengths from
// there.
fn close_up(parts: [(Int, Str)], size: Size = 100) -> Text {
  column([(0, "255 200")] + parts.map(((depth, strengths)) => (depth / 25, strengths)), size)
}

// Returns a ping of 60 m in samples of 50 cm, with parts as for `column`.
fn offshore(parts: [(Int, Str)]) -> Text {
  column([(0, "255 200")] + parts.map(((depth, strengths)) => (2 * depth, strengths)), size: 120)
}

const bait: (Int, Str) = (20, "90 90 90 90 90 90 90 90")

fn pings(count: Int, parts: [(Int, Str)]) -> List<Text> { List.filled(count, offshore(parts)) }
fn open(words: Str) -> List<Text> { ["OPEN {words}".trim()] }
fn seabed_at(depth: Int) -> (Int, Str) { (depth, "200 150 85") }

// Sends these pings `ms` apart, with any OPEN or DRAFT lines among them, and then END. At a finer
// spacing, each sample is repeated to fill its 50 cm.
fn go_offshore(lines: [Text], spacing: Int = 50, ms: Int = 1000) -> List<Text> {
  var text = "", time = 0
  for line in lines {
    if line.starts_with("OPEN") or line.starts_with("DRAFT") {
      text += "{line}\n"
    } else {
      samples = line.words().map(strength => " {strength}".repeat(50 / spacing))
      text += "PING {time} {spacing}{samples.join("")}\n"
      time += ms
    }
  }

  send("boat", text + "END\n").lines().map(line => "{line}")
}

fn no_echo(first: Int, last: Int) -> List<Text> {
  List.filled_by(last - first + 1, at => "DEPTH {first + at} unknown no-echo")
}

fn draft(words: Str) -> List<Text> { ["DRAFT {words}".trim()] }

test "the draft is added to a depth" with scenarios {
  with_server(() => {
    expect go_offshore(draft("35") + pings(2, [seabed_at(20)]) + pings(1, [])) == [
      "DRAFT 35",
      "DEPTH 1 unknown unconfirmed",
      "DEPTH 2 20.35",
      "DEPTH 3 unknown no-echo",
      "BYE end",
    ]
  })
}

test "and to a school's top, but not its thickness or its height" with scenarios {
  with_server(() => {
    expect go_offshore(draft("40") + pings(4, [bait, seabed_at(50)])) == [
      "DRAFT 40",
      "DEPTH 1 unknown unconfirmed",
      "DEPTH 2 50.40",
      "DEPTH 3 50.40",
      "SCHOOL 1 below pings=2-4 seconds=2.0 top=20.40 thickness=4.00 above-bottom=26.00",
      "DEPTH 4 50.40",
      "SCHOOL 1 passed pings=2-4 seconds=2.0 top=20.40 thickness=4.00 above-bottom=26.00",
      "BYE end",
    ]
  })
}

test "and to both ends of a drop-off" with scenarios {
  with_server(() => {
    expect go_offshore(draft("25") + pings(3, [seabed_at(10)]) + pings(5, [seabed_at(16)])) == [
      "DRAFT 25",
      "DEPTH 1 unknown unconfirmed",
      "DEPTH 2 10.25",
      "DEPTH 3 10.25",
      "DEPTH 4 unknown unconfirmed",
      "DEPTH 5 16.25",
      "DEPTH 6 16.25",
      "DROPOFF down pings=3-5 from=10.25 to=16.25",
      "DEPTH 7 16.25",
      "DEPTH 8 16.25",
      "BYE end",
    ]
  })
}

test "the 3 m of shallow water are still from the transducer" with scenarios {
  shoal = column([(0, "255 200 0 0 0 200 150 85")], size: 120)  // at 2.5 m
  with_server(() => {
    expect go_offshore(draft("50") + List.filled(3, shoal)) == [
      "DRAFT 50",
      "DEPTH 1 unknown bubbles",
      "DEPTH 2 unknown bubbles",
      "DEPTH 3 unknown bubbles",
      "BYE end",
    ]
  })
}

test "a DRAFT replaces the one before, unless it's refused" with scenarios {
  lines = ["50", "020", "51", "-1", "0.3", ""].flat_map(words => draft(words))
  with_server(() => {
    expect go_offshore(lines + pings(2, [seabed_at(20)]))
      == ["DRAFT 50", "DRAFT 20"]
        + List<Text>.filled(4, "DRAFT refused")
        + ["DEPTH 1 unknown unconfirmed", "DEPTH 2 20.20", "BYE end"]
  })
}

test "it's refused after a ping, and doesn't come between two pings running" with scenarios {
  sand = pings(1, [seabed_at(20)])
  late = each("30", "10", "x")
  with_server(() => {
    expect go_offshore(draft("10") + sand + draft(late) + sand)
      == ["DRAFT 10", "DEPTH 1 unknown unconfirmed", "DRAFT refused", "DEPTH 2 20.10", "BYE end"]
  })
}

test "it's refused even if that ping couldn't be read" with scenarios {
  (first, why) = each(("PING x", "bad-time"), ("PING".pad_end(33 << 10), "too-long"))
  with_server(() => {
    expect send("boat", "{first}\n") == "DEPTH 1 unknown {why}\n"
    expect go_offshore(draft("30") + pings(2, [seabed_at(20)]))
      == ["DRAFT refused", "DEPTH 2 unknown unconfirmed", "DEPTH 3 20.00", "BYE end"]
  })
}

test "boats that send at once each have their own draft, or none" with scenarios {
  starts = ["DRAFT 35\n", "", "DRAFT 5\n"]
  with_server(() => {
    answers = simulate(only: [], () => tasks.map_index(3, boat => {
      send("boat-{boat}", starts[boat]) + send("boat-{boat}", "PING 0 100 {bare_at_10}\n")
    }))

    expect answers == ["DRAFT 35\nDEPTH 1 10.35\n", "DEPTH 1 10.00\n", "DRAFT 5\nDEPTH 1 10.05\n"]
  })
}

test "an overlong DRAFT closes the connection" with scenarios {
  with_server(() => {
    reply = write_bytes("a", "DRAFT 30".pad_end(33 << 10) + "\n", 1s)
    expect reply.bytes() == "BYE bad-command\n" and reply.is_closed()
  })
}

// Returns a ping as `offshore` does, with one echo that begins this many centimeters down.
fn echo_at(depth: Int, strengths: Str) -> Text {
  column([(0, "255 200"), (depth / 50, strengths)], size: 120)
}

test "a school has to be above OPEN's depth from the surface, whichever line came first"
    with scenarios {
  (centimeters, is_open_first) = (each(49, 50), each(true, false))
  (said, hung) = (open("24"), draft("{centimeters}"))
  start = if is_open_first { said + hung } else { hung + said }
  fish = echo_at(1950, bait.1)  // They end 23.5 m below the transducer.
  size = "pings=1-3 seconds=2.0 top=19.99 thickness=4.00 above-bottom=unknown"
  end = if centimeters == 50 {
    no_echo(3, 3)
  } else {
    ["SCHOOL 1 below {size}"] + no_echo(3, 3) + ["SCHOOL 1 passed {size}"]
  }

  with_server(() => {
    expect go_offshore(start + List.filled(3, fish)) == start + no_echo(1, 2) + end + ["BYE end"]
  })
}

test "only a DEPTH line that's shallower than OPEN's overrules it" with scenarios {
  (centimeters, depth, is_overruled) = each((49, "29.99", true), (50, "30.00", false))
  start = open("30") + draft("{centimeters}")
  sand = echo_at(2950, "200 150 85")
  with_server(() => {
    lines = go_offshore(start + List.filled(2, sand) + pings(3, [bait]) + List.filled(12, sand))
    expect lines[3] == "DEPTH 2 {depth}"
    expect lines.any(line => line.starts_with("SCHOOL 1 below pings=3-5")) == not is_overruled
    expect lines.has("OPEN off seabed") == is_overruled
  })
}

// Takes the draft off each depth in a line, and leaves its other words as they are.
fn from_transducer(line: Str, centimeters: Int) -> Text {
  words = line.words().map(word => {
    label = word[..word.find('=').map(at => at + 1) else 0]
    is_depth = line.starts_with("DEPTH") or label is "from=" | "to=" | "top="
    if not (is_depth and word.has('.')) { return "{word}" }
    depth = (word[label.size..].replace(".", "").to_int() else panic("not a depth")) - centimeters
    "{label}{depth / 100}.{(depth % 100).zero_pad(2)}"
  })

  words.join(" ")
}

test "on any trip, DRAFT adds itself to each depth and changes nothing else" (seed: u32)
    with scenarios {
  var rng = random.new(seed), text = "", seabed = 1000, fish = 500
  for at in 0..30 {
    if rng.chance(0.25) {
      seabed = rng.between(100, if rng.chance(0.5) { 400 } else { 3000 })
    }

    if rng.chance(0.2) { fish = rng.between(100, 2000) }
    second = if rng.chance(0.7) { "150 90" } else { "" }
    parts = [(fish, "90 90 90"), (seabed, "200 150 85"), (2 * seabed + rng.between(0, 50), second)]
    text += "PING {500 * at} 25 {close_up(parts.filter(part => part.0 < 2500))}\n"
  }

  centimeters = rng.between(0, 50)
  with_server(() => {
    lines = send("with", "DRAFT {centimeters}\n{text}END\n").lines()
    expect lines.map(line => from_transducer(line, centimeters)).join("\n") + "\n"
      == "DRAFT {centimeters}\n" + send("without", "{text}END\n")
  })
}
