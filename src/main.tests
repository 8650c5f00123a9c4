// Scenes on the connection itself: its lines, its options and its end. Those on what the pings show
// are in scenes/, by subject.
import tasks
import server/scenarios { checkpoint, send_sigterm, wait, write_bytes }
import ./scenes/boat { send, with_server }

with scenarios

fn receive(connection: Str) -> Text { send(connection, "") }

test "each ping gets one answer, in order, even if it can't be read" {
  with_server(() => {
    expect send("a", "PING 0 100 0 0\r\n\nPING 200 100 0 x\nPING 400 100 0 0\n").lines()
      == ["DEPTH 1 unknown no-echo", "DEPTH 2 unknown bad-strength", "DEPTH 3 unknown no-echo"]
  })
}

test "the levels can be set for a sounder with weak echoes" {
  settings = ["--listen", "127.0.0.1:8090", "--echo-level", "10", "--seabed-level", "40"]
  scenarios.run(main, settings: settings, () => {
    expect send("a", "PING 0 100 60 0 0 0 40 0 0 0 10\n") == "DEPTH 1 4.00\n"
  })
}

test "a ping that arrives in pieces is answered once" {
  with_server(() => {
    expect send("a", "PI") == ""
    expect send("a", "NG 0 100 0") == ""
    expect send("a", " 0\n") == "DEPTH 1 unknown no-echo\n"
  })
}

test "an overlong ping is answered, and so is the next" {
  with_server(() => {
    expect send("a", "PING 0 100{" 0".repeat(20_000)}\nPING 200 100 0\n")
      == "DEPTH 1 unknown too-long\nDEPTH 2 unknown no-echo\n"
  })
}

type Line = quiet | indented | garbled | blank | longest | overlong
type Lines = List<Line> where it.size <= 8

table text_of(line: Line) -> Text {
  :quiet    => "PING 0 100 0\n"
  :indented => " \tPING 0 100 0\r\n"
  :garbled  => "PING PING\n"
  :blank    => "\r\n"
  :longest  => "PING 0 100 0".pad_end(32 << 10) + "\r\n"
  :overlong => "PING 0 100 0".pad_end(32 << 10) + "PING 0 100 0\n"
}

table reason_for(line: Line) -> Str? {
  :quiet or :indented or :longest => "no-echo"
  :garbled                        => "bad-time"
  :blank                          => none
  :overlong                       => "too-long"
}

test "any mix of lines, split anywhere, gets one answer for each ping" (lines: Lines, split: u32) {
  text = lines.map(text_of).join("") + "END\n"
  at = Int(split) % text.size
  reasons = lines.filter_map(reason_for)
  expected =
    List.filled_by(reasons.size, number => "DEPTH {number + 1} unknown {reasons[number]}\n")
  with_server(() => {
    expect send("a", text[..at]) + send("a", text[at..]) == expected.join("") + "BYE end\n"
  })
}

test "END, or a line that isn't a command, closes the connection" {
  with_server(() => {
    for (line, goodbye) in [("END", "BYE end\n"), ("HELLO", "BYE bad-command\n")] {
      reply = write_bytes(line, "{line}\n", 1s)
      expect reply.bytes() == goodbye
      expect reply.is_closed()
    }
  })
}

test "a sounder that falls silent is told so" {
  last_words = each("PING 0 100 0\n", "PING 0 100 0\nPING 2")
  with_server(() => {
    _ = send("a", last_words)
    wait(61s)
    expect receive("a") == "BYE idle\n"
  })
}

test "a shutdown doesn't wait for an idle client" {
  with_server(() => {
    _ = send("a", "PING 0 100 0\n")
    since = checkpoint()
    send_sigterm()
    expect since.exit_codes() == [0]
    elapsed_ms = checkpoint().at - since.at
    expect elapsed_ms < 1000
    expect receive("a") == "BYE shutdown\n"
  })
}

test "an unfinished drop-off is reported however the stream ends" {
  ending = each("end", "idle", "shutdown")
  with_server(() => {
    expect send("a", "PING 0 100 255 0 0 220 0 0 90\n") == "DEPTH 1 3.00\n"
    expect send("a", "PING 200 100 255 0 0 0 0 0 0 220 0 0 0 0 0 0 90\n") == "DEPTH 2 7.00\n"
    if ending == "idle" { wait(61s) }
    if ending == "shutdown" { send_sigterm() }
    expect send("a", if ending == "end" { "END\n" } else { "" })
      == "DROPOFF down pings=1-2 from=3.00 to=7.00\nBYE {ending}\n"
  })
}

test "boats that send at once each get their own answers" {
  with_server(() => {
    answers = simulate(only: [], () => tasks.map_index(3, boat => {
      samples = "255 0 0{" 0".repeat(boat)} 220 150"
      send("boat-{boat}", "PING 0 100 {samples}\nPING 200 100 {samples}\n")
    }))

    for boat, text in answers {
      expect text == "DEPTH 1 unknown unconfirmed\nDEPTH 2 {3 + boat}.00\n"
    }
  })
}
