// Checks the built server for what a simulation can't show: its exit code, half-closed sockets, the
// largest pings and many boats at once. The program's path is in PROGRAM, and a free port is in
// PORT.
import exec
import net
import settings
import tasks

// Sends the text and closes that direction, and returns the lines that come back.
fn exchange(port: net.Port, text: Str) -> List<Text> {
  socket = net.connect("127.0.0.1", port)
  socket.add(text.bytes)
  Net.shutdown(socket)
  var received = List<u8>()
  while socket.next() is some(bytes) { received.extend(bytes) }
  received.utf8_lossy().lines().map(line => "{line}")
}

fn check(what: Str, actual: [Text], expected: [Text]) {
  if actual != expected { panic("{what}: got {actual}") }
}

fn check_endings(port: net.Port) {
  cliff = "PING 0 100 255 0 0 220 0 0 90\nPING 200 100 255 0 0 0 0 0 0 220 0 0 0 0 0 0 90\n"
  check("a ping that's cut off", exchange(port, cliff + "PING 400 100 255 0 0 22"), [
    "DEPTH 1 3.00",
    "DEPTH 2 7.00",
    "DEPTH 3 unknown cut-off",
    "DROPOFF down pings=1-2 from=3.00 to=7.00",
  ])

  check("an OPEN that's cut off", exchange(port, "OPEN 100\nOPEN 10"), [
    "OPEN 100", "BYE bad-command",
  ])

  check("a DRAFT that's cut off", exchange(port, "DRAFT 30\nDRAFT 3"), [
    "DRAFT 30", "BYE bad-command",
  ])

  check("a drop-off that's left unfinished", exchange(port, "DRAFT 30\n{cliff}"), [
    "DRAFT 30",
    "DEPTH 1 3.30",
    "DEPTH 2 7.30",
    "DROPOFF down pings=1-2 from=3.30 to=7.30",
  ])

  endless = "PING 0 100" + " 0".repeat(10_000_000)
  check("a ping with no end", exchange(port, endless), ["DEPTH 1 unknown too-long"])
}

fn full_pings(count: Int, spacing: Int, strength: fn(Int) -> Int) -> Text {
  samples = List.filled_by(4096, at => "{strength(at)}").join(" ")
  List.filled_by(count, at => "PING {200 * at} {spacing} {samples}\n").join("")
}

fn check_many_boats(port: net.Port) {
  _ = tasks.map_index(100, boat => {
    meters = 200 + boat
    pings = full_pings(20, 10, at => if at / 10 == meters { 200 } else { 20 })
    expected = List.filled_by(19, at => "DEPTH {at + 2} {meters}.00")
    check("boat {boat}", exchange(port, pings)[1..], expected)
  })
}

// Every third sample is a school of its own, which is as many as a ping can hold.
fn check_most_schools(port: net.Port) {
  pings = full_pings(10, 100, at => if at >= 4094 { 200 } else if at % 3 == 0 { 100 } else { 0 })
  lines = exchange(port, pings)
  expected = List.filled_by(9, at => "DEPTH {at + 2} 4094.00")
  check("the most schools", lines.filter(line => line.starts_with("DEPTH"))[1..], expected)
  if lines.count(line => line.contains("passed")) != 1364 { panic("wrong number of schools") }
}

// The same in open water, down to the greatest depth that OPEN takes. Then a seabed shows above
// them.
fn check_most_schools_in_open_water(port: net.Port) {
  fish = full_pings(10, 100, at => if at % 3 == 0 { 100 } else { 0 })
  lines = exchange(port, "OPEN 4000\n{fish}PING 2000 100 255 0 0 220 0 0 90\n")
  expected = List.filled_by(1332, at => "SCHOOL {at + 1} withdrawn") + ["DEPTH 11 3.00"]
  check("the most withdrawals", lines.last_items(1333), expected)
  if lines.count(line => line.ends_with("above-bottom=unknown")) != 8 * 1332 {
    panic("wrong number of schools in open water")
  }
}

// The deepest seabed that a ping can hold, under the greatest draft.
fn check_greatest_depth(port: net.Port) {
  pings = full_pings(10, 100, at => if at == 4095 { 200 } else { 0 })
  expected = List.filled_by(9, at => "DEPTH {at + 2} 4095.50")
  check("the greatest depth", exchange(port, "DRAFT 50\nOPEN 4000\n{pings}")[3..], expected)
}

// A school fills nearly all the water, and every third sample of it is a step to look into.
fn check_thickest_school(port: net.Port) {
  pings = full_pings(10, 100, at => {
    if at < 6 { 0 } else if at >= 4094 { 240 } else if at % 3 == 2 { 170 } else { 130 }
  })

  expected = List.filled_by(9, at => "DEPTH {at + 2} 4094.00")
  check("the thickest school", exchange(port, pings)[1..], expected)
}

// The wall's echo is 300 m long, and runs out of range.
fn check_longest_wall(port: net.Port) {
  pings = List.filled_by(100, at => {
    face = 3700 + 2 * at
    samples = List.filled_by(4096, depth => if face <= depth < face + 300 { "220" } else { "0" })
    "PING {200 * at} 100 {samples.join(" ")}\n"
  })

  expected = List.filled_by(99, at => "DEPTH {at + 2} {3702 + 2 * at}.00")
    + ["DROPOFF down pings=2-100 from=3702.00 to=3898.00"]
  check("the longest wall", exchange(port, pings.join(""))[1..], expected)
}

// A soft school fills the water, with a stray in every tenth sample.
fn check_thickest_soft_school(port: net.Port) {
  pings = full_pings(10, 100, at => if at < 6 { 0 } else if at % 10 == 0 { 135 } else { 100 })
  expected = List.filled_by(10, at => "DEPTH {at + 1} unknown ambiguous")
  check("the thickest soft school", exchange(port, pings), expected)
}

// A much stronger echo shows below the seabed, and a soft one in every other sample around them.
fn check_most_echoes_around_a_seabed(port: net.Port) {
  bare = full_pings(1, 100, at => if at / 2 == 1000 { 140 } else if at == 4000 { 100 } else { 0 })
  crowded = full_pings(10, 100, at => {
    if at / 2 == 1500 { 255 } else if at / 2 == 1000 { 140 } else if at % 2 == 0 { 100 } else { 0 }
  })

  expected = List.filled_by(10, at => "DEPTH {at + 2} unknown ambiguous")
  check("the most echoes", exchange(port, bare + crowded), ["DEPTH 1 2000.00"] + expected)
}

fn check_bad_levels(program: Str, port: net.Port) {
  for level in ["0", "129"] {
    command = exec.any_program(program, ["--listen", "127.0.0.1:{port}", "--echo-level", level])
    run = exec.run(command, timeout: 10s)
    is_refused = run.status is :exited(2) and run.error.contains("--echo-level")
    if not (is_refused and run.unchecked_output.is_empty()) {
      panic("an echo level of {level} wasn't refused")
    }
  }
}

fn main() {
  program = Env.get("PROGRAM") else panic("PROGRAM isn't set")
  port = settings.port("PORT") else panic("PORT isn't set")
  check_bad_levels(program, port)

  command = exec.any_program(program, ["--listen", "127.0.0.1:{port}"])
  :started(server) = exec.start(command, exec.Start { output: :pipe, error: :inherit })
    else panic("the server didn't start")
  if Exec.stream(server, :output)?.next() is none { panic("the server didn't start") }

  check_endings(port)
  check_many_boats(port)
  check_most_schools(port)
  check_most_schools_in_open_water(port)
  check_greatest_depth(port)
  check_thickest_school(port)
  check_longest_wall(port)
  check_thickest_soft_school(port)
  check_most_echoes_around_a_seabed(port)

  if exec.stop(server, :term, 10s) is not :exited(0) { panic("the server didn't stop cleanly") }
}
