// The kit for scenes, which run the real main on a simulated network and clock. A trip is a list of
// steps that say what's in the water, and a sounder plays it to the server. Depths are in
// centimeters from the transducer.
import server/scenarios { write_bytes }
import ../main

pub fn with_server(scenario: fn()) {
  scenarios.run(main.main, settings: ["--listen", "127.0.0.1:8090"], scenario)
}

// Sends text on the named connection, which stays open, and returns what arrives within a second.
pub fn send(connection: Str, text: Str) -> Text {
  write_bytes(connection, text, 1s).bytes().utf8_lossy()
}

// A depth, and the strengths of the samples from there down.
pub type Echo = (Int, Text)

// The strengths of some usual echoes.
pub const rock = "220 110"
pub const ground = "200 150 85"
pub const mud = "160 90"

pub const reef: List<Echo> = [(1000, "220 120"), (2000, "160 80")]  // with its second bottom
pub const bait: Echo = (2000, "90 90 90 90 90 90 90 90")            // a soft school

pub type Step =
  | ping(List<Echo>)  // quiet water, but for the surface's echo and these
  | written(Text)     // a ping that has just these samples
  | garbled           // a ping that can't be read, which still takes its turn
  | command(Text)     // a line that isn't a ping
  | resample(Int)     // a finer spacing for the later pings, which repeat each sample to fill it

pub type Trip = List<Step>

pub fn pings(count: Int, echoes: List<Echo>) -> Trip { List.filled(count, Step.ping(echoes)) }
pub fn blue_water(count: Int) -> Trip { pings(count, []) }
pub fn surf(count: Int) -> Trip { pings(count, [(0, "255 240 220 200 170 140 110 80 60")]) }

// One ping for each depth, with this echo there.
pub fn over(strengths: Str, depths: [Int]) -> Trip {
  depths.flat_map(depth => pings(1, [(depth, strengths)]))
}

pub fn written(samples: [Str]) -> Trip { samples.map(strengths => Step.written(strengths)) }
pub fn garbled(count: Int) -> Trip { List.filled(count, Step.garbled) }
pub fn command(line: Str) -> Trip { [:command(line.trim())] }
pub fn resample(spacing: Int) -> Trip { [:resample(spacing)] }

// Its pings end at the depth `range`, begin with the strengths `surface`, and are `ms` apart.
pub data Sounder { spacing: Int, range: Int, surface: Text, ms: Int }

pub const coarse = Sounder { spacing: 100, range: 4400, surface: "255", ms: 500 }
pub const short = Sounder { spacing: 100, range: 2200, surface: "255", ms: 500 }
pub const medium = Sounder { spacing: 50, range: 5000, surface: "255", ms: 500 }
pub const fine = Sounder { spacing: 25, range: 2500, surface: "255 200", ms: 500 }
pub const slow = Sounder { spacing: 50, range: 6000, surface: "255 200", ms: 1000 }

// Returns the strengths of one ping. Where echoes overlap, the later one shows.
pub fn Sounder.samples(self, echoes: List<Echo>) -> Text {
  var samples = List<Text>.filled(@range / @spacing, "0")
  for (depth, strengths) in List<Echo>.filled(1, (0, @surface)) + echoes {
    start = depth / @spacing
    for at, strength in strengths.words().list().first_items(samples.size - start) {
      samples[start + at] = strength
    }
  }

  samples.join(" ")
}

// Sends the trip and then END, on the connection "boat".
pub fn Sounder.play(self, trip: [Step]) -> Replies {
  var text = "", time = 0, spacing = @spacing
  for step in trip {
    samples: Text = match step {
      :ping(echoes) => @samples(echoes)
      :written(strengths) => strengths
      :garbled => {
        text += "PING x\n"
        time += @ms
        continue
      }
      :command(line) => {
        text += "{line}\n"
        continue
      }
      :resample(finer) => {
        spacing = finer
        continue
      }
    }

    strengths = samples.words().map(strength => " {strength}".repeat(@spacing / spacing))
    text += "PING {time} {spacing}{strengths.join("")}\n"
    time += @ms
  }

  Replies(send("boat", text + "END\n"))
}

pub data Replies {
  lines: List<Text>,
  depths: Text,      // each ping's depth, or just the reason that it has none
  news: List<Text>,  // the other lines, but for `BYE end`
}

fn Replies.new(text: Str) -> Replies {
  var depths = List<Text>(), news = List<Text>()
  for line in text.lines() {
    if line.strip_prefix("DEPTH {depths.size + 1} ") is some(answer) {
      expect answer.starts_with("unknown ") == not answer.has('.')
      depths.push(answer.trim_prefix("unknown "))
    } else if line != "BYE end" {
      news.push(line)
    }
  }

  Replies { lines: text.lines().map(line => "{line}"), depths: depths.join(" "), news }
}

pub fn Replies.line_after(self, line: Text) -> Text? { @lines.get((try @lines.find(line)) + 1) }

// The lines for a run of pings that show no seabed.
pub fn no_echo(first: Int, last: Int) -> List<Text> {
  List.filled_by(last - first + 1, at => "DEPTH {first + at} unknown no-echo")
}
