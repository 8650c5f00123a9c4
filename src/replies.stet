// The lines that the server sends about pings, and about OPEN.
part proofs/replies

import ./dropoffs { Slope }
import ./open_water { Meters }
import ./patches { Patch }
import ./schools { Event, School }
import ./survey { Answer, News, Reading }

pub spec fn depth_lines(text: [u8]) -> List<List<u8>> {
  text.parts('\n').filter(line => "DEPTH".bytes.is_prefix_of(line))
}

pub spec fn is_whole_lines(text: [u8]) -> Bool { text.size == 0 or text[text.size - 1] == '\n' }

// Whole lines, none of which answers a ping.
pub spec fn is_news(text: [u8]) -> Bool { is_whole_lines(text) and depth_lines(text).size == 0 }

// A known depth is given in meters, and an unknown one has a reason in its place.
pub spec fn depth_line(number: Int, reading: Reading) -> [u8] {
  "DEPTH " + signed_decimal(number) + " " + match reading {
    :known(depth) => signed_decimal(depth / 100) + "." + zero_padded(depth % 100, 2)
    :lost(loss) => "unknown " + loss.word.bytes
    :unreadable(flaw) => "unknown " + flaw.word.bytes
  }
}

// The depth comes last, so that a client knows when it has the whole answer.
pub fn format_answer(answer: Answer) -> Text {
  claim is_whole_lines(result) and depth_lines(result) == [depth_line(answer.number, answer.depth)]

  news = format_news(answer.news)
  line = "DEPTH {answer.number} {format_reading(answer.depth)}"
  proof one_more_line(news, line)
  "{news}{line}\n"
}

pub fn format_news(news: News) -> Text {
  claim is_news(result)

  var lines = ""
  if news.dropoff is some(slope) { add_news(edit lines, format_dropoff(slope)) }
  for event in news.schools { add_news(edit lines, format_event(event)) }
  if news.has_ended_open { add_news(edit lines, "OPEN off seabed") }
  lines
}

pub fn format_open(at_least: Meters?) -> Text {
  claim is_news(result)

  var lines = ""
  add_news(edit lines, if at_least is some(least) { "OPEN {least}" } else { "OPEN off" })
  lines
}

spec fn is_news_line(line: [u8]) -> Bool {
  not line.has('\n') and not "DEPTH".bytes.is_prefix_of(line)
}

fn add_news(edit lines: Text, line: Str) {
  proved require is_news(lines) and is_news_line(line)
  claim is_news(lines)

  proof one_more_line(lines, line)
  lines += "{line}\n"
}

fn format_dropoff(slope: Slope) -> Text {
  claim is_news_line(result)

  Slope { from, to } = slope
  direction = if slope.is_down() { "down" } else { "up" }
  depths = "from={meters(from.depth)} to={meters(to.depth)}"
  "DROPOFF {direction} pings={from.number}-{to.number} {depths}"
}

fn format_event(event: Event) -> Text {
  claim is_news_line(result)

  match event {
    :below(id, school) => "SCHOOL {id} below {format_span(school)} {format_patch(school.latest)}"
    :passed(id, school) =>
      "SCHOOL {id} passed {format_span(school)} {format_patch(school.thickest)}"
    :joined(id, into) => "SCHOOL {id} joined {into}"
    :withdrawn(id) => "SCHOOL {id} withdrawn"
  }
}

fn format_span(school: School) -> Text {
  last = school.latest.over
  tenths = ((last.time - school.first.time).ms() + 50) / 100
  "pings={school.first.number}-{last.number} seconds={tenths / 10}.{tenths % 10}"
}

fn format_patch(patch: Patch) -> Text {
  height = patch.height_above_seabed().map(length => meters(length)) else "unknown"
  "top={meters(patch.top)} thickness={meters(patch.thickness())} above-bottom={height}"
}

fn format_reading(reading: Reading) -> Text {
  match reading {
    :known(depth) => meters(depth)
    :lost(loss) => "unknown {loss.word}"
    :unreadable(flaw) => "unknown {flaw.word}"
  }
}

fn meters(centimeters: Size) -> Text { "{centimeters / 100}.{(centimeters % 100).zero_pad(2)}" }
