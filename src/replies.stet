// The lines that the server sends about pings, OPEN and DRAFT. Their depths are from the surface.
part proofs/replies

import ./dropoffs { Slope }
import ./open_water { Meters }
import ./patches { Patch }
import ./ping { Depth, Draft }
import ./schools { Event, School }
import ./survey { Answer, News, Reading }

pub spec fn depth_lines(text: [u8]) -> List<List<u8>> {
  text.parts('\n').filter(line => "DEPTH".bytes.is_prefix_of(line))
}

pub spec fn is_whole_lines(text: [u8]) -> Bool { text.size == 0 or text[text.size - 1] == '\n' }

// Whole lines, none of which answers a ping.
pub spec fn is_news(text: [u8]) -> Bool { is_whole_lines(text) and depth_lines(text).size == 0 }

// A known depth is given in meters from the surface, and an unknown one has a reason in its place.
pub spec fn depth_line(number: Int, reading: Reading, draft: Int) -> [u8] {
  "DEPTH " + signed_decimal(number) + " " + match reading {
    :known(depth) =>
      signed_decimal((depth + draft) / 100) + "." + zero_padded((depth + draft) % 100, 2)
    :lost(loss) => "unknown " + loss.word.bytes
    :unreadable(flaw) => "unknown " + flaw.word.bytes
  }
}

// The depth comes last, so that a client knows when it has the whole answer.
pub fn format_answer(answer: Answer, draft: Draft) -> Text {
  claim is_whole_lines(result)
    and depth_lines(result) == [depth_line(answer.number, answer.depth, draft)]

  news = format_news(answer.news, draft)
  line = "DEPTH {answer.number} {format_reading(answer.depth, draft)}"
  proof one_more_line(news, line)
  "{news}{line}\n"
}

pub fn format_news(news: News, draft: Draft) -> Text {
  claim is_news(result)

  var lines = ""
  if news.dropoff is some(slope) { add_news(edit lines, format_dropoff(slope, draft)) }
  for event in news.schools { add_news(edit lines, format_event(event, draft)) }
  if news.has_ended_open { add_news(edit lines, "OPEN off seabed") }
  lines
}

pub fn format_open(at_least: Meters?) -> Text {
  claim is_news(result)

  var lines = ""
  add_news(edit lines, if at_least is some(least) { "OPEN {least}" } else { "OPEN off" })
  lines
}

pub fn format_draft(draft: Draft) -> Text {
  claim is_news(result)

  var lines = ""
  add_news(edit lines, "DRAFT {draft}")
  lines
}

spec fn is_news_line(line: [u8]) -> Bool {
  not line.has('\n') and not "DEPTH".bytes.is_prefix_of(line)
}

fn add_news(edit lines: Text, line: Str) {
  proved require is_news(lines) and is_news_line(line)
  claim is_news(lines)

  proof one_more_line(lines, line)
  lines += "{line}\n"
}

fn format_dropoff(slope: Slope, draft: Draft) -> Text {
  claim is_news_line(result)

  Slope { from, to } = slope
  direction = if slope.is_down() { "down" } else { "up" }
  depths = "from={from_surface(from.depth, draft)} to={from_surface(to.depth, draft)}"
  "DROPOFF {direction} pings={from.number}-{to.number} {depths}"
}

fn format_event(event: Event, draft: Draft) -> Text {
  claim is_news_line(result)

  match event {
    :below(id, school) =>
      "SCHOOL {id} below {format_span(school)} {format_patch(school.latest, draft)}"
    :passed(id, school) =>
      "SCHOOL {id} passed {format_span(school)} {format_patch(school.thickest, draft)}"
    :joined(id, into) => "SCHOOL {id} joined {into}"
    :withdrawn(id) => "SCHOOL {id} withdrawn"
  }
}

fn format_span(school: School) -> Text {
  last = school.latest.over
  tenths = ((last.time - school.first.time).ms() + 50) / 100
  "pings={school.first.number}-{last.number} seconds={tenths / 10}.{tenths % 10}"
}

fn format_patch(patch: Patch, draft: Draft) -> Text {
  height = patch.height_above_seabed().map(length => meters(length)) else "unknown"
  "top={from_surface(patch.top, draft)} thickness={meters(patch.thickness())} above-bottom={height}"
}

fn format_reading(reading: Reading, draft: Draft) -> Text {
  match reading {
    :known(depth) => from_surface(depth, draft)
    :lost(loss) => "unknown {loss.word}"
    :unreadable(flaw) => "unknown {flaw.word}"
  }
}

fn from_surface(depth: Depth, draft: Draft) -> Text { meters(depth + draft) }
fn meters(centimeters: Size) -> Text { "{centimeters / 100}.{(centimeters % 100).zero_pad(2)}" }
