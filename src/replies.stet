// The lines that the server sends about pings.
import ./dropoffs { Slope }
import ./patches { Patch }
import ./schools { Event, School }
import ./survey { Answer, News, Reading }

// The depth comes last, so that a client knows when it has the whole answer.
pub fn format_answer(answer: Answer) -> Text {
  "{format_news(answer.news)}DEPTH {answer.number} {format_reading(answer.depth)}\n"
}

pub fn format_news(news: News) -> Text {
  var lines = ""
  if news.dropoff is some(slope) { lines += format_dropoff(slope) }
  for event in news.schools { lines += format_event(event) }
  lines
}

fn format_dropoff(slope: Slope) -> Text {
  Slope { from, to } = slope
  direction = if slope.is_down() { "down" } else { "up" }
  depths = "from={meters(from.depth)} to={meters(to.depth)}"
  "DROPOFF {direction} pings={from.number}-{to.number} {depths}\n"
}

fn format_event(event: Event) -> Text {
  match event {
    :below(id, school) => "SCHOOL {id} below {format_span(school)} {format_patch(school.latest)}\n"
    :passed(id, school) =>
      "SCHOOL {id} passed {format_span(school)} {format_patch(school.thickest)}\n"
    :joined(id, into) => "SCHOOL {id} joined {into}\n"
  }
}

fn format_span(school: School) -> Text {
  last = school.latest.over
  seconds = (last.time - school.first.time).float_seconds()
  "pings={school.first.number}-{last.number} seconds={seconds.to_fixed(1)}"
}

fn format_patch(patch: Patch) -> Text {
  height = meters(patch.height_above_seabed())
  "top={meters(patch.top)} thickness={meters(patch.thickness())} above-bottom={height}"
}

fn format_reading(reading: Reading) -> Text {
  match reading {
    :known(depth) => meters(depth)
    :lost(loss) => "unknown {loss.word}"
    :unreadable(flaw) => "unknown {flaw.word}"
  }
}

fn meters(centimeters: Size) -> Text { "{centimeters / 100}.{(centimeters % 100).zero_pad(2)}" }
