// The lines that the server sends about pings.
import ./dropoffs { Slope }
import ./survey { Answer, News, Reading }

// The depth comes last, so that a client knows when it has the whole answer.
pub fn format_answer(answer: Answer) -> Text {
  "{format_news(answer.news)}DEPTH {answer.number} {format_reading(answer.depth)}\n"
}

pub fn format_news(news: News) -> Text {
  var lines = ""
  if news.dropoff is some(slope) { lines += format_dropoff(slope) }
  lines
}

fn format_dropoff(slope: Slope) -> Text {
  Slope { from, to } = slope
  direction = if slope.is_down() { "down" } else { "up" }
  depths = "from={meters(from.depth)} to={meters(to.depth)}"
  "DROPOFF {direction} pings={from.number}-{to.number} {depths}\n"
}

fn format_reading(reading: Reading) -> Text {
  match reading {
    :known(depth) => meters(depth)
    :lost(loss) => "unknown {loss.word}"
    :unreadable(flaw) => "unknown {flaw.word}"
  }
}

fn meters(centimeters: Size) -> Text { "{centimeters / 100}.{(centimeters % 100).zero_pad(2)}" }
