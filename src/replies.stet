// The lines that the server sends about pings.
import ./survey { Answer, Reading }

pub fn format_answer(answer: Answer) -> Text {
  "DEPTH {answer.number} {format_reading(answer.depth)}\n"
}

fn format_reading(reading: Reading) -> Text {
  match reading {
    :known(depth) => meters(depth)
    :lost(loss) => "unknown {loss.word}"
    :unreadable(flaw) => "unknown {flaw.word}"
  }
}

fn meters(centimeters: Size) -> Text { "{centimeters / 100}.{(centimeters % 100).zero_pad(2)}" }
