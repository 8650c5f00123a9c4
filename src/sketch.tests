// Makes clean pings for other tests.
import ./echoes { Levels, Profile }
import ./ping { Ping, Strength }

// Returns a ping of 100 m in samples of 25 cm. Each mark is the depth and the strength of an echo
// that's half a meter thick. Bubbles at full strength cover whatever is above their depth.
pub fn ping(ms: Int, marks: [(Int, Int)], bubbles: Int = 50) -> Ping {
  var strengths: List<Strength> = List.filled(400, 0)
  for (depth, strength) in marks {
    for at in 0..2 { strengths[depth / 25 + at] = strength }
  }

  for at in 0..bubbles / 25 { strengths[at] = 255 }
  Ping { time: Moment.from_ms(ms), spacing: 25, strengths }
}

pub fn profile(marks: [(Int, Int)], bubbles: Int = 50) -> Profile {
  Profile(ping(0, marks, bubbles), Levels {})
}
