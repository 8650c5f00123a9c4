// Where the seabed was seen, and so where to look for it next. A sighting only helps to choose
// among a later ping's echoes, and is never itself reported.
import ./echoes { Echo }
import ./ping { Depth, Spacing, Strength }

pub data Sighting {
  time: Moment,
  depth: Depth,
  peak: Strength,
  is_spike: Bool,
  step: Int = 0,  // how much deeper it was than in the ping before

  // Whether its depth has since been refused, while it looked like a ledge's bounce.
  is_contested: Bool = false,
}

pub fn Sighting.new(time: Moment, echo: Echo) -> Sighting {
  Sighting { time, depth: echo.face, peak: echo.peak, is_spike: echo.is_spike }
}

// On a slope the seabed may level out, or get up to twice as steep, by the next ping.
fn Sighting.leads_to(self, depth: Depth, spacing: Spacing) -> Bool {
  slack = spacing + 50 + @depth / 20
  min(0, 2 * @step) - slack <= depth - @depth <= max(0, 2 * @step) + slack
}

pub fn is_expected(after: Sighting?, depth: Depth, spacing: Spacing) -> Bool {
  after is some(sighting) and sighting.leads_to(depth, spacing)
}
