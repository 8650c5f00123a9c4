// Finds the stretches where the measured depth changes steeply, whichever way the boat crosses
// them.
import ./ping { Depth, Sounding, follows_closely }

const min_height = 300
const max_time_per_centimeter = 20ms  // half a meter a second

// A slope ends when it has stalled for this long, or has turned back by this much. That's the time
// that a slope which is only just steep takes to cross the coarsest sample.
const stall = 2s
const reversal = 100

const max_loss = 10s  // Pings without a depth don't end a slope unless they go on for longer.

pub data Slope { from: Sounding, to: Sounding }

// Whether it runs from one ping's answered depth to a later one's.
pub spec fn Slope.is_in(self, answered: [Depth?]) -> Bool {
  @from.is_in(answered) and @to.is_in(answered) and @from.number < @to.number
}

pub fn Slope.is_down(self) -> Bool { @to.depth > @from.depth }
fn Slope.height(self) -> Int { (@to.depth - @from.depth).abs() }

// A swell and a thin layer of fish are each too low for a drop-off, and mustn't add up to one.
fn Slope.sure_height(self) -> Int {
  @height() - if @is_down() { @from.doubt } else { @to.doubt }
}

fn Slope.is_steep(self) -> Bool {
  @height() > 0 and @to.time - @from.time <= max_time_per_centimeter * @height()
}

// Whether it's a steep step from one depth to the next that took as long as a stall, since pings
// were slow or had no depth.
fn Slope.spans_gap(self) -> Bool { @is_steep() and @to.time - @from.time >= stall }

fn Slope.lengthened(self, to: Sounding) -> Slope { Slope { from: @from, to } }

// How far the sounding carries the slope on. It's negative if the sounding turns back.
fn Slope.progress(self, next: Sounding) -> Int {
  if @is_down() { next.depth - @to.depth } else { @to.depth - next.depth }
}

fn Slope.has_stalled(self, now: Moment) -> Bool { now - @to.time >= stall }

// Returns the other slope if it goes the same way, and further.
fn Slope.or_higher(self, other: Slope?) -> Slope {
  if other is some(rival) and rival.is_down() == @is_down() and rival.height() > @height() {
    rival
  } else {
    self
  }
}

// Each method returns the drop-off that has just ended, if there is one.
pub type Finder {
  now: Moment = Moment.epoch(),  // the time of the last ping that could be read
  last: Sounding? = none,  // the last depth, as long as the next could be on one slope with it
  open: Slope? = none,
  waiting: Slope? = none,  // one that has begun since the open one last went on, and may follow it
}
  claim if @open is some(slope) {
    @last is some(last) and (last.depth - slope.to.depth).abs() < 100
  }
  claim if @waiting is some(slope) { @last is some(last) and last.depth == slope.to.depth }

pub fn Finder.new() -> Finder { Finder {} }

pub spec fn Finder.is_in(self, answered: [Depth?]) -> Bool {
  (if @last is some(sounding) { sounding.is_in(answered) } else { true })
    and (if @open is some(slope) { slope.is_in(answered) } else { true })
    and (if @waiting is some(slope) { slope.is_in(answered) } else { true })
}

// Whether a ping at this time comes within 5 s of the last, and within 10 s of the last depth.
spec fn Finder.reaches(self, time: Moment) -> Bool {
  @last is some(last) and 0s <= time - @now <= 5s and time - last.time <= 10s
}

pub fn Finder.add(edit self, next: Sounding) -> Slope? {
  claim @last == next and @now == next.time

  // A step of 3 m at half a meter a second is always part of the open slope, which is then at least
  // as high.
  claim if (old self).reaches(next.time) and old @last is some(before) {
    fall = next.depth - before.depth
    fall.abs() < 300
      or next.time - before.time > 20ms * fall.abs()
      or (@open is some(slope)
        and slope.to == next
        and if fall > 0 {
          slope.from.depth <= before.depth
        } else {
          slope.from.depth >= before.depth
        })
  }

  ended = @advance_to(next.time)
  last = @last else {
    @last = next
    return ended
  }

  step = Slope { from: last, to: next }
  if step.spans_gap() { @cross_gap(step) } else { @take_step(step) }
}

// Carries the open slope on if it's still steep, and otherwise waits until it stalls or turns back.
fn Finder.take_step(edit self, step: Slope) -> Slope? {
  proved require @last == step.from

  next = step.to
  @last = next
  var fresh = carry_on(@waiting.take(), step)
  if @open is some(slope) {
    (progress, onward) = (slope.progress(next), Slope { from: slope.to, to: next })
    if progress > 0 and onward.is_steep() {
      @open = slope.lengthened(next).or_higher(fresh)
      return none
    }

    if not slope.has_stalled(next.time) {
      if progress > -reversal {
        @waiting = fresh
        return none
      }

      fresh = onward.or_higher(fresh)
    }
  }

  if_dropoff(replace(edit @open, fresh))
}

// Lengthens the slope by the step, or begins again from the step, as long as that's steep.
fn carry_on(slope: Slope?, step: Slope) -> Slope? {
  if slope is some(so_far) and not so_far.has_stalled(step.to.time) {
    if step.height() == 0 { return so_far }

    longer = so_far.lengthened(step.to)
    if so_far.is_down() == step.is_down() and longer.is_steep() { return longer }
  }

  if step.is_steep() { step } else { none }
}

// The time without depths mustn't be taken for a stall, so the step carries on any slope that goes
// its way, however long ago that last moved.
fn Finder.cross_gap(edit self, step: Slope) -> Slope? {
  proved require @last == step.from

  @last = step.to
  fresh = if @waiting.take() is some(so_far) and so_far.is_down() == step.is_down() {
    so_far.lengthened(step.to)
  } else {
    step
  }

  if @open is some(slope) and slope.progress(step.to) > 0 {
    @open = slope.lengthened(step.to).or_higher(fresh)
    return none
  }

  if_dropoff(replace(edit @open, fresh))
}

// Moves on to the time of a ping that was read, and ends the slope if that's too late to carry it
// on. `add` begins with this, and it's all there is to do for a ping without a depth.
pub fn Finder.advance_to(edit self, now: Moment) -> Slope? {
  // Within those limits nothing is lost, and beyond them nothing is kept.
  claim if (old self).reaches(now) {
    result is none and self == Finder { ..old self, now }
  } else {
    result == if_dropoff(old @open) and self == Finder { now }
  }

  if follows_closely(@now, now) and @last is some(last) and now - last.time <= max_loss {
    @now = now
    return none
  }

  if_dropoff(replace(edit self, Finder { now }).open)
}

pub fn Finder.finish(edit self) -> Slope? { if_dropoff(@open.take()) }

fn if_dropoff(ended: Slope?) -> Slope? {
  if (try ended).sure_height() >= min_height { ended } else { none }
}
