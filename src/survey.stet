// All that's known about one stream of pings, and the answer to each of them.
import ./dropoffs { Slope }
import ./echoes { Levels, Profile }
import ./ping { Depth, Ping, Sounding }
import ./protocol { Flaw }
import ./seabed { Loss }
import ./tracker { Tracker }

pub type Reading = known(Depth) | lost(Loss) | unreadable(Flaw)

// What there is to tell besides the depth.
pub data News { dropoff: Slope? }

// Pings are numbered from 1, in the order that they arrive.
pub data Answer { number: Int, depth: Reading, news: News }

pub type Survey {
  pub readonly levels: Levels,
  pub readonly pings: Int = 0,
  tracker: Tracker = Tracker(),
  slopes: dropoffs.Finder = dropoffs.Finder(),
}

pub fn Survey.new(levels: Levels) -> Survey { Survey { levels } }

pub fn Survey.hear(edit self, ping: Ping) -> Answer {
  @pings += 1
  profile = Profile(ping, @levels)
  bottom = @tracker.follow(ping.time, profile) catch loss {
    news = News { dropoff: @slopes.skip(ping.time) }
    return Answer { number: @pings, depth: :lost(loss), news }
  }

  sounding = Sounding { number: @pings, time: ping.time, depth: bottom.face }
  news = News { dropoff: @slopes.add(sounding) }
  Answer { number: @pings, depth: :known(bottom.face), news }
}

// Answers a ping that couldn't be read.
pub fn Survey.miss(edit self, flaw: Flaw) -> Answer {
  @pings += 1
  Answer { number: @pings, depth: :unreadable(flaw), news: News { dropoff: none } }
}

// Returns what was still in progress when the pings stopped.
pub fn Survey.finish(edit self) -> News { News { dropoff: @slopes.finish() } }
