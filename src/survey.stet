// All that's known about one stream of pings, and the answer to each of them.
import ./dropoffs { Slope }
import ./echoes { Levels, Profile }
import ./patches
import ./ping { Depth, Ping, Sounding }
import ./protocol { Flaw }
import ./schools
import ./seabed { Loss }
import ./tracker { Tracker }

pub type Reading = known(Depth) | lost(Loss) | unreadable(Flaw)

// What there is to tell besides the depth.
pub data News { dropoff: Slope?, schools: List<schools.Event> }

// Pings are numbered from 1, in the order that they arrive.
pub data Answer { number: Int, depth: Reading, news: News }

pub type Survey {
  pub readonly levels: Levels,
  pub readonly pings: Int = 0,
  tracker: Tracker = Tracker(),
  slopes: dropoffs.Finder = dropoffs.Finder(),
  fish: schools.Finder = schools.Finder(),
}

pub fn Survey.new(levels: Levels) -> Survey { Survey { levels } }

pub fn Survey.hear(edit self, ping: Ping) -> Answer {
  @pings += 1
  profile = Profile(ping, @levels)
  bottom = @tracker.follow(ping.time, profile) catch loss {
    // Without a depth, any echo might be at or below the seabed, so none counts as fish.
    news = News { dropoff: @slopes.skip(ping.time), schools: @fish.add(@pings, []) }
    return Answer { number: @pings, depth: :lost(loss), news }
  }

  sounding = Sounding { number: @pings, time: ping.time, depth: bottom.face }
  news = News {
    dropoff: @slopes.add(sounding),
    schools: @fish.add(@pings, patches.find(profile, sounding)),
  }

  Answer { number: @pings, depth: :known(bottom.face), news }
}

// Answers a ping that couldn't be read.
pub fn Survey.miss(edit self, flaw: Flaw) -> Answer {
  @pings += 1
  news = News { dropoff: none, schools: @fish.add(@pings, []) }
  Answer { number: @pings, depth: :unreadable(flaw), news }
}

// Returns what was still in progress when the pings stopped.
pub fn Survey.finish(edit self) -> News {
  News { dropoff: @slopes.finish(), schools: @fish.finish() }
}
