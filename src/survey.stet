// All that's known about one stream of pings, and the answer to each of them.
import ./echoes { Levels, Profile }
import ./ping { Depth, Ping }
import ./protocol { Flaw }
import ./seabed { Loss }
import ./tracker { Tracker }

pub type Reading = known(Depth) | lost(Loss) | unreadable(Flaw)

// Pings are numbered from 1, in the order that they arrive.
pub data Answer { number: Int, depth: Reading }

pub type Survey {
  pub readonly levels: Levels,
  pub readonly pings: Int = 0,
  tracker: Tracker = Tracker(),
}

pub fn Survey.new(levels: Levels) -> Survey { Survey { levels } }

pub fn Survey.hear(edit self, ping: Ping) -> Answer {
  @pings += 1
  profile = Profile(ping, @levels)
  bottom = @tracker.follow(ping.time, profile) catch loss { return @without_depth(:lost(loss)) }
  Answer { number: @pings, depth: :known(bottom.face) }
}

// Answers a ping that couldn't be read.
pub fn Survey.miss(edit self, flaw: Flaw) -> Answer {
  @pings += 1
  @without_depth(:unreadable(flaw))
}

fn Survey.without_depth(self, depth: Reading) -> Answer { Answer { number: @pings, depth } }
