// All that's known about one stream of pings, and the answer to each of them.
part proofs/survey

import ./bounces
import ./cover
import ./dropoffs { Slope }
import ./echoes { Echo, Levels, Profile }
import ./open_water { OpenWater }
import ./patches
import ./ping { Depth, Draft, Ping, Sounding, Spot }
import ./protocol { Flaw }
import ./schools
import ./seabed { Loss }
import ./shallows
import ./strays
import ./terms
import ./tracker { Tracker }

pub type Reading = known(Depth) | lost(Loss) | unreadable(Flaw)

spec fn Reading.if_known(self) -> Depth? {
  if self is :known(depth) { depth } else { none }
}

spec fn Reading.from_surface(self, draft: Draft) -> Size? {
  if self is :known(depth) { depth + draft } else { none }
}

// What there is to tell besides the depth.
pub data News {
  dropoff: Slope?,
  schools: List<schools.Event>,
  has_ended_open: Bool = false,  // whether the seabed has turned OPEN off
}

// A drop-off's ends are the depths that its two pings were answered with, at least 3 m apart.
spec fn News.has_only_real_dropoff(self, answered: [Depth?]) -> Bool {
  slope = @dropoff else return true
  slope.is_in(answered) and (slope.to.depth - slope.from.depth).abs() >= 300
}

// A patch lies wholly above its spot's depth, and takes its height from that alone. So each school
// is measured against the depth that its ping was answered with, or against none.
spec fn News.has_only_midwater_schools(self, answered: [Depth?]) -> Bool {
  every event in @schools { event.is_in(answered) }
}

// Pings are numbered from 1, in the order that they arrive. Depths are still from the transducer.
pub data Answer { number: Int, depth: Reading, news: News }

pub type Survey {
  pub readonly levels: Levels,
  pub readonly draft: Draft = 0,
  pub readonly pings: Int = 0,
  answered: ProofOnly<List<Depth?>> = proof_only([]),  // each ping's depth, if it had one
  last_ping: Ping? = none,
  tracker: Tracker = Tracker(),
  slopes: dropoffs.Finder = dropoffs.Finder(),
  fish: schools.Finder = schools.Finder(),
  open: OpenWater = OpenWater(),
}
  claim @answered.size == @pings
  claim @slopes.is_in(@answered) and @fish.is_in(@answered)
  claim if @last_ping is some(last) {
    every face in 0..last.strengths.size {
      if terms.is_plain_seabed(last, @levels, face) {
        @tracker.has_just_seen(last.time, face * last.spacing)
      }
    }
  }
  claim if @tracker.glimpse.shoal_sign is some(seen) {
    @last_ping is some(last)
      and last.time == seen.time
      and echoes.is_hard_at(last, @levels, seen.depth)
      and terms.has_second_if_in_range(last, @levels, seen.depth)
  }

pub fn Survey.new(levels: Levels) -> Survey {
  claim result.open.at_least is none and result.draft == 0

  Survey { levels }
}

spec fn may_be_bounce_of_a_sample(
  ping: Ping,
  levels: Levels,
  bubbles_end: Int,
  depth: Int,
) -> Bool {
  any first in 1..ping.strengths.size {
    (first * ping.spacing >= bubbles_end or ping.strengths[first] > ping.strengths[first - 1])
      and terms.is_second_or_third_of(ping, levels, depth, first)
  }
}

// Whether the last ping came in the 5 s before this one, with a plain seabed within a sample of the
// depth.
spec fn Survey.was_plain_at(self, ping: Ping, depth: Int) -> Bool {
  last = @last_ping else return false
  0s <= ping.time - last.time <= 5s and any face in 0..last.strengths.size {
    terms.is_plain_seabed(last, @levels, face)
      and (face * last.spacing - depth).abs() <= ping.spacing
  }
}

pub fn Survey.hear(edit self, ping: Ping) -> Answer {
  claim result.number == @pings == old @pings + 1
  claim @answered == old @answered + [result.depth.if_known()]
  claim @last_ping == ping and @levels == old @levels and @draft == old @draft

  // A plain, bare seabed gets its depth by its second ping, whatever came before.
  claim every face in 0..ping.strengths.size {
    if terms.is_plain_seabed(ping, @levels, face) {
      (result.depth is :known(depth) and depth == face * ping.spacing)
        or (result.depth is :lost(:unconfirmed)
          and not (old self).was_plain_at(ping, face * ping.spacing))
    }
  }

  // A depth is never an old one: this very ping has a hard echo there.
  claim if result.depth is :known(depth) { echoes.is_hard_at(ping, @levels, depth) }

  // A ping with two hard echoes is never passed off as blue water.
  claim if result.depth is :lost(:no_echo) {
    not seabed.has_two_hard_echoes(cover.look_under(ping, @levels, old @last_ping))
  }

  // Wherever the bubbles were found to end, the top meter is never the seabed.
  claim if result.depth is :known(depth) { depth >= 100 }

  // A new depth of under 3 m has a second bottom, in this ping and in the one just before.
  claim if result.depth is :known(depth) and depth < 300 {
    is_led_to = any echo in cover.look_under(ping, @levels, old @last_ping).echoes {
      echo.face == depth and (old @tracker).recent_depths.leads_to(ping.time, echo, ping.spacing)
    }

    is_led_to
      or (terms.has_second_if_in_range(ping, @levels, depth)
        and (old @tracker).has_shoal_sign(ping.time, depth, ping.spacing))
  }

  // Only a depth that was answered keeps a later one from being new.
  claim every seen in @tracker.recent_depths.sightings {
    (old @tracker).recent_depths.sightings.has(seen)
      or (seen.time == ping.time and result.depth == :known(seen.depth))
  }

  // That echo is neither bubbles, a false bottom nor a plain school.
  claim if result.depth is :known(depth) {
    heard = cover.look_under(ping, @levels, old @last_ping)
    any echo in heard.echoes {
      echo.face == depth
        and seabed.may_be_seabed(heard, echo)
        and not (old @tracker).knows_as_school(ping.time, heard, echo)
    }
  }

  // While the followed seabed still shows with its second bottom, the depth is never more than a
  // meter and a sample below it.
  claim if result.depth is :known(depth) {
    heard = cover.look_under(ping, @levels, old @last_ping)
    every echo in heard.echoes {
      if (old @tracker).still_sees(ping.time, heard, echo) {
        depth <= echo.face + 100 + ping.spacing
      }
    }
  }

  // Going by the raw samples, it's never the second bottom of a bare seabed.
  claim if result.depth is :known(depth) {
    every first in 0..ping.strengths.size {
      not (terms.is_bare_face(ping, @levels, first)
        and terms.is_second_of(ping, @levels, depth, first))
    }
  }

  // Nor is it a later bottom of one, even if it's a quarter stronger than those between them.
  claim if result.depth is :known(depth) {
    every first in 0..ping.strengths.size {
      not (terms.is_bare_face(ping, @levels, first)
        and terms.is_later_of(ping, @levels, depth, first))
    }
  }

  // Fish or bubbles may hide where the seabed begins. So if the depth could be a bounce of any
  // sample but those of fading bubbles, it has a second bottom of its own, or was being followed.
  claim if result.depth is :known(depth)
      and may_be_bounce_of_a_sample(ping, @levels, Profile(ping, @levels).bubbles_end, depth) {
    terms.has_own_second(ping, @levels, depth)
      or (old @tracker).expects(ping.time, depth, ping.spacing)
  }

  // Nor is it a stray sample in a thick, soft school, unless something shows at twice its depth.
  claim if result.depth is :known(depth)
      and terms.is_stray(ping, @levels, Profile(ping, @levels).bubbles_end, depth) {
    terms.has_own_second(ping, @levels, depth)
  }

  // Fish are only shown between this ping's bubbles and the depth that it's answered with. Without
  // one, they're above both the fisher's depth and the ping's end, and are never shown within 5 s
  // after a depth that's shallower than the fisher's. The fisher's is from the surface.
  claim every event in result.news.schools {
    if event is :below(_, school) {
      Profile(ping, @levels).bubbles_end < school.latest.top and match result.depth {
        :known(depth) => school.latest.bottom < depth
        :lost(:no_echo | :ambiguous | :bubbles) => @open.vouches_for(school.latest.bottom + @draft)
          and school.latest.bottom < ping.strengths.size * ping.spacing
        else => false
      }
    }
  }

  // Their height comes from this ping's own depth, or there's none.
  claim every event in result.news.schools {
    if event is :below(_, school) {
      school.latest.height_above_seabed()
        == if result.depth is :known(depth) { some(depth - school.latest.bottom) } else { none }
    }
  }

  // A ping never turns OPEN on or changes its depth, and only turns it off with a word about it.
  claim @open.has_noted(old @open, ping.time, result.depth.from_surface(@draft))
  claim @open.at_least == if result.news.has_ended_open { none } else { (old @open).at_least }

  claim result.news.has_only_real_dropoff(@answered)
  claim result.news.has_only_midwater_schools(@answered)

  @pings += 1
  profile = cover.look_under(ping, @levels, @last_ping)
  spec before = @tracker
  proof seconds_are_samples(ping, @levels, profile)
  @last_ping = ping
  bottom = @tracker.follow(ping.time, profile) catch loss {
    @answered = proof_only(@answered + [none])
    _ = @open.note(ping.time, none)

    // A ping that's noise, or that seems to show a seabed, isn't searched even in open water.
    vouched = if loss is :noise | :unconfirmed { none } else { @open.least_depth() }
    least_depth = vouched.map(depth => Depth(depth - @draft))  // from the transducer, as echoes are
    found =
      patches.find(profile, Spot { number: @pings, time: ping.time, depth: none }, least_depth)
    news = News {
      dropoff: @slopes.advance_to(ping.time),
      schools: @fish.add(@pings, found, @answered),
    }

    return Answer { number: @pings, depth: :lost(loss), news }
  }

  @answered = proof_only(@answered + [some(bottom.face)])
  prove any echo in profile.echoes {
    echo.face == bottom.face
      and seabed.may_be_seabed(profile, echo)
      and not before.knows_as_school(ping.time, profile, echo)
  }

  proof holds_of_samples(ping, @levels, profile, bottom)
  proof stray_is_known(ping, @levels, profile, bottom)
  has_ended_open = @open.note(ping.time, bottom.face + @draft)
  doubt = @tracker.doubt(bottom)
  sounding = Sounding { number: @pings, time: ping.time, depth: bottom.face, doubt }
  found = patches.find(profile, Spot { number: @pings, time: ping.time, depth: bottom.face })
  events = @fish.withdraw(bottom.face) + @fish.add(@pings, found, @answered)
  prove @fish.is_in(@answered)
  news = News { dropoff: @slopes.add(sounding), schools: events, has_ended_open }

  Answer { number: @pings, depth: :known(bottom.face), news }
}

// Answers a ping that couldn't be read.
pub fn Survey.miss(edit self, flaw: Flaw) -> Answer {
  claim result.number == @pings == old @pings + 1
  claim @answered == old @answered + [none] and @draft == old @draft
  claim @tracker.glimpse.shoal_sign is none and @tracker.recent_depths == old @tracker.recent_depths
  claim identical(@open, old @open) and not result.news.has_ended_open
  claim result.depth is not :known(_) and result.news.dropoff is none
  claim every event in result.news.schools { event is not :below(_, _) }
  claim result.news.has_only_midwater_schools(@answered)

  @pings += 1
  @answered = proof_only(@answered + [none])
  @tracker.miss()
  news = News { dropoff: none, schools: @fish.add(@pings, [], @answered) }
  Answer { number: @pings, depth: :unreadable(flaw), news }
}

// Takes the fisher's word that the water is at least this deep, or with none, drops it.
pub fn Survey.set_open(edit self, at_least: open_water.Meters?) {
  claim @open.at_least == at_least
  claim @open.given == (old @open).given and @open.now == (old @open).now
  claim identical(self, Survey { ..old self, open: @open })

  @open.set(at_least)
}

// Returns false if it's too late, since all of a trip's depths have to be from the same place.
pub fn Survey.set_draft(edit self, draft: Draft) -> Bool {
  claim result == (@pings == 0) and @draft == if result { draft } else { old @draft }
  claim identical(self, Survey { ..old self, draft: @draft })

  if @pings > 0 { return false }
  @draft = draft
  true
}

// Returns what was still in progress when the pings stopped.
pub fn Survey.finish(edit self) -> News {
  claim @answered == old @answered and @draft == old @draft
  claim result.has_only_real_dropoff(@answered) and result.has_only_midwater_schools(@answered)

  News { dropoff: @slopes.finish(), schools: @fish.finish() }
}
