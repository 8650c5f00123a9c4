// Groups the patches of successive pings into schools.
import ./patches { Patch }
import ./ping { Depth, Spot, follows_closely }

// A group is a school once it has shown in this many pings, and has been this thick in one.
const min_hits = 3
const min_thickness = 50

const max_misses = 2  // the pings in a row that a group may be missing from

pub data School { first: Spot, latest: Patch, thickest: Patch }

// Whether its patches have the depths, if any, that were answered for pings that are in its span.
pub spec fn School.is_in(self, answered: [Depth?]) -> Bool {
  @latest.over.is_in(answered)
    and @thickest.over.is_in(answered)
    and @first.number <= @thickest.over.number <= @latest.over.number
}

pub type Event =
  | below(id: Int, school: School)
  | passed(id: Int, school: School)
  | joined(id: Int, into: Int)
  | withdrawn(id: Int)

pub spec fn Event.is_in(self, answered: [Depth?]) -> Bool {
  match self {
    :below(_, school) | :passed(_, school) => school.is_in(answered)
    :joined(_, _) | :withdrawn(_) => true
  }
}

// A group gets its id when it's first reported.
type Group { id: Int?, hits: Int, school: School }

pub type Finder { groups: List<Group> = [], last_id: Int = 0 }

pub fn Finder.new() -> Finder { Finder {} }

pub spec fn Finder.is_in(self, answered: [Depth?]) -> Bool {
  every group in @groups { group.school.is_in(answered) }
}

// Takes the patches of the ping with this number. `answered` has the depths up to that ping's.
pub fn Finder.add(
  edit self,
  number: Int,
  found: [Patch],
  answered: ProofOnly<List<Depth?>>,
) -> List<Event> {
  proved require @is_in(answered)
  proved require every patch in found {
    patch.over.is_in(answered) and patch.over.number == answered.size
  }

  claim @is_in(answered) and every event in result { event.is_in(answered) }
  claim every event in result {
    if event is :below(_, school) { found.has(school.latest) }
  }

  var events = List<Event>(), groups = List<Group>()
  var continued = List.filled(found.size, List<Group>())
  for group in @groups {
    invariant every parts in continued {
      every part in parts { part.school.is_in(answered) }
    }

    if group.successor(found) is some(at) {
      continued[at].push(group)
    } else if number - group.school.latest.over.number <= max_misses {
      groups.push(group)
    } else if group.id is some(id) {
      events.push(:passed(id, group.school))
    }
  }

  for at, patch in found {
    var group = combine(continued[at], patch)
    if group.id is none and group.is_school() {
      @last_id += 1
      group.id = @last_id
    }

    if group.id is some(id) {
      for part in continued[at] {
        if part.id is some(other) and other != id { events.push(:joined(other, id)) }
      }

      events.push(:below(id, group.school))
    }

    groups.push(group)
  }

  @groups = groups
  events
}

// Drops the groups that may have been the seabed, now that it has been found at this depth.
pub fn Finder.withdraw(edit self, seabed: Depth) -> List<Event> {
  ids = @groups.filter_map(group => if group.may_be_seabed(seabed) { group.id } else { none })
  @groups.retain(group => not group.may_be_seabed(seabed))
  ids.sorted().map(id => Event.withdrawn(id))
}

pub fn Finder.finish(edit self) -> List<Event> {
  replace(edit @groups, []).filter_map(group => Event.passed(try group.id, group.school))
}

fn Group.is_school(self) -> Bool {
  @hits >= min_hits and @school.thickest.thickness() >= min_thickness
}

fn Group.may_be_seabed(self, seabed: Depth) -> Bool {
  @school.latest.over.depth is none and seabed <= @school.latest.bottom
}

// Returns the position of the patch that carries this group on. If a school splits, the other parts
// start groups of their own.
fn Group.successor(self, found: [Patch]) -> Int? {
  latest = @school.latest
  at = try found.find_max_by(patch => patch.overlap(latest))
  is_near = found[at].overlap(latest) >= -patches.reach
  if is_near and follows_closely(latest.over.time, found[at].over.time) { at } else { none }
}

// Makes one group of a patch and the groups that it carries on. It keeps the oldest id.
fn combine(parts: [Group], patch: Patch) -> Group {
  claim result.school.latest == patch
  claim result.school.thickest == patch
    or any part in parts { result.school.thickest == part.school.thickest }
  claim result.school.first.number <= patch.over.number
  claim every part in parts { result.school.first.number <= part.school.first.number }

  var school = School { first: patch.over, latest: patch, thickest: patch }, hits = 1
  for part in parts {
    School { first, thickest, .. } = part.school
    if first.number < school.first.number { school.first = first }
    if thickest.thickness() > school.thickest.thickness() { school.thickest = thickest }
    hits = max(hits, part.hits + 1)
  }

  Group { id: parts.filter_map(part => part.id).min(), hits, school }
}
