// Finds the best way to divide floors among cars. It only knows floors by their positions, from 0
// up, and cars as groups. It takes the clearing times from a table.
part proofs/division

import ./building { CarCount, max_cars }
import ./fraction { Fraction, at_most, whole }
import ./group { Group, all_running, has_position }

// The floors in `start..end`, and the cars that serve them.
pub data Zone { start: Size, end: Size, group: Group } where start < end, group != 0

// Floors in `start..end` that have to be one zone, with exactly these cars if there are any.
pub data FixedZone { start: Size, end: Size, group: Group? } where start < end

// A zone has to be the fixed one, or else stay off its floors. That keeps other zones from its cars
// too, since a division puts each car in just one place.
fn FixedZone.allows(self, zone: Zone) -> Bool {
  claim result == (@is_kept_by(zone) or @is_apart_from(zone))

  if zone.end <= @start or @end <= zone.start { return true }
  zone.start == @start and zone.end == @end and zone.group == (@group else zone.group)
}

pub spec fn FixedZone.is_kept_by(self, zone: Zone) -> Bool {
  zone.start == @start and zone.end == @end and (@group is none or @group == zone.group)
}

// The clearing time of every zone that some division could have.
pub type Times { pub readonly floor_count: Size, by_zone: List<List<List<Fraction>>> }

// `by_group(start, end)` returns those floors' time for each group of cars, from group 1 up.
pub fn Times.new(floor_count: Size, by_group: pure fn(Size, Size) -> List<Fraction>) -> Times {
  claim result.floor_count == floor_count
  claim every zone: Zone {
    if zone.end <= floor_count {
      result.listed(zone) == by_group(zone.start, zone.end).get(zone.group - 1)
    }
  }

  by_zone = List.filled_by(floor_count, last => {
    List.filled_by(last + 1, start => by_group(start, last + 1))
  })

  Times { floor_count, by_zone }
}

pub fn Times.of(self, zone: Zone) -> read Fraction {
  claim @listed(zone) == result

  @by_zone[zone.end - 1][zone.start][zone.group - 1]
}

pub spec fn Times.listed(self, zone: Zone) -> Fraction? {
  by_start = try @by_zone.get(zone.end - 1)
  by_group = try by_start.get(zone.start)
  by_group.get(zone.group - 1)
}

pub spec fn Times.is_clear_by(self, zone: Zone, seconds: Fraction) -> Bool {
  @listed(zone) is some(time) and at_most(time, seconds)
}

pub spec fn Times.needs_at_least(self, zone: Zone, seconds: Fraction) -> Bool {
  @listed(zone) is some(time) and at_most(seconds, time)
}

// The zones are stacked from the bottom floor to the top, and share out exactly these cars.
pub spec fn divides(zones: [Zone], floor_count: Int, group: Group) -> Bool {
  top = zones.last() else return floor_count == 0 and group == 0
  top.end == floor_count
    and (top.group & group) == top.group
    and divides(zones[..zones.size - 1], top.start, group - top.group)
}

// Such zones leave out no floor, and put each car in just one place.
pub proof fn division_covers_all(zones: [Zone], floor_count: Int, group: Group) {
  require divides(zones, floor_count, group)
  claim every zone in zones { zone.end <= floor_count and zone.group <= group }
  claim every floor in 0..floor_count {
    any zone in zones { zone.start <= floor < zone.end }
  }

  claim every i in 0..zones.size {
    every j in i + 1..zones.size { zones[i].end <= zones[j].start }
  }

  claim every position in 0..max_cars {
    zones.count(zone => has_position(zone.group, position))
      == if has_position(group, position) { 1 } else { 0 }
  }

  if zones.last() is some(top) {
    division_covers_all(zones[..zones.size - 1], top.start, group - top.group)
  }
}

// Each fixed zone is one of these zones.
pub spec fn keeps(zones: [Zone], fixed: [FixedZone]) -> Bool {
  every wanted in fixed {
    any zone in zones { wanted.is_kept_by(zone) }
  }
}

// Zones from the lowest up, and the clearing time of the slowest.
pub data Division { zones: List<Zone>, slowest: Fraction }

// Of the divisions of all the floors and cars that keep the fixed zones, returns the one whose
// slowest zone clears soonest. There has to be one.
//
// Under its top zone, a best division can use the best one for the floors and cars that are left.
// So this finds those for more and more floors, and has no need to list every division.
pub fn best_division(times: Times, running_count: CarCount, fixed: [FixedZone]) -> Division {
  require times.floor_count > 0, fixed.all(zone => zone.end <= times.floor_count)
  claim divides(result.zones, times.floor_count, all_running(running_count))
  claim keeps(result.zones, fixed)
  claim every zone in result.zones { times.is_clear_by(zone, result.slowest) }

  // No such division does better.
  claim every rival: List<Zone> {
    if divides(rival, times.floor_count, all_running(running_count)) and keeps(rival, fixed) {
      any zone in rival { times.needs_at_least(zone, result.slowest) }
    }
  }

  everyone = all_running(running_count)
  prove every zones: List<Zone> {
    if divides(zones, times.floor_count, everyone) {
      are_allowed(zones, fixed) == keeps(zones, fixed)
    }
  } by {
    allowed_zones_keep_the_fixed(zones, times.floor_count, everyone, fixed)
  }

  no_zones = Division { zones: [], slowest: whole(0) }

  // best[end][group] divides the floors below `end` among exactly those cars, if that can be done.
  var best = List<List<Division?>>()
  best.push(List.filled_by(everyone + 1, group => if group == 0 { no_zones } else { none }))
  for done in 0..times.floor_count {
    invariant best.size == done + 1 and all_best(best, everyone, times, fixed)

    best.push(
      List.filled_by(everyone + 1, group => best_with_one_more_floor(best, group, times, fixed))
    )
  }

  best[times.floor_count][everyone] else panic("some division keeps the fixed zones")
}

// Tries every top zone that's allowed for the lowest `best.size` floors.
fn best_with_one_more_floor(
  best: [List<Division?>],
  group: Group,
  times: Times,
  fixed: [FixedZone],
) -> Division? {
  proved require best.size > 0 and all_best(best, group, times, fixed)
  claim is_best(result, best.size, group, times, fixed)

  var winner: Division? = none
  for start in 0..best.size {
    // Going down gives the top zone the last cars, when it makes no difference.
    for top_group in reverse 1..group + 1 {
      invariant is_sound(winner, best.size, group, times, fixed)
      invariant every tried in 0..start { has_tried(winner, best, group, tried, 1, times, fixed) }
      invariant has_tried(winner, best, group, start, top_group, times, fixed)

      if (top_group & group) != top_group { continue }
      top = Zone { start, end: best.size, group: top_group }
      if not fixed.all(zone => zone.allows(top)) { continue }
      below = best[start][group - top_group] else continue
      candidate = below.with_top(top, times)
      if winner is some(leader) and not candidate.beats(leader, times) { continue }
      winner = candidate
    }
  }

  proof trying_every_top_is_enough(winner, best, group, times, fixed)
  winner
}

fn Division.with_top(self, top: Zone, times: Times) -> Division {
  claim result.zones == @zones + [top]
  claim at_most(@slowest, result.slowest) and times.is_clear_by(top, result.slowest)
  claim result.slowest == @slowest or times.listed(top) == result.slowest

  slowest = if @slowest.is_at_most(times.of(top)) { times.of(top) } else { @slowest }
  Division { zones: @zones + [top], slowest }
}

fn Division.beats(self, other: Division, times: Times) -> Bool {
  claim if result { at_most(@slowest, other.slowest) } else { at_most(other.slowest, @slowest) }

  if not @slowest.is_at_most(other.slowest) { return false }
  not other.slowest.is_at_most(@slowest) or @wins_tie(other, times)
}

// A tie goes to the quicker second-slowest zone, and so on, and then to the fewer zones.
fn Division.wins_tie(self, other: Division, times: Times) -> Bool {
  theirs = other.slowest_first(times)
  for rank, zone in @slowest_first(times) {
    rival = theirs.get(rank) else return false
    if not times.of(zone).is_at_most(times.of(rival)) { return false }
    if not times.of(rival).is_at_most(times.of(zone)) { return true }
  }

  @zones.size < theirs.size
}

fn Division.slowest_first(self, times: Times) -> List<Zone> {
  var zones = copy @zones
  zones.sort_with((a, b) => not times.of(a).is_at_most(times.of(b)))
  zones
}
