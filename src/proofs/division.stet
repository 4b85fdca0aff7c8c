part of division

spec fn FixedZone.is_apart_from(self, zone: Zone) -> Bool {
  zone.end <= @start or @end <= zone.start
}

spec fn is_allowed(zone: Zone, fixed: [FixedZone]) -> Bool {
  every wanted in fixed { wanted.is_kept_by(zone) or wanted.is_apart_from(zone) }
}

spec fn are_allowed(zones: [Zone], fixed: [FixedZone]) -> Bool {
  every zone in zones { is_allowed(zone, fixed) }
}

// The search looks at one zone at a time. That's enough, since some zone has each fixed zone's
// first floor, and no two zones overlap.
proof fn allowed_zones_keep_the_fixed(
  zones: [Zone],
  floor_count: Int,
  group: Group,
  fixed: [FixedZone],
) {
  require divides(zones, floor_count, group), every wanted in fixed { wanted.end <= floor_count }
  claim are_allowed(zones, fixed) == keeps(zones, fixed)
}

// The entry, if there is one, divides these floors and cars into zones that are allowed, and is
// done by the time that it gives.
spec fn is_sound(
  entry: Division?,
  floor_count: Int,
  group: Group,
  times: Times,
  fixed: [FixedZone],
) -> Bool {
  found = entry else return true
  divides(found.zones, floor_count, group)
    and are_allowed(found.zones, fixed)
    and every zone in found.zones { times.is_clear_by(zone, found.slowest) }
}

spec fn is_no_worse_than(entry: Division?, rival: [Zone], times: Times) -> Bool {
  found = entry else return false
  found.slowest.numerator.value() == 0 and rival.is_empty()
    or any zone in rival { times.needs_at_least(zone, found.slowest) }
}

spec fn is_best(
  entry: Division?,
  floor_count: Int,
  group: Group,
  times: Times,
  fixed: [FixedZone],
) -> Bool {
  is_sound(entry, floor_count, group, times, fixed) and every rival: List<Zone> {
    if divides(rival, floor_count, group) and are_allowed(rival, fixed) {
      is_no_worse_than(entry, rival, times)
    }
  }
}

spec fn all_best(
  best: [List<Division?>],
  largest_group: Group,
  times: Times,
  fixed: [FixedZone],
) -> Bool {
  every floor_count, row in best {
    row.size > largest_group and every group in 0..largest_group + 1 {
      is_best(row[group], floor_count, group, times, fixed)
    }
  }
}

// The winner is no slower than `top` over the best division of what `top` leaves, if `top` is
// allowed.
spec fn has_tried_top(
  winner: Division?,
  below: Division?,
  top: Zone,
  times: Times,
  fixed: [FixedZone],
) -> Bool {
  if not is_allowed(top, fixed) { return true }
  rest = below else return true
  found = winner else return false
  top_time = times.listed(top) else return false
  at_most(found.slowest, rest.slowest) or at_most(found.slowest, top_time)
}

// That holds for each top zone that has this start, and this group of cars or a later one.
spec fn has_tried(
  winner: Division?,
  best: [List<Division?>],
  group: Group,
  start: Int,
  first_top_group: Int,
  times: Times,
  fixed: [FixedZone],
) -> Bool {
  0 <= start < best.size
    and best.size <= 1 << 48
    and group < best[start].size
    and every top_group in max(first_top_group, 1)..group + 1 {
      if (top_group & group) == top_group {
        has_tried_top(
          winner,
          best[start][group - top_group],
          Zone { start, end: best.size, group: top_group },
          times,
          fixed,
        )
      }
    }
}

proof fn trying_every_top_is_enough(
  winner: Division?,
  best: [List<Division?>],
  group: Group,
  times: Times,
  fixed: [FixedZone],
) {
  require best.size > 0, all_best(best, group, times, fixed)
  require is_sound(winner, best.size, group, times, fixed)
  require every start in 0..best.size { has_tried(winner, best, group, start, 1, times, fixed) }
  claim is_best(winner, best.size, group, times, fixed)

  prove every rival: List<Zone> {
    if divides(rival, best.size, group) and are_allowed(rival, fixed) {
      is_no_worse_than(winner, rival, times)
    }
  } by {
    top = rival[rival.size - 1]
    below = best[top.start][group - top.group]
    top_keeps_the_lead(winner, below, rival, times, fixed)
  }
}

proof fn top_keeps_the_lead(
  winner: Division?,
  below: Division?,
  rival: [Zone],
  times: Times,
  fixed: [FixedZone],
) {
  require rival.size > 0, is_no_worse_than(below, rival[..rival.size - 1], times)
  require is_allowed(rival[rival.size - 1], fixed)
  require has_tried_top(winner, below, rival[rival.size - 1], times, fixed)
  claim is_no_worse_than(winner, rival, times)
}
