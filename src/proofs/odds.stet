// Shows that counting loads a floor at a time, by who leaves there, agrees with counting them a
// rider at a time.
part of odds

spec fn stops_under(limit: Int, picks: [Int]) -> Int {
  decreases limit
  claim 0 <= result <= max(limit, 0)

  if limit <= 0 { return 0 }
  stops_under(limit - 1, picks) + if picks.has(limit - 1) { 1 } else { 0 }
}

// How many ways the remaining riders can pick floors under `limit`, so that the load makes that
// many stops there.
spec fn making(stops: Int, floors: [Floor], limit: Int, picks: [Int], riders_left: Int) -> Int {
  decreases riders_left

  if riders_left <= 0 {
    return if stops_under(limit, picks) == stops { 1 } else { 0 }
  }

  range_list(0, limit).sum(
    pick => people_at(floors, pick) * making(stops, floors, limit, picks + [pick], riders_left - 1)
  )
}

spec fn ending_at(stops: Int, floors: [Floor], position: Int, riders: Int) -> Int {
  making(stops, floors, position + 1, [], riders) - making(stops, floors, position, [], riders)
}

spec fn is_row(row: [Nat], width: Int, floors: [Floor], limit: Int, riders: Int) -> Bool {
  row.size == width
    and every stops, count in row { count.value() == making(stops, floors, limit, [], riders) }
}

spec fn is_table(counts: [List<Nat>], width: Int, floors: [Floor], limit: Int) -> Bool {
  every riders, row in counts { is_row(row, width, floors, limit, riders) }
}

proof fn no_picks_make_no_stops(limit: Int) {
  about stops_under(limit, [])
  claim stops_under(limit, []) == 0
}

proof fn stops_are_never_negative(
  stops: Int,
  floors: [Floor],
  limit: Int,
  picks: [Int],
  riders_left: Int,
) {
  about making(stops, floors, limit, picks, riders_left)

  decreases riders_left

  claim if stops < 0 { making(stops, floors, limit, picks, riders_left) == 0 }

  if riders_left > 0 and stops < 0 {
    prove every pick in range_list(0, limit) {
      making(stops, floors, limit, picks + [pick], riders_left - 1) == 0
    } by {
      stops_are_never_negative(stops, floors, limit, picks + [pick], riders_left - 1)
    }
  }
}

// This is Pascal's triangle.
spec fn choose(riders: Int, leaving: Int) -> Int {
  decreases riders
  claim if leaving > max(riders, 0) or leaving < 0 { result == 0 }
  claim if leaving == 0 { result == 1 }

  if riders <= 0 {
    return if leaving == 0 { 1 } else { 0 }
  }

  choose(riders - 1, leaving) + choose(riders - 1, leaving - 1)
}

spec fn ways_to_leave(riders: Int, leaving: Int, people: Int) -> Int {
  choose(riders, leaving) * power(people, leaving)
}

proof fn next_choice(riders: Int, leaving: Int) {
  require riders >= 0
  decreases riders
  claim choose(riders, leaving) * leaving == choose(riders, leaving - 1) * (riders - leaving + 1)

  if riders > 0 {
    next_choice(riders - 1, leaving)
    next_choice(riders - 1, leaving - 1)
  }
}

proof fn next_ways_are_exact(riders: Int, leaving: Int, people: Int) {
  require 1 <= leaving <= riders
  claim ways_to_leave(riders, leaving - 1, people) * (riders - leaving + 1) / leaving * people
    == ways_to_leave(riders, leaving, people)

  next_choice(riders, leaving)
  next = choose(riders, leaving) * power(people, leaving - 1)
  prove next * leaving / leaving == next
}

// Counts the loads of `riders` in which one to `most` of the first `free` riders leave at
// `position`, and the rest leave below it.
spec fn by_leaving(
  stops: Int,
  floors: [Floor],
  position: Int,
  riders: Int,
  free: Int,
  most: Int,
) -> Int {
  decreases most
  claim if stops <= 0 { result == 0 }

  if most <= 0 or stops <= 0 { return 0 }
  by_leaving(stops, floors, position, riders, free, most - 1)
    + ways_to_leave(free, most, people_at(floors, position)) * making(
      stops - 1,
      floors,
      position,
      [],
      riders - most,
    )
}

// The link between counting by rider and counting by floor. `free` riders have yet to choose
// between the floor at `position` and one below it, and `low` riders have chosen one below.
spec fn mixed(
  stops: Int,
  floors: [Floor],
  position: Int,
  picks: [Int],
  free: Int,
  low: Int,
  is_picked: Bool,
) -> Int {
  decreases free

  if free <= 0 {
    return making(if is_picked { stops - 1 } else { stops }, floors, position, picks, low)
  }

  mixed(stops, floors, position, picks, free - 1, low + 1, is_picked)
    + people_at(floors, position) * mixed(stops, floors, position, picks, free - 1, low, true)
}

proof fn mixed_by_rider(
  stops: Int,
  floors: [Floor],
  position: Int,
  picks: [Int],
  free: Int,
  low: Int,
  is_picked: Bool,
) {
  require free >= 0, low >= 0
  decreases free
  claim mixed(stops, floors, position, picks, free, low + 1, is_picked)
    == range_list(0, position).sum(
      pick => people_at(floors, pick)
        * mixed(stops, floors, position, picks + [pick], free, low, is_picked)
    )

  if free > 0 {
    mixed_by_rider(stops, floors, position, picks, free - 1, low + 1, is_picked)
    mixed_by_rider(stops, floors, position, picks, free - 1, low, true)
    sum_combined(
      range_list(0, position),
      pick => people_at(floors, pick)
        * mixed(stops, floors, position, picks + [pick], free, low, is_picked),
      pick => people_at(floors, pick)
        * mixed(stops, floors, position, picks + [pick], free - 1, low + 1, is_picked),
      people_at(floors, position),
      pick => people_at(floors, pick)
        * mixed(stops, floors, position, picks + [pick], free - 1, low, true),
      0,
      _ => 0,
    )
  }
}

proof fn same_picks_same_stops(limit: Int, picks: [Int], others: [Int]) {
  require every position in 0..limit { picks.has(position) == others.has(position) }
  decreases limit
  claim stops_under(limit, picks) == stops_under(limit, others)

  if limit > 0 { same_picks_same_stops(limit - 1, picks, others) }
}

proof fn making_is_mixed(
  stops: Int,
  floors: [Floor],
  position: Int,
  picks: [Int],
  low_picks: [Int],
  free: Int,
) {
  require position >= 0, free >= 0
  require every below in 0..position { picks.has(below) == low_picks.has(below) }
  decreases free
  claim making(stops, floors, position + 1, picks, free)
    == mixed(stops, floors, position, low_picks, free, 0, picks.has(position))

  if free == 0 {
    same_picks_same_stops(position, picks, low_picks)
  } else {
    is_picked = picks.has(position)
    prove every pick in range_list(0, position) {
      making(stops, floors, position + 1, picks + [pick], free - 1)
        == mixed(stops, floors, position, low_picks + [pick], free - 1, 0, is_picked)
    } by {
      making_is_mixed(stops, floors, position, picks + [pick], low_picks + [pick], free - 1)
    }

    making_is_mixed(stops, floors, position, picks + [position], low_picks, free - 1)
    mixed_by_rider(stops, floors, position, low_picks, free - 1, 0, is_picked)
    sum_same(
      range_list(0, position),
      pick => people_at(floors, pick)
        * making(stops, floors, position + 1, picks + [pick], free - 1),
      pick => people_at(floors, pick)
        * mixed(stops, floors, position, low_picks + [pick], free - 1, 0, is_picked),
    )
  }
}

proof fn one_more_free_rider(
  stops: Int,
  floors: [Floor],
  position: Int,
  riders: Int,
  free: Int,
  most: Int,
) {
  require free >= 1, most >= 1
  decreases most
  claim by_leaving(stops, floors, position, riders, free, most)
    == by_leaving(stops, floors, position, riders, free - 1, most) + people_at(floors, position) * (
      making(stops - 1, floors, position, [], riders - 1)
        + by_leaving(stops, floors, position, riders - 1, free - 1, most - 1)
    )

  people = people_at(floors, position)
  prove ways_to_leave(free, most, people)
    == ways_to_leave(free - 1, most, people) + people * ways_to_leave(free - 1, most - 1, people)
  if most > 1 {
    one_more_free_rider(stops, floors, position, riders, free, most - 1)
  }
}

proof fn mixed_by_leaving(
  stops: Int,
  floors: [Floor],
  position: Int,
  free: Int,
  low: Int,
  is_picked: Bool,
  most: Int,
) {
  require 0 <= free <= most
  decreases free
  claim mixed(stops, floors, position, [], free, low, is_picked)
    == making(if is_picked { stops - 1 } else { stops }, floors, position, [], free + low)
      + by_leaving(stops, floors, position, free + low, free, most)

  if free == 0 {} else {
    mixed_by_leaving(stops, floors, position, free - 1, low + 1, is_picked, most)
    mixed_by_leaving(stops, floors, position, free - 1, low, true, most - 1)
    one_more_free_rider(stops, floors, position, free + low, free, most)
  }
}

proof fn ending_by_leaving(stops: Int, floors: [Floor], position: Int, riders: Int) {
  require position >= 0, riders >= 0
  claim ending_at(stops, floors, position, riders)
    == by_leaving(stops, floors, position, riders, riders, riders)

  making_is_mixed(stops, floors, position, [], [], riders)
  mixed_by_leaving(stops, floors, position, riders, 0, false, riders)
}
