part of loads

pub spec fn is_load(floors: [Floor], load: [Int]) -> Bool {
  every pick in load { 0 <= pick < floors.size }
}

// The position just above the highest pick.
pub spec fn reach(load: [Int]) -> Int {
  claim result >= 0 and every pick in load { pick < result }

  last = load.last() else return 0
  max(reach(load[..load.size - 1]), last + 1)
}

// How many of the loads that begin with `picks` stay under this position.
pub spec fn loads_under(limit: Int, floors: [Floor], picks: [Int], riders_left: Int) -> Int {
  if reach(picks) <= limit <= floors.size { load_count(floors[..limit], riders_left) } else { 0 }
}

pub proof fn headcount_by_position(floors: [Floor], count: Int) {
  require 0 <= count <= floors.size
  claim range_list(0, count).sum(pick => people_at(floors, pick)) == headcount(floors[..count])

  if count > 0 { headcount_by_position(floors, count - 1) }
}

pub proof fn sum_combined(
  positions: [Int],
  whole: fn(Int) -> Int,
  first: fn(Int) -> Int,
  second_factor: Int,
  second: fn(Int) -> Int,
  third_factor: Int,
  third: fn(Int) -> Int,
) {
  require every at in positions {
    whole(at) == first(at) + second_factor * second(at) + third_factor * third(at)
  }

  claim positions.sum(whole)
    == positions.sum(first)
      + second_factor * positions.sum(second)
      + third_factor * positions.sum(third)
}

pub proof fn loads_under_by_rider(limit: Int, floors: [Floor], picks: [Int], riders_left: Int) {
  require 0 <= limit <= floors.size, riders_left > 0
  claim loads_under(limit, floors, picks, riders_left) == range_list(0, floors.size).sum(
    pick => people_at(floors, pick) * loads_under(limit, floors, picks + [pick], riders_left - 1)
  )

  if_under = loads_under(limit, floors, picks, riders_left - 1)
  headcount_by_position(floors, limit)
  prove every count in 0..=floors.size {
    range_list(0, count).sum(
      pick => people_at(floors, pick) * loads_under(limit, floors, picks + [pick], riders_left - 1)
    ) == if_under * range_list(0, min(count, limit)).sum(pick => people_at(floors, pick))
  }
}

pub proof fn highest_is_last_reached(floors: [Floor], load: [Int]) {
  require rises(floors), is_load(floors, load)
  claim reach(load) <= floors.size
  claim highest_of(floors, load) == number_at(floors, reach(load) - 1)

  if load.size > 0 { highest_is_last_reached(floors, load[..load.size - 1]) }
}
