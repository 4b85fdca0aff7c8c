part of trip

// How many of the loads that begin with `picks` stop at this floor.
spec fn loads_stopping_at(floor: Int, floors: [Floor], picks: [Int], riders_left: Int) -> Int {
  missing = if picks.has(floor) {
    0
  } else {
    power(headcount(floors) - people_at(floors, floor), riders_left)
  }

  power(headcount(floors), riders_left) - missing
}

// Those loads are the ones for each pick that the next rider could make.
proof fn one_more_rider(floor: Int, floors: [Floor], picks: [Int], riders_left: Int) {
  require 0 <= floor < floors.size, riders_left > 0
  claim loads_stopping_at(floor, floors, picks, riders_left)
    == range_list(0, floors.size).sum(pick => {
      people_at(floors, pick) * loads_stopping_at(floor, floors, picks + [pick], riders_left - 1)
    })

  positions = range_list(0, floors.size)
  if_elsewhere = loads_stopping_at(floor, floors, picks, riders_left - 1)
  headcount_by_position(floors, floors.size)
  sum_differs_at(
    positions,
    floor,
    pick => people_at(floors, pick)
      * loads_stopping_at(floor, floors, picks + [pick], riders_left - 1),
    pick => people_at(floors, pick) * if_elsewhere,
  )
}

proof fn stops_add_up_by_floor(floors: [Floor], picks: [Int], riders_left: Int) {
  require riders_left >= 0
  decreases riders_left
  claim over_loads(:stop_count, floors, picks, riders_left)
    == range_list(0, floors.size).sum(floor => loads_stopping_at(floor, floors, picks, riders_left))

  positions = range_list(0, floors.size)
  if riders_left > 0 {
    prove every pick in positions {
      people_at(floors, pick) * over_loads(:stop_count, floors, picks + [pick], riders_left - 1)
        == positions.sum(
          floor => people_at(floors, pick)
            * loads_stopping_at(floor, floors, picks + [pick], riders_left - 1)
        )
    } by {
      stops_add_up_by_floor(floors, picks + [pick], riders_left - 1)
    }

    prove every floor in positions {
      loads_stopping_at(floor, floors, picks, riders_left) == positions.sum(pick => {
        people_at(floors, pick) * loads_stopping_at(floor, floors, picks + [pick], riders_left - 1)
      })
    } by {
      one_more_rider(floor, floors, picks, riders_left)
    }

    sum_by_rows_or_columns(
      positions,
      positions,
      (pick, floor) => people_at(floors, pick)
        * loads_stopping_at(floor, floors, picks + [pick], riders_left - 1),
      pick => people_at(floors, pick)
        * over_loads(:stop_count, floors, picks + [pick], riders_left - 1),
      floor => loads_stopping_at(floor, floors, picks, riders_left),
    )
  }
}

// Adds up the highest floors of the loads that begin with `picks` and stay under this position.
spec fn height_under(limit: Int, floors: [Floor], picks: [Int], riders_left: Int) -> Int {
  decreases limit

  if limit <= 0 { return 0 }
  ending_here = loads_under(limit, floors, picks, riders_left)
    - loads_under(limit - 1, floors, picks, riders_left)
  height_under(limit - 1, floors, picks, riders_left) + number_at(floors, limit - 1) * ending_here
}

proof fn height_under_by_rider(limit: Int, floors: [Floor], picks: [Int], riders_left: Int) {
  require 0 <= limit <= floors.size, riders_left > 0
  decreases limit
  claim height_under(limit, floors, picks, riders_left) == range_list(0, floors.size).sum(
    pick => people_at(floors, pick) * height_under(limit, floors, picks + [pick], riders_left - 1)
  )

  if limit > 0 {
    positions = range_list(0, floors.size)
    rest = riders_left - 1
    height_under_by_rider(limit - 1, floors, picks, riders_left)
    loads_under_by_rider(limit, floors, picks, riders_left)

    // The loads that stay below the top floor split by the next rider's pick in the same way.
    loads_under_by_rider(limit - 1, floors, picks, riders_left)
    sum_combined(
      positions,
      pick => people_at(floors, pick) * height_under(limit, floors, picks + [pick], rest),
      pick => people_at(floors, pick) * height_under(limit - 1, floors, picks + [pick], rest),
      number_at(floors, limit - 1),
      pick => people_at(floors, pick) * loads_under(limit, floors, picks + [pick], rest),
      -number_at(floors, limit - 1),
      pick => people_at(floors, pick) * loads_under(limit - 1, floors, picks + [pick], rest),
    )
  }
}

proof fn height_of_one_load(limit: Int, floors: [Floor], load: [Int]) {
  require 0 <= limit <= floors.size
  decreases limit
  claim height_under(limit, floors, load, 0)
    == if reach(load) <= limit { number_at(floors, reach(load) - 1) } else { 0 }

  if limit > 0 { height_of_one_load(limit - 1, floors, load) }
}

proof fn heights_add_up_by_floor(floors: [Floor], picks: [Int], riders_left: Int) {
  require rises(floors), is_load(floors, picks), riders_left >= 0
  decreases riders_left
  claim over_loads(:highest_floor, floors, picks, riders_left)
    == height_under(floors.size, floors, picks, riders_left)

  if riders_left == 0 {
    height_of_one_load(floors.size, floors, picks)
    highest_is_last_reached(floors, picks)
  } else {
    height_under_by_rider(floors.size, floors, picks, riders_left)
    prove every pick in range_list(0, floors.size) {
      over_loads(:highest_floor, floors, picks + [pick], riders_left - 1)
        == height_under(floors.size, floors, picks + [pick], riders_left - 1)
    } by {
      heights_add_up_by_floor(floors, picks + [pick], riders_left - 1)
    }
  }
}

proof fn round_trips_add_up_by_part(
  floors: [Floor],
  picks: [Int],
  riders_left: Int,
  timing: Timing,
) {
  require riders_left >= 0
  decreases riders_left
  claim over_loads(:round_trip(timing), floors, picks, riders_left)
    == fixed_seconds(picks.size + riders_left, timing) * load_count(floors, riders_left)
      + 2 * timing.travel * over_loads(:highest_floor, floors, picks, riders_left)
      + timing.doors * over_loads(:stop_count, floors, picks, riders_left)

  if riders_left > 0 {
    positions = range_list(0, floors.size)
    rest = riders_left - 1
    fixed = fixed_seconds(picks.size + riders_left, timing) * load_count(floors, rest)
    prove every pick in positions {
      over_loads(:round_trip(timing), floors, picks + [pick], rest)
        == fixed
          + 2 * timing.travel * over_loads(:highest_floor, floors, picks + [pick], rest)
          + timing.doors * over_loads(:stop_count, floors, picks + [pick], rest)
    } by {
      round_trips_add_up_by_part(floors, picks + [pick], rest, timing)
    }

    headcount_by_position(floors, floors.size)
    sum_scaled(
      positions,
      fixed,
      pick => people_at(floors, pick),
      pick => people_at(floors, pick) * fixed,
    )
    sum_combined(
      positions,
      pick => people_at(floors, pick)
        * over_loads(:round_trip(timing), floors, picks + [pick], rest),
      pick => people_at(floors, pick) * fixed,
      2 * timing.travel,
      pick => people_at(floors, pick) * over_loads(:highest_floor, floors, picks + [pick], rest),
      timing.doors,
      pick => people_at(floors, pick) * over_loads(:stop_count, floors, picks + [pick], rest),
    )
  }
}

// The part of a round trip that doesn't depend on where the riders go.
spec fn fixed_seconds(riders: Int, timing: Timing) -> Int {
  timing.doors + 2 * riders * timing.boarding
}
