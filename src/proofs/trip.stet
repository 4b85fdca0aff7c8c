part of trip

spec fn people_at(floors: [Floor], position: Int) -> Int { floors.get(position)?.people else 0 }

spec fn headcount(floors: [Floor]) -> Int { floors.sum(floor => floor.people) }

// How many of the loads that begin with `picks` stop at this floor.
spec fn loads_stopping_at(floor: Int, floors: [Floor], picks: [Int], riders_left: Int) -> Int {
  missing = if picks.has(floor) {
    0
  } else {
    power(headcount(floors) - people_at(floors, floor), riders_left)
  }

  power(headcount(floors), riders_left) - missing
}

proof fn headcount_by_position(floors: [Floor], count: Int) {
  require 0 <= count <= floors.size
  claim range_list(0, count).sum(pick => people_at(floors, pick)) == headcount(floors[..count])

  if count > 0 { headcount_by_position(floors, count - 1) }
}

// Those loads are the ones for each pick that the next rider could make.
proof fn one_more_rider(floor: Int, floors: [Floor], picks: [Int], riders_left: Int) {
  require 0 <= floor < floors.size, riders_left > 0
  claim loads_stopping_at(floor, floors, picks, riders_left)
    == range_list(0, floors.size).sum(pick => {
      people_at(floors, pick) * loads_stopping_at(floor, floors, picks + [pick], riders_left - 1)
    })

  positions = range_list(0, floors.size)
  if_elsewhere = loads_stopping_at(floor, floors, picks, riders_left - 1)
  headcount_by_position(floors, floors.size)
  sum_differs_at(
    positions,
    floor,
    pick => people_at(floors, pick)
      * loads_stopping_at(floor, floors, picks + [pick], riders_left - 1),
    pick => people_at(floors, pick) * if_elsewhere,
  )
}

proof fn stops_add_up_by_floor(floors: [Floor], picks: [Int], riders_left: Int) {
  require riders_left >= 0
  decreases riders_left
  claim stops_of_all_loads(floors, picks, riders_left)
    == range_list(0, floors.size).sum(floor => loads_stopping_at(floor, floors, picks, riders_left))

  positions = range_list(0, floors.size)
  if riders_left > 0 {
    prove every pick in positions {
      people_at(floors, pick) * stops_of_all_loads(floors, picks + [pick], riders_left - 1)
        == positions.sum(
          floor => people_at(floors, pick)
            * loads_stopping_at(floor, floors, picks + [pick], riders_left - 1)
        )
    } by {
      stops_add_up_by_floor(floors, picks + [pick], riders_left - 1)
      sum_scaled(
        positions,
        people_at(floors, pick),
        floor => loads_stopping_at(floor, floors, picks + [pick], riders_left - 1),
        floor => people_at(floors, pick)
          * loads_stopping_at(floor, floors, picks + [pick], riders_left - 1),
      )
    }

    prove every floor in positions {
      loads_stopping_at(floor, floors, picks, riders_left) == positions.sum(pick => {
        people_at(floors, pick) * loads_stopping_at(floor, floors, picks + [pick], riders_left - 1)
      })
    } by {
      one_more_rider(floor, floors, picks, riders_left)
    }

    sum_by_rows_or_columns(
      positions,
      positions,
      (pick, floor) => people_at(floors, pick)
        * loads_stopping_at(floor, floors, picks + [pick], riders_left - 1),
      pick => people_at(floors, pick) * stops_of_all_loads(floors, picks + [pick], riders_left - 1),
      floor => loads_stopping_at(floor, floors, picks, riders_left),
    )
  }
}
