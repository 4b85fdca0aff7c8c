// Restates what clearing.stet claims of a list of cars in terms of the building.
part of zone_times

spec fn is_clearing_for(
  building: Building,
  floors: [Floor],
  positions: [CarPosition],
  clearing: Clearing,
) -> Bool {
  clears(building, floors, positions, clearing)
    and takes_at_least(building, floors, positions, clearing.seconds)
}

spec fn is_round_trip(seconds: Fraction, building: Building, floors: [Floor], riders: Int) -> Bool {
  seconds.numerator.value() == all_trips(building, floors, riders)
    and seconds.denominator.value() == load_count(floors, riders)
}

spec fn stands_for(car: Car, building: Building, floors: [Floor], position: Int) -> Bool {
  car.capacity == capacity_of(building, position)
    and is_round_trip(car.round_trip, building, floors, car.capacity)
}

// The cars are the building's at these positions, and in the same order.
spec fn stand_for(
  cars: [Car],
  building: Building,
  floors: [Floor],
  positions: [CarPosition],
) -> Bool {
  positions.size == cars.size
    and (every at, car in cars { stands_for(car, building, floors, positions[at]) })
    and every high in 0..positions.size {
      every low in 0..high { positions[low] < positions[high] }
    }
}

proof fn same_seats(
  building: Building,
  positions: [CarPosition],
  cars: [Car],
  trips: [Size],
  count: Int,
) {
  require positions.size == cars.size, trips.size == cars.size, 0 <= count <= cars.size
  require every at, car in cars { car.capacity == capacity_of(building, positions[at]) }
  claim seats(cars[..count], trips[..count])
    == range_list(0, count).sum(at => capacity_of(building, positions[at]) * trips[at])

  if count > 0 { same_seats(building, positions, cars, trips, count - 1) }
}

proof fn same_loading(
  building: Building,
  floors: [Floor],
  positions: [CarPosition],
  cars: [Car],
  loading: Loading,
) {
  require stand_for(cars, building, floors, positions)
  claim is_loading(headcount(floors), cars, loading)
    == (carries_exactly(building, floors, positions, loading)
      and every at in 0..cars.size { keeps_its_turn(building, floors, positions, loading, at) })

  trips = loading.trips
  last = loading.last_index
  if trips.size == cars.size and last < cars.size {
    same_seats(building, positions, cars, trips, cars.size)
    prove every at in 0..cars.size {
      keeps_its_turn(building, floors, positions, loading, at)
        == (at == last
          or (loads_before(cars, last, trips[last] - 1, at, trips[at])
            and (trips[at] == 0 or loads_before(cars, at, trips[at] - 1, last, trips[last] - 1))))
    }
  }
}

proof fn same_finish(
  building: Building,
  floors: [Floor],
  positions: [CarPosition],
  cars: [Car],
  loading: Loading,
  last_trip: Fraction,
  seconds: Fraction,
) {
  require stand_for(cars, building, floors, positions), loading.trips.size == cars.size
  require is_round_trip(last_trip, building, floors, loading.last_riders)
  claim are_back_by(cars, loading, last_trip, seconds) == every at in 0..cars.size {
    finishes_by(building, floors, positions, loading, at, seconds)
  }
}

proof fn clearing_for_the_building(
  building: Building,
  floors: [Floor],
  positions: [CarPosition],
  cars: [Car],
  last_trip: Fraction,
  clearing: Clearing,
) {
  require stand_for(cars, building, floors, positions)
  require is_loading(headcount(floors), cars, clearing.loading)
  require is_round_trip(last_trip, building, floors, clearing.loading.last_riders)
  require every seconds: Fraction {
    are_back_by(cars, clearing.loading, last_trip, seconds) == at_most(clearing.seconds, seconds)
  }

  claim is_clearing_for(building, floors, positions, clearing)

  same_loading(building, floors, positions, cars, clearing.loading)
  same_finish(building, floors, positions, cars, clearing.loading, last_trip, clearing.seconds)
  prove every other: Clearing {
    if clears(building, floors, positions, other) { at_most(clearing.seconds, other.seconds) }
  } by {
    loading_is_unique(headcount(floors), cars, clearing.loading, other.loading)
    same_finish(building, floors, positions, cars, clearing.loading, last_trip, other.seconds)
  }
}
