part of plan

proof fn banks_are_stacked(banks: [Bank], zones: [Zone], floors: [Floor], end: Int, cars: Group) {
  require divides(zones, end, cars), 0 <= end <= floors.size, banks.size == zones.size
  require every i, zone in zones {
    zone.end <= floors.size and banks[i].floors == floors[zone.start..zone.end]
  }

  claim banks.flat_map(bank => bank.floors) == floors[..end]

  if zones.last() is some(top) {
    below = zones.size - 1
    banks_are_stacked(banks[..below], zones[..below], floors, top.start, cars - top.cars)
  }
}

spec fn cars_in(group: Group) -> List<Size> {
  if_in(group, 0) + if_in(group, 1) + if_in(group, 2) + if_in(group, 3)
}

spec fn if_in(group: Group, car: Size) -> List<Size> {
  if car < max_cars and has_car(group, car) { [car] } else { [] }
}

spec fn picked(cars: [Car], group: Group) -> List<Car> {
  if every car in cars_in(group) { car < cars.size } {
    cars_in(group).map(car => cars[car])
  } else {
    []
  }
}

// This is what `clear_zone` claims.
spec fn is_quickest(people: Int, cars: [Car], clearing: Clearing) -> Bool {
  clearing.trips.size == cars.size
    and seats(cars, clearing.trips) >= people
    and (every index, car in cars { is_back_by(car, clearing.trips[index], clearing.seconds) })
    and every trips: List<Size> {
      if trips.size == cars.size and seats(cars, trips) >= people {
        any index, car in cars { is_busy_until(car, trips[index], clearing.seconds) }
      }
    }
}

proof fn same_finish(
  car: Car,
  building: Building,
  floors: [Floor],
  index: Int,
  trips: Int,
  seconds: Fraction,
) {
  require stands_for(car, building, floors, index)
  claim is_back_by(car, trips, seconds) == finishes_by(building, floors, index, trips, seconds)

  same_order(
    car.round_trip.numerator.value(),
    car.round_trip.denominator.value(),
    over_loads(:round_trip(building.timing), floors, [], car.capacity),
    load_count(floors, car.capacity),
    trips * seconds.denominator.value(),
    seconds.numerator.value(),
  )
}

// If a/b is c/d, then both compare with y/x in the same way.
proof fn same_order(a: Int, b: Int, c: Int, d: Int, x: Int, y: Int) {
  require b > 0, d > 0, a * d == c * b
  claim (x * a <= y * b) == (x * c <= y * d)

  prove (x * a - y * b) * d == (x * c - y * d) * b
}

proof fn same_seats(building: Building, numbers: [Size], cars: [Car], trips: [Size], count: Int) {
  require numbers.size == cars.size, trips.size == cars.size, 0 <= count <= cars.size
  require every at, car in cars { car.capacity == capacity_of(building, numbers[at]) }
  claim seats(cars[..count], trips[..count])
    == range_list(0, count).sum(at => capacity_of(building, numbers[at]) * trips[at])

  if count > 0 { same_seats(building, numbers, cars, trips, count - 1) }
}

proof fn same_clearing(
  building: Building,
  floors: [Floor],
  numbers: [Size],
  cars: [Car],
  clearing: Clearing,
) {
  require numbers.size == cars.size
  require every at, car in cars { stands_for(car, building, floors, numbers[at]) }
  claim clears(building, floors, numbers, clearing)
    == (clearing.trips.size == cars.size
      and seats(cars, clearing.trips) >= headcount(floors)
      and every at, car in cars { is_back_by(car, clearing.trips[at], clearing.seconds) })

  if clearing.trips.size == cars.size {
    same_seats(building, numbers, cars, clearing.trips, cars.size)
    prove every at, car in cars {
      is_back_by(car, clearing.trips[at], clearing.seconds)
        == finishes_by(building, floors, numbers[at], clearing.trips[at], clearing.seconds)
    } by {
      same_finish(car, building, floors, numbers[at], clearing.trips[at], clearing.seconds)
    }
  }
}

proof fn quickest_for_the_building(
  building: Building,
  floors: [Floor],
  numbers: [Size],
  cars: [Car],
  clearing: Clearing,
) {
  require numbers.size == cars.size, is_quickest(headcount(floors), cars, clearing)
  require every at, car in cars { stands_for(car, building, floors, numbers[at]) }
  claim clears(building, floors, numbers, clearing)
  claim takes_at_least(building, floors, numbers, clearing.seconds)

  same_clearing(building, floors, numbers, cars, clearing)
  prove every other: Clearing {
    if clears(building, floors, numbers, other) { at_most(clearing.seconds, other.seconds) }
  } by {
    same_clearing(building, floors, numbers, cars, other)
    prove every at, car in cars {
      if is_busy_until(car, other.trips[at], clearing.seconds) {
        at_most(clearing.seconds, other.seconds)
      }
    } by {
      busy_before_back(car, other.trips[at], clearing.seconds, other.seconds)
    }
  }
}
