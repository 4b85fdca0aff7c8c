part of clearing

// Every load that these trips count has left before any that they don't.
spec fn is_in_turn(cars: [Car], trips: [Size]) -> Bool {
  trips.size == cars.size and every gone in 0..cars.size {
    every coming in 0..cars.size {
      trips[gone] == 0 or loads_before(cars, gone, trips[gone] - 1, coming, trips[coming])
    }
  }
}

// None of the first `count` cars loads again before `next` does.
spec fn is_next(cars: [Car], trips: [Size], next: Int, count: Int) -> Bool {
  0 <= next < count <= cars.size and trips.size == cars.size and every other in 0..count {
    other == next or loads_before(cars, next, trips[next], other, trips[other])
  }
}

proof fn seats_of_one_trip(cars: [Car], before: [Size], after: [Size], car: Int) {
  require before.size == cars.size, after.size == cars.size, car >= 0
  require every index in 0..cars.size {
    after[index] == before[index] + if index == car { 1 } else { 0 }
  }

  claim seats(cars, after)
    == seats(cars, before) + if car < cars.size { cars[car].capacity } else { 0 }

  if cars.size > 0 {
    last = cars.size - 1
    seats_of_one_trip(cars[..last], before[..last], after[..last], car)
  }
}

proof fn one_more_trip(cars: [Car], before: [Size], next: Int, after: [Size]) {
  require is_in_turn(cars, before), is_next(cars, before, next, cars.size), after.size == cars.size
  require every index in 0..cars.size {
    after[index] == before[index] + if index == next { 1 } else { 0 }
  }

  claim is_in_turn(cars, after)
  claim seats(cars, after) == seats(cars, before) + cars[next].capacity

  seats_of_one_trip(cars, before, after, next)
}
