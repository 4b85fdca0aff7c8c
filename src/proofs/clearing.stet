part of clearing

// At that moment, each car has made that many trips and is on its next.
spec fn is_snapshot(cars: [Car], moment: Clearing) -> Bool {
  moment.trips.size == cars.size and every index, car in cars {
    is_back_by(car, moment.trips[index], moment.seconds)
      and is_busy_until(car, moment.trips[index] + 1, moment.seconds)
  }
}

// None of the first `count` cars gets back before `next` does.
spec fn is_next_return(cars: [Car], trips: [Size], next: Return, count: Int) -> Bool {
  next.car < count <= cars.size
    and trips.size == cars.size
    and is_back_by(cars[next.car], trips[next.car] + 1, next.seconds)
    and every index in 0..count { is_busy_until(cars[index], trips[index] + 1, next.seconds) }
}

proof fn still_back_later(car: Car, trips: Int, early: Fraction, late: Fraction) {
  about is_back_by(car, trips, early), at_most(early, late)
  claim if is_back_by(car, trips, early) and at_most(early, late) { is_back_by(car, trips, late) }
}

proof fn already_busy_earlier(car: Car, trips: Int, early: Fraction, late: Fraction) {
  about is_busy_until(car, trips, late), at_most(early, late)
  claim if is_busy_until(car, trips, late) and at_most(early, late) {
    is_busy_until(car, trips, early)
  }
}

pub proof fn busy_before_back(car: Car, trips: Int, early: Fraction, late: Fraction) {
  require is_busy_until(car, trips, early), is_back_by(car, trips, late)
  claim at_most(early, late)
}

proof fn more_trips_take_longer(car: Car, fewer: Int, more: Int, seconds: Fraction) {
  about is_busy_until(car, fewer, seconds), is_busy_until(car, more, seconds)
  claim if fewer <= more and is_busy_until(car, fewer, seconds) {
    is_busy_until(car, more, seconds)
  }
}

proof fn more_seats_take_a_trip(cars: [Car], fewer: [Size], more: [Size]) {
  require fewer.size == cars.size, more.size == cars.size
  claim if seats(cars, fewer) < seats(cars, more) {
    any index in 0..cars.size { fewer[index] < more[index] }
  }
}

proof fn seats_of_one_trip(cars: [Car], before: [Size], after: [Size], car: Int) {
  require before.size == cars.size, after.size == cars.size, car >= 0
  require every index in 0..cars.size {
    after[index] == before[index] + if index == car { 1 } else { 0 }
  }

  claim seats(cars, after)
    == seats(cars, before) + if car < cars.size { cars[car].capacity } else { 0 }

  if cars.size > 0 {
    last = cars.size - 1
    seats_of_one_trip(cars[..last], before[..last], after[..last], car)
  }
}

proof fn one_more_trip(cars: [Car], before: Clearing, next: Return, after: Clearing, people: Int) {
  require is_snapshot(cars, before), is_next_return(cars, before.trips, next, cars.size)
  require after.seconds == next.seconds, after.trips.size == cars.size
  require every index in 0..cars.size {
    after.trips[index] == before.trips[index] + if index == next.car { 1 } else { 0 }
  }

  require seats(cars, before.trips) < people
  claim is_snapshot(cars, after)
  claim seats(cars, after.trips) == seats(cars, before.trips) + cars[next.car].capacity
  claim every trips: List<Size> {
    if trips.size == cars.size and seats(cars, trips) >= people {
      any index, car in cars { is_busy_until(car, trips[index], after.seconds) }
    }
  } by {
    more_seats_take_a_trip(cars, before.trips, trips)
  }

  busy_before_back(cars[next.car], before.trips[next.car] + 1, before.seconds, next.seconds)
  seats_of_one_trip(cars, before.trips, after.trips, next.car)
}
