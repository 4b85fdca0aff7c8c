part of clearing

// Every load that these trips count has left before any that they don't.
spec fn is_in_turn(cars: [Car], trips: [Size]) -> Bool {
  trips.size == cars.size and every gone in 0..cars.size {
    every coming in 0..cars.size {
      trips[gone] == 0 or loads_before(cars, gone, trips[gone] - 1, coming, trips[coming])
    }
  }
}

// None of the first `count` cars loads again before `next` does.
spec fn is_next(cars: [Car], trips: [Size], next: Int, count: Int) -> Bool {
  0 <= next < count <= cars.size and trips.size == cars.size and every other in 0..count {
    other == next or loads_before(cars, next, trips[next], other, trips[other])
  }
}

proof fn seats_of_one_trip(cars: [Car], before: [Size], after: [Size], at: Int) {
  require before.size == cars.size, after.size == cars.size, at >= 0
  require every index in 0..cars.size {
    after[index] == before[index] + if index == at { 1 } else { 0 }
  }

  claim seats(cars, after)
    == seats(cars, before) + if at < cars.size { cars[at].capacity } else { 0 }

  if cars.size > 0 {
    last = cars.size - 1
    seats_of_one_trip(cars[..last], before[..last], after[..last], at)
  }
}

proof fn one_more_trip(cars: [Car], before: [Size], next: Int, after: [Size]) {
  require is_in_turn(cars, before), is_next(cars, before, next, cars.size), after.size == cars.size
  require every index in 0..cars.size {
    after[index] == before[index] + if index == next { 1 } else { 0 }
  }

  claim is_in_turn(cars, after)
  claim seats(cars, after) == seats(cars, before) + cars[next].capacity

  seats_of_one_trip(cars, before, after, next)
}

// Compares the three times n1/d1, n2/d2 and n3/d3.
proof fn times_are_ordered(n1: Int, d1: Int, n2: Int, d2: Int, n3: Int, d3: Int) {
  require d1 > 0, d2 > 0, d3 > 0
  claim if n1 * d2 <= n2 * d1 and n2 * d3 <= n3 * d2 { n1 * d3 <= n3 * d1 }
  claim if n1 * d2 < n2 * d1 and n2 * d3 <= n3 * d2 { n1 * d3 < n3 * d1 }
  claim if n1 * d2 <= n2 * d1 and n2 * d3 < n3 * d2 { n1 * d3 < n3 * d1 }
}

proof fn turns_are_ordered(
  cars: [Car],
  first: Int,
  first_done: Int,
  second: Int,
  second_done: Int,
  third: Int,
  third_done: Int,
) {
  require 0 <= first < cars.size, 0 <= second < cars.size, 0 <= third < cars.size
  claim if loads_before(cars, first, first_done, second, second_done)
      and loads_before(cars, second, second_done, third, third_done) {
    loads_before(cars, first, first_done, third, third_done)
  }

  times_are_ordered(
    first_done * cars[first].round_trip.numerator.value(),
    cars[first].round_trip.denominator.value(),
    second_done * cars[second].round_trip.numerator.value(),
    cars[second].round_trip.denominator.value(),
    third_done * cars[third].round_trip.numerator.value(),
    cars[third].round_trip.denominator.value(),
  )
}

spec fn is_back_at(car: Car, trips: Int, seconds: Fraction) -> Bool {
  seconds.numerator.value() == trips * car.round_trip.numerator.value()
    and seconds.denominator.value() == car.round_trip.denominator.value()
}

proof fn turns_by_time(
  cars: [Car],
  trips: [Size],
  one: Int,
  other: Int,
  ours: Fraction,
  theirs: Fraction,
) {
  require 0 <= other < one < cars.size, trips.size == cars.size
  require is_back_at(cars[one], trips[one], ours), is_back_at(cars[other], trips[other], theirs)
  claim loads_before(cars, one, trips[one], other, trips[other])
    == if cars[one].capacity > cars[other].capacity {
      at_most(ours, theirs)
    } else {
      not at_most(theirs, ours)
    }
}

proof fn next_of_one_more(cars: [Car], trips: [Size], next: Int, index: Int) {
  require is_next(cars, trips, next, index), index < cars.size
  claim if loads_before(cars, index, trips[index], next, trips[next]) {
    is_next(cars, trips, index, index + 1)
  } else {
    is_next(cars, trips, next, index + 1)
  }

  prove every other in 0..index {
    if loads_before(cars, index, trips[index], next, trips[next]) {
      loads_before(cars, index, trips[index], other, trips[other])
    }
  } by {
    turns_are_ordered(cars, index, trips[index], next, trips[next], other, trips[other])
  }
}

// The trips that have started by some moment come before all the others.
proof fn one_moment_is_in_turn(cars: [Car], trips: [Size], moment: Fraction) {
  require trips.size == cars.size,
    every index, car in cars {
      is_back_by(car, trips[index] - 1, moment) and not is_back_by(car, trips[index], moment)
    }

  claim is_in_turn(cars, trips)

  prove every gone in 0..cars.size {
    every coming in 0..cars.size {
      loads_before(cars, gone, trips[gone] - 1, coming, trips[coming])
    }
  } by {
    times_are_ordered(
      (trips[gone] - 1) * cars[gone].round_trip.numerator.value(),
      cars[gone].round_trip.denominator.value(),
      moment.numerator.value(),
      moment.denominator.value(),
      trips[coming] * cars[coming].round_trip.numerator.value(),
      cars[coming].round_trip.denominator.value(),
    )
  }
}

proof fn more_trips_have_more_seats(cars: [Car], fewer: [Size], more: [Size], at: Int) {
  require fewer.size == cars.size, more.size == cars.size, at >= 0
  require every index in 0..cars.size {
    fewer[index] + (if index == at { 1 } else { 0 }) <= more[index]
  }

  claim seats(cars, fewer) + (if at < cars.size { cars[at].capacity } else { 0 })
    <= seats(cars, more)

  if cars.size > 0 {
    last = cars.size - 1
    more_trips_have_more_seats(cars[..last], fewer[..last], more[..last], at)
  }
}

// A loading counts just the turns up to that of its last load.
proof fn trips_end_at_last_load(people: Int, cars: [Car], loading: Loading, at: Int, done: Int) {
  require is_loading(people, cars, loading), 0 <= at < cars.size, done >= 0
  claim (done >= loading.trips[at])
    == loads_before(cars, loading.last_index, loading.trips[loading.last_index] - 1, at, done)

  last = loading.last_index
  turns_are_ordered(cars, last, loading.trips[last] - 1, at, loading.trips[at], at, done)
}

// If one loading ended before another, the other's full loads would already have taken everyone.
proof fn neither_ends_first(people: Int, cars: [Car], one: Loading, other: Loading) {
  require is_loading(people, cars, one), is_loading(people, cars, other)
  claim one.trips[other.last_index] >= other.trips[other.last_index]

  our_turn = one.trips[one.last_index] - 1
  their_turn = other.trips[other.last_index] - 1
  if one.trips[other.last_index] <= their_turn {
    trips_end_at_last_load(people, cars, one, other.last_index, their_turn)
    prove every at in 0..cars.size { one.trips[at] <= other.trips[at] } by {
      trips_end_at_last_load(people, cars, one, at, other.trips[at])
      turns_are_ordered(
        cars,
        one.last_index,
        our_turn,
        other.last_index,
        their_turn,
        at,
        other.trips[at],
      )
    }

    more_trips_have_more_seats(cars, one.trips, other.trips, other.last_index)
  }
}

// The rules leave no choice.
pub proof fn loading_is_unique(people: Int, cars: [Car], one: Loading, other: Loading) {
  require is_loading(people, cars, one), is_loading(people, cars, other)
  claim one == other

  neither_ends_first(people, cars, one, other)
  neither_ends_first(people, cars, other, one)
  prove every at in 0..cars.size { one.trips[at] == other.trips[at] } by {
    trips_end_at_last_load(people, cars, one, at, other.trips[at])
  }
}
