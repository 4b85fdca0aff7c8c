// How the cars that share a zone carry everyone up, and how long that takes. It only knows a car
// by its index in the zone's own list of cars, from 0.
part proofs/clearing

import ./building { Capacity }
import ./fraction { Fraction, at_most, is_ratio, whole }

// A car that's working one zone, and its round trip when it's full.
pub data Car { capacity: Capacity, round_trip: Fraction } where not round_trip.numerator.is_zero()

// How many loads each car takes. They're all full, except perhaps the last one to leave the lobby,
// which the car at `last_index` takes.
pub data Loading { trips: List<Size>, last_index: Size, last_riders: Capacity }

// The loads that a zone's cars take, and when the last car is back in the lobby.
pub data Clearing { loading: Loading, seconds: Fraction }

// Empties the lobby, with each car taking whoever is waiting as soon as it's there. The cars are in
// the order of their numbers.
pub fn load_cars(people: Size, cars: [Car]) -> Loading {
  require people > 0, cars.size > 0
  claim is_loading(people, cars, result)

  var trips = head_start(people, cars)
  var waiting = people - count_seats(cars, trips)
  if waiting <= 0 { panic("a head start leaves somebody waiting") }

  loop {
    // No load has left out of its turn, and everyone who hasn't had a seat is still waiting.
    invariant is_in_turn(cars, trips)
    invariant waiting > 0 and waiting == people - seats(cars, trips)

    next = next_to_load(cars, trips)
    spec before = trips
    trips[next] += 1
    proof one_more_trip(cars, before, next, trips)
    if waiting <= cars[next].capacity {
      return Loading { trips, last_index: next, last_riders: waiting }
    }

    waiting -= cars[next].capacity
  }
}

// Returns when every car is back, if the last load's round trip takes `last_trip`. A car that left
// before that load may well be back after it.
pub fn all_back(cars: [Car], loading: Loading, last_trip: Fraction) -> Fraction {
  require loading.trips.size == cars.size, loading.last_index < cars.size
  claim every seconds: Fraction {
    are_back_by(cars, loading, last_trip, seconds) == at_most(result, seconds)
  }

  Loading { trips, last_index, .. } = loading
  var latest = back_after(cars[last_index], trips[last_index] - 1, last_trip)
  for index, car in cars {
    invariant every seconds: Fraction {
      at_most(latest, seconds)
        == (is_back_after(cars[last_index], trips[last_index] - 1, last_trip, seconds)
          and every done in 0..index {
            done == last_index or is_back_by(cars[done], trips[done], seconds)
          })
    }

    if index != last_index { latest = later(latest, car.round_trip.times(trips[index])) }
  }

  latest
}

fn back_after(car: Car, full_trips: Size, last_trip: Fraction) -> Fraction {
  claim every seconds: Fraction {
    at_most(result, seconds) == is_back_after(car, full_trips, last_trip, seconds)
  }

  car.round_trip.times(full_trips).plus(last_trip)
}

fn later(one: Fraction, other: Fraction) -> Fraction {
  claim every seconds: Fraction {
    at_most(result, seconds) == (at_most(one, seconds) and at_most(other, seconds))
  }

  if one.is_at_most(other) { other } else { one }
}

fn count_seats(cars: [Car], trips: [Size]) -> Int {
  require trips.size == cars.size
  claim result == seats(cars, trips)

  var total = 0
  for index, car in cars { total += car.capacity * trips[index] }

  total
}

// Counts the loads that have left when the first of each car, and then a steady flow, would have
// taken all but one person. Whole trips can't beat that flow, and fall short of it by less than a
// load for each car, so only a few are left to count.
fn head_start(people: Size, cars: [Car]) -> List<Size> {
  claim is_in_turn(cars, result)

  first_loads = cars.sum(car => Int(car.capacity))
  if people <= first_loads { return List.filled(cars.size, Size(0)) }

  var flow = whole(0)
  for car in cars {
    flow = whole(car.capacity).divided_by(car.round_trip).plus(flow)
  }

  seconds = whole(people - first_loads - 1).divided_by(flow)
  trips = cars.map(car => Size(trips_within(seconds, car) + 1))
  proof one_moment_is_in_turn(cars, trips, seconds)
  trips
}

fn trips_within(seconds: Fraction, car: Car) -> Size {
  claim is_back_by(car, result, seconds) and not is_back_by(car, result + 1, seconds)

  count = seconds.divided_by(car.round_trip).floor().to_u64()
  Size(count else panic("a head start has fewer trips than people"))
}

// Returns the index of the car that's back first from these full trips. Of those that tie, it's the
// largest, and then the first that's listed.
fn next_to_load(cars: [Car], trips: [Size]) -> Size {
  require cars.size > 0, trips.size == cars.size
  claim is_next(cars, trips, result, cars.size)

  backs = List.filled_by(cars.size, index => cars[index].round_trip.times(trips[index]))
  var next: Size = 0
  for index in 1..cars.size {
    is_larger = cars[index].capacity > cars[next].capacity
    goes_first = if is_larger {
      backs[index].is_at_most(backs[next])
    } else {
      not backs[next].is_at_most(backs[index])
    }

    proof turns_by_time(cars, trips, index, next, backs[index], backs[next])
    proof next_of_one_more(cars, trips, next, index)
    if goes_first { next = index }
  }

  next
}

pub spec fn seats(cars: [Car], trips: [Size]) -> Int {
  if cars.is_empty() or trips.is_empty() { return 0 }
  seats(cars[..cars.size - 1], trips[..trips.size - 1])
    + cars[cars.size - 1].capacity * trips[trips.size - 1]
}

// The trips carry exactly these people, and the last load has its proper turn: after every other
// trip, and before any other car could have left again.
pub spec fn is_loading(people: Int, cars: [Car], loading: Loading) -> Bool {
  trips = loading.trips
  last = loading.last_index
  trips.size == cars.size
    and last < cars.size
    and trips[last] > 0
    and loading.last_riders <= cars[last].capacity
    and seats(cars, trips) - cars[last].capacity + loading.last_riders == people
    and every other in 0..cars.size {
      if other != last {
        loads_before(cars, last, trips[last] - 1, other, trips[other])
          and (trips[other] == 0
            or loads_before(cars, other, trips[other] - 1, last, trips[last] - 1))
      }
    }
}

// The car at index `one`, after `done` full trips, loads before that at `other` does after
// `other_done`.
pub spec fn loads_before(cars: [Car], one: Int, done: Int, other: Int, other_done: Int) -> Bool {
  ours = cars.get(one) else return false
  theirs = cars.get(other) else return false
  our_time = done * ours.round_trip.numerator.value() * theirs.round_trip.denominator.value()
  their_time =
    other_done * theirs.round_trip.numerator.value() * ours.round_trip.denominator.value()
  if our_time != their_time { return our_time < their_time }
  if ours.capacity != theirs.capacity { ours.capacity > theirs.capacity } else { one < other }
}

pub spec fn are_back_by(
  cars: [Car],
  loading: Loading,
  last_trip: Fraction,
  seconds: Fraction,
) -> Bool {
  loading.trips.size == cars.size and every index, car in cars {
    if index == loading.last_index {
      is_back_after(car, loading.trips[index] - 1, last_trip, seconds)
    } else {
      is_back_by(car, loading.trips[index], seconds)
    }
  }
}

// trips * round_trip <= seconds
pub spec fn is_back_by(car: Car, trips: Int, seconds: Fraction) -> Bool {
  trips * car.round_trip.numerator.value() * seconds.denominator.value()
    <= seconds.numerator.value() * car.round_trip.denominator.value()
}

// trips * round_trip + last_trip <= seconds
pub spec fn is_back_after(car: Car, trips: Int, last_trip: Fraction, seconds: Fraction) -> Bool {
  (
    trips * car.round_trip.numerator.value() * last_trip.denominator.value()
      + last_trip.numerator.value() * car.round_trip.denominator.value()
  ) * seconds.denominator.value()
    <= seconds.numerator.value() * car.round_trip.denominator.value()
      * last_trip.denominator.value()
}
