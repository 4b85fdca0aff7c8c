// How long the cars that share a zone take to carry everyone up.
part proofs/clearing

import ./building { Capacity }
import ./fraction { Fraction, at_most, whole }

// A car that's working one zone.
pub data Car { capacity: Capacity, round_trip: Fraction } where not round_trip.numerator.is_zero()

// How many trips each car makes, and when the last car is back in the lobby.
pub data Clearing { trips: List<Size>, seconds: Fraction }

data Return { car: Size, seconds: Fraction }

// Returns the earliest time by which whole trips have had a seat for everyone.
pub fn clear_zone(people: Size, cars: [Car]) -> Clearing {
  require people > 0, cars.size > 0

  // Nobody is left in the lobby, and every car is back by the time that's given.
  claim result.trips.size == cars.size and seats(cars, result.trips) >= people
  claim every index, car in cars { is_back_by(car, result.trips[index], result.seconds) }

  // No car stands idle when it could be back from another trip before then.
  claim every index, car in cars { is_busy_until(car, result.trips[index] + 1, result.seconds) }

  // No other way to share the trips is done sooner.
  claim every trips: List<Size> {
    if trips.size == cars.size and seats(cars, trips) >= people {
      any index, car in cars { is_busy_until(car, trips[index], result.seconds) }
    }
  }

  var so_far = head_start(people, cars)
  var waiting = people - count_seats(cars, so_far.trips)
  if waiting <= 0 { panic("a head start leaves somebody waiting") }

  loop {
    // Somebody is still waiting at this moment, so no way of sharing the trips is done before the
    // next car gets back.
    invariant is_snapshot(cars, so_far) and waiting > 0
    invariant waiting == people - seats(cars, so_far.trips)

    next = next_back(cars, so_far.trips)
    spec before = so_far
    spec arrival = next
    so_far.trips[next.car] += 1
    so_far.seconds = next.seconds
    waiting -= cars[next.car].capacity
    proof one_more_trip(cars, before, arrival, so_far, people)
    if waiting <= 0 { return so_far }
  }
}

fn count_seats(cars: [Car], trips: [Size]) -> Int {
  require trips.size == cars.size
  claim result == seats(cars, trips)

  var total = 0
  for index, car in cars { total += car.capacity * trips[index] }

  total
}

// Skips to the time when a steady flow would have carried all but one person. Whole trips can't
// beat that flow, and fall short of it by less than a load for each car, so only a few are left to
// count.
fn head_start(people: Size, cars: [Car]) -> Clearing {
  claim is_snapshot(cars, result)

  var flow = whole(0)
  for car in cars {
    flow = whole(car.capacity).divided_by(car.round_trip).plus(flow)
  }

  seconds = whole(people - 1).divided_by(flow)
  Clearing { trips: cars.map(car => trips_within(seconds, car)), seconds }
}

fn trips_within(seconds: Fraction, car: Car) -> Size {
  claim is_back_by(car, result, seconds) and is_busy_until(car, result + 1, seconds)

  count = seconds.divided_by(car.round_trip).floor().to_u64()
  Size(count else panic("a head start has fewer trips than people"))
}

// Returns the car whose next trip ends first, or the earliest listed of those that tie, and when.
fn next_back(cars: [Car], trips: [Size]) -> Return {
  require cars.size > 0, trips.size == cars.size
  claim is_next_return(cars, trips, result, cars.size)

  var first = Return { car: 0, seconds: cars[0].round_trip.times(trips[0] + 1) }
  for index in 1..cars.size {
    invariant is_next_return(cars, trips, first, index)

    seconds = cars[index].round_trip.times(trips[index] + 1)
    if not first.seconds.is_at_most(seconds) { first = Return { car: index, seconds } }
  }

  first
}

pub spec fn seats(cars: [Car], trips: [Size]) -> Int {
  if cars.is_empty() or trips.is_empty() { return 0 }
  seats(cars[..cars.size - 1], trips[..trips.size - 1])
    + cars[cars.size - 1].capacity * trips[trips.size - 1]
}

// trips * round_trip <= seconds
pub spec fn is_back_by(car: Car, trips: Int, seconds: Fraction) -> Bool {
  trips * car.round_trip.numerator.value() * seconds.denominator.value()
    <= seconds.numerator.value() * car.round_trip.denominator.value()
}

// trips * round_trip >= seconds
pub spec fn is_busy_until(car: Car, trips: Int, seconds: Fraction) -> Bool {
  trips * car.round_trip.numerator.value() * seconds.denominator.value()
    >= seconds.numerator.value() * car.round_trip.denominator.value()
}
