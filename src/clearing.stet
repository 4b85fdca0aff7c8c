// How long the cars that share a zone take to carry everyone up.
import ./building { Capacity }
import ./fraction { Fraction, whole }

// A car that's working one zone.
pub data Car { capacity: Capacity, round_trip: Fraction } where not round_trip.numerator.is_zero()

// How many trips each car makes, and when the last car is back in the lobby.
pub data Clearing { trips: List<Size>, seconds: Fraction }

// Returns the earliest time by which whole trips have had a seat for everyone.
pub fn clear_zone(people: Size, cars: [Car]) -> Clearing {
  require people > 0, cars.size > 0

  var trips = head_start(people, cars)
  var waiting = people - seats(cars, trips)
  loop {
    next = next_back(cars, trips)
    trips[next] += 1
    waiting -= cars[next].capacity
    if waiting <= 0 {
      return Clearing { trips, seconds: cars[next].round_trip.times(trips[next]) }
    }
  }
}

fn seats(cars: [Car], trips: [Size]) -> Int {
  var total = 0
  for index, car in cars { total += car.capacity * trips[index] }
  total
}

// Returns the trips that are over by the time that a steady flow would have carried all but one
// person. Whole trips can't beat that flow, and fall short of it by less than a load for each car,
// so only a few are left to count one at a time.
fn head_start(people: Size, cars: [Car]) -> List<Size> {
  var flow = whole(0)
  for car in cars {
    flow = flow.plus(whole(car.capacity).divided_by(car.round_trip))
  }

  seconds = whole(people - 1).divided_by(flow)
  cars.map(car => trips_within(seconds, car))
}

fn trips_within(seconds: Fraction, car: Car) -> Size {
  count = seconds.divided_by(car.round_trip).floor().to_u64()
  Size(count else panic("a head start has fewer trips than people"))
}

// Returns the car whose next trip ends first, or the earliest listed of those that tie.
fn next_back(cars: [Car], trips: [Size]) -> Size {
  var first = 0
  for index in 1..cars.size {
    first_back = cars[first].round_trip.times(trips[first] + 1)
    if not first_back.is_at_most(cars[index].round_trip.times(trips[index] + 1)) { first = index }
  }

  first
}
