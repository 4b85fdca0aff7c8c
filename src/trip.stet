// What to expect of one round trip by a full car. The search asks for every possible zone, so these
// are closed forms, which are much quicker than adding up the joint odds.
part proofs/trip

import big { Nat, power }
import ./building { Capacity, Floor, Timing, population }
import ./fraction { Fraction, nat, whole }

pub data Trip { stops: Fraction, highest_floor: Fraction, seconds: Fraction }

// `floors` are the ones on the car's sign, from the lowest up.
pub fn expected_trip(floors: [Floor], capacity: Capacity, timing: Timing) -> Trip {
  require not floors.is_empty()

  // The expected stops are the average over all loads, with one stop for a floor however many pick
  // it.
  claim result.stops.numerator.value() == stops_of_all_loads(floors, [], capacity)
  claim result.stops.denominator.value() == power(floors.sum(floor => floor.people), capacity)

  all_loads = nat(population(floors)).pow(capacity)
  stops = Fraction { numerator: total_stops(floors, capacity), denominator: all_loads }
  highest_floor = Fraction { numerator: total_height(floors, capacity), denominator: all_loads }

  // The car goes up and comes down, its doors open in the lobby too, and riders get in and out.
  travel = highest_floor.times(2).times(timing.travel)
  doors = stops.plus(whole(1)).times(timing.doors)
  boarding = whole(capacity).times(2).times(timing.boarding)
  Trip { stops, highest_floor, seconds: travel.plus(doors).plus(boarding) }
}

// Lets each remaining rider be each person in turn, and adds up the floors that each load picks.
// `picks` has the position of each earlier rider's floor.
pub spec fn stops_of_all_loads(floors: [Floor], picks: [Int], riders_left: Int) -> Int {
  decreases riders_left

  positions = range_list(0, floors.size)
  if riders_left <= 0 { return positions.count(floor => picks.has(floor)) }
  positions.sum(
    pick => floors[pick].people * stops_of_all_loads(floors, picks + [pick], riders_left - 1)
  )
}

// Adds up the stops of all population^capacity loads. A floor is one stop in every load except
// those whose riders all work elsewhere.
fn total_stops(floors: [Floor], capacity: Size) -> Nat {
  claim result.value() == stops_of_all_loads(floors, [], capacity)

  everyone = population(floors)
  all_loads = nat(everyone).pow(capacity)
  var total = Nat.zero()
  for index, floor in floors {
    invariant total.value()
      == range_list(0, index).sum(done => loads_stopping_at(done, floors, [], capacity))

    total = total.add(difference(all_loads, nat(everyone - floor.people).pow(capacity)))
  }

  proof stops_add_up_by_floor(floors, [], capacity)
  total
}

// Adds up the highest floors of all those loads. A floor is the highest in the loads that go no
// higher, except those that stay below it.
fn total_height(floors: [Floor], capacity: Size) -> Nat {
  var total = Nat.zero(), people = 0, loads_below = Nat.zero()
  for floor in floors {
    people += floor.people
    loads = nat(people).pow(capacity)
    total = total.add(difference(loads, loads_below).mul(nat(floor.number)))
    loads_below = loads
  }

  total
}

fn difference(loads: Nat, excluded: Nat) -> Nat {
  loads.checked_sub(excluded) else panic("fewer people never make more loads")
}
