// What to expect of one round trip with a given number of riders. The search asks for every
// possible zone, so these are closed forms, which are much quicker than adding up the joint odds.
part proofs/trip

import big { Nat, power }
import ./building { Capacity, Floor, Timing, is_ascending, population, rises }
import ./fraction { Fraction, nat, whole }
import ./loads {
  headcount, headcount_by_position, highest_is_last_reached, is_load, number_at, load_count,
  loads_under, loads_under_by_rider, over_loads, people_at, reach, sum_combined,
}

pub data Trip { stops: Fraction, highest_floor: Fraction, seconds: Fraction }

// `floors` are the ones on the car's sign, from the lowest up.
pub fn expected_trip(floors: [Floor], riders: Capacity, timing: Timing) -> Trip {
  require not floors.is_empty(), is_ascending(floors)

  // The expected stops are the average over all loads, with one stop for a floor however many pick
  // it.
  claim result.stops.numerator.value() == over_loads(:stop_count, floors, [], riders)
  claim result.stops.denominator.value() == load_count(floors, riders)

  // The expected highest floor is the average over the same loads.
  claim result.highest_floor.numerator.value() == over_loads(:highest_floor, floors, [], riders)
  claim result.highest_floor.denominator.value() == load_count(floors, riders)

  // So is the expected round trip, with each load timed from the lobby and back.
  claim result.seconds.numerator.value() == over_loads(:round_trip(timing), floors, [], riders)
  claim result.seconds.denominator.value() == load_count(floors, riders)

  all_loads = nat(population(floors)).pow(riders)
  stops = Fraction { numerator: total_stops(floors, riders), denominator: all_loads }
  highest_floor = Fraction { numerator: total_height(floors, riders), denominator: all_loads }

  // The car goes up and comes down, its doors open in the lobby too, and riders get in and out.
  travel = highest_floor.times(2).times(timing.travel)
  doors = stops.plus(whole(1)).times(timing.doors)
  boarding = whole(riders).times(2).times(timing.boarding)
  seconds = travel.plus(doors).plus(boarding)

  proof round_trips_add_up_by_part(floors, [], riders, timing)
  Trip { stops, highest_floor, seconds }
}

// Adds up the stops of all population^riders loads. A floor is one stop in every load except
// those whose riders all work elsewhere.
fn total_stops(floors: [Floor], riders: Size) -> Nat {
  claim result.value() == over_loads(:stop_count, floors, [], riders)

  everyone = population(floors)
  all_loads = nat(everyone).pow(riders)
  var total = Nat.zero()
  for index, floor in floors {
    invariant total.value()
      == range_list(0, index).sum(done => loads_stopping_at(done, floors, [], riders))

    total = total.add(difference(all_loads, nat(everyone - floor.people).pow(riders)))
  }

  proof stops_add_up_by_floor(floors, [], riders)
  total
}

// Adds up the highest floors of all those loads. A floor is the highest in the loads that go no
// higher, except those that stay below it.
fn total_height(floors: [Floor], riders: Capacity) -> Nat {
  proved require rises(floors)
  claim result.value() == over_loads(:highest_floor, floors, [], riders)

  var total = Nat.zero(), people = 0, loads_below = Nat.zero()
  for index, floor in floors {
    invariant people == headcount(floors[..index])
    invariant loads_below.value() == loads_under(index, floors, [], riders)
    invariant total.value() == height_under(index, floors, [], riders)

    people += floor.people
    no_higher = nat(people).pow(riders)
    total = total.add(difference(no_higher, loads_below).mul(nat(floor.number)))
    loads_below = no_higher
  }

  proof heights_add_up_by_floor(floors, [], riders)
  total
}

fn difference(count: Nat, excluded: Nat) -> Nat {
  count.checked_sub(excluded) else panic("fewer people never make more loads")
}
