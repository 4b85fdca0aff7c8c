// The joint odds of how many stops a full car makes and how high it goes.
//
// Riders pick floors independently, in proportion to population. That's as if each were drawn, with
// replacement, from all the people who work on the car's floors. So there are population^capacity
// equally likely loads, and odds come from counting them.
import big { Nat }
import ./building { Capacity, Floor, population }
import ./fraction { Fraction, nat }

pub data Outcome { highest_floor: Size, stops: Size, chance: Fraction }

// Returns every outcome that can happen, by highest floor and then by stops. `floors` are the ones
// on the car's sign, from the lowest up.
pub fn joint_odds(floors: [Floor], capacity: Capacity) -> List<Outcome> {
  all_loads = nat(population(floors)).pow(capacity)
  most_stops = min(capacity, floors.size)

  // loads[riders][stops] counts the loads of that many riders, all for the floors seen so far, that
  // make that many stops.
  var loads = List.filled(capacity + 1, List.filled(most_stops + 1, Nat.zero()))
  loads[0][0] = nat(1)

  var outcomes = List<Outcome>()
  for floor in floors {
    // Going down means that the smaller loads still leave this floor out when they're read.
    for riders in reverse 1..=capacity {
      for stops, count in loads_ending_at(floor, riders, loads) {
        loads[riders][stops] = loads[riders][stops].add(count)
        if riders == capacity and not count.is_zero() {
          chance = Fraction { numerator: count, denominator: all_loads }
          outcomes.push(Outcome { highest_floor: floor.number, stops, chance })
        }
      }
    }
  }

  outcomes
}

// Counts the loads of `riders` whose highest floor is `floor`, for each number of stops. `below`
// has the counts for loads that stay below it.
fn loads_ending_at(floor: Floor, riders: Size, below: [List<Nat>]) -> List<Nat> {
  var counts = List.filled(below[0].size, Nat.zero())

  // The ways to choose which riders leave here, and who they are: C(riders, leaving)
  // people^leaving.
  var ways = nat(1)
  for leaving in 1..=riders {
    ways = next_ways(ways, riders, leaving).mul(nat(floor.people))

    // However many leave here, they add one stop to those of the other riders.
    for stops in 1..counts.size {
      counts[stops] = counts[stops].add(ways.mul(below[riders - leaving][stops - 1]))
    }
  }

  counts
}

// Turns a multiple of C(riders, leaving - 1) into the same multiple of C(riders, leaving).
fn next_ways(ways: Nat, riders: Size, leaving: Size) -> Nat {
  Fraction { numerator: ways.mul(nat(riders - leaving + 1)), denominator: nat(leaving) }.floor()
}
