// The joint odds of how many stops a full car makes and how high it goes.
//
// Riders pick floors independently, in proportion to population. That's as if each were drawn, with
// replacement, from all the people who work on the car's floors. So there are population^capacity
// equally likely loads, and odds come from counting them.
part proofs/odds, proofs/outcomes

import big { Nat, power }
import ./building { Capacity, Floor, is_ascending, population, rises }
import ./fraction { Fraction, nat }
import ./loads {
  headcount, headcount_by_position, highest_is_last_reached, is_average, is_load, load_count,
  number_at, over_loads, people_at, reach, stops_of, sum_combined,
}

pub data Outcome { highest_floor: Size, stops: Size, chance: Fraction }

// Returns every outcome that can happen, by highest floor and then by stops. `floors` are the ones
// on the car's sign, from the lowest up.
pub fn joint_odds(floors: [Floor], capacity: Capacity) -> List<Outcome> {
  require is_ascending(floors)

  // Each chance is exactly the share of all loads that go that high and make that many stops, with
  // one stop for a floor however many pick it.
  claim every outcome in result {
    is_average(outcome.chance, :outcome(outcome.highest_floor, outcome.stops), floors, capacity)
  }

  // An outcome is listed if it can happen, and only then, and only once.
  claim every highest: Int {
    every stops: Int {
      (over_loads(:outcome(highest, stops), floors, [], capacity) != 0)
        == lists(result, highest, stops)
    }
  }

  claim is_in_order(result)

  // The chances add up to exactly 1.
  claim every outcome in result {
    outcome.chance.denominator.value() == load_count(floors, capacity)
  }

  claim loads_listed(result) == load_count(floors, capacity)

  // A car makes at least one stop, and never more than it has riders or floors.
  claim every outcome in result { 1 <= outcome.stops <= min(capacity, floors.size) }

  all_loads = nat(population(floors)).pow(capacity)
  most_stops = min(capacity, floors.size)

  // smaller[riders][stops] counts the loads of that many riders, all for the floors seen so far,
  // that make that many stops.
  var smaller = List.filled(capacity, List.filled(most_stops + 1, Nat.zero()))
  smaller[0][0] = nat(1)

  var outcomes = List<Outcome>()
  for position, floor in floors {
    invariant smaller.size == capacity and is_table(smaller, most_stops + 1, floors, position)

    // The outcomes so far are those of the loads that stay below this floor.
    invariant lists_all_under(outcomes, floors, capacity, position)
    invariant loads_listed(outcomes) == load_count(floors[..position], capacity)

    counts = loads_ending_at(floors, position, capacity, smaller)
    ending_here = outcomes_at(floor, counts, all_loads)
    proof one_more_floor(outcomes, ending_here, counts, floors, capacity, position)
    proof counts_add_up(counts, floors, position, capacity)
    outcomes.append(ending_here)
    add_floor(edit smaller, floors, position)
  }

  prove every highest: Int {
    every stops: Int {
      (over_loads(:outcome(highest, stops), floors, [], capacity) != 0)
        == lists(outcomes, highest, stops)
    }
  } by {
    nothing_else_happens(outcomes, highest, stops, floors, capacity)
  }

  outcomes
}

pub spec fn lists(outcomes: [Outcome], highest: Int, stops: Int) -> Bool {
  any outcome in outcomes { outcome.highest_floor == highest and outcome.stops == stops }
}

pub spec fn loads_listed(outcomes: [Outcome]) -> Int {
  outcomes.sum(outcome => outcome.chance.numerator.value())
}

pub spec fn is_in_order(outcomes: [Outcome]) -> Bool {
  every late in 0..outcomes.size {
    every early in 0..late {
      outcomes[early].highest_floor < outcomes[late].highest_floor
        or outcomes[early].highest_floor == outcomes[late].highest_floor
          and outcomes[early].stops < outcomes[late].stops
    }
  }
}

// `counts` has the loads that end at this floor, for each number of stops.
fn outcomes_at(floor: Floor, counts: [Nat], all_loads: Nat) -> List<Outcome> {
  claim lists_counts(result, floor.number, counts, counts.size, all_loads.value())
  claim loads_listed(result) == counts.sum(count => count.value())

  var outcomes = List<Outcome>()
  for stops, count in counts {
    if count.is_zero() { continue }
    chance = Fraction { numerator: count, denominator: all_loads }
    outcomes.push(Outcome { highest_floor: floor.number, stops, chance })
  }

  outcomes
}

// Adds the loads whose highest floor is the one at `position`.
fn add_floor(edit counts: List<List<Nat>>, floors: [Floor], position: Size) {
  proved require counts.size > 0 and is_table(counts, counts[0].size, floors, position)
  require position < floors.size
  claim counts.size == old counts.size
    and is_table(counts, old counts[0].size, floors, position + 1)

  spec width = counts[0].size

  // Going down means that the smaller loads still leave this floor out when they're read.
  for riders in reverse 1..counts.size {
    invariant every row in 0..riders { is_row(counts[row], width, floors, position, row) }
    invariant every row in riders..counts.size {
      is_row(counts[row], width, floors, position + 1, row)
    }

    ending_here = loads_ending_at(floors, position, riders, counts[..riders])
    counts[riders] =
      List.filled_by(ending_here.size, stops => counts[riders][stops].add(ending_here[stops]))
  }
}

// Counts the loads of `riders` whose highest floor is the one at `position`, for each number of
// stops. `below` has the counts for smaller loads that stay below it.
fn loads_ending_at(floors: [Floor], position: Size, riders: Size, below: [List<Nat>]) -> List<Nat> {
  proved require below.size == riders > 0 and is_table(below, below[0].size, floors, position)
  require position < floors.size
  claim result.size == below[0].size
  claim every stops, count in result { count.value() == ending_at(stops, floors, position, riders) }

  people = floors[position].people
  var counts = List.filled(below[0].size, Nat.zero())

  // The ways to choose which riders leave here, and who they are: C(riders, leaving)
  // people^leaving.
  var ways = nat(1)
  for leaving in 1..riders + 1 {
    invariant ways.value() == ways_to_leave(riders, leaving - 1, people)
    invariant counts.size == below[0].size
    invariant every stops, count in counts {
      count.value() == by_leaving(stops, floors, position, riders, riders, leaving - 1)
    }

    proof next_ways_are_exact(riders, leaving, people)
    ways = next_ways(ways, riders, leaving).mul(nat(people))
    prove ways.value() == ways_to_leave(riders, leaving, people)

    // However many leave here, they add one stop to those of the other riders.
    for stops in 1..counts.size {
      invariant counts.size == below[0].size
      invariant every at, count in counts {
        count.value() == by_leaving(
          at,
          floors,
          position,
          riders,
          riders,
          if at < stops { leaving } else { leaving - 1 },
        )
      }

      counts[stops] = counts[stops].add(ways.mul(below[riders - leaving][stops - 1]))
    }
  }

  prove every stops in 0..counts.size {
    ending_at(stops, floors, position, riders)
      == by_leaving(stops, floors, position, riders, riders, riders)
  } by {
    ending_by_leaving(stops, floors, position, riders)
  }

  counts
}

// Turns a multiple of C(riders, leaving - 1) into the same multiple of C(riders, leaving).
fn next_ways(ways: Nat, riders: Size, leaving: Size) -> Nat {
  require leaving > 0
  claim result.value() == ways.value() * (riders - leaving + 1) / leaving

  Fraction { numerator: ways.mul(nat(riders - leaving + 1)), denominator: nat(leaving) }.floor()
}
