// What the odds and averages mean, for claims to use. None of this runs.
//
// A load lists the floor that each rider picks, as a position in `floors`. Each rider may be any of
// the people who work there, so there are population^riders equally likely loads.
part proofs/loads

import big { power }
import ./building { Floor, Timing, rises }
import ./fraction { Fraction, is_ratio }

// Something to find out about one load.
pub spec type Measure =
  | stop_count
  | highest_floor
  | round_trip(Timing)
  | outcome(Int, Int)  // 1 if it has this highest floor and this many stops, or else 0

// Several riders going to one floor cause exactly one stop.
pub spec fn stops_of(floors: [Floor], load: [Int]) -> Int {
  range_list(0, floors.size).count(position => load.has(position))
}

pub spec fn highest_of(floors: [Floor], load: [Int]) -> Int {
  last = load.last() else return 0
  max(highest_of(floors, load[..load.size - 1]), number_at(floors, last))
}

// Rides one load with a stopwatch.
pub spec fn seconds_of(floors: [Floor], load: [Int], timing: Timing) -> Int {
  in_lobby = timing.doors + load.size * timing.boarding
  one_way = highest_of(floors, load) * timing.travel
  unloading = stops_of(floors, load) * timing.doors + load.size * timing.boarding
  in_lobby + one_way + unloading + one_way
}

pub spec fn measured(measure: Measure, floors: [Floor], load: [Int]) -> Int {
  match measure {
    :stop_count => stops_of(floors, load)
    :highest_floor => highest_of(floors, load)
    :round_trip(timing) => seconds_of(floors, load, timing)
    :outcome(highest, stops) => if highest_of(floors, load) == highest
        and stops_of(floors, load) == stops {
      1
    } else {
      0
    }
  }
}

// Lets each remaining rider be each person in turn, and adds up the measure of every load that
// begins with `picks`.
pub spec fn over_loads(measure: Measure, floors: [Floor], picks: [Int], riders_left: Int) -> Int {
  decreases riders_left

  if riders_left <= 0 { return measured(measure, floors, picks) }
  range_list(0, floors.size).sum(
    pick => people_at(floors, pick) * over_loads(measure, floors, picks + [pick], riders_left - 1)
  )
}

// The value is exactly the measure's average over all loads of that many riders.
pub spec fn is_average(value: Fraction, measure: Measure, floors: [Floor], riders: Int) -> Bool {
  is_ratio(value, over_loads(measure, floors, [], riders), load_count(floors, riders))
}

pub spec fn load_count(floors: [Floor], riders: Int) -> Int { power(headcount(floors), riders) }

pub spec fn headcount(floors: [Floor]) -> Int { floors.sum(floor => floor.people) }

pub spec fn people_at(floors: [Floor], position: Int) -> Int { floors.get(position)?.people else 0 }

pub spec fn number_at(floors: [Floor], position: Int) -> Int { floors.get(position)?.number else 0 }
