// Works out how long each zone of a building takes to clear, from its cars' round trips.
part proofs/zone_times

import ./building { Building, Capacity, CarPosition, Floor, population }
import ./clearing {
  Car, Clearing, Loading, all_back, are_back_by, is_loading, load_cars, loading_is_unique,
  loads_before, seats,
}
import ./clearing_rules {
  all_trips, capacity_of, carries_exactly, clears, finishes_by, keeps_its_turn, takes_at_least,
}
import ./division { Times, Zone }
import ./fraction { Fraction, at_most }
import ./group { Group, all_running, members, positions_in }
import ./loads { headcount, load_count }
import ./plan_rules { lists_positions }
import ./trip { expected_trip }

pub fn clearing_of(building: Building, zone: Zone) -> Clearing {
  claim zone.end <= building.floors.size
    and lists_positions(positions_in(zone.group), building.running.size)
  claim clears(building, building.floors[zone.start..zone.end], positions_in(zone.group), result)
  claim takes_at_least(
    building,
    building.floors[zone.start..zone.end],
    positions_in(zone.group),
    result.seconds,
  )

  clearings_by_group(building, building.floors[zone.start..zone.end])[zone.group - 1]
}

// Works out `clearing_of` for every zone.
pub fn zone_times(building: Building) -> Times {
  claim are_zone_times(building, result)

  Times.new(building.floors.size, (start, end) => times_by_group(building, start, end))
}

pub spec fn are_zone_times(building: Building, times: Times) -> Bool {
  times.floor_count == building.floors.size and every zone: Zone {
    if zone.end <= building.floors.size and zone.group <= all_running(building.running.size) {
      times.listed(zone) == clearing_of(building, zone).seconds
        and times.listed(zone) is some(time)
        and zone_takes_at_least(building, zone, time)
    }
  }
}

pub spec fn zone_takes_at_least(building: Building, zone: Zone, seconds: Fraction) -> Bool {
  zone.end <= building.floors.size
    and takes_at_least(
      building,
      building.floors[zone.start..zone.end],
      positions_in(zone.group),
      seconds,
    )
}

fn times_by_group(building: Building, start: Size, end: Size) -> List<Fraction> {
  clearings_by_group(building, building.floors[start..end]).map(clearing => clearing.seconds)
}

// Clears these floors with each group of cars, from group 1 up, so that they can share round trips.
fn clearings_by_group(building: Building, floors: [Floor]) -> List<Clearing> {
  claim result.size == all_running(building.running.size)
  claim every index, clearing in result {
    is_clearing_for(building, floors, positions_in(index + 1), clearing)
  }

  people = population(floors)
  cars = cars_on(building, floors)
  cars_by_group = List.filled_by(all_running(cars.size), index => picked(cars, index + 1))

  // This is a loop for the prover's sake. With `load_cars` inside a `map`, it fails on a bound of
  // Size, which it reports against an unrelated `proved require`.
  var loadings = List<Loading>()
  for sharing in cars_by_group { loadings.push(load_cars(people, sharing)) }

  last_trips = round_trips(building, floors, loadings.map(loading => loading.last_riders))
  clearings = List.filled_by(cars_by_group.size, index => Clearing {
    loading: loadings[index],
    seconds: all_back(cars_by_group[index], loadings[index], last_trips[index]),
  })

  prove every index, clearing in clearings {
    is_clearing_for(building, floors, positions_in(index + 1), clearing)
  } by {
    clearing_for_the_building(
      building,
      floors,
      positions_in(index + 1),
      cars_by_group[index],
      last_trips[index],
      clearing,
    )
  }

  clearings
}

fn picked(cars: [Car], group: Group) -> List<Car> {
  claim result.size == positions_in(group).size
  claim every at, position in positions_in(group) {
    position < cars.size and result[at] == cars[position]
  }

  claim every high in 0..result.size {
    every low in 0..high { positions_in(group)[low] < positions_in(group)[high] }
  }

  members(group).map(position => cars[position])
}

// Returns how each running car would do on these floors, in the order of their positions.
fn cars_on(building: Building, floors: [Floor]) -> List<Car> {
  // Each car has its own capacity, and the average round trip for that many riders.
  claim result.size == building.running.size
  claim every position, car in result { stands_for(car, building, floors, position) }

  capacities = building.running.map(car => car.capacity)
  full_trips = round_trips(building, floors, capacities)
  List.filled_by(capacities.size, position => Car {
    capacity: capacities[position],
    round_trip: full_trips[position],
  })
}

// Returns the average round trip to these floors for each number of riders.
fn round_trips(building: Building, floors: [Floor], loads: [Capacity]) -> List<Fraction> {
  claim result.size == loads.size
  claim every at, seconds in result { is_round_trip(seconds, building, floors, loads[at]) }

  var trips = List<Fraction>()
  for at, riders in loads {
    // Most of the program's time goes on trips, and loads of one size make the same trip.
    seconds = if loads[..at].find(riders) is some(same) {
      trips[same]
    } else {
      expected_trip(floors, riders, building.timing).seconds
    }

    trips.push(seconds)
  }

  trips
}
