// Puts trips, clearing times and the search together, to say which cars go where.
import ./building { Capacity, Floor, Timing, population }
import ./clearing { Car, Clearing, clear_zone }
import ./division {
  Group, Times, Zone, all_cars, best_division, divides, division_covers_all, has_car, max_cars,
}
import ./fraction { Fraction, at_most }
import ./trip { expected_trip }

pub data Building { floors: List<Floor>, capacities: List<Capacity>, timing: Timing }
  where floors.size > 0, 1 <= capacities.size <= max_cars

// The cars that share a sign, as positions in the building's capacities, and the occupied floors
// that they serve.
pub data Bank { floors: List<Floor>, cars: List<Size>, clearing: Clearing }

// Banks from the lowest up, and the clearing time of the slowest.
pub data Plan { banks: List<Bank>, seconds: Fraction }

pub fn best_plan(building: Building) -> Plan {
  // Every occupied floor is served by at least one car.
  claim every floor in building.floors {
    any bank in result.banks { bank.floors.has(floor) and bank.cars.size > 0 }
  }

  // The banks are runs of neighboring floors, and don't overlap.
  claim result.banks.flat_map(bank => bank.floors) == building.floors

  // Every car gets exactly one sign.
  claim every car in 0..building.capacities.size {
    result.banks.count(bank => bank.cars.has(car)) == 1
  }

  // Every zone is clear by the time that the plan gives, and no division would be clear sooner.
  claim every bank in result.banks { at_most(bank.clearing.seconds, result.seconds) }
  claim every rival: List<Zone> {
    if divides(rival, building.floors.size, all_cars(building.capacities.size)) {
      any zone in rival { at_most(result.seconds, clearing_of(building, zone).seconds) }
    }
  }

  times = zone_times(building)
  best = best_division(times, building.capacities.size)
  banks = best.zones.map(zone => bank_for(building, zone))

  proof division_covers_all(best.zones, building.floors.size, all_cars(building.capacities.size))
  proof banks_are_stacked(
    banks,
    best.zones,
    building.floors,
    building.floors.size,
    all_cars(building.capacities.size),
  )
  prove every car in 0..building.capacities.size {
    banks.count(bank => bank.cars.has(car)) == best.zones.count(zone => has_car(zone.cars, car))
  }

  prove every rival: List<Zone> {
    if divides(rival, building.floors.size, all_cars(building.capacities.size)) {
      every zone in rival {
        zone.end <= building.floors.size and zone.cars <= all_cars(building.capacities.size)
      }
    }
  } by {
    division_covers_all(rival, building.floors.size, all_cars(building.capacities.size))
  }

  Plan { banks, seconds: best.slowest }
}

// Returns the clearing time with no signs, when every car serves every floor.
pub fn undivided_seconds(building: Building) -> Fraction {
  zone = Zone { start: 0, end: building.floors.size, cars: all_cars(building.capacities.size) }
  clearing_of(building, zone).seconds
}

fn bank_for(building: Building, zone: Zone) -> Bank {
  floors = building.floors[zone.start..zone.end]
  Bank { floors, cars: members(zone.cars), clearing: clearing_of(building, zone) }
}

fn clearing_of(building: Building, zone: Zone) -> Clearing {
  floors = building.floors[zone.start..zone.end]
  clear_with(zone.cars, floors, cars_on(building, floors))
}

// Works out `clearing_of` for every zone, sharing the round trips among those with the same floors.
fn zone_times(building: Building) -> Times {
  claim result.floor_count == building.floors.size
  claim every zone: Zone {
    if zone.end <= building.floors.size and zone.cars <= all_cars(building.capacities.size) {
      result.listed(zone) == clearing_of(building, zone).seconds
    }
  }

  Times.new(building.floors.size, (start, end) => times_by_group(building, start, end))
}

fn times_by_group(building: Building, start: Size, end: Size) -> List<Fraction> {
  floors = building.floors[start..end]
  cars = cars_on(building, floors)
  groups = all_cars(building.capacities.size)
  List.filled_by(groups, index => clear_with(index + 1, floors, cars).seconds)
}

fn clear_with(group: Group, floors: [Floor], cars: [Car]) -> Clearing {
  clear_zone(population(floors), members(group).map(index => cars[index]))
}

// Returns how each of the building's cars would do on these floors.
fn cars_on(building: Building, floors: [Floor]) -> List<Car> {
  var cars = List<Car>()
  for capacity in building.capacities {
    // Most of the program's time goes on trips, and cars of one size make the same trip.
    round_trip = cars.first_where(car => car.capacity == capacity)?.round_trip
      else expected_trip(floors, capacity, building.timing).seconds
    cars.push(Car { capacity, round_trip })
  }

  cars
}

fn members(group: Group) -> List<Size> {
  claim every car in 0..max_cars { result.has(car) == has_car(group, car) }
  claim result.is_empty() == (group == 0)

  var cars = List<Size>()
  for car in 0..max_cars {
    if has_car(group, car) { cars.push(car) }
  }

  cars
}

proof fn banks_are_stacked(banks: [Bank], zones: [Zone], floors: [Floor], end: Int, cars: Group) {
  require divides(zones, end, cars), 0 <= end <= floors.size, banks.size == zones.size
  require every i, zone in zones {
    zone.end <= floors.size and banks[i].floors == floors[zone.start..zone.end]
  }

  claim banks.flat_map(bank => bank.floors) == floors[..end]

  if zones.last() is some(top) {
    below = zones.size - 1
    banks_are_stacked(banks[..below], zones[..below], floors, top.start, cars - top.cars)
  }
}
