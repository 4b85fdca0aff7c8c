// Puts trips, clearing times and the search together, to say which cars go where.
import ./building { Capacity, Floor, Timing, population }
import ./clearing { Car, Clearing, clear_zone }
import ./division { Group, Times, Zone, all_cars, best_division, has_car, max_cars }
import ./fraction { Fraction }
import ./trip { expected_trip }

pub data Building { floors: List<Floor>, capacities: List<Capacity>, timing: Timing }
  where floors.size > 0, 1 <= capacities.size <= max_cars

// The cars that share a sign, as positions in the building's capacities, and the occupied floors
// that they serve.
pub data Bank { floors: List<Floor>, cars: List<Size>, clearing: Clearing }

// Banks from the lowest up, and the clearing time of the slowest.
pub data Plan { banks: List<Bank>, seconds: Fraction }

pub fn best_plan(building: Building) -> Plan {
  times = Times.new(building.floors.size, (start, end) => times_by_group(building, start, end))
  best = best_division(times, building.capacities.size)
  Plan { banks: best.zones.map(zone => bank_for(building, zone)), seconds: best.slowest }
}

// Returns the clearing time with no signs, when every car serves every floor.
pub fn undivided_seconds(building: Building) -> Fraction {
  zone = Zone { start: 0, end: building.floors.size, cars: all_cars(building.capacities.size) }
  bank_for(building, zone).clearing.seconds
}

fn bank_for(building: Building, zone: Zone) -> Bank {
  floors = building.floors[zone.start..zone.end]
  clearing = clear_with(zone.cars, floors, cars_on(building, floors))
  Bank { floors, cars: members(zone.cars), clearing }
}

fn times_by_group(building: Building, start: Size, end: Size) -> List<Fraction> {
  floors = building.floors[start..end]
  cars = cars_on(building, floors)
  List.filled_by(all_cars(cars.size), index => clear_with(index + 1, floors, cars).seconds)
}

fn clear_with(group: Group, floors: [Floor], cars: [Car]) -> Clearing {
  clear_zone(population(floors), members(group).map(index => cars[index]))
}

// Returns how each of the building's cars would do on these floors.
fn cars_on(building: Building, floors: [Floor]) -> List<Car> {
  var cars = List<Car>()
  for capacity in building.capacities {
    // Most of the program's time goes on trips, and cars of one size make the same trip.
    round_trip = cars.first_where(car => car.capacity == capacity)?.round_trip
      else expected_trip(floors, capacity, building.timing).seconds
    cars.push(Car { capacity, round_trip })
  }

  cars
}

fn members(group: Group) -> List<Size> {
  var cars = List<Size>()
  for car in 0..max_cars {
    if has_car(group, car) { cars.push(car) }
  }

  cars
}
