// What the manager knows about the building.
//
// The program refers to a car in four ways, and its names say which. With four cars, of which car 2
// is out, and cars 3 and 4 under one sign, car 4 has:
// - the *number* 4, which is all that the manager types or sees
// - the *position* 2 among the running cars, which a plan uses
// - the bit `1 << 2` in a *group*, which the search uses (group.stet)
// - the *index* 1 among its zone's cars, which the loading of that zone uses (clearing.stet)

pub const max_cars = 4

pub type CarCount = Int where 1 <= it <= max_cars

// The number over a car's door, which is its place in --cars, from 1. Cars that are out have one
// too. A number that the manager typed may be no car's, until it has been checked.
pub type CarNumber = distinct Int

// A running car's place in `Building.running`, from 0. A car that's out has none.
pub type CarPosition = Size

// The work grows steeply with capacity, so a mistyped one would never finish. No real car is near
// this limit.
pub type Capacity = Size where 1 <= it <= 500

// A floor where somebody works. The lobby is floor 0.
pub data Floor { number: Size, people: Size } where number >= 1, people >= 1

// A car that's in service this morning.
pub data RunningCar { number: CarNumber, capacity: Capacity } where number >= 1

// Whole seconds to travel one floor, to open and close the doors, and for one rider to get in or
// out.
pub data Timing { travel: Size, doors: Size, boarding: Size }
  where travel > 0 or doors > 0 or boarding > 0

// `installed_count` is how many cars --cars lists, including those that are out.
pub data Building {
  floors: List<Floor>,
  running: List<RunningCar>,
  installed_count: CarCount,
  timing: Timing,
} where floors.size > 0, 1 <= running.size <= installed_count

// Takes the populations of floors 1, 2, 3 and so on. Nobody rides to an empty floor, so only the
// others are planned for.
pub fn occupied_floors(populations: [Size]) -> List<Floor> {
  claim every index, people in populations {
    if people > 0 {
      any floor in result { floor.number == index + 1 }
    }
  }

  claim every floor in result { populations.get(floor.number - 1) == floor.people }
  claim rises(result)

  var floors = List<Floor>()
  for index, people in populations {
    if people > 0 { floors.push(Floor { number: index + 1, people }) }
  }

  floors
}

// Takes the capacities of cars 1, 2, 3 and so on, and the numbers of those that are out of service.
// Only the others are planned with, though a --sign may still name one that's out.
pub fn running_cars(capacities: [Capacity], out: [CarNumber] = []) -> List<RunningCar> {
  // Each car keeps its own number and capacity, and is listed unless it's out.
  claim every car in result { capacities.get(Int(car.number) - 1) == car.capacity }
  claim every place in 1..capacities.size + 1 {
    out.has(CarNumber(place)) != any car in result { car.number == CarNumber(place) }
  }

  // They stay in order, and none is listed twice.
  claim every at in 1..result.size { result[at - 1].number < result[at].number }

  var cars = List<RunningCar>()
  for index, capacity in capacities {
    number = CarNumber(index + 1)
    if not out.has(number) { cars.push(RunningCar { number, capacity }) }
  }

  cars
}

pub fn is_ascending(floors: [Floor]) -> Bool {
  claim result == rises(floors)

  every i in 1..floors.size { floors[i - 1].number < floors[i].number }
}

pub spec fn rises(floors: [Floor]) -> Bool {
  every high in 0..floors.size {
    every low in 0..high { floors[low].number < floors[high].number }
  }
}

pub fn population(floors: [Floor]) -> Size { floors.sum(floor => floor.people) }

expect occupied_floors([0, 7, 0, 2, 0])
  == [Floor { number: 2, people: 7 }, Floor { number: 4, people: 2 }]

expect running_cars([5, 6, 7, 8], out: [3, 1])
  == [RunningCar { number: 2, capacity: 6 }, RunningCar { number: 4, capacity: 8 }]
