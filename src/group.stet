// Sets of cars, which the search uses to share them out.
import ./building { CarCount, max_cars }

// A set of cars, with one bit for each.
pub type Group = Int where 0 <= it < 1 << max_cars

pub fn all_cars(count: CarCount) -> Group { (1 << count) - 1 }

pub fn has_car(group: Group, car: Int) -> Bool {
  require 0 <= car < max_cars

  (group & (1 << car)) != 0
}

pub fn members(group: Group) -> List<Size> {
  claim every car in 0..max_cars { result.has(car) == has_car(group, car) }
  claim result.is_empty() == (group == 0)
  claim result == cars_in(group)

  var cars = List<Size>()
  for car in 0..max_cars {
    if has_car(group, car) { cars.push(car) }
  }

  cars
}

pub spec fn cars_in(group: Group) -> List<Size> {
  if_in(group, 0) + if_in(group, 1) + if_in(group, 2) + if_in(group, 3)
}

spec fn if_in(group: Group, car: Size) -> List<Size> {
  if car < max_cars and has_car(group, car) { [car] } else { [] }
}
