// Sets of running cars, which the search uses to share them out.
import ./building { CarCount, CarPosition, max_cars }

// The bit `1 << position` is set for each of the group's cars.
pub type Group = Int where 0 <= it < 1 << max_cars

pub fn all_running(running_count: CarCount) -> Group { (1 << running_count) - 1 }

pub fn has_position(group: Group, position: Int) -> Bool {
  require 0 <= position < max_cars

  (group & (1 << position)) != 0
}

pub fn members(group: Group) -> List<CarPosition> {
  claim every position in 0..max_cars { result.has(position) == has_position(group, position) }
  claim result.is_empty() == (group == 0)
  claim result == positions_in(group)

  var positions = List<CarPosition>()
  for position in 0..max_cars {
    if has_position(group, position) { positions.push(position) }
  }

  positions
}

pub spec fn positions_in(group: Group) -> List<CarPosition> {
  if_in(group, 0) + if_in(group, 1) + if_in(group, 2) + if_in(group, 3)
}

spec fn if_in(group: Group, position: CarPosition) -> List<CarPosition> {
  if position < max_cars and has_position(group, position) { [position] } else { [] }
}
