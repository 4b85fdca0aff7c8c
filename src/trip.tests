import ./building { occupied_floors }
import ./model { SmallCapacity, SmallPopulation, average, every_load, trip_seconds }
import ./odds { joint_odds }

const usual = Timing { travel: 2, doors: 8, boarding: 1 }

test "two riders in a small building, worked by hand" {
  trip = expected_trip(occupied_floors([1, 0, 3]), 2, usual)
  expect trip.stops.exact_text() == "11/8"
  expect trip.highest_floor.exact_text() == "23/8"
  expect trip.seconds.exact_text() == "69/2"  // 11.5 of travel, 19 of doors and 4 of boarding
}

test "a full car for one floor makes one stop" {
  expect expected_trip(occupied_floors([0, 0, 9]), 30, usual).stops.exact_text() == "1"
}

test "a trip matches the average of every load" (
  populations: [SmallPopulation; 5],
  capacity: SmallCapacity,
  travel: u8,
  doors: u8,
  boarding: u8,
) {
  floors = occupied_floors(populations.map(count => Size(count)))
  if floors.is_empty() or (travel, doors, boarding) == (0, 0, 0) { return }

  trip = expected_trip(floors, capacity, Timing { travel, doors, boarding })
  loads = every_load(populations.map(count => Int(count)), capacity)
  timing = model.Timing { travel, doors, boarding }
  expect trip.stops.exact_text() == average(loads, load => load.stops).lowest_terms()
  expect trip.highest_floor.exact_text()
    == average(loads, load => load.highest_floor).lowest_terms()
  expect trip.seconds.exact_text()
    == average(loads, load => trip_seconds(load, capacity, timing)).lowest_terms()
}

test "the closed forms agree with the joint odds of a real tower" {
  floors = occupied_floors(List.filled_by(30, index => Size(index * 37 % 120)))
  var stops = whole(0), highest_floor = whole(0)
  for outcome in joint_odds(floors, 21) {
    stops = stops.plus(outcome.chance.times(outcome.stops))
    highest_floor = highest_floor.plus(outcome.chance.times(outcome.highest_floor))
  }

  trip = expected_trip(floors, 21, usual)
  expect trip.stops.exact_text() == stops.exact_text()
  expect trip.highest_floor.exact_text() == highest_floor.exact_text()
}
