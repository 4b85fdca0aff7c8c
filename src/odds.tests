import ./building { occupied_floors }
import ./fraction { whole }
import ./model { SmallCapacity, SmallPopulation, every_load }

fn listed(populations: [Size], capacity: Capacity) -> List<Text> {
  joint_odds(occupied_floors(populations), capacity)
    .map(outcome => "{outcome.highest_floor} {outcome.stops} {outcome.chance.exact_text()}")
}

test "two riders in a small building, worked by hand" {
  expect listed([1, 0, 3], 2) == ["1 1 1/16", "3 1 9/16", "3 2 3/8"]
}

test "a full car for one floor makes one stop" { expect listed([0, 0, 9], 30) == ["3 1 1"] }

test "the odds match a count of every load" (
  populations: [SmallPopulation; 5],
  capacity: SmallCapacity,
) {
  people = populations.map(count => Int(count))
  loads = every_load(people, capacity)
  total = loads.sum(load => load.weight)
  var expected = List<Text>()
  for floor in 1..=5 {
    for stops in 1..=5 {
      weight = loads
        .filter(load => load.highest_floor == floor and load.stops == stops)
        .sum(load => load.weight)
      if weight > 0 {
        common = weight.gcd(total)
        chance = if weight == total { "1" } else { "{weight / common}/{total / common}" }
        expected.push("{floor} {stops} {chance}")
      }
    }
  }

  expect listed(people.map(count => Size(count)), capacity) == expected
}

test "the odds of a real tower add up to exactly 1" {
  floors = occupied_floors(List.filled_by(30, index => Size(index * 37 % 120)))
  var total = whole(0)
  for outcome in joint_odds(floors, 21) { total = total.plus(outcome.chance) }
  expect total.exact_text() == "1"
}
