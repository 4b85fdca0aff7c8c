import ./building { Capacity, occupied_floors, running_cars }
import ./model { best_times, random_signs, ranked_times }

fn building_of(populations: [Size], capacities: [Capacity], out: [Int] = []) -> Building {
  timing = Timing { travel: 2, doors: 8, boarding: 1 }
  Building {
    floors: occupied_floors(populations),
    cars: running_cars(capacities, out),
    car_count: capacities.size,
    timing,
  }
}

fn signs(plan: Plan) -> List<Text> {
  plan.banks.map(bank => "{bank.cars} to {bank.floors.map(floor => floor.number)}")
}

test "two cars for two floors, worked by hand" {
  building = building_of([20, 20], [10, 10])
  plan = best_plan(building)
  expect signs(plan) == ["[0] to [1]", "[1] to [2]"]
  expect plan.seconds.exact_text() == "88"  // Two trips of 8 + 16 + 20 seconds.

  // Each car makes two trips of 52 seconds, less 20 / 1024 for loads that all go to one floor.
  expect undivided_seconds(building).exact_text() == "{104 * 128 - 5}/128"
}

test "the large car goes to the crowded floor, wherever it's listed" {
  expect signs(best_plan(building_of([200, 0, 64], [4, 20]))) == ["[1] to [1]", "[0] to [3]"]
  expect signs(best_plan(building_of([200, 0, 64], [20, 4]))) == ["[0] to [1]", "[1] to [3]"]
}

test "cars share a zone when a split would leave one idle" {
  // A split takes 600 seconds, with the small car done after 180. Sharing takes about 580.
  expect signs(best_plan(building_of([200, 0, 20], [4, 20]))) == ["[0, 1] to [1, 3]"]
}

test "with one occupied floor, all four cars go there" {
  expect signs(best_plan(building_of([0, 1, 0], [8, 8, 8, 8]))) == ["[0, 1, 2, 3] to [2]"]
}

test "a sign names cars by their numbers, and one that's out is struck from it" {
  building = building_of([200, 20], [4, 4, 4, 4], out: [1])
  fixed: List<Sign> = [Sign { lowest: 1, highest: 1, cars: each([3], [1, 3]) }]

  // Cars 2, 3 and 4 are at positions 0, 1 and 2.
  expect signs(plan_around(building, fixed).kept) == ["[1] to [1]", "[0, 2] to [2]"]
}

test "a zone of one person takes a trip with one rider" {
  plan = best_plan(building_of(List.filled(39, Size(0)) + [1], [10, 10]))
  expect plan.seconds.exact_text() == "178"  // 160 + 16 + 2 seconds
}

// The owner chose this, and NOTES.md has the rule.
test "a lone person in a larger zone is only a chance of going that high" {
  plan = best_plan(building_of([10] + List.filled(38, Size(0)) + [1], [10, 10]))
  expect plan.seconds.exact_text() == "3651234618596/25937424601"  // about 141 seconds
}

type People = Int where 0 <= it <= 9
type Seats = Int where 1 <= it <= 3
type Delay = Int where 0 <= it <= 9

test "the plan is as quick as the model's best" (
  sample: [People; 5],
  seats: [Seats; 4],
  car_count: division.CarCount,
  delays: [Delay; 3],
) {
  populations = sample.map(people => Int(people))
  capacities = seats[..car_count].map(count => Int(count))
  [travel, doors, boarding] = delays
  if populations.sum() == 0 or travel + doors + boarding == 0 { return }

  plan = best_plan(Building {
    floors: occupied_floors(populations.map(people => Size(people))),
    cars: running_cars(capacities.map(count => Capacity(count))),
    car_count,
    timing: Timing { travel, doors, boarding },
  })

  timing = model.Timing { travel, doors, boarding }
  expected = best_times(populations, capacities, timing).map(time => time.lowest_terms())
  expect plan.seconds.exact_text() == expected[0]

  // The signs themselves have to achieve that time, and win any tie.
  banks = model_banks(plan)
  expect ranked_times(banks, populations, capacities, timing).map(time => time.lowest_terms())
    == expected
  expect equal_cars_go_in_order(plan, seats[..car_count].map(count => Capacity(count)))
}

test "a plan around some signs keeps them, and is as quick as the model's best that does" (
  sample: [People; 5],
  seats: [Seats; 4],
  car_count: division.CarCount,
  delays: [Delay; 3],
  seed: u64,
) {
  populations = sample.map(people => Int(people))
  capacities = seats[..car_count].map(count => Int(count))
  [travel, doors, boarding] = delays
  if populations.sum() == 0 or travel + doors + boarding == 0 { return }

  building = Building {
    floors: occupied_floors(populations.map(people => Size(people))),
    cars: running_cars(capacities.map(count => Capacity(count))),
    car_count,
    timing: Timing { travel, doors, boarding },
  }

  fixed_signs = random_signs(seed, populations, car_count)
  fixed =
    fixed_signs.map(sign => Sign { lowest: sign.lowest, highest: sign.highest, cars: sign.cars })
  Comparison { kept, free } = plan_around(building, fixed)
  banks = model_banks(kept)
  for sign in fixed_signs { expect banks.any(bank => bank.keeps(sign, populations)) }

  timing = model.Timing { travel, doors, boarding }
  expected =
    best_times(populations, capacities, timing, fixed_signs).map(time => time.lowest_terms())
  expect kept.seconds.exact_text() == expected[0]
  expect ranked_times(banks, populations, capacities, timing).map(time => time.lowest_terms())
    == expected
  expect equal_cars_go_in_order(kept, building.cars.map(car => car.capacity), fixed)
  expect free == best_plan(building)
}

fn model_banks(plan: Plan) -> List<model.Bank> {
  plan.banks.map(bank => model.Bank {
    start: bank.floors[0].number - 1,
    end: bank.floors[bank.floors.size - 1].number,
    cars: bank.cars.map(car => Int(car)),
  })
}

// Cars that a sign names are left out.
fn equal_cars_go_in_order(plan: Plan, capacities: [Capacity], fixed: [Sign] = []) -> Bool {
  capacities.all(capacity => {
    from_the_lowest_zone = plan.banks
      .flat_map(bank => bank.cars.sorted())
      .filter(car => not fixed.any(sign => sign.cars.has(car + 1)))
    from_the_lowest_zone.filter(car => capacities[car] == capacity).is_sorted()
  })
}

// With no time for travel, a zone's height doesn't matter, so many more divisions tie.
test "of two equal cars, the first gets the lower zone" {
  timing = Timing { travel: each(0, 2), doors: each(0, 8), boarding: 1 }
  populations: List<Size> = each([6, 6], [6, 6, 6, 6], [18, 0, 6, 12], [1, 9, 2, 30, 4])
  floors = occupied_floors(populations)

  // Each of four cars takes each of three sizes.
  for code in 0..3.pow(4) {
    capacities = List.filled_by(4, car => Capacity(1 + code / 3.pow(car) % 3))
    plan = best_plan(Building { floors, cars: running_cars(capacities), car_count: 4, timing })
    expect equal_cars_go_in_order(plan, capacities)
  }
}

test "of two equal cars that no sign names, the first gets the lower zone" {
  timing = Timing { travel: each(0, 2), doors: 8, boarding: 1 }
  floors = occupied_floors([6, 6, 6, 6])
  floor = each(1..=4)
  named: List<Int> = each([], [1], [3], [4, 2])
  fixed: List<Sign> = [Sign { lowest: floor, highest: floor, cars: named }]

  // Each of four cars takes each of two sizes.
  for code in 0..16 {
    capacities = List.filled_by(4, car => Capacity(1 + (code >> car) % 2))
    plan = plan_around(
      Building { floors, cars: running_cars(capacities), car_count: 4, timing },
      fixed,
    ).kept
    expect equal_cars_go_in_order(plan, capacities, fixed)
  }
}

// With no time for travel, many divisions tie.
test "cars that are out change a plan just as leaving them out does, ties included" {
  timing = Timing { travel: each(0, 2), doors: 8, boarding: 1 }
  populations: List<Size> = each([6], [6, 6, 6, 6], [18, 0, 6, 12], [1, 9, 2, 30, 4])
  floors = occupied_floors(populations)
  capacities: List<Capacity> = each([2, 2, 2, 2], [1, 3, 1, 3], [4, 3, 2, 1])

  // Any set of the cars is out, apart from all four.
  for code in 0..15 {
    out = [1, 2, 3, 4].filter(car => (code >> (car - 1)) % 2 == 1)
    others = model.in_service(4, out).map(car => capacities[car])
    with_out = Building {
      floors,
      cars: running_cars(capacities, out),
      car_count: capacities.size,
      timing,
    }

    left_out = Building { floors, cars: running_cars(others), car_count: others.size, timing }
    expect best_plan(with_out) == best_plan(left_out)
    expect undivided_seconds(with_out) == undivided_seconds(left_out)
  }
}
