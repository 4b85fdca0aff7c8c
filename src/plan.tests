import ./building { CarCount }
import ./model { FixedSign, best_times, ranked_times }
import ./samples { Morning, Sample }

fn building_of(populations: [Int], capacities: [Int]) -> Building {
  Morning { populations, capacities }.building()
}

// Gives each bank as the positions of its cars, and the numbers of its floors.
fn signs(plan: Plan) -> List<Text> {
  plan.banks.map(bank => "{bank.car_positions} to {bank.floors.map(floor => floor.number)}")
}

// Cars that a sign names are left out.
fn equal_cars_go_in_order(plan: Plan, morning: Morning) -> Bool {
  Morning { capacities, fixed_signs, .. } = morning
  capacities.all(capacity => {
    from_the_lowest_zone = plan.banks
      .flat_map(bank => morning.model_bank(bank).car_numbers.sorted())
      .filter(number => not fixed_signs.any(sign => sign.car_numbers.has(number)))
    from_the_lowest_zone.filter(number => capacities[number - 1] == capacity).is_sorted()
  })
}

fn expect_the_models_best(plan: Plan, morning: Morning) {
  Morning { populations, capacities, timing, fixed_signs, .. } = morning
  banks = plan.banks.map(bank => morning.model_bank(bank))
  for sign in fixed_signs { expect banks.any(bank => bank.keeps(sign, populations)) }

  expected =
    best_times(populations, capacities, timing, fixed_signs).map(time => time.lowest_terms())
  expect plan.seconds.exact_text() == expected[0]

  // The signs themselves have to achieve that time, and win any tie.
  expect ranked_times(banks, populations, capacities, timing).map(time => time.lowest_terms())
    == expected
  expect equal_cars_go_in_order(plan, morning)
}

test "two cars for two floors, worked by hand" {
  building = building_of([20, 20], [10, 10])
  plan = best_plan(building)
  expect signs(plan) == ["[0] to [1]", "[1] to [2]"]
  expect plan.seconds.exact_text() == "88"  // Two trips of 8 + 16 + 20 seconds.

  // Each car makes two trips of 52 seconds, less 20 / 1024 for loads that all go to one floor.
  expect undivided_seconds(building).exact_text() == "{104 * 128 - 5}/128"
}

test "the large car goes to the crowded floor, wherever it's listed" {
  expect signs(best_plan(building_of([200, 0, 64], [4, 20]))) == ["[1] to [1]", "[0] to [3]"]
  expect signs(best_plan(building_of([200, 0, 64], [20, 4]))) == ["[0] to [1]", "[1] to [3]"]
}

test "cars share a zone when a split would leave one idle" {
  // A split takes 600 seconds, with the small car done after 180. Sharing takes about 580.
  expect signs(best_plan(building_of([200, 0, 20], [4, 20]))) == ["[0, 1] to [1, 3]"]
}

test "with one occupied floor, all four cars go there" {
  expect signs(best_plan(building_of([0, 1, 0], [8, 8, 8, 8]))) == ["[0, 1, 2, 3] to [2]"]
}

test "a sign names cars by their numbers, and one that's out is struck from it" {
  building = Morning { populations: [200, 20], capacities: [4, 4, 4, 4], out: [1] }.building()
  fixed: List<Sign> = [Sign { lowest: 1, highest: 1, car_numbers: each([3], [1, 3]) }]

  // Cars 2, 3 and 4 are at positions 0, 1 and 2.
  expect signs(plan_around(building, fixed).kept) == ["[1] to [1]", "[0, 2] to [2]"]
}

test "a zone of one person takes a trip with one rider" {
  plan = best_plan(building_of(List.filled(39, 0) + [1], [10, 10]))
  expect plan.seconds.exact_text() == "178"  // 160 + 16 + 2 seconds
}

// The owner chose this, and NOTES.md has the rule.
test "a lone person in a larger zone is only a chance of going that high" {
  plan = best_plan(building_of([10] + List.filled(38, 0) + [1], [10, 10]))
  expect plan.seconds.exact_text() == "3651234618596/25937424601"  // about 141 seconds
}

test "the plan is as quick as the model's best" (sample: Sample, installed_count: CarCount) {
  morning = sample.morning(installed_count) else return
  expect_the_models_best(best_plan(morning.building()), morning)
}

test "a plan around some signs keeps them, and is as quick as the model's best that does" (
  sample: Sample,
  installed_count: CarCount,
  seed: u64,
) {
  morning = sample.morning(installed_count)?.with_random_signs(seed) else return
  Comparison { kept, free } = plan_around(morning.building(), morning.signs())
  expect_the_models_best(kept, morning)
  expect free == best_plan(morning.building())
}

// With no time for travel, a zone's height doesn't matter, so many more divisions tie.
test "of two equal cars, the first gets the lower zone" {
  timing = model.Timing { travel: each(0, 2), doors: each(0, 8), boarding: 1 }
  populations: List<Int> = each([6, 6], [6, 6, 6, 6], [18, 0, 6, 12], [1, 9, 2, 30, 4])

  // Each of four cars takes each of three sizes.
  for code in 0..3.pow(4) {
    capacities = List.filled_by(4, position => 1 + code / 3.pow(position) % 3)
    morning = Morning { populations, capacities, timing }
    expect equal_cars_go_in_order(best_plan(morning.building()), morning)
  }
}

test "of two equal cars that no sign names, the first gets the lower zone" {
  timing = model.Timing { travel: each(0, 2), doors: 8, boarding: 1 }
  floor = each(1..=4)
  sign = FixedSign { lowest: floor, highest: floor, car_numbers: each([], [1], [3], [4, 2]) }

  // Each of four cars takes each of two sizes.
  for code in 0..16 {
    capacities = List.filled_by(4, position => 1 + (code >> position) % 2)
    morning = Morning { populations: [6, 6, 6, 6], capacities, timing, fixed_signs: [sign] }
    expect equal_cars_go_in_order(plan_around(morning.building(), morning.signs()).kept, morning)
  }
}

// With no time for travel, many divisions tie.
test "cars that are out change a plan just as leaving them out does, ties included" {
  timing = model.Timing { travel: each(0, 2), doors: 8, boarding: 1 }
  populations: List<Int> = each([6], [6, 6, 6, 6], [18, 0, 6, 12], [1, 9, 2, 30, 4])
  capacities: List<Int> = each([2, 2, 2, 2], [1, 3, 1, 3], [4, 3, 2, 1])

  // Any set of the cars is out, apart from all four.
  for code in 0..15 {
    out = [1, 2, 3, 4].filter(number => (code >> (number - 1)) % 2 == 1)
    others = model.in_service(4, out).map(number => capacities[number - 1])
    with_out = Morning { populations, capacities, timing, out }.building()
    left_out = Morning { populations, capacities: others, timing }.building()
    expect best_plan(with_out) == best_plan(left_out)
    expect undivided_seconds(with_out) == undivided_seconds(left_out)
  }
}
