import random
import ./model { Bank, every_division }

type FloorCount = Int where 1 <= it <= 6
type Spread = Int where 1 <= it <= 40

// No car is out here, so each one's number is one more than its position.
fn bank_of(zone: Zone) -> Bank {
  car_numbers = [1, 2, 3, 4].filter(number => has_position(zone.group, number - 1))
  Bank { start: zone.start, end: zone.end, car_numbers }
}

fn group_of(bank: Bank) -> Group { bank.car_numbers.sum(number => 1 << (number - 1)) }

// The times follow no pattern, so a search that took a shortcut would miss the best. A small spread
// makes many ties.
fn random_seconds(
  edit rng: random.Rng,
  floor_count: Size,
  spread: Spread,
) -> Map<(Int, Int, Int), Size> {
  var seconds = Map<(Int, Int, Int), Size>()
  for end in 1..=floor_count {
    for start in 0..end {
      for group in 1..16 { seconds[(start, end, group)] = Size(rng.below(spread)) }
    }
  }

  seconds
}

fn times_of(floor_count: Size, seconds: Map<(Int, Int, Int), Size>) -> Times {
  Times.new(floor_count, (start, end) => {
    List.filled_by(15, index => whole(seconds[(start, end, index + 1)]))
  })
}

test "the search matches a list of every division" (
  floor_count: FloorCount,
  running_count: CarCount,
  spread: Spread,
  seed: u64,
) {
  var rng = random.new(seed)
  seconds = random_seconds(edit rng, floor_count, spread)
  found = best_division(times_of(floor_count, seconds), running_count, [])
  banks = found.zones.map(bank_of)

  divisions = every_division(floor_count, running_count)
  expect divisions.has(banks)
  expect divisions.map(division => ranking(division, seconds)).min() == ranking(banks, seconds)
  expect found.slowest == whole(ranking(banks, seconds)[0])
}

test "the search matches a list of every division that keeps some fixed zones" (
  floor_count: FloorCount,
  running_count: CarCount,
  spread: Spread,
  seed: u64,
) {
  var rng = random.new(seed)
  seconds = random_seconds(edit rng, floor_count, spread)

  // Some zones of one division are fixed, with or without their cars.
  var divisions = every_division(floor_count, running_count), fixed = List<FixedZone>()
  chosen = divisions[rng.below(divisions.size)]
  for bank in chosen {
    if rng.below(2) == 0 { continue }
    has_cars = rng.below(2) == 0
    group: Group? = if has_cars { group_of(bank) } else { none }
    fixed.push(FixedZone { start: bank.start, end: bank.end, group })
    divisions.retain(division => division.any(other => {
      if has_cars { other == bank } else { (other.start, other.end) == (bank.start, bank.end) }
    }))
  }

  rng.shuffle(edit fixed)
  found = best_division(times_of(floor_count, seconds), running_count, fixed)
  banks = found.zones.map(bank_of)

  expect divisions.has(banks)
  expect divisions.map(division => ranking(division, seconds)).min() == ranking(banks, seconds)
  expect found.slowest == whole(ranking(banks, seconds)[0])
}

fn ranking(banks: [Bank], seconds: Map<(Int, Int, Int), Size>) -> List<Size> {
  banks.map(bank => seconds[(bank.start, bank.end, group_of(bank))]).sorted().reversed()
}

test "when all else is equal, the first cars get the lowest floors" {
  times = Times.new(4, (start, end) => List.filled(15, whole(max(end - start, 2))))
  expect best_division(times, 2, []).zones
    == [Zone { start: 0, end: 2, group: 0b01 }, Zone { start: 2, end: 4, group: 0b10 }]
}
