// A slow and obvious version of SPEC.md, for tests to compare with. It calls none of the program.
// Apart from `rush`, it knows each car by its number, from 1, whether or not any are out.
import random

pub type SmallPopulation = Int where 0 <= it <= 5
pub type SmallCapacity = Int where 1 <= it <= 4

// One way for a car's riders to pick floors. Its chance is `weight` over all loads' weights.
pub data Load { stops: Int, highest_floor: Int, weight: Int }

// `populations` are those of floors 1, 2, 3 and so on, with 0 for a floor that isn't served.
pub fn every_load(populations: [Int], capacity: Int) -> List<Load> {
  var loads = List<Load>()
  for code in 0..populations.size.pow(capacity) {
    var buttons = Set<Int>(), weight = 1
    for rider in 0..capacity {
      index = code / populations.size.pow(rider) % populations.size
      buttons.add(index + 1)
      weight *= populations[index]
    }

    highest_floor = buttons.keys().max() else panic("a car has a rider")
    if weight > 0 {
      loads.push(Load { stops: buttons.size, highest_floor, weight })
    }
  }

  loads
}

// The three times that the manager gives, in seconds.
pub data Timing { travel: Int, doors: Int, boarding: Int }

// Rides one load with a stopwatch.
pub fn trip_seconds(load: Load, capacity: Int, timing: Timing) -> Int {
  in_lobby = timing.doors + capacity * timing.boarding
  going_up = load.highest_floor * timing.travel
  unloading = load.stops * timing.doors + capacity * timing.boarding
  coming_down = load.highest_floor * timing.travel
  in_lobby + going_up + unloading + coming_down
}

// A fraction that's small enough for plain integers.
pub data Ratio { above: Int, below: Int }

pub fn Ratio.lowest_terms(self) -> Text {
  common = @above.gcd(@below)
  if common == @below { "{@above / common}" } else { "{@above / common}/{@below / common}" }
}

pub fn average(loads: [Load], measure: fn(Load) -> Int) -> Ratio {
  Ratio {
    above: loads.sum(load => load.weight * measure(load)),
    below: loads.sum(load => load.weight),
  }
}

pub fn Ratio.is_below(self, other: Ratio) -> Bool {
  i128(@above) * other.below < i128(other.above) * @below
}

fn Ratio.plus(self, other: Ratio) -> Ratio {
  below = @below / @below.gcd(other.below) * other.below
  Ratio { above: @above * (below / @below) + other.above * (below / other.below), below }
}

pub fn latest(times: [Ratio]) -> Ratio {
  times.first_where(time => times.all(other => not time.is_below(other))) else panic("no times")
}

// A car, and its round trips with 1, 2, 3 and so on riders, up to its capacity.
pub data Shuttle { round_trips: List<Ratio> }

// How many loads each car took, and when the last one was back.
pub data Rush { trips: List<Int>, all_back: Ratio }

// Follows a crowd out of the lobby, one load at a time. The cars are in the order of their numbers.
pub fn rush(people: Int, shuttles: [Shuttle]) -> Rush {
  var in_lobby_at = shuttles.map(_ => Ratio { above: 0, below: 1 })
  var trips = List.filled(shuttles.size, 0), waiting = people
  while waiting > 0 {
    there = List
      .filled_by(shuttles.size, index => Int(index))
      .filter(index => in_lobby_at.all(other => not other.is_below(in_lobby_at[index])))
    next = there.sorted_by(each => (-shuttles[each].round_trips.size, each))[0]
    riders = min(waiting, shuttles[next].round_trips.size)
    waiting -= riders
    trips[next] += 1
    in_lobby_at[next] = in_lobby_at[next].plus(shuttles[next].round_trips[riders - 1])
  }

  Rush { trips, all_back: latest(in_lobby_at) }
}

// The floors at positions `start..end`, and the cars that go there.
pub data Bank { start: Int, end: Int, car_numbers: List<Int> }

// Returns the numbers of the cars that run.
pub fn in_service(installed_count: Int, out: [Int]) -> List<Int> {
  List.filled_by(installed_count, index => Int(index + 1)).filter(number => not out.has(number))
}

// Cuts the floors in every way, and sends each running car to each part.
pub fn every_division(floor_count: Int, installed_count: Int, out: [Int] = []) -> List<List<Bank>> {
  running = in_service(installed_count, out)
  var divisions = List<List<Bank>>()
  for cuts in 0..1 << (floor_count - 1) {
    var parts = List<Bank>(), start = 0
    for end in 1..=floor_count {
      if end == floor_count or (cuts >> (end - 1)) % 2 == 1 {
        parts.push(Bank { start, end, car_numbers: [] })
        start = end
      }
    }

    if parts.size > running.size { continue }
    for code in 0..parts.size.pow(running.size) {
      var banks = copy parts
      for digit, number in running {
        banks[code / parts.size.pow(digit) % parts.size].car_numbers.push(number)
      }

      if banks.all(bank => bank.car_numbers.size > 0) { divisions.push(banks) }
    }
  }

  divisions
}

// Returns the loads that a car can take to a bank's floors. From here on, a bank's positions count
// empty floors too.
pub fn Bank.loads(self, populations: [Int], capacity: Int) -> List<Load> {
  every_load(List.filled(@start, 0) + populations[@start..@end], capacity)
}

pub fn Bank.people(self, populations: [Int]) -> Int { populations[@start..@end].sum() }

pub fn Bank.rush(self, populations: [Int], capacities: [Int], timing: Timing) -> Rush {
  largest = @car_numbers.map(number => capacities[number - 1]).max() else panic("a bank has a car")
  round_trips = List.filled_by(largest, others => {
    average(@loads(populations, others + 1), load => trip_seconds(load, others + 1, timing))
  })

  shuttles =
    @car_numbers.map(number => Shuttle { round_trips: round_trips[..capacities[number - 1]] })
  rush(@people(populations), shuttles)
}

pub fn Bank.time(self, populations: [Int], capacities: [Int], timing: Timing) -> Ratio {
  @rush(populations, capacities, timing).all_back
}

// Returns the banks' clearing times, slowest first.
pub fn ranked_times(
  banks: [Bank],
  populations: [Int],
  capacities: [Int],
  timing: Timing,
) -> List<Ratio> {
  var times = banks.map(bank => bank.time(populations, capacities, timing))
  times.sort_with((a, b) => b.is_below(a))
  times
}

// The first difference decides, and if there's none, the fewer zones.
fn ranks_before(ours: [Ratio], theirs: [Ratio]) -> Bool {
  for rank in 0..min(ours.size, theirs.size) {
    if ours[rank].is_below(theirs[rank]) { return true }
    if theirs[rank].is_below(ours[rank]) { return false }
  }

  ours.size < theirs.size
}

// A sign that the manager fixes, with floors and cars numbered from 1. It may leave the cars open.
pub data FixedSign { lowest: Int, highest: Int, car_numbers: List<Int> }

// The bank has exactly the sign's occupied floors, and exactly its running cars if it names any.
pub fn Bank.keeps(self, sign: FixedSign, populations: [Int], out: [Int] = []) -> Bool {
  for index, people in populations {
    is_on_sign = sign.lowest <= index + 1 <= sign.highest
    if people > 0 and is_on_sign != (@start <= index < @end) { return false }
  }

  running = sign.car_numbers.filter(number => not out.has(number))
  sign.car_numbers.is_empty() or running.sorted() == @car_numbers
}

// Lists the divisions that keep every fixed sign, and send no car to an empty zone.
pub fn divisions_keeping(
  fixed_signs: [FixedSign],
  populations: [Int],
  installed_count: Int,
  out: [Int] = [],
) -> List<List<Bank>> {
  every_division(populations.size, installed_count, out)
    .filter(banks => banks.all(bank => bank.people(populations) > 0))
    .filter(banks => fixed_signs.all(sign => banks.any(bank => bank.keeps(sign, populations, out))))
}

// Picks some of two or more cars, but not all, and returns their numbers in any order.
pub fn random_outage(seed: u64, installed_count: Int) -> List<Int> {
  var rng = random.new(seed), numbers = in_service(installed_count, [])
  rng.shuffle(edit numbers)
  numbers.truncate(1 + rng.below(installed_count - 1))
  numbers
}

// Picks a division, and fixes one or more of its zones, with or without their cars. A car that's
// out may be named too, beside one that runs.
pub fn random_signs(
  seed: u64,
  populations: [Int],
  installed_count: Int,
  out: [Int] = [],
) -> List<FixedSign> {
  var rng = random.new(seed), fixed_signs = List<FixedSign>()
  divisions = divisions_keeping([], populations, installed_count, out)
  for bank in divisions[rng.below(divisions.size)] {
    var numbers: List<Int> = if rng.below(2) == 0 { [] } else { bank.car_numbers }
    rng.shuffle(edit numbers)
    fixed_signs.push(FixedSign { lowest: bank.start + 1, highest: bank.end, car_numbers: numbers })
  }

  for number in out {
    edit sign = fixed_signs[rng.below(fixed_signs.size)]
    if sign.car_numbers.size > 0 {
      sign.car_numbers.insert(rng.below(sign.car_numbers.size + 1), number)
    }
  }

  rng.shuffle(edit fixed_signs)
  fixed_signs.truncate(1 + rng.below(fixed_signs.size))
  fixed_signs
}

// Returns the best `ranked_times` of all those divisions.
pub fn best_times(
  populations: [Int],
  capacities: [Int],
  timing: Timing,
  fixed_signs: [FixedSign] = [],
  out: [Int] = [],
) -> List<Ratio> {
  var rankings = divisions_keeping(fixed_signs, populations, capacities.size, out)
    .map(banks => ranked_times(banks, populations, capacities, timing))
  rankings.sort_with((a, b) => ranks_before(a, b))
  rankings[0]
}
