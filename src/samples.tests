// Mornings for tests to try, and the steps from one to what the program takes.
import ./building { Building, Capacity, CarCount, CarNumber, Timing, occupied_floors, running_cars }
import ./model { FixedSign, in_service, random_signs }
import ./plan { Bank }
import ./signs { Sign }

// All that the manager gives, in the model's terms. The usual times are README.md's.
pub data Morning {
  populations: List<Int>,
  capacities: List<Int>,
  timing: model.Timing = model.Timing { travel: 2, doors: 8, boarding: 1 },
  fixed_signs: List<FixedSign> = [],
  out: List<Int> = [],
}

pub fn Morning.building(self) -> Building {
  Building {
    floors: occupied_floors(@populations.map(people => Size(people))),
    running: running_cars(@capacities.map(capacity => Capacity(capacity)), car_numbers(@out)),
    installed_count: @capacities.size,
    timing: Timing { travel: @timing.travel, doors: @timing.doors, boarding: @timing.boarding },
  }
}

pub fn Morning.signs(self) -> List<Sign> {
  @fixed_signs.map(fixed => Sign {
    lowest: fixed.lowest,
    highest: fixed.highest,
    car_numbers: car_numbers(fixed.car_numbers),
  })
}

// The model calls none of the program, so its car numbers are plain integers.
fn car_numbers(numbers: [Int]) -> List<CarNumber> { numbers.map(number => CarNumber(number)) }

// Says in the model's terms which floors and cars one of the program's banks has.
pub fn Morning.model_bank(self, bank: Bank) -> model.Bank {
  running = in_service(@capacities.size, @out)
  floor_numbers = bank.floors.map(floor => Int(floor.number)).sorted()
  model.Bank {
    start: floor_numbers[0] - 1,
    end: floor_numbers[floor_numbers.size - 1],
    car_numbers: bank.car_positions.map(position => running[position]),
  }
}

// Fixes some signs that the running cars can keep.
pub fn Morning.with_random_signs(self, seed: u64) -> Morning {
  Morning { ..self, fixed_signs: random_signs(seed, @populations, @capacities.size, @out) }
}

pub type People = Int where 0 <= it <= 20
pub type Seats = Int where 1 <= it <= 3
pub type Delay = Int where 0 <= it <= 9

// Enough cars for some to be out.
pub type SeveralCars = Int where 2 <= it <= 4

// A test's generated input, which is small enough for the model to list every load and division.
pub data Sample { populations: [People; 5], seats: [Seats; 4], delays: [Delay; 3] }

// Uses the first `installed_count` cars. Returns none if there's nobody in the building, or no time
// to take, since the program refuses those.
pub fn Sample.morning(self, installed_count: CarCount, out: [Int] = []) -> Morning? {
  [travel, doors, boarding] = @delays
  if @populations.sum() == 0 or travel + doors + boarding == 0 { return none }

  Morning {
    populations: @populations.map(people => Int(people)),
    capacities: @seats[..installed_count].map(count => Int(count)),
    timing: model.Timing { travel, doors, boarding },
    out,
  }
}
