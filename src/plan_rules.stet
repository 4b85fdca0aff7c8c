// What a right plan is, for claims to use. None of this runs, and it calls none of the code that it
// judges, so keep it apart from that code even where the two look alike.
import ./building { Building, Capacity, CarNumber, CarPosition, running_cars }
import ./clearing_rules { clears, takes_at_least }
import ./fraction { at_most }
import ./plan { Bank, Plan }
import ./signs { Sign, names_real_cars }

// The plan works and keeps the signs, and no other that does is clear sooner. Nor can any one of
// its banks be.
pub spec fn is_best_plan(building: Building, signs: [Sign], plan: Plan) -> Bool {
  is_workable(building, plan)
    and keeps_signs(building, signs, plan.banks)
    and (every bank in plan.banks {
      takes_at_least(building, bank.floors, bank.car_positions, bank.clearing.seconds)
    })
    and every rival: Plan {
      if is_workable(building, rival) and keeps_signs(building, signs, rival.banks) {
        at_most(plan.seconds, rival.seconds)
      }
    }
}

pub spec fn keeps_signs(building: Building, signs: [Sign], banks: [Bank]) -> Bool {
  every sign in signs {
    any bank in banks { keeps_sign(building, sign, bank) }
  }
}

// The bank has exactly the sign's occupied floors. If the sign names any cars, they all exist, and
// the bank has exactly those of them that are running.
pub spec fn keeps_sign(building: Building, sign: Sign, bank: Bank) -> Bool {
  bank.floors == building.floors.filter(floor => sign.lowest <= floor.number <= sign.highest)
    and (sign.car_numbers.is_empty() or has_named_cars(building, sign, bank.car_positions))
}

// A sign knows cars by their numbers, and a bank by their positions.
pub spec fn has_named_cars(building: Building, sign: Sign, positions: [CarPosition]) -> Bool {
  names_real_cars(sign, building.installed_count)
    and (every position in positions { position < building.running.size })
    and every position, car in building.running {
      positions.has(position) == sign.car_numbers.has(car.number)
    }
}

// The banks share out all the floors, in runs of neighbors that don't overlap, and every running
// car gets exactly one sign. Each bank clears its floors by the plan's time.
pub spec fn is_workable(building: Building, plan: Plan) -> Bool {
  plan.banks.flat_map(bank => bank.floors) == building.floors
    and (every position in 0..building.running.size {
      plan.banks.count(bank => bank.car_positions.has(position)) == 1
    })
    and every bank in plan.banks {
      bank.floors.size > 0
        and lists_positions(bank.car_positions, building.running.size)
        and clears(building, bank.floors, bank.car_positions, bank.clearing)
        and at_most(bank.clearing.seconds, plan.seconds)
    }
}

// The list has one or more of the running cars, in order, and none of them twice.
pub spec fn lists_positions(positions: [CarPosition], running_count: Int) -> Bool {
  positions.size > 0
    and (every position in positions { position < running_count })
    and every at in 1..positions.size { positions[at - 1] < positions[at] }
}

pub spec fn every_position(building: Building) -> [CarPosition] {
  [0, 1, 2, 3][..building.running.size]
}

// In any plan that works, every occupied floor is served by at least one car.
pub proof fn every_floor_is_served(building: Building, plan: Plan) {
  require is_workable(building, plan)
  claim every floor in building.floors {
    any bank in plan.banks { bank.floors.has(floor) and bank.car_positions.size > 0 }
  }
}

// No plan that works gives a sign, or a trip, to a car that's out.
pub proof fn cars_out_carry_nobody(
  building: Building,
  capacities: [Capacity],
  out: [CarNumber],
  plan: Plan,
) {
  require building.running == running_cars(capacities, out), is_workable(building, plan)
  claim every bank in plan.banks {
    bank.clearing.loading.trips.size == bank.car_positions.size
      and every position in bank.car_positions {
        position < building.running.size and not out.has(building.running[position].number)
      }
  }
}

// Each car that a kept sign names is one of the building's, and serves that sign unless it's out.
pub proof fn named_cars_exist(
  building: Building,
  capacities: [Capacity],
  out: [CarNumber],
  sign: Sign,
  bank: Bank,
) {
  require building.running == running_cars(capacities, out),
    building.installed_count == capacities.size
  require keeps_sign(building, sign, bank)
  claim every number in sign.car_numbers {
    1 <= Int(number) <= capacities.size
      and (out.has(number)
        or any position in bank.car_positions { building.running.get(position)?.number == number })
  }
}
