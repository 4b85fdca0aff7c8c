// Puts the zones' times and the search together, to say which cars go where. plan_rules.stet says
// what a right answer is.
part proofs/plan

import ./building { Building, CarPosition, Floor, is_ascending, max_cars }
import ./clearing { Clearing }
import ./clearing_rules { clears, takes_at_least }
import ./division { FixedZone, Times, Zone, best_division, divides, division_covers_all, keeps }
import ./fraction { Fraction, at_most }
import ./group { Group, all_running, has_position, members, positions_in }
import ./plan_rules {
  every_position, has_named_cars, is_best_plan, is_workable, keeps_sign, keeps_signs,
  lists_positions,
}
import ./signs { Sign, names_real_cars }
import ./zone_times { are_zone_times, clearing_of, zone_takes_at_least, zone_times }

// The cars that share a sign, and the occupied floors that they serve.
pub data Bank { floors: List<Floor>, car_positions: List<CarPosition>, clearing: Clearing }

// Banks from the lowest up, and the clearing time of the slowest.
pub data Plan { banks: List<Bank>, seconds: Fraction }

pub fn best_plan(building: Building) -> Plan {
  claim is_best_plan(building, [], result)

  choose_plan(building, [], zone_times(building))
}

// The best plan that keeps the manager's signs, and the best if none were fixed.
pub data Comparison { kept: Plan, free: Plan }

// The signs have to be ones that `signs.refusal` accepts.
pub fn plan_around(building: Building, signs: [Sign]) -> Comparison {
  proved require every sign in signs { names_real_cars(sign, building.installed_count) }
  claim is_best_plan(building, signs, result.kept)
  claim is_best_plan(building, [], result.free)

  // The manager is never told of "best" signs that are slower than the fixed ones.
  claim at_most(result.free.seconds, result.kept.seconds)

  // Most of the work is in these times, so both searches use them.
  times = zone_times(building)
  Comparison { kept: choose_plan(building, signs, times), free: choose_plan(building, [], times) }
}

fn choose_plan(building: Building, signs: [Sign], times: Times) -> Plan {
  proved require are_zone_times(building, times)
  claim is_best_plan(building, signs, result)

  // That only compares plans which meet its rules. By the program's own times, too, no division at
  // all that keeps the signs would be clear sooner.
  claim every rival: List<Zone> {
    if divides(rival, building.floors.size, all_running(building.running.size))
        and keeps(rival, fixed_zones(building, signs)) {
      any zone in rival { at_most(result.seconds, clearing_of(building, zone).seconds) }
    }
  }

  fixed = fixed_zones(building, signs)
  best = best_division(times, building.running.size, fixed)
  banks = best.zones.map(zone => bank_for(building, zone))

  proof divisions_stay_inside(building.floors.size, all_running(building.running.size))
  proof best_division_makes_best_plan(building, signs, fixed, best.zones, banks, best.slowest)
  Plan { banks, seconds: best.slowest }
}

// Returns the clearing time with no signs, when every car serves every floor.
pub fn undivided_seconds(building: Building) -> Fraction {
  claim takes_at_least(building, building.floors, every_position(building), result)
  claim any clearing: Clearing {
    clearing.seconds == result
      and clears(building, building.floors, every_position(building), clearing)
  }

  zone = Zone { start: 0, end: building.floors.size, group: all_running(building.running.size) }
  prove positions_in(zone.group) == every_position(building)
  clearing_of(building, zone).seconds
}

fn fixed_zones(building: Building, signs: [Sign]) -> List<FixedZone> {
  claim are_fixed_for(result, signs, building)

  signs.map(sign => fixed_zone(building, sign))
}

// The search knows floors and cars by their positions, and not by their numbers. A car that's out
// has no position, which strikes it from the sign.
fn fixed_zone(building: Building, sign: Sign) -> FixedZone {
  require is_ascending(building.floors),
    sign.car_numbers.all(number => 1 <= Int(number) <= building.installed_count)
  claim is_fixed_for(result, sign, building)

  var group: Group = 0
  for position, car in building.running {
    if sign.car_numbers.has(car.number) { group += 1 << position }
  }

  FixedZone {
    start: building.floors.partition_point(floor => floor.number < sign.lowest),
    end: building.floors.partition_point(floor => floor.number <= sign.highest),
    group: if sign.car_numbers.is_empty() { none } else { group },
  }
}

fn bank_for(building: Building, zone: Zone) -> Bank {
  claim lists_positions(result.car_positions, building.running.size)

  floors = building.floors[zone.start..zone.end]
  Bank { floors, car_positions: members(zone.group), clearing: clearing_of(building, zone) }
}
