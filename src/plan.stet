// Puts trips, clearing times and the search together, to say which cars go where.
part proofs/plan

import ./building { Building, Capacity, Floor, is_ascending, max_cars, population, running_cars }
import ./clearing {
  Car, Loading, all_back, are_back_by, is_loading, load_cars, loading_is_unique, loads_before,
  seats,
}
import ./division { FixedZone, Times, Zone, best_division, divides, division_covers_all, keeps }
import ./fraction { Fraction, at_most }
import ./group { Group, all_cars, cars_in, has_car, members }
import ./loads { headcount, load_count, over_loads }
import ./signs { Sign, names_real_cars }
import ./trip { expected_trip }

// The loads that a zone's cars take, and when the last car is back in the lobby.
pub data Clearing { loading: Loading, seconds: Fraction }

// The cars that share a sign, as positions among the building's running cars, and the occupied
// floors that they serve.
pub data Bank { floors: List<Floor>, cars: List<Size>, clearing: Clearing }

// Banks from the lowest up, and the clearing time of the slowest.
pub data Plan { banks: List<Bank>, seconds: Fraction }

pub fn best_plan(building: Building) -> Plan {
  claim is_best_plan(building, [], result)

  choose_plan(building, [], zone_times(building))
}

// The best plan that keeps the manager's signs, and the best if none were fixed.
pub data Comparison { kept: Plan, free: Plan }

// The signs have to be ones that `signs.refusal` accepts.
pub fn plan_around(building: Building, signs: [Sign]) -> Comparison {
  proved require every sign in signs { names_real_cars(sign, building.car_count) }
  claim is_best_plan(building, signs, result.kept)
  claim is_best_plan(building, [], result.free)

  // The manager is never told of "best" signs that are slower than the fixed ones.
  claim at_most(result.free.seconds, result.kept.seconds)

  // Most of the work is in these times, so both searches use them.
  times = zone_times(building)
  Comparison { kept: choose_plan(building, signs, times), free: choose_plan(building, [], times) }
}

fn choose_plan(building: Building, signs: [Sign], times: Times) -> Plan {
  proved require are_zone_times(building, times)

  // Every occupied floor is served by at least one car.
  claim every floor in building.floors {
    any bank in result.banks { bank.floors.has(floor) and bank.cars.size > 0 }
  }

  // The banks are runs of neighboring floors, and don't overlap.
  claim result.banks.flat_map(bank => bank.floors) == building.floors

  // Every running car gets exactly one sign.
  claim every car in 0..building.cars.size { result.banks.count(bank => bank.cars.has(car)) == 1 }

  // Each bank's cars carry exactly its people, and its time is just when the last of them is back.
  claim every bank in result.banks { clears(building, bank.floors, bank.cars, bank.clearing) }
  claim every bank in result.banks {
    takes_at_least(building, bank.floors, bank.cars, bank.clearing.seconds)
  }

  // Every zone is clear by the time that the plan gives, and no division that keeps the signs would
  // be clear sooner.
  claim every bank in result.banks { at_most(bank.clearing.seconds, result.seconds) }
  claim every rival: List<Zone> {
    if divides(rival, building.floors.size, all_cars(building.cars.size))
        and keeps(rival, fixed_zones(building, signs)) {
      any zone in rival { at_most(result.seconds, clearing_of(building, zone).seconds) }
    }
  }

  // The same goes for any plan that works, however its zones were chosen. Unlike the claim above,
  // this calls none of the code that it judges.
  claim is_best_plan(building, signs, result)

  fixed = fixed_zones(building, signs)
  best = best_division(times, building.cars.size, fixed)
  banks = best.zones.map(zone => bank_for(building, zone))

  proof division_covers_all(best.zones, building.floors.size, all_cars(building.cars.size))
  proof banks_are_stacked(
    banks,
    best.zones,
    building.floors,
    building.floors.size,
    all_cars(building.cars.size),
  )
  proof banks_have_their_cars(banks, best.zones)
  proof same_signs_kept(building, signs, fixed, banks, best.zones)
  prove every rival: List<Zone> {
    if divides(rival, building.floors.size, all_cars(building.cars.size)) {
      every zone in rival {
        zone.end <= building.floors.size and zone.cars <= all_cars(building.cars.size)
      }
    }
  } by {
    division_covers_all(rival, building.floors.size, all_cars(building.cars.size))
  }

  prove every zones: List<Zone> {
    if divides(zones, building.floors.size, all_cars(building.cars.size)) and keeps(zones, fixed) {
      any zone in zones { zone_takes_at_least(building, zone, best.slowest) }
    }
  }

  prove every rival: Plan {
    if is_workable(building, rival) and keeps_signs(building, signs, rival.banks) {
      at_most(best.slowest, rival.seconds)
    }
  } by {
    plans_are_divisions(building, signs, fixed, rival, best.slowest)
  }

  Plan { banks, seconds: best.slowest }
}

// The plan works and keeps the signs, and no other that does is clear sooner. Nor can any one of
// its banks be.
pub spec fn is_best_plan(building: Building, signs: [Sign], plan: Plan) -> Bool {
  is_workable(building, plan)
    and keeps_signs(building, signs, plan.banks)
    and (every bank in plan.banks {
      takes_at_least(building, bank.floors, bank.cars, bank.clearing.seconds)
    })
    and every rival: Plan {
      if is_workable(building, rival) and keeps_signs(building, signs, rival.banks) {
        at_most(plan.seconds, rival.seconds)
      }
    }
}

pub spec fn keeps_signs(building: Building, signs: [Sign], banks: [Bank]) -> Bool {
  every sign in signs {
    any bank in banks { keeps_sign(building, sign, bank) }
  }
}

// The bank has exactly the sign's occupied floors. If the sign names any cars, they all exist, and
// the bank has exactly those of them that are running.
pub spec fn keeps_sign(building: Building, sign: Sign, bank: Bank) -> Bool {
  bank.floors == building.floors.filter(floor => sign.lowest <= floor.number <= sign.highest)
    and (sign.cars.is_empty() or has_named_cars(building, sign, bank.cars))
}

// A sign knows cars by their numbers, and a bank by their positions.
pub spec fn has_named_cars(building: Building, sign: Sign, cars: [Size]) -> Bool {
  names_real_cars(sign, building.car_count)
    and (every at in cars { at < building.cars.size })
    and every at, car in building.cars { cars.has(at) == sign.cars.has(car.number) }
}

// The banks share out all the floors, in runs of neighbors, and all the cars. Each one clears its
// floors by the plan's time.
pub spec fn is_workable(building: Building, plan: Plan) -> Bool {
  plan.banks.flat_map(bank => bank.floors) == building.floors
    and (every car in 0..building.cars.size { plan.banks.count(bank => bank.cars.has(car)) == 1 })
    and every bank in plan.banks {
      bank.floors.size > 0
        and lists_cars(bank.cars, building.cars.size)
        and clears(building, bank.floors, bank.cars, bank.clearing)
        and at_most(bank.clearing.seconds, plan.seconds)
    }
}

// No plan that works gives a sign, or a trip, to a car that's out.
pub proof fn cars_out_carry_nobody(
  building: Building,
  capacities: [Capacity],
  out: [Int],
  plan: Plan,
) {
  require building.cars == running_cars(capacities, out), is_workable(building, plan)
  claim every bank in plan.banks {
    bank.clearing.loading.trips.size == bank.cars.size and every at in bank.cars {
      at < building.cars.size and not out.has(building.cars[at].number)
    }
  }
}

// Each car that a kept sign names is one of the building's, and serves that sign unless it's out.
pub proof fn named_cars_exist(
  building: Building,
  capacities: [Capacity],
  out: [Int],
  sign: Sign,
  bank: Bank,
) {
  require building.cars == running_cars(capacities, out), building.car_count == capacities.size
  require keeps_sign(building, sign, bank)
  claim every number in sign.cars {
    1 <= number <= capacities.size
      and (out.has(number) or any at in bank.cars { building.cars.get(at)?.number == number })
  }
}

// The list has one or more of the first `count` cars, in order, and none of them twice.
pub spec fn lists_cars(cars: [Size], count: Int) -> Bool {
  cars.size > 0
    and (every car in cars { car < count })
    and every at in 1..cars.size { cars[at - 1] < cars[at] }
}

// The cars take everyone on these floors out of the lobby, each in its turn, and are back by the
// time that's given.
pub spec fn clears(building: Building, floors: [Floor], cars: [Size], clearing: Clearing) -> Bool {
  loading = clearing.loading
  carries_exactly(building, floors, cars, loading)
    and (every at in 0..cars.size { keeps_its_turn(building, floors, cars, loading, at) })
    and every at in 0..cars.size {
      finishes_by(building, floors, cars, loading, at, clearing.seconds)
    }
}

// Every load is full apart from the last, which fits in its car, and they add up to everyone.
pub spec fn carries_exactly(
  building: Building,
  floors: [Floor],
  cars: [Size],
  loading: Loading,
) -> Bool {
  trips = loading.trips
  last = loading.last_car
  if trips.size != cars.size or last >= cars.size or trips[last] == 0 { return false }

  all_seats = range_list(0, cars.size).sum(at => capacity_of(building, cars[at]) * trips[at])
  empty_seats = capacity_of(building, cars[last]) - loading.last_riders
  empty_seats >= 0 and all_seats - empty_seats == headcount(floors)
}

// The car's trips are back to back from the start. Each leaves before the zone's last load does,
// and the car's next turn comes after that load. So it never waits in the lobby while any people
// do.
pub spec fn keeps_its_turn(
  building: Building,
  floors: [Floor],
  cars: [Size],
  loading: Loading,
  at: Int,
) -> Bool {
  if at == loading.last_car { return true }

  after_last = unused_turn(cars, loading, loading.last_car) else return false
  last = after_last.previous()
  unused = unused_turn(cars, loading, at) else return false
  (unused.trips_done == 0 or comes_before(building, floors, unused.previous(), last))
    and comes_before(building, floors, last, unused)
}

// A car's chance to load, when it's back from some full trips.
pub spec data Turn { car: Int, trips_done: Int }

pub spec fn Turn.previous(self) -> Turn { Turn { car: @car, trips_done: @trips_done - 1 } }

// The first of the car's turns in which it takes nobody.
pub spec fn unused_turn(cars: [Size], loading: Loading, at: Int) -> Turn? {
  Turn { car: try cars.get(at), trips_done: try loading.trips.get(at) }
}

// Of cars that are there at exactly the same time, the larger loads first, and then the lower
// number.
pub spec fn comes_before(building: Building, floors: [Floor], one: Turn, other: Turn) -> Bool {
  ours = capacity_of(building, one.car)
  theirs = capacity_of(building, other.car)
  our_time = one.trips_done * all_trips(building, floors, ours) * load_count(floors, theirs)
  their_time = other.trips_done * all_trips(building, floors, theirs) * load_count(floors, ours)
  if our_time != their_time { return our_time < their_time }
  if ours != theirs { ours > theirs } else { one.car < other.car }
}

// The car's trips, each of the average length for its own riders, take no longer than `seconds`.
pub spec fn finishes_by(
  building: Building,
  floors: [Floor],
  cars: [Size],
  loading: Loading,
  at: Int,
  seconds: Fraction,
) -> Bool {
  car = cars.get(at) else return false
  full = capacity_of(building, car)
  trips = loading.trips.get(at) else return false
  if at != loading.last_car {
    return trips * all_trips(building, floors, full) * seconds.denominator.value()
      <= seconds.numerator.value() * load_count(floors, full)
  }

  light = loading.last_riders
  (
    (trips - 1) * all_trips(building, floors, full) * load_count(floors, light)
      + all_trips(building, floors, light) * load_count(floors, full)
  ) * seconds.denominator.value()
    <= seconds.numerator.value() * load_count(floors, full) * load_count(floors, light)
}

// The round trips of all loads of that many riders, added up. Over `load_count`, it's their
// average.
pub spec fn all_trips(building: Building, floors: [Floor], riders: Int) -> Int {
  over_loads(:round_trip(building.timing), floors, [], riders)
}

// If the cars keep those rules, they aren't all back any sooner.
pub spec fn takes_at_least(
  building: Building,
  floors: [Floor],
  cars: [Size],
  seconds: Fraction,
) -> Bool {
  every other: Clearing {
    if clears(building, floors, cars, other) { at_most(seconds, other.seconds) }
  }
}

pub spec fn capacity_of(building: Building, car: Int) -> Int {
  building.cars.get(car)?.capacity else 0
}

// Returns the clearing time with no signs, when every car serves every floor.
pub fn undivided_seconds(building: Building) -> Fraction {
  claim takes_at_least(building, building.floors, every_car(building), result)
  claim any clearing: Clearing {
    clearing.seconds == result and clears(building, building.floors, every_car(building), clearing)
  }

  zone = Zone { start: 0, end: building.floors.size, cars: all_cars(building.cars.size) }
  prove cars_in(zone.cars) == every_car(building)
  clearing_of(building, zone).seconds
}

pub spec fn every_car(building: Building) -> [Size] { [0, 1, 2, 3][..building.cars.size] }

fn fixed_zones(building: Building, signs: [Sign]) -> List<FixedZone> {
  claim are_fixed_for(result, signs, building)

  signs.map(sign => fixed_zone(building, sign))
}

// The search knows floors and cars by their positions, and not by their numbers. A car that's out
// has no position, which strikes it from the sign.
fn fixed_zone(building: Building, sign: Sign) -> FixedZone {
  require is_ascending(building.floors), sign.cars.all(car => 1 <= car <= building.car_count)
  claim is_fixed_for(result, sign, building)

  var cars: Group = 0
  for at, car in building.cars {
    if sign.cars.has(car.number) { cars += 1 << at }
  }

  FixedZone {
    start: building.floors.partition_point(floor => floor.number < sign.lowest),
    end: building.floors.partition_point(floor => floor.number <= sign.highest),
    cars: if sign.cars.is_empty() { none } else { cars },
  }
}

fn bank_for(building: Building, zone: Zone) -> Bank {
  claim lists_cars(result.cars, building.cars.size)

  floors = building.floors[zone.start..zone.end]
  Bank { floors, cars: members(zone.cars), clearing: clearing_of(building, zone) }
}

fn clearing_of(building: Building, zone: Zone) -> Clearing {
  claim zone.end <= building.floors.size and lists_cars(cars_in(zone.cars), building.cars.size)
  claim clears(building, building.floors[zone.start..zone.end], cars_in(zone.cars), result)
  claim takes_at_least(
    building,
    building.floors[zone.start..zone.end],
    cars_in(zone.cars),
    result.seconds,
  )

  clearings_by_group(building, building.floors[zone.start..zone.end])[zone.cars - 1]
}

// Works out `clearing_of` for every zone.
fn zone_times(building: Building) -> Times {
  claim are_zone_times(building, result)

  Times.new(building.floors.size, (start, end) => times_by_group(building, start, end))
}

spec fn are_zone_times(building: Building, times: Times) -> Bool {
  times.floor_count == building.floors.size and every zone: Zone {
    if zone.end <= building.floors.size and zone.cars <= all_cars(building.cars.size) {
      times.listed(zone) == clearing_of(building, zone).seconds
        and times.listed(zone) is some(time)
        and zone_takes_at_least(building, zone, time)
    }
  }
}

fn times_by_group(building: Building, start: Size, end: Size) -> List<Fraction> {
  clearings_by_group(building, building.floors[start..end]).map(clearing => clearing.seconds)
}

// Clears these floors with each group of cars, from group 1 up, so that they can share round trips.
fn clearings_by_group(building: Building, floors: [Floor]) -> List<Clearing> {
  claim result.size == all_cars(building.cars.size)
  claim every index, clearing in result {
    is_clearing_for(building, floors, cars_in(index + 1), clearing)
  }

  people = population(floors)
  cars = cars_on(building, floors)
  groups = List.filled_by(all_cars(cars.size), index => picked(cars, index + 1))
  var loadings = List<Loading>()
  for group in groups { loadings.push(load_cars(people, group)) }

  last_trips = round_trips(building, floors, loadings.map(loading => loading.last_riders))
  clearings = List.filled_by(groups.size, index => Clearing {
    loading: loadings[index],
    seconds: all_back(groups[index], loadings[index], last_trips[index]),
  })

  prove every index, clearing in clearings {
    is_clearing_for(building, floors, cars_in(index + 1), clearing)
  } by {
    clearing_for_the_building(
      building,
      floors,
      cars_in(index + 1),
      groups[index],
      last_trips[index],
      clearing,
    )
  }

  clearings
}

fn picked(cars: [Car], group: Group) -> List<Car> {
  claim result.size == cars_in(group).size
  claim every at, car in cars_in(group) { car < cars.size and result[at] == cars[car] }
  claim every high in 0..result.size {
    every low in 0..high { cars_in(group)[low] < cars_in(group)[high] }
  }

  members(group).map(car => cars[car])
}

// Returns how each of the building's cars would do on these floors.
fn cars_on(building: Building, floors: [Floor]) -> List<Car> {
  // Each car has its own capacity, and the average round trip for that many riders.
  claim result.size == building.cars.size
  claim every index, car in result { stands_for(car, building, floors, index) }

  capacities = building.cars.map(car => car.capacity)
  full_trips = round_trips(building, floors, capacities)
  List.filled_by(capacities.size, at => Car {
    capacity: capacities[at],
    round_trip: full_trips[at],
  })
}

// Returns the average round trip to these floors for each number of riders.
fn round_trips(building: Building, floors: [Floor], loads: [Capacity]) -> List<Fraction> {
  claim result.size == loads.size
  claim every at, seconds in result { is_round_trip(seconds, building, floors, loads[at]) }

  var trips = List<Fraction>()
  for at, riders in loads {
    // Most of the program's time goes on trips, and loads of one size make the same trip.
    seconds = if loads[..at].find(riders) is some(same) {
      trips[same]
    } else {
      expected_trip(floors, riders, building.timing).seconds
    }

    trips.push(seconds)
  }

  trips
}

spec fn stands_for(car: Car, building: Building, floors: [Floor], index: Int) -> Bool {
  car.capacity == capacity_of(building, index)
    and is_round_trip(car.round_trip, building, floors, car.capacity)
}

spec fn is_round_trip(seconds: Fraction, building: Building, floors: [Floor], riders: Int) -> Bool {
  seconds.numerator.value() == all_trips(building, floors, riders)
    and seconds.denominator.value() == load_count(floors, riders)
}
