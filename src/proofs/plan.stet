// Shows that the best division makes the best plan, since every workable plan is one of the
// divisions that the search compares.
part of plan

proof fn divisions_stay_inside(floor_count: Int, cars: Group) {
  claim every zones: List<Zone> {
    if divides(zones, floor_count, cars) {
      every zone in zones { zone.end <= floor_count and zone.cars <= cars }
    }
  } by {
    division_covers_all(zones, floor_count, cars)
  }
}

proof fn best_division_makes_best_plan(
  building: Building,
  signs: [Sign],
  fixed: [FixedZone],
  zones: [Zone],
  banks: [Bank],
  seconds: Fraction,
) {
  require are_fixed_for(fixed, signs, building), banks.size == zones.size
  require divides(zones, building.floors.size, all_cars(building.running.size)), keeps(zones, fixed)
  require every at, zone in zones { is_bank_for(banks[at], zone, building.floors) }
  require every bank in banks {
    lists_cars(bank.cars, building.running.size)
      and clears(building, bank.floors, bank.cars, bank.clearing)
      and takes_at_least(building, bank.floors, bank.cars, bank.clearing.seconds)
      and at_most(bank.clearing.seconds, seconds)
  }

  require every rival: List<Zone> {
    if divides(rival, building.floors.size, all_cars(building.running.size))
        and keeps(rival, fixed) {
      any zone in rival { zone_takes_at_least(building, zone, seconds) }
    }
  }

  claim is_best_plan(building, signs, Plan { banks, seconds })

  cars = all_cars(building.running.size)
  division_covers_all(zones, building.floors.size, cars)
  banks_are_stacked(banks, zones, building.floors, building.floors.size, cars)
  banks_have_their_cars(banks, zones)
  same_signs_kept(building, signs, fixed, banks, zones)
  prove every rival: Plan {
    if is_workable(building, rival) and keeps_signs(building, signs, rival.banks) {
      at_most(seconds, rival.seconds)
    }
  } by {
    plans_are_divisions(building, signs, fixed, rival, seconds)
  }
}

proof fn banks_are_stacked(banks: [Bank], zones: [Zone], floors: [Floor], end: Int, cars: Group) {
  require divides(zones, end, cars), 0 <= end <= floors.size, banks.size == zones.size
  require every i, zone in zones {
    zone.end <= floors.size and banks[i].floors == floors[zone.start..zone.end]
  }

  claim banks.flat_map(bank => bank.floors) == floors[..end]

  if zones.last() is some(top) {
    below = zones.size - 1
    banks_are_stacked(banks[..below], zones[..below], floors, top.start, cars - top.cars)
  }
}

spec fn group_of(cars: [Size]) -> Group {
  (if cars.has(0) { 1 } else { 0 })
    + (if cars.has(1) { 2 } else { 0 })
    + (if cars.has(2) { 4 } else { 0 })
    + (if cars.has(3) { 8 } else { 0 })
}

proof fn group_reads_back(cars: [Size]) {
  require lists_cars(cars, max_cars)
  claim group_of(cars) != 0 and cars_in(group_of(cars)) == cars
  claim every car in 0..max_cars { has_car(group_of(cars), car) == cars.has(car) }
}

// The zones of banks that are stacked up to `end`.
spec fn zones_of(banks: [Bank], end: Size) -> List<Zone> {
  top = banks.last() else return []
  if not (0 < top.floors.size <= end) or group_of(top.cars) == 0 { return [] }
  start = end - top.floors.size
  zones_of(banks[..banks.size - 1], start) + [Zone { start, end, cars: group_of(top.cars) }]
}

spec fn is_bank_for(bank: Bank, zone: Zone, floors: [Floor]) -> Bool {
  zone.end <= floors.size
    and bank.floors == floors[zone.start..zone.end]
    and bank.cars == cars_in(zone.cars)
}

proof fn banks_make_a_division(banks: [Bank], floors: [Floor], end: Size, cars: Group) {
  require end <= floors.size, banks.flat_map(bank => bank.floors) == floors[..end]
  require every bank in banks { bank.floors.size > 0 and lists_cars(bank.cars, max_cars) }
  require every car in 0..max_cars {
    banks.count(bank => bank.cars.has(car)) == if has_car(cars, car) { 1 } else { 0 }
  }

  claim divides(zones_of(banks, end), end, cars) and zones_of(banks, end).size == banks.size
  claim every at, zone in zones_of(banks, end) { is_bank_for(banks[at], zone, floors) }

  if banks.last() is some(top) {
    below = banks[..banks.size - 1]
    group = group_of(top.cars)
    group_reads_back(top.cars)

    taking_cars_out(cars, group)
    banks_make_a_division(below, floors, end - top.floors.size, cars - group)
  }
}

proof fn taking_cars_out(cars: Group, group: Group) {
  require if has_car(group, 0) { has_car(cars, 0) }, if has_car(group, 1) { has_car(cars, 1) }
  require if has_car(group, 2) { has_car(cars, 2) }, if has_car(group, 3) { has_car(cars, 3) }
  claim (group & cars) == group and group <= cars
  claim every car in 0..max_cars {
    has_car(cars - group, car) == (has_car(cars, car) and not has_car(group, car))
  }
}

proof fn plans_are_divisions(
  building: Building,
  signs: [Sign],
  fixed: [FixedZone],
  plan: Plan,
  seconds: Fraction,
) {
  require is_workable(building, plan), keeps_signs(building, signs, plan.banks)
  require are_fixed_for(fixed, signs, building)
  require every zones: List<Zone> {
    if divides(zones, building.floors.size, all_cars(building.running.size))
        and keeps(zones, fixed) {
      any zone in zones { zone_takes_at_least(building, zone, seconds) }
    }
  }

  claim at_most(seconds, plan.seconds)

  cars = all_cars(building.running.size)

  banks_make_a_division(plan.banks, building.floors, building.floors.size, cars)
  same_signs_kept(building, signs, fixed, plan.banks, zones_of(plan.banks, building.floors.size))
  prove every at, zone in zones_of(plan.banks, building.floors.size) {
    if zone_takes_at_least(building, zone, seconds) {
      at_most(seconds, plan.banks[at].clearing.seconds)
    }
  }
}

proof fn banks_have_their_cars(banks: [Bank], zones: [Zone]) {
  require banks.size == zones.size, every at, zone in zones { banks[at].cars == cars_in(zone.cars) }
  claim every car in 0..max_cars {
    banks.count(bank => bank.cars.has(car)) == zones.count(zone => has_car(zone.cars, car))
  }

  if zones.last() is some(top) {
    banks_have_their_cars(banks[..banks.size - 1], zones[..zones.size - 1])
  }
}

// The fixed zone has the positions of the sign's floors and cars.
spec fn is_fixed_for(wanted: FixedZone, sign: Sign, building: Building) -> Bool {
  wanted.end <= building.floors.size
    and (every at, floor in building.floors {
      (wanted.start <= at < wanted.end) == (sign.lowest <= floor.number <= sign.highest)
    })
    and are_named(wanted.cars, sign, building)
}

spec fn are_named(cars: Group?, sign: Sign, building: Building) -> Bool {
  group = cars else return sign.car_numbers.is_empty()
  not sign.car_numbers.is_empty()
    and names_real_cars(sign, building.installed_count)
    and every at in 0..max_cars {
      has_car(group, at)
        == (at < building.running.size and sign.car_numbers.has(building.running[at].number))
    }
}

spec fn are_fixed_for(fixed: [FixedZone], signs: [Sign], building: Building) -> Bool {
  fixed.size == signs.size and every at, sign in signs { is_fixed_for(fixed[at], sign, building) }
}

proof fn sign_has_a_run(floors: [Floor], sign: Sign, start: Int, end: Int) {
  require 0 <= start <= end <= floors.size
  require every at, floor in floors {
    (start <= at < end) == (sign.lowest <= floor.number <= sign.highest)
  }

  claim floors.filter(floor => sign.lowest <= floor.number <= sign.highest) == floors[start..end]

  if floors.size > 0 {
    last = floors.size - 1
    sign_has_a_run(floors[..last], sign, min(start, last), min(end, last))
  }
}

proof fn same_cars_same_group(
  building: Building,
  cars: [Size],
  group: Group,
  named: Group,
  sign: Sign,
) {
  require cars == cars_in(group), are_named(named, sign, building)
  claim has_named_cars(building, sign, cars) == (group == named)
}

proof fn same_sign_kept(building: Building, sign: Sign, wanted: FixedZone, bank: Bank, zone: Zone) {
  require is_fixed_for(wanted, sign, building), is_bank_for(bank, zone, building.floors)
  claim keeps_sign(building, sign, bank) == wanted.is_kept_by(zone)

  sign_has_a_run(building.floors, sign, wanted.start, wanted.end)
  if wanted.cars is some(named) {
    same_cars_same_group(building, bank.cars, zone.cars, named, sign)
  }
}

// Banks keep the signs just when their zones keep the fixed zones.
proof fn same_signs_kept(
  building: Building,
  signs: [Sign],
  fixed: [FixedZone],
  banks: [Bank],
  zones: [Zone],
) {
  require are_fixed_for(fixed, signs, building), banks.size == zones.size
  require every at, zone in zones { is_bank_for(banks[at], zone, building.floors) }
  claim keeps_signs(building, signs, banks) == keeps(zones, fixed)

  prove every index, sign in signs {
    every at, zone in zones {
      keeps_sign(building, sign, banks[at]) == fixed[index].is_kept_by(zone)
    }
  } by {
    same_sign_kept(building, sign, fixed[index], banks[at], zone)
  }
}
