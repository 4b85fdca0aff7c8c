// Shows that the best division makes the best plan, since every workable plan is one of the
// divisions that the search compares.
part of plan

proof fn divisions_stay_inside(floor_count: Int, group: Group) {
  claim every zones: List<Zone> {
    if divides(zones, floor_count, group) {
      every zone in zones { zone.end <= floor_count and zone.group <= group }
    }
  }
}

proof fn best_division_makes_best_plan(
  building: Building,
  signs: [Sign],
  fixed: [FixedZone],
  zones: [Zone],
  banks: [Bank],
  seconds: Fraction,
) {
  require are_fixed_for(fixed, signs, building), banks.size == zones.size
  require divides(zones, building.floors.size, all_running(building.running.size)),
    keeps(zones, fixed)
  require every at, zone in zones { is_bank_for(banks[at], zone, building.floors) }
  require every bank in banks {
    lists_positions(bank.car_positions, building.running.size)
      and clears(building, bank.floors, bank.car_positions, bank.clearing)
      and takes_at_least(building, bank.floors, bank.car_positions, bank.clearing.seconds)
      and at_most(bank.clearing.seconds, seconds)
  }

  require every rival: List<Zone> {
    if divides(rival, building.floors.size, all_running(building.running.size))
        and keeps(rival, fixed) {
      any zone in rival { zone_takes_at_least(building, zone, seconds) }
    }
  }

  claim is_best_plan(building, signs, Plan { banks, seconds })

  group = all_running(building.running.size)
  division_covers_all(zones, building.floors.size, group)
  banks_are_stacked(banks, zones, building.floors, building.floors.size, group)
  banks_have_their_cars(banks, zones)
  same_signs_kept(building, signs, fixed, banks, zones)
  prove every rival: Plan {
    if is_workable(building, rival) and keeps_signs(building, signs, rival.banks) {
      at_most(seconds, rival.seconds)
    }
  } by {
    plans_are_divisions(building, signs, fixed, rival, seconds)
  }
}

proof fn banks_are_stacked(banks: [Bank], zones: [Zone], floors: [Floor], end: Int, group: Group) {
  require divides(zones, end, group), 0 <= end <= floors.size, banks.size == zones.size
  require every i, zone in zones {
    zone.end <= floors.size and banks[i].floors == floors[zone.start..zone.end]
  }

  claim banks.flat_map(bank => bank.floors) == floors[..end]

  if zones.last() is some(top) {
    below = zones.size - 1
    banks_are_stacked(banks[..below], zones[..below], floors, top.start, group - top.group)
  }
}

spec fn group_of(positions: [CarPosition]) -> Group {
  (if positions.has(0) { 1 } else { 0 })
    + (if positions.has(1) { 2 } else { 0 })
    + (if positions.has(2) { 4 } else { 0 })
    + (if positions.has(3) { 8 } else { 0 })
}

proof fn group_reads_back(positions: [CarPosition]) {
  require lists_positions(positions, max_cars)
  claim group_of(positions) != 0 and positions_in(group_of(positions)) == positions
  claim every position in 0..max_cars {
    has_position(group_of(positions), position) == positions.has(position)
  }
}

// The zones of banks that are stacked up to `end`.
spec fn zones_of(banks: [Bank], end: Size) -> List<Zone> {
  top = banks.last() else return []
  if not (0 < top.floors.size <= end) or group_of(top.car_positions) == 0 { return [] }
  start = end - top.floors.size
  zones_of(banks[..banks.size - 1], start)
    + [Zone { start, end, group: group_of(top.car_positions) }]
}

spec fn is_bank_for(bank: Bank, zone: Zone, floors: [Floor]) -> Bool {
  zone.end <= floors.size
    and bank.floors == floors[zone.start..zone.end]
    and bank.car_positions == positions_in(zone.group)
}

proof fn banks_make_a_division(banks: [Bank], floors: [Floor], end: Size, group: Group) {
  require end <= floors.size, banks.flat_map(bank => bank.floors) == floors[..end]
  require every bank in banks {
    bank.floors.size > 0 and lists_positions(bank.car_positions, max_cars)
  }

  require every position in 0..max_cars {
    banks.count(bank => bank.car_positions.has(position))
      == if has_position(group, position) { 1 } else { 0 }
  }

  claim divides(zones_of(banks, end), end, group) and zones_of(banks, end).size == banks.size
  claim every at, zone in zones_of(banks, end) { is_bank_for(banks[at], zone, floors) }

  if banks.last() is some(top) {
    below = banks[..banks.size - 1]
    top_group = group_of(top.car_positions)
    group_reads_back(top.car_positions)

    taking_cars_out(group, top_group)
    banks_make_a_division(below, floors, end - top.floors.size, group - top_group)
  }
}

proof fn taking_cars_out(group: Group, taken: Group) {
  require if has_position(taken, 0) { has_position(group, 0) },
    if has_position(taken, 1) { has_position(group, 1) }
  require if has_position(taken, 2) { has_position(group, 2) },
    if has_position(taken, 3) { has_position(group, 3) }
  claim (taken & group) == taken and taken <= group
  claim every position in 0..max_cars {
    has_position(group - taken, position)
      == (has_position(group, position) and not has_position(taken, position))
  }
}

proof fn plans_are_divisions(
  building: Building,
  signs: [Sign],
  fixed: [FixedZone],
  plan: Plan,
  seconds: Fraction,
) {
  require is_workable(building, plan), keeps_signs(building, signs, plan.banks)
  require are_fixed_for(fixed, signs, building)
  require every zones: List<Zone> {
    if divides(zones, building.floors.size, all_running(building.running.size))
        and keeps(zones, fixed) {
      any zone in zones { zone_takes_at_least(building, zone, seconds) }
    }
  }

  claim at_most(seconds, plan.seconds)

  group = all_running(building.running.size)

  banks_make_a_division(plan.banks, building.floors, building.floors.size, group)
  same_signs_kept(building, signs, fixed, plan.banks, zones_of(plan.banks, building.floors.size))
  prove every at, zone in zones_of(plan.banks, building.floors.size) {
    if zone_takes_at_least(building, zone, seconds) {
      at_most(seconds, plan.banks[at].clearing.seconds)
    }
  }
}

proof fn banks_have_their_cars(banks: [Bank], zones: [Zone]) {
  require banks.size == zones.size,
    every at, zone in zones { banks[at].car_positions == positions_in(zone.group) }
  claim every position in 0..max_cars {
    banks.count(bank => bank.car_positions.has(position))
      == zones.count(zone => has_position(zone.group, position))
  }

  if zones.last() is some(top) {
    banks_have_their_cars(banks[..banks.size - 1], zones[..zones.size - 1])
  }
}

// The fixed zone has the positions of the sign's floors and cars.
spec fn is_fixed_for(wanted: FixedZone, sign: Sign, building: Building) -> Bool {
  wanted.end <= building.floors.size
    and (every at, floor in building.floors {
      (wanted.start <= at < wanted.end) == (sign.lowest <= floor.number <= sign.highest)
    })
    and are_named(wanted.group, sign, building)
}

spec fn are_named(named: Group?, sign: Sign, building: Building) -> Bool {
  group = named else return sign.car_numbers.is_empty()
  not sign.car_numbers.is_empty()
    and names_real_cars(sign, building.installed_count)
    and every position in 0..max_cars {
      has_position(group, position)
        == (position < building.running.size
          and sign.car_numbers.has(building.running[position].number))
    }
}

spec fn are_fixed_for(fixed: [FixedZone], signs: [Sign], building: Building) -> Bool {
  fixed.size == signs.size and every at, sign in signs { is_fixed_for(fixed[at], sign, building) }
}

proof fn sign_has_a_run(floors: [Floor], sign: Sign, start: Int, end: Int) {
  require 0 <= start <= end <= floors.size
  require every at, floor in floors {
    (start <= at < end) == (sign.lowest <= floor.number <= sign.highest)
  }

  claim floors.filter(floor => sign.lowest <= floor.number <= sign.highest) == floors[start..end]

  if floors.size > 0 {
    last = floors.size - 1
    sign_has_a_run(floors[..last], sign, min(start, last), min(end, last))
  }
}

proof fn same_cars_same_group(
  building: Building,
  positions: [CarPosition],
  group: Group,
  named: Group,
  sign: Sign,
) {
  require positions == positions_in(group), are_named(named, sign, building)
  claim has_named_cars(building, sign, positions) == (group == named)
}

proof fn same_sign_kept(building: Building, sign: Sign, wanted: FixedZone, bank: Bank, zone: Zone) {
  require is_fixed_for(wanted, sign, building), is_bank_for(bank, zone, building.floors)
  claim keeps_sign(building, sign, bank) == wanted.is_kept_by(zone)

  sign_has_a_run(building.floors, sign, wanted.start, wanted.end)
  if wanted.group is some(named) {
    same_cars_same_group(building, bank.car_positions, zone.group, named, sign)
  }
}

// Banks keep the signs just when their zones keep the fixed zones.
proof fn same_signs_kept(
  building: Building,
  signs: [Sign],
  fixed: [FixedZone],
  banks: [Bank],
  zones: [Zone],
) {
  require are_fixed_for(fixed, signs, building), banks.size == zones.size
  require every at, zone in zones { is_bank_for(banks[at], zone, building.floors) }
  claim keeps_signs(building, signs, banks) == keeps(zones, fixed)

  prove every index, sign in signs {
    every at, zone in zones {
      keeps_sign(building, sign, banks[at]) == fixed[index].is_kept_by(zone)
    }
  } by {
    same_sign_kept(building, sign, fixed[index], banks[at], zone)
  }
}
