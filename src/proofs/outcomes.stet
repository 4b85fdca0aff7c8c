// Shows that the counts by floor give the odds that loads.stet defines, and that they add up to 1.
part of odds

// The outcomes are those of the first `done` counts that aren't zero.
spec fn lists_counts(
  outcomes: [Outcome],
  highest: Int,
  counts: [Nat],
  done: Int,
  all_loads: Int,
) -> Bool {
  done <= counts.size
    and is_in_order(outcomes)
    and (every stops in 0..done {
      counts[stops].value() == 0 or lists(outcomes, highest, stops)
    })
    and every outcome in outcomes {
      outcome.highest_floor == highest
        and outcome.stops < done
        and outcome.chance.numerator.value() == counts[outcome.stops].value() > 0
        and outcome.chance.denominator.value() == all_loads
    }
}

spec fn is_right(outcome: Outcome, floors: [Floor], riders: Int) -> Bool {
  loads = over_loads(:outcome(outcome.highest_floor, outcome.stops), floors, [], riders)
  outcome.chance.numerator.value() == loads > 0
    and outcome.chance.denominator.value() == load_count(floors, riders)
    and 1 <= outcome.stops <= min(riders, floors.size)
}

// The outcomes are those whose highest floor is under this position.
spec fn lists_all_under(outcomes: [Outcome], floors: [Floor], riders: Int, limit: Int) -> Bool {
  is_in_order(outcomes)
    and (every outcome in outcomes {
      is_right(outcome, floors, riders) and outcome.highest_floor <= number_at(floors, limit - 1)
    })
    and every position in 0..limit {
      every stops in 0..min(riders, floors.size) + 1 {
        ending_at(stops, floors, position, riders) == 0
          or lists(outcomes, number_at(floors, position), stops)
      }
    }
}

// This is `making`, but it leaves out a load that has gone too high already.
spec fn staying(stops: Int, floors: [Floor], limit: Int, picks: [Int], riders_left: Int) -> Int {
  if reach(picks) <= limit { making(stops, floors, limit, picks, riders_left) } else { 0 }
}

proof fn staying_by_rider(stops: Int, floors: [Floor], limit: Int, picks: [Int], riders_left: Int) {
  require 0 <= limit <= floors.size, riders_left > 0
  claim staying(stops, floors, limit, picks, riders_left) == range_list(0, floors.size).sum(
    pick => people_at(floors, pick) * staying(stops, floors, limit, picks + [pick], riders_left - 1)
  )

  prove every count in 0..=floors.size {
    range_list(0, count).sum(
      pick => people_at(floors, pick)
        * staying(stops, floors, limit, picks + [pick], riders_left - 1)
    )
      == if reach(picks) > limit {
        0
      } else {
        range_list(0, min(count, limit)).sum(
          pick => people_at(floors, pick)
            * making(stops, floors, limit, picks + [pick], riders_left - 1)
        )
      }
  }
}

proof fn stops_by_position(limit: Int, load: [Int]) {
  require limit >= 0
  decreases limit
  claim stops_under(limit, load) == range_list(0, limit).count(position => load.has(position))
  claim if reach(load) <= limit { stops_under(limit, load) == stops_under(reach(load), load) }

  if limit > 0 { stops_by_position(limit - 1, load) }
}

proof fn outcome_by_floor(
  stops: Int,
  floors: [Floor],
  position: Int,
  picks: [Int],
  riders_left: Int,
) {
  require rises(floors), is_load(floors, picks), 0 <= position < floors.size, riders_left >= 0
  decreases riders_left
  claim over_loads(:outcome(number_at(floors, position), stops), floors, picks, riders_left)
    == staying(stops, floors, position + 1, picks, riders_left)
      - staying(stops, floors, position, picks, riders_left)

  highest = number_at(floors, position)
  if riders_left == 0 {
    highest_is_last_reached(floors, picks)
    stops_by_position(floors.size, picks)
  } else {
    rest = riders_left - 1
    prove every pick in range_list(0, floors.size) {
      over_loads(:outcome(highest, stops), floors, picks + [pick], rest)
        == staying(stops, floors, position + 1, picks + [pick], rest)
          - staying(stops, floors, position, picks + [pick], rest)
    } by {
      outcome_by_floor(stops, floors, position, picks + [pick], rest)
    }

    staying_by_rider(stops, floors, position + 1, picks, riders_left)

    // The loads that stay below the floor split by the next rider's pick in the same way.
    staying_by_rider(stops, floors, position, picks, riders_left)
    sum_combined(
      range_list(0, floors.size),
      pick => people_at(floors, pick)
        * over_loads(:outcome(highest, stops), floors, picks + [pick], rest),
      pick => people_at(floors, pick) * staying(stops, floors, position + 1, picks + [pick], rest),
      -1,
      pick => people_at(floors, pick) * staying(stops, floors, position, picks + [pick], rest),
      0,
      _ => 0,
    )
  }
}

proof fn a_rider_adds_a_stop_at_most(limit: Int, picks: [Int], pick: Int) {
  decreases limit
  claim stops_under(limit, picks + [pick])
    == stops_under(limit, picks) + if 0 <= pick < limit and not picks.has(pick) { 1 } else { 0 }

  if limit > 0 { a_rider_adds_a_stop_at_most(limit - 1, picks, pick) }
}

proof fn too_many_stops(stops: Int, floors: [Floor], limit: Int, picks: [Int], riders_left: Int) {
  require limit >= 0, riders_left >= 0, stops > min(limit, stops_under(limit, picks) + riders_left)
  decreases riders_left
  claim making(stops, floors, limit, picks, riders_left) == 0

  if riders_left > 0 {
    prove every pick in range_list(0, limit) {
      making(stops, floors, limit, picks + [pick], riders_left - 1) == 0
    } by {
      a_rider_adds_a_stop_at_most(limit, picks, pick)
      too_many_stops(stops, floors, limit, picks + [pick], riders_left - 1)
    }
  }
}

proof fn no_such_floor(highest: Int, stops: Int, floors: [Floor], picks: [Int], riders_left: Int) {
  require rises(floors), is_load(floors, picks), riders_left >= 0, picks.size + riders_left > 0
  require every floor in floors { floor.number != highest }
  decreases riders_left
  claim over_loads(:outcome(highest, stops), floors, picks, riders_left) == 0

  if riders_left == 0 {
    highest_is_last_reached(floors, picks)
  } else {
    prove every pick in range_list(0, floors.size) {
      over_loads(:outcome(highest, stops), floors, picks + [pick], riders_left - 1) == 0
    } by {
      no_such_floor(highest, stops, floors, picks + [pick], riders_left - 1)
    }
  }
}

proof fn one_more_floor(
  below: [Outcome],
  added: [Outcome],
  counts: [Nat],
  floors: [Floor],
  riders: Int,
  position: Int,
) {
  require rises(floors),
    0 <= position < floors.size,
    riders > 0,
    counts.size == min(riders, floors.size) + 1
  require lists_all_under(below, floors, riders, position)
  require every stops, count in counts {
    count.value() == ending_at(stops, floors, position, riders)
  }

  require lists_counts(
    added,
    floors[position].number,
    counts,
    counts.size,
    load_count(floors, riders),
  )
  claim lists_all_under(below + added, floors, riders, position + 1)

  ending_by_leaving(0, floors, position, riders)
  prove every outcome in added { is_right(outcome, floors, riders) } by {
    outcome_by_floor(outcome.stops, floors, position, [], riders)
  }
}

proof fn nothing_else_happens(
  outcomes: [Outcome],
  highest: Int,
  stops: Int,
  floors: [Floor],
  riders: Int,
) {
  require rises(floors), riders > 0, lists_all_under(outcomes, floors, riders, floors.size)
  claim (over_loads(:outcome(highest, stops), floors, [], riders) != 0)
    == lists(outcomes, highest, stops)

  if floors.find_where(floor => floor.number == highest) is some(position) {
    outcome_by_floor(stops, floors, position, [], riders)
    if stops > min(riders, floors.size) {
      too_many_stops(stops, floors, position, [], riders)
      too_many_stops(stops, floors, position + 1, [], riders)
    }
  } else {
    no_such_floor(highest, stops, floors, [], riders)
  }
}

// Every load makes some number of stops.
proof fn making_adds_up(width: Int, floors: [Floor], limit: Int, picks: [Int], riders_left: Int) {
  require 0 <= limit <= floors.size, riders_left >= 0
  require width > min(limit, stops_under(limit, picks) + riders_left)
  decreases riders_left
  claim range_list(0, width).sum(stops => making(stops, floors, limit, picks, riders_left))
    == load_count(floors[..limit], riders_left)

  if riders_left == 0 {
    sum_differs_at(
      range_list(0, width),
      stops_under(limit, picks),
      stops => making(stops, floors, limit, picks, riders_left),
      _ => 0,
    )
  } else {
    rest = riders_left - 1
    each_rest = load_count(floors[..limit], rest)
    prove every pick in range_list(0, limit) {
      people_at(floors, pick) * each_rest == range_list(0, width)
        .sum(stops => people_at(floors, pick) * making(stops, floors, limit, picks + [pick], rest))
    } by {
      a_rider_adds_a_stop_at_most(limit, picks, pick)
      making_adds_up(width, floors, limit, picks + [pick], rest)
    }

    sum_by_rows_or_columns(
      range_list(0, limit),
      range_list(0, width),
      (pick, stops) => people_at(floors, pick) * making(stops, floors, limit, picks + [pick], rest),
      pick => people_at(floors, pick) * each_rest,
      stops => making(stops, floors, limit, picks, riders_left),
    )
    headcount_by_position(floors, limit)
  }
}

proof fn counts_add_up(counts: [Nat], floors: [Floor], position: Int, riders: Int) {
  require 0 <= position < floors.size, riders >= 0, counts.size > min(riders, floors.size)
  require every stops, count in counts {
    count.value() == ending_at(stops, floors, position, riders)
  }

  claim counts.sum(count => count.value())
    == load_count(floors[..position + 1], riders) - load_count(floors[..position], riders)

  making_adds_up(counts.size, floors, position, [], riders)
  making_adds_up(counts.size, floors, position + 1, [], riders)
  prove every done in 0..=counts.size {
    counts[..done].sum(count => count.value())
      == range_list(0, done).sum(stops => making(stops, floors, position + 1, [], riders))
        - range_list(0, done).sum(stops => making(stops, floors, position, [], riders))
  }
}
