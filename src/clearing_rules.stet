// What it means for some cars to clear a zone, for claims to use. None of this runs, and it calls
// none of the code that it judges, so keep it apart from that code even where the two look alike.
//
// `positions` are those of the zone's cars, and `at` is an index into them and their trips.
import ./building { Building, CarPosition, Floor }
import ./clearing { Clearing, Loading }
import ./fraction { Fraction, at_most }
import ./loads { headcount, load_count, over_loads }

// The cars take everyone on these floors out of the lobby, each in its turn, and are back by the
// time that's given.
pub spec fn clears(
  building: Building,
  floors: [Floor],
  positions: [CarPosition],
  clearing: Clearing,
) -> Bool {
  loading = clearing.loading
  carries_exactly(building, floors, positions, loading)
    and (every at in 0..positions.size { keeps_its_turn(building, floors, positions, loading, at) })
    and every at in 0..positions.size {
      finishes_by(building, floors, positions, loading, at, clearing.seconds)
    }
}

// If the cars keep those rules, they aren't all back any sooner.
pub spec fn takes_at_least(
  building: Building,
  floors: [Floor],
  positions: [CarPosition],
  seconds: Fraction,
) -> Bool {
  every other: Clearing {
    if clears(building, floors, positions, other) { at_most(seconds, other.seconds) }
  }
}

// Every load is full apart from the last, which fits in its car, and they add up to everyone.
pub spec fn carries_exactly(
  building: Building,
  floors: [Floor],
  positions: [CarPosition],
  loading: Loading,
) -> Bool {
  trips = loading.trips
  last = loading.last_index
  if trips.size != positions.size or last >= positions.size or trips[last] == 0 { return false }

  all_seats =
    range_list(0, positions.size).sum(at => capacity_of(building, positions[at]) * trips[at])
  empty_seats = capacity_of(building, positions[last]) - loading.last_riders
  empty_seats >= 0 and all_seats - empty_seats == headcount(floors)
}

// The car's trips are back to back from the start. Each leaves before the zone's last load does,
// and the car's next turn comes after that load. So it never waits in the lobby while any people
// do.
pub spec fn keeps_its_turn(
  building: Building,
  floors: [Floor],
  positions: [CarPosition],
  loading: Loading,
  at: Int,
) -> Bool {
  if at == loading.last_index { return true }

  after_last = unused_turn(positions, loading, loading.last_index) else return false
  last = after_last.previous()
  unused = unused_turn(positions, loading, at) else return false
  (unused.trips_done == 0 or comes_before(building, floors, unused.previous(), last))
    and comes_before(building, floors, last, unused)
}

// A car's chance to load, when it's back from some full trips.
pub spec data Turn { position: Int, trips_done: Int }

pub spec fn Turn.previous(self) -> Turn {
  Turn { position: @position, trips_done: @trips_done - 1 }
}

// The first of the car's turns in which it takes nobody.
pub spec fn unused_turn(positions: [CarPosition], loading: Loading, at: Int) -> Turn? {
  Turn { position: try positions.get(at), trips_done: try loading.trips.get(at) }
}

// Of cars that are there at exactly the same time, the larger loads first, and then the lower
// number.
pub spec fn comes_before(building: Building, floors: [Floor], one: Turn, other: Turn) -> Bool {
  ours = capacity_of(building, one.position)
  theirs = capacity_of(building, other.position)
  our_time = one.trips_done * all_trips(building, floors, ours) * load_count(floors, theirs)
  their_time = other.trips_done * all_trips(building, floors, theirs) * load_count(floors, ours)
  if our_time != their_time { return our_time < their_time }
  if ours != theirs { ours > theirs } else { one.position < other.position }
}

// The car's trips, each of the average length for its own riders, take no longer than `seconds`.
pub spec fn finishes_by(
  building: Building,
  floors: [Floor],
  positions: [CarPosition],
  loading: Loading,
  at: Int,
  seconds: Fraction,
) -> Bool {
  position = positions.get(at) else return false
  full = capacity_of(building, position)
  trips = loading.trips.get(at) else return false
  if at != loading.last_index {
    return trips * all_trips(building, floors, full) * seconds.denominator.value()
      <= seconds.numerator.value() * load_count(floors, full)
  }

  light = loading.last_riders
  (
    (trips - 1) * all_trips(building, floors, full) * load_count(floors, light)
      + all_trips(building, floors, light) * load_count(floors, full)
  ) * seconds.denominator.value()
    <= seconds.numerator.value() * load_count(floors, full) * load_count(floors, light)
}

// The round trips of all loads of that many riders, added up. Over `load_count`, it's their
// average.
pub spec fn all_trips(building: Building, floors: [Floor], riders: Int) -> Int {
  over_loads(:round_trip(building.timing), floors, [], riders)
}

pub spec fn capacity_of(building: Building, position: Int) -> Int {
  building.running.get(position)?.capacity else 0
}
