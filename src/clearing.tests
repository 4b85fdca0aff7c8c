import ./model { Ratio, Shuttle, SmallCapacity, rush }

fn car(capacity: Capacity, seconds: Size) -> Car { Car { capacity, round_trip: whole(seconds) } }

fn summary(people: Size, cars: [Car]) -> Text {
  clearing = clear_zone(people, cars)
  "{clearing.trips} {clearing.seconds.exact_text()}"
}

test "one more person than the seats takes one more trip" {
  expect summary(30, [car(10, 60)]) == "[3] 180"
  expect summary(31, [car(10, 60)]) == "[4] 240"
}

test "one person takes a whole round trip, in the quickest car" {
  expect summary(1, [car(20, 90), car(8, 50), car(8, 50)]) == "[0, 1, 0] 50"
}

// The owner chose this, and NOTES.md has the rule.
test "a small car keeps going though a large one has a seat for everyone" {
  expect summary(20, [car(1, 22), car(20, 60)]) == "[2, 1] 60"
}

test "cars of two sizes share the work" {
  expect summary(70, [car(10, 60), car(20, 100)]) == "[3, 2] 200"
}

test "a huge crowd isn't counted a trip at a time" {
  expect summary(1 << 56, [car(1, 1), car(1, 1)]) == "[{1 << 55}, {1 << 55}] {1 << 55}"
}

type Tick = Int where 1 <= it <= 12
data SampleCar { capacity: SmallCapacity, above: Tick, below: Tick }

test "clearing matches the model's, load by load" (
  others: u8,
  first: SampleCar,
  rest: [SampleCar],
) {
  people = Size(others) + 1
  samples = [first] + rest.first_items(3)
  cars = samples.map(sample => Car {
    capacity: sample.capacity,
    round_trip: whole(sample.above).divided_by(whole(sample.below)),
  })

  shuttles = samples.map(sample => Shuttle {
    round_trips: List.filled(sample.capacity, Ratio { above: sample.above, below: sample.below }),
  })

  expected = rush(people, shuttles)
  expect summary(people, cars) == "{expected.trips} {expected.all_back.lowest_terms()}"
}
