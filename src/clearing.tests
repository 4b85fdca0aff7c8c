import ./model { Ratio, Shuttle, SmallCapacity, rush }

fn car(capacity: Capacity, seconds: Size) -> Car { Car { capacity, round_trip: whole(seconds) } }

// Gives the trips, the riders of the last load and its car, and when every car is back.
fn summary(people: Size, cars: [Car], last_trip: Size) -> Text {
  loading = load_cars(people, cars)
  seconds = all_back(cars, loading, whole(last_trip)).exact_text()
  "{loading.trips}, {loading.last_riders} in cars[{loading.last_index}], {seconds}"
}

test "one more person than the seats takes one more trip, which is lighter" {
  expect summary(30, [car(10, 60)], last_trip: 60) == "[3], 10 in cars[0], 180"
  expect summary(31, [car(10, 60)], last_trip: 25) == "[4], 1 in cars[0], 205"
}

test "of cars that are there together, the larger loads first, and then the lower number" {
  expect summary(1, [car(8, 50), car(20, 90), car(20, 90)], last_trip: 30)
    == "[0, 1, 0], 1 in cars[1], 30"

  // They're together again after 60 seconds, when 7 people are left.
  expect summary(31, [car(4, 20), car(12, 60)], last_trip: 45) == "[3, 2], 7 in cars[1], 105"
}

test "a small car makes no trip if a large one has a seat for everyone" {
  expect summary(20, [car(1, 22), car(20, 60)], last_trip: 60) == "[0, 1], 20 in cars[1], 60"
}

test "a slow car isn't held back, though a quick one would be done sooner" {
  expect summary(21, [car(1, 22), car(20, 900)], last_trip: 22) == "[1, 1], 1 in cars[0], 900"
}

test "cars of two sizes share the work" {
  expect summary(70, [car(10, 60), car(20, 100)], last_trip: 60) == "[3, 2], 10 in cars[0], 200"
}

test "a huge crowd isn't counted a trip at a time" {
  expect summary(1 << 56, [car(1, 1), car(1, 1)], last_trip: 1)
    == "[{1 << 55}, {1 << 55}], 1 in cars[1], {1 << 55}"
}

type Tick = Int where 1 <= it <= 12
data SampleTime { above: Tick, below: Tick }
data SampleCar { capacity: SmallCapacity, round_trips: [SampleTime; 4] }

fn SampleCar.seconds(self, riders: Int) -> Fraction {
  whole(@round_trips[riders - 1].above).divided_by(whole(@round_trips[riders - 1].below))
}

test "clearing matches the model's, load by load" (
  others: u8,
  first: SampleCar,
  rest: [SampleCar],
) {
  people = Size(others) + 1
  samples = [first] + rest.first_items(3)
  cars = samples.map(sample => Car {
    capacity: sample.capacity,
    round_trip: sample.seconds(sample.capacity),
  })

  shuttles = samples.map(sample => Shuttle {
    round_trips: sample.round_trips[..sample.capacity].map(time => Ratio {
      above: time.above,
      below: time.below,
    }),
  })

  expected = rush(people, shuttles)
  loading = load_cars(people, cars)
  last_trip = samples[loading.last_index].seconds(loading.last_riders)
  expect loading.trips.map(count => Int(count)) == expected.trips
  expect all_back(cars, loading, last_trip).exact_text() == expected.all_back.lowest_terms()
}
