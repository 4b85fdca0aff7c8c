// The cars that are out of service, and whether a building can do without them.

// Cars have the numbers that the manager gave, so the first is 1.
pub data Outage { cars: List<Int> }

pub Outage is Shown {
  fn text(self) -> Text { @cars.map(car => "{car}").join(",") }
}

pub Outage is FromText {
  misfit = "must be car numbers joined by commas, as in 2 or 3,1"

  fn read(text: Str) -> Outage? {
    var cars = List<Int>()
    for number in text.split(',') { cars.push(try number.parse_digits(10)) }
    Outage { cars }
  }
}

pub type Refusal = unknown_car(Int) | repeated_car(Int) | none_running

pub fn Refusal.message(self) -> Text {
  match self {
    :unknown_car(car) => "--out names car {car}, which doesn't exist"
    :repeated_car(car) => "--out names car {car} twice"
    :none_running => "too few cars: --out leaves none running"
  }
}

// Returns a reason why these cars can't be out, or none if they can.
pub fn refusal(out: [Int], car_count: Size) -> Refusal? {
  for index, car in out {
    if not (1 <= car <= car_count) { return :unknown_car(car) }
    if out[..index].has(car) { return :repeated_car(car) }
  }

  if out.size == car_count { :none_running } else { none }
}
