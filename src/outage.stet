// The cars that are out of service, and whether a building can do without them.
import ./car_lists { Mistake, first_mistake, joined, read_numbers }

// Cars have the numbers that the manager gave, so the first is 1.
pub data Outage { cars: List<Int> }

pub Outage is Shown {
  fn text(self) -> Text { joined(@cars) }
}

pub Outage is FromText {
  misfit = "must be car numbers joined by commas, as in 2 or 3,1"

  fn read(text: Str) -> Outage? { Outage { cars: try read_numbers(text) } }
}

pub type Refusal = bad_car(Mistake) | none_running

pub fn Refusal.message(self) -> Text {
  match self {
    :bad_car(mistake) => "--out {mistake.wording()}"
    :none_running => "too few cars: --out leaves none running"
  }
}

// Returns a reason why these cars can't be out, or none if they can.
pub fn refusal(out: [Int], car_count: Size) -> Refusal? {
  if first_mistake(out, car_count) is some(mistake) { return :bad_car(mistake) }
  if out.size == car_count { :none_running } else { none }
}
