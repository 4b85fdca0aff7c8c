// The cars that are out of service, and whether a building can do without them.
import ./building { CarNumber }
import ./car_lists { Mistake, first_mistake, joined, read_numbers }

pub data Outage { car_numbers: List<CarNumber> }

pub Outage is Shown {
  fn text(self) -> Text { joined(@car_numbers) }
}

pub Outage is FromText {
  misfit = "must be car numbers joined by commas, as in 2 or 3,1"

  fn read(text: Str) -> Outage? { Outage { car_numbers: try read_numbers(text) } }
}

pub type Refusal = bad_car(Mistake) | none_running

pub fn Refusal.message(self) -> Text {
  match self {
    :bad_car(mistake) => "--out {mistake.wording()}"
    :none_running => "too few cars: --out leaves none running"
  }
}

// Returns a reason why these cars can't be out, or none if they can.
pub fn refusal(out: [CarNumber], installed_count: Size) -> Refusal? {
  if first_mistake(out, installed_count) is some(mistake) { return :bad_car(mistake) }
  if out.size == installed_count { :none_running } else { none }
}
