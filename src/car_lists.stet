// The lists of cars that options take: capacities in --cars, and car numbers in --out and --sign.
import ./building { CarNumber }

pub fn joined<T: Shown>(items: [T]) -> Text { items.map(item => "{item}").join(",") }

// Only digits and commas are accepted. The spaces and `+` that --cars allows aren't.
pub fn read_numbers(text: Str) -> List<CarNumber>? {
  var numbers = List<CarNumber>()
  for part in text.split(',') { numbers.push(CarNumber(try part.parse_digits(10))) }
  numbers
}

pub type Mistake = unknown(CarNumber) | repeated(CarNumber)

// These words follow the option's name in a refusal.
pub fn Mistake.wording(self) -> Text {
  match self {
    :unknown(number) => "names car {number}, which doesn't exist"
    :repeated(number) => "names car {number} twice"
  }
}

// Finds the first car that doesn't exist or has been named already, in this list or in `earlier`.
pub fn first_mistake(
  numbers: [CarNumber],
  installed_count: Size,
  earlier: [CarNumber] = [],
) -> Mistake? {
  claim if result is none {
    every number in numbers { 1 <= Int(number) <= installed_count }
  }

  for at, number in numbers {
    if not (1 <= Int(number) <= installed_count) { return :unknown(number) }
    if earlier.has(number) or numbers[..at].has(number) { return :repeated(number) }
  }

  none
}
