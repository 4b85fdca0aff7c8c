// The lists of cars that options take: capacities in --cars, and car numbers in --out and --sign.

pub fn joined<T: Shown>(items: [T]) -> Text { items.map(item => "{item}").join(",") }

// Only digits and commas are accepted. The spaces and `+` that --cars allows aren't.
pub fn read_numbers(text: Str) -> List<Int>? {
  var numbers = List<Int>()
  for part in text.split(',') { numbers.push(try part.parse_digits(10)) }
  numbers
}

pub type Mistake = unknown(Int) | repeated(Int)

// These words follow the option's name in a refusal.
pub fn Mistake.wording(self) -> Text {
  match self {
    :unknown(number) => "names car {number}, which doesn't exist"
    :repeated(number) => "names car {number} twice"
  }
}

// Finds the first car that doesn't exist or has been named already, in this list or in `earlier`.
pub fn first_mistake(numbers: [Int], car_count: Size, earlier: [Int] = []) -> Mistake? {
  claim if result is none {
    every number in numbers { 1 <= number <= car_count }
  }

  for at, number in numbers {
    if not (1 <= number <= car_count) { return :unknown(number) }
    if earlier.has(number) or numbers[..at].has(number) { return :repeated(number) }
  }

  none
}
