// The signs that the manager fixes, and whether a building can have them.
import ./building { CarNumber, Floor, occupied_floors }
import ./car_lists { Mistake, first_mistake, joined, read_numbers }

// Floors and cars have the numbers that the manager gave. If there are no cars, the program chooses
// them.
pub data Sign { lowest: Int, highest: Int, car_numbers: List<CarNumber> }

pub fn Sign.covers(self, floor: Floor) -> Bool { @lowest <= floor.number <= @highest }

pub spec fn names_real_cars(sign: Sign, installed_count: Int) -> Bool {
  every number in sign.car_numbers { 1 <= Int(number) <= installed_count }
}

pub Sign is Shown {
  fn text(self) -> Text {
    floors: Text = if @lowest == @highest { "{@lowest}" } else { "{@lowest}-{@highest}" }
    if @car_numbers.is_empty() { floors } else { "{floors}:{joined(@car_numbers)}" }
  }
}

pub Sign is FromText {
  misfit = "must be floors with or without cars, as in 2-4:1,3 or 7:2 or 7-9 or 7"

  fn read(text: Str) -> Sign? {
    (floors, named) = text.cut(':')
    (first, last) = floors.cut('-')
    Sign {
      lowest: try first.parse_digits(10),
      highest: try (last else first).parse_digits(10),
      car_numbers: if named is some(list) { try read_numbers(list) } else { [] },
    }
  }
}

pub type Refusal =
  | backwards(Sign)
  | lobby(Sign)
  | above_top(Sign, top: Size)
  | nobody(Sign)
  | shared_floor(Sign, Sign)
  | bad_car(Sign, Mistake)
  | all_cars_out(Sign)
  | too_few_cars(needed: Int, left: Int, is_unnamed_car_out: Bool)
  | spare_cars(List<CarNumber>)

pub fn Refusal.message(self) -> Text {
  match self {
    :backwards(sign) => "--sign {sign} has floors that run backwards"
    :lobby(sign) => "--sign {sign} has floor 0, which is the lobby"
    :above_top(sign, top) => "--sign {sign} goes above the top floor, which is {top}"
    :nobody(sign) => "--sign {sign} only has floors where nobody works"
    :shared_floor(one, other) =>
      "--sign {one} and --sign {other} share floor {max(one.lowest, other.lowest)}"
    // A repeated car may be on two signs, so neither is quoted.
    :bad_car(_, mistake) if mistake is :repeated(_) => "--sign {mistake.wording()}"
    :bad_car(sign, mistake) => "--sign {sign} {mistake.wording()}"
    :all_cars_out(sign) => "too few cars: --out leaves none for --sign {sign}"
    :too_few_cars(needed, left, is_unnamed_car_out) => {
      cause = if is_unnamed_car_out { "--sign and --out leave" } else { "--sign leaves" }
      "too few cars: what's left needs {needed.with_noun("car")}, and {cause} {left}"
    }
    :spare_cars(numbers) =>
      "--sign leaves no floors for {numbers.map(number => "car {number}").join(" or ")}"
  }
}

// Returns a reason why no plan can keep these signs, or none if one can. `populations` are those of
// floors 1, 2, 3 and so on.
pub fn refusal(
  signs: [Sign],
  populations: [Size],
  installed_count: Size,
  out: [CarNumber] = [],
) -> Refusal? {
  claim if result is none {
    every sign in signs { names_real_cars(sign, installed_count) }
  }

  floors = occupied_floors(populations)
  mistake_in_floors(signs, floors, populations.size)
    else mistake_in_cars(signs, installed_count)
    else sign_with_all_cars_out(signs, out)
    else mismatch_in_the_rest(signs, floors, installed_count, out)
}

fn mistake_in_floors(signs: [Sign], floors: [Floor], top: Size) -> Refusal? {
  for index, sign in signs {
    if sign.lowest > sign.highest { return :backwards(sign) }
    if sign.lowest < 1 { return :lobby(sign) }
    if sign.highest > top { return :above_top(sign, top) }
    if not floors.any(floor => sign.covers(floor)) { return :nobody(sign) }
    for earlier in signs[..index] {
      if earlier.lowest <= sign.highest and sign.lowest <= earlier.highest {
        return :shared_floor(earlier, sign)
      }
    }
  }

  none
}

fn mistake_in_cars(signs: [Sign], installed_count: Size) -> Refusal? {
  claim if result is none {
    every sign in signs { names_real_cars(sign, installed_count) }
  }

  var named = List<CarNumber>()
  for sign in signs {
    if first_mistake(sign.car_numbers, installed_count, named) is some(mistake) {
      return :bad_car(sign, mistake)
    }

    named.extend(sign.car_numbers)
  }

  none
}

// A car that's out isn't replaced, so nothing would serve such a sign's floors.
fn sign_with_all_cars_out(signs: [Sign], out: [CarNumber]) -> Refusal? {
  for sign in signs {
    if not sign.car_numbers.is_empty() and sign.car_numbers.all(number => out.has(number)) {
      return :all_cars_out(sign)
    }
  }

  none
}

// Each sign without cars needs an unnamed running car, and so does each stretch of the other
// floors. Any more can join those, so a car is only spare if there are none to join.
fn mismatch_in_the_rest(
  signs: [Sign],
  floors: [Floor],
  installed_count: Size,
  out: [CarNumber],
) -> Refusal? {
  stretches = floors.split_where(floor => signs.any(sign => sign.covers(floor)))
  needed =
    signs.count(sign => sign.car_numbers.is_empty()) + stretches.count(run => not run.is_empty())
  unnamed = List
    .filled_by(installed_count, index => CarNumber(index + 1))
    .filter(number => not signs.any(sign => sign.car_numbers.has(number)))
  left = unnamed.filter(number => not out.has(number))
  is_unnamed_car_out = left.size < unnamed.size

  if left.size < needed { return :too_few_cars(needed, left.size, is_unnamed_car_out) }
  if needed == 0 and not left.is_empty() { return :spare_cars(left) }
  none
}
