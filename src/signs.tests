import ./model { FixedSign, divisions_keeping }

test "a sign has a floor or a run of them, and may have cars" {
  expect Sign.read("2-4:3,1") == Sign { lowest: 2, highest: 4, car_numbers: [3, 1] }
  expect Sign.read(each("7:2", "7-7:2")) == Sign { lowest: 7, highest: 7, car_numbers: [2] }
  expect Sign.read("7-19") == Sign { lowest: 7, highest: 19, car_numbers: [] }
  expect Sign.read(each("7", "7-7")) == Sign { lowest: 7, highest: 7, car_numbers: [] }
}

test "nothing else is a sign" {
  bad_floors = ["", "x", "-", "-3", "3-", "1-2-3", "1--3", "1,2", "+1", "1.5", " 1", ":1"]
  bad_cars = ["1:", "1:x", "1:1,", "1:,1", "1:1,,2", "1:1-2", "1:1:2", "1:-1", "1:+1", "1:1, 2"]
  for text in bad_floors[..] + bad_cars { expect Sign.read(text) is none }
}

// Four cars serve six floors, of which the third and the sixth are empty.
fn message_for(words: Str, out: [CarNumber] = []) -> Text? {
  signs = words.words().map(word => Sign.read(word) else panic("the test's signs are well formed"))
  refusal(signs, [5, 5, 0, 5, 5, 0], 4, out).map(reason => reason.message())
}

test "floors that make no sense are refused" {
  expect message_for("4-2") == "--sign 4-2 has floors that run backwards"
  expect message_for("0-2:1") == "--sign 0-2:1 has floor 0, which is the lobby"
  expect message_for("5-7") == "--sign 5-7 goes above the top floor, which is 6"
  expect message_for("3") == "--sign 3 only has floors where nobody works"
  expect message_for("3-4 1-3") == "--sign 3-4 and --sign 1-3 share floor 3"
  expect message_for("1-5 2:1") == "--sign 1-5 and --sign 2:1 share floor 2"
  expect message_for("2 2") == "--sign 2 and --sign 2 share floor 2"
}

test "cars that make no sense are refused" {
  expect message_for("1:0") == "--sign 1:0 names car 0, which doesn't exist"
  expect message_for("1:2,5") == "--sign 1:2,5 names car 5, which doesn't exist"
  expect message_for(each("1:2,3,2", "1:2 2:1,2")) == "--sign names car 2 twice"
}

test "signs that leave too few cars, or a car with no floors, are refused" {
  expect message_for("2:1,2,3") == "too few cars: what's left needs 2 cars, and --sign leaves 1"
  expect message_for("1 4:1,2") == "too few cars: what's left needs 3 cars, and --sign leaves 2"
  expect message_for("1-2:1,2 4-5:4") == "--sign leaves no floors for car 3"
  expect message_for("1-5:1,3") == "--sign leaves no floors for car 2 or car 4"
}

test "empty floors need no car, and a sign may take them in" {
  expect message_for(each("", "1-2:1,2 4-5:3,4", "3-6:1,2,3", "1-6", "1 2 4 5")) is none
}

test "only running cars are too few, or have no floors" {
  expect message_for("2:1,2", out: [4])
    == "too few cars: what's left needs 2 cars, and --sign and --out leave 1"
  expect message_for("1-5:2", out: [1]) == "--sign leaves no floors for car 3 or car 4"
  expect message_for(each("1-5:1,3,4", "1-5:1,2,3,4", "1-2:1,2 4-5"), out: [2]) is none
}

test "a sign whose cars are all out isn't given others" {
  expect message_for("1-2:2", out: [2]) == "too few cars: --out leaves none for --sign 1-2:2"
  expect message_for("1:4 2:3,1", out: [1, 3]) == "too few cars: --out leaves none for --sign 2:3,1"
}

test "a car that's out doesn't excuse a mistake in a sign, which is quoted as it was given" {
  expect message_for("1:2,5", out: [2]) == "--sign 1:2,5 names car 5, which doesn't exist"
  expect message_for("1:1,2 2:2,3", out: [2]) == "--sign names car 2 twice"
}

// Lists every run of three floors, with every set of three cars.
fn every_sign() -> List<Sign> {
  var signs = List<Sign>()
  for lowest in 1..=3 {
    for highest in lowest..=3 {
      for set in 0..8 {
        signs.push(Sign {
          lowest,
          highest,
          car_numbers: [1, 2, 3]
            .filter(number => (set >> (number - 1)) % 2 == 1)
            .map(number => CarNumber(number)),
        })
      }
    }
  }

  signs
}

fn plain(numbers: [CarNumber]) -> List<Int> { numbers.map(number => Int(number)) }

fn expect_refused_unless_keepable(
  signs: [Sign],
  populations: [Size],
  installed_count: Size,
  out: [CarNumber] = [],
) {
  are_apart = [1, 2, 3].all(floor => signs.count(sign => sign.lowest <= floor <= sign.highest) <= 1)
  fixed_signs = signs.map(sign => FixedSign {
    lowest: sign.lowest,
    highest: sign.highest,
    car_numbers: plain(sign.car_numbers),
  })

  is_out_car_repeated = out.any(number => signs.count(sign => sign.car_numbers.has(number)) > 1)
  can_be_kept = are_apart
    and not is_out_car_repeated
    and divisions_keeping(
      fixed_signs,
      populations.map(people => Int(people)),
      installed_count,
      plain(out),
    ).size > 0
  expect (refusal(signs, populations, installed_count, out) is none) == can_be_kept
}

test "one or two signs are accepted just when they're apart and some division keeps them" {
  populations: List<Size> = each([1, 1, 1], [1, 0, 1], [0, 1, 1], [0, 1, 0])
  installed_count = Size(each(1..=3))
  all_signs = every_sign()
  for first in all_signs {
    expect_refused_unless_keepable([first], populations, installed_count)
    for second in all_signs {
      expect_refused_unless_keepable([first, second], populations, installed_count)
    }
  }
}

test "with cars out, signs are accepted just when some division of the others keeps them" {
  populations: List<Size> = each([1, 1, 1], [1, 0, 1], [0, 1, 0])
  out: List<CarNumber> = each([1], [2], [3], [1, 2], [3, 1], [2, 3])
  all_signs = every_sign()
  for first in all_signs {
    expect_refused_unless_keepable([first], populations, 3, out)
    for second in all_signs {
      expect_refused_unless_keepable([first, second], populations, 3, out)
    }
  }
}

fn expect_fair_blame(signs: [Sign], populations: [Size], out: [CarNumber]) {
  message = refusal(signs, populations, 3, out)?.message() else return

  // If the signs get a plan on other mornings, the manager has to be told what's different.
  if refusal(signs, populations, 3) is none { expect message.contains("--out") }

  if not message.starts_with("too few cars") { return }
  is_unnamed_car_out = out.any(number => signs.all(sign => not sign.car_numbers.has(number)))
  is_sign_emptied =
    signs.any(sign => sign.car_numbers.size > 0 and sign.car_numbers.all(number => out.has(number)))
  expect message.contains("--out") == (is_unnamed_car_out or is_sign_emptied)
}

test "a refusal names --out when the cars that are out have a part in it" {
  populations: List<Size> = each([1, 1, 1], [1, 0, 1], [0, 1, 0])
  out: List<CarNumber> = each([], [1], [2], [3], [1, 2], [3, 1], [2, 3])
  all_signs = every_sign()
  for first in all_signs {
    expect_fair_blame([first], populations, out)
    for second in all_signs { expect_fair_blame([first, second], populations, out) }
  }
}
