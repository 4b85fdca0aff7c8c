test "an outage is car numbers joined by commas" {
  expect Outage.read("2") == Outage { car_numbers: [2] }
  expect Outage.read("3,1") == Outage { car_numbers: [3, 1] }
  expect Outage.read(each("", ",", "x", "1,", ",1", "1,,2", "1-2", "-1", "+1", "1.0", "1, 2"))
    is none
}

fn message_for(out: [CarNumber]) -> Text? { refusal(out, 3).map(reason => reason.message()) }

test "a car that doesn't exist, or is named twice, can't be out" {
  expect message_for([0]) == "--out names car 0, which doesn't exist"
  expect message_for([1, 2, 4]) == "--out names car 4, which doesn't exist"
  expect message_for([2, 1, 2]) == "--out names car 2 twice"
}

test "any of the cars may be out, but not all of them" {
  out: List<CarNumber> = each([], [1], [3], [3, 1])
  expect message_for(out) is none
  expect message_for([3, 1, 2]) == "too few cars: --out leaves none running"
}
