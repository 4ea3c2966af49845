import ./helpers { signs_in, tallies }

test "a number in a complaint is the same with its commas" (number: u32) {
  unit = each(" rpm", "rpm", "", "; smoke")
  expect signs_in("whine at {Int(number).with_commas()}{unit}", "").map(sign => sign.roots)
    == signs_in("whine at {number}{unit}", "").map(sign => sign.roots)
}

test "a comma between codes still separates them" {
  expect signs_in("", "111,235").size == 2
  expect signs_in(each("E1,235", "SPN 94,157", "cylinder 1,2"), "").size == 2
}

test "the end of a number isn't a complaint" {
  rows = [
    "J1,1,100000,\"vibration at 1,500 rpm\",P0299,engine mount",
    "J2,2,101000,\"whine at 2,500 rpm\",,alternator",
  ]
  typed = each("vibration at 1,500 rpm", "vibration at 1500 rpm", "P0299")
  expect tallies(typed, rows) == ["engine mount 1/0/0"]
}
