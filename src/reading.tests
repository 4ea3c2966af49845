// What the ways of writing a complaint, a code or a search do to the tallies.
import ./helpers { back, held, power_then_wiper, tallies, two_codes, two_complaints, two_visits }

test "power that's lacked or reduced is lost, but a loose cable isn't" {
  typed = each("losing power", "lacked power")
  again = each("lacked power on hills", "reduces power", "reducing power", "power reduction")
  expect two_complaints(typed, "loses power", again) == back
  expect two_complaints(typed, "loses power", "loose power cable") == held
}

test "an or needs no space after a comma" {
  expect two_complaints(each("smoke,or rattle", "smoke, or rattle"), "smoke", "wiper broken")
    == held
}
