// What the ways of writing a complaint, a code or a search do to the tallies.
import ./helpers { back, held, power_then_wiper, tallies, two_codes, two_complaints, two_visits }

test "power that's lacked or reduced is lost, but a loose cable isn't" {
  typed = each("losing power", "lacked power")
  again = each("lacked power on hills", "reduces power", "reducing power", "power reduction")
  expect two_complaints(typed, "loses power", again) == back
  expect two_complaints(typed, "loses power", "loose power cable") == held
}

test "a description with a digit doesn't cut an SPN from its FMI" {
  first = each("SPN 102 FMI 18", "SPN 102, Intake Manifold #1 Pressure, FMI 18")
  second = "SPN 102, Intake Manifold #1 Pressure, FMI 3"
  expect two_codes("SPN 102 FMI 18", first, second) == held
  expect two_codes("SPN 102", first, second) == back
  expect power_then_wiper(first, second) == held
}

test "nor does it between semicolons, or after a PID" {
  (first, second) = each(
    ("SPN 3216 FMI 4", "SPN 3216; Aftertreatment 1 Intake NOx; FMI 2"),
    ("MID 128 PID 102 FMI 1", "MID 128, PID 102, Boost #1 pressure, FMI 3"),
  )
  expect two_codes(first, first, second) == held
}

test "another code in between leaves a plain SPN" {
  expect two_codes("SPN 102 FMI 18", "SPN 102 FMI 18", "SPN 102; MID 128 PID 100 FMI 1") == back
}

test "an FMI may be run into its SPN, or follow a slash" {
  full = "SPN 102 FMI 18"
  expect two_codes(full, each("SPN 102/18", "SPN102FMI18"), full) == back
  expect two_codes(full, full, "SPN 102/3") == held
  expect two_codes(full, full, "SPN 102/110") == back
}

test "an or needs no space after a comma" {
  expect two_complaints(each("smoke,or rattle", "smoke, or rattle"), "smoke", "wiper broken")
    == held
}
