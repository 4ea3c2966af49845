import ./helpers { small_history }

fn vehicle(make: Str, model: Str, engine: Str) -> Vehicle { Vehicle { make, model, engine } }

test "each likeness takes in more trucks than the one before" {
  fleet = [
    vehicle("Kenworth", "T680", "X15"),
    vehicle("Peterbilt", "579", "X15"),
    vehicle("Kenworth", "T680", "MX-13"),
    vehicle("Volvo", "FH", "D13"),
  ]
  likeness = each(Likeness.all)
  expect fleet.filter(other => Scope.like(fleet[0], likeness).includes(other))
    == fleet[..Int(likeness) + 1]
  expect fleet.all(other => Scope.all_trucks.includes(other))
}

test "widening comes back to the same model after the widest" {
  expect Likeness.all.map(likeness => likeness.next()) == [:engine, :make, :model]
}

test "an unknown engine only matches on the same model" {
  scope = Scope.like(vehicle("DAF", "XF", ""), :engine)
  expect scope.includes(vehicle("DAF", "XF", "")) and not scope.includes(vehicle("MAN", "TGX", ""))
}

fn engines(typed: Str) -> List<Text> {
  models(small_history(), typed).map(model => "{model.vehicle.model} {model.vehicle.engine}")
}

expect engines("") == ["XF MX-13", "FH D13", "FM D13"]
expect engines("d13 vol") == ["FH D13", "FM D13"]
expect engines(each("t-3", "mx13", "daf")) == ["XF MX-13"]
expect engines("scania").is_empty()
