// Which trucks are enough like the one in the bay for their history to count.
import ./history { Vehicle }

pub table Likeness | title: Str {
  model            | "same model and engine"
  engine           | "same engine"
  make             | "same make or engine"
}

// After the widest comes the narrowest again.
pub table Likeness.next(self) -> Likeness {
  :model  => :engine
  :engine => :make
  :make   => :model
}

pub type Scope = all_trucks | like(Vehicle, Likeness)

pub fn Scope.includes(self, other: Vehicle) -> Bool {
  :like(vehicle, likeness) = self else return true

  // Makers share engines, but two engines that aren't known needn't be the same.
  has_same_engine = not vehicle.engine.is_empty() and other.engine == vehicle.engine
  match likeness {
    :model => other == vehicle
    :engine => other == vehicle or has_same_engine
    :make => other.make == vehicle.make or has_same_engine
  }
}

fn vehicle(make: Str, model: Str, engine: Str) -> Vehicle { Vehicle { make, model, engine } }

test "each likeness takes in more trucks than the one before" {
  fleet = [
    vehicle("Kenworth", "T680", "X15"),
    vehicle("Peterbilt", "579", "X15"),
    vehicle("Kenworth", "T680", "MX-13"),
    vehicle("Volvo", "FH", "D13"),
  ]
  likeness = each(Likeness.all)
  expect fleet.filter(other => Scope.like(fleet[0], likeness).includes(other))
    == fleet[..Int(likeness) + 1]
  expect fleet.all(other => Scope.all_trucks.includes(other))
}

test "an unknown engine only matches on the same model" {
  scope = Scope.like(vehicle("DAF", "XF", ""), :engine)
  expect scope.includes(vehicle("DAF", "XF", "")) and not scope.includes(vehicle("MAN", "TGX", ""))
}
