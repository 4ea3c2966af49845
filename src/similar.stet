// Which trucks are enough like the one in the bay for their history to count.
import ./history { History, Vehicle }
import ./words

pub table Likeness | title: Str {
  model            | "same model and engine"
  engine           | "same engine"
  make             | "same make or engine"
}

// After the widest comes the narrowest again.
pub table Likeness.next(self) -> Likeness {
  :model  => :engine
  :engine => :make
  :make   => :model
}

pub type Scope = all_trucks | like(Vehicle, Likeness)

pub fn Scope.includes(self, other: Vehicle) -> Bool {
  // The same model always counts, and each wider choice only adds trucks.
  claim match self {
    :all_trucks => result
    :like(own, _) if other == own => result
    :like(_, :model) => not result
    :like(own, level) => result
      == ((own.engine != "" and other.engine == own.engine)
        or (level is :make and other.make == own.make))
  }

  :like(vehicle, likeness) = self else return true

  // Makers share engines, but two engines that aren't known needn't be the same.
  has_same_engine = not vehicle.engine.is_empty() and other.engine == vehicle.engine
  match likeness {
    :model => other == vehicle
    :engine => other == vehicle or has_same_engine
    :make => other.make == vehicle.make or has_same_engine
  }
}

// A kind of vehicle, and the names of the workshop's trucks of that kind.
pub data Model { vehicle: Vehicle, trucks: List<Text> }

// Returns the model of the truck with that name, or else those whose names have all of the words.
pub fn models(past: History, typed: Str) -> List<Model> {
  var trucks = Map<Vehicle, List<Text>>()
  for truck in past.trucks { trucks.get_or_insert(truck.vehicle, []).push(truck.name) }
  all = trucks.map((vehicle, names) => Model { vehicle, trucks: names.sorted() })

  key = words.name_key(typed)
  if all.first_where(model => model.trucks.any(name => words.name_key(name) == key)) is some(own) {
    return [own]
  }

  wanted = words.split(typed)
  all
    .filter(model => wanted.all(word => model.mentions(word)))
    .sorted_by(model => model.vehicle.name())
}

fn Model.mentions(self, word: Str) -> Bool {
  words.name_key(@vehicle.name()).contains(word)
    or @trucks.any(name => words.name_key(name).contains(word))
}
