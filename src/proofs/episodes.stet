// Lemmas that tie the Fault that `follow` keeps to what its claims say of the steps.
part of episodes

// The fault has just the codes that the steps give it, and no other symptoms beside them.
spec fn is_from(fault: Fault, steps: [Step], truck: Truck) -> Bool {
  opaque
  has_same_signs(fault.codes, own_codes(steps, truck, fault.search))
    and every sign in fault.beside_codes { written_beside(steps, truck, fault.search).has(sign) }
}

proof fn more_beside(sign: Sign, visit: Visit, few: [Sign], more: [Sign], search: Search) {
  require every other in few { more.has(other) }
  claim if is_beside_code(sign, visit, few, search) { is_beside_code(sign, visit, more, search) }
}

proof fn learning_keeps_up(after: Fault, before: Fault, steps: [Step], step: Step, truck: Truck) {
  require step.at < truck.visits.size
  require is_from(before, steps, truck), has_learned(after, before, truck.visits[step.at])
  claim is_from(after, steps + [step], truck)

  visit = truck.visits[step.at]
  search = before.search
  codes = own_codes(steps, truck, search)
  beside = written_beside(steps, truck, search)
  prove every sign in visit.signs {
    is_own_code(sign, visit, before.codes, search) == is_own_code(sign, visit, codes, search)
  }

  prove has_same_signs(after.codes, own_codes(steps + [step], truck, search))
  prove every sign in visit.signs {
    if is_beside_code(sign, visit, before.beside_codes, search) {
      is_beside_code(sign, visit, beside, search)
    }
  } by {
    more_beside(sign, visit, before.beside_codes, beside, search)
  }

  prove every sign in after.beside_codes { written_beside(steps + [step], truck, search).has(sign) }
}

proof fn a_return_belongs(at: Int, fault: Fault, steps: [Step], truck: Truck) {
  require 0 <= at < truck.visits.size, is_from(fault, steps, truck)
  require is_return(truck.visits[at], fault)
  claim belongs(at, steps, truck, fault.search)
}

proof fn nothing_was_missed(fault: Fault, steps: [Step], until: Int, truck: Truck, distance: Int) {
  require steps.size > 0, is_from(fault, steps, truck), until <= truck.visits.size
  require every later in 0..until {
    not (is_soon_after(truck, steps[steps.size - 1].at, later, distance)
      and is_return(truck.visits[later], fault))
  }

  claim is_clear(steps, until, truck, fault.search, distance)
}
