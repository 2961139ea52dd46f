// Checks that a charger serves one car at a time. It looks only at the cars' schedules, and not at
// the planner's own record of the chargers.
import ./car { Car, Step }
import ./timeline { Entry, Timeline }

spec fn clash(one: Entry<Step>, other: Entry<Step>) -> Bool {
  one.what is :session(a)
    and other.what is :session(b)
    and a.charger == b.charger
    and one.span.starts < other.span.ends
    and other.span.starts < one.span.ends
}

spec fn is_noted(calendars: Map<Text, Timeline<()>>, step: Entry<Step>) -> Bool {
  :session(session) = step.what else return true
  calendars.get(session.charger) is some(calendar) and calendar.holds(step.span)
}

// Adds a step to its charger's calendar, or returns false if that time is taken.
fn note(edit calendars: Map<Text, Timeline<()>>, step: Entry<Step>) -> Bool {
  claim if result { is_noted(calendars, step) }
  claim every other: Entry<Step> {
    if result and is_noted(old calendars, other) {
      is_noted(calendars, other) and not clash(step, other)
    }
  }

  :session(session) = step.what else return true
  edit calendar = calendars.get_or_insert(session.charger, Timeline())
  if not calendar.is_free(step.span) { return false }
  calendar.add(step.span, ())
  true
}

spec fn are_apart(one: Car, other: Car) -> Bool {
  every step in one.steps.entries {
    every other_step in other.steps.entries { not clash(step, other_step) }
  }
}

spec fn all_noted(calendars: Map<Text, Timeline<()>>, car: Car) -> Bool {
  every step in car.steps.entries { is_noted(calendars, step) }
}

// Does the same for all of a car's steps.
fn note_car(edit calendars: Map<Text, Timeline<()>>, car: Car) -> Bool {
  claim if result { all_noted(calendars, car) }
  claim every other: Car {
    if result and all_noted(old calendars, other) {
      all_noted(calendars, other) and are_apart(car, other)
    }
  }

  for step in car.steps.entries {
    if not note(edit calendars, step) { return false }
  }

  true
}

pub fn chargers_are_exclusive(cars: [Car]) -> Bool {
  claim if result {
    every later in 0..cars.size {
      every earlier in 0..later { are_apart(cars[later], cars[earlier]) }
    }
  }

  var calendars = Map<Text, Timeline<()>>()
  for at, car in cars {
    invariant every i in 0..at { all_noted(calendars, cars[i]) }

    if not note_car(edit calendars, car) { return false }
  }

  true
}
