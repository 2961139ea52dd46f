// The tests behind the rules in `State.rules` on what happens out of hours. They call nothing of
// the planner's or of staffing.stet's.
import ./cable_positions
import ./car { Car, Session, Step }
import ./clashes { chargers_are_exclusive }
import ./office_hours { Nights }
import ./state { State }
import ./timeline { Span, Timeline }

// Returns the charger that a car is left on out of hours, unless a driver or a manager has just
// unplugged it. `cables` is where they were before the change.
fn stuck_on(cables: Map<Text, Text>, after: State, name: Str, car: Car) -> Text? {
  if not car.in_service or car.away() is not none { return none }
  for charger, holder in cables {
    if holder == name and after.chargers.has(charger) { return charger }
  }

  none
}

fn cables_left(before: State, nights: Nights, now: Moment) -> Map<Text, Text> {
  if nights.is_staffed(now) { Map() } else { cable_positions.before_plan(before, now).unattended }
}

pub fn moves_are_possible(before: State, after: State, nights: Nights, now: Moment) -> Bool {
  cables = cables_left(before, nights, now)
  after.cars.all().to_list().all(((name, car)) => {
    is_just_back = before.cars.get(name)?.away() is not none
    due = car.away().map(trip => max(trip.ends, now)) else if is_just_back { now } else { none }
    back = if car.has_lost_driver() { none } else { due }
    can_follow(car, nights, now, back, stuck_on(cables, after, name, car))
  })
}

spec fn is_out_of_hours(nights: Nights, moment: Moment) -> Bool {
  any night in nights.calendar.entries { night.span.starts < moment < night.span.ends }
}

// Whether someone is there for each end of a car's sessions. `back` is when its driver brings it
// in, and `stuck` is the charger that it's on, if nobody is there now.
fn can_follow(car: Car, nights: Nights, now: Moment, back: Moment?, stuck: Text?) -> Bool {
  claim every at, step in car.steps.entries {
    if result and step.what is :session(session) and step.span.ends > now {
      plugged = max(step.span.starts, now)
      is_driven_off = car.steps.entries.get(at + 1) is some(next)
        and next.what is :trip(_)
        and next.span.starts == step.span.ends
      (not is_out_of_hours(nights, plugged)
          or plugged == back
          or (plugged == now and stuck == session.charger))
        and (not is_out_of_hours(nights, step.span.ends) or is_driven_off)
    }
  }

  steps = car.steps.entries
  for at, step in steps {
    :session(session) = step.what else continue
    if step.span.ends <= now { continue }
    plugged = max(step.span.starts, now)
    is_on_it = plugged == now and stuck == session.charger
    if not (nights.is_staffed(plugged) or plugged == back or is_on_it) { return false }

    is_driven_off = steps.get(at + 1) is some(next)
      and next.what is :trip(_)
      and next.span.starts == step.span.ends
    if not (nights.is_staffed(step.span.ends) or is_driven_off) { return false }
  }

  // A car that's stuck goes on charging, until its departure time.
  charger = stuck else return true
  current = steps.get(car.steps.first_after(now)) else return false
  current.span.starts <= now
    and (current.what is not :session(session) or session.charger == charger)
}

// A driver may be late to take a car, so it may be on its charger until opening.
pub fn nights_are_exclusive(before: State, after: State, nights: Nights, now: Moment) -> Bool {
  cables = cables_left(before, nights, now)
  var stays = List<Car>()
  for (name, car) in after.cars.all().to_list() {
    var steps = Timeline<Step>()
    if stuck_on(cables, after, name, car) is some(charger) {
      steps.add(Span { starts: now, ends: nights.next_staffed(now) }, :session(Session {
        charger,
        power_w: 1,
      }))
    }

    for step in car.steps.entries {
      if step.what is :trip(_) or step.span.ends <= now { continue }
      starts = max(step.span.starts, steps.entries.last()?.span.ends else now)
      if Span.between(starts, nights.next_staffed(step.span.ends)) is some(span) {
        steps.add(span, step.what)
      }
    }

    stays.push(Car { ..car, steps })
  }

  chargers_are_exclusive(stays)
}
