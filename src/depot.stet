// The chargers, and which car has each of them when. This is worked out from the cars' schedules,
// which are what's saved.
import ./battery { Watts }
import ./car { Car }
import ./timeline { Span, Timeline }

// Each entry in the calendar is a car's name.
type Bay { power_w: Watts, calendar: Timeline<Text> = Timeline() }

pub type Depot { bays: Map<Text, Bay> = Map() }

pub fn Depot.new(chargers: [(Text, Watts)]) -> Depot {
  Depot { bays: Map.of(chargers, ((name, power_w)) => (name, Bay { power_w })) }
}

// Returns the same chargers, with nothing reserved.
pub fn Depot.vacated(self) -> Depot { Depot(@bays.map((name, bay) => (name, bay.power_w))) }

// Reserves each of a car's sessions. They have to be free.
pub fn Depot.reserve(edit self, car_name: Str, car: Car) {
  for step in car.steps.entries {
    :session(session) = step.what else continue
    edit bay = @bays.get(session.charger) else panic("a session's charger exists")
    bay.calendar.add(step.span, car_name)
  }
}

// Undoes `reserve`.
pub fn Depot.release(edit self, car: Car) {
  for step in car.steps.entries {
    :session(session) = step.what else continue
    edit bay = @bays.get(session.charger) else panic("a session's charger exists")
    _ = bay.calendar.remove(bay.calendar.first_after(step.span.starts))
  }
}

// Calls `visit` with each stretch of `window` in which no other car has a charger. A car's own
// reservations are ignored, so that a new schedule can be tried for it without releasing the old.
pub fn Depot.each_opening(self, car_name: Str, window: Span, visit: fn(Str, Watts, Span)) {
  for name, bay in @bays {
    bay.calendar.each_gap(
      window,
      holder => holder == car_name,
      gap => visit(name, bay.power_w, gap),
    )
  }
}
