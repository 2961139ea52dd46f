// The chargers, and which car has each of them when. This is worked out from the cars' schedules,
// which are what's saved.
import ./battery { Watts }
import ./car { Car, Step }
import ./effort { Effort, opening_cost }
import ./office_hours { Shift }
import ./staffing { Staffing }
import ./timeline { Entry, Span, Timeline }

// Each entry in the calendar is a car's name. `taken_until` is for a car that nobody can unplug
// yet, which may have no session while it waits for its driver.
type Bay { power_w: Watts, calendar: Timeline<Text> = Timeline(), taken_until: Moment? = none }

pub type Depot { bays: Map<Text, Bay>, pub readonly staffing: Staffing }

pub fn Depot.new(chargers: [(Text, Watts)], take staffing: Staffing = Staffing.always()) -> Depot {
  var bays = Map.of(chargers, ((name, power_w)) => (name, Bay { power_w }))
  for _, tether in staffing.tethers {
    edit bay = bays.get(tether.charger) else panic("a tether's charger exists")
    bay.taken_until = tether.until
  }

  Depot { bays, staffing }
}

// Returns the same chargers, with nothing reserved that a plan could give up.
pub fn Depot.vacated(self) -> Depot {
  Depot(@bays.map((name, bay) => (name, bay.power_w)), @staffing)
}

pub fn Depot.most_power_w(self) -> Int { @bays.map((_, bay) => Int(bay.power_w)).max() else 0 }

// Whether a session could be reserved.
pub fn Depot.is_free(self, charger: Str, span: Span) -> Bool {
  bay = @bays.get(charger) else panic("a session's charger exists")
  bay.usable(span) == span and bay.calendar.is_free(@staffing.held(span))
}

fn Bay.usable(self, window: Span) -> Span? {
  Span.between(max(window.starts, @taken_until else window.starts), window.ends)
}

// Reserves each of a car's sessions. They have to be free.
pub fn Depot.reserve(edit self, car_name: Str, car: Car) {
  @exchange(car_name, Timeline(), car.steps)
}

// Exchanges a car's old sessions for its new ones. Those that are in both are left alone, since an
// edit to a busy charger's calendar moves all of its later entries.
pub fn Depot.exchange(edit self, car_name: Str, was: Timeline<Step>, new: Timeline<Step>) {
  for step in was.entries {
    if step.what is :session(session) and not has_step(new, step) {
      edit calendar = @calendar(session.charger)
      _ = calendar.remove(calendar.first_after(step.span.starts))
    }
  }

  for step in new.entries {
    if step.what is :session(session) and not has_step(was, step) {
      held = @staffing.held(step.span)
      @calendar(session.charger).add(held, car_name)
    }
  }
}

fn has_step(steps: Timeline<Step>, step: Entry<Step>) -> Bool {
  steps.entries.get(steps.first_after(step.span.starts)) is some(found) and found == step
}

fn Depot.calendar(self, charger: Str) -> edit Timeline<Text> {
  (@bays.get(charger) else panic("a session's charger exists")).calendar
}

// Calls `visit` with each stretch of `window` in which no other car has a charger. A car's own
// reservations are ignored, so that a new schedule can be tried for it without releasing the old.
pub fn Depot.each_opening(
  self,
  car_name: Str,
  window: Span,
  shift: Shift,
  edit effort: Effort,
  visit: fn(Str, Watts, Span),
) {
  for name, bay in @bays {
    calendar = bay.calendar
    effort.spend(
      opening_cost + calendar.first_after(window.ends) - calendar.first_after(window.starts)
    )
    calendar.each_gap(
      bay.usable(window) else continue,
      holder => holder == car_name,
      gap => @staffing.nights.each_part(gap, shift, part => {
        effort.spend(opening_cost)
        visit(name, bay.power_w, part)
      }),
    )
  }
}

// Calls `visit` with all the staffed time in `window` at each charger, a stretch at a time, and
// with the car that has it unless it's free.
pub fn Depot.each_staffed_stretch(
  self,
  window: Span,
  edit effort: Effort,
  visit: fn(Str, Watts, Span, Str?),
) {
  @staffing.nights.each_part(window, :days, day => {
    for name, bay in @bays {
      calendar = bay.calendar
      effort.spend(opening_cost)
      calendar.each_gap(day, _ => false, gap => visit(name, bay.power_w, gap, none))
      for entry in calendar.entries[calendar.first_after(day.starts)..] {
        effort.spend(opening_cost)
        visit(name, bay.power_w, entry.span.within(day) else break, entry.what)
      }
    }
  })
}
