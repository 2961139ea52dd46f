// Says when cables can be moved, and fits a car's charging to that.
//
// A session begins at a staffed moment, or as the driver brings the car back. It ends at a staffed
// moment, or as a driver takes the car. That driver may never come, so in any one night a charger
// is planned for one car at most.
import ./battery { Watts }
import ./car { Car, Session }
import ./office_hours { Nights }
import ./timeline { Span }

// A charger that a car is on, with nobody there to unplug it before `until`.
pub data Tether { charger: Text, charger_w: Watts, until: Moment }

// `tethers` is by the car's name. `returned` has the cars whose return this plan is the reply to.
pub data Staffing {
  nights: Nights,
  now: Moment,
  tethers: Map<Text, Tether> = Map(),
  returned: List<Text> = [],
}

// Without nights, the time makes no difference.
pub fn Staffing.always() -> Staffing {
  Staffing { nights: Nights.none_at_all(), now: Moment.epoch() }
}

// Returns when a driver can be counted on to bring the car in. An overdue one may come at once.
pub fn Staffing.arrival(self, name: Str, car: Car) -> Moment? {
  if car.has_lost_driver() { return none }
  if car.away() is some(trip) { return max(trip.ends, @now) }
  if @returned.any(it => it == name) { @now } else { none }
}

// Returns the first moment from `from` on at which someone can plug the car in.
pub fn Staffing.first_plug_in(self, name: Str, car: Car, from: Moment) -> Moment {
  night = @nights.around(from) else return from
  if @arrival(name, car) == from { from } else { night.ends }
}

// Returns the time for which a session keeps other cars off its charger, which is all that's left
// of any night that it's in.
pub fn Staffing.held(self, session: Span) -> Span {
  if session.ends <= @now { return session }
  closing = @nights.around(session.starts)?.starts else session.starts
  Span { starts: min(session.starts, max(closing, @now)), ends: @nights.next_staffed(session.ends) }
}

// Returns each session that begins or goes on out of hours, with the part of that night from then.
pub fn Staffing.night_starts(self, car: Car) -> List<(Span, Session)> {
  if @nights.is_empty() { return [] }
  car.steps.entries[car.steps.first_after(@now)..].filter_map(step => {
    :session(session) = step.what else return none
    starts = max(step.span.starts, @now)
    (Span { starts, ends: (try @nights.around(starts)).ends }, session)
  })
}

// Returns the part of a night that a car could spend on a charger, if that includes `moment`.
pub fn Staffing.night_for(self, name: Str, car: Car, moment: Moment) -> Span? {
  night = try @nights.around(moment)
  closing = max(night.starts, @now)
  starts = @arrival(name, car).map(back => max(back, closing)) else closing
  if @first_plug_in(name, car, starts) != starts { return none }
  idle = try idle_part(car, try Span.between(starts, night.ends))
  if idle.starts <= moment < idle.ends { idle } else { none }
}

// Makes a schedule possible again, after its trips or its sessions have been edited. A session that
// nobody could begin waits for opening, and one that nobody could end goes on.
pub fn Staffing.fit(self, name: Str, edit car: Car) {
  if @nights.is_empty() { return }
  for (span, _) in @night_starts(car) {
    if @arrival(name, car) != span.starts { car.stop_charging(span) }
  }

  if @tethers.get(name) is some(tether) {
    power_w = min(tether.charger_w, car.battery.max_charge_w)
    stay_plugged_in(
      edit car,
      Span { starts: @now, ends: tether.until },
      Session { charger: tether.charger, power_w },
    )
  }

  overruns = car.steps.entries[car.steps.first_after(@now)..].filter_map(step => {
    :session(session) = step.what else return none
    (Span { starts: step.span.ends, ends: (try @nights.around(step.span.ends)).ends }, session)
  })

  for (span, session) in overruns { stay_plugged_in(edit car, span, session) }
}

// Returns the start of `span`, up to the next thing that the car does.
fn idle_part(car: Car, span: Span) -> Span? {
  next = car.steps.entries.get(car.steps.first_after(span.starts)) else return span
  Span.between(span.starts, min(next.span.starts, span.ends))
}

fn stay_plugged_in(edit car: Car, span: Span, session: Session) {
  if idle_part(car, span) is some(idle) { car.add_session(idle, session) }
}

// Gives up all the charger time from `now` on that can be given up.
pub fn Staffing.unplug(self, name: Str, edit car: Car, now: Moment) {
  car.stop_charging(Span.onward(now))
  @fit(name, edit car)
}
