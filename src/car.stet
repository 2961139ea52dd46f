// A car and its schedule of trips and charging.
import ./battery { Battery, Kilometers, WattHours, Watts, delivered_wh }
import ./timeline { Entry, Span, Timeline }

// The part of a booking that planning needs. It doesn't say who drives.
pub data Trip {
  id: Text,
  distance_km: Kilometers,
  has_left: Bool = false,
  has_lost_driver: Bool = false,  // whose account was removed after it left
}

// Time at a charger. The power is the lower of the car's and the charger's.
pub data Session { charger: Text, power_w: Watts }

pub type Step = trip(Trip) | session(Session)

// `charge_wh` is the charge before the first step: the last reading, plus any sessions that have
// finished since. `readings` counts the readings, so that the rules on a change can tell real news
// of the battery from a plan that lost some of its charge.
pub data Car {
  battery: Battery,
  charge_wh: WattHours,
  in_service: Bool = true,
  steps: Timeline<Step> = Timeline(),
  readings: Int = 0,
} where charge_wh <= battery.capacity_wh

// Returns the time booked for the trip that the car is out on.
pub fn Car.away(self) -> Span? {
  first = try @steps.entries.first()
  if first.what is :trip(trip) and trip.has_left { first.span } else { none }
}

// Whether the car is out with someone who has been removed, and so can't see the plan.
pub fn Car.has_lost_driver(self) -> Bool {
  @steps.entries.first() is some(first) and first.what is :trip(trip) and trip.has_lost_driver
}

pub fn Car.lose_driver(edit self) {
  Entry { span, what } = @steps.remove(0)
  :trip(trip) = what else panic("the car is out")
  @steps.add(span, :trip(Trip { ..trip, has_lost_driver: true }))
}

// A span doesn't include its end, so the car may be wanted for another trip from that very moment.
pub fn Car.is_overdue(self, now: Moment) -> Bool { @away() is some(span) and span.ends <= now }

pub fn Car.trip_count(self) -> Int { @steps.entries.count(step => step.what is :trip(_)) }

// Whether the car could be promised for `span`, if it had the charge. Nobody knows when an overdue
// car will be back, so that one can't.
pub fn Car.is_available(self, span: Span, now: Moment) -> Bool {
  if not @in_service or @is_overdue(now) { return false }
  if @away() is some(away) and span.starts < away.ends { return false }
  for step in @steps.entries[@steps.first_after(span.starts)..] {
    if step.span.starts >= span.ends { break }
    if step.what is :trip(_) { return false }
  }

  true
}

// Returns the charge after a step that begins with `before_wh`. A trip that would run the battery
// flat is taken to leave it empty.
pub fn charge_after(battery: Battery, before_wh: WattHours, step: Entry<Step>) -> WattHours {
  match step.what {
    :trip(trip) => max(before_wh - battery.trip_wh(trip.distance_km), 0)
    :session(session) => {
      min(before_wh + delivered_wh(session.power_w, step.span), battery.capacity_wh)
    }
  }
}

// Adds a trip, in place of any charging that was planned for that time.
pub fn Car.add_trip(edit self, span: Span, take trip: Trip) {
  @stop_charging(span)
  @steps.add(span, :trip(trip))
}

// Returns the position of a trip's step.
pub fn Car.find_trip(self, id: Str) -> Int? {
  claim if result is some(at) { 0 <= at < @steps.entries.size }
  claim every at, step in @steps.entries {
    is_it = step.what is :trip(trip) and trip.id == id
    if result == at { is_it } else { not is_it or (result is some(first) and first < at) }
  }

  @steps.entries.find_where(step => step.what is :trip(trip) and trip.id == id)
}

pub fn Car.remove_trip(edit self, id: Str) {
  _ = @steps.remove(@find_trip(id) else panic("the car has that trip"))
}

// Holds the car for a trip until `ends`, in place of any charging that was planned for that time.
// Returns false if its next trip leaves before then.
pub fn Car.extend_trip(edit self, id: Str, ends: Moment) -> Bool {
  at = @find_trip(id) else panic("the car has that trip")
  if @steps.entries[at + 1..].any(step => step.what is :trip(_) and step.span.starts < ends) {
    return false
  }

  Entry { span, what } = @steps.remove(at)
  @stop_charging(Span { starts: span.ends, ends })
  @steps.add(Span { starts: span.starts, ends }, what)
  true
}

// Adds a session, as part of any that it runs on from or into at the same charger.
pub fn Car.add_session(edit self, span: Span, session: Session) {
  var starts = span.starts, ends = span.ends
  at = @steps.first_after(starts)
  if @steps.entries.get(at) is some(next)
      and next.span.starts == ends
      and next.what == :session(session) {
    ends = @steps.remove(at).span.ends
  }

  if @is_plugged_until(starts, session) { starts = @steps.remove(at - 1).span.starts }
  @steps.add(Span { starts, ends }, :session(session))
}

// Whether the car has this session right up to `moment`, so that its cable could stay where it is.
pub fn Car.is_plugged_until(self, moment: Moment, session: Session) -> Bool {
  previous = @steps.entries.get(@steps.first_after(moment) - 1) else return false
  previous.span.ends == moment and previous.what == :session(session)
}

// Whether `part` is left of `step`, once the charger time within `span` is given up.
pub spec fn is_left_of(part: Entry<Step>, step: Entry<Step>, span: Span) -> Bool {
  is_outside = step.span.ends <= span.starts or span.ends <= step.span.starts
  if step.what is :trip(_) or is_outside { return part == step }
  is_before = part.span.starts == step.span.starts and part.span.ends == span.starts
  is_after = part.span.starts == span.ends and part.span.ends == step.span.ends
  part.what == step.what and (is_before or is_after)
}

pub spec fn remains(part: Entry<Step>, steps: [Entry<Step>], span: Span) -> Bool {
  any step in steps { is_left_of(part, step, span) }
}

// Whether `steps` has all that's left of `were`, and nothing else. A timeline settles their order.
pub spec fn are_cut(were: [Entry<Step>], steps: [Entry<Step>], span: Span) -> Bool {
  every part: Entry<Step> { steps.has(part) == remains(part, were, span) }
}

// Gives up all the charger time within `span`, and keeps the parts of sessions that are outside it.
pub fn Car.stop_charging(edit self, span: Span) {
  claim are_cut((old @steps).entries, @steps.entries, span)
  claim self == Car { ..old self, steps: @steps }

  var at = @steps.first_after(span.starts)
  while @steps.entries.get(at) is some(step) and step.span.starts < span.ends {
    // Steps before `at` are clear of the span, and no edit changes what would be left at the end.
    invariant at <= @steps.entries.size
    invariant every i, it in @steps.entries {
      if i < at {
        it.what is :trip(_) or it.span.ends <= span.starts
      } else {
        it.span.ends > span.starts
      }
    }

    invariant every part: Entry<Step> {
      remains(part, @steps.entries, span) == remains(part, (old @steps).entries, span)
    }

    if step.what is :trip(_) {
      at += 1
      continue
    }

    spec were = @steps.entries
    Entry { span: whole, what } = @steps.remove(at)
    if Span.between(span.ends, whole.ends) is some(rest) { @steps.add(rest, what) }
    if Span.between(whole.starts, span.starts) is some(start) {
      @steps.add(start, what)
      at += 1
    }

    prove every part: Entry<Step> {
      if remains(part, were, span) { remains(part, @steps.entries, span) }
    }

    prove every part: Entry<Step> {
      if remains(part, @steps.entries, span) { remains(part, were, span) }
    }
  }
}

// The charge after the sessions among a car's first `count` steps, if it took none of the trips.
pub spec fn parked_wh(car: Car, count: Int) -> Int {
  if count <= 0 or count > car.steps.entries.size { return car.charge_wh }
  before = parked_wh(car, count - 1)
  step = car.steps.entries[count - 1]
  :session(session) = step.what else return before
  seconds = (step.span.ends - step.span.starts).seconds()
  min(before + session.power_w * seconds / 3600, car.battery.capacity_wh)
}

pub spec fn is_out(car: Car) -> Bool {
  car.steps.entries.first() is some(step) and step.what is :trip(trip) and trip.has_left
}

// Whether `car` is what `was` has become by `now`.
pub spec fn is_advanced(was: Car, car: Car, now: Moment) -> Bool {
  (were, steps) = (was.steps.entries, car.steps.entries)
  if car != Car { ..was, charge_wh: car.charge_wh, steps: car.steps } { return false }

  // A car that's out keeps that trip, and gains nothing from the sessions that it has missed.
  if is_out(was) {
    return car.charge_wh == was.charge_wh and steps.first() == were[0] and every part: Entry<Step> {
      steps.has(part)
        == (part == were[0] or (part.span.ends > now and remains(part, were, Span.until(now))))
    }
  }

  // Any other loses just the steps that are over, and gains just what their sessions delivered.
  done = were.size - steps.size
  done >= 0
    and steps == were[done..]
    and every i, step in were { (i < done) == (step.span.ends <= now) }
    and car.charge_wh == parked_wh(was, done)
}

// Brings the schedule up to `now`. Finished sessions are added to the charge, and a trip that never
// left is dropped once its return time comes. A session that's in progress is kept whole, since
// splitting it would round away a watt-hour that a trip may depend on.
pub fn Car.advance(edit self, now: Moment) {
  claim is_advanced(old self, self, now)

  // A car that isn't back can't have been charging.
  if @away() is not none {
    @stop_charging(Span.until(now))
    prove @steps.entries.has((old @steps).entries[0])
    prove @steps.entries[0] == (old @steps).entries[0]
  }

  spec start = self
  first = if @away() is not none { 1 } else { 0 }
  while @steps.entries.get(first) is some(step) and step.span.ends <= now {
    spec done = start.steps.entries.size - @steps.entries.size

    invariant @steps.entries == start.steps.entries[..first] + start.steps.entries[first + done..]
    invariant every i in first..first + done { start.steps.entries[i].span.ends <= now }
    invariant @charge_wh == if first == 1 { start.charge_wh } else { parked_wh(start, done) }

    if step.what is :session(_) { @charge_wh = charge_after(@battery, @charge_wh, step) }
    _ = @steps.remove(first)
  }
}

pub fn Car.advanced(take self, now: Moment) -> Car {
  claim is_advanced(old self, result, now)

  @advance(now)
  self
}

// Returns the session that began before `now`, in a car that's been advanced to then.
pub fn Car.session_in_progress(self, now: Moment) -> Session? {
  first = try @steps.entries.first()
  if first.what is :session(session) and first.span.starts < now { session } else { none }
}

// Whether `car` is `was`, with the part of its first step that's before `now` counted as charge.
pub spec fn is_settled(was: Car, car: Car, now: Moment) -> Bool {
  step = was.steps.entries.first() else return car == was
  :session(session) = step.what else return car == was
  if step.span.starts >= now { return car == was }
  so_far_wh = session.power_w * (now - step.span.starts).seconds() / 3600
  car == Car { ..was, charge_wh: car.charge_wh, steps: car.steps }
    and car.charge_wh == min(was.charge_wh + so_far_wh, was.battery.capacity_wh)
    and are_cut(was.steps.entries, car.steps.entries, Span.until(now))
}

// Advances the car, and also counts the part of a session that it has had so far.
pub fn Car.settled(take self, now: Moment) -> Car {
  claim is_settled((old self).advanced(now), result, now)

  var car = @advanced(now)
  if car.session_in_progress(now) is some(session) {
    so_far = Span { starts: car.steps.entries[0].span.starts, ends: now }
    step = Entry { span: so_far, what: Step.session(session) }
    car.charge_wh = charge_after(car.battery, car.charge_wh, step)
    car.stop_charging(Span.until(now))
  }

  car
}

// Replaces the projection up to `now` with what the car's display says.
pub fn Car.record_reading(edit self, charge_wh: WattHours, now: Moment) {
  require charge_wh <= @battery.capacity_wh
  claim self == Car { ..old self, charge_wh, steps: @steps, readings: @readings }
  claim @readings > old @readings
  claim are_cut((old @steps).entries, @steps.entries, Span.until(now))

  // No charge that's in the reading is counted again.
  claim every step in @steps.entries { step.what is :trip(_) or step.span.starts >= now }

  @stop_charging(Span.until(now))
  @charge_wh = charge_wh
  @readings += 1
}

pub fn Car.set_battery(edit self, battery: Battery, now: Moment) {
  spec was = if battery.capacity_wh > old @battery.capacity_wh {
    (old self).settled(now)
  } else {
    old self
  }

  claim self == Car { ..was, battery, charge_wh: min(was.charge_wh, battery.capacity_wh) }

  // A larger battery doesn't get what a session offered to the old one after it was full.
  if battery.capacity_wh > @battery.capacity_wh { self = @settled(now) }

  @charge_wh = min(@charge_wh, battery.capacity_wh)  // A smaller battery can't hold as much.
  @battery = battery
}

// Whether the only difference is that the car has left on trip `id`, which was its first step.
pub spec fn has_set_off(was: Car, car: Car, id: Str) -> Bool {
  was.steps.entries.size > 0
    and car.steps.entries.size == was.steps.entries.size
    and was.steps.entries[0].what is :trip(trip)
    and trip.id == id
    and car.steps.entries[0].what == :trip(Trip { ..trip, has_left: true })
    and car.steps.entries[0].span == was.steps.entries[0].span
    and car.steps.entries[1..] == was.steps.entries[1..]
    and car == Car { ..was, steps: car.steps }
}

// Marks a trip as under way. Returns false if the car has something to finish first.
pub fn Car.depart(edit self, id: Str) -> Bool {
  claim result == ((old self).find_trip(id) == 0)
  claim if result { has_set_off(old self, self, id) } else { self == old self }

  if @find_trip(id) != 0 { return false }
  Entry { span, what } = @steps.remove(0)
  :trip(trip) = what else panic("it was found as a trip")
  @steps.add(span, :trip(Trip { ..trip, has_left: true }))
  true
}

// Returns none if the charger is gone.
fn power_at(battery: Battery, chargers: Map<Text, Watts>, charger: Str) -> Watts? {
  min(try chargers.get(charger), battery.max_charge_w)
}

// A step at the power that it can get, or none if its charger is gone.
pub spec fn repowered(
  step: Entry<Step>,
  battery: Battery,
  chargers: Map<Text, Watts>,
) -> Entry<Step>? {
  :session(session) = step.what else return step
  charger_w = try chargers.get(session.charger)
  power_w = if charger_w < battery.max_charge_w { charger_w } else { battery.max_charge_w }
  Entry { span: step.span, what: :session(Session { charger: session.charger, power_w }) }
}

// Brings the car up to `now`. Then it applies a change of the car's or a charger's power to what's
// left of each session, and ends the sessions at a charger that's gone.
pub fn Car.match_chargers(edit self, chargers: Map<Text, Watts>, now: Moment) {
  // A session in progress is only split if its power changes, and its past counts at the old power.
  spec advanced = (old self).advanced(now)
  spec is_split = advanced.steps.entries.first() is some(first)
    and first.span.starts < now
    and repowered(first, old @battery, chargers) != first
  spec was = if is_split { advanced.settled(now) } else { advanced }
  claim self == Car { ..was, steps: @steps }
  claim @steps.entries
    == was.steps.entries.filter_map(step => repowered(step, old @battery, chargers))

  @advance(now)
  if @session_in_progress(now) is some(session)
      and power_at(@battery, chargers, session.charger) != session.power_w {
    self = @settled(now)
  }

  spec start = self
  for at in reverse 0..@steps.entries.size {
    invariant self == Car { ..start, steps: @steps }
    invariant @steps.entries
      == start.steps.entries[..at]
        + start.steps.entries[at..].filter_map(step => repowered(step, start.battery, chargers))

    :session(session) = @steps.entries[at].what else continue
    power_w = power_at(@battery, chargers, session.charger)
    if power_w == session.power_w { continue }
    changed = power_w.map(new_w => Session { ..session, power_w: new_w })
    span = @steps.remove(at).span
    if changed is some(it) { @steps.add(span, :session(it)) }
  }
}
