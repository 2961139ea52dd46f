// The tests behind the rules in `State.rules` that compare the plan before and after a change. They
// read only the rows that changed, and call nothing of the planner's.
import server/private_rows
import ./battery { delivered_wh }
import ./car { Car, Trip }
import ./forecast { outlooks }
import ./office_hours { Nights }
import ./saved_hours
import ./state { Booking, Return, State }
import ./timeline { Span }

// The claim in main.stet keeps routes from calling this, even through the functions below.
fn booking(state: State, id: Str) -> Booking? {
  stored = try state.bookings.get(id)
  stored.read(private_rows.read_as(stored.owner))
}

// Where the plan has a trip.
data Placing { car_name: Text, span: Span, trip: Trip }

fn placing(state: State, id: Str) -> Placing? {
  (car_name, car) = try state.cars.find(it => it.trip, id)
  step = car.steps.entries[try car.find_trip(id)]
  :trip(trip) = step.what else return none
  Placing { car_name, span: step.span, trip }
}

fn all_trips(car: Car?, holds: fn(Span, Trip) -> Bool) -> Bool {
  (car else return true).steps.entries.all(step => {
    :trip(trip) = step.what else return true
    holds(step.span, trip)
  })
}

// A trip only leaves the plan if it's missed, or its booking has an outcome.
pub fn none_dropped(before: State, after: State, now: Moment) -> Bool {
  after.cars.all_changes(before.cars, (_, was, _) => all_trips(was, (span, trip) => {
    is_missed = not trip.has_left and span.ends <= now
    is_missed
      or after.cars.count_by(it => it.trip, trip.id) > 0
      or booking(after, trip.id)?.outcome is not none
  }))
}

// Each trip in the plan has an open booking, and that booking's times and distance. Either side
// could be changed, so this looks from both.
pub fn trips_are_as_booked(before: State, after: State, now: Moment) -> Bool {
  after.cars.all_changes(before.cars, (_, _, car) => {
    all_trips(car, (span, trip) => is_as_booked(before, after, span, trip, now))
  })
    and after.bookings.all_changes(before.bookings, (id, _, _) => {
      placed = placing(after, id) else return true
      is_as_booked(before, after, placed.span, placed.trip, now)
    })
}

fn is_as_booked(before: State, after: State, span: Span, trip: Trip, now: Moment) -> Bool {
  booked = booking(after, trip.id) else return false
  if booked.outcome is not none or trip.distance_km != booked.distance_km { return false }
  if span.ends != booked.span.ends or span.starts < booked.span.starts { return false }

  // A trip that's given a car after its departure time only holds it from then on. That can be
  // later than now, if the clock has been set back since.
  span.starts <= max(booked.span.starts, now)
    or placing(before, trip.id)?.span.starts == span.starts
}

// Apart from its outcome, a booking only changes by an extension. It's too late for one once the
// trip is missed.
pub fn bookings_only_get_longer(before: State, after: State, now: Moment) -> Bool {
  after.bookings.all_changes(before.bookings, (id, _, _) => {
    (some(was), some(new)) = (booking(before, id), booking(after, id)) else return true
    if new.span.starts != was.span.starts or new.distance_km != was.distance_km { return false }
    is_open = was.span.ends > now or placing(before, id)?.trip.has_left == true
    new.span.ends == was.span.ends
      or (new.span.ends > was.span.ends and is_open and new.outcome is none)
  })
}

// Returns the ids of the trips that a car is out on, of which there should be at most one.
fn under_way(car: Car?) -> List<Text> {
  (car else return []).steps.entries.filter_map(step => {
    if step.what is :trip(trip) and trip.has_left { trip.id } else { none }
  })
}

// A departure is saved in the car and not in the booking, so the rule on who changes a booking
// doesn't cover it.
pub fn trips_go_in_order(before: State, after: State, user_id: Str, is_manager: Bool) -> Bool {
  departures_are_allowed = after.cars.all_changes(before.cars, (name, was, new) => {
    match (under_way(was), under_way(new)) {
      ([], []) => true
      ([], [id]) => {
        new?.away() is not none and (is_manager or after.bookings.get(id)?.owner == user_id)
      }
      ([id], []) => return_of(after, id)?.car == name
      (were_out, are_out) => were_out == are_out and new?.away()?.starts == was?.away()?.starts
    }
  })

  departures_are_allowed and after.bookings.all_changes(before.bookings, (id, _, _) => {
    had_no_outcome = booking(before, id)?.outcome is none
    had_no_outcome and (return_of(after, id) is none or placing(before, id)?.trip.has_left == true)
  })
}

fn return_of(state: State, id: Str) -> Return? {
  if booking(state, id)?.outcome is some(:returned(actual)) { actual } else { none }
}

// What's in a car at `now`, or what it left with if it's out.
fn charge_at(car: Car, now: Moment) -> Int {
  var charge_wh = Int(car.charge_wh)
  for step in car.steps.entries {
    if step.span.starts >= now { break }
    match step.what {
      :trip(trip) => if trip.has_left { break }
      :session(session) => {
        so_far = Span { starts: step.span.starts, ends: min(step.span.ends, now) }
        charge_wh = min(charge_wh + delivered_wh(session.power_w, so_far), car.battery.capacity_wh)
      }
    }
  }

  charge_wh
}

// Every projection starts from a car's charge, so no plan may rewrite it, or add charger time in
// the past. A return sets it to the driver's reading, and otherwise only a manager can set it.
pub fn charge_is_accounted_for(before: State, after: State, is_manager: Bool, now: Moment) -> Bool {
  after.cars.all_changes(before.cars, (_, old_row, new_row) => {
    (some(was), some(car)) = (old_row, new_row) else return true
    if under_way(was) is [id] and return_of(after, id) is some(actual) {
      return charge_at(car, now) == actual.charge_wh
    }

    if car.readings != was.readings { return is_manager }
    charge_at(car, now) == min(charge_at(was, now), car.battery.capacity_wh)
  })
}

// That a car has lost its driver is an excuse below, so it can't be made up. Nor can it be
// forgotten.
pub fn lost_drivers_are_removed(before: State, after: State, is_removed: fn(Str) -> Bool) -> Bool {
  after.cars.all_changes(before.cars, (_, was, new) => {
    car = new else return true
    if car.has_lost_driver() {
      return after.driver_of(car) is some(driver) and is_removed(driver)
    }

    car.away() is none or was?.has_lost_driver() != true
  })
}

// A confirmed trip stays confirmed, on whichever car, until it leaves with enough charge or is
// canceled. The only excuses are news of the car that it had, new hours that rule out its charging,
// and the removal of a driver who was to plug that car in out of hours.
pub fn confirmed_are_kept(before: State, after: State, nights: Nights, now: Moment) -> Bool {
  var promised = List<Text>(), kept = Set<Text>()
  are_hours_new = has_new_hours(before, after)
  _ = after.cars.all_changes(before.cars, (_, was, new) => {
    // This may be the change that removes the driver, so their mark is looked for after it.
    if was is some(saved)
        and not has_news(before, after, saved, new, now)
        and not (are_hours_new and is_ruled_out(saved, nights, now))
        and not loses_night_with_driver(saved, marked: new, nights, now) {
      for outlook in outlooks(saved.advanced(now), now) {
        if outlook.standing is :confirmed { promised.push(outlook.trip.id) }
      }
    }

    if new is some(car) {
      for outlook in outlooks(car.advanced(now), now) {
        left_charged = outlook.standing is :under_way and outlook.shortfall_wh == 0
        if outlook.standing is :confirmed or left_charged { kept.add(outlook.trip.id) }
      }
    }

    true
  })

  promised.all(id => kept.has(id) or booking(after, id)?.outcome is not none)
}

// Returns the ids of the trips that are confirmed on these cars.
pub fn confirmed_trips(cars: [Car], now: Moment) -> Set<Text> {
  var ids = Set<Text>()
  for car in cars {
    for outlook in outlooks(car.advanced(now), now) {
      if outlook.standing is :confirmed { ids.add(outlook.trip.id) }
    }
  }

  ids
}

// Whether each trip that was confirmed before a booking is among those that are `confirmed` after
// it. A booking brings no news, so it has only one excuse: its plan may be the first since a
// removed driver's car was kept out past closing.
pub fn booking_keeps_confirmed(
  before: State,
  confirmed: Set<Text>,
  nights: Nights,
  now: Moment,
) -> Bool {
  // A booking removes nobody, so only a mark that was there before it counts.
  were = before.cars.all().values()
  promised = were.filter(was => not loses_night_with_driver(was, marked: was, nights, now))
  confirmed.has_all(confirmed_trips(promised, now))
}

// The exception for a removed driver. `was` is the car before the change, which says whether they
// were to plug it in out of hours, and `marked` is the one that says whether they've been removed.
fn loses_night_with_driver(was: Car, marked: Car?, nights: Nights, now: Moment) -> Bool {
  marked?.has_lost_driver() == true and needs_driver_at_night(was, nights, now)
}

// Whether the change has a reading or new settings for a car, or for a charger that it was to use.
fn has_news(before: State, after: State, was: Car, new: Car?, now: Moment) -> Bool {
  car = new else return false
  car.readings != was.readings
    or car.battery != was.battery
    or car.in_service != was.in_service
    or was.steps.entries.any(step => {
      :session(session) = step.what else return false
      step.span.ends > now
        and after.chargers.get(session.charger) != before.chargers.get(session.charger)
    })
}

// New clock rules for the zone count too, but only in the change that first plans by them.
fn has_new_hours(before: State, after: State) -> Bool {
  after.hours != before.hours
    or (saved_hours.has_old_clock_rules(before) and not saved_hours.has_old_clock_rules(after))
}

// Whether a car was to be plugged in out of hours, by its driver or by anyone else.
fn is_ruled_out(was: Car, nights: Nights, now: Moment) -> Bool {
  needs_driver_at_night(was, nights, now) or was.steps.entries.any(step => {
    step.what is :session(_) and step.span.starts >= now and not nights.is_staffed(step.span.starts)
  })
}

// Whether a car that's out was to be plugged in as it came back, with no staff there. An overdue
// one may come back at once.
fn needs_driver_at_night(was: Car, nights: Nights, now: Moment) -> Bool {
  back = max((was.away() else return false).ends, now)
  not nights.is_staffed(back)
    and was.steps.entries.any(
      it => it.what is :session(_) and it.span.starts <= back < it.span.ends
    )
}
