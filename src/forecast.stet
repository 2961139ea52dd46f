// Projects a car's battery through its schedule, and decides which of its trips are confirmed.
// Every status that a caller sees comes from here, whatever the planner has done.
import ./battery { WattHours }
import ./car { Car, Trip, charge_after, is_advanced, is_out, parked_wh }
import ./timeline { Span }

// The charge after a car's first `count` steps, in the spec's words. It calls none of the code's
// arithmetic, so that a slip there can't change both.
pub spec fn projected_wh(car: Car, count: Int) -> Int {
  if count <= 0 or count > car.steps.entries.size { return car.charge_wh }
  before = projected_wh(car, count - 1)
  step = car.steps.entries[count - 1]
  match step.what {
    :trip(trip) => max(before - trip.distance_km * car.battery.wh_per_km, 0)
    :session(session) => {
      seconds = (step.span.ends - step.span.starts).seconds()
      min(before + session.power_w * seconds / 3600, car.battery.capacity_wh)
    }
  }
}

// Whether each trip from step `first` on ends above the reserve.
pub spec fn stays_above_reserve(car: Car, first: Int) -> Bool {
  every at in 0..car.steps.entries.size {
    if at >= first and car.steps.entries[at].what is :trip(_) {
      projected_wh(car, at + 1) > car.battery.reserve_wh
    }
  }
}

// Returns the charge before each step, followed by the charge after the last.
pub fn levels(car: Car) -> List<WattHours> {
  claim result.size == car.steps.entries.size + 1
  claim every count in 0..result.size { result[count] == projected_wh(car, count) }
  claim every level in result { level <= car.battery.capacity_wh }

  var charges: List<WattHours> = [car.charge_wh]
  for at, step in car.steps.entries { charges.push(charge_after(car.battery, charges[at], step)) }

  charges
}

// Returns the first step from which every trip ends above the reserve.
fn first_covered(car: Car, charges: [WattHours]) -> Int {
  proved require charges.size == car.steps.entries.size + 1
  proved require every count in 0..charges.size { charges[count] == projected_wh(car, count) }
  claim every at in 0..car.steps.entries.size { (at >= result) == stays_above_reserve(car, at) }

  for at, step in reverse car.steps.entries {
    if step.what is :trip(_) and charges[at + 1] <= car.battery.reserve_wh { return at + 1 }
  }

  0
}

pub type Risk = low_charge | later_trip_short | car_not_back | car_out_of_service
pub type Standing = confirmed | at_risk(Risk) | under_way

// Whether a car is too late to be counted on for a trip that leaves at `departs`. One that's only a
// little late keeps most of its trips. After that they're given up while a spare can be charged.
fn is_too_late_for(car: Car, departs: Moment, now: Moment) -> Bool {
  due = (car.away() else return false).ends
  warning = if now < due + 30m { 1h } else { 24h }
  due <= now and departs < now + warning
}

fn standing(
  car: Car,
  span: Span,
  trip: Trip,
  shortfall_wh: Int,
  is_covered: Bool,
  now: Moment,
) -> Standing {
  if trip.has_left { return :under_way }
  if not car.in_service { return :at_risk(:car_out_of_service) }
  if is_too_late_for(car, span.starts, now) { return :at_risk(:car_not_back) }
  if is_covered { return :confirmed }
  :at_risk(if shortfall_wh > 0 { :low_charge } else { :later_trip_short })
}

// Returns how much more charge a trip needs at its departure, to end above the reserve.
pub fn shortfall(car: Car, trip: Trip, departure_wh: WattHours) -> Int {
  // It's the least that would do.
  claim result >= 0
  claim departure_wh + result - trip.distance_km * car.battery.wh_per_km > car.battery.reserve_wh
  claim result == 0
    or departure_wh + result - trip.distance_km * car.battery.wh_per_km
      == car.battery.reserve_wh + 1

  max(car.battery.needed_wh(trip.distance_km) - departure_wh, 0)
}

// What's expected of one trip. `step` is its position in the car's schedule.
pub data Outlook {
  step: Size,
  trip: Trip,
  span: Span,
  departure_wh: WattHours,
  return_wh: WattHours,
  shortfall_wh: Int,
  standing: Standing,
}

// Returns the outlook for each of a car's trips, in order.
pub fn outlooks(car: Car, now: Moment) -> List<Outlook> {
  claim result.size == car.steps.entries.count(step => step.what is :trip(_))
  claim every i in 1..result.size { result[i - 1].step < result[i].step }
  claim every outlook in result { is_true_of(car, outlook, now) }
  claim every at, step in car.steps.entries {
    step.what is :session(_) or any outlook in result { outlook.step == at }
  }

  charges = levels(car)
  covered_from = first_covered(car, charges)
  var found = List<Outlook>()
  for at, step in car.steps.entries {
    invariant every outlook in found { outlook.step < at and is_true_of(car, outlook, now) }

    :trip(trip) = step.what else continue
    shortfall_wh = shortfall(car, trip, charges[at])
    found.push(Outlook {
      step: at,
      trip,
      span: step.span,
      departure_wh: charges[at],
      return_wh: charges[at + 1],
      shortfall_wh,
      standing: standing(car, step.span, trip, shortfall_wh, at >= covered_from, now),
    })
  }

  found
}

// All that an outlook says, in the spec's words.
pub spec fn is_true_of(car: Car, outlook: Outlook, now: Moment) -> Bool {
  is_confirmed = outlook.standing is :confirmed
  trip_wh = outlook.trip.distance_km * car.battery.wh_per_km

  outlook.step < car.steps.entries.size
    and car.steps.entries[outlook.step].what == :trip(outlook.trip)
    and car.steps.entries[outlook.step].span == outlook.span
    and outlook.departure_wh == projected_wh(car, outlook.step)
    and outlook.return_wh == projected_wh(car, outlook.step + 1)
    and outlook.return_wh <= outlook.departure_wh <= car.battery.capacity_wh
    // The shortfall is the least extra charge with which the trip would end above the reserve.
    and outlook.shortfall_wh == max(car.battery.reserve_wh + 1 + trip_wh - outlook.departure_wh, 0)
    and (outlook.shortfall_wh == 0) == (outlook.return_wh > car.battery.reserve_wh)
    // A trip is confirmed only if it and all the later ones end above the reserve.
    and (not is_confirmed or stays_above_reserve(car, outlook.step))
    // Nobody is promised a car that's off the road, or that would run flat on the way.
    and (not is_confirmed or (car.in_service and outlook.departure_wh > trip_wh))
    and outlook.standing == standing_of(car, outlook.step, now)
}

// Says of the trip at step `at` whether it's confirmed, and if not, why.
pub spec fn standing_of(car: Car, at: Int, now: Moment) -> Standing? {
  step = try car.steps.entries.get(at)
  :trip(trip) = step.what else return none
  first = car.steps.entries[0]
  is_overdue = first.what is :trip(out) and out.has_left and first.span.ends <= now

  if trip.has_left { return :under_way }
  if not car.in_service { return :at_risk(:car_out_of_service) }
  if is_overdue and step.span.starts < now + 1h { return :at_risk(:car_not_back) }
  if is_overdue and now - first.span.ends >= 30m and step.span.starts - now < 24h {
    return :at_risk(:car_not_back)
  }

  if projected_wh(car, at + 1) <= car.battery.reserve_wh { return :at_risk(:low_charge) }
  if stays_above_reserve(car, at) { :confirmed } else { :at_risk(:later_trip_short) }
}

pub fn outlook_of(car: Car, trip_id: Str, now: Moment) -> Outlook? {
  claim if result is some(outlook) { outlook.trip.id == trip_id and is_true_of(car, outlook, now) }
  claim result?.step == car.find_trip(trip_id)

  outlooks(car, now).first_where(outlook => outlook.trip.id == trip_id)
}

// The passing of time takes no charge from the trips of a car that isn't out, and it only adds some
// if a trip was missed. So `Car.advance` agrees with what was forecast before it.
pub proof fn time_keeps_the_forecast(was: Car, car: Car, now: Moment, count: Int) {
  require is_advanced(was, car, now), not is_out(was), 0 <= count <= car.steps.entries.size

  spec done = was.steps.entries.size - car.steps.entries.size
  claim projected_wh(car, count) >= projected_wh(was, done + count)
  claim if every i in 0..done { was.steps.entries[i].what is :session(_) } {
    projected_wh(car, count) == projected_wh(was, done + count)
  }

  if count > 0 {
    time_keeps_the_forecast(was, car, now, count - 1)
  } else {
    parking_saves_charge(was, done)
  }
}

proof fn parking_saves_charge(car: Car, count: Int) {
  require 0 <= count <= car.steps.entries.size
  claim parked_wh(car, count) >= projected_wh(car, count) >= 0
  claim if every i in 0..count { car.steps.entries[i].what is :session(_) } {
    parked_wh(car, count) == projected_wh(car, count)
  }

  if count > 0 { parking_saves_charge(car, count - 1) }
}
