// How a booking is shown to its employee.
import json { Json }
import time { Timestamp }
import ./access { Viewer }
import ./car { Car, is_out }
import ./forecast { Outlook, Risk, projected_wh, standing_of, stays_above_reserve }
import ./plan
import ./state { State }

pub type Status = confirmed | at_risk | under_way | overdue | returned | canceled | missed

pub data Projection { departure_wh: Int, return_wh: Int, shortfall_wh: Int }
pub data ReturnView { at: Timestamp, charge_wh: Int }

// Only `trip_view` makes one, so its claims cover whichever route sends it.
pub type TripView {
  pub readonly id: Text,
  pub readonly employee: Text,
  pub readonly departs: Timestamp,
  pub readonly returns: Timestamp,
  pub readonly distance_km: Int,
  pub readonly status: Status,
  pub readonly risk: Risk? = none,
  pub readonly car: Text? = none,
  pub readonly projected: Projection? = none,
  pub readonly returned: ReturnView? = none,
}

pub TripView is Json

// Whether a view says what the forecast does of its trip, in a car that's been brought up to `now`.
spec fn shows_forecast(view: TripView, car: Car, due: Moment, now: Moment) -> Bool {
  at = car.find_trip(view.id) else return false
  :trip(trip) = car.steps.entries[at].what else return false
  Projection { departure_wh, return_wh, shortfall_wh } = view.projected else return false
  needed_wh = trip.distance_km * car.battery.wh_per_km + car.battery.reserve_wh + 1
  departure_wh == projected_wh(car, at)
    and return_wh == projected_wh(car, at + 1)
    and shortfall_wh == max(needed_wh - departure_wh, 0)
    and match standing_of(car, at, now) {
      some(:confirmed) => view.status is :confirmed and view.risk is none
      some(:at_risk(risk)) => view.status is :at_risk and view.risk == risk
      some(:under_way) => view.status == if due <= now { Status.overdue } else { :under_way }
      none => false
    }
}

// What a driver relies on when they're told that a trip is confirmed on this car.
pub spec fn can_rely_on(car: Car, id: Str) -> Bool {
  car.in_service and car.find_trip(id) is some(at) and stays_above_reserve(car, at)
}

// Whether a trip leaves in less than 24 hours, in a car that's 30 minutes overdue or more.
spec fn waits_for_late_car(car: Car, departs: Moment, now: Moment) -> Bool {
  is_out(car) and car.steps.entries[0].span.ends + 30m <= now and departs < now + 24h
}

// Returns a trip's car and outlook, or none if it's no longer in the plan.
fn planned(state: State, id: Str, now: Moment) -> (Text, Outlook)? {
  name = try state.car_for(id)
  outlook = try forecast.outlook_of(plan.car_at(state, name, now), id, now)
  (name, outlook)
}

pub fn trip_view(state: State, viewer: Viewer, id: Str, now: Moment) -> TripView {
  claim if succeeds and result.status is :confirmed {
    result.car is some(name)
      and state.cars.row(name) is some(saved)
      and can_rely_on(saved.advanced(now), id)
  }

  // Nobody is left counting on a car that may not come back.
  claim if succeeds and result.status is :confirmed {
    result.car is some(name)
      and state.cars.row(name) is some(saved)
      and saved.advanced(now).find_trip(id) is some(at)
      and not waits_for_late_car(saved, saved.advanced(now).steps.entries[at].span.starts, now)
  }

  claim if succeeds and access.booking(state, viewer, id) returns (_, booked) {
    result.id == id
      and result.departs == Timestamp.of(booked.span.starts)
      and result.returns == Timestamp.of(booked.span.ends)
      and result.distance_km == booked.distance_km
      and match booked.outcome {
        some(:canceled) => result.status is :canceled
        some(:returned(_)) => result.status is :returned
        none => if state.car_for(id) is some(name)
            and state.cars.row(name) is some(saved)
            and saved.advanced(now).find_trip(id) is not none {
          result.car == name and shows_forecast(result, saved.advanced(now), booked.span.ends, now)
        } else {
          result.status is :missed
        }
      }
  }

  (employee, booking) = access.booking(state, viewer, id)
  var view = TripView {
    id,
    employee,
    departs: Timestamp.of(booking.span.starts),
    returns: Timestamp.of(booking.span.ends),
    distance_km: booking.distance_km,
    status: :missed,
  }

  match booking.outcome {
    some(:canceled) => view.status = :canceled
    some(:returned(actual)) => {
      view.status = :returned
      view.car = actual.car
      view.returned = ReturnView { at: Timestamp.of(actual.at), charge_wh: actual.charge_wh }
    }
    none => if planned(state, id, now) is some((car, outlook)) {
      Outlook { departure_wh, return_wh, shortfall_wh, .. } = outlook
      view.car = car
      view.projected = Projection { departure_wh, return_wh, shortfall_wh }
      if outlook.standing is :at_risk(risk) { view.risk = risk }
      view.status = match outlook.standing {
        :confirmed => :confirmed
        :at_risk(_) => :at_risk
        :under_way => if booking.span.ends <= now { :overdue } else { :under_way }
      }
    }
  }

  view
}
