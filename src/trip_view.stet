// How a booking is shown to its employee.
import json { Json }
import time { Timestamp }
import ./access { Viewer }
import ./forecast { Outlook, Risk }
import ./plan
import ./state { State }

pub type Status = confirmed | at_risk | under_way | overdue | returned | canceled | missed

pub data Projection { departure_wh: Int, return_wh: Int, shortfall_wh: Int }
pub data ReturnView { at: Timestamp, charge_wh: Int }

pub data TripView is Json {
  id: Text,
  employee: Text,
  departs: Timestamp,
  returns: Timestamp,
  distance_km: Int,
  status: Status,
  risk: Risk? = none,
  car: Text? = none,
  projected: Projection? = none,
  returned: ReturnView? = none,
}

// Returns a trip's car and outlook, or none if it's no longer in the plan.
pub fn planned(state: State, id: Str, now: Moment) -> (Text, Outlook)? {
  name = try state.car_for(id)
  outlook = try forecast.outlook_of(plan.car_at(state, name, now), id, now)
  (name, outlook)
}

pub fn trip_view(state: State, viewer: Viewer, id: Str, now: Moment) -> TripView {
  (employee, booking) = access.booking(state, viewer, id)
  var view = TripView {
    id,
    employee,
    departs: Timestamp.of(booking.span.starts),
    returns: Timestamp.of(booking.span.ends),
    distance_km: booking.distance_km,
    status: :missed,
  }

  match booking.outcome {
    some(:canceled) => view.status = :canceled
    some(:returned(actual)) => {
      view.status = :returned
      view.car = actual.car
      view.returned = ReturnView { at: Timestamp.of(actual.at), charge_wh: actual.charge_wh }
    }
    none => if planned(state, id, now) is some((car, outlook)) {
      Outlook { departure_wh, return_wh, shortfall_wh, .. } = outlook
      view.car = car
      view.projected = Projection { departure_wh, return_wh, shortfall_wh }
      if outlook.standing is :at_risk(risk) { view.risk = risk }
      view.status = match outlook.standing {
        :confirmed => :confirmed
        :at_risk(_) => :at_risk
        :under_way => if booking.span.ends < now { :overdue } else { :under_way }
      }
    }
  }

  view
}
