// A car and its schedule of trips and charging.
import ./battery { Battery, Kilometers, WattHours, Watts, delivered_wh }
import ./timeline { Entry, Span, Timeline }

// The part of a booking that planning needs. It doesn't say who drives.
pub data Trip { id: Text, distance_km: Kilometers, has_left: Bool = false }

// Time at a charger. The power is the lower of the car's and the charger's.
pub data Session { charger: Text, power_w: Watts }

pub type Step = trip(Trip) | session(Session)

// `charge_wh` is the charge before the first step: the last reading, plus any sessions that have
// finished since.
pub data Car {
  battery: Battery,
  charge_wh: WattHours,
  in_service: Bool = true,
  steps: Timeline<Step> = Timeline(),
} where charge_wh <= battery.capacity_wh

// Returns the time booked for the trip that the car is out on.
pub fn Car.away(self) -> Span? {
  first = try @steps.entries.first()
  if first.what is :trip(trip) and trip.has_left { first.span } else { none }
}

pub fn Car.is_overdue(self, now: Moment) -> Bool { @away() is some(span) and span.ends < now }

// Returns the charge after a step that begins with `before_wh`. A trip that would run the battery
// flat is taken to leave it empty.
pub fn charge_after(battery: Battery, before_wh: WattHours, step: Entry<Step>) -> WattHours {
  match step.what {
    :trip(trip) => max(before_wh - battery.trip_wh(trip.distance_km), 0)
    :session(session) => {
      min(before_wh + delivered_wh(session.power_w, step.span), battery.capacity_wh)
    }
  }
}
