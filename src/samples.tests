// Round numbers for tests. A sample car uses 100 Wh a kilometer, and takes up to 200 Wh a minute.
import ./battery { Battery, Kilometers, WattHours, Watts }
import ./car { Car, Session, Trip }
import ./timeline { Span }

pub const sample_battery = Battery {
  capacity_wh: 40_000,
  reserve_wh: 4_000,
  wh_per_km: 100,
  max_charge_w: 12_000,
}

pub fn minute(count: Int) -> Moment { Moment.from_seconds(count * 60) }
pub fn hour(count: Int) -> Moment { minute(count * 60) }
pub fn minutes(from: Int, to: Int) -> Span { Span { starts: minute(from), ends: minute(to) } }
pub fn hours(from: Int, to: Int) -> Span { Span { starts: hour(from), ends: hour(to) } }

pub fn parked(charge_wh: WattHours) -> Car { Car { battery: sample_battery, charge_wh } }

pub fn add_trip(
  edit car: Car,
  id: Str,
  span: Span,
  distance_km: Kilometers,
  has_left: Bool = false,
) {
  car.steps.add(span, :trip(Trip { id, distance_km, has_left }))
}

pub fn add_session(edit car: Car, charger: Str, span: Span, power_w: Watts) {
  car.steps.add(span, :session(Session { charger, power_w }))
}
