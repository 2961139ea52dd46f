// The arithmetic of a battery, in whole watt-hours. Each range is well beyond any real car.
import ./timeline { Span }

pub type Watts = Int where 1 <= it <= 1_000_000
pub type WattHours = Int where 0 <= it <= 1_000_000
pub type WattHoursPerKm = Int where 1 <= it <= 10_000
pub type Kilometers = Int where 1 <= it <= 100_000

pub data Battery {
  capacity_wh: WattHours,
  reserve_wh: WattHours,
  wh_per_km: WattHoursPerKm,
  max_charge_w: Watts,
} where reserve_wh < capacity_wh

// Rounds down, so that a projection never counts on charge that isn't there.
pub fn delivered_wh(power: Watts, span: Span) -> Int {
  claim result >= 0

  power * (span.ends - span.starts).seconds() / 3600
}

// Returns the first part of `span` that delivers `wanted_wh`, or all of it if that's too little.
// It's ended on a whole minute, since a person has to move the cable then.
pub fn enough_of(span: Span, power: Watts, wanted_wh: Int) -> Span {
  require 1 <= wanted_wh <= 1_000_000

  done = span.starts + Duration.from_seconds((wanted_wh * 3600).ceil_div(power))
  Span { starts: span.starts, ends: min(span.ends, done.round_up(1m)) }
}

pub fn Battery.trip_wh(self, distance: Kilometers) -> Int { distance * @wh_per_km }

// Returns the least charge with which a trip can leave and still end above the reserve.
pub fn Battery.needed_wh(self, distance: Kilometers) -> Int { @trip_wh(distance) + @reserve_wh + 1 }
