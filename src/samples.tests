// Round numbers for tests. A sample car uses 100 Wh a kilometer, and takes up to 200 Wh a minute.
import tzdata
import ./battery { Battery, Kilometers, WattHours, Watts }
import ./car { Car, Session, Trip }
import ./office_hours { ClockTime, Day, Hours, Nights, Week }
import ./staffing { Staffing }
import ./state { State }
import ./timeline { Span }

pub const sample_battery = Battery {
  capacity_wh: 40_000,
  reserve_wh: 4_000,
  wh_per_km: 100,
  max_charge_w: 12_000,
}

pub fn minute(count: Int) -> Moment { Moment.from_seconds(count * 60) }
pub fn hour(count: Int) -> Moment { minute(count * 60) }
pub fn minutes(from: Int, to: Int) -> Span { Span { starts: minute(from), ends: minute(to) } }
pub fn hours(from: Int, to: Int) -> Span { Span { starts: hour(from), ends: hour(to) } }

pub fn parked(charge_wh: WattHours) -> Car { Car { battery: sample_battery, charge_wh } }

pub fn add_trip(
  edit car: Car,
  id: Str,
  span: Span,
  distance_km: Kilometers,
  has_left: Bool = false,
) {
  car.steps.add(span, :trip(Trip { id, distance_km, has_left }))
}

pub fn add_session(edit car: Car, charger: Str, span: Span, power_w: Watts) {
  car.steps.add(span, :session(Session { charger, power_w }))
}

// A fleet that's too much for one plan's search. Twenty free cars have 4,000 trips from tomorrow
// on. Forty cars have a long trip each, which no free car has the charge for, and Ann's has a short
// one. Those forty-one cars hold `charge_wh`, and there are no chargers.
pub fn busy_fleet(charge_wh: WattHours, long: Span, short: Span) -> State {
  var state = State {}, anns = parked(charge_wh)
  for number in 0..20 {
    var car = parked(30_000)
    for at in 24..224 {
      add_trip(edit car, "later {number} {at}", hours(at, at + 1), 1)
    }

    state.cars.put("free{number.zero_pad(2)}", car)
  }

  for number in 0..40 {
    var car = parked(charge_wh)
    add_trip(edit car, "long {number}", long, 300)
    state.cars.put("flat{number.zero_pad(2)}", car)
  }

  add_trip(edit anns, "short", short, 10)
  state.cars.put("anns", anns)
  state
}

// The same hours on every day of the week.
pub fn daily(opens: ClockTime, closes: ClockTime, zone_name: Str = "UTC") -> Hours {
  day: Day = [opens, closes]
  Hours {
    zone: zone_name,
    week: Week { mon: day, tue: day, wed: day, thu: day, fri: day, sat: day, sun: day },
  }
}

// Whether a moment is staffed, by the clock on the office's wall. It calls nothing in
// office_hours.stet.
pub fn is_staffed_by(staffed: Hours?, moment: Moment) -> Bool {
  Hours { zone: name, week, holidays } = staffed else return true
  wall = (tzdata.load(name) else panic("that isn't a zone")).to_local(moment)
  days = [week.mon, week.tue, week.wed, week.thu, week.fri, week.sat, week.sun]
  day = days[wall.date.weekday() - 1] else return false
  clock =
    "{wall.time.hour.zero_pad(2)}:{wall.time.minute.zero_pad(2)}:{wall.time.second.zero_pad(2)}"
  not (holidays is some(dates) and dates.has(wall.date)) and "{day[0]}:00" <= clock <= "{day[1]}:00"
}

// An office that's open from 7 to 19 each day, so that its first night is `hours(19, 31)`.
pub fn office_at(now: Moment) -> Staffing {
  Staffing { nights: Nights(daily("07:00", "19:00"), hours(0, 240)), now }
}

// Hours that shut 90, 60 or 30 minutes after `hour(0)`, and open again at hour 2, 3 or 4.
pub fn short_nights(pick: Int) -> Hours {
  (opens, closes) = [("00:00", "23:30"), ("01:00", "23:00"), ("02:00", "22:30")][pick]
  daily(opens, closes, "Etc/GMT+2")
}
