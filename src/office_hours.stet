// The hours in which someone is there to move cables, and the nights between them.
import json { Json }
import time { Date }
import tzdata
import zone { Zone }
import ./timeline { Span, Timeline }

// Reads a time such as "07:30", and returns how long after midnight a clock shows it.
fn since_midnight(clock: Str) -> Duration? {
  if clock.size != 5 or clock[2] != ':' { return none }
  (hour, minute) = (try clock.bytes[..2].to_u64(), try clock.bytes[3..].to_u64())
  if hour < 24 and minute < 60 { 1h * Int(hour) + 1m * Int(minute) } else { none }
}

pub type ClockTime = Text where since_midnight(it) is not none, "must be from 00:00 to 23:59"

pub type Day = List<ClockTime>
  where it.size == 2 and it[0] < it[1], "must be an opening time and a later closing time"

pub data Week {
  mon: Day? = none,
  tue: Day? = none,
  wed: Day? = none,
  thu: Day? = none,
  fri: Day? = none,
  sat: Day? = none,
  sun: Day? = none,
} where [mon, tue, wed, thu, fri, sat, sun].any(day => day is not none), "must have a day"

pub Week is Json { null_is_none = false }

pub type Holidays = List<Date> where it.size <= 100, "must be 100 dates at most"

// Only save one whose zone `is_zone`. That isn't in the type, so that reading saved data doesn't
// depend on the build's list of zones.
pub data Hours { zone: Text, week: Week, holidays: Holidays? = none }

pub Hours is Json { null_is_none = false }

pub fn is_zone(name: Str) -> Bool { tzdata.load(name) is not none }

// A zone's offsets from UTC and when they change, as a TZif file.
pub type ClockRules = List<u8>

// Returns the rules that this build has for the zone.
pub fn Hours.clock_rules(self) -> ClockRules {
  tzdata.tzif(@zone) else panic("the zone was checked")
}

// Returns the opening and closing times on a date, or none if nobody comes in.
fn Hours.on(self, date: Date) -> (Duration, Duration)? {
  if @holidays is some(dates) and dates.has(date) { return none }
  day = try match date.weekday() {
    1 => @week.mon
    2 => @week.tue
    3 => @week.wed
    4 => @week.thu
    5 => @week.fri
    6 => @week.sat
    else => @week.sun
  }

  (try since_midnight(day[0]), try since_midnight(day[1]))
}

// A night is any stretch between a closing and the next opening, so it may be a whole weekend. Both
// of its ends are staffed, and no moment between them is.
pub type Nights { pub readonly calendar: Timeline<()> = Timeline() }

// With no hours set, every moment is staffed.
pub fn Nights.none_at_all() -> Nights { Nights {} }

pub fn Nights.is_empty(self) -> Bool { @calendar.entries.is_empty() }

// Returns each night that touches `period`, whole. Without `rules`, it goes by this build's.
pub fn Nights.new(hours: Hours, period: Span, rules: ClockRules? = none) -> Nights {
  local = zone.parse_tzif(rules else hours.clock_rules()) else panic("they came from tzdata")

  // There are only so many holidays, so an earlier day is staffed.
  var lead = 24h * 7
  loop {
    if nights_from(hours, local, period.starts - lead, period) is some(nights) { return nights }
    lead = lead * 2
  }
}

// Returns none if no moment from `first` on is staffed before the period starts.
fn nights_from(hours: Hours, local: Zone, first: Moment, period: Span) -> Nights? {
  var calendar = Timeline<()>(), closed: Moment? = none, from = first
  loop {
    // The local clock runs steadily from `from` to `until`, on one date.
    offset = Duration.from_seconds(local.offset_at(from).seconds)
    date = time.date(from + offset)
    midnight = date.start_of_day() - offset
    until = min(midnight + 24h, local.next_change(from) else midnight + 24h)

    if hours.on(date) is some((opening, closing)) {
      (opens, closes) = (max(midnight + opening, from), min(midnight + closing, until - 1s))
      if opens <= closes {
        if closed is some(last) {
          // allow(slow-guard): it's a binary search, once for each night.
          if opens - last > 1s { calendar.add(Span { starts: last, ends: opens }, ()) }
        } else if opens >= period.starts {
          return none
        }

        if closes > period.ends { return Nights { calendar } }
        closed = closes
      }
    }

    from = until
  }
}

// Returns the night that a moment is in, or none if it's staffed.
pub fn Nights.around(self, moment: Moment) -> Span? {
  claim if result is some(night) {
    @calendar.holds(night) and night.starts < moment < night.ends
  }

  claim every night in @calendar.entries {
    if night.span.starts < moment < night.span.ends { result == night.span }
  }

  night = (try @calendar.entries.get(@calendar.first_after(moment))).span
  if night.starts < moment { night } else { none }
}

pub fn Nights.is_staffed(self, moment: Moment) -> Bool { @around(moment) is none }

// Returns the first staffed moment from this one on.
pub fn Nights.next_staffed(self, moment: Moment) -> Moment { @around(moment)?.ends else moment }

pub type Shift = days | nights | both

// Calls `visit` with each part of `span` that's in the shift, in order.
pub fn Nights.each_part(self, span: Span, shift: Shift, visit: fn(Span)) {
  match shift {
    :both => visit(span)
    :days => @calendar.each_gap(span, _ => false, visit)
    :nights => for night in @calendar.entries[@calendar.first_after(span.starts)..] {
      if night.span.starts >= span.ends { break }
      visit(Span {
        starts: max(night.span.starts, span.starts),
        ends: min(night.span.ends, span.ends),
      })
    }
  }
}
