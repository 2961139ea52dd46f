import random
import ./samples { daily, is_staffed_by }

fn at(text: Str) -> Moment { time.parse(text) else panic("that isn't a time") }
fn between(from: Str, to: Str) -> Span { Span { starts: at(from), ends: at(to) } }

fn night_around(hours: Hours, moment: Moment) -> Span? {
  Nights(hours, Span { starts: moment, ends: moment + 1s }).around(moment)
}

test "opening and closing time are both staffed" {
  office = daily("07:00", "19:00")
  expect night_around(office, at(each("2027-03-01T19:00:00Z", "2027-03-02T07:00:00Z"))) is none
  expect night_around(office, at(each("2027-03-01T19:00:01Z", "2027-03-02T06:59:59Z")))
    == between("2027-03-01T19:00:00Z", "2027-03-02T07:00:00Z")
}

test "holidays and a weekend make one night, which follows the clocks" {
  var office = daily("07:00", "19:00", "Europe/London")
  office.week = Week { ..office.week, sat: none, sun: none }
  office.holidays = [time.date(at("2027-03-26T12:00:00Z")), time.date(at("2027-03-29T12:00:00Z"))]
  expect night_around(office, at("2027-03-27T12:00:00Z"))
    == between("2027-03-25T19:00:00Z", "2027-03-30T06:00:00Z")
}

test "a night can last a hundred weeks" {
  monday = at("2027-03-01T07:00:00Z")
  holidays = List.filled_by(100, week => time.date(monday + 24h * 7 * (week + 1)))
  office = Hours { zone: "UTC", week: Week { mon: ["07:00", "19:00"] }, holidays }
  expect night_around(office, monday + 24h * each(1, 350, 706))
    == Span { starts: monday + 12h, ends: monday + 24h * 707 }
}

test "a time that's shown twice is staffed twice, and one that's skipped never is" {
  office = daily("01:15", "01:45", "Europe/London")
  expect night_around(office, at("2027-10-31T01:00:00Z"))
    == between("2027-10-31T00:45:00Z", "2027-10-31T01:15:00Z")
  expect night_around(office, at("2027-03-28T01:30:00Z"))
    == between("2027-03-27T01:45:00Z", "2027-03-29T00:15:00Z")
}

// These change their clocks at midnight, by half an hour, or far from UTC.
const odd_zones: List<Text> = [
  "Europe/London", "America/Santiago", "America/Havana", "Australia/Lord_Howe", "Pacific/Chatham",
]

fn drawn_day(edit rng: random.Rng) -> Day? {
  clocks = [
    "00:00", "00:30", "01:00", "01:30", "02:00", "02:15", "03:00", "12:00", "23:30", "23:59",
  ]
  (opens, closes) = (clocks[rng.below(clocks.size)], clocks[rng.below(clocks.size)])
  if opens < closes { [opens, closes] } else { none }
}

test "around a change of the clocks, the nights are just the moments that aren't staffed" (
  seed: u32,
) {
  var rng = random.new(seed)
  name = odd_zones[rng.below(odd_zones.size)]
  local = tzdata.load(name) else panic("that's a zone")
  change = local.next_change(at("2027-01-01T00:00:00Z") + 24h * rng.below(365))
    else panic("its clocks change")
  week = Week { wed: ["09:00", "17:00"], sat: drawn_day(edit rng), sun: drawn_day(edit rng) }
  office = Hours { zone: name, week, holidays: [time.date(change + 24h * (rng.below(7) - 3))] }

  nights = Nights(office, Span { starts: change - 31h, ends: change + 31h })
  for quarter in -120..=120 {
    for nudge in [-60, -1, 0, 1] {
      moment = change + 15m * quarter + Duration.from_seconds(nudge)
      expect nights.is_staffed(moment) == is_staffed_by(office, moment)
    }
  }
}
