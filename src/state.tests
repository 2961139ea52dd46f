// These tests break each rule in `State.rules` on purpose. The routes never do, so nothing else
// would notice if a rule were weakened or removed.
import tzdata
import server/members
import ./office_hours { ClockTime }
import ./samples { add_session, add_trip, daily, hour, hours, minute, parked }
import ./timeline { Span }

// Returns the rule that refuses this edit, if there is one.
fn broken_rule(before: State, user_id: Str, make_edit: fn(edit State)) -> Text? {
  broken_rule_at(hour(0), before, user_id, make_edit)
}

fn broken_rule_at(now: Moment, before: State, user_id: Str, make_edit: fn(edit State)) -> Text? {
  role = if user_id == "manager" { manager_role } else { 0 }
  var after = copy before, tx = saved_state.fake_tx(user_id, now, role: role)
  make_edit(edit after)
  saved_state.run_rules(before, after, edit tx)
  tx.broken_rule.map(rule => "{rule.text()}")
}

fn add_chargers(edit state: State, count: Int) {
  for i in 0..count { state.chargers.put("bay-{i}", Charger { power_w: 7_000 }) }
}

test "only a manager changes a charger" {
  expect broken_rule(State {}, "manager", state => add_chargers(edit state, 1)) is none
  expect broken_rule(State {}, "ann", state => add_chargers(edit state, 1))
    == "only a manager changes a charger"
}

test "only a manager changes the hours" {
  (user_id, expected) = each(("manager", none), ("ann", some("only a manager changes the hours")))
  office = daily("07:00", "19:00")
  expect broken_rule(State {}, user_id, state => state.hours = office) == expected
  expect broken_rule(State { hours: office }, user_id, state => state.hours = none) == expected
}

test "there are at most 100 chargers" {
  expect broken_rule(State {}, "manager", state => add_chargers(edit state, 100)) is none
  expect broken_rule(State {}, "manager", state => add_chargers(edit state, 101))
    == "There are too many chargers."
}

fn add_cars(edit state: State, count: Int) {
  for i in 0..count { state.cars.put("car-{i}", parked(40_000)) }
}

fn two_cars() -> State {
  var state = State {}
  add_chargers(edit state, 1)
  add_cars(edit state, 2)
  state
}

fn plug_in(edit state: State, name: Str, charger: Str, span: Span, power_w: Watts = 7_000) {
  _ = state.cars.update(name, car => add_session(edit car, charger, span, power_w))
}

test "there are at most 300 cars" {
  expect broken_rule(State {}, "manager", state => add_cars(edit state, 300)) is none
  expect broken_rule(State {}, "manager", state => add_cars(edit state, 301))
    == "There are too many cars."
}

test "only a manager changes the fleet" {
  rule = "only a manager changes the fleet"
  expect broken_rule(two_cars(), "ann", state => add_cars(edit state, 3)) == rule
  expect broken_rule(two_cars(), "ann", state => state.cars.remove("car-0")) == rule
  expect broken_rule(two_cars(), "ann", state => {
    _ = state.cars.update("car-0", car => car.battery.reserve_wh = 0)
  }) == rule
}

test "a charger serves one car at a time" {
  var before = two_cars()
  plug_in(edit before, "car-0", "bay-0", hours(0, 2))
  expect broken_rule(before, "ann", state => plug_in(edit state, "car-1", "bay-0", hours(2, 3)))
    is none
  expect broken_rule(before, "ann", state => plug_in(edit state, "car-1", "bay-0", hours(1, 3)))
    == "a charger serves one car at a time"
}

test "no session counts on more power than it can get" {
  rule = "no session counts on more power than it can get"
  var before = two_cars()
  plug_in(edit before, "car-0", "bay-0", hours(0, 2))
  expect broken_rule(
    before,
    "ann",
    state => plug_in(edit state, "car-1", "bay-0", hours(2, 3), 7_001),
  ) == rule
  expect broken_rule(before, "manager", state => state.chargers.remove("bay-0")) == rule
}

const an_hour = Booking { span: hours(1, 2), distance_km: 10 }

test "a booking stays its employee's, and only they or a manager change it" {
  rule = "a booking stays its employee's, and only they or a manager change it"
  var before = State {}
  before.bookings.put("t", Private("ann", an_hour))
  canceled = Booking { ..an_hour, outcome: :canceled }
  expect broken_rule(
    before,
    each("ann", "manager"),
    it => it.bookings.put("t", Private("ann", canceled)),
  ) is none
  expect broken_rule(before, "bo", it => it.bookings.put("t", Private("ann", canceled))) == rule
  expect broken_rule(before, "bo", it => it.bookings.put("t", Private("bo", an_hour))) == rule
  expect broken_rule(before, "bo", it => it.bookings.put("new", Private("ann", an_hour))) == rule
  expect broken_rule(before, "manager", it => it.bookings.remove("t")) == rule
}

fn add_booking(
  edit state: State,
  employee: Str,
  id: Str,
  name: Str,
  span: Span,
  distance_km: Kilometers,
) {
  state.bookings.put(id, Private(employee, Booking { span, distance_km }))
  _ = state.cars.update(name, car => add_trip(edit car, id, span, distance_km))
}

fn anns_long_trip() -> State {
  var state = two_cars()
  add_booking(edit state, "ann", "long", "car-0", hours(5, 9), 300)
  state
}

test "no trip is dropped from the plan" {
  expect broken_rule(anns_long_trip(), "bo", state => state.cars.put("car-0", parked(40_000)))
    == "no trip is dropped from the plan"
  expect broken_rule(anns_long_trip(), "ann", state => {
    state.cars.put("car-0", parked(40_000))
    canceled = Booking { span: hours(5, 9), distance_km: 300, outcome: :canceled }
    state.bookings.put("long", Private("ann", canceled))
  }) is none
}

// Takes Ann's long trip out of the plan, and gives this car a trip with the same id.
fn move_trip(edit state: State, name: Str, span: Span, distance_km: Kilometers = 300) {
  from = state.car_for("long") else panic("it's planned")
  _ = state.cars.update(from, car => car.remove_trip("long"))
  _ = state.cars.update(name, car => add_trip(edit car, "long", span, distance_km))
}

const as_booked = "each planned trip has its booking's times and distance"

test "a new plan can't change a trip's times or distance" {
  (before, name) = (anns_long_trip(), each("car-0", "car-1"))
  expect broken_rule(before, "bo", it => move_trip(edit it, name, hours(5, 9))) is none
  expect broken_rule(before, "bo", it => move_trip(edit it, name, hours(5, 9), each(299, 301)))
    == as_booked

  other_time = each(hours(5, 8), hours(5, 10), hours(6, 9), hours(4, 9))
  expect broken_rule(before, "bo", it => move_trip(edit it, name, other_time)) == as_booked
}

test "a trip that moves late holds its car from then on, even if the clock goes back" {
  var state = anns_long_trip()
  expect broken_rule_at(hour(6), state, "bo", it => move_trip(edit it, "car-1", hours(6, 9)))
    is none
  expect broken_rule_at(hour(6), state, "bo", it => move_trip(edit it, "car-1", hours(7, 9)))
    == as_booked

  move_trip(edit state, "car-1", hours(6, 9))
  expect broken_rule(state, "bo", it => move_trip(edit it, "car-0", hours(6, 9))) is none
}

test "a booking can't change or close without its trip, and a trip needs a booking" {
  changed = Private(
    "ann",
    each(
      Booking { span: hours(5, 9), distance_km: 301 },
      Booking { span: hours(5, 10), distance_km: 300 },
      Booking { span: hours(5, 9), distance_km: 300, outcome: :canceled },
    ),
  )

  expect broken_rule(anns_long_trip(), "ann", it => it.bookings.put("long", changed)) == as_booked
  expect broken_rule(two_cars(), "ann", state => {
    _ = state.cars.update("car-0", car => add_trip(edit car, "unbooked", hours(1, 2), 10))
  }) == as_booked
}

test "a booking is confirmed, and puts no confirmed trip at risk" {
  before = anns_long_trip()
  expect broken_rule(before, "bo", it => add_booking(edit it, "bo", "t", "car-0", hours(1, 2), 59))
    is none
  expect broken_rule(before, "bo", it => add_booking(edit it, "bo", "t", "car-0", hours(1, 2), 60))
    == "a booking is only taken if it's confirmed"
  expect broken_rule(before, "manager", state => {
    add_booking(edit state, "manager", "t", "car-1", hours(1, 2), 10)
    _ = state.cars.update("car-0", car => car.record_reading(0, hour(0)))
  }) == "a booking puts no confirmed trip at risk"
}

// Ann's long trip depends on an hour at bay-0, and Bo has a short one on the other car.
fn two_trips() -> State {
  var state = State {}
  add_chargers(edit state, 2)
  state.cars.put("car-0", parked(30_000))
  state.cars.put("car-1", parked(30_000))
  plug_in(edit state, "car-0", "bay-0", hours(3, 4))
  add_booking(edit state, "ann", "long", "car-0", hours(5, 9), 300)
  add_booking(edit state, "bo", "short", "car-1", hours(0, 2), 10)
  state
}

fn change_car(edit state: State, name: Str, make_edit: fn(edit Car)) {
  expect state.cars.update(name, make_edit)
}

fn take_anns_charger_time(edit state: State) {
  change_car(edit state, "car-0", car => car.stop_charging(hours(3, 4)))
}

fn close_short_trip(edit state: State, outcome: Outcome) {
  state.bookings.put("short", Private("bo", Booking {
    span: hours(0, 2),
    distance_km: 10,
    outcome,
  }))

  change_car(edit state, "car-1", car => {
    car.remove_trip("short")
    if outcome is :returned(actual) { car.record_reading(actual.charge_wh, actual.at) }
  })
}

const bos_return = Outcome.returned(Return { car: "car-1", at: hour(0), charge_wh: 500 })

type BosStep = cancel | depart | come_back

fn take_step(edit state: State, step: BosStep) {
  match step {
    :cancel => close_short_trip(edit state, :canceled)
    :depart => change_car(edit state, "car-1", car => { expect car.depart("short") })
    :come_back => close_short_trip(edit state, bos_return)
  }
}

const kept_confirmed = "only news of its own car or charger puts a confirmed trip at risk"

test "a cancellation, a departure or a return can't take another car's charger time" {
  var before = two_trips()
  step = each(BosStep.all)
  if step is :come_back { take_step(edit before, :depart) }
  user_id = each("bo", "manager")
  expect broken_rule(before, user_id, state => take_step(edit state, step)) is none
  expect broken_rule(before, user_id, state => {
    take_step(edit state, step)
    take_anns_charger_time(edit state)
  }) == kept_confirmed
}

test "a confirmed trip can only move to a car on which it's confirmed" {
  expect broken_rule(two_trips(), "bo", state => move_trip(edit state, "car-1", hours(5, 9)))
    == kept_confirmed
  expect broken_rule(two_trips(), "bo", state => {
    move_trip(edit state, "car-1", hours(5, 9))
    plug_in(edit state, "car-1", "bay-1", hours(3, 4))
  }) is none
}

test "news of a car or its charger may put its trips at risk, but no other car's" {
  (name, charger, expected) =
    each(("car-0", "bay-0", none), ("car-1", "bay-1", some(kept_confirmed)))
  expect broken_rule(two_trips(), "manager", state => {
    take_anns_charger_time(edit state)
    match each(0..4) {
      0 => change_car(edit state, name, car => car.record_reading(30_000, hour(0)))
      1 => change_car(edit state, name, car => car.battery.wh_per_km = 101)
      2 => change_car(edit state, name, car => car.in_service = false)
      else => state.chargers.remove(charger)
    }
  }) == expected
}

test "new hours only put a trip at risk if they rule out the time that its car was to be plugged in" {
  (opens, expected) = each(("03:01", none), ("03:00", some(kept_confirmed)))
  expect broken_rule(two_trips(), "manager", state => {
    state.hours = daily(opens, "04:30")
    take_anns_charger_time(edit state)
  }) == expected
}

// Ann's car was to be plugged in an hour after these hours close.
fn planned_by_clocks_of(zone_name: Str) -> State {
  var state = two_trips()
  state.hours = daily("00:00", "02:00")
  state.clock_rules = daily("00:00", "02:00", zone_name).clock_rules()
  state
}

fn plan_without_anns_charging(edit state: State) {
  take_anns_charger_time(edit state)
  state.clock_rules = state.hours.map(office => office.clock_rules())
}

test "hours that haven't changed are no excuse, unless their zone's clock rules have" {
  (zone_name, expected) = each(("Etc/GMT+2", none), ("UTC", some(kept_confirmed)))
  before = planned_by_clocks_of(zone_name)
  expect broken_rule(before, "manager", state => plan_without_anns_charging(edit state)) == expected
}

test "a change can't make up new clock rules, or keep that excuse for later" {
  expect broken_rule(planned_by_clocks_of(each("UTC", "Etc/GMT+2")), "manager", state => {
    take_anns_charger_time(edit state)
    state.clock_rules = planned_by_clocks_of("Etc/GMT+2").clock_rules
  }) == kept_confirmed
}

test "data without clock rules was planned by those of 2026f" {
  var before = planned_by_clocks_of("UTC")
  before.clock_rules = none
  expect broken_rule(before, "manager", state => plan_without_anns_charging(edit state))
    == if tzdata.version == "2026f" { some(kept_confirmed) } else { none }
}

test "the plan that follows new clock rules is allowed, though it puts a trip at risk" {
  var before = planned_by_clocks_of("Etc/GMT-4")
  before.hours = daily("07:00", "19:00")
  expect broken_rule(before, "", state => {
    served = plan.revise(edit state, hour(0), _ => {})
    expect served.trips_at_risk.map(it => it.trip) == ["long"]
    expect served.plugged_in.is_empty()  // Her car's session is now in the night, but never began.
    expect not saved_hours.has_old_clock_rules(state)
  }) is none
}

fn bo_on_the_road() -> State {
  var state = two_trips()
  take_step(edit state, :depart)
  state
}

const in_order = "a trip leaves with its own driver, and then only ends by a return"

test "nobody else can take my trip, and it can't be returned before it leaves" {
  expect broken_rule(two_trips(), "ann", state => take_step(edit state, :depart)) == in_order
  expect broken_rule(two_trips(), "bo", state => take_step(edit state, :come_back)) == in_order
}

test "a trip that has left can't be canceled, called back or moved" {
  expect broken_rule(bo_on_the_road(), "bo", state => take_step(edit state, :cancel)) == in_order
  (name, has_left) = each(("car-1", false), ("car-0", true))
  expect broken_rule(bo_on_the_road(), "manager", state => {
    change_car(edit state, "car-1", car => car.remove_trip("short"))
    change_car(edit state, name, car => add_trip(edit car, "short", hours(0, 2), 10, has_left))
  }) == in_order
}

test "a booking's outcome is final" {
  var before = two_trips()
  take_step(edit before, :cancel)
  expect broken_rule(
    before,
    "bo",
    it => add_booking(edit it, "bo", "short", "car-1", hours(0, 2), 10),
  ) == in_order
}

// Changes Bo's trip, both in his booking and in the plan.
fn rebook_short_trip(edit state: State, span: Span, distance_km: Kilometers = 10) {
  state.bookings.put("short", Private("bo", Booking { span, distance_km }))
  change_car(edit state, "car-1", car => {
    has_left = car.away() is not none
    car.remove_trip("short")
    add_trip(edit car, "short", span, distance_km, has_left)
  })
}

test "only I or a manager can extend my trip, before or after it leaves" {
  before = each(two_trips(), bo_on_the_road())
  expect broken_rule(before, each("bo", "manager"), it => rebook_short_trip(edit it, hours(0, 3)))
    is none
  expect broken_rule(before, "ann", it => rebook_short_trip(edit it, hours(0, 3)))
    == "a booking stays its employee's, and only they or a manager change it"
}

const only_longer = "a booking keeps its departure and distance, and its return only gets later"

test "a booking keeps its departure and distance, and its return only gets later" {
  (span, distance_km) = each<(Span, Kilometers)>((hours(0, 1), 10), (hours(0, 3), 11))
  before = each(two_trips(), bo_on_the_road())
  expect broken_rule(before, "bo", it => rebook_short_trip(edit it, span, distance_km))
    == only_longer
  expect broken_rule(two_trips(), "bo", it => rebook_short_trip(edit it, hours(1, 3)))
    == only_longer
  expect broken_rule(bo_on_the_road(), "bo", it => rebook_short_trip(edit it, hours(1, 3)))
    == in_order
}

test "an overdue trip can be extended, but not a missed one" {
  (before, expected) = each<(State, Str?)>((bo_on_the_road(), none), (two_trips(), only_longer))
  expect broken_rule_at(hour(2), before, "bo", it => rebook_short_trip(edit it, hours(0, 3)))
    == expected
}

const accounted_for = "a car's charge only comes from its readings and its charger time"

test "a return leaves the car with the driver's reading" {
  expect broken_rule(bo_on_the_road(), "bo", state => {
    take_step(edit state, :come_back)
    change_car(edit state, "car-1", car => car.charge_wh = each(499, 501))
  }) == accounted_for
}

test "without a return, only a manager enters a reading" {
  (user_id, expected) = each(("manager", none), ("bo", some(accounted_for)))
  expect broken_rule(two_trips(), user_id, state => {
    change_car(edit state, "car-0", car => car.record_reading(0, hour(0)))
  }) == expected
}

test "a plan can't make up charge, or charger time in the past" {
  now = minute(210)
  expect broken_rule_at(now, two_trips(), "manager", state => {
    change_car(edit state, "car-1", car => car.advance(now))
  }) is none

  expect broken_rule_at(now, two_trips(), "manager", state => {
    change_car(edit state, "car-1", car => car.charge_wh += 1)
  }) == accounted_for

  expect broken_rule_at(now, two_trips(), "manager", state => {
    plug_in(edit state, "car-1", "bay-1", hours(3, 4))
  }) == accounted_for
}

const someone_is_there = "a plan only counts on cable moves that someone is there to make"
const maybe_on_it = "out of hours, no car is promised a charger that another may still be on"

// The first night is from 19 to 31. Ann takes car-0 from 22 to 23, and Bo has car-1 from 0 to 24.
fn office_with_two_cars() -> State {
  var state = two_cars()
  state.hours = daily("07:00", "19:00")
  add_booking(edit state, "ann", "night", "car-0", hours(22, 23), 10)
  add_booking(edit state, "bo", "day", "car-1", hours(0, 24), 10)
  state
}

test "a session begins and ends in staffed hours, or as its car leaves" {
  (span, expected) = each<(Span, Text?)>(
    (hours(7, 19), none),
    (hours(19, 22), none),
    (hours(31, 55), none),
    (hours(6, 8), some(someone_is_there)),
    (hours(18, 21), some(someone_is_there)),
    (hours(20, 22), some(someone_is_there)),
    (hours(23, 31), some(someone_is_there)),
  )

  expect broken_rule(office_with_two_cars(), "ann", it => plug_in(edit it, "car-0", "bay-0", span))
    == expected
}

fn office_with_bo_out() -> State {
  var state = office_with_two_cars()
  change_car(edit state, "car-1", car => { expect car.depart("day") })
  state
}

test "a driver is only counted on to plug in as they return, and once they've left" {
  (before, from, expected) = each<(State, Int, Text?)>(
    (office_with_bo_out(), 24, none),
    (office_with_bo_out(), 25, some(someone_is_there)),
    (office_with_two_cars(), 24, some(someone_is_there)),
  )

  expect broken_rule(before, "ann", it => plug_in(edit it, "car-1", "bay-0", hours(from, 31)))
    == expected
}

fn lose_bo(edit state: State) { change_car(edit state, "car-1", car => car.lose_driver()) }

test "a driver who has been removed isn't counted on" {
  var before = office_with_bo_out()
  plug_in(edit before, "car-1", "bay-0", hours(24, 31))
  expect broken_rule(before, "manager", state => lose_bo(edit state)) == someone_is_there
}

// Bo is due back at 02:00, and Ann's next trip needs his car plugged in then.
fn relying_on_bo(closes: ClockTime) -> State {
  var state = bo_on_the_road()
  state.hours = daily("00:00", closes)
  take_anns_charger_time(edit state)
  plug_in(edit state, "car-1", "bay-1", hours(2, 24))
  add_booking(edit state, "ann", "next", "car-1", hours(24, 25), 300)
  state
}

fn plan_without_bo(edit state: State) {
  lose_bo(edit state)
  change_car(edit state, "car-1", car => car.stop_charging(hours(2, 24)))
}

test "a driver's removal only excuses a trip whose car they were to plug in out of hours" {
  (closes, expected) = each(("01:59", none), ("02:00", some(kept_confirmed)))
  expect broken_rule(relying_on_bo(closes), "manager", it => plan_without_bo(edit it)) == expected
}

test "a booking only takes a night from a car whose driver was removed before it" {
  refused = "a booking puts no confirmed trip at risk"
  (closes, was_removed, expected) = each<(Str, Bool, Str?)>(
    ("01:59", true, none),
    ("01:59", false, refused),
    ("02:00", true, refused),
  )
  var before = relying_on_bo(closes)
  before.cars.put("car-2", parked(40_000))
  if was_removed { lose_bo(edit before) }
  expect broken_rule(before, "ann", state => {
    plan_without_bo(edit state)
    add_booking(edit state, "ann", "new", "car-2", hours(5, 6), 10)
  }) == expected
}

const really_removed =
  "a car only loses its driver if they've been removed, and then until it's returned"

test "a change can't make up a removal, or forget one" {
  var tx = saved_state.fake_tx("manager", hour(0), role: manager_role), before = two_cars()
  cy = members.add_account(edit tx, "cy", members.no_password(), database).id
  add_booking(edit before, cy, "out", "car-1", hours(0, 2), 10)
  change_car(edit before, "car-1", car => { expect car.depart("out") })
  var lost = copy before
  lose_bo(edit lost)
  if each(true, false) {
    saved_state.run_rules(before, lost, edit tx)
  } else {
    saved_state.run_rules(lost, before, edit tx)
  }

  expect tx.broken_rule.map(rule => "{rule.text()}") == really_removed
}

test "a car that's on a charger at night stays on it" {
  var before = office_with_two_cars()
  plug_in(edit before, "car-0", "bay-0", hours(18, 22))
  expect broken_rule_at(hour(20), before, "ann", state => {
    change_car(edit state, "car-0", car => car.stop_charging(hours(20, 22)))
  }) == someone_is_there
}

test "a charger isn't promised at night while a driver may still come for the car on it" {
  var before = office_with_bo_out()
  plug_in(edit before, "car-0", "bay-0", hours(18, 22))
  now = each(hour(12), hour(20), minute(22 * 60 + 30))
  expect broken_rule_at(now, before, "ann", state => {
    change_car(edit state, "car-0", car => car.advance(now))
    plug_in(edit state, "car-1", "bay-0", hours(24, 31))
  }) == maybe_on_it
}

// Adds bookings of a kilometer each, 250 to a car.
fn add_bookings(edit state: State, employee: Str, from: Int, to: Int) {
  for i in from..to {
    add_booking(edit state, employee, "{i}", "car-{i / 250}", hours(i, i + 1), 1)
  }
}

test "an employee has at most 250 coming trips, and the fleet 5,000" {
  var before = State {}
  add_cars(edit before, 21)
  too_many = "There are too many bookings."
  expect broken_rule(before, "ann", state => add_bookings(edit state, "ann", 0, 250)) is none
  expect broken_rule(before, "ann", state => add_bookings(edit state, "ann", 0, 251)) == too_many

  for i in 0..19 {
    var car = parked(40_000)
    for at in 0..263 { add_trip(edit car, "{i}-{at}", hours(at, at + 1), 1) }
    before.cars.put("car-{i + 1}", car)
  }

  expect broken_rule(before, "ann", state => add_bookings(edit state, "ann", 0, 3)) is none
  expect broken_rule(before, "ann", state => add_bookings(edit state, "ann", 0, 4)) == too_many
}
