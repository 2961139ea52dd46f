// These tests break each rule in `State.rules` on purpose. The routes never do, so nothing else
// would notice if a rule were weakened or removed.
import ./samples { add_session, hours, parked }
import ./timeline { Span }

// Returns the rule that refuses this edit, if there is one.
fn broken_rule(before: State, user_id: Str, make_edit: fn(edit State)) -> Text? {
  role = if user_id == "manager" { manager_role } else { 0 }
  var after = copy before, tx = saved_state.fake_tx(user_id, Moment.epoch(), role: role)
  make_edit(edit after)
  saved_state.run_rules(before, after, edit tx)
  tx.broken_rule.map(rule => "{rule.text()}")
}

fn add_chargers(edit state: State, count: Int) {
  for i in 0..count { state.chargers.put("bay-{i}", Charger { power_w: 7_000 }) }
}

test "only a manager changes a charger" {
  expect broken_rule(State {}, "manager", state => add_chargers(edit state, 1)) is none
  expect broken_rule(State {}, "ann", state => add_chargers(edit state, 1))
    == "only a manager changes a charger"
}

test "there are at most 100 chargers" {
  expect broken_rule(State {}, "manager", state => add_chargers(edit state, 100)) is none
  expect broken_rule(State {}, "manager", state => add_chargers(edit state, 101))
    == "There are too many chargers."
}

fn add_cars(edit state: State, count: Int) {
  for i in 0..count { state.cars.put("car-{i}", parked(40_000)) }
}

fn two_cars() -> State {
  var state = State {}
  add_chargers(edit state, 1)
  add_cars(edit state, 2)
  state
}

fn plug_in(edit state: State, name: Str, charger: Str, span: Span, power_w: Watts = 7_000) {
  _ = state.cars.update(name, car => add_session(edit car, charger, span, power_w))
}

test "there are at most 300 cars" {
  expect broken_rule(State {}, "manager", state => add_cars(edit state, 300)) is none
  expect broken_rule(State {}, "manager", state => add_cars(edit state, 301))
    == "There are too many cars."
}

test "only a manager changes the fleet" {
  rule = "only a manager changes the fleet"
  expect broken_rule(two_cars(), "ann", state => add_cars(edit state, 3)) == rule
  expect broken_rule(two_cars(), "ann", state => state.cars.remove("car-0")) == rule
  expect broken_rule(two_cars(), "ann", state => {
    _ = state.cars.update("car-0", car => car.battery.reserve_wh = 0)
  }) == rule
}

test "a charger serves one car at a time" {
  var before = two_cars()
  plug_in(edit before, "car-0", "bay-0", hours(0, 2))
  expect broken_rule(before, "ann", state => plug_in(edit state, "car-1", "bay-0", hours(2, 3)))
    is none
  expect broken_rule(before, "ann", state => plug_in(edit state, "car-1", "bay-0", hours(1, 3)))
    == "a charger serves one car at a time"
}

test "no session counts on more power than it can get" {
  rule = "no session counts on more power than it can get"
  var before = two_cars()
  plug_in(edit before, "car-0", "bay-0", hours(0, 2))
  expect broken_rule(
    before,
    "ann",
    state => plug_in(edit state, "car-1", "bay-0", hours(2, 3), 7_001),
  ) == rule
  expect broken_rule(before, "manager", state => state.chargers.remove("bay-0")) == rule
}

const an_hour = Booking { span: hours(1, 2), distance_km: 10 }

test "a booking stays its employee's, and only they or a manager change it" {
  rule = "a booking stays its employee's, and only they or a manager change it"
  var before = State {}
  before.bookings.put("t", Private("ann", an_hour))
  canceled = Booking { ..an_hour, outcome: :canceled }
  expect broken_rule(
    before,
    each("ann", "manager"),
    it => it.bookings.put("t", Private("ann", canceled)),
  ) is none
  expect broken_rule(before, "bo", it => it.bookings.put("t", Private("ann", canceled))) == rule
  expect broken_rule(before, "bo", it => it.bookings.put("t", Private("bo", an_hour))) == rule
  expect broken_rule(before, "bo", it => it.bookings.put("new", Private("ann", an_hour))) == rule
  expect broken_rule(before, "manager", it => it.bookings.remove("t")) == rule
}
