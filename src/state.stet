// The stored data, and the rules that every change to it has to pass.
import server/private_rows { Private }
import server/saved_state { Tx }
import server/store
import ./battery { Kilometers, WattHours, Watts }
import ./cables { Positions }
import ./car { Car }
import ./clashes { chargers_are_exclusive }
import ./night_rules
import ./office_hours { ClockRules, Hours, Nights }
import ./plan { plan_time }
import ./plan_rules
import ./saved_hours
import ./timeline { Span }
import ./turns { Turns }

pub const manager_role = 1
pub const max_chargers = 100
pub const max_cars = 300
const max_planned_trips = 5_000
const max_upcoming_per_employee = 250
const max_bookings_per_employee = 100_000

// How far ahead a trip may end.
pub const booking_horizon = 24h * 366

pub data Charger { power_w: Watts }

pub data Return { car: Text, at: Moment, charge_wh: WattHours }
pub type Outcome = canceled | returned(Return)

// What an employee asked for. Until it has an outcome, its trip is in one car's schedule, under the
// same id. If it's in none, its return time came and nobody had taken the car.
pub data Booking { span: Span, distance_km: Kilometers, outcome: Outcome? = none }

// `open` has each booking without an outcome, by its employee and when it's due back.
pub data BookingIndexes { employee: store.Index<Text>, open: store.Index<(Text, Moment)> }

pub BookingIndexes is store.Indexes<Text, Private<Booking>> {
  fn add_keys(edit self, _id: Text, stored: Private<Booking>) {
    @employee.add(stored.owner)
    booking = stored.read_for_index(@open)
    if booking.outcome is none { @open.add((stored.owner, booking.span.ends)) }
  }
}

pub data CarIndexes { trip: store.Index<Text> }

pub CarIndexes is store.Indexes<Text, Car> {
  fn add_keys(edit self, _name: Text, car: Car) {
    claim every id: Text {
      @trip.has(id) == ((old @trip).has(id) or car.find_trip(id) is not none)
    }

    for step in car.steps.entries {
      if step.what is :trip(trip) { @trip.add_unique(trip.id) }
    }
  }
}

// Chargers and cars are found by name. The cars' schedules are the plan.
pub type State {
  pub chargers: store.Table<Text, Charger> = store.Table(),
  pub cars: store.Table<Text, Car, store.InMemory, CarIndexes> = store.Table(),
  pub bookings: store.Table<Text, Private<Booking>, store.InMemory, BookingIndexes> = store.Table(),
  pub cables_at_last_plan: Positions? = none,
  pub turns: Turns = Turns {},
  pub hours: Hours? = none,
  pub clock_rules: ClockRules? = none,  // of the hours' zone, when the last plan was made
}

pub State is store.Tables

pub fn State.cars_by_name(self) -> Map<Text, Car> { Map.of_pairs(@cars.all().to_list()) }

// Returns the name of the car that has a trip.
pub fn State.car_for(self, trip_id: Str) -> Text? {
  claim if result is none {
    every name: Text {
      not (@cars.row(name) is some(car) and car.find_trip(trip_id) is not none)
    }
  }

  (try @cars.find(it => it.trip, trip_id)).0
}

// Returns the ids of an employee's bookings that have no outcome, and aren't due back yet.
pub fn State.upcoming(self, employee: Str, now: Moment) -> List<Text> {
  @bookings.all_by(it => it.open).under(employee).after((employee, now)).keys()
}

// Returns the employee that a car is out with.
pub fn State.driver_of(self, car: Car) -> Text? {
  :trip(trip) = (try car.steps.entries.first()).what else return none
  if trip.has_left { @bookings.get(trip.id)?.owner } else { none }
}

pub const database = saved_state.Database<State>.new()

pub State is saved_state.Stored {
  keeps_members = true

  // If a change breaks several rules, the first of them decides the reply. The two that are proved
  // of every route have to stay in this function, since the prover doesn't follow one in a helper.
  fn rules(before: State, after: State, edit tx: Tx) {
    only_managers = after.chargers.all_changes(before.chargers, (_, _, _) => is_by_manager(tx))
    kept_only_managers = tx.keeps_rule("only a manager changes a charger", only_managers)
    proved require kept_only_managers

    guard_fleet(before, after, edit tx)
    kept_only_own = tx.keeps_rule(
      "a booking stays its employee's, and only they or a manager change it",
      changes_only_own_bookings(before, after, tx),
    )
    proved require kept_only_own

    // The rest look at the whole plan, so a login doesn't wait for them.
    if changes_plan(before, after) { guard_plan(before, after, edit tx) }
  }
}

fn is_by_manager(tx: Tx) -> Bool { tx.role >= manager_role }

// Only a manager changes the hours and the cars, and the fleet stays within its quotas.
fn guard_fleet(before: State, after: State, edit tx: Tx) {
  is_manager = is_by_manager(tx)
  tx.guard_rule("only a manager changes the hours", is_manager or after.hours == before.hours)
  tx.guard_rule(
    "the chargers are within their quota",
    after.chargers.size() <= max_chargers,
    message: "There are too many chargers.",
  )

  tx.guard_rule(
    "the cars are within their quota",
    after.cars.size() <= max_cars,
    message: "There are too many cars.",
  )

  same_fleet = after.cars.all_changes(before.cars, (_, was, new) => {
    was?.battery == new?.battery and was?.in_service == new?.in_service
  })

  tx.guard_rule("only a manager changes the fleet", is_manager or same_fleet)
}

fn changes_only_own_bookings(before: State, after: State, tx: Tx) -> Bool {
  after.bookings.all_changes(before.bookings, (_, was, new) => {
    owner = was?.owner else tx.user_id
    new?.owner == owner and (is_by_manager(tx) or owner == tx.user_id)
  })
}

fn changes_plan(before: State, after: State) -> Bool {
  // A new table won't compile until it's listed here.
  State { chargers, cars, bookings, cables_at_last_plan: _, turns: _, hours, clock_rules } = after

  is_unchanged = cars.all_changes(before.cars, (_, _, _) => false)
    and chargers.all_changes(before.chargers, (_, _, _) => false)
    and bookings.all_changes(before.bookings, (_, _, _) => false)
    and hours == before.hours
    and clock_rules == before.clock_rules
  not is_unchanged
}

fn guard_plan(before: State, after: State, edit tx: Tx) {
  (all_cars, now) = (after.cars.all().values(), plan_time(tx.now))
  nights = saved_hours.nights_ahead(after, now)
  guard_charger_time(after, all_cars, edit tx)
  guard_trips(before, after, now, edit tx)
  if after.hours is not none { guard_nights(before, after, nights, now, edit tx) }
  if after.bookings.size() == before.bookings.size() {
    guard_promises(before, after, nights, now, edit tx)
  } else {
    guard_new_booking(before, after, all_cars, nights, now, edit tx)
    guard_booking_quotas(after, all_cars, now, edit tx)
  }
}

fn guard_charger_time(after: State, all_cars: [Car], edit tx: Tx) {
  tx.guard_rule("a charger serves one car at a time", chargers_are_exclusive(all_cars))
  tx.guard_rule(
    "no session counts on more power than it can get",
    all_cars.all(car => after.can_supply(car)),
  )
}

// The schedules agree with the bookings, and with what has really happened to each trip and car.
fn guard_trips(before: State, after: State, now: Moment, edit tx: Tx) {
  is_manager = is_by_manager(tx)
  tx.guard_rule("no trip is dropped from the plan", plan_rules.none_dropped(before, after, now))
  tx.guard_rule(
    "each planned trip has its booking's times and distance",
    plan_rules.trips_are_as_booked(before, after, now),
  )

  tx.guard_rule(
    "a trip leaves with its own driver, and then only ends by a return",
    plan_rules.trips_go_in_order(before, after, tx.user_id, is_manager),
  )

  tx.guard_rule(
    "a booking keeps its departure and distance, and its return only gets later",
    plan_rules.bookings_only_get_longer(before, after, now),
  )

  tx.guard_rule(
    "a car's charge only comes from its readings and its charger time",
    plan_rules.charge_is_accounted_for(before, after, is_manager, now),
  )

  tx.guard_rule(
    "a car only loses its driver if they've been removed, and then until it's returned",
    plan_rules.lost_drivers_are_removed(before, after, id => tx.members.get(id) is none),
  )
}

fn guard_nights(before: State, after: State, nights: Nights, now: Moment, edit tx: Tx) {
  tx.guard_rule(
    "a plan only counts on cable moves that someone is there to make",
    night_rules.moves_are_possible(before, after, nights, now),
  )

  tx.guard_rule(
    "out of hours, no car is promised a charger that another may still be on",
    night_rules.nights_are_exclusive(before, after, nights, now),
  )
}

// For any change but a new booking, which has fewer excuses.
fn guard_promises(before: State, after: State, nights: Nights, now: Moment, edit tx: Tx) {
  tx.guard_rule(
    "only news of its own car or charger puts a confirmed trip at risk",
    plan_rules.confirmed_are_kept(before, after, nights, now),
  )
}

fn guard_new_booking(
  before: State,
  after: State,
  all_cars: [Car],
  nights: Nights,
  now: Moment,
  edit tx: Tx,
) {
  confirmed = plan_rules.confirmed_trips(all_cars, now)
  new_are_confirmed = after.bookings.all_changes(before.bookings, (id, was, _) => {
    was is not none or confirmed.has(id)
  })

  tx.guard_rule("a booking is only taken if it's confirmed", new_are_confirmed)
  tx.guard_rule(
    "a booking puts no confirmed trip at risk",
    plan_rules.booking_keeps_confirmed(before, confirmed, nights, now),
  )
}

fn guard_booking_quotas(after: State, all_cars: [Car], now: Moment, edit tx: Tx) {
  within_quota = all_cars.sum(car => car.trip_count()) <= max_planned_trips
    and after.upcoming(tx.user_id, now).size <= max_upcoming_per_employee
    and after.bookings.count_by(it => it.employee, tx.user_id) <= max_bookings_per_employee
  tx.guard_rule(
    "the bookings are within their quotas",
    within_quota,
    message: "There are too many bookings.",
  )
}

fn State.can_supply(self, car: Car) -> Bool {
  car.steps.entries.all(step => {
    :session(session) = step.what else return true
    charger = @chargers.get(session.charger) else return false
    session.power_w <= charger.power_w and session.power_w <= car.battery.max_charge_w
  })
}
