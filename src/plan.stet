// Joins the planner to the stored data. Every change to the cars or the chargers goes through
// `revise` or `revise_then`, so each is followed by a new plan.
import error
import json { Json }
import time { Timestamp }
import tzdata
import ./cables { Positions }
import ./car { Car }
import ./effort { search_effort }
import ./forecast { Outlook, Risk }
import ./office_hours { Nights }
import ./planner { Fleet }
import ./staffing { Staffing, Tether }
import ./state { State }
import ./timeline { Span }

// How far ahead cable moves are listed.
const cable_horizon = 24h

// How far ahead a trip may end.
pub const booking_horizon = 24h * 366

// Plans are made in whole seconds.
pub fn plan_time(clock: Moment) -> Moment { clock.round_down(1s) }

fn saved_cars(state: State) -> Map<Text, Car> { Map.of_pairs(state.cars.all().to_list()) }

// Returns the saved plan, as it stands at `now`.
fn load(state: State, now: Moment, staffing: Staffing) -> Fleet {
  chargers = state.chargers.all().to_list().map(((name, charger)) => (name, charger.power_w))
  Fleet(saved_cars(state), chargers, now, staffing)
}

// Returns the nights from `now` to the last time at which a trip could leave.
pub fn nights_ahead(state: State, now: Moment) -> Nights {
  hours = state.hours else return Nights.none_at_all()
  Nights(hours, Span { starts: now, ends: now + booking_horizon })
}

// Whether the saved plan was made by a build with other clock rules for the hours' zone.
pub fn has_old_clock_rules(state: State) -> Bool {
  hours = state.hours else return false

  // The releases that didn't save their rules all had this version of them.
  planned_by = state.clock_rules else return tzdata.version != "2026f"
  planned_by != hours.clock_rules()
}

// Returns where the cables are at `now`, before any plan that's made then. A plan drops the past
// from the schedules, so once one has been made in this second or this night, they can't say.
pub fn positions(state: State, now: Moment) -> Positions {
  last = state.cables_at_last_plan
  if last is some(noted) and noted.as_of == now { return noted }

  before = Span.just_before(now)
  holders = if state.hours is some(hours)
      and Nights(hours, before, state.clock_rules).around(before.starts) is some(night) {
    if last is some(noted) and night.starts < noted.as_of < night.ends {
      noted.unattended
    } else {
      cables.plugged_in_during(saved_cars(state), night)
    }
  } else {
    cables.plugged_in(saved_cars(state), now)
  }

  Positions { as_of: now, holders, unattended: holders }
}

// Leaves out each car that its driver or a manager has unplugged.
fn still_plugged_in(state: State, holders: Map<Text, Text>) -> Map<Text, Text> {
  holders.filter((charger, name) => {
    state.chargers.has(charger)
      and state.cars.get(name) is some(car)
      and car.in_service
      and car.away() is none
  })
}

// Returns the cars that nobody is there to unplug, by name.
fn tethers(state: State, nights: Nights, at: Positions) -> Map<Text, Tether> {
  night = nights.around(at.as_of) else return Map()
  Map.of_pairs(still_plugged_in(state, at.unattended).map((charger, name) => {
    charger_w = state.chargers.get(charger)?.power_w else panic("it's still there")
    (name, Tether { charger, charger_w, until: night.ends })
  }))
}

pub fn staffing_at(state: State, at: Positions, take returned: List<Text> = []) -> Staffing {
  nights = nights_ahead(state, at.as_of)
  Staffing { tethers: tethers(state, nights, at), nights, now: at.as_of, returned }
}

fn cars_away(state: State) -> List<Text> {
  state.cars.all().keys().filter(name => state.cars.get(name)?.away() is not none)
}

// Returns the cars that are out with someone who has been removed, and don't say so yet.
pub fn cars_losing_drivers(state: State, is_removed: fn(Str) -> Bool) -> List<Text> {
  state.cars.all().keys().filter(name => {
    state.cars.get(name) is some(car)
      and not car.has_lost_driver()
      and state.driver_of(car) is some(driver)
      and is_removed(driver)
  })
}

// Call this within `revise`.
pub fn lose_drivers(edit state: State, is_removed: fn(Str) -> Bool) {
  for name in cars_losing_drivers(state, is_removed) {
    _ = state.cars.update(name, car => car.lose_driver())
  }
}

// Returns where the cables now are.
fn save(edit state: State, fleet: Fleet, before: Positions, returned: [Text]) -> Positions {
  claim every name, car in fleet.cars { state.cars.row(name) == car }

  for name, car in fleet.cars {
    if state.cars.get(name) != car { state.cars.put(name, car) }
  }

  var unattended = still_plugged_in(state, before.unattended)
  for name in returned {
    if fleet.cars.get(name)?.steps.entries.first() is some(first)
        and first.what is :session(session)
        and first.span.starts == fleet.now
        and not unattended.has(session.charger) {
      unattended[session.charger] = name
    }
  }

  after = Positions { ..before, unattended }
  state.cables_at_last_plan = after
  state.clock_rules = state.hours.map(hours => hours.clock_rules())
  after
}

// Returns a car as it stands at `now`, or fails with 404.
pub fn car_at(state: State, name: Str, now: Moment) -> Car {
  error.found(state.cars.get(name)).advanced(now)
}

// Makes a change, and then saves and returns a new plan.
pub fn revise<E>(
  edit state: State,
  now: Moment,
  change: fn(edit State) fails E,
  units: Int = search_effort,
) -> PlanView {
  (before, were_away) = (positions(state, now), cars_away(state))
  change(edit state)
  returned = were_away.filter(name => state.cars.get(name)?.away() is none)
  staffing = staffing_at(state, before, returned)
  var fleet = load(state, now, staffing)
  state.turns = fleet.replan_in_turns(state.turns, units)
  after = save(edit state, fleet, before, returned)
  view(fleet, after.holders, tethers(state, staffing.nights, after))
}

// Makes a new plan first, and then acts on it. So the trips at risk get their pick of the cars and
// the chargers before a new booking does. The act has a search of its own, so to keep the request
// short, this plan takes no turns.
pub fn revise_then<E>(
  edit state: State,
  now: Moment,
  act: fn(edit Fleet) fails E,
  units: Int = search_effort,
) -> PlanView {
  before = positions(state, now)
  staffing = staffing_at(state, before)
  var fleet = load(state, now, staffing)
  fleet.replan(units)
  act(edit fleet)
  after = save(edit state, fleet, before, [])
  view(fleet, after.holders, tethers(state, staffing.nights, after))
}

// Does the same for a departure. With hours set, that can free a charger for the night, and lets a
// plan count on the driver's return. So half of the planning is kept for after it.
pub fn revise_around<E>(
  edit state: State,
  now: Moment,
  depart: fn(edit Fleet) fails E,
) -> PlanView {
  if state.hours is none { return revise_then(edit state, now, depart) }
  _ = revise_then(edit state, now, depart, search_effort / 2)
  revise_then(edit state, now, _ => {}, search_effort / 2)
}

// This doesn't fit the schedules to the hours, since a trip's own view shows them as they're saved.
pub fn current(state: State, now: Moment) -> PlanView {
  at = positions(state, now)
  view(load(state, now, Staffing.always()), at.holders, staffing_at(state, at).tethers)
}

pub data MoveView { at: Timestamp, charger: Text, unplug: Text?, plug_in: Text? }

// Everyone may see this, so it doesn't say who drives.
pub data RiskView {
  trip: Text,
  car: Text,
  departs: Timestamp,
  returns: Timestamp,
  risk: Risk,
  shortfall_wh: Int,
}

// `plugged_in` has the car that should be at each charger, once the moves due now have been made.
pub data PlanView is Json {
  as_of: Timestamp,
  cable_moves: List<MoveView>,
  plugged_in: Map<Text, Text>,
  trips_at_risk: List<RiskView>,
  overdue_cars: List<Text>,
}

spec fn shows(listed: RiskView, car: Text, outlook: Outlook) -> Bool {
  listed.trip == outlook.trip.id
    and listed.car == car
    and listed.departs == Timestamp.of(outlook.span.starts)
    and listed.returns == Timestamp.of(outlook.span.ends)
    and outlook.standing == :at_risk(listed.risk)
    and listed.shortfall_wh == outlook.shortfall_wh
}

fn view(fleet: Fleet, holders: Map<Text, Text>, tethered: Map<Text, Tether>) -> PlanView {
  claim result.trips_at_risk.size == fleet.at_risk().size
  claim every i, (car, outlook) in fleet.at_risk() { shows(result.trips_at_risk[i], car, outlook) }

  now = fleet.now
  window = Span { starts: now, ends: now + cable_horizon }
  moves = cables.moves(holders, fleet.cars, window, tethered)
  PlanView {
    as_of: Timestamp.of(now),
    cable_moves: moves.map(move => MoveView {
      at: Timestamp.of(move.at),
      charger: move.charger,
      unplug: move.unplug,
      plug_in: move.plug_in,
    }),
    plugged_in: cables.after_moves(holders, moves, now),
    trips_at_risk: fleet.at_risk().map(((car, outlook)) => {
      :at_risk(risk) = outlook.standing else panic("it's listed as at risk")
      RiskView {
        trip: outlook.trip.id,
        car,
        departs: Timestamp.of(outlook.span.starts),
        returns: Timestamp.of(outlook.span.ends),
        risk,
        shortfall_wh: outlook.shortfall_wh,
      }
    }),
    overdue_cars: fleet.cars.filter_map((name, car) => if car.is_overdue(now) {
      name
    } else {
      none
    }),
  }
}
