// Joins the planner to the stored data. Every change to the cars or the chargers goes through
// `revise` or `revise_then`, so each is followed by a new plan.
import error
import ./cable_positions
import ./cables { Positions }
import ./car { Car }
import ./effort { search_effort }
import ./plan_view { PlanView, plan_view }
import ./planner { Fleet }
import ./saved_hours { nights_ahead }
import ./staffing { Staffing }
import ./state { State }

// Plans are made in whole seconds.
pub fn plan_time(clock: Moment) -> Moment { clock.round_down(1s) }

// Returns the saved plan, as it stands at `now`.
fn load(state: State, now: Moment, staffing: Staffing) -> Fleet {
  chargers = state.chargers.all().to_list().map(((name, charger)) => (name, charger.power_w))
  Fleet(state.cars_by_name(), chargers, now, staffing)
}

pub fn staffing_at(state: State, at: Positions, take returned: List<Text> = []) -> Staffing {
  nights = nights_ahead(state, at.as_of)
  Staffing { tethers: cable_positions.tethers(state, nights, at), nights, now: at.as_of, returned }
}

fn cars_away(state: State) -> List<Text> {
  state.cars.all().keys().filter(name => state.cars.get(name)?.away() is not none)
}

// Returns where the cables now are.
fn save(edit state: State, fleet: Fleet, before: Positions, returned: [Text]) -> Positions {
  claim every name, car in fleet.cars { state.cars.row(name) == car }

  for name, car in fleet.cars {
    if state.cars.get(name) != car { state.cars.put(name, car) }
  }

  after = cable_positions.after_plan(state, before, returned)
  state.cables_at_last_plan = after
  state.clock_rules = state.hours.map(hours => hours.clock_rules())
  after
}

// Returns a car as it stands at `now`, or fails with 404.
pub fn car_at(state: State, name: Str, now: Moment) -> Car {
  error.found(state.cars.get(name)).advanced(now)
}

// Makes a change, and then saves and returns a new plan.
pub fn revise<E>(
  edit state: State,
  now: Moment,
  change: fn(edit State) fails E,
  units: Int = search_effort,
) -> PlanView {
  (before, were_away) = (cable_positions.before_plan(state, now), cars_away(state))
  change(edit state)
  returned = were_away.filter(name => state.cars.get(name)?.away() is none)
  staffing = staffing_at(state, before, returned)
  var fleet = load(state, now, staffing)
  state.turns = fleet.replan_in_turns(state.turns, units)
  after = save(edit state, fleet, before, returned)
  plan_view(fleet, after.holders, cable_positions.tethers(state, staffing.nights, after))
}

// Makes a new plan first, and then acts on it. So the trips at risk get their pick of the cars and
// the chargers before a new booking does. The act has a search of its own, so to keep the request
// short, this plan takes no turns.
pub fn revise_then<E>(
  edit state: State,
  now: Moment,
  act: fn(edit Fleet) fails E,
  units: Int = search_effort,
) -> PlanView {
  before = cable_positions.before_plan(state, now)
  staffing = staffing_at(state, before)
  var fleet = load(state, now, staffing)
  fleet.replan(units)
  act(edit fleet)
  after = save(edit state, fleet, before, [])
  plan_view(fleet, after.holders, cable_positions.tethers(state, staffing.nights, after))
}

// Does the same for a departure. With hours set, that can free a charger for the night, and lets a
// plan count on the driver's return. So half of the planning is kept for after it.
pub fn revise_around<E>(
  edit state: State,
  now: Moment,
  depart: fn(edit Fleet) fails E,
) -> PlanView {
  if state.hours is none { return revise_then(edit state, now, depart) }
  _ = revise_then(edit state, now, depart, search_effort / 2)
  revise_then(edit state, now, _ => {}, search_effort / 2)
}

// This doesn't fit the schedules to the hours, since a trip's own view shows them as they're saved.
pub fn current(state: State, now: Moment) -> PlanView {
  at = cable_positions.before_plan(state, now)
  plan_view(load(state, now, Staffing.always()), at.holders, staffing_at(state, at).tethers)
}
