// Joins the planner to the stored data. Every change to the cars, the chargers or the hours comes
// with a new plan, in one of two ways:
// - `revise` makes a change to the data, and then plans around it.
// - `revise_for` plans first, and then has the planner book, extend or start a trip.
import error
import ./cable_positions
import ./cables { Positions }
import ./car { Car }
import ./effort { search_effort }
import ./plan_view { PlanView, plan_view }
import ./planner { Fleet }
import ./saved_hours { nights_ahead }
import ./staffing { Staffing }
import ./state { State }

// Plans are made in whole seconds.
pub fn plan_time(clock: Moment) -> Moment { clock.round_down(1s) }

// Returns a car as it stands at `now`, or fails with 404.
pub fn car_at(state: State, name: Str, now: Moment) -> Car {
  error.found(state.cars.get(name)).advanced(now)
}

// Shows the saved plan. This doesn't fit the schedules to the hours, since a trip's own view shows
// them as they're saved.
pub fn current(state: State, now: Moment) -> PlanView {
  at = cable_positions.before_plan(state, now)
  plan_view(load(state, now, Staffing.always()), at.holders, staffing_at(state, at).tethers)
}

// Makes a change, and then saves and returns a new plan.
pub fn revise<E>(
  edit state: State,
  now: Moment,
  change: fn(edit State) fails E,
  units: Int = search_effort,
) -> PlanView {
  (before, were_away) = (cable_positions.before_plan(state, now), cars_away(state))
  change(edit state)
  returned = were_away.filter(name => state.cars.get(name)?.away() is none)
  var draft = Draft(state, before, returned)
  state.turns = draft.fleet.replan_in_turns(state.turns, units)
  draft.save_and_show(edit state)
}

fn cars_away(state: State) -> List<Text> {
  state.cars.all().keys().filter(name => state.cars.get(name)?.away() is not none)
}

pub type Act = booking | extension | departure

// Whether an act can help the trips at risk. An extension can free a charger, or a car that was
// overdue. A departure can free a charger for the night, and lets a plan count on its driver's
// return.
table may_help_others(act: Act, has_hours: Bool) -> Bool {
  :booking   | _     => false
  :extension | _     => true
  :departure | true  => true
  :departure | false => false
}

// Makes a new plan first, and then acts on it. So the trips at risk get their pick of the cars and
// the chargers before a new booking does. If the act may help them, half of the planning is kept
// for after it. The act has a search of its own, so to keep the request short, no turns are taken.
pub fn revise_for<E>(
  edit state: State,
  now: Moment,
  act: Act,
  carry_out: fn(edit Fleet) fails E,
) -> PlanView {
  plans_again = may_help_others(act, state.hours is not none)
  units = if plans_again { search_effort / 2 } else { search_effort }
  var draft = Draft(state, cable_positions.before_plan(state, now))
  draft.fleet.replan(units)
  carry_out(edit draft.fleet)
  if plans_again {
    // A driver unplugs the car as they leave, and a fleet only learns where the cables are as it's
    // loaded.
    if act is :departure {
      unplugged = save(edit state, draft.fleet, draft.before, [])
      draft = Draft(state, unplugged)
    }

    draft.fleet.replan(units)
  }

  draft.save_and_show(edit state)
}

// A plan that's being made. `before` is where it found the cables.
data Draft { fleet: Fleet, staffing: Staffing, before: Positions }

fn Draft.new(state: State, take before: Positions, take returned: List<Text> = []) -> Draft {
  staffing = staffing_at(state, before, returned)
  Draft { fleet: load(state, before.as_of, staffing), staffing, before }
}

fn Draft.save_and_show(self, edit state: State) -> PlanView {
  after = save(edit state, @fleet, @before, @staffing.returned)
  plan_view(@fleet, after.holders, cable_positions.tethers(state, @staffing.nights, after))
}

pub fn staffing_at(state: State, at: Positions, take returned: List<Text> = []) -> Staffing {
  nights = nights_ahead(state, at.as_of)
  Staffing { tethers: cable_positions.tethers(state, nights, at), nights, now: at.as_of, returned }
}

// Returns the saved plan, as it stands at `now`.
fn load(state: State, now: Moment, staffing: Staffing) -> Fleet {
  chargers = state.chargers.all().to_list().map(((name, charger)) => (name, charger.power_w))
  Fleet(state.cars_by_name(), chargers, now, staffing)
}

// Returns where the cables now are.
fn save(edit state: State, fleet: Fleet, before: Positions, returned: [Text]) -> Positions {
  claim every name, car in fleet.cars { state.cars.row(name) == car }

  for name, car in fleet.cars {
    if state.cars.get(name) != car { state.cars.put(name, car) }
  }

  after = cable_positions.after_plan(state, before, returned)
  state.cables_at_last_plan = after
  state.clock_rules = state.hours.map(hours => hours.clock_rules())
  after
}
