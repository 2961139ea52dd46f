// Joins the planner to the stored data. Every change to the cars or the chargers goes through
// `revise` or `revise_then`, so each is followed by a new plan.
import error
import json { Json }
import time { Timestamp }
import ./cables { Positions }
import ./car { Car }
import ./forecast { Outlook, Risk }
import ./planner { Fleet }
import ./state { State }
import ./timeline { Span }

// How far ahead cable moves are listed.
const cable_horizon = 24h

// Plans are made in whole seconds.
pub fn plan_time(clock: Moment) -> Moment { clock.round_down(1s) }

fn saved_cars(state: State) -> Map<Text, Car> { Map.of_pairs(state.cars.all().to_list()) }

// Returns the saved plan, as it stands at `now`.
fn load(state: State, now: Moment) -> Fleet {
  chargers = state.chargers.all().to_list().map(((name, charger)) => (name, charger.power_w))
  Fleet(saved_cars(state), chargers, now)
}

// Returns the car that was at each charger just before `now`. A plan drops the past from the
// schedules, so once one has been made in this second, they can't say.
fn holders_before(state: State, now: Moment) -> Map<Text, Text> {
  if state.cables_at_last_plan is some(noted) and noted.as_of == now { return noted.holders }
  cables.plugged_in(saved_cars(state), now)
}

fn save(edit state: State, fleet: Fleet, holders: Map<Text, Text>) {
  claim every name, car in fleet.cars { state.cars.row(name) == car }

  for name, car in fleet.cars {
    if state.cars.get(name) != car { state.cars.put(name, car) }
  }

  state.cables_at_last_plan = Positions { as_of: fleet.now, holders }
}

// Returns a car as it stands at `now`, or fails with 404.
pub fn car_at(state: State, name: Str, now: Moment) -> Car {
  error.found(state.cars.get(name)).advanced(now)
}

// Makes a change, and then saves and returns a new plan.
pub fn revise<E>(
  edit state: State,
  now: Moment,
  change: fn(edit State) fails E,
  units: Int = planner.search_effort,
) -> PlanView {
  holders = holders_before(state, now)
  change(edit state)
  var fleet = load(state, now)
  state.turns = fleet.replan_in_turns(state.turns, units)
  save(edit state, fleet, holders)
  view(fleet, holders)
}

// Makes a new plan first, and then acts on it. So the trips at risk get their pick of the cars and
// the chargers before a new booking does. The act has a search of its own, so to keep the request
// short, this plan takes no turns.
pub fn revise_then<E>(edit state: State, now: Moment, act: fn(edit Fleet) fails E) -> PlanView {
  holders = holders_before(state, now)
  var fleet = load(state, now)
  fleet.replan()
  act(edit fleet)
  save(edit state, fleet, holders)
  view(fleet, holders)
}

pub fn current(state: State, now: Moment) -> PlanView {
  view(load(state, now), holders_before(state, now))
}

pub data MoveView { at: Timestamp, charger: Text, unplug: Text?, plug_in: Text? }

// Everyone may see this, so it doesn't say who drives.
pub data RiskView {
  trip: Text,
  car: Text,
  departs: Timestamp,
  returns: Timestamp,
  risk: Risk,
  shortfall_wh: Int,
}

// `plugged_in` has the car that should be at each charger, once the moves due now have been made.
pub data PlanView is Json {
  as_of: Timestamp,
  cable_moves: List<MoveView>,
  plugged_in: Map<Text, Text>,
  trips_at_risk: List<RiskView>,
  overdue_cars: List<Text>,
}

spec fn shows(listed: RiskView, car: Text, outlook: Outlook) -> Bool {
  listed.trip == outlook.trip.id
    and listed.car == car
    and listed.departs == Timestamp.of(outlook.span.starts)
    and listed.returns == Timestamp.of(outlook.span.ends)
    and outlook.standing == :at_risk(listed.risk)
    and listed.shortfall_wh == outlook.shortfall_wh
}

fn view(fleet: Fleet, holders: Map<Text, Text>) -> PlanView {
  claim result.trips_at_risk.size == fleet.at_risk().size
  claim every i, (car, outlook) in fleet.at_risk() { shows(result.trips_at_risk[i], car, outlook) }

  now = fleet.now
  moves = cables.moves(holders, fleet.cars, Span { starts: now, ends: now + cable_horizon })
  PlanView {
    as_of: Timestamp.of(now),
    cable_moves: moves.map(move => MoveView {
      at: Timestamp.of(move.at),
      charger: move.charger,
      unplug: move.unplug,
      plug_in: move.plug_in,
    }),
    plugged_in: cables.after_moves(holders, moves, now),
    trips_at_risk: fleet.at_risk().map(((car, outlook)) => {
      :at_risk(risk) = outlook.standing else panic("it's listed as at risk")
      RiskView {
        trip: outlook.trip.id,
        car,
        departs: Timestamp.of(outlook.span.starts),
        returns: Timestamp.of(outlook.span.ends),
        risk,
        shortfall_wh: outlook.shortfall_wh,
      }
    }),
    overdue_cars: fleet.cars.filter_map((name, car) => if car.is_overdue(now) {
      name
    } else {
      none
    }),
  }
}
