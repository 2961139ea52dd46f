// Follows where the cables are from one plan to the next. Out of hours nobody is there to move
// them, so a new plan has to start from there.
import ./cables { Positions }
import ./office_hours { Nights }
import ./staffing { Tether }
import ./state { State }
import ./timeline { Span }

// Returns where the cables are at `now`, before any plan that's made then. A plan drops the past
// from the schedules, so once one has been made in this second or this night, they can't say.
pub fn before_plan(state: State, now: Moment) -> Positions {
  last = state.cables_at_last_plan
  if last is some(noted) and noted.as_of == now { return noted }

  before = Span.just_before(now)
  holders = if state.hours is some(hours)
      and Nights(hours, before, state.clock_rules).around(before.starts) is some(night) {
    if last is some(noted) and night.starts < noted.as_of < night.ends {
      noted.unattended
    } else {
      cables.plugged_in_during(state.cars_by_name(), night)
    }
  } else {
    cables.plugged_in(state.cars_by_name(), now)
  }

  Positions { as_of: now, holders, unattended: holders }
}

// Adds the moves that drivers and managers make with a plan, whose cars `state` already has.
// `returned` has the cars whose return it's the reply to.
pub fn after_plan(state: State, before: Positions, returned: [Text]) -> Positions {
  var unattended = still_plugged_in(state, before.unattended)
  for name in returned {
    if state.cars.get(name)?.steps.entries.first() is some(first)
        and first.what is :session(session)
        and first.span.starts == before.as_of
        and not unattended.has(session.charger) {
      unattended[session.charger] = name
    }
  }

  Positions { ..before, unattended }
}

// Leaves out each car that its driver or a manager has unplugged.
fn still_plugged_in(state: State, holders: Map<Text, Text>) -> Map<Text, Text> {
  holders.filter((charger, name) => {
    state.chargers.has(charger)
      and state.cars.get(name) is some(car)
      and car.in_service
      and car.away() is none
  })
}

// Returns the cars that nobody is there to unplug, by name.
pub fn tethers(state: State, nights: Nights, at: Positions) -> Map<Text, Tether> {
  night = nights.around(at.as_of) else return Map()
  Map.of_pairs(still_plugged_in(state, at.unattended).map((charger, name) => {
    charger_w = state.chargers.get(charger)?.power_w else panic("it's still there")
    (name, Tether { charger, charger_w, until: night.ends })
  }))
}
