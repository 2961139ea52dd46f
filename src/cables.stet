// Turns the cars' schedules into the list of cables that someone has to move.
import ./car { Car }
import ./staffing { Tether }
import ./timeline { Span }

// At `at`, take this charger's cable out of one car, or put it in another, or both.
pub data Move { at: Moment, charger: Text, unplug: Text? = none, plug_in: Text? = none }

// `holders` has the car that was at each charger just before `as_of`. `unattended` has the same
// after the moves that drivers and managers made in that second, which out of hours are the only
// ones.
pub data Positions { as_of: Moment, holders: Map<Text, Text>, unattended: Map<Text, Text> = Map() }

// Returns the car that's at each charger just before `now`, if the plan has been followed.
pub fn plugged_in(cars: Map<Text, Car>, now: Moment) -> Map<Text, Text> {
  plugged_in_during(cars, Span.just_before(now))
}

// Returns the car that has each charger within `span`, for a span in which only one can.
pub fn plugged_in_during(cars: Map<Text, Car>, span: Span) -> Map<Text, Text> {
  var holders = Map<Text, Text>()
  for name, car in cars {
    if car.away() is not none { continue }
    for step in car.steps.entries {
      if step.what is :session(session) and step.span.overlaps(span) {
        holders[session.charger] = name
      }
    }
  }

  holders
}

// Returns the moves within `window`, in order. `holders` is where the cables are when it starts,
// which an earlier plan may have decided.
pub fn moves(
  holders: Map<Text, Text>,
  cars: Map<Text, Car>,
  window: Span,
  tethers: Map<Text, Tether> = Map(),
) -> List<Move> {
  var by_time = Map<(Moment, Text), Move>()
  for charger, name in holders {
    move_at(edit by_time, window.starts, charger, it => it.unplug = name)
  }

  for name, car in cars {
    if tethers.get(name) is some(tether)
        and waits_until(car, tether, window.starts) is some(until) {
      move_at(edit by_time, window.starts, tether.charger, it => it.plug_in = name)
      move_at(edit by_time, until, tether.charger, it => it.unplug = name)
    }

    for step in car.steps.entries {
      :session(session) = step.what else continue
      if not step.span.overlaps(window) { continue }

      // A car that's still out can't be plugged in. Its return makes a new plan, which says to.
      if car.away() is not none and step.span.starts <= window.starts { continue }
      starts = max(step.span.starts, window.starts)
      move_at(edit by_time, starts, session.charger, it => it.plug_in = name)
      move_at(edit by_time, step.span.ends, session.charger, it => it.unplug = name)
    }
  }

  by_time.values()
    .filter(move => move.at < window.ends and move.unplug != move.plug_in)
    .sorted_by(move => (move.at, move.charger[..]))
}

// A car whose driver didn't come is on its charger without a session. Returns when that ends, which
// is at opening or at its next departure, or none if it has a session.
fn waits_until(car: Car, tether: Tether, now: Moment) -> Moment? {
  for step in car.steps.entries[car.steps.first_after(now)..] {
    if step.span.starts > now { return min(step.span.starts, tether.until) }
    if step.what is :session(_) { return none }
  }

  tether.until
}

// Returns the car that's at each charger, once the moves that are due by `now` have been made.
pub fn after_moves(take holders: Map<Text, Text>, moves: [Move], now: Moment) -> Map<Text, Text> {
  for move in moves {
    if move.at > now { continue }
    _ = holders.swap_remove(move.charger)
    if move.plug_in is some(name) { holders[move.charger] = name }
  }

  holders
}

fn move_at(
  edit by_time: Map<(Moment, Text), Move>,
  at: Moment,
  charger: Text,
  fill: fn(edit Move),
) {
  fill(edit by_time.get_or_insert((at, charger), Move { at, charger }))
}
