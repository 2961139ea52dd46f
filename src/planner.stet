// Chooses a car for each trip, and shares the chargers among the cars. This is a heuristic. It only
// proposes schedules, and forecast.stet says what they're worth.
part departures, fleet, giving_way, night_sharing, placing, replanning

import ./battery { Watts, delivered_wh, enough_of }
import ./car { Car, Session, Trip, has_set_off }
import ./charging {
  Search, Style, add_slot, first_in_windows, lacking_wh, release_surplus, shortfall_at, top_up,
}
import ./depot { Depot }
import ./effort {
  Budget, Effort, opening_cost, rearranging_cost, rebuilt_step_cost, round_step_cost, search_effort,
  step_cost, trial_step_cost, undoable_step_cost,
}
import ./forecast { Outlook, is_true_of, levels, outlook_of, outlooks, projected_wh, standing_of }
import ./office_hours { Shift }
import ./staffing { Staffing }
import ./timeline { Span }
import ./turns { Turn, Turns, take_turns }

// A trip, by its departure time, and how short of charge a new schedule may leave it.
data Goal { departs: Moment, allowed_wh: Int }

// No trip may become shorter of charge than it is, and none from `covered_from` on may be short.
fn goals(car: Car, now: Moment, covered_from: Moment? = none) -> List<Goal> {
  outlooks(car, now).map(outlook => {
    must_be_covered = covered_from is some(from) and outlook.span.starts >= from
    Goal {
      departs: outlook.span.starts,
      allowed_wh: if must_be_covered { 0 } else { outlook.shortfall_wh },
    }
  })
}

// Reserves free charger time toward a goal, and keeps it even if it isn't enough.
fn Fleet.top_up(edit self, name: Str, goal: Goal, style: Style, edit effort: Effort) -> Bool {
  if effort.is_spent() { return false }
  var car = copy @car(name)
  effort.spend(car.steps.entries.size * step_cost)
  search = Search { depot: @depot, car_name: name, now: @now, style }
  is_met = top_up(edit car, goal.departs, goal.allowed_wh, search, edit effort)
  @put(name, car)
  is_met
}

fn Fleet.release_surplus(self, name: Str, edit car: Car) {
  release_surplus(edit car, @now)
  @depot.staffing.fit(name, edit car)
}
