// Chooses a car for each trip, and shares the chargers among the cars. This is a heuristic. It only
// proposes schedules, and forecast.stet says what they're worth. Its callers load a `Fleet`, and
// then call `book`, `extend`, `depart`, `replan` or `replan_in_turns`.
//
// To get one trip confirmed, placing.stet tries these in order, each on every car that could take
// the trip, best first. The names in brackets are the efforts in `Budget` that they spend.
// 1. Free charger time [choosing_car].
// 2. Time that other cars can make up, by `make_way` in giving_way.stet [giving_way, rearranging].
// 3. Moving the nights, by `share_nights` in night_sharing.stet, and then planning every car's
//    charging afresh, by `rescheduled` [rescheduling].
//
// To make a new plan, replanning.stet does these in order:
// 1. `release_all_surplus` frees the charger time that no trip needs.
// 2. Each trip with a risk of its own, earliest first, gets these before the next gets any:
//    a. Free time on its own car, by `top_up_each_risk` [topping_up].
//    b. Any car on which it's confirmed, by `rebook`, which places it as above.
//    c. As much as the other cars can spare, by `take_spare_time` [sparing, rearranging_to_spare].
// 3. Each trip that's still at risk only because a later one is short gets 2b and 2c.
// 4. `recharge_until_no_gain` repeats 1, 2a, 2c and a try at faster chargers [topping_up].
// 5. If an effort ran out, `replan_in_turns` goes on from where the last plan stopped.
part departures, fleet, giving_way, night_sharing, placing, replanning

import ./battery { Watts, delivered_wh, enough_of }
import ./car { Car, Session, Trip, has_set_off }
import ./charging {
  Search, Style, add_slot, first_in_windows, lacking_wh, release_surplus, shortfall_at, top_up,
}
import ./depot { Depot }
import ./effort {
  Budget, Effort, opening_cost, rearranging_cost, rebuilt_step_cost, round_step_cost, search_effort,
  step_cost, trial_step_cost, undoable_step_cost,
}
import ./forecast { Outlook, is_true_of, levels, outlook_of, outlooks, projected_wh, standing_of }
import ./office_hours { Shift }
import ./staffing { Staffing }
import ./timeline { Span }
import ./turns { Turn, Turns, take_turns }

// A trip, by its departure time, and how short of charge a new schedule may leave it.
data Goal { departs: Moment, allowed_wh: Int }

// No trip may become shorter of charge than it is, and none from `covered_from` on may be short.
fn goals(car: Car, now: Moment, covered_from: Moment? = none) -> List<Goal> {
  outlooks(car, now).map(outlook => {
    must_be_covered = covered_from is some(from) and outlook.span.starts >= from
    Goal {
      departs: outlook.span.starts,
      allowed_wh: if must_be_covered { 0 } else { outlook.shortfall_wh },
    }
  })
}

// Reserves free charger time toward a goal, and keeps it even if it isn't enough.
fn Fleet.top_up(edit self, name: Str, goal: Goal, style: Style, edit effort: Effort) -> Bool {
  if effort.is_spent() { return false }
  var car = copy @car(name)
  effort.spend(car.steps.entries.size * step_cost)
  search = Search { depot: @depot, car_name: name, now: @now, style }
  is_met = top_up(edit car, goal.departs, goal.allowed_wh, search, edit effort)
  @put(name, car)
  is_met
}

fn Fleet.release_surplus(self, name: Str, edit car: Car) {
  release_surplus(edit car, @now)
  @depot.staffing.fit(name, edit car)
}
