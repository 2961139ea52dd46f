// Stops the plan from counting on an employee whose account has been removed.
import ./access { Viewer }
import ./plan
import ./plan_view { PlanView }
import ./state { State }
import ./trip_routes { changes_only_own }

// Cancels each of an employee's trips that hasn't left. One that has is for a manager to return,
// so its car is marked as having lost its driver, and no plan counts on them to plug it in.
pub fn cancel_trips_and_lose_driver(
  edit state: State,
  viewer: Viewer,
  employee: Str,
  now: Moment,
) -> PlanView {
  claim if succeeds { changes_only_own(old state, state, viewer) }

  plan.revise(edit state, now, draft => {
    trip_routes.cancel_each(edit draft, viewer, employee, now)
    lose_drivers(edit draft, driver => driver == employee)
  })
}

// Returns the cars that are out with someone who has been removed, and don't say so yet.
pub fn cars_losing_drivers(state: State, is_removed: fn(Str) -> Bool) -> List<Text> {
  state.cars.all().keys().filter(name => {
    state.cars.get(name) is some(car)
      and not car.has_lost_driver()
      and state.driver_of(car) is some(driver)
      and is_removed(driver)
  })
}

// Call this within `plan.revise`.
pub fn lose_drivers(edit state: State, is_removed: fn(Str) -> Bool) {
  for name in cars_losing_drivers(state, is_removed) {
    _ = state.cars.update(name, car => car.lose_driver())
  }
}
