// Brings data that another build saved into line with this one, as the server starts.
import server/rules
import ./leavers
import ./plan { plan_time }
import ./saved_hours
import ./state { database }

// Call this before serving anyone. The removals come first, so that no new plan counts on a driver
// who has gone.
pub fn apply_all() {
  follow_removals()
  follow_clock_rules()
}

// Earlier releases went on counting on a driver who was removed with a car out.
fn follow_removals() {
  accounts = database.members()
  if leavers.cars_losing_drivers(database.state(), id => accounts.get(id) is none).is_empty() {
    return
  }

  database.change(rules.no_caller(), (state, tx) => {
    _ = plan.revise(edit state, plan_time(tx.now), draft => {
      leavers.lose_drivers(edit draft, id => tx.members.get(id) is none)
    })
  })
}

// A new build may have new clock rules for the zone. Those are new hours, so they get a new plan.
fn follow_clock_rules() {
  if not saved_hours.has_old_clock_rules(database.state()) { return }
  database.change(rules.no_caller(), (state, tx) => {
    _ = plan.revise(edit state, plan_time(tx.now), _ => {})
  })
}
