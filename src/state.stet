// The stored data, and the rules that every change to it has to pass.
import server/saved_state { Tx }
import server/store
import ./battery { Watts }
import ./car { Car }
import ./clashes { chargers_are_exclusive }

pub const manager_role = 1
pub const max_chargers = 100
pub const max_cars = 300

pub data Charger { power_w: Watts }

// Chargers and cars are found by name. The cars' schedules are the plan.
pub type State {
  pub chargers: store.Table<Text, Charger> = store.Table(),
  pub cars: store.Table<Text, Car> = store.Table(),
}

pub State is store.Tables

pub const database = saved_state.Database<State>.new()

pub State is saved_state.Stored {
  keeps_members = true

  fn rules(before: State, after: State, edit tx: Tx) {
    State { chargers, cars } = after  // A new table won't compile until it's listed here.

    is_manager = tx.role >= manager_role
    only_managers = chargers.all_changes(before.chargers, (_, _, _) => is_manager)
    tx.guard_rule("only a manager changes a charger", only_managers)

    tx.guard_rule(
      "the chargers are within their quota",
      chargers.size() <= max_chargers,
      message: "There are too many chargers.",
    )

    tx.guard_rule(
      "the cars are within their quota",
      cars.size() <= max_cars,
      message: "There are too many cars.",
    )

    same_fleet = cars.all_changes(before.cars, (_, was, now) => {
      was?.battery == now?.battery and was?.in_service == now?.in_service
    })

    tx.guard_rule("only a manager changes the fleet", is_manager or same_fleet)

    // The rest look at the whole plan, so a login doesn't wait for them.
    is_plan_unchanged = cars.all_changes(before.cars, (_, _, _) => false)
      and chargers.all_changes(before.chargers, (_, _, _) => false)
    if is_plan_unchanged { return }

    all_cars = cars.all().values()
    tx.guard_rule("a charger serves one car at a time", chargers_are_exclusive(all_cars))
    tx.guard_rule(
      "no session counts on more power than it can get",
      all_cars.all(car => after.can_supply(car)),
    )
  }
}

fn State.can_supply(self, car: Car) -> Bool {
  car.steps.entries.all(step => {
    :session(session) = step.what else return true
    charger = @chargers.get(session.charger) else return false
    session.power_w <= charger.power_w and session.power_w <= car.battery.max_charge_w
  })
}
