// A service that books shared electric cars, along with the charger time that their trips need.
//
// The modules that don't touch the store, from the bottom up:
// - timeline, battery and car hold a car's schedule, and the arithmetic of its charge.
// - forecast projects a schedule, and alone decides whether a trip is confirmed.
// - office_hours says when someone is there, and staffing says which cable moves that allows.
// - depot knows which car has each charger when, and charging finds one car's time there.
// - planner proposes schedules, and says in what order it tries things. Its parts are fleet,
//   placing, giving_way, night_sharing, replanning and departures.
// - effort bounds the planner's searches, and turns shares them among the trips at risk.
// - cables makes schedules into moves, and clashes finds two cars on one charger.
//
// The modules around the stored data:
// - state has the tables, and `State.rules` checks whatever is about to be saved, with the help of
//   plan_rules and night_rules.
// - plan joins the planner to the tables, with the help of cable_positions and saved_hours.
// - leavers takes a removed employee out of the plan, and upgrades runs at the start.
// - plan_view and trip_view make what the replies show.
// - access says who may see a booking or remove an account. privacy only holds a proof.
// - accounts, car_routes, charger_routes, hours_routes, plan_routes and trip_routes have the
//   routes, and names and paging have inputs that they share.

import cores
import settings
import system
import server/auth
import server/config
import server/http
import server/members
import server/private_rows
import server/saved_state
import ./access
import ./accounts
import ./car_routes
import ./charger_routes
import ./hours_routes
import ./plan_routes
import ./privacy
import ./state { database, manager_role }
import ./trip_routes
import ./upgrades

// With the claims in access.stet, this means that a booking is only read for its employee or a
// manager, whichever route tries. The rules read bookings too, but show them to nobody.
claim never uses private_rows.read_as except [access.read_booking, state.State.rules]

// No route has another way to remove an account, or to take a manager's rights away.
claim never uses members.remove_account except [access.remove_account]
claim never uses members.allowed_by_app except [access.remove_account]
claim never uses members.as_self
claim never uses members.delete_account

fn add_routes(edit router: http.Router<Text>) {
  accounts.add_routes(edit router)
  car_routes.add_routes(edit router)
  charger_routes.add_routes(edit router)
  hours_routes.add_routes(edit router)
  plan_routes.add_routes(edit router)
  trip_routes.add_routes(edit router)
  router.health("/healthz", () => true)
}

fn sign_in(request: http.SignInRequest) -> auth.SignIn<Text> {
  members.identify_caller(request, database.members())
}

fn main() {
  system.private_file_modes()  // so that this machine's other users can't read what it saves
  host = settings.host("HOST") else "127.0.0.1"
  port = settings.port("PORT") else 8080

  http_config = http.Config {
    max_body: 65_536,
    staff_role: manager_role,
    logged_params: ["id", "name"],
  }

  // Check the settings first, since opening the data may upgrade it, and that can't be undone.
  http_config.validate(host)
  with saved_state.Store = database.open() {
    members.add_admin_from_env("MANAGER_NAME", "MANAGER_PASSWORD", database, manager_role)
    upgrades.apply_all()
    cores.each(config.core_count(port), _ => {
      http.serve(
        host,
        port,
        http_config,
        sign_in,
        http.coded_errors,
        add_routes,
        store: database.upkeep(),
      )
    })
  }
}
