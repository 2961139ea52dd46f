// The routes that show the plan, and ask for a new one.
import server/http { Request, Response, SignedIn, Staff }
import server/verbs { Verbs }
import ./plan { plan_time }
import ./plan_view { PlanView }
import ./state { database }

pub fn add_routes(edit router: http.Router<Text>) {
  router.read("GET /plan", show)
  router.write("POST /plan", replan)
}

fn show(_: SignedIn<Text>, request: Request) -> PlanView {
  now = plan_time(Clock.now())
  database.read(request, state => plan.current(state, now))
}

// Every other change makes a new plan too. This is for when only time has passed, as with a car
// that's overdue.
fn replan(caller: Staff<Text>, request: Request) -> Response {
  database.write(request, caller, (state, tx) => {
    http.json_of(200, plan.revise(edit state, plan_time(tx.now), _ => {}))
  })
}
