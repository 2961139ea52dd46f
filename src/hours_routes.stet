// The routes by which a manager sets the staffed hours, and anyone reads them.
import error
import json { Json }
import server/http { Request, Response, SignedIn, Staff }
import server/verbs { Verbs }
import ./office_hours { Hours, is_zone }
import ./plan { plan_time }
import ./plan_view { PlanView }
import ./state { database }

pub fn add_routes(edit router: http.Router<Text>) {
  router.read("GET /hours", show)

  // allow(mass-assignment): a manager sets every field of the hours.
  router.write("PUT /hours", put)
  router.write("DELETE /hours", remove)
}

data HoursView is Json { hours: Hours? }
data HoursReply is Json { hours: Hours?, plan: PlanView }

fn show(_: SignedIn<Text>, request: Request) -> HoursView {
  database.read(request, state => HoursView { hours: state.hours })
}

fn put(caller: Staff<Text>, request: Request, hours: Hours) -> Response {
  if not is_zone(hours.zone) {
    fail error.with_field(error.bad_request("that isn't an IANA time zone"), "zone")
  }

  set_hours(caller, request, hours)
}

fn remove(caller: Staff<Text>, request: Request) -> Response { set_hours(caller, request, none) }

fn set_hours(caller: Staff<Text>, request: Request, hours: Hours?) -> Response {
  database.write(request, caller, (state, tx) => {
    revised = plan.revise(edit state, plan_time(tx.now), draft => draft.hours = hours)
    http.json_of(200, HoursReply { hours, plan: revised })
  })
}
