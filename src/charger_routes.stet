// The routes by which a manager enters chargers.
import error
import json { Json }
import server/http { Request, Response, SignedIn, Staff }
import server/verbs { Verbs }
import ./battery { Watts }
import ./names { Name }
import ./plan { plan_time }
import ./plan_view { PlanView }
import ./state { Charger, database }

pub fn add_routes(edit router: http.Router<Text>) {
  router.read("GET /chargers", list)
  router.write("PUT /chargers/:name", put)
  router.write("DELETE /chargers/:name", remove)
}

data ChargerBody is Json { power_w: Watts }
data ChargerView { name: Text, power_w: Int }
data ChargerList is Json { chargers: List<ChargerView> }
data ChargerReply is Json { charger: ChargerView?, plan: PlanView }

fn list(_: SignedIn<Text>, request: Request) -> ChargerList {
  database.read(request, state => {
    rows = state.chargers.all().to_list()
    ChargerList { chargers: rows.map(((name, it)) => ChargerView { name, power_w: it.power_w }) }
  })
}

fn put(caller: Staff<Text>, request: Request, name: Name, body: ChargerBody) -> Response {
  database.write(request, caller, (state, tx) => {
    revised = plan.revise(edit state, plan_time(tx.now), draft => {
      draft.chargers.put(name, Charger { power_w: body.power_w })
    })

    charger = ChargerView { name, power_w: body.power_w }
    http.json_of(200, ChargerReply { charger, plan: revised })
  })
}

fn remove(caller: Staff<Text>, request: Request, name: Name) -> Response {
  database.write(request, caller, (state, tx) => {
    _ = error.found(state.chargers.get(name))
    revised = plan.revise(edit state, plan_time(tx.now), draft => draft.chargers.remove(name))
    http.json_of(200, ChargerReply { charger: none, plan: revised })
  })
}
