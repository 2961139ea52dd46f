// The routes by which a manager enters chargers.
import json { Json }
import server/http { Request, Response, Staff }
import server/verbs { Verbs }
import ./battery { Watts }
import ./names { Name }
import ./state { Charger, database }

pub fn add_routes(edit router: http.Router<Text>) { router.write("PUT /chargers/:name", put) }

data ChargerBody is Json { power_w: Watts }
data ChargerView is Json { name: Text, power_w: Int }

fn put(caller: Staff<Text>, request: Request, name: Name, body: ChargerBody) -> Response {
  database.write(request, caller, (state, _) => {
    state.chargers.put(name, Charger { power_w: body.power_w })
    http.json_of(200, ChargerView { name, power_w: body.power_w })
  })
}
