import server/scenarios { anonymous }
import ./scenes { hire, sign_in_as, with_server }

with scenarios

test "a manager enters and removes a charger" {
  with_server(() => {
    manager = sign_in_as("max")
    expect manager.put("/chargers/bay-1", `{"power_w":7000}`).int_at("charger.power_w") == 7_000
    expect manager.put("/chargers/bay-1", `{"power_w":0}`).status() == 400
    expect manager.put("/chargers/bay%201", `{"power_w":7000}`).status() == 404
    expect anonymous().put("/chargers/bay-1", `{"power_w":7000}`).status() == 401
    expect manager.get("/chargers").text_at("chargers.0.name") == "bay-1"
    expect manager.delete("/chargers/bay-1").status() == 200
    expect manager.delete("/chargers/bay-1").status() == 404
  })
}

test "every employee sees the plan, and only a manager asks for a new one" {
  with_server(() => {
    manager = sign_in_as("max")
    ann = hire(manager, "ann")
    expect ann.get("/plan").json_at("cable_moves") == "[]"
    expect ann.post("/plan", "").status() == 403
    expect manager.post("/plan", "").json_at("trips_at_risk") == "[]"
  })
}
