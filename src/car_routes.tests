import server/scenarios
import ./scenes { add_car, hire, sign_in_as, with_server }

with scenarios

test "a manager enters a car, and an employee sees it" {
  with_server(() => {
    manager = sign_in_as("max")
    ann = hire(manager, "ann")
    expect add_car(ann, "red", 9_000).status() == 403
    expect add_car(manager, "red", 40_001).text_at("field") == "charge_wh"
    expect add_car(manager, "red", 9_000).status() == 201
    expect add_car(manager, "red", 9_000).status() == 409
    expect ann.get("/cars").int_at("cars.0.charge_wh") == 9_000
    expect manager.get("/cars/red").text_at("status") == "parked"
    expect ann.get("/cars/red").status() == 403
    expect manager.delete("/cars/red").status() == 200
    expect manager.get("/cars/red").status() == 404
  })
}

test "a car's charge never exceeds its capacity" {
  with_server(() => {
    manager = sign_in_as("max")
    _ = add_car(manager, "red", 9_000)
    expect manager.post("/cars/red/readings", `{"charge_wh":40001}`).status() == 400
    expect manager.post("/cars/red/readings", `{"charge_wh":100.5}`).status() == 400
    expect manager.post("/cars/red/readings", `{"charge_wh":40000}`).int_at("car.charge_wh")
      == 40_000
    expect manager.patch("/cars/red", `{"capacity_wh":30000}`).int_at("car.charge_wh") == 30_000
    expect manager.patch("/cars/red", `{"capacity_wh":4000}`).text_at("field") == "reserve_wh"
  })
}
