import server/scenarios
import ./scenes {
  add_car, book_trip, hire, id_of, open_office, refusal, sign_in_as, skip_to, take_car, with_server,
}

with scenarios

test "a manager enters a car, and an employee sees it" {
  with_server(() => {
    manager = sign_in_as("max")
    ann = hire(manager, "ann")
    expect add_car(ann, "red", 9_000).status() == 403
    expect add_car(manager, "red", 40_001).text_at("field") == "charge_wh"
    expect add_car(manager, "red", 9_000).status() == 201
    expect add_car(manager, "red", 9_000).status() == 409
    expect ann.get("/cars").int_at("cars.0.charge_wh") == 9_000
    expect manager.get("/cars/red").text_at("status") == "parked"
    expect ann.get("/cars/red").status() == 403
    expect manager.delete("/cars/red").status() == 200
    expect manager.get("/cars/red").status() == 404
  })
}

test "a car's charge never exceeds its capacity" {
  with_server(() => {
    manager = sign_in_as("max")
    _ = add_car(manager, "red", 9_000)
    expect manager.post("/cars/red/readings", `{"charge_wh":40001}`).status() == 400
    expect manager.post("/cars/red/readings", `{"charge_wh":100.5}`).status() == 400
    expect manager.post("/cars/red/readings", `{"charge_wh":40000}`).int_at("car.charge_wh")
      == 40_000
    expect manager.patch("/cars/red", `{"capacity_wh":30000}`).int_at("car.charge_wh") == 30_000
    expect manager.patch("/cars/red", `{"capacity_wh":4000}`).text_at("field") == "reserve_wh"
  })
}

test "a car is shown as charging, parked, away and then overdue" {
  with_server(() => {
    office = open_office([("red", 4_001)], power_w: 6_000)
    skip_to("09:00:00")
    id = id_of(book_trip(office.ann, "10:00", "11:00", 30))
    for (clock, status, charge_wh) in [("09:10", "charging", 5_001), ("09:30", "parked", 7_001)] {
      skip_to(clock)
      cars = office.ann.get("/cars")
      expect cars.text_at("cars.0.status") == status
        and cars.int_at("cars.0.charge_wh") == charge_wh
    }

    skip_to("10:00")
    expect take_car(office.ann, id).status() == 200
    away = office.ann.get("/cars")
    expect away.text_at("cars.0.status") == "away" and not away.body.contains(`"charge_wh"`)
    expect refusal(office.max.post("/cars/red/readings", `{"charge_wh":5000}`)) == "409 car_away"
    skip_to("11:00")
    expect office.ann.get("/cars").text_at("cars.0.status") == "overdue"
  })
}
