import json
import tasks
import time
import server/access_test { Customer }
import server/request_search
import server/scenarios { Reply, TestClient, anonymous }
import server/two_worlds
import ./office_hours { Hours }
import ./samples { daily, hour }
import ./scenes {
  book_trip, hire, id_of, keep_car, open_depot, return_car, sign_in_as, take_car, with_server,
}

with scenarios

test "a manager enters and removes a charger" {
  with_server(() => {
    manager = sign_in_as("max")
    expect manager.put("/chargers/bay-1", `{"power_w":7000}`).int_at("charger.power_w") == 7_000
    expect manager.put("/chargers/bay-1", `{"power_w":0}`).status() == 400
    expect manager.put("/chargers/bay%201", `{"power_w":7000}`).status() == 404
    expect anonymous().put("/chargers/bay-1", `{"power_w":7000}`).status() == 401
    expect manager.get("/chargers").text_at("chargers.0.name") == "bay-1"
    expect manager.delete("/chargers/bay-1").status() == 200
    expect manager.delete("/chargers/bay-1").status() == 404
  })
}

test "every employee sees the plan, and only a manager asks for a new one" {
  with_server(() => {
    manager = sign_in_as("max")
    ann = hire(manager, "ann")
    expect ann.get("/plan").json_at("cable_moves") == "[]"
    expect ann.post("/plan", "").status() == 403
    expect manager.post("/plan", "").json_at("trips_at_risk") == "[]"
  })
}

// This runs many times, with a crash, a power loss or a disk fault at each write in turn.
test "whatever fails, a confirmed booking is kept, and a retry doesn't book twice" {
  with_server(() => {
    ann = hire(open_depot([("red", 4_000), ("blue", 4_000), ("green", 4_000)]), "ann")
    replies = simulate(() => tasks.map_index(2, i => book_with_key(ann, i)))

    saved = ann.get("/trips")
    for reply in replies {
      if reply.end is :status(201) { expect saved.contains(id_of(reply)) }
    }

    expect tasks.map_index(2, i => book_with_key(ann, i)).all(reply => reply.status() == 201)
    trips = ann.get("/trips")
    expect trips.int_at("trips.size") == 2
    expect [0, 1].all(i => trips.text_at("trips.{i}.status") == "confirmed")
  })
}

fn book_with_key(employee: TestClient, i: Int) -> Reply {
  book_trip(employee.with_header("idempotency-key", "key-{i}"), "12:00", "13:00", 50)
}

fn with_fleet(scene: fn()) {
  with_server(() => {
    _ = open_depot(["red", "blue", "green", "white", "black", "gray"].map(name => (name, 9_000)))
    scene()
  })
}

fn afternoons() -> Text {
  json.encode(Hours {
    ..daily("14:00", "19:00"),
    holidays: [time.date(hour(0)), time.date(hour(24))],
  })
}

// An employee with a trip in each state that a request can act on.
fn set_up_employee(name: Str) -> Customer {
  manager = sign_in_as("max")
  employee = hire(manager, name)

  // This shows the search a request that puts the scene out of hours.
  expect manager.put("/hours", afternoons()).status() == 200
  _ = manager.delete("/hours")

  done = id_of(book_trip(employee, "09:00", "10:00", 10))
  _ = take_car(employee, done)
  _ = return_car(employee, done, 5_000)
  _ = take_car(employee, id_of(book_trip(employee, "09:00", "10:00", 10)))
  waiting = id_of(book_trip(employee, "09:00", "10:30", 10))
  expect keep_car(employee, waiting, "11:00").status() == 200
  _ = book_trip(employee, "15:00", "16:00", 150)

  Customer {
    people: [employee],
    staff: [manager],
    staff_only: [
      "/employees/*",
      "POST PATCH DELETE /cars/*",
      "PUT DELETE /chargers/*",
      "GET /cars/:name",
      "POST /plan",
      "PUT DELETE /hours",
    ],
  }
}

test "each route keeps employees' bookings apart" {
  set_time_limit(5m)

  // The cars are a pool, so everyone sees what charge each has.
  access_test.run(with_fleet, set_up_employee, [:shared_reply("GET /cars")])
}

// Everyone sees this trip in the plan, since it's at risk, but they mustn't learn whose it is.
test "nobody else can tell who drives" {
  two_worlds.run(with_server, worlds => {
    manager = open_depot([("red", 40_000)])
    (ann, bo, cy) = (hire(manager, "ann"), hire(manager, "bo"), hire(manager, "cy"))
    _ = worlds.secretly_either(
      owner: manager,
      outsiders: [cy, anonymous()],
      () => book_trip(ann, "10:00", "11:00", 300),
      () => book_trip(bo, "10:00", "11:00", 300),
    )

    reading = manager.post("/cars/red/readings", `{"charge_wh":0}`)
    id = reading.text_at("plan.trips_at_risk.0.trip")
    expect cy.get("/plan").text_at("trips_at_risk.0.trip") == id
    expect cy.get("/trips/{id}").status() == 404
    expect take_car(cy, id).status() == 404 and cy.post("/trips/{id}/cancel", "").status() == 404
    expect return_car(cy, id, 0).status() == 404 and keep_car(cy, id, "12:00").status() == 404
    expect cy.put("/hours", afternoons()).status() == 403
  })
}

// This sends generated requests, and fails if one breaks a rule in state.stet or gets a 500.
test "no sequence of requests breaks a rule" (seed: request_search.Seed) {
  set_time_limit(5m)
  request_search.run(with_fleet, seed, set_up_employee)
}
