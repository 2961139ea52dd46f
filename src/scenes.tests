// Helpers for the tests that run the real server on a simulated network, disk and clock. Each such
// scene begins on Monday 2027-03-01, just after 09:00 UTC.
import json
import time
import server/scenarios { Reply, TestClient, anonymous, as_user }
import ./main

pub fn with_server(scene: fn()) {
  scenarios.run(main.main, settings: ["MANAGER_NAME=max", "MANAGER_PASSWORD=max password"], scene)
}

pub fn sign_in_as(name: Str) -> TestClient {
  as_user(name)
    .with_login(anonymous().post("/login", "name={name}&password={name}+password", :form))
}

// Returns the new employee's id.
pub fn make_account(manager: TestClient, name: Str) -> Text {
  body = json.object().put("name", name).put("password", "{name} password").finish()
  manager.post("/employees", body).text_at("id")
}

pub fn hire(manager: TestClient, name: Str) -> TestClient {
  _ = make_account(manager, name)
  sign_in_as(name)
}

// The car uses 100 Wh a kilometer, holds 40,000 and keeps 4,000 in reserve.
pub fn add_car(manager: TestClient, name: Str, charge_wh: Int) -> Reply {
  body = json.object()
    .put("name", name)
    .put("charge_wh", charge_wh)
    .put("capacity_wh", 40_000)
    .put("reserve_wh", 4_000)
    .put("wh_per_km", 100)
    .put("max_charge_w", 12_000)
  manager.post("/cars", body.finish())
}

// A time of day, such as "10:30" or "10:29:59", on the day that a scene begins.
pub fn today(clock: Str) -> Text {
  if clock.count(":") == 2 { "2027-03-01T{clock}Z" } else { "2027-03-01T{clock}:00Z" }
}

pub fn book_trip(employee: TestClient, departs: Str, returns: Str, distance_km: Int) -> Reply {
  body = json.object().put("departs", today(departs)).put("returns", today(returns))
  employee.post("/trips", body.put("distance_km", distance_km).finish())
}

// Sets up these cars and one charger, which adds 100 Wh a minute. Returns the manager.
pub fn open_depot(cars: [(Str, Int)]) -> TestClient {
  manager = sign_in_as("max")
  expect manager.put("/chargers/bay", `{"power_w":6000}`).status() == 200
  for (name, charge_wh) in cars { expect add_car(manager, name, charge_wh).status() == 201 }
  manager
}

// Sets the clock to a time of day.
pub fn skip_to(clock: Str) {
  target = time.parse(today(clock)) else panic("that isn't a time of day")
  scenarios.move_clock(target - Moment.from_ms(scenarios.checkpoint().at))
}

pub fn take_car(employee: TestClient, trip_id: Str) -> Reply {
  employee.post("/trips/{trip_id}/depart", "")
}

pub fn return_car(employee: TestClient, trip_id: Str, charge_wh: Int) -> Reply {
  employee.post("/trips/{trip_id}/return", json.object().put("charge_wh", charge_wh).finish())
}

pub fn keep_car(employee: TestClient, trip_id: Str, until: Str) -> Reply {
  employee.post("/trips/{trip_id}/extend", json.object().put("returns", today(until)).finish())
}
