// Helpers for the tests that run the real server on a simulated network, disk and clock. Each such
// scene begins on Monday 2027-03-01, just after 09:00 UTC.
import json { Json }
import time
import server/scenarios { Reply, TestClient, anonymous, as_user }
import ./main

pub fn with_server(scene: fn()) {
  scenarios.run(main.main, settings: ["MANAGER_NAME=max", "MANAGER_PASSWORD=max password"], scene)
}

pub fn sign_in_as(name: Str) -> TestClient {
  as_user(name)
    .with_login(anonymous().post("/login", "name={name}&password={name}+password", :form))
}

// Returns the new employee's id.
pub fn make_account(manager: TestClient, name: Str) -> Text {
  body = json.object().put("name", name).put("password", "{name} password").finish()
  manager.post("/employees", body).text_at("id")
}

pub fn hire(manager: TestClient, name: Str) -> TestClient {
  _ = make_account(manager, name)
  sign_in_as(name)
}

// The car uses 100 Wh a kilometer, holds 40,000 and keeps 4,000 in reserve.
pub fn add_car(manager: TestClient, name: Str, charge_wh: Int) -> Reply {
  body = json.object()
    .put("name", name)
    .put("charge_wh", charge_wh)
    .put("capacity_wh", 40_000)
    .put("reserve_wh", 4_000)
    .put("wh_per_km", 100)
    .put("max_charge_w", 12_000)
  manager.post("/cars", body.finish())
}

// Sets up these cars and one charger, `bay`, which adds 100 Wh a minute by default. Returns the
// manager.
pub fn open_depot(cars: [(Str, Int)], power_w: Int = 6_000) -> TestClient {
  manager = sign_in_as("max")
  expect manager.put("/chargers/bay", json.object().put("power_w", power_w).finish()).status()
    == 200
  for (name, charge_wh) in cars { expect add_car(manager, name, charge_wh).status() == 201 }
  manager
}

pub data Office { max: TestClient, ann: TestClient, bo: TestClient }

// Sets up a depot with two employees. Its charger adds 50 Wh a minute by default.
pub fn open_office(cars: [(Str, Int)] = [], power_w: Int = 3_000) -> Office {
  manager = open_depot(cars, power_w)
  Office { max: manager, ann: hire(manager, "ann"), bo: hire(manager, "bo") }
}

pub const weekdays = `{"mon":["07:00","19:00"],"tue":["07:00","19:00"],"wed":["07:00","19:00"],`
  + `"thu":["07:00","19:00"],"fri":["07:00","19:00"]}`

pub fn hours_body(week: Str, more: Str = "") -> Text {
  `{"zone":"Europe/London","week":` + week + more + "}"
}

pub fn usual_hours() -> Text { hours_body(weekdays) }

// Sets up an office with the usual hours and one car, and skips to an hour before it closes.
pub fn office_at_six(car: Str, charge_wh: Int) -> Office {
  office = open_office([(car, charge_wh)])
  expect office.max.put("/hours", usual_hours()).status() == 200
  skip_to("18:00")
  office
}

// Spells out a time in 2027, as every helper here takes them. "10:30" and "10:29:59" are on the day
// that a scene begins, "02 07:00" is on 2 March, and "05-31 09:00" is on 31 May.
pub fn utc(when: Str) -> Text {
  (day, clock) = if when.cut(' ') is (first, some(rest)) { (first, rest) } else { ("01", when) }
  month = if day.contains("-") { "" } else { "03-" }
  seconds = if clock.count(":") == 2 { "" } else { ":00" }
  "2027-{month}{day}T{clock}{seconds}Z"
}

// Sets the clock.
pub fn skip_to(when: Str) {
  target = time.parse(utc(when)) else panic("that isn't a time")
  scenarios.move_clock(target - Moment.from_ms(scenarios.checkpoint().at))
}

pub fn book_trip(employee: TestClient, departs: Str, returns: Str, distance_km: Int) -> Reply {
  body = json.object().put("departs", utc(departs)).put("returns", utc(returns))
  employee.post("/trips", body.put("distance_km", distance_km).finish())
}

// Books a trip that leaves as the office opens on Tuesday.
pub fn book_morning(employee: TestClient, distance_km: Int) -> Reply {
  book_trip(employee, "02 07:00", "02 12:00", distance_km)
}

pub fn id_of(booked: Reply) -> Text { booked.text_at("trip.id") }

pub fn take_car(employee: TestClient, trip_id: Str) -> Reply {
  employee.post("/trips/{trip_id}/depart", "")
}

pub fn return_car(employee: TestClient, trip_id: Str, charge_wh: Int) -> Reply {
  employee.post("/trips/{trip_id}/return", json.object().put("charge_wh", charge_wh).finish())
}

pub fn keep_car(employee: TestClient, trip_id: Str, until: Str) -> Reply {
  employee.post("/trips/{trip_id}/extend", json.object().put("returns", utc(until)).finish())
}

// Returns a refusal's status and code, as in "409 car_needed".
pub fn refusal(reply: Reply) -> Text { "{reply.status()} {reply.text_at("error")}" }

pub fn is_refused(reply: Reply) -> Bool { refusal(reply) == "409 no_charging_time" }

pub fn is_confirmed_on(reply: Reply, car: Str) -> Bool {
  standing(reply).starts_with("confirmed on {car} until ")
}

data ShownTrip is Json { status: Text, risk: Text?, car: Text?, returns: Text }

fn ShownTrip.standing(self) -> Text {
  (risk, car) = (@risk.map(it => " ({it})"), @car.map(it => " on {it}"))
  until = @returns.trim_prefix("2027-03-").trim_prefix("01T").trim_suffix(":00Z").replace("T", " ")
  "{@status}{risk else ""}{car else ""} until {until}"
}

// Returns how the trip in a change's reply stands, as in "confirmed on red until 12:00" or
// "at_risk (low_charge) on red until 02 12:00".
pub fn standing(reply: Reply) -> Text { json.decode<ShownTrip>(reply.json_at("trip")).standing() }

// Returns how a trip stands now, in the same words.
pub fn look_up(viewer: TestClient, trip_id: Str) -> Text {
  json.decode<ShownTrip>(viewer.get("/trips/{trip_id}").body).standing()
}

data ListedMove is Json { at: Text, unplug: Text?, plug_in: Text? }

// Returns the moves of a reply's plan, each as in "01 19:00 -red +blue".
pub fn moves(reply: Reply, path: Str = "plan.cable_moves") -> List<Text> {
  json.decode<List<ListedMove>>(reply.json_at(path)).map(move => {
    expect move.at.ends_with(":00Z")
    (unplug, plug_in) = (move.unplug.map(it => " -{it}"), move.plug_in.map(it => " +{it}"))
    "{move.at[8..16].replace("T", " ")}{unplug else ""}{plug_in else ""}"
  })
}

data ListedRisk is Json { trip: Text, risk: Text, shortfall_wh: Int }

// Returns the trips at risk in a reply's plan, each as its id, its risk and its shortfall.
pub fn risks(reply: Reply, path: Str = "plan.trips_at_risk") -> List<(Text, Text, Int)> {
  json.decode<List<ListedRisk>>(reply.json_at(path)).map(it => (it.trip, it.risk, it.shortfall_wh))
}
