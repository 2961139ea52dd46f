// Helpers for the scenes that last several days, in an office with a manager and two employees.
import json { Json }
import time
import server/scenarios { Reply, TestClient }
import ./scenes { add_car, hire, sign_in_as }

pub const weekdays = `{"mon":["07:00","19:00"],"tue":["07:00","19:00"],"wed":["07:00","19:00"],`
  + `"thu":["07:00","19:00"],"fri":["07:00","19:00"]}`

pub fn hours_body(week: Str, more: Str = "") -> Text {
  `{"zone":"Europe/London","week":` + week + more + "}"
}

pub fn usual_hours() -> Text { hours_body(weekdays) }

// A day of March 2027 and a time in UTC, such as "01 18:00". The 1st is a Monday.
pub fn march(when: Str) -> Text { "2027-03-{when.replace(" ", "T")}:00Z" }

pub fn go_to(when: Str) {
  target = time.parse(march(when)) else panic("that isn't a day and a time")
  scenarios.move_clock(target - Moment.from_ms(scenarios.checkpoint().at))
}

pub data Office { max: TestClient, ann: TestClient, bo: TestClient }

// It's Monday at 09:00, with no hours, no cars, and a charger that adds 50 Wh a minute.
pub fn empty_office() -> Office {
  manager = sign_in_as("max")
  office = Office { max: manager, ann: hire(manager, "ann"), bo: hire(manager, "bo") }
  expect manager.put("/chargers/bay", `{"power_w":3000}`).status() == 200
  office
}

// It's Monday at 18:00 there, with the usual hours and one car.
pub fn open_office(car: Str, charge_wh: Int) -> Office {
  office = empty_office()
  expect office.max.put("/hours", usual_hours()).status() == 200
  expect add_car(office.max, car, charge_wh).status() == 201
  go_to("01 18:00")
  office
}

pub fn book(employee: TestClient, departs: Str, returns: Str, distance_km: Int) -> Reply {
  body = json.object().put("departs", march(departs)).put("returns", march(returns))
  employee.post("/trips", body.put("distance_km", distance_km).finish())
}

pub fn book_morning(employee: TestClient, distance_km: Int) -> Reply {
  book(employee, "02 07:00", "02 12:00", distance_km)
}

pub fn is_refused(reply: Reply) -> Bool {
  reply.status() == 409 and reply.text_at("error") == "no_charging_time"
}

pub fn is_confirmed_on(reply: Reply, car: Str) -> Bool {
  reply.text_at("trip.status") == "confirmed" and reply.text_at("trip.car") == car
}

pub fn status_of(employee: TestClient, booked: Reply) -> Text {
  employee.get("/trips/{booked.text_at("trip.id")}").text_at("status")
}

data ListedMove is Json { at: Text, unplug: Text?, plug_in: Text? }

// Returns the moves of a reply's plan, each as in "01 19:00 -red +blue".
pub fn moves(reply: Reply, path: Str = "plan.cable_moves") -> List<Text> {
  json.decode<List<ListedMove>>(reply.json_at(path)).map(move => {
    expect move.at.ends_with(":00Z")
    (unplug, plug_in) = (move.unplug.map(it => " -{it}"), move.plug_in.map(it => " +{it}"))
    "{move.at[8..16].replace("T", " ")}{unplug else ""}{plug_in else ""}"
  })
}
