import time { Date }
import server/scenarios { kill, start }
import ./scenes { hire, sign_in_as, with_server }

with scenarios

const weekdays = `{"mon":["07:00","19:00"],"tue":["07:00","19:00"],"wed":["07:00","19:00"],`
  + `"thu":["07:00","19:00"],"fri":["07:00","19:00"]}`

fn hours_body(week: Str, more: Str = "") -> Text {
  `{"zone":"Europe/London","week":` + week + more + "}"
}

fn usual_hours() -> Text { hours_body(weekdays) }
fn with_holidays(dates: Str) -> Text { hours_body(weekdays, `,"holidays":` + dates) }

fn many_dates(count: Int) -> Text {
  json.encode(List.filled_by(count, day => Date.from_day_number(21_000 + day)))
}

test "a manager sets and removes the hours, and any employee sees them" {
  with_server(() => {
    manager = sign_in_as("max")
    ann = hire(manager, "ann")
    expect ann.get("/hours").body == "\{}" and manager.delete("/hours").status() == 200

    body = with_holidays(many_dates(100))
    set = manager.put("/hours", body)
    expect set.status() == 200 and set.json_at("hours") == body
    expect set.json_at("plan.cable_moves") == "[]"
    expect ann.get("/hours").body == `{"hours":` + body + "}"

    removed = manager.delete("/hours")
    expect removed.json_at("plan.cable_moves") == "[]" and not removed.contains(`"hours"`)
    expect ann.get("/hours").body == "\{}"
  })
}

test "hours that aren't a manager's, or aren't valid, change nothing" {
  with_server(() => {
    manager = sign_in_as("max")
    ann = hire(manager, "ann")
    expect manager.put("/hours", usual_hours()).status() == 200
    expect ann.put("/hours", usual_hours()).status() == 403 and ann.delete("/hours").status() == 403

    bad_days: List<Text> = [
      `["19:00","07:00"]`,
      `["07:00","24:00"]`,
      `["07:00","07:00"]`,
      `["07:00","07:60"]`,
      `["7:00","9:00"]`,
      `["+7:00","19:00"]`,
      `["07:00:00","19:00:00"]`,
      `["07:00"]`,
      `[]`,
      `["07:00","12:00","19:00"]`,
      `[7,19]`,
      `["0é:0","19:00"]`,
      `null`,
    ]
    bad_bodies: List<Text> = [
      usual_hours().replace("London", "Nowhere"),
      usual_hours().replace("Europe/London", ""),
      usual_hours().replace("mon", "monday"),
      usual_hours().replace("tue", "mon"),
      hours_body("\{}"),
      hours_body(weekdays, `,"lunch":true`),
      with_holidays(`["2027-02-30"]`),
      with_holidays(`["2027-03-26T00:00:00Z"]`),
      with_holidays("null"),
      with_holidays(many_dates(101)),
      `{"zone":"UTC"}`,
      `{"week":` + weekdays + "}",
    ]
    for body in bad_bodies
        + bad_days.map(day => hours_body(`{"tue":["07:00","19:00"],"mon":` + day + "}")) {
      expect manager.put("/hours", body).status() == 400
    }

    kill()
    start([])
    expect ann.get("/hours").json_at("hours") == usual_hours()
  })
}
