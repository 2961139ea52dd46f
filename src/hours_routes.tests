import json { Json }
import tasks
import time { Date }
import tzdata
import server/rules
import server/saved_state
import server/scenarios { Reply, TestClient, kill, start }
import ./main
import ./scenes {
  add_car, book_morning, book_trip, hire, hours_body, id_of, is_confirmed_on, is_refused, look_up,
  moves, office_at_six, return_car, sign_in_as, skip_to, take_car, usual_hours, utc, weekdays,
  with_server,
}

with scenarios

fn with_holidays(dates: Str) -> Text { hours_body(weekdays, `,"holidays":` + dates) }

fn many_dates(count: Int) -> Text {
  json.encode(List.filled_by(count, day => Date.from_day_number(21_000 + day)))
}

test "a manager sets and removes the hours, and any employee sees them" {
  with_server(() => {
    manager = sign_in_as("max")
    ann = hire(manager, "ann")
    expect ann.get("/hours").body == "\{}" and manager.delete("/hours").status() == 200

    body = with_holidays(many_dates(100))
    set = manager.put("/hours", body)
    expect set.status() == 200 and set.json_at("hours") == body
    expect set.json_at("plan.cable_moves") == "[]"
    expect ann.get("/hours").body == `{"hours":` + body + "}"

    removed = manager.delete("/hours")
    expect removed.json_at("plan.cable_moves") == "[]" and not removed.contains(`"hours"`)
    expect ann.get("/hours").body == "\{}"
  })
}

test "hours that aren't a manager's, or aren't valid, change nothing" {
  with_server(() => {
    manager = sign_in_as("max")
    ann = hire(manager, "ann")
    expect manager.put("/hours", usual_hours()).status() == 200
    expect ann.put("/hours", usual_hours()).status() == 403 and ann.delete("/hours").status() == 403

    bad_days: List<Text> = [
      `["19:00","07:00"]`,
      `["07:00","24:00"]`,
      `["07:00","07:00"]`,
      `["07:00","07:60"]`,
      `["7:00","9:00"]`,
      `["+7:00","19:00"]`,
      `["07:00:00","19:00:00"]`,
      `["07:00"]`,
      `[]`,
      `["07:00","12:00","19:00"]`,
      `[7,19]`,
      `["0é:0","19:00"]`,
      `null`,
    ]
    bad_bodies: List<Text> = [
      usual_hours().replace("London", "Nowhere"),
      usual_hours().replace("Europe/London", ""),
      usual_hours().replace("mon", "monday"),
      usual_hours().replace("tue", "mon"),
      hours_body("\{}"),
      hours_body(weekdays, `,"lunch":true`),
      with_holidays(`["2027-02-30"]`),
      with_holidays(`["2027-03-26T00:00:00Z"]`),
      with_holidays("null"),
      with_holidays(many_dates(101)),
      `{"zone":"UTC"}`,
      `{"week":` + weekdays + "}",
    ]
    for body in bad_bodies
        + bad_days.map(day => hours_body(`{"tue":["07:00","19:00"],"mon":` + day + "}")) {
      expect manager.put("/hours", body).status() == 400
    }

    kill()
    start([])
    expect ann.get("/hours").json_at("hours") == usual_hours()
  })
}

test "one car has the charger for the night, unless the hours are removed" {
  with_server(() => {
    office = office_at_six("blue", 5_000)
    _ = add_car(office.max, "red", 5_000)
    anns = book_morning(office.ann, 150)
    expect is_confirmed_on(anns, "blue") and anns.int_at("trip.projected.departure_wh") == 40_000
    expect moves(anns) == ["01 18:00 +blue", "02 07:00 -blue"]
    expect is_refused(book_morning(office.bo, 150))

    expect office.max.delete("/hours").status() == 200
    expect is_confirmed_on(book_morning(office.bo, 150), "red")
    expect look_up(office.ann, id_of(anns)) == "confirmed on blue until 02 12:00"
  })
}

test "cables are swapped at closing time" {
  with_server(() => {
    office = office_at_six("blue", 5_000)
    anns = book_morning(office.ann, 300)
    _ = add_car(office.max, "red", 5_001)
    expect is_refused(book_morning(office.bo, 41))
    bos = book_morning(office.bo, 40)
    expect is_confirmed_on(bos, "red") and bos.int_at("trip.projected.departure_wh") == 8_001
    expect moves(bos) == ["01 18:00 +red", "01 19:00 -red +blue", "02 07:00 -blue"]
    expect look_up(office.ann, id_of(anns)) == "confirmed on blue until 02 12:00"
  })
}

test "a car whose trip is canceled at night stays on its charger, and that charge counts" {
  with_server(() => {
    office = office_at_six("blue", 5_000)
    id = id_of(book_morning(office.ann, 300))
    _ = add_car(office.max, "red", 5_000)

    skip_to("01 21:00")
    canceled = office.ann.post("/trips/{id}/cancel", "")
    expect canceled.text_at("plan.plugged_in.bay") == "blue"
      and moves(canceled) == ["02 07:00 -blue"]
    bos = book_trip(office.bo, "02 05:00", "02 06:00", 200)
    expect is_confirmed_on(bos, "blue") and moves(bos) == ["02 05:00 -blue"]
    expect is_refused(book_trip(office.ann, "02 05:00", "02 06:00", 20))
  })
}

test "a plan counts on a driver to plug in at night once they've left, even if they're early" {
  with_server(() => {
    office = office_at_six("red", 20_000)
    id = id_of(book_trip(office.ann, "01 18:00", "01 21:00", 100))
    expect is_refused(book_morning(office.bo, 200))
    expect take_car(office.ann, id).status() == 200
    bos = book_morning(office.bo, 200)
    expect is_confirmed_on(bos, "red") and moves(bos) == ["01 21:00 +red", "02 07:00 -red"]

    skip_to("01 20:00")
    back = return_car(office.ann, id, 5_000)
    again = office.max.post("/plan", "")
    expect back.text_at("plan.plugged_in.bay") == "red" and again.text_at("plugged_in.bay") == "red"
    expect again.text_at("as_of") == back.text_at("plan.as_of")
    trip = office.bo.get("/trips/{id_of(bos)}")
    expect trip.text_at("status") == "confirmed" and trip.int_at("projected.departure_wh") == 38_000
  })
}

test "a charger isn't promised at night until the car that's on it has left" {
  with_server(() => {
    office = office_at_six("blue", 5_000)
    anns = id_of(book_trip(office.ann, "01 22:00", "02 12:00", 100))
    _ = add_car(office.max, "red", 40_000)
    bos = id_of(book_trip(office.bo, "01 18:00", "01 22:30", 300))
    expect moves(take_car(office.bo, bos)) == ["01 18:00 +blue", "01 22:00 -blue"]
    expect is_refused(book_morning(office.max, 200))

    for when in ["01 22:00", "01 22:10"] {
      skip_to(when)
      for waiting in [office.ann.get("/plan"), office.max.post("/plan", "")] {
        expect waiting.text_at("plugged_in.bay") == "blue"
        expect moves(waiting, "cable_moves") == ["02 07:00 -blue"]
      }

      expect is_refused(book_morning(office.max, 200))
    }

    skip_to("01 22:15")
    expect take_car(office.ann, anns).json_at("plan.plugged_in") == "\{}"
    booked = book_morning(office.max, 200)
    expect is_confirmed_on(booked, "red") and booked.int_at("trip.projected.departure_wh") == 35_500
    expect moves(booked) == ["01 22:15 -blue", "01 22:30 +red", "02 07:00 -red"]
  })
}

test "a departure's own plan gives the night to a trip that was waiting for it" {
  with_server(() => {
    office = office_at_six("red", 40_000)
    anns = id_of(book_trip(office.ann, "01 18:00", "01 21:00", 100))
    bos = book_morning(office.bo, 200)
    _ = office.max.post("/cars/red/readings", `{"charge_wh":20000}`)
    expect look_up(office.bo, id_of(bos)) == "at_risk (low_charge) on red until 02 12:00"
    expect moves(take_car(office.ann, anns)) == ["01 21:00 +red", "02 07:00 -red"]
    expect look_up(office.bo, id_of(bos)) == "confirmed on red until 02 12:00"
  })
}

test "new hours put at risk only the trip whose car can't be plugged in" {
  with_server(() => {
    office = office_at_six("blue", 5_000)
    _ = office.max.delete("/hours")
    anns = book_morning(office.ann, 150)
    _ = add_car(office.max, "red", 5_000)
    bos = book_morning(office.bo, 150)
    expect moves(bos).has("01 22:41 -blue +red")

    set = office.max.put("/hours", usual_hours())
    expect set.int_at("plan.trips_at_risk.size") == 1
    expect set.text_at("plan.trips_at_risk.0.trip") == id_of(bos)
    expect look_up(office.ann, id_of(anns)) == "confirmed on blue until 02 12:00"
    expect look_up(office.bo, id_of(bos)) == "at_risk (low_charge) on red until 02 12:00"

    _ = office.max.delete("/hours")
    expect look_up(office.ann, id_of(anns)) == "confirmed on blue until 02 12:00"
    expect look_up(office.bo, id_of(bos)) == "confirmed on red until 02 12:00"
  })
}

// Leaves the data as if a build with other clock rules had saved it.
fn save_other_clock_rules() {
  with saved_state.Store = database.open() {
    database.change(rules.no_caller(), (state, _) => state.clock_rules = tzdata.tzif("Asia/Tokyo"))
    database.close()
  }
}

fn rebuilt_server() -> u8 {
  if Env.get("OLD_CLOCKS") is not none {
    save_other_clock_rules() catch _ { return 1 }
  }

  main.main()
}

test "a start only makes a new plan if the zone's clock rules have changed" {
  manager: List<Str> = ["MANAGER_NAME=max", "MANAGER_PASSWORD=max password"]
  scenarios.run(rebuilt_server, settings: manager, () => {
    office = office_at_six("red", 40_000)
    _ = take_car(office.ann, id_of(book_trip(office.ann, "01 18:00", "01 19:00", 10)))
    bos = book_morning(office.bo, 10)
    _ = add_car(office.max, "blue", 40_000)

    // Any new plan would move Bo's trip off the late car.
    skip_to("01 20:00")
    start([])
    expect look_up(office.bo, id_of(bos)) == "at_risk (car_not_back) on red until 02 12:00"
    start(["OLD_CLOCKS=1"])
    expect look_up(office.bo, id_of(bos)) == "confirmed on blue until 02 12:00"
  })
}

test "after the holidays, charging begins when the office opens in summer time" {
  with_server(() => {
    skip_to("25 20:00")
    manager = sign_in_as("max")
    ann = hire(manager, "ann")
    _ = manager.put("/chargers/bay", `{"power_w":3000}`)
    _ = manager.put("/hours", with_holidays(`["2027-03-26","2027-03-29"]`))
    _ = add_car(manager, "red", 5_001)
    expect is_refused(book_trip(ann, "30 07:00", "30 12:00", 41))
    expect is_confirmed_on(book_trip(ann, "30 07:00", "30 12:00", 40), "red")

    red = manager.get("/cars/red")
    expect red.text_at("schedule.0.charger") == "bay"
    expect red.text_at("schedule.0.starts") == utc("30 06:00")
    expect red.text_at("schedule.0.ends") == utc("30 07:00")
  })
}

test "hours that leave the office shut leave the cables where they are" {
  with_server(() => {
    office = office_at_six("blue", 5_000)
    _ = office.max.delete("/hours")
    _ = book_morning(office.ann, 150)
    _ = add_car(office.max, "red", 5_000)
    bos = book_morning(office.bo, 150)

    skip_to("01 23:00")
    set = office.max.put("/hours", usual_hours())
    expect set.text_at("plan.plugged_in.bay") == "red" and moves(set) == ["02 07:00 -red"]
    expect set.json_at("plan.trips_at_risk") == "[]"
    expect look_up(office.bo, id_of(bos)) == "confirmed on red until 02 12:00"
  })
}

test "a car whose driver never comes is on its charger until opening, even after a restart" {
  with_server(() => {
    office = office_at_six("blue", 5_000)
    anns = book_trip(office.ann, "01 22:00", "01 23:00", 100)
    skip_to("01 22:30")
    if each(false, true) { _ = office.max.post("/plan", "") }
    kill()
    start([])

    skip_to("02 03:00")
    expect look_up(office.ann, id_of(anns)) == "missed until 23:00"
    expect office.ann.get("/plan").text_at("plugged_in.bay") == "blue"
    skip_to("02 07:00")
    expect moves(office.ann.get("/plan"), "cable_moves") == ["02 07:00 -blue"]
    skip_to("02 07:01")
    expect office.ann.get("/plan").json_at("plugged_in") == "\{}"
  })
}

test "a manager unplugs a car at night by removing it or its charger, or taking it out of service" {
  with_server(() => {
    office = office_at_six("blue", 5_000)
    id = id_of(book_morning(office.ann, 300))
    skip_to("01 20:00")
    _ = office.ann.post("/trips/{id}/cancel", "")

    skip_to("01 21:00")
    reply = match each(0..3) {
      0 => office.max.delete("/cars/blue")
      1 => office.max.delete("/chargers/bay")
      else => office.max.patch("/cars/blue", `{"in_service":false}`)
    }

    expect moves(reply) == ["01 21:00 -blue"]

    // Putting them back doesn't plug it in again.
    _ = add_car(office.max, "blue", 5_000)
    _ = office.max.patch("/cars/blue", `{"in_service":true}`)
    expect office.max.put("/chargers/bay", `{"power_w":3000}`).json_at("plan.plugged_in") == "\{}"
    expect is_refused(book_morning(office.ann, 300))
  })
}

test "of two drivers who come back late and empty at once, one is told to plug in" {
  with_server(() => {
    office = office_at_six("blue", 40_000)
    _ = add_car(office.max, "red", 40_000)
    drivers = [office.ann, office.bo]
    ids = drivers.map(driver => id_of(book_trip(driver, "01 18:00", "01 21:00", 10)))
    for at, driver in drivers {
      _ = book_morning(driver, 100)
      _ = take_car(driver, ids[at])
    }

    skip_to("01 21:20")
    replies =
      simulate(only: [], () => tasks.map_index(2, at => return_car(drivers[at], ids[at], 0)))
    told = replies.filter(it => it.json_at("plan.plugged_in").contains(it.text_at("trip.car")))
    expect told.size == 1
    expect office.max.post("/plan", "").text_at("plugged_in.bay") == told[0].text_at("trip.car")
  })
}
