// Scenes in which the car on the charger could wait, and another can't.
import json
import server/scenarios { Reply, TestClient }
import ./office_scenes {
  Office, book, empty_office, is_confirmed_on, is_refused, march, go_to, usual_hours,
}
import ./scenes { add_car, return_car, take_car, with_server }

with scenarios

// Blue is empty, and its 400 km take 881 minutes at the charger.
fn book_blue(office: Office, driver: TestClient, departs: Str, returns: Str) -> Reply {
  blue = `{"name":"blue","charge_wh":0,"capacity_wh":60000,"reserve_wh":4000,"wh_per_km":100,`
    + `"max_charge_w":12000}`
  expect office.max.post("/cars", blue).status() == 201
  booked = book(driver, departs, returns, 400)
  expect is_confirmed_on(booked, "blue")
  booked
}

// Returns how a booked trip stands now, as in "confirmed on red".
fn look_up(office: Office, booked: Reply) -> Text {
  trip = office.max.get("/trips/{booked.text_at("trip.id")}")
  "{trip.text_at("status")} on {trip.text_at("car")}"
}

fn has_no_risk(reply: Reply) -> Bool { reply.json_at("plan.trips_at_risk") == "[]" }

test "after a low reading, a car that leaves on Wednesday gives up Monday morning" {
  with_server(() => {
    office = empty_office()
    bos = book_blue(office, office.bo, "03 09:00", "04 17:00")
    _ = add_car(office.max, "red", 20_000)
    first = book(office.ann, "01 13:00", "04 09:00", 50)
    second = book(office.ann, "04 09:00", "04 11:00", 100)
    expect has_no_risk(office.max.post("/cars/red/readings", `{"charge_wh":10000}`))
    expect [bos, first, second].map(it => look_up(office, it))
      == ["confirmed on blue", "confirmed on red", "confirmed on red"]
  })
}

test "it does for a booking too, which can have all the time that its car is parked" {
  with_server(() => {
    office = empty_office()
    _ = book_blue(office, office.bo, "03 09:00", "04 17:00")
    _ = add_car(office.max, "red", 10_000)
    _ = book(office.ann, "01 13:00", "04 09:00", 50)
    expect is_refused(book(office.ann, "04 09:00", "04 11:00", 130))
    booked = book(office.ann, "04 09:00", "04 11:00", 129)
    expect is_confirmed_on(booked, "red") and has_no_risk(booked)
  })
}

test "and for an extension" {
  with_server(() => {
    office = empty_office()
    _ = book_blue(office, office.bo, "03 09:00", "04 17:00")
    _ = add_car(office.max, "red", 10_000)
    id = book(office.ann, "01 13:00", "03 09:00", 50).text_at("trip.id")
    expect is_confirmed_on(book(office.ann, "04 09:00", "04 11:00", 100), "red")
    later = json.object().put("returns", march("04 09:00")).finish()
    kept = office.ann.post("/trips/{id}/extend", later)
    expect kept.status() == 200 and has_no_risk(kept)
  })
}

// Blue is on the charger when Ann brings red back low, three hours before Bo's 100 km. Returns the
// reply to that, and Bo's trip.
fn come_back_low(office: Office, blue_departs: Str, blue_returns: Str) -> (Reply, Reply) {
  _ = add_car(office.max, "red", 40_000)
  anns = book(office.ann, "01 09:00", "01 10:00", 50).text_at("trip.id")
  _ = take_car(office.ann, anns)
  bos = book(office.bo, "01 13:00", "01 15:00", 100).text_at("trip.id")
  maxs = book_blue(office, office.max, blue_departs, blue_returns)
  go_to("01 10:00")
  back = return_car(office.ann, anns, 3_000)
  expect look_up(office, maxs) == "confirmed on blue"
  (back, office.bo.get("/trips/{bos}"))
}

test "a trip that stays at risk gets the charger from a car that leaves next week" {
  with_server(() => {
    office = empty_office()
    if each(false, true) {
      expect office.max.put("/hours", usual_hours()).status() == 200
    }

    (back, bos) = come_back_low(office, "08 09:00", "08 11:00")
    expect back.text_at("plan.plugged_in.bay") == "red"
    expect ["status", "car", "risk"].map(it => bos.text_at(it)) == ["at_risk", "red", "low_charge"]
    expect bos.json_at("projected") == `{"departure_wh":12000,"return_wh":2000,"shortfall_wh":2001}`
  })
}

test "it gets just the hour that a car which leaves tonight can spare" {
  with_server(() => {
    (_, bos) = come_back_low(empty_office(), "02 00:41", "02 02:41")
    expect bos.json_at("projected") == `{"departure_wh":6000,"return_wh":0,"shortfall_wh":8001}`
  })
}

// The times are in 2027, as in "05-31T09".
fn book_in_summer(employee: TestClient, departs: Str, returns: Str, distance_km: Int) -> Reply {
  body =
    json.object().put("departs", "2027-{departs}:00:00Z").put("returns", "2027-{returns}:00:00Z")
  employee.post("/trips", body.put("distance_km", distance_km).finish())
}

test "bookings that are three months off don't stand in the way of today's" {
  with_server(() => {
    office = empty_office()
    _ = book_blue(office, office.bo, "08 09:00", "08 11:00")
    _ = add_car(office.max, "red", 10_000)
    for (departs, returns, distance_km) in [
      ("05-31T09", "05-31T11", 350),
      ("05-31T09", "05-31T11", 550),
      ("06-01T03", "06-05T09", 50),
      ("06-05T09", "06-05T11", 300),
      ("06-03T09", "06-06T09", 500),
    ] {
      expect book_in_summer(office.bo, departs, returns, distance_km).status() == 201
    }

    booked = book(office.ann, "01 13:00", "01 15:00", 100)
    expect is_confirmed_on(booked, "red") and has_no_risk(booked)
  })
}

test "a few cars that all want two odd chargers are refused in good time" {
  with_server(() => {
    office = empty_office()
    _ = office.max.put("/chargers/bay", `{"power_w":6000}`)
    _ = office.max.put("/chargers/slow", `{"power_w":1055}`)
    for i in 0..11 { _ = add_car(office.max, "car-{i}", 9_000) }

    // The chargers have 42,330 Wh for them by then, and each needs 10,001.
    for _ in 0..4 {
      expect book(office.ann, "01 15:00", "01 16:00", 150).status() == 201
    }

    expect is_refused(book(office.ann, "01 15:00", "01 16:00", 150))
  })
}
