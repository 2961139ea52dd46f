// Scenes in which the car on the charger could wait, and another can't.
import server/scenarios { Reply, TestClient }
import ./scenes {
  Office, add_car, book_trip, id_of, is_confirmed_on, is_refused, keep_car, look_up, open_office,
  return_car, skip_to, take_car, usual_hours, with_server,
}

with scenarios

// Blue is empty, and its 400 km take 881 minutes at the charger.
fn book_blue(office: Office, driver: TestClient, departs: Str, returns: Str) -> Reply {
  blue = `{"name":"blue","charge_wh":0,"capacity_wh":60000,"reserve_wh":4000,"wh_per_km":100,`
    + `"max_charge_w":12000}`
  expect office.max.post("/cars", blue).status() == 201
  booked = book_trip(driver, departs, returns, 400)
  expect is_confirmed_on(booked, "blue")
  booked
}

fn has_no_risk(reply: Reply) -> Bool { reply.json_at("plan.trips_at_risk") == "[]" }

test "after a low reading, a car that leaves on Wednesday gives up Monday morning" {
  with_server(() => {
    office = open_office()
    bos = book_blue(office, office.bo, "03 09:00", "04 17:00")
    _ = add_car(office.max, "red", 20_000)
    first = book_trip(office.ann, "01 13:00", "04 09:00", 50)
    second = book_trip(office.ann, "04 09:00", "04 11:00", 100)
    expect has_no_risk(office.max.post("/cars/red/readings", `{"charge_wh":10000}`))
    expect [bos, first, second].map(it => look_up(office.max, id_of(it))) == [
      "confirmed on blue until 04 17:00",
      "confirmed on red until 04 09:00",
      "confirmed on red until 04 11:00",
    ]
  })
}

test "a car that can wait gives a booking all the time that the booked car is parked" {
  with_server(() => {
    office = open_office()
    _ = book_blue(office, office.bo, "03 09:00", "04 17:00")
    _ = add_car(office.max, "red", 10_000)
    _ = book_trip(office.ann, "01 13:00", "04 09:00", 50)
    expect is_refused(book_trip(office.ann, "04 09:00", "04 11:00", 130))
    booked = book_trip(office.ann, "04 09:00", "04 11:00", 129)
    expect is_confirmed_on(booked, "red") and has_no_risk(booked)
  })
}

test "a car that can wait gives way for an extension" {
  with_server(() => {
    office = open_office()
    _ = book_blue(office, office.bo, "03 09:00", "04 17:00")
    _ = add_car(office.max, "red", 10_000)
    id = id_of(book_trip(office.ann, "01 13:00", "03 09:00", 50))
    expect is_confirmed_on(book_trip(office.ann, "04 09:00", "04 11:00", 100), "red")
    kept = keep_car(office.ann, id, "04 09:00")
    expect kept.status() == 200 and has_no_risk(kept)
  })
}

// Blue is on the charger when Ann brings red back low, three hours before Bo's 100 km. Returns the
// reply to that, and Bo's trip.
fn come_back_low(office: Office, blue_departs: Str, blue_returns: Str) -> (Reply, Reply) {
  _ = add_car(office.max, "red", 40_000)
  anns = id_of(book_trip(office.ann, "01 09:00", "01 10:00", 50))
  _ = take_car(office.ann, anns)
  bos = id_of(book_trip(office.bo, "01 13:00", "01 15:00", 100))
  maxs = book_blue(office, office.max, blue_departs, blue_returns)
  skip_to("01 10:00")
  back = return_car(office.ann, anns, 3_000)
  expect look_up(office.max, id_of(maxs)) == "confirmed on blue until {blue_returns}"
  (back, office.bo.get("/trips/{bos}"))
}

test "a trip that stays at risk gets the charger from a car that leaves next week" {
  with_server(() => {
    office = open_office()
    if each(false, true) {
      expect office.max.put("/hours", usual_hours()).status() == 200
    }

    (back, bos) = come_back_low(office, "08 09:00", "08 11:00")
    expect back.text_at("plan.plugged_in.bay") == "red"
    expect ["status", "car", "risk"].map(it => bos.text_at(it)) == ["at_risk", "red", "low_charge"]
    expect bos.json_at("projected") == `{"departure_wh":12000,"return_wh":2000,"shortfall_wh":2001}`
  })
}

test "a trip that stays at risk gets just the hour that a car which leaves tonight can spare" {
  with_server(() => {
    (_, bos) = come_back_low(open_office(), "02 00:41", "02 02:41")
    expect bos.json_at("projected") == `{"departure_wh":6000,"return_wh":0,"shortfall_wh":8001}`
  })
}

test "bookings that are three months off don't stand in the way of today's" {
  with_server(() => {
    office = open_office()
    _ = book_blue(office, office.bo, "08 09:00", "08 11:00")
    _ = add_car(office.max, "red", 10_000)
    for (departs, returns, distance_km) in [
      ("05-31 09:00", "05-31 11:00", 350),
      ("05-31 09:00", "05-31 11:00", 550),
      ("06-01 03:00", "06-05 09:00", 50),
      ("06-05 09:00", "06-05 11:00", 300),
      ("06-03 09:00", "06-06 09:00", 500),
    ] {
      expect book_trip(office.bo, departs, returns, distance_km).status() == 201
    }

    booked = book_trip(office.ann, "01 13:00", "01 15:00", 100)
    expect is_confirmed_on(booked, "red") and has_no_risk(booked)
  })
}

test "a few cars that all want two odd chargers are refused in good time" {
  with_server(() => {
    office = open_office()
    _ = office.max.put("/chargers/bay", `{"power_w":6000}`)
    _ = office.max.put("/chargers/slow", `{"power_w":1055}`)
    for i in 0..11 { _ = add_car(office.max, "car-{i}", 9_000) }

    // The chargers have 42,330 Wh for them by then, and each needs 10,001.
    for _ in 0..4 {
      expect book_trip(office.ann, "01 15:00", "01 16:00", 150).status() == 201
    }

    expect is_refused(book_trip(office.ann, "01 15:00", "01 16:00", 150))
  })
}
