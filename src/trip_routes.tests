import tasks
import server/saved_state
import server/scenarios { Reply, TestClient }
import ./samples { busy_fleet, hour, hours }
import ./scenes {
  add_car, book_trip, hire, id_of, is_confirmed_on, look_up, open_depot, open_office, refusal,
  return_car, risks, skip_to, take_car, utc, with_server,
}

with scenarios

test "a booking gets a car and the charger time that it needs" {
  with_server(() => {
    manager = open_depot([("red", 4_000)])
    ann = hire(manager, "ann")
    booked = book_trip(ann, "12:00", "14:00", 110)
    expect booked.status() == 201 and booked.text_at("trip.status") == "confirmed"
    expect booked.text_at("trip.car") == "red" and booked.text_at("trip.departs") == utc("12:00")
    expect 4_000 < booked.int_at("trip.projected.return_wh") <= 4_100
    expect booked.text_at("plan.cable_moves.0.plug_in") == "red"
    expect booked.text_at("plan.cable_moves.1.at") == utc("10:51")
    expect manager.get("/cars/red").text_at("schedule.1.trip") == id_of(booked)
  })
}

test "a refusal says why, and books nothing" {
  with_server(() => {
    ann = hire(open_depot([("red", 4_000)]), "ann")
    expect book_trip(ann, "20:00", "21:00", 360).text_at("error") == "beyond_range"
    expect book_trip(ann, "10:00", "11:00", 61).text_at("error") == "no_charging_time"
    expect book_trip(ann, "10:00", "11:00", 50).status() == 201
    expect book_trip(ann, "10:59", "12:00", 1).text_at("error") == "no_car_free"
    expect book_trip(ann, "08:00", "09:30", 1).text_at("field") == "departs"
    expect book_trip(ann, "13:00", "13:00", 1).text_at("field") == "returns"
    expect book_trip(ann, "13:00", "14:00", 0).text_at("field") == "distance_km"
    far = `{"departs":"9999-01-01T00:00:00Z","returns":"9999-01-02T00:00:00Z","distance_km":1}`
    expect ann.post("/trips", far).text_at("field") == "returns"
    expect ann.get("/trips").int_at("trips.size") == 1
  })
}

test "only its employee and a manager see a booking" {
  with_server(() => {
    manager = open_depot([("red", 40_000)])
    (ann, bo) = (hire(manager, "ann"), hire(manager, "bo"))
    id = id_of(book_trip(ann, "10:00", "11:00", 10))
    expect bo.get("/trips/{id}").status() == 404 and bo.get("/trips").int_at("trips.size") == 0
    expect manager.get("/trips").text_at("trips.0.id") == id
    expect ann.get("/trips/{id}").status() == 200
  })
}

test "of three people who want the only charger at once, one gets it" {
  with_server(() => {
    manager = open_depot([("red", 4_000), ("blue", 4_000), ("green", 4_000)])
    people = ["ann", "bo", "cy"].map(name => hire(manager, name))
    replies =
      simulate(only: [], () => tasks.map_index(3, i => book_trip(people[i], "10:00", "11:00", 40)))
    expect replies.map(reply => reply.status()).sorted() == [201, 409, 409]
  })
}

test "a trip leaves no earlier than it's booked, and is returned once" {
  with_server(() => {
    ann = hire(open_depot([("red", 40_000)]), "ann")
    id = id_of(book_trip(ann, "10:00", "11:00", 10))
    expect take_car(ann, id).text_at("error") == "too_early"
    expect return_car(ann, id, 39_000).text_at("message") == "the trip's status is confirmed"
    skip_to("10:00")
    expect take_car(ann, id).text_at("trip.status") == "under_way"
    expect take_car(ann, id).status() == 409
    expect ann.get("/cars").text_at("cars.0.status") == "away"
    expect return_car(ann, id, 40_001).status() == 400
    expect return_car(ann, id, 39_000).int_at("trip.returned.charge_wh") == 39_000
    expect return_car(ann, id, 100).status() == 409
    expect ann.get("/cars").int_at("cars.0.charge_wh") == 39_000
  })
}

test "a low reading on return gives cables to move and trips at risk" {
  with_server(() => {
    manager = open_depot([("red", 40_000)])
    (ann, bo) = (hire(manager, "ann"), hire(manager, "bo"))
    first = id_of(book_trip(ann, "09:00", "11:00", 100))
    second = id_of(book_trip(bo, "12:00", "15:00", 200))
    expect take_car(ann, first).json_at("plan.cable_moves") == "[]"

    skip_to("11:00")
    returned = return_car(ann, first, 10_000)
    expect returned.json_at("plan.cable_moves")
      == `[`
        + `{"at":"2027-03-01T11:00:00Z","charger":"bay","plug_in":"red"},`
        + `{"at":"2027-03-01T12:00:00Z","charger":"bay","unplug":"red"}]`
    expect returned.text_at("plan.trips_at_risk.0.trip") == second
    expect returned.int_at("plan.trips_at_risk.0.shortfall_wh") == 8_001
    seen_by_bo = bo.get("/trips/{second}")
    expect seen_by_bo.text_at("risk") == "low_charge"
    expect not returned.contains(seen_by_bo.text_at("employee"))

    skip_to("11:30")
    expect bo.get("/cars").int_at("cars.0.charge_wh") == 13_000
    expect bo.get("/plan").text_at("plugged_in.bay") == "red"
    skip_to("12:00")
    expect take_car(bo, second).text_at("error") == "low_charge"
    expect bo.post("/trips/{second}/depart?accept_low_charge=true", "").status() == 200
  })
}

test "the next driver is told that a car is late, and gets another if there is one" {
  with_server(() => {
    manager = open_depot([("red", 40_000)])
    (ann, bo) = (hire(manager, "ann"), hire(manager, "bo"))
    first = id_of(book_trip(ann, "09:00", "10:00", 10))
    second = id_of(book_trip(bo, "10:30", "12:00", 10))
    _ = take_car(ann, first)

    skip_to("10:30")
    expect look_up(ann, first) == "overdue on red until 10:00"
    expect bo.get("/plan").json_at("overdue_cars") == `["red"]`
    expect look_up(bo, second) == "at_risk (car_not_back) on red until 12:00"
    expect take_car(bo, second).text_at("error") == "car_not_back"
    _ = add_car(manager, "blue", 40_000)
    expect take_car(bo, second).text_at("trip.car") == "blue"
  })
}

test "for its first 30 minutes, a plan counts on an overdue car coming back at once" {
  with_server(() => {
    manager = open_depot([("red", 30_000)])
    ann = hire(manager, "ann")
    first = id_of(book_trip(ann, "09:00", "10:00", 100))
    second = id_of(book_trip(ann, "14:00", "16:00", 300))  // It needs 141 minutes.
    _ = take_car(ann, first)
    _ = add_car(manager, "blue", 20_000)

    skip_to("10:29")
    expect look_up(ann, second) == "at_risk (low_charge) on red until 16:00"
    expect manager.post("/plan", "").json_at("trips_at_risk") == "[]"
    expect look_up(ann, second) == "confirmed on red until 16:00"

    // The spare then gets the charger that was kept for the late car.
    skip_to("10:30")
    moved = manager.post("/plan", "")
    expect moved.json_at("trips_at_risk") == "[]" and moved.text_at("plugged_in.bay") == "blue"
    expect look_up(ann, second) == "confirmed on blue until 16:00"
  })
}

// Ann is out in red, which is due back at 10:00, and Bo's trip is the next on it.
data LateCar { manager: TestClient, ann: TestClient, bo: TestClient, anns: Text, bos: Text }

fn late_car(departs: Str, returns: Str, distance_km: Int) -> LateCar {
  manager = open_depot([("red", 40_000)], power_w: 12_000)
  (ann, bo) = (hire(manager, "ann"), hire(manager, "bo"))
  anns = id_of(book_trip(ann, "09:00", "10:00", 10))
  expect take_car(ann, anns).status() == 200
  bos = id_of(book_trip(bo, departs, returns, distance_km))
  LateCar { manager, ann, bo, anns, bos }
}

test "a car that's 30 minutes late gives up its next trip, in time to charge a spare" {
  with_server(() => {
    late = late_car("16:00", "18:00", 300)
    _ = add_car(late.manager, "blue", 5_000)
    skip_to("10:29:59")
    expect look_up(late.bo, late.bos) == "confirmed on red until 18:00"
    skip_to("10:30:00")
    expect look_up(late.bo, late.bos) == "at_risk (car_not_back) on red until 18:00"
    expect late.manager.post("/plan", "").text_at("plugged_in.bay") == "blue"
    expect look_up(late.bo, late.bos) == "confirmed on blue until 18:00"

    skip_to("16:00")
    taken = take_car(late.bo, late.bos)
    expect taken.text_at("trip.status") == "under_way" and taken.text_at("trip.car") == "blue"
  })
}

test "a car that's less than 30 minutes late keeps its next trip" {
  with_server(() => {
    late = late_car("16:00", "18:00", 300)
    _ = add_car(late.manager, "blue", 5_000)
    skip_to("10:15")
    expect late.manager.post("/plan", "").status() == 200
    expect look_up(late.bo, late.bos) == "confirmed on red until 18:00"
    skip_to("10:20")
    expect return_car(late.ann, late.anns, 39_000).status() == 200
    expect look_up(late.bo, late.bos) == "confirmed on red until 18:00"
  })
}

test "with no spare, a late car's trip is at risk until the car is back" {
  with_server(() => {
    late = late_car("16:00", "18:00", 300)
    skip_to("10:30")
    expect late.manager.post("/plan", "").text_at("trips_at_risk.0.trip") == late.bos
    expect look_up(late.bo, late.bos) == "at_risk (car_not_back) on red until 18:00"
    skip_to("12:00")
    expect return_car(late.ann, late.anns, 39_000).status() == 200
    expect look_up(late.bo, late.bos) == "confirmed on red until 18:00"
  })
}

test "a late car's trip is only at risk once it leaves in less than 24 hours" {
  with_server(() => {
    late = late_car("02 11:00", "02 12:00", 10)
    _ = add_car(late.manager, "blue", 5_000)
    skip_to("11:00:00")
    expect late.manager.post("/plan", "").status() == 200
    expect look_up(late.bo, late.bos) == "confirmed on red until 02 12:00"
    skip_to("11:00:01")
    expect look_up(late.bo, late.bos) == "at_risk (car_not_back) on red until 02 12:00"
  })
}

test "a driver who comes in the second that the car is due back gets another" {
  with_server(() => {
    manager = open_depot([("red", 40_000)])
    (ann, bo) = (hire(manager, "ann"), hire(manager, "bo"))
    first = id_of(book_trip(ann, "09:00", "10:00", 10))
    second = id_of(book_trip(bo, "10:00", "11:00", 10))
    _ = take_car(ann, first)
    _ = add_car(manager, "blue", 40_000)

    skip_to("10:00")
    taken = take_car(bo, second)
    expect taken.status() == 200
    expect taken.text_at("trip.car") == "blue" and taken.text_at("plan.as_of") == utc("10:00")
    expect look_up(ann, first) == "overdue on red until 10:00"
  })
}

test "a driver gets a free car, however many earlier trips are beyond help" {
  var state = busy_fleet(0, long: hours(0, 9), short: hours(1, 2))
  state.bookings.put("short", Private("ann", Booking { span: hours(1, 2), distance_km: 10 }))

  ann = access.writer_for(saved_state.fake_tx("ann", hour(1)))
  expect start_trip(edit state, ann, "short", false, hour(1)).trip.car == "free00"
}

test "a trip that nobody takes is missed, and uses no charge" {
  with_server(() => {
    ann = hire(open_depot([("red", 40_000)]), "ann")
    id = id_of(book_trip(ann, "10:00", "11:00", 300))
    skip_to("11:00")
    expect take_car(ann, id).status() == 409
    expect book_trip(ann, "11:00", "12:00", 300).int_at("trip.projected.departure_wh") == 40_000
    expect look_up(ann, id) == "missed until 11:00"
  })
}

test "setting the clock back doesn't promise a car that's out" {
  with_server(() => {
    ann = hire(open_depot([("red", 40_000)]), "ann")
    skip_to("12:00")
    id = id_of(book_trip(ann, "12:00", "13:00", 10))
    _ = take_car(ann, id)
    skip_to("10:00")
    expect book_trip(ann, "10:00", "11:00", 10).text_at("error") == "no_car_free"
    expect return_car(ann, id, 39_000).status() == 200
  })
}

test "canceling a trip frees its car and its charger" {
  with_server(() => {
    manager = open_depot([("red", 4_000)])
    (ann, bo) = (hire(manager, "ann"), hire(manager, "bo"))
    id = id_of(book_trip(ann, "12:00", "13:00", 100))
    expect manager.delete("/cars/red").text_at("error") == "has_trips"
    skip_to("09:30")
    expect bo.post("/trips/{id}/cancel", "").status() == 404
    canceled = ann.post("/trips/{id}/cancel", "")
    expect canceled.text_at("trip.status") == "canceled"
    expect canceled.json_at("plan.cable_moves")
      == `[{"at":"2027-03-01T09:30:00Z","charger":"bay","unplug":"red"}]`
    expect ann.post("/trips/{id}/cancel", "").status() == 409
    expect book_trip(bo, "12:00", "13:00", 100).status() == 201
  })
}

test "a plan still says to unplug a car, if an earlier one was made in the same second" {
  with_server(() => {
    manager = open_depot([("red", 4_000)])
    ann = hire(manager, "ann")
    id = id_of(book_trip(ann, "12:00", "13:00", 100))
    skip_to("09:30")
    _ = manager.post("/cars/red/readings", `{"charge_wh":4000}`)
    canceled = ann.post("/trips/{id}/cancel", "")
    unplug = `[{"at":"2027-03-01T09:30:00Z","charger":"bay","unplug":"red"}]`
    expect canceled.json_at("plan.cable_moves") == unplug
    expect manager.get("/plan").json_at("cable_moves") == unplug
  })
}

test "nobody is asked to plug in a car that's still out" {
  with_server(() => {
    ann = hire(open_depot([("red", 30_000)]), "ann")
    first = id_of(book_trip(ann, "09:00", "10:00", 100))
    _ = book_trip(ann, "14:00", "16:00", 300)
    expect take_car(ann, first).text_at("plan.cable_moves.0.at") == utc("10:00")

    skip_to(each("10:00", "10:30"))
    late = ann.get("/plan")
    expect late.json_at("plugged_in") == "\{}" and late.json_at("cable_moves") == "[]"

    back = return_car(ann, first, 5_000)
    expect back.text_at("plan.cable_moves.0.at") == back.text_at("plan.as_of")
    expect back.text_at("plan.cable_moves.0.plug_in") == "red"
    expect back.text_at("plan.plugged_in.bay") == "red"
  })
}

// Returns the departure of each trip on a page.
fn departures(page: Reply) -> List<Text> {
  List.filled_by(page.int_at("trips.size"), at => page.text_at("trips.{at}.departs"))
}

test "trips are listed in pages, with the latest booked first" {
  with_server(() => {
    office = open_office([("red", 40_000)], power_w: 6_000)
    for clock in [10, 12, 14] {
      _ = book_trip(office.ann, "{clock}:00", "{clock + 1}:00", 10)
    }

    _ = book_trip(office.bo, "16:00", "17:00", 10)

    first = office.ann.get("/trips?limit=2")
    expect departures(first) == [utc("14:00"), utc("12:00")]
    last = office.ann.get("/trips?limit=2&from={first.text_at("next").percent_encode()}")
    expect departures(last) == [utc("10:00")] and not last.body.contains(`"next"`)
    expect departures(office.max.get("/trips?limit=2")) == [utc("16:00"), utc("14:00")]
    expect [200, 0, 201].map(it => office.ann.get("/trips?limit={it}").status()) == [200, 400, 400]
  })
}

test "a departure may be five minutes past, and no more" {
  with_server(() => {
    ann = open_office([("red", 40_000)], power_w: 6_000).ann
    skip_to("09:00:00")
    refused = book_trip(ann, "08:54:59", "10:00", 10)
    expect refused.status() == 400 and refused.text_at("field") == "departs"
    booked = book_trip(ann, "08:55:00", "10:00", 10)
    expect is_confirmed_on(booked, "red") and booked.text_at("trip.departs") == utc("08:55:00")
  })
}

test "a trip that's only at risk for a later one's sake leaves without accepting a low charge" {
  with_server(() => {
    office = open_office([("red", 40_000)], power_w: 6_000)
    anns = id_of(book_trip(office.ann, "10:00", "11:00", 10))
    bos = id_of(book_trip(office.bo, "11:00", "12:00", 300))
    _ = office.max.delete("/chargers/bay")
    reading = office.max.post("/cars/red/readings", `{"charge_wh":10000}`)
    expect risks(reading) == [(anns, "later_trip_short", 0), (bos, "low_charge", 25_001)]
    skip_to("10:00")
    expect take_car(office.ann, anns).status() == 200
  })
}

test "nobody leaves in a car that's out of service, until it's put back" {
  with_server(() => {
    office = open_office([("red", 40_000)], power_w: 6_000)
    id = id_of(book_trip(office.ann, "10:00", "11:00", 10))
    _ = office.max.patch("/cars/red", `{"in_service":false}`)
    expect look_up(office.ann, id) == "at_risk (car_out_of_service) on red until 11:00"

    skip_to("10:00")
    for query in ["", "?accept_low_charge=true"] {
      expect refusal(office.ann.post("/trips/{id}/depart{query}", "")) == "409 car_out_of_service"
    }

    _ = office.max.patch("/cars/red", `{"in_service":true}`)
    expect look_up(office.ann, id) == "confirmed on red until 11:00"
    expect take_car(office.ann, id).status() == 200
  })
}
