// Scenes in which a driver asks to keep the car for longer.
import tasks
import server/scenarios { Reply, TestClient, kill, start }
import ./scenes {
  add_car, book_trip, id_of, keep_car, look_up, open_office, refusal, return_car, skip_to, standing,
  take_car, utc, with_server,
}

with scenarios

// Plays a scene with a manager, Ann and Bo. Red is full, and the charger adds 50 Wh a minute.
fn with_red_car(scene: fn(TestClient, TestClient, TestClient)) {
  with_server(() => {
    office = open_office([("red", 40_000)])
    scene(office.max, office.ann, office.bo)
  })
}

test "a trip that's extended is only overdue from its new time, even after a restart" {
  with_red_car((_, ann, _) => {
    id = id_of(book_trip(ann, "09:00", "11:00", 50))
    _ = take_car(ann, id)
    skip_to("10:00")
    kept = keep_car(ann, id, "12:29:30")
    expect kept.status() == 200 and standing(kept) == "under_way on red until 12:30"
    expect id_of(kept) == id and kept.text_at("trip.departs") == utc("09:00")
    expect kept.int_at("trip.distance_km") == 50

    kill()
    start([])
    skip_to("12:29:59")
    expect look_up(ann, id) == "under_way on red until 12:30"
    expect ann.get("/plan").json_at("overdue_cars") == "[]"
    skip_to("12:30")
    expect look_up(ann, id) == "overdue on red until 12:30"
  })
}

test "an extension may run right up to the car's next departure" {
  with_red_car((manager, ann, bo) => {
    (anns, bos) =
      (id_of(book_trip(ann, "10:00", "11:00", 50)), id_of(book_trip(bo, "14:00", "16:00", 50)))
    (trip, plan) = (ann.get("/trips/{anns}"), ann.get("/plan"))
    expect refusal(keep_car(ann, anns, "14:00:01")) == "409 car_needed"
    expect ann.get("/trips/{anns}").body == trip.body and ann.get("/plan").body == plan.body

    expect standing(keep_car(ann, anns, "12:00")) == "confirmed on red until 12:00"
    expect standing(keep_car(ann, anns, "14:00")) == "confirmed on red until 14:00"
    expect look_up(bo, bos) == "confirmed on red until 16:00"
    expect bo.get("/trips/{bos}").int_at("projected.departure_wh") == 35_000
    expect refusal(book_trip(manager, "12:00", "13:00", 50)) == "409 no_car_free"
  })
}

test "an overdue trip that's extended is under way again, and its car takes bookings" {
  with_red_car((manager, ann, bo) => {
    anns = id_of(book_trip(ann, "09:00", "11:00", 50))
    _ = take_car(ann, anns)
    bos = id_of(book_trip(bo, "14:00", "16:00", 50))
    skip_to("11:40")
    expect look_up(ann, anns) == "overdue on red until 11:00"
    expect look_up(bo, bos) == "at_risk (car_not_back) on red until 16:00"
    expect keep_car(ann, anns, each("11:30", "11:40")).status() == 400

    kept = keep_car(ann, anns, "13:00")
    expect standing(kept) == "under_way on red until 13:00"
    expect look_up(bo, bos) == "confirmed on red until 16:00"
    expect kept.json_at("plan.overdue_cars") == "[]" and kept.json_at("plan.trips_at_risk") == "[]"
    expect standing(book_trip(manager, "17:00", "18:00", 50)) == "confirmed on red until 18:00"
  })
}

test "no confirmed trip changes cars to make room for an extension" {
  with_red_car((manager, ann, bo) => {
    (anns, bos) =
      (id_of(book_trip(ann, "10:00", "11:00", 50)), id_of(book_trip(bo, "14:00", "16:00", 50)))
    _ = add_car(manager, "blue", 40_000)
    expect refusal(keep_car(ann, anns, "15:00")) == "409 car_needed"
    expect look_up(ann, anns) == "confirmed on red until 11:00"
    expect look_up(bo, bos) == "confirmed on red until 16:00"
    _ = bo.post("/trips/{bos}/cancel", "")
    expect standing(keep_car(ann, anns, "15:00")) == "confirmed on red until 15:00"
  })
}

test "a manager may extend someone's trip, and another employee may not" {
  with_red_car((manager, ann, bo) => {
    booked = book_trip(ann, "10:00", "11:00", 50)
    id = id_of(booked)
    expect keep_car(bo, id, each("12:00", "10:30")).status() == 404
    expect keep_car(manager, id, "12:00").text_at("trip.employee")
      == booked.text_at("trip.employee")
    expect ann.get("/trips").text_at("trips.0.returns") == utc("12:00")
  })
}

test "an extension's new return has to be later than the old, and within 366 days" {
  with_red_car((_, ann, _) => {
    id = id_of(book_trip(ann, "10:00", "11:00", 50))
    expect keep_car(ann, id, "10:30").status() == 400 and keep_car(ann, id, "11:00").status() == 400
    path = "/trips/{id}/extend"
    expect ann.post(path, `{"returns":"2028-03-02T09:00:00Z"}`).status() == 400
    expect ann.post(path, `{}`).status() == 400
    expect look_up(ann, id) == "confirmed on red until 11:00"
    expect ann.post(path, `{"returns":"2028-03-01T09:00:00Z"}`).status() == 200
  })
}

test "the limits on an extension's new return hold to a fraction of a second" {
  with_red_car((_, ann, _) => {
    id = id_of(book_trip(ann, "09:00", "10:00", 50))
    _ = take_car(ann, id)
    skip_to("11:00:00.500")
    expect keep_car(ann, id, "11:00:00.400").status() == 400
    expect ann.post("/trips/{id}/extend", `{"returns":"2028-03-01T11:00:00.900Z"}`).status() == 400
    expect ann.post("/trips/{id}/extend", `{"returns":"2028-03-01T11:00:00.400Z"}`).status() == 200
  })
}

test "a trip that's returned, missed or canceled can't be extended" {
  with_red_car((_, ann, _) => {
    ids = [
      id_of(book_trip(ann, "09:00", "10:00", 50)),
      id_of(book_trip(ann, "10:00", "11:00", 50)),
      id_of(book_trip(ann, "12:00", "13:00", 50)),
    ]
    _ = take_car(ann, ids[0])
    skip_to("09:30")
    _ = return_car(ann, ids[0], 35_000)
    _ = ann.post("/trips/{ids[2]}/cancel", "")
    skip_to("11:00")
    expect look_up(ann, ids[1]) == "missed until 11:00"
    for id in ids {
      expect refusal(keep_car(ann, id, "14:00")) == "409 wrong_status"
    }
  })
}

test "an extension can't take the charger time that the next trip needs, even if that's at risk" {
  with_red_car((_, ann, bo) => {
    anns = id_of(book_trip(ann, "09:00", "10:00", 300))
    _ = take_car(ann, anns)
    bos = id_of(book_trip(bo, "14:00", "16:00", 119))  // It needs 119 minutes.
    skip_to(each("09:30", "11:00"))
    expect refusal(keep_car(ann, anns, "12:02")) == "409 car_needed"
    expect keep_car(ann, anns, "12:01").text_at("plan.cable_moves.0.at") == utc("12:01")
    expect look_up(bo, bos) == "confirmed on red until 16:00"
  })
}

test "a trip at risk goes to a spare for an extension, but not for one that's refused" {
  with_red_car((manager, ann, bo) => {
    anns = id_of(book_trip(ann, "09:00", "11:00", 50))
    _ = take_car(ann, anns)
    (soon, later) =
      (id_of(book_trip(bo, "11:30", "12:30", 50)), id_of(book_trip(bo, "14:00", "16:00", 50)))
    _ = add_car(manager, "blue", 40_000)
    skip_to("11:10")
    expect refusal(keep_car(ann, anns, "15:00")) == "409 car_needed"
    expect look_up(bo, soon) == "at_risk (car_not_back) on red until 12:30"
    expect standing(keep_car(ann, anns, "13:00")) == "under_way on red until 13:00"
    expect look_up(bo, soon) == "confirmed on blue until 12:30"
    expect look_up(bo, later) == "confirmed on red until 16:00"
  })
}

test "an extension past closing only counts on the driver to plug in once they've left" {
  with_red_car((manager, ann, bo) => {
    expect manager.put("/hours", `{"zone":"UTC","week":{"mon":["07:00","12:00"]}}`).status() == 200
    (anns, bos) =
      (id_of(book_trip(ann, "09:00", "11:00", 300)), id_of(book_trip(bo, "20:00", "21:00", 200)))
    expect refusal(keep_car(ann, anns, "13:00")) == "409 car_needed"
    _ = take_car(ann, anns)
    expect keep_car(ann, anns, "13:00").json_at("plan.cable_moves.0")
      == `{"at":"2027-03-01T13:00:00Z","charger":"bay","plug_in":"red"}`
    expect look_up(bo, bos) == "confirmed on red until 21:00"
  })
}

test "of an extension and a booking that want the car at once, one gets it" {
  with_red_car((_, ann, bo) => {
    id = id_of(book_trip(ann, "10:00", "11:00", 50))
    replies = simulate(only: [], () => tasks.map_index(2, at => {
      if at == 0 { keep_car(ann, id, "13:00") } else { book_trip(bo, "12:00", "14:00", 50) }
    }))

    expect (replies[0].status(), replies[1].status()) is (200, 409) | (409, 201)
  })
}
