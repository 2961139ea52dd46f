import tasks
import server/scenarios
import ./scenes { book_trip, hire, open_depot, today, with_server }

with scenarios

test "a booking gets a car and the charger time that it needs" {
  with_server(() => {
    ann = hire(open_depot([("red", 4_000)]), "ann")
    booked = book_trip(ann, "12:00", "14:00", 110)
    expect booked.status() == 201 and booked.text_at("trip.status") == "confirmed"
    expect booked.text_at("trip.car") == "red" and booked.text_at("trip.departs") == today("12:00")
    expect 4_000 < booked.int_at("trip.projected.return_wh") <= 4_100
    expect booked.text_at("plan.cable_moves.0.plug_in") == "red"
    expect booked.text_at("plan.cable_moves.1.at") == today("10:51")
    expect ann.get("/cars/red").text_at("schedule.1.trip") == booked.text_at("trip.id")
  })
}

test "a refusal says why, and books nothing" {
  with_server(() => {
    ann = hire(open_depot([("red", 4_000)]), "ann")
    expect book_trip(ann, "20:00", "21:00", 360).text_at("error") == "beyond_range"
    expect book_trip(ann, "10:00", "11:00", 61).text_at("error") == "no_charging_time"
    expect book_trip(ann, "10:00", "11:00", 50).status() == 201
    expect book_trip(ann, "10:59", "12:00", 1).text_at("error") == "no_car_free"
    expect book_trip(ann, "08:00", "09:30", 1).text_at("field") == "departs"
    expect book_trip(ann, "13:00", "13:00", 1).text_at("field") == "returns"
    expect book_trip(ann, "13:00", "14:00", 0).text_at("field") == "distance_km"
    far = `{"departs":"9999-01-01T00:00:00Z","returns":"9999-01-02T00:00:00Z","distance_km":1}`
    expect ann.post("/trips", far).text_at("field") == "returns"
    expect ann.get("/trips").int_at("trips.size") == 1
  })
}

test "only its employee and a manager see a booking" {
  with_server(() => {
    manager = open_depot([("red", 40_000)])
    (ann, bo) = (hire(manager, "ann"), hire(manager, "bo"))
    id = book_trip(ann, "10:00", "11:00", 10).text_at("trip.id")
    expect bo.get("/trips/{id}").status() == 404 and bo.get("/trips").int_at("trips.size") == 0
    expect manager.get("/trips").text_at("trips.0.id") == id
    expect ann.get("/trips/{id}").status() == 200
  })
}

test "of three people who want the only charger at once, one gets it" {
  with_server(() => {
    manager = open_depot([("red", 4_000), ("blue", 4_000), ("green", 4_000)])
    people = ["ann", "bo", "cy"].map(name => hire(manager, name))
    replies =
      simulate(only: [], () => tasks.map_index(3, i => book_trip(people[i], "10:00", "11:00", 40)))
    expect replies.map(reply => reply.status()).sorted() == [201, 409, 409]
  })
}
