import ./samples { add_session, add_trip, hour, hours, minute, minutes, parked }

fn spans(car: Car) -> List<Span> { car.steps.entries.map(step => step.span) }

test "sessions that meet at one charger become one" {
  var car = parked(0)
  at_a = Session { charger: "a", power_w: 6_000 }
  car.add_session(hours(0, 1), at_a)
  car.add_session(hours(2, 3), at_a)
  car.add_session(hours(3, 4), Session { charger: "b", power_w: 6_000 })
  car.add_session(hours(1, 2), at_a)
  expect spans(car) == [hours(0, 3), hours(3, 4)]
}

test "giving up charger time splits a session, and leaves the trips" {
  var car = parked(0)
  add_session(edit car, "a", hours(0, 4), 6_000)
  add_trip(edit car, "t", hours(4, 5), 10)
  add_session(edit car, "a", hours(5, 7), 6_000)
  car.stop_charging(hours(1, 2))
  expect spans(car) == [hours(0, 1), hours(2, 4), hours(4, 5), hours(5, 7)]
  car.stop_charging(hours(2, 6))
  expect spans(car) == [hours(0, 1), hours(4, 5), hours(6, 7)]
}

test "finished sessions count, and a trip that nobody took doesn't" {
  var car = parked(1_000)
  add_session(edit car, "a", hours(0, 1), 6_000)
  add_trip(edit car, "missed", hours(1, 2), 10)
  add_session(edit car, "a", hours(2, 4), 6_000)
  car.advance(hour(3))
  expect car.charge_wh == 7_000 and spans(car) == [hours(2, 4)]
}

test "an overdue car doesn't charge" {
  var car = parked(9_000)
  add_trip(edit car, "out", hours(0, 1), 10, has_left: true)
  add_session(edit car, "a", hours(1, 2), 6_000)
  add_trip(edit car, "missed", hours(2, 3), 10)
  add_session(edit car, "a", hours(3, 4), 6_000)
  car.advance(minute(200))
  expect car.charge_wh == 9_000 and spans(car) == [hours(0, 1), minutes(200, 240)]
}

test "a reading replaces the charging before it" {
  var car = parked(1_000)
  add_session(edit car, "a", hours(0, 2), 6_000)
  car.record_reading(2_000, hour(1))
  expect car.charge_wh == 2_000 and spans(car) == [hours(1, 2)]
}

test "a larger battery doesn't get the charge that the old one had no room for" {
  var car = parked(39_950)
  add_session(edit car, "a", minutes(0, 2), 6_000)
  car.set_battery(Battery { ..car.battery, capacity_wh: 50_000 }, minute(1))
  expect car.charge_wh == 40_000 and spans(car) == [minutes(1, 2)]
}
