import ./samples { add_session, add_trip, daily, hour, hours, office_at, parked }

fn spans(car: Car) -> List<Span> {
  car.steps.entries.filter(step => step.what is :session(_)).map(step => step.span)
}

fn fitted(staffing: Staffing, take car: Car) -> List<Span> {
  staffing.fit("ours", edit car)
  spans(car)
}

test "a session that would end at night goes on until opening, or until the car leaves" {
  var car = parked(0)
  add_session(edit car, "bay", hours(18, 20), 3_000)
  expect fitted(office_at(hour(12)), car) == [hours(18, 31)]
  add_trip(edit car, "t", hours(29, 30), 10)
  expect fitted(office_at(hour(12)), car) == [hours(18, 29)]
}

test "a session begins at night only as a trip that has left comes back" {
  var car = parked(0)
  has_left = each(false, true)
  add_trip(edit car, "t", hours(12, 21), 10, has_left)
  add_session(edit car, "bay", hours(21, 33), 3_000)
  expect fitted(office_at(hour(12)), car) == [hours(if has_left { 21 } else { 31 }, 33)]
}

test "a car that's on a charger at night stays there" {
  var car = parked(0), staffing = office_at(hour(21))
  staffing.tethers["ours"] = Tether { charger: "bay", charger_w: 3_000, until: hour(31) }
  add_session(edit car, "bay", hours(18, 35), 3_000)
  staffing.unplug("ours", edit car, hour(21))
  expect spans(car) == [hours(18, 31)]
}

test "a session holds its charger for what's left of each night that it's in" {
  expect office_at(hour(12)).held(hours(8, 19)) == hours(8, 19)
  expect office_at(hour(12)).held(hours(18, 22)) == hours(18, 31)
  expect office_at(hour(12)).held(hours(21, 22)) == hours(19, 31)
  expect office_at(hour(20)).held(hours(21, 22)) == hours(20, 31)
}
