import ./samples { add_session, add_trip, hour, hours, minute, parked }

fn standings(car: Car, now: Moment = hour(0)) -> List<Standing> {
  outlooks(car, now).map(outlook => outlook.standing)
}

test "charging stops at the capacity, and driving stops at empty" {
  var car = parked(30_000)
  add_session(edit car, "a", hours(0, 2), 12_000)
  add_trip(edit car, "short", hours(2, 3), 100)
  add_trip(edit car, "long", hours(3, 9), 500)
  expect levels(car) == [30_000, 40_000, 30_000, 0]
  expect outlooks(car, hour(0)).map(outlook => outlook.shortfall_wh) == [0, 24_001]
}

test "ending exactly on the reserve isn't enough" {
  var exact = parked(14_000), above = parked(14_001)
  add_trip(edit exact, "t", hours(1, 2), 100)
  add_trip(edit above, "t", hours(1, 2), 100)
  expect standings(exact) == [:at_risk(:low_charge)]
  expect standings(above) == [:confirmed]
}

test "a short trip puts the earlier ones at risk, but not a later one that's charged for" {
  var car = parked(20_000)
  add_trip(edit car, "first", hours(1, 2), 100)
  add_trip(edit car, "second", hours(2, 3), 100)
  add_session(edit car, "a", hours(3, 5), 12_000)
  add_trip(edit car, "third", hours(5, 6), 100)
  expect standings(car) == [:at_risk(:later_trip_short), :at_risk(:low_charge), :confirmed]
}

test "an overdue car puts the next hour's trips at risk" {
  var car = parked(40_000)
  add_trip(edit car, "out", hours(0, 1), 10, has_left: true)
  add_trip(edit car, "soon", hours(2, 3), 10)
  add_trip(edit car, "later", hours(3, 4), 10)
  expect standings(car, minute(60)) == [:under_way, :confirmed, :confirmed]
  expect standings(car, minute(61)) == [:under_way, :at_risk(:car_not_back), :confirmed]
}

test "a car that's 30 minutes overdue puts 24 hours' trips at risk, unless it's out of service" {
  var car = parked(40_000)
  add_trip(edit car, "out", hours(0, 1), 10, has_left: true)
  add_trip(edit car, "today", hours(9, 10), 10)
  add_trip(edit car, "tomorrow", hours(26, 27), 10)
  not_back = Standing.at_risk(:car_not_back)
  expect standings(car, minute(90) - 1s) == [:under_way, :confirmed, :confirmed]
  expect standings(car, each(minute(90), hour(2))) == [:under_way, not_back, :confirmed]
  expect standings(car, hour(2) + 1s) == [:under_way, not_back, not_back]
  car.in_service = false
  expect standings(car, hour(2))[1] == :at_risk(:car_out_of_service)
}

test "a car that's out of service has no confirmed trips" {
  var car = parked(40_000)
  add_trip(edit car, "t", hours(1, 2), 10)
  car.in_service = false
  expect standings(car) == [:at_risk(:car_out_of_service)]
}
