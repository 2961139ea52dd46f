import ./samples { add_session, add_trip, hour, hours, minute, minutes, parked }

fn sessions(car: Car) -> List<(Text, Span)> {
  car.steps.entries.filter_map(step => {
    :session(session) = step.what else return none
    (session.charger, step.span)
  })
}

fn charge_for(edit car: Car, departs: Moment, depot: Depot, style: Style = :fewest_moves) -> Bool {
  var effort = Effort(1_000_000)
  top_up(edit car, departs, 0, Search { depot, car_name: "ours", now: hour(0), style }, edit effort)
}

fn give_to_another(edit depot: Depot, charger: Str, span: Span) {
  var other = parked(0)
  add_session(edit other, charger, span, 1)
  depot.reserve("other", other)
}

test "a car charges as soon as it can, at the lower of its power and the charger's" {
  var car = parked(4_000)
  add_trip(edit car, "t", hours(5, 6), 120)
  expect charge_for(edit car, hour(5), Depot([("rapid", 50_000)]))
  expect sessions(car) == [("rapid", minutes(0, 61))]  // An hour would end exactly on the reserve.
}

test "a car's charging fits around another car's time" {
  var car = parked(4_001), depot = Depot([("a", 6_000)])
  give_to_another(edit depot, "a", hours(1, 2))
  add_trip(edit car, "t", hours(3, 4), 120)
  expect charge_for(edit car, hour(3), depot)
  expect sessions(car) == [("a", hours(0, 1)), ("a", hours(2, 3))]
}

test "a car charges before an earlier trip when there's no time after it" {
  var car = parked(10_001)
  add_trip(edit car, "first", hours(2, 3), 60)
  add_trip(edit car, "second", hours(3, 4), 60)
  expect charge_for(edit car, hour(3), Depot([("a", 6_000)]))
  expect sessions(car) == [("a", hours(0, 1))]
}

test "a full battery can't be given more, however much time there is" {
  var car = parked(34_000)
  add_trip(edit car, "first", hours(20, 21), 200)
  add_trip(edit car, "second", hours(21, 22), 200)
  expect not charge_for(edit car, hour(21), Depot([("a", 6_000)]))
  expect sessions(car) == [("a", hours(0, 1))]
}

test "a car waits for one long session, unless it's told to be fastest" {
  var car = parked(4_001), depot = Depot([("slow", 6_000), ("fast", 12_000)])
  give_to_another(edit depot, "fast", minutes(30, 300))
  add_trip(edit car, "t", hours(3, 4), 120)
  var hurried = copy car
  expect charge_for(edit car, hour(3), depot) and charge_for(edit hurried, hour(3), depot, :fastest)
  expect sessions(car) == [("slow", hours(0, 2))]
  expect sessions(hurried) == [("fast", minutes(0, 30)), ("slow", minutes(30, 90))]
}

test "surplus time is given up, but not time that has passed" {
  var car = parked(4_001)
  add_session(edit car, "a", hours(0, 3), 6_000)
  add_trip(edit car, "t", hours(3, 4), 60)
  add_session(edit car, "a", hours(4, 5), 6_000)
  var later = copy car
  release_surplus(edit car, hour(0))
  release_surplus(edit later, hour(2))
  expect sessions(car) == [("a", hours(0, 1))] and sessions(later) == [("a", hours(0, 2))]
}

type Distance = Int where 1 <= it <= 400
type Power = Int where 1 <= it <= 30_000
type Charge = Int where 0 <= it <= 40_000
type Hour = drive(Distance) | plug_in(Power)

test "giving up surplus leaves every trip's shortfall as it was" (charge: Charge, day: List<Hour>) {
  var car = parked(charge)
  for at, use in day {
    match use {
      :drive(distance) => add_trip(edit car, "{at}", hours(at, at + 1), distance)
      :plug_in(power) => add_session(edit car, "a", hours(at, at + 1), power)
    }
  }

  before = forecast.outlooks(car, hour(0)).map(outlook => outlook.shortfall_wh)
  release_surplus(edit car, minute(20))
  expect forecast.outlooks(car, hour(0)).map(outlook => outlook.shortfall_wh) == before
}
