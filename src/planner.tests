import ./battery { Battery, Kilometers }
import ./forecast { Standing, outlook_of }
import ./samples { add_trip, hour, hours, minutes, parked, sample_battery }

const one_charger: List<(Text, Watts)> = [("bay", 6_000)]  // 100 Wh, or 1 km, a minute

fn fleet_of(cars: [(Text, Car)], chargers: [(Text, Watts)] = one_charger) -> Fleet {
  Fleet(Map.of_pairs(cars), chargers, hour(0))
}

// Returns the car that has a trip, and the trip's standing.
fn Fleet.find(self, id: Str) -> (Text, Standing) {
  for name, car in @cars {
    if outlook_of(car, id, @now) is some(outlook) { return (name, outlook.standing) }
  }

  panic("the trip was lost")
}

// Books a trip, and returns the car on which it's confirmed.
fn Fleet.take_booking(edit self, id: Str, span: Span, distance_km: Kilometers) -> Text {
  @book(span, Trip { id, distance_km })
  (name, standing) = @find(id)
  expect standing is :confirmed
  name
}

test "a trip gets the car that needs least charging, and then the smallest" {
  large = Car { battery: Battery { ..sample_battery, capacity_wh: 80_000 }, charge_wh: 80_000 }
  var fleet = fleet_of([("large", large), ("low", parked(5_000)), ("small", parked(40_000))])
  expect fleet.take_booking("1", hours(5, 6), 100) == "small"
  expect fleet.take_booking("2", hours(5, 6), 100) == "large"
  expect fleet.take_booking("3", hours(5, 6), 100) == "low"
  expect fleet.take_booking("4", hours(5, 6), 100) fails :no_car_free
}

test "no car can go farther than its battery allows" {
  var fleet = fleet_of([("a", parked(40_000))])
  expect fleet.take_booking("1", hours(5, 6), 360) fails :beyond_range
  expect fleet.take_booking("2", hours(5, 6), 359) == "a"
}

test "a parked car isn't ready if another needs the charger" {
  var fleet = fleet_of([("a", parked(4_001)), ("b", parked(4_001))])
  expect fleet.take_booking("1", hours(2, 3), 100) == "a"
  expect fleet.take_booking("2", hours(2, 3), 21) fails :no_charging_time
  expect fleet.take_booking("3", hours(2, 3), 20) == "b"
}

test "a trip is refused if it would leave a later one short" {
  var fleet = fleet_of([("a", parked(40_000))])
  expect fleet.take_booking("later", hours(3, 9), 300) == "a"
  expect fleet.take_booking("too far", hours(1, 2), 120) fails :no_charging_time
  expect fleet.take_booking("near", hours(1, 2), 119) == "a"
  expect fleet.find("later") == ("a", :confirmed)
}

test "a trip may take the place of charging that can be done at another time" {
  var fleet = fleet_of([("a", parked(5_001))])
  expect fleet.take_booking("later", hours(5, 6), 130) == "a"
  expect fleet.take_booking("now", minutes(0, 60), 10) == "a"
  expect fleet.find("later") == ("a", :confirmed)
}

test "a car moves to a faster charger when a second trip needs that" {
  var fleet = fleet_of([("a", parked(4_001))], [("slow", 6_000), ("fast", 12_000)])
  var a = copy fleet.car("a")
  samples.add_session(edit a, "slow", hours(0, 2), 6_000)
  add_trip(edit a, "first", hours(2, 3), 120)
  fleet.put("a", a)
  expect fleet.take_booking("second", hours(3, 4), 120) == "a"
}

test "a car that's overdue or out of service isn't offered" {
  var late = parked(40_000)
  add_trip(edit late, "out", hours(-2, -1), 10, has_left: true)
  var fleet = fleet_of([("late", late), ("broken", Car { ..parked(40_000), in_service: false })])
  expect fleet.take_booking("1", hours(5, 6), 10) fails :no_car_free
}

test "a car that leaves later gives up its charger time for an urgent trip" {
  var fleet = fleet_of([("a", parked(4_001)), ("b", parked(4_001))])
  expect fleet.take_booking("later", hours(6, 9), 240) == "a"  // It charges from 0 to 4.
  expect fleet.take_booking("urgent", hours(2, 8), 120) == "b"
  expect fleet.find("later") == ("a", :confirmed)
}

test "but not if it would be short itself" {
  var fleet = fleet_of([("a", parked(4_001)), ("b", parked(4_001))])
  expect fleet.take_booking("later", hours(6, 9), 241) == "a"
  before = copy fleet.cars
  expect fleet.take_booking("urgent", hours(2, 8), 120) fails :no_charging_time
  expect fleet.cars == before
}
