import random
import ./battery { Battery, Kilometers }
import ./forecast { Standing, outlook_of }
import ./samples { add_trip, hour, hours, minute, minutes, office_at, parked, sample_battery }
import ./plan
import ./state { Charger, State }

const one_charger: List<(Text, Watts)> = [("bay", 6_000)]  // 100 Wh, or 1 km, a minute

fn fleet_of(cars: [(Text, Car)], chargers: [(Text, Watts)] = one_charger) -> Fleet {
  Fleet(Map.of_pairs(cars), chargers, hour(0))
}

// Returns the car that has a trip, and the trip's standing.
fn Fleet.find(self, id: Str) -> (Text, Standing) {
  for name, car in @cars {
    if outlook_of(car, id, @now) is some(outlook) { return (name, outlook.standing) }
  }

  panic("the trip was lost")
}

// Books a trip, and returns the car on which it's confirmed.
fn Fleet.take_booking(edit self, id: Str, span: Span, distance_km: Kilometers) -> Text {
  @book(span, Trip { id, distance_km })
  (name, standing) = @find(id)
  expect standing is :confirmed
  name
}

test "a trip gets the car that needs least charging, and then the smallest" {
  large = Car { battery: Battery { ..sample_battery, capacity_wh: 80_000 }, charge_wh: 80_000 }
  var fleet = fleet_of([("large", large), ("low", parked(5_000)), ("small", parked(40_000))])
  expect fleet.take_booking("1", hours(5, 6), 100) == "small"
  expect fleet.take_booking("2", hours(5, 6), 100) == "large"
  expect fleet.take_booking("3", hours(5, 6), 100) == "low"
  expect fleet.take_booking("4", hours(5, 6), 100) fails :no_car_free
}

test "no car can go farther than its battery allows" {
  var fleet = fleet_of([("a", parked(40_000))])
  expect fleet.take_booking("1", hours(5, 6), 360) fails :beyond_range
  expect fleet.take_booking("2", hours(5, 6), 359) == "a"
}

test "a parked car isn't ready if another needs the charger" {
  var fleet = fleet_of([("a", parked(4_001)), ("b", parked(4_001))])
  expect fleet.take_booking("1", hours(2, 3), 100) == "a"
  expect fleet.take_booking("2", hours(2, 3), 21) fails :no_charging_time
  expect fleet.take_booking("3", hours(2, 3), 20) == "b"
}

test "a trip is refused if it would leave a later one short" {
  var fleet = fleet_of([("a", parked(40_000))])
  expect fleet.take_booking("later", hours(3, 9), 300) == "a"
  expect fleet.take_booking("too far", hours(1, 2), 120) fails :no_charging_time
  expect fleet.take_booking("near", hours(1, 2), 119) == "a"
  expect fleet.find("later") == ("a", :confirmed)
}

test "a trip may take the place of charging that can be done at another time" {
  var fleet = fleet_of([("a", parked(5_001))])
  expect fleet.take_booking("later", hours(5, 6), 130) == "a"
  expect fleet.take_booking("now", minutes(0, 60), 10) == "a"
  expect fleet.find("later") == ("a", :confirmed)
}

test "a car moves to a faster charger when a second trip needs that" {
  var fleet = fleet_of([("a", parked(4_001))], [("slow", 6_000), ("fast", 12_000)])
  var a = copy fleet.car("a")
  samples.add_session(edit a, "slow", hours(0, 2), 6_000)
  add_trip(edit a, "first", hours(2, 3), 120)
  fleet.put("a", a)
  expect fleet.take_booking("second", hours(3, 4), 120) == "a"
}

test "a car that's overdue or out of service isn't offered" {
  var late = parked(40_000)
  add_trip(edit late, "out", hours(-2, -1), 10, has_left: true)
  var fleet = fleet_of([("late", late), ("broken", Car { ..parked(40_000), in_service: false })])
  expect fleet.take_booking("1", hours(5, 6), 10) fails :no_car_free
}

test "a car that leaves later gives up its charger time for an urgent trip" {
  var fleet = fleet_of([("a", parked(4_001)), ("b", parked(4_001))])
  expect fleet.take_booking("later", hours(6, 9), 240) == "a"  // It charges from 0 to 4.
  expect fleet.take_booking("urgent", hours(2, 8), 120) == "b"
  expect fleet.find("later") == ("a", :confirmed)
}

test "a car keeps its charger time from an urgent trip, if it would be short itself" {
  var fleet = fleet_of([("a", parked(4_001)), ("b", parked(4_001))])
  expect fleet.take_booking("later", hours(6, 9), 241) == "a"
  before = copy fleet.cars
  expect fleet.take_booking("urgent", hours(2, 8), 120) fails :no_charging_time
  expect fleet.cars == before
}

test "1,200 routine trips don't stand in the way of an urgent one" {
  car = Car { battery: Battery { ..sample_battery, max_charge_w: 22_000 }, charge_wh: 4_001 }
  var fleet = fleet_of(List.filled_by(5, i => ("car-{i}", car)), [("bay", 22_000)])
  for day in 1..=240 {
    for i in 0..5 {
      _ = fleet.take_booking("{day} {i}", hours(24 * day, 24 * day + 2), 60)
    }
  }

  fleet.replan()
  _ = fleet.take_booking("urgent", minutes(30, 120), 100)
  expect fleet.at_risk().is_empty()
}

// Makes a new plan at `now`, after an edit to one car.
fn Fleet.change(edit self, name: Str, now: Moment, make_edit: fn(edit Car)) {
  var cars = copy @cars
  edit car = cars.get(name) else panic("no such car")
  car.advance(now)
  make_edit(edit car)
  self = Fleet(cars, one_charger, now)
  @replan()
}

fn Fleet.charger_time(self, name: Str) -> List<Span> {
  @car(name).steps.entries.filter(step => step.what is :session(_)).map(step => step.span)
}

test "a low reading adds charging, and a high one frees the charger" {
  var fleet = fleet_of([("a", parked(14_001))])
  expect fleet.take_booking("t", hours(5, 6), 100) == "a"
  fleet.change("a", hour(1), car => car.record_reading(8_001, hour(1)))
  expect fleet.charger_time("a") == [hours(1, 2)] and fleet.find("t") == ("a", :confirmed)
  fleet.change("a", minute(70), car => car.record_reading(20_000, minute(70)))
  expect fleet.charger_time("a") == []
}

test "a trip that its car can't make moves to another, and the earlier trips stay" {
  var fleet = fleet_of([("a", parked(40_000)), ("b", parked(40_000))])
  expect fleet.take_booking("short", minutes(60, 70), 10) == "a"
  expect fleet.take_booking("long", hours(2, 3), 300) == "a"
  fleet.change("a", hour(1), car => car.record_reading(6_000, hour(1)))
  expect fleet.find("short") == ("a", :confirmed) and fleet.find("long") == ("b", :confirmed)
  expect fleet.charger_time("a") == []
}

test "a trip that no car can make keeps its car, and gets what charge it can" {
  var fleet = fleet_of([("a", parked(40_000))])
  expect fleet.take_booking("long", hours(2, 3), 300) == "a"
  fleet.change("a", hour(1), car => car.record_reading(6_000, hour(1)))
  expect fleet.charger_time("a") == [hours(1, 2)]
  expect fleet.at_risk().map(((_, outlook)) => outlook.shortfall_wh) == [22_001]
}

test "a trip that no car can make gets even ten minutes at a charger" {
  var fleet = fleet_of([("a", parked(40_000))])
  expect fleet.take_booking("long", minutes(70, 200), 300) == "a"
  fleet.change("a", hour(1), car => car.record_reading(30_001, hour(1)))
  expect fleet.charger_time("a") == [minutes(60, 70)] and fleet.shortfalls().get("long") == 3_000
}

test "a short trip moves to a faster charger, though a later one is short even then" {
  var a = parked(4_001)
  samples.add_session(edit a, "slow", hours(0, 1), 3_000)
  add_trip(edit a, "first", hours(1, 2), 100)
  add_trip(edit a, "second", hours(2, 3), 100)
  var fleet = fleet_of([("a", a)], [("slow", 3_000), ("fast", 12_000)])
  fleet.replan()
  expect fleet.shortfalls() == Map.of_pairs([("first", 0), ("second", 8_000)])
}

test "one car's low reading doesn't take the charger from another's confirmed trip" {
  var fleet = fleet_of([("a", parked(16_001)), ("b", parked(4_001))])
  expect fleet.take_booking("a's", hours(2, 9), 120) == "a"
  expect fleet.take_booking("b's", hours(3, 9), 120) == "b"
  fleet.change("a", hour(0), car => car.record_reading(4_001, hour(0)))
  expect fleet.find("a's") == ("a", :at_risk(:low_charge))
    and fleet.find("b's") == ("b", :confirmed)
}

// A car that charges for these hours, and needs all of that for a trip which nothing else fits
// after.
fn waiting(id: Str, charger: Str, span: Span, departs: Int, power_w: Watts = 6_000) -> Car {
  var car = parked(4_001)
  samples.add_session(edit car, charger, span, power_w)
  add_trip(edit car, id, hours(departs, 200), delivered_wh(power_w, span) / 100)
  car
}

// An empty car with a trip that needs six hours of `one_charger`.
fn stranded(id: Str, departs: Int) -> Car {
  var car = parked(0)
  add_trip(edit car, id, hours(departs, 200), 320)
  car
}

// Returns what each trip that's still short would leave with.
fn Fleet.replanned(take self) -> List<(Text, Int)> {
  @replan()
  @at_risk().map(((_, outlook)) => (outlook.trip.id, Int(outlook.departure_wh)))
}

test "a car that has given way moves again, if it took the only time that another could use" {
  cars: List<(Text, Car)> = [
    ("a", waiting("next week", "bay", hours(0, 2), 168)),
    ("b", waiting("soon", "bay", hours(2, 4), 6)),
    ("c", stranded("short", 4)),
  ]
  expect fleet_of(cars).replanned() == [("short", 24_000)]
}

test "the earliest trip at risk gets the hour that a car can spare" {
  cars: List<(Text, Car)> = [
    ("a", stranded("later", 5)),
    ("b", waiting("confirmed", "bay", hours(0, 4), 5)),
    ("c", stranded("earlier", 4)),
  ]
  expect fleet_of(cars).replanned() == [("earlier", 6_000), ("later", 0)]
}

test "a car swaps its fast charger for a slow one, for as long as it can make that up" {
  cars: List<(Text, Car)> = [
    ("a", waiting("confirmed", "fast", hours(0, 2), 3, 12_000)),
    ("b", stranded("short", 2)),
  ]
  expect fleet_of(cars, [("slow", 3_000), ("fast", 12_000)]).replanned() == [("short", 18_000)]
}

test "a slow car leaves the free time on a fast charger to a car that gives way to it" {
  slow_car = Car { battery: Battery { ..sample_battery, max_charge_w: 3_000 }, charge_wh: 4_001 }
  var back_later = Car { ..slow_car, charge_wh: 4_101 }
  add_trip(edit back_later, "out", hours(0, 3), 1, has_left: true)
  samples.add_session(edit back_later, "slow", hours(3, 4), 3_000)
  add_trip(edit back_later, "next", hours(4, 200), 30)
  var in_a_hurry = waiting("hurried", "fast", hours(0, 3), 3, 12_000)
  in_a_hurry.battery.capacity_wh = 50_000

  // Only the fast charger's fourth hour is free, and three quarters of it would do for "could
  // wait".
  cars: List<(Text, Car)> = [
    ("a", in_a_hurry),
    ("b", back_later),
    ("c", waiting("could wait", "slow", hours(0, 3), 4, 3_000)),
    ("d", slow_car),
  ]
  var fleet = fleet_of(cars, [("slow", 3_000), ("fast", 12_000)])
  var budget = Budget { ..Budget(search_effort), rescheduling: Effort(0) }  // as in a large fleet
  fleet.place(hours(4, 5), Trip { id: "new", distance_km: 97 }, edit budget)
  expect fleet.find("new") == ("d", :confirmed) and fleet.at_risk().is_empty()
}

test "a car that's taken out of service gives up its trips and its charger" {
  var fleet = fleet_of([("a", parked(4_001)), ("b", parked(4_001))])
  expect fleet.take_booking("t", hours(2, 3), 120) == "a"
  fleet.change("a", hour(0), car => car.in_service = false)
  expect fleet.find("t") == ("b", :confirmed) and fleet.charger_time("a") == []
}

test "a charger that's slowed or removed keeps what it has delivered" {
  var fleet = fleet_of([("a", parked(4_001))])
  expect fleet.take_booking("t", hours(9, 10), 120) == "a"
  var slowed = Fleet(fleet.cars, [("bay", 3_000)], hour(1))
  var removed = Fleet(fleet.cars, [], hour(1))
  slowed.replan()
  removed.replan()
  expect slowed.car("a").charge_wh == 10_001 and slowed.charger_time("a") == [hours(1, 3)]
  expect removed.car("a").charge_wh == 10_001 and removed.find("t") == ("a", :at_risk(:low_charge))
}

test "a plan that runs out of effort lists what it couldn't mend, and the next one goes on" {
  var fleet = fleet_of([("a", parked(40_000))])
  expect fleet.take_booking("soon", hours(4, 5), 100) == "a"
  expect fleet.take_booking("late", hours(8, 9), 100) == "a"
  var drained = copy fleet.car("a")
  drained.record_reading(0, hour(0))
  fleet.put("a", drained)
  fleet.replan(units: each(0, 50))
  expect fleet.find("late") == ("a", :at_risk(:low_charge))
  fleet.replan()
  expect fleet.at_risk().is_empty()
}

type Seconds = Int where 0 <= it <= 20_000
type Distance = Int where 1 <= it <= 200
type OddPower = Int where 1 <= it <= 20_000

fn Fleet.shortfalls(self) -> Map<Text, Int> {
  all = @cars.values().flat_map(car => outlooks(car, @now))
  Map.of(all, outlook => (outlook.trip.id, outlook.shortfall_wh))
}

// The model in model.tests only has round numbers, so this is the test of rounding.
test "at any second and any power, planning costs no trip a watt-hour" (
  power: OddPower,
  requests: List<(Seconds, Seconds, Distance)>,
) {
  chargers: List<(Text, Watts)> = [("odd", power), ("bay", 7_001)]
  var fleet = fleet_of([("a", parked(5_000)), ("b", parked(9_000)), ("c", parked(0))], chargers)
  for number, (waited, lead, distance_km) in requests {
    fleet = Fleet(fleet.cars, chargers, fleet.now + Duration.from_seconds(waited / 10))
    fleet.replan()
    departs = fleet.now + Duration.from_seconds(lead)
    trip = Trip { id: "{number}", distance_km }
    fleet.book(Span { starts: departs, ends: departs + 1h }, trip) catch _ {}
    expect fleet.shortfalls().all((_, shortfall_wh) => shortfall_wh == 0)
  }
}

// More trips than the cars have charge for, and too few chargers to make it up.
fn troubled_fleet(edit rng: random.Rng) -> State {
  var state = State {}
  for number in 0..rng.below(4) {
    state.chargers.put("bay-{number}", Charger { power_w: 3_000 * (1 + rng.below(4)) })
  }

  for number in 0..2 + rng.below(14) {
    var car = Car { ..parked(rng.below(25_000)), in_service: rng.below(8) > 0 }, free_from = 0
    for at in 0..rng.below(4) {
      departs = free_from + rng.below(5)
      free_from = departs + 1 + rng.below(3)
      add_trip(edit car, "{number} {at}", hours(departs, free_from), 1 + rng.below(300))
    }

    state.cars.put("car-{number}", car)
  }

  state
}

fn saved_fleet(state: State) -> Fleet {
  chargers = state.chargers.all().to_list().map(((name, charger)) => (name, charger.power_w))
  fleet_of(state.cars.all().to_list(), chargers)
}

// Makes plans until there have been more in a row that changed nothing than there are trips at
// risk.
fn settle(edit state: State, units: Int) {
  var idle_plans = 0
  for _ in 0..2_000 {
    before = saved_fleet(state)
    if idle_plans > before.at_risk().size { return }
    _ = plan.revise(edit state, hour(0), _ => {}, units)
    idle_plans = if saved_fleet(state).cars == before.cars { idle_plans + 1 } else { 0 }
  }

  panic("the plans never settled")
}

fn check_nobody_waits(seed: u16) {
  var rng = random.new(seed)
  var state = troubled_fleet(edit rng)
  units = 200 << rng.below(8)
  settle(edit state, 2 * units)  // A turn gets half of a plan's effort.

  settled = saved_fleet(state)
  for (name, outlook) in settled.at_risk() {
    var alone = copy settled, budget = Budget(units)
    alone.rebook_or_take_spare_time(turn_of(name, outlook), edit budget)
    expect alone.cars == settled.cars
    if outlook.shortfall_wh > 0 and settled.car(name).in_service {
      expect not alone.charge_faster(name, edit budget.topping_up)
    }
  }
}

test "however little a plan may search, repeated plans do all that they could for a trip alone" (
  seed: u16,
) {
  check_nobody_waits(seed)
}

test "repeated plans leave no trip waiting if it's the rescheduling that runs out" {
  check_nobody_waits(12_001)
}

test "repeated plans charge every car if only the search for charger time runs out" {
  var state = State {}
  for number in 0..100 {
    state.chargers.put("bay-{number}", Charger { power_w: 6_000 })
  }

  for number in 0..10 {
    var car = parked(0)
    add_trip(edit car, "{number}", minutes(10, 60), 400)  // No car can go that far.
    state.cars.put("car-{number}", car)
  }

  settle(edit state, 8_000)
  expect saved_fleet(state).cars.all((_, car) => forecast.levels(car)[1] == 1_000)
}

fn office_fleet(now: Moment, cars: [(Text, Car)]) -> Fleet {
  Fleet(Map.of_pairs(cars), one_charger, now, office_at(now))
}

test "one car has the charger for the whole night" {
  var fleet = office_fleet(hour(18), [("a", parked(4_001)), ("b", parked(4_001))])
  expect fleet.take_booking("1", hours(29, 40), 200) == "a"
  expect fleet.charger_time("a") == [hours(18, 29)]
  expect fleet.take_booking("2", hours(31, 40), 200) fails :no_charging_time
  expect fleet.take_booking("3", hours(33, 40), 120) == "b"
  expect fleet.charger_time("b") == [hours(31, 33)]
}

test "a trip at night takes the rest of that night's charging from its car" {
  var fleet = office_fleet(hour(18), [("a", parked(4_001))])
  expect fleet.take_booking("morning", hours(32, 40), 200) == "a"
  expect fleet.take_booking("too far", hours(22, 23), 101) fails :no_charging_time
  expect fleet.take_booking("night", hours(22, 23), 100) == "a"
  expect fleet.charger_time("a") == [hours(18, 22), hours(31, 32)]
}

test "under new hours, a night goes to the car that's on the charger, then to one that comes back" {
  var stays = parked(0), idle = parked(0), out = parked(0)
  samples.add_session(edit stays, "bay", hours(18, 20), 6_000)
  samples.add_session(edit idle, "bay", hours(20, 22), 6_000)
  add_trip(edit out, "out", hours(12, 22), 10, has_left: true)
  samples.add_session(edit out, "bay", hours(22, 24), 6_000)

  cars: List<(Text, Car)> = [("idle", idle), ("out", out), ("stays", stays)]
  (count, name, span) =
    each((3, "stays", hours(18, 31)), (2, "out", hours(22, 31)), (1, "idle", hours(19, 31)))
  fleet = office_fleet(hour(18), cars[..count])
  for other in fleet.cars.keys() {
    expect fleet.charger_time(other).get(0) == if other == name { span } else { none }
  }
}

test "a car that can be charged by day gives up the night to one that needs it" {
  var fleet = office_fleet(hour(18), [("a", parked(4_001)), ("b", parked(4_001))])
  expect fleet.take_booking("short", hours(32, 40), 120) == "a"
  expect fleet.charger_time("a") == [hours(18, 31)]
  expect fleet.take_booking("long", hours(33, 40), 300) == "b"
  expect fleet.charger_time("a") == [hours(18, 19), hours(31, 32)]
  expect fleet.charger_time("b") == [hours(19, 31)]
}

test "for a trip that stays at risk, a car neither gives up a night nor takes one" {
  (charges, leaves, departs) = each((hours(19, 23), 60, 22), (hours(17, 19), 31, 19))
  cars: List<(Text, Car)> = [
    ("a", waiting("confirmed", "bay", charges, leaves)),
    ("b", stranded("short", departs)),
  ]
  expect office_fleet(charges.starts, cars).replanned() == [("short", 0)]
}

// The minutes of charging that a trip needs, and the minute at which it leaves.
type Need = (Int, Int)

// Whether one charger can serve them all from 15:00 on, if any one of them has the first night. The
// rest is by day, where it's best to serve the earliest first.
fn can_all_charge(needs: [Need]) -> Bool {
  (closing, opening) = (19 * 60, 31 * 60)
  List.filled_by(needs.size, at => at).any(owner => needs.all(((_, deadline)) => {
    var wanted = 0
    for at, (need, departs) in needs {
      by_night = if at == owner { departs.clamp(closing, opening) - closing } else { 0 }
      if departs <= deadline { wanted += max(need - by_night, 0) }
    }

    wanted <= min(deadline, closing) - 15 * 60 + max(deadline - opening, 0)
  }))
}

test "with one charger and one night, a trip is booked whenever any sharing would do" (seed: u32) {
  var rng = random.new(seed), needs = List<Need>()
  var fleet = office_fleet(hour(15), List.filled_by(8, i => ("car-{i}", parked(4_001))))
  for number in 0..8 {
    need = (1 + rng.below([30, 120, 350][rng.below(3)]), 16 * 60 + rng.below(20 * 60))
    is_booked = {
      _ = fleet.take_booking("{number}", minutes(need.1, 48 * 60), need.0)
      true
    } catch :no_charging_time {
      false
    }

    expect is_booked == can_all_charge(needs + [need])
    if is_booked { needs.push(need) }
    expect fleet.at_risk().is_empty()
    fleet.replan()
  }
}

test "an extension may use up spare charger time, but none that the next trip needs" {
  var fleet = fleet_of([("a", parked(40_000))])
  expect fleet.take_booking("first", hours(0, 1), 300) == "a"
  expect fleet.take_booking("next", hours(5, 6), 179) == "a"  // It needs two hours.
  expect fleet.extend("first", minute(181)) fails CarNeeded {}
  fleet.extend("first", minute(180))
  expect fleet.find("next") == ("a", :confirmed)
}

test "an extension may move another car's charging" {
  var fleet = fleet_of([("a", parked(40_000)), ("b", parked(4_001))])
  expect fleet.take_booking("first", hours(0, 1), 300) == "a"
  expect fleet.take_booking("next", hours(4, 12), 179) == "a"
  expect fleet.take_booking("other", hours(10, 11), 300) == "b"
  fleet.extend("first", hour(2))
  expect fleet.find("next") == ("a", :confirmed) and fleet.find("other") == ("b", :confirmed)
}
