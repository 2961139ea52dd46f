// Plays generated days against the planner, and judges each plan with a slow model that follows
// every car a minute at a time. The model calls none of the planner's or the forecast's arithmetic.
import random
import ./battery { Battery, Watts }
import ./cable_positions
import ./car { Car, Trip }
import ./forecast { Risk }
import ./plan
import ./plan_view { PlanView }
import ./planner { Fleet, Holdup }
import ./samples { add_session, minute, minutes, short_nights }
import ./state { Charger, State }
import ./timeline { Span }

// Time moves in quarters of an hour, and each power is a whole number of watt-hours a minute.
type Quarters = Int where 0 <= it <= 12
type Distance = Int where 1 <= it <= 160
type Pick = Int where 0 <= it <= 2
type Percent = Int where 0 <= it <= 100

type Event =
  | book(Quarters, Quarters, Distance)
  | wait(Quarters)
  | depart(Pick, Bool)   // with whether the driver accepts a low charge
  | read(Pick, Percent)  // If the car is out, this is its return.
  | cancel(Pick)
  | extend(Pick, Pick, Quarters)  // a car, and which of its trips
  | toggle_service(Pick)
  | set_power(Pick)  // This also puts the fast charger back.
  | remove_charger(Bool)
  | set_battery(Pick, Pick)
  | set_hours(Pick?)

const car_names: List<Text> = ["small", "medium", "large"]

// `cars` and `chargers` have the latest event, and `saved` has the plan that was made before it.
type Day {
  saved: State = State {},
  cars: Map<Text, Car>,
  followed: Map<Text, Car> = Map(),  // the schedules that were in force just before this minute
  chargers: List<(Text, Watts)> = [("slow", 3_000), ("fast", 12_000)],
  clock: Int = 0,                         // in minutes
  open_trips: Map<Text, Moment> = Map(),  // with when each is due back
  hours_pick: Pick? = none,
  has_had_hours: Bool = false,  // From then on, it's car_park.tests that judges the cable moves.
  plugged_in: Map<Text, Text> = Map(),  // as the last plan said
  just_back: Text? = none,  // the car whose return is being planned
}

// Returns the closing and the opening around minute `at`, or none if all of that minute is staffed.
fn Day.night_of(self, at: Int) -> (Int, Int)? {
  (closes, opens) = [(90, 120), (60, 180), (30, 240)][try @hours_pick]
  midnight = at - at.floor_mod(24 * 60)
  if closes <= at - midnight < opens { (midnight + closes, midnight + opens) } else { none }
}

fn Day.is_staffed(self, at: Int) -> Bool {
  not (@night_of(at) is some((closes, _)) and closes < at)
}

fn Day.fleet(self) -> Fleet {
  now = minute(@clock)
  Fleet(@cars, @chargers, now, plan.staffing_at(@saved, cable_positions.before_plan(@saved, now)))
}

fn new_car(capacity_wh: Int, max_charge_w: Int, percent: Percent) -> Car {
  battery = Battery { capacity_wh, reserve_wh: 2_000, wh_per_km: 150, max_charge_w }
  Car { battery, charge_wh: capacity_wh * percent / 100 }
}

const other_batteries: List<Battery> = [
  Battery { capacity_wh: 8_000, reserve_wh: 2_000, wh_per_km: 100, max_charge_w: 3_000 },
  Battery { capacity_wh: 20_000, reserve_wh: 6_000, wh_per_km: 200, max_charge_w: 12_000 },
  Battery { capacity_wh: 40_000, reserve_wh: 0, wh_per_km: 150, max_charge_w: 24_000 },
]

// How a trip ends in the model.
data Ending { car: Text, shortfall_wh: Int, charge_wh: Int, is_covered: Bool = true }

fn model(cars: Map<Text, Car>) -> Map<Text, Ending> {
  var endings = Map<Text, Ending>(), taken = Set<(Text, Int)>()
  for name, car in cars {
    var charge_wh = Int(car.charge_wh), earlier = List<Text>()
    for step in car.steps.entries {
      holder = if step.what is :session(session) { session.charger } else { "road for {name}" }
      for at in step.span.starts.seconds() / 60..step.span.ends.seconds() / 60 {
        expect not taken.has((holder, at)) and not taken.has((name, at))
        taken.add((holder, at))
        taken.add((name, at))
        if step.what is :session(session) and charge_wh < car.battery.capacity_wh {
          charge_wh = min(charge_wh + session.power_w / 60, car.battery.capacity_wh)
        }
      }

      :trip(trip) = step.what else continue
      left_wh = charge_wh - trip.distance_km * car.battery.wh_per_km
      charge_wh = max(left_wh, 0)
      expect not endings.has(trip.id)
      shortfall_wh = max(car.battery.reserve_wh + 1 - left_wh, 0)
      endings[trip.id] = Ending { car: name, shortfall_wh, charge_wh }
      earlier.push(trip.id)
      if left_wh <= car.battery.reserve_wh {
        for id in earlier {
          if edit endings.get(id) is some(ending) { ending.is_covered = false }
        }
      }
    }
  }

  endings
}

// A trip's first minute, the minute that it ends and its distance.
type Drive = (Int, Int, Int)

fn drives(car: Car) -> List<Drive> {
  car.steps.entries.filter_map(step => {
    :trip(trip) = step.what else return none
    (step.span.starts.seconds() / 60, step.span.ends.seconds() / 60, Int(trip.distance_km))
  })
}

// Returns what each of these trips would lack, if the car took the fastest charger that no other
// car has in every minute that it's parked, and that someone could put it on.
fn Day.least_shortfalls(self, name: Str, car: Car, trips: [Drive]) -> List<Int> {
  var charge_wh = Int(car.charge_wh), parked = @clock, shortfalls = List<Int>()
  for step in car.steps.entries {
    if step.what is :session(session) and step.span.starts < minute(@clock) {
      charge_wh += session.power_w / 60 * (@clock - step.span.starts.seconds() / 60)
    }
  }

  for number, (starts, ends, trip_km) in trips.sorted() {
    is_brought_in = if number == 0 {
      @just_back == name
    } else {
      number == 1 and due_back(car) is not none
    }

    for at in parked..starts {
      power_w = match @night_of(at) {
        none => @free_power(name, at, at + 1)
        some((closes, opens)) if parked <= closes or is_brought_in =>
          @free_power(name, max(closes, @clock), opens)
        some(_) => if number == 0 { @stuck_power(name) } else { 0 }
      }

      charge_wh += min(power_w, car.battery.max_charge_w) / 60
    }

    left_wh = min(charge_wh, car.battery.capacity_wh) - trip_km * car.battery.wh_per_km
    shortfalls.push(max(car.battery.reserve_wh + 1 - left_wh, 0))
    charge_wh = max(left_wh, 0)
    parked = max(ends, @clock)
  }

  shortfalls
}

// Whether a car could make a new trip and all its others, on the charger time that's free.
fn Day.could_make(self, name: Str, car: Car, from: Int, to: Int, distance: Int) -> Bool {
  if not car.in_service or (due_back(car) is some(due) and due <= minute(@clock)) { return false }
  var trips = drives(car)
  if trips.any(((starts, ends, _)) => starts < to and from < ends) { return false }
  trips.push((from, to, distance))
  @least_shortfalls(name, car, trips).all(shortfall_wh => shortfall_wh == 0)
}

// No trip lacks charge that its car could have had from a free charger.
fn Day.check_shortfalls(self, endings: Map<Text, Ending>) {
  for name, car in @cars {
    planned = shortfalls_of(endings, name)
    if car.in_service and planned.any(shortfall_wh => shortfall_wh > 0) {
      expect planned == @least_shortfalls(name, car, drives(car))
      if @hours_pick is none { @check_nobody_could_wait(name, planned) }
    }
  }
}

fn shortfalls_of(endings: Map<Text, Ending>, name: Str) -> List<Int> {
  endings.values().filter(it => it.car == name).map(it => it.shortfall_wh)
}

// Nor could it have had a minute from another car, which could make that up on the free chargers.
// The minutes between one step's start or end and the next are all alike, so this tries the first.
fn Day.check_nobody_could_wait(self, name: Str, planned: [Int]) {
  steps = @cars.values().flat_map(car => car.steps.entries)
  edges = Set.of(
    steps.flat_map(step => [step.span.starts, step.span.ends].map(it => max(it, minute(@clock))))
  )
  for other, holder in @cars {
    if other == name { continue }
    for from in edges {
      span = Span { starts: from, ends: from + 1m }
      step = holder.steps.entries.first_where(it => it.span.overlaps(span)) else continue
      :session(session) = step.what else continue
      cars = @with_minute_moved(other, name, session.charger, span) else continue
      if shortfalls_of(model(cars), name) >= planned { continue }

      giver = cars.get(other) else panic("it's one of the three")
      least = Day { cars, chargers: @chargers, clock: @clock }.least_shortfalls(
        other,
        giver,
        drives(giver),
      )
      had = shortfalls_of(model(@cars), other)
      expect List.filled_by(had.size, at => least[at] > had[at]).has(true)
    }
  }
}

// Returns none if the car that's to have the minute is on a trip then.
fn Day.with_minute_moved(self, from: Str, to: Str, charger: Str, span: Span) -> Map<Text, Car>? {
  var cars = copy @cars
  (cars.get(from) else panic("it's one of the three")).stop_charging(span)
  edit car = cars.get(to) else panic("it's one of the three")
  car.stop_charging(span)
  if not car.steps.is_free(span) { return none }
  (_, charger_w) = @chargers.first_where(it => it.0 == charger) else panic("it's in use")
  add_session(edit car, charger, span, min(charger_w, car.battery.max_charge_w))
  cars
}

fn Day.stuck_power(self, name: Str) -> Int {
  @chargers.first_where(it => @plugged_in.get(it.0) == name).map(it => Int(it.1)) else 0
}

// Returns the power of the fastest charger that no other car has, or may be left on, in these
// minutes.
fn Day.free_power(self, for_car: Str, from: Int, to: Int) -> Int {
  free = @chargers.filter(((charger, _)) => {
    if not @is_staffed(from) and @plugged_in.get(charger) is some(holder) and holder != for_car {
      return false
    }

    not @cars.any((name, car) => {
      name != for_car and car.steps.entries.any(step => {
        step.what is :session(session)
          and session.charger == charger
          and step.span.overlaps(minutes(from, to))
      })
    })
  })

  free.map(((_, power_w)) => Int(power_w)).max() else 0
}

fn Day.book(edit self, id: Str, from: Int, to: Int, distance_km: Distance) {
  var fleet = @fleet()
  before = model(fleet.cars)
  fleet.book(minutes(from, to), Trip { id, distance_km }) catch _ {
    expect not @cars.any((name, car) => @could_make(name, car, from, to, distance_km))
    return
  }

  after = model(fleet.cars)
  expect after.get(id)?.is_covered == true
  expect_no_harm(before, after, id)

  @cars = fleet.cars
  @open_trips[id] = minute(to)
}

// Tries to take a car on the first of its trips that hasn't left.
fn Day.depart(edit self, name: Str, accepts_low_charge: Bool) {
  car = @cars.get(name) else panic("it's one of the three")
  step =
    car.steps.entries.first_where(it => it.what is :trip(trip) and not trip.has_left) else return
  :trip(trip) = step.what else panic("it was found as a trip")
  before = model(@cars)
  expected: Holdup? = if step.span.starts > minute(@clock) {
    :too_early
  } else if not car.in_service {
    :car_out_of_service
  } else if due_back(car) is not none {
    :car_not_back
  } else if before.get(trip.id)?.shortfall_wh != 0 and not accepts_low_charge {
    :low_charge
  } else {
    none
  }

  has_spare = expected is not some(:too_early) and @cars.any((other, it) => {
    other != name
      and @could_make(other, it, @clock, step.span.ends.seconds() / 60, trip.distance_km)
  })

  var fleet = @fleet()
  fleet.depart(trip.id, accepts_low_charge) catch holdup {
    expect expected == holdup and fleet.cars == @cars
    expect not has_spare
    return
  }

  after = model(fleet.cars)
  ending = after.get(trip.id) else panic("the trip was dropped")
  expect fleet.cars.get(ending.car) is some(taken) and due_back(taken) == step.span.ends
  if ending.car == name {
    expect expected is none and after == before
    expect ending.shortfall_wh == 0 or not has_spare
  } else {
    // It only changes cars if its own won't do, and at no cost to any other trip.
    expect expected is not none or before.get(trip.id)?.shortfall_wh != 0
    expect expected is not some(:too_early) and ending.is_covered
    expect_no_harm(before, after, trip.id)
  }

  @cars = fleet.cars
}

// An extension is only refused if the next trip is in the way, or the free charger time would leave
// some trip shorter of charge.
fn Day.extend(edit self, name: Str, which: Pick, quarters: Quarters) {
  car = copy (@cars.get(name) else panic("it's one of the three"))
  step = car.steps.entries.filter(it => it.what is :trip(_)).get(which) else return
  :trip(trip) = step.what else panic("it was found as a trip")
  var trips = drives(car), fleet = @fleet()
  ends = max(trips[which].1, @clock) + 15 + quarters * 15
  trips[which].1 = ends
  is_in_the_way = trips.get(which + 1) is some(next) and next.0 < ends

  before = model(@cars)
  fleet.extend(trip.id, minute(ends)) catch _ {
    expect fleet.cars == @cars
    if is_in_the_way { return }
    planned = shortfalls_of(before, name)
    least = @least_shortfalls(name, car, trips)
    expect List.filled_by(trips.size, at => least[at] > planned[at]).has(true)
    return
  }

  after = model(fleet.cars)
  expect fleet.cars.get(name) is some(kept) and drives(kept) == trips
  expect after.get(trip.id) is some(now)
    and before.get(trip.id) is some(was)
    and now.shortfall_wh <= was.shortfall_wh
  expect_no_harm(before, after, trip.id)

  @cars = fleet.cars
  @open_trips[trip.id] = minute(ends)
}

// Each trip but `id` has the car that it had, and is no shorter of charge.
fn expect_no_harm(before: Map<Text, Ending>, after: Map<Text, Ending>, id: Str) {
  for other, was in before {
    if other == id { continue }
    expect after.get(other) is some(now)
      and now.car == was.car
      and now.shortfall_wh <= was.shortfall_wh
  }
}

// Returns none if the car isn't out.
fn due_back(car: Car) -> Moment? {
  car.steps.entries.first_where(step => step.what is :trip(trip) and trip.has_left)?.span.ends
}

fn is_not_back_for(car: Car, departs: Moment, clock: Int) -> Bool {
  minutes_late = clock - (due_back(car) else return false).seconds() / 60
  minutes_late >= 0 and departs < minute(clock + if minutes_late < 30 { 60 } else { 24 * 60 })
}

fn Day.car(self, pick: Pick) -> edit Car {
  @cars.get(car_names[pick]) else panic("it's one of the three")
}

// Ends a car's first trip, if it has one that has left or hasn't, as `has_left` says. Returns
// whether it did.
fn Day.end_first_trip(edit self, pick: Pick, has_left: Bool) -> Bool {
  trip = copy (forecast.outlooks(@car(pick), minute(@clock)).first() else return false).trip
  if trip.has_left != has_left { return false }
  @car(pick).remove_trip(trip.id)
  _ = @open_trips.swap_remove(trip.id)
  true
}

fn Day.cancel(edit self, pick: Pick) { _ = @end_first_trip(pick, has_left: false) }

fn Day.read(edit self, pick: Pick, percent: Percent) {
  if @end_first_trip(pick, has_left: true) { @just_back = car_names[pick] }
  edit car = @car(pick)
  car.record_reading(car.battery.capacity_wh * percent / 100, minute(@clock))
}

fn Day.toggle_service(edit self, pick: Pick) { @car(pick).in_service = not @car(pick).in_service }

fn Day.set_battery(edit self, pick: Pick, which: Pick) {
  @car(pick).set_battery(other_batteries[which], minute(@clock))
}

// Checks the plan that's served after time has passed, when nothing has made a new one.
fn Day.look_at_plan(self) {
  fleet = Fleet(@cars, @chargers, minute(@clock))
  @check_plan(plan.current(@saved, minute(@clock)), fleet.cars)
}

fn Day.replan(edit self) {
  now = minute(@clock)
  unplanned = Fleet(@cars, @chargers, now)
  before = model(unplanned.cars)
  movable = unplanned.at_risk().map(((_, outlook)) => outlook.trip.id)
  hours = @hours_pick.map(pick => short_nights(pick))
  ruled_out = unplanned.cars.filter(
    (_, car) => hours != @saved.hours and car.steps.entries.any(step => {
      step.what is :session(_)
        and step.span.starts >= now
        and not @is_staffed(step.span.starts.seconds() / 60)
    })
  )

  var state = copy @saved
  served = plan.revise(edit state, now, draft => {
    for name, car in @cars { draft.cars.put(name, car) }
    draft.hours = hours
    draft.chargers.clear()
    for (name, power_w) in @chargers { draft.chargers.put(name, Charger { power_w }) }
  })

  cars = state.cars_by_name()
  after = model(cars)
  for id, due in @open_trips { expect after.has(id) or due <= now }
  for id, was in before {
    ending = after.get(id) else panic("a trip was dropped")
    is_excused = ruled_out.has(was.car)
    expect ending.car == was.car or ((movable.has(id) or is_excused) and ending.is_covered)
    car = cars.get(ending.car) else panic("it's one of the three")
    expect ending.shortfall_wh <= was.shortfall_wh or not car.in_service or is_excused

    outlook = forecast.outlook_of(car, id, now) else panic("the car has that trip")
    expect outlook.return_wh == ending.charge_wh and outlook.shortfall_wh == ending.shortfall_wh
    expect ending.is_covered or outlook.standing is not :confirmed
  }

  for _, car in cars {
    for step in car.steps.entries {
      :session(session) = step.what else continue
      (_, charger_w) = @chargers.first_where(it => it.0 == session.charger)
        else panic("a car is planned at a charger that's gone")
      expect session.power_w == min(charger_w, car.battery.max_charge_w)
    }
  }

  @check_plan(served, cars)
  @plugged_in = served.plugged_in
  @saved = state
  @cars = cars
  for _, edit car in @cars { car.advance(now) }
  @check_shortfalls(after)
  if @cars == unplanned.cars { @check_spares(served) }
  @just_back = none
}

// A plan only leaves everything as it was if no other car could make a trip that's at risk.
fn Day.check_spares(self, served: PlanView) {
  for listed in served.trips_at_risk {
    car = @cars.get(listed.car) else panic("it's one of the three")
    (starts, ends, trip_km) = drives(car).first_where(it => minute(it.0) == listed.departs.moment())
      else panic("the car has that trip")
    expect not @cars.any((name, spare) => {
      name != listed.car and @could_make(name, spare, max(starts, @clock), ends, trip_km)
    })
  }
}

fn Day.check_plan(self, served: PlanView, cars: Map<Text, Car>) {
  clock = @clock
  expect served.as_of.moment() == minute(clock)
  if not @has_had_hours {
    check_cables(served, at_chargers(@followed, clock - 1, clock), cars, clock)
  }

  overdue = cars.filter((_, car) => due_back(car) is some(due) and due <= minute(clock)).keys()
  expect served.overdue_cars.sorted() == overdue.sorted()

  endings = model(cars)
  var expected = List<(Moment, Text, Text, Moment, Risk, Int)>()
  for name, car in cars {
    for step in car.steps.entries {
      :trip(trip) = step.what else continue
      ending = endings.get(trip.id) else panic("the model has each trip")
      if trip.has_left { continue }
      risk: Risk = if not car.in_service {
        :car_out_of_service
      } else if is_not_back_for(car, step.span.starts, clock) {
        :car_not_back
      } else if ending.shortfall_wh > 0 {
        :low_charge
      } else if not ending.is_covered {
        :later_trip_short
      } else {
        continue
      }

      expected.push((step.span.starts, name, trip.id, step.span.ends, risk, ending.shortfall_wh))
    }
  }

  listed = served.trips_at_risk.map(
    it => (it.departs.moment(), it.car, it.trip, it.returns.moment(), it.risk, it.shortfall_wh)
  )
  expect listed == expected.sorted_by(it => (it.0, it.1[..]))
}

// Returns the car that's planned at each charger in minute `at`. One that's out at minute `clock`
// has missed any session that has begun.
fn at_chargers(cars: Map<Text, Car>, at: Int, clock: Int) -> Map<Text, Text> {
  var planned = Map<Text, Text>()
  for name, car in cars {
    for step in car.steps.entries {
      :session(session) = step.what else continue
      is_missed = step.span.starts <= minute(clock) and due_back(car) is not none
      if step.span.starts <= minute(at) < step.span.ends and not is_missed {
        planned[session.charger] = name
      }
    }
  }

  planned
}

// Someone who follows the list has each planned car plugged in, and no other, at every minute.
fn check_cables(served: PlanView, take holders: Map<Text, Text>, cars: Map<Text, Car>, clock: Int) {
  for at in clock..clock + 240 {
    for move in served.cable_moves.filter(it => it.at.moment() == minute(at)) {
      expect holders.swap_remove(move.charger) == move.unplug
      if move.plug_in is some(name) { holders[move.charger] = name }
    }

    expect holders == at_chargers(cars, at, clock)
    if at == clock { expect holders == served.plugged_in }
  }
}

fn play(percent: Percent, events: [Event]) -> Day {
  cars = [
    new_car(12_000, 6_000, percent),
    new_car(20_000, 12_000, percent),
    new_car(30_000, 9_000, percent),
  ]
  var day = Day { cars: Map.of_pairs([0, 1, 2].map(i => (car_names[i], cars[i]))) }
  day.replan()
  for number, event in events {
    match event {
      :book(lead, length, distance) => {
        from = day.clock + lead * 30
        day.book("trip {number}", from, from + 15 + length * 15, distance)
      }
      :wait(quarters) => {
        if quarters > 0 { day.followed = day.saved.cars_by_name() }
        day.clock += quarters * 15
        day.look_at_plan()
      }
      :set_power(pick) => {
        day.chargers.retain(it => it.0 != "fast")
        day.chargers.push(("fast", [1_200, 6_000, 24_000][pick]))
      }
      :set_hours(pick) => {
        day.hours_pick = pick
        if pick is not none { day.has_had_hours = true }
      }
      :remove_charger(is_fast) => day.chargers.retain(it => (it.0 == "fast") != is_fast)
      :depart(pick, accepts_low_charge) => day.depart(car_names[pick], accepts_low_charge)
      :extend(pick, which, quarters) => day.extend(car_names[pick], which, quarters)
      :read(pick, reading) => day.read(pick, reading)
      :cancel(pick) => day.cancel(pick)
      :toggle_service(pick) => day.toggle_service(pick)
      :set_battery(pick, which) => day.set_battery(pick, which)
    }

    day.replan()
  }

  day
}

test "every plan keeps the rules" (percent: Percent, events: List<Event>) {
  _ = play(percent, events)
}

fn with_or_without_hours(edit rng: random.Rng) -> List<Event> {
  if each(false, true) { [:set_hours(rng.below(3))] } else { [] }
}

// Generated lists are mostly short, so this fills the chargers first.
test "every plan for a busy day keeps the rules" (seed: u16, events: List<Event>) {
  var rng = random.new(seed), day = List<Event>()
  for _ in 0..12 {
    day.push(:book(rng.below(13), rng.below(5), 1 + rng.below(100)))
  }

  _ = play(rng.below(50), with_or_without_hours(edit rng) + day + events)
}

// A generated list seldom takes a car at just the time that it's due, so this tries them all often.
test "every plan for a day of late and empty cars keeps the rules" (
  seed: u16,
  events: List<Event>,
) {
  var rng = random.new(seed), day = List<Event>()
  for _ in 0..4 {
    for _ in 0..3 {
      day.push(:book(rng.below(6), rng.below(4), 1 + rng.below(70)))
    }

    day.push(:read(rng.below(3), rng.below(30)))
    day.push(:wait(2))
    for pick in 0..3 { day.push(:depart(pick, rng.below(2) == 0)) }
    day.push(:wait(rng.below(4)))
  }

  _ = play(20 + rng.below(50), with_or_without_hours(edit rng) + day + events)
}

test "every plan for a day of meetings that run over keeps the rules" (seed: u32) {
  var rng = random.new(seed), day = List<Event>()
  for _ in 0..4 {
    for _ in 0..4 {
      day.push(:book(rng.below(10), rng.below(3), 1 + rng.below(80)))
    }

    day.push(:wait(2))
    for pick in 0..3 { day.push(:depart(pick, true)) }
    day.push(:wait(rng.below(4)))
    for pick in 0..3 { day.push(:extend(pick, rng.below(2), rng.below(6))) }
    day.push(:read(rng.below(3), rng.below(50)))
  }

  _ = play(20 + rng.below(50), with_or_without_hours(edit rng) + day)
}

// No plan follows the bad news here, which is as if each had run out of effort.
test "a driver is only held up if no car can go, whatever the plan has missed" (seed: u16) {
  var rng = random.new(seed), bookings = List<Event>()
  for _ in 0..6 {
    bookings.push(:book(rng.below(4), rng.below(4), 1 + rng.below(60)))
  }

  var day = play(40 + rng.below(60), bookings)
  for _ in 0..6 {
    pick: Pick = rng.below(3)
    if rng.below(3) == 0 { day.toggle_service(pick) } else { day.read(pick, rng.below(60)) }
    day.clock += rng.below(3) * 15
    day.cars = Fleet(day.cars, day.chargers, minute(day.clock)).cars
    for name in car_names { day.depart(name, rng.below(2) == 0) }
  }
}
