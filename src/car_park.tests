// Plays generated days in a car park, where people do just what the replies say and the batteries
// are real ones, counted in watt-seconds. It never looks at a schedule, and its times and powers
// aren't round. Every change has to pass `State.rules`, so this also tests that they allow fair
// ones.
import error
import random
import server/saved_state
import ./access { Viewer }
import ./battery { Battery, Watts }
import ./car { Car }
import ./leavers { cancel_trips_and_lose_driver }
import ./office_hours { Hours }
import ./plan
import ./plan_view { MoveView, PlanView }
import ./samples { is_staffed_by, short_nights }
import ./state { Charger, State, manager_role }
import ./trip_routes { NewTrip, add_booking, cancel_trip, end_trip, extend_trip, start_trip }
import ./trip_view { TripView, trip_view }

type Seconds = Int where 0 <= it <= 7_200
type Distance = Int where 1 <= it <= 120
type Pick = Int where 0 <= it <= 2
type Percent = Int where 0 <= it <= 100
type Power = Int where 1 <= it <= 30_000
type Capacity = Int where 2_001 <= it <= 40_000

type Event =
  | book(Seconds, Seconds, Distance)
  | wait(Seconds)
  | take_cars(Bool)      // Each driver whose time has come tries, and may accept a low charge.
  | read(Pick, Percent)  // If the car is out, this is its return.
  | cancel(Pick)
  | extend(Pick, Seconds)  // one of the earliest open trips, whether or not it has left
  | toggle_service(Pick)
  | set_charger(Pick, Power?)
  | set_battery(Pick, Capacity, Power)
  | set_hours(Pick?)
  | remove_driver(Pick)  // of this car, if it's out

// The charge of a car that's out is what it should come back with.
data RealCar { battery: Battery, watt_seconds: Int, trip: Text? = none }

data Site {
  now: Moment = Moment.epoch(),
  cars: Map<Text, RealCar> = Map(),
  chargers: Map<Text, Watts> = Map(),
  cables: Map<Text, Text> = Map(),  // with the car that's at each charger
}

fn Site.car(self, name: Str) -> edit RealCar { @cars.get(name) else panic("it's in the fleet") }

fn Site.charge_until(edit self, until: Moment) {
  for charger, name in @cables {
    charger_w = @chargers.get(charger) else panic("a car was left at a charger that's gone")
    edit car = @cars.get(name) else panic("it's in the fleet")
    gain = min(charger_w, car.battery.max_charge_w) * (until - @now).seconds()
    car.watt_seconds = min(car.watt_seconds + gain, car.battery.capacity_wh * 3600)
  }

  @now = until
}

// Lets time pass, and makes each move when it's due. Nobody can plug in a car that's out.
fn Site.follow(edit self, moves: [MoveView], until: Moment) {
  for move in moves {
    at = move.at.moment()
    if at < @now or at > until { continue }
    if at > @now { @charge_until(at) }
    _ = @cables.swap_remove(move.charger)
    if move.plug_in is some(name) and @car(name).trip is none { @cables[move.charger] = name }
  }

  if until > @now { @charge_until(until) }
}

// Returns whether the trip ends above the reserve.
fn Site.drive(edit self, name: Str, distance_km: Int) -> Bool {
  expect not @cables.any((_, plugged) => plugged == name)
  edit car = @car(name)
  car.watt_seconds = max(car.watt_seconds - distance_km * car.battery.wh_per_km * 3600, 0)
  car.watt_seconds > car.battery.reserve_wh * 3600
}

type CarPark {
  site: Site = Site {},
  state: State = State {},
  ids: List<Text> = [],
  cables_before: Map<Text, Text> = Map(),  // where they were when this second began
  by_hand: Map<Text, Text> = Map(),  // where they'd be now, if only drivers and managers moved them
  hours_pick: Pick? = none,
  removed: List<Text> = [],  // Each trip has a driver of its own.
}

fn CarPark.hours(self) -> Hours? { @hours_pick.map(pick => short_nights(pick)) }
fn CarPark.is_staffed(self, moment: Moment) -> Bool { is_staffed_by(@hours(), moment) }
fn CarPark.unplug(edit self, name: Str) { @by_hand.retain((_, plugged) => plugged != name) }

fn CarPark.transaction(self, user_id: Str) -> saved_state.Tx {
  saved_state.fake_tx(user_id, @site.now, role: if user_id == "max" { manager_role } else { 0 })
}

// Returns each trip as its driver sees it, earliest first.
fn CarPark.trips(self) -> List<TripView> {
  viewer = access.writer_for(@transaction("max"))
  @ids.map(id => trip_view(@state, viewer, id, @site.now)).sorted_by(it => it.departs.moment())
}

// Returns who deals with a trip.
fn CarPark.user_for(self, trip: TripView) -> Text {
  if @removed.has(trip.employee) { "max" } else { trip.employee }
}

fn CarPark.waiting_trips(self) -> List<TripView> {
  @trips().filter(trip => trip.status is :confirmed | :at_risk)
}

// Saves a change as the store would, and returns its plan.
fn CarPark.change<E>(
  edit self,
  user_id: Str,
  act: fn(edit State, Viewer) -> PlanView fails E,
) -> PlanView {
  var after = copy @state, tx = @transaction(user_id)
  served = act(edit after, access.writer_for(tx))
  saved_state.run_rules(@state, after, edit tx)
  expect tx.broken_rule.map(rule => "{rule.text()}") is none
  @state = after
  served
}

// Only the last plan of each second is followed, so each starts from the same cables.
fn CarPark.move_cables(edit self, served: PlanView) {
  @site.cables = @cables_before
  for move in served.cable_moves {
    if move.at.moment() == @site.now { expect move.unplug == @cables_before.get(move.charger) }
  }

  @site.follow(served.cable_moves, @site.now)
  expect @site.cables == served.plugged_in
  expect @is_staffed(@site.now) or @site.cables == @by_hand
  if @hours_pick is not none { @check_night_moves(served) }
}

// Out of hours, a plan only lists a driver's own moves, and never one that needs another driver to
// have come first.
fn CarPark.check_night_moves(self, served: PlanView) {
  trips = @trips()
  var holders = copy @site.cables, maybe_on = Map<Text, Moment>()
  for move in served.cable_moves {
    at = move.at.moment()
    if at == @site.now { continue }
    expect holders.swap_remove(move.charger) == move.unplug
    if move.plug_in is some(name) { holders[move.charger] = name }
    if @is_staffed(at) { continue }

    if move.unplug is some(name) {
      expect move.plug_in is none
        and trips.any(
          it => it.car == name and it.departs == move.at and it.status is :confirmed | :at_risk
        )
      var opening = at.round_up(30m)
      while not @is_staffed(opening) { opening += 30m }
      maybe_on[move.charger] = opening
    } else {
      expect trips.any(it => {
        it.car == move.plug_in
          and it.returns == move.at
          and it.status is :under_way
          and not @removed.has(it.employee)
      })

      expect not (maybe_on.get(move.charger) is some(opening) and at < opening)
    }
  }
}

fn CarPark.manage(edit self, make_edit: fn(edit State)) {
  now = @site.now
  @move_cables(@change("max", (state, _) => plan.revise(edit state, now, make_edit)))
}

fn CarPark.change_car(edit self, name: Str, make_edit: fn(edit Car)) {
  var car = plan.car_at(@state, name, @site.now)
  make_edit(edit car)
  @manage(state => state.cars.put(name, car))
}

fn CarPark.book(edit self, new: NewTrip) {
  (id, now) = ("trip {@ids.size}", @site.now)
  served = @change(
    "driver of {id}",
    (state, user) => add_booking(edit state, user, id, new, now).plan,
  ) catch error.Error { status: 409, .. } {
    return
  }

  @ids.push(id)
  @move_cables(served)
}

fn CarPark.take_car(edit self, trip: TripView, accepts_low_charge: Bool) {
  now = @site.now
  served = @change(
    trip.employee,
    (state, user) => start_trip(edit state, user, trip.id, accepts_low_charge, now).plan,
  ) catch error.Error { status: 409, .. } {
    expect trip.status is :at_risk
    return
  }

  name = @trips().first_where(it => it.id == trip.id)?.car else panic("it left in a car")
  @unplug(name)
  @move_cables(served)
  expect @site.car(name).trip is none
  @site.car(name).trip = trip.id
  is_enough = @site.drive(name, trip.distance_km)
  expect is_enough or (accepts_low_charge and trip.status is :at_risk)
}

// The trip gains only time, and each other that was confirmed still is, on the car that it had.
fn CarPark.extend(edit self, trip: TripView, extra: Duration) {
  (now, before) = (@site.now, @trips())
  wanted = max(trip.returns.moment(), now) + extra
  served = @change(
    @user_for(trip),
    (state, user) => extend_trip(edit state, user, trip.id, wanted, now).plan,
  ) catch error.Error { status: 409, .. } {
    // A car that nobody else wants can always be spared, unless a trip at risk gets it first.
    expect @waiting_trips().any(it => {
      it.status is :at_risk or (it.car == trip.car and it.departs.moment() >= trip.returns.moment())
    })

    return
  }

  @move_cables(served)
  for at, new in @trips() {
    was = before[at]
    expect (new.id, new.departs, new.distance_km) == (was.id, was.departs, was.distance_km)
    if was.status is :confirmed { expect new.status is :confirmed and new.car == was.car }
    if new.id == trip.id {
      expect new.returns.moment() == wanted.round_up(1m)
      expect (new.status is :under_way) == (was.status is :under_way | :overdue)
    } else {
      expect new.returns == was.returns
    }
  }
}

fn CarPark.read(edit self, name: Str, percent: Percent) {
  (now, charge_wh) = (@site.now, @site.car(name).battery.capacity_wh * percent / 100)
  @site.car(name).watt_seconds = charge_wh * 3600
  if @site.car(name).trip.take() is some(id) {
    trip = @trips().first_where(it => it.id == id) else panic("it was booked")
    served =
      @change(@user_for(trip), (state, user) => end_trip(edit state, user, id, charge_wh, now).plan)
    for charger, plugged in served.plugged_in {
      if plugged == name and not @by_hand.has(charger) { @by_hand[charger] = name }
    }

    @move_cables(served)
  } else {
    @change_car(name, car => car.record_reading(charge_wh, now))
  }
}

// The moves that fall due as the wait ends are left for the plan that's served in that second. No
// driver comes meanwhile, so only the staffed ones are made. The staff look at the plan at each
// half hour, so they do as they come in.
fn CarPark.wait(edit self, time: Duration) {
  ends = @site.now + time
  loop {
    served = plan.current(@state, @site.now)
    until = if @hours_pick is none { ends } else { min(ends, (@site.now + 1s).round_up(30m)) }
    @move_cables(served)
    if until == @site.now { return }
    moves =
      served.cable_moves.filter(move => move.at.moment() < until and @is_staffed(move.at.moment()))
    @site.follow(moves, until)
    @cables_before = @site.cables
    @by_hand = @site.cables
    if until == ends { return }
  }
}

fn CarPark.set_hours(edit self, pick: Pick?) {
  is_wider = (pick.map(it => Int(it)) else -1) <= (@hours_pick.map(it => Int(it)) else -1)
  confirmed = @trips().filter(it => it.status is :confirmed).map(it => it.id)
  @hours_pick = pick
  hours = @hours()
  @manage(state => state.hours = hours)
  expect not is_wider or @trips().all(it => it.status is :confirmed or not confirmed.has(it.id))
}

fn CarPark.act(edit self, event: Event) {
  now = @site.now
  match event {
    :book(lead, length, distance_km) => {
      departs = now + Duration.from_seconds(lead * 2)
      @book(NewTrip { departs, returns: departs + Duration.from_seconds(length + 1), distance_km })
    }
    :wait(seconds) => @wait(Duration.from_seconds(seconds))
    :take_cars(accepts) => for id in copy @ids {
      trip = @waiting_trips().first_where(it => it.id == id) else continue
      if trip.departs.moment() <= @site.now { @take_car(trip, accepts) }
    }
    :read(pick, percent) => @read("car-{pick}", percent)
    :cancel(pick) => if @waiting_trips().get(pick) is some(trip) {
      @move_cables(
        @change(trip.employee, (state, user) => cancel_trip(edit state, user, trip.id, now).plan)
      )
    }
    :extend(pick, seconds) => {
      open = @trips().filter(it => it.projected is not none)
      if open.get(pick) is some(trip) { @extend(trip, Duration.from_seconds(seconds + 1)) }
    }
    :toggle_service(pick) => {
      @unplug("car-{pick}")  // One that's put back in service isn't on a charger.
      @change_car("car-{pick}", car => car.in_service = not car.in_service)
    }
    :set_hours(pick) => @set_hours(pick)
    :remove_driver(pick) => if @site.car("car-{pick}").trip is some(id) {
      driver = "driver of {id}"
      @removed.push(driver)
      @move_cables(
        @change("max", (state, user) => cancel_trips_and_lose_driver(edit state, user, driver, now))
      )
    }
    :set_charger(pick, some(power_w)) => {
      @site.chargers["bay-{pick}"] = power_w
      @manage(state => state.chargers.put("bay-{pick}", Charger { power_w }))
    }
    :set_charger(pick, none) => {
      _ = @site.chargers.swap_remove("bay-{pick}")
      _ = @by_hand.swap_remove("bay-{pick}")
      @manage(state => state.chargers.remove("bay-{pick}"))
    }
    :set_battery(pick, capacity_wh, max_charge_w) => {
      edit real = @site.car("car-{pick}")
      battery = Battery { ..real.battery, capacity_wh, max_charge_w }
      real.battery = battery
      real.watt_seconds = min(real.watt_seconds, capacity_wh * 3600)
      @change_car("car-{pick}", car => car.set_battery(battery, now))
    }
  }
}

// Plays out the rest of the plan, in which each trip leaves on time and goes as far as was booked.
// No driver whose trip is confirmed may end at or below the reserve, nor may any who follows them.
fn CarPark.check_promises(self) {
  served = plan.current(@state, @site.now)
  trips = @waiting_trips()
  expect served.trips_at_risk.map(it => it.trip).sorted()
    == trips.filter(it => it.status is :at_risk).map(it => it.id).sorted()

  // Nobody knows when a car that's due will be back. The others come back on time.
  due = @trips()
    .filter(it => it.status is :under_way | :overdue and it.returns.moment() <= @site.now)

  // The moves leave a car plugged in at night if its driver is due, so that one is judged as it
  // goes.
  awaited = trips.filter(
    it => it.departs.moment() <= @site.now and served.plugged_in.any((_, name) => name == it.car)
  )
  expect awaited.is_empty() or not @is_staffed(@site.now)
  var site = copy @site, promised = Set<Text>()
  for _, edit car in site.cars { car.trip = none }
  for trip in trips {
    name = trip.car else panic("a waiting trip has a car")
    if (due + awaited).any(it => it.car == name) { continue }
    site.follow(served.cable_moves, max(trip.departs.moment(), site.now))
    expect trip.projected is some(it) and it.departure_wh * 3600 <= site.car(name).watt_seconds
    if trip.status is :confirmed { promised.add(name) }
    is_enough = site.drive(name, trip.distance_km)
    expect is_enough or not promised.has(name)
  }
}

fn open_car_park() -> CarPark {
  var park = CarPark {}
  for pick, capacity_wh in [12_007, 20_011, 30_013] {
    battery = Battery { capacity_wh, reserve_wh: 2_000, wh_per_km: 157, max_charge_w: 11_003 }
    park.site.cars["car-{pick}"] = RealCar { battery, watt_seconds: 5_000 * 3600 }
    park.manage(state => state.cars.put("car-{pick}", Car { battery, charge_wh: 5_000 }))
  }

  park.act(:set_charger(0, 7_001))
  park.act(:set_charger(1, 22_003))
  park
}

// In a rush, all the events between two waits come in the same second.
fn play(events: [Event], is_rush: Bool = false) {
  var park = open_car_park()
  for event in events {
    if not is_rush { park.wait(1s) }
    park.act(event)
    park.check_promises()
  }
}

test "a driver who is told that a trip is confirmed gets the charge for it" (events: List<Event>) {
  play(events, is_rush: each(false, true))
}

test "on a busy day, each confirmed trip gets its charge" (seed: u16, events: List<Event>) {
  var rng = random.new(seed), day = List<Event>()
  for round in 0..4 {
    for _ in 0..3 {
      day.push(:book(rng.below(4_000), rng.below(4_000), 1 + rng.below(100)))
    }

    day.push(:wait(rng.below(4_000)))
    day.push(:take_cars(rng.below(2) == 0))
    day.push(:read(rng.below(3), rng.below(50)))
    if events.get(round) is some(event) { day.push(event) }
  }

  play(day + events, is_rush: each(false, true))
}

// Plays ten rounds with hours set. Each has two bookings of up to `most_quarters`, a wait, and what
// `draw_more` adds. Times are in quarters of an hour here, so that things often happen just as the
// office shuts or opens, or a trip is due.
fn play_night(seed: u32, most_quarters: Int, draw_more: fn(edit random.Rng, edit List<Event>)) {
  var rng = random.new(seed), day: List<Event> = [:set_hours(rng.below(3))]
  for _ in 0..10 {
    for _ in 0..2 {
      day.push(:book(450 * rng.below(16), 899 + 900 * rng.below(most_quarters), 1 + rng.below(80)))
    }

    day.push(:wait(900 * rng.below(4)))
    draw_more(edit rng, edit day)
  }

  play(day, is_rush: rng.below(4) > 0)
}

test "confirmed trips get their charge at night, if drivers are early, late or absent" (seed: u32) {
  play_night(seed, most_quarters: 6, (rng, day) => {
    pick: Pick = rng.below(3)
    if rng.below(4) > 0 { day.push(:take_cars(rng.below(2) == 0)) }
    if rng.below(2) == 0 { day.push(:read(rng.below(3), rng.below(50))) }
    match rng.below(12) {
      0 | 1 | 2 => day.push(:cancel(pick))
      3 | 4 => day.push(:set_hours(if rng.below(4) == 0 { none } else { pick }))
      5 => day.extend([:toggle_service(pick), :toggle_service(pick)])
      6 => day.push(:set_charger(pick, none))
      7 => day.push(:set_charger(pick, 1 + rng.below(30_000)))
      8 => day.push(:set_battery(pick, 8_000 + rng.below(30_000), 1 + rng.below(30_000)))
      else => {}
    }
  })
}

test "confirmed trips get their charge through a night of meetings that run over" (seed: u32) {
  play_night(seed, most_quarters: 4, (rng, day) => {
    if rng.below(4) > 0 { day.push(:take_cars(rng.below(2) == 0)) }
    for _ in 0..2 { day.push(:extend(rng.below(3), 899 + 900 * rng.below(4))) }
    day.push(:read(rng.below(3), rng.below(50)))
    if rng.below(8) == 0 { day.push(:set_hours(rng.below(3))) }
  })
}

test "confirmed trips get their charge at night, if drivers are removed while out" (seed: u32) {
  play_night(seed, most_quarters: 6, (rng, day) => {
    day.push(:take_cars(true))
    day.push(:remove_driver(rng.below(3)))
    if rng.below(3) == 0 { day.push(:extend(rng.below(3), 899 + 900 * rng.below(4))) }
    if rng.below(2) == 0 { day.push(:read(rng.below(3), rng.below(50))) }
    if rng.below(8) == 0 { day.push(:set_hours(rng.below(3))) }
  })
}

test "a battery that's enlarged just after it fills up is no fuller than it was" {
  play([
    :set_battery(2, 2_001, 1),
    :book(0, 0, 1),
    :book(3_597, 3, 56),
    :wait(7_196),
    :book(1_680, 0, 64),
    :wait(3_052),
    :set_battery(1, 20_012, 1),
  ])
}

// A real battery can't go back in time, so this only has `change` test the rules.
test "the rules refuse no driver's request, though the clock jumps both ways" (seed: u32) {
  var rng = random.new(seed), park = open_car_park()
  park.set_hours(each<Pick?>(none, rng.below(3)))
  extends = each(false, true)
  for number in 0..60 {
    park.site.now += Duration.from_seconds(rng.below(3_000) - 1_200)
    (now, trips) = (park.site.now, park.trips().filter(it => it.projected is not none))
    _ = park.change("ann", (state, ann) => {
      if trips.is_empty() or number % 3 == 0 {
        departs = now + Duration.from_seconds(rng.below(4_000))
        new = NewTrip { departs, returns: departs + 1h, distance_km: 1 + rng.below(60) }
        return add_booking(edit state, ann, "trip {number}", new, now).plan
      }

      trip = trips[rng.below(trips.size)]
      if extends and rng.below(3) == 0 {
        wanted = max(trip.returns.moment(), now) + Duration.from_seconds(1 + rng.below(4_000))
        extend_trip(edit state, ann, trip.id, wanted, now).plan
      } else if trip.status is :under_way | :overdue {
        end_trip(edit state, ann, trip.id, rng.below(8_000), now).plan
      } else if rng.below(5) == 0 {
        cancel_trip(edit state, ann, trip.id, now).plan
      } else {
        start_trip(edit state, ann, trip.id, true, now).plan
      }
    }) catch error.Error { status: 409, .. } {
      continue
    }

    park.ids = park.state.bookings.all().keys()
  }

  expect not park.ids.is_empty()
}
