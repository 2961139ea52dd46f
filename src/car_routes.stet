// The routes by which a manager enters cars and corrects their charge, and anyone lists them.
import error
import json { Json }
import time { Timestamp }
import server/http { Request, Response, SignedIn, Staff }
import server/verbs { Verbs }
import ./battery { Battery, WattHours, WattHoursPerKm, Watts }
import ./car { Car, is_out }
import ./forecast { projected_wh }
import ./names { Name }
import ./plan { plan_time }
import ./plan_view { PlanView }
import ./state { State, database }

pub fn add_routes(edit router: http.Router<Text>) {
  router.read("GET /cars", list)
  router.read("GET /cars/:name", show)
  router.write("POST /cars", create)
  router.write("PATCH /cars/:name", change)
  router.write("DELETE /cars/:name", remove)
  router.write("POST /cars/:name/readings", record_reading)
}

type Whereabouts = parked | charging | away | overdue

// A step has either a `trip` or a `charger`.
data StepView {
  starts: Timestamp,
  ends: Timestamp,
  trip: Text?,
  charger: Text?,
  start_wh: Int,
  end_wh: Int,
}

// `charge_wh` is projected to now, and is left out while the car is away.
data CarView is Json {
  name: Text,
  capacity_wh: Int,
  reserve_wh: Int,
  wh_per_km: Int,
  max_charge_w: Int,
  in_service: Bool,
  status: Whereabouts,
  charge_wh: Int?,
  schedule: List<StepView>?,
}

pub data CarList is Json { cars: List<CarView> }
data CarReply is Json { car: CarView?, plan: PlanView }

fn whereabouts(car: Car, now: Moment) -> Whereabouts {
  if car.is_overdue(now) { return :overdue }
  if car.away() is not none { return :away }
  first = car.steps.entries.first() else return :parked
  if first.what is :session(_) and first.span.starts <= now { :charging } else { :parked }
}

fn summary(name: Str, car: Car, now: Moment) -> CarView {
  claim result.capacity_wh == car.battery.capacity_wh
  claim if result.charge_wh is some(charge_wh) { 0 <= charge_wh <= result.capacity_wh }
  claim result.charge_wh == if is_out(car) { none } else { some(Int(car.settled(now).charge_wh)) }

  CarView {
    name,
    capacity_wh: car.battery.capacity_wh,
    reserve_wh: car.battery.reserve_wh,
    wh_per_km: car.battery.wh_per_km,
    max_charge_w: car.battery.max_charge_w,
    in_service: car.in_service,
    status: whereabouts(car, now),
    charge_wh: if car.away() is none { car.settled(now).charge_wh } else { none },
    schedule: none,
  }
}

spec fn shows_step(shown: StepView, car: Car, at: Int) -> Bool {
  step = car.steps.entries.get(at) else return false
  shown.starts == Timestamp.of(step.span.starts)
    and shown.ends == Timestamp.of(step.span.ends)
    and shown.start_wh == projected_wh(car, at)
    and shown.end_wh == projected_wh(car, at + 1)
    and match step.what {
      :trip(trip) => shown.trip == trip.id and shown.charger is none
      :session(session) => shown.charger == session.charger and shown.trip is none
    }
}

fn details(state: State, name: Str, now: Moment) -> CarView {
  claim if succeeds {
    state.cars.row(name) is some(saved)
      and result.schedule is some(steps)
      and steps.size == saved.advanced(now).steps.entries.size
      and every at, shown in steps { shows_step(shown, saved.advanced(now), at) }
  }

  claim if succeeds {
    result.schedule is some(steps) and every step in steps {
      step.start_wh <= result.capacity_wh and step.end_wh <= result.capacity_wh
    }
  }

  car = plan.car_at(state, name, now)
  charges = forecast.levels(car)
  var schedule = List<StepView>()
  for at, step in car.steps.entries {
    schedule.push(StepView {
      starts: Timestamp.of(step.span.starts),
      ends: Timestamp.of(step.span.ends),
      trip: if step.what is :trip(trip) { trip.id } else { none },
      charger: if step.what is :session(session) { session.charger } else { none },
      start_wh: charges[at],
      end_wh: charges[at + 1],
    })
  }

  CarView { ..summary(name, car, now), schedule }
}

fn list(_: SignedIn<Text>, request: Request) -> CarList {
  now = plan_time(Clock.now())
  database.read(request, state => summaries(state, now))
}

pub fn summaries(state: State, now: Moment) -> CarList {
  CarList {
    cars: state.cars.all().to_list().map(((name, car)) => summary(name, car.advanced(now), now)),
  }
}

// The schedule gives away each trip's times and distance, so only a manager sees it.
fn show(_: Staff<Text>, request: Request, name: Name) -> CarView {
  now = plan_time(Clock.now())
  database.read(request, state => details(state, name, now))
}

fn save_car(edit state: State, name: Str, car: Car, now: Moment) -> CarReply {
  revised = plan.revise(edit state, now, draft => draft.cars.put(name, car))
  CarReply { car: details(state, name, now), plan: revised }
}

fn checked_battery(
  capacity_wh: WattHours,
  reserve_wh: WattHours,
  wh_per_km: WattHoursPerKm,
  max_charge_w: Watts,
) -> Battery {
  if reserve_wh >= capacity_wh {
    fail error.with_field(error.bad_request("the reserve must be below the capacity"), "reserve_wh")
  }

  Battery { capacity_wh, reserve_wh, wh_per_km, max_charge_w }
}

// What a car's display says.
pub data Reading is Json { charge_wh: WattHours }

pub fn check_fits(charge_wh: WattHours, battery: Battery) {
  claim succeeds == (charge_wh <= battery.capacity_wh)

  if charge_wh > battery.capacity_wh {
    fail error.with_field(error.bad_request("that's more than the battery holds"), "charge_wh")
  }
}

data NewCar is Json {
  name: Name,
  capacity_wh: WattHours,
  reserve_wh: WattHours,
  wh_per_km: WattHoursPerKm,
  max_charge_w: Watts,
  charge_wh: WattHours,
}

fn create(caller: Staff<Text>, request: Request, new: NewCar) -> Response {
  battery = checked_battery(new.capacity_wh, new.reserve_wh, new.wh_per_km, new.max_charge_w)
  check_fits(new.charge_wh, battery)
  database.write(request, caller, (state, tx) => {
    if state.cars.has(new.name) { fail error.conflict("a car has that name", code: "taken") }
    car = Car { battery, charge_wh: new.charge_wh }
    http.json_of(201, save_car(edit state, new.name, car, plan_time(tx.now)))
  })
}

data CarSettings is Json {
  capacity_wh: WattHours,
  reserve_wh: WattHours,
  wh_per_km: WattHoursPerKm,
  max_charge_w: Watts,
  in_service: Bool,
}

fn change(
  caller: Staff<Text>,
  request: Request,
  name: Name,
  patch: http.Patch<CarSettings>,
) -> Response {
  database.write(request, caller, (state, tx) => {
    now = plan_time(tx.now)
    was = plan.car_at(state, name, now)
    Battery { capacity_wh, reserve_wh, wh_per_km, max_charge_w } = was.battery
    new = patch.applied_to(CarSettings {
      capacity_wh,
      reserve_wh,
      wh_per_km,
      max_charge_w,
      in_service: was.in_service,
    })

    battery = checked_battery(new.capacity_wh, new.reserve_wh, new.wh_per_km, new.max_charge_w)
    var car = Car { ..was, in_service: new.in_service }
    car.set_battery(battery, now)
    http.json_of(200, save_car(edit state, name, car, now))
  })
}

fn remove(caller: Staff<Text>, request: Request, name: Name) -> Response {
  database.write(request, caller, (state, tx) => {
    now = plan_time(tx.now)
    if plan.car_at(state, name, now).trip_count() > 0 {
      fail error.conflict("the car has trips, so take it out of service first", code: "has_trips")
    }

    revised = plan.revise(edit state, now, draft => draft.cars.remove(name))
    http.json_of(200, CarReply { car: none, plan: revised })
  })
}

fn record_reading(caller: Staff<Text>, request: Request, name: Name, reading: Reading) -> Response {
  database.write(request, caller, (state, tx) => {
    now = plan_time(tx.now)
    var car = plan.car_at(state, name, now)
    if car.away() is not none {
      fail error.conflict("the car is out on a trip", code: "car_away")
    }

    check_fits(reading.charge_wh, car.battery)
    car.record_reading(reading.charge_wh, now)
    http.json_of(200, save_car(edit state, name, car, now))
  })
}
