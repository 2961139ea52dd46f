// The routes by which employees book trips, take the cars and bring them back.
import error
import json { Json }
import server/http { Request, Response, SignedIn }
import server/private_rows { Private }
import server/verbs { Verbs }
import ./access { Viewer }
import ./battery { Kilometers, WattHours }
import ./car { Trip }
import ./car_routes { Reading, check_fits }
import ./paging { PageQuery }
import ./plan { plan_time }
import ./plan_view { PlanView }
import ./planner { CarNeeded, Holdup, Refusal }
import ./state { Booking, Outcome, Return, State, booking_horizon, database }
import ./timeline { Span }
import ./trip_view { Status, TripView, trip_view }

pub fn add_routes(edit router: http.Router<Text>) {
  router.read("GET /trips", list)
  router.read("GET /trips/:id", show)
  router.write("POST /trips", book)
  router.write("POST /trips/:id/depart", depart)
  router.write("POST /trips/:id/extend", extend)
  router.write("POST /trips/:id/return", come_back)
  router.write("POST /trips/:id/cancel", cancel)
}

data TripList is Json { trips: List<TripView>, next: Text? }

// Each change's claim says that `trip` is a view of the data that's saved, and not of an earlier
// plan.
pub data TripReply is Json { trip: TripView, plan: PlanView }

// Lists the caller's bookings, or for a manager everyone's, with the latest booked first.
fn list(caller: SignedIn<Text>, request: Request, wanted: PageQuery) -> TripList {
  now = plan_time(Clock.now())
  database.read(request, state => {
    viewer = access.viewer_for(caller)
    page = if viewer.is_manager {
      state.bookings.all().reversed().page(wanted.from, wanted.limit, (id, _) => id)
    } else {
      own = state.bookings.all_with_key(it => it.employee, viewer.id)
      own.reversed().page(wanted.from, wanted.limit, (id, _) => id)
    }

    TripList { trips: page.items.map(id => trip_view(state, viewer, id, now)), next: page.next }
  })
}

fn show(caller: SignedIn<Text>, request: Request, id: Str) -> TripView {
  now = plan_time(Clock.now())
  database.read(request, state => trip_view(state, access.viewer_for(caller), id, now))
}

pub data NewTrip is Json { departs: Moment, returns: Moment, distance_km: Kilometers }

// This lets someone book a car for right now, though their clock or their request is slow.
const departure_grace = 5m

// Returns the time to book, widened to whole minutes.
fn checked_span(new: NewTrip, now: Moment) -> Span {
  claim if succeeds {
    result.starts <= new.departs and new.departs - result.starts < 1m
  }

  claim if succeeds {
    new.returns <= result.ends and result.ends - new.returns < 1m
  }

  if new.departs < now - departure_grace {
    fail error.with_field(error.bad_request("the departure is in the past"), "departs")
  }

  if new.returns <= max(new.departs, now) {
    fail error.with_field(
      error.bad_request("the return must be after the departure, and in the future"),
      "returns",
    )
  }

  check_horizon(new.returns, now)
  Span { starts: new.departs.round_down(1m), ends: new.returns.round_up(1m) }
}

fn check_horizon(returns: Moment, now: Moment) {
  if returns > now + booking_horizon {
    fail error.with_field(error.bad_request("the return must be within a year"), "returns")
  }
}

fn refused(refusal: Refusal) -> error.Error {
  match refusal {
    :beyond_range => error.conflict("no car can go that far on one charge", code: "beyond_range")
    :no_car_free => error.conflict("no car that can go that far is free then", code: "no_car_free")
    :no_charging_time => {
      error.conflict(
        "no free car can be charged enough for this and its later trips",
        code: "no_charging_time",
      )
    }
  }
}

fn book(caller: SignedIn<Text>, request: Request, new: NewTrip) -> Response {
  database.write(request, caller, (state, tx) => {
    (viewer, now) = (access.writer_for(tx), plan_time(tx.now))
    http.json_of(201, add_booking(edit state, viewer, tx.new_id(), new, now))
  })
}

pub fn add_booking(
  edit state: State,
  viewer: Viewer,
  id: Str,
  new: NewTrip,
  now: Moment,
) -> TripReply {
  claim if succeeds {
    trip_view(state, viewer, id, now) returns view and result.trip == view
  }

  span = checked_span(new, now)
  revised = plan.revise_for(edit state, now, :booking, fleet => {
    fleet.book(span, Trip { id, distance_km: new.distance_km }) catch refusal {
      fail refused(refusal)
    }
  })

  state.bookings.insert(id, Private(viewer.id, Booking { span, distance_km: new.distance_km }))
  TripReply { trip: trip_view(state, viewer, id, now), plan: revised }
}

// Fails unless the viewer has such a trip, with one of these statuses.
fn check_status(state: State, viewer: Viewer, id: Str, now: Moment, allowed: [Status]) {
  status = trip_view(state, viewer, id, now).status
  if not allowed.has(status) {
    fail error.conflict("the trip's status is {status}", code: "wrong_status")
  }
}

fn held_up(holdup: Holdup) -> error.Error {
  match holdup {
    :too_early => error.conflict("it isn't the departure time yet", code: "too_early")
    :car_not_back => error.conflict("the car isn't back, and no other can go", code: "car_not_back")
    :car_out_of_service => {
      error.conflict("the car is out of service, and no other can go", code: "car_out_of_service")
    }
    :low_charge => {
      error.conflict(
        "the trip wouldn't end above the reserve, so it needs accept_low_charge",
        code: "low_charge",
      )
    }
  }
}

data DepartQuery is http.Query { accept_low_charge: Bool = false }

fn depart(caller: SignedIn<Text>, request: Request, id: Str, query: DepartQuery) -> Response {
  database.write(request, caller, (state, tx) => {
    (viewer, now) = (access.writer_for(tx), plan_time(tx.now))
    http.json_of(200, start_trip(edit state, viewer, id, query.accept_low_charge, now))
  })
}

pub fn start_trip(
  edit state: State,
  viewer: Viewer,
  id: Str,
  accepts_low_charge: Bool,
  now: Moment,
) -> TripReply {
  claim if succeeds {
    trip_view(state, viewer, id, now) returns view and result.trip == view
  }

  check_status(state, viewer, id, now, [:confirmed, :at_risk])
  revised = plan.revise_for(edit state, now, :departure, fleet => {
    fleet.depart(id, accepts_low_charge) catch holdup { fail held_up(holdup) }
  })

  TripReply { trip: trip_view(state, viewer, id, now), plan: revised }
}

data Extension is Json { returns: Moment }

fn extend(caller: SignedIn<Text>, request: Request, id: Str, body: Extension) -> Response {
  database.write(request, caller, (state, tx) => {
    http.json_of(200, extend_trip(edit state, access.writer_for(tx), id, body.returns, tx.now))
  })
}

// Returns the booked time with its new end, which is rounded up to a whole minute.
fn extended_span(booked: Span, wanted: Moment, now: Moment) -> Span {
  claim succeeds == (wanted > booked.ends and now < wanted <= now + 24h * 366)
  claim if succeeds {
    result.starts == booked.starts and wanted <= result.ends and result.ends - wanted < 1m
  }

  if wanted <= max(booked.ends, now) {
    fail error.with_field(
      error.bad_request("the return must be later than it is, and in the future"),
      "returns",
    )
  }

  check_horizon(wanted, now)
  Span { starts: booked.starts, ends: wanted.round_up(1m) }
}

// `clock` isn't rounded to the second, since the limits on the new time are exact.
pub fn extend_trip(
  edit state: State,
  viewer: Viewer,
  id: Str,
  wanted: Moment,
  clock: Moment,
) -> TripReply {
  claim if succeeds {
    trip_view(state, viewer, id, plan_time(clock)) returns view and result.trip == view
  }

  // Only its employee or a manager extends a trip, and its booking gains nothing but time.
  claim if succeeds {
    access.booking(old state, viewer, id) returns (owner, was)
      and (viewer.is_manager or owner == viewer.id)
      and access.booking(state, viewer, id) returns (new_owner, new)
      and new_owner == owner
      and new == Booking { ..was, span: new.span }
      and new.span.starts == was.span.starts
      and was.span.ends < wanted <= new.span.ends
      and new.span.ends - wanted < 1m
  }

  claim every other: Text {
    other == id or identical(state.bookings.row(other), (old state).bookings.row(other))
  }

  claim if fails { identical(state, old state) }

  now = plan_time(clock)
  check_status(state, viewer, id, now, [:confirmed, :at_risk, :under_way, :overdue])
  (employee, booking) = access.booking(state, viewer, id)
  span = extended_span(booking.span, wanted, clock)
  revised = plan.revise_for(edit state, now, :extension, fleet => {
    fleet.extend(id, span.ends) catch CarNeeded(_) {
      fail error.conflict("the car is needed for a later trip", code: "car_needed")
    }
  })

  state.bookings.put(id, Private(employee, Booking { ..booking, span }))
  TripReply { trip: trip_view(state, viewer, id, now), plan: revised }
}

// Gives a booking its outcome, and takes its trip out of the plan.
fn close(edit state: State, viewer: Viewer, id: Str, outcome: Outcome, now: Moment) {
  (employee, booking) = access.booking(state, viewer, id)
  name = state.car_for(id) else panic("an open trip has a car")
  var car = plan.car_at(state, name, now)
  car.remove_trip(id)
  if outcome is :returned(actual) {
    check_fits(actual.charge_wh, car.battery)
    car.record_reading(actual.charge_wh, now)
  }

  state.cars.put(name, car)
  state.bookings.put(id, Private(employee, Booking { ..booking, outcome }))
}

fn come_back(caller: SignedIn<Text>, request: Request, id: Str, reading: Reading) -> Response {
  database.write(request, caller, (state, tx) => {
    (viewer, now) = (access.writer_for(tx), plan_time(tx.now))
    http.json_of(200, end_trip(edit state, viewer, id, reading.charge_wh, now))
  })
}

pub fn end_trip(
  edit state: State,
  viewer: Viewer,
  id: Str,
  charge_wh: WattHours,
  now: Moment,
) -> TripReply {
  claim if succeeds {
    trip_view(state, viewer, id, now) returns view and result.trip == view
  }

  check_status(state, viewer, id, now, [:under_way, :overdue])
  car = state.car_for(id) else panic("a trip that's under way has a car")
  outcome = Outcome.returned(Return { car, at: now, charge_wh })
  revised = plan.revise(edit state, now, draft => close(edit draft, viewer, id, outcome, now))
  TripReply { trip: trip_view(state, viewer, id, now), plan: revised }
}

fn cancel(caller: SignedIn<Text>, request: Request, id: Str) -> Response {
  database.write(request, caller, (state, tx) => {
    http.json_of(200, cancel_trip(edit state, access.writer_for(tx), id, plan_time(tx.now)))
  })
}

pub fn cancel_trip(edit state: State, viewer: Viewer, id: Str, now: Moment) -> TripReply {
  claim if succeeds {
    trip_view(state, viewer, id, now) returns view and result.trip == view
  }

  check_status(state, viewer, id, now, [:confirmed, :at_risk])
  revised = plan.revise(edit state, now, draft => close(edit draft, viewer, id, :canceled, now))
  TripReply { trip: trip_view(state, viewer, id, now), plan: revised }
}

pub spec fn changes_only_own(before: State, after: State, viewer: Viewer) -> Bool {
  every id: Text {
    (was, new) = (before.bookings.row(id), after.bookings.row(id))
    identical(was, new)
      or (new?.owner == was?.owner and (viewer.is_manager or was?.owner == viewer.id))
  }
}

// Cancels each of an employee's trips that hasn't left. Call this within `plan.revise`.
pub fn cancel_each(edit state: State, viewer: Viewer, employee: Str, now: Moment) {
  claim if succeeds { changes_only_own(old state, state, viewer) }

  for id in state.upcoming(employee, now) {
    if trip_view(state, viewer, id, now).status is :confirmed | :at_risk {
      close(edit state, viewer, id, :canceled, now)
    }
  }
}
