// Proves that what an employee is shown doesn't depend on who has booked another trip. Nothing
// calls this code. The trip itself is in a car's schedule, which shapes the plan that everyone
// sees.
import error
import server/private_rows { Private }
import ./access { Viewer }
import ./car_routes { CarList }
import ./plan
import ./plan_view { PlanView }
import ./state { Booking, State }
import ./trip_view { TripView, trip_view }

// Add a case for each new GET that reads the cars or the bookings. GET /trips isn't here, since a
// proof can't follow its walk of an index, but it makes each item with `trip_view`.
pub type Get = plan | cars | trip(Text)

type Reply = plan(PlanView) | cars(CarList) | trip(TripView) | refused(error.Error)

fn reply_to(state: State, viewer: Viewer, get: Get, now: Moment) -> Reply {
  match get {
    :plan => :plan(plan.current(state, now))
    :cars => :cars(car_routes.summaries(state, now))
    :trip(id) => :trip(trip_view(state, viewer, id, now) catch e { return :refused(e) })
  }
}

// Puts any other employee's booking in place of one that's someone else's, or that doesn't exist.
pub fn others_bookings_change_no_reply(
  edit state: State,
  viewer: Viewer,
  get: Get,
  now: Moment,
  id: Str,
  other: Private<Booking>,
) -> ProofOnly<Bool> fails nothing {
  claim result

  is_own = state.bookings.get(id)?.owner == viewer.id or other.owner == viewer.id
  if viewer.is_manager or is_own { return proof_only(true) }

  before = reply_to(state, viewer, get, now)
  state.bookings.put(id, other)
  after = reply_to(state, viewer, get, now)
  proof_only(identical(before, after))
}
