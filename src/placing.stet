// Finds a car and the charger time on which one trip is confirmed. That serves a booking, an
// extension, and a trip at risk that's booked again.
part of planner

// Planning a car takes time that grows with the square of its trips.
pub const max_trips_per_car = 250

// A car with a trip added or extended, and not yet charged for. `missing_wh` ranks it among others.
data Candidate { name: Text, car: Car, goals: List<Goal>, missing_wh: Int = 0 }

fn Fleet.candidate(self, name: Str, span: Span, trip: Trip) -> Candidate {
  var car = copy @car(name)
  car.add_trip(span, trip)
  @depot.staffing.fit(name, edit car)
  from_trip = outlooks(car, @now).filter(outlook => outlook.span.starts >= span.starts)
  missing_wh = from_trip.map(outlook => outlook.shortfall_wh).max() else panic("it has the trip")
  Candidate { name, goals: goals(car, @now, covered_from: span.starts), car, missing_wh }
}

// Returns the car with enough charging for its goals, if the depot's free time can give it.
fn Candidate.charged(self, depot: Depot, now: Moment, edit effort: Effort) -> Car? {
  for style in Style.all {
    if effort.is_spent() { break }
    effort.spend(@car.steps.entries.size * step_cost)
    var car = copy @car
    if style is :fastest { depot.staffing.unplug(@name, edit car, now) }
    search = Search { depot, car_name: @name, now, style }
    if @goals.all(goal => top_up(edit car, goal.departs, goal.allowed_wh, search, edit effort)) {
      return car
    }
  }

  none
}

pub type Refusal = beyond_range | no_car_free | no_charging_time

// Returns the cars that could take a trip, best first. That's the one which lacks least charge, and
// then the one with the smallest battery, to keep the large ones for long trips.
fn Fleet.candidates(self, span: Span, trip: Trip, edit effort: Effort) -> List<Candidate> {
  var found = List<Candidate>(), is_in_range = false
  for name, car in @cars {
    if car.battery.needed_wh(trip.distance_km) > car.battery.capacity_wh { continue }
    is_in_range = true
    effort.spend(step_cost)
    if car.is_available(span, @now) and car.trip_count() < max_trips_per_car {
      effort.spend(car.steps.entries.size * step_cost)
      found.push(@candidate(name, span, trip))
    }
  }

  if not is_in_range and not @cars.is_empty() { fail Refusal.beyond_range }
  if found.is_empty() { fail Refusal.no_car_free }
  found.sort_by(it => (it.missing_wh, Int(it.car.battery.capacity_wh), it.name[..]))
  found
}

// Plans every car's charging afresh, with the candidate in place of its car, and serves the
// earliest departure first. Returns none if any trip's goal is missed.
fn Fleet.rescheduled(self, candidate: Candidate, style: Style, edit effort: Effort) -> Fleet? {
  if effort.is_spent() { return none }
  effort.spend(@step_count() * step_cost)

  var fleet = Fleet { now: @now, cars: Map(), depot: @depot.vacated() }
  var queue = List<(Text, Goal)>()
  for name, current in @cars {
    is_candidate = name == candidate.name
    var car = if is_candidate { candidate.car } else { current }
    for goal in if is_candidate { candidate.goals } else { goals(car, @now) } {
      queue.push((name, goal))
    }

    @depot.staffing.unplug(name, edit car, @now)
    fleet.depot.reserve(name, car)
    fleet.cars[name] = car
  }

  queue.sort_by(((_, goal)) => goal.departs)
  for (name, goal) in queue {
    if not fleet.top_up(name, goal, style, edit effort) { return none }
  }

  fleet
}

fn Fleet.place(edit self, wanted: Span, trip: Trip, edit budget: Budget) {
  span = Span { starts: max(wanted.starts, @now), ends: wanted.ends }
  candidates = @candidates(span, trip, edit budget.choosing_car)
  @adopt_first(candidates, edit budget)
}

// Takes the first candidate for whose goals there's charger time.
fn Fleet.adopt_first(edit self, candidates: [Candidate], edit budget: Budget) {
  for candidate in candidates {
    if candidate.charged(@depot, @now, edit budget.choosing_car) is some(car) {
      return @put(candidate.name, car)
    }
  }

  // The free time isn't enough, but the cars in the way may be able to charge at another time.
  vacant = @depot.vacated()
  for candidate in candidates {
    if candidate.charged(vacant, @now, edit budget.giving_way) is none { continue }
    if @make_way(candidate, edit budget) { return }
  }

  // There may still be room if the nights change hands, or every car's charging moves.
  edit effort = budget.rescheduling
  for candidate in candidates {
    if candidate.charged(vacant, @now, edit effort) is none { continue }
    if not @depot.staffing.nights.is_empty() and @share_nights(candidate, edit effort) { return }
    for style in Style.all {
      if @rescheduled(candidate, style, edit effort) is some(fleet) {
        self = fleet
        return
      }
    }
  }

  fail Refusal.no_charging_time
}

// Gives a trip a car on which it's confirmed, and leaves no other trip shorter of charge. If it
// fails, nothing has changed.
pub fn Fleet.book(edit self, span: Span, trip: Trip) {
  require span.ends > @now

  var budget = Budget(search_effort)
  @place(span, trip, edit budget)
}

pub data CarNeeded {}

// Keeps a trip's car until a later time. It may move any car's charging, but moves no trip, and
// leaves none shorter of charge. If it fails, nothing has changed.
pub fn Fleet.extend(edit self, id: Str, ends: Moment) {
  require ends > @now

  name = @car_for(id)
  var car = copy @car(name), budget = Budget(search_effort)
  if not car.extend_trip(id, ends) { fail CarNeeded {} }
  @depot.staffing.fit(name, edit car)
  candidate = Candidate { name, car, goals: goals(@car(name), @now) }
  @adopt_first([candidate], edit budget) catch _ { fail CarNeeded {} }
}

// Books a trip that's at risk again, on any car. If none will do, it keeps the one that it has.
fn Fleet.rebook(edit self, name: Str, id: Str, edit budget: Budget) {
  original = copy @car(name)
  budget.choosing_car.spend(original.steps.entries.size * rebuilt_step_cost)
  outlook = outlook_of(original, id, @now) else panic("the car has that trip")
  if outlook.standing is not :at_risk(_) { return }  // Moving another trip has mended this one.

  var relieved = copy original
  relieved.remove_trip(id)
  @release_surplus(name, edit relieved)
  @put(name, relieved)
  @place(outlook.span, outlook.trip, edit budget) catch _ { @put(name, original) }
}
