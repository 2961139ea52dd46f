// Chooses a car for each trip, and shares the chargers among the cars. This is a heuristic. It only
// proposes schedules, and forecast.stet says what they're worth.
import ./battery { Watts }
import ./car { Car, Trip }
import ./charging { Search, Style, top_up }
import ./depot { Depot }
import ./forecast { outlooks }
import ./timeline { Span }

// Planning a car takes time that grows with the square of its trips.
pub const max_trips_per_car = 250

// The depot always holds exactly the cars' sessions, so change a car only through `put`.
pub type Fleet { pub readonly now: Moment, pub readonly cars: Map<Text, Car>, depot: Depot }

pub fn Fleet.new(take cars: Map<Text, Car>, chargers: [(Text, Watts)], now: Moment) -> Fleet {
  var depot = Depot(chargers)
  for name, edit car in cars {
    car.advance(now)
    depot.reserve(name, car)
  }

  Fleet { now, cars, depot }
}

fn Fleet.car(self, name: Str) -> read Car { @cars.get(name) else panic("it's one of the fleet") }

fn Fleet.put(edit self, name: Str, take car: Car) {
  @depot.release(@cars.get(name) else panic("it's one of the fleet"))
  @depot.reserve(name, car)
  @cars[name] = car
}

// A trip, by its departure time, and how short of charge a new schedule may leave it.
data Goal { departs: Moment, allowed_wh: Int }

// No trip may become shorter of charge than it is, and none from `covered_from` on may be short.
fn goals(car: Car, now: Moment, covered_from: Moment? = none) -> List<Goal> {
  outlooks(car, now).map(outlook => {
    must_be_covered = covered_from is some(from) and outlook.span.starts >= from
    Goal {
      departs: outlook.span.starts,
      allowed_wh: if must_be_covered { 0 } else { outlook.shortfall_wh },
    }
  })
}

// A car with a new trip added, and not yet charged for.
data Candidate { name: Text, car: Car, goals: List<Goal>, missing_wh: Int }

fn Candidate.new(name: Str, take car: Car, span: Span, trip: Trip, now: Moment) -> Candidate {
  car.add_trip(span, trip)
  from_trip = outlooks(car, now).filter(outlook => outlook.span.starts >= span.starts)
  missing_wh = from_trip.map(outlook => outlook.shortfall_wh).max() else panic("it has the trip")
  Candidate { name, goals: goals(car, now, covered_from: span.starts), car, missing_wh }
}

// Returns the car with enough charging for its goals, if the depot's free time can give it.
fn Candidate.charged(self, depot: Depot, now: Moment) -> Car? {
  for style in Style.all {
    var car = copy @car
    if style is :fastest { car.stop_charging(Span.onward(now)) }
    search = Search { depot, car_name: @name, now, style }
    if @goals.all(goal => top_up(edit car, goal.departs, goal.allowed_wh, search)) { return car }
  }

  none
}

pub type Refusal = beyond_range | no_car_free | no_charging_time

// Returns the cars that could take a trip, best first. That's the one which lacks least charge, and
// then the one with the smallest battery, to keep the large ones for long trips.
fn Fleet.candidates(self, span: Span, trip: Trip) -> List<Candidate> {
  var found = List<Candidate>(), is_in_range = false
  for name, car in @cars {
    if car.battery.needed_wh(trip.distance_km) > car.battery.capacity_wh { continue }
    is_in_range = true
    if car.is_available(span, @now) and car.trip_count() < max_trips_per_car {
      found.push(Candidate(name, car, span, trip, @now))
    }
  }

  if not is_in_range and not @cars.is_empty() { fail Refusal.beyond_range }
  if found.is_empty() { fail Refusal.no_car_free }
  found.sort_by(it => (it.missing_wh, Int(it.car.battery.capacity_wh), it.name[..]))
  found
}

// Gives a trip a car on which it's confirmed, and leaves no other trip shorter of charge. If it
// fails, nothing has changed.
pub fn Fleet.book(edit self, wanted: Span, trip: Trip) {
  require wanted.ends > @now

  span = Span { starts: max(wanted.starts, @now), ends: wanted.ends }
  for candidate in @candidates(span, trip) {
    if candidate.charged(@depot, @now) is some(car) { return @put(candidate.name, car) }
  }

  fail Refusal.no_charging_time
}
