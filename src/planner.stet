// Chooses a car for each trip, and shares the chargers among the cars. This is a heuristic. It only
// proposes schedules, and forecast.stet says what they're worth.
part giving_way, night_sharing

import ./battery { Watts, delivered_wh, enough_of }
import ./car { Car, Session, Trip, has_set_off }
import ./charging {
  Search, Style, add_slot, first_in_windows, lacking_wh, release_surplus, shortfall_at, top_up,
}
import ./depot { Depot }
import ./effort {
  Budget, Effort, opening_cost, rearranging_cost, rebuilt_step_cost, round_step_cost, search_effort,
  step_cost, trial_step_cost, undoable_step_cost,
}
import ./forecast { Outlook, is_true_of, levels, outlook_of, outlooks, projected_wh, standing_of }
import ./office_hours { Shift }
import ./staffing { Staffing }
import ./timeline { Span }
import ./turns { Turn, Turns, take_turns }

// Planning a car takes time that grows with the square of its trips.
pub const max_trips_per_car = 250

// The depot always holds exactly the cars' sessions, so change a car only through `put`.
pub type Fleet {
  pub readonly now: Moment,
  pub readonly cars: Map<Text, Car>,
  depot: Depot,
  gave_way: Set<Text> = Set(),  // the cars that have given up time in this plan
}

// A session that was to begin out of hours. `span` is the rest of that night.
data NightStart { car: Text, span: Span, session: Session, is_on_arrival: Bool }

// Takes the cars as they were saved, and brings them up to `now` and into line with the chargers
// and the hours.
pub fn Fleet.new(
  take cars: Map<Text, Car>,
  chargers: [(Text, Watts)],
  now: Moment,
  staffing: Staffing = Staffing.always(),
) -> Fleet {
  powers = Map.of_pairs(chargers)
  var depot = Depot(chargers, staffing), night_starts = List<NightStart>()
  for name, edit car in cars {
    car.match_chargers(powers, now)

    // New hours may have left another car on these sessions' chargers, so they're reserved last.
    for (span, session) in staffing.night_starts(car) {
      is_on_arrival = staffing.arrival(name, car) == span.starts
      night_starts.push(NightStart { car: name, span, session, is_on_arrival })
      car.stop_charging(span)
    }

    staffing.fit(name, edit car)
    depot.reserve(name, car)
  }

  var fleet = Fleet { now, cars, depot }
  night_starts.sort_by(it => (not it.is_on_arrival, it.span.starts))
  for wanted in night_starts { fleet.keep_night(wanted) }
  fleet
}

// Gives a car back its night, if the charger is free and someone can plug it in by the time that
// was planned. So a car that's back early goes on its charger at closing time, or as it comes in.
fn Fleet.keep_night(edit self, wanted: NightStart) {
  span = @depot.staffing.night_for(wanted.car, @car(wanted.car), wanted.span.starts) else return
  if not @depot.is_free(wanted.session.charger, span) { return }
  var car = copy @car(wanted.car)
  car.add_session(span, wanted.session)
  @put(wanted.car, car)
}

fn Fleet.car(self, name: Str) -> read Car { @cars.get(name) else panic("it's one of the fleet") }

fn Fleet.car_for(self, id: Str) -> Text {
  @cars.keys().first_where(it => @car(it).find_trip(id) is not none) else panic("it's in the plan")
}

fn Fleet.put(edit self, name: Str, take car: Car) {
  claim @cars.get(name) == car and @now == old @now

  edit current = @cars.get(name) else panic("it's one of the fleet")
  @depot.exchange(name, current.steps, car.steps)
  current = car
}

// A trip, by its departure time, and how short of charge a new schedule may leave it.
data Goal { departs: Moment, allowed_wh: Int }

// No trip may become shorter of charge than it is, and none from `covered_from` on may be short.
fn goals(car: Car, now: Moment, covered_from: Moment? = none) -> List<Goal> {
  outlooks(car, now).map(outlook => {
    must_be_covered = covered_from is some(from) and outlook.span.starts >= from
    Goal {
      departs: outlook.span.starts,
      allowed_wh: if must_be_covered { 0 } else { outlook.shortfall_wh },
    }
  })
}

// A car with a trip added or extended, and not yet charged for. `missing_wh` ranks it among others.
data Candidate { name: Text, car: Car, goals: List<Goal>, missing_wh: Int = 0 }

fn Fleet.candidate(self, name: Str, span: Span, trip: Trip) -> Candidate {
  var car = copy @car(name)
  car.add_trip(span, trip)
  @depot.staffing.fit(name, edit car)
  from_trip = outlooks(car, @now).filter(outlook => outlook.span.starts >= span.starts)
  missing_wh = from_trip.map(outlook => outlook.shortfall_wh).max() else panic("it has the trip")
  Candidate { name, goals: goals(car, @now, covered_from: span.starts), car, missing_wh }
}

// Returns the car with enough charging for its goals, if the depot's free time can give it.
fn Candidate.charged(self, depot: Depot, now: Moment, edit effort: Effort) -> Car? {
  for style in Style.all {
    if effort.is_spent() { break }
    effort.spend(@car.steps.entries.size * step_cost)
    var car = copy @car
    if style is :fastest { depot.staffing.unplug(@name, edit car, now) }
    search = Search { depot, car_name: @name, now, style }
    if @goals.all(goal => top_up(edit car, goal.departs, goal.allowed_wh, search, edit effort)) {
      return car
    }
  }

  none
}

pub type Refusal = beyond_range | no_car_free | no_charging_time

// Returns the cars that could take a trip, best first. That's the one which lacks least charge, and
// then the one with the smallest battery, to keep the large ones for long trips.
fn Fleet.candidates(self, span: Span, trip: Trip, edit effort: Effort) -> List<Candidate> {
  var found = List<Candidate>(), is_in_range = false
  for name, car in @cars {
    if car.battery.needed_wh(trip.distance_km) > car.battery.capacity_wh { continue }
    is_in_range = true
    effort.spend(step_cost)
    if car.is_available(span, @now) and car.trip_count() < max_trips_per_car {
      effort.spend(car.steps.entries.size * step_cost)
      found.push(@candidate(name, span, trip))
    }
  }

  if not is_in_range and not @cars.is_empty() { fail Refusal.beyond_range }
  if found.is_empty() { fail Refusal.no_car_free }
  found.sort_by(it => (it.missing_wh, Int(it.car.battery.capacity_wh), it.name[..]))
  found
}

// Plans every car's charging afresh, with the candidate in place of its car, and serves the
// earliest departure first. Returns none if any trip's goal is missed.
fn Fleet.rescheduled(self, candidate: Candidate, style: Style, edit effort: Effort) -> Fleet? {
  if effort.is_spent() { return none }
  effort.spend(@step_count() * step_cost)

  var fleet = Fleet { now: @now, cars: Map(), depot: @depot.vacated() }
  var queue = List<(Text, Goal)>()
  for name, current in @cars {
    is_candidate = name == candidate.name
    var car = if is_candidate { candidate.car } else { current }
    for goal in if is_candidate { candidate.goals } else { goals(car, @now) } {
      queue.push((name, goal))
    }

    @depot.staffing.unplug(name, edit car, @now)
    fleet.depot.reserve(name, car)
    fleet.cars[name] = car
  }

  queue.sort_by(((_, goal)) => goal.departs)
  for (name, goal) in queue {
    if not fleet.top_up(name, goal, style, edit effort) { return none }
  }

  fleet
}

// Reserves free charger time toward a goal, and keeps it even if it isn't enough.
fn Fleet.top_up(edit self, name: Str, goal: Goal, style: Style, edit effort: Effort) -> Bool {
  if effort.is_spent() { return false }
  var car = copy @car(name)
  effort.spend(car.steps.entries.size * step_cost)
  search = Search { depot: @depot, car_name: name, now: @now, style }
  is_met = top_up(edit car, goal.departs, goal.allowed_wh, search, edit effort)
  @put(name, car)
  is_met
}

fn Fleet.step_count(self) -> Int { @cars.map((_, car) => car.steps.entries.size + 1).sum() }

fn Fleet.place(edit self, wanted: Span, trip: Trip, edit budget: Budget) {
  span = Span { starts: max(wanted.starts, @now), ends: wanted.ends }
  candidates = @candidates(span, trip, edit budget.choosing_car)
  @adopt_first(candidates, edit budget)
}

// Takes the first candidate for whose goals there's charger time.
fn Fleet.adopt_first(edit self, candidates: [Candidate], edit budget: Budget) {
  for candidate in candidates {
    if candidate.charged(@depot, @now, edit budget.choosing_car) is some(car) {
      return @put(candidate.name, car)
    }
  }

  // The free time isn't enough, but the cars in the way may be able to charge at another time.
  vacant = @depot.vacated()
  for candidate in candidates {
    if candidate.charged(vacant, @now, edit budget.giving_way) is none { continue }
    if @make_way(candidate, edit budget) { return }
  }

  // There may still be room if the nights change hands, or every car's charging moves.
  edit effort = budget.rescheduling
  for candidate in candidates {
    if candidate.charged(vacant, @now, edit effort) is none { continue }
    if not @depot.staffing.nights.is_empty() and @share_nights(candidate, edit effort) { return }
    for style in Style.all {
      if @rescheduled(candidate, style, edit effort) is some(fleet) {
        self = fleet
        return
      }
    }
  }

  fail Refusal.no_charging_time
}

// Gives a trip a car on which it's confirmed, and leaves no other trip shorter of charge. If it
// fails, nothing has changed.
pub fn Fleet.book(edit self, span: Span, trip: Trip) {
  require span.ends > @now

  var budget = Budget(search_effort)
  @place(span, trip, edit budget)
}

pub data CarNeeded {}

// Keeps a trip's car until a later time. It may move any car's charging, but moves no trip, and
// leaves none shorter of charge. If it fails, nothing has changed.
pub fn Fleet.extend(edit self, id: Str, ends: Moment) {
  require ends > @now

  name = @car_for(id)
  var car = copy @car(name), budget = Budget(search_effort)
  if not car.extend_trip(id, ends) { fail CarNeeded {} }
  @depot.staffing.fit(name, edit car)
  candidate = Candidate { name, car, goals: goals(@car(name), @now) }
  @adopt_first([candidate], edit budget) catch _ { fail CarNeeded {} }
}

spec fn is_listed(found: [(Text, Outlook)], name: Str, step: Int) -> Bool {
  any listed in found { listed.0 == name and listed.1.step == step }
}

spec fn lists_each_risk(found: [(Text, Outlook)], name: Str, car: Car, now: Moment) -> Bool {
  every at in 0..car.steps.entries.size {
    if standing_of(car, at, now) is some(:at_risk(_)) { is_listed(found, name, at) }
  }
}

// Returns the trips that are at risk, each with its car's name, earliest first.
pub fn Fleet.at_risk(self) -> List<(Text, Outlook)> {
  claim every (name, outlook) in result {
    outlook.standing is :at_risk(_)
      and @cars.get(name) is some(car)
      and is_true_of(car, outlook, @now)
  }

  // None is left out.
  claim every name, car in @cars { lists_each_risk(result, name, car, @now) }
  claim every i in 1..result.size { result[i - 1].1.span.starts <= result[i].1.span.starts }

  var found = List<(Text, Outlook)>()
  for name, car in @cars {
    invariant every done, other in @cars {
      _rest.has(done) or lists_each_risk(found, done, other, @now)
    }

    spec earlier = found
    all = outlooks(car, @now)
    for at, outlook in all {
      invariant earlier.is_prefix_of(found)
      invariant every i in 0..at {
        if all[i].standing is :at_risk(_) { is_listed(found, name, all[i].step) }
      }

      if outlook.standing is :at_risk(_) { found.push((name, outlook)) }
    }

    // This car's risks are in, and the earlier cars' still are. Saying so keeps the proof quick.
    prove lists_each_risk(found, name, car, @now)
    prove every other: Text {
      every step: Int {
        if is_listed(earlier, other, step) { is_listed(found, other, step) }
      }
    }
  }

  spec unsorted = found
  found.sort_by(((_, outlook)) => outlook.span.starts)

  // Sorting loses none of them.
  prove every listed in unsorted { found.has(listed) }
  prove every other: Text {
    every step: Int {
      if is_listed(unsorted, other, step) { is_listed(found, other, step) }
    }
  }

  found
}

fn Fleet.release_surplus(self, name: Str, edit car: Car) {
  release_surplus(edit car, @now)
  @depot.staffing.fit(name, edit car)
}

// Frees the charger time that isn't needed.
fn Fleet.release_all(edit self) {
  for name in @cars.keys() {
    var car = copy @car(name)
    if car.in_service {
      @release_surplus(name, edit car)
    } else {
      car.stop_charging(Span.onward(@now))
    }

    @put(name, car)
  }
}

// Gives each trip at risk the free time that it lacks, and calls `help` if that isn't enough. The
// earliest has all that it can get before the next has any, since a car that gives way to it may
// need the free time too.
fn Fleet.share_out(edit self, edit budget: Budget, help: fn(edit Fleet, Turn, edit Budget)) {
  for (name, outlook) in @at_risk() {
    goal = Goal { departs: outlook.span.starts, allowed_wh: 0 }
    is_charged = outlook.shortfall_wh == 0
      or (@car(name).in_service and @top_up(name, goal, :fewest_moves, edit budget.topping_up))
    if not is_charged or outlook.standing is :at_risk(:car_not_back | :car_out_of_service) {
      help(edit self, turn_of(name, outlook), edit budget)
    }
  }
}

// Plans a car's charging afresh, on the fastest chargers that are free. That's only kept if some
// trip is less short for it and none is shorter. Returns whether it was.
fn Fleet.charge_faster(edit self, name: Str, edit effort: Effort) -> Bool {
  if effort.is_spent() { return false }
  var car = copy @car(name)
  effort.spend(car.steps.entries.size * step_cost)
  before = outlooks(car, @now)
  @depot.staffing.unplug(name, edit car, @now)
  search = Search { depot: @depot, car_name: name, now: @now, style: :fastest }
  for outlook in before {
    if not outlook.trip.has_left {
      _ = top_up(edit car, outlook.span.starts, 0, search, edit effort)
    }
  }

  after = outlooks(car, @now)
  gains = List.filled_by(before.size, at => before[at].shortfall_wh - after[at].shortfall_wh)
  is_better = gains.all(gain => gain >= 0) and gains.any(gain => gain > 0)
  if is_better { @put(name, car) }
  is_better
}

fn turn_of(name: Str, outlook: Outlook) -> Turn {
  Turn {
    is_only_for_later_trip: outlook.standing == :at_risk(:later_trip_short),
    departs: outlook.span.starts,
    car: name,
    trip: outlook.trip.id,
  }
}

// Returns the trips at risk, in the order that a plan tries to move them.
fn Fleet.troubled(self) -> List<Turn> {
  @at_risk().map(((name, outlook)) => turn_of(name, outlook)).sorted()
}

// Returns the first trip that lacks charge on each car that's in service, earliest first.
fn Fleet.short_cars(self) -> List<Turn> {
  var firsts = Map<Text, Turn>()
  for (name, outlook) in @at_risk() {
    if outlook.shortfall_wh > 0 and @car(name).in_service and not firsts.has(name) {
      firsts[name] = turn_of(name, outlook)
    }
  }

  firsts.values().sorted()
}

// Gets the trips that are still short as near as it can, even if that takes more cable moves. A car
// that changes chargers may free time for another, so this goes on until none gains.
fn Fleet.narrow_shortfalls(edit self, edit effort: Effort) {
  short_cars = @short_cars()
  loop {
    var has_gained = false
    for turn in short_cars {
      if @charge_faster(turn.car, edit effort) { has_gained = true }
    }

    if not has_gained { return }
  }
}

// Books a trip that's at risk again, on any car. If none will do, it keeps the one that it has.
fn Fleet.rescue(edit self, name: Str, id: Str, edit budget: Budget) {
  original = copy @car(name)
  budget.choosing_car.spend(original.steps.entries.size * rebuilt_step_cost)
  outlook = outlook_of(original, id, @now) else panic("the car has that trip")
  if outlook.standing is not :at_risk(_) { return }  // Moving another trip has mended this one.

  var relieved = copy original
  relieved.remove_trip(id)
  @release_surplus(name, edit relieved)
  @put(name, relieved)
  @place(outlook.span, outlook.trip, edit budget) catch _ { @put(name, original) }
}

// Gets a trip confirmed if it can, or else as much charge as the other cars can spare.
fn Fleet.help(edit self, turn: Turn, edit budget: Budget) {
  if not budget.choosing_car.is_spent() { @rescue(turn.car, turn.trip, edit budget) }
  @narrow_by_giving_way(turn, edit budget)
}

fn Fleet.total_shortfall_wh(self) -> Int { @at_risk().sum(((_, outlook)) => outlook.shortfall_wh) }

// Shares out the charger time again, and moves no trip. What one trip gains may free time for
// another, so this goes on until none gains.
fn Fleet.settle(edit self, edit budget: Budget) {
  loop {
    lacked_wh = @total_shortfall_wh()
    @release_all()
    @share_out(edit budget, (fleet, turn, left) => fleet.narrow_by_giving_way(turn, edit left))
    @narrow_shortfalls(edit budget.topping_up)
    if @total_shortfall_wh() == lacked_wh { return }
    budget.topping_up.spend(@step_count() * round_step_cost)
    if budget.topping_up.is_spent() { return }
  }
}

// Mends the plan after anything has changed. It leaves no trip shorter of charge than it found it,
// and only moves a trip that's at risk, to a car on which it's confirmed.
pub fn Fleet.replan(edit self, units: Int = search_effort) { _ = @mend(units) }

// Returns false if a search ran out of effort, so that some trip may not have had its chance.
fn Fleet.mend(edit self, units: Int) -> Bool {
  @release_all()
  if @at_risk().is_empty() { return true }

  var budget = Budget(units)
  @share_out(edit budget, (fleet, turn, left) => fleet.help(turn, edit left))
  for turn in @troubled() {
    if turn.is_only_for_later_trip { @help(turn, edit budget) }
  }

  @settle(edit budget)
  not budget.has_run_out()
}

// Replans, which always begins with the same trips. If that can't try them all, this spends half as
// much again on the ones whose turn it is, which is less than a booking may add. Returns whose turn
// it is next.
pub fn Fleet.replan_in_turns(edit self, turns: Turns, units: Int) -> Turns {
  if @mend(units) { return Turns {} }

  var next = copy turns, budget = Budget(units / 2)
  next.full_search = take_turns(@troubled(), turns.full_search, turn => {
    @help(turn, edit budget)
    budget.has_run_out()
  })

  // One hard trip can use up the other searches, so those that only need free time don't wait.
  if budget.has_run_out() and not budget.choosing_car.is_spent() {
    next.quick_search = take_turns(@troubled(), turns.quick_search, turn => {
      @rescue(turn.car, turn.trip, edit budget)
      budget.choosing_car.is_spent()
    })
  }

  next.charging = take_turns(@short_cars(), turns.charging, turn => {
    _ = @charge_faster(turn.car, edit budget.topping_up)
    budget.topping_up.is_spent()
  })

  if not budget.topping_up.is_spent() { @settle(edit budget) }
  next
}

pub type Holdup = too_early | car_not_back | car_out_of_service | low_charge

spec fn is_early_or_unconfirmed(car: Car, id: Str, now: Moment) -> Bool {
  car.find_trip(id) is some(at)
    and (car.steps.entries[at].span.starts > now
      or standing_of(car, at, now) is not some(:confirmed))
}

// Starts a trip, in another car if its own won't do. One that would end at or below the reserve
// only leaves if the driver accepts that, since it may have been confirmed when they last looked.
pub fn Fleet.depart(edit self, id: Str, accepts_low_charge: Bool) {
  claim if succeeds {
    any _, car in @cars {
      car.steps.entries.first() is some(step)
        and step.what is :trip(trip)
        and trip.id == id
        and trip.has_left
        and car.in_service
        and step.span.starts <= @now
        and (accepts_low_charge or projected_wh(car, 1) > car.battery.reserve_wh)
    }
  }

  // Nobody is turned away from a confirmed trip whose time has come.
  claim if fails {
    any _, was in old @cars {
      is_early_or_unconfirmed(was.advanced(old @now), id, old @now)
    }
  }

  @hand_over(id, false) catch holdup {
    if holdup is :too_early { fail holdup }

    // The last plan may have spent all its effort on earlier trips, so this one gets its own.
    var budget = Budget(search_effort)
    @rescue(@car_for(id), id, edit budget)
    @hand_over(id, accepts_low_charge)
  }
}

// Hands a driver the car that their trip has.
fn Fleet.hand_over(edit self, id: Str, accepts_low_charge: Bool) {
  claim if succeeds {
    any name, car in @cars {
      (old @cars).get(name) is some(was)
        and has_set_off(was.advanced(@now), car, id)
        and car.in_service
        and car.steps.entries[0].span.starts <= @now
        and (accepts_low_charge or projected_wh(car, 1) > car.battery.reserve_wh)
    }
  }

  claim if fails {
    any _, was in old @cars { is_early_or_unconfirmed(was.advanced(@now), id, @now) }
  }

  claim if fails { identical(self, old self) }

  name = @car_for(id)
  var car = @car(name).advanced(@now)
  spec waiting = car
  outlook = outlook_of(car, id, @now) else panic("the car has that trip")
  if outlook.span.starts > @now { fail Holdup.too_early }
  if not car.in_service { fail Holdup.car_out_of_service }
  if not car.depart(id) { fail Holdup.car_not_back }
  if outlook.shortfall_wh > 0 and not accepts_low_charge { fail Holdup.low_charge }
  prove outlook.step == 0
  prove projected_wh(car, 1) == projected_wh(waiting, 1)
  @put(name, car)
}
