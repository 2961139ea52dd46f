// Makes a new plan after a change, which gets the trips at risk confirmed or as near to it as it
// can.
part of planner

// Makes a new plan, whatever has changed. It leaves no trip shorter of charge than it found it,
// and only moves a trip that's at risk, to a car on which it's confirmed.
pub fn Fleet.replan(edit self, units: Int = search_effort) { _ = @replan_from_earliest(units) }

// Does the work of `replan`. Returns false if a search ran out of effort, so that some trip may not
// have had its chance.
fn Fleet.replan_from_earliest(edit self, units: Int) -> Bool {
  @release_all_surplus()
  if @at_risk().is_empty() { return true }

  var budget = Budget(units)
  @top_up_each_risk(
    edit budget,
    (fleet, turn, left) => fleet.rebook_or_take_spare_time(turn, edit left),
  )
  for turn in @queue_of_risks() {
    if turn.is_only_for_later_trip { @rebook_or_take_spare_time(turn, edit budget) }
  }

  @recharge_until_no_gain(edit budget)
  not budget.has_run_out()
}

// Replans, which always begins with the same trips. If that can't try them all, this spends half as
// much again on the ones whose turn it is, which is less than a booking may add. Returns whose turn
// it is next.
pub fn Fleet.replan_in_turns(edit self, turns: Turns, units: Int) -> Turns {
  if @replan_from_earliest(units) { return Turns {} }

  var next = copy turns, budget = Budget(units / 2)
  next.full_search = take_turns(@queue_of_risks(), turns.full_search, turn => {
    @rebook_or_take_spare_time(turn, edit budget)
    budget.has_run_out()
  })

  // One hard trip can use up the other searches, so those that only need free time don't wait.
  if budget.has_run_out() and not budget.choosing_car.is_spent() {
    next.quick_search = take_turns(@queue_of_risks(), turns.quick_search, turn => {
      @rebook(turn.car, turn.trip, edit budget)
      budget.choosing_car.is_spent()
    })
  }

  next.charging = take_turns(@queue_of_short_cars(), turns.charging, turn => {
    _ = @charge_faster(turn.car, edit budget.topping_up)
    budget.topping_up.is_spent()
  })

  if not budget.topping_up.is_spent() { @recharge_until_no_gain(edit budget) }
  next
}

// Frees the charger time that isn't needed.
fn Fleet.release_all_surplus(edit self) {
  for name in @cars.keys() {
    var car = copy @car(name)
    if car.in_service {
      @release_surplus(name, edit car)
    } else {
      car.stop_charging(Span.onward(@now))
    }

    @put(name, car)
  }
}

// Gives each trip at risk the free time that it lacks, and passes it on if that isn't enough. The
// earliest has all that it can get before the next has any, since a car that gives way to it may
// need the free time too.
fn Fleet.top_up_each_risk(
  edit self,
  edit budget: Budget,
  if_still_at_risk: fn(edit Fleet, Turn, edit Budget),
) {
  for (name, outlook) in @at_risk() {
    goal = Goal { departs: outlook.span.starts, allowed_wh: 0 }
    is_charged = outlook.shortfall_wh == 0
      or (@car(name).in_service and @top_up(name, goal, :fewest_moves, edit budget.topping_up))
    if not is_charged or outlook.standing is :at_risk(:car_not_back | :car_out_of_service) {
      if_still_at_risk(edit self, turn_of(name, outlook), edit budget)
    }
  }
}

// Gets a trip confirmed if it can, or else as much charge as the other cars can spare.
fn Fleet.rebook_or_take_spare_time(edit self, turn: Turn, edit budget: Budget) {
  if not budget.choosing_car.is_spent() { @rebook(turn.car, turn.trip, edit budget) }
  @take_spare_time(turn, edit budget)
}

// Plans the charging of the trips at risk again, and moves no trip. What one trip gains may free
// time for another, so this goes on until none gains.
fn Fleet.recharge_until_no_gain(edit self, edit budget: Budget) {
  loop {
    lacked_wh = @total_shortfall_wh()
    @release_all_surplus()
    @top_up_each_risk(edit budget, (fleet, turn, left) => fleet.take_spare_time(turn, edit left))
    @charge_short_cars_faster(edit budget.topping_up)
    if @total_shortfall_wh() == lacked_wh { return }
    budget.topping_up.spend(@step_count() * round_step_cost)
    if budget.topping_up.is_spent() { return }
  }
}

fn Fleet.total_shortfall_wh(self) -> Int { @at_risk().sum(((_, outlook)) => outlook.shortfall_wh) }

// Gets the trips that are still short as near as it can, even if that takes more cable moves. A car
// that changes chargers may free time for another, so this goes on until none gains.
fn Fleet.charge_short_cars_faster(edit self, edit effort: Effort) {
  short_cars = @queue_of_short_cars()
  loop {
    var has_gained = false
    for turn in short_cars {
      if @charge_faster(turn.car, edit effort) { has_gained = true }
    }

    if not has_gained { return }
  }
}

// Plans a car's charging afresh, on the fastest chargers that are free. That's only kept if some
// trip is less short for it and none is shorter. Returns whether it was.
fn Fleet.charge_faster(edit self, name: Str, edit effort: Effort) -> Bool {
  if effort.is_spent() { return false }
  var car = copy @car(name)
  effort.spend(car.steps.entries.size * step_cost)
  before = outlooks(car, @now)
  @depot.staffing.unplug(name, edit car, @now)
  search = Search { depot: @depot, car_name: name, now: @now, style: :fastest }
  for outlook in before {
    if not outlook.trip.has_left {
      _ = top_up(edit car, outlook.span.starts, 0, search, edit effort)
    }
  }

  after = outlooks(car, @now)
  gains = List.filled_by(before.size, at => before[at].shortfall_wh - after[at].shortfall_wh)
  is_better = gains.all(gain => gain >= 0) and gains.any(gain => gain > 0)
  if is_better { @put(name, car) }
  is_better
}

fn turn_of(name: Str, outlook: Outlook) -> Turn {
  Turn {
    is_only_for_later_trip: outlook.standing == :at_risk(:later_trip_short),
    departs: outlook.span.starts,
    car: name,
    trip: outlook.trip.id,
  }
}

// Returns the trips at risk, in the order that a plan tries to move them.
fn Fleet.queue_of_risks(self) -> List<Turn> {
  @at_risk().map(((name, outlook)) => turn_of(name, outlook)).sorted()
}

// Returns the first trip that lacks charge on each car that's in service, earliest first.
fn Fleet.queue_of_short_cars(self) -> List<Turn> {
  var firsts = Map<Text, Turn>()
  for (name, outlook) in @at_risk() {
    if outlook.shortfall_wh > 0 and @car(name).in_service and not firsts.has(name) {
      firsts[name] = turn_of(name, outlook)
    }
  }

  firsts.values().sorted()
}
