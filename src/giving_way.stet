// Has cars give up charger time that another car's trip lacks, as far as they can make it up in
// free time. Only the cars in the way are touched, so the rest of the plan can't make this fail.
//
// All the time that changes hands is staffed, so someone is there for each new cable move.
part of planner

// Staffed time at a charger that would add `gain_w` to what a car has then. Its holder, if it has
// one, would lose `loss_w`, once it had taken any slower charger that the car would leave.
data Offer { span: Span, session: Session, gain_w: Watts, holder: Text?, loss_w: Int }

// Returns the time to take, given the start of an offer. As much of its end saves moving a cable,
// if that runs on into the car's own time at the charger.
fn Offer.placed(self, car: Car, start: Span) -> Span {
  next = car.steps.entries.get(car.steps.first_after(@span.ends)) else return start
  runs_on = next.span.starts == @span.ends and next.what == :session(@session)
  starts = @span.ends - (start.ends - start.starts)
  if runs_on and starts == starts.round_down(1m) {
    Span { starts, ends: @span.ends }
  } else {
    start
  }
}

// A holder and the departure that it's charging for, when it couldn't make up a minute of `loss_w`,
// even with `links_left` more cars giving way in turn.
data DeadEnd { holder: Text, departs: Moment?, loss_w: Int, links_left: Int }

// A search for one car's sake. `owed` has the charger time that has changed hands and is still
// being made up, and `undo` has each car as it was before each change.
data Handover {
  needy: Text,
  longest_chain: Int = 1,          // of cars that give way, each to the one before
  leaves_free_time: Bool = false,  // to the cars that give way
  owed: List<(Text, Span)> = [],
  dead_ends: List<DeadEnd> = [],
  undo: List<(Text, Car)> = [],
}

fn Handover.begin_round(edit self, longest_chain: Int, leaves_free_time: Bool = false) {
  @longest_chain = longest_chain
  @leaves_free_time = leaves_free_time
  @dead_ends.clear()
}

fn Handover.is_ruled_out(self, tried: DeadEnd) -> Bool {
  @dead_ends.any(it => {
    it.holder == tried.holder
      and it.departs == tried.departs
      and it.loss_w <= tried.loss_w
      and it.links_left >= tried.links_left
  })
}

// Returns the parts of this time that may change hands, so that no car just takes back what it
// gave.
fn Handover.not_owed(self, charger: Str, span: Span) -> List<Span> {
  var parts: List<Span> = [span]
  for (at, owed) in @owed {
    if at == charger and owed.overlaps(span) { parts = parts.flat_map(part => part.without(owed)) }
  }

  parts
}

fn Fleet.put_for_now(
  edit self,
  name: Str,
  take car: Car,
  edit handover: Handover,
  edit effort: Effort,
) {
  effort.spend((car.steps.entries.size + 1) * undoable_step_cost)
  handover.undo.push((name, @car(name)))
  @put(name, car)
}

// Takes back all but the first `count` changes.
fn Fleet.undo(edit self, count: Size, edit handover: Handover) {
  while handover.undo.size > count and handover.undo.pop() is some((name, car)) { @put(name, car) }
}

// Gives the candidate its trip, and returns whether it could. If not, no car has changed.
fn Fleet.make_way(edit self, candidate: Candidate, edit budget: Budget) -> Bool {
  if @try_making_way(candidate, asks_first: false, edit budget) { return true }

  // A slow car wastes the free time on a fast charger, which may do more for a car that gives way.
  candidate.car.battery.max_charge_w < @depot.most_power_w()
    and @try_making_way(candidate, asks_first: true, edit budget)
}

fn Fleet.try_making_way(
  edit self,
  candidate: Candidate,
  asks_first: Bool,
  edit budget: Budget,
) -> Bool {
  Candidate { name, car, goals: wanted, .. } = candidate
  var handover = Handover { needy: name }
  @put_for_now(name, car, edit handover, edit budget.giving_way)
  while first_missed(@car(name), wanted, edit budget.giving_way) is some(goal) {
    if asks_first {
      handover.begin_round(longest_chain: 1, leaves_free_time: true)
      _ = @take_offers(name, goal, edit handover, edit budget.giving_way)
    }

    if not @gather(goal, edit handover, edit budget.giving_way, edit budget.rearranging) {
      @undo(0, edit handover)
      return false
    }
  }

  true
}

// Gets a trip as much of the charge that it lacks as it can, unless it has left for another car.
fn Fleet.take_spare_time(edit self, turn: Turn, edit budget: Budget) {
  if budget.sparing.is_spent() or not @car(turn.car).in_service { return }
  at = @car(turn.car).find_trip(turn.trip) else return
  goal = Goal { departs: @car(turn.car).steps.entries[at].span.starts, allowed_wh: 0 }
  if lacking_wh(@car(turn.car), goal.departs, edit budget.sparing) == 0 { return }

  var handover = Handover { needy: turn.car }
  _ = @gather(goal, edit handover, edit budget.sparing, edit budget.rearranging_to_spare)
}

fn first_missed(car: Car, wanted: [Goal], edit effort: Effort) -> Goal? {
  charges = levels(car)
  effort.spend(charges.size + wanted.size)
  wanted.first_where(goal => {
    shortfall_at(car, car.steps.first_after(goal.departs), charges) > goal.allowed_wh
  })
}

// Gets the needy car as near to a goal as it can, and returns whether it's met. A longer chain
// moves more cables, so it's only for what's still missing.
fn Fleet.gather(
  edit self,
  goal: Goal,
  edit handover: Handover,
  edit directly: Effort,
  edit rearranging: Effort,
) -> Bool {
  name = copy handover.needy
  @take_free_time(name, goal, :both, edit handover, edit directly)
  for longest_chain in [1, 2, 4] {
    if directly.is_spent() { break }
    handover.begin_round(longest_chain)
    edit effort = if longest_chain == 1 { directly } else { rearranging }
    if @take_offers(name, goal, edit handover, edit effort) == 0 { return true }
  }

  false
}

// Returns 0 if a car that has given way gets back to its goals, or else by how much it misses one.
fn Fleet.make_up(
  edit self,
  name: Str,
  wanted: [Goal],
  edit handover: Handover,
  edit effort: Effort,
) -> Int {
  while first_missed(@car(name), wanted, edit effort) is some(goal) {
    @take_free_time(name, goal, :days, edit handover, edit effort)
    missing_wh = @take_offers(name, goal, edit handover, edit effort)
    if missing_wh > 0 { return missing_wh }
  }

  0
}

// This takes fewer cable moves than the free time among the offers would.
fn Fleet.take_free_time(
  edit self,
  name: Str,
  goal: Goal,
  shift: Shift,
  edit handover: Handover,
  edit effort: Effort,
) {
  var car = copy @car(name)
  effort.spend(car.steps.entries.size * step_cost)
  search = Search { depot: @depot, car_name: name, now: @now, shift }
  _ = top_up(edit car, goal.departs, goal.allowed_wh, search, edit effort)
  if car != @car(name) { @put_for_now(name, car, edit handover, edit effort) }
}

// Takes the best offer again and again, and returns by how much the goal is still missed.
fn Fleet.take_offers(
  edit self,
  name: Str,
  goal: Goal,
  edit handover: Handover,
  edit effort: Effort,
) -> Int {
  loop {
    car = copy @car(name)
    effort.spend(car.steps.entries.size * step_cost)
    (at, charges) = (car.steps.first_after(goal.departs), levels(car))
    missing_wh = shortfall_at(car, at, charges) - goal.allowed_wh
    if missing_wh <= 0 { return 0 }

    taken = first_in_windows(car, charges, at, missing_wh, @now, (window, useful_wh) => {
      if effort.is_spent() { return none }
      @offers(name, window, handover, edit effort).find_where(offer => {
        @take_offer(name, goal, offer, useful_wh, edit handover, edit effort)
      })
    })

    if taken is none { return missing_wh }
  }
}

// Returns the offers in a car's time between two trips. Free time comes first, and then what costs
// its holder least for each watt-hour gained.
fn Fleet.offers(
  self,
  name: Str,
  window: Span,
  handover: Handover,
  edit effort: Effort,
) -> List<Offer> {
  car = @car(name)
  var found = List<Offer>()
  for (part, had_w) in powers_in(car, window) {
    @depot.each_staffed_stretch(part, edit effort, (charger, charger_w, span, holder) => {
      power_w = min(charger_w, car.battery.max_charge_w)
      if power_w <= had_w { return }
      var loss_w = 0
      if holder is some(other) {
        if not @may_ask(name, other, span, handover) { return }
        most_w = @car(other).battery.max_charge_w
        loss_w = min(charger_w, most_w) - min(had_w, most_w)
      } else if handover.leaves_free_time and name == handover.needy {
        return
      }

      session = Session { charger, power_w }
      for rest in handover.not_owed(charger, span) {
        found.push(Offer { span: rest, session, gain_w: power_w - had_w, holder, loss_w })
      }
    })
  }

  effort.spend(found.size * step_cost)
  found.sort_by(
    it => (it.holder is not none, F64(it.loss_w) / F64(it.gain_w), -it.gain_w, it.span.starts)
  )
  found
}

// A car makes up its time in free time. But this plan may have just given that to a car with other
// choices, or asked the wrong one of two cars that charge at once. Rearranging can put those right.
fn Fleet.may_ask(self, name: Str, holder: Str, span: Span, handover: Handover) -> Bool {
  handover.owed.size < handover.longest_chain
    and (name == handover.needy
      or holder == handover.needy
      or @gave_way.has(holder)
      or powers_in(@car(handover.needy), span).any(((_, power_w)) => power_w > 0))
}

// Splits the time in `window` for which a car is parked into parts, each with the power that it's
// charged at.
fn powers_in(car: Car, window: Span) -> List<(Span, Int)> {
  var parts = List<(Span, Int)>()
  car.steps.each_gap(window, _ => false, idle => parts.push((idle, 0)))
  for step in car.steps.entries[car.steps.first_after(window.starts)..] {
    part = step.span.within(window) else break
    if step.what is :session(session) { parts.push((part, session.power_w)) }
  }

  parts
}

// Takes as much of an offer as is of use and its holder can make up, and returns whether that's
// any.
fn Fleet.take_offer(
  edit self,
  name: Str,
  goal: Goal,
  offer: Offer,
  useful_wh: Int,
  edit handover: Handover,
  edit effort: Effort,
) -> Bool {
  dead_end = offer.holder.map(holder => {
    departs = next_departure(@car(holder), offer.span.starts)
    DeadEnd {
      holder,
      departs,
      loss_w: offer.loss_w,
      links_left: handover.longest_chain - handover.owed.size - 1,
    }
  })

  effort.spend(opening_cost + handover.dead_ends.size)
  if dead_end is some(tried) and handover.is_ruled_out(tried) { return false }

  var span = enough_of(offer.span, offer.gain_w, useful_wh)
  if span.ends - span.starts < 1m and delivered_wh(offer.gain_w, span) < useful_wh { return false }

  (changes, dead_ends) = (handover.undo.size, handover.dead_ends.size)
  while not effort.is_spent() {
    lacked_wh = lacking_wh(@car(name), goal.departs, edit effort)
    missing_wh = @transfer(name, offer, offer.placed(@car(name), span), edit handover, edit effort)

    // Rounding can eat the whole of a small gain.
    has_gained = lacking_wh(@car(name), goal.departs, edit effort) < lacked_wh
    if has_gained and missing_wh == 0 {
      if offer.holder is some(holder) { @gave_way.add(holder) }
      return true
    }

    @undo(changes, edit handover)
    if not has_gained or offer.loss_w == 0 { break }

    // The holder keeps as much of the time as it couldn't make up.
    kept = Duration.from_seconds((missing_wh * 3600).ceil_div(offer.loss_w))
    ends = (span.ends - kept).round_down(1m)
    if ends - span.starts < 1m {
      if dead_end is some(found) { handover.dead_ends.push(found) }
      break
    }

    span = Span { starts: span.starts, ends }
    handover.dead_ends.truncate(dead_ends)  // Those were found with more time given up.
  }

  false
}

fn next_departure(car: Car, from: Moment) -> Moment? {
  later = car.steps.entries[car.steps.first_after(from)..]
  later.first_where(step => step.what is :trip(_))?.span.starts
}

// Gives a car this part of an offer. Returns how much of it the holder couldn't make up.
fn Fleet.transfer(
  edit self,
  name: Str,
  offer: Offer,
  span: Span,
  edit handover: Handover,
  edit effort: Effort,
) -> Int {
  var car = copy @car(name)
  car.stop_charging(span)
  car.add_session(span, offer.session)
  @release_surplus(name, edit car)  // What its later trips no longer need is free for the holder.
  holder = offer.holder else {
    @put_for_now(name, car, edit handover, edit effort)
    return 0
  }

  if not handover.owed.is_empty() { effort.spend(rearranging_cost) }
  var giver = copy @car(holder)
  kept = goals(giver, @now)
  giver.stop_charging(span)
  @put_for_now(holder, giver, edit handover, edit effort)
  @put_for_now(name, car, edit handover, edit effort)

  handover.owed.push((offer.session.charger, span))

  // allow(may-not-terminate): `may_ask` ends the chain.
  missing_wh = @make_up(holder, kept, edit handover, edit effort)
  _ = handover.owed.pop()
  missing_wh
}
