// Chooses the charger time for one car, around what the other cars have reserved.
import ./battery { WattHours, delivered_wh, enough_of }
import ./car { Car, Session }
import ./depot { Depot }
import ./effort { Effort }
import ./forecast { levels, shortfall }
import ./office_hours { Shift }
import ./timeline { Span }

// `fewest_moves` takes one session if one will do. That can leave a car on a slow charger when a
// later trip needs that time on a fast one, so `fastest` always takes the most power that's free.
pub type Style = fewest_moves | fastest

// Where, and from when, a car may look for charger time.
pub data Search {
  depot: read Depot,
  car_name: Str,
  now: Moment,
  style: Style = :fewest_moves,
  shift: Shift = :both,
}

// An opening that's shorter than this is passed over, unless it's all that's wanted.
table shortest_opening(style: Style) -> Duration {
  :fewest_moves => 15m
  :fastest      => 1m
}

// The lowest rank is the best.
data Slot { span: Span, session: Session, rank: (Bool, Int, Bool, Moment, Int) }

// Returns the best session in `window`, which delivers `wanted_wh` or as much of it as fits.
fn best_slot(car: Car, window: Span, wanted_wh: Int, search: Search, edit effort: Effort) -> Slot? {
  staffing = search.depot.staffing
  var best: Slot? = none
  car.steps.each_gap(
    window,
    _ => false,
    idle => {
      earliest = staffing.first_plug_in(search.car_name, car, idle.starts)
      search.depot.each_opening(
        search.car_name,
        Span.between(earliest, idle.ends) else return,
        search.shift,
        edit effort,
        (charger, charger_w, opening) => {
          power_w = min(charger_w, car.battery.max_charge_w)
          done = staffing.nights.next_staffed(enough_of(opening, power_w, wanted_wh).ends)
          span = Span { starts: opening.starts, ends: min(done, opening.ends) }
          gain_wh = delivered_wh(power_w, span)
          is_brief = opening.ends - opening.starts < shortest_opening(search.style)
          if gain_wh == 0 or (is_brief and gain_wh < wanted_wh) { return }

          session = Session { charger, power_w }
          is_enough = search.style is :fewest_moves and gain_wh >= wanted_wh
          moves_cable = not car.is_plugged_until(span.starts, session)

          // The charger's own power comes last, to leave a strong one for a car that can use it.
          rank = if is_enough {
            (false, 0, moves_cable, span.ends, Int(charger_w))
          } else {
            (true, -power_w, moves_cable, span.starts, Int(charger_w))
          }

          if best is some(found) and found.rank <= rank { return }
          best = Slot { span, session, rank }
        },
      )
    },
  )

  best
}

// Returns the first thing that `look` finds in the times at which charging would help the trip at
// `trip_step`, each with how much of `wanted_wh` would. It looks just before that trip first, and
// then before each earlier one, for as long as the battery has room to carry it.
pub fn first_in_windows<T>(
  car: Car,
  charges: [WattHours],
  trip_step: Int,
  wanted_wh: Int,
  now: Moment,
  look: fn(Span, Int) -> T?,
) -> T? {
  steps = car.steps.entries
  var next_trip = trip_step, useful_wh = wanted_wh
  loop {
    useful_wh = min(useful_wh, car.battery.capacity_wh - charges[next_trip])
    if useful_wh == 0 { return none }

    previous_trip = steps[..next_trip].find_last_where(step => step.what is :trip(_))
    parked = max(now, previous_trip.map(at => steps[at].span.ends) else now)
    if Span.between(parked, steps[next_trip].span.starts) is some(window)
        and look(window, useful_wh) is some(found) {
      return found
    }

    next_trip = try previous_trip
    has_left = steps[next_trip].what is :trip(trip) and trip.has_left
    runs_flat = charges[next_trip + 1] == 0  // so it would use up any more charge
    if has_left or runs_flat { return none }
  }
}

// Adds sessions until the trip that leaves at `departs` is short by no more than `allowed_wh`, or
// no free charger time would help, or the effort is spent. Returns whether it got there.
pub fn top_up(
  edit car: Car,
  departs: Moment,
  allowed_wh: Int,
  search: Search,
  edit effort: Effort,
) -> Bool {
  loop {
    match add_slot(edit car, departs, allowed_wh, search, edit effort) {
      :added => {}
      :not_needed => return true
      :not_found => return false
    }
  }
}

pub type Addition = added | not_needed | not_found

// Adds one of the sessions that `top_up` would.
pub fn add_slot(
  edit car: Car,
  departs: Moment,
  allowed_wh: Int,
  search: Search,
  edit effort: Effort,
) -> Addition {
  (at, charges) = (car.steps.first_after(departs), levels(car))
  effort.spend(charges.size)
  wanted_wh = shortfall_at(car, at, charges) - allowed_wh
  if wanted_wh <= 0 { return :not_needed }

  slot = first_in_windows(car, charges, at, wanted_wh, search.now, (window, useful_wh) => {
    if effort.is_spent() { none } else { best_slot(car, window, useful_wh, search, edit effort) }
  }) else return :not_found

  car.add_session(slot.span, slot.session)
  :added
}

// Returns how short the trip that leaves at `departs` is.
pub fn lacking_wh(car: Car, departs: Moment, edit effort: Effort) -> Int {
  effort.spend(car.steps.entries.size)
  shortfall_at(car, car.steps.first_after(departs), levels(car))
}

// `charges` are the car's `levels`.
pub fn shortfall_at(car: Car, at: Int, charges: [WattHours]) -> Int {
  :trip(trip) = car.steps.entries[at].what else panic("a trip leaves then")
  shortfall(car, trip, charges[at])
}

// Gives up the charger time that none of the car's trips needs, and keeps the earliest. No trip
// ends up shorter of charge than it was. This ignores the hours, so follow it with `Staffing.fit`.
pub fn release_surplus(edit car: Car, now: Moment) {
  charges = levels(car)
  var needed_wh = 0, surplus = List<Span>()
  for at, step in reverse car.steps.entries {
    match step.what {
      :trip(trip) => {
        for_later = needed_wh + car.battery.trip_wh(trip.distance_km)
        needed_wh = min(max(for_later, car.battery.needed_wh(trip.distance_km)), charges[at])
      }
      :session(session) => {
        var done = step.span.starts
        if needed_wh > charges[at] {
          useful = enough_of(step.span, session.power_w, needed_wh - charges[at])
          needed_wh = max(needed_wh - delivered_wh(session.power_w, useful), 0)
          done = useful.ends
        }

        if Span.between(max(done, now), step.span.ends) is some(rest) { surplus.push(rest) }
      }
    }
  }

  for span in surplus { car.stop_charging(span) }
}
