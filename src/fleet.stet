// Loads the saved cars into a fleet that the searches work on, and lists its trips at risk.
part of planner

// The depot always holds exactly the cars' sessions, so change a car only through `put`.
pub type Fleet {
  pub readonly now: Moment,
  pub readonly cars: Map<Text, Car>,
  depot: Depot,
  gave_way: Set<Text> = Set(),  // the cars that have given up time in this plan
}

// A session that was to begin out of hours. `span` is the rest of that night.
data NightStart { car: Text, span: Span, session: Session, is_on_arrival: Bool }

// Takes the cars as they were saved, and brings them up to `now` and into line with the chargers
// and the hours.
pub fn Fleet.new(
  take cars: Map<Text, Car>,
  chargers: [(Text, Watts)],
  now: Moment,
  staffing: Staffing = Staffing.always(),
) -> Fleet {
  powers = Map.of_pairs(chargers)
  var depot = Depot(chargers, staffing), night_starts = List<NightStart>()
  for name, edit car in cars {
    car.match_chargers(powers, now)

    // New hours may have left another car on these sessions' chargers, so they're reserved last.
    for (span, session) in staffing.night_starts(car) {
      is_on_arrival = staffing.arrival(name, car) == span.starts
      night_starts.push(NightStart { car: name, span, session, is_on_arrival })
      car.stop_charging(span)
    }

    staffing.fit(name, edit car)
    depot.reserve(name, car)
  }

  var fleet = Fleet { now, cars, depot }
  night_starts.sort_by(it => (not it.is_on_arrival, it.span.starts))
  for wanted in night_starts { fleet.keep_night(wanted) }
  fleet
}

// Gives a car back its night, if the charger is free and someone can plug it in by the time that
// was planned. So a car that's back early goes on its charger at closing time, or as it comes in.
fn Fleet.keep_night(edit self, wanted: NightStart) {
  span = @depot.staffing.night_for(wanted.car, @car(wanted.car), wanted.span.starts) else return
  if not @depot.is_free(wanted.session.charger, span) { return }
  var car = copy @car(wanted.car)
  car.add_session(span, wanted.session)
  @put(wanted.car, car)
}

fn Fleet.car(self, name: Str) -> read Car { @cars.get(name) else panic("it's one of the fleet") }

fn Fleet.car_for(self, id: Str) -> Text {
  @cars.keys().first_where(it => @car(it).find_trip(id) is not none) else panic("it's in the plan")
}

fn Fleet.put(edit self, name: Str, take car: Car) {
  claim @cars.get(name) == car and @now == old @now

  edit current = @cars.get(name) else panic("it's one of the fleet")
  @depot.exchange(name, current.steps, car.steps)
  current = car
}

fn Fleet.step_count(self) -> Int { @cars.map((_, car) => car.steps.entries.size + 1).sum() }

spec fn is_listed(found: [(Text, Outlook)], name: Str, step: Int) -> Bool {
  any listed in found { listed.0 == name and listed.1.step == step }
}

spec fn lists_each_risk(found: [(Text, Outlook)], name: Str, car: Car, now: Moment) -> Bool {
  every at in 0..car.steps.entries.size {
    if standing_of(car, at, now) is some(:at_risk(_)) { is_listed(found, name, at) }
  }
}

// Returns the trips that are at risk, each with its car's name, earliest first.
pub fn Fleet.at_risk(self) -> List<(Text, Outlook)> {
  claim every (name, outlook) in result {
    outlook.standing is :at_risk(_)
      and @cars.get(name) is some(car)
      and is_true_of(car, outlook, @now)
  }

  // None is left out.
  claim every name, car in @cars { lists_each_risk(result, name, car, @now) }
  claim every i in 1..result.size { result[i - 1].1.span.starts <= result[i].1.span.starts }

  var found = List<(Text, Outlook)>()
  for name, car in @cars {
    invariant every done, other in @cars {
      _rest.has(done) or lists_each_risk(found, done, other, @now)
    }

    spec earlier = found
    all = outlooks(car, @now)
    for at, outlook in all {
      invariant earlier.is_prefix_of(found)
      invariant every i in 0..at {
        if all[i].standing is :at_risk(_) { is_listed(found, name, all[i].step) }
      }

      if outlook.standing is :at_risk(_) { found.push((name, outlook)) }
    }

    // This car's risks are in, and the earlier cars' still are. Saying so keeps the proof quick.
    prove lists_each_risk(found, name, car, @now)
    prove every other: Text {
      every step: Int {
        if is_listed(earlier, other, step) { is_listed(found, other, step) }
      }
    }
  }

  spec unsorted = found
  found.sort_by(((_, outlook)) => outlook.span.starts)

  // Sorting loses none of them.
  prove every listed in unsorted { found.has(listed) }
  prove every other: Text {
    every step: Int {
      if is_listed(unsorted, other, step) { is_listed(found, other, step) }
    }
  }

  found
}
