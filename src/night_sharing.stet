// Finds room for a trip by deciding afresh which cars get the nights. A night goes whole to one
// car, so serving each trip as early as it can be, which is best without hours, may waste most of
// one.
part of planner

// Charging is only moved if it's this near to the trip that lacks it, to keep each attempt cheap.
const sharing_reach = 24h * 7

// When a trip can't be served, how many of those before it are each tried on one more night.
const most_night_trials = 12

// Returns the departure of the candidate's first trip that the free charger time can't serve.
fn Fleet.first_unserved(self, candidate: Candidate, edit effort: Effort) -> Moment? {
  var car = copy candidate.car
  search = Search { depot: @depot, car_name: candidate.name, now: @now }
  for goal in candidate.goals {
    if not top_up(edit car, goal.departs, goal.allowed_wh, search, edit effort) {
      return goal.departs
    }
  }

  none
}

// Returns the other cars that charge in `window` before `departs`, the nearest to it first.
fn Fleet.rivals(self, name: Str, window: Span, departs: Moment) -> List<Text> {
  found = @cars.filter_map((other, car) => {
    last =
      try car.steps.entries.last_where(it => it.what is :session(_) and it.span.starts < departs)
    if other != name and last.span.overlaps(window) { (last.span.ends, other) } else { none }
  })

  found.sorted().reversed().map(((_, other)) => other)
}

// Gives the candidate its trip by moving other cars' charging, and returns whether it could. It
// tries one car at a time first, which disturbs least and is quick in any fleet.
fn Fleet.share_nights(edit self, candidate: Candidate, edit effort: Effort) -> Bool {
  departs = @first_unserved(candidate, edit effort) else return false
  window = Span { starts: max(@now, departs - sharing_reach), ends: departs + sharing_reach }
  effort.spend(@step_count())
  for rival in @rivals(candidate.name, window, departs) {
    if @share_with([rival], candidate, window, edit effort) { return true }
  }

  @share_with(@cars.keys().filter(it => it != candidate.name), candidate, window, edit effort)
}

// `cars` are without the charging that's to be moved, and `queue` has their trips, earliest first.
// `furthest` is the most of those that any attempt has served.
data Sharing { cars: List<(Text, Car)>, queue: List<(Text, Goal)>, furthest: Int = -1 }

// Plans these cars' charging in `window` afresh. If that misses any goal, nothing has changed.
fn Fleet.share_with(
  edit self,
  others: [Text],
  candidate: Candidate,
  window: Span,
  edit effort: Effort,
) -> Bool {
  if effort.is_spent() { return false }
  var originals = List<(Text, Car)>(), sharing = Sharing { cars: [], queue: [] }
  for name in others + [candidate.name] {
    is_candidate = name == candidate.name
    var car = if is_candidate { copy candidate.car } else { copy @car(name) }
    effort.spend((car.steps.entries.size + 1) * rebuilt_step_cost)
    for goal in if is_candidate { candidate.goals } else { goals(car, @now) } {
      sharing.queue.push((name, goal))
    }

    car.stop_charging(window)
    @depot.staffing.fit(name, edit car)
    originals.push((name, @car(name)))
    sharing.cars.push((name, car))
  }

  sharing.queue.sort_by(((_, goal)) => goal.departs)
  if @try_nights(edit sharing, Map(), edit effort) { return true }

  // The last attempt's sessions have to go first, since they may be in the way of the old ones.
  for (name, car) in sharing.cars + originals { @put(name, car) }
  false
}

// Serves each trip by day as far as it can, after the number of nights that `nights` has for its
// place in the queue. If one is missed, an earlier trip may have to leave its days and take a
// night.
fn Fleet.try_nights(
  edit self,
  edit sharing: Sharing,
  nights: Map<Int, Int>,
  edit effort: Effort,
) -> Bool {
  if effort.is_spent() { return false }
  for (name, car) in sharing.cars {
    effort.spend((car.steps.entries.size + 1) * trial_step_cost)
    @put(name, car)
  }

  var served = 0, charged = List<Int>()
  for at, (name, goal) in sharing.queue {
    if lacking_wh(@car(name), goal.departs, edit effort) > goal.allowed_wh {
      if not @top_up_by_day(name, goal, nights.get(at) else 0, edit effort) { break }
      charged.push(at)
    }

    served += 1
  }

  if served == sharing.queue.size { return true }
  if served <= sharing.furthest { return false }
  sharing.furthest = served
  for at in charged.last_items(most_night_trials).reversed() {
    var more = copy nights
    more.increment(at)

    // allow(may-not-terminate): it only goes deeper after serving more of the queue than before.
    if @try_nights(edit sharing, more, edit effort) { return true }
  }

  false
}

fn Fleet.top_up_by_day(
  edit self,
  name: Str,
  goal: Goal,
  least_nights: Int,
  edit effort: Effort,
) -> Bool {
  by_day = Search { depot: @depot, car_name: name, now: @now, style: :fastest, shift: :days }
  by_night = Search { ..by_day, style: :fewest_moves, shift: :nights }
  var car = copy @car(name), nights = 0
  while not effort.is_spent() {
    effort.spend(car.steps.entries.size * trial_step_cost)
    var tried = copy car
    if nights >= least_nights
        and top_up(edit tried, goal.departs, goal.allowed_wh, by_day, edit effort) {
      @put(name, tried)
      return true
    }

    if add_slot(edit car, goal.departs, goal.allowed_wh, by_night, edit effort) is not :added {
      break
    }

    nights += 1
  }

  false
}
