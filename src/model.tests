// Plays generated days against the planner, and judges each plan with a slow model that follows
// every car a minute at a time. The model calls none of the planner's or the forecast's arithmetic.
import random
import ./battery { Battery, Watts }
import ./cables
import ./car { Car, Trip }
import ./forecast
import ./planner { Fleet }
import ./samples { minute, minutes }

// Time moves in quarters of an hour, and each power is a whole number of watt-hours a minute.
type Quarters = Int where 0 <= it <= 12
type Distance = Int where 1 <= it <= 160
type Pick = Int where 0 <= it <= 2
type Percent = Int where 0 <= it <= 100

type Event =
  | book(Quarters, Quarters, Distance)
  | wait(Quarters)
  | depart(Pick)
  | read(Pick, Percent)  // If the car is out, this is its return.
  | cancel(Pick)
  | toggle_service(Pick)
  | set_power(Pick)

const car_names: List<Text> = ["small", "medium", "large"]

type Day {
  cars: Map<Text, Car>,
  chargers: List<(Text, Watts)> = [("slow", 3_000), ("fast", 12_000)],
  clock: Int = 0,                         // in minutes
  open_trips: Map<Text, Moment> = Map(),  // with when each is due back
}

fn new_car(capacity_wh: Int, max_charge_w: Int, percent: Percent) -> Car {
  battery = Battery { capacity_wh, reserve_wh: 2_000, wh_per_km: 150, max_charge_w }
  Car { battery, charge_wh: capacity_wh * percent / 100 }
}

// How a trip ends in the model.
data Ending { car: Text, shortfall_wh: Int, charge_wh: Int, is_covered: Bool = true }

fn model(cars: Map<Text, Car>) -> Map<Text, Ending> {
  var endings = Map<Text, Ending>(), taken = Set<(Text, Int)>()
  for name, car in cars {
    var charge_wh = Int(car.charge_wh), earlier = List<Text>()
    for step in car.steps.entries {
      holder = if step.what is :session(session) { session.charger } else { "road for {name}" }
      for at in step.span.starts.seconds() / 60..step.span.ends.seconds() / 60 {
        expect not taken.has((holder, at)) and not taken.has((name, at))
        taken.add((holder, at))
        taken.add((name, at))
        if step.what is :session(session) and charge_wh < car.battery.capacity_wh {
          charge_wh = min(charge_wh + session.power_w / 60, car.battery.capacity_wh)
        }
      }

      :trip(trip) = step.what else continue
      left_wh = charge_wh - trip.distance_km * 150
      charge_wh = max(left_wh, 0)
      expect not endings.has(trip.id)
      endings[trip.id] = Ending { car: name, shortfall_wh: max(2_001 - left_wh, 0), charge_wh }
      earlier.push(trip.id)
      if left_wh <= 2_000 {
        for id in earlier {
          if edit endings.get(id) is some(ending) { ending.is_covered = false }
        }
      }
    }
  }

  endings
}

// Whether a car could make a new trip and all its later ones, if it took the fastest charger that
// no other car has in every minute that it's parked.
fn Day.could_make(self, name: Str, car: Car, from: Int, to: Int, distance: Int) -> Bool {
  var trips: List<(Int, Int, Int)> = [(from, to, distance)], charge_wh = Int(car.charge_wh)
  for step in car.steps.entries {
    (starts, ends) = (step.span.starts.seconds() / 60, step.span.ends.seconds() / 60)
    match step.what {
      :session(session) => if starts < @clock {
        charge_wh += session.power_w / 60 * (@clock - starts)
      }
      :trip(trip) => {
        if (starts < to and from < ends) or (trip.has_left and ends < @clock) { return false }
        trips.push((starts, ends, trip.distance_km))
      }
    }
  }

  var parked = @clock
  for (starts, ends, trip_km) in trips.sorted() {
    for at in parked..starts {
      charge_wh += min(@free_power(name, at), car.battery.max_charge_w) / 60
    }

    charge_wh = min(charge_wh, car.battery.capacity_wh) - trip_km * 150
    if charge_wh <= 2_000 { return false }
    parked = max(ends, @clock)
  }

  car.in_service
}

fn Day.free_power(self, for_car: Str, at: Int) -> Int {
  free = @chargers.filter(((charger, _)) => {
    not @cars.any((name, car) => {
      name != for_car and car.steps.entries.any(step => {
        step.what is :session(session)
          and session.charger == charger
          and step.span.starts <= minute(at) < step.span.ends
      })
    })
  })

  free.map(((_, power_w)) => Int(power_w)).max() else 0
}

fn Day.book(edit self, id: Str, from: Int, to: Int, distance_km: Distance) {
  var fleet = Fleet(@cars, @chargers, minute(@clock))
  before = model(fleet.cars)
  fleet.book(minutes(from, to), Trip { id, distance_km }) catch _ {
    expect not @cars.any((name, car) => @could_make(name, car, from, to, distance_km))
    return
  }

  after = model(fleet.cars)
  expect after.get(id)?.is_covered == true
  for other, was in before {
    expect after.get(other) is some(now)
      and now.car == was.car
      and now.shortfall_wh <= was.shortfall_wh
  }

  @cars = fleet.cars
  @open_trips[id] = minute(to)
}

fn Day.act_on(edit self, pick: Pick, event: Event) {
  edit car = @cars.get(car_names[pick]) else panic("it's one of the three")
  next = forecast.outlooks(car, minute(@clock)).first().map(it => (copy it.trip, it.span))
  match event {
    :toggle_service(_) => car.in_service = not car.in_service
    :read(_, percent) => {
      if next is some((trip, _)) and trip.has_left {
        car.remove_trip(trip.id)
        _ = @open_trips.swap_remove(trip.id)
      }

      car.record_reading(car.battery.capacity_wh * percent / 100, minute(@clock))
    }
    :depart(_) => if next is some((trip, span)) and span.starts <= minute(@clock) {
      expect car.depart(trip.id)
    }
    else => if next is some((trip, _)) and not trip.has_left {
      car.remove_trip(trip.id)
      _ = @open_trips.swap_remove(trip.id)
    }
  }
}

fn Day.replan(edit self) {
  now = minute(@clock)
  var fleet = Fleet(@cars, @chargers, now)
  before = model(fleet.cars)
  movable = fleet.at_risk().map(((_, outlook)) => outlook.trip.id)
  fleet.replan()
  after = model(fleet.cars)

  for id, due in @open_trips { expect after.has(id) or due <= now }
  for id, was in before {
    ending = after.get(id) else panic("a trip was dropped")
    expect ending.car == was.car or (movable.has(id) and ending.is_covered)
    car = fleet.cars.get(ending.car) else panic("it's one of the three")
    expect ending.shortfall_wh <= was.shortfall_wh or not car.in_service

    outlook = forecast.outlook_of(car, id, now) else panic("the car has that trip")
    expect outlook.return_wh == ending.charge_wh and outlook.shortfall_wh == ending.shortfall_wh
    expect ending.is_covered or outlook.standing is not :confirmed
  }

  check_cables(cables.plugged_in(@cars, now), fleet.cars, @clock)
  @cars = fleet.cars
  for _, edit car in @cars { car.advance(now) }
}

// Someone who follows the list has each planned car plugged in, and no other, at every minute.
fn check_cables(take plugged: Map<Text, Text>, cars: Map<Text, Car>, clock: Int) {
  var holders = plugged
  moves = cables.moves(holders, cars, minutes(clock, clock + 240))
  for at in clock..clock + 240 {
    for move in moves.filter(it => it.at == minute(at)) {
      expect holders.swap_remove(move.charger) == move.unplug
      if move.plug_in is some(name) { holders[move.charger] = name }
    }

    var planned = Map<Text, Text>()
    for name, car in cars {
      for step in car.steps.entries {
        is_missing = car.away() is not none and step.span.starts <= minute(clock)
        if is_missing { continue }
        if step.what is :session(session) and step.span.starts <= minute(at) < step.span.ends {
          planned[session.charger] = name
        }
      }
    }

    expect holders == planned
  }
}

fn play(percent: Percent, events: [Event]) {
  cars = [
    new_car(12_000, 6_000, percent),
    new_car(20_000, 12_000, percent),
    new_car(30_000, 9_000, percent),
  ]
  var day = Day { cars: Map.of_pairs([0, 1, 2].map(i => (car_names[i], cars[i]))) }
  for number, event in events {
    match event {
      :book(lead, length, distance) => {
        from = day.clock + lead * 30
        day.book("trip {number}", from, from + 15 + length * 15, distance)
      }
      :wait(quarters) => day.clock += quarters * 15
      :set_power(pick) => day.chargers[1] = ("fast", [1_200, 6_000, 24_000][pick])
      :depart(pick) | :read(pick, _) | :cancel(pick) | :toggle_service(pick) =>
        day.act_on(pick, event)
    }

    day.replan()
  }
}

test "every plan keeps the rules" (percent: Percent, events: List<Event>) { play(percent, events) }

// Generated lists are mostly short, so this fills the chargers first.
test "every plan for a busy day keeps the rules" (seed: u16, events: List<Event>) {
  var rng = random.new(seed), day = List<Event>()
  for _ in 0..12 {
    day.push(:book(rng.below(13), rng.below(5), 1 + rng.below(100)))
  }

  play(rng.below(50), day + events)
}
