import ./samples { add_trip, busy_fleet, hour, hours, parked }
import ./state { Charger }
import ./turns { Turn, Turns }

fn read_as_flat(edit state: State, name: Str) {
  _ = revise(edit state, hour(0), draft => {
    _ = draft.cars.update(name, car => car.record_reading(0, hour(0)))
  })
}

test "five plans get round to a trip behind forty that can't be helped" {
  set_time_limit(120s)
  var state = busy_fleet(40_000, long: hours(1, 9), short: hours(3, 4)), now = hour(0)
  for number in 0..40 { read_as_flat(edit state, "flat{number.zero_pad(2)}") }
  read_as_flat(edit state, "anns")

  pause = each(0s, 1s)
  for _ in 0..5 {
    now += pause
    _ = revise(edit state, now, _ => {})
  }

  at_risk = current(state, now).trips_at_risk.map(it => it.trip)
  expect at_risk == List.filled_by(40, number => "long {number}")
  expect state.car_for("short") is some(name) and name.starts_with("free")
}

// A free car could now make any one of the long trips, if the charger weren't taken. So each of
// those takes a long search, which is wasted.
test "five plans get round to a trip behind forty that each waste a search on a busy charger" {
  set_time_limit(120s)
  var state = busy_fleet(40_000, long: hours(1, 9), short: hours(3, 4))
  state.chargers.put("bay", Charger { power_w: 12_000 })
  for name in state.cars.all().keys() {
    if not name.starts_with("free") {
      _ = state.cars.update(name, car => car.record_reading(0, hour(0)))
    }
  }

  // Ann's car can't be charged for her.
  _ = state.cars.update("anns", car => car.in_service = false)
  for _ in 0..5 {
    _ = revise(edit state, hour(0), _ => {})
  }

  expect state.car_for("short") is some(name) and name.starts_with("free")
}

test "a plan that can try every trip gives the only spare to the earliest, whoever's turn it was" {
  var state = State {}, early = parked(0), late = parked(0)
  add_trip(edit early, "early", hours(1, 5), 10)
  add_trip(edit late, "late", hours(2, 5), 10)
  for (name, car) in [("b", early), ("a", late), ("spare", parked(40_000))] {
    state.cars.put(name, car)
  }

  turn = Turn { is_only_for_later_trip: false, departs: hour(2), car: "a", trip: "late" }
  state.turns = Turns { full_search: turn, quick_search: turn, charging: turn }
  _ = revise(edit state, hour(0), _ => {})
  expect state.car_for("early") == "spare" and state.car_for("late") == "a"
}
