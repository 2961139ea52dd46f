import ./samples { add_trip, hour, hours, parked }

// Twenty cars have 4,000 trips from tomorrow on. Forty long trips leave in an hour, and Ann's short
// one in three. Every trip is confirmed.
fn busy_fleet() -> State {
  var state = State {}, anns = parked(40_000)
  for number in 0..20 {
    var car = parked(30_000)
    for at in 24..224 {
      add_trip(edit car, "later {number} {at}", hours(at, at + 1), 1)
    }

    state.cars.put("free{number.zero_pad(2)}", car)
  }

  for number in 0..40 {
    var car = parked(40_000)
    add_trip(edit car, "long {number}", hours(1, 9), 300)
    state.cars.put("flat{number.zero_pad(2)}", car)
  }

  add_trip(edit anns, "short", hours(3, 4), 10)
  state.cars.put("anns", anns)
  state
}

fn read_as_flat(edit state: State, name: Str) {
  _ = revise(edit state, hour(0), draft => {
    _ = draft.cars.update(name, car => car.record_reading(0, hour(0)))
  })
}

test "five plans get round to a trip behind forty that can't be helped" {
  set_time_limit(120s)
  var state = busy_fleet(), now = hour(0)
  for number in 0..40 { read_as_flat(edit state, "flat{number.zero_pad(2)}") }
  read_as_flat(edit state, "anns")

  pause = each(0s, 1s)
  for _ in 0..5 {
    now += pause
    _ = revise(edit state, now, _ => {})
  }

  at_risk = current(state, now).trips_at_risk.map(it => it.trip)
  expect at_risk == List.filled_by(40, number => "long {number}")
  expect state.car_for("short") is some(name) and name.starts_with("free")
}
