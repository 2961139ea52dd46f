import ./samples { add_session, minutes, parked }
import ./timeline { Span }

fn charging(charger: Str, span: Span) -> Car {
  var car = parked(0)
  add_session(edit car, charger, span, 6_000)
  car
}

test "cars may take turns at a charger, or use two at once" {
  first = charging("a", minutes(0, 60))
  expect chargers_are_exclusive([
    first,
    charging("a", minutes(60, 90)),
    charging("b", minutes(0, 60)),
  ])
  expect not chargers_are_exclusive([
    first,
    charging("b", minutes(0, 60)),
    charging("a", minutes(59, 90)),
  ])
}
