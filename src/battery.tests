import ./samples { minutes }

expect delivered_wh(7_000, minutes(0, 1)) == 116  // and two thirds
expect enough_of(minutes(0, 60), 6_000, 100) == minutes(0, 1)
expect enough_of(minutes(0, 60), 6_000, 101) == minutes(0, 2)
expect enough_of(minutes(0, 60), 6_000, 9_000) == minutes(0, 60)

test "a shortened session still delivers what's wanted" (
  power: Watts,
  wanted: WattHours,
  start: u32,
) {
  if wanted == 0 { return }
  span = Span { starts: Moment.from_seconds(start), ends: Moment.from_seconds(1 << 34) }
  expect delivered_wh(power, enough_of(span, power, wanted)) >= wanted
}
