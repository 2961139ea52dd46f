type Minute = Int where 0 <= it < 24
type Length = Int where 1 <= it <= 6

fn minutes(from: Int, to: Int) -> Span {
  Span { starts: Moment.from_seconds(from * 60), ends: Moment.from_seconds(to * 60) }
}

test "entries may touch, but not overlap" {
  var timeline = Timeline<Int>()
  timeline.add(minutes(10, 20), 1)
  expect timeline.is_free(minutes(0, 10)) and timeline.is_free(minutes(20, 30))
  expect not timeline.is_free(
    each(minutes(0, 11), minutes(19, 30), minutes(12, 13), minutes(0, 30))
  )
}

test "a timeline agrees with a list of minutes" (
  wanted: List<(Minute, Length)>,
  from: Minute,
  length: Length,
) {
  var timeline = Timeline<Int>(), owners: List<Int?> = List.filled(30, none)
  for owner, (start, size) in wanted {
    is_free = owners[start..start + size].all(taken => taken is none)
    expect timeline.is_free(minutes(start, start + size)) == is_free
    if not is_free { continue }
    timeline.add(minutes(start, start + size), owner)
    for minute in start..start + size { owners[minute] = owner }
  }

  var gaps = List<Span>()
  timeline.each_gap(minutes(from, from + length), owner => owner == 0, gap => gaps.push(gap))
  for minute in 0..30 {
    is_gap = from <= minute < from + length and (owners[minute] else 0) == 0
    expect gaps.any(gap => gap.overlaps(minutes(minute, minute + 1))) == is_gap
  }
}
