// A calendar for something that can only do one thing at a time, as a car or a charger does.
import server/store

// A span includes its start and not its end, so one may begin just as another finishes.
pub data Span { starts: Moment, ends: Moment } where starts < ends

// Returns none if there's no time between the two.
pub fn Span.between(starts: Moment, ends: Moment) -> Span? {
  if starts < ends { Span { starts, ends } } else { none }
}

pub fn Span.just_before(moment: Moment) -> Span { Span { starts: moment - 1us, ends: moment } }

pub fn Span.overlaps(self, other: Span) -> Bool { @starts < other.ends and other.starts < @ends }

// Returns the part of a span that's in `window`.
pub fn Span.within(self, window: Span) -> Span? {
  Span.between(max(@starts, window.starts), min(@ends, window.ends))
}

// Returns the parts of a span that are before and after `other`.
pub fn Span.without(self, other: Span) -> List<Span> {
  [
    Span.between(@starts, min(@ends, other.starts)),
    Span.between(max(@starts, other.ends), @ends),
  ].filter_map(part => part)
}

const start_of_time = Moment.checked_from_micros(-(1 << 59)) else panic("it's the first Moment")
const end_of_time = Moment.from_seconds(1 << 38)

pub fn Span.onward(from: Moment) -> Span { Span { starts: from, ends: end_of_time } }

pub fn Span.until(to: Moment) -> Span {
  // The claims on a car use this to mean all of the past.
  claim every moment: Moment { (result.starts <= moment < result.ends) == (moment < to) }

  Span { starts: start_of_time, ends: to }
}

pub data Entry<T> { span: Span, what: T }

pub type Timeline<T> { pub readonly entries: List<Entry<T>> = [] }
  // Each entry ends before any later one starts.
  // allow(slow-guard): only a car's timeline is saved, and a quota on its trips keeps it short.
  claim every later in 0..@entries.size {
    every earlier in 0..later { @entries[earlier].span.ends <= @entries[later].span.starts }
  }

pub Timeline<T: store.Row> is store.Row
pub Timeline is Equal

pub fn Timeline.new<T>() -> Timeline<T> { Timeline<T> {} }

// Returns the position of the first entry that ends after `moment`.
pub fn Timeline.first_after(self, moment: Moment) -> Size {
  claim result <= @entries.size
  claim every i in 0..@entries.size { (i < result) == (@entries[i].span.ends <= moment) }

  @entries.partition_point(entry => entry.span.ends <= moment)
}

pub fn Timeline.is_free(self, span: Span) -> Bool {
  claim result == every entry in @entries {
    entry.span.ends <= span.starts or span.ends <= entry.span.starts
  }

  next = @entries.get(@first_after(span.starts)) else return true
  span.ends <= next.span.starts
}

pub spec fn Timeline.holds(self, span: Span) -> Bool {
  any entry in @entries { entry.span == span }
}

pub fn Timeline.add(edit self, span: Span, take what: T) {
  require @is_free(span)
  claim @holds(span)
  claim every kept: Span {
    if (old self).holds(kept) { @holds(kept) }
  }

  @entries.insert(@first_after(span.starts), Entry { span, what })
}

pub fn Timeline.remove(edit self, at: Int) -> Entry<T> {
  require 0 <= at < @entries.size

  @entries.remove(at)
}

// Calls `visit` with each stretch of `window` that's free, in order. Entries for which `is_ignored`
// returns true count as free time.
pub fn Timeline.each_gap(self, window: Span, is_ignored: fn(T) -> Bool, visit: fn(Span)) {
  var from = window.starts
  for entry in @entries[@first_after(from)..] {
    if entry.span.starts >= window.ends { break }
    if is_ignored(entry.what) { continue }
    if Span.between(from, entry.span.starts) is some(gap) { visit(gap) }
    from = entry.span.ends
  }

  if Span.between(from, window.ends) is some(gap) { visit(gap) }
}
