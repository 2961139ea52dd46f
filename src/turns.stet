// Shares a bounded search among more trips than one plan can try, by having each plan go on from
// where the last one stopped.

// A trip's place in the queue. Those with a problem of their own come first, since moving them may
// mend the others. A place keeps its meaning after its trip has gone.
pub data Turn { is_only_for_later_trip: Bool, departs: Moment, car: Text, trip: Text }

pub Turn is Ordered

// Where the next plan goes on with each search, or none to begin with the first trip.
pub data Turns { full_search: Turn? = none, quick_search: Turn? = none, charging: Turn? = none }

// Tries the trips of a sorted queue from `next` on, until `runs_out` says that the effort ran out
// on one. Returns where to go on from.
pub fn take_turns(queue: [Turn], next: Turn?, runs_out: fn(Turn) -> Bool) -> Turn? {
  first = queue.find_where(turn => next is some(from) and turn >= from) else 0
  for at in first..queue.size {
    // That trip goes first next time, unless it has just had all the effort to itself.
    if runs_out(queue[at]) { return queue.get(max(at, first + 1)) }
  }

  none
}
