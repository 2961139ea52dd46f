import ./samples { hour }

fn turn_at(at: Int) -> Turn {
  Turn { is_only_for_later_trip: false, departs: hour(at), car: "red", trip: "{at}" }
}

// Returns the trips that a search with ten units tries, and the one to go on from.
fn search(costs: [Int], next: Turn?) -> (List<Text>, Text?) {
  var tried = List<Text>(), spent = 0
  after = take_turns(List.filled_by(costs.size, at => turn_at(at)), next, turn => {
    tried.push(turn.trip)
    spent += costs[turn.departs.seconds() / 3600]
    spent >= 10
  })

  (tried, after?.trip)
}

test "a trip that's cut short goes first next time, but only once" {
  expect search([1, 99, 1], none) == (["0", "1"], some("1"))
  expect search([1, 99, 1], turn_at(1)) == (["1"], some("2"))
  expect search([1, 99, 1], turn_at(2)) == (["2"], none)
}

test "the queue begins again if the trips that were next have gone" {
  expect search([1, 1], turn_at(5)) == (["0", "1"], none)
  expect search([], turn_at(5)) == ([], none)
}
