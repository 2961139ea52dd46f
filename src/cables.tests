import ./samples { add_session, add_trip, hour, hours, minute, minutes, parked }

// Red has the bay from 0 to 2, and blue has it from 2 to 3.
fn handover() -> Map<Text, Car> {
  var red = parked(0), blue = parked(0)
  add_session(edit red, "bay", hours(0, 2), 6_000)
  add_session(edit blue, "bay", hours(2, 3), 6_000)
  Map.of_pairs([("red", red), ("blue", blue)])
}

test "a handover is one move, and a cable that stays put isn't one" {
  expect moves(plugged_in(handover(), hour(1)), handover(), hours(1, 9)) == [
    Move { at: hour(2), charger: "bay", unplug: "red", plug_in: "blue" },
    Move { at: hour(3), charger: "bay", unplug: "blue" },
  ]
}

test "moves after the window are left out" {
  expect moves(Map(), handover(), hours(0, 2))
    == [Move { at: hour(0), charger: "bay", plug_in: "red" }]
}

test "a new plan that takes the charger from a car says to unplug it" {
  var green = parked(0)
  add_session(edit green, "bay", hours(1, 5), 6_000)
  expect moves(plugged_in(handover(), hour(1)), Map.of_pairs([("green", green)]), hours(1, 2))
    == [Move { at: hour(1), charger: "bay", unplug: "red", plug_in: "green" }]
}

test "a car that isn't back isn't plugged in" {
  var late = parked(0)
  add_trip(edit late, "out", hours(0, 1), 10, has_left: true)
  add_session(edit late, "bay", hours(1, 2), 6_000)
  add_session(edit late, "bay", hours(3, 4), 6_000)
  cars: Map<Text, Car> = Map.of_pairs([("late", late)])
  expect plugged_in(cars, minute(90)).is_empty()
  expect moves(Map(), cars, minutes(each(60, 90), 300)) == [
    Move { at: hour(3), charger: "bay", plug_in: "late" },
    Move { at: hour(4), charger: "bay", unplug: "late" },
  ]
}

test "only the moves that are due change where the cables are" {
  holders: Map<Text, Text> = Map.of_pairs([("bay", "red")])
  planned = moves(holders, handover(), hours(1, 9))
  expect after_moves(holders, planned, minute(119)) == holders
  expect after_moves(holders, planned, hour(2)) == Map.of_pairs([("bay", "blue")])
  expect after_moves(holders, planned, hour(3)).is_empty()
}
