// Draws crowded chargers, and then has one car need more of them. A maximum flow says how much it
// could have, if the others made up what they gave in free time. That calls none of the planner.
//
// Time comes in slots of half an hour, and charge in the units that one slot delivers.
import random
import ./battery { Battery, Watts }
import ./car { Car, Session, Trip }
import ./office_hours { Nights }
import ./planner { Fleet }
import ./samples { add_session, add_trip, daily, hour, hours, minutes, sample_battery }
import ./staffing { Staffing }
import ./timeline { Span }

const slot_count = 32
const unit_wh = 3_000
const most_units = 8  // in a battery, above its reserve
const ours = 0        // the car that needs more

// With hours set, the office shuts at 22:00 and opens at 02:00.
fn slots(from: Int, to: Int) -> Span { minutes(14 * 60 + 30 * from, 14 * 60 + 30 * to) }

type Use = parked | charges(Int) | drives(Int) | stays_out  // with the charger, or the units

data Row { units: Int, day: List<Use> }
data Board { rows: List<Row>, chargers: Int, has_hours: Bool }

fn Board.is_night(self, slot: Int) -> Bool { @has_hours and 16 <= slot < 24 }

fn Board.holder(self, charger: Int, slot: Int) -> Int? {
  @rows.find_where(row => row.day[slot] == :charges(charger))
}

// Every trip is confirmed, and most use all that their car has.
fn draw_board(edit rng: random.Rng) -> Board {
  var board = Board { rows: [], chargers: 1 + rng.below(2), has_hours: rng.below(3) == 0 }
  for _ in 0..2 + rng.below(4) {
    board.rows.push(Row { units: rng.below(3), day: List.filled(slot_count, Use.parked) })
  }

  var levels = board.rows.map(row => row.units)
  for slot in 0..slot_count {
    for car in 0..board.rows.size {
      (charger, was) = (rng.below(board.chargers), board.rows[car].day.get(slot - 1) else :parked)
      use: Use = if board.is_night(slot - 1) and board.is_night(slot) {
        was
      } else if not board.is_night(slot) and levels[car] > 0 and rng.below(6) == 0 {
        :drives(max(levels[car] - rng.below(4) / 3, 1))
      } else if not board.is_night(slot) and was is :drives(_) | :stays_out and rng.below(3) > 0 {
        :stays_out
      } else if board.is_night(slot) and levels[car] > 0 {
        :parked  // A plan gives up a night that isn't needed, and giving way doesn't bring it back.
      } else if board.holder(charger, slot) is none
          and rng.below(if car == ours { 12 } else { 3 }) < 2 {
        :charges(charger)
      } else {
        :parked
      }

      board.rows[car].day[slot] = use
      if use is :drives(units) { levels[car] -= units }
      if use is :charges(_) { levels[car] = min(levels[car] + 1, most_units) }
    }
  }

  // Charging that no trip needs would be given up without asking.
  for edit row in board.rows {
    for slot in reverse 0..slot_count {
      if row.day[slot] is :drives(_) { break }
      if row.day[slot] is :charges(_) { row.day[slot] = :parked }
    }
  }

  board
}

type Node = source | sink | bay(Int, Int) | cable(Int, Int) | battery(Int, Int) | kept(Int, Int)
type Network { room: Map<Node, Map<Node, Int>> = Map() }

fn Network.link(edit self, from: Node, to: Node, units: Int) {
  @room.get_or_insert(from, Map()).get_or_insert(to, 0) += units
}

// Sends one more unit from a node to the sink, if any path has room for it.
fn Network.send(edit self, from: Node, edit seen: Set<Node>) -> Bool {
  if from is :sink { return true }
  seen.add(from)
  for to, units in copy (@room.get(from) else return false) {
    if units > 0 and not seen.has(to) and @send(to, edit seen) {
      @link(from, to, -1)
      @link(to, from, 1)
      return true
    }
  }

  false
}

// Returns how many units the trips must go without. Staffed time that's free may go to any car, and
// staffed time that's held may go to ours.
fn Board.missing_units(self) -> Int {
  var network = Network {}, missing = 0
  for car, row in @rows {
    network.link(:source, :battery(car, 0), row.units)
    for slot, use in row.day {
      network.link(:cable(car, slot), :battery(car, slot), 1)
      network.link(:battery(car, slot), :kept(car, slot), most_units)
      network.link(:kept(car, slot), :battery(car, slot + 1), most_units)
      if use is :drives(units) {
        network.link(:kept(car, slot), :sink, units)
        missing += units
      }

      if use is :drives(_) | :stays_out { continue }
      for charger in 0..@chargers {
        holder = @holder(charger, slot)
        if holder == car or (not @is_night(slot) and (holder is none or car == ours)) {
          network.link(:bay(charger, slot), :cable(car, slot), 1)
        }
      }
    }
  }

  for charger in 0..@chargers {
    for slot in 0..slot_count { network.link(:source, :bay(charger, slot), 1) }
  }

  loop {
    var seen = Set<Node>()
    if not network.send(:source, edit seen) { return missing }
    missing -= 1
  }
}

// No other car has the range for our car's trips.
fn km_per_unit(car: Int) -> Int {
  if car == ours { 300 } else { 30 }
}

fn Board.car(self, number: Int, routine_days: Int) -> Car {
  (row, reserve_wh) = (@rows[number], 100_000)
  battery = Battery {
    capacity_wh: reserve_wh + 1 + most_units * unit_wh,
    reserve_wh,
    wh_per_km: unit_wh / km_per_unit(number),
    max_charge_w: 12_000,
  }

  var car = Car { battery, charge_wh: reserve_wh + 1 + row.units * unit_wh }
  for slot, use in row.day {
    if use is :charges(charger) {
      car.add_session(slots(slot, slot + 1), Session { charger: "bay-{charger}", power_w: 6_000 })
    }

    :drives(units) = use else continue
    length =
      1 + (row.day[slot + 1..].find_where(it => it is not :stays_out) else slot_count - slot - 1)
    add_trip(edit car, "{number} {slot}", slots(slot, slot + length), units * km_per_unit(number))
  }

  if number == ours { return car }
  for day in 2..2 + routine_days {
    add_session(edit car, "bay-0", hours(24 * day + 2 + number, 24 * day + 3 + number), 6_000)
    add_trip(edit car, "{number} on {day}", hours(24 * day + 9, 24 * day + 11), 60)
  }

  car
}

// An empty car that leaves after all the others, and hasn't the range for any of our car's trips.
fn latecomer() -> Car {
  var car = Car { battery: Battery { ..sample_battery, wh_per_km: 150 }, charge_wh: 0 }
  add_trip(edit car, "late", slots(slot_count, slot_count + 1), 230)
  car
}

fn Board.fleet(self, routine_days: Int, has_latecomer: Bool = false) -> Fleet {
  var cars = List.filled_by(@rows.size, number => ("car-{number}", @car(number, routine_days)))
  if has_latecomer { cars.push(("latecomer", latecomer())) }
  chargers = List.filled_by(@chargers, number => ("bay-{number}", Watts(6_000)))
  nights = if @has_hours {
    Nights(daily("02:00", "22:00"), hours(0, 24 * 366))
  } else {
    Nights.none_at_all()
  }

  Fleet(Map.of_pairs(cars), chargers, hour(14), Staffing { nights, now: hour(14) })
}

// Returns the most that any of our car's trips lacks. The board's others have to lack nothing.
fn worst_shortfall(fleet: Fleet) -> Int {
  at_risk = fleet.at_risk().filter(((name, _)) => name != "latecomer")
  expect at_risk.all(((name, _)) => name == "car-{ours}")
  at_risk.map(((_, outlook)) => outlook.shortfall_wh).max() else 0
}

// Gives our car as long a trip as the flow allows in that slot, and returns its units.
fn Board.add_longest_trip(edit self, slot: Int) -> Int? {
  if @is_night(slot) or @rows[ours].day[slot] is not :parked { return none }
  for units in reverse 1..=most_units {
    @rows[ours].day[slot] = :drives(units)
    if @missing_units() == 0 { return units }
  }

  @rows[ours].day[slot] = :parked
  none
}

// Some fleets also have up to 880 trips in later months, which should make no difference.
fn draw_routine(edit rng: random.Rng) -> Int {
  if rng.below(8) == 0 { 220 } else { 0 }
}

test "no booking is refused for time that other cars could make up" (seed: u32) {
  var rng = random.new(seed), board = draw_board(edit rng)
  var fleet = board.fleet(draw_routine(edit rng))
  slot = rng.below(slot_count)
  units = board.add_longest_trip(slot) else return
  fleet.book(slots(slot, slot + 1), Trip { id: "new", distance_km: units * km_per_unit(ours) })
  expect worst_shortfall(fleet) == 0
}

test "no trip is left at risk for time that other cars could make up" (seed: u32) {
  var rng = random.new(seed), board = draw_board(edit rng)
  for _ in 0..2 { _ = board.add_longest_trip(rng.below(slot_count)) }
  var fleet = board.fleet(draw_routine(edit rng))
  fleet.replan()
  expect worst_shortfall(fleet) == 0
}

test "no extension is refused for time that other cars could make up" (seed: u32) {
  var rng = random.new(seed), board = draw_board(edit rng)
  fleet = board.fleet(draw_routine(edit rng))
  day = copy board.rows[ours].day
  departs = day.find_where(it => it is :drives(_)) else return
  for slot in departs + 1..slot_count {
    if day[slot] is :drives(_) or board.is_night(slot) { return }
    board.rows[ours].day[slot] = :stays_out
    if day[slot] is :stays_out or board.missing_units() > 0 { continue }
    var extended = copy fleet
    extended.extend("{ours} {departs}", slots(slot, slot + 1).ends)
    expect worst_shortfall(extended) == 0
  }
}

test "a trip that stays at risk gets all that other cars could make up, ahead of a later one" (
  seed: u32,
) {
  var rng = random.new(seed), board = draw_board(edit rng)
  for _ in 0..2 {
    slot = rng.below(slot_count)
    if not board.is_night(slot) and board.rows[ours].day[slot] is :parked {
      board.rows[ours].day[slot] = :drives(1 + rng.below(most_units))
    }
  }

  var fleet = board.fleet(draw_routine(edit rng), has_latecomer: each(false, true))
  fleet.replan()
  expect worst_shortfall(fleet) <= board.missing_units() * unit_wh
}
