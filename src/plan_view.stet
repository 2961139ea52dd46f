// How a plan is shown: the cables to move, the trips at risk and the overdue cars.
import json { Json }
import time { Timestamp }
import ./cables
import ./forecast { Outlook, Risk }
import ./planner { Fleet }
import ./staffing { Tether }
import ./timeline { Span }

// How far ahead cable moves are listed.
const cable_horizon = 24h

pub data MoveView { at: Timestamp, charger: Text, unplug: Text?, plug_in: Text? }

// Everyone may see this, so it doesn't say who drives.
pub data RiskView {
  trip: Text,
  car: Text,
  departs: Timestamp,
  returns: Timestamp,
  risk: Risk,
  shortfall_wh: Int,
}

// `plugged_in` has the car that should be at each charger, once the moves due now have been made.
pub data PlanView is Json {
  as_of: Timestamp,
  cable_moves: List<MoveView>,
  plugged_in: Map<Text, Text>,
  trips_at_risk: List<RiskView>,
  overdue_cars: List<Text>,
}

spec fn shows(listed: RiskView, car: Text, outlook: Outlook) -> Bool {
  listed.trip == outlook.trip.id
    and listed.car == car
    and listed.departs == Timestamp.of(outlook.span.starts)
    and listed.returns == Timestamp.of(outlook.span.ends)
    and outlook.standing == :at_risk(listed.risk)
    and listed.shortfall_wh == outlook.shortfall_wh
}

pub fn plan_view(fleet: Fleet, holders: Map<Text, Text>, tethered: Map<Text, Tether>) -> PlanView {
  claim result.trips_at_risk.size == fleet.at_risk().size
  claim every i, (car, outlook) in fleet.at_risk() { shows(result.trips_at_risk[i], car, outlook) }

  now = fleet.now
  window = Span { starts: now, ends: now + cable_horizon }
  moves = cables.moves(holders, fleet.cars, window, tethered)
  PlanView {
    as_of: Timestamp.of(now),
    cable_moves: moves.map(move => MoveView {
      at: Timestamp.of(move.at),
      charger: move.charger,
      unplug: move.unplug,
      plug_in: move.plug_in,
    }),
    plugged_in: cables.after_moves(holders, moves, now),
    trips_at_risk: fleet.at_risk().map(((car, outlook)) => {
      :at_risk(risk) = outlook.standing else panic("it's listed as at risk")
      RiskView {
        trip: outlook.trip.id,
        car,
        departs: Timestamp.of(outlook.span.starts),
        returns: Timestamp.of(outlook.span.ends),
        risk,
        shortfall_wh: outlook.shortfall_wh,
      }
    }),
    overdue_cars: fleet.cars.filter_map((name, car) => if car.is_overdue(now) {
      name
    } else {
      none
    }),
  }
}
