// What the saved hours mean for a plan: the nights ahead, and whether the zone's clock rules have
// changed since the last one.
import tzdata
import ./office_hours { Nights }
import ./state { State, booking_horizon }
import ./timeline { Span }

// Returns the nights from `now` to the last time at which a trip could leave.
pub fn nights_ahead(state: State, now: Moment) -> Nights {
  hours = state.hours else return Nights.none_at_all()
  Nights(hours, Span { starts: now, ends: now + booking_horizon })
}

// Whether the saved plan was made by a build with other clock rules for the hours' zone.
pub fn has_old_clock_rules(state: State) -> Bool {
  hours = state.hours else return false

  // The releases that didn't save their rules all had this version of them.
  planned_by = state.clock_rules else return tzdata.version != "2026f"
  planned_by != hours.clock_rules()
}
