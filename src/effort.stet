// Bounds a search. Other writers wait while a plan is made, and the store ends a change that runs
// for a second, which would turn away a driver's reading just when the fleet is in trouble. The
// bound is a count and not a time, so that the same bookings always give the same plan.

// A unit is about the work of looking at one entry in a calendar.
pub type Effort { left: Int }

pub fn Effort.new(units: Int) -> Effort { Effort { left: units } }

pub fn Effort.spend(edit self, units: Int) { @left -= units }

pub fn Effort.is_spent(self) -> Bool { @left <= 0 }

// What it costs to weigh one opening at a charger, and to copy or reserve one step of a schedule.
pub const opening_cost = 8
pub const step_cost = 20
