// Bounds the planner's searches. Other writers wait while a plan is made, and the store ends a
// change that runs for a second, which would turn away a driver's reading just when the fleet is in
// trouble. The bound is a count and not a time, so that the same bookings always give the same
// plan.
//
// So the numbers here decide where a search gives up, and changing one changes answers.

// What one search has left. A unit is about the work of looking at one entry in a calendar.
pub type Effort { left: Int }

pub fn Effort.new(units: Int) -> Effort { Effort { left: units } }

pub fn Effort.spend(edit self, units: Int) { @left -= units }

pub fn Effort.is_spent(self) -> Bool { @left <= 0 }

// The size of a whole budget, which each of its largest searches may spend.
pub const search_effort = 8_000_000

// Each search has an effort of its own, so that one hard trip can't use up that of the easy ones.
// Code that chooses among searches takes the budget, and code within one takes just its effort.
//
// Rearranging is when a car that gives way has another give way to it. Even a few cars can do that
// in endless ways, so it's kept apart from plain giving way.
pub data Budget {
  topping_up: Effort,    // Free time, for a trip at risk on the car that it has
  choosing_car: Effort,  // Free time, for a trip on each car that could take it
  giving_way: Effort,    // Other cars' time, to get a trip confirmed
  rearranging: Effort,
  rescheduling: Effort,  // Moving the nights, or every car's charging, to get a trip confirmed
  sparing: Effort,       // Other cars' time, for a trip that stays at risk
  rearranging_to_spare: Effort,
}

// Giving way gets less than the rest, to keep a full fleet's requests short.
pub fn Budget.new(units: Int) -> Budget {
  Budget {
    topping_up: Effort(units),
    choosing_car: Effort(units),
    giving_way: Effort(units / 2),
    rearranging: Effort(units / 4),
    rescheduling: Effort(units),
    sparing: Effort(units / 2),
    rearranging_to_spare: Effort(units / 4),
  }
}

// Whether any search has run out, so that some trip may not have had its chance.
pub fn Budget.has_run_out(self) -> Bool {
  @topping_up.is_spent()
    or @choosing_car.is_spent()
    or @giving_way.is_spent()
    or @rearranging.is_spent()
    or @rescheduling.is_spent()
    or @sparing.is_spent()
    or @rearranging_to_spare.is_spent()
}

// What it costs to weigh one opening at a charger.
pub const opening_cost = 8

// What each try at rearranging costs on top of its work, so that there are only so many.
pub const rearranging_cost = 10_000

// The rest are for each step of a schedule, and count the passes that are made over it. One pass
// copies, projects or reserves the step.
pub const step_cost = 20

// A schedule is copied, and the copy is reserved.
pub const trial_step_cost = 2 * step_cost

// The old schedule is copied, the new one is reserved, and the old one may be reserved again.
pub const undoable_step_cost = 3 * step_cost

// A schedule is copied twice, to keep and to take apart, and both copies may be reserved.
pub const rebuilt_step_cost = 4 * step_cost

// A round of recharging lists the trips at risk four times, and takes about as many passes to free
// each car's surplus.
pub const round_step_cost = 8 * step_cost
