// The plan that the director is working on.
import ./alder_knap { first_plan }
import ./plan { Plan }
import ./season { Season }

pub var plan = first_plan()
pub live season = Season(@plan)

pub fn revise(change: fn(edit Plan)) { change(edit @plan) }
