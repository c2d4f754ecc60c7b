// The plan that the director is working on, and the one that she has pinned beside it.
import ./alder_knap { first_plan }
import ./plan { Layer, Plan }
import ./season { Season }

pub var plan = first_plan()
var pinned_plan: Plan? = none

pub live season = Season(@plan)
pub live pinned = @pinned_plan.map(kept => Season(kept))

pub fn revise(change: fn(edit Plan)) { change(edit @plan) }

pub fn revise_layer(id: Int, change: fn(edit Layer)) {
  at = @plan.layers.find_where(layer => layer.id == id) else return
  revise(it => change(edit it.layers[at]))
}

pub fn pin() { @pinned_plan = @plan }

pub fn unpin() { @pinned_plan = none }

pub fn swap_with_pinned() {
  kept = @pinned_plan else return
  @pinned_plan = replace(edit @plan, kept)
}
