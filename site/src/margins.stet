// How much thicker a layer could turn out to be before the plan stops fitting.
import ./plan { Plan, Thickness, thickest }
import ./season { fits }

// What the next centimeter would run into.
pub type Limit = time | sides | thickest_layer

pub data Margin { up_to: Thickness, limit: Limit }

fn fits_with(plan: Plan, layer: Size, thickness: Thickness) -> Bool {
  fits(plan.with_thickness(layer, thickness))
}

// Every centimeter is tried in turn. Halving the range could skip a thickness that fails, since a
// thicker layer can save time by pushing a slow one down into a narrower step.
pub fn margin(plan: Plan, layer: Size) -> Margin? {
  spec expected = plan.layers[layer].thickness
  claim (result is none) == not fits_with(plan, layer, expected)
  claim if result is some(found) {
    found.up_to >= expected
      and every thickness in expected..=found.up_to { fits_with(plan, layer, thickness) }
  }

  claim if result is some(found) and found.up_to < thickest {
    not fits_with(plan, layer, found.up_to + 1)
  }

  var up_to = plan.layers[layer].thickness
  if not fits_with(plan, layer, up_to) { return none }
  while up_to < thickest and fits_with(plan, layer, up_to + 1) { up_to += 1 }

  Margin { up_to, limit: limit_after(plan, layer, up_to) }
}

fn limit_after(plan: Plan, layer: Size, thickness: Thickness) -> Limit {
  if thickness == thickest { return :thickest_layer }
  if plan.with_thickness(layer, thickness + 1).has_room_at_floor() { :time } else { :sides }
}
