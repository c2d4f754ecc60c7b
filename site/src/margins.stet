// How much thicker or thinner a layer could turn out to be before the plan stops fitting.
import ./plan { Plan, Thickness, thickest, thinner_keeps_floor, thinnest }
import ./season { Season }
import ./verdict { Verdict, fits }

// What one more centimeter would run into.
pub type ThickerLimit = time | sides | thickest_layer

// The first thickness that bares less floor than the plan does, and the floor that's left there.
pub data Shrinkage { thickness: Thickness, floor_area: Int }

pub data ThickerMargin { up_to: Thickness, limit: ThickerLimit, shrinkage: Shrinkage? = none }

// A thinner layer raises the floor, so the sides can't be what stops it.
pub type ThinnerLimit = time | thinnest_layer

pub data ThinnerMargin { down_to: Thickness, limit: ThinnerLimit }

// What the headline would say, if the director gave the layer this thickness.
spec fn verdict_with(plan: Plan, layer: Size, thickness: Thickness) -> Verdict {
  require layer < plan.layers.size

  Season(plan.with_thickness(layer, thickness)).verdict
}

spec fn floor_with(plan: Plan, layer: Size, thickness: Thickness) -> Int {
  require layer < plan.layers.size

  plan.with_thickness(layer, thickness).floor_area()
}

fn fits_with(plan: Plan, layer: Size, thickness: Thickness) -> Bool {
  require layer < plan.layers.size
  claim result == (verdict_with(plan, layer, thickness) is :fits(_))
  claim never panics
  claim terminates

  fits(plan.with_thickness(layer, thickness))
}

// Every centimeter is tried in turn. Halving the range could skip a thickness that fails, since a
// thicker layer can save time by pushing a slow one down into a narrower step.
pub fn thicker_margin(plan: Plan, layer: Size) -> ThickerMargin? {
  require layer < plan.layers.size
  spec expected = plan.layers[layer].thickness
  claim (result is none) == (verdict_with(plan, layer, expected) is not :fits(_))
  claim if result is some(found) {
    found.up_to >= expected and every thickness in expected..=found.up_to {
      verdict_with(plan, layer, thickness) is :fits(_)
    }
  }

  // A centimeter more doesn't fit, and the reason that's given is the headline's.
  claim if result is some(found) {
    (found.limit is :thickest_layer) == (found.up_to == thickest)
  }

  claim if result is some(found) and found.up_to < thickest {
    match verdict_with(plan, layer, found.up_to + 1) {
      :late(_) | :far_too_late => found.limit is :time
      :too_narrow => found.limit is :sides
      :fits(_) => false
    }
  }

  // Within the margin, the floor is never smaller than the plan's until there's a warning.
  claim if result is some(found) {
    every thickness in expected..=found.up_to {
      floor_with(plan, layer, thickness) >= plan.floor_area()
        or (found.shrinkage is some(warning) and warning.thickness <= thickness)
    }
  }

  // A warning is within the margin, and gives the smaller floor that the headline would.
  claim if result is some(found) and found.shrinkage is some(warning) {
    expected < warning.thickness <= found.up_to
      and warning.floor_area == floor_with(plan, layer, warning.thickness)
      and 0 < warning.floor_area < plan.floor_area()
  }

  claim never panics
  claim terminates

  var up_to = plan.layers[layer].thickness
  if not fits_with(plan, layer, up_to) { return none }
  while up_to < thickest and fits_with(plan, layer, up_to + 1) { up_to += 1 }

  ThickerMargin {
    up_to,
    limit: limit_after(plan, layer, up_to),
    shrinkage: first_shrinkage(plan, layer, up_to),
  }
}

fn first_shrinkage(plan: Plan, layer: Size, up_to: Thickness) -> Shrinkage? {
  planned = plan.floor_area()
  for thickness in plan.layers[layer].thickness + 1..up_to + 1 {
    floor_area = plan.with_thickness(layer, thickness).floor_area()
    if floor_area < planned { return Shrinkage { thickness, floor_area } }
  }

  none
}

fn limit_after(plan: Plan, layer: Size, thickness: Thickness) -> ThickerLimit {
  if thickness == thickest { return :thickest_layer }
  if plan.with_thickness(layer, thickness + 1).has_room_at_floor() { :time } else { :sides }
}

// A thinner layer can cost time, by lifting a slow one into a broader step or by baring more floor.
pub fn thinner_margin(plan: Plan, layer: Size) -> ThinnerMargin? {
  require layer < plan.layers.size
  spec expected = plan.layers[layer].thickness
  claim (result is none) == (verdict_with(plan, layer, expected) is not :fits(_))
  claim if result is some(found) {
    found.down_to <= expected and every thickness in found.down_to..=expected {
      verdict_with(plan, layer, thickness) is :fits(_)
    }
  }

  // A centimeter less is past the model's limit, or else the headline would call it late.
  claim if result is some(found) {
    (found.limit is :thinnest_layer) == (found.down_to == thinnest)
  }

  claim if result is some(found) and found.down_to > thinnest {
    verdict_with(plan, layer, found.down_to - 1) is :late(_) | :far_too_late
  }

  claim never panics
  claim terminates

  var down_to = plan.layers[layer].thickness
  if not fits_with(plan, layer, down_to) { return none }
  while down_to > thinnest and fits_with(plan, layer, down_to - 1) { down_to -= 1 }

  if down_to == thinnest { return ThinnerMargin { down_to, limit: :thinnest_layer } }

  proof thinner_keeps_floor(plan, layer, down_to - 1, down_to)
  ThinnerMargin { down_to, limit: :time }
}
