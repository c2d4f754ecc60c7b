import ./alder_knap { first_plan }
import ./samples { small_pit }

// At 114 cm the upper layer takes four days, and the lower one and the floor take three. The heap
// is then 7200 liters, which is exactly what the last three days can put back.
test "the small pit's upper layer can be 114 cm thick" {
  expect thicker_margin(small_pit(), 0) == ThickerMargin { up_to: 114, limit: :time }
}

test "a thicker margin can end because the sides would meet" {
  var pit = small_pit()
  pit.trench.step_width = 100
  expect thicker_margin(pit, 0) == ThickerMargin { up_to: 95, limit: :sides }
}

test "a thicker margin stops at the thickest layer that can be entered" {
  var pit = small_pit()
  pit.calendar.weeks = 12
  expect thicker_margin(pit, 0) == ThickerMargin { up_to: 300, limit: :thickest_layer }
}

test "a plan that doesn't fit has no margin" {
  var pit = small_pit()
  pit.calendar.weeks = 1
  expect thicker_margin(pit, 1) is none and thinner_margin(pit, 1) is none
}

test "a thicker topsoil can make a late plan fit, by pushing a slow layer below a step" {
  var site = first_plan()
  site.layers = [site.layers[0], site.layers[5]]
  site.layers[1].pace = 100
  expect not fits_with(site, 0, 30) and fits_with(site, 0, 240)
}

// With 20 cm off any layer, the floor is at the foot of the second wall, and is 24 m² and not 8.
test "each of the first plan's layers can be 19 cm thinner" {
  for at, layer in first_plan().layers {
    expect thinner_margin(first_plan(), at)
      == ThinnerMargin { down_to: layer.thickness - 19, limit: :time }
  }
}

test "a thinner margin stops at the first thickness that's late, though a thinner one fits" {
  site = first_plan().with_opening(700, 700)
  expect thinner_margin(site, 0) == ThinnerMargin { down_to: 28, limit: :time }
  expect fits_with(site, 0, 24)
}

test "a thinner margin stops at the thinnest layer that can be entered" {
  pit = small_pit().with_thickness(0, each(5, 6, 50))
  expect thinner_margin(pit, 0) == ThinnerMargin { down_to: 5, limit: :thinnest_layer }
}

// At 95 cm the floor is at the foot of the first wall. A step of 50 cm leaves 1 by 1 m below that.
test "a thicker margin goes on past the centimeter at which the floor shrinks" {
  var pit = small_pit().with_thickness(0, each(50, 95))
  (pit.trench.step_width, pit.calendar.weeks) = (50, 12)
  shrinkage = Shrinkage { thickness: 96, floor_area: 10_000 }
  expect thicker_margin(pit, 0) == ThickerMargin { up_to: 215, limit: :sides, shrinkage }
}

// The floor lies 5 cm under the upper layer, and steps in again below twice the wall's height.
test "a floor that shrinks at a margin's last centimeter counts, but not one that shrinks later" {
  var pit = small_pit().with_thickness(0, 200).with_thickness(1, 5)
  (pit.trench.step_width, pit.trench.wall_height, pit.calendar.weeks) = (25, 152, 12)
  expect thicker_margin(pit, 0)?.shrinkage == Shrinkage { thickness: 300, floor_area: 10_000 }
  (pit.trench.wall_height, pit.layers[1].thickness) = (153, 6)
  expect thicker_margin(pit, 0)
    == ThickerMargin { up_to: 300, limit: :thickest_layer, shrinkage: none }
}

test "of several steps within a margin, the first is the one that's given" {
  var pit = small_pit()
  (pit.trench.step_width, pit.calendar.weeks) = (25, 12)
  shrinkage = Shrinkage { thickness: 96, floor_area: 22_500 }
  expect thicker_margin(pit, 0) == ThickerMargin { up_to: 300, limit: :thickest_layer, shrinkage }
}
