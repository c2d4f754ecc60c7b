import ./alder_knap { first_plan }

// The opening is 48 m², which shrinks to 24 m² at 1.2 m and to 8 m² at 2.4 m.
test "a layer that a step cuts through is measured on both sides of it" {
  site = first_plan()
  expect List.filled_by(6, layer => site.liters_in(layer))
    == [14_400, 24_000, 19_200 + 3600, 12_000, 7200, 6000 + 1600]
  expect site.floor_depth() == 260 and site.reach() == 260 and site.floor_area() == 80_000
}

test "a narrow trench leaves the lowest layers alone" {
  var site = first_plan()
  site.trench.width = 250
  expect List.filled_by(6, layer => site.liters_in(layer)) == [6000, 10_000, 8000, 0, 0, 0]
  expect site.reach() == 120 and not site.has_room_at_floor()
}

// Each layer is 202.005 liters. Rounding each up by itself would make 2030.
test "the layers' volumes add up to the trench's, which is rounded only once" {
  var site = first_plan().with_opening(201, 201).with_thickness(0, 5)
  site.layers = List.filled(10, site.layers[0])
  expect List.filled_by(10, layer => site.liters_in(layer)).sum() == 2021
}
