const sample = Trench {
  length: 800,
  width: 600,
  wall_height: 120,
  step_width: 100,
  working_room: 80,
}

test "each step takes two meters off the length and the width" {
  expect sample.floor_area(120) == 800 * 600
  expect sample.floor_area(121) == 600 * 400
  expect sample.floor_area(260) == 400 * 200
  expect sample.liters_above(260) == 57_600 + 28_800 + 1600
}

test "digging stops where the sides leave no room" {
  expect sample.reach(360) == 360 and sample.floor_area(360) == 400 * 200
  expect sample.reach(361) == 360 and sample.floor_area(361) == 0
  expect sample.liters_above(900) == sample.liters_above(360)
  expect Trench { ..sample, width: 480 }.reach(300) == 300
  expect Trench { ..sample, width: 479 }.reach(300) == 240
  expect Trench { ..sample, length: 250 }.reach(300) == 120
}

test "volume and reach match a count of one-centimeter slices" (trench: Trench, step: u8) {
  depth = Int(step) * 7
  slices = List.filled_by(depth, top => trench.area_under(top))
  expect trench.liters_above(depth) == slices.sum().ceil_div(1000)
  expect trench.reach(depth) == slices.count(area => area > 0)
}

test "the depth follows from the soil that's been taken out" {
  expect sample.depth_after(0, 260) == 0
  expect sample.depth_after(57_599, 260) == 119
  expect sample.depth_after(57_600 + 2400, 260) == 130
  expect sample.depth_after(88_000, 260) == 260
  expect sample.depth_after(999_000, 900) == 360
}
