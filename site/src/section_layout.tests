import ./alder_knap { first_plan }

test "the outline steps in a meter at each 1.2 m" {
  frame = Frame { across: 944, down: 240 }
  left_side = "126.0,132.0 126.0,252.0 176.0,252.0 176.0,262.0"
  right_side = "376.0,262.0 376.0,252.0 426.0,252.0 426.0,132.0"
  expect points(frame.outline(first_plan().trench, 0, 130)) == "{left_side} {right_side}"
  expect frame.outline(first_plan().trench, 50, 50).is_empty()
}

test "names never overlap or leave the plate, and layers never cross" (plan: Plan) {
  frame = Frame.around([plan])
  levels = frame.label_levels(plan)
  for layer in 0..plan.layers.size {
    expect ground <= levels[layer] <= bottom
    expect layer == 0 or levels[layer] - levels[layer - 1] > label_height - 0.01
    below = frame.boundary(plan, layer + 1)
    for at, point in frame.boundary(plan, layer) { expect point.y < below[at].y }
  }
}
