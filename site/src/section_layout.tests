import ./alder_knap { first_plan }

test "the outline steps in a meter at each 1.2 m" {
  frame = Frame { across: 760, down: 240 }
  left_side = "80.0,132.0 80.0,252.0 130.0,252.0 130.0,262.0"
  right_side = "330.0,262.0 330.0,252.0 380.0,252.0 380.0,132.0"
  expect points(frame.outline(first_plan().trench, 0, 130)) == "{left_side} {right_side}"
  expect frame.outline(first_plan().trench, 50, 50).is_empty()
}

test "names never overlap or leave the plate, and layers never cross" (plan: Plan) {
  frame = Frame.around([plan])
  levels = frame.label_levels(plan)
  for layer in 0..plan.layers.size {
    expect ground <= levels[layer] <= bottom
    expect layer == 0 or levels[layer] - levels[layer - 1] > label_height - 0.01
    below = frame.boundary(plan, layer + 1)
    for at, point in frame.boundary(plan, layer) { expect point.y < below[at].y }
  }
}

// A pinned plan can only widen the frame, which draws the opening narrower.
test "the heap stands on the ground and clear of the opening, at every width" {
  for width in 200..=1200 {
    plan = first_plan().with_opening(2000, width)
    edge = Frame.around([plan]).outline(plan.trench, 0, 1)[3].x
    for share in [0.001, 0.5, 1.0] {
      heap = mound(share)
      expect heap.all(point => edge + 5.0 < point.x <= right and point.y <= ground)
      expect heap[0].y == ground and heap[heap.size - 1].y == ground
    }
  }
}

test "grips in one column are drawn a grip apart, whatever is pinned" (plan: Plan, pinned: Plan) {
  frame = Frame.around([plan, pinned])
  columns = frame.grip_columns(plan)
  for lower in 0..plan.layers.size {
    for upper in 0..lower {
      apart = frame.y(plan.top_of(lower + 1)) - frame.y(plan.top_of(upper + 1))
      expect columns[upper] != columns[lower] or apart > grip_room - 0.01
    }
  }
}
