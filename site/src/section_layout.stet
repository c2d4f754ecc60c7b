// Where things go on the section drawing, which is cut across the trench's narrower side.
import ./plan { Plan }
import ./trench { Trench }

pub const plate_width = 640.0
pub const plate_height = 430.0
pub const left = 40.0
pub const right = 512.0
pub const ground = 132.0
pub const bottom = 392.0

// The trench is centered on the ground to the left of `bank`, and the rest is kept for the heap.
const bank = 420.0
pub const middle = (left + bank) / 2.0

// Where the full heap's foot begins and ends. It can reach over the bank, since a frame leaves
// 1.25 m beside the opening, and that's drawn at least 32 wide. It stops just short of `right`.
const heap_left = bank - 24.0
const heap_right = right - 4.0
const heap_height = 54.0

const deepest_floor = 372.0

// This leaves room for a phone's larger lettering.
const label_height = 26.0

// A grip is no wider or taller than this, so that ten fit side by side across the layers.
pub const grip_room = 50.0

pub data Point { x: F64, y: F64 }

pub fn points(corners: [Point]) -> Text {
  corners.map(corner => "{corner.x.to_fixed(1)},{corner.y.to_fixed(1)}").join(" ")
}

// The centimeters of ground that the drawing takes in, as far as the bank.
pub data Frame { across: Int, down: Int }

// The frame grows in jumps, so that a small change to a plan shows as a change in its trench.
pub fn Frame.around(plans: [Plan]) -> Frame {
  var across = 600, down = 300
  for plan in plans {
    across = max(across, plan.trench.narrow_side().ceil_div(300) * 300)
    down = max(down, plan.floor_depth().ceil_div(100) * 100)
  }

  Frame { across: across + 250, down }
}

pub fn Frame.x_scale(self) -> F64 { (bank - left) / F64(@across) }

pub fn Frame.y_scale(self) -> F64 { (deepest_floor - ground) / F64(@down) }

pub fn Frame.x(self, from_middle: F64) -> F64 { middle + from_middle * @x_scale() }

pub fn Frame.y(self, depth: Int) -> F64 { ground + F64(depth) * @y_scale() }

// The outline of the trench between two depths, down its left side and up its right.
pub fn Frame.outline(self, trench: Trench, from: Size, to: Size) -> List<Point> {
  var left_side = List<Point>(), top = from
  while top < to {
    foot = min(to, (top / trench.wall_height + 1) * trench.wall_height)
    x = @x(F64(trench.inset(top)) - F64(trench.narrow_side()) / 2.0)
    left_side.extend([Point { x, y: @y(top) }, Point { x, y: @y(foot) }])
    top = foot
  }

  left_side + left_side.reversed().map(corner => Point { ..corner, x: 2.0 * middle - corner.x })
}

// The top of a layer, from left to right. Between layers it wavers a little, as if drawn by hand,
// but it's at the true depth at both ends.
pub fn Frame.boundary(self, plan: Plan, layer: Size) -> List<Point> {
  var sway = 0.0
  if 0 < layer < plan.layers.size {
    thinner = min(plan.layers[layer - 1].thickness, plan.layers[layer].thickness)
    sway = min(2.2, F64(thinner) * @y_scale() / 4.0)
  }

  (level, phase) = (@y(plan.top_of(layer)), F64(layer) * 2.1)
  List.filled_by(49, step => {
    along = F64(step) / 48.0
    wave = (along * 13.0 + phase).sin() + 0.5 * (along * 31.0 + phase * 3.0).sin()
    ease = min(1.0, min(along, 1.0 - along) * 12.0)
    Point { x: left + along * (right - left), y: level + sway * wave * ease }
  })
}

pub fn Frame.band(self, plan: Plan, layer: Size) -> List<Point> {
  @boundary(plan, layer) + @boundary(plan, layer + 1).reversed()
}

pub fn Frame.middle_of(self, plan: Plan, layer: Size) -> F64 {
  (@y(plan.top_of(layer)) + @y(plan.top_of(layer + 1))) / 2.0
}

// The height of each layer's name. Those of thin layers are nudged apart.
pub fn Frame.label_levels(self, plan: Plan) -> List<F64> {
  var levels = List<F64>()
  for layer in 0..plan.layers.size {
    highest = (levels.last() else 0.0) + label_height
    lowest = bottom - F64(plan.layers.size - layer) * label_height
    levels.push(min(max(@middle_of(plan, layer), highest), lowest))
  }

  levels
}

// The column of each layer's grip, counted from the left.
pub fn Frame.grip_columns(self, plan: Plan) -> List<Int> {
  feet = List.filled_by(plan.layers.size, layer => plan.top_of(layer + 1))
  stagger(feet, (grip_room / @y_scale()).ceil().to_int() else panic("a frame has some depth"))
}

// Gives each depth a column, so that any two in one column are at least `clearance` apart.
fn stagger(depths: [Size], clearance: Int) -> List<Int> {
  claim result.size == depths.size and every at, column in result { 0 <= column <= at }
  claim every lower in 0..depths.size {
    every upper in 0..lower {
      result[upper] != result[lower] or (depths[lower] - depths[upper]).abs() >= clearance
    }
  }

  // They take turns in the first two columns while there's room, so that few move during a drag.
  var columns = List<Int>()
  for at, depth in depths {
    var column = at % 2
    while any above in 0..at {
      columns[above] == column and (depth - depths[above]).abs() < clearance
    } {
      column += 1
    }

    columns.push(column)
  }

  columns
}

// A mound that stands beside the trench. Its area is in proportion to `share`, from 0 to 1.
pub fn mound(share: F64) -> List<Point> {
  size = share.sqrt()
  (center, half_width) = ((heap_left + heap_right) / 2.0, (heap_right - heap_left) / 2.0)
  List.filled_by(41, step => {
    along = F64(step) / 20.0 - 1.0
    bell = (1.0 - along * along) * (1.0 - along * along)
    height = bell * (1.0 + 0.05 * (along * 9.0 + 1.0).sin() + 0.02 * (along * 23.0).sin())
    Point { x: center + along * half_width * size, y: ground - heap_height * size * height }
  })
}
