// The shape of a trench whose sides are stepped in. Lengths are in centimeters.
import json { Json }

pub type Length = Int where 200 <= it <= 2000
pub type Width = Int where 200 <= it <= 1200
pub type WallHeight = Int where 50 <= it <= 300
pub type StepWidth = Int where 0 <= it <= 300
pub type WorkingRoom = Int where 30 <= it <= 200

// After each `wall_height` of depth, all four sides move in by `step_width`. Digging stops where
// that would leave less than `working_room` between two opposite sides.
pub data Trench {
  length: Length,
  width: Width,
  wall_height: WallHeight,
  step_width: StepWidth,
  working_room: WorkingRoom,
}

pub Trench is Json

pub fn Trench.narrow_side(self) -> Int { min(@length, @width) }

// How far each side has moved in, for the centimeter of soil that lies just under `depth`.
pub fn Trench.inset(self, depth: Size) -> Int { depth / @wall_height * @step_width }

// The area of the centimeter of soil just under `depth`, or 0 if there's no room to dig it.
pub fn Trench.area_under(self, depth: Size) -> Int {
  claim 0 <= result <= @length * @width

  lost = 2 * @inset(depth)
  if @narrow_side() - lost < @working_room { return 0 }
  (@length - lost) * (@width - lost)
}

// No wall is ever taller than the safe height, and the trench never widens on the way down.
pub proof fn sides_step_in(trench: Trench, depth: u16, deeper: u16) {
  claim trench.inset(Int(depth) + trench.wall_height) == trench.inset(depth) + trench.step_width
  claim if depth <= deeper { trench.area_under(deeper) <= trench.area_under(depth) }

  if depth <= deeper and trench.area_under(deeper) > 0 {
    (less, more) = (2 * trench.inset(depth), 2 * trench.inset(deeper))
    smaller_area(
      trench.length - more,
      trench.width - more,
      trench.length - less,
      trench.width - less,
    )
  }
}

proof fn smaller_area(length: Int, width: Int, longer: Int, wider: Int) {
  require 0 <= length <= longer and 0 <= width <= wider
  claim length * width <= longer * wider
}

// How much of a floor at `depth` is laid bare, in square centimeters. A floor that's exactly at the
// foot of a wall needs no further step.
pub fn Trench.floor_area(self, depth: Size) -> Int { @area_under(max(depth - 1, 0)) }

// The length and width of the trench's bottom, when it has been dug to a `depth` that it can reach.
pub fn Trench.sides_at(self, depth: Size) -> (Int, Int) {
  lost = 2 * @inset(max(depth - 1, 0))
  (@length - lost, @width - lost)
}

// How far down the trench can go on its way to `depth`.
pub fn Trench.reach(self, depth: Size) -> Size {
  var top = 0
  while top < depth and @area_under(top) > 0 { top += @wall_height }
  min(top, depth)
}

// The soil between the surface and `depth`, rounded up to whole liters.
pub fn Trench.liters_above(self, depth: Size) -> Int {
  var volume = 0, top = 0
  while top < depth {
    volume += @area_under(top) * min(@wall_height, depth - top)
    top += @wall_height
  }

  volume.ceil_div(1000)
}

// The whole centimeters that are cleared by taking out `liters`, on the way to `depth`.
pub fn Trench.depth_after(self, liters: Int, depth: Size) -> Size {
  var cleared = 0, at_most = @reach(depth)
  while cleared < at_most {
    middle = (cleared + at_most + 1) / 2
    if @liters_above(middle) <= liters { cleared = middle } else { at_most = middle - 1 }
  }

  cleared
}
