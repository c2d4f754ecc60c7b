// The shape of a trench whose sides are stepped in. Lengths are in centimeters.
import json { Json }
import ./limits { limits_of }

// No plan's layers go deeper than this.
const deepest = 3000

pub type Length = Int where 200 <= it <= 2000
pub type Width = Int where 200 <= it <= 1200
pub type WallHeight = Int where 50 <= it <= 300
pub type StepWidth = Int where 0 <= it <= 300
pub type WorkingRoom = Int where 30 <= it <= 200

pub const length_limits = limits_of<Length>()
pub const width_limits = limits_of<Width>()

// After each `wall_height` of depth, all four sides move in by `step_width`. Digging stops where
// that would leave less than `working_room` between two opposite sides.
pub data Trench {
  length: Length,
  width: Width,
  wall_height: WallHeight,
  step_width: StepWidth,
  working_room: WorkingRoom,
}

pub Trench is Json

pub fn Trench.narrow_side(self) -> Int { min(@length, @width) }

// How far each side has moved in, for the centimeter of soil that lies just under `depth`.
pub fn Trench.inset(self, depth: Size) -> Int { depth / @wall_height * @step_width }

// For the claims, a trench is a stack of slices that are each a centimeter thick.
pub spec fn slice_area(trench: Trench, depth: Int) -> Int {
  claim 0 <= result <= 2000 * 1200

  steps = max(depth, 0) / trench.wall_height
  length = trench.length - 2 * (steps * trench.step_width)
  width = trench.width - 2 * (steps * trench.step_width)
  if length >= trench.working_room and width >= trench.working_room { length * width } else { 0 }
}

// The exact volume between two depths, in cubic centimeters.
pub spec fn volume_between(trench: Trench, top: Int, bottom: Int) -> Int {
  claim if top <= bottom { 0 <= result <= 2000 * 1200 * (bottom - top) }

  range_list(top, bottom).sum(depth => slice_area(trench, depth))
}

// The area of the centimeter of soil just under `depth`, or 0 if there's no room to dig it.
pub fn Trench.area_under(self, depth: Size) -> Int {
  claim result == slice_area(self, depth)
  claim 0 <= result <= @length * @width

  lost = 2 * @inset(depth)
  if @narrow_side() - lost < @working_room { return 0 }
  (@length - lost) * (@width - lost)
}

// No wall is ever taller than the safe height, and the trench never widens on the way down.
pub proof fn sides_step_in(trench: Trench, depth: u16, deeper: u16) {
  claim trench.inset(Int(depth) + trench.wall_height) == trench.inset(depth) + trench.step_width
  claim if depth <= deeper { trench.area_under(deeper) <= trench.area_under(depth) }

  if depth <= deeper and trench.area_under(deeper) > 0 {
    (less, more) = (2 * trench.inset(depth), 2 * trench.inset(deeper))
    smaller_area(
      trench.length - more,
      trench.width - more,
      trench.length - less,
      trench.width - less,
    )
  }
}

proof fn smaller_area(length: Int, width: Int, longer: Int, wider: Int) {
  require 0 <= length <= longer and 0 <= width <= wider
  claim length * width <= longer * wider
}

// How much of a floor at `depth` is laid bare, in square centimeters. A floor that's exactly at the
// foot of a wall needs no further step.
pub fn Trench.floor_area(self, depth: Size) -> Int { @area_under(max(depth - 1, 0)) }

// The length and width of the trench's bottom, when it has been dug to a `depth` that it can reach.
pub fn Trench.sides_at(self, depth: Size) -> (Int, Int) {
  lost = 2 * @inset(max(depth - 1, 0))
  (@length - lost, @width - lost)
}

// How far down the trench can go on its way to `depth`.
pub fn Trench.reach(self, depth: Size) -> Size {
  claim result <= depth and every above in 0..result { slice_area(self, above) > 0 }
  claim result == depth or slice_area(self, result) == 0

  var top = 0
  while top < depth and @area_under(top) > 0 {
    invariant top >= 0 and top % @wall_height == 0

    top += @wall_height
  }

  min(top, depth)
}

// The soil between the surface and `depth`, rounded up to whole liters.
pub fn Trench.liters_above(self, depth: Size) -> Int {
  require depth <= deepest
  claim result == volume_between(self, 0, depth).ceil_div(1000)
  claim never panics
  claim terminates

  var volume = 0, top = 0
  while top < depth {
    invariant volume == volume_between(self, 0, min(top, depth))

    proof one_wall(self, top, min(top + @wall_height, depth))
    proof volumes_add_up(self, top, min(top + @wall_height, depth))
    volume += @area_under(top) * min(@wall_height, depth - top)
    top += @wall_height
  }

  volume.ceil_div(1000)
}

// Behind one wall, every slice has the same area.
proof fn one_wall(trench: Trench, top: Int, bottom: Int) {
  require 0 <= top <= bottom <= top + trench.wall_height and top % trench.wall_height == 0
  claim volume_between(trench, top, bottom) == slice_area(trench, top) * (bottom - top)

  if bottom > top {
    one_wall(trench, top, bottom - 1)
    prove (bottom - 1) / trench.wall_height == top / trench.wall_height
  }
}

proof fn volumes_add_up(trench: Trench, top: Int, bottom: Int) {
  require 0 <= top <= bottom
  claim volume_between(trench, 0, bottom)
    == volume_between(trench, 0, top) + volume_between(trench, top, bottom)
}

// The whole centimeters that are cleared by taking out `liters`, on the way to `depth`.
pub fn Trench.depth_after(self, liters: Int, depth: Size) -> Size {
  var cleared = 0, at_most = @reach(depth)
  while cleared < at_most {
    middle = (cleared + at_most + 1) / 2
    if @liters_above(middle) <= liters { cleared = middle } else { at_most = middle - 1 }
  }

  cleared
}
