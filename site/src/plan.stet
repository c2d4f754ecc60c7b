// Everything that the director chooses or assumes. Amounts are whole numbers of small units, so
// that the season's sums are exact.
import json { Json }
import ./calendar { Calendar }
import ./crew { Crew, Hands }
import ./trench { Length, Trench, Width, sides_step_in, slice_area, volume_between }

pub const most_layers = 10
pub const thinnest = 5
pub const thickest = 300

pub type Thickness = Int where thinnest <= it <= thickest
pub type LitersADay = Int where 50 <= it <= 50_000
pub type Tenths = Int where 0 <= it <= 500
pub type TenthsADay = Int where 1 <= it <= 500
pub type Percent = Int where 0 <= it <= 100
pub type CubicMeters = Int where 0 <= it <= 500

// A layer's soil only decides how it's drawn.
pub table Soil | label: Str {
  loam         | "Loam"
  rubble       | "Rubble"
  silt         | "Silt"
  midden       | "Midden"
  burnt        | "Burnt"
  clay         | "Clay"
  sand         | "Sand"
  ash          | "Ash"
  peat         | "Peat"
  gravel       | "Gravel"
}

// `trays` of finds and record `sheets` are for each cubic meter. `pace` is one digger's.
pub data Layer {
  key id: Int,
  name: Text,
  soil: Soil,
  thickness: Thickness,
  pace: LitersADay,
  trays: Tenths,
  sheets: Tenths,
  loosening: Percent,
}

// The daily rates are for one person. `floor_sheets` is for each square meter of the floor.
// `machine_backfill` is the spoil that a hired machine can put back in its one day, or 0 for none.
pub data Rates {
  sheets_a_day: TenthsADay,
  floor_sheets: Tenths,
  trays_a_day: TenthsADay,
  washing_places: Hands,
  backfill_a_day: LitersADay,
  machine_backfill: CubicMeters = 0,
}

// From the top down. The earliest floor lies under the last one.
pub type Layers = List<Layer> where 1 <= it.size <= most_layers

pub table Course | label: Str {
  work_on        | "Work on"
  call_halt      | "Call a halt"
}

pub data Plan {
  layers: Layers,
  trench: Trench,
  crew: Crew,
  calendar: Calendar,
  rates: Rates,
  if_time_runs_out: Course = :work_on,
}

pub Soil is Json
pub Layer is Json
pub Rates is Json
pub Course is Json
pub Plan is Json

// How deep the first `count` layers go.
spec fn depth_of(plan: Plan, count: Int) -> Int {
  require 0 <= count <= plan.layers.size
  claim thinnest * count <= result <= thickest * count

  if count == 0 { 0 } else { depth_of(plan, count - 1) + plan.layers[count - 1].thickness }
}

// The soil that the trench takes from the first `count` layers, rounded up to whole liters.
spec fn liters_of(plan: Plan, count: Int) -> Int {
  require 0 <= count <= plan.layers.size

  volume_between(plan.trench, 0, depth_of(plan, count)).ceil_div(1000)
}

pub fn Plan.top_of(self, layer: Size) -> Size {
  require layer <= @layers.size
  claim result == depth_of(self, layer)

  @layers[..layer].sum(above => above.thickness)
}

pub fn Plan.floor_depth(self) -> Size { @top_of(@layers.size) }

// How much of the earliest floor the trench lays bare, in square centimeters.
pub fn Plan.floor_area(self) -> Int {
  claim result == slice_area(@trench, depth_of(self, @layers.size) - 1)

  @trench.floor_area(@floor_depth())
}

pub fn Plan.has_room_at_floor(self) -> Bool { @floor_area() > 0 }

pub fn Plan.reach(self) -> Size { @trench.reach(@floor_depth()) }

// Whether nobody is on a job that the floor can't be finished without, so that time won't help.
pub fn Plan.lacks_hands(self) -> Bool {
  needs_sheets = @rates.floor_sheets > 0 or @layers.any(layer => layer.sheets > 0)
  @crew.diggers == 0 or (@crew.recorders == 0 and needs_sheets)
}

// How much of a layer lies inside the trench.
pub fn Plan.liters_in(self, layer: Size) -> Size {
  require layer < @layers.size

  // It's within a liter of the layer's exact volume, and the roundings never pile up.
  spec exact = volume_between(@trench, depth_of(self, layer), depth_of(self, layer + 1))
  claim exact - 1000 < result * 1000 < exact + 1000
  claim liters_of(self, layer) + result == liters_of(self, layer + 1)

  // There's always something to dig, and so something to put back.
  claim layer > 0 or result > 0
  claim never panics
  claim terminates

  @trench.liters_above(@top_of(layer + 1)) - @trench.liters_above(@top_of(layer))
}

pub fn Plan.with_thickness(self, layer: Size, thickness: Thickness) -> Plan {
  require layer < @layers.size
  claim identical(result, Plan { ..self, layers: result.layers })
  claim result.layers.size == @layers.size and every at, was in @layers {
    identical(result.layers[at], if at == layer { Layer { ..was, thickness } } else { was })
  }

  claim never panics

  var changed = self
  changed.layers[layer].thickness = thickness
  changed
}

// A thinner layer raises the floor, so it never leaves less of it.
pub proof fn thinner_keeps_floor(plan: Plan, layer: Size, thinner: Thickness, thicker: Thickness) {
  require layer < plan.layers.size and thinner <= thicker

  spec shallow = plan.with_thickness(layer, thinner)
  spec deep = plan.with_thickness(layer, thicker)
  claim shallow.floor_area() >= deep.floor_area()

  sides_step_in(plan.trench, u16(shallow.floor_depth() - 1), u16(deep.floor_depth() - 1))
}

// Whether two plans differ at most in their opening, their crew, their weeks, their weather and
// what they do if time runs out.
pub fn Plan.has_assumptions_of(self, other: Plan) -> Bool {
  other == Plan {
    ..self,
    trench: Trench { ..@trench, length: other.trench.length, width: other.trench.width },
    crew: other.crew,
    if_time_runs_out: other.if_time_runs_out,
    calendar: Calendar {
      ..@calendar,
      weeks: other.calendar.weeks,
      rainy_weeks: other.calendar.rainy_weeks,
    },
  }
}

// Adds a layer just above the floor, with a soil and an id that no other layer has.
pub fn Plan.add_layer(edit self) {
  if @layers.size == most_layers { return }

  var id = 1
  while @layers.any(layer => layer.id == id) { id += 1 }
  soil = Soil.all.first_where(kind => @layers.all(layer => layer.soil != kind))
    else panic("there are as many soils as layers")
  @layers.push(Layer {
    id,
    name: "New layer {id}",
    soil,
    thickness: 20,
    pace: 800,
    trays: 10,
    sheets: 10,
    loosening: 25,
  })
}

// The last layer stays.
pub fn Plan.remove_layer(edit self, id: Int) {
  at = @layers.find_where(layer => layer.id == id) else return
  if @layers.size > 1 { _ = @layers.remove(at) }
}

pub fn Plan.with_opening(take self, length: Length, width: Width) -> Plan {
  claim identical(result, Plan { ..old self, trench: result.trench })
  claim result.trench == Trench { ..old @trench, length, width }

  Plan { ..self, trench: Trench { ..@trench, length, width } }
}
