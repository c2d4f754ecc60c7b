// The state of the excavation on one evening, and how a day's work changes it.
//
// Soil in the ground is in liters, and loosened soil in centiliters. Trays and record sheets are
// counted in parts. With those units a day's work is never rounded.
import ./backfill { share_backfill }
import ./crew { Crew, Roster, Stage }
import ./day_rules { is_days_work, is_dug_above, machines_share }
import ./plan { LitersADay, Percent, Plan, Rates, Tenths, most_layers }

pub const parts_in_one = 10_000
pub const parts_in_tenth = parts_in_one / 10

// What the largest trench holds, at 20 × 12 × 30 m.
const most_liters = 7_200_000

// The part of one layer that lies inside the trench.
pub data Cut {
  liters: Size,
  dug: Size,
  pace: LitersADay,
  trays: Tenths,
  sheets: Tenths,
  loosening: Percent,
} where dug <= liters

pub type Works {
  pub readonly cuts: List<Cut>,
  pub readonly heap: Size = 0,
  pub readonly returned: Size = 0,
  pub readonly unwashed: Size = 0,
  pub readonly washed: Size = 0,
  pub readonly unrecorded: Size = 0,
  pub readonly recorded: Size = 0,
  pub readonly floor_unrecorded: Size,
  pub readonly is_halted: Bool = false,
}
  // Soil dug equals soil on the heap plus soil returned, allowing for each layer's loosening.
  claim @heap + @returned == @cuts.sum(cut => cut.dug * (100 + cut.loosening))
  // No tray of finds and no record sheet goes missing either.
  claim @unwashed + @washed == @cuts.sum(cut => cut.dug * cut.trays)
  claim @unrecorded + @recorded == @cuts.sum(cut => cut.dug * cut.sheets)
  // No layer is broken into until all those above it are dug and recorded.
  claim every at, cut in @cuts {
    if cut.dug > 0 {
      every above in 0..at { @cuts[above].dug == @cuts[above].liters }
    }
  }
  claim every at, cut in @cuts {
    is_lowest_begun = cut.dug > 0 and every below in at + 1..@cuts.size { @cuts[below].dug == 0 }
    if is_lowest_begun { @unrecorded <= cut.dug * cut.sheets }
  }
  // With these limits, none of the sums can overflow.
  claim @cuts.size <= most_layers and every cut in @cuts { cut.liters <= most_liters }
  // Backfill never buries anything that was dug or bared and is still to be recorded. Only after a
  // halt does it bury soil that's left in the ground.
  claim if @returned > 0 {
    is_all_dug = every cut in @cuts { cut.dug == cut.liters }
    @unrecorded == 0 and (if is_all_dug { @floor_unrecorded == 0 } else { @is_halted })
  }

// There's a cut for each of the plan's layers, with that layer's volume and its rates.
pub spec fn follows_plan(works: Works, plan: Plan) -> Bool {
  works.cuts.size == plan.layers.size and every at, cut in works.cuts {
    layer = plan.layers[at]
    cut.liters == plan.liters_in(at)
      and cut.pace == layer.pace
      and cut.trays == layer.trays
      and cut.sheets == layer.sheets
      and cut.loosening == layer.loosening
  }
}

pub fn Works.new(plan: Plan) -> Works {
  claim follows_plan(result, plan) and every cut in result.cuts { cut.dug == 0 }
  claim not result.is_halted
  claim result.floor_unrecorded * 10 >= plan.floor_area() * plan.rates.floor_sheets
  claim result.floor_unrecorded * 10 < plan.floor_area() * plan.rates.floor_sheets + 10
  claim never panics
  claim terminates

  var cuts = List<Cut>()
  for at, layer in plan.layers {
    cuts.push(Cut {
      liters: plan.liters_in(at),
      dug: 0,
      pace: layer.pace,
      trays: layer.trays,
      sheets: layer.sheets,
      loosening: layer.loosening,
    })
  }

  // A tenth of a sheet for each square meter is one part for every ten square centimeters.
  Works { cuts, floor_unrecorded: (plan.floor_area() * plan.rates.floor_sheets).ceil_div(10) }
}

pub fn Works.dug(self) -> Int { @cuts.sum(cut => cut.dug) }

// How large the heap will be if all the soil is dug.
pub fn Works.full_heap(self) -> Int { @cuts.sum(cut => cut.liters * (100 + cut.loosening)) }

fn Works.is_all_dug(self) -> Bool { @cuts.all(cut => cut.dug == cut.liters) }

pub fn Works.is_closed(self) -> Bool {
  @heap == 0
    and @unrecorded == 0
    and (if @is_all_dug() { @floor_unrecorded == 0 } else { @is_halted })
}

// A floor needs no sheets until it's bare.
pub fn Works.floor_sheets_due(self) -> Size {
  if @is_all_dug() { @floor_unrecorded } else { 0 }
}

// Nothing more will be dug.
pub fn Works.halted(take self) -> Works { Works { ..self, is_halted: true } }

// A layer is begun on a fresh morning, once the one above it has been recorded.
fn Works.next_stage(self, is_wet: Bool) -> Stage {
  if @is_closed() { return :closed }
  if is_wet { return :rained_off }

  next = if @is_halted { none } else { @cuts.find_where(cut => cut.dug < cut.liters) }
  if next is some(layer) and (@cuts[layer].dug > 0 or @unrecorded == 0) { return :digging(layer) }
  if @unrecorded > 0 {
    return :recording(
      @cuts.find_last_where(cut => cut.dug > 0) else panic("only digging makes records due")
    )
  }

  if @floor_sheets_due() > 0 { :recording_floor } else { :backfilling }
}

// `by_machine` is the spoil that a hired machine puts back that day.
pub data Shift { stage: Stage, roster: Roster, by_machine: Size }

pub fn Works.work(edit self, plan: Plan, day: Int) -> Shift {
  require day >= 1
  claim never panics

  // The day follows the plan's weather, its split and its rates, and keeps the order of work.
  claim is_days_work(plan, day, result.stage, result.roster, old self, self)
  claim result.by_machine == machines_share(plan, day, result.stage, result.roster, old self)
  claim @is_halted == old @is_halted

  // The layers stay as they were planned.
  claim if follows_plan(old self, plan) { follows_plan(self, plan) }
  claim every at, before in old @cuts { @cuts[at].liters == before.liters }

  proof sums_are_small(self)
  rates = plan.rates
  stage = @next_stage(plan.calendar.is_wet(day))
  roster = plan.crew.roster(stage, @will_have_sheets(stage, plan.crew), @washers_wanted(rates))

  // Washing comes first, since the day's own finds are only brought in at dusk.
  @wash(roster.washing * rates.trays_a_day * parts_in_tenth)
  sheets = roster.recording * rates.sheets_a_day * parts_in_tenth
  var by_machine: Size = 0
  match stage {
    :digging(layer) => {
      @dig(layer, roster.digging * @cuts[layer].pace)
      @record(sheets)
    }
    :recording(_) => @record(sheets)
    :recording_floor => @floor_unrecorded -= min(sheets, @floor_unrecorded)
    :backfilling => {
      shares = share_backfill(plan, day, @heap)
      @heap -= shares.by_hand + shares.by_machine
      @returned += shares.by_hand + shares.by_machine
      by_machine = shares.by_machine
    }
    :rained_off | :closed => {}
  }

  Shift { stage, roster, by_machine }
}

fn Works.will_have_sheets(self, stage: Stage, crew: Crew) -> Bool {
  match stage {
    :digging(layer) => @unrecorded > 0 or (crew.diggers > 0 and @cuts[layer].sheets > 0)
    :recording_floor => true
    else => @unrecorded > 0
  }
}

fn Works.washers_wanted(self, rates: Rates) -> Size {
  min(rates.washing_places, @unwashed.ceil_div(rates.trays_a_day * parts_in_tenth))
}

fn Works.dig(edit self, layer: Size, most: Size) {
  proved require not @is_halted and layer < @cuts.size and is_dug_above(self, layer)
  proved require @cuts[layer].dug > 0 or @unrecorded == 0

  edit cut = @cuts[layer]
  liters = min(most, cut.liters - cut.dug)
  cut.dug += liters
  @heap += liters * (100 + cut.loosening)
  @unwashed += liters * cut.trays
  @unrecorded += liters * cut.sheets
}

fn Works.record(edit self, most: Size) {
  sheets = min(most, @unrecorded)
  @unrecorded -= sheets
  @recorded += sheets
}

fn Works.wash(edit self, most: Size) {
  trays = min(most, @unwashed)
  @unwashed -= trays
  @washed += trays
}

proof fn sums_are_small(works: Works) {
  claim works.heap + works.returned <= most_layers * most_liters * 200
  claim works.unwashed + works.washed <= most_layers * most_liters * 500
  claim works.unrecorded + works.recorded <= most_layers * most_liters * 500
}
