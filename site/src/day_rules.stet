// What one day's work has to be, from the morning's state to the evening's. These are only for
// claims, and call none of the code that they judge.
import ./calendar { is_last_dry, rains_on }
import ./crew { Roster, Stage, follows_split }
import ./plan { Plan }
import ./works { Works }

pub spec fn is_days_work(
  plan: Plan,
  day: Int,
  stage: Stage,
  roster: Roster,
  morning: Works,
  evening: Works,
) -> Bool {
  keeps_order(stage, morning, rains_on(plan.calendar, day), evening.is_halted)
    and follows_split(plan.crew, stage, has_sheets(stage, morning, evening), roster)
    and has_work_for_each_job(roster, morning, evening)
    and is_days_digging(stage, roster, morning, evening)
    and is_days_recording(plan, stage, roster, morning, evening)
    and is_days_backfilling(plan, day, stage, roster, morning, evening)
    and is_days_washing(plan, roster, morning, evening)
}

pub spec fn is_dug_above(works: Works, layer: Int) -> Bool {
  every at, cut in works.cuts { at >= layer or cut.dug == cut.liters }
}

spec fn is_untouched_below(works: Works, layer: Int) -> Bool {
  every at, cut in works.cuts { at <= layer or cut.dug == 0 }
}

// The order of work. The trench is only left alone when it's wet or closed. A halt lets off the
// soil that's still in the ground, and the floor under it, but not a floor that's bare.
spec fn keeps_order(stage: Stage, morning: Works, is_wet: Bool, is_after_halt: Bool) -> Bool {
  is_all_dug = is_dug_above(morning, morning.cuts.size)
  can_backfill = morning.unrecorded == 0
    and (if is_all_dug { morning.floor_unrecorded == 0 } else { is_after_halt })
  is_closed = can_backfill and morning.heap == 0
  match stage {
    // A layer isn't begun while any sheet is due on the one above.
    :digging(layer) => not is_wet
      and not is_after_halt
      and morning.cuts.get(layer) is some(cut)
      and is_dug_above(morning, layer)
      and cut.dug < cut.liters
      and (cut.dug > 0 or morning.unrecorded == 0)
    :recording(layer) => not is_wet
      and morning.cuts.get(layer) is some(cut)
      and cut.dug > 0
      and (cut.dug == cut.liters or is_after_halt)
      and is_untouched_below(morning, layer)
      and morning.unrecorded > 0
    :recording_floor =>
      not is_wet and is_all_dug and morning.unrecorded == 0 and morning.floor_unrecorded > 0
    :backfilling => not is_wet and can_backfill and morning.heap > 0
    :rained_off => is_wet and not is_closed
    :closed => is_closed
  }
}

// Whether any sheet was due in the morning, or fell due during the day.
spec fn has_sheets(stage: Stage, morning: Works, evening: Works) -> Bool {
  stage is :recording_floor or evening.recorded + evening.unrecorded > morning.recorded
}

// Nobody is kept on a job at which nothing gets done.
spec fn has_work_for_each_job(roster: Roster, morning: Works, evening: Works) -> Bool {
  has_recorded =
    evening.recorded > morning.recorded or evening.floor_unrecorded < morning.floor_unrecorded
  (roster.digging == 0 or evening.heap > morning.heap)
    and (roster.recording == 0 or has_recorded)
    and (roster.backfilling == 0 or evening.returned > morning.returned)
    and (roster.washing == 0 or evening.washed > morning.washed)
}

// Each job gets just as much done as its people can do, unless the work runs out first.
spec fn is_days_digging(stage: Stage, roster: Roster, morning: Works, evening: Works) -> Bool {
  evening.cuts.size == morning.cuts.size and every at, cut in morning.cuts {
    most = if stage == :digging(at) { roster.digging * cut.pace } else { 0 }
    evening.cuts[at].dug == min(cut.dug + most, cut.liters)
  }
}

// The day's own digging can be recorded. A tenth of a sheet, or of a tray, is 1000 parts.
spec fn is_days_recording(
  plan: Plan,
  stage: Stage,
  roster: Roster,
  morning: Works,
  evening: Works,
) -> Bool {
  most = roster.recording * plan.rates.sheets_a_day * 1000
  (on_floor, on_layers) = if stage is :recording_floor { (most, 0) } else { (0, most) }
  evening.floor_unrecorded == max(morning.floor_unrecorded - on_floor, 0)
    and evening.recorded == min(morning.recorded + on_layers, evening.recorded + evening.unrecorded)
}

// The machine only works if the trench is ready for it. A cubic meter is 100,000 centiliters.
spec fn is_days_backfilling(
  plan: Plan,
  day: Int,
  stage: Stage,
  roster: Roster,
  morning: Works,
  evening: Works,
) -> Bool {
  has_machine = stage is :backfilling and is_last_dry(plan.calendar, day)
  by_machine = if has_machine { plan.rates.machine_backfill * 100_000 } else { 0 }
  most = roster.backfilling * plan.rates.backfill_a_day * 100 + by_machine
  evening.returned == morning.returned + min(most, morning.heap)
}

// The part of that backfill which is the machine's. It only gets what the crew can't do.
pub spec fn machines_share(
  plan: Plan,
  day: Int,
  stage: Stage,
  roster: Roster,
  morning: Works,
) -> Int {
  if stage is not :backfilling or not is_last_dry(plan.calendar, day) { return 0 }
  left_by_crew = max(morning.heap - roster.backfilling * plan.rates.backfill_a_day * 100, 0)
  min(plan.rates.machine_backfill * 100_000, left_by_crew)
}

// Only the morning's trays are washed. Nobody is idle while there's a place and a tray for them.
spec fn is_days_washing(plan: Plan, roster: Roster, morning: Works, evening: Works) -> Bool {
  each_washes = plan.rates.trays_a_day * 1000
  wanted = min(plan.rates.washing_places, morning.unwashed.ceil_div(each_washes))
  roster.washing == min(roster.washing + roster.idle, wanted)
    and evening.washed == morning.washed + min(roster.washing * each_washes, morning.unwashed)
}
