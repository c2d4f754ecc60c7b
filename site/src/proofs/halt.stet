// Why counting the days that a halt needs gives the same answer as working through them.
part of halt

proof fn one_day_fewer(before: Size, after: Size, rate: Size) {
  require before > 0 and after == max(before - rate, 0)
  claim match days_for(before, rate) {
    some(days) => days_for(after, rate) is some(fewer) and fewer == days - 1
    none => days_for(after, rate) is none
  }
}

proof fn nothing_is_dug(plan: Plan, morning: Works, day: Day) {
  require follows_plan(morning, plan) and follows_plan(day.works, plan)
  require is_days_work(plan, day.number, day.stage, day.roster, morning, day.works)
  require day.works.is_halted or is_dug_above(morning, morning.cuts.size)
  claim identical(day.works.cuts, morning.cuts) and day.stage is not :digging(_)
}

proof fn enough_days(plan: Plan, heap: Size, days: Int) {
  require days >= 0

  spec by_hand = days * (plan.crew.size() * plan.rates.backfill_a_day * 100)
  spec by_machine = if days > 0 { plan.rates.machine_backfill * 100_000 } else { 0 }
  claim (days_to_backfill(plan, heap) <= days) == (heap <= by_hand + by_machine)
}

// The machine is counted on until the last dry day, when it does its share.
proof fn heap_counts_down(plan: Plan, before: Size, after: Size, left: Size) {
  spec by_machine = if left == 0 { plan.rates.machine_backfill * 100_000 } else { 0 }
  spec most = plan.crew.size() * plan.rates.backfill_a_day * 100 + by_machine
  claim if after == max(before - most, 0) {
    (days_to_backfill(plan, before) <= left + 1) == (days_to_backfill(plan, after) <= left)
  }

  // Each count of days becomes an amount of soil, and those differ by just this day's work.
  enough_days(plan, before, left + 1)
  enough_days(plan, after, left)
}

// Once the digging is over, no day's work changes whether there's time to close the trench.
proof fn counts_down(plan: Plan, morning: Works, day: Day, left: Size) {
  require follows_plan(morning, plan) and follows_plan(day.works, plan)
  require is_days_work(plan, day.number, day.stage, day.roster, morning, day.works)
  require day.works.is_halted or is_dug_above(morning, morning.cuts.size)
  require 1 <= day.number <= plan.calendar.last_day()
  require left == dry_days_from(plan.calendar, day.number + 1)

  spec today = if rains_on(plan.calendar, day.number) { 0 } else { 1 }
  claim can_close_in(plan, morning, left + today) == can_close_in(plan, day.works, left)
  claim identical(day.works.cuts, morning.cuts)

  nothing_is_dug(plan, morning, day)
  prove day.works.heap + day.works.returned == morning.heap + morning.returned

  (evening, rates) = (day.works, plan.rates)
  sheets_a_day = plan.crew.recorders * rates.sheets_a_day * parts_in_tenth

  // Only the day's own job gets any shorter.
  prove day.stage is :recording(_) or evening.unrecorded == morning.unrecorded
  prove day.stage is :recording_floor or evening.floor_sheets_due() == morning.floor_sheets_due()
  prove day.stage is :backfilling or evening.heap == morning.heap
  match day.stage {
    :recording(_) => one_day_fewer(morning.unrecorded, evening.unrecorded, sheets_a_day)
    :recording_floor =>
      one_day_fewer(morning.floor_sheets_due(), evening.floor_sheets_due(), sheets_a_day)
    :backfilling => heap_counts_down(plan, morning.heap, evening.heap, left)
    else => {}
  }
}

proof fn closes_as_counted(plan: Plan, days: [Day], number: Int) {
  require is_diary(plan, days) and 1 <= number <= plan.calendar.last_day() <= days.size
  require is_dug_above(days[number - 1].works, plan.layers.size)
    or every at in number..days.size { days[at].works.is_halted }
  claim can_close_in(plan, days[number - 1].works, dry_days_from(plan.calendar, number + 1))
    == is_filled_in(days[plan.calendar.last_day() - 1].works)
  claim identical(days[plan.calendar.last_day() - 1].works.cuts, days[number - 1].works.cuts)
  decreases plan.calendar.last_day() - number

  if number < plan.calendar.last_day() {
    counts_down(
      plan,
      days[number - 1].works,
      days[number],
      dry_days_from(plan.calendar, number + 2),
    )
    closes_as_counted(plan, days, number + 1)
  }
}

proof fn diggers_raise_heap(plan: Plan, morning: Works, day: Day) {
  require follows_plan(morning, plan) and follows_plan(day.works, plan)
  require is_days_work(plan, day.number, day.stage, day.roster, morning, day.works)
  claim (day.works.heap > morning.heap) == (day.stage is :digging(_) and day.roster.digging > 0)

  if day.roster.digging == 0 {
    prove every layer, cut in day.works.cuts { identical(cut, morning.cuts[layer]) }
  }
}

// What the search learns from one day.
proof fn judges_a_day(plan: Plan, days: [Day], number: Size) {
  require is_worked_on(plan, days) and 1 <= number <= plan.calendar.last_day()

  spec day = days[number - 1]
  spec has_time = can_close_in(plan, day.works, dry_days_from(plan.calendar, number + 1))
  claim will_do(plan, days, number)
    == (day.stage is :digging(_) and day.roster.digging > 0 and has_time)

  // With the floor bare, a halt does no better than working on.
  claim if has_time and is_dug_above(day.works, plan.layers.size) {
    days[plan.calendar.last_day() - 1].works.is_closed()
  }

  diggers_raise_heap(plan, morning_of(plan, days, number - 1), day)
  closes_as_counted(plan, halted_days(plan, days, number), number)
  if is_dug_above(day.works, plan.layers.size) { closes_as_counted(plan, days, number) }
}

// With nothing dug, there's nothing to record or put back, and the top layer still hides the floor.
pub proof fn unopened_is_filled_in(plan: Plan, days: [Day]) {
  require is_worked_on(plan, days)

  spec works = halted_days(plan, days, 0)[plan.calendar.last_day() - 1].works
  claim is_filled_in(works)

  // The prover is slow to find this unaided.
  prove identical(works.cuts, Works(plan).cuts) and works.cuts[0].dug < works.cuts[0].liters
}
