// Why the deadline, which is counted back from the end, meets the season, which is run forward.
part of deadline

proof fn full_heap_is_spoil(plan: Plan, works: Works) {
  require follows_plan(works, plan)
  claim works.cuts.sum(cut => cut.liters * (100 + cut.loosening)) == spoil_of(plan)
  claim spoil_of(plan) > 0

  // The top layer alone gives some.
  sum_without(works.cuts, 0, cut => cut.liters * (100 + cut.loosening))

  // The prover is slow to find this unaided.
  prove works.cuts[0].liters * (100 + works.cuts[0].loosening) > 0
}

proof fn all_dug_is_spoil(plan: Plan, works: Works) {
  require follows_plan(works, plan) and every cut in works.cuts { cut.dug == cut.liters }
  claim works.heap + works.returned == spoil_of(plan) and spoil_of(plan) > 0

  full_heap_is_spoil(plan, works)
  sum_same(
    works.cuts,
    cut => cut.dug * (100 + cut.loosening),
    cut => cut.liters * (100 + cut.loosening),
  )
}

// A halt follows some digging, so only an unopened trench has nothing to put back.
proof fn halt_has_spoil(season: Season) {
  spec works = season.last_evening()
  claim if season.ending.is_cut_short() {
    (works.heap + works.returned == 0) == (season.ending is :unopened)
  }

  if season.ending is :halted(halt) {
    prove identical(works.cuts, season.worked_on[halt.day - 1].works.cuts)
  }
}

// Nothing goes back until a day is given to backfilling.
proof fn before_backfilling(season: Season, at: Int) {
  require 0 <= at < season.days.size
  require every earlier in 0..=at { season.days[earlier].stage is not :backfilling }
  claim season.days[at].works.returned == 0

  if at > 0 { before_backfilling(season, at - 1) }
}

// What can go back between that morning and the last evening.
spec fn backfill_from(plan: Plan, day: Int) -> Int {
  backfill_in(plan, dry_days_from(plan.calendar, day))
}

// Once backfilling has begun, every day puts back its whole share, until there's none left.
proof fn backfills_if_dry(plan: Plan, morning: Works, day: Day) {
  require follows_plan(morning, plan)
    and is_days_work(plan, day.number, day.stage, day.roster, morning, day.works)
  require not morning.is_halted and not day.works.is_halted
  require morning.returned > 0 or day.stage is :backfilling
  require 1 <= day.number <= plan.calendar.last_day()

  spec most = backfill_from(plan, day.number) - backfill_from(plan, day.number + 1)
  claim day.works.returned == min(spoil_of(plan), morning.returned + most)
  claim day.works.returned > 0

  all_dug_is_spoil(plan, morning)
}

proof fn during_backfilling(season: Season, start: Int, day: Int) {
  require not season.ending.is_cut_short()
  require first_backfill_day(season) is some(first)
    and first == start
    and start <= day <= season.plan.calendar.last_day()

  spec plan = season.plan
  spec most = backfill_from(plan, start) - backfill_from(plan, day + 1)
  claim season.days[day - 1].works.returned == min(spoil_of(plan), most)
  claim season.days[day - 1].works.returned > 0

  if day > start {
    during_backfilling(season, start, day - 1)
  } else if day > 1 {
    before_backfilling(season, day - 2)
  }

  backfills_if_dry(plan, morning_of(plan, season.days, day - 1), season.days[day - 1])
}

proof fn fits_if_time_is_left(season: Season) {
  require not season.ending.is_cut_short()

  spec plan = season.plan
  claim (season.verdict is :fits(_))
    == (plan.floor_area() > 0
      and first_backfill_day(season) is some(start)
      and spoil_of(plan) <= backfill_in(plan, dry_days_from(plan.calendar, start)))

  last_day = plan.calendar.last_day()
  works = season.days[last_day - 1].works
  full_heap_is_spoil(plan, works)
  if works.returned > 0 or season.verdict is :fits(_) { all_dug_is_spoil(plan, works) }

  // Backfilling comes last, so it's enough to ask how much is back on the last evening.
  prove (season.verdict is :fits(_)) == (plan.floor_area() > 0 and works.returned == spoil_of(plan))
  if first_backfill_day(season) is some(start) and start <= last_day {
    during_backfilling(season, start, last_day)
  } else {
    before_backfilling(season, last_day - 1)
  }
}
