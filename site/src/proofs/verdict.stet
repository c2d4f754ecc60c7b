// Why the verdict can be found by counting days, or by working through them with no diary.
part of verdict

// The rules of a day leave no choice, so any work that keeps them ends as the season's own does.
proof fn goes_one_way(season: Season, at: Int, shift: Shift, evening: Works) {
  require 0 <= at < season.worked_on.size and follows_plan(evening, season.plan)
  require not evening.is_halted
  require is_days_work(
    season.plan,
    at + 1,
    shift.stage,
    shift.roster,
    morning_of(season.plan, season.worked_on, at),
    evening,
  )
  claim identical(evening, season.worked_on[at].works)

  day = season.worked_on[at]
  prove shift.stage == day.stage
  prove shift.roster.digging == day.roster.digging
  prove every layer, cut in evening.cuts { identical(cut, day.works.cuts[layer]) }
  prove identical(evening.cuts, day.works.cuts)
  prove evening.recorded + evening.unrecorded == day.works.recorded + day.works.unrecorded
  prove shift.roster.recording == day.roster.recording
  prove shift.roster == day.roster
}

// A trench that's closed is never opened again.
proof fn closed_all_day(plan: Plan, morning: Works, day: Day) {
  require follows_plan(morning, plan) and follows_plan(day.works, plan)
  require is_days_work(plan, day.number, day.stage, day.roster, morning, day.works)
  require day.works.is_halted == morning.is_halted
  claim (day.stage == :closed) == morning.is_closed()
  claim if morning.is_closed() { day.works.is_closed() }

  if morning.is_closed() { prove identical(day.works.cuts, morning.cuts) }
}

proof fn stays_closed(season: Season, at: Int, later: Int) {
  require 0 <= at <= later < season.worked_on.size
  claim if season.worked_on[at].works.is_closed() { season.worked_on[later].works.is_closed() }

  if later > at and season.worked_on[at].works.is_closed() {
    stays_closed(season, at, later - 1)
    closed_all_day(season.plan, season.worked_on[later - 1].works, season.worked_on[later])
  }
}

// So counting the days on which the trench is open finds the evening on which it's closed.
pub proof fn open_days_come_first(plan: Plan, days: [Day], count: Int) {
  require is_worked_on(plan, days) and 1 <= count <= days.size

  spec open_days = days[..count].count(day => day.stage != :closed)
  claim open_days >= 1
  claim if days[count - 1].works.is_closed() {
    every at in 0..count { days[at].works.is_closed() == (at + 1 >= open_days) }
  } else {
    open_days == count and every at in 0..count { not days[at].works.is_closed() }
  }

  if count > 1 { open_days_come_first(plan, days, count - 1) }
  closed_all_day(plan, morning_of(plan, days, count - 1), days[count - 1])
}
