// Whether a plan fits in its season, for a crew that works on.
import ./day_rules { is_days_work }
import ./diary { Day, is_worked_on, longest_overrun, morning_of }
import ./plan { Course, Plan }
import ./season { Season }
import ./works { Shift, Works, follows_plan }

part proofs/verdict

pub type Verdict = fits(spare_days: Int) | late(days_over: Int) | far_too_late | too_narrow

pub fn Verdict.is_late(self) -> Bool { self is :late(_) | :far_too_late }

pub spec fn is_finished(plan: Plan, works: Works) -> Bool {
  is_dug = every at, cut in works.cuts { cut.dug == plan.liters_in(at) }
  is_recorded =
    works.recorded == works.cuts.sum(cut => cut.dug * cut.sheets) and works.floor_unrecorded == 0
  is_backfilled = works.returned == works.cuts.sum(cut => cut.dug * (100 + cut.loosening))
  plan.floor_area() > 0 and is_dug and is_recorded and is_backfilled
}

// The days spare or over are counted to the first evening on which everything is finished.
pub spec fn counts_days(plan: Plan, days: [Day], verdict: Verdict) -> Bool {
  last_day = plan.calendar.last_day()
  match verdict {
    :fits(spare) => spare >= 0 and ends_on(plan, days, last_day - spare)
    :late(over) => 1 <= over <= longest_overrun and ends_on(plan, days, last_day + over)
    :far_too_late => days.size == last_day + longest_overrun
      and every day in days { not is_finished(plan, day.works) }
    :too_narrow => true
  }
}

spec fn ends_on(plan: Plan, days: [Day], number: Int) -> Bool {
  1 <= number <= days.size
    and every day in days { is_finished(plan, day.works) == (day.number >= number) }
}

pub fn judge(plan: Plan, days: [Day]) -> Verdict {
  require days.size >= plan.calendar.last_day()

  if not plan.has_room_at_floor() { return :too_narrow }

  last_day = plan.calendar.last_day()
  days_needed = days.count(day => day.stage != :closed)
  if days[last_day - 1].works.is_closed() { return :fits(last_day - days_needed) }
  if days[days.size - 1].works.is_closed() { :late(days_needed - last_day) } else { :far_too_late }
}

// Gives the same answer as a Season's verdict but keeps no diary, for searches that try many plans.
pub fn fits(plan: Plan) -> Bool {
  spec season = Season(plan)
  claim result == (season.verdict is :fits(_))
  claim never panics
  claim terminates

  if not plan.has_room_at_floor() { return false }

  var works = Works(plan)
  for day in 1..plan.calendar.last_day() + 1 {
    invariant identical(works, morning_of(plan, season.worked_on, day - 1))
    invariant day == 1 or not works.is_closed()

    shift = works.work(plan, day)
    proof goes_one_way(season, day - 1, shift, works)
    proof stays_closed(season, day - 1, plan.calendar.last_day() - 1)
    if works.is_closed() { return true }
  }

  false
}

// The verdict, from which the margins and the advice follow, is the same under either choice.
pub proof fn choice_keeps_verdict(plan: Plan, course: Course) {
  spec other = Plan { ..plan, if_time_runs_out: course }
  claim Season(other).verdict == Season(plan).verdict
}
