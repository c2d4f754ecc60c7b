// A whole season, day by day, and whether the plan fits in it.
import ./calendar { is_last_dry, only_rain_is_left, rains_on }
import ./crew { Roster, Stage }
import ./day_rules { is_days_work }
import ./halt { Halt, Remedy, find_remedy, halted_days, is_filled_in, is_remedy }
import ./plan { Course, Plan }
import ./works { Shift, Works, follows_plan }

part proofs/season

// A plan that's late is followed for this many working days past the end, to see how late it is.
pub const longest_overrun = 30

// `works` is how things stand in the evening.
pub data Day { key number: Int, stage: Stage, roster: Roster, works: Works }

pub type Verdict = fits(spare_days: Int) | late(days_over: Int) | far_too_late | too_narrow

pub fn Verdict.is_late(self) -> Bool { self is :late(_) | :far_too_late }

// `days` follows the plan's choice, and is what the page shows. The verdict and the remedy come
// from `worked_on`, in which no halt is called.
pub type Season {
  pub readonly plan: Plan,
  pub readonly days: List<Day>,
  pub readonly worked_on: List<Day>,
  pub readonly verdict: Verdict,
  pub readonly remedy: Remedy,
}
  // Every day is there once, in order, and is one day's work on what the day before it left.
  claim @days.size >= @plan.calendar.last_day() and is_diary(@plan, @days)
  claim is_worked_on(@plan, @worked_on)
  // Nobody works two jobs at once, and no job gets more done in a day than its people can do. The
  // machine adds no more than its rate, and only on the last dry day.
  claim every day in @days { has_one_job_each(@plan, day.roster) }
  claim every at, day in @days { is_within_means(@plan, morning_of(@plan, @days, at), day) }
  // A plan fits just when the digging, the recording and the backfilling are all over in time.
  claim (@verdict is :fits(_))
    == is_finished(@plan, @worked_on[@plan.calendar.last_day() - 1].works)
  claim (@verdict is :too_narrow) == (@plan.floor_area() == 0)
  claim counts_days(@plan, @worked_on, @verdict)
  // A halt is the latest that closes the trench in time, and the days only change if it's called.
  claim is_remedy(@plan, @worked_on, @remedy)
  claim match (@plan.if_time_runs_out, @remedy) {
    (:call_halt, :halt(halt)) => identical(@days, halted_days(@plan, @worked_on, halt.day))
    (:call_halt, :leave_unopened) => identical(@days, halted_days(@plan, @worked_on, 0))
    else => identical(@days, @worked_on)
  }
  // A director who would call a halt never leaves a hole, or anything that she dug unrecorded.
  claim if @plan.if_time_runs_out is :call_halt {
    is_filled_in(@days[@plan.calendar.last_day() - 1].works)
  }

pub spec fn morning_of(plan: Plan, days: [Day], at: Int) -> Works {
  require 0 <= at <= days.size

  if at == 0 { Works(plan) } else { days[at - 1].works }
}

pub spec fn is_diary(plan: Plan, days: [Day]) -> Bool {
  every at, day in days {
    day.number == at + 1
      and follows_plan(day.works, plan)
      and is_days_work(plan, at + 1, day.stage, day.roster, morning_of(plan, days, at), day.works)
  }
}

pub spec fn is_worked_on(plan: Plan, days: [Day]) -> Bool {
  days.size >= plan.calendar.last_day()
    and is_diary(plan, days)
    and every day in days { not day.works.is_halted }
}

spec fn has_one_job_each(plan: Plan, roster: Roster) -> Bool {
  roster.digging + roster.recording + roster.backfilling + roster.washing + roster.idle
    == plan.crew.diggers + plan.crew.recorders + plan.crew.washers
}

spec fn is_within_means(plan: Plan, morning: Works, day: Day) -> Bool {
  (evening, roster, rates) = (day.works, day.roster, plan.rates)
  sheets = evening.recorded - morning.recorded + morning.floor_unrecorded - evening.floor_unrecorded
  machine = if is_last_dry(plan.calendar, day.number) { rates.machine_backfill } else { 0 }
  sheets <= roster.recording * rates.sheets_a_day * 1000
    and evening.washed - morning.washed <= roster.washing * rates.trays_a_day * 1000
    and evening.returned - morning.returned
      <= roster.backfilling * rates.backfill_a_day * 100 + machine * 100_000
    and evening.cuts.size == morning.cuts.size == plan.layers.size
    and every at, layer in plan.layers {
      diggers = if day.stage == :digging(at) { roster.digging } else { 0 }
      evening.cuts[at].dug - morning.cuts[at].dug <= diggers * layer.pace
    }
}

spec fn is_finished(plan: Plan, works: Works) -> Bool {
  is_dug = every at, cut in works.cuts { cut.dug == plan.liters_in(at) }
  is_recorded =
    works.recorded == works.cuts.sum(cut => cut.dug * cut.sheets) and works.floor_unrecorded == 0
  is_backfilled = works.returned == works.cuts.sum(cut => cut.dug * (100 + cut.loosening))
  plan.floor_area() > 0 and is_dug and is_recorded and is_backfilled
}

// The days spare or over are counted to the first evening on which everything is finished.
spec fn counts_days(plan: Plan, days: [Day], verdict: Verdict) -> Bool {
  last_day = plan.calendar.last_day()
  match verdict {
    :fits(spare) => spare >= 0 and ends_on(plan, days, last_day - spare)
    :late(over) => 1 <= over <= longest_overrun and ends_on(plan, days, last_day + over)
    :far_too_late => days.size == last_day + longest_overrun
      and every day in days { not is_finished(plan, day.works) }
    :too_narrow => true
  }
}

spec fn ends_on(plan: Plan, days: [Day], number: Int) -> Bool {
  1 <= number <= days.size
    and every day in days { is_finished(plan, day.works) == (day.number >= number) }
}

pub fn Season.new(plan: Plan) -> Season {
  claim identical(result.plan, plan)
  claim never panics
  claim terminates

  worked_on = work_through(plan)
  proof open_days_come_first(plan, worked_on, worked_on.size)
  prove every day in worked_on {
    is_finished(plan, day.works) == (plan.floor_area() > 0 and day.works.is_closed())
  }

  remedy = find_remedy(plan, worked_on)
  days = match halts_after(plan, remedy) {
    some(kept) => halted_days(plan, worked_on, kept)
    none => worked_on
  }

  // Without this, the claim that no hole is left takes a long search.
  proof unopened_is_filled_in(plan, worked_on)
  proof diary_is_within_means(plan, days)
  Season { plan, verdict: judge(plan, worked_on), remedy, days, worked_on }
}

// The verdict, from which the margins and the advice follow, is the same under either choice.
pub proof fn choice_keeps_verdict(plan: Plan, course: Course) {
  spec other = Plan { ..plan, if_time_runs_out: course }
  claim Season(other).verdict == Season(plan).verdict
}

// The day after which the season is halted, if it is. It's 0 for a trench that's left unopened.
fn halts_after(plan: Plan, remedy: Remedy) -> Size? {
  if plan.if_time_runs_out == :work_on { return none }
  match remedy {
    :not_needed => none
    :halt(halt) => halt.day
    :leave_unopened => 0
  }
}

fn work_through(plan: Plan) -> List<Day> {
  claim result.size >= plan.calendar.last_day()
  claim every day in result { follows_plan(day.works, plan) }
  claim is_worked_on(plan, result)
  spec most_days = plan.calendar.last_day() + longest_overrun
  claim result.size == most_days
    or (result.size < most_days and result[result.size - 1].works.is_closed())

  last_day = plan.calendar.last_day()
  var works = Works(plan), days = List<Day>()
  while days.size < last_day or (days.size < last_day + longest_overrun and not works.is_closed()) {
    invariant is_diary(plan, days) and identical(works, morning_of(plan, days, days.size))

    number = days.size + 1
    shift = works.work(plan, number)
    days.push(Day { number, stage: shift.stage, roster: shift.roster, works })
  }

  days
}

fn judge(plan: Plan, days: [Day]) -> Verdict {
  require days.size >= plan.calendar.last_day()

  if not plan.has_room_at_floor() { return :too_narrow }

  last_day = plan.calendar.last_day()
  days_needed = days.count(day => day.stage != :closed)
  if days[last_day - 1].works.is_closed() { return :fits(last_day - days_needed) }
  if days[days.size - 1].works.is_closed() { :late(days_needed - last_day) } else { :far_too_late }
}

// Gives the same answer as a Season's verdict but keeps no diary, for searches that try many plans.
pub fn fits(plan: Plan) -> Bool {
  spec season = Season(plan)
  claim result == (season.verdict is :fits(_))
  claim never panics
  claim terminates

  if not plan.has_room_at_floor() { return false }

  var works = Works(plan)
  for day in 1..plan.calendar.last_day() + 1 {
    invariant identical(works, morning_of(plan, season.worked_on, day - 1))
    invariant day == 1 or not works.is_closed()

    shift = works.work(plan, day)
    proof goes_one_way(season, day - 1, shift, works)
    proof stays_closed(season, day - 1, plan.calendar.last_day() - 1)
    if works.is_closed() { return true }
  }

  false
}

pub fn Season.day(self, number: Int) -> read Day { @days[number - 1] }

// How things stand when the season ends, whatever is done in an overrun.
pub fn Season.last_evening(self) -> read Works { @day(@plan.calendar.last_day()).works }

pub fn Season.is_halted(self) -> Bool { halts_after(@plan, @remedy) is not none }

pub fn Season.is_unopened(self) -> Bool { @is_halted() and @remedy == :leave_unopened }

pub fn Season.called_halt(self) -> Halt? {
  if @is_halted() and @remedy is :halt(halt) { halt } else { none }
}

// The day on which the trench is closed, if its halt is called.
pub fn Season.closing_day(self, halt: Halt) -> Int {
  require @remedy == :halt(halt)

  spec days = halted_days(@plan, @worked_on, halt.day)
  claim 1 <= result <= @plan.calendar.last_day() and days[result - 1].works.is_closed()
  claim every earlier in 1..result { not days[earlier - 1].works.is_closed() }
  claim never panics

  prove days[@plan.calendar.last_day() - 1].works.is_closed()
  halted_days(@plan, @worked_on, halt.day).first_where(day => day.works.is_closed())?.number
    else panic("a halt leaves time to close the trench")
}

// The spoil that the machine puts back on a day, in centiliters. The crew's work counts first.
pub fn Season.returned_by_machine(self, number: Int) -> Int {
  require 1 <= number <= @days.size

  // It's no more than the machine's rate, and nothing on any day but the season's last dry one.
  spec calendar = @plan.calendar
  spec rate = @plan.rates.machine_backfill * 100_000
  claim 0 <= result <= rate
  claim if result > 0 {
    number <= calendar.last_day()
      and not rains_on(calendar, number)
      and every later in number + 1..=calendar.last_day() { rains_on(calendar, later) }
  }

  // The crew does all that it can, and the machine takes what it can of the rest.
  spec morning = morning_of(@plan, @days, number - 1)
  spec today = @days[number - 1]
  spec by_hand = min(today.roster.backfilling * @plan.rates.backfill_a_day * 100, morning.heap)
  claim today.works.returned == morning.returned + by_hand + result
  claim if today.stage is :backfilling and is_last_dry(calendar, number) {
    result == min(rate, morning.heap - by_hand)
  } else {
    result == 0
  }

  proof only_rain_is_left(calendar, number + 1)
  day = @day(number)
  before = if number == 1 { 0 } else { @day(number - 1).works.returned }
  max(day.works.returned - before - day.roster.backfilling * @plan.rates.backfill_a_day * 100, 0)
}
