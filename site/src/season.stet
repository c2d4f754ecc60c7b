// A whole season, day by day, and whether the plan fits in it.
import ./crew { Roster, Stage }
import ./day_rules { is_days_work }
import ./plan { Plan }
import ./works { Shift, Works, follows_plan }

part proofs/season

// A plan that's late is followed for this many working days past the end, to see how late it is.
pub const longest_overrun = 30

// `works` is how things stand in the evening.
pub data Day { key number: Int, stage: Stage, roster: Roster, works: Works }

pub type Verdict = fits(spare_days: Int) | late(days_over: Int) | far_too_late | too_narrow

pub type Season {
  pub readonly plan: Plan,
  pub readonly days: List<Day>,
  pub readonly verdict: Verdict,
}
  // Every day is there once, in order, and is one day's work on what the day before it left.
  claim @days.size >= @plan.calendar.last_day() and is_diary(@plan, @days)
  // Nobody works two jobs at once, and no job gets more done in a day than its people can do.
  claim every day in @days { has_one_job_each(@plan, day.roster) }
  claim every at, day in @days { is_within_means(@plan, morning_of(@plan, @days, at), day) }
  // A plan fits just when the digging, the recording and the backfilling are all over in time.
  claim (@verdict is :fits(_)) == is_finished(@plan, @days[@plan.calendar.last_day() - 1].works)
  claim (@verdict is :too_narrow) == (@plan.floor_area() == 0)

spec fn morning_of(plan: Plan, days: [Day], at: Int) -> Works {
  require 0 <= at <= days.size

  if at == 0 { Works(plan) } else { days[at - 1].works }
}

spec fn is_diary(plan: Plan, days: [Day]) -> Bool {
  every at, day in days {
    day.number == at + 1
      and follows_plan(day.works, plan)
      and is_days_work(plan, at + 1, day.stage, day.roster, morning_of(plan, days, at), day.works)
  }
}

spec fn has_one_job_each(plan: Plan, roster: Roster) -> Bool {
  roster.digging + roster.recording + roster.backfilling + roster.washing + roster.idle
    == plan.crew.diggers + plan.crew.recorders + plan.crew.washers
}

spec fn is_within_means(plan: Plan, morning: Works, day: Day) -> Bool {
  (evening, roster, rates) = (day.works, day.roster, plan.rates)
  sheets = evening.recorded - morning.recorded + morning.floor_unrecorded - evening.floor_unrecorded
  sheets <= roster.recording * rates.sheets_a_day * 1000
    and evening.washed - morning.washed <= roster.washing * rates.trays_a_day * 1000
    and evening.returned - morning.returned <= roster.backfilling * rates.backfill_a_day * 100
    and evening.cuts.size == morning.cuts.size == plan.layers.size
    and every at, layer in plan.layers {
      diggers = if day.stage == :digging(at) { roster.digging } else { 0 }
      evening.cuts[at].dug - morning.cuts[at].dug <= diggers * layer.pace
    }
}

spec fn is_finished(plan: Plan, works: Works) -> Bool {
  is_dug = every at, cut in works.cuts { cut.dug == plan.liters_in(at) }
  is_recorded =
    works.recorded == works.cuts.sum(cut => cut.dug * cut.sheets) and works.floor_unrecorded == 0
  is_backfilled = works.returned == works.cuts.sum(cut => cut.dug * (100 + cut.loosening))
  plan.floor_area() > 0 and is_dug and is_recorded and is_backfilled
}

pub fn Season.new(plan: Plan) -> Season {
  claim identical(result.plan, plan)
  claim never panics
  claim terminates

  days = work_through(plan)
  Season { plan, verdict: judge(plan, days), days }
}

fn work_through(plan: Plan) -> List<Day> {
  claim result.size >= plan.calendar.last_day()
  claim every day in result { follows_plan(day.works, plan) }
  claim is_diary(plan, result)

  last_day = plan.calendar.last_day()
  var works = Works(plan), days = List<Day>()
  while days.size < last_day or (days.size < last_day + longest_overrun and not works.is_closed()) {
    invariant follows_plan(works, plan)
    invariant is_diary(plan, days) and identical(works, morning_of(plan, days, days.size))

    number = days.size + 1
    shift = works.work(plan, number)
    days.push(Day { number, stage: shift.stage, roster: shift.roster, works })
  }

  days
}

fn judge(plan: Plan, days: [Day]) -> Verdict {
  require days.size >= plan.calendar.last_day()

  if not plan.has_room_at_floor() { return :too_narrow }

  last_day = plan.calendar.last_day()
  days_needed = days.count(day => day.stage != :closed)
  if days[last_day - 1].works.is_closed() { return :fits(last_day - days_needed) }
  if days[days.size - 1].works.is_closed() { :late(days_needed - last_day) } else { :far_too_late }
}

// Gives the same answer as a Season's verdict but keeps no diary, for searches that try many plans.
pub fn fits(plan: Plan) -> Bool {
  spec season = Season(plan)
  claim result == (season.verdict is :fits(_))
  claim never panics
  claim terminates

  if not plan.has_room_at_floor() { return false }

  var works = Works(plan)
  for day in 1..plan.calendar.last_day() + 1 {
    invariant identical(works, morning_of(plan, season.days, day - 1))
    invariant day == 1 or not works.is_closed()

    shift = works.work(plan, day)
    proof goes_one_way(season, day - 1, shift, works)
    proof stays_closed(season, day - 1, plan.calendar.last_day() - 1)
    if works.is_closed() { return true }
  }

  false
}

pub fn Season.day(self, number: Int) -> read Day { @days[number - 1] }

pub fn Season.last_day(self) -> read Day { @day(@plan.calendar.last_day()) }

pub fn Season.backfill_days(self) -> Int {
  @day(1).works.full_heap().ceil_div(@plan.crew.size() * @plan.rates.backfill_a_day * 100)
}

// The last day on which backfilling can start, or none if it would take more than the season.
pub fn Season.last_backfill_start(self) -> Int? { @plan.calendar.last_start(@backfill_days()) }

pub fn Season.backfill_start(self) -> Int? {
  @days.first_where(day => day.stage == :backfilling)?.number
}

// The days on which a layer is being dug or recorded.
pub fn Season.days_of(self, layer: Size) -> List<Int> {
  @days.filter(day => day.stage.layer() == layer).map(day => day.number)
}

// Whether a layer is dug and recorded by the last day that's followed.
pub fn Season.finishes(self, layer: Size) -> Bool {
  works = @day(@days.size).works
  is_being_recorded =
    works.unrecorded > 0 and works.cuts.find_last_where(cut => cut.dug > 0) == layer
  works.cuts[layer].dug == works.cuts[layer].liters and not is_being_recorded
}

// The first day of the season on which the most soil has been dug.
pub fn Season.deepest_day(self) -> Int {
  most = @last_day().works.dug()
  1 + @days.count(day => day.works.dug() < most)
}

// How far down the crew has dug, in centimeters.
pub fn Season.depth_dug(self, day: Day) -> Size {
  @plan.trench.depth_after(day.works.dug(), @plan.floor_depth())
}

// How deep the hole still is. Backfill is tamped down, so half the heap fills half the hole.
pub fn Season.depth_open(self, day: Day) -> Size {
  works = day.works
  if works.heap == 0 { return 0 }
  liters_open = works.dug() * works.heap / (works.heap + works.returned)
  @plan.trench.depth_after(liters_open, @plan.floor_depth())
}
