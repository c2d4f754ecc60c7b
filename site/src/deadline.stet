// The last day on which backfilling can start, which is counted back from the season's end.
import ./backfill { days_to_backfill }
import ./calendar { dry_days_from, rains_on }
import ./day_rules { is_days_work }
import ./diary { Day, morning_of }
import ./plan { Plan }
import ./season { Season }
import ./works { Works, follows_plan }

part proofs/deadline

// All the soil that the trench gives, once each layer has loosened, in centiliters.
spec fn spoil_of(plan: Plan) -> Int {
  range_list(0, plan.layers.size).sum(at => if 0 <= at < plan.layers.size {
    plan.liters_in(at) * (100 + plan.layers[at].loosening)
  } else {
    0
  })
}

// The soil that has to go back. After a halt, that's only what was dug.
spec fn spoil_in(season: Season) -> Int {
  if not season.ending.is_cut_short() { return spoil_of(season.plan) }
  season.last_evening().cuts.sum(cut => cut.dug * (100 + cut.loosening))
}

// What the whole crew and the machine can put back in the season's last `dry_days`.
spec fn backfill_in(plan: Plan, dry_days: Int) -> Int {
  everyone = plan.crew.diggers + plan.crew.recorders + plan.crew.washers
  by_machine = if dry_days >= 1 { plan.rates.machine_backfill * 100_000 } else { 0 }
  dry_days * (everyone * plan.rates.backfill_a_day * 100) + by_machine
}

pub fn backfill_days(season: Season) -> Int {
  // That many dry days are enough to put all the spoil back, and one fewer is too few.
  claim backfill_in(season.plan, result - 1) < spoil_in(season) <= backfill_in(season.plan, result)
  claim if season.ending is :unopened { result == 0 } else { result >= 1 }
  claim never panics

  proof full_heap_is_spoil(season.plan, season.last_evening())
  proof halt_has_spoil(season)
  works = season.last_evening()
  spoil = if season.ending.is_cut_short() { works.heap + works.returned } else { works.full_heap() }
  days_to_backfill(season.plan, spoil)
}

// The last day on which backfilling can start. There's none if it would take more than the season,
// or if nothing is dug.
pub fn deadline_of(season: Season) -> Int? {
  spec calendar = season.plan.calendar

  // A crew that starts on that day, or earlier, has time to put all the spoil back. One that starts
  // later hasn't.
  claim every day in 1..=calendar.last_day() {
    has_time = 0 < spoil_in(season) <= backfill_in(season.plan, dry_days_from(calendar, day))
    has_time == (result is some(latest) and day <= latest)
  }

  claim if result is some(latest) {
    1 <= latest <= calendar.last_day() and not rains_on(calendar, latest)
  }

  // A plan with room at the floor fits just when, with no halt, its backfilling starts by that day.
  claim (season.verdict is :fits(_))
    == (season.plan.floor_area() > 0
      and not season.ending.is_cut_short()
      and result is some(latest)
      and first_backfill_day(season) is some(start)
      and start <= latest)
  claim never panics
  claim terminates

  if season.ending is :unopened { return none }

  // A later start never has more dry days.
  prove every day in 1..=calendar.last_day() {
    every later in day..=calendar.last_day() + 1 {
      dry_days_from(calendar, later) <= dry_days_from(calendar, day)
    }
  }

  if not season.ending.is_cut_short() {
    proof fits_if_time_is_left(season)
  }

  season.plan.calendar.last_start(backfill_days(season))
}

// The day on which the crew does start backfilling, if it ever does.
pub fn first_backfill_day(season: Season) -> Int? {
  claim if result is some(start) {
    1 <= start <= season.days.size and season.days[start - 1].stage is :backfilling
  }

  claim every at, day in season.days {
    if day.stage is :backfilling { result is some(start) and start <= at + 1 }
  }

  claim never panics

  season.days.first_where(day => day.stage == :backfilling)?.number
}
