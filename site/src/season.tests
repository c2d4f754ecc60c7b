import ./alder_knap { first_plan }
import ./samples { Variation, largest_site, small_pit }

test "the small pit is closed on day 7 of 10" {
  season = Season(small_pit())
  expect season.verdict == :fits(3)
  expect season.first_backfill_day() == 6 and season.deadline() == 9
  expect season.days_of(0) == [1, 2] and season.days_of(1) == [3, 4]
  expect season.deepest_day() == 3
  expect season.days.map(day => season.depth_open(day.works))
    == [37, 50, 75, 75, 75, 30, 0, 0, 0, 0]
}

fn verdict_in(days: u8) -> Verdict {
  var pit = small_pit()
  pit.calendar.weeks = 1
  pit.calendar.days_a_week = days
  Season(pit).verdict
}

test "reaching the floor isn't enough: recording and backfilling have to finish too" {
  expect verdict_in(3) == :late(4)
  expect verdict_in(5) == :late(2)
  expect verdict_in(6) == :late(1)
  expect verdict_in(7) == :fits(0)
}

test "a trench that closes in never fits, however quickly it's dug" {
  var site = first_plan()
  site.trench.width = 450
  season = Season(site)
  expect season.verdict == :too_narrow and season.last_evening().is_closed()
}

test "a crew with no diggers gets nowhere" {
  var pit = small_pit()
  pit.crew.diggers = 0
  season = Season(pit)
  expect season.verdict == :far_too_late and season.days.size == 40
  expect season.deepest_day() == 1 and season.first_backfill_day() is none
}

fn check_season(plan: Plan) {
  season = Season(Plan { ..plan, if_time_runs_out: :work_on })
  expect fits(plan) == (season.verdict is :fits(_))

  // The deadline is counted back from the end, and the season is run forward. They have to meet.
  starts_in_time = season.first_backfill_day() is some(start)
    and season.deadline() is some(latest)
    and start <= latest
  expect fits(plan) == (plan.has_room_at_floor() and starts_in_time)
}

test "a likely plan fits just when backfilling starts by its deadline" (variation: Variation) {
  check_season(variation.plan())
}

test "any plan with room at the floor fits just when backfilling starts by its deadline" (
  plan: Plan,
) {
  check_season(plan)
}

test "the largest trench through the deepest site can be dug and filled" {
  season = Season(largest_site())
  expect season.verdict == :fits(5)
  expect season.days.map(day => season.depth_open(day.works)).max() == 3000
}

test "in the longest season and its overrun, each day digs one day's soil" {
  var pit = small_pit().with_opening(2000, 1200)
  (pit.calendar.weeks, pit.calendar.days_a_week, pit.layers[0].pace) = (12, 7, 50)
  expect Season(pit).days.map(day => (day.number, day.works.dug()))
    == List.filled_by(84 + 30, at => (at + 1, 100 * (at + 1)))
}

// The small pit's heap is 4000 liters, and its four people can begin on it on day 6 of 10.
test "a liter a day decides whether backfilling needs another day" {
  (rate, days, latest, verdict) = each<(Int, Int, Int?, Verdict)>(
    (200, 5, 6, :fits(0)),
    (199, 6, 5, :late(1)),
    (100, 10, 1, :late(5)),
    (99, 11, none, :late(6)),
  )
  var pit = small_pit()
  pit.rates.backfill_a_day = rate
  season = Season(pit)
  expect season.backfill_days() == days and season.deadline() == latest
  expect season.verdict == verdict
}

fn liters_returned(season: Season) -> List<Int> { season.days.map(day => day.works.returned / 100) }

// At 400 liters a day, the crew has half of the heap back by the last evening.
test "the machine adds to the last dry day's backfill, and to no day before or after it" {
  (machine, returned, days, latest, verdict) = each<(Int, List<Int>, Int, Int, Verdict)>(
    (1, [0, 400, 800, 1200, 1600, 3000, 3400, 3800, 4000], 8, 3, :late(3)),
    (2, [0, 400, 800, 1200, 1600, 4000], 5, 6, :fits(0)),
    (4, [0, 400, 800, 1200, 1600, 4000], 1, 10, :fits(0)),
    (500, [0, 400, 800, 1200, 1600, 4000], 1, 10, :fits(0)),
  )
  var pit = small_pit()
  (pit.rates.backfill_a_day, pit.rates.machine_backfill) = (100, machine)
  season = Season(pit)
  expect liters_returned(season)[4..] == returned and season.verdict == verdict
  expect season.backfill_days() == days and season.deadline() == latest
}

// The floor's last sheet is written on day 5.
test "a machine that comes while there's digging or recording to do buries nothing" {
  var pit = small_pit()
  (pit.calendar.weeks, pit.calendar.days_a_week) = (1, each(1, 2, 3, 4, 5))
  by_hand = Season(pit)
  pit.rates.machine_backfill = 500
  expect Season(pit).days == by_hand.days
}

fn check_machine(plan: Plan) {
  var tried = Plan { ..plan, if_time_runs_out: :work_on }
  hired = Season(tried)
  tried.rates.machine_backfill = 0
  by_hand = Season(tried)

  comes = plan.calendar.last_start(1) else hired.days.size + 1
  expect hired.days[..comes - 1] == by_hand.days[..comes - 1]
  for day in hired.days {
    without = by_hand.day(day.number).works
    expect day.works.cuts == without.cuts and day.works.heap <= without.heap
  }

  expect (hired.deadline() else 0) >= (by_hand.deadline() else 0)
}

test "in a likely plan, a machine changes no earlier day and costs no time" (variation: Variation) {
  check_machine(variation.plan())
}

test "in any plan, a machine changes no earlier day and costs no time" (plan: Plan) {
  check_machine(plan)
}

test "a season that's rained off altogether has no day to start backfilling" {
  var pit = small_pit()
  pit.rates.machine_backfill = each(0, 500)
  pit.calendar.rainy_weeks = [2, 12, 1, 2]
  pit.calendar.days_lost_to_rain = 7
  season = Season(pit)
  expect season.deadline() is none and season.verdict == :late(7)
}

fn check_depths(plan: Plan) {
  season = Season(plan)
  most = season.last_evening().dug()
  expect season.days.first_where(day => day.works.dug() == most)?.number == season.deepest_day()
  for day in season.days {
    expect season.depth_open(day.works) <= season.depth_dug(day.works) <= plan.reach()
    is_all_dug = day.works.cuts.all(cut => cut.dug == cut.liters)
    expect (season.depth_dug(day.works) == plan.reach()) == is_all_dug
  }
}

test "a likely plan's section shows the bottom just when all is dug" (variation: Variation) {
  check_depths(variation.plan())
}

test "any plan's section shows the bottom just when all is dug" (plan: Plan) { check_depths(plan) }
