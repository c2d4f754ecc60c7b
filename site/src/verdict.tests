import ./alder_knap { first_plan }
import ./deadline { first_backfill_day }
import ./readings { deepest_day, depth_open }
import ./samples { largest_site, small_pit }

test "the small pit is closed on day 7 of 10" { expect Season(small_pit()).verdict == :fits(3) }

fn verdict_in(days: u8) -> Verdict {
  var pit = small_pit()
  pit.calendar.weeks = 1
  pit.calendar.days_a_week = days
  Season(pit).verdict
}

test "reaching the floor isn't enough: recording and backfilling have to finish too" {
  expect verdict_in(3) == :late(4)
  expect verdict_in(5) == :late(2)
  expect verdict_in(6) == :late(1)
  expect verdict_in(7) == :fits(0)
}

test "a trench that closes in never fits, however quickly it's dug" {
  var site = first_plan()
  site.trench.width = 450
  season = Season(site)
  expect season.verdict == :too_narrow and season.last_evening().is_closed()
}

test "a crew with no diggers gets nowhere" {
  var pit = small_pit()
  pit.crew.diggers = 0
  season = Season(pit)
  expect season.verdict == :far_too_late and season.days.size == 40
  expect deepest_day(season) == 1 and first_backfill_day(season) is none
}

test "the largest trench through the deepest site can be dug and filled" {
  season = Season(largest_site())
  expect season.verdict == :fits(5)
  expect season.days.map(day => depth_open(season.plan, day.works)).max() == 3000
}
