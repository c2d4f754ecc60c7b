part of season

// The rules of a day leave no choice, so any work that keeps them ends as the season's own does.
proof fn goes_one_way(season: Season, at: Int, shift: Shift, evening: Works) {
  require 0 <= at < season.days.size and follows_plan(evening, season.plan)
  require is_days_work(
    season.plan,
    at + 1,
    shift.stage,
    shift.roster,
    morning_of(season.plan, season.days, at),
    evening,
  )
  claim identical(evening, season.days[at].works)

  day = season.days[at]
  prove shift.stage == day.stage
  prove shift.roster == day.roster
  prove every layer, cut in evening.cuts { identical(cut, day.works.cuts[layer]) }
  prove identical(evening.cuts, day.works.cuts)
}

proof fn stays_closed(season: Season, at: Int, later: Int) {
  require 0 <= at <= later < season.days.size
  claim if season.days[at].works.is_closed() { season.days[later].works.is_closed() }

  if later > at and season.days[at].works.is_closed() {
    stays_closed(season, at, later - 1)
    (morning, day) = (season.days[later - 1].works, season.days[later])
    prove day.stage == :closed
    prove every layer, cut in day.works.cuts { identical(cut, morning.cuts[layer]) }
    prove identical(day.works.cuts, morning.cuts)
  }
}
