// What the drawings and the key read from a season. No verdict or deadline depends on these.
import ./plan { Plan }
import ./season { Season }
import ./works { Works }

// The days on which a layer is being dug or recorded.
pub fn days_of(season: Season, layer: Size) -> List<Int> {
  season.days.filter(day => day.stage.layer() == layer).map(day => day.number)
}

// Whether a layer is dug and recorded by the last day that's followed, which may be in an overrun.
pub fn is_done_when_diary_ends(season: Season, layer: Size) -> Bool {
  works = season.day(season.days.size).works
  is_being_recorded =
    works.unrecorded > 0 and works.cuts.find_last_where(cut => cut.dug > 0) == layer
  works.cuts[layer].dug == works.cuts[layer].liters and not is_being_recorded
}

// The first day of the season on which the most soil has been dug.
pub fn deepest_day(season: Season) -> Int {
  most = season.last_evening().dug()
  1 + season.days.count(day => day.works.dug() < most)
}

// How far down the crew has dug, in centimeters.
pub fn depth_dug(plan: Plan, works: Works) -> Size {
  plan.trench.depth_after(works.dug(), plan.floor_depth())
}

// How deep the hole still is. Backfill is tamped down, so half the heap fills half the hole.
pub fn depth_open(plan: Plan, works: Works) -> Size {
  if works.heap == 0 { return 0 }
  liters_open = works.dug() * works.heap / (works.heap + works.returned)
  plan.trench.depth_after(liters_open, plan.floor_depth())
}
