import ./alder_knap { first_plan }
import ./calendar { Week }
import ./crew { Crew }
import ./plan { Layer, Plan, Rates }

// A pit of 2 by 2 m with no steps, small enough to work out by hand. It has ten working days.
// - The upper layer is 2 m³, which gives 2.5 m³ of spoil, 4 trays and 1 sheet.
// - The lower layer is 1 m³, which gives 1.5 m³ of spoil, 10 trays and 4 sheets.
// - The floor needs 2 sheets.
pub fn small_pit() -> Plan {
  var pit = first_plan()
  pit.layers = [
    Layer {
      id: 1,
      name: "Upper",
      soil: :loam,
      thickness: 50,
      pace: 750,
      trays: 20,
      sheets: 5,
      loosening: 25,
    },
    Layer {
      id: 2,
      name: "Lower",
      soil: :clay,
      thickness: 25,
      pace: 500,
      trays: 100,
      sheets: 40,
      loosening: 50,
    },
  ]
  pit.trench.length = 200
  pit.trench.width = 200
  pit.trench.step_width = 0
  pit.crew = Crew { diggers: 2, recorders: 1, washers: 1 }
  pit.calendar.weeks = 2
  pit.calendar.rainy_weeks = []
  pit.rates = Rates {
    sheets_a_day: 20,
    floor_sheets: 5,
    trays_a_day: 10,
    washing_places: 2,
    backfill_a_day: 600,
  }

  pit
}

// The largest trench, with no steps, through ten layers of 3 m. Each takes 24 people a day to dig,
// and nothing needs recording.
pub fn largest_site() -> Plan {
  var site = first_plan().with_opening(2000, 1200)
  layer = Layer { ..site.layers[0], thickness: 300, pace: 50_000, loosening: 100, sheets: 0 }
  site.layers = List.filled_by(10, id => Layer { ..layer, id })
  (site.trench.step_width, site.rates.backfill_a_day, site.rates.floor_sheets) = (0, 50_000, 0)
  site.crew = site.crew.resized(24)
  site
}

pub type Few = Int where 0 <= it <= 7

// Wholly random plans are mostly hopeless. These are near enough to the first one that many fit.
pub data Variation {
  length: Few,
  width: Few,
  diggers: Few,
  recorders: Few,
  weeks: Few,
  rain: List<Week>,
  machine: Few?,
}

pub fn Variation.plan(self) -> Plan {
  var varied = first_plan()
  varied.trench.length = 500 + 50 * @length
  varied.trench.width = 500 + 30 * @width
  varied.crew = Crew { diggers: 3 + @diggers, recorders: 1 + @recorders, washers: 1 }
  varied.calendar.weeks = 4 + @weeks
  varied.calendar.rainy_weeks = @rain
  if @machine is some(size) { varied.rates.machine_backfill = 10 + 20 * size }
  varied
}
