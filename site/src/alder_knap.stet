// The imaginary site that the page opens with. None of its numbers was measured anywhere.
import time { Date }
import ./calendar { Calendar }
import ./crew { Crew }
import ./plan { Layer, LitersADay, Percent, Plan, Rates, Soil, Tenths, Thickness }
import ./trench { Trench }

table Deposit | title: Str | soil: Soil | cm: Thickness | pace: LitersADay | trays: Tenths
    | sheets: Tenths | loosening: Percent {
  topsoil | "Topsoil"         | :loam   | 30 | 2000 | 3  | 2  | 25
  rubble  | "Medieval rubble" | :rubble | 50 | 1400 | 8  | 5  | 40
  silt    | "Flood silt"      | :silt   | 55 | 2000 | 1  | 2  | 20
  midden  | "Roman midden"    | :midden | 50 | 600  | 60 | 20 | 25
  daub    | "Burnt daub"      | :burnt  | 30 | 500  | 20 | 40 | 30
  yard    | "Iron Age yard"   | :clay   | 45 | 450  | 30 | 30 | 30
}

fn Deposit.layer(self) -> Layer {
  Layer {
    id: Int(self) + 1,
    name: @title,
    soil: @soil,
    thickness: @cm,
    pace: @pace,
    trays: @trays,
    sheets: @sheets,
    loosening: @loosening,
  }
}

pub fn first_plan() -> Plan {
  Plan {
    layers: Deposit.all.map(deposit => deposit.layer()),
    trench: Trench { length: 800, width: 600, wall_height: 120, step_width: 100, working_room: 80 },
    crew: Crew { diggers: 6, recorders: 2, washers: 1 },
    calendar: Calendar {
      first_day: Date { year: 2027, month: 7, day: 5 },
      weeks: 6,
      days_a_week: 5,
      rainy_weeks: [3],
      days_lost_to_rain: 3,
    },
    rates: Rates {
      sheets_a_day: 40,
      floor_sheets: 20,
      trays_a_day: 25,
      washing_places: 4,
      backfill_a_day: 3000,
    },
  }
}
