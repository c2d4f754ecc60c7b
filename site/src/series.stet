// What the charts plot. Every amount is in hundredths of its chart's unit.
import ./diary { Day }
import ./figures
import ./readings { depth_open }
import ./season { Season }
import ./works { parts_in_one }

pub table Series | title: Str            | unit: Str {
  depth          | "Depth of the trench" | "m"
  spoil          | "Spoil on the heap"   | "m³"
  trays          | "Unwashed trays"      | ""
}

pub fn Series.amount(self, season: Season, day: Day) -> Int {
  match self {
    :depth => depth_open(season.plan, day.works)
    :spoil => day.works.heap / 1000
    :trays => day.works.unwashed * 100 / parts_in_one
  }
}

pub fn Series.amounts(self, season: Season) -> List<Int> {
  season.days.map(day => @amount(season, day))
}

pub fn Series.reading(self, season: Season, day: Day) -> Text {
  match self {
    :depth => figures.meters(depth_open(season.plan, day.works))
    :spoil => figures.loose_volume(day.works.heap)
    :trays => figures.trays(day.works.unwashed)
  }
}

// A round number of whole units for the far end of an axis.
pub fn axis_end(most: Int) -> Int {
  claim result >= most

  var unit = 100
  loop {
    for count in [1, 2, 3, 4, 5, 6, 8, 10, 12, 16] {
      if count * unit >= most { return count * unit }
    }

    unit *= 10
  }
}

expect [0, 260, 300, 11_320, 16_001].map(axis_end) == [100, 300, 300, 12_000, 20_000]
