// How much spoil the crew and a hired machine put back. Amounts are in centiliters.
import ./calendar { is_last_dry, only_rain_is_left, rains_on }
import ./diary { morning_of }
import ./plan { Plan }
import ./season { Season }

const centiliters_in_liter = 100
const centiliters_in_cubic_meter = 100_000

// Everyone backfills, whatever the split.
fn crews_day(plan: Plan) -> Size {
  plan.crew.size() * plan.rates.backfill_a_day * centiliters_in_liter
}

fn machines_day(plan: Plan) -> Size { plan.rates.machine_backfill * centiliters_in_cubic_meter }

pub data Shares { by_hand: Size, by_machine: Size }

// What goes back from a heap on a day of backfilling. The crew's work counts first.
pub fn share_backfill(plan: Plan, day: Int, heap: Size) -> Shares {
  require day >= 1

  by_hand = min(crews_day(plan), heap)
  has_machine = plan.rates.machine_backfill > 0 and plan.calendar.is_last_dry_day(day)
  Shares {
    by_hand,
    by_machine: if has_machine { min(machines_day(plan), heap - by_hand) } else { 0 },
  }
}

// The dry days that a heap takes if they're the season's last, so that any machine comes on one.
pub fn days_to_backfill(plan: Plan, heap: Int) -> Int {
  if heap == 0 { return 0 }

  by_hand = heap - machines_day(plan)
  if by_hand <= 0 { 1 } else { by_hand.ceil_div(crews_day(plan)) }
}

// The machine's share, on any day that the page shows.
pub proof fn machine_takes_the_rest(season: Season, number: Int) {
  require 1 <= number <= season.days.size

  // It's no more than the machine's rate, and nothing on any day but the season's last dry one.
  spec calendar = season.plan.calendar
  spec rate = season.plan.rates.machine_backfill * 100_000
  spec today = season.days[number - 1]
  claim 0 <= today.by_machine <= rate
  claim if today.by_machine > 0 {
    number <= calendar.last_day()
      and not rains_on(calendar, number)
      and every later in number + 1..=calendar.last_day() { rains_on(calendar, later) }
  }

  // The crew does all that it can, and the machine takes what it can of the rest.
  spec morning = morning_of(season.plan, season.days, number - 1)
  spec by_hand =
    min(today.roster.backfilling * season.plan.rates.backfill_a_day * 100, morning.heap)
  claim today.works.returned == morning.returned + by_hand + today.by_machine
  claim if today.stage is :backfilling and is_last_dry(calendar, number) {
    today.by_machine == min(rate, morning.heap - by_hand)
  } else {
    today.by_machine == 0
  }

  only_rain_is_left(calendar, number + 1)
}
