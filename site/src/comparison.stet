// The plan on the desk, set against the one that's pinned.
import fields
import extra/data_table
import ./desk
import ./figures
import ./phrases { Phrases }
import ./season { Season }
import ./wording

pub data Summary {
  plan: Text,
  opening: Text,
  crew: Text,
  weeks: Text,
  floor: Text,
  halt: Text,
  deadline: Text,
  unwashed: Text,
  answer: Text,
}

pub Summary is fields.Fields

fn describe_floor(season: Season) -> Text {
  floor = figures.area(season.plan.floor_area())
  match season.floor_prospect() {
    :within_reach => floor
    :needs_more_time => "would finish {floor} with more time"
    :beyond_this_crew => "this crew can't finish {floor}"
  }
}

fn describe_halt(season: Season) -> Text {
  match season.ending {
    :no_halt_needed => "None needed"
    :works_on => "Works on"
    :halted(halt) =>
      "{season.plan.calendar.name_of(halt.day)}, {wording.halt_level(season.plan, halt)}"
    :unopened => "Not opened"
  }
}

fn summarize(name: Str, season: Season) -> Summary {
  (trench, crew, calendar) = (season.plan.trench, season.plan.crew, season.plan.calendar)
  Summary {
    plan: name,
    opening: figures.sides(trench.length, trench.width),
    crew: "{crew.diggers} + {crew.recorders} + {crew.washers}",
    weeks: "{calendar.weeks}, {calendar.rainy_weeks.count(week => week <= calendar.weeks)} rainy",
    floor: describe_floor(season),
    halt: describe_halt(season),
    deadline: wording.deadline_date(season),
    unwashed: figures.trays(season.last_evening().unwashed),
    answer: wording.answer(season.verdict),
  }
}

pub view Comparison(season: Season, pinned: Season) {
  live summaries: List<Summary> = [summarize("This plan", season), summarize("Pinned", pinned)]
  live has_halt = season.ending.is_cut_short() or pinned.ending.is_cut_short()
  live columns = [
    data_table.column("plan", "Plan", sortable: false),
    data_table.column("opening", "Opening", sortable: false),
    data_table.column("crew", "Dig + record + wash", sortable: false),
    data_table.column("weeks", "Weeks", sortable: false),
    data_table.column("floor", "Floor", sortable: false),
    data_table.column("halt", "Halt", sortable: false, hidden: not @has_halt, cell_class: "halt"),
    data_table.column("deadline", "Start backfill by", sortable: false),
    data_table.column("unwashed", "Unwashed", sortable: false),
    data_table.column("answer", "Fits", sortable: false),
  ]
  live table = data_table.table(@summaries, summary => summary.plan, @columns)

  <section class="plate spread comparison" aria-label="Comparison">
    <data_table.Table table={@table} label="This plan and the pinned one" class="ruled">
      view cell(summary, field) {
        // On a phone each row becomes a card, which has no headings.
        if field != "plan" and @table.column_for(field) is some(column) {
          <i class="narrow-only">"{column.label}: "</i>
        }
        <span><Phrases text={@table.cell_text(summary, field)}/></span>
      }
    </data_table.Table>
    <div class="row">
      <p class="hint">
        "The pinned plan is drawn in blue, working day against working day."
        if not season.plan.has_assumptions_of(pinned.plan) { <b>" Its assumptions differ too."</b> }
      </p>
      <button class="small end" on.click={desk.swap_with_pinned()}>"Swap plans"</button>
      <button class="small" on.click={desk.unpin()}>"Unpin"</button>
    </div>
  </section>
}
