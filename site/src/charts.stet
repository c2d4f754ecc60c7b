// The season's charts, which share one axis of working days. Each is drawn in its own units, with a
// day as 1 across, and is stretched to fill its box.
import ./attention
import ./crew { Job, Stage }
import ./deadline { deadline_of }
import ./diary { Day }
import ./figures
import ./plan { Plan }
import ./season { Season }
import ./series { Series, axis_end }
import ./timeline { DeadlineFlag, DayPicker, HaltFlag, Weeks, halt_mark }

pub view Charts(season: Season, pinned: Season?, day: Day) {
  span = max(season.days.size, pinned?.days.size else 0)

  <div class="charts">
    if season.ending is :halted(halt) { <HaltFlag day={halt.day} span={span}/> }
    <DeadlineFlag season={season} span={span}/>
    for series in Series.all {
      <SeriesChart series={series} season={season} pinned={pinned} day={day} span={span}/>
    }
    <CrewChart season={season} day={day} span={span}/>
    <Weeks calendar={season.plan.calendar} span={span}/>
    <DayPicker season={season} day={day} span={span}/>
    <p class="legend">
      <span class="swatch stage-rain">"rain"</span>
      <span class="swatch stage-floor">"recording the floor"</span>
      <span class="swatch job-backfilling">"backfilling"</span>
      <span class="swatch job-idle">"idle"</span>
      <span class="swatch past-the-end">"past the end"</span>
    </p>
  </div>
}

fn stage_tint(plan: Plan, stage: Stage) -> HtmlName {
  if stage.layer() is some(layer) { return "soil-{plan.layers[layer].soil.name}" }
  match stage {
    :rained_off => "stage-rain"
    :recording_floor => "stage-floor"
    :backfilling => "job-backfilling"
    else => "stage-closed"
  }
}

// A line that's level across each day.
fn stairs(levels: [Int]) -> Text {
  List.filled_by(levels.size, at => "{at},{levels[at]} {at + 1},{levels[at]}").join(" ")
}

view SeriesChart(series: Series, season: Season, pinned: Season?, day: Day, span: Int) {
  live amounts = series.amounts(season)
  live pinned_amounts = pinned.map(other => series.amounts(other)) else []
  live end = axis_end((@amounts + @pinned_amounts).max() else 0)
  hangs = series == :depth
  pinned_levels = @pinned_amounts.map(amount => if hangs { amount } else { @end - amount })

  <figure class="chart-{series.name}" class.hangs={hangs}>
    <figcaption>
      {series.title}
      <b>{series.reading(season, day)}</b>
      if pinned is some(other) and other.days.get(day.number - 1) is some(same_day) {
        <i>"pinned {series.reading(other, same_day)}"</i>
      }
    </figcaption>
    <div class="axis" aria-hidden="true">
      <span>"{figures.plain(@end, 100)} {series.unit}"</span><span>"0"</span>
    </div>
    <Plot label={series.title} season={season} span={span} height={@end} pinned={pinned_levels}>
      for at, each_day in season.days {
        <rect
          class="column {stage_tint(season.plan, each_day.stage)}"
          x={at}
          width="1"
          y={if hangs { 0 } else { @end - @amounts[at] }}
          height={@amounts[at]}
        />
      }
    </Plot>
  </figure>
}

view CrewChart(season: Season, day: Day, span: Int) {
  size = season.plan.crew.size()

  <figure class="chart-crew">
    <figcaption>
      "Crew"
      for job in Job.all {
        if day.roster.on(job) > 0 {
          <span class="swatch job-{job.name}">"{day.roster.on(job)} {job.name}"</span>
        }
      }
    </figcaption>
    <div class="axis" aria-hidden="true"><span>"{size}"</span><span>"0"</span></div>
    <Plot label="The crew's jobs" season={season} span={span} height={size}>
      for at, each_day in season.days {
        for job in Job.all {
          people = each_day.roster.on(job)
          if people == 0 { continue }
          below = Job.all[..Int(job)].sum(other => each_day.roster.on(other))
          <rect
            class="column job-{job.name}"
            x={at}
            width="1"
            y={size - below - people}
            height={people}
          />
        }
      }
    </Plot>
  </figure>
}

fn day_under(event: PointerEvent, span: Int) -> Int {
  1 + (event.x / max(event.width, 1.0) * F64(span)).floor().to_int_clamped(0, span - 1)
}

// What every chart has: its rain, the lit layer's days, any overrun or halt, the deadline and the
// cursor. The pinned plan's line goes over all the tints, so that none of them veils it.
view Plot(
  label: Str,
  season: Season,
  span: Int,
  height: Int,
  pinned: List<Int> = [],
  children: view(),
) {
  last_day = season.plan.calendar.last_day()

  <svg
    viewBox="0 0 {span} {height}"
    preserveAspectRatio="none"
    role="img"
    aria-label="{label}, day by day"
    on.pointermove={if not event.touch { attention.hover_day(day_under(event, span)) }}
    on.pointerleave={attention.hover_day(none)}
    on.pointerup={attention.choose_day(day_under(event, span))}
  >
    for number in 1..=last_day {
      if season.plan.calendar.is_wet(number) {
        <rect class="rain" x={number - 1} width="1" height={height}/>
      }
    }
    children()
    if attention.lit_layer is some(layer) {
      for at, day in season.days {
        <rect
          class={if day.stage.layer() == layer { "lit" } else { "veil" }}
          x={at}
          width="1"
          height={height}
        />
      }
    }
    if season.days.size > last_day {
      <rect class="overrun" x={last_day} width={season.days.size - last_day} height={height}/>
    }
    if not pinned.is_empty() { <polyline class="pinned" points={stairs(pinned)}/> }
    <line class="season-end" x1={last_day} x2={last_day} y2={height}/>
    if deadline_of(season) is some(latest) {
      <line class="deadline" x1={latest - 1} x2={latest - 1} y2={height}/>
    }
    if season.ending is :halted(halt) {
      <line class="halt" x1={halt_mark(halt.day, span)} x2={halt_mark(halt.day, span)} y2={height}/>
    }
    <rect class="cursor" x={attention.day - 1} width="1" height={height}/>
  </svg>
}
