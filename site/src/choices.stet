// What the director tries out: the size of the trench, the crew, and the weeks with their weather.
import icons { Icon }
import widgets/range_slider { Range }
import ./calendar { Calendar, Week }
import ./crew { Crew, CrewSize }
import ./desk
import ./figures
import ./limits { Limits, limits_of }
import ./plan { Course }
import ./sliding { RangeInput, Sliding }
import ./trench { length_limits, width_limits }
import ./wording

const week_limits = limits_of<Week>()
const crew_limits = limits_of<CrewSize>()

pub view Choices() {
  plan = desk.plan

  // A slider sends its change when it's let go.
  <section class="choices" aria-label="The plan" on.change={desk.end_gesture()}>
    <fieldset>
      <legend>"The opening"</legend>
      <Slider
        label="Length"
        reading="{figures.plain(plan.trench.length, 100)} m"
        amount={plan.trench.length}
        limits={length_limits}
        step={50}
        on.slide={desk.revise(it => it.trench.length = value, gesture: "length")}
      />
      <Slider
        label="Width"
        reading="{figures.plain(plan.trench.width, 100)} m"
        amount={plan.trench.width}
        limits={width_limits}
        step={50}
        on.slide={desk.revise(it => it.trench.width = value, gesture: "width")}
      />
      <p class="hint">
        if plan.trench.step_width == 0 {
          "The sides are assumed to be shored, with no steps."
        } else {
          "Each side is assumed to step in {figures.plain(plan.trench.step_width, 100)} m "
          "for every {figures.plain(plan.trench.wall_height, 100)} m of depth."
        }
      </p>
    </fieldset>
    <fieldset>
      <legend>"The crew"</legend>
      <People crew={plan.crew}/>
      <Split crew={plan.crew}/>
    </fieldset>
    <fieldset>
      <legend>"The season"</legend>
      <Slider
        label="Weeks"
        reading="{plan.calendar.weeks}, to {plan.calendar.name_of(plan.calendar.last_day())}"
        amount={plan.calendar.weeks}
        limits={week_limits}
        on.slide={desk.revise(it => it.calendar.weeks = value, gesture: "weeks")}
      />
      <Weather calendar={plan.calendar}/>
      <IfTimeRunsOut chosen={plan.if_time_runs_out}/>
    </fieldset>
    // The verdict itself may have scrolled out of sight.
    <p class="echo" class.fits={desk.season.verdict is :fits(_)} aria-hidden="true">
      {wording.answer(desk.season.verdict)}
    </p>
  </section>
}

view Slider(label: Str, reading: Str, amount: Int, limits: Limits, step: Int = 1, on.slide: Int) {
  <div class="slider">
    <span aria-hidden="true">{label}</span>
    <b aria-hidden="true">{reading}</b>
    <RangeInput
      aria-label={label}
      aria-valuetext={reading}
      min={limits.low}
      max={limits.high}
      step={step}
      amount={amount}
      on.slide={on.slide(value)}
    />
  </div>
}

view People(crew: Crew) {
  // Every size is worked out from the split that she chose, so that sliding back restores it.
  var chosen = crew

  fn resize(size: CrewSize) {
    current = desk.plan.crew
    is_new_split = current != @chosen.resized(current.size())
    if is_new_split { @chosen = current }
    desk.revise(it => it.crew = @chosen.resized(size), gesture: "people")
  }

  <Slider
    label="People"
    reading="{crew.size()}"
    amount={crew.size()}
    limits={crew_limits}
    on.slide={resize(value)}
  />
}

// The crew stands in a line, and the two thumbs mark where the recorders begin and end.
fn recorders_in_line(crew: Crew) -> Range {
  Range { low: crew.diggers, high: crew.diggers + crew.recorders }
}

view Split(crew: Crew) {
  var thumbs = recorders_in_line(crew)

  fn share_out(line: Range) {
    split = Crew {
      diggers: line.low,
      recorders: line.high - line.low,
      washers: desk.plan.crew.size() - line.high,
    }

    desk.revise(it => it.crew = split, gesture: "split")
  }

  <div class="crew-split">
    <div class="line-up" aria-hidden="true">
      for person in 0..crew.size() {
        job: HtmlName = if person < crew.diggers {
          "job-digging"
        } else if person < crew.diggers + crew.recorders {
          "job-recording"
        } else {
          "job-washing"
        }
        <svg class={job} viewBox="0 0 14 28">
          <path d="M1 4.6l3.2-1Q4.6 1 7 1t2.8 2.6l3.2 1-3.4.6a2.6 2.9 0 1 1-5.2 0zM4 10h6l2.5 8-1.5.5-1.3-3.5.3 12H7.8L7 19l-.8 8H4l.3-12L3 18.5 1.5 18z"/>
        </svg>
      }
    </div>
    <Sliding thumb={edit @thumbs} setting={recorders_in_line(crew)} on.slide={share_out(value)}>
      <range_slider.Slider
        aria-label="Split of the crew"
        low_label="Diggers"
        high_label="Diggers and recorders"
        max={crew.size()}
        value={edit @thumbs}
      />
    </Sliding>
    <ul class="jobs">
      <li class="job-digging">"{crew.diggers} digging"</li>
      <li class="job-recording">"{crew.recorders} recording"</li>
      <li class="job-washing">"{crew.washers} washing"</li>
    </ul>
  </div>
}

view Weather(calendar: Calendar) {
  <div class="weather">
    for week in 1..=calendar.weeks {
      is_rainy = calendar.rainy_weeks.has(Week(week))
      <button
        aria-label="Rain in week {week}"
        aria-pressed={is_rainy}
        on.click={desk.revise(it => it.calendar.toggle_rain(week))}
      >
        <Icon name={if is_rainy { icons.cloud_rain } else { icons.sun }}/>
        "{week}"
      </button>
    }
  </div>
  <p class="hint">
    "Press a week to make it rainy. That's assumed to close the trench for "
    "{figures.days(min(calendar.days_lost_to_rain, calendar.days_a_week))}."
  </p>
}

view IfTimeRunsOut(chosen: Course) {
  <label class="course">
    "If time runs out"
    <select value={chosen} on.change={desk.revise(it => it.if_time_runs_out = value)}>
      for course in Course.all { <option value={course.name}>{course.label}</option> }
    </select>
  </label>
}
