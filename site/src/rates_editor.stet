// The assumptions that hold for the whole site.
import time { Date }
import widgets/toasts
import ./calendar { FirstDay }
import ./desk
import ./number_field { NumberField }

pub view RatesEditor() {
  (trench, rates, calendar) = (desk.plan.trench, desk.plan.rates, desk.plan.calendar)

  <div class="rates">
    <fieldset>
      <legend>"The sides"</legend>
      <NumberField
        title="Tallest wall"
        unit="(m)"
        measure={:wall_height}
        amount={trench.wall_height}
        on.enter={desk.revise(it => it.trench.wall_height = value)}
      />
      <NumberField
        title="Width of a step"
        unit="(m, or 0 if shored)"
        measure={:step_width}
        amount={trench.step_width}
        on.enter={desk.revise(it => it.trench.step_width = value)}
      />
      <NumberField
        title="Least room to dig in"
        unit="(m)"
        measure={:working_room}
        amount={trench.working_room}
        on.enter={desk.revise(it => it.trench.working_room = value)}
      />
      <p class="hint">
        "These are guesses for planning, and not advice on what's safe in your soil."
      </p>
    </fieldset>
    <fieldset>
      <legend>"The work"</legend>
      <NumberField
        title="One recorder finishes"
        unit="(sheets a day)"
        measure={:tenths_a_day}
        amount={rates.sheets_a_day}
        on.enter={desk.revise(it => it.rates.sheets_a_day = value)}
      />
      <NumberField
        title="The floor needs"
        unit="(sheets per m²)"
        measure={:tenths}
        amount={rates.floor_sheets}
        on.enter={desk.revise(it => it.rates.floor_sheets = value)}
      />
      <NumberField
        title="One washer cleans"
        unit="(trays a day)"
        measure={:tenths_a_day}
        amount={rates.trays_a_day}
        on.enter={desk.revise(it => it.rates.trays_a_day = value)}
      />
      <NumberField
        title="Places at the wash tubs"
        unit="(people)"
        measure={:hands}
        amount={rates.washing_places}
        on.enter={desk.revise(it => it.rates.washing_places = value)}
      />
      <NumberField
        title="One person backfills"
        unit="(m³ of spoil a day)"
        measure={:soil_a_day}
        amount={rates.backfill_a_day}
        on.enter={desk.revise(it => it.rates.backfill_a_day = value)}
      />
      <NumberField
        title="A hired machine backfills"
        unit="(m³ of spoil, or 0 if none)"
        measure={:cubic_meters}
        amount={rates.machine_backfill}
        on.enter={desk.revise(it => it.rates.machine_backfill = value)}
      />
    </fieldset>
    <fieldset>
      <legend>"The calendar"</legend>
      <FirstDayField first_day={calendar.first_day}/>
      <NumberField
        title="Working days"
        unit="(in each week)"
        measure={:days_in_week}
        amount={calendar.days_a_week}
        on.enter={desk.revise(it => it.calendar.days_a_week = value)}
      />
      <NumberField
        title="Days lost"
        unit="(in a rainy week)"
        measure={:days_in_week}
        amount={calendar.days_lost_to_rain}
        on.enter={desk.revise(it => it.calendar.days_lost_to_rain = value)}
      />
      <p class="hint working-week">
        "The crew works {calendar.working_week()}. Each week begins on the first day's weekday."
      </p>
    </fieldset>
  </div>
}

// A date passes through others as it's typed, so it's only taken on Enter or when the field is
// left. One that's picked from the calendar comes with no key, and is taken at once.
view FirstDayField(first_day: FirstDay) {
  var typed: Date? = first_day
  var is_typing = false
  live valid = FirstDay.of(try @typed)

  task follow_plan {
    restart on first_day

    @typed = first_day
  }

  fn pick() {
    day = @valid else return
    desk.revise(it => it.calendar.first_day = day, gesture: "first day")
  }

  fn submit() {
    @is_typing = false
    desk.end_gesture()
    if @valid is some(day) {
      if day != first_day { desk.revise(it => it.calendar.first_day = day) }
    } else {
      still = "{desk.plan.calendar.name_of(1)} {first_day.year}"
      toasts.show("The first day needs a date from 1900 to 2200. It's still {still}.", kind: :error)
      @typed = first_day
    }
  }

  <label>
    <span>"First day"</span>
    <input
      type="date"
      value={edit @typed}
      on.keydown={if event.key == "Enter" { submit() } else { @is_typing = true }}
      on.pointerdown={@is_typing = false}
      on.input={if not @is_typing { pick() }}
      on.blur={submit()}
    />
  </label>
}
