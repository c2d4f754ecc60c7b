// A map of every opening, colored by whether it fits.
import ./desk
import ./figures
import ./openings { Opening, Outcome, best, survey }
import ./plan { Plan }
import ./season { Season }
import ./trench { length_limits, width_limits }
import ./wording

table meaning(outcome: Outcome) -> Str {
  :fits       => "Fits, with this many m² of floor"
  :late       => "Time runs out"
  :too_narrow => "The sides close in"
}

fn choose(opening: Opening) {
  desk.revise(it => it = it.with_opening(opening.length, opening.width))
}

pub view SizeMap() {
  // The map doesn't depend on the plan's own opening, so changing that needn't survey it again.
  live sizeless = desk.plan.with_opening(length_limits.low, width_limits.low)
  live rows = survey(@sizeless)
  live openings = @rows.flat_map(row => row)

  <div class="size-map" class.halting={@sizeless.if_time_runs_out == :call_halt}>
    <div class="map" role="img" aria-label="Which openings fit, by length and width">
      <span class="upright">"Width, m"</span>
      for at, row in @rows key at {
        <span>"{row[0].width / 100}"</span>
        for opening in row key opening.length { <Square plan={@sizeless} opening={opening}/> }
      }
      <span></span>
      for opening in @rows[0] key opening.length { <span>"{opening.length / 100}"</span> }
      <span class="across">"Length, m"</span>
    </div>
    <div class="stack">
      <Advice plan={@sizeless} openings={@openings}/>
      <ul>
        for outcome in Outcome.all { <li class="outcome-{outcome.name}">{meaning(outcome)}</li> }
      </ul>
      <HaltLegend plan={@sizeless} openings={@openings}/>
      <p class="hint">
        "Each square is a whole season with this crew and weather. Touch one to try it."
      </p>
    </div>
  </div>
}

fn is_current(opening: Opening) -> Bool {
  desk.plan.trench.length == opening.length and desk.plan.trench.width == opening.width
}

fn halt_tint(plan: Plan, layer: Size) -> HtmlName { "halted soil-{plan.layers[layer].soil.name}" }

fn tip_of(plan: Plan, opening: Opening) -> Text {
  sides = figures.sides(opening.length, opening.width)
  "{sides}: halt {wording.halt_level(plan, opening.halt else return sides)}"
}

// From the keyboard, the sliders reach the same openings.
view Square(plan: Plan, opening: Opening) {
  tint: HtmlName = if opening.halt is some(halt) { halt_tint(plan, halt.layer) } else { "" }

  <div
    class="square outcome-{opening.outcome.name} {tint}"
    class.current={is_current(opening)}
    role="presentation"
    data-tip={tip_of(plan, opening)}
    on.click={choose(opening)}
  >
    if opening.outcome == :fits { {figures.rough_area(opening.floor_area)} }
  </div>
}

view HaltLegend(plan: Plan, openings: [Opening]) {
  if openings.all(opening => opening.halt is none) { return }

  <div class="halts">
    <p>"Where time runs out but a halt would close the trench, the tint is the halt's layer:"</p>
    <ul>
      for at, layer in plan.layers {
        if openings.any(opening => opening.halt?.layer == at) {
          <li class={halt_tint(plan, at)}>{layer.name}</li>
        }
      }
    </ul>
  </div>
}

view Advice(plan: Plan, openings: [Opening]) {
  if best(openings) is some(opening) {
    sides = figures.sides(opening.length, opening.width)
    <p class="advice">
      "In whole meters, the most floor that this crew can finish is "
      <b>{figures.area(opening.floor_area)}</b>
      ", from an opening of "
      <b>{sides}</b>
      "."
      if Season(plan.with_opening(opening.length, opening.width)).verdict is :fits(spare) {
        " It has {if spare == 0 { "no day" } else { figures.days(spare) }} to spare."
      }
    </p>
    <button disabled={is_current(opening)} on.click={choose(opening)}>"Try {sides}"</button>
  } else if openings.all(opening => opening.outcome == :too_narrow) {
    <p class="advice">
      "The sides close in above the floor in every one of these openings, so more weeks or more "
      "people won't help."
    </p>
  } else {
    <p class="advice">
      "No opening in whole meters fits. Try more weeks, more people or another split."
    </p>
  }
}
