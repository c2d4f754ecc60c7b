// The section drawing: the expected layers, and the trench as it stands on one evening.
import ./attention
import ./diary { Day }
import ./figures
import ./grips { Grips }
import ./plan { Plan }
import ./readings { depth_dug, depth_open }
import ./season { Season }
import ./section_layout {
  Frame, bottom, ground, left, middle, mound, plate_height, plate_width, points, right,
}
import ./section_scales { DepthScale, FromAbove, ScaleBar }

pub view Section(season: Season, pinned: Season?, day: Day) {
  plan = season.plan
  frame = Frame.around([plan, pinned?.plan else plan])

  <div class="drawing">
    <svg
      class="section"
      viewBox="0 0 {plate_width} {plate_height}"
      role="group"
      aria-label="Section across the trench"
    >
      <FromAbove plan={plan} is_cut_short={season.ending.is_cut_short()}/>
      <Heap day={day}/>
      <Floor frame={frame} depth={plan.floor_depth()}/>
      for at, layer in plan.layers { <Stratum frame={frame} plan={plan} at={at}/> }
      <Cutting frame={frame} season={season} day={day}/>
      if pinned is some(other) {
        depth = if other.ending.is_cut_short() {
          depth_dug(other.plan, other.last_evening())
        } else {
          other.plan.reach()
        }
        <polyline class="pinned" points={points(frame.outline(other.plan.trench, 0, depth))}/>
      }
      <FloorNote frame={frame} plan={plan} is_cut_short={season.ending.is_cut_short()}/>
      <DepthScale frame={frame}/>
      <ScaleBar frame={frame}/>
    </svg>
    <Grips frame={frame} plan={plan}/>
  </div>
}

view Stratum(frame: Frame, plan: Plan, at: Size) {
  layer = plan.layers.get(at) else return
  band = points(frame.band(plan, at))
  level = frame.label_levels(plan)[at]

  // The key has a button for each layer, which does the same for the keyboard.
  <g
    class="stratum soil-{layer.soil.name}"
    role="presentation"
    class.dimmed={attention.lit_layer is some(lit) and lit != at}
    on.pointerenter={if not event.touch { attention.hover_layer(layer.id) }}
    on.pointerleave={attention.hover_layer(none)}
    on.click={attention.toggle_layer(layer.id)}
  >
    <polygon class="tint" points={band}/>
    <polygon class="hatch" points={band}/>
    <line
      class="leader"
      x1={right + 2.0}
      y1={frame.middle_of(plan, at)}
      x2={right + 11.0}
      y2={level}
    />
    <text class="name" x={right + 14.0} y={level} dy="0.28em">
      {figures.shortened(layer.name, 16)}
    </text>
  </g>
}

// The earliest floor, and the undisturbed ground under it.
view Floor(frame: Frame, depth: Int) {
  top = frame.y(depth)

  <g class="soil-natural">
    <rect class="tint" x={left} y={top} width={right - left} height={bottom - top}/>
    <rect class="hatch faint" x={left} y={top} width={right - left} height={bottom - top}/>
    <line class="paving" x1={left} y1={top + 3.0} x2={right} y2={top + 3.0}/>
  </g>
}

view Cutting(frame: Frame, season: Season, day: Day) {
  trench = season.plan.trench
  (dug, open) = (depth_dug(season.plan, day.works), depth_open(season.plan, day.works))
  hole = points(frame.outline(trench, 0, dug))
  backfill = points(frame.outline(trench, open, dug))

  <g class="cutting">
    <polygon class="hole" points={hole}/>
    <g class="backfill soil-spoil">
      <polygon class="tint" points={backfill}/>
      <polygon class="hatch" points={backfill}/>
    </g>
    <polyline class="planned" points={points(frame.outline(trench, 0, season.plan.reach()))}/>
    <polyline class="surface" points="{left},{ground} {hole} {right},{ground}"/>
  </g>
}

view FloorNote(frame: Frame, plan: Plan, is_cut_short: Bool) {
  level = frame.y(plan.reach())
  (length, width) = plan.trench.sides_at(plan.reach())
  half = F64(min(length, width)) / 2.0

  <g class="floor-note">
    if plan.has_room_at_floor() and is_cut_short {
      <text x={middle} y={level + 4.0} dy="1.15em">
        "Earliest floor: not reached, at {figures.meters(plan.reach())}"
      </text>
    } else if plan.has_room_at_floor() {
      <line
        class="paving bare"
        x1={frame.x(-half)}
        y1={level + 3.0}
        x2={frame.x(half)}
        y2={level + 3.0}
      />
      <text x={middle} y={level + 4.0} dy="1.15em">
        "Earliest floor: {figures.sides(length, width)}, at {figures.meters(plan.reach())}"
      </text>
    } else {
      // The label hangs under the floor, so that it hides none of the soil that's out of reach.
      top = frame.y(plan.floor_depth()) + 9.0
      <line class="stop" x1={frame.x(-half)} y1={level} x2={frame.x(half)} y2={level}/>
      <line class="leader" x1={middle} y1={level} x2={middle} y2={top}/>
      <g transform="translate({middle} {top})">
        <rect x="-7.5em" width="15em" height="1.45em"/>
        <text y="1.05em">"No room to dig below {figures.meters(plan.reach())}"</text>
      </g>
    }
  </g>
}

view Heap(day: Day) {
  if day.works.heap == 0 { return }

  outline = mound(F64(day.works.heap) / F64(day.works.full_heap()))
  peak = outline[outline.size / 2]

  <g class="heap soil-spoil">
    <polygon class="tint" points={points(outline)}/>
    <polygon class="hatch" points={points(outline)}/>
    <text x={peak.x} y={peak.y - 9.0}>"Spoil, {figures.loose_volume(day.works.heap)}"</text>
  </g>
}
