// What surrounds the section: its two scales, and a small plan of the trench.
import ./figures
import ./plan { Plan }
import ./section_layout { Frame, bottom, left, right }

// A ranging rod, banded at each half meter.
pub view DepthScale(frame: Frame) {
  meters_apart = frame.down.ceil_div(900)

  <g aria-hidden="true">
    for top in 0..frame.down by 50 {
      <rect
        class="rod"
        class.red={top % 100 == 0}
        x={left - 10.0}
        y={frame.y(top)}
        width="4"
        height={50.0 * frame.y_scale()}
      />
    }
    for meters in 0..=frame.down / 100 {
      if meters % meters_apart != 0 { continue }
      <text class="before" x={left - 14.0} y={frame.y(meters * 100) + 4.0}>
        if meters == 0 { "0 m" } else { "{meters}" }
      </text>
    }
  </g>
}

pub view ScaleBar(frame: Frame) {
  meter = 100.0 * frame.x_scale()
  stretch = frame.y_scale() / frame.x_scale()

  <g class="scale-bar">
    for band in 0..3 {
      <rect
        class="rod"
        class.black={band != 1}
        x={left + F64(band) * meter}
        y={bottom + 19.0}
        width={meter}
        height="4"
      />
    }
    <text x={left + 3.0 * meter + 6.0} y={bottom + 25.0}>"3 m"</text>
    <text class="before aside" x={right} y={bottom + 25.0}>
      "Heights drawn × {stretch.to_fixed(1)}. Heap not to scale."
    </text>
  </g>
}

// The opening, each step inside it, and the floor that's left, unless a halt keeps it buried.
pub view FromAbove(plan: Plan, is_cut_short: Bool) {
  trench = plan.trench
  scale = min(0.13, min(150.0 / F64(trench.length), 88.0 / F64(trench.width)))
  center = left + max(60.0, F64(trench.length) * scale / 2.0)

  <g class="from-above" transform="translate({center} 54)">
    for step in 0..plan.reach().ceil_div(trench.wall_height) {
      <Level class="step" sides={trench.sides_at(step * trench.wall_height + 1)} scale={scale}/>
    }
    if plan.has_room_at_floor() and not is_cut_short {
      <Level class="floor" sides={trench.sides_at(plan.reach())} scale={scale}/>
    }
    <text class="centered aside" y={F64(trench.width) * scale / 2.0 + 3.0} dy="1em">
      "From above, {figures.sides(trench.length, trench.width)}"
    </text>
  </g>
}

view Level(sides: (Int, Int), scale: F64, ...rect) {
  (width, height) = (F64(sides.0) * scale, F64(sides.1) * scale)

  <rect x={-width / 2.0} y={-height / 2.0} width={width} height={height} .../>
}
