// A grip at the foot of each layer, by which its thickness is sketched on the section.
import page
import ./desk
import ./plan { Layer, Plan, thickest, thinnest }
import ./section_layout { Frame, grip_room, plate_height, plate_width }

const centimeters_a_key = 5

// The scale is fixed when a drag begins, since the drawing may rescale as the layer grows.
data Grab { pointer_y: F64, thickness: Int, pixels_a_centimeter: F64 }

pub view Grips(frame: Frame, plan: Plan) {
  columns = frame.grip_columns(plan)

  for at, layer in plan.layers {
    <Grip
      frame={frame}
      layer={layer}
      style.--room="{100.0 * grip_room / plate_width}%"
      style.--column={columns[at]}
      style.top="{100.0 * frame.y(plan.top_of(at + 1)) / plate_height}%"
    />
  }
}

view Grip(frame: Frame, layer: Layer, ...div) {
  var grab: Grab? = none

  fn resize(thickness: Int, gesture: Text? = none) {
    desk.revise_layer(
      layer.id,
      it => it.thickness = thickness.clamp(thinnest, thickest),
      gesture: gesture,
    )
  }

  fn take_hold(pointer_y: F64) {
    drawing = page.rect(".section") else return
    pixels_a_centimeter = frame.y_scale() * drawing.height / plate_height
    @grab = Grab { pointer_y, thickness: layer.thickness, pixels_a_centimeter }
  }

  fn follow(pointer_y: F64) {
    start = @grab else return
    moved = ((pointer_y - start.pointer_y) / start.pixels_a_centimeter).round()
    resize(start.thickness + moved.to_int_clamped(-thickest, thickest), gesture: "grip")
  }

  fn let_go() {
    @grab = none
    desk.end_gesture()
  }

  <div
    class="grip"
    class.held={@grab is not none}
    role="slider"
    tabindex="0"
    aria-label="Foot of {layer.name}"
    aria-orientation="vertical"
    aria-valuemin={thinnest}
    aria-valuemax={thickest}
    aria-valuenow={layer.thickness}
    on.pointerdown={if event.button == 0 { take_hold(event.client_y) }}
    on.pointermove={follow(event.client_y)}
    on.pointerup={let_go()}
    on.pointercancel={let_go()}
    on.keydown.down.prevent={resize(layer.thickness + centimeters_a_key)}
    on.keydown.up.prevent={resize(layer.thickness - centimeters_a_key)}
    ...
  >
    <span>"{layer.name}, {layer.thickness} cm thick"</span>
  </div>
}
