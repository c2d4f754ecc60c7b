// The layers that the director expects, from the top down.
import icons { Icon }
import unicode
import extra/sortable { Move, Sortable }
import ./desk
import ./number_field { NumberField }
import ./plan { Layer, Soil, most_layers }

fn reorder(move: Move<Int>) {
  desk.revise(it => {
    var layers: List<Layer> = it.layers
    move.apply(edit layers, layer => layer.id)
    it.layers = layers
  })
}

// A layer keeps its name if the new one is blank.
fn rename(id: Int, typed: Str) {
  name = unicode.trim(typed)
  if not name.is_empty() { desk.revise_layer(id, it => it.name = name) }
}

pub view LayersEditor() {
  is_full = desk.plan.layers.size == most_layers

  <div class="layers">
    <Sortable
      items={desk.plan.layers}
      id={layer => layer.id}
      name={layer => layer.name}
      label="Layers, from the top down"
      by_handle_only={true}
      on.move={reorder(value)}
    >
      view row(layer) { <LayerFields layer={layer}/> }
    </Sortable>
    <div class="row">
      <button disabled={is_full} on.click={desk.revise(it => it.add_layer())}>
        <Icon name={icons.plus}/>"Add a layer"
      </button>
      <p class="hint">
        if is_full { "That's the most that the section can hold. " }
        "The earliest floor lies under the last layer."
      </p>
    </div>
  </div>
}

view LayerFields(layer: Layer) {
  id = layer.id

  <div class="layer soil-{layer.soil.name}">
    <label class="name">
      <span>"Name"</span>
      <input
        aria-label="Name of {layer.name}"
        maxlength="40"
        value={layer.name}
        on.change={rename(id, value)}
      />
    </label>
    <label>
      <span>"Drawn as"</span>
      <select
        aria-label="{layer.name} is drawn as"
        value={layer.soil}
        on.change={desk.revise_layer(id, it => it.soil = value)}
      >
        for soil in Soil.all { <option value={soil.name}>{soil.label}</option> }
      </select>
    </label>
    <NumberField
      title="Thickness"
      unit="cm"
      of={layer.name}
      measure={:thickness}
      amount={layer.thickness}
      on.enter={desk.revise_layer(id, it => it.thickness = value)}
    />
    <NumberField
      title="Pace"
      unit="m³ a digger-day"
      of={layer.name}
      measure={:soil_a_day}
      amount={layer.pace}
      on.enter={desk.revise_layer(id, it => it.pace = value)}
    />
    <NumberField
      title="Finds"
      unit="trays per m³"
      of={layer.name}
      measure={:tenths}
      amount={layer.trays}
      on.enter={desk.revise_layer(id, it => it.trays = value)}
    />
    <NumberField
      title="Records"
      unit="sheets per m³"
      of={layer.name}
      measure={:tenths}
      amount={layer.sheets}
      on.enter={desk.revise_layer(id, it => it.sheets = value)}
    />
    <NumberField
      title="Loosening"
      unit="% when dug"
      of={layer.name}
      measure={:percent}
      amount={layer.loosening}
      on.enter={desk.revise_layer(id, it => it.loosening = value)}
    />
    <button
      class="ghost icon"
      aria-label="Remove {layer.name}"
      disabled={desk.plan.layers.size == 1}
      on.click={desk.revise(it => it.remove_layer(id))}
    >
      <Icon name={icons.x}/>
    </button>
  </div>
}
