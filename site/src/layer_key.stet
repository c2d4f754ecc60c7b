// The key under the section: what each layer costs, and how much thinner or thicker it could be.
import fields
import extra/data_table
import ./attention
import ./figures
import ./margins { Shrinkage, ThickerMargin, ThinnerMargin, thicker_margin, thinner_margin }
import ./plan { Soil, thinnest }
import ./readings { days_of, is_done_when_diary_ends }
import ./season { Season }

pub data Entry {
  id: Int,
  name: Text,
  soil: Soil,
  volume: Text,
  part_dug: Text?,
  days: Text,
  thinner: Text,
  thicker: Text,
  warning: Text?,
}

pub Entry is fields.Fields

fn describe_thinner(found: ThinnerMargin, thickness: Int) -> Text {
  less = "{thickness - found.down_to} cm"
  match found.limit {
    :time => "{less}, then time runs out"
    :thinnest_layer => "{less}, to the model's limit"
  }
}

fn describe_thicker(found: ThickerMargin, thickness: Int) -> Text {
  extra = "+{found.up_to - thickness} cm"
  match found.limit {
    :time => "{extra}, then time runs out"
    :sides => "{extra}, then the sides meet"
    :thickest_layer => "{extra}, to the model's limit"
  }
}

fn warn_of(shrinkage: Shrinkage, thickness: Int) -> Text {
  "Floor shrinks to {figures.area(shrinkage.floor_area)} at +{shrinkage.thickness - thickness} cm"
}

// A very late plan isn't followed to its end, so some of its layers' days are never counted.
fn days_taken(season: Season, at: Size) -> Text {
  count = days_of(season, at).size
  if season.ending.is_cut_short() {
    return if count == 0 { "not reached" } else { "{count}" }
  }

  if is_done_when_diary_ends(season, at) {
    "{count}"
  } else if count == 0 {
    "not begun"
  } else {
    "over {count}"
  }
}

fn part_dug(season: Season, at: Size) -> Text? {
  cut = season.last_evening().cuts[at]
  if season.ending.is_cut_short() and 0 < cut.dug < cut.liters {
    figures.cubic_meters(cut.dug)
  } else {
    none
  }
}

fn entry_for(season: Season, at: Size) -> Entry {
  layer = season.plan.layers[at]
  thicker = thicker_margin(season.plan, at)
  Entry {
    id: layer.id,
    name: layer.name,
    soil: layer.soil,
    volume: figures.volume(season.plan.liters_in(at)),
    part_dug: part_dug(season, at),
    days: days_taken(season, at),
    thinner: thinner_margin(season.plan, at).map(found => describe_thinner(found, layer.thickness))
      else "no margin",
    thicker: thicker.map(found => describe_thicker(found, layer.thickness)) else "no margin",
    warning: (thicker?.shrinkage).map(found => warn_of(found, layer.thickness)),
  }
}

pub view LayerKey(season: Season) {
  live entries = List.filled_by(season.plan.layers.size, at => entry_for(season, at))
  live columns = [
    data_table.column("name", "Layer", sortable: false),
    data_table.column("volume", "To dig", sortable: false, numeric: true),
    data_table.column("days", "Days", sortable: false, numeric: true),
    data_table.column("thinner", "Could be thinner by", sortable: false),
    data_table.column("thicker", "Could be thicker by", sortable: false),
  ]
  live table = data_table.table(@entries, entry => "{entry.id}", @columns)

  <data_table.Table
    table={@table}
    label="Layers and their margins"
    cards={false}
    class="ruled layer-key"
  >
    view row(index, row) {
      <data_table.TableRow
        table={@table}
        index={index}
        row={row}
        cell={Cell}
        class.lit={attention.lit_layer == index}
        on.pointerenter={if not event.touch { attention.hover_layer(row.record.id) }}
        on.pointerleave={attention.hover_layer(none)}
      />
    }
  </data_table.Table>
  <p class="hint">
    "Touch a layer to light up its days, or drag a ◇ to sketch its thickness. Each margin is for "
    "one layer alone. A thicker layer pushes those under it down into narrower steps. A thinner "
    "layer lifts those under it into broader steps, which can take longer. The model allows no "
    "less than {thinnest} cm."
  </p>
}

view Cell(entry: Entry, field: Text) {
  match field {
    "name" => {
      <button
        class="plain soil-{entry.soil.name}"
        aria-pressed={attention.chosen_layer == entry.id}
        on.click={attention.toggle_layer(entry.id)}
      >
        <span>{entry.name}</span>
      </button>
    }
    "volume" => if entry.part_dug is some(dug) {
      <span class="part-dug">"{dug} of "</span>
      "{entry.volume} dug"
    } else {
      "{entry.volume}"
    }
    "days" => <span class="days">{entry.days}</span>
    "thinner" => <span class="thinner">{entry.thinner}</span>
    else => {
      <span class="thicker">{entry.thicker}</span>
      if entry.warning is some(warning) { <em class="shrinkage">{warning}</em> }
    }
  }
}
