import widgets/dialog
import widgets/toasts
import widgets/tooltips
import ./attention
import ./charts { Charts }
import ./choices { Choices }
import ./comparison { Comparison }
import ./desk
import ./hatching { Hatching }
import ./headline { Headline }
import ./layer_key { LayerKey }
import ./layers_editor { LayersEditor }
import ./method { Method }
import ./rates_editor { RatesEditor }
import ./section { Section }
import ./size_map { SizeMap }
import ./toolbar { Toolbar }

view Page() {
  live day = desk.season.day(attention.day)

  <div class="monograph light">
    <header class="masthead">
      <h1>"Will We Reach the Bottom?"</h1>
      <p>"One season at Alder Knap, an imaginary site. Every layer and rate is an assumption."</p>
      <Toolbar/>
    </header>
    if desk.is_unreadable {
      <p class="alert warning">
        "Your saved plan couldn't be read, so this is the imaginary site again."
      </p>
    }
    <main class="desk">
      <Headline season={desk.season}/>
      <Choices/>
      if desk.pinned is some(pinned) { <Comparison season={desk.season} pinned={pinned}/> }
      <Plate name="Plate I." caption="Section across the trench">
        <Section season={desk.season} pinned={desk.pinned} day={@day}/>
        <LayerKey season={desk.season}/>
      </Plate>
      <Plate name="Plate II." caption="The season, evening by evening">
        <Charts season={desk.season} pinned={desk.pinned} day={@day}/>
      </Plate>
      <Plate name="Plate III." caption="How large a trench can this crew finish?" is_spread={true}>
        <SizeMap/>
      </Plate>
      <Plate
        name="Assumptions."
        caption="The layers that you expect, from the top down"
        is_spread={true}
      >
        <LayersEditor/>
      </Plate>
      <Plate
        name="Assumptions."
        caption="Invented rates, to replace with your own"
        is_spread={true}
      >
        <RatesEditor/>
      </Plate>
      <Plate name="Assumptions." caption="How the season is worked" is_spread={true}>
        <Method/>
      </Plate>
    </main>
    <dialog.ConfirmDialog/>
    <toasts.ToastList/>
    <tooltips.Tooltips/>
    <Hatching/>
  </div>
}

view Plate(name: Str, caption: Str, is_spread: Bool = false, children: view()) {
  <section class="plate" class.spread={is_spread}>
    <h2><span>{name}</span>" {caption}"</h2>
    children()
  </section>
}
