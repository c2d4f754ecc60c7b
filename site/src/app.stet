import widgets/dialog
import widgets/toasts
import widgets/tooltips
import ./attention
import ./charts { Charts }
import ./choices { Choices }
import ./comparison { Comparison }
import ./desk
import ./hatching { Hatching }
import ./layer_key { LayerKey }
import ./layers_editor { LayersEditor }
import ./rates_editor { RatesEditor }
import ./section { Section }
import ./size_map { SizeMap }
import ./toolbar { Toolbar }
import ./verdict { Verdict }

view Page() {
  live day = desk.season.day(attention.day)

  <div class="monograph light">
    <header class="masthead">
      <h1>"Will We Reach the Bottom?"</h1>
      <p>"One season at Alder Knap, an imaginary site. Every layer and rate is an assumption."</p>
      <Toolbar/>
    </header>
    if desk.is_unreadable {
      <p class="alert warning">
        "Your saved plan couldn't be read, so this is the imaginary site again."
      </p>
    }
    <main class="desk">
      <Verdict season={desk.season}/>
      <Choices/>
      if desk.pinned is some(pinned) { <Comparison season={desk.season} pinned={pinned}/> }
      <section class="plate">
        <h2><span>"Plate I."</span>" Section across the trench"</h2>
        <Section season={desk.season} pinned={desk.pinned?.plan} day={@day}/>
        <LayerKey season={desk.season}/>
      </section>
      <section class="plate">
        <h2><span>"Plate II."</span>" The season, evening by evening"</h2>
        <Charts season={desk.season} pinned={desk.pinned} day={@day}/>
      </section>
      <section class="plate spread">
        <h2><span>"Plate III."</span>" How large a trench can this crew finish?"</h2>
        <SizeMap/>
      </section>
      <section class="plate spread">
        <h2><span>"Assumptions."</span>" The layers that you expect, from the top down."</h2>
        <LayersEditor/>
      </section>
      <section class="plate spread">
        <h2><span>"Assumptions."</span>" The rates, which are invented. Put in your own."</h2>
        <RatesEditor/>
      </section>
    </main>
    <dialog.ConfirmDialog/>
    <toasts.ToastList/>
    <tooltips.Tooltips/>
    <Hatching/>
  </div>
}
