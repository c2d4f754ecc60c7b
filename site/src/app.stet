import ./desk
import ./verdict { Verdict }

view Page() {
  <div class="monograph light">
    <header class="masthead">
      <h1>"Will We Reach the Bottom?"</h1>
      <p>"One season at Alder Knap, an imaginary site. Every layer and rate is an assumption."</p>
    </header>
    <main class="desk">
      <Verdict season={desk.season}/>
    </main>
  </div>
}
