// The answer to the page's question, and the three figures that go with it.
import ./deadline { backfill_days }
import ./figures
import ./phrases { Phrases }
import ./season { Season }
import ./wording

pub view Headline(season: Season) {
  trench = season.plan.trench
  opening = trench.length * trench.width
  floor = season.plan.floor_area()
  works = season.last_evening()

  <section class="verdict" class.fits={season.verdict is :fits(_)} aria-label="Verdict">
    <div role="status">
      <h2><Phrases text={wording.answer(season.verdict)}/></h2>
      <p><Phrases text={wording.reason(season)}/></p>
      if wording.remedy(season) is some(remedy) { <p class="remedy"><Phrases text={remedy}/></p> }
    </div>
    <dl>
      <div>
        <dt>{wording.floor_heading(season.floor_prospect())}</dt>
        <dd><Phrases text={figures.area(floor)}/></dd>
        <dd class="note"><Phrases text="of {figures.area(opening)} opened"/></dd>
      </div>
      <div class="deadline">
        <dt>{wording.deadline_heading(season)}</dt>
        <dd><Phrases text={wording.deadline_date(season)}/></dd>
        <dd class="note">
          if season.ending is :unopened {
            "nothing is dug"
          } else {
            <Phrases text="it takes {backfill_days(season).with_noun("dry day", "dry days")}"/>
            if season.plan.rates.machine_backfill > 0 {
              <span class="machine">" with the machine"</span>
            }
          }
        </dd>
      </div>
      <div>
        <dt>"Left unwashed"</dt>
        <dd><Phrases text={figures.trays(works.unwashed)}/></dd>
        <dd class="note">"of {figures.whole_trays(works.unwashed + works.washed)} found"</dd>
      </div>
    </dl>
  </section>
}
