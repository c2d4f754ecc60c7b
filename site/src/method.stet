// The assumptions that are built into the model, and so have no field.

pub view Method() {
  <ol>
    <li>
      <b>"One job a day. "</b>
      "Anyone with no work in the trench washes pottery, if there are trays waiting and a place "
      "at the tubs. Otherwise they're idle."
    </li>
    <li>
      <b>"One layer at a time. "</b>
      "Recorders work alongside the diggers. The next layer is begun on a fresh morning, once "
      "this one's sheets are done. The floor is recorded last."
    </li>
    <li>
      <b>"Four stepped sides. "</b>
      "The layers lie level. The section is drawn across the narrower way, where the steps bite "
      "first."
    </li>
    <li>
      <b>"Rain closes the trench "</b>
      "for the first days of a rainy week, and only washing goes on. Rain later in the week can "
      "bring the backfill deadline forward. Days past the season's end are counted as dry."
    </li>
    <li>
      <b>"Everyone backfills, "</b>
      "as soon as the recording is over. The whole heap goes back, and is tamped down."
    </li>
    <li>
      <b>"A hired machine "</b>
      "comes for one day, the season's last dry one, with its own driver. It can put back up to its "
      "rate, on top of the crew's work, which counts first. The crew backfills without waiting for "
      "it, and it does nothing if there's still digging or recording to do that morning. The "
      "backfill deadline and any halt count on it, but a heap always takes at least one day. A "
      "rate of 0 means no machine."
    </li>
    <li>
      <b>"A halt "</b>
      "is needed if the trench wouldn't be finished and closed by the last evening. It's called "
      "after the latest whole day of digging that leaves time to record what was dug, and then to "
      "backfill. Soil left in the ground, and the floor under it, need no sheets. A bare floor "
      "needs all of its own, so a halt comes before that. A halt never makes a plan fit: the "
      "verdict and the margins are for a crew that works on."
    </li>
    <li>
      <b>"A plan fits "</b>
      "if the floor is reached, everything is recorded and the trench is filled by the last "
      "evening. Unwashed trays can go home dirty."
    </li>
  </ol>
}
