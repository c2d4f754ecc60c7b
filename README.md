# Will We Reach the Bottom

A web page that models one digging season, for a director who has to decide how large a trench her
crew can dig, record and fill in. It has no server. It's written in Stet, whose pages are
experimental, and it has only been tried in Chromium.

    stet run --watch    # serves it at http://127.0.0.1:8080, with Node 22.15 or later
    stet prove && stet test
    stet release        # writes the site to site/dist

## Using it

- Set the opening, the crew, its split and the rainy weeks. The headline says whether the plan fits,
  beside the last day on which backfilling can start.
- **Plate I** is the section. Touch a layer to light up its days in the charts, or drag a ◇ to change
  its thickness. The key says how much thicker each layer could be.
- **Plate II** charts depth, spoil, unwashed trays and jobs. Pick a day or press play, and the
  section shows that evening.
- **Plate III** tries every opening in whole meters, and names the one that bares the most floor.
- **Pin this plan** keeps a copy, drawn in blue, to compare the next one with.
- The site, Alder Knap, is imaginary, and every rate is an assumption that you can edit lower down.
  None of it is advice on safe excavation. Changes are saved in the browser, and can be undone.

## The rules that it keeps

Proved, for every plan:

- **Soil dug equals soil on the heap plus soil returned,** allowing for each layer's loosening, on
  every evening. Trays and record sheets balance in the same way. (works.stet)
- **Nobody works two jobs at once.** The people on each job and the idle add up to the crew, and no
  job gets more done in a day than its people can do. (crew.stet, works.stet)
- **A plan fits just when** there's room at the floor, and all the digging, recording and
  backfilling is over by the last evening. (season.stet)
- Backfill never buries anything that's still to be dug or recorded. (works.stet)
- The sides move in by a step for each wall's height, and the trench never widens. (trench.stet)
- The last day to start a job leaves just the dry days that it needs, and a day later leaves too
  few. Which days are wet, and how many backfilling needs, are only tested. (calendar.stet)
- A layer passes a quick check of fit at every thickness up to its margin, and fails it a centimeter
  later, unless the margin ends at the model's limit. That the quick check agrees with the
  headline is only tested, on generated plans. (margins.stet)
- Of the openings that Plate III marks as fitting, it names one with the most floor. Marking them is
  only tested. (openings.stet)

The proofs are about calls that return, and don't rule out a panic. Also only tested: each layer's
volume, the counts of days spare or over, dates, that a plan which can reach the floor fits just
when backfilling starts by its last day, and all that the page draws, says, saves and undoes. The
page tests read the figures and drawings back.

## What the brief left open

- Work goes by whole days. A layer is begun on a fresh morning, once the one above is recorded, and
  the floor is recorded last. Anyone who has no work in the trench washes, if there's a place at the
  tubs. Finds can be washed from the day after they're dug.
- Rain closes the trench on the first days of a rainy week.
- Everyone backfills, and the whole heap goes back. Unwashed trays don't stop a plan from fitting.
- A late plan is followed for up to 30 more working days, all dry.
- A thicker layer pushes those under it into narrower steps, which can save time, and can shrink the
  floor. So a margin may end because the sides meet, and the key says which limit it met.
- The model's limits are 20 × 12 m, ten layers of 5 cm to 3 m, 24 people and 12 weeks.
- A tray that's partly full is shown as one. The page is always light, like paper.

## The code

It's all in site/src. The rules have no vars or views, and read best in this order: trench, calendar,
crew, plan, works, season, margins and openings. The state is in desk, which has the plans, and in
attention, which has the day and the layer being looked at. app.stet lays out the views.

It uses Stet's look, icons, data_table, sortable, undo, range_slider, dialog, toasts and tooltips.
These parts were left:

- data_table for the layer editor, whose rows are dragged into order by sortable, and for Plate III,
  which is a map and not a list of records.
- tabs and panes, since the section and the charts have to be seen together, at any width.
- zoomable, since the section scales itself to fit, and a drag on it sketches a layer.
- shortcuts, since the few commands all have buttons.
