# Will We Reach the Bottom

This web page helps the director of a small excavation decide how large a trench her crew can dig,
record and fill in during one season. She sketches the layers that she expects, and tries different
openings, crews and rainy weeks. The page says whether the plan fits, and gives the last day on
which backfilling can start. Deep sides have to be stepped in, so a broad opening may bare only a
scrap of the earliest floor.

The site, Alder Knap, is imaginary, and every rate is an assumption that you can edit. None of it is
advice on safe excavation.

## Using it

The page has no server. It's written in Stet, whose pages are experimental, and it has only been
tried in Chromium. With Node 22.15 or later, run this and open http://127.0.0.1:8080:

    stet run --watch

### An example

The page opens on the first plan. If you've used it before, press "Start over" and then "Go back to
Alder Knap".

1. The first plan opens 8 × 6 m, with nine people for six weeks. The headline says "Yes, with 2 days
   to spare." The floor within reach is 8.0 m², and "Start backfilling by" gives Mon 9 Aug.
2. Press "Pin this plan" to keep a copy, which is drawn in blue. Then slide **Length** to 9 m. The
   headline now says "Not in time: 3 days over.", and goes on:

   > If the crew works on, the floor is reached and recorded, but 75.1 m³ is still on the heap on
   > the last evening.
   >
   > Call a halt on Thu 5 Aug, at 2.51 m, in the Iron Age yard, and the trench is closed on
   > Fri 13 Aug.

3. Set **If time runs out** to "Call a halt" to see that season. The trench is closed in time, but
   the section says "Earliest floor: not reached, at 2.60 m".
4. To reach the floor after all, go down to "The work", type 76 in **A hired machine backfills** and
   press Enter. The headline says "Yes, on the very last day." The floor within reach is 10.0 m²,
   and "Start backfilling by" gives Thu 12 Aug.
5. Move the slider under the charts to its end. The caption says "Day 30, Fri 13 Aug. Backfilling.
   The machine puts back 75.1 m³."

### The three plates

- **Plate I** is the section. Touch a layer to light up its days in the charts, or drag a ◇ to
  change its thickness. The key under it says how much thinner or thicker each layer could be.
- **Plate II** charts the depth, the spoil, the unwashed trays and the crew's jobs. Pick a day or
  press play, and the section shows that evening.
- **Plate III** tries every opening in whole meters. Touch a square to try that opening yourself.

The layers and the rates are below the plates. Changes are saved in the browser, and can be undone.

## The rules

### What must always hold

1. **Soil dug equals soil on the heap plus soil returned,** allowing for each layer's loosening.
2. **Nobody works two jobs at once.**
3. **A plan fits only if recording and backfilling also finish in time.** It fits when there's room
   at the floor, and a crew that works on has dug, recorded and filled the trench by the last
   evening. Unwashed trays don't stop it from fitting.

### The trench and the work

- All four sides move in by a step for each wall's height, and digging stops where that would leave
  too little room. The model's limits are 20 × 12 m, ten layers of 5 cm to 3 m, 24 people and 12
  weeks.
- Work goes by whole days. A layer is begun on a fresh morning, once those above it are dug and
  recorded, and the floor is recorded last.
- All the recorders stay in the trench on a day with any sheet to write. Anyone who has no work in
  the trench washes, if there's a place at the tubs. Finds can be washed from the day after they're
  dug.
- Backfilling waits until the digging is over, and all that was dug or bared is recorded. Then
  everyone backfills, and the whole heap goes back.
- When the crew's size changes, newcomers dig, and people leave from the largest group. Every size
  is worked out from the last split that the director chose, so only that split comes back when she
  returns to its size. A reload forgets it.

### The calendar

- A week begins on the first day's weekday, so a crew that starts on a Wednesday works Wednesday to
  Sunday. The calendar's assumptions name the days.
- Rain takes a week's first days. Later rain can bring the deadline forward, and the page says so.
- A late plan is followed for up to 30 more working days. That overrun is dry, even in a week that
  was marked rainy before the season was shortened.

### The headline and the deadline

- The days to spare or over are counted from the evening on which the work is finished. Days to
  spare include any that are rained off.
- A late plan's sentence on how the season ends begins "If the crew works on,". A crew with no
  diggers is told "Nobody is digging." instead, and one with sheets due and no recorders is told
  "Nobody is recording, so the trench can't be finished."
- A late plan's floor is labeled as what it would finish with more time, in the headline and in the
  comparison. With no diggers, or with no recorders though some sheet is needed, it's labeled as the
  floor that this crew can't finish.
- The deadline is the latest day on which backfilling can start and still get the whole heap back by
  the last evening. The note under it gives the dry days that this takes, and a heap always takes at
  least one. They're for a start on the deadline, so a crew that starts earlier may spend more.
- The deadline is headed "Start backfilling by". Under "Work on", if the headline advises a halt or
  not opening the trench, it's headed "For the whole trench, start backfilling by".

### The halt

- A plan needs a halt if its trench wouldn't be finished and closed by the last evening, even if its
  sides close in. The halt is the latest day of digging after which the trench can still be closed
  in time. The headline gives its date, depth and layer, and the closing date. If no day will do, it
  says not to open the trench.
- Up to a halt's evening, every day is worked as usual, and nothing is dug afterward. The recorders
  finish any sheets that are due, and everyone backfills from the next dry morning. Soil left in the
  ground, and the floor under it, need no sheets. A bare floor needs all of its own, so a halt
  always comes before the floor is bared.
- "If time runs out" belongs to the plan, and isn't one of its assumptions. It's "Work on" in the
  first plan, and in any save that doesn't give it.
- With "Call a halt", the section, key, charts, deadline and trays are those of the halted season,
  which ends on the last evening. The section shows the planned trench as a broken line, and calls
  the floor "not reached". A pinned plan's outline stops at its own halt. The comparison has a
  column for the halt while either of its seasons is halted, and Plate III tints each late opening
  by its halt's layer. A trench that shouldn't be opened has nothing dug, everyone idle and no
  backfill date.
- A halt never makes a plan fit. The headline's sentences, the margins and Plate III's advice are
  the same under either choice, and so is any season that needs no halt.

### The hired machine

- The machine's rate is an assumption, in whole m³ of spoil from 0 to 500. It's 0, which means no
  machine, in the first plan and in any save that doesn't give it.
- The machine comes for one day, the season's last dry one, with its own driver. It doesn't come
  back in an overrun, and doesn't come at all in a season with no dry day.
- The crew backfills without waiting for it, and the crew's work counts first. The machine puts back
  the rest of the heap, up to its rate, and Plate II's caption says how much, if there's any. It
  does nothing if there's digging or recording to do that morning, since nothing unrecorded may be
  buried.
- The verdict, the deadline and its dry days, the halt, the margins and Plate III all allow for the
  machine. The note on those dry days then ends "with the machine", even if no day will do. An
  unopened trench's note says "nothing is dug" instead.

### The margins and Plate III

- The key gives each layer a thinner margin and a thicker one. Each is the most whole centimeters by
  which that layer alone can change, with the plan fitting at every thickness on the way, and may be
  0 cm. A plan that doesn't fit has neither.
- The key says why each margin ends. Either may end when time runs out, or at the model's limit, and
  a thicker one may end because the sides meet. A thinner layer can cost time, since it lifts those
  under it into broader steps. A thicker one pushes them into narrower steps, which can save time.
- If any thickness within a thicker margin bares less floor than the plan does, that row warns of
  the first such centimeter, and gives the floor that's left there. The margin goes on past it, and
  there's no second warning.
- Plate III advises the opening that fits and bares the most floor, and gives its days to spare.

### Entering a plan

- A field isn't taken or saved until Enter is pressed or it's left. A typed first day is then one
  step to undo, and one that's picked from the calendar may be taken at once. A refused date changes
  nothing, and its message says which day still stands.
- A single comma in a number is a decimal point, typed or pasted. No field reaches a thousand, so it
  never marks thousands. No typed character is dropped, and anything that isn't a number in range is
  refused with a message, and changes nothing. The up and down arrow keys go to the next step.
- No typed number is rounded silently. It goes to the field's nearest step, and a message names the
  field and the number that was taken. A number that's in range and above zero never becomes zero,
  but becomes the smallest step.
- A swipe that scrolls the page changes nothing, even if it starts on a slider. A finger sets a
  slider when it lifts after a tap, or once it has gone sideways. The mouse and the keys set it at
  once.
- A ◇ changes only its own layer, and a drag's label names that layer and its thickness. However
  thin the layers are, no ◇ hides another, since one that would is moved to the right.

### Saving and comparing

- Undo doesn't outlast a reload, and a browser that's killed can lose its last minute of saves.
- Tabs share the plans, and each change is made to the newest save. If two tabs change the same
  thing, such as the crew, the later one wins.
- The comparison counts each plan's rainy weeks without naming them, so two plans with rain in
  different weeks can look alike there and have different deadlines.

### How things are shown

- Each figure and each date stays on one line, in the headline and in the comparison.
- A tray that's partly full is shown as one. A heap, a layer or the machine's share that has any
  soil is shown as at least 0.1 m³.
- The heap stands on solid ground, clear of the opening. Nothing runs through the note that there's
  no room to dig, or veils the pinned plan's line. Idle people and days past the end have tints of
  their own, which the legend names. The key's days stand apart from its margins, and the charts'
  mark for a halt is clear of the deadline's.
- On a phone, the controls for the opening, the crew and the season come before the plates. At a
  width of 390 px, the section's lettering is at least 11 px, and the key needs no scrolling
  sideways.
- The page is always light, like paper.

## What is proved, and what is only tested

### Proved

These hold for every plan, and for every day of the season that the page shows, halted or not.

- **The three rules that must always hold are proved.** Trays and record sheets balance as the soil
  does, and the people on each job and the idle add up to the crew. Every plan that meets the third
  rule is said to fit, and no other is. (works.stet, season.stet)
- Each day is worked once, with that day's weather and the plan's split and rates, and keeps the
  order of work. Each job gets just as much done as its people can do, unless the work runs out, and
  only the machine adds to that. Nobody is kept on a job at which nothing gets done.
  (day_rules.stet, season.stet)
- The sides step in, and the trench never widens. Each layer's volume is right to within a liter,
  and those roundings don't pile up. The floor has the area of the trench's lowest centimeter.
  (trench.stet, plan.stet)
- The days to spare, or up to 30 days over, are counted to the right evening. The verdict is the
  same under "Work on" and "Call a halt". (season.stet, verdict.stet)
- **The deadline is the latest start that leaves enough dry days** for all the spoil. That's the
  spoil of the whole planned trench, even in a late plan, or just what was dug if a halt is called.
  It's missing only if no day will do, or the trench is left unopened. The dry days in its note are
  enough, and one fewer is too few. With room at the floor and no halt called, a plan fits just when
  its backfilling starts by the deadline. (deadline.stet)
- **A halt has everything that was dug recorded and put back by the last evening, and no later halt
  would.** A halt or an unopened trench is advised just when the rules above say so. The halt names
  the layer that's being dug that day, the floor is still buried, and the closing day is the first
  on which the trench is closed. The season only changes if that advice is taken. Then the days up
  to a halt are unchanged, and nothing is dug after it. (halt.stet, season.stet)
- The machine only works on its own day, and only if the crew is backfilling. It then puts back all
  that the crew leaves, up to its rate. (backfill.stet)
- **A plan fits at every thickness of a layer from its thinner margin to its thicker one.** A
  centimeter beyond either, it doesn't fit or is past the model's limit, and the reason that's given
  is right. Every plan that fits has margins, and no other does. The warning that the floor shrinks
  comes just when it should, with the right centimeter and floor. (margins.stet)
- Plate III tries every opening in whole meters. Each gets the floor and the outcome that the
  headline would give it, and a late one gets any halt that its season would call. Given those
  openings, the advice picks one that fits and has the most floor, if any fits. (openings.stet)
- Working out a season, its halt, its deadline, a margin or Plate III's openings always ends, and
  never panics.

The proofs are about the model's own numbers, in which a day is the number of a working day, and
people are counted but not named. They don't say that its assumptions are true of any real site.
They don't rule out a panic in the rest of the page, where indexes and ranges that the compiler
can't settle are checked at run time. A saved plan is checked as it's read, to see that it's within
the model's limits, and that its layers' ids differ.

### Only tested

The page tests read the figures and drawings back, on the JavaScript that ships. One of them uses
the largest trench, and one follows the example above.

- Turning a working day into a date is only tested, the deadline's included, and so is naming the
  weekdays.
- Tests check the depth on each evening, the day on which the floor is bare, and which days are a
  layer's. They also check the floor's length and width, and the depth at which the sides close in.
- Tests check a halt's depth, whether that's the foot of its layer, and that a halted season starts
  backfilling by its deadline. They also check that a called halt reaches the charts and Plate III.
- Tests check that, for a crew that works on, hiring a machine changes no day before its own, and
  never leaves a larger heap or an earlier deadline.
- Telling when a crew can't finish is only tested, and so is who joins or leaves which job when the
  crew's size changes.
- Tests check that the model is given the plan on the screen, that Plate III's advice is given all
  the openings, and that the days to spare in the advice are its opening's.
- It's proved that a number which a field takes is in that field's range. Tests check that the range
  suits what the field sets, how the number is read, rounded and stepped, and whether there's a
  message.
- Tests check when a typed first day is taken, and that a scroll is told from a tap or a drag. Their
  phone is Chromium's emulation, and a pick from the calendar is only imitated.
- It's proved that any two ◇ in one column are at least a given depth apart, and that ten need no
  more than ten columns. Choosing that depth and drawing them are only tested. (section_layout.stet)
- It's proved that rounding to tenths gives the nearest, except that an amount above zero never
  becomes 0.0 (figures.stet). All else that the page rounds, says, draws, edits, saves and undoes is
  only tested, and that includes keeping figures and dates on one line.

The tints have only been judged by eye.

## Where things are in the code

    stet prove && stet test    # checks the claims, and runs the tests
    stet release               # writes the site to site/dist

The code is in site/src, where a module's tests and styles have its name. site/style.css has the
styles that several views share. The model has no vars or views, and reads best in this order:

| Module | What it has |
|-|-|
| trench, calendar, crew, plan | These are what the director chooses or assumes. Each range is written once, in its type, and limits reads it from there. |
| works, backfill | These work one day, and share its backfill between the crew and the machine. |
| day_rules | This says what a day's work has to be. It's only for claims, and shares no sums with the code. |
| diary | This strings the days together. |
| verdict, halt | These say whether a plan fits, when to halt, and how the season ends. |
| season | This ties a plan to its diary, its verdict and its ending. |
| deadline, readings | These give a season's deadline, and the depths and days that the drawings need. |
| margins, openings | These search the thicknesses for the key, and the openings for Plate III. |

The longer lemmas are in site/src/proofs. The state is in desk, which has the plans, and in
attention, which has the day and the layer that are being looked at. app.stet lays out the views,
and wording has most of what they say about a season. Every number is typed in number_field, and
every slider goes through sliding, which keeps a scroll from setting it.

The tests share three files. samples.tests has plans, visits.tests has steps such as `enter` and
`save_plan`, and shown.tests reads the headline and the tables by name.

The page uses Stet's look, icons, data_table, sortable, undo, range_slider, dialog, toasts and
tooltips. These parts were left:

- The layer editor doesn't use data_table, since its rows are dragged into order by sortable. Nor
  does Plate III, which is a map and not a list of records.
- There are no tabs or panes, since the section and the charts have to be seen together, at any
  width.
- The section doesn't use zoomable, since it scales itself to fit, and a drag on it sketches a
  layer.
- There are no shortcuts, since the few commands all have buttons.
- The browser's own number field drops a comma or a slash without a word. So the page uses text
  fields, which have no spin buttons for the mouse.
