# Will We Reach the Bottom

A web page that models one digging season, for a director who has to decide how large a trench her
crew can dig, record and fill in. It has no server. It's written in Stet, whose pages are
experimental, and it has only been tried in Chromium.

    stet run --watch    # serves it at http://127.0.0.1:8080, with Node 22.15 or later
    stet prove && stet test
    stet release        # writes the site to site/dist

## The owner's rules

1. **The key says how much thinner each layer could be,** beside how much thicker. For that layer
   alone, it's the most whole centimeters that can come off with the plan fitting at every thickness
   on the way, and may be 0 cm. It ends when time runs out, since a thinner layer lifts those under it
   into broader steps, or at the model's limit of 5 cm. A plan that doesn't fit has neither margin.
   Plate III advises the opening with the most floor, and gives its days to spare.
2. **The key warns where the floor shrinks.** If any thickness within a thicker margin bares less
   floor than the plan does, that row gives the first such centimeter and the floor that's left there.
   The margin doesn't stop there.
3. **Rain takes a week's first days.** Later rain can bring the backfill deadline forward, and the
   page says so.
4. **An overrun is dry,** even in a week that was marked rainy before the season was shortened.
5. **A week begins on the first day's weekday,** so a crew that starts on a Wednesday works Wednesday
   to Sunday. The calendar's assumptions name the days.
6. **Unwashed trays don't stop a plan from fitting.**
7. **No typed number is rounded silently.** It goes to the field's nearest step, and a message names
   the field and the number that was taken. One that's in range and above zero never becomes zero,
   but the smallest step.
8. **Saving has limits.** A field isn't saved until Enter is pressed or it's left, Undo doesn't
   outlast a reload, and a browser that's killed can lose its last minute of saves.
9. **A late plan's floor is labeled as what it would finish with more time,** in the headline and in
   the comparison. With no diggers, or with no recorders though some sheet is needed, it's the floor
   that this crew can't finish.
10. **The drawings stay readable.** The heap stands on solid ground, clear of the opening. Nothing
    runs through the note that there's no room to dig, or veils the pinned plan's line. Idle people
    and days past the end have tints of their own, which the legend names. The key's days stand
    apart from its margins, and the charts' mark for a halt is clear of the deadline's.
11. **On a phone,** the opening, crew and season controls come before the plates. At a width of
    390 px, the section's lettering is at least 11 px, and the key needs no scrolling sideways.
12. **A plan needs a halt** if its trench wouldn't be finished and closed by the last evening, even
    one whose sides close in. The halt is the latest day of digging after which the trench can still
    be closed in time. The headline gives its date, depth and layer, and the closing date. If no day
    will do, it says not to open the trench.
13. **Up to a halt's evening, every day is worked as usual, and nothing is dug afterward.** The
    recorders finish any sheets due, and everyone backfills from the next dry morning. Soil left in
    the ground, and the floor under it, need no sheets. A bare floor needs all of its own, so a halt
    always comes before it's bared.
14. **"If time runs out" belongs to the plan,** and isn't one of its assumptions. The first plan and
    old saves have "Work on". With "Call a halt", the section, key, charts, deadline and trays are
    the halted season's, which ends on the last evening. The comparison gives the halt, and Plate III
    tints each late opening by its halt's layer. A trench that shouldn't be opened has nothing dug,
    everyone idle and no backfill date.
15. **A halt never makes a plan fit.** The verdict, its days over, the margins and Plate III's advice
    are the same under either choice, and so is any season that needs no halt.
16. **A hired machine comes for one day, the season's last dry one,** with its own driver. It puts
    back up to its rate, on top of the crew's work, which counts first, and nothing on any other day.
    The crew backfills without waiting for it. On a day when it puts soil back, Plate II's caption
    says how much.
17. **The machine's rate is an assumption,** in whole m³ of spoil from 0 to 500. The first plan and
    old saves have 0, which means no machine.
18. **The backfill deadline and its dry days allow for the machine,** and so do the verdict, the halt,
    the margins and Plate III. The deadline is the latest start that gets the whole heap back by the
    last evening. A heap always takes at least one day. With a machine, the note on those days ends
    "with the machine".
19. **A late plan's sentence on how the season ends begins "If the crew works on,"** under either
    choice. A crew with no diggers is told "Nobody is digging." instead, and one with sheets due and
    no recorders "Nobody is recording, so the trench can't be finished."
20. **Each figure and each date stays on one line,** in the headline and in the comparison.
21. **A single comma in a number is a decimal point,** typed or pasted. No field reaches a thousand,
    so it never marks thousands. No typed character is dropped: anything else that isn't a number is
    refused with a message, and changes nothing. The up and down arrow keys go to the next step.
22. **A swipe that scrolls the page changes nothing,** even if it starts on a slider. A finger sets a
    slider when it lifts after a tap, or once it has gone sideways. The mouse and keys do so at once.
23. **A typed first day is taken on Enter or when its field is left,** as one step to undo. One that's
    picked from the calendar may be taken at once. A refused date changes nothing, and its message
    says which day still stands.
24. **A ◇ changes only its own layer.** However thin the layers, none hides another, since one that
    would moves to the right. A drag's label names the layer and its thickness.
25. **The deadline is headed "For the whole trench, start backfilling by"** under "Work on", whenever
    the headline advises a halt, or not opening the trench. Otherwise it's "Start backfilling by".

## Using it

- Set the opening, the crew, its split and the rainy weeks. The headline says whether the plan fits,
  beside the last day on which backfilling can start.
- If the trench would be left open, the headline says when to halt. Set **If time runs out** to
  "Call a halt" to see that season.
- To see what a machine would buy, set **A hired machine backfills**, under "The work".
- **Plate I** is the section. Touch a layer to light up its days in the charts, or drag a ◇ to change
  its thickness. The key says how much thinner or thicker each layer could be.
- **Plate II** charts depth, spoil, unwashed trays and jobs. Pick a day or press play, and the
  section shows that evening.
- **Plate III** tries every opening in whole meters, and names the one that bares the most floor.
- **Pin this plan** keeps a copy, drawn in blue, to compare the next one with.
- The site, Alder Knap, is imaginary, and every rate is an assumption that you can edit lower down.
  None of it is advice on safe excavation. Changes are saved in the browser, and can be undone.

## The rules that it keeps

These are proved for every plan, and for every day of the season that the page shows, halted or not.

The work:

- **Soil dug equals soil on the heap plus soil returned,** on every evening, allowing for each
  layer's loosening. Trays and record sheets balance in the same way. (works.stet)
- **Nobody works two jobs at once.** The people on each job and the idle add up to the crew. No job
  gets more done in a day than its people can do, apart from the machine's share of the backfill.
  (season.stet)
- Each day is worked once, in order, with that day's weather and the plan's split and rates. Each job
  gets as much done as its people can do, unless the work runs out. Nobody is kept on a job at which
  nothing gets done. (season.stet, day_rules.stet)
- No layer is begun until those above it are dug and recorded, and the floor is recorded last.
  Backfilling waits until all that was dug or bared is recorded. Unless there's a halt, it waits for
  all the digging too. (works.stet, day_rules.stet)
- **The machine puts back no more than its rate, and nothing on any day but the season's last dry
  one.** If the crew is backfilling that day, the crew does all that it can, and the machine takes
  the rest of the heap, up to its rate. Otherwise the machine does nothing. (season.stet)
- The sides move in by a step for each wall's height, and the trench never widens. Each layer's
  volume is right to within a liter, and those roundings don't pile up. The floor has the area of the
  trench's lowest centimeter. (trench.stet, plan.stet)

The verdict and the deadline, both in season.stet:

- **A plan fits if there's room at the floor, and a crew that works on finishes the digging,
  recording and backfilling by the last evening.** No other plan fits. The verdict is the same under
  "Work on" and "Call a halt".
- The days to spare, or up to 30 days over, are counted from the evening on which that work is
  finished. Days to spare include any that are rained off. Days over are dry, and have no machine.
- **The last day to start backfilling is the latest that leaves enough dry days** for the whole crew
  and any machine to put all the spoil back. That's the spoil of the whole planned trench, even in a
  late plan, or just what was dug if a halt is called. The date is missing only if no day will do, or
  the trench is left unopened.
- The dry days that backfilling is said to take are enough, with any machine on one of them, and one
  fewer is too few.
- With room at the floor and no halt called, a plan fits if its backfilling starts by the deadline,
  and not otherwise.

The halt, in halt.stet, works.stet and season.stet:

- A halt is needed if working on wouldn't finish and close the trench in time, and not otherwise.
  The advice is then to leave the trench unopened only if no day of digging will do for a halt.
- **After a halt, all that was dug is recorded before any backfilling, and the whole heap is back by
  the last evening. Halting after any later day of digging would miss that evening.**
- The layer that a halt names is the one being dug that day, and the floor is still buried. Its
  closing day is the first evening on which the trench is closed.
- The days up to a halt are unchanged, and nothing is dug after it. If no halt is needed, or none is
  called, the whole season is unchanged.

The margins and Plate III, in margins.stet and openings.stet:

- **A plan fits at every thickness of a layer from its thinner margin to its thicker one,** with the
  other layers as planned. A centimeter beyond either, it doesn't fit, or is past the model's limit.
  Every plan that fits has margins, and no other does.
- The reason given for a margin's end is right. Short of the model's limit, a thicker margin ends
  because the sides meet, if they do, and otherwise because time runs out. A thinner one ends because
  time runs out.
- **If a thicker layer would shrink the floor within its margin, there's a warning.** It gives the
  first centimeter at which that happens, and the floor that's left there. The floor may shrink again
  further on, with no second warning.
- Plate III tries every opening in whole meters. Each gets the floor and the outcome that the
  headline would give it, and a late one gets any halt that its season would call.
- Given those openings, the advice picks one that fits and has the most floor, if any fits.

Working out a season, its halt, its deadline, a margin or Plate III's openings always ends, and never
panics.

### Where the proofs stop

They're about the model's own numbers, in which a day is the number of a working day, and people are
counted but not named. They don't say that its assumptions are true of any real site. They don't rule
out a panic in the rest of the page, where indexes and ranges that the compiler can't settle are
checked at run time.

Checked at run time: that a saved plan is within the model's limits, and that its layers' ids differ.

Only tested:

- Turning a working day into a date, and that includes the deadline's, and naming the weekdays.
- The depth on each evening, the day on which the floor is bare, and picking out a layer's days.
- A halt's depth, whether that's the foot of its layer, and that a halted season starts backfilling
  by its deadline.
- That hiring a machine changes no day before its own for a crew that works on, and never leaves a
  larger heap or an earlier deadline. That with none, the dates and figures are as they were before.
- Finding the figures and dates in a sentence, to keep each on one line.
- Handing a halt that's called to the charts and Plate III, and telling when a crew can't finish.
- The floor's length and width, and the depth at which the headline says that the sides close in.
- Who joins or leaves which job when the crew's size changes.
- That the model is given the plan on the screen, that Plate III's advice is given all the openings,
  and that the days to spare in the advice are its opening's.
- How a typed number is read, rounded and stepped, and whether there's a message. It's proved that
  the number taken is in its field's range.
- When a typed first day is taken, and telling a scroll from a tap or a drag. The phone in those
  tests is Chromium's emulation, and a pick from the calendar is only imitated.
- That no ◇ hides another on the screen. It's proved that any two that are given one column are at
  least a given depth apart, and that ten need no more than ten columns. Choosing that depth, and
  drawing them, are only tested. (section_layout.stet)
- All that the page rounds, says, draws, edits, saves and undoes. The page tests read the figures and
  drawings back, on the JavaScript that ships, and one of them uses the largest trench. One step is
  proved: rounding to tenths gives the nearest, except that an amount above zero never becomes 0.0.
  (figures.stet)

The tints have only been judged by eye.

## What the brief left open

- Work goes by whole days. A layer is begun on a fresh morning, once the one above is recorded, and
  the floor is recorded last. Anyone who has no work in the trench washes, if there's a place at the
  tubs. All the recorders stay in the trench on a day with any sheet to write. Finds can be washed
  from the day after they're dug.
- Newcomers dig, and people leave from the largest group. Only the last split that she chose comes
  back, when she returns to its size of crew before a reload. Every other size is worked out from it.
- Everyone backfills, and the whole heap goes back.
- The machine does nothing if there's digging or recording to do on its morning, since nothing
  unrecorded may be buried. It doesn't come back in an overrun, or at all in a season with no dry day.
- The deadline's dry days are for a start on the deadline, so a crew that starts earlier may spend
  more, and may not need the machine. Their note names the machine even if no day will do, but an
  unopened trench's still says "nothing is dug".
- A late plan is followed for up to 30 more working days.
- A halted season's section still has the planned trench as a broken line, and calls the floor "not
  reached". A pinned plan's outline stops at its own halt.
- The comparison has a column for the halt while either of its seasons is halted.
- A thicker layer pushes those under it into narrower steps, which can save time, and can shrink the
  floor. So a margin may end because the sides meet, and the key says which limit it met.
- The model's limits are 20 × 12 m, ten layers of 5 cm to 3 m, 24 people and 12 weeks.
- A tray that's partly full is shown as one, and a heap, a layer or the machine's share with any soil
  as at least 0.1 m³.
- Tabs share the plans, and each change is made to the newest save. If two change the same thing,
  such as the crew, the later one wins.
- The page is always light, like paper.

## The code

It's all in site/src. The rules have no vars or views, and read best in this order: trench, calendar,
crew, plan, works, day_rules, season, halt, margins and openings. The lemmas are in
site/src/proofs. The state is in desk, which has the plans, and in attention, which has the day and
the layer being looked at. app.stet lays out the views. Every slider goes through sliding, which keeps
a scroll from setting it.

It uses Stet's look, icons, data_table, sortable, undo, range_slider, dialog, toasts and tooltips.
These parts were left:

- data_table for the layer editor, whose rows are dragged into order by sortable, and for Plate III,
  which is a map and not a list of records.
- tabs and panes, since the section and the charts have to be seen together, at any width.
- zoomable, since the section scales itself to fit, and a drag on it sketches a layer.
- shortcuts, since the few commands all have buttons.
- The browser's own number field, since it drops a comma or a slash without a word. So the fields
  have no spin buttons for the mouse.
