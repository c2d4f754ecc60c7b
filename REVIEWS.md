# Reviews

## 2027-01-08, at 928a7a7, after the hired machine

### What was tried

All of it was on the built page, in Chromium.

- 1,566 random plans, against a separate, slow model of the README's rules: the verdict, halt,
  deadline, dates, trays, the machine's share, one layer's margins, and Plate III's count and best
  floor. They included seasons of one to seven days a week, leap years, and crews with no diggers or
  no recorders. Every answer agreed.
- Odd numbers and dates, typed key by key. Dragging a layer's foot, its row and the crew's split.
  Pin, swap, start over, Undo and reload. Two tabs, a save cut short, and a killed browser.
- Widths from 320 to 1400 px, with long names and the largest site. No figure or date was split, and
  nothing scrolled sideways at 390 or 1400 px. Ten layers in an 84-day season took about 0.2 s.

### Bugs

1. **A first day that's refused still changes the plan, to a date that she never meant.**
   - Input: from the first plan, in a US English browser, put the cursor on the month of "First day".
     Press the keys `06312027` one at a time, for 31 June, which doesn't exist. Click another field.
   - Right: the date is refused, and the plan stays on Mon 5 Jul, with its deadline of Mon 9 Aug.
     That's what a refused number does. README.md's rule 8 also says that a field isn't saved until
     Enter is pressed or it's left.
   - Seen: the page says "The first day needs a date from 1900 to 2200.", but the first day is now
     **3 June**. The crew works Thursday to Monday, and the deadline is Thu 8 Jul. The message doesn't
     mention the change. Undo takes it back, but after a reload it's there to stay.
   - Likewise, `02292027` leaves 2 February. Pressing only `1` and reloading, with no Enter and
     without leaving the field, leaves 5 January.

### For the owner to decide

None of these breaks a written rule, but each could mislead a director. Each starts from the first
plan.

1. **Days to spare may all be rained off.** The ticket's case 5 reads "Yes, with 5 days to spare",
   though the trench is closed on the last dry day, and only thanks to the machine. No work can be
   done on any of the five. Should only dry days count?
2. **With a machine, the days over and to spare no longer say how much time she needs.** Open
   10 × 6 m, with a machine of 200, and it fits "on the very last day". Set "Days lost" to 4, and it's
   "6 days over", the same as with no machine, though the trench is ready for backfilling on the
   last evening and the machine could clear the heap in a day. Or add a seventh week in place of the
   rain, and it's still "on the very last day", since the machine moves to the new end. Should the
   headline say so, or let the machine come when the trench is ready?
3. **A decimal comma makes a rate ten times too large, with no message.** In a US English browser,
   type `0,4` as the Roman midden's pace. The browser drops the comma, and the page takes 4 m³. It
   says "3 days to spare" and 0 trays unwashed, where 0.4 gives 1 day and 24 trays. Should a comma
   be read as a point, or refused?
4. **A killed browser did lose a save,** as rule 8 allows. A machine's rate that was entered two
   seconds earlier was back at its old value, with no message. Is that still acceptable?

## 2027-01-08, at fb8229b, where the review above didn't look

The code hasn't changed since that review, and its bug with the first day is still there.

### What was tried

All of it was on the built page, in Chromium. The phone was Chromium's emulation, with touch, at
390 px.

- What README.md calls only tested, on 5,834 evenings of 206 plans, against separate sums: the depth
  and the hole as drawn, the soil's caption, each layer's lit days and its days in the key, the day on
  which the floor is bare, its sides, where the sides close in, and the depth of 138 halts. Three
  plans had the largest trench, and the rest were random. All agreed.
- 1,760 random clicks, taps, drags, keys and entries. After every eighth, the plan's fields, figures
  and charts matched those of a fresh tab. Nothing panicked.
- Names with markup, figures, emoji and Hebrew. Three far-apart time zones. Pressing a button with a
  number still being typed. The browser's Back button, after another tab has saved. Getting both plans
  back after starting over. A dark system theme. All held up.

### Bugs

1. **Dragging a layer's ◇ changes another layer, if the two layers under it are thin.**
   - Input: from the first plan, on the phone, make the Burnt daub and the Iron Age yard 15 cm each.
     The ◇ at the foot of the Roman midden is in plain view. Touch its middle, and drag it down 10 px.
   - Right: the midden goes from 50 to 76 cm, which leaves 34 trays unwashed. README.md says of a
     layer, "drag a ◇ to change its thickness", and that ◇ is the midden's.
   - Seen: the midden stays at 50 cm, and **the Iron Age yard goes from 15 to 41 cm**. That's saved,
     and the headline has 15 trays unwashed. The drag's label gives a thickness, but no layer's name.
     Undo takes it back, if she notices before a reload.
   - It happens with a mouse too. At 1400 px, make those layers 5 and 10 cm, and drag the midden's ◇
     down 20 px. The yard becomes 40 cm with 1 day to spare, where the midden should become 80 cm
     with 2. On the phone, with 5 cm each, no part of the midden's ◇ takes hold of the midden.

### For the owner to decide

Each starts from the first plan.

1. **Scrolling on a phone can change the plan.** Swipe straight up, starting near the left end of the
   Length slider. The page scrolls, and the length goes from 8 to 4.5 m and is saved. The same swipe
   on Weeks leaves 2 weeks, and on People leaves 4. The sliders span the screen, and she has to scroll
   past them to reach the plates. This may be how Chromium treats any slider, and no real phone was
   tried. Should a swipe that scrolls leave them alone?
2. **Under "Work on", the headline's halt and its deadline can clash.** Let one person backfill
   0.8 m³ a day. It says "Call a halt on Fri 23 Jul", which is a day of digging, beside "Start
   backfilling by Fri 23 Jul". At 0.4, it says that a halt closes the trench on Wed 11 Aug, beside
   "No day will do". README.md says that the deadline is for the whole planned trench, but the
   headline doesn't. Should it?
3. **Going back to a size of crew doesn't always bring its split back,** though README.md says that it
   does until a reload. Go from 9 people to 12, split them 6 + 5 + 1, and go back to 9. The split is
   4 + 4 + 1 and the plan is 3 days over, where 6 + 2 + 1 had 2 days to spare. Should each size keep
   its own split, or should README.md say that only the last one she chose is remembered?
4. **The comparison doesn't say which weeks are rainy.** Pin the plan, and move the rain from week 3
   to week 6. Both rows read "8 × 6 m", "6 + 2 + 1" and "6, 1 rainy", and no assumption is said to
   differ, yet their deadlines are Wed 4 Aug and Mon 9 Aug. Should it name the weeks?
