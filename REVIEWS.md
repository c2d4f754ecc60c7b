# Reviews

## 2027-01-08, at 928a7a7, after the hired machine

### What was tried

All of it was on the built page, in Chromium.

- 1,566 random plans, against a separate, slow model of the README's rules: the verdict, halt,
  deadline, dates, trays, the machine's share, one layer's margins, and Plate III's count and best
  floor. They included seasons of one to seven days a week, leap years, and crews with no diggers or
  no recorders. Every answer agreed.
- Odd numbers and dates, typed key by key. Dragging a layer's foot, its row and the crew's split.
  Pin, swap, start over, Undo and reload. Two tabs, a save cut short, and a killed browser.
- Widths from 320 to 1400 px, with long names and the largest site. No figure or date was split, and
  nothing scrolled sideways at 390 or 1400 px. Ten layers in an 84-day season took about 0.2 s.

### Bugs

1. **A first day that's refused still changes the plan, to a date that she never meant.**
   - Input: from the first plan, in a US English browser, put the cursor on the month of "First day".
     Press the keys `06312027` one at a time, for 31 June, which doesn't exist. Click another field.
   - Right: the date is refused, and the plan stays on Mon 5 Jul, with its deadline of Mon 9 Aug.
     That's what a refused number does. README.md's rule 8 also says that a field isn't saved until
     Enter is pressed or it's left.
   - Seen: the page says "The first day needs a date from 1900 to 2200.", but the first day is now
     **3 June**. The crew works Thursday to Monday, and the deadline is Thu 8 Jul. The message doesn't
     mention the change. Undo takes it back, but after a reload it's there to stay.
   - Likewise, `02292027` leaves 2 February. Pressing only `1` and reloading, with no Enter and
     without leaving the field, leaves 5 January.

### For the owner to decide

None of these breaks a written rule, but each could mislead a director. Each starts from the first
plan.

1. **Days to spare may all be rained off.** The ticket's case 5 reads "Yes, with 5 days to spare",
   though the trench is closed on the last dry day, and only thanks to the machine. No work can be
   done on any of the five. Should only dry days count?
2. **With a machine, the days over and to spare no longer say how much time she needs.** Open
   10 × 6 m, with a machine of 200, and it fits "on the very last day". Set "Days lost" to 4, and it's
   "6 days over", the same as with no machine, though the trench is ready for backfilling on the
   last evening and the machine could clear the heap in a day. Or add a seventh week in place of the
   rain, and it's still "on the very last day", since the machine moves to the new end. Should the
   headline say so, or let the machine come when the trench is ready?
3. **A decimal comma makes a rate ten times too large, with no message.** In a US English browser,
   type `0,4` as the Roman midden's pace. The browser drops the comma, and the page takes 4 m³. It
   says "3 days to spare" and 0 trays unwashed, where 0.4 gives 1 day and 24 trays. Should a comma
   be read as a point, or refused?
4. **A killed browser did lose a save,** as rule 8 allows. A machine's rate that was entered two
   seconds earlier was back at its old value, with no message. Is that still acceptable?
