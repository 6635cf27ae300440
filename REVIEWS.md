# Reviews

## 2027-01-09, at 2695dc6

Unless it says otherwise, a case is on Quay, Castle, Zoo, with 20 seats, 4 aboard at the start and
"We only leave people when full" ticked.

### One bug

**A day gets the wrong date if New day was pressed the evening before.** That's a natural time to press
it, since it's the only way to keep the day that has just ended.

- **Input:** At 6 PM on January 11, press New day and Start counting. At 9 AM on January 12, open the
  page, tap 10 on and press Next stop. That evening, press New day again.
- **Right answer:** The kept day is "Jan 12, 2027, 9:00 AM". Every tap was made on the 12th, and the
  list gives a day's date and first departure as one moment, by which the guide picks days to plan from
  or delete.
- **What it did:** The list and the banner say "Jan 11, 2027, 9:00 AM", when this day hadn't begun. Its
  spreadsheet is bus-counts-2027-01-11.csv. In a second try, the ticked days' spreadsheet had the
  evening's date in its Date column too. The top of the page shows the old date all day, but there's no
  warning, and no form can change it. A guide who always does this has every day after the first
  dated as the working day before it.

### For the owner to decide

None of these is counted as a bug, but each was seen, and could hurt.

1. **A failed save is mentioned only once.** With the browser's storage full, dismiss "Your changes
   couldn't be saved" and count six more stops. Nothing more is said, and a reload goes back from lap 3
   to lap 1. Should the warning stay while the day is unsaved?
2. **A full stop can put an earlier stop over the seats.** Tap 14 on at Quay, 10 off at Castle, and 2 on
   and 1 left at Zoo, and pull away. The taps never pass 18, but Quay's load and "at the fullest" are 23
   on a bus of 20 seats. That's the ticket's spread, but the office may ask why.
3. **Two kinds of stop still show free seats beside people who were left,** as README.md says. Tap 10 on
   at Quay, and 4 on, 1 off and 3 left at Castle. Press New day there, and the kept day has a load of 17
   and no mark, for good. Or make a head count of 18 there, and it has 18 and no mark.
4. **An opened day's advice may be for another extra bus than the one that's shown as set.** Keep a day
   of 10 seats that left 15 at Quay, and start one of 20 seats. "Its seats" shows 20 and the plan picks
   up 15, but the opened day picks up 10, and says that its bus has 10 seats. README.md says that it's
   the bus "as that's set now", which is so only once "Its seats" has been changed by hand.
5. **Next stop and Undo do nothing if the other thumb is still on a tally.** The rider is counted, but
   the counter stays, so the next stop's taps could go to this one. And if one of two thumbs on the
   tallies slides 20 pixels, neither rider is counted. At 10 pixels, both are. These were emulated touches.
6. **Kept days can't be put back.** Clearing the site's data removed all three that were kept, as
   README.md warns. The page can't read its own downloads, so the plan then starts from nothing, as it
   would on a new phone.

Three more gaps are as README.md says, and the owner has already settled them: rounding puts 6 missed
riders on the last 6 of 12 stops, Start your own drops taps made on the sample, and the plan lines up
days that began hours apart.

### What was tried, and held

All of it was on the built site, in Chromium.

- 450 random steps of taps, head counts, the box, the seats, Undo, New day and reloads. At 90 points,
  the ticked days' spreadsheet matched a model written from README.md, and the plan's total matched a
  search of every set of runs.
- The ticket's cases 1 and 2, its Full marks at a width of 360, and previews of mending the start and of
  adding and removing a count at a full stop.
- Double taps on Save count and Start counting, odd numbers, names in Arabic and Japanese, names that
  look like markup or a formula, and three time zones.
- Two tabs, one of them frozen; the browser killed and reopened; a real full quota; no server; and
  deleting the only day on the list's last page while it's open.
- Days saved by the version before the box, which open with it off. A tap in a tab that still had that
  version said that it couldn't be saved, and left the box ticked.
- 60 stops by 24 laps, with every stop full or the taps far below zero. A tap took about 50 ms at worst.

## 2027-01-09, a second review, at 08bf73a

This one looked where the first didn't. The code is the same, so the first one's bug is still open.
Unless it says otherwise, a case is on Quay, Castle, Zoo, with 20 seats, 4 aboard at the start and the
box off.

### Two bugs

Both are rare, since each needs two tabs and a spell of full storage. Here a script filled the site's
`localStorage` to its real quota, and later took out what it had put in.

**1. A tab can stop saving though there's room again, and a reload then loses all that it has counted
since.**

- **Input:** Tap 10 on and press Next stop. Fill the storage. Count a stop of 5 on and one of 6 on, and
  dismiss "Your changes couldn't be saved". Free the storage. Open a second tab, tap 1 on there, and
  close it. In the first tab, count six stops of 2 on each, and reload.
- **Right answer:** The six stops are saved, since there was room for them and README.md says that the
  day is saved at every tap. If the two tabs' days can't both stand, the first tab should say so before
  the guide counts on.
- **What it did:** The first tab counted on to lap 4, with 33 tapped on and no warning. The reload went
  back to Castle on lap 1, with 16 tapped on. In another try, New day said that the storage was "full or
  turned off", when it was neither. Without the second tab's tap, saving starts again and nothing is
  lost, so this is more than the first review's question about the notice.

**2. A day that's deleted while the storage is full can be brought back from another tab.**

- **Input:** Tap 10 on and 2 left at the curb, press Next stop, and start a new day. Open a second tab,
  fill the storage, and delete the kept day there. Free the storage, and press Undo in the first tab.
- **Right answer:** The day has gone from both tabs' lists, and Undo is out of use, as happens when
  there's room. README.md says that deleting is final, and that Undo starts afresh in every tab.
- **What it did:** The second tab said "No days are kept yet", beside "Your changes couldn't be saved".
  The first still listed the day. Its Undo made the deleted day today, with all of its taps. That
  outlasted a reload, and New day kept it again.

### For the owner to decide

None of these is counted as a bug, but each was seen, and could hurt.

1. **A double tap on Next stop skips a stop, with no question.** Tap Next stop twice at Quay, 120 ms
   apart, and leave 6 at Castle. The page says that the extra bus should join at Zoo. Undo is the only
   cure, and it goes at a reload. The dialogs' buttons don't take a second tap that quick.
2. **Unticking and reticking Include today ticks that day for other routes too.** Do so on a day that
   left 9 at Quay, and start a day on Airport, Museum, Beach. The plan says to join at Airport and pick
   up 9, though nobody was ever left there. Without those two taps, the day is left out.
3. **The extra bus's seats outlast the sample, and can't go back to following the route's.** Set "Its
   seats" to 12 on the sample, start your own day with 70 seats, and leave 40 at Quay. The top of the
   page says "picking up 12 of the 40". The 12 is shown further down, and emptying the field doesn't
   clear it.
4. **A head count's verdict can seem to contradict the counter.** With 0 aboard at the start, tap 5 off
   at Quay and 5 on at Castle. The counter shows 5 aboard. A count of 5 is "5 more than the 0 that the
   taps say", and a count of 0 is "just what the taps say". The figures under it are right.
5. **A day that hasn't begun counts in the plan.** Straight after New day, a run that helped on the only
   day counted helps "on 1 of the 2 days", and the ticked days' spreadsheet has a row for the empty day.
6. **A run near midnight gets a span of almost a day,** as README.md says. Departures at 11:55 PM and
   12:05 AM are given as "between 12:05 AM and 11:55 PM".
7. **Two small things at a width of 360.** A day's own advice can still break a time from its AM or PM,
   which the ticket only mended in the plan and the list. And with long names, the lap's table has to be
   scrolled sideways to reach Count.

### What was tried, and held

All of it was on the built site, in Chromium. Touches were emulated.

- About 950 random steps, with routes that change from day to day, opened days, late head counts, and
  runs of up to 60 Undos or Redos. After each, the chart's bars, the ring, the totals and the lap's table
  matched the day's spreadsheet. Its taps, the curb table, the advice, the ticks and each of the plan's
  runs matched a separate model.
- The keys, with the focus on nothing, a slider, a tick box or in a dialog. Escape pressed again and
  again, and the browser's Back, with a route half typed. Odd text in a head count and in "Its seats".
- Double taps on a day's Delete, Remove, Stay at this stop and other dialogs' buttons. Forty quick taps,
  a long press, a second thumb on a button that's out of use, and dragging a stop in the route's form.
- Six locales, in zones from −11 to +14. Plain HTTP, storage turned off, a saved day cut short, coming
  back by Back after another tab's New day, and opening with no signal from a folder, with a query or
  with a fragment.
- 365 and 1,100 kept days of 25 stops by 8 laps, with the processor slowed four times. They were read in
  4 and 12 seconds, a tap took at most 150 ms, and 221,000 rows downloaded in 4 seconds.
- Widths of 320 to 1,280, a phone on its side, and dark mode.
