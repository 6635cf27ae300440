# Reviews

## 2027-01-09, at 2695dc6

Unless it says otherwise, a case is on Quay, Castle, Zoo, with 20 seats, 4 aboard at the start and
"We only leave people when full" ticked.

### One bug

**A day gets the wrong date if New day was pressed the evening before.** That's a natural time to press
it, since it's the only way to keep the day that has just ended.

- **Input:** At 6 PM on January 11, press New day and Start counting. At 9 AM on January 12, open the
  page, tap 10 on and press Next stop. That evening, press New day again.
- **Right answer:** The kept day is "Jan 12, 2027, 9:00 AM". Every tap was made on the 12th, and the
  list gives a day's date and first departure as one moment, by which the guide picks days to plan from
  or delete.
- **What it did:** The list and the banner say "Jan 11, 2027, 9:00 AM", when this day hadn't begun. Its
  spreadsheet is bus-counts-2027-01-11.csv. In a second try, the ticked days' spreadsheet had the
  evening's date in its Date column too. The top of the page shows the old date all day, but there's no
  warning, and no form can change it. A guide who always does this has every day after the first
  dated as the working day before it.

### For the owner to decide

None of these is counted as a bug, but each was seen, and could hurt.

1. **A failed save is mentioned only once.** With the browser's storage full, dismiss "Your changes
   couldn't be saved" and count six more stops. Nothing more is said, and a reload goes back from lap 3
   to lap 1. Should the warning stay while the day is unsaved?
2. **A full stop can put an earlier stop over the seats.** Tap 14 on at Quay, 10 off at Castle, and 2 on
   and 1 left at Zoo, and pull away. The taps never pass 18, but Quay's load and "at the fullest" are 23
   on a bus of 20 seats. That's the ticket's spread, but the office may ask why.
3. **Two kinds of stop still show free seats beside people who were left,** as README.md says. Tap 10 on
   at Quay, and 4 on, 1 off and 3 left at Castle. Press New day there, and the kept day has a load of 17
   and no mark, for good. Or make a head count of 18 there, and it has 18 and no mark.
4. **An opened day's advice may be for another extra bus than the one that's shown as set.** Keep a day
   of 10 seats that left 15 at Quay, and start one of 20 seats. "Its seats" shows 20 and the plan picks
   up 15, but the opened day picks up 10, and says that its bus has 10 seats. README.md says that it's
   the bus "as that's set now", which is so only once "Its seats" has been changed by hand.
5. **Next stop and Undo do nothing if the other thumb is still on a tally.** The rider is counted, but
   the counter stays, so the next stop's taps could go to this one. And if one of two thumbs on the
   tallies slides 20 pixels, neither rider is counted. At 10 pixels, both are. These were emulated touches.
6. **Kept days can't be put back.** Clearing the site's data removed all three that were kept, as
   README.md warns. The page can't read its own downloads, so the plan then starts from nothing, as it
   would on a new phone.

Three more gaps are as README.md says, and the owner has already settled them: rounding puts 6 missed
riders on the last 6 of 12 stops, Start your own drops taps made on the sample, and the plan lines up
days that began hours apart.

### What was tried, and held

All of it was on the built site, in Chromium.

- 450 random steps of taps, head counts, the box, the seats, Undo, New day and reloads. At 90 points,
  the ticked days' spreadsheet matched a model written from README.md, and the plan's total matched a
  search of every set of runs.
- The ticket's cases 1 and 2, its Full marks at a width of 360, and previews of mending the start and of
  adding and removing a count at a full stop.
- Double taps on Save count and Start counting, odd numbers, names in Arabic and Japanese, names that
  look like markup or a formula, and three time zones.
- Two tabs, one of them frozen; the browser killed and reopened; a real full quota; no server; and
  deleting the only day on the list's last page while it's open.
- Days saved by the version before the box, which open with it off. A tap in a tab that still had that
  version said that it couldn't be saved, and left the box ticked.
- 60 stops by 24 laps, with every stop full or the taps far below zero. A tap took about 50 ms at worst.
