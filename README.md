# Sightseeing Bus Counts

A guide's on-and-off counter for a circular bus route. It repairs miscounts from occasional head
counts, charts the load around every lap, and shows where an extra bus could most usefully join.

It's a web page with no server, written in Stet. Stet's pages are experimental, and this one has only
been tried in Chromium.

## Using it

The page opens on a sample day, which you can play with. **Start your own** sets up your route.

1. At each stop, tap riders **Off** and **On**, and anyone **Left at the curb**. Two thumbs can count
   at once. Tap **Next stop** as you pull away. If the route has **We only leave people when full**
   ticked, a stop where you left anyone then corrects the loads, and is marked **Full**.
2. When traffic allows, make a **Head count**. You see how it will be spread, and every figure that it
   would change, before you save it.
3. Pick a lap on the chart to see its ring and its table. The table's last column adds, changes or
   removes a head count after the event, and lap 1 has the riders **Aboard at the start**.
4. The next panel says where an extra bus should join that day, on every lap or for just one run.
5. **New day** keeps the day that it ends. **The plan** says which few runs are worth booking, from
   today and the **Kept days** that you tick.

The day is saved in the browser at every tap, or else a warning stays by the counter. The page opens
with no signal once it has been loaded. Days are kept only in this browser, and go if its site data is
cleared, so **Download** any that you can't do without. Undo goes back 200 steps, until the page is
reloaded, a kept day is deleted or another tab changes the day. `?` lists the keys.

    stet run --watch    # serves it at http://127.0.0.1:8080
    stet test           # runs the tests
    stet prove          # proves the claims
    stet release        # writes the site to site/dist

## Its rules

From the brief:

- Corrected loads are whole numbers, are never negative, and match every head count exactly.
- A discrepancy is spread over the stops since the previous head count, with more on the busy ones,
  and never changes an earlier stop.
- Riders still aboard carry into the next lap.
- The original taps stay visible.

Where the brief is silent:

- **Busy** means taps on plus taps off. Shares are rounded by largest remainder, and a tie goes to the
  later stop. If there were no taps at all, the stops share alike. This rounding never favors a
  quieter stop, but it can leave a load a few riders off between counts: 6 missed riders over 12
  equally busy stops all go on the last 6, so the load halfway is 3 too low.
- **A load** is what's aboard on leaving a stop. The order of the taps at one stop doesn't matter.
- **If the spread would take a load below zero,** the bus is taken to have been empty at the lowest
  point of the rounded spread, or the first of them in a tie, and each side of that is repaired by
  itself. Exact shares might have put that point at another stop, or left a rider aboard.
- **Since the latest head count,** there's a repair only if the taps would have the bus leave a stop
  with fewer than nobody: more were tapped off there than arrived aboard and were tapped on together.
  With 4 aboard and 3 tapped on, 6 off leaves 1 and 7 off leaves 0, with no Fix. 8 off leaves 0, and
  one rider is added.
- **A day takes the date on which the bus first pulls away,** by Next stop or a head count. Until then it
  has the date on which it was started. After that its date never changes, even past midnight, unless
  you undo that departure. The sample has none.
- **A head count is made between stops.** If the current stop has taps, the count comes after it and
  moves the counter on. Otherwise it comes before it. A count that's added, changed or removed later
  also changes the stops after it, up to the next count.
- **A head count's preview** shows how it's spread, and then the Fix and Load, before and after,
  wherever either would change, or says that none would. Remove shows the same, and asks first.
  Nothing changes that wasn't shown. A stop that the count itself moves the counter on to isn't listed,
  and begins with the riders who were counted.
- **The riders aboard at the start** are the day's first count. Lap 1 shows them, and they can be
  changed at any time but not removed. Their preview lists every stop up to the next count, changed or
  not. Mending them changes no tap, nothing after that count, and never moves the counter.
- **If a head count has just moved the counter on,** and your very next change to the day is Next stop,
  the page asks once whether to stay or leave with no taps. Staying is the default, and Leave can't be
  pressed for the first moment, so a double press can't choose it. Undo, Redo and another tab's change
  count as changes, and a reload forgets to ask.
- **Next stop does nothing if it moved the counter less than half a second ago,** and the day hasn't
  changed since. That goes for its button and its key, and after Leave in its question too.
- **Two thumbs can be down at once** on the tallies, Next stop, Undo and Redo. Each acts once, in the
  order in which they lift, so long as neither slides. Scrolling and pinching do nothing.
- **Stops that share a name,** ignoring case, are each named with their number, as in "Central
  (stop 4)", except where the number is already beside the name. The route's form has them as typed.
- **The seats don't limit a load,** except at a full stop, since a head count is believed even if people
  are standing.
- **The extra bus** joins empty just behind this one, serves a number of stops that you choose, and
  takes whoever was left until it's full. Nobody is assumed to get off it. In a tie, it joins where
  more people were left, whether or not they'd all fit, and then at the earlier stop. Someone who's
  left on two laps counts twice.
- **The chart follows the bus** unless you pick an earlier lap. Your pick stays until that lap has gone
  or become the latest, whether by Undo, a new day or another tab.
- **The curb table** keeps each stop's name, All day and Join here in view, from a width of 360 up. The
  laps scroll between them.
- **Escape asks before it drops** a new day or a route that differs from how its form opened. Cancel
  and a reload don't ask.
- **Start your own** replaces the sample without asking. Undo brings it back.
- **If another tab changes the day,** a head count or a change of route that's being typed is dropped.
  A tab that slept through the change finds out when you next save or download, and New day then has
  to be pressed again.
- A route has 2 to 60 stops, and a count is at most 999. Once counting has begun, stops can be
  renamed, but not added, removed or moved.

Saving:

- **The page never shows counts that a reload would lose without saying so.** While today isn't saved,
  a warning below the counter offers its download, and a sign covers the picture of the bus. No button
  moves. The warning can't be dismissed, and goes once the day is saved, or once what wasn't saved has
  been undone. When there's room, your next change saves everything.
- **If another tab changes the day while this one has unsaved counts, the day that's saved stands.**
  This tab takes it up at once, or at your next press if it was asleep, and every tap is then saved
  again. It says so, and offers its own counts as a download until you drop them or reload. If the
  storage has just been cleared, there's no other day, and this tab's is saved.
- **The ticks and the extra bus's settings** only get a notice at the foot of the window if they can't be
  saved. If another tab then saves its own, those stand, and nothing more is said.

Full stops:

- **We only leave people when full** is a box in the forms for the route and for a new day. It's off at
  first, in the sample, and in every day that was saved or kept before there was a box. New day carries
  it on, as it does the seats, and each kept day goes by its own box and seats.
- **With it ticked, a stop where anyone was left is a full stop,** once the bus has pulled away. The bus
  is taken to have left it with as many riders as it has seats. The stop that the bus is still at doesn't
  count yet, and nor does the one that a kept day ended at.
- **The difference from the taps, up or down, is spread as a head count's is,** over the stops since the
  last head count or full stop, and counting goes on from there. So wherever the rules above have a
  spread, a repair or a preview begin or end at a count, it does so at a full stop too.
- **A head count at a full stop is believed over the seats,** since loads match every head count. If
  you remove it, the stop goes by the seats again.
- **The lap's table marks a full stop Full.** If you counted heads there, it does so only if the count is
  at least the seats.
- **A full stop isn't a count that you made.** The spreadsheet's Head count column, the charts' head
  count marks and "stops since the last" leave it out. The spreadsheet has no column for it.
- **Changing the box or the seats** reworks all of today's figures, and is one step of Undo.
- **With the box off,** people left at the curb make no difference to a load. On or off, it changes no
  tap, and nothing in the advice or the plan.

Kept days:

- **No day is lost, doubled or altered by being kept,** whatever Undo, a reload or another tab does.
  Only deleting it removes it.
- **New day keeps the day that it ends,** unless that's the sample, or is at its first stop with no taps.
  Undo makes it today again and takes it off the list, and Redo keeps it again. If the browser can't
  store it, New day or Redo says so and changes nothing.
- **The list is newest first,** by the order in which days were kept. They may share a date.
- **An opened day** shows its charts, tables and own advice under a banner, from lap 1, and can't be
  changed. Its advice goes by the extra bus's settings, and by that day's seats until you set Its seats.
  The counter, the buttons at the top and
  the plan stay today's. It closes at a reload or New day, or once it's off the list.
- **Deleting** asks first. Undo then starts afresh, and does so in every other tab unless the storage is
  full.

The plan:

- **A day can be ticked** only if it has as many stops as today's route. Until you choose, it's ticked
  if its stops' names are today's too, in order and ignoring case. Today's tick is **Include today**.
- **A tick that you put on by hand** holds only while today's stops have the names that they had then, in
  order and ignoring case. On any other route, that day goes by its own names. A day that you untick
  stays unticked on every route.
- **Only your latest choice for a day counts.** It stays with its day, even while that can't be ticked,
  and isn't a step of Undo. Of the choices that were saved before ticks had a route, only the unticks
  are kept.
- **You can spare 1 to 12 runs a day,** at first 3. The extra bus's seats and stops served are today's.
  They're set in the plan's panel whenever today's own advice isn't on the page.
- **A run** joins empty at one stop on one lap, the same on every day, and picks up as it does in a
  day's own advice. Nobody waits at a call that was never reached.
- **Days are lined up by lap and stop, and not by the clock.** If one day began an hour late, its lap 2
  is still planned with the others' lap 2. Each run's earliest and latest departure show how far apart
  they were. Those are times of day, so one after midnight counts as early.
- **The plan is the set of runs that picks up most,** with no more than you can spare, and no two that
  serve the same call. A run serves all its stops, even once it's full. Ties go to fewer runs, then to
  more people left at the joining calls, then to the earlier first run, second run and so on. It never
  picks up more than were left.
- **The plan uses today's names.** Its spreadsheet has each day's own rows and names, oldest first.

## Its limits

- A day that's deleted while the storage is full stays listed in another tab, where Undo can bring it
  back.
- Once "Its seats" is set, even on the sample, it can't go back to following the route's. Until then, an
  opened day's advice uses that day's seats.
- A day that hasn't begun counts in the plan, unless Include today is unticked.
- A head count's verdict goes by the taps alone, so it can differ from the counter.
- A full stop's spread can put an earlier stop over the seats.
- Head count does nothing while the other thumb is down. If one of two thumbs slides, neither is counted.
- Only Undo mends the taps of a stop that's been left. A forgotten Next stop shifts every later stop.
- A download can't be read back in.

## What's proved

These rules hold for every input, whenever the calculation finishes. They're about the figures that are
worked out and the changes that can be made to a day. Showing and saving them is only tested: see
"Where the proofs stop", below the tables. The last column names files in site/src.

A *stretch* is the stops after one head count, up to the next or to where the bus is now. Here a full
stop with no head count is treated as a head count of the seats. A stop's *correction* is its Fix.

| The loads | Where |
|-|-|
| Every load is a whole number, is at least zero, and equals the head count wherever there's one | repair, report |
| With the box ticked, the bus leaves a full stop with as many riders as seats, unless you counted heads there. Just those stops are marked Full, apart from any where your count found a free seat | full, report |
| With the box off, the loads go by the taps and head counts alone, and no stop is marked Full | full, report |
| Each stretch is repaired by itself. Taps and counts after a head count change no load up to it, and those before it change no load after it | repair, report |
| Each load is the one before, plus the stop's own taps and its correction. A lap begins with the load that ended the last | report |
| "Taps alone" is the riders at the start, plus the taps since | report |
| "At the fullest" is the highest corrected load, or the riders at the start if that's more | report |
| Each stop's correction is its share of the discrepancy, by its taps, rounded as is said above. With no taps at all, the stops share alike | shares, stretch |
| The exception is when that would take a load below zero. The bus is then taken to be empty at the first lowest point, and each side is repaired in the same way | emptying |
| The repair adds and takes off as few riders as it can, while matching the head count with no load below zero. Taps that already do that are left alone | emptying |
| The bus is only shown as empty where the taps give zero or less, counting on from the last head count or back from the next | stretch, reckoning |
| Any two corrections in a stretch go the same way, the busier stop's is at least as large, and they're in the ratio of the stops' taps, give or take a rider each. That's waived only if the bus was taken to be empty between the two, where the taps, counted on or back, give less than zero | stretch, fairness |

| The record | Where |
|-|-|
| No tap, Next stop, head count or change of route alters the taps or the time of a stop that the bus has left, or moves the counter on by more than one stop | day |
| Once the bus has left a stop, the number of stops is fixed | day |
| The first departure, by Next stop or a head count, gives the day that moment's date, unless it's the sample. No other tap, Next stop, head count or change of route alters the date | day, change |
| Of those four, only a tap changes a tally. It changes just its own, at the current stop | day, change |
| Adding, changing or removing a head count changes no tap, no other count, no earlier time of leaving and nothing in the route. It moves the counter on only if it comes after the current stop | day, change |
| No tap, Next stop or change of route alters a head count or makes one up. The box and the seats are part of the route | day, change |
| Next stop, a head count and a change of route are each carried out if they fit the day | change |
| A head count's preview lists every stop of its stretch, with the corrections that saving it gives, and they add up to its discrepancy. Saving changes no load or correction before that stretch | finding, sameness |
| When a count is added, changed or removed, the table of changes has every stop whose Fix or Load would change, before and after. Saving gives just those figures. Only the table for the riders at the start lists a stop that wouldn't change | effect |
| Mending the riders at the start changes no tap, doesn't move the counter, and changes no Fix or Load after the next head count or full stop | effect |
| "Stops since the last" goes back to your own last head count, past any full stop | finding |
| A stop is named with its number exactly when another stop has the same name, ignoring case | label |
| A lap that you pick on today's chart is a finished one, and stays the same lap as counting goes on | pick |

| The extra bus | Where |
|-|-|
| A run picks up just what a bus would that took whoever was left, stop by stop, until it was full. A day's pickups are the sum of its runs | relief |
| There's advice exactly when someone was left behind. No other stop or single run has more pickups than the one that's advised, and ties go as is said above | relief, advice |
| The advice's total is everyone who was left. The extra bus picks up at least one of them, and never more than all of them | advice |
| The box makes no difference to the extra bus, to a day's advice and its table, or to what the day adds to the plan | full |
| The curb table has the people left at each stop on each lap that reached it. Its rows add up to their totals, and those to the day's | advice |

| Kept days and the plan | Where |
|-|-|
| The copy that's made to keep a day is exactly that day, and counts as newer than the others that the tab has read | kept |
| The list has each stored day that the tab has read, once and in the order that they were kept, apart from the one that's today | kept |
| A kept day can be ticked exactly when it has as many stops as today. Unless you unticked it, it's then ticked exactly when today's stops have its names, or the names that you ticked it for, in order and ignoring case | tick |
| At each stop on each lap, the people left, a run's pickups and the days on which it picks up anybody are the sums of each day's own. Nobody waits where a day never got to | pool, pooling |
| The plan's runs are in order, are no more than you can spare, and never serve the same stop on the same lap. No other such set of runs picks up more, and ties go as is said above | runs, run_sets, plan |
| The plan's total is the sum of its runs, out of everyone who was left on those days, and is never more than that | plan, pooling |
| There's a plan exactly when joining at some stop would pick somebody up. No stop picks up more on every lap than the one that it names, and ties go as in a day's advice | plan |

| What can save | Where |
|-|-|
| Nothing is saved but by a tap, Next stop, a head count, a change of route, New day, Undo, Redo, Delete, a day's tick, a setting of the extra bus or the plan, giving today its hidden id, or catching up with another tab after a failed save | app |
| A tap is of one rider, and only comes from a tally's buttons or the keys | app |
| Of the page's controls, only a head count's dialog can ask to save one, and only Remove's question can ask to remove one | app |
| Only the form for a new day starts a day, and only New day and Redo store a kept day | app |
| A kept day is only removed by Delete, after a yes, or when today is replaced, as by New day, Undo or Redo | app |

Where the proofs stop:

- **That the page shows these figures is only tested.** No claim says what's drawn, or which day and
  settings the page hands to a calculation.
- **That each action saves the right thing is only tested.** The last table says which actions can
  save, and rests on Stet's experimental model of a page. It doesn't say which change an action makes,
  or which kept day it stores or removes. So it's only tested that no kept day is lost, that Undo and
  Redo bring back the day just as it was, and that a head count changes only as its dialog showed, even
  if another tab has changed the day meanwhile.
- **A day's date and times** are read from the device's clock, and no claim says that they're right.
  That Undo and Redo take the date back and on is only tested.
- **A corrected load is an estimate.** Nothing proves how many were really aboard between counts, or
  that the bus really was empty. Several repairs can move equally few riders, and some of those may
  never show an empty bus.

## What's only tested

- All that the page shows: the counter, the head count's preview, the day's totals, both tables,
  the drawings and the spreadsheet. Page tests read them back against a day that was worked out by
  hand, and compare each kind of preview with the laps' tables on random days.
- That the forms save the box, that New day carries it on, and that it's off in a day that was saved or
  kept before. Also that the table draws each Full mark, and that the spreadsheet and the charts show only
  your own head counts.
- Which presses Next stop ignores. Presses at random intervals are compared with the rule.
- When the chart lets go of a picked lap, when Next stop and Escape ask, and where a label is used.
- What each tally, Next stop, Undo and Redo does, however fingers overlap, and which leg a head count is
  put on. The touches are emulated.
- Saving, Undo, two tabs at once, the forms and the keys. Shuffles of the guide's steps are compared
  with a plain tally sheet after each step.
- That counts which a reload would lose are owned up to. Random steps in two tabs, with the storage full
  at times, compare each tab with what's saved. A real full quota and a real second tab were tried by
  hand.
- That no day is lost, doubled or altered by being kept. Random steps in two tabs, with the storage
  full at times, are compared with a plain ledger. A real full quota, and two real tabs that press within
  milliseconds, were tried by hand. Such a tap in another tab can cancel New day, and the day goes on.
- That a tick is saved with today's names and replaces the choice before it, and that an earlier version's
  unticks are kept.
- Which days the page gives to the plan, each run's departures, an opened day and the spreadsheet of
  the ticked days. The plan is also compared with a model that tries every set of runs.
- That stops can't be moved once counting has begun, since to a day that's just a renaming.
- Fitting a phone, which takes in the curb table, the Full marks, a year of kept days and keeping times
  on one line, and opening with no signal. That last test is in a simulated browser, and the built site
  has been tried by hand in Chromium, with its server stopped.

A route's 2 to 60 stops, and the limits of 999, are checked at run time as a form or a saved day is
read.

The repair is also compared with a plain model of its rules. `slow/plant_mistakes.py` plants about a
hundred mistakes, one at a time, and fails unless a test or a claim catches each. It takes about twenty
minutes, so the gate doesn't run it.

## The code

The rules are in files with no vars or views: `visit`, `route`, `day` and `change` are what's recorded,
`full`, `shares`, `stretch` and `repair` correct it, and `report`, `finding`, `effect`, `label`, `pick`, `relief`
and `advice` work out what's shown. `kept` orders the kept days, and `tick`, `pool`, `runs` and `plan`
plan from them. `reckoning`, `fairness`, `emptying`, `sameness`, `pooling` and `run_sets` are only for
proofs. `state`, `shelf` and `planner` hold the page's state, `saving` recovers from a failed save,
`fingers` notices touches that overlap, and most of the rest are views, with their styles beside them.

Each kept day is a file of its own in the browser, named by the day's id. New day stores that file first,
and then saves the new day. A stored day only counts as kept while it isn't today, so a reload between
the two changes nothing.

Of Stet's own parts, it uses the look, data_table, sortable, undo, dialog, tabs, shortcuts and icons.
It leaves out toasts, since one would cover the counter's buttons and Undo is always in view. Today
doesn't use the storage's own notice of a failed save, since that can be dismissed. It also
leaves out menus and tooltips, since the few buttons all fit and a phone has no hover. There's no part
for charts, so those are drawn here. Escape and Delete ask by `dialog.confirm`, but Remove and Next stop
have dialogs of their own, since it can't hold a table or keep a button out of use. Kept days don't use
`storage.records`, which shows a change before it's on disk.
