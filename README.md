# Sightseeing Bus Counts

This page is for the guide on a hop-on bus that circles all day. You tap riders on and off, note anyone
you leave at the curb, and count heads when traffic allows. The page uses those head counts to repair
your miscounts, charts the load around every lap, and says where an extra bus would help most.

It runs in the browser with no server, and opens with no signal once it has been loaded. It's written in
Stet, whose pages are experimental, and it has only been tried in Chromium.

## Start it, and count a day

Run this in the project's folder, and open http://127.0.0.1:8080.

    stet run --watch

The page opens on a sample day, which you can play with. To count a lap of your own:

1. Press **Start your own**. Type 20 seats, 4 aboard at the start, and the stops Quay, Castle and Zoo.
   Leave the fourth stop blank, and press **Start counting**.
2. At Quay, tap **On** 10 times. Press **Next stop** as the bus pulls away.
3. At Castle, tap 4 **On**, 1 **Off** and 3 **Left at the curb**, and press **Next stop**.
4. At Zoo, tap 5 **Off**. The counter says that 12 are aboard, but suppose that you count 16. Press
   **Head count**, type 16, and press **Save count**.

The counter is now at Quay on lap 2, with 16 aboard. Pick **Lap 1** on the chart, and its table shows
where the 4 missing riders were put. Quay was twice as busy as the others, so it gets twice the Fix.

| Stop | Off | On | Fix | Load | Left | Count |
|-|-:|-:|-:|-:|-:|-:|
| Quay | 0 | 10 | +2 | 16 | 0 | |
| Castle | 1 | 4 | +1 | 20 | 3 | |
| Zoo | 5 | 0 | +1 | 16 | 0 | 16 |

The top of the page says "An extra bus would help most from Castle, picking up 3 of the 3 left behind."

When you've finished, **New day** keeps this day and starts the next. **The plan**, further down, says
which few runs of an extra bus are worth booking, going by the days that you tick. **Download** gives a
day as a spreadsheet, and `?` lists the keys.

## What's proved, and what's only tested

**The arithmetic is proved,** for every input, whenever the calculation finishes. That takes in the
corrected loads, what each change does to the day's record, a head count's preview, the advice and the
plan.

**What the page shows and saves is only tested.** No proof says what's drawn, which day and settings the
page hands to a calculation, or that an action saves the right thing. So it's only tested that no day is
lost, and that Undo, the forms, the clock and two tabs at once behave as they should.

[Its rules](#its-rules) says which is which, rule by rule.

## Its limits

- A corrected load is an estimate. Nothing shows how many were really aboard between counts, or that the
  bus really was empty. Other repairs may move as few riders, and never show an empty bus.
- Rounding can leave a load a few riders off. Six missed riders over 12 equally busy stops all go on the
  last 6, so the load halfway is 3 too low. It can also change where, or whether, the bus is shown empty.
- A head count's verdict goes by the taps alone, so it can differ from the counter.
- A full stop's spread can put an earlier stop over the seats.
- Only Undo mends the taps of a stop that's been left. A forgotten Next stop shifts every later stop.
- Head count does nothing while the other thumb is down. If one of two thumbs slides, neither is counted.
- Once "Its seats" is set, even on the sample, it can't go back to following the route's. Until then, an
  opened day's advice uses that day's seats.
- A day that hasn't begun counts in the plan, unless Include today is unticked.
- A run's departures are times of day, so one after midnight counts as early.
- A day that's deleted while the storage is full stays listed in another tab, where Undo can bring it
  back.
- Days are kept only in this browser, and go if its site data is cleared. A download can't be read back
  in.

## Its rules

A stop's *load* is the riders aboard on leaving it, and its *Fix* is how many the repair adds or takes off
there. A *count* is the riders aboard at the start, a head count, or a [full stop](#full-stops). A
*stretch* is the stops after one count, up to the next or to where the bus is now. Each proved rule names
the files in site/src that have its claims.

### The loads

These are proved:

- Every load is a whole number, is at least zero, and equals the head count wherever there's one, even if
  that's more than the seats. (repair, report)
- Each load is the one before, plus the stop's taps in any order, plus its Fix. Riders still aboard carry
  into the next lap. (report)
- Each stretch is repaired by itself. The taps and counts after a count change no load up to it, and those
  before it change no load after it. (repair, report)
- A count's difference from the taps is shared over its stretch by how busy each stop was, which is its
  taps on plus its taps off. Shares are rounded by largest remainder, and a tie goes to the later stop.
  With no taps at all, the stops share alike. (shares, stretch)
- If that would take a load below zero, the bus is taken to be empty at the first lowest point of the
  rounded spread, and each side is repaired in the same way. (emptying)
- The repair adds and takes off as few riders as it can. So since the latest count, there's a Fix only if
  the taps would take a load below zero. (emptying)
- The bus is only shown as empty where the taps give zero or less, counting on from the last count or back
  from the next. (stretch, reckoning)
- Any two Fixes in a stretch go the same way, the busier stop's is at least as large, and they're in the
  ratio of the stops' taps, give or take a rider each. That's waived only if the bus was taken to be empty
  between the two, where the taps, counted on or back, give less than zero. (stretch, fairness)
- "Taps alone" is the riders at the start, plus the taps since. "At the fullest" is the highest load, or
  the riders at the start if that's more. (report)

### Counting

These are proved:

- No tap, Next stop, head count or change of route alters the taps or the time of a stop that the bus has
  left, or moves the counter on by more than one stop. (day)
- Of those four, only a tap changes a tally, and just its own at the current stop. Only a head count
  changes a head count, and it changes no other, and nothing in the route. It moves the counter on exactly
  when it comes after the current stop. (day, change)
- Next stop, a head count and a change of route are each carried out if they fit the day. Once counting
  has begun, a route with another number of stops doesn't fit. (day, change)
- A day takes the date on which the bus first pulls away, by Next stop or a head count. No other of the
  four changes alters its date, even past midnight. The sample has none. (day, change)

These are only tested:

- Until it pulls away, a day has the date on which it was started, and undoing that departure brings that
  date back. Dates and times come from the device's clock.
- Next stop does nothing if it moved the counter less than half a second ago, and the day hasn't changed
  since. That goes for its button, its key and Leave in its question.
- If a head count has just moved the counter on, and your very next change is Next stop, the page asks once
  whether to stay or leave with no taps. Staying is the default, and Leave can't be pressed for the first
  moment. Undo, Redo and another tab's change count as changes, and a reload forgets to ask.
- Two thumbs can be down at once on the tallies, Next stop, Undo and Redo. Unless one slides, each is one
  press, in the order in which they lift. Scrolling and pinching do nothing.
- Undo and Redo bring back the day just as it was, for up to 200 steps. They start afresh when the page is
  reloaded, another tab changes the day, or this tab makes or hears of a deletion.

### Head counts

These are proved:

- A head count's preview lists every stop of its stretch, with the Fixes that saving it gives, and those
  add up to its difference from the taps. (finding, sameness)
- When a head count is added, changed or removed, the table of changes has every stop whose Fix or Load
  would change, before and after, and saving gives just those figures. A stop that it moves the counter on
  to isn't listed, and begins with the riders who were counted. (effect)
- The same goes for changing the riders aboard at the start, which never moves the counter. Only their
  table lists a stop that wouldn't change. (effect)
- "Stops since the last" goes back to your own last head count, past any full stop. (finding)

These are only tested:

- A head count is made between stops. If the current stop has taps, it comes after that stop, and
  otherwise before it.
- The last column of a lap's table adds, changes or removes a head count after the event, which also
  reworks the stretch that follows it. Remove asks first. If no figure would change, a preview says so.
- Lap 1 shows the riders aboard at the start, who can be changed at any time but not removed. Their table
  of changes lists every stop up to the next count.

### Full stops

If the route has **We only leave people when full** ticked, a stop where anyone was left is a *full stop*,
once the bus has pulled away. So the stop that the bus is at isn't one, and nor is the one that a kept day
ended at.

These are proved:

- The load at a full stop is the seats, unless it has a head count, which is believed instead. Just the
  full stops are marked Full, apart from any where your head count found a free seat. (full, report)
- With the box off, the loads go by the taps and head counts alone. (full, report)
- The box makes no difference to the extra bus, to a day's advice and its table, or to what the day adds to
  the plan. (indifference)

These are only tested:

- The box is in the forms for the route and for a new day. It's off at first, in the sample, and in any day
  that was saved without one. New day carries it on, as it does the seats, and each kept day goes by its
  own.
- Changing the box or the seats reworks all of today's figures, as one step of Undo.
- The spreadsheet's Head count column and the charts' head count marks leave out full stops.

### The route and the charts

These are proved:

- A stop is named with its number, as in "Central (stop 4)", exactly when another has the same name,
  ignoring case. (label)
- A lap that you pick on today's chart is a finished one, and stays the same lap as counting goes on.
  (pick)

These are only tested:

- A route has 2 to 60 stops, and a tally, a head count or the seats are at most 999. That's checked as a
  form or a saved day is read. Once counting has begun, stops can be renamed but not moved.
- A shared name doesn't get its number in the route's form, or where the number is already beside it.
- Escape asks before it drops a new day or a route that differs from how its form opened. Cancel and a
  reload don't ask.
- Start your own replaces the sample without asking, and Undo brings it back.
- The original taps stay visible beside their Fixes.
- The chart follows the bus unless you pick an earlier lap. Your pick stays until that lap has gone or
  become the latest, whether by Undo, a new day or another tab.
- The page fits a phone from a width of 360 up. The curb table keeps each stop's name, All day and Join
  here in view, and the laps scroll between them.

### The extra bus

On one *run*, the extra bus joins empty just behind this one, at one stop on one lap, and serves a number
of stops that you choose. Nobody is assumed to get off it. A *call* is one stop on one lap.

These are proved:

- A run takes whoever was left, stop by stop, until it's full. Joining on every lap picks up the sum of
  those runs. (relief)
- There's advice exactly when someone was left behind. No other stop or single run picks up more than the
  one that's advised. A tie goes to where more people were left, whether or not they'd all fit, and then to
  the earlier stop. (relief, advice)
- The advice's total is everyone who was left, so someone who's left on two laps counts twice. The extra
  bus picks up at least one of them, and never more than all of them. (advice)
- The curb table has the people left at each call that the bus reached. Its rows add up to their totals,
  and those to the day's. (advice)

### The plan

These are proved:

- A kept day can be ticked exactly when it has as many stops as today. Unless you unticked it, it's then
  ticked exactly when today's stops have its names, or the names that they had when you ticked it, in order
  and ignoring case. (tick)
- Days are lined up by lap and stop, and not by the clock. At each call, the people left, a run's pickups
  and the days that it helps are the sums of each day's own. Nobody waits at a call that a day never
  reached. (pool, pooling)
- The plan is the set of runs that picks up most, in order, with no more than you can spare and no two that
  serve the same call. A run serves all its stops, even once it's full. Ties go to fewer runs, then to more
  people left at the joining calls, then to the earlier first run, second run and so on. (runs, run_sets,
  plan)
- The plan's total is the sum of its runs, out of everyone who was left on those days, and is never more
  than that. (plan, pooling)
- There's a plan exactly when joining at some stop would pick somebody up. It also names the best stop to
  join at on every lap, with ties as in a day's advice. (plan)

These are only tested:

- The plan is made from the ticked days, and today's tick is Include today.
- Only your latest tick or untick of a day counts. It stays with its day, even while that can't be ticked,
  and isn't a step of Undo. Of those that an earlier version saved without a route, only the unticks are
  kept.
- You can spare 1 to 12 runs a day, and at first 3. The extra bus's seats and stops served are the same as
  in today's advice, and are set in the plan's panel whenever that advice isn't on the page.
- The plan uses today's names, and gives each run's earliest and latest departure. Its spreadsheet has each
  day's own rows and names, oldest first.

### Kept days

These are proved:

- The copy that's made to keep a day is exactly that day, and counts as newer than the others that the tab
  has read. (kept)
- The list has each stored day that the tab has read, once and by the order in which they were kept, apart
  from the one that's today. (kept)

These are only tested:

- No day is lost, doubled or altered by being kept, whatever Undo, a reload or another tab does.
- New day keeps the day that it ends, unless that's the sample, or is at its first stop with no taps. Undo
  makes it today again and takes it off the list, and Redo keeps it again. If the browser can't store it,
  New day or Redo says so and changes nothing.
- The list shows the newest first, and days may share a date.
- An opened day shows its charts, tables and own advice under a banner, from lap 1, and can't be changed.
  The counter, the buttons at the top and the plan stay today's. It closes at a reload or New day, or once
  it's off the list.
- Deleting a day is final, and every tab hears of it, so long as the storage isn't full.

### Saving

These are proved, in app.stet. They rest on Stet's experimental model of a page, and only say which actions
can save or remove something, and not what.

- Nothing is saved but by a tap, Next stop, a head count, a change of route, New day, Undo, Redo, Delete, a
  day's tick, a setting of the extra bus or the plan, giving today its hidden id, or catching up with
  another tab after a failed save.
- A tap is of one rider, and only comes from a tally's buttons or the keys.
- Of the page's controls, only a head count's dialog can ask to save one, and only Remove's question can
  ask to remove one.
- Only the form for a new day starts a day, and only New day and Redo store a kept day. One is only removed
  by Delete, after a yes, or when today is replaced, as by New day, Undo or Redo.

These are only tested:

- The day is saved at every change, and the page never shows counts that a reload would lose without saying
  so. While today isn't saved, a warning below the counter offers its download, and a sign covers the
  picture of the bus, but no button moves. The warning can't be dismissed. It goes once there's room and
  your next change saves everything, or once what wasn't saved has been undone.
- If another tab changes the day while this one has unsaved counts, the saved day stands. This tab takes it
  up at once, or at your next press if it was asleep, and every tap is then saved again. It says so, and
  offers its own counts as a download until you drop them or reload. If the storage has just been cleared,
  there's no other day, and this tab's is saved.
- If another tab changes the day, a head count or a change of route that's being typed is dropped. A tab
  that slept through the change finds out when you next save or download, and New day then has to be
  pressed again.
- The ticks and the extra bus's settings only get a notice at the foot of the window if they can't be
  saved. If another tab then saves its own, those stand, and nothing more is said.

## For the next programmer

    stet test                        # runs the tests
    stet prove                       # proves the claims
    stet release                     # writes the site to site/dist
    python3 slow/plant_mistakes.py   # checks the tests and the claims themselves

That script plants over a hundred mistakes, one at a time, and fails unless a test or a claim catches each.
It takes about half an hour, so the gate doesn't run it.

### The code

The rules are in files with no vars or views. `visit`, `route`, `day` and `change` are what's recorded, and
`full`, `shares`, `stretch` and `repair` correct it. `report`, `finding`, `effect`, `label`, `pick`,
`relief` and `advice` work out what's shown. `kept` orders the kept days, and `tick`, `pool`, `runs` and
`plan` plan from them. `reckoning`, `fairness`, `emptying`, `sameness`, `indifference`, `pooling` and
`run_sets` are only for proofs.

These files hold the page's state and change it. Most of the rest are views, with their styles beside them.

| File | What it has |
|-|-|
| `today` | The day that's being counted, and what follows another tab's change to it |
| `counting` | Taps, Next stop, head counts and changes of route |
| `history` | Undo and Redo |
| `keeping` | New day and Delete. Read this to see why no day is lost |
| `shown` | The opened day and the picked lap |
| `modal` | Which dialog is open |
| `planner` | The extra bus's settings, the ticks and the advice that follows from them |
| `saved` | One handle on each saved value, which recovers from a failed save |
| `shelf` | The kept days' files in the browser |
| `downloads`, `wall_clock`, `fingers` | Spreadsheets to hand over, the date and time, and touches that overlap |

Of Stet's own parts, the page uses the look, data_table, sortable, undo, dialog, tabs, shortcuts and icons.
It leaves out toasts, since one would cover the counter's buttons and Undo is always in view. It leaves out
menus and tooltips, since the few buttons all fit and a phone has no hover. There's no part for charts, so
those are drawn here. Remove and Next stop don't ask by `dialog.confirm`, since it can't hold a table or
keep a button out of use. Today doesn't use the storage's notice of a failed save, which can be dismissed,
and kept days don't use `storage.records`, which shows a change before it's on disk.

### The tests

A file's tests are beside it, and the days, steps and readers that they share are in `helpers.tests`. The
page tests read back the counter, the tables, the drawings and the spreadsheets, against days that were
worked out by hand. These also compare random days or steps with a plain model:

| Tests | What they compare |
|-|-|
| `repair` | The loads, with the rules carried out plainly |
| `plan` | The plan, with a search of every set of runs |
| `effect_table` | Each kind of preview, with the laps' tables |
| `counter` | Quick presses and overlapping thumbs, with one press at a time |
| `day_chart` | The lap that's shown, with the rule for a pick |
| `today` | The guide's steps, with a paper tally sheet |
| `shelf` | The kept days in two tabs, with a ledger, while the storage is full at times |
| `unsaved` | What each of two tabs shows, with what's saved, while the storage is full at times |

Touches are emulated. A real full quota, two real tabs and opening with the server stopped have been tried
by hand in Chromium. A tap in another tab within milliseconds of New day can cancel it, and the day goes on.
