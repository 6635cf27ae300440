# Sightseeing Bus Counts

A guide's on-and-off counter for a circular bus route. It repairs miscounts from occasional head
counts, charts the load around every lap, and shows where an extra bus could most usefully join.

It's a web page with no server, written in Stet. Stet's pages are experimental, and this one has only
been tried in Chromium.

## Using it

The page opens on a sample day, which you can play with. **Start your own** sets up your route.

1. At each stop, tap riders **Off** and **On**, and anyone **Left at the curb**. Tap **Next stop** as
   you pull away.
2. When traffic allows, make a **Head count**. You see how it will be spread before you save it.
3. Pick a lap on the chart to see its ring and its table. The table's last column adds, changes or
   removes a head count after the event.
4. The last panel says where an extra bus should join, on every lap or for just one run.

The day is saved in the browser at every tap, and the page opens with no signal once it has been
loaded. It keeps one day at a time, so **Download** a spreadsheet before you start the next. Undo goes
back 200 steps, until the page is reloaded or another tab changes the day. `?` lists the keys.

    stet run --watch    # serves it at http://127.0.0.1:8080
    stet test           # runs the tests
    stet prove          # proves the claims
    stet release        # writes the site to site/dist

## Its rules

From the brief:

- Corrected loads are whole numbers, are never negative, and match every head count exactly.
- A discrepancy is spread over the stops since the previous head count, with more on the busy ones,
  and never changes an earlier stop.
- Riders still aboard carry into the next lap.
- The original taps stay visible.

Where the brief is silent:

- **Busy** means taps on plus taps off. Shares are rounded by largest remainder, and a tie goes to the
  later stop. If there were no taps at all, the stops share alike.
- **A load** is what's aboard on leaving a stop. The order of the taps at one stop doesn't matter.
- **If the spread would take a load below zero,** the bus is taken to have been empty at the lowest
  point, or the first of them in a tie, and each side of that is repaired by itself.
- **Since the latest head count,** there's a repair only if the taps would have the bus leave a stop
  with fewer than nobody: more were tapped off there than arrived aboard and were tapped on together.
  With 4 aboard and 3 tapped on, 6 off leaves 1 and 7 off leaves 0, with no Fix. 8 off leaves 0, and
  one rider is added.
- **A head count is made between stops.** If the current stop has taps, the count comes after it and
  moves the counter on. Otherwise it comes before it. The riders aboard at the start are the day's
  first count.
- **The seats don't limit a load,** since a head count is believed even if people are standing.
- **The extra bus** joins empty just behind this one, serves a number of stops that you choose, and
  takes whoever was left until it's full. Nobody is assumed to get off it. In a tie, it joins where
  more people are waiting. Someone who's left on two laps counts twice.
- A route has 2 to 60 stops, and a count is at most 999. Once counting has begun, stops can be
  renamed, but not added, removed or moved.

## What's proved

These hold for every input, whenever the calculation returns. The files are in site/src.

| Rule | Where |
|-|-|
| Every load is a whole number, is at least zero, and equals the head count wherever there's one | repair, report |
| Nothing after a head count changes a load up to it, and nothing before it changes a load after it | repair |
| Between two head counts, a busier stop never gets a smaller correction than a quieter one, unless the bus ran empty between the two | stretch, fairness |
| If any taps were made, each stop's correction is within one rider of its exact share, unless that spread would take a load below zero | shares, stretch |
| Each load is the one before, plus the stop's own taps and its correction, and a lap begins with the load that ended the last | report |
| A tap changes only its own tally at the current stop. Adding, changing or removing a head count changes no tap and no other count | day |
| There's advice exactly when someone was left behind, and no other stop or single run has more pickups than the one that's advised | relief, advice |
| One run's pickups are never more than its seats, or than the people left from there on | relief |

## What's only tested

- The exact number that an extra bus picks up, which is compared with a bus that's driven round a
  stop at a time, and how ties are broken.
- What counts as busy, and which tally each button adds to, since the claims share those definitions
  with the code.
- Where the bus is taken to have run empty, and the even shares for stops with no taps.
- All that the page shows: the counter, the head count's preview, the totals, the taps-alone line,
  both tables, the drawings and the spreadsheet. Page tests read them back against a day that was
  worked out by hand.
- Saving, Undo, two tabs at once, the forms, the keys, and fitting a phone.

Opening with no signal was only tried by hand.

## The code

The rules are in files with no vars or views: `visit`, `route` and `day` are what's recorded, `shares`,
`stretch` and `repair` correct it, and `report`, `finding`, `relief` and `advice` work out what's
shown. `state` and `planner` hold the page's state, and most of the rest are views, with their styles
beside them.

Of Stet's own parts, it uses the look, data_table, sortable, undo, dialog, tabs, shortcuts and icons.
It leaves out toasts, since one would cover the counter's buttons and Undo is always in view. It also
leaves out menus and tooltips, since the few buttons all fit and a phone has no hover. There's no part
for charts, so those are drawn here.
