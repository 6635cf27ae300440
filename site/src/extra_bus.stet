// Says where an extra bus should join, and lets the guide try other kinds of run.
import icons { Icon }
import locale
import ./advice { Advice }
import ./curb_map { CurbMap }
import ./curb_table { CurbTable }
import ./planner
import ./shown
import ./today
import ./words

// The answer in one line, for the top of the page.
pub view Headline() {
  if planner.best is some(best) {
    <a class="headline" href="#extra-bus">
      <Icon name={icons.bus_front}/>
      <span>
        "An extra bus would help most from "
        <b>{shown.label_at(best.stop).text()}</b>
        ", picking up {best.daily_pickups} of the {best.left_behind} left behind."
      </span>
      <Icon name={icons.arrow_down}/>
    </a>
  }
}

pub view ExtraBusPanel() {
  <section
    class="panel"
    class.under-banner={not shown.is_today}
    id="extra-bus"
    aria-labelledby="extra-bus-title"
  >
    <h2 id="extra-bus-title">"Where an extra bus should join"</h2>
    if planner.best is some(best) {
      <div class="answer">
        <CurbMap best={best}/>
        <div class="reasons">
          <Recommendation best={best}/>
          if shown.is_today {
            <Settings/>
          } else {
            <p class="muted assumed">
              "That's for an extra bus that has {planner.shown_bus.seats.with_noun("seat", "seats")} and serves {words.stops(planner.shown_bus.reach)}."
            </p>
          }
        </div>
      </div>
      <CurbTable/>
    } else if not shown.is_today {
      <p class="muted">"Nobody was left behind on this day, so there was no call for one."</p>
    } else {
      <p class="muted">
        "Nobody has been left behind, so there's no call for one yet. When the bus can't take everyone, tap “Left at the curb” once for each person."
      </p>
    }
  </section>
}

view Recommendation(best: Advice) {
  live route = shown.day.route
  live last_stop = shown.label_at(best.stop + planner.shown_bus.reach - 1).text()

  <div class="choice main">
    <small>"On every lap"</small>
    <h3>"Join at {shown.label_at(best.stop).text()}"</h3>
    <p>
      if planner.shown_bus.reach > 1 { "Following as far as {@last_stop}, it" } else { "It" }
      " would have picked up "
      <b>"{best.daily_pickups} of the {best.left_behind}"</b>
      " left behind."
    </p>
  </div>
  <div class="choice once">
    <small>"If you can spare only one run"</small>
    <p>
      "Join at "
      <b>"{shown.label_at(best.run).text()} on lap {@route.lap_at(best.run)}"</b>
      if shown.entries.get(best.run)?.visit.departed is some(time) { ", at {locale.time(time)}" }
      ", to pick up {best.run_pickups}."
    </p>
  </div>
}

pub view Settings() {
  <div class="settings">
    <label>
      <span>"It serves " <b>{words.stops(planner.bus.reach)}</b></span>
      <input
        type="range"
        aria-label="Stops that the extra bus serves"
        min="1"
        max={today.day.route.stops.size}
        value={Int(planner.bus.reach)}
        on.input={planner.set_reach(value)}
      />
    </label>
    <label>
      "Its seats"
      <input
        type="number"
        min="1"
        max="999"
        value={Int(planner.bus.seats)}
        on.change={planner.set_seats(value)}
      />
    </label>
  </div>
  <p class="muted assumed">
    "It joins empty, just behind you, and takes whoever you left until it's full. Nobody is assumed to get off it on the way."
  </p>
}
