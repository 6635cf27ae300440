import site
import widgets/dialog
import widgets/shortcuts
import ./counter { Counter }
import ./counting
import ./day
import ./extra_bus { ExtraBusPanel, Headline }
import ./fingers
import ./head_count { HeadCountDialog, RemovalDialog }
import ./help { HelpDialog }
import ./history
import ./keeping
import ./kept_banner { KeptBanner }
import ./kept_list { KeptList }
import ./keys
import ./loads { Loads }
import ./masthead { Masthead }
import ./modal
import ./moved_on { MovedOnDialog }
import ./not_kept { NotKeptDialog }
import ./plan_panel { PlanPanel }
import ./planner
import ./route_form { NewDayDialog, RouteDialog }
import ./saved
import ./shelf
import ./shown
import ./today
import ./unsaved { UnsavedWarnings }

// A bus goes through places with no signal, so the page has to open without one.
const config = site.Config { base: "./", offline: site.Offline {} }

// These cover every handler, including any that's added later. The day is only ever saved by a tap,
// by a change that's proved to keep every tap, by starting a new day, by Undo and Redo, or to give
// it an id. The planner saves just its settings and ticks, and a deletion is of a kept day. A tab
// that has failed to save also writes when it catches up with another's save.
claim never uses Storage.set except [
  counting.tap,
  counting.make,
  keeping.start_day,
  history.step_back,
  history.step_forward,
  today.identify,
  keeping.delete_day,
  planner.set_reach,
  planner.set_seats,
  planner.set_spare,
  planner.choose,
  saved.start_afresh,
]

// A tally changes by one at a time, and only from its own buttons or the keys.
claim before counting.tap(_, by) { by == 1 or by == -1 }
claim never uses day.Day.tap except [counting.tap]
claim never uses counting.tap except [counter.Pad, keys.run]

// The day is only replaced from the form for a new one, and only wound back or on by hand.
claim never uses keeping.start_day except [NewDayDialog]
claim never uses day.Day.new except [keeping.start_day]
claim never uses history.step_back except [Counter, keys.run]
claim never uses history.step_forward except [Counter, keys.run]

// A kept day is only deleted after a yes.
claim before keeping.delete_day(_, _) { dialog.confirm returned true }

// A stored day is only written or removed by that, or as today gives way to another day.
claim never uses shelf.put except [keeping.start_day, history.step_forward]
claim never uses shelf.remove except [keeping.delete_day, keeping.discard_today]

// A head count is only saved or removed from a dialog that shows what that would change.
claim never uses counting.count_heads except [HeadCountDialog]
claim never uses counting.remove_head_count except [RemovalDialog]

// Only the question itself gets round Next stop's question.
claim never uses counting.depart_anyway except [MovedOnDialog]

view Page() {
  var listener = shortcuts.Listener()

  <div
    class="page"
    on.pointerdown={fingers.notice_press(event)}
    on.keydown={
      shortcut = @listener.press(event, keys.commands) else return
      // A key that's held down is still one rider, or one stop.
      if not event.repeat { keys.run(shortcut) }
    }
  >
    <Masthead/>
    if today.is_unreadable {
      <p class="alert warning">
        "The day that was saved here can't be read, so this is the sample instead."
      </p>
    }
    <main>
      <div class="cab"><Counter/><UnsavedWarnings/></div>
      <div class="findings">
        <div class="findings" id="shown" tabindex="-1">
          if shown.kept_day is some(opened) { <KeptBanner opened={opened}/> }
          <Headline/>
          <Loads/>
          <ExtraBusPanel/>
        </div>
        <PlanPanel/>
        <KeptList/>
      </div>
    </main>
    match modal.current {
      some(:head_count(stops_made)) => <HeadCountDialog stops_made={stops_made}/>
      some(:removal(stops_made)) => <RemovalDialog stops_made={stops_made}/>
      some(:moved_on) => <MovedOnDialog/>
      some(:new_day) => <NewDayDialog/>
      some(:route) => <RouteDialog/>
      some(:help) => <HelpDialog/>
      none => if modal.says_not_kept { <NotKeptDialog/> }
    }
    <dialog.ConfirmDialog/>
  </div>
}
