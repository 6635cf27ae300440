import site
import widgets/shortcuts
import ./counter { Counter }
import ./extra_bus { ExtraBusPanel, Headline }
import ./head_count { HeadCountDialog }
import ./help { HelpDialog }
import ./keys
import ./loads { Loads }
import ./masthead { Masthead }
import ./route_form { NewDayDialog, RouteDialog }
import ./state

// A bus goes through places with no signal, so the page has to open without one.
const config = site.Config { base: "./", offline: site.Offline {} }

view Page() {
  var listener = shortcuts.Listener()

  <div
    class="page"
    on.keydown={
      shortcut = @listener.press(event, keys.commands) else return
      // A key that's held down is still one rider, or one stop.
      if not event.repeat { keys.run(shortcut) }
    }
  >
    <Masthead/>
    if state.is_unreadable {
      <p class="alert warning">
        "The day that was saved here can't be read, so this is the sample instead."
      </p>
    }
    <main>
      <div class="cab"><Counter/></div>
      <div class="findings">
        <Headline/>
        <Loads/>
        <ExtraBusPanel/>
      </div>
    </main>
    match state.dialog {
      some(:head_count(stops_made)) => <HeadCountDialog stops_made={stops_made}/>
      some(:new_day) => <NewDayDialog/>
      some(:route) => <RouteDialog/>
      some(:help) => <HelpDialog/>
      none => {}
    }
  </div>
}
