import widgets/shortcuts
import ./counter { Counter }
import ./extra_bus { ExtraBusPanel, Headline }
import ./head_count { HeadCountDialog }
import ./help { HelpDialog }
import ./keys
import ./loads { Loads }
import ./masthead { Masthead }
import ./route_form { NewDayDialog, RouteDialog }
import ./state

view Page() {
  var listener = shortcuts.Listener()

  <div
    class="page"
    on.keydown={
      shortcut = @listener.press(event, keys.commands) else return
      // A key that's held down is still one rider, or one stop.
      if not event.repeat { keys.run(shortcut) }
    }
  >
    <Masthead/>
    <main>
      <div class="cab"><Counter/></div>
      <div class="findings">
        <Headline/>
        <Loads/>
        <ExtraBusPanel/>
      </div>
    </main>
    match state.dialog {
      some(:head_count(stops_made)) => <HeadCountDialog stops_made={stops_made}/>
      some(:new_day) => <NewDayDialog/>
      some(:route) => <RouteDialog/>
      some(:help) => <HelpDialog/>
      none => {}
    }
  </div>
}
