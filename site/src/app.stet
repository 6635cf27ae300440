import ./counter { Counter }
import ./extra_bus { ExtraBusPanel, Headline }
import ./head_count { HeadCountDialog }
import ./loads { Loads }
import ./masthead { Masthead }
import ./route_form { NewDayDialog, RouteDialog }
import ./state

view Page() {
  <div class="page">
    <Masthead/>
    <main>
      <div class="cab"><Counter/></div>
      <div class="findings">
        <Headline/>
        <Loads/>
        <ExtraBusPanel/>
      </div>
    </main>
    match state.dialog {
      some(:head_count(stops_made)) => <HeadCountDialog stops_made={stops_made}/>
      some(:new_day) => <NewDayDialog/>
      some(:route) => <RouteDialog/>
      none => {}
    }
  </div>
}
