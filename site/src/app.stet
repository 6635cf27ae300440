import ./counter { Counter }
import ./extra_bus { ExtraBusPanel, Headline }
import ./head_count { HeadCountDialog }
import ./loads { Loads }
import ./state

view Page() {
  <div class="page">
    <header class="masthead">
      <hgroup>
        <p>"Sightseeing Bus Counts"</p>
        <h1>{state.today.route.name}</h1>
      </hgroup>
    </header>
    <main>
      <div class="cab"><Counter/></div>
      <div class="findings">
        <Headline/>
        <Loads/>
        <ExtraBusPanel/>
      </div>
    </main>
    match state.dialog {
      some(:head_count(stops_made)) => <HeadCountDialog stops_made={stops_made}/>
      none => {}
    }
  </div>
}
