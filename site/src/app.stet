import ./counter { Counter }
import ./state

view Page() {
  <div class="page">
    <header class="masthead">
      <hgroup>
        <p>"Sightseeing Bus Counts"</p>
        <h1>{state.today.route.name}</h1>
      </hgroup>
    </header>
    <main>
      <div class="cab"><Counter/></div>
    </main>
  </div>
}
