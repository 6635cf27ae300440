import widgets/dialog
import widgets/shortcuts
import ./keys
import ./modal

pub view HelpDialog() {
  <dialog.Dialog aria-label="How it works" on.close={modal.close()}>
    <div class="stack">
      <h2 tabindex="-1" autofocus>"How it works"</h2>
      <p>
        <b>"At each stop, "</b>
        "tap riders off and on, and anyone you had to leave at the curb. Tap Next stop as you pull away."
      </p>
      <p>
        <b>"When traffic allows, count heads. "</b>
        "Any difference from the taps is spread over the stops since the count before, with more on the busy ones. Earlier stops never change, and nor do your taps."
      </p>
      <p>
        <b>"If you only leave people when full, "</b>
        "tick that box under Route. Once you pull away from a stop where you left anyone, it's marked Full, and the seats correct the loads as a head count would. A count of your own there is believed instead."
      </p>
      <p>
        <b>"A load never goes below zero. "</b>
        "If it would, the bus is taken to have been empty there, and the stops on each side are put right by themselves."
      </p>
      <p>
        <b>"New day keeps the day that it ends. "</b>
        "The plan, near the foot of the page, says which runs of an extra bus would help most over the days that you tick."
      </p>
      <p class="muted">"Everything stays in this browser, and is saved at every tap."</p>
      <shortcuts.Sheet class="wide-only" commands={keys.commands}/>
      <button class="primary" on.click={modal.close()}>"Got it"</button>
    </div>
  </dialog.Dialog>
}
