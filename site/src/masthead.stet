// The top of the page: which day this is, and what can be done with it as a whole.
import icons { Icon }
import locale
import ./downloads
import ./modal
import ./shown
import ./today

pub view Masthead() {
  <header>
    <hgroup>
      <p class="brand-name">"Sightseeing Bus Counts"</p>
      <div class="title">
        <h1>{today.day.route.name}</h1>
        if today.day.date is some(date) { <span class="date muted">{locale.date(date)}</span> }
      </div>
    </hgroup>
    <button class="ghost" on.click={modal.open(:route)}>
      <Icon name={icons.route}/>
      <span>"Route"</span>
    </button>
    <button class="ghost" on.click={downloads.offer_today()}>
      <Icon name={icons.download}/>
      <span>
        if shown.is_today { "Download" } else { "Download today" }
      </span>
    </button>
    <button class="ghost" on.click={modal.open(:help)}>
      <Icon name={icons.circle_question_mark}/>
      <span>"How it works"</span>
    </button>
    if today.day.is_sample() {
      <p class="sample">
        <span>"This is a sample day. Try the counter, or"</span>
        <button class="primary" on.click={modal.open(:new_day)}>"Start your own"</button>
      </p>
    } else {
      <button class="ghost" on.click={modal.open(:new_day)}>
        <Icon name={icons.sunrise}/>
        <span>"New day"</span>
      </button>
    }
  </header>
}
