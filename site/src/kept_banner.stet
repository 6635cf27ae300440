// Marks the charts and tables below it as a kept day's, and stays in view while they are.
import icons { Icon }
import ./day { Day }
import ./downloads
import ./shown
import ./words

pub view KeptBanner(opened: Day) {
  fn go_back() {
    shown.back_to_today()
    Window.focus("shown")
  }

  <section class="kept-banner" aria-label="A kept day">
    <p>
      <b>"Kept day: {words.when(opened.date, opened.first_departure())}"</b>
      <small class="route-name">{opened.route.name}</small>
      <small>"It can't be changed. Whatever you count goes to today."</small>
    </p>
    <button on.click={downloads.offer_day(opened)}>
      <Icon name={icons.download}/>
      "Download this day"
    </button>
    <button class="primary" on.click={go_back()}>"Back to today"</button>
  </section>
}
