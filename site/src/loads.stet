// The loads: the day's totals and chart, and then one lap in detail.
import widgets/tabs
import ./day_chart { DayChart }
import ./lap_table { LapTable }
import ./report
import ./ring { Ring }
import ./shown

pub view Loads() {
  live totals = report.totals(shown.day)

  <section class="panel" aria-labelledby="loads-title">
    <header>
      <h2 id="loads-title">"Load, lap by lap"</h2>
      <dl class="totals">
        <div><dt>"tapped on"</dt><dd>{@totals.boarded.with_commas()}</dd></div>
        <div><dt>"at the fullest"</dt><dd>{@totals.peak.with_commas()}</dd></div>
        <div><dt>"corrected"</dt><dd>{@totals.corrected.with_commas()}</dd></div>
        <div class="left"><dt>"left behind"</dt><dd>{@totals.left_behind.with_commas()}</dd></div>
      </dl>
    </header>
    <DayChart/>
    <tabs.Panel id="laps">
      <div class="lap">
        <Ring lap={shown.lap}/>
        <LapTable lap={shown.lap}/>
      </div>
    </tabs.Panel>
  </section>
}
