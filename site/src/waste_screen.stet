// What was thrown out lately, for deciding what to order and what to mix.
import locale
import ../../share/weights { weight_text }
import ../../src/waste { Days, Tally }
import ./layout { Shell }

const periods: List<Days> = [7, 30, 90]

view WasteScreen(edit days: Days = 7) at "/waste" in Shell {
  live report = await Server.waste.report(@days)

  <title>"Waste"</title>
  <header>
    <hgroup>
      <h1>"Waste"</h1>
      <p>"The last {@days.with_noun("day", "days")}, counting today"</p>
    </hgroup>
    <div class="segmented" role="group" aria-label="Period">
      for period in periods {
        <button aria-pressed={period == @days} on.click={@days = period}>"{period} days"</button>
      }
    </div>
  </header>

  (used, lost) = (@report.grams_used, @report.grams_lost)

  if lost == 0 {
    <p class="empty">"Nothing has been thrown out in that time."</p>
    return
  }
  <dl class="stats">
    <div><dt>"Lost"</dt><dd>{weight_text(lost)}</dd></div>
    <div><dt>"Used"</dt><dd>{weight_text(used)}</dd></div>
    <div><dt>"Share lost"</dt><dd>{locale.percent(F64(lost) / F64(lost + used))}</dd></div>
  </dl>
  <div class="columns">
    <Bars title="By food" tallies={@report.by_food}/>
    <Bars title="By reason" tallies={@report.by_reason}/>
    if not @report.by_ingredient.is_empty() {
      <Bars title="Past its date because of" tallies={@report.by_ingredient}/>
    }
  </div>
}

view Bars(title: Str, tallies: [Tally]) {
  heaviest = tallies.first()?.grams else 1

  <section aria-label={title}>
    <h2>{title}</h2>
    <ol class="bars">
      for tally in tallies {
        <li>
          <span>{tally.name}</span> " " <span class="number">{weight_text(tally.grams)}</span>
          <span class="bar" style.width="{tally.grams * 100 / heaviest}%"></span>
        </li>
      }
    </ol>
  </section>
}
