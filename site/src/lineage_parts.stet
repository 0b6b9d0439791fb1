// A chart of what limits a container's life, and a list of what was made from it.
import locale
import time { Date }
import extra/data_table/pagination { Pagination }
import ../../src/lineage { Limit, Offspring }
import ../../src/summaries { Summary }
import ./parts { Day, Urgency, WhatAndWhere }
import ./reasons { CauseText }

// The chart has a cell for each day of the coming week.
const days_shown = 7

pub view LimitChart(limits: [Limit], today: Date) {
  <ol class="list limits">
    for limit in limits key limit.cause.number {
      <li>
        <CauseText cause={limit.cause} today={today}/>
        <DayCells last_day={limit.last_day} today={today}/>
        <Day day={limit.last_day} today={today}/>
      </li>
    }
  </ol>
}

// The date beside these says the same in words, so screen readers skip them.
view DayCells(last_day: Date, today: Date) {
  <span class="day-cells" aria-hidden="true">
    for days_ahead in 0..days_shown {
      day = today.plus_days(days_ahead) else continue
      <span class.good={day <= last_day}>{locale.date(day, :short_weekday)}</span>
    }
  </span>
}

pub view OffspringLists(offspring: Offspring, today: Date, on.page: Int) {
  empty = offspring.empty
  page_count = empty.total.ceil_div(empty.query.limit())

  if not offspring.holding.is_empty() {
    <OffspringList containers={offspring.holding} today={today}/>
  }
  if empty.total > 0 {
    <h3>"{empty.total.with_commas()} {if empty.total == 1 { "is" } else { "are" }} empty"</h3>
    <OffspringList containers={empty.rows} today={today}/>
  }
  if page_count > 1 {
    <Pagination
      page={empty.query.page}
      page_count={page_count}
      label="Pages of empty containers"
      on.change={on.page(value)}
    />
  }
}

view OffspringList(containers: [Summary], today: Date) {
  <ul class="list offspring">
    for container in containers {
      <li>
        <WhatAndWhere container={container}/>
        <Urgency container={container} today={today}/>
        " "
        <Day day={container.last_day} today={today}/>
      </li>
    }
  </ul>
}
