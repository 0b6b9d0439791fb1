// One container: its date and the reason for it, what can be done with it, and its history.
import icons { Icon }
import time { Date }
import ../../share/weights { weight_text }
import ../../src/corrections
import ../../src/history
import ../../src/kitchen
import ../../src/lineage
import ../../src/mistakes
import ../../src/stock
import ../../src/summaries { Summary }
import ./container_actions { ContainerActions }
import ./correction_form { CorrectionForm }
import ./decisions { TakeBackButton }
import ./history_list { HistoryList }
import ./label_sheet { LabelSheet, RelabelButton }
import ./layout { Shell }
import ./lineage_parts { LimitChart, OffspringLists }
import ./parts { ContainerLink, Day, day_text, label_warning }
import ./reasons { basis_text }

view ContainerScreen(number: Int, edit page: Int = 1) at "/containers/{number}" in Shell {
  live calendar = await Server.kitchen.calendar()
  live container = await Server.stock.one(number)
  live entries = await Server.history.entries(number)
  live limits = await Server.lineage.limits(number)
  live offspring = await Server.lineage.made_from(number, @page)
  live delivery = await Server.corrections.details(number)
  live may_take_back = await Server.mistakes.may_take_back(number)
  var is_labeling = false
  var is_correcting = false

  <title>{@container.title}</title>
  <header>
    <hgroup>
      <h1>{@container.name} " " <span class="tag">"#{number}"</span></h1>
      if not @container.place.is_empty() { <p>{@container.place}</p> }
      if label_warning(@container) is some(warning) {
        <p><span class="badge" class.frozen={@container.condition is :frozen}>{warning}</span></p>
      }
    </hgroup>
    if @container.grams_left > 0 {
      <button class="ghost" on.click={@is_labeling = true}><Icon name={icons.tag}/>"Label"</button>
    }
    if @delivery is not none {
      <button class="ghost" on.click={@is_correcting = true}>
        <Icon name={icons.pencil}/>"Correct"
      </button>
    }
    if @may_take_back { <TakeBackButton container={@container}/> }
  </header>
  if @is_labeling {
    <LabelSheet numbers={[number]} on.close={@is_labeling = false}/>
  }
  if @is_correcting and @delivery is some(details) {
    <CorrectionForm container={@container} details={details} on.close={@is_correcting = false}/>
  }
  <WrongLabel container={@container} today={@calendar.today}/>
  <Facts container={@container} today={@calendar.today}/>
  <ContainerActions key={@container.number} container={@container} today={@calendar.today}/>
  if @limits.size > 1 {
    <section>
      <h2>"How long each part keeps"</h2>
      <LimitChart limits={@limits} today={@calendar.today}/>
    </section>
  }
  <div class="columns">
    <section>
      <h2>"History"</h2>
      <HistoryList entries={@entries} calendar={@calendar}/>
    </section>
    if not @offspring.holding.is_empty() or @offspring.empty.total > 0 {
      <section>
        <h2>"Made from it"</h2>
        <OffspringLists offspring={@offspring} today={@calendar.today} on.page={@page = value}/>
      </section>
    }
  </div>
}

view WrongLabel(container: Summary, today: Date) {
  is_in_use = container.grams_left > 0 and today <= container.last_day

  if is_in_use and container.is_mislabeled {
    <div class="alert warning wrong-label">
      <span>{wrong_label_text(container, today)}</span>
      <RelabelButton container={container}/>
    </div>
  }
}

fn wrong_label_text(container: Summary, today: Date) -> Text {
  day = day_text(container.labeled_day, today)
  food = container.labeled_food else return "Its label still says {day}."
  wrong: Text = if container.labeled_day == container.last_day { food } else { "{food} and {day}" }
  "Its label still says {wrong}, but this is {container.name}."
}

view Facts(container: Summary, today: Date) {
  cause = container.cause
  is_expired = container.grams_left > 0 and container.last_day < today

  <dl class="card facts" class.expired={is_expired}>
    <div>
      <dt>"Last good day"</dt>
      <dd class="figure"><Day day={container.last_day} today={today}/></dd>
      if container.grams_left > 0 {
        <dd class.danger={is_expired}>{time_left_text(container.last_day, today)}</dd>
      }
    </div>
    <div>
      <dt>"Because of"</dt>
      <dd class="figure"><ContainerLink name={cause.name} number={cause.number}/></dd>
      <dd>{basis_text(cause, today)}</dd>
    </div>
    <div>
      <dt>"Left"</dt>
      <dd class="figure">
        if container.is_taken_back {
          "Taken back"
        } else if container.grams_left == 0 {
          "Empty"
        } else {
          {weight_text(container.grams_left)}
        }
      </dd>
    </div>
  </dl>
}

fn time_left_text(last_day: Date, today: Date) -> Text {
  days = last_day.day_number() - today.day_number()
  if days < 0 {
    return "{(-days).with_noun("day", "days")} past, so throw it out"
  }

  if days == 0 { "use it today" } else { "{days.with_noun("more day", "more days")} after today" }
}
