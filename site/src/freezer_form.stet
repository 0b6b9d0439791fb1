// Freezing or thawing some of a container, with the date that it will then have.
import calls
import time { Date }
import ../../src/freezer { Outlook, Plan, Process }
import ../../src/summaries { Summary }
import ./layout { Field, FormButtons, FormDialog, PlaceField }
import ./parts { Day, holds_text }
import ./reasons { CauseText }

// A day that's left alone follows the kitchen's midnight, and one that has been chosen doesn't.
type DayChoice = left_alone | chosen(Date) | blank

fn DayChoice.day(self) -> Date? {
  if self is :chosen(day) { day } else { none }
}

// `on.done` is given the new container's number.
pub view FreezerForm(container: Summary, process: Process, today: Date, on.done: Int, on.close) {
  var choice = DayChoice.left_alone
  live outlook = Server.freezer.outlook(container.number, process, @choice.day())

  // This keeps the fields in place while another day's outlook is on its way.
  live last_outlook = calls.keep_previous(@outlook)

  <FormDialog
    title="{verb(process)} {container.title}"
    detail={holds_text(container)}
    on.close={on.close()}
  >
    match @last_outlook.value {
      none => {}
      some(:good_through(_, _) | :wrong_day(_)) => <PlanForm
        key={container.number}
        container={container}
        process={process}
        choice={edit @choice}
        outlook={
          if @choice is :blank { some(Outlook.wrong_day("Choose a day.")) } else { @outlook }
        }
        today={today}
        on.done={on.done(value)}
        on.close={on.close()}
      />
      some(:refused(reason)) => <div class="stack">
        <p class="alert danger" role="alert">{reason}</p>
        <div class="row"><button class="end" autofocus on.click={on.close()}>"Close"</button></div>
      </div>
    }
  </FormDialog>
}

fn verb(process: Process) -> Str {
  if process is :freeze { "Freeze" } else { "Thaw" }
}

view PlanForm(
  container: Summary,
  process: Process,
  edit choice: DayChoice,
  outlook: Outlook?,
  today: Date,
  on.done: Int,
  on.close,
) {
  live day: Date? = if @choice is :left_alone { today } else { @choice.day() }
  live new_day: Date? = if outlook is some(:good_through(last_day, _)) { last_day } else { none }

  // The form can't be sent while it shows no new date, so what stands in for that is never sent.
  live decision = calls.deciding_on(Plan {
    number: container.number,
    process,
    last_day: @new_day else container.last_day,
    chosen_day: @choice.day(),
  })

  // A var doesn't follow the container, so what the cook has read is what's sent.
  var grams_at_opening = container.grams_left

  // allow(unchecked-edit): The weight is only a suggestion, and the draw replaces nothing.
  <form
    on.submit={
      made = await Server.freezer.carry_out(@decision.seen, form)
      on.done(made)
    }
  >
    <div class="fields">
      <Field
        label="Grams to {process.name}"
        name="grams"
        value={@grams_at_opening}
        inputmode="numeric"
        required
        autocomplete="off"
        autofocus
      />
      <Field
        label={if process is :freeze { "Frozen on" } else { "Thawed on" }}
        type="date"
        value={@day}
        on.input={@choice = value.map(it => DayChoice.chosen(it)) else :blank}
        required
      />
      <PlaceField name="place" placeholder="Optional"/>
    </div>
    <NewDate outlook={outlook} today={today}/>
    <FormButtons
      submit="{verb(process)} it"
      is_ready={@new_day is not none}
      on.cancel={on.close()}
    />
  </form>
}

// This is left blank while the outlook is on its way.
view NewDate(outlook: Outlook?, today: Date) {
  if outlook is some(:wrong_day(reason)) {
    <p class="alert danger" role="alert">{reason}</p>
    return
  }

  <dl class="forecast" aria-live="polite">
    <dt>"New last good day"</dt>
    <dd>
      if outlook is some(:good_through(day, _)) { <Day day={day} today={today}/> }
    </dd>
    <dt>"Because of"</dt>
    <dd>
      if outlook is some(:good_through(_, cause)) { <CauseText cause={cause} today={today}/> }
    </dd>
  </dl>
  if outlook is some(:good_through(day, _)) and day < today {
    <p class="alert warning" role="alert">
      "That date has already passed, so it will go straight to the discard list."
    </p>
  }
}
