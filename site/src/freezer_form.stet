// Freezing or thawing some of a container, with the date that it will then have.
import calls
import time { Date }
import ../../src/freezer { Plan, Process }
import ../../src/summaries { Cause, Summary }
import ./layout { Field, FormButtons, FormDialog }
import ./parts { CauseText, Day, holds_text }

// `on.done` is given the new container's number.
pub view FreezerForm(container: Summary, process: Process, today: Date, on.done: Int, on.close) {
  live outlook = Server.freezer.outlook(container.number, process)

  <FormDialog
    title="{verb(process)} {container.title}"
    detail={holds_text(container)}
    on.close={on.close()}
  >
    match @outlook {
      none => {}
      some(:good_through(last_day, cause)) => <PlanForm
        plan={Plan { number: container.number, process, last_day }}
        cause={cause}
        grams_left={container.grams_left}
        today={today}
        on.done={on.done(value)}
        on.close={on.close()}
      />
      some(:refused(reason) | :wrong_day(reason)) => <div class="stack">
        <p class="alert danger" role="alert">{reason}</p>
        <div class="row"><button class="end" autofocus on.click={on.close()}>"Close"</button></div>
      </div>
    }
  </FormDialog>
}

fn verb(process: Process) -> Str {
  if process is :freeze { "Freeze" } else { "Thaw" }
}

view PlanForm(plan: Plan, cause: Cause, grams_left: Int, today: Date, on.done: Int, on.close) {
  live decision = calls.deciding_on(plan)

  // A var doesn't follow the container, so what the cook has read is what's sent.
  var grams_at_opening = grams_left

  // allow(unchecked-edit): The weight is only a suggestion, and the draw replaces nothing.
  <form
    on.submit={
      made = await Server.freezer.carry_out(@decision.seen, form)
      on.done(made)
    }
  >
    <div class="fields">
      <Field
        label="Grams to {plan.process.name}"
        name="grams"
        value={@grams_at_opening}
        inputmode="numeric"
        required
        autocomplete="off"
        autofocus
      />
      <Field
        label="Where it's kept"
        name="place"
        list="places"
        autocomplete="off"
        placeholder="Optional"
      />
    </div>
    <dl class="forecast" aria-live="polite">
      <dt>"New last good day"</dt>
      <dd><Day day={plan.last_day} today={today}/></dd>
      <dt>"Because of"</dt>
      <dd><CauseText cause={cause} today={today}/></dd>
    </dl>
    <FormButtons submit="{verb(plan.process)} it" on.cancel={on.close()}/>
  </form>
}
