// Labels to print, or to copy onto tape.
import calls
import icons { Icon }
import locale
import widgets/dialog
import ../../share/weights { weight_text }
import ../../src/labels { NewLabel }
import ../../src/summaries { Summary }
import ./parts { label_warning }

// An open dialog is printed in place of the page.
pub view LabelSheet(numbers: List<Int>, on.close) {
  live containers = Server.labels.to_print(numbers)

  <dialog.Dialog aria-label="Labels" class="form-dialog" on.close={on.close()}>
    <div class="stack">
      <h2>
        if numbers.size == 1 { "Label" } else { "Labels" }
      </h2>
      for container in @containers else [] { <Label container={container}/> }
      <div class="row">
        <button class="end" on.click={Window.print()}>
          <Icon name={icons.printer}/>"Print labels"
        </button>
        <button class="primary" autofocus on.click={on.close()}>"Done"</button>
      </div>
    </div>
  </dialog.Dialog>
}

view Label(container: Summary) {
  (day, cause) = (container.last_day, container.cause)

  <div class="tub-label">
    <p class="stripe weekday-{day.weekday()}">{locale.date(day, :short_weekday)}</p>
    <div>
      <p class="name">{container.title}</p>
      <p>"Last good day " <strong>{locale.date(day)}</strong></p>
      if label_warning(container) is some(warning) { <p class="handling">{warning}</p> }
      <p>
        <small>
          "{weight_text(container.grams_left)} · date set by {cause.name} #{cause.number}"
        </small>
      </p>
    </div>
  </div>
}

// If the food or the date changes while the cook is at the shelf, their press is stopped and
// they're told.
pub view RelabelButton(container: Summary) {
  live decision = calls.deciding_on(NewLabel {
    number: container.number,
    food_id: container.food_id,
    day: container.last_day,
  })

  <button
    aria-label="Relabeled: {container.title}"
    on.click={await Server.labels.relabel(@decision.seen)}
  >
    <Icon name={icons.tag}/>"Relabeled"
  </button>
}
