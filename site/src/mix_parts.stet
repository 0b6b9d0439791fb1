// The mixing screen's two pickers, and its forecast.
import calls
import editing { Draft }
import time { Date }
import widgets/combobox { Combobox }
import ../../share/names
import ../../share/values { FoodName }
import ../../share/weights { weight_text }
import ../../src/foods { ListedFood }
import ../../src/mixing
import ../../src/summaries { Summary }
import ./parts { Day }
import ./reasons { CauseText, keeps_text }

// `on.pick` is given a container's number.
pub view IngredientPicker(containers: [Summary], today: Date, on.pick: Int) {
  var search = ""
  live meant = containers.filter(it => is_meant_by(it, @search))
  live matches = @meant.filter(it => it.condition is not :frozen)

  <label>
    "Add a container"
    <Combobox
      text={@search}
      options={@matches}
      mode={:auto_highlight}
      placeholder="Its name or number"
      no_options={
        if @meant.first() is some(frozen) {
          "{frozen.title} is frozen, so thaw it before you mix it."
        } else {
          "Nothing that's still good matches that."
        }
      }
      on.input={@search = value}
      // With nothing to pick, Enter would otherwise record the mixture.
      on.keydown={if event.key == "Enter" { event.prevent_default() }}
      on.pick={
        @search = ""
        on.pick(value.number)
      }
    >
      view row(container) {
        <span class="offer">
          <span>{container.title}</span> " "
          <span class="muted">{weight_text(container.grams_left)}</span> " "
          <Day day={container.last_day} today={today}/>
        </span>
      }
    </Combobox>
  </label>
}

// A number means one tub, so "#4" never offers #41, even if #4 can't be used.
fn is_meant_by(container: Summary, search: Str) -> Bool {
  if search.trim().to_int() is some(number) { return container.number == number }
  (name, after_sign) = search.cut_last('#')
  digits = (after_sign else "").trim()
  names.has_typed(container.name, name)
    and (digits.is_empty() or container.number == digits.to_int())
}

pub view MixtureName(edit name: Draft<FoodName>, listed: [ListedFood]) {
  live matches = listed
    .filter(food => not food.is_retired and names.has_typed(food.name, @name.text()))
    .map(food => Text(food.name))

  <div>
    <label>
      "Name"
      <Combobox
        aria-label="Name"
        form-part={edit @name}
        required
        placeholder="A listed food, or any other name"
        text={@name.text()}
        options={@matches}
        on.input={editing.enter(edit @name, value)}
        on.pick={editing.enter(edit @name, value)}
      >
        view row(suggestion) { {suggestion} }
      </Combobox>
    </label>
  </div>
}

pub view ForecastCard(numbers: List<Int>, name: Text, grams: Int, today: Date) {
  live latest = Server.mixing.forecast(numbers, name)
  live kept = calls.keep_previous(@latest)

  some(some(forecast)) = @kept.value else return

  <dl class="forecast" aria-live="polite">
    <dt>"Weight"</dt>
    <dd>{weight_text(grams)}</dd>
    if not name.is_blank() {
      <dt>"By itself"</dt>
      <dd>
        if forecast.own_keeps_days is some(days) { {keeps_text(days)} } else { "not a listed food" }
      </dd>
    }
    <dt>"Last good day"</dt>
    <dd><Day day={forecast.last_day} today={today}/></dd>
    <dt>"Because of"</dt>
    <dd>
      if forecast.ingredient is some(cause) {
        <CauseText cause={cause} today={today}/>
      } else {
        "its own shelf life"
      }
    </dd>
  </dl>
}
