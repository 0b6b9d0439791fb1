// Weighing out a mixture, with the date that it will have shown as it's put together.
import drafts
import editing { Draft }
import icons { Icon }
import router
import time { Date }
import ../../share/weights { Grams, weight_text }
import ../../src/foods
import ../../src/kitchen
import ../../src/mixing { Ingredient, MixtureDetails }
import ../../src/stock
import ../../src/summaries { Summary }
import ./layout { PlaceField, Shell }
import ./mix_parts { ForecastCard, IngredientPicker, MixtureName }
import ./parts { ContainerLink, Day, FrozenBadge, Urgency }

// `first` is a container to begin with.
view MixScreen(first: Int? = none) at "/mix" in Shell {
  live calendar = await Server.kitchen.calendar()
  live containers = await Server.stock.on_shelves()
  live listed = await Server.foods.list()
  var draft = Draft<MixtureDetails>.blank().preset((edit new) => {
    if first is some(number) { new.ingredients.add().number.set(number) }
  })

  live numbers = @draft.ingredients.filter_map(row => row.number.value())
  live offered =
    @containers.filter(it => @calendar.today <= it.last_day and not @numbers.has(it.number))

  <title>"Mix"</title>
  <header>
    <hgroup>
      <h1>"Make a mixture"</h1>
      <p>"It isn't cooked, so it lasts no longer than its earliest ingredient."</p>
    </hgroup>
  </header>
  <form
    class="mix full-width"
    edits={edit @draft}
    key={first else 0}
    on.submit={
      number = await Server.mixing.mix(form)
      router.push("/containers/{number}")
    }
  >
    <div class="card stack">
      <h2>"What goes in"</h2>
      <drafts.Autosave name="mixture"/>
      <IngredientPicker
        containers={@offered}
        today={@calendar.today}
        on.pick={
          @draft.ingredients.add().number.set(value)
          Window.focus("grams-{value}")
        }
      />
      if @draft.ingredients.is_empty() {
        <p class="empty">"Pick two or more containers. The oldest are offered first."</p>
      }
      <ul class="list">
        for i, row in @draft.ingredients {
          <IngredientRow
            row={edit @draft.ingredients[i]}
            container={@containers.first_where(it => it.number == row.number.value())}
            today={@calendar.today}
            on.remove={_ = @draft.ingredients.remove(i)}
          />
        }
      </ul>
    </div>
    <div class="card stack">
      <h2>"What it makes"</h2>
      <MixtureName name={edit @draft.name} listed={@listed}/>
      <PlaceField value={edit @draft.place} placeholder="Optional"/>
      <ForecastCard
        numbers={@numbers}
        name={@draft.name.text()}
        grams={@draft.ingredients.sum(row => Int(row.grams.value() else 0))}
        today={@calendar.today}
      />
      <button class="primary">"Record mixture"</button>
    </div>
  </form>
}

// `container` is none if someone has emptied it since it was picked.
view IngredientRow(edit row: Draft<Ingredient>, container: Summary?, today: Date, on.remove) {
  live number = @row.number.value() else 0
  live title = container?.title else "#{@number}"

  <li class="ingredient">
    <div>
      if container is some(found) {
        <ContainerLink name={found.name} number={found.number}/>
        <FrozenBadge container={found}/>
        <small>
          "{weight_text(found.grams_left)} left · " <Day day={found.last_day} today={today}/>
          <Urgency container={found} today={today}/>
        </small>
      } else {
        <span class="danger">"{@title} is no longer on the shelves."</span>
      }
    </div>
    <div class="grams">
      <label class="input">
        <input
          id="grams-{@number}"
          aria-label="Grams of {@title}"
          value={edit @row.grams}
          inputmode="numeric"
          required
          autocomplete="off"
        />
        <span>"g"</span>
      </label>
    </div>
    if Grams.of(container?.grams_left else 0) is some(all) {
      <button type="button" aria-label="All of {@title}" on.click={@row.grams.set(all)}>
        "All"
      </button>
    }
    <button type="button" class="ghost icon" aria-label="Leave out {@title}" on.click={on.remove()}>
      <Icon name={icons.x}/>
    </button>
  </li>
}
