// Splitting a container, with a running total of what stays behind.
import editing { Draft }
import icons { Icon }
import ../../share/weights { Grams, Portions, even_shares, max_portions, weight_text }
import ../../src/splitting
import ../../src/summaries { Summary }
import ./layout { Field, FormButtons, FormDialog, PlaceField }
import ./parts { holds_text }

// `on.split` is given the new containers' numbers.
pub view SplitForm(container: Summary, on.split: List<Int>, on.close) {
  var portions = Draft<Portions>.blank().preset((edit new) => { _ = new.add() })
  live portioned = @portions.sum(portion => Int(portion.value() else 0))

  fn divide_evenly() {
    for i, share in even_shares(container.grams_left, @portions.size) {
      @portions[i].set(Grams.of(share) else continue)
    }
  }

  <FormDialog title="Split {container.title}" detail={holds_text(container)} on.close={on.close()}>
    <form
      edits={edit @portions}
      key={container.number}
      on.submit={
        made = await Server.splitting.split(container.number, form)
        on.split(made)
      }
    >
      <div class="row">
        <button
          type="button"
          disabled={@portions.size >= max_portions}
          on.click={_ = @portions.add()}
        >
          <Icon name={icons.plus}/>"One more"
        </button>
        <button type="button" disabled={@portions.size <= 1} on.click={_ = @portions.pop()}>
          <Icon name={icons.minus}/>"One fewer"
        </button>
        <button
          type="button"
          disabled={container.grams_left < @portions.size}
          on.click={divide_evenly()}
        >
          <Icon name={icons.equal}/>"Divide evenly"
        </button>
      </div>
      <div class="fields portions">
        for i, _ in @portions key i {
          <Field
            label="Portion {i + 1} in g"
            value={edit @portions[i]}
            inputmode="numeric"
            required
            autocomplete="off"
            autofocus={i == 0}
          />
        }
      </div>
      <Remainder grams={container.grams_left - @portioned} number={container.number}/>
      <PlaceField label="Where they're kept" name="place" value={container.place}/>
      <FormButtons submit="Split it" on.cancel={on.close()}/>
    </form>
  </FormDialog>
}

view Remainder(grams: Int, number: Int) {
  <output class="alert" class.danger={grams < 0}>
    if grams < 0 {
      "That's {weight_text(-grams)} more than it holds."
    } else if grams == 0 {
      "That empties #{number}."
    } else {
      "{weight_text(grams)} stays in #{number}."
    }
  </output>
}
