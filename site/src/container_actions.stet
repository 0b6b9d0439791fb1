// The buttons on a container's screen, and the short forms that they open.
import editing { Draft }
import icons { Icon }
import time { Date }
import ../../share/losses { Loss }
import ../../src/freezer { Process }
import ../../src/stock
import ../../src/summaries { Summary }
import ./decisions { FinishButton }
import ./freezer_form { FreezerForm }
import ./label_sheet { LabelSheet }
import ./layout { Field, FormButtons, FormDialog, PlaceField }
import ./parts { holds_text }
import ./split_form { SplitForm }

type OpenForm = using | splitting | processing(Process) | throwing_out | moving

pub view ContainerActions(container: Summary, today: Date) {
  var open: OpenForm? = none
  var to_label = List<Int>()
  live is_good = today <= container.last_day

  if container.grams_left > 0 {
    <div class="row">
      if @is_good {
        <button class="primary" on.click={@open = :using}>
          <Icon name={icons.scale}/>"Use some"
        </button>
        <button on.click={@open = :splitting}><Icon name={icons.split}/>"Split"</button>
        if container.condition is :frozen {
          <button on.click={@open = :processing(:thaw)}><Icon name={icons.droplets}/>"Thaw"</button>
        } else {
          <a class="button" href="/mix?first={container.number}">
            <Icon name={icons.blend}/>"Mix with…"
          </a>
          <button on.click={@open = :processing(:freeze)}>
            <Icon name={icons.snowflake}/>"Freeze"
          </button>
        }
        <FinishButton container={container} fate={:used}/>
      }
      <button class.danger={not @is_good} on.click={@open = :throwing_out}>
        <Icon name={icons.trash_2}/>"Throw out"
      </button>
      <button class="ghost" on.click={@open = :moving}><Icon name={icons.map_pin}/>"Move"</button>
    </div>
  }

  if not @to_label.is_empty() {
    <LabelSheet numbers={@to_label} on.close={@to_label = []}/>
  }

  opened = @open else return

  match opened {
    :using => <UseForm container={container} on.close={@open = none}/>
    :splitting => <SplitForm
      container={container}
      on.split={(@open, @to_label) = (none, value)}
      on.close={@open = none}
    />
    :processing(process) => <FreezerForm
      container={container}
      process={process}
      today={today}
      on.done={(@open, @to_label) = (none, [value])}
      on.close={@open = none}
    />
    :throwing_out => <ThrowOutForm
      container={container}
      is_good={@is_good}
      on.close={@open = none}
    />
    :moving => <MoveForm container={container} on.close={@open = none}/>
  }
}

view UseForm(container: Summary, on.close) {
  <FormDialog
    title="Use some {container.title}"
    detail={holds_text(container)}
    on.close={on.close()}
  >
    <form
      on.submit={
        await Server.stock.use_some(container.number, form)
        on.close()
      }
    >
      <Field label="Grams used" name="grams" inputmode="numeric" required autocomplete="off"/>
      <FormButtons submit="Record" on.cancel={on.close()}/>
    </form>
  </FormDialog>
}

view ThrowOutForm(container: Summary, is_good: Bool, on.close) {
  // A var doesn't follow the container, so what the cook has read is what's sent.
  var grams_at_opening = container.grams_left

  <FormDialog
    title="Throw out {container.title}"
    detail={holds_text(container)}
    on.close={on.close()}
  >
    // allow(unchecked-edit): The weight is only a suggestion, and the draw replaces nothing.
    <form
      on.submit={
        await Server.stock.throw_out(container.number, form)
        on.close()
      }
    >
      <div class="fields">
        <Field
          label="Grams thrown out"
          name="grams"
          value={@grams_at_opening}
          inputmode="numeric"
          required
          autocomplete="off"
        />
        <label>
          "Reason"
          <select name="loss" value={if is_good { "spoiled" } else { "past_date" }}>
            for loss in Loss.all { <option value={loss.name}>{loss.label}</option> }
          </select>
        </label>
      </div>
      <FormButtons submit="Record" on.cancel={on.close()}/>
    </form>
  </FormDialog>
}

view MoveForm(container: Summary, on.close) {
  var draft = Draft.of(container.place)

  <FormDialog title="Move {container.title}" on.close={on.close()}>
    <form
      edits={edit @draft}
      key={container.number}
      on.submit={
        await Server.stock.move_to(container.number, form)
        on.close()
      }
    >
      <PlaceField value={edit @draft}/>
      <FormButtons submit="Save" on.cancel={on.close()}/>
    </form>
  </FormDialog>
}
