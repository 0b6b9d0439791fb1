// Correcting what was recorded about a delivery.
import editing { Draft }
import widgets/combobox { Option }
import ../../src/corrections
import ../../src/deliveries { DeliveryDetails }
import ../../src/foods
import ../../src/summaries { Summary }
import ./delivery_fields { DeliveryFields }
import ./layout { FormButtons, FormDialog }

pub view CorrectionForm(container: Summary, details: DeliveryDetails, on.close) {
  live listed = Server.foods.list()
  var draft = Draft.of(details)

  <FormDialog
    title="Correct {container.title}"
    detail="Everything that was made from this delivery is corrected with it."
    on.close={on.close()}
  >
    <form
      edits={edit @draft}
      key={container.number}
      on.submit={
        await Server.corrections.correct(container.number, form)
        on.close()
      }
    >
      <div class="fields">
        <DeliveryFields
          delivery={edit @draft}
          listed={@listed else []}
          saved={details.food_id.map(id => Option { value: id, label: container.name })}
        />
      </div>
      if container.condition is :frozen {
        <p class="muted">"It arrived frozen. To change that, take the delivery back instead."</p>
      }
      <FormButtons submit="Save" on.cancel={on.close()}/>
    </form>
  </FormDialog>
}
