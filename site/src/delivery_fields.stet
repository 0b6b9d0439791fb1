// The fields for recording a delivery, and for correcting one.
import editing { Draft }
import widgets/combobox { Option, SelectField }
import ../../share/names
import ../../src/deliveries { DeliveryDetails }
import ../../src/foods { ListedFood }
import ./layout { Field }

// `saved` is the food that the delivery has now, which may have been retired since.
pub view DeliveryFields(
  edit delivery: Draft<DeliveryDetails>,
  listed: [ListedFood],
  saved: Option? = none,
) {
  var search = ""

  // Enter picks the first, so for "cream" that has to be Cream and not Coconut cream.
  live options = listed
    .filter(food => not food.is_retired and names.has_typed(food.name, @search))
    .sorted_by(food => not names.is_all_typed(food.name, @search))
    .map(food => Option { value: food.id, label: food.name })

  <div>
    <label>
      "Food"
      <SelectField
        value={edit @delivery.food_id}
        options={@options}
        saved={saved}
        mode={:auto_highlight}
        no_options="The chef hasn't listed that food."
        placeholder="Start typing"
        required
        on.search={@search = value}
      />
    </label>
  </div>
  <Field
    label="Weight in kg"
    value={edit @delivery.weight}
    inputmode="decimal"
    required
    autocomplete="off"
  />
  <Field label="Delivered on" type="date" value={edit @delivery.delivered_on} required/>
  <Field label="Use-by on the pack, if any" type="date" value={edit @delivery.printed_date}/>
  <Field label="Supplier" value={edit @delivery.supplier} placeholder="Optional"/>
}
