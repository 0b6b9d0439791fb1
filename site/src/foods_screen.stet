// The foods and how long each keeps. Everyone can read the list, and chefs can change it.
import editing { Draft }
import icons { Icon }
import extra/data_table { DataTable }
import ../../src/account
import ../../src/foods { FoodDetails, ListedFood }
import ./layout { Field, FormButtons, FormDialog, Shell }
import ./parts { days_text }

view FoodsScreen() at "/foods" in Shell {
  live me = await Server.account.me()
  live listed = await Server.foods.list()
  live columns = [
    data_table.column("name", "Food"),
    data_table.column("keeps_days", "Keeps", cell_class: "card-top"),
    data_table.column("days_frozen", "Frozen"),
    data_table.column("days_thawed", "Thawed"),
    data_table.actions_column("Change", width: 200),
  ]
  live table = data_table.table(@listed, food => food.id, @columns, default_sort: "name")
  var edited_id: Text? = none

  <title>"Foods"</title>
  <header>
    <hgroup>
      <h1>"Foods"</h1>
      <p>
        "A food that keeps 3 days, and is delivered or mixed on Monday, is good through Thursday. "
        "It can be frozen only if it has days frozen and days thawed."
      </p>
    </hgroup>
  </header>
  if @me.is_chef { <NewFoodForm/> }
  <DataTable table={@table} label="Foods" empty="The chef hasn't listed any foods yet.">
    view cell(food, field) {
      match field {
        "name" => {
          {food.name}
          if food.is_retired { " " <span class="badge">"Retired"</span> }
        }
        "keeps_days" => "{days_cell(food.keeps_days)}"
        "days_frozen" => "{food.days_frozen.map(days_cell) else "Can't be frozen"}"
        "days_thawed" => "{food.days_thawed.map(days_cell) else ""}"
        else => if @me.is_chef {
          <FoodButtons food={food} on.open={@edited_id = food.id}/>
        }
      }
    }
  </DataTable>
  if @listed.first_where(food => food.id == @edited_id) is some(food) {
    <FoodEditor food={food} on.close={@edited_id = none}/>
  }
}

fn days_cell(days: Int) -> Text {
  if days == 0 { "Same day" } else { days_text(days) }
}

view NewFoodForm() {
  <form
    class="card inline-form"
    on.submit={
      _ = await Server.foods.add(form)
      form.reset()
      Window.focus("new-food")
    }
  >
    <Field label="New food" id="new-food" name="name" required autocomplete="off"/>
    <Field label="Days it keeps" name="keeps_days" inputmode="numeric" required autocomplete="off"/>
    <Field
      label="Days frozen"
      name="days_frozen"
      inputmode="numeric"
      autocomplete="off"
      placeholder="Optional"
    />
    <Field
      label="Days thawed"
      name="days_thawed"
      inputmode="numeric"
      autocomplete="off"
      placeholder="Optional"
    />
    <button class="primary"><Icon name={icons.plus}/>"Add food"</button>
  </form>
}

view FoodButtons(food: ListedFood, on.open) {
  verb = if food.is_retired { "Bring back" } else { "Retire" }

  <button class="ghost small" aria-label="Edit {food.name}" on.click={on.open()}>"Edit"</button>
  <button
    class="ghost small"
    aria-label="{verb} {food.name}"
    on.click={await Server.foods.set_retired(food.id, not food.is_retired)}
  >
    {verb}
  </button>
}

view FoodEditor(food: ListedFood, on.close) {
  var draft = Draft.of(FoodDetails {
    name: food.name,
    keeps_days: food.keeps_days,
    days_frozen: food.days_frozen,
    days_thawed: food.days_thawed,
  })

  <FormDialog
    title="Edit {food.name}"
    detail="A new number of days applies at once to every container that has this food in it."
    on.close={on.close()}
  >
    <form
      edits={edit @draft}
      key={food.id}
      on.submit={
        await Server.foods.update(food.id, form)
        on.close()
      }
    >
      <div class="fields">
        <Field label="Name" value={edit @draft.name} required/>
        <Field label="Days" value={edit @draft.keeps_days} inputmode="numeric" required/>
        <Field
          label="Days frozen"
          value={edit @draft.days_frozen}
          inputmode="numeric"
          placeholder="Optional"
        />
        <Field
          label="Days thawed"
          value={edit @draft.days_thawed}
          inputmode="numeric"
          placeholder="Optional"
        />
      </div>
      <FormButtons submit="Save" on.cancel={on.close()}/>
    </form>
  </FormDialog>
}
