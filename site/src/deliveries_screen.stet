// Recording a delivery, above the list of all that have come.
import editing { Draft }
import time { Date }
import extra/data_table { DataTable, Query }
import ../../share/values
import ../../share/weights { weight_text }
import ../../src/deliveries { DeliveryDetails }
import ../../src/foods { ListedFood }
import ../../src/kitchen
import ../../src/summaries { Summary }
import ./delivery_fields { DeliveryFields }
import ./layout { PlaceField, Shell }
import ./parts { ContainerLink, Day, FrozenBadge, day_text }

view DeliveriesScreen(
  edit search: Text = "",
  edit page: Int = 1,
  edit page_size: Int = 25,
) at "/deliveries" in Shell {
  live calendar = await Server.kitchen.calendar()
  live listed = await Server.foods.list()
  live found =
    await Server.deliveries.list(Query { search: @search, page: @page, page_size: @page_size })
  live query = Query { search: @search, page: @page, page_size: @page_size }
  live columns = [
    data_table.column("container.name", "Container", sortable: false),
    data_table.column("grams", "Weight", sortable: false),
    data_table.column("supplier", "From", sortable: false),
    data_table.column("delivered_on", "Delivered", sortable: false),
    data_table.column("container.last_day", "Last good day", sortable: false),
  ]
  live table = data_table.table(
    @found.rows,
    row => "{row.container.number}",
    @columns,
    @query,
    server_total: @found.total,
    is_loading: @found.query != @query,
    on.query: (@search, @page, @page_size) = (value.search, value.page, value.page_size),
  )

  <title>"Deliveries"</title>
  <h1>"Deliveries"</h1>
  if @listed.is_empty() {
    <p class="empty">"Deliveries can be recorded once the chef has listed some foods."</p>
  } else {
    <NewDeliveryForm listed={@listed} today={@calendar.today}/>
  }
  <DataTable table={@table} label="Deliveries" empty="Nothing has been delivered yet.">
    view cell(row, field) {
      match field {
        "container.name" => {
          <ContainerLink name={row.container.name} number={row.container.number}/>
          <FrozenBadge container={row.container}/>
        }
        "grams" => "{weight_text(row.grams)}"
        "supplier" => "{row.supplier}"
        "delivered_on" => "{day_text(row.delivered_on, @calendar.today)}"
        else => <Day day={row.container.last_day} today={@calendar.today}/>
      }
    }
  </DataTable>
}

view NewDeliveryForm(listed: [ListedFood], today: Date) {
  var recorded: Summary? = none

  // One van brings several foods, so the supplier stays from one to the next.
  var supplier: values.ShortText = ""
  var draft = Draft<DeliveryDetails>.blank().preset((edit new) => {
    new.delivered_on.set(today)
    new.supplier.set(@supplier)
  })

  <form
    class="card full-width"
    edits={edit @draft}
    key={1}
    on.submit={
      @recorded = none
      @recorded = await Server.deliveries.record(form)
      @supplier = @draft.supplier.value() else ""
      form.reset()
    }
  >
    <div class="fields three">
      <DeliveryFields delivery={edit @draft} listed={listed}/>
      <PlaceField name="place" placeholder="Optional"/>
    </div>
    <div><label><input name="arrived_frozen" type="checkbox"/> "Arrived frozen"</label></div>
    <div class="row">
      <button class="primary">"Record delivery"</button>
      <p role="status">
        if @recorded is some(container) {
          "Label it " <ContainerLink name={container.name} number={container.number}/>
          <FrozenBadge container={container}/>
          ", last good day " <Day day={container.last_day} today={today}/>
          if container.last_day < today {
            " " <strong class="danger">"That has already passed."</strong>
          }
        }
      </p>
    </div>
  </form>
}
