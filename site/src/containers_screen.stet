// Every container, to search and sort: those on the shelves, the frozen ones among them, and those
// that are finished with.
import calls
import time { Date }
import extra/data_table { DataTable, Query }
import widgets/tabs
import ../../share/weights { weight_text }
import ../../src/kitchen
import ../../src/stock
import ../../src/summaries { Summary }
import ./layout { Shell }
import ./parts { ContainerLink, Day, FrozenBadge, Urgency, totals_text }
import ./reasons { Reason }

table Shelf | label: Str {
  in_stock  | "On the shelves"
  frozen    | "Frozen"
  emptied   | "Emptied"
}

view ContainersScreen(edit show: Shelf = :in_stock) at "/containers" in Shell {
  live calendar = await Server.kitchen.calendar()
  live containers = await Server.stock.on_shelves()

  <title>"Containers"</title>
  <h1>"Containers"</h1>
  <div class="stack">
    <tabs.Tabs
      id="shelves"
      aria-label="Which containers"
      items={Shelf.all}
      selected={@show}
      on.select={@show = value}
    >
      view label(shelf) { {shelf.label} }
    </tabs.Tabs>
    <tabs.Panel id="shelves">
      match @show {
        :in_stock => <StockTable
          containers={@containers}
          empty="The shelves are empty."
          today={@calendar.today}
        />
        :frozen => <FrozenTable containers={@containers} today={@calendar.today}/>
        :emptied => <EmptiedTable today={@calendar.today}/>
      }
    </tabs.Panel>
  </div>
}

view FrozenTable(containers: [Summary], today: Date) {
  live frozen = containers.filter(it => it.condition is :frozen)

  <div class="stack">
    if not @frozen.is_empty() { <p>"{totals_text(@frozen)} in all"</p> }
    <StockTable containers={@frozen} empty="Nothing is frozen." today={today}/>
  </div>
}

view StockTable(containers: List<Summary>, empty: Str, today: Date) {
  live columns = [
    data_table.column("name", "Container", also_shows: ["title"]),
    data_table.column("grams_left", "Left", cell_class: "card-top", searchable: false),
    data_table.column("place", "Place", filter: true),
    data_table.column("last_day", "Last good day", searchable: false),
    data_table.column("cause.name", "Because of"),
  ]
  live table =
    data_table.table(containers, row => "{row.number}", @columns, default_sort: "last_day")

  <DataTable table={@table} label="Containers on the shelves" empty={empty}>
    view cell(row, field) { <Cell container={row} field={field} today={today}/> }
  </DataTable>
}

view EmptiedTable(today: Date) {
  var query = Query {}
  live latest = Server.stock.emptied(@query)
  live found = calls.keep_previous(@latest)
  live columns = [
    data_table.column("name", "Container", sortable: false),
    data_table.column("last_day", "Last good day", sortable: false),
    data_table.column("cause.name", "Because of", sortable: false),
  ]
  live table = data_table.table(
    @found.value?.rows,
    row => "{row.number}",
    @columns,
    @query,
    server_total: @found.value?.total else 0,
    is_loading: @found.is_stale,
    on.query: @query = value,
  )

  <DataTable table={@table} label="Emptied containers" empty="No container has been emptied yet.">
    view cell(row, field) { <Cell container={row} field={field} today={today}/> }
  </DataTable>
}

view Cell(container: Summary, field: Str, today: Date) {
  match field {
    "name" => {
      <ContainerLink name={container.name} number={container.number}/>
      <FrozenBadge container={container}/>
      if container.is_taken_back { " " <span class="badge">"Taken back"</span> }
    }
    "grams_left" => "{weight_text(container.grams_left)}"
    "place" => "{container.place}"
    "last_day" => <span>
      <Day day={container.last_day} today={today}/> <Urgency container={container} today={today}/>
    </span>
    else => <Reason container={container} today={today}/>
  }
}
