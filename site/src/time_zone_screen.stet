// Where a chef says which midnight ends the kitchen's day.
import locale
import widgets/combobox { Option, SearchableSelect }
import ../../src/account
import ../../src/kitchen
import ./layout { Shell }

view TimeZoneScreen() at "/time-zone" in Shell {
  live calendar = await Server.kitchen.calendar()
  live me = await Server.account.me()

  <title>"Time zone"</title>
  <hgroup>
    <h1>"Time zone"</h1>
    <p role="status">
      "Days end at midnight in {@calendar.time_zone else "UTC"}, where it's {locale.date(@calendar.today, :full)}."
    </p>
  </hgroup>
  if @me.is_chef { <TimeZoneForm/> }
}

view TimeZoneForm() {
  var search = ""
  live found = Server.kitchen.find_time_zones(@search)
  var on_device = locale.zone_name()

  // allow(unchecked-edit): This suggests the device's own zone, and not the saved one.
  <form class="card short-form" on.submit={await Server.kitchen.set_time_zone(form)}>
    <div>
      <label>
        "The kitchen's time zone"
        <SearchableSelect
          name="name"
          options={@found.map(names => names.map(name => as_option(name)))}
          initial={@on_device.map(name => as_option(name))}
          placeholder="Type a large city nearby"
          required
          on.search={@search = value}
        />
      </label>
    </div>
    <button class="primary">"Save"</button>
  </form>
}

fn as_option(name: Str) -> Option { Option { value: name, label: name } }

pub view TimeZoneReminder() {
  live me = Server.account.me()
  live calendar = Server.kitchen.calendar()

  if @me?.is_chef == true and @calendar is some(known) and known.time_zone is none {
    <p class="alert warning">
      <span>
        "Days end at midnight UTC until you "
        <a href="/time-zone">"set the kitchen's time zone"</a> "."
      </span>
    </p>
  }
}
