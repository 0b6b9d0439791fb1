// Kitchens as two earlier releases saved them, for upgrade.tests to start the server on.
import time { Date }
import server/members
import server/password_reset
import server/saved_state
import server/scenarios { start }
import server/store
import ../share/weights { Grams }
import ./helpers { march }
import ./main
import ./records {
  Container, ContainerV1, Correction, Delivery, Destination, Draw, Food, FreezerDays, Freezing,
  Label, Mixture, Origin, Source, Stamp,
}
import ./roles { Role }
import ./state { UserName }

// Neither release saved a food's cleared days, or who sent an invitation. So in `days_cleared`,
// which is `early_freezer` after a chef's edit, the tarragon has no trace of its days frozen.
pub type OldKitchen = no_freezer | early_freezer | days_cleared

// Saves an older kitchen, starts today's server on it, and runs a scene.
pub fn play_upgraded(kitchen: OldKitchen, scene: fn()) {
  play_before_upgrade(kitchen, () => {
    start_new_build()
    scene()
  })
}

// The same, for a scene that starts the server itself.
pub fn play_before_upgrade(kitchen: OldKitchen, scene: fn()) {
  settings = main.scene_settings() + ["KITCHEN={kitchen.name}"]
  scenarios.run(either_build, autostart: false, settings: settings, () => {
    expect scenarios.start_command("").wait_for_exit(10s) == 0
    scene()
  })
}

pub fn start_new_build() { start(["BUILD=new"]) }

fn either_build() -> u8 {
  if Env.get("BUILD") == "new" { return main.main() }
  save(OldKitchen.from_name(Env.get("KITCHEN") else never) else never) catch _ { return 1 }
  0
}

fn save(kitchen: OldKitchen) {
  match kitchen {
    :no_freezer => save_in(no_freezer_database, fill_without_freezer)
    :early_freezer => save_in(early_freezer_database, fill_early_freezer)
    :days_cleared => save_in(early_freezer_database, (db, made, cy_id) => {
      fill_early_freezer(edit db, made, cy_id)
      _ = db.foods.update("tarragon", it => { it.freezer_days = none })
    })
  }
}

// The manager makes every entry, and invites Cy, who hasn't joined yet. `fill` is given Cy's id.
fn save_in<S: saved_state.Stored>(database: saved_state.Database<S>, fill: fn(edit S, Stamp, Str)) {
  with saved_state.Store = database.open(state.store_options) {
    members.add_admin_from_env_with(
      "ADMIN_EMAIL",
      "ADMIN_PASSWORD",
      database,
      Role.manager.rank(),
      (draft, admin) => {
        permission = members.allowed_by_app()
        cy = password_reset.invite(edit draft.tx, "cy@example.com", permission, database)
        fill(edit draft.state, Stamp { user_id: admin.id, at: draft.tx.now }, cy.id)
      },
    )
  }
}

// ## When a label was just a day, a loss had no blame, and there was no freezer

type NoFreezer {
  names: store.Table<Text, UserName> = store.Table(),
  foods: store.Table<Text, Food> = store.Table(),
  containers: store.Table<Int, ContainerV1> = store.Table(),
  draws: store.Table<Text, Draw> = store.Table(),
  labels: store.Table<Int, Date> = store.Table(),
  time_zone: Text? = none,
}

NoFreezer is store.Tables

NoFreezer is saved_state.Stored {
  keeps_members = true
  keeps_jobs = true
  fn rules(_before: NoFreezer, _after: NoFreezer, edit _tx: saved_state.Tx) {}
}

const no_freezer_database = saved_state.Database<NoFreezer>.new()

// #1 is cream, and #2 is a portion of it. #3 is tarragon, whose label is a day out. #4 is a dip of
// the two, of which half has been thrown out. #5 was recorded as cream, and corrected to almond
// cream. #6 is salmon.
fn fill_without_freezer(edit db: NoFreezer, made: Stamp, cy_id: Str) {
  db.names.insert(made.user_id, "Manager")
  db.names.insert(cy_id, "Cy")
  db.foods.insert("cream", Food { name: "Cream", keeps_days: 5 })
  db.foods.insert("almond", Food { name: "Almond cream", keeps_days: 5 })
  db.foods.insert("tarragon", Food { name: "Tarragon", keeps_days: 2 })
  db.foods.insert("salmon", Food { name: "Salmon", keeps_days: 3 })
  add_v1(edit db, made, :delivery(delivery_of("cream")), [1], march(6))
  add_v1(edit db, made, :portion(1), [1], march(6))
  add_v1(edit db, made, :delivery(delivery_of("tarragon")), [3], march(4))
  add_v1(edit db, made, :mixture(Mixture { name: "Dip", food_id: none }), [1, 3, 4], march(3))
  add_v1(edit db, made, :delivery(delivery_of("almond")), [5], march(6))
  add_v1(edit db, made, :delivery(delivery_of("salmon")), [6], march(4))
  for (from, into) in [(1, 2), (1, 4), (3, 4)] { draw_v1(edit db, made, from, :container(into)) }
  draw_v1(edit db, made, 4, :lost(:past_date))
  correction = Correction { was: delivery_of("cream"), now: delivery_of("almond"), made }
  _ = db.containers.update(5, it => it.corrections.push(correction))
}

fn delivery_of(food_id: Str) -> Delivery {
  Delivery { food_id, grams: 1000, delivered_on: march(1) }
}

fn add_v1(edit db: NoFreezer, made: Stamp, origin: Origin, sources: List<Int>, labeled: Date) {
  number = db.containers.size() + 1
  db.containers.insert(number, ContainerV1 { origin, sources, made, made_on: march(1) })
  db.labels.insert(number, labeled)
}

fn draw_v1(edit db: NoFreezer, made: Stamp, from: Int, to: Destination) {
  db.draws.insert("{db.draws.size()}", Draw { from, to, grams: 100, made, made_on: march(1) })
  _ = db.containers.update(from, it => { it.taken += 100 })
  if to is :container(into) {
    _ = db.containers.update(into, it => { it.poured_in += 100 })
  }
}

// ## When food was always frozen and thawed on the day of entry

// Its containers and labels have another form, and a store's State can't take type parameters.
type EarlyFreezer {
  names: store.Table<Text, UserName> = store.Table(),
  foods: store.Table<Text, Food> = store.Table(),
  containers: store.Table<Int, Container> = store.Table(),
  draws: store.Table<Text, Draw> = store.Table(),
  labels: store.Table<Int, Label> = store.Table(),
  time_zone: Text? = none,
}

EarlyFreezer is store.Tables

EarlyFreezer is saved_state.Stored {
  keeps_members = true
  keeps_jobs = true
  fn rules(_before: EarlyFreezer, _after: EarlyFreezer, edit _tx: saved_state.Tx) {}
}

const early_freezer_database = saved_state.Database<EarlyFreezer>.new()

// #1 and #4 are tarragon, #2 and #5 were frozen from them, and #3 and #6 were thawed from those.
// #3's label is a day out. A new time zone put #5's freezing on the day before its delivery.
fn fill_early_freezer(edit db: EarlyFreezer, made: Stamp, cy_id: Str) {
  db.names.insert(made.user_id, "Rosa")
  db.names.insert(cy_id, "Cy")
  freezer_days = FreezerDays { frozen: 20, thawed: 3 }
  db.foods.insert("tarragon", Food { name: "Tarragon", keeps_days: 2, freezer_days })
  for (number, delivered, frozen) in [(1, 1, 2), (4, 3, 2)] {
    delivery = Delivery { food_id: "tarragon", grams: 300, delivered_on: march(delivered) }
    freezing = Freezing { frozen_on: :day(march(frozen)) }
    thawed = Source { number, freezing: Freezing { ..freezing, thawed_on: march(4) } }
    add(edit db, made, :delivery(delivery), Source { number }, delivered, labeled: delivered + 2)
    add(edit db, made, :frozen(number), Source { number, freezing }, frozen, labeled: 22)
    add(edit db, made, :thawed(number), thawed, 4, labeled: 7)
    pour(edit db, made, number, number + 1, 300)
    pour(edit db, made, number + 1, number + 2, 100)
  }
}

fn add(edit db: EarlyFreezer, made: Stamp, origin: Origin, source: Source, day: Int, labeled: Int) {
  number = db.containers.size() + 1
  db.containers.insert(number, Container { origin, sources: [source], made, made_on: march(day) })
  db.labels.insert(number, Label { food_id: "tarragon", day: march(labeled) })
}

fn pour(edit db: EarlyFreezer, made: Stamp, from: Int, into: Int, grams: Grams) {
  made_on = db.containers.get(into)?.made_on else never
  db.draws.insert("{db.draws.size()}", Draw { from, to: :container(into), grams, made, made_on })
  _ = db.containers.update(from, it => { it.taken += grams })
  _ = db.containers.update(into, it => { it.poured_in += grams })
}
