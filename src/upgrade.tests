// Starts the server on a kitchen that was saved when a label was just a day, a loss had no
// blame, and there was no freezer.
import time { Date }
import server/members
import server/saved_state
import server/scenarios { kill, start }
import server/store
import ./account
import ./account_helpers { new_cook, signed_in }
import ./helpers { change_food, correct_food, freeze, march, mislabeled }
import ./history
import ./main
import ./records {
  ContainerV1, Correction, Delivery, Destination, Draw, Food, Mixture, Origin, Stamp,
}
import ./roles { Role }
import ./state { UserName }
import ./stock
import ./waste { Tally }

with scenarios

// ## A stand-in for that release

type OldState {
  names: store.Table<Text, UserName> = store.Table(),
  foods: store.Table<Text, Food> = store.Table(),
  containers: store.Table<Int, ContainerV1> = store.Table(),
  draws: store.Table<Text, Draw> = store.Table(),
  labels: store.Table<Int, Date> = store.Table(),
  time_zone: Text? = none,
}

OldState is store.Tables

OldState is saved_state.Stored {
  keeps_members = true
  keeps_jobs = true
  fn rules(_before: OldState, _after: OldState, edit _tx: saved_state.Tx) {}
}

const old_database = saved_state.Database<OldState>.new()

fn delivery_of(food_id: Str) -> Delivery {
  Delivery { food_id, grams: 1000, delivered_on: march(1) }
}

fn OldState.add(edit self, made: Stamp, origin: Origin, sources: List<Int>, labeled: Date) {
  number = @containers.size() + 1
  @containers.insert(number, ContainerV1 { origin, sources, made, made_on: march(1) })
  @labels.insert(number, labeled)
}

fn OldState.draw(edit self, made: Stamp, from: Int, to: Destination) {
  @draws.insert("{@draws.size()}", Draw { from, to, grams: 100, made, made_on: march(1) })
  _ = @containers.update(from, it => { it.taken += 100 })
  if to is :container(into) {
    _ = @containers.update(into, it => { it.poured_in += 100 })
  }
}

// #1 is cream, and #2 is a portion of it. #3 is tarragon, whose label is a day out. #4 is a dip of the
// two, of which half has been thrown out. #5 was recorded as cream, and corrected to almond cream.
// #6 is salmon.
fn OldState.fill(edit self, made: Stamp) {
  @names.insert(made.user_id, "Manager")
  @foods.insert("cream", Food { name: "Cream", keeps_days: 5 })
  @foods.insert("almond", Food { name: "Almond cream", keeps_days: 5 })
  @foods.insert("tarragon", Food { name: "Tarragon", keeps_days: 2 })
  @foods.insert("salmon", Food { name: "Salmon", keeps_days: 3 })
  @add(made, :delivery(delivery_of("cream")), [1], march(6))
  @add(made, :portion(1), [1], march(6))
  @add(made, :delivery(delivery_of("tarragon")), [3], march(4))
  @add(made, :mixture(Mixture { name: "Dip", food_id: none }), [1, 3, 4], march(3))
  @add(made, :delivery(delivery_of("almond")), [5], march(6))
  @add(made, :delivery(delivery_of("salmon")), [6], march(4))
  for (from, into) in [(1, 2), (1, 4), (3, 4)] { @draw(made, from, :container(into)) }
  @draw(made, 4, :lost(:past_date))
  correction = Correction { was: delivery_of("cream"), now: delivery_of("almond"), made }
  _ = @containers.update(5, it => it.corrections.push(correction))
}

fn save_old_kitchen() {
  with saved_state.Store = old_database.open(state.store_options) {
    members.add_admin_from_env_with(
      "ADMIN_EMAIL",
      "ADMIN_PASSWORD",
      old_database,
      Role.manager.rank(),
      (draft, admin) => draft.state.fill(Stamp { user_id: admin.id, at: draft.tx.now }),
    )
  }
}

fn either_build() -> u8 {
  if Env.get("BUILD") == "new" { return main.main() }
  save_old_kitchen() catch _ { return 1 }
  0
}

fn play_upgraded(scene: fn()) {
  scenarios.run(either_build, autostart: false, settings: main.scene_settings(), () => {
    expect scenarios.start_command("").wait_for_exit(10s) == 0
    start(["BUILD=new"])
    scene()
  })
}

// ## After the upgrade

// Each mislabeled container's number, and the food on its label if that's wrong.
fn wrong_labels() -> List<(Int, Text)> {
  mislabeled(signed_in("manager")).map(it => (it.number, it.labeled_food else ""))
}

test "an older label names the food that its container was at the upgrade" {
  play_upgraded(() => {
    expect wrong_labels() == [(3, "")]
    correct_food(signed_in("manager"), 1, "Almond cream")
    correct_food(signed_in("manager"), 5, "Cream")

    // A later start isn't another upgrade.
    kill()
    start(["BUILD=new"])
    expect wrong_labels() == [(3, ""), (1, "Cream"), (2, "Cream"), (5, "Almond cream")]
  })
}

test "an older loss goes on being blamed on whatever sets its container's date" {
  play_upgraded(() => {
    (manager, reporting) = (signed_in("manager"), Server.waste.report(7))
    expect manager.send(reporting).by_ingredient == [Tally { name: "Tarragon", grams: 100 }]
    change_food(manager, "Tarragon", it => { it.keeps_days = 8 })
    expect manager.send(reporting).by_ingredient == [Tally { name: "Cream", grams: 100 }]
  })
}

test "an older kitchen's Manager gives a name, which their entries then show" {
  play_upgraded(() => {
    (manager, reading) = (signed_in("manager"), Server.history.entries(5))
    expect manager.send(reading).map(it => it.by.name) == ["Manager", "Manager"]
    manager.send(Server.account.give_name("Rosa Marin"))
    expect manager.send(reading).map(it => it.by.name) == ["Rosa Marin", "Rosa Marin"]
  })
}

test "an older kitchen opens as it was, and freezes once the chef has given a food its days" {
  play_upgraded(() => {
    (manager, ann) = (signed_in("manager"), new_cook("Ann"))
    shelves = ann.send(Server.stock.on_shelves())
    expect shelves.map(it => (it.number, it.grams_left, it.last_day.day, it.cause.number)) == [
      (3, 900, 3, 3), (4, 100, 3, 3), (6, 1000, 4, 6), (1, 800, 6, 1), (2, 100, 6, 1),
      (5, 1000, 6, 5),
    ]
    expect shelves.all(it => it.condition is :fresh) and wrong_labels() == [(3, "")]
    expect ann.send(Server.history.entries(4)).map(it => it.grams) == [100, 100, -100]
    expect ann.send(Server.waste.report(7)).by_food == [Tally { name: "Dip", grams: 100 }]

    expect freeze(ann, 6, 1000) fails e and e.message.ends_with("no days frozen for Salmon.")
    expect change_food(manager, "Salmon", it => { it.days_frozen = 60 }) fails e
      and e.kind is :invalid
    expect change_food(ann, "Salmon", it => { (it.days_frozen, it.days_thawed) = (60, 2) }) fails e
      and e.kind is :forbidden
    change_food(manager, "Salmon", it => { (it.days_frozen, it.days_thawed) = (60, 2) })
    expect "{ann.send(Server.stock.one(freeze(ann, 6, 1000))).last_day}" == "2027-04-30"
  })
}
