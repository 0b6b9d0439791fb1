// Starts the server on a kitchen that was saved when food was always frozen and thawed on the day
// of entry, and neither cleared days nor an invitation's sender was kept.
import test_tabs { css }
import server/members
import server/password_reset
import server/saved_state
import server/scenarios { checkpoint, start }
import server/store
import ../share/weights
import ./account_helpers { id_of, invited, joins_by, mailed_code, signed_in }
import ./helpers { change_food, ends, jump_to, march, thaw, to_relabel, weights_left }
import ./main
import ./people
import ./records {
  Container, Delivery, Draw, Food, FreezerDays, Freezing, Label, Origin, Source, Stamp,
}
import ./roles { Role }
import ./state { UserName }

// ## A stand-in for that release, whose rows had the same form

type OldState {
  names: store.Table<Text, UserName> = store.Table(),
  foods: store.Table<Text, Food> = store.Table(),
  containers: store.Table<Int, Container> = store.Table(),
  draws: store.Table<Text, Draw> = store.Table(),
  labels: store.Table<Int, Label> = store.Table(),
  time_zone: Text? = none,
}

OldState is store.Tables

OldState is saved_state.Stored {
  keeps_members = true
  keeps_jobs = true
  fn rules(_before: OldState, _after: OldState, edit _tx: saved_state.Tx) {}
}

const old_database = saved_state.Database<OldState>.new()

fn OldState.add(edit self, made: Stamp, origin: Origin, source: Source, day: Int, labeled: Int) {
  number = @containers.size() + 1
  @containers.insert(number, Container { origin, sources: [source], made, made_on: march(day) })
  @labels.insert(number, Label { food_id: "tarragon", day: march(labeled) })
}

fn OldState.pour(edit self, made: Stamp, from: Int, into: Int, grams: weights.Grams) {
  made_on = @containers.get(into)?.made_on else never
  @draws.insert("{@draws.size()}", Draw { from, to: :container(into), grams, made, made_on })
  _ = @containers.update(from, it => { it.taken += grams })
  _ = @containers.update(into, it => { it.poured_in += grams })
}

// #1 and #4 are tarragon, #2 and #5 were frozen from them, and #3 and #6 were thawed from those. #3's
// label is a day out. A new time zone put #5's freezing on the day before its delivery.
fn OldState.fill(edit self, made: Stamp) {
  @names.insert(made.user_id, "Rosa")
  freezer_days = FreezerDays { frozen: 20, thawed: 3 }
  @foods.insert("tarragon", Food { name: "Tarragon", keeps_days: 2, freezer_days })
  for (number, delivered, frozen) in [(1, 1, 2), (4, 3, 2)] {
    delivery = Delivery { food_id: "tarragon", grams: 300, delivered_on: march(delivered) }
    freezing = Freezing { frozen_on: :day(march(frozen)) }
    thawed = Source { number, freezing: Freezing { ..freezing, thawed_on: march(4) } }
    @add(made, :delivery(delivery), Source { number }, delivered, labeled: delivered + 2)
    @add(made, :frozen(number), Source { number, freezing }, frozen, labeled: 22)
    @add(made, :thawed(number), thawed, 4, labeled: 7)
    @pour(made, number, number + 1, 300)
    @pour(made, number + 1, number + 2, 100)
  }
}

fn save_old_kitchen(is_tarragon_cleared: Bool) {
  with saved_state.Store = old_database.open(state.store_options) {
    members.add_admin_from_env_with(
      "ADMIN_EMAIL",
      "ADMIN_PASSWORD",
      old_database,
      Role.manager.rank(),
      (draft, admin) => {
        draft.state.fill(Stamp { user_id: admin.id, at: draft.tx.now })
        if is_tarragon_cleared {
          _ = draft.state.foods.update("tarragon", it => { it.freezer_days = none })
        }

        permission = members.allowed_by_app()
        cy = password_reset.invite(edit draft.tx, "cy@example.com", permission, old_database)
        draft.state.names.insert(cy.id, "Cy")
      },
    )
  }
}

fn either_build() -> u8 {
  if Env.get("BUILD") == "new" { return main.main() }
  save_old_kitchen(Env.get("TARRAGON") == "cleared") catch _ { return 1 }
  0
}

// ## After the upgrade

test "older freezings and thawings keep their days" with scenarios, test_tabs {
  scenarios.run(either_build, autostart: false, settings: main.scene_settings(), () => {
    expect scenarios.start_command("").wait_for_exit(10s) == 0
    start(["BUILD=new"])
    jump_to("2027-03-05T09:00:00Z")
    rosa = signed_in("manager")
    expect weights_left(rosa) == [(2, 200), (3, 100), (5, 200), (6, 100)]
    expect [2, 3, 5, 6].map(it => ends(rosa, it))
      == ["03-22 Tarragon #1", "03-05 Tarragon #1", "03-22 Tarragon #4", "03-07 Tarragon #4"]
    expect to_relabel(rosa) == [3]

    tab = rosa.open_tab("/containers/3")
    expect tab.is_visible("frozen Mar 2 with 1 day left, thawed Mar 4")
    tab.visit("/containers/2")
    expect tab.texts(css(".history .event"))
      == ["Frozen from Tarragon #1", "Thawed into Tarragon #3"]
    expect tab.texts(css(".history small")).all(signed => signed.starts_with("Rosa, "))
    expect ends(rosa, thaw(rosa, 2, 100, on: march(3))) == "03-04 Tarragon #1"
  })
}

test "a food whose days were cleared earlier keeps its unfrozen dates" with scenarios {
  settings = main.scene_settings() + ["TARRAGON=cleared"]
  scenarios.run(either_build, autostart: false, settings: settings, () => {
    expect scenarios.start_command("").wait_for_exit(10s) == 0
    start(["BUILD=new"])
    rosa = signed_in("manager")
    if each(false, true) {
      change_food(rosa, "Tarragon", _ => {})
    }

    expect [2, 3, 5, 6].map(it => ends(rosa, it))
      == ["03-03 Tarragon #1", "03-03 Tarragon #1", "03-05 Tarragon #4", "03-05 Tarragon #4"]
  })
}

test "an older invitation stays open, whoever is disabled" with scenarios {
  scenarios.run(either_build, autostart: false, settings: main.scene_settings(), () => {
    since = checkpoint()
    expect scenarios.start_command("").wait_for_exit(10s) == 0
    start(["BUILD=new"])
    (link, (pat, _)) = (mailed_code("Cy", since), invited("Pat", :manager))
    pat.send(Server.people.set_disabled(id_of(pat, "manager"), true))
    expect joins_by(link)
  })
}
