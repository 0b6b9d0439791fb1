// Starts the server on the kitchens in old_kitchens.tests, which says what each container is.
import test_tabs { css }
import server/scenarios { checkpoint, kill }
import ./account
import ./account_helpers { id_of, invited, joins_by, mailed_code, new_cook, signed_in }
import ./helpers {
  change_food, correct_food, ends, freeze, jump_to, march, mislabeled, thaw, to_relabel,
  weights_left,
}
import ./history
import ./old_kitchens { OldKitchen, play_before_upgrade, play_upgraded, start_new_build }
import ./people
import ./stock
import ./waste { Tally }

with scenarios

// Each mislabeled container's number, and the food on its label if that's wrong.
fn wrong_labels() -> List<(Int, Text)> {
  mislabeled(signed_in("manager")).map(it => (it.number, it.labeled_food else ""))
}

test "an older label names the food that its container was at the upgrade" {
  play_upgraded(:no_freezer, () => {
    expect wrong_labels() == [(3, "")]
    correct_food(signed_in("manager"), 1, "Almond cream")
    correct_food(signed_in("manager"), 5, "Cream")

    // A later start isn't another upgrade.
    kill()
    start_new_build()
    expect wrong_labels() == [(3, ""), (1, "Cream"), (2, "Cream"), (5, "Almond cream")]
  })
}

test "an older loss goes on being blamed on whatever sets its container's date" {
  play_upgraded(:no_freezer, () => {
    (manager, reporting) = (signed_in("manager"), Server.waste.report(7))
    expect manager.send(reporting).by_ingredient == [Tally { name: "Tarragon", grams: 100 }]
    change_food(manager, "Tarragon", it => { it.keeps_days = 8 })
    expect manager.send(reporting).by_ingredient == [Tally { name: "Cream", grams: 100 }]
  })
}

test "an older kitchen's Manager gives a name, which their entries then show" {
  play_upgraded(:no_freezer, () => {
    (manager, reading) = (signed_in("manager"), Server.history.entries(5))
    expect manager.send(reading).map(it => it.by.name) == ["Manager", "Manager"]
    manager.send(Server.account.give_name("Rosa Marin"))
    expect manager.send(reading).map(it => it.by.name) == ["Rosa Marin", "Rosa Marin"]
  })
}

test "an older kitchen opens as it was, and freezes once the chef has given a food its days" {
  play_upgraded(:no_freezer, () => {
    (manager, ann) = (signed_in("manager"), new_cook("Ann"))
    shelves = ann.send(Server.stock.on_shelves())
    expect shelves.map(it => (it.number, it.grams_left, it.last_day.day, it.cause.number)) == [
      (3, 900, 3, 3), (4, 100, 3, 3), (6, 1000, 4, 6), (1, 800, 6, 1), (2, 100, 6, 1),
      (5, 1000, 6, 5),
    ]
    expect shelves.all(it => it.condition is :fresh) and wrong_labels() == [(3, "")]
    expect ann.send(Server.history.entries(4)).map(it => it.grams) == [100, 100, -100]
    expect ann.send(Server.waste.report(7)).by_food == [Tally { name: "Dip", grams: 100 }]

    expect freeze(ann, 6, 1000) fails e and e.message.ends_with("no days frozen for Salmon.")
    expect change_food(manager, "Salmon", it => { it.days_frozen = 60 }) fails e
      and e.kind is :invalid
    expect change_food(ann, "Salmon", it => { (it.days_frozen, it.days_thawed) = (60, 2) }) fails e
      and e.kind is :forbidden
    change_food(manager, "Salmon", it => { (it.days_frozen, it.days_thawed) = (60, 2) })
    expect "{ann.send(Server.stock.one(freeze(ann, 6, 1000))).last_day}" == "2027-04-30"
  })
}

test "older freezings and thawings keep their days" with test_tabs {
  play_upgraded(:early_freezer, () => {
    jump_to("2027-03-05T09:00:00Z")
    rosa = signed_in("manager")
    expect weights_left(rosa) == [(2, 200), (3, 100), (5, 200), (6, 100)]
    expect [2, 3, 5, 6].map(it => ends(rosa, it))
      == ["03-22 Tarragon #1", "03-05 Tarragon #1", "03-22 Tarragon #4", "03-07 Tarragon #4"]
    expect to_relabel(rosa) == [3]

    tab = rosa.open_tab("/containers/3")
    expect tab.is_visible("frozen Mar 2 with 1 day left, thawed Mar 4")
    tab.visit("/containers/2")
    expect tab.texts(css(".history .event"))
      == ["Frozen from Tarragon #1", "Thawed into Tarragon #3"]
    expect tab.texts(css(".history small")).all(signed => signed.starts_with("Rosa, "))
    expect ends(rosa, thaw(rosa, 2, 100, on: march(3))) == "03-04 Tarragon #1"
  })
}

test "a food whose days were cleared earlier keeps its unfrozen dates" {
  play_upgraded(:days_cleared, () => {
    rosa = signed_in("manager")
    if each(false, true) {
      change_food(rosa, "Tarragon", _ => {})
    }

    expect [2, 3, 5, 6].map(it => ends(rosa, it))
      == ["03-03 Tarragon #1", "03-03 Tarragon #1", "03-05 Tarragon #4", "03-05 Tarragon #4"]
  })
}

test "an older invitation stays open, whoever is disabled" {
  play_before_upgrade(each(OldKitchen.no_freezer, :early_freezer), () => {
    since = checkpoint()  // Cy's link is mailed as the server starts.
    start_new_build()
    (link, (pat, _)) = (mailed_code("Cy", since), invited("Pat", :manager))
    pat.send(Server.people.set_disabled(id_of(pat, "manager"), true))
    expect joins_by(link)
  })
}
