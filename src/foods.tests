import test_tabs { css }
import server/scenarios
import ./account_helpers { new_chef, new_cook }
import ./helpers {
  column, deliver, ends, freeze, march, mixed, open_kitchen, open_kitchen_with_pantry,
}
import ./main { play }
import ./mixing
import ./stock

test "a chef lists, edits and retires foods" with scenarios, test_tabs {
  play(() => {
    tab = new_chef("Ines").open_tab("/foods")
    expect tab.is_visible("The chef hasn't listed any foods yet.")
    for (name, days) in [("Oysters", "0"), (" Cream ", "5"), ("basil", "1")] {
      tab.type("New food", name)
      tab.type("Days it keeps", days)
      tab.click("Add food")
    }

    tab.click("Edit Cream")
    tab.type("Days", "4")
    tab.click("Save")
    tab.click("Retire Oysters")
    expect tab.texts(css("tbody tr > :nth-child(1)")) == ["basil", "Cream", "Oysters Retired"]
    expect tab.texts(css("tbody tr > :nth-child(2)")) == ["1 day", "4 days", "Same day"]
  })
}

test "a repeated name or an impossible number of days is explained" with scenarios, test_tabs {
  play(() => {
    chef = new_chef("Ines")
    _ = chef.send(Server.foods.add(FoodDetails { name: "Crème fraîche", keeps_days: 5 }))
    tab = chef.open_tab("/foods")
    tab.type("New food", "CRÈME FRAÎCHE ")
    tab.type("Days it keeps", "-1")
    tab.click("Add food")
    expect tab.is_visible("Enter from 0 to 3,650 days.")
    tab.type("Days it keeps", "9")
    tab.click("Add food")
    expect tab.is_visible("Crème fraîche is already on the list.")
  })
}

test "a chef gives a food its days frozen and thawed, both or neither" with scenarios, test_tabs {
  play(() => {
    tab = new_chef("Ines").open_tab("/foods")
    both = "Give both its days frozen and its days thawed, or neither."
    tab.type("New food", "Salmon")
    tab.type("Days it keeps", "3")
    tab.type(each("Days frozen", "Days thawed"), "9")
    tab.click("Add food")
    expect tab.is_visible(both)
    tab.type("Days frozen", "3651")
    tab.type("Days thawed", "0")
    tab.click("Add food")
    expect tab.is_visible("Enter from 0 to 3,650 days.")
    tab.type("Days frozen", "60")
    tab.click("Add food")
    expect [2, 3, 4].flat_map(it => column(tab, it)) == ["3 days", "60 days", "Same day"]

    // An edit of something else keeps them.
    tab.click("Edit Salmon")
    tab.type("Days", "4")
    tab.click("Save")
    expect [2, 3, 4].flat_map(it => column(tab, it)) == ["4 days", "60 days", "Same day"]

    tab.click("Edit Salmon")
    tab.type("Days frozen", "")
    tab.click("Save")
    expect tab.is_visible(both)
    tab.type("Days thawed", "")
    tab.click("Save")
    expect [2, 3, 4].flat_map(it => column(tab, it)) == ["4 days", "Can't be frozen", ""]
  })
}

// What a keyboard or a paste can do to a name without changing how it reads.
type Quirk =
  | capitals
  | outer_spaces
  | double_spaces
  | no_break_spaces
  | zero_width_spaces
  | direction_mark
  | soft_hyphen
  | curly_apostrophe
  | separate_accent

fn with_quirk(name: Str, quirk: Quirk) -> Text {
  match quirk {
    :capitals => unicode.upper(name)
    :outer_spaces => " {name}\t"
    :double_spaces => name.replace(" ", "  ")
    :no_break_spaces => name.replace(" ", "\u{a0}")
    :zero_width_spaces => name.replace(" ", " \u{200b}")
    :direction_mark => "\u{200e}{name}"
    :soft_hyphen => name.replace("h", "h\u{ad}")
    :curly_apostrophe => name.replace("'", "’")
    :separate_accent => unicode.nfd(name)
  }
}

fn typed_with(quirks: Set<Quirk>) -> FoodName {
  var name = "Chef's aïoli"
  for quirk in quirks { name = with_quirk(name, quirk) }
  FoodName.of(name) else never
}

test "names that read the same are one food" (by_chef: Set<Quirk>, by_cook: Set<Quirk>)
    with scenarios {
  play(() => {
    (ann, chef, name) = (open_kitchen(), new_chef("Ines"), typed_with(by_cook))
    _ = chef.send(Server.foods.add(FoodDetails { name: typed_with(by_chef), keeps_days: 1 }))
    expect chef.send(Server.foods.add(FoodDetails { name, keeps_days: 9 })) fails e
      and e.message.ends_with("is already on the list.")

    (cream, dill) = (deliver(ann, "Cream", 9), deliver(ann, "Dill", 9))
    for (typed, last_day) in [(Text(name), march(2)), ("{name} 2", march(4))] {
      expect ann.send(Server.mixing.forecast([cream, dill], typed))?.last_day == last_day
      sauce = mixed(ann, typed, [(cream, 1), (dill, 1)])
      expect ann.send(Server.stock.one(sauce)).last_day == last_day
    }
  })
}

test "a cook reads the foods, and can't change them" with scenarios, test_tabs {
  play(() => {
    (chef, cook) = (new_chef("Ines"), new_cook("Ann"))
    cream = FoodDetails { name: "Cream", keeps_days: 5 }
    id = chef.send(Server.foods.add(cream))
    tab = cook.open_tab("/foods")
    expect tab.is_visible("Cream")
    expect not tab.is_visible("Add food") and not tab.is_visible("Edit Cream")

    longer = Edit.of(cream, FoodDetails { name: "Cream", keeps_days: 50 })
    expect cook.send(Server.foods.add(cream)) fails e and e.kind is :forbidden
    expect cook.send(Server.foods.update(id, longer)) fails e and e.kind is :forbidden
    expect cook.send(Server.foods.set_retired(id, true)) fails e and e.kind is :forbidden
  })
}

test "a saved list that has two foods which read the same still finds each" {
  var db = State {}
  for name in ["Herb dip", "Herb  dip"] { db.foods.insert(name, Food { name, keeps_days: 2 }) }
  for name in ["Herb dip", "Herb  dip"] { expect free_name(db, name, name) == name }
}

test "a retired food can still be frozen, and is delivered again once it's brought back"
    with scenarios, test_tabs {
  set_time_limit(3m)
  play(() => {
    ann = open_kitchen_with_pantry()
    expect deliver(ann, "Butter", 1000) == 1
    foods_tab = new_chef("Ines").open_tab("/foods")
    foods_tab.click("Retire Butter")
    expect ends(ann, freeze(ann, 1, 400)) == "05-30 Butter #1"

    tab = ann.open_tab("/deliveries")
    tab.type("Food", "Butter")
    expect tab.is_visible("The chef hasn't listed that food.")

    foods_tab.click("Bring back Butter")
    tab.reload()
    tab.type("Food", "Butter")
    tab.type("Weight in kg", "1")
    tab.click("Record delivery")
    expect ends(ann, 3) == "03-21 Butter #3"
  })
}
