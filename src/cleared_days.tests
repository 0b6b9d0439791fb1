// What becomes of frozen and thawed food when a chef clears its food's days frozen and thawed.
import test_tabs { css }
import server/scenarios { TestClient, kill, start }
import ./account_helpers { new_chef }
import ./helpers {
  change_food, clear_days, correct_food, deliver, deliver_frozen, ends, freeze, go_to, mixed,
  open_kitchen_with_pantry, reason, thaw, to_discard, to_relabel,
}
import ./main { play }
import ./stock

with scenarios

// It's then March 10. #2 is frozen butter, and #3 was thawed from it on March 2.
fn thaw_butter_and_clear_its_days() -> (TestClient, TestClient) {
  var ann = open_kitchen_with_pantry()
  expect ends(ann, freeze(ann, deliver(ann, "Butter", 2000), 2000)) == "05-30 Butter #1"
  ann = go_to("03-02")
  expect ends(ann, thaw(ann, 2, 500)) == "03-07 Butter #1"
  ann = go_to("03-10")
  chef = new_chef("Ines")
  clear_days(chef, "Butter")
  (ann, chef)
}

test "thawed food stays on the discard list when its days are cleared" {
  play(() => {
    (ann, chef) = thaw_butter_and_clear_its_days()
    expect [2, 3].map(it => ends(ann, it)) == ["03-21 Butter #1", "03-07 Butter #1"]
    expect to_discard(ann) == [3]
    expect ann.send(Server.stock.use_some(3, 1)) fails e
      and e.message == "Butter #3 is past its last good day, and has to be thrown out."

    expect thaw(ann, 2, 500) == 4 and ends(ann, 4) == "03-15 Butter #1"
    expect deliver(ann, "Butter", 1000) == 5
    expect freeze(ann, 5, 1000) fails e and e.message.ends_with("no days frozen for Butter.")

    change_food(chef, "Butter", it => { (it.days_frozen, it.days_thawed) = (90, 7) })
    expect [2, 3, 4].map(it => ends(ann, it))
      == ["05-30 Butter #1", "03-09 Butter #1", "03-17 Butter #1"]
  })
}

test "food that keeps longer unfrozen gains nothing when its days are cleared" {
  play(() => {
    ann = open_kitchen_with_pantry()
    _ = thaw(ann, freeze(ann, deliver(ann, "Mustard", 1000), 600), 200)
    _ = mixed(ann, "Dressing", [(3, 100), (1, 100)])
    expected: List<Text> = ["05-30", "03-31", "03-11", "03-11"].map(day => Text("{day} Mustard #1"))
    expect [1, 2, 3, 4].map(it => ends(ann, it)) == expected

    clear_days(new_chef("Ines"), "Mustard")
    if each(false, true) {
      kill()
      start([])
    }

    expect [1, 2, 3, 4].map(it => ends(ann, it)) == expected
    expect to_relabel(ann).is_empty()
  })
}

test "the reason says which of the two dates counts" with test_tabs {
  play(() => {
    tab = thaw_butter_and_clear_its_days().0.open_tab("/")
    expect reason(tab, 3)
      == "frozen Mar 1, thawed Mar 2, keeps 5 days thawed, by the days that were cleared"
    expect reason(tab, 2) == "delivered Mar 1, keeps 20 days; frozen Mar 1, but has no days frozen"
  })
}

test "cleared days outlast other edits, and only the latest ones count" {
  play(() => {
    (ann, chef) = thaw_butter_and_clear_its_days()
    change_food(chef, "Butter", it => { (it.name, it.keeps_days) = ("Salted butter", 100) })
    expect [2, 3].map(it => ends(ann, it)) == ["05-30 Salted butter #1", "03-07 Salted butter #1"]

    change_food(chef, "Salted butter", it => { (it.days_frozen, it.days_thawed) = (30, 7) })
    clear_days(chef, "Salted butter")
    expect [2, 3].map(it => ends(ann, it)) == ["03-31 Salted butter #1", "03-09 Salted butter #1"]
  })
}

test "a frozen delivery that's corrected to a food with cleared days is dated by those"
    with test_tabs {
  play(() => {
    ann = open_kitchen_with_pantry()
    clear_days(new_chef("Ines"), "Mustard")
    _ = thaw(ann, deliver_frozen(ann, "Butter", 1000), 200)
    expect [1, 2].map(it => ends(ann, it)) == ["05-30 Butter #1", "03-06 Butter #1"]

    correct_food(ann, 1, "Mustard")
    expect ann.send(Server.stock.one(1)).condition is :frozen
    expect [1, 2].map(it => ends(ann, it)) == ["03-31 Mustard #1", "03-11 Mustard #1"]
    (tab, cleared) = (ann.open_tab("/"), "by the days that were cleared")
    expect tab.texts(css(".relabel .why")) == [
      "Change Butter to Mustard, and Mar 6 to Thu Mar 11",
      "Change Butter to Mustard, and May 30 to Wed Mar 31",
    ]
    expect reason(tab, 1) == "arrived frozen Mar 1, keeps 30 days frozen, {cleared}"
    expect reason(tab, 2) == "arrived frozen Mar 1, thawed Mar 1, keeps 10 days thawed, {cleared}"
  })
}
