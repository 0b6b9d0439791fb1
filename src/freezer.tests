// Freezing and thawing on the day of entry. helpers.tests has the foods' days.
import tasks
import test_tabs { css }
import server/scenarios { TestClient, wait }
import ./account_helpers { new_chef, new_cook, signed_in }
import ./foods { FoodDetails }
import ./freezer_helpers { freeze_and_thaw_salmon, make_salmon_paste, refusal }
import ./helpers {
  change_food, clear_days, correct_delivery, correct_food, deliver, deliver_frozen, delivery_of,
  ends, freeze, go_to, jump_to, march, mixed, open_kitchen_with_freezer, open_kitchen_with_pantry,
  processing, seen_contents, thaw, to_discard, to_relabel, weights_left,
}
import ./main { play }
import ./mistakes
import ./stock
import ./waste { Tally }

with scenarios

test "frozen food outlasts what stayed behind, and thaws with the days that it had left" {
  play(() => { _ = freeze_and_thaw_salmon() })
}

test "portions and mixtures inherit a freezing, and nothing is frozen twice" {
  play(() => {
    ann = make_salmon_paste()
    expect [4, 6].map(it => ends(ann, it)) == ["05-02 Salmon #1", "04-11 Salmon #1"]
    expect refusal(ann, 3, :freeze)
      == "Salmon #3 has thawed food in it, so it can't be frozen again."
    expect refusal(ann, 4, :freeze) == "Salmon #4 is already frozen."
    expect refusal(ann, 6, :freeze)
      == "Paste #6 has thawed food in it, so it can't be frozen again."
    expect [3, 5].map(it => refusal(ann, it, :thaw))
      == ["Salmon #3 isn't frozen.", "Butter #5 isn't frozen."]
  })
}

test "a correction reaches frozen and thawed food, and all that's made from it" {
  play(() => {
    (ann, bo) = (make_salmon_paste(), new_cook("Bo"))
    correct_delivery(bo, 1, it => { it.delivered_on = Date.of(2027, 2, 28) else never })
    expect [2, 4].all(it => ends(ann, it) == "05-02 Salmon #1")
    expect [3, 6].all(it => ends(ann, it) == "04-10 Salmon #1")
    expect to_relabel(ann) == [3, 6]

    correct_delivery(bo, 1, it => { it.delivered_on = Date.of(2027, 2, 27) else never })
    expect [1, 2, 3, 4, 6].all(it => ends(ann, it) == "03-02 Salmon #1")
    expect to_discard(ann) == [1, 2, 3, 4, 6]
    _ = ann.send(Server.stock.finish(seen_contents(ann, 6), :lost(:past_date)))
    expect ann.send(Server.waste.report(7)).by_ingredient == [Tally { name: "Salmon", grams: 300 }]
  })
}

test "each of a mixture's ingredients has its own date, frozen and thawed" {
  play(() => {
    var ann = open_kitchen_with_freezer()
    (butter, basil) = (deliver(ann, "Butter", 1000), deliver(ann, "Basil", 200))
    expect ends(ann, mixed(ann, "Basil butter", [(butter, 500), (basil, 50)])) == "03-03 Basil #2"
    expect ends(ann, freeze(ann, 3, 550)) == "05-30 Butter #1"
    ann = go_to("05-30")
    expect ends(ann, thaw(ann, 4, 200)) == "06-01 Basil #2"
    ann = go_to("05-31")
    expect to_discard(ann) == [2, 1, 4]
    expect refusal(ann, 4, :thaw).contains("past its last good day")

    chef = new_chef("Ines")
    change_food(chef, "Butter", it => { it.days_frozen = 80 })
    expect [4, 5].all(it => ends(ann, it) == "05-20 Butter #1")
    change_food(chef, "Butter", it => { it.days_frozen = 90 })
    clear_days(chef, "Basil")
    expect [4, 5].all(it => ends(ann, it) == "03-03 Basil #2")
  })
}

test "thawing some of a delivery leaves the rest free to be frozen" {
  play(() => {
    var ann = open_kitchen_with_freezer()
    _ = freeze(ann, deliver(ann, "Butter", 1000), 400)
    ann = go_to("03-02")
    _ = mixed(ann, "Soft butter", [(1, 100), (thaw(ann, 2, 400), 100)])
    expect [3, 4, 1].map(it => ends(ann, it))
      == ["03-07 Butter #1", "03-07 Butter #1", "03-21 Butter #1"]

    _ = mixed(ann, "Wrap", [(1, 100), (deliver(ann, "Lettuce", 300), 100)])
    why = "can't be frozen, since the chef has given no days frozen for Lettuce."
    expect [5, 6].map(it => refusal(ann, it, :freeze)) == ["Lettuce #5 {why}", "Wrap #6 {why}"]
    expect freeze(ann, 1, 400) == 7 and ends(ann, 7) == "05-31 Butter #1"
  })
}

test "a listed mixture is one of its own ingredients" {
  play(() => {
    (ann, chef) = (open_kitchen_with_freezer(), new_chef("Ines"))
    _ = chef.send(Server.foods.add(FoodDetails { name: "Pâté", keeps_days: 1 }))
    _ = mixed(ann, "Pâté", [(deliver(ann, "Salmon", 90), 90), (deliver(ann, "Butter", 9), 9)])
    expect refusal(ann, 3, :freeze).ends_with("no days frozen for Pâté.")
    change_food(chef, "Pâté", it => { (it.days_frozen, it.days_thawed) = (10, 5) })
    expect ends(ann, freeze(ann, 3, 99)) == "03-11 Pâté #3"
    expect ends(ann, thaw(go_to("03-09"), 4, 99)) == "03-10 Pâté #3"
  })
}

test "a pack caps what arrived frozen, and only uses up the days of what came fresh"
    with test_tabs {
  play(() => {
    var ann = open_kitchen_with_freezer()
    tab = ann.open_tab("/deliveries")
    for (food, pack, is_frozen) in [
      ("Salmon", "04-01", true), ("Salmon", "03-02", false), ("Lettuce", "04-01", true),
    ] {
      tab.type("Food", food)
      tab.type("Weight in kg", "2")
      tab.type("Use-by on the pack, if any", "2027-{pack}")
      if is_frozen { tab.click("Arrived frozen") }
      tab.click("Record delivery")
    }

    expect tab.is_visible("Lettuce can't be frozen, since the chef has given it no days frozen.")
    tab.visit("/containers/1")
    expect tab.texts(css(".history .event")) == ["Delivered frozen"]
    tab.close()
    expect freeze(ann, 2, 2000) == 3
    expect [1, 3].map(it => ends(ann, it)) == ["04-01 Salmon #1", "04-30 Salmon #2"]
    ann = go_to("03-10")
    expect [1, 3].map(it => ends(ann, thaw(ann, it, 500))) == ["03-12 Salmon #1", "03-11 Salmon #2"]
    ann = go_to("03-31")
    expect thaw(ann, 1, 500) == 6 and ends(ann, 6) == "04-01 Salmon #1"
  })
}

test "a corrected delivery is still frozen, from its corrected day" {
  play(() => {
    _ = open_kitchen_with_freezer()
    ann = go_to("03-05")
    _ = deliver_frozen(ann, "Salmon", 1000)
    _ = thaw(ann, 1, 100)
    correct_delivery(ann, 1, it => { it.delivered_on = march(1) })
    expect [1, 2].map(it => ends(ann, it)) == ["04-30 Salmon #1", "03-07 Salmon #1"]

    correct_food(ann, 1, "Lettuce")
    expect [1, 2].all(it => ends(ann, it) == "03-05 Lettuce #1")
    expect refusal(ann, 1, :freeze) == "Lettuce #1 is already frozen."
  })
}

test "two cooks can't thaw the same food, and a cook takes it back only that day" {
  play(() => {
    cooks = [open_kitchen_with_freezer(), new_cook("Bo")]
    (ann, chef) = (cooks[0], new_chef("Ines"))
    _ = thaw(ann, freeze(ann, deliver(ann, "Salmon", 1000), 1000), 600)
    ann.send(Server.mistakes.take_back_container(seen_contents(ann, 3)))
    expect weights_left(ann) == [(2, 1000)]

    thawing = processing(ann, 2, :thaw, 600)
    simulate(only: [], () => {
      replies = tasks.map_index(2, i => cooks[i].post_call(thawing))
      expect replies.count(reply => reply.status() == 200) == 1
      expect replies.count(reply => reply.contains("Salmon #2 has only 400 g left")) == 1
    })

    expect weights_left(ann) == [(2, 400), (4, 600)]
    jump_to("2027-03-02T00:00:00Z")
    undoing = Server.mistakes.take_back_container(seen_contents(ann, 4))
    for cook in cooks { expect cook.send(undoing) fails e and e.kind is :forbidden }
    chef.send(undoing)
    expect weights_left(ann) == [(2, 1000)]
    expect ann.send(Server.mistakes.take_back_container(seen_contents(ann, 2))) fails e
      and e.message == "The day it was frozen is over, so ask a chef to take it back."

    report = ann.send(Server.waste.report(7))
    expect (report.grams_used, report.grams_lost) == (0, 0)
  })
}

test "nothing is frozen or thawed if its new date has changed since the cook saw it" {
  play(() => {
    ann = open_kitchen_with_freezer()
    _ = freeze(ann, deliver(ann, "Butter", 1000), 400)
    (number, process) = each((1, Process.freeze), (2, Process.thaw))
    from_monday = processing(ann, number, process, 100)
    expect go_to("03-02").send(from_monday) fails e and e.code == "changed_elsewhere"
    expect weights_left(ann) == [(1, 600), (2, 400)]
  })
}

test "a cook sees the new date, confirms, and is given the label" with test_tabs {
  play(() => {
    ann = open_kitchen_with_freezer()
    tab = ann.open_tab("/containers/{deliver(ann, "Salmon", 4000, days_ago: 2)}")
    tab.click("Freeze")
    expect tab.value("Grams to freeze") == "4000"
    expect tab.texts(css(".forecast dd"))
      == ["Fri Apr 30", "Salmon #1 frozen Mar 1, keeps 60 days frozen"]
    tab.type("Grams to freeze", "4001")
    tab.click("Freeze it")
    expect tab.is_visible("Salmon #1 has only 4 kg left, and you asked for 4.001 kg.")
    tab.type("Grams to freeze", "3000")
    tab.type("Where it's kept", "Chest freezer")
    tab.click("Freeze it")
    expect tab.texts(css(".tub-label .name")) == ["Salmon #2"]
    tab.click("Done")
    expect tab.texts(css(".history .event")) == ["Delivered", "Frozen into Salmon #2"]

    tab.visit("/containers/2")
    expect tab.is_visible("Chest freezer") and not tab.is_visible("Mix with…")
    tab.click("Thaw")
    expect tab.texts(css(".forecast dd"))
      == ["Tue Mar 2", "Salmon #1 frozen Mar 1 with 1 day left, thawed Mar 1"]
    tab.click("Thaw it")
    tab.click("Done")
    expect weights_left(ann) == [(1, 1000), (3, 3000)]
    expect tab.texts(css(".history .event")) == ["Frozen from Salmon #1", "Thawed into Salmon #3"]
    expect tab.texts(css(".history .number")) == ["+3 kg", "−3 kg"]
    expect tab.texts(css(".history small")).all(signed => signed.starts_with("Ann, Mar 1"))

    tab.visit("/containers/3")
    expect tab.texts(css(".history .event")) == ["Thawed from Salmon #2"]
    tab.click("Freeze")
    expect tab.is_visible("Salmon #3 has thawed food in it, so it can't be frozen again.")
    expect not tab.is_visible("Freeze it")
  })
}

test "a press is stopped once if the new date changes on the cook's screen" with test_tabs {
  play(() => {
    ann = open_kitchen_with_freezer()
    tab = ann.open_tab("/containers/{freeze(ann, deliver(ann, "Salmon", 500), 500)}")
    tab.click("Thaw")
    correct_delivery(new_cook("Bo"), 1, it => { it.printed_date = march(1) })
    wait(5s)
    tab.click("Thaw it")
    expect weights_left(ann) == [(2, 500)]
    tab.click("Thaw it")
    expect ends(ann, 3) == "03-01 Salmon #1"
  })
}

test "the refusal names each food that can't be frozen once" with test_tabs {
  play(() => {
    ann = open_kitchen_with_pantry()
    for food in ["Cream", "Cream", "Salt", "Butter"] { _ = deliver(ann, food, 1000) }
    tab = ann.open_tab("/containers/{mixed(ann, "Base", [(1, 100), (2, 100), (3, 100), (4, 100)])}")
    tab.click("Freeze")
    expect tab.is_visible(
      "Base #5 can't be frozen, since the chef has given no days frozen for Cream or Salt."
    )
  })
}
