// Freezing and thawing for an earlier day. helpers.tests has the foods' days.
import tasks
import test_tabs { css }
import time { Date }
import server/scenarios { TestClient }
import ../share/weights { Grams }
import ./account_helpers { new_chef, new_cook, signed_in }
import ./foods { FoodDetails }
import ./freezer { Process }
import ./freezer_helpers { stock_frozen_salmon }
import ./helpers {
  correct_delivery, deliver, deliver_frozen, delivery_of, ends, freeze, go_to, jump_to, march,
  mixed, open_kitchen_with_freezer, processing, seen_contents, thaw, to_discard, to_relabel,
  weights_left,
}
import ./kitchen
import ./main { play }
import ./mistakes
import ./splitting

with scenarios

// The reason that a cook is shown, which they're also given if they try anyway.
fn wrong_day(cook: TestClient, number: Int, process: Process, day: Date) -> Text {
  :wrong_day(reason) = cook.send(Server.freezer.outlook(number, process, day)) else never
  expect cook.send(processing(cook, number, process, 1, day)) fails e and e.message == reason
  reason
}

test "a freezing's dates count from its chosen day, frozen and thawed" {
  play(() => {
    _ = deliver(open_kitchen_with_freezer(), "Salmon", 4000)
    var ann = go_to("03-04")
    expect freeze(ann, 1, 3000, on: march(3)) == 2 and freeze(ann, 1, 1000) == 3
    expect [2, 3].map(it => ends(ann, it)) == ["05-02 Salmon #1", "05-03 Salmon #1"]
    ann = go_to("04-10")
    expect [2, 3].map(it => ends(ann, thaw(ann, it, 500))) == ["04-11 Salmon #1", "04-10 Salmon #1"]
  })
}

test "a thawing may be dated up to three days back, even if its date has then passed" {
  play(() => {
    bo = stock_frozen_salmon(2000)
    expect thaw(bo, 1, 500, on: march(9)) == 2
    expect [1, 2].map(it => ends(bo, it)) == ["04-30 Salmon #1", "03-11 Salmon #1"]
    expect weights_left(bo) == [(1, 1500), (2, 500)] and to_relabel(bo).is_empty()

    expect wrong_day(bo, 1, :thaw, march(6)) == "A thawing can't be dated more than 3 days back."
    expect wrong_day(bo, 1, :thaw, march(11)) == "A thawing can't be dated later than today."
    expect thaw(bo, 1, 300, on: march(7)) == 3 and ends(bo, 3) == "03-09 Salmon #1"
    expect to_discard(bo) == [3] and weights_left(bo) == [(1, 1200), (2, 500), (3, 300)]
  })
}

test "a cook takes it back until the end of the day on which they entered it" {
  play(() => {
    bo = stock_frozen_salmon(2000)
    _ = thaw(bo, 1, 500, on: march(9))
    bo.send(Server.mistakes.take_back_container(seen_contents(bo, 2)))
    expect weights_left(bo) == [(1, 2000)]
    expect thaw(bo, 1, 500, on: march(8)) == 3 and ends(bo, 3) == "03-10 Salmon #1"

    jump_to("2027-03-11T00:00:00Z")
    undoing = Server.mistakes.take_back_container(seen_contents(bo, 3))
    expect bo.send(undoing) fails e
      and e.message == "The day it was entered is over, so ask a chef to take it back."
    new_chef("Ines").send(undoing)
    expect weights_left(bo) == [(1, 2000)]
  })
}

test "a correction reaches a mixture that was frozen and thawed for earlier days" {
  play(() => {
    var ann = open_kitchen_with_freezer()
    (butter, basil) = (deliver(ann, "Butter", 1000), deliver(ann, "Basil", 200))
    _ = mixed(ann, "Basil butter", [(butter, 500), (basil, 50)])
    expect ends(ann, freeze(go_to("03-02"), 3, 550, on: march(1))) == "05-30 Butter #1"
    ann = go_to("04-10")
    expect ends(ann, thaw(ann, 4, 200, on: Date.of(2027, 4, 9))) == "04-11 Basil #2"

    correct_delivery(new_cook("Bo"), 2, it => { it.delivered_on = Date.of(2027, 2, 28) else never })
    expect [4, 5].map(it => ends(ann, it)) == ["05-30 Butter #1", "04-10 Basil #2"]
    expect to_relabel(ann) == [5]
  })
}

test "an earlier day brings nothing back from the discard list" {
  play(() => {
    var ann = open_kitchen_with_freezer()
    _ = freeze(ann, deliver(ann, "Salmon", 1000), 400)
    (number, process, today) = each((1, Process.freeze, "03-05"), (2, Process.thaw, "05-01"))
    ann = go_to(today)
    yesterday = Date.parse("2027-{today}")?.plus_days(-1)
    expect ann.send(Server.freezer.outlook(number, process, yesterday)) is :refused(_)
    expect ann.send(processing(ann, number, process, 1, yesterday)) fails e
      and e.message == "Salmon #{number} is past its last good day, and has to be thrown out."
  })
}

test "nothing is frozen before it was delivered, or thawed before it was frozen" {
  play(() => {
    _ = open_kitchen_with_freezer()
    ann = go_to("03-10")
    (butter, basil) =
      (deliver(ann, "Butter", 900, days_ago: 5), deliver(ann, "Basil", 90, days_ago: 1))
    expect mixed(ann, "Basil butter", [(butter, 100), (basil, 10)]) == 3
    too_early = "A freezing can't be dated before Mar 9, when food in it was delivered."
    expect [2, 3].all(it => wrong_day(ann, it, :freeze, march(8)) == too_early)

    // A mixture or a portion may have been entered late too.
    expect freeze(ann, 3, 100, on: march(9)) == 4
    expect ann.send(Server.splitting.split(1, [100], "")) == [5]
    expect freeze(ann, 5, 100, on: march(7)) == 6

    expect deliver_frozen(ann, "Salmon", 90, days_ago: 1) == 7
    for number in [4, 7] {
      expect wrong_day(ann, number, :thaw, march(8))
        == "A thawing can't be dated before Mar 9, when food in it was frozen."
      _ = thaw(ann, number, 10, on: march(9))
    }

    expect [8, 9].map(it => ends(ann, it)) == ["03-11 Basil #2", "03-11 Salmon #7"]
  })
}

test "an earlier day buys no time for a listed mixture, or after a correction" {
  play(() => {
    _ = open_kitchen_with_freezer()
    (ann, chef) = (go_to("03-10"), new_chef("Ines"))
    pate = FoodDetails { name: "Pâté", keeps_days: 1, days_frozen: 10, days_thawed: 5 }
    _ = chef.send(Server.foods.add(pate))
    parts: List<(Int, Grams)> = [1, 2].map(_ => (deliver(ann, "Butter", 90, days_ago: 3), 90))
    expect ends(ann, freeze(ann, mixed(ann, "Pâté", parts), 180, on: march(7))) == "03-17 Pâté #3"
    expect ends(ann, thaw(ann, 4, 180)) == "03-11 Pâté #3"

    _ = freeze(ann, deliver(ann, "Basil", 90, days_ago: 2), 90, on: march(8))
    expect ends(ann, thaw(ann, 7, 90)) == "03-12 Basil #6"
    correct_delivery(ann, 6, it => { it.delivered_on = march(10) })
    expect ends(ann, 8) == "03-12 Basil #6"
  })
}

test "the days are the kitchen's, and today will do even if a new time zone has put it earlier" {
  play(() => {
    ann = open_kitchen_with_freezer()
    jump_to("2027-03-02T02:00:00Z")
    _ = freeze(ann, deliver(ann, "Salmon", 900), 400)
    signed_in("manager").send(Server.kitchen.set_time_zone("America/Los_Angeles"))
    expect wrong_day(ann, 1, :freeze, march(2)) == "A freezing can't be dated later than today."
    on = each(none, some(march(1)))
    expect ends(ann, freeze(ann, 1, 100, on)) == "04-30 Salmon #1"
    expect ends(ann, thaw(ann, 2, 100, on)) == "03-03 Salmon #1"
  })
}

test "two cooks who thaw for different days at once each get their own" {
  play(() => {
    cooks = [stock_frozen_salmon(2000), signed_in("ann")]
    thawings = [0, 1].map(i => processing(cooks[i], 1, :thaw, 100 + i, march(8 + i)))
    simulate(only: [], () => {
      expect tasks.map_index(2, i => cooks[i].post_call(thawings[i])).all(it => it.status() == 200)
    })

    thawed = weights_left(cooks[0])[1..].map(((number, grams)) => (grams, ends(cooks[0], number)))
    expect thawed.sorted() == [(100, "03-10 Salmon #1"), (101, "03-11 Salmon #1")]
  })
}

test "both histories give an earlier day, with who entered it and when" with test_tabs {
  play(() => {
    bo = stock_frozen_salmon(2000)
    expect [9, 10].map(day => thaw(bo, 1, 500, on: march(day))) == [2, 3]
    expect bo.send(Server.splitting.split(2, [100], "")) == [4]
    tab = bo.open_tab("/containers/1")
    expect tab.texts(css(".history .event"))
      == ["Delivered frozen", "Thawed into Salmon #2 on Mar 9", "Thawed into Salmon #3"]
    expect tab.texts(css(".history small"))[1..]
      == ["Entered by Bo, Mar 10, 2027, 9:00 AM", "Bo, Mar 10, 2027, 9:00 AM"]

    tab.visit("/containers/2")
    expect tab.texts(css(".history .event")) == ["Thawed from Salmon #1 on Mar 9", "Into Salmon #4"]
    expect tab.texts(css(".history small"))[0] == "Entered by Bo, Mar 10, 2027, 9:00 AM"
  })
}

test "a freezing's earlier day is in its reason and its history, even once it's taken back"
    with test_tabs {
  play(() => {
    _ = deliver(open_kitchen_with_freezer(), "Salmon", 4000)
    ann = go_to("03-04")
    tab = ann.open_tab("/containers/{freeze(ann, 1, 3000, on: march(3))}")
    expect tab.is_visible("frozen Mar 3, keeps 60 days frozen")
    expect tab.texts(css(".history .event")) == ["Frozen from Salmon #1 on Mar 3"]

    ann.send(Server.mistakes.take_back_container(seen_contents(ann, 2)))
    tab.visit("/containers/1")
    expect tab.texts(css(".history .event")) == ["Delivered", "Frozen into Salmon #2 on Mar 3"]
    expect tab.texts(css(".history small"))[1..]
      == ["Entered by Ann, Mar 4, 2027, 9:00 AM", "Taken back by Ann, Mar 4, 2027, 9:00 AM"]
  })
}
