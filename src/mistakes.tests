import test_tabs { css }
import server/scenarios { TestClient, wait }
import ./account_helpers { new_chef, new_cook, signed_in }
import ./helpers {
  column, correct_delivery, deliver, jump_to, march, mixed, open_kitchen,
  open_kitchen_in_los_angeles, open_kitchen_with, seen_contents, weights_left,
}
import ./history
import ./kitchen
import ./main { play }
import ./splitting

with scenarios

test "a wrong press is undone from its notice, or later from the history" with test_tabs {
  play(() => {
    ann = open_kitchen()
    ann.send(Server.stock.throw_out(deliver(ann, "Cream", 1000), 300, :spilled))
    tab = ann.open_tab("/")
    tab.click("Used up: Cream #1")
    tab.click("Undo")
    expect tab.texts(css(".use-first .what")) == ["Cream #1 700 g"]

    tab.visit("/containers/1")
    tab.click("Take back 300 g")
    expect weights_left(ann) == [(1, 1000)]
    expect tab.texts(css(".history .taken-back .number")) == ["−300 g", "−700 g"]
  })
}

test "taking back a mixture returns its ingredients, and its number isn't used again"
    with test_tabs {
  play(() => {
    ann = open_kitchen()
    sauce =
      mixed(ann, "Sauce", [(deliver(ann, "Cream", 1000), 400), (deliver(ann, "Dill", 50), 50)])
    tab = ann.open_tab("/containers/{sauce}")
    tab.click("Take back")
    tab.click("Take it back")
    expect tab.is_visible("Taken back")
    expect weights_left(ann) == [(1, 1000), (2, 50)]

    tab.visit("/containers/2")
    expect not tab.is_visible("Made from it")
    tab.click("Take back")
    tab.click("Take it back")
    _ = deliver(ann, "Dill", 5)
    tab.visit("/deliveries")
    expect column(tab, 1) == ["Dill #4", "Cream #1"]
  })
}

test "a cook can't take back someone else's entry, and a chef can, once" with test_tabs {
  play(() => {
    (ann, bo, chef) = (open_kitchen(), new_cook("Bo"), new_chef("Ines"))
    cream = deliver(ann, "Cream", 1000)
    undoing_use = Server.mistakes.take_back_draw(
      ann.send(Server.stock.finish(seen_contents(ann, cream), :used))
    )
    tab = bo.open_tab("/containers/{cream}")
    expect not tab.is_visible("Take back 1 kg")
    expect bo.send(undoing_use) fails e and e.kind is :forbidden
    for _ in 0..2 { chef.send(undoing_use) }
    expect weights_left(ann) == [(cream, 1000)]

    undoing_delivery = Server.mistakes.take_back_container(seen_contents(ann, cream))
    tab.reload()
    expect not tab.is_visible("Take back")
    expect bo.send(undoing_delivery) fails e and e.kind is :forbidden
    chef.send(undoing_delivery)
    expect chef.send(undoing_delivery) fails e and e.message == "That has already been taken back."
    expect weights_left(ann) == []
  })
}

test "nothing is taken back from under what was made of it" with test_tabs {
  play(() => {
    ann = open_kitchen()
    sauce =
      mixed(ann, "Sauce", [(deliver(ann, "Cream", 1000), 400), (deliver(ann, "Dill", 50), 50)])
    expect not ann.open_tab("/containers/1").has_text(css("main"), "Take back")
    expect ann.send(Server.mistakes.take_back_container(seen_contents(ann, 1))) fails e
      and e.message.starts_with("Food has been taken from it")
    pour = copy ann.send(Server.history.entries(sauce))[0].id
    expect ann.send(Server.mistakes.take_back_draw(pour)) fails e
      and e.message == "That went into #3, so take back that container instead."
  })
}

test "a container isn't finished or taken back if it has been corrected since the cook saw it" {
  play(() => {
    ann = open_kitchen()
    seen = seen_contents(ann, deliver(ann, "Cream", 1000))
    is_redated = each(true, false)
    correct_delivery(ann, 1, it => {
      if is_redated { it.printed_date = march(2) } else { it.weight = 2 }
    })

    expect ann.send(Server.stock.finish(seen, :used)) fails e and e.code == "changed_elsewhere"
    expect ann.send(Server.mistakes.take_back_container(seen)) fails e
      and e.code == "changed_elsewhere"
  })
}

// All of #1 and some of #2 go into #3.
fn mix_a_sauce(cook: TestClient) -> Int {
  mixed(cook, "Sauce", [(deliver(cook, "Mustard", 500), 500), (deliver(cook, "Basil", 200), 50)])
}

test "a cook takes back their mixture in the last minute of the kitchen's day" with test_tabs {
  play(() => {
    ann = open_kitchen_in_los_angeles()
    sauce = mix_a_sauce(ann)
    jump_to("2027-03-01T23:59:00-08:00")
    tab = ann.open_tab("/containers/{sauce}")
    tab.click("Take back")
    tab.click("Take it back")
    expect weights_left(ann) == [(1, 500), (2, 200)]
  })
}

test "after the day of mixing, only a chef or a manager takes a mixture back" with test_tabs {
  play(() => {
    ann = open_kitchen_in_los_angeles()
    sauce = mix_a_sauce(ann)
    portion = ann.send(Server.splitting.split(2, [20], ""))[0]
    jump_to("2027-03-01T23:59:50-08:00")
    from_monday = ann.open_tab("/containers/{sauce}")
    jump_to("2027-03-02T00:00:00-08:00")
    from_monday.click("Take back")
    from_monday.click("Take it back")
    expect weights_left(ann) == [(2, 130), (sauce, 550), (portion, 20)]
    expect from_monday.is_visible("The day it was mixed is over, so ask a chef to take it back.")
    expect not ann.open_tab("/containers/{sauce}").is_visible("Take back")

    senior = if each(true, false) { new_chef("Ines") } else { signed_in("manager") }
    for tab in [ann.open_tab("/containers/{portion}"), senior.open_tab("/containers/{sauce}")] {
      tab.click("Take back")
      tab.click("Take it back")
    }

    expect weights_left(ann) == [(1, 500), (2, 200)]
  })
}

test "at midnight, an open screen withdraws its offer to take a mixture back" with test_tabs {
  play(() => {
    ann = open_kitchen_in_los_angeles()
    sauce = mix_a_sauce(ann)
    jump_to("2027-03-01T23:59:50-08:00")
    tab = ann.open_tab("/containers/{sauce}")
    tab.click("Take back")
    expect tab.is_visible("Take it back")
    wait(2m)
    expect not tab.is_visible("Take it back") and not tab.is_visible("Take back")
  })
}

test "a new time zone leaves a mixture its day of mixing" {
  play(() => {
    ann = open_kitchen_with(["Mustard", "Basil"])
    sauce = mix_a_sauce(ann)

    // It's still Sunday there.
    signed_in("manager").send(Server.kitchen.set_time_zone("Pacific/Honolulu"))
    expect ann.send(Server.mistakes.may_take_back(sauce))
    jump_to("2027-03-01T23:59:00-10:00")
    expect ann.send(Server.mistakes.may_take_back(sauce))
    jump_to("2027-03-02T00:00:00-10:00")
    expect not ann.send(Server.mistakes.may_take_back(sauce))
  })
}
