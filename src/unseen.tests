// A screen follows what the other cooks do, so it can change between a look and a press.
import test_tabs
import server/scenarios { wait }
import ../share/weights
import ./account_helpers { new_cook }
import ./helpers {
  correct_delivery, correct_food, deliver, march, open_kitchen, open_kitchen_in_los_angeles,
}
import ./main { play }
import ./stock

test "no button saves a weight or a date that came after the cook looked"
    with scenarios, test_tabs {
  set_time_limit(3m)
  (address, opener, button) = each(
    ("/", "", "Used up: Cream #1"),
    ("/", "", "Relabeled: Cream #1"),
    ("/containers/1", "", "Used up: Cream #1"),
    ("/containers/1", "", "Relabeled: Cream #1"),
    ("/containers/1", "Throw out", "Record"),
    ("/containers/1", "Take back", "Take it back"),
  )
  play(() => {
    ann = open_kitchen()
    correct_delivery(ann, deliver(ann, "Cream", 500), it => { it.printed_date = march(4) })
    tab = ann.open_tab(address)
    if not opener.is_empty() { tab.click(opener) }

    (grams, last_day) = each((900, march(4)), (500, march(2)), (500, march(5)))
    correct_delivery(new_cook("Bo"), 1, it => {
      (it.weight, it.printed_date) = (weights.kilograms(grams), last_day)
    })

    wait(5s)
    tab.click(button)
    cream = ann.send(Server.stock.one(1))
    expect [0, 500].has(grams - cream.grams_left)
    expect [march(6), march(4)].has(cream.labeled_day)
  })
}

test "Relabeled doesn't save a food that came after the cook looked" with scenarios, test_tabs {
  play(() => {
    ann = open_kitchen_in_los_angeles()
    correct_food(ann, deliver(ann, "Cream", 500), "Almond cream")
    tab = ann.open_tab(each("/", "/containers/1"))
    correct_food(new_cook("Bo"), 1, "Oat cream")
    wait(5s)
    tab.click("Relabeled: Oat cream #1")
    expect ann.send(Server.stock.one(1)).labeled_food == "Cream"
  })
}
