import test_tabs { css }
import server/scenarios { TestClient, becomes_true, wait }
import ./account_helpers { new_cook, signed_in }
import ./foods { FoodDetails }
import ./helpers {
  column, correct_delivery, deliver, delivery_of, food_id, march, mixed, open_kitchen, weights_left,
}
import ./main { play }
import ./splitting
import ./stock

with scenarios

// Cream #1 and Dill #2, both of today, make Base #3. That's split into #4, which goes into Sauce #6
// with Mustard #5. Only #4 and #6 are left.
fn make_sauce(ann: TestClient) {
  base = mixed(ann, "Base", [(deliver(ann, "Cream", 500), 500), (deliver(ann, "Dill", 20), 20)])
  portion = ann.send(Server.splitting.split(base, [520], ""))[0]
  _ = mixed(ann, "Sauce", [(portion, 100), (deliver(ann, "Mustard", 30), 30)])
}

fn dates_left(cook: TestClient) -> List<Text> {
  cook.send(Server.stock.on_shelves()).map(it => "#{it.number} {it.last_day} {it.cause.name}")
}

test "correcting an emptied delivery's date corrects all that came of it" with test_tabs {
  play(() => {
    ann = open_kitchen()
    make_sauce(ann)
    (shelves, tab) = (ann.open_tab("/containers"), new_cook("Bo").open_tab("/containers/1"))
    expect column(shelves, 4) == ["Thu Mar 4", "Thu Mar 4"]
    tab.click("Correct")
    tab.type("Delivered on", "2027-02-23")
    tab.type("Weight in kg", "0.5")
    tab.type("Supplier", "Hill Dairy")
    tab.click("Save")
    expect tab.texts(css(".history .event")).last()
      == "Corrected the date from Mar 1 to Feb 23 and the supplier from none to Hill Dairy"
    expect becomes_true(
      5s,
      () => column(shelves, 4) == ["Sun Feb 28 Discard", "Sun Feb 28 Discard"],
    )
    expect column(shelves, 5)[1] == "Cream #1 delivered Feb 23, keeps 5 days"
  })
}

test "when a date gets later, the next ingredient becomes responsible" {
  play(() => {
    ann = open_kitchen()
    make_sauce(ann)
    correct_delivery(ann, 5, it => { it.printed_date = march(2) })
    expect dates_left(ann) == ["#6 2027-03-02 Mustard", "#4 2027-03-04 Dill"]
    expect ann.send(Server.stock.one(6)).cause.basis is :printed
    correct_delivery(ann, 5, it => { it.printed_date = none })
    correct_delivery(ann, 2, it => { it.food_id = food_id(ann, "Mustard") })
    expect dates_left(ann) == ["#4 2027-03-06 Cream", "#6 2027-03-06 Cream"]
  })
}

test "a new shelf life reaches every mixture that the food is in" {
  play(() => {
    ann = open_kitchen()
    make_sauce(ann)
    change = Edit.of(
      FoodDetails { name: "Cream", keeps_days: 5 },
      FoodDetails { name: "Raw cream", keeps_days: 1 },
    )
    _ = signed_in("manager").send(Server.foods.update(food_id(ann, "Cream"), change))
    expect dates_left(ann) == ["#4 2027-03-02 Raw cream", "#6 2027-03-02 Raw cream"]
  })
}

test "a delivery can't be made newer than its entry, or lighter than what was taken" {
  play(() => {
    ann = open_kitchen()
    cream = deliver(ann, "Cream", 1000, days_ago: 2)
    ann.send(Server.stock.use_some(cream, 400))
    wait(24h)
    expect correct_delivery(ann, cream, it => { it.delivered_on = march(2) }) fails e
      and e.message == "It was recorded on Mar 1, so it can't have come later."
    expect correct_delivery(ann, cream, it => { it.weight = 0.399 }) fails e
      and e.message == "400 g has already been taken from it."
    correct_delivery(ann, cream, it => { (it.delivered_on, it.weight) = (march(1), 0.401) })
    expect weights_left(ann) == [(cream, 1)] and dates_left(ann) == ["#1 2027-03-06 Cream"]
  })
}

test "a correction doesn't undo one that it hasn't seen, and only a delivery takes one" {
  play(() => {
    ann = open_kitchen()
    make_sauce(ann)
    seen = delivery_of(ann, "Cream", 500)
    correct_delivery(new_cook("Bo"), 1, it => { it.printed_date = march(1) })
    late = Edit.of(seen, DeliveryDetails { ..seen, supplier: "Hill Dairy" })
    expect ann.send(Server.corrections.correct(1, late)) fails e and e.code == "changed_elsewhere"
    expect ann.send(Server.corrections.correct(each(3, 4), late)) fails e
      and e.message.contains("isn't a delivery")
  })
}

test "a retired food keeps its deliveries and its name's mixtures, and gains no delivery" {
  play(() => {
    ann = open_kitchen()
    (cream, dill) = (deliver(ann, "Cream", 500), deliver(ann, "Dill", 20))
    for name in ["Dill", "Herb dip"] {
      signed_in("manager").send(Server.foods.set_retired(food_id(ann, name), true))
    }

    expect correct_delivery(ann, cream, it => { it.food_id = food_id(ann, "Dill") }) fails e
      and e.message.starts_with("Dill has been retired.")
    correct_delivery(ann, dill, it => { it.weight = 0.03 })
    _ = mixed(ann, " herb DIP ", [(cream, 500), (dill, 25)])
    expect dates_left(ann) == ["#3 2027-03-03 Herb dip", "#2 2027-03-04 Dill"]
  })
}
