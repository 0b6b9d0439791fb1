import test_tabs { css }
import server/scenarios { kill, start, wait }
import ./account_helpers { signed_in }
import ./foods
import ./helpers { column, deliver, delivery_of, food_id, open_kitchen }
import ./main { play }
import ./stock

with scenarios

test "a cook records deliveries, and is told what to write on each" with test_tabs {
  play(() => {
    tab = open_kitchen().open_tab("/deliveries")
    tab.type("Food", "Cream")
    tab.type("Weight in kg", "2.505")
    tab.type("Delivered on", "2027-02-27")
    tab.type("Supplier", "Hill Dairy")
    tab.click("Record delivery")
    expect tab.is_visible("Label it Cream #1, last good day Thu Mar 4")

    tab.type("Food", "Mustard")
    tab.type("Weight in kg", "0.4")
    tab.type("Use-by on the pack, if any", "2027-03-20")
    tab.click("Record delivery")
    expect column(tab, 1) == ["Mustard #2", "Cream #1"]
    expect column(tab, 2) == ["400 g", "2.505 kg"]
    expect column(tab, 3) == ["Hill Dairy", "Hill Dairy"]
    expect column(tab, 4) == ["Mon, Mar 1", "Sat, Feb 27"]
    expect column(tab, 5) == ["Sat Mar 20", "Thu Mar 4"]

    tab.visit("/deliveries?search=hill+cream")
    expect column(tab, 1) == ["Cream #1"]
  })
}

test "a food is found with the space that a phone adds after a word" with test_tabs {
  play(() => {
    ann = open_kitchen()
    _ = signed_in("manager")
      .send(Server.foods.add(foods.FoodDetails { name: "Coconut cream", keeps_days: 365 }))
    tab = ann.open_tab("/deliveries")
    tab.type("Food", "cream ")
    tab.press("enter")
    expect tab.value("Food") == "Cream"
  })
}

test "the list has the weight that came, and the year if it isn't this one" with test_tabs {
  play(() => {
    ann = open_kitchen()
    _ = signed_in("manager")
      .send(Server.foods.add(foods.FoodDetails { name: "Salt", keeps_days: 730 }))
    ann.send(Server.stock.use_some(deliver(ann, "Salt", 3000, days_ago: 60), 500))
    tab = ann.open_tab("/deliveries")
    expect tab.texts(css("tbody tr > *"))
      == ["Salt #1", "3 kg", "", "Thu, Dec 31, 2026", "Sat Dec 30, 2028"]
  })
}

test "a wrong weight or date is explained, and what was typed stays" with test_tabs {
  play(() => {
    tab = open_kitchen().open_tab("/deliveries")
    tab.type("Food", "Dill")
    tab.type("Weight in kg", each("0", "2500"))
    tab.click("Record delivery")
    expect tab.is_visible("Enter from 0.001 to 1,000 kg.")

    tab.type("Weight in kg", "2.5")
    tab.type("Delivered on", "2027-03-02")
    tab.click("Record delivery")
    expect tab.is_visible("A delivery can't be dated later than today.")

    tab.type("Delivered on", "2027-02-25")
    tab.click("Record delivery")
    expect tab.is_visible("That has already passed.")
  })
}

test "a food that's retired or isn't listed can't be delivered" {
  play(() => {
    ann = open_kitchen()
    signed_in("manager").send(Server.foods.set_retired(food_id(ann, "Dill"), true))
    expect deliver(ann, "Dill", 100) fails e and e.message.starts_with("Dill has been retired.")
    unlisted = DeliveryDetails { ..delivery_of(ann, "Cream", 100), food_id: "caviar" }
    expect ann.send(Server.deliveries.record(unlisted, "")) fails e
      and e.message == "Choose a listed food."
  })
}

test "a delivery is recorded once whatever the network does, and outlives a restart"
    with test_tabs {
  play(() => {
    ann = open_kitchen()
    tab = ann.open_tab("/deliveries")
    tab.type("Food", "Cream")
    tab.type("Weight in kg", "2")
    tab.set_network(each(:lost_request(1), :lost_reply(1), :repeat(5s)))
    tab.click("Record delivery")
    wait(45s)
    kill()
    start([])
    expect ann.send(Server.deliveries.list(Query {})).rows.map(row => row.grams) == [2000]
  })
}
