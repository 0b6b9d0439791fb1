import test_tabs { css }
import server/scenarios
import ./account { new_chef, new_cook }
import ./main { play }

test "a chef lists, edits and retires foods" with scenarios, test_tabs {
  play(() => {
    tab = new_chef("Ines").open_tab("/foods")
    expect tab.is_visible("The chef hasn't listed any foods yet.")
    for (name, days) in [("Oysters", "0"), (" Cream ", "5"), ("basil", "1")] {
      tab.type("New food", name)
      tab.type("Days it keeps", days)
      tab.click("Add food")
    }

    tab.click("Edit Cream")
    tab.type("Days", "4")
    tab.click("Save")
    tab.click("Retire Oysters")
    expect tab.texts(css("tbody tr > :nth-child(1)")) == ["basil", "Cream", "Oysters Retired"]
    expect tab.texts(css("tbody tr > :nth-child(2)")) == ["1 day", "4 days", "Same day"]
  })
}

test "a repeated name or an impossible number of days is explained" with scenarios, test_tabs {
  play(() => {
    chef = new_chef("Ines")
    _ = chef.send(Server.foods.add(FoodDetails { name: "Crème fraîche", keeps_days: 5 }))
    tab = chef.open_tab("/foods")
    tab.type("New food", "CRÈME FRAÎCHE ")
    tab.type("Days it keeps", "-1")
    tab.click("Add food")
    expect tab.is_visible("Enter from 0 to 3,650 days.")
    tab.type("Days it keeps", "9")
    tab.click("Add food")
    expect tab.is_visible("Crème fraîche is already on the list.")
  })
}

test "a cook reads the foods, and can't change them" with scenarios, test_tabs {
  play(() => {
    (chef, cook) = (new_chef("Ines"), new_cook("Ann"))
    cream = FoodDetails { name: "Cream", keeps_days: 5 }
    id = chef.send(Server.foods.add(cream))
    tab = cook.open_tab("/foods")
    expect tab.is_visible("Cream")
    expect not tab.is_visible("Add food") and not tab.is_visible("Edit Cream")

    longer = Edit.of(cream, FoodDetails { name: "Cream", keeps_days: 50 })
    expect cook.send(Server.foods.add(cream)) fails e and e.kind is :forbidden
    expect cook.send(Server.foods.update(id, longer)) fails e and e.kind is :forbidden
    expect cook.send(Server.foods.set_retired(id, true)) fails e and e.kind is :forbidden
  })
}
