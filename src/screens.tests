// Opens every screen in a real browser. `busy_kitchen` also suits screenshots.
import test_tabs { css }
import server/scenarios { TestClient }
import ../share/weights { Grams }
import ./account_helpers { new_chef, new_cook }
import ./deliveries { DeliveryDetails }
import ./foods { FoodDetails }
import ./helpers { change_food, delivery_of, freeze, mixed, thaw }
import ./kitchen
import ./main { play }
import ./splitting
import ./stock

const addresses: List<Text> = [
  "/", "/containers", "/containers?show=emptied", "/containers?show=frozen", "/containers/15",
  "/containers/2", "/containers/13", "/deliveries", "/mix?first=2", "/foods", "/waste", "/people",
  "/time-zone", "/account",
]

test "no screen scrolls sideways on a phone or a tablet" with scenarios, test_tabs {
  set_time_limit(3m)
  play(() => {
    tab = busy_kitchen().open_tab("/")
    for address in addresses {
      tab.visit(address)
      expect tab.is_visible("Account menu")
      for width in [360, 768, 810, 1060] {
        tab.resize(width, 800)
        expect not tab.overflows_horizontally(css("html"))
      }
    }
  })
}

// A Monday morning's worth of entries. This returns the chef.
pub fn busy_kitchen() -> TestClient {
  (chef, cook) = (new_chef("Ines"), new_cook("Marco"))
  chef.send(Server.kitchen.set_time_zone("Europe/Lisbon"))
  _ = chef.send(Server.foods.add(FoodDetails { name: "Salmon tartare", keeps_days: 0 }))
  for (name, keeps_days, grams, days_ago, supplier, place) in arrivals {
    _ = chef.send(Server.foods.add(FoodDetails { name, keeps_days }))
    details = DeliveryDetails { ..delivery_of(cook, name, grams, days_ago), supplier }
    _ = cook.send(Server.deliveries.record(details, place))
  }

  dill_cream = mixed(cook, "Dill cream", [(1, 1200), (2, 60), (4, 85)])
  portions = cook.send(Server.splitting.split(dill_cream, [400, 400], "Cold line"))
  _ = mixed(chef, "Salmon tartare", [(3, 900), (portions[0], 150), (5, 20), (8, 45)])
  cook.send(Server.stock.use_some(dill_cream, 120))
  cook.send(Server.stock.throw_out(3, 640, :trimmings))
  cook.send(Server.stock.throw_out(1, 150, :spilled))
  chef.send(Server.stock.throw_out(7, 420, :past_date))
  change_food(chef, "Salmon fillet", it => { (it.days_frozen, it.days_thawed) = (60, 2) })
  _ = thaw(cook, freeze(cook, 3, 2000), 450)
  chef
}

// A food, the days it keeps, its weight, how many days ago it came, its supplier and its place.
const arrivals: List<(Text, Int, Grams, Int, Text, Text)> = [
  ("Crème fraîche", 7, 5000, 3, "Hill Farm Dairy", "Walk-in, dairy"),
  ("Dill", 3, 250, 2, "Greenleaf", "Walk-in, herbs"),
  ("Salmon fillet", 2, 4215, 1, "Harbour Fish", "Fish drawer"),
  ("Lemon juice", 5, 1000, 2, "Greenleaf", "Cold line"),
  ("Dijon mustard", 90, 2000, 20, "Ortiz Wholesale", "Dry store"),
  ("Mussels", 2, 3000, 3, "Harbour Fish", "Fish drawer"),
  ("Baby spinach", 3, 1500, 5, "Greenleaf", "Walk-in, herbs"),
  ("Shallots", 21, 5000, 4, "Greenleaf", "Dry store"),
  ("Chicken thighs", 3, 8400, 0, "Ortiz Wholesale", "Walk-in, meat"),
]
