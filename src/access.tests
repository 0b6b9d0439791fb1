import calls { Edit }
import server/access_test { Customer }
import server/request_search
import server/scenarios { TestClient, anonymous }
import server/two_worlds
import ../share/losses { Loss }
import ../share/values { ShortText }
import ./account_helpers { id_of, invited, new_chef, new_cook, signed_in }
import ./deliveries { DeliveryDetails }
import ./foods { FoodDetails }
import ./helpers { correct_delivery, delivery_of, freeze, march, mixed, seen_contents, thaw }
import ./kitchen
import ./main { play }
import ./mistakes
import ./mixing
import ./people
import ./splitting
import ./stock { Fate }

// This finds each export by itself. Everyone works on the same data, so what it tests is the roles.
test "each route refuses those that it isn't for" with scenarios {
  set_time_limit(5m)
  access_test.run(play, set_up_users, [:shared("/*")])
}

test "no request breaks a rule or panics" (seed: request_search.Seed) with scenarios {
  set_time_limit(15m)

  // The search can't read the code in a mail, so it never gets to set a password.
  request_search.run(play, seed, set_up_users, except: ["POST /_calls/reset/set_password"])
}

// This plays a scene twice, changing only a secret, and fails if any route then sends an outsider
// something different.
test "only chefs can tell what someone's email address is" with scenarios {
  set_time_limit(5m)
  two_worlds.run(play, worlds => {
    (manager, bo) = (signed_in("manager"), new_cook("bo"))
    _ = worlds.secretly_either(
      owner: manager,
      outsiders: [bo, anonymous()],
      () => manager.post_call(Server.people.invite("Ann", "ann@example.com", :cook)),
      () => manager.post_call(Server.people.invite("Ann", "amy@example.com", :cook)),
    )
    work_a_shift(manager, bo, "Cream")

    // This has too many inputs for the test to combine them all.
    for guess in ["ann@example.com", "amy@example.com"] {
      _ = bo.send(Server.mixing.forecast([1, 2], guess))
    }
  })
}

// What a role may use is listed after `except`, so that a route that's added later is refused too.
const not_for_chefs = """
  /_calls/people/* except /_calls/people/list /_calls/people/invite /_calls/people/withdraw
  /_calls/people/set_disabled
  """

const not_for_cooks = """
  /_calls/people/* /_calls/foods/* /_calls/kitchen/*
  except /_calls/foods/list /_calls/kitchen/calendar
  """

const not_for_outsiders = """
  /_calls/* except /_calls/account/sign_in /_calls/reset/* /_calls/session /_calls/sign_out
  """

fn set_up_users(name: Str) -> Customer {
  (cook, chef, manager) = (new_cook(name), new_chef("chef-{name}"), signed_in("manager"))
  signed_out = new_cook("old-{name}")
  expect signed_out.post("/_calls/sign_out", "").status() == 204
  (leaver, leaver_id) = invited("left-{name}", :chef)
  manager.send(Server.people.set_disabled(leaver_id, true))
  chef.send(Server.people.invite("Typo", "typo-{name}@example.com", :cook))
  chef.send(Server.people.withdraw(id_of(chef, "typo-{name}")))
  work_a_shift(chef, cook, name)
  Customer {
    people: [copy manager, copy chef, copy cook],
    refused: [
      (signed_out, not_for_outsiders),
      (leaver, not_for_outsiders),
      (cook, not_for_cooks),
      (chef, not_for_chefs),
    ],
  }
}

// Makes the calls that the tests above are unlikely to hit on by themselves.
fn work_a_shift(chef: TestClient, cook: TestClient, food: Str) {
  for zone in ["Europe/Lisbon", "Asia/Tokyo"] { chef.send(Server.kitchen.set_time_zone(zone)) }
  details = FoodDetails { name: food, keeps_days: 2, days_frozen: 9, days_thawed: 1 }
  shorter = Edit.of(details, FoodDetails { ..details, keeps_days: 1 })
  _ = chef.send(Server.foods.update(chef.send(Server.foods.add(details)), shorter))

  packed = DeliveryDetails { ..delivery_of(cook, food, 9), printed_date: march(9) }
  delivery = cook.send(Server.deliveries.record(packed, "")).number
  correct_delivery(cook, delivery, it => { it.printed_date = march(3) })
  _ = cook.send(Server.stock.move_to(delivery, Edit<ShortText>.of("", "Walk-in")))
  portions = cook.send(Server.splitting.split(delivery, [2, 1], ""))
  sauce = mixed(cook, "Sauce", [(delivery, 1), (portions[0], 1)])
  _ = thaw(cook, freeze(cook, delivery, 2), 1)
  _ = cook.send(Server.mixing.forecast([delivery, sauce], food))
  for fate in Loss.all.map(loss => Fate.lost(loss)) + [Fate.used] {
    slip = cook.send(Server.stock.finish(seen_contents(cook, sauce), fate))
    cook.send(Server.mistakes.take_back_draw(slip))
  }

  cook.send(Server.mistakes.take_back_container(seen_contents(cook, portions[1])))
}
