import server/access_test { Customer }
import server/scenarios { anonymous }
import server/two_worlds
import ./account { new_chef, new_cook, signed_in }
import ./main { play }
import ./people { invited }

// This finds each export by itself. Everyone works on the same data, so what it tests is the roles.
test "each route refuses those that it isn't for" with scenarios {
  set_time_limit(5m)
  access_test.run(play, set_up_users, [:shared("/*")])
}

// This plays a scene twice, changing only a secret, and fails if any route then sends an outsider
// something different.
test "only chefs can tell what someone's email address is" with scenarios {
  set_time_limit(5m)
  two_worlds.run(play, worlds => {
    (manager, bo) = (signed_in("manager"), new_cook("bo"))
    _ = worlds.secretly_either(
      owner: manager,
      outsiders: [bo, anonymous()],
      () => manager.post_call(Server.people.invite("Ann", "ann@example.com", :cook)),
      () => manager.post_call(Server.people.invite("Ann", "amy@example.com", :cook)),
    )
  })
}

// What a role may use is listed after `except`, so that a route that's added later is refused too.
const not_for_chefs = """
  /_calls/people/* except /_calls/people/list /_calls/people/invite /_calls/people/withdraw
  /_calls/people/set_disabled
  """

const not_for_cooks = """
  /_calls/people/* /_calls/foods/* /_calls/kitchen/*
  except /_calls/foods/list /_calls/kitchen/calendar
  """

const not_for_outsiders = """
  /_calls/* except /_calls/account/sign_in /_calls/reset/* /_calls/session /_calls/sign_out
  """

fn set_up_users(name: Str) -> Customer {
  (cook, chef, manager) = (new_cook(name), new_chef("chef-{name}"), signed_in("manager"))
  signed_out = new_cook("old-{name}")
  expect signed_out.post("/_calls/sign_out", "").status() == 204
  (leaver, leaver_id) = invited("left-{name}", :chef)
  manager.send(Server.people.set_disabled(leaver_id, true))
  Customer {
    people: [copy manager, copy chef, copy cook],
    refused: [
      (signed_out, not_for_outsiders),
      (leaver, not_for_outsiders),
      (cook, not_for_cooks),
      (chef, not_for_chefs),
    ],
  }
}
