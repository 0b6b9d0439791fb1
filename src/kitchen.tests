import test_tabs { css, open_blank_tab }
import server/scenarios { becomes_true, wait }
import ./account_helpers { new_chef, sign_in_by_form }
import ./helpers { deliver, open_kitchen, wait_until_nearly_midnight }
import ./main { play }

with scenarios

test "a chef is asked for the time zone, which decides what day it is" with test_tabs {
  play(() => {
    tab = new_chef("Ines").open_tab("/")
    tab.click("set the kitchen's time zone")
    tab.type("The kitchen's time zone", each("honolulu", "Honolulu "))
    tab.click("Pacific/Honolulu")
    tab.click("Save")
    tab.click("Today")
    expect tab.is_visible("Sunday, February 28, 2027")
    expect not tab.is_visible("set the kitchen's time zone")
  })
}

test "the form suggests the zone of the chef's own device" with test_tabs {
  play(() => {
    tab = open_blank_tab()
    tab.set_time_zone("Asia/Tokyo")
    tab.visit("/time-zone")
    sign_in_by_form(tab, "manager", "a-password")
    tab.click("Save")
    expect tab.is_visible("Days end at midnight in Asia/Tokyo, where it's Monday, March 1, 2027.")
  })
}

test "a cook can't set the time zone, and a chef can't invent one" {
  play(() => {
    expect open_kitchen().send(Server.kitchen.set_time_zone("Asia/Tokyo")) fails e
      and e.kind is :forbidden
    expect new_chef("Ines").send(Server.kitchen.set_time_zone("Mars/Olympus")) fails e
      and e.message == "That isn't a time zone."
  })
}

test "at the kitchen's midnight, an open screen moves food to the discard list" with test_tabs {
  play(() => {
    ann = open_kitchen()
    _ = deliver(ann, "Dill", 70, days_ago: 3)
    wait_until_nearly_midnight()
    tab = ann.open_tab("/")
    expect tab.texts(css(".use-first .what")) == ["Dill #1 70 g"]
    expect becomes_true(1m, () => tab.texts(css(".discard .what")) == ["Dill #1 70 g"])
    expect tab.count(css(".use-first .what")) == 0
  })
}

test "a delivery form that's left open overnight moves on to the new day" with test_tabs {
  play(() => {
    ann = open_kitchen()
    wait_until_nearly_midnight()
    tab = ann.open_tab("/deliveries")
    expect tab.value("Delivered on") == "2027-03-01"
    expect becomes_true(1m, () => tab.value("Delivered on") == "2027-03-02")
  })
}

test "the day ends at the kitchen's midnight, in summer time too" {
  (zone, last_second, day) = each(
    ("UTC", "2027-03-01T23:59:59Z", "2027-03-01"),
    ("America/New_York", "2027-03-14T04:59:59Z", "2027-03-13"),
    ("America/New_York", "2027-03-15T03:59:59Z", "2027-03-14"),  // This day has 23 hours.
    ("America/New_York", "2027-11-08T04:59:59Z", "2027-11-07"),  // This one has 25.
    ("Asia/Kathmandu", "2027-12-31T18:14:59Z", "2027-12-31"),
    ("Europe/Lisbon", "2090-07-01T22:59:59Z", "2090-07-01"),
  )
  (db, moment) = (State { time_zone: zone }, time.parse(last_second) else never)
  expect "{today(db, moment)}" == day
  expect today(db, moment).plus_days(1) == today(db, moment + 1s)
}
