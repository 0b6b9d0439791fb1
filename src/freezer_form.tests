// Choosing the day in the form for a freezing or a thawing.
import test_tabs { BrowserTab, css }
import server/scenarios { TestClient, wait }
import ./account_helpers { new_chef, signed_in }
import ./freezer_helpers { stock_frozen_salmon }
import ./helpers {
  change_food, deliver, ends, go_to, jump_to, open_kitchen_with_freezer, to_discard, weights_left,
}
import ./main { play }

with scenarios, test_tabs

const has_passed = "That date has already passed, so it will go straight to the discard list."

fn open_thaw(cook: TestClient, grams: Int) -> BrowserTab {
  tab = cook.open_tab("/containers/1")
  tab.click("Thaw")
  tab.type("Grams to thaw", "{grams}")
  tab
}

fn forecast(tab: BrowserTab) -> List<Text> { tab.texts(css(".forecast dd")) }

test "the new date and its reason follow the day, and the label has that date" {
  play(() => {
    bo = stock_frozen_salmon(2000)
    tab = open_thaw(bo, 500)
    expect tab.value("Thawed on") == "2027-03-10" and forecast(tab)[0] == "Fri Mar 12"
    tab.type("Thawed on", "2027-03-08")
    expect forecast(tab)[0] == "Wed Mar 10" and not tab.is_visible(has_passed)
    tab.type("Thawed on", "2027-03-09")
    expect forecast(tab)
      == ["Thu Mar 11", "Salmon #1 arrived frozen Mar 1, thawed Mar 9, keeps 2 days thawed"]
    expect tab.is_focused("Thawed on")
    tab.click("Thaw it")
    expect tab.texts(css(".tub-label strong")) == ["Mar 11, 2027"]
    expect weights_left(bo) == [(1, 1500), (2, 500)]

    tab.click("Done")
    tab.click("Thaw")
    expect tab.value("Thawed on") == "2027-03-10"
  })
}

test "a freezing has a day too" {
  play(() => {
    _ = deliver(open_kitchen_with_freezer(), "Salmon", 4000)
    ann = go_to("03-04")
    tab = ann.open_tab("/containers/1")
    tab.click("Freeze")
    tab.type("Frozen on", "2027-03-03")
    expect forecast(tab) == ["Sun May 2", "Salmon #1 frozen Mar 3, keeps 60 days frozen"]
    tab.click("Freeze it")
    expect ends(ann, 2) == "05-02 Salmon #1"
  })
}

test "a wrong day is refused with the reason, and a date that has passed is only pointed out" {
  play(() => {
    bo = stock_frozen_salmon(2000)
    tab = open_thaw(bo, 300)
    for (day, reason) in [
      ("2027-03-06", "A thawing can't be dated more than 3 days back."),
      ("2027-03-11", "A thawing can't be dated later than today."),
      ("", "Choose a day."),
    ] {
      tab.type("Thawed on", day)
      expect tab.is_visible(reason) and forecast(tab).is_empty() and tab.is_disabled("Thaw it")
      tab.press_in("Grams to thaw", "enter")
    }

    tab.type("Thawed on", "2027-03-07")
    expect forecast(tab)[0] == "Tue Mar 9" and tab.is_visible(has_passed)
    tab.click("Thaw it")
    expect to_discard(bo) == [2] and weights_left(bo) == [(1, 1700), (2, 300)]
  })
}

test "a chosen day stays chosen past midnight, and is refused if it's then too far back" {
  play(() => {
    bo = stock_frozen_salmon(1000)
    jump_to("2027-03-10T23:59:30Z")
    (hers, his) = (open_thaw(signed_in("ann"), 200), open_thaw(bo, 200))
    hers.type("Thawed on", "2027-03-09")
    his.type("Thawed on", "2027-03-07")

    // Either his screen has heard of midnight, or the server refuses his press.
    if each(true, false) {
      wait(40s)
      expect his.is_disabled("Thaw it")
    } else {
      jump_to("2027-03-11T00:00:05Z")
      his.click("Thaw it")
    }

    expect his.screen().contains("A thawing can't be dated more than 3 days back.")
    expect (hers.value("Thawed on"), his.value("Thawed on")) == ("2027-03-09", "2027-03-07")
    hers.click("Thaw it")
    hers.click("Done")
    expect hers.texts(css(".history .event"))[1..] == ["Thawed into Salmon #2 on Mar 9"]
    expect hers.texts(css(".history small"))[1] == "Entered by Ann, Mar 11, 2027, 12:00 AM"
    expect weights_left(bo) == [(1, 800), (2, 200)] and ends(bo, 2) == "03-11 Salmon #1"
  })
}

test "today stays chosen past midnight if the cook has gone back to it" {
  play(() => {
    bo = stock_frozen_salmon(1000)
    jump_to("2027-03-10T23:59:30Z")
    tab = open_thaw(bo, 200)
    for day in ["2027-03-09", "2027-03-10"] { tab.type("Thawed on", day) }
    wait(40s)
    tab.click("Thaw it")
    expect ends(bo, 2) == "03-12 Salmon #1"
  })
}

test "a day that's left alone follows midnight, and the press is stopped once" {
  play(() => {
    bo = stock_frozen_salmon(1000)
    jump_to("2027-03-10T23:59:30Z")
    tab = open_thaw(bo, 200)
    wait(40s)
    expect tab.value("Thawed on") == "2027-03-11"
    tab.click("Thaw it")
    expect weights_left(bo) == [(1, 1000)]
    tab.click("Thaw it")
    expect ends(bo, 2) == "03-13 Salmon #1"
  })
}

test "a press is stopped once if someone changes a chosen day's new date" {
  play(() => {
    bo = stock_frozen_salmon(1000)
    tab = open_thaw(bo, 200)
    tab.type("Thawed on", "2027-03-09")
    change_food(new_chef("Ines"), "Salmon", it => { it.days_thawed = 1 })
    wait(5s)
    tab.click("Thaw it")
    expect weights_left(bo) == [(1, 1000)]
    tab.click("Thaw it")
    expect ends(bo, 2) == "03-10 Salmon #1"
  })
}

test "nothing can be confirmed until the chosen day's date has come" {
  play(() => {
    bo = stock_frozen_salmon(1000)
    tab = open_thaw(bo, 200)
    tab.set_network(:offline)
    tab.type("Thawed on", "2027-03-09")
    expect forecast(tab) == ["", ""] and tab.is_disabled("Thaw it")
    tab.set_network(:ok)
    wait(20s)
    expect forecast(tab)[0] == "Thu Mar 11"
    tab.click("Thaw it")
    expect ends(bo, 2) == "03-11 Salmon #1"
  })
}
