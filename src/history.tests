import test_tabs { css }
import server/scenarios { becomes_true, wait }
import ./account_helpers { new_cook, signed_in }
import ./helpers { correct_delivery, deliver, open_kitchen, weights_left }
import ./kitchen
import ./main { play }

with scenarios, test_tabs

test "a container's screen shows what's left, and who took the rest" {
  play(() => {
    ann = open_kitchen()
    tab = new_cook("Bo").open_tab("/containers/{deliver(ann, "Cream", 2000, days_ago: 1)}")
    tab.click("Use some")
    tab.type("Grams used", "750")
    tab.click("Record")
    tab.click("Throw out")
    expect tab.value("Grams thrown out") == "1250"
    tab.type("Grams thrown out", "49")
    tab.type("Reason", "spilled")
    tab.click("Record")
    tab.click("Move")
    tab.type("Where it's kept", " Walk-in ")
    tab.click("Save")
    expect tab.is_visible("Walk-in")
    expect tab.texts(css(".facts dd")) == [
      "Fri Mar 5",
      "4 more days after today",
      "Cream #1",
      "delivered Feb 28, keeps 5 days",
      "1.201 kg",
    ]

    tab.click("Used up: Cream #1")
    expect tab.is_visible("Empty") and not tab.is_visible("Use some")
    expect tab.texts(css(".history .event"))
      == ["Delivered", "Used", "Thrown out: dropped or spilled", "Used"]
    expect tab.texts(css(".history .number")) == ["+2 kg", "−750 g", "−49 g", "−1.201 kg"]
    expect tab.texts(css(".history small")).map(it => Text(it.cut(',').0))
      == ["Ann", "Bo", "Bo", "Bo"]
  })
}

test "a container that's past its date offers no way to use it" {
  play(() => {
    ann = open_kitchen()
    tab = ann.open_tab("/containers/{deliver(ann, "Dill", 80, days_ago: 5)}")
    expect tab.is_visible("2 days past, so throw it out")
    expect not tab.is_visible("Use some") and not tab.is_visible("Used up: Dill #1")
    tab.click("Throw out")
    tab.click("Record")
    expect tab.is_visible("Thrown out: past its date") and weights_left(ann) == []
  })
}

test "the weight to throw out doesn't change under the cook's hand" {
  play(() => {
    ann = open_kitchen()
    tab = ann.open_tab("/containers/{deliver(ann, "Cream", 500)}")
    tab.click("Throw out")
    correct_delivery(new_cook("Bo"), 1, it => { it.weight = 5 })
    wait(5s)
    tab.click("Record")
    expect weights_left(ann) == [(1, 4500)]
  })
}

test "on its last day a container can still be used, and its times are the kitchen's" {
  play(() => {
    ann = open_kitchen()
    signed_in("manager").send(Server.kitchen.set_time_zone("Asia/Tokyo"))
    tab = ann.open_tab("/containers/{deliver(ann, "Dill", 80, days_ago: 3)}")
    expect tab.is_visible("use it today") and tab.is_visible("Use some")
    expect tab.count(css(".expired")) == 0
    expect tab.has_text(css(".history small"), "Ann, Mar 1, 2027, 6:00")
  })
}

test "of two cooks who both see enough, the slower is told what's left" {
  play(() => {
    ann = open_kitchen()
    address: Text = "/containers/{deliver(ann, "Cream", 1000)}"
    (slow, quick) = (ann.open_tab(address), new_cook("Bo").open_tab(address))
    slow.set_network(:late_request(2s))
    for tab in [slow, quick] {
      tab.click("Use some")
      tab.type("Grams used", "600")
      tab.click("Record")
    }

    expect becomes_true(
      10s,
      () => slow.is_visible("Cream #1 has only 400 g left, and you asked for 600 g."),
    )
    expect weights_left(ann) == [(1, 400)]
  })
}

test "a container is opened by the number on its label" {
  play(() => {
    ann = open_kitchen()
    tab = ann.open_tab("/")
    tab.type("Go to a container's number", "{deliver(ann, "Cream", 1000)}")
    tab.click("Go")
    expect tab.texts(css("h1")) == ["Cream #1"]
    tab.type("Go to a container's number", "77")
    tab.click("Go")
    expect tab.is_visible("There's no container #77.")
  })
}
