import tasks
import test_tabs { BrowserTab, css }
import server/scenarios { wait }
import ./account_helpers { new_cook }
import ./helpers {
  column, deliver, open_kitchen, open_kitchen_with_pantry, seen_contents, weights_left,
}
import ./main { play }

with scenarios

test "the shelves are listed by date, and what's finished is listed apart" with test_tabs {
  play(() => {
    ann = open_kitchen()
    for (name, days_ago) in [("Mustard", 0), ("Cream", 4), ("Dill", 3), ("Dill", 4), ("Cream", 0)] {
      _ = deliver(ann, name, 1500, days_ago)
    }

    ann.send(Server.stock.use_some(2, 501))
    _ = ann.send(Server.stock.finish(seen_contents(ann, 5), :used))
    tab = ann.open_tab("/containers")
    expect column(tab, 1) == ["Dill #4", "Dill #3", "Cream #2", "Mustard #1"]
    expect column(tab, 2) == ["1.5 kg", "1.5 kg", "999 g", "1.5 kg"]
    expect column(tab, 4)
      == ["Sun Feb 28 Discard", "Mon Mar 1 Today", "Tue Mar 2 Tomorrow", "Sun May 30"]
    expect column(tab, 5)[2] == "Delivered Feb 25, keeps 5 days"

    tab.type("Search", "#3")
    expect column(tab, 1) == ["Dill #3"]

    tab.click("Emptied")
    expect column(tab, 1) == ["Cream #5"]
  })
}

test "five cooks each draw 300 g from a kilogram at once, and exactly three get it" {
  play(() => {
    ann = open_kitchen()
    cream = deliver(ann, "Cream", 1000)
    cooks = ["Bo", "Cy", "Di", "Ed", "Flo"].map(name => new_cook(name))
    simulate(only: [], () => {
      drawing = Server.stock.use_some(cream, 300)
      replies = tasks.map_index(cooks.size, i => cooks[i].post_call(drawing))
      expect replies.count(reply => reply.status() == 200) == 3
      expect replies.count(reply => reply.contains("Cream #1 has only 100 g left")) == 2
      expect weights_left(ann) == [(cream, 100)]
    })
  })
}

test "the last gram can be taken, and no more" {
  play(() => {
    ann = open_kitchen()
    cream = deliver(ann, "Cream", 1000)
    expect ann.send(Server.stock.use_some(cream, 1001)) fails e
      and e.message == "Cream #1 has only 1 kg left, and you asked for 1.001 kg."
    ann.send(Server.stock.use_some(cream, 1000))
    expect ann.send(Server.stock.throw_out(cream, 1, :spilled)) fails e
      and e.message == "Cream #1 is already empty."
    expect ann.send(Server.stock.use_some(2, 1)) fails e and e.message == "There's no container #2."
  })
}

test "food is used on its last day, and after that can only be thrown out" {
  play(() => {
    ann = open_kitchen()
    (last_day, too_old) =
      (deliver(ann, "Dill", 100, days_ago: 3), deliver(ann, "Dill", 100, days_ago: 4))
    ann.send(Server.stock.use_some(last_day, 10))
    refusal = "Dill #2 is past its last good day, and has to be thrown out."
    seen = seen_contents(ann, too_old)
    expect ann.send(Server.stock.use_some(too_old, 10)) fails e and e.message == refusal
    expect ann.send(Server.stock.finish(seen, :used)) fails e and e.message == refusal
    _ = ann.send(Server.stock.finish(seen, :lost(:past_date)))
    expect weights_left(ann) == [(last_day, 90)]
  })
}

test "a container isn't finished from a screen that's out of date" {
  play(() => {
    ann = open_kitchen()
    cream = deliver(ann, "Cream", 1000)
    seen = seen_contents(ann, cream)
    new_cook("Bo").send(Server.stock.use_some(cream, 400))
    expect ann.send(Server.stock.finish(seen, :lost(:spoiled))) fails e
      and e.code == "changed_elsewhere"
    expect weights_left(ann) == [(cream, 600)]
  })
}

fn suggested_places(tab: BrowserTab) -> List<Text> {
  List.filled_by(tab.count(css("#places option")), i => {
    tab.attribute(css("#places option:nth-child({i + 1})"), "value") else never
  })
}

test "the places in use are suggested once each, in each form that asks for one" with test_tabs {
  set_time_limit(3m)
  play(() => {
    ann = open_kitchen_with_pantry()
    tab = ann.open_tab("/deliveries")
    for (food, place) in [("Cream", "Walk-in"), ("Salt", "Dry store"), ("Butter", "Walk-in")] {
      tab.type("Food", food)
      tab.type("Weight in kg", "1")
      tab.type("Where it's kept", place)
      tab.click("Record delivery")
    }

    expect suggested_places(tab) == ["Dry store", "Walk-in"]
    ann.send(Server.stock.use_some(2, 1000))
    wait(5s)
    expect suggested_places(tab) == ["Walk-in"]

    (address, opener, field, place) = each(
      ("/containers/3", "Split", "Where they're kept", "Walk-in"),
      ("/containers/3", "Freeze", "Where it's kept", ""),
      ("/containers/3", "Move", "Where it's kept", "Walk-in"),
      ("/mix", "", "Where it's kept", ""),
      ("/deliveries", "", "Where it's kept", ""),
    )
    tab.visit(address)
    if not opener.is_empty() { tab.click(opener) }
    expect tab.value(field) == place and tab.attribute(field, "list") == "places"
  })
}
