import test_tabs { css }
import server/scenarios
import ./helpers { column, deliver, open_kitchen, weights_left }
import ./main { play }

with scenarios

test "portions keep the weight to the gram, and the date" with test_tabs {
  play(() => {
    ann = open_kitchen()
    tab = ann.open_tab("/containers/{deliver(ann, "Cream", 1501, days_ago: 2)}")
    tab.click("Split")
    tab.type("Portion 1 in g", "1600")
    expect tab.is_visible("That's 99 g more than it holds.")
    tab.click("Split it")
    expect tab.is_visible("Cream #1 has only 1.501 kg left, and you asked for 1.6 kg.")
    tab.type("Portion 1 in g", "1001")
    expect tab.is_visible("500 g stays in #1.")
    tab.click("Split it")

    tab.visit("/containers/2")
    tab.click("Split")
    for _ in 0..2 { tab.click("One more") }
    tab.click("Divide evenly")
    expect tab.is_visible("That empties #2.")
    tab.type("Where they're kept", "Pastry")
    tab.click("Split it")
    expect tab.texts(css(".history .event"))
      == ["From Cream #1", "Into Cream #3", "Into Cream #4", "Into Cream #5"]

    tab.visit("/containers")
    expect column(tab, 1) == ["Cream #1", "Cream #3", "Cream #4", "Cream #5"]
    expect column(tab, 2) == ["500 g", "334 g", "334 g", "333 g"]
    expect column(tab, 3) == ["", "Pastry", "Pastry", "Pastry"]
    expect column(tab, 4).all(day => day == "Thu Mar 4")
  })
}

test "portions that only fit one at a time, or that are past their date, are refused" {
  play(() => {
    ann = open_kitchen()
    (cream, dill) = (deliver(ann, "Cream", 1000), deliver(ann, "Dill", 100, days_ago: 4))
    expect ann.send(Server.splitting.split(cream, [500, 501], "")) fails e
      and e.message.contains("only 1 kg left")
    expect ann.send(Server.splitting.split(dill, [50], "")) fails e
      and e.message.contains("past its last good day")
    expect weights_left(ann) == [(cream, 1000), (dill, 100)]
  })
}

test "a split is saved whole and once, even if the server crashes or its disk fails" {
  play(() => {
    ann = open_kitchen()
    splitting = Server.splitting.split(deliver(ann, "Cream", 1000), [100, 250], "")
    same_call = ann.with_header("idempotency-key", "the-split")
    _ = simulate(() => same_call.post_call(splitting))
    expect same_call.send(splitting) == [2, 3]
    expect weights_left(ann) == [(1, 650), (2, 100), (3, 250)]
  })
}
