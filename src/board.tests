import test_tabs { css }
import server/scenarios { becomes_true }
import ./account_helpers { new_cook }
import ./helpers { deliver, mixed, open_kitchen }
import ./main { play }
import ./splitting

with scenarios, test_tabs

test "the lists have each container under its day, with the ingredient responsible" {
  play(() => {
    ann = open_kitchen()
    mustard = deliver(ann, "Mustard", 900)
    cream = deliver(ann, "Cream", 2000, days_ago: 1)
    dill = deliver(ann, "Dill", 30, days_ago: 3)
    _ = (deliver(ann, "Dill", 70, days_ago: 4), deliver(ann, "Cream", 1000, days_ago: 8))
    sauce = mixed(ann, "Sauce", [(mustard, 20), (cream, 500), (dill, 30)])
    _ = ann.send(Server.splitting.split(sauce, [200], "Line"))
    _ = (deliver(ann, "Mustard", 5, days_ago: 84), deliver(ann, "Mustard", 5, days_ago: 83))

    tab = ann.open_tab("/")
    expect tab.texts(css(".week strong")) == ["2", "0", "0", "0", "1", "0", "1"]
    expect tab.texts(css(".discard .what")) == ["Cream #5 1 kg", "Dill #4 70 g"]
    expect tab.texts(css(".discard .why"))[0] == "Ended Feb 26. Delivered Feb 21, keeps 5 days"
    expect tab.texts(css(".use-first h3"))
      == ["Mon Today, Mar 1", "Fri Friday, Mar 5", "Sun Sunday, Mar 7"]
    expect tab.texts(css(".use-first .what"))
      == ["Sauce #6 350 g", "Sauce #7 200 g · Line", "Cream #2 1.5 kg", "Mustard #8 5 g"]
    expect tab.texts(css(".use-first .why"))[1]
      == "Because of Dill #3 delivered Feb 26, keeps 3 days"
    expect tab.texts(css(".use-first .why"))[2] == "Delivered Feb 28, keeps 5 days"
    expect tab.texts(css(".day-card header p"))
      == ["2 containers, 1.07 kg", "2 containers, 550 g", "1 container, 1.5 kg", "1 container, 5 g"]
    expect tab.is_visible("2 containers keep for a week or more")
  })
}

test "what one cook clears from the lists leaves the other's screen too" {
  play(() => {
    ann = open_kitchen()
    _ = (deliver(ann, "Dill", 70, days_ago: 4), deliver(ann, "Cream", 1000))
    (tab, other) = (ann.open_tab("/"), new_cook("Bo").open_tab("/"))
    tab.click("Thrown out: Dill #1")
    expect becomes_true(5s, () => other.is_visible("Nothing is past its date."))
    tab.click("Used up: Cream #2")
    expect becomes_true(5s, () => other.has_text(css("main"), "The shelves are empty."))

    other.visit("/containers/1")
    expect other.is_visible("Thrown out: past its date")
  })
}
