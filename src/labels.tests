import test_tabs { BrowserTab, css }
import server/scenarios { TestClient, wait }
import ./account_helpers { new_chef, new_cook }
import ./helpers {
  change_food, correct_delivery, correct_food, deliver, food_id, march, mixed, open_kitchen,
  open_kitchen_in_los_angeles,
}
import ./main { play }
import ./splitting

with scenarios, test_tabs

test "a split ends with a label for each portion" {
  play(() => {
    ann = open_kitchen()
    sauce = mixed(ann, "Sauce", [(deliver(ann, "Cream", 900), 401), (deliver(ann, "Dill", 50), 50)])
    tab = ann.open_tab("/containers/{sauce}")
    for button in ["Split", "One more", "Divide evenly", "Split it"] { tab.click(button) }
    expect tab.texts(css(".tub-label p")) == [
      "Thu", "Sauce #4", "Last good day Mar 4, 2027", "226 g · date set by Dill #2",
      "Thu", "Sauce #5", "Last good day Mar 4, 2027", "225 g · date set by Dill #2",
    ]
  })
}

test "a correction lists the labels that it has made wrong, until each is changed" {
  play(() => {
    ann = open_kitchen()
    (cream, dill) = (deliver(ann, "Cream", 900), deliver(ann, "Dill", 50))
    sauce = mixed(ann, "Sauce", [(cream, 400), (dill, 10)])
    correct_delivery(ann, dill, it => { it.printed_date = march(2) })
    tab = ann.open_tab("/")
    expect tab.texts(css(".relabel .what")) == ["Dill #2 40 g", "Sauce #3 410 g"]
    expect tab.texts(css(".relabel .why"))[1] == "Change Mar 4 to Tue Mar 2"
    tab.click("Relabeled: Dill #2")

    // This cook's screen was behind, so what they wrote is wrong too.
    ann.send(Server.labels.relabel(Seen.of(NewLabel {
      number: sauce,
      food_id: none,
      day: march(3),
    })))

    tab.reload()
    expect tab.texts(css(".relabel .what")) == ["Sauce #3 410 g"]
    tab.visit("/containers/{sauce}")
    expect tab.is_visible("Its label still says Wed, Mar 3.")

    // A label that gives too little time is wrong as well.
    correct_delivery(ann, dill, it => { it.printed_date = none })
    tab.visit("/")
    expect tab.texts(css(".relabel .why"))
      == ["Change Mar 2 to Thu Mar 4", "Change Mar 3 to Thu Mar 4"]

    // What has to be thrown out needs no new label.
    correct_delivery(ann, dill, it => { it.printed_date = march(1).plus_days(-1) })
    tab.visit("/")
    expect tab.count(css(".discard .what")) == 2 and tab.count(css(".relabel")) == 0
  })
}

test "a label stays listed if its date is corrected again while the cook is writing it" {
  play(() => {
    ann = open_kitchen()
    cream = deliver(ann, "Cream", 900)
    correct_delivery(ann, cream, it => { it.printed_date = march(5) })
    tab = ann.open_tab("/")
    correct_delivery(new_cook("Bo"), cream, it => { it.printed_date = march(2) })
    wait(5s)
    tab.click("Relabeled: Cream #1")
    expect tab.texts(css(".relabel .why")) == ["Change Mar 6 to Tue Mar 2"]

    // Now they've been told.
    tab.click("Relabeled: Cream #1")
    expect tab.count(css(".relabel")) == 0
  })
}

test "a number that's repeated gets one label" {
  play(() => {
    ann = open_kitchen()
    (cream, dill) = (deliver(ann, "Cream", 900), deliver(ann, "Dill", 50))
    printing = Server.labels.to_print([dill, cream, dill, dill])
    expect ann.send(printing).map(it => it.number) == [dill, cream]
  })
}

// Each row of the first screen's list has a container, and what to change on its label.
fn relabel_rows(tab: BrowserTab) -> List<Text> { tab.texts(css(".relabel :is(.what, .why)")) }

fn warnings(cook: TestClient, number: Int) -> List<Text> {
  cook.open_tab("/containers/{number}").texts(css(".wrong-label > span"))
}

test "correcting a delivery's food lists its label and its portions', but not a mixture's" {
  play(() => {
    (ann, bo) = (open_kitchen_in_los_angeles(), new_cook("Bo"))
    cream = deliver(ann, "Cream", 2000)
    portion = ann.send(Server.splitting.split(cream, [300], ""))[0]
    dip = mixed(ann, "Dip", [(cream, 400), (deliver(ann, "Basil", 200), 100)])
    correct_food(bo, cream, "Almond cream")
    tab = ann.open_tab("/")
    expect relabel_rows(tab) == [
      "Almond cream #1 1.3 kg", "Change Cream to Almond cream",
      "Almond cream #2 300 g", "Change Cream to Almond cream",
    ]
    for number in [cream, portion] {
      expect warnings(ann, number) == ["Its label still says Cream, but this is Almond cream."]
    }

    expect warnings(ann, dip).is_empty()

    tab.click("Relabeled: Almond cream #2")
    correct_food(bo, cream, "Cream")
    tab.reload()
    expect relabel_rows(tab) == ["Cream #2 300 g", "Change Almond cream to Cream"]
  })
}

test "a label with the wrong food and date is listed once, and stays if the food changes again" {
  play(() => {
    (ann, bo) = (open_kitchen_in_los_angeles(), new_cook("Bo"))
    cream = deliver(ann, "Cream", 1000)
    change_food(new_chef("Ines"), "Cream", it => { it.name = "Double cream" })
    tab = ann.open_tab("/")
    expect tab.texts(css(".use-first .what")) == ["Double cream #1 1 kg"]
    expect relabel_rows(tab).is_empty()

    almond = food_id(bo, "Almond cream")
    correct_delivery(bo, cream, it => {
      (it.food_id, it.delivered_on) = (almond, march(1).plus_days(-1) else never)
    })

    tab.reload()
    expect relabel_rows(tab)
      == ["Almond cream #1 1 kg", "Change Double cream to Almond cream, and Mar 6 to Fri Mar 5"]
    expect warnings(ann, cream)
      == ["Its label still says Double cream and Sat, Mar 6, but this is Almond cream."]

    correct_food(bo, cream, "Oat cream")
    wait(5s)
    tab.click("Relabeled: Oat cream #1")
    expect relabel_rows(tab)
      == ["Oat cream #1 1 kg", "Change Double cream to Oat cream, and Mar 6 to Fri Mar 5"]

    // Now she has been told.
    tab.click("Relabeled: Oat cream #1")
    expect relabel_rows(tab).is_empty()
  })
}

test "a press from a screen that's behind saves the food that the cook saw" {
  play(() => {
    ann = open_kitchen_in_los_angeles()
    cream = deliver(ann, "Cream", 1000)
    correct_food(ann, cream, "Oat cream")
    written = NewLabel { number: cream, food_id: food_id(ann, "Almond cream"), day: march(6) }
    ann.send(Server.labels.relabel(Seen.of(written)))
    expect relabel_rows(ann.open_tab("/"))
      == ["Oat cream #1 1 kg", "Change Almond cream to Oat cream"]
  })
}

test "a delivery's label can't name an unlisted food, or none" {
  play(() => {
    ann = open_kitchen()
    cream = deliver(ann, "Cream", 1000)
    written = NewLabel { number: cream, food_id: each(none, some("caviar")), day: march(6) }
    expect ann.send(Server.labels.relabel(Seen.of(written))) fails e
      and e.message == "That label has to name a listed food."
  })
}
