import test_tabs { css }
import server/scenarios { wait }
import ./account { new_cook }
import ./dates { march }
import ./helpers { correct_delivery, deliver, mixed, open_kitchen }
import ./main { play }

with scenarios, test_tabs

test "a split ends with a label for each portion" {
  play(() => {
    ann = open_kitchen()
    sauce = mixed(ann, "Sauce", [(deliver(ann, "Cream", 900), 401), (deliver(ann, "Dill", 50), 50)])
    tab = ann.open_tab("/containers/{sauce}")
    for button in ["Split", "One more", "Divide evenly", "Split it"] { tab.click(button) }
    expect tab.texts(css(".tub-label p")) == [
      "Thu", "Sauce #4", "Last good day Mar 4, 2027", "226 g · date set by Dill #2",
      "Thu", "Sauce #5", "Last good day Mar 4, 2027", "225 g · date set by Dill #2",
    ]
  })
}

test "a correction lists the labels that it has made wrong, until each is changed" {
  play(() => {
    ann = open_kitchen()
    (cream, dill) = (deliver(ann, "Cream", 900), deliver(ann, "Dill", 50))
    sauce = mixed(ann, "Sauce", [(cream, 400), (dill, 10)])
    correct_delivery(ann, dill, it => { it.printed_date = march(2) })
    tab = ann.open_tab("/")
    expect tab.texts(css(".relabel .what")) == ["Dill #2 40 g", "Sauce #3 410 g"]
    expect tab.texts(css(".relabel .why"))[1] == "Change Mar 4 to Tue Mar 2"
    tab.click("Relabeled: Dill #2")

    // This cook's screen was behind, so what they wrote is wrong too.
    ann.send(Server.labels.relabel(Seen.of(NewLabel { number: sauce, day: march(3) })))
    tab.reload()
    expect tab.texts(css(".relabel .what")) == ["Sauce #3 410 g"]
    tab.visit("/containers/{sauce}")
    expect tab.is_visible("Its label still says Wed, Mar 3.")

    // A label that gives too little time is wrong as well.
    correct_delivery(ann, dill, it => { it.printed_date = none })
    tab.visit("/")
    expect tab.texts(css(".relabel .why"))
      == ["Change Mar 2 to Thu Mar 4", "Change Mar 3 to Thu Mar 4"]

    // What has to be thrown out needs no new label.
    correct_delivery(ann, dill, it => { it.printed_date = march(1).plus_days(-1) })
    tab.visit("/")
    expect tab.count(css(".discard .what")) == 2 and tab.count(css(".relabel")) == 0
  })
}

test "a label stays listed if its date is corrected again while the cook is writing it" {
  play(() => {
    ann = open_kitchen()
    cream = deliver(ann, "Cream", 900)
    correct_delivery(ann, cream, it => { it.printed_date = march(5) })
    tab = ann.open_tab("/")
    correct_delivery(new_cook("Bo"), cream, it => { it.printed_date = march(2) })
    wait(5s)
    tab.click("Relabeled: Cream #1")
    expect tab.texts(css(".relabel .why")) == ["Change Mar 6 to Tue Mar 2"]

    // Now they've been told.
    tab.click("Relabeled: Cream #1")
    expect tab.count(css(".relabel")) == 0
  })
}

test "a number that's repeated gets one label" {
  play(() => {
    ann = open_kitchen()
    (cream, dill) = (deliver(ann, "Cream", 900), deliver(ann, "Dill", 50))
    printing = Server.labels.to_print([dill, cream, dill, dill])
    expect ann.send(printing).map(it => it.number) == [dill, cream]
  })
}
