// How the screens show frozen and thawed food.
import test_tabs { BrowserTab, css }
import server/scenarios { wait }
import ./account_helpers { new_chef }
import ./freezer_helpers { make_salmon_paste }
import ./helpers {
  change_food, clear_days, column, correct_delivery, deliver, deliver_frozen, delivery_of, freeze,
  go_to, jump_to, march, mixed, open_kitchen_with_freezer, reason, thaw,
}
import ./main { play }

with scenarios, test_tabs

test "the containers are narrowed to the frozen ones, with their weight" {
  play(() => {
    tab = make_salmon_paste().open_tab("/containers")
    expect column(tab, 1)
      == ["Salmon #1", "Salmon #3", "Paste #6", "Butter #5", "Salmon #2 Frozen", "Salmon #4 Frozen"]
    tab.click(css("[role=tab]", text: "Frozen"))
    expect column(tab, 1) == ["Salmon #2 Frozen", "Salmon #4 Frozen"]
    expect tab.is_visible("2 containers, 1.9 kg in all")

    tab.visit("/containers/1")
    expect tab.texts(css(".offspring .what"))
      == ["Salmon #2 Frozen 1.5 kg", "Salmon #3 800 g", "Salmon #4 Frozen 400 g", "Paste #6 300 g"]
  })
}

test "a kitchen with nothing frozen says so" {
  play(() => {
    ann = open_kitchen_with_freezer()
    _ = thaw(ann, freeze(ann, deliver(ann, "Salmon", 500), 200), 200)
    expect ann.open_tab("/containers?show=frozen").is_visible("Nothing is frozen.")
  })
}

test "a label says Frozen, or Don't refreeze if anything in it was thawed" {
  play(() => {
    tab = make_salmon_paste().open_tab("/")
    warnings = [2, 3, 4, 5, 6].map(number => {
      tab.visit("/containers/{number}")
      tab.click("Label")
      tab.texts(css(".tub-label .handling")).join("")
    })

    expect warnings == ["Frozen", "Don't refreeze", "Frozen", "", "Don't refreeze"]
  })
}

test "frozen containers are on the day's lists by date, and marked" {
  play(() => {
    _ = make_salmon_paste()
    frozen: List<Text> = ["Salmon #2 Frozen 1.5 kg", "Salmon #4 Frozen 400 g"]
    tab = go_to("05-02").open_tab("/")
    expect tab.texts(css(".use-first .what")) == frozen
    expect tab.texts(css(".use-first .why"))[0]
      == "Because of Salmon #1 frozen Mar 3, keeps 60 days frozen"
    jump_to("2027-05-02T23:59:50Z")
    wait(2m)
    expect tab.texts(css(".discard .what"))[4..] == frozen
  })
}

test "frozen food isn't offered for a mixture, and the cook is told why" {
  play(() => {
    tab = make_salmon_paste().open_tab("/mix")
    tab.type("Add a container", "#4")
    expect tab.is_visible("Salmon #4 is frozen, so thaw it before you mix it.")
    tab.type("Add a container", "Sal")
    expect tab.texts(css(".offer > :first-child")) == ["Salmon #3"]
  })
}

test "each part is listed once, with its earliest date in that container" {
  play(() => {
    ann = open_kitchen_with_freezer()
    thawed = thaw(ann, freeze(ann, deliver(ann, "Butter", 1000), 400), 400)
    _ = mixed(ann, "Soft butter", [(1, 100), (thawed, 100), (deliver(ann, "Salmon", 200), 100)])
    tab = ann.open_tab("/containers/5")
    expect tab.texts(css(".limits .cause")) == [
      "Salmon #4 delivered Mar 1, keeps 3 days",
      "Butter #1 frozen Mar 1, thawed Mar 1, keeps 5 days thawed",
    ]
    expect tab.texts(css(".limits .day")) == ["Thu Mar 4", "Sat Mar 6"]

    tab.visit("/containers/{freeze(ann, mixed(ann, "Base", [(1, 100), (4, 100)]), 200)}")
    expect tab.texts(css(".limits a")) == ["Salmon #4", "Butter #1"]
    expect tab.texts(css(".limits .day")) == ["Fri Apr 30", "Sun May 30"]
  })
}

test "the reason for a date says when a freezing or a thawing doesn't count" {
  play(() => {
    var ann = open_kitchen_with_freezer()
    _ = freeze(ann, deliver(ann, "Salmon", 500), 500)
    ann = go_to("03-09")
    (tab, chef) = (ann.open_tab("/"), new_chef("Ines"))
    expect thaw(ann, 2, 100) == 3

    change_food(chef, "Salmon", it => { it.days_frozen = 7 })
    expect reason(tab, 3) == "frozen Mar 1, keeps 7 days frozen, thawed Mar 9 when past that date"
    clear_days(chef, "Salmon")
    expect reason(tab, 3)
      == "delivered Mar 1, keeps 3 days; frozen Mar 1, thawed Mar 9, but has no days frozen"
    correct_delivery(ann, 1, it => { it.delivered_on = march(1).plus_days(-4) else never })
    expect reason(tab, 2) == "delivered Feb 25, keeps 3 days; past its date when frozen Mar 1"
  })
}

test "the reason for a date says that a delivery arrived frozen" {
  play(() => {
    ann = open_kitchen_with_freezer()
    _ = deliver_frozen(ann, "Salmon", 500)
    tab = ann.open_tab("/containers")
    expect column(tab, 5) == ["Arrived frozen Mar 1, keeps 60 days frozen"]
    correct_delivery(ann, 1, it => { it.printed_date = march(2) })
    expect reason(tab, thaw(ann, 1, 100))
      == "arrived frozen Mar 1, thawed Mar 1, use-by on the pack"
  })
}
