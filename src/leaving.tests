// The page warns someone who leaves it just when a change of theirs hasn't been confirmed.
import test_tabs { BrowserTab }
import server/scenarios { wait }
import ./account_helpers { signed_in }
import ./helpers {
  correct_delivery, deliver, freeze, march, open_kitchen, open_kitchen_with_pantry, weights_left,
}
import ./main { play }
import ./stock

with scenarios, test_tabs

// Reloads, and says whether the browser or the next page then gave a warning.
fn warns_at_a_reload(tab: BrowserTab) -> Bool {
  tab.reload()
  tab.browser_messages().any(it => it.contains("Leave site?"))
    or tab.screen().contains("may not have been saved")
}

fn signs_out_at_once(tab: BrowserTab) -> Bool {
  began = Clock.now()
  tab.click("Account menu")
  tab.click("Sign out")
  tab.is_visible("Password") and Clock.now() - began < 1s
}

test "while Undo is offered, a cook reloads and signs out with no warning" {
  play(() => {
    ann = open_kitchen()
    for _ in 0..2 { _ = deliver(ann, "Cream", 1000) }
    tab = ann.open_tab("/")
    tab.click("Used up: Cream #1")
    expect tab.is_visible("Cream #1 is used up.")
    expect not warns_at_a_reload(tab)
    expect weights_left(ann) == [(2, 1000)]

    tab.click("Used up: Cream #2")
    tab.click("Undo")
    expect weights_left(ann) == [(2, 1000)]
    tab.click("Used up: Cream #2")
    expect tab.is_visible("Undo") and signs_out_at_once(tab)
  })
}

test "a press that hasn't been confirmed still warns, and so does an Undo" {
  play(() => {
    ann = open_kitchen()
    _ = deliver(ann, "Cream", 1000)
    (tab, is_undoing) = (ann.open_tab("/"), each(false, true))
    if is_undoing { tab.click("Used up: Cream #1") }
    tab.set_network(:offline)
    tab.click(if is_undoing { "Undo" } else { "Used up: Cream #1" })
    wait(1s)
    expect warns_at_a_reload(tab)
  })
}

test "each Undo is for its own entry, lasts ten seconds, and follows the cook to another screen" {
  play(() => {
    ann = open_kitchen()
    for _ in 0..3 { _ = deliver(ann, "Cream", 1000) }
    tab = ann.open_tab("/")
    tab.click("Used up: Cream #1")
    wait(6s)
    tab.click("Used up: Cream #2")
    expect tab.count("Undo") == 2
    tab.click("Foods")
    wait(5s)
    expect not tab.is_visible("Cream #1 is used up.")
    tab.click("Undo")
    expect weights_left(ann) == [(2, 1000), (3, 1000)] and not tab.is_visible("Undo")
  })
}

type Step = press(Text) | enter(Text, Text)

// Each way to save something: its screen, its steps, and what the page shows once it's done.
const ways_to_save: List<(Text, List<Step>, Text)> = [
  ("/", [:press("Used up: Butter #1")], "Butter #1 is used up."),
  ("/", [:press("Thrown out: Cream #3")], "Cream #3 is thrown out."),
  ("/", [:press("Thrown out: Cream #3"), :press("Undo")], "Ended Feb 25"),
  ("/", [:press("Relabeled: Butter #1")], "Use first"),
  ("/containers/1", [:press("Used up: Butter #1")], "Butter #1 is used up."),
  ("/containers/1", [:press("Use some"), :enter("Grams used", "7"), :press("Record")], "−7 g"),
  ("/containers/1", [:press("Throw out"), :press("Record")], "Thrown out: spoiled early"),
  ("/containers/1", [:press("Take back 50 g")], "Taken back by"),
  (
    "/containers/1",
    [:press("Split"), :enter("Portion 1 in g", "7"), :press("Split it")],
    "Butter #4",
  ),
  ("/containers/1", [:press("Freeze"), :press("Freeze it")], "Butter #4"),
  ("/containers/1", [:press("Move"), :enter("Where it's kept", "Line"), :press("Save")], "Line"),
  ("/containers/1", [:press("Correct"), :enter("Weight in kg", "2"), :press("Save")], "Corrected"),
  ("/containers/2", [:press("Thaw"), :press("Thaw it")], "Butter #4"),
  ("/containers/2", [:press("Take back"), :press("Take it back")], "Taken back by"),
  (
    "/deliveries",
    [:enter("Food", "Salt"), :enter("Weight in kg", "2"), :press("Record delivery")],
    "Salt #4",
  ),
  (
    "/foods",
    [:enter("New food", "Dill"), :enter("Days it keeps", "2"), :press("Add food")],
    "Dill",
  ),
  ("/foods", [:press("Retire Salt")], "Retired"),
  ("/people", [:press("Disable ann@example.com")], "disabled"),
]

test "once the page has shown that any change is saved, it can be left with no warning" {
  set_time_limit(3m)
  (address, steps, shown) = ways_to_save[each(0..ways_to_save.size)]
  play(() => {
    ann = open_kitchen_with_pantry()
    _ = freeze(ann, deliver(ann, "Butter", 1000), 100)
    _ = deliver(ann, "Cream", 1000, days_ago: 9)
    ann.send(Server.stock.use_some(1, 50))
    correct_delivery(ann, 1, it => { it.printed_date = march(4) })

    tab = signed_in("manager").open_tab(address)
    for step in steps {
      match step {
        :press(button) => tab.click(button)
        :enter(field, text) => tab.type(field, text)
      }
    }

    expect tab.screen().contains(shown)
    expect not warns_at_a_reload(tab)
  })
}

test "an Undo is saved once over a bad network, even from the error page" {
  play(() => {
    ann = open_kitchen()
    tab = ann.open_tab("/containers/{deliver(ann, "Cream", 1000)}")
    tab.click("Used up: Cream #1")
    tab.type("Go to a container's number", "9")
    tab.click("Go")
    expect tab.is_visible("There's no container #9.")
    tab.set_network(each(:offline, :lost_reply(1), :late_request(3s)))
    tab.click("Undo")
    wait(2s)
    tab.set_network(:ok)
    wait(20s)
    expect weights_left(ann) == [(1, 1000)] and not warns_at_a_reload(tab)
  })
}
