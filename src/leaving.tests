// The page warns someone who leaves it just when a change of theirs hasn't been confirmed.
import test_tabs { BrowserTab }
import server/scenarios { wait }
import ./helpers { deliver, open_kitchen, weights_left }
import ./main { play }

with scenarios, test_tabs

// Reloads, and says whether the browser or the next page then gave a warning.
fn warns_at_a_reload(tab: BrowserTab) -> Bool {
  tab.reload()
  tab.browser_messages().any(it => it.contains("Leave site?"))
    or tab.screen().contains("may not have been saved")
}

fn signs_out_at_once(tab: BrowserTab) -> Bool {
  began = Clock.now()
  tab.click("Account menu")
  tab.click("Sign out")
  tab.is_visible("Password") and Clock.now() - began < 1s
}

test "while Undo is offered, a cook reloads and signs out with no warning" {
  play(() => {
    ann = open_kitchen()
    for _ in 0..2 { _ = deliver(ann, "Cream", 1000) }
    tab = ann.open_tab("/")
    tab.click("Used up: Cream #1")
    expect tab.is_visible("Cream #1 is used up.")
    expect not warns_at_a_reload(tab)
    expect weights_left(ann) == [(2, 1000)]

    tab.click("Used up: Cream #2")
    tab.click("Undo")
    expect weights_left(ann) == [(2, 1000)]
    tab.click("Used up: Cream #2")
    expect tab.is_visible("Undo") and signs_out_at_once(tab)
  })
}

test "a press that hasn't been confirmed still warns, and so does an Undo" {
  play(() => {
    ann = open_kitchen()
    _ = deliver(ann, "Cream", 1000)
    (tab, is_undoing) = (ann.open_tab("/"), each(false, true))
    if is_undoing { tab.click("Used up: Cream #1") }
    tab.set_network(:offline)
    tab.click(if is_undoing { "Undo" } else { "Used up: Cream #1" })
    wait(1s)
    expect warns_at_a_reload(tab)
  })
}

test "each Undo is for its own entry, lasts ten seconds, and follows the cook to another screen" {
  play(() => {
    ann = open_kitchen()
    for _ in 0..3 { _ = deliver(ann, "Cream", 1000) }
    tab = ann.open_tab("/")
    tab.click("Used up: Cream #1")
    wait(6s)
    tab.click("Used up: Cream #2")
    expect tab.count("Undo") == 2
    tab.click("Foods")
    wait(5s)
    expect not tab.is_visible("Cream #1 is used up.")
    tab.click("Undo")
    expect weights_left(ann) == [(2, 1000), (3, 1000)] and not tab.is_visible("Undo")
  })
}
