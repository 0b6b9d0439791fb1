import tasks
import test_tabs { BrowserTab, css }
import server/scenarios { wait }
import ./account_helpers { new_cook }
import ./helpers {
  deliver, march, mix_of, mixed, open_kitchen, open_kitchen_with_pantry, wait_until_nearly_midnight,
  weights_left,
}
import ./main { play }
import ./splitting
import ./stock

with scenarios

fn pick(tab: BrowserTab, words: Str) {
  tab.type("Add a container", words)
  tab.press("enter")
}

test "a mixture's date is forecast as it's made, and it then has that date" with test_tabs {
  play(() => {
    ann = open_kitchen()
    _ = (deliver(ann, "Cream", 1000), deliver(ann, "Dill", 45))
    tab = ann.open_tab("/containers/1")
    tab.click("Mix with…")
    tab.type("Grams of Cream #1", "600")
    pick(tab, "dill")
    tab.click("All of Dill #2")
    tab.type("Name", "Green sauce")
    expect tab.texts(css(".forecast dd"))
      == ["645 g", "not a listed food", "Thu Mar 4", "Dill #2 delivered Mar 1, keeps 3 days"]
    tab.type("Name", "herb DIP")
    expect tab.texts(css(".forecast dd"))
      == ["645 g", "keeps 2 days", "Wed Mar 3", "its own shelf life"]

    tab.click("Record mixture")
    expect tab.texts(css(".facts .figure")) == ["Wed Mar 3", "Herb dip #3", "645 g"]
    expect tab.is_visible("mixed Mar 1, keeps 2 days")
    expect weights_left(ann) == [(1, 400), (3, 645)]

    tab.click("Mix")
    expect tab.value("Name") == "" and tab.count(css(".ingredient")) == 0
  })
}

test "on a tie, the forecast and the mixture both name the ingredient" {
  play(() => {
    ann = open_kitchen()
    (cream, dill) = (deliver(ann, "Cream", 500), deliver(ann, "Dill", 50, days_ago: 1))
    expect ann.send(Server.mixing.forecast([cream, dill], "Herb dip"))?.ingredient?.number == dill
    dip = mixed(ann, "Herb dip", [(cream, 10), (dill, 10)])
    expect ann.send(Server.stock.one(dip)).cause.number == dill
  })
}

test "a stray space in a listed mixture's name doesn't cost it its shelf life" {
  play(() => {
    ann = open_kitchen()
    parts: List<(Int, Grams)> = [(deliver(ann, "Cream", 9), 9), (deliver(ann, "Mustard", 9), 9)]
    expect ann.send(Server.stock.one(mixed(ann, "Herb  dip", parts))).last_day == march(3)
  })
}

test "the picker offers what's still good, oldest first, and each only once" with test_tabs {
  play(() => {
    ann = open_kitchen()
    for days_ago in [0, 6, 5, 1] { _ = deliver(ann, "Cream", 1000, days_ago) }
    tab = ann.open_tab("/mix")
    pick(tab, "4")
    tab.type("Add a container", "cream")
    expect tab.texts(css(".offer")) == ["Cream #3 1 kg Mon Mar 1", "Cream #1 1 kg Sat Mar 6"]
  })
}

test "typing a tub's number never picks another tub" with test_tabs {
  play(() => {
    ann = open_kitchen()
    (typed, days_ago, picked) = each(("Cream #1", 0, "Cream #1"), ("#1", 6, ""))
    _ = deliver(ann, "Cream", 1000, days_ago)
    for _ in 2..=10 { _ = deliver(ann, "Cream", 1000, days_ago: 1) }
    tab = ann.open_tab("/mix")
    pick(tab, typed)
    expect tab.texts(css(".ingredient .container-link")).join(", ") == picked
  })
}

test "a container that can't be added doesn't get the mixture recorded without it" with test_tabs {
  play(() => {
    ann = open_kitchen()
    _ = (deliver(ann, "Cream", 500), deliver(ann, "Mustard", 50))
    tab = ann.open_tab("/mix")
    tab.type("Name", "Sauce")
    for title in ["Cream #1", "Mustard #2"] {
      pick(tab, title)
      tab.click("All of {title}")
    }

    pick(tab, each("dill", ""))
    expect weights_left(ann) == [(1, 500), (2, 50)]
  })
}

type Age = Int where 0 <= it <= 7
type Ages = List<Age> where 12 <= it.size <= 22

test "Enter adds just the tub that's typed, if it's good, and records nothing" (ages: Ages)
    with test_tabs {
  set_time_limit(3m)
  play(() => {
    ann = open_kitchen()
    for days_ago in ages { _ = deliver(ann, "Cream", 100, days_ago) }
    mustards = [deliver(ann, "Mustard", 50), deliver(ann, "Mustard", 50)]
    (shelves, tab) = (weights_left(ann), ann.open_tab("/mix"))
    tab.type("Name", "Sauce")
    for number in mustards {
      pick(tab, "mustard")
      tab.click("All of Mustard #{number}")
    }

    for number in [1, 2, 12] {
      is_good = ages[number - 1] <= 5
      for start in ["", "#", " # ", "Cream #", "cream#"] {
        pick(tab, "{start}{number}")
        expect tab.count(css(".ingredient")) == if is_good { 3 } else { 2 }
        if is_good { tab.click("Leave out Cream #{number}") }
      }
    }

    expect weights_left(ann) == shelves
  })
}

test "a mixture that's half entered outlives a reload, or a look at an ingredient" with test_tabs {
  play(() => {
    ann = open_kitchen()
    _ = (deliver(ann, "Cream", 500), deliver(ann, "Dill", 50))
    is_from_cream = each(false, true)
    tab = ann.open_tab(if is_from_cream { "/mix?first=1" } else { "/mix" })
    if not is_from_cream { pick(tab, "cream") }
    pick(tab, "dill")
    tab.type("Grams of Cream #1", "70")
    tab.type("Grams of Dill #2", "30")
    tab.type("Name", "Herb dip")
    tab.type("Where it's kept", "Line")
    if each(false, true) {
      tab.reload()
    } else {
      tab.click("Cream #1")
      tab.back()
    }

    expect tab.count(css(".ingredient")) == 2
    tab.click("Record mixture")
    expect weights_left(ann) == [(1, 430), (2, 20), (3, 100)]
    dip = ann.send(Server.stock.one(3))
    expect dip.name == "Herb dip" and dip.place == "Line"
  })
}

test "a mixture's name that's blank or too long is explained" with test_tabs {
  play(() => {
    ann = open_kitchen()
    _ = (deliver(ann, "Cream", 500), deliver(ann, "Dill", 50))
    tab = ann.open_tab("/mix?first=1")
    pick(tab, "dill")
    for title in ["Cream #1", "Dill #2"] { tab.click("All of {title}") }
    tab.type("Name", each(" ", "a").repeat(61))
    tab.click("Record mixture")
    expect tab.is_visible("Enter a name of up to 60 characters.") and tab.is_focused("Name")
  })
}

test "one gram of dill dates a mixture that's three steps away" {
  play(() => {
    ann = open_kitchen()
    (mustard, dill) = (deliver(ann, "Mustard", 900), deliver(ann, "Dill", 50, days_ago: 2))
    base = mixed(ann, "Base", [(mustard, 300), (dill, 1)])
    portion = ann.send(Server.splitting.split(base, [100], ""))[0]
    dip = ann.send(Server.stock.one(mixed(ann, "Herb dip", [
      (deliver(ann, "Cream", 500), 500),
      (portion, 10),
    ])))
    expect dip.last_day == march(2) and dip.cause.number == dill and dip.cause.name == "Dill"
  })
}

test "a mixture that's refused takes nothing from any container" {
  play(() => {
    ann = open_kitchen()
    _ = (
      deliver(ann, "Cream", 500),
      deliver(ann, "Mustard", 50),
      deliver(ann, "Dill", 50, days_ago: 4),
    )
    cases: List<(List<(Int, Grams)>, Text)> = [
      ([], "A mixture needs at least two containers."),
      ([(1, 10)], "A mixture needs at least two containers."),
      ([(1, 300), (1, 300)], "List each container only once."),
      ([(1, 10), (2, 51)], "Mustard #2 has only 50 g left, and you asked for 51 g."),
      ([(1, 10), (3, 5)], "Dill #3 is past its last good day, and has to be thrown out."),
      ([(1, 1_000_000), (2, 1)], "A container can't hold more than 1,000 kg."),
      ([(1, 10), (4, 5)], "There's no container #4."),
    ]

    for (parts, refusal) in cases {
      expect mixed(ann, "Sauce", parts) fails e and e.message == refusal
    }

    expect weights_left(ann) == [(1, 500), (2, 50), (3, 50)]
  })
}

test "an ingredient that runs out while the form is open is refused" with test_tabs {
  play(() => {
    ann = open_kitchen()
    _ = (deliver(ann, "Cream", 1000), deliver(ann, "Dill", 45, days_ago: 3))
    wait_until_nearly_midnight()
    tab = ann.open_tab("/mix?first=2")
    pick(tab, "cream")
    for title in ["Dill #2", "Cream #1"] { tab.click("All of {title}") }
    tab.type("Name", "Sauce")
    wait(31s)
    tab.click("Record mixture")
    expect tab.is_visible("Dill #2 is past its last good day, and has to be thrown out.")
  })
}

test "of three cooks who mix, split and use the same cream at once, two get their share" {
  play(() => {
    ann = open_kitchen()
    (cream, dill) = (deliver(ann, "Cream", 1000), deliver(ann, "Dill", 50))
    (bo, cy) = (new_cook("Bo"), new_cook("Cy"))
    simulate(only: [], () => {
      replies = tasks.map_index(3, i => match i {
        0 => ann.post_call(mix_of("Sauce", [(dill, 10), (cream, 400)]))
        1 => bo.post_call(Server.splitting.split(cream, [150, 250], ""))
        else => cy.post_call(Server.stock.use_some(cream, 400))
      })

      expect replies.count(reply => reply.status() == 200) == 2
      dill_left = if replies[0].status() == 200 { 40 } else { 50 }
      expect weights_left(ann)[..2] == [(cream, 200), (dill, dill_left)]
    })
  })
}

test "an ingredient that someone empties while the form is open is pointed out, and refused"
    with test_tabs {
  set_time_limit(3m)
  play(() => {
    (ann, bo) = (open_kitchen_with_pantry(), new_cook("Bo"))
    _ = (deliver(ann, "Cream", 1000), deliver(ann, "Mustard", 1000))
    tab = ann.open_tab("/mix")
    tab.type("Name", "Sauce")
    for title in ["Cream #1", "Mustard #2"] {
      pick(tab, title)
      tab.type("Grams of {title}", "100")
    }

    bo.send(Server.stock.use_some(1, 1000))
    wait(5s)
    expect tab.is_visible("#1 is no longer on the shelves.")
    tab.click("Record mixture")
    expect tab.is_visible("Cream #1 is already empty.") and weights_left(ann) == [(2, 1000)]
  })
}
