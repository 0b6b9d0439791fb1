import random
import test_tabs { BrowserTab, css }
import server/scenarios { TestClient, wait }
import ../share/weights
import ./helpers {
  column, deliver, freeze, mixed, open_kitchen, open_kitchen_with_pantry, seen_contents, thaw,
  weights_left,
}
import ./main { play }
import ./mistakes
import ./splitting
import ./stock

test "a container shows each thing that limits it, and all that was made from it"
    with scenarios, test_tabs {
  play(() => {
    ann = open_kitchen()
    (mustard, dill) = (deliver(ann, "Mustard", 900), deliver(ann, "Dill", 50, days_ago: 2))
    cream = deliver(ann, "Cream", 500, days_ago: 1)
    base = mixed(ann, "Base", [(mustard, 300), (dill, 20)])
    portion = ann.send(Server.splitting.split(base, [320], "Line"))[0]

    // The dill reaches the dip by two ways.
    dip = mixed(ann, "Herb dip", [(portion, 100), (dill, 5), (cream, 200)])
    tab = ann.open_tab("/containers/{dip}")
    expect tab.texts(css(".limits a")) == ["Dill #2", "Herb dip #6", "Cream #3", "Mustard #1"]
    expect tab.texts(css(".limits .day")) == ["Tue Mar 2", "Wed Mar 3", "Fri Mar 5", "Sun May 30"]
    expect [1, 2, 3, 4].map(row => tab.texts(css(".limits li:nth-child({row}) .good")).join(""))
      == ["MonTue", "MonTueWed", "MonTueWedThuFri", "MonTueWedThuFriSatSun"]

    tab.visit("/containers/{each(mustard, dill)}")
    expect tab.texts(css(".offspring div"))
      == ["Base #5 220 g · Line", "Herb dip #6 305 g", "Base #4 Empty"]
    expect tab.is_visible("1 is empty")
    tab.visit("/containers/{cream}")
    expect tab.texts(css(".offspring li")) == ["Herb dip #6 305 g Tomorrow Tue Mar 2"]
  })
}

// Works at random from two deliveries, and returns all that has had some of #1's food.
fn spread_butter(ann: TestClient, edit rng: random.Rng, at_least: Int) -> List<Int> {
  var had_some: List<Int> = [deliver(ann, "Butter", 900_000)]
  _ = deliver(ann, "Mustard", 900_000)
  while had_some.size <= at_least {
    stocked = ann.send(Server.stock.on_shelves())
    (one, other) = (stocked[rng.below(stocked.size)], stocked[rng.below(stocked.size)])
    share = weights.Grams.of(one.grams_left / 16) else continue
    var from: List<Int> = [one.number], made = List<Int>()
    if rng.below(2) == 0 {
      made = ann.send(Server.splitting.split(one.number, List.filled(1 + rng.below(12), share), ""))
    } else if one.condition is :frozen {
      made = [thaw(ann, one.number, share)]
    } else if one.number != other.number
        and other.condition is not :frozen
        and other.grams_left > 1 {
      from.push(other.number)
      made = [mixed(ann, "Blend", [(one.number, share), (other.number, 1)])]
    } else if one.condition is :fresh {
      made = [freeze(ann, one.number, share)]
    }

    for number in made {
      choice = rng.below(8)
      if choice == 0 {
        ann.send(Server.mistakes.take_back_container(seen_contents(ann, number)))
        continue
      }

      if choice > 2 {
        _ = ann.send(Server.stock.finish(seen_contents(ann, number), :used))
      }

      if from.any(it => had_some.has(it)) { had_some.push(number) }
    }
  }

  had_some[1..]
}

fn numbers_in(tab: BrowserTab, list: Str) -> List<Int> {
  tab.texts(css("{list} .tag")).map(tag => tag[1..].to_int() else never)
}

test "however far food has spread, all that holds some is shown, and the rest 25 at a time"
    with scenarios, test_tabs {
  set_time_limit(3m)
  at_least = each(10, 40, 80, 120)
  var rng = random.new(at_least)
  play(() => {
    ann = open_kitchen_with_pantry()
    had_some = spread_butter(ann, edit rng, at_least)
    stocked = weights_left(ann).map(it => it.0)
    holding = had_some.filter(it => stocked.has(it))
    empty = had_some.filter(it => not stocked.has(it)).reversed()

    tab = ann.open_tab("/containers/1")
    for i, page in empty.chunks(25) {
      if i > 0 { tab.click("Next page") }
      expect numbers_in(tab, ".offspring") == holding + page
      expect tab.is_visible("{empty.size} are empty")
    }
  })
}

// A number that's too large for any data table counts as no number.
test "a page that isn't there shows the first or the last" with scenarios, test_tabs {
  (page, first, count) = each((0, 27, 25), (-5, 27, 25), (3, 2, 1), (1 << 52, 27, 25))
  play(() => {
    ann = open_kitchen()
    for number in ann.send(
      Server.splitting.split(deliver(ann, "Cream", 26), List.filled(26, 1), "")
    ) {
      ann.send(Server.stock.use_some(number, 1))
    }

    shown = numbers_in(ann.open_tab("/containers/1?page={page}"), ".offspring")
    expect (shown[0], shown.size) == (first, count)
  })
}

test "empty portions are paged and searched, and follow what's taken back"
    with scenarios, test_tabs {
  set_time_limit(3m)
  play(() => {
    ann = open_kitchen_with_pantry()
    _ = ann.send(Server.splitting.split(deliver(ann, "Flour", 3000), List.filled(30, 100), ""))
    for number in 2..=30 { ann.send(Server.stock.use_some(number, 100)) }
    ann.send(Server.mistakes.take_back_container(seen_contents(ann, 31)))

    tab = ann.open_tab("/containers?show=emptied")
    first_column = "tbody tr > :first-child"
    expect numbers_in(tab, first_column) == counting_down(31, 7)
    expect column(tab, 1)[..2] == ["Flour #31 Taken back", "Flour #30"]
    tab.click("Next page")
    expect numbers_in(tab, first_column) == counting_down(6, 2)
    tab.type("Search", "flour #2")
    wait(2s)
    expect numbers_in(tab, first_column) == counting_down(29, 20) + [2]

    tab.visit("/containers/1")
    expect tab.is_visible("29 are empty") and numbers_in(tab, ".offspring") == counting_down(30, 6)
    tab.visit("/containers/30")
    tab.click("Take back 100 g")
    tab.visit("/containers/1")
    expect tab.is_visible("28 are empty")
    expect tab.texts(css(".offspring .what"))[..2] == ["Flour #30 100 g", "Flour #29 Empty"]
  })
}

fn counting_down(from: Int, to: Int) -> List<Int> { List.filled_by(from - to + 1, i => from - i) }
