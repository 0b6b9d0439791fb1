import random
import test_tabs { BrowserTab, css }
import server/scenarios { TestClient, kill, start, wait }
import ./account_helpers { new_chef, new_cook }
import ./foods { FoodDetails }
import ./helpers {
  change_food, correct_delivery, correct_food, deliver, ends, go_to, jump_to, mixed, open_kitchen,
  open_kitchen_in_los_angeles, open_kitchen_with_pantry, seen_contents,
}
import ./main { play }
import ./mistakes
import ./splitting
import ./stock

fn rows(tab: BrowserTab, title: Str) -> List<Text> { tab.texts(css("[aria-label='{title}'] li")) }

test "the report adds up a week's losses, and leaves out what was taken back"
    with scenarios, test_tabs {
  play(() => {
    ann = open_kitchen()
    (mustard, dill) = (deliver(ann, "Mustard", 5000), deliver(ann, "Dill", 150))
    ann.send(Server.stock.throw_out(mustard, 1000, :spilled))
    wait(24h)
    sauce = mixed(ann, "Sauce", [(mustard, 350), (dill, 50)])
    ann.send(Server.stock.use_some(mustard, 1500))
    ann.send(Server.stock.throw_out(dill, 20, :trimmings))
    wait(24h * 6)
    for number in [dill, sauce] {
      _ = ann.send(Server.stock.finish(seen_contents(ann, number), :lost(:past_date)))
    }

    slip = ann.send(Server.stock.finish(seen_contents(ann, mustard), :lost(:spoiled)))
    ann.send(Server.mistakes.take_back_draw(slip))

    tab = ann.open_tab("/waste")
    expect tab.texts(css(".stats dd")) == ["500 g", "1.5 kg", "25%"]
    expect rows(tab, "By food") == ["Sauce 400 g", "Dill 100 g"]
    expect rows(tab, "By reason") == ["Past its date 480 g", "Trimmings 20 g"]
    expect rows(tab, "Past its date because of") == ["Dill 480 g"]
    second_bar = css("[aria-label='By food'] li:nth-child(2) .bar")
    expect (tab.attribute(second_bar, "style") else "").contains("25%")

    tab.click("30 days")
    expect tab.texts(css(".stats dd")) == ["1.5 kg", "1.5 kg", "50%"]
  })
}

fn blamed(cook: TestClient) -> List<Text> {
  rows(cook.open_tab("/waste"), "Past its date because of")
}

test "a loss stays with the delivery that set its date, under that one's present name"
    with scenarios, test_tabs {
  play(() => {
    ann = open_kitchen_in_los_angeles()
    (cream, basil) = (deliver(ann, "Cream", 2000), deliver(ann, "Basil", 200))
    dip = mixed(ann, "Dip", [(cream, 400), (basil, 100)])
    jump_to("2027-03-04T10:00:00-08:00")
    loss = ann.send(Server.stock.finish(seen_contents(ann, dip), :lost(:past_date)))
    expect blamed(ann) == ["Basil 500 g"]

    change_food(new_chef("Ines"), "Basil", it => { it.keeps_days = 8 })
    kill()
    start([])
    expect blamed(ann) == ["Basil 500 g"]

    correct_food(new_cook("Bo"), basil, "Almond cream")
    expect blamed(ann) == ["Almond cream 500 g"]

    ann.send(Server.mistakes.take_back_draw(loss))
    expect ann.open_tab("/waste").is_visible("Nothing has been thrown out in that time.")
  })
}

test "a loss stays with a mixture whose own days set its date" with scenarios, test_tabs {
  play(() => {
    (ann, ines) = (open_kitchen(), new_chef("Ines"))
    dip = mixed(ann, "Herb dip", [
      (deliver(ann, "Cream", 400), 400),
      (deliver(ann, "Dill", 50), 50),
    ])
    portion = ann.send(Server.splitting.split(dip, [200], ""))[0]
    ann.send(Server.stock.throw_out(portion, 120, :past_date))
    change_food(ines, "Herb dip", it => { (it.name, it.keeps_days) = ("Green dip", 9) })
    ann.send(Server.stock.throw_out(portion, 80, :past_date))
    expect blamed(ann) == ["Green dip 120 g", "Dill 80 g"]
  })
}

fn throw_out(cook: TestClient, number: Int) {
  _ = cook.send(Server.stock.finish(seen_contents(cook, number), :lost(:spoiled)))
}

test "a mixture has one row, however it was spelled" with scenarios, test_tabs {
  play(() => {
    ann = open_kitchen_with_pantry()
    (cream, mustard) = (deliver(ann, "Cream", 5000), deliver(ann, "Mustard", 5000))
    sauces = ["House sauce", "house sauce", "House  sauce"].map(name => mixed(ann, name, [
      (cream, 200),
      (mustard, 100),
    ]))
    for number in sauces.reversed() { throw_out(ann, number) }
    ann.send(Server.stock.throw_out(cream, 700, :spoiled))
    expect rows(ann.open_tab("/waste"), "By food") == ["House sauce 900 g", "Cream 700 g"]

    for name in ["Chef's dip", "Chef’s dip", "Pâte", "Pâté"] {
      throw_out(ann, mixed(ann, name, [(cream, 50), (mustard, 50)]))
    }

    _ = new_chef("Ines").send(Server.foods.add(FoodDetails { name: "House Sauce", keeps_days: 2 }))
    expect rows(ann.open_tab("/waste"), "By food")
      == ["House Sauce 900 g", "Cream 700 g", "Chef's dip 200 g", "Pâte 100 g", "Pâté 100 g"]
  })
}

// Each row has the spellings of one name. The last is also a reason for a loss.
const spellings: List<List<Text>> = [
  ["House sauce", "house sauce", "House  sauce", "HOUSE\u{200b} SAUCE"],
  ["Chef's dip", "Chef’s dip", "chef‘s dip", "Chef's\u{a0}dip"],
  ["Pâté", "pâté", "Pa\u{302}te\u{301}", "PÂTÉ"],
  ["Pâte", "pâte", "Pa\u{302}te", "PÂTE"],
  ["spoiled early", "SPOILED EARLY", "Spoiled  early", "Spoiled Early"],
]

data Batch { name: Int, spelling: Text, number: Int, grams_lost: Int = 0 }

test "whatever is lost, each name has one row, with its whole weight and the right spelling"
    with scenarios {
  set_time_limit(3m)
  var rng = random.new(each(1..=8)), batches = List<Batch>(), listed = Map<Int, Text>()
  play(() => {
    (ann, chef) = (open_kitchen(), new_chef("Ines"))
    (cream, dill) = (deliver(ann, "Cream", 900_000), deliver(ann, "Dill", 90_000))
    for _ in 0..40 {
      name = rng.below(spellings.size)
      spelling = spellings[name][rng.below(4)]
      if rng.below(12) == 0 and not listed.has(name) {
        id = chef.send(Server.foods.add(FoodDetails { name: spelling, keeps_days: 2 }))
        chef.send(Server.foods.set_retired(id, rng.below(2) == 0))
        listed[name] = spelling
      } else if rng.below(2) == 0 or batches.is_empty() {
        number = mixed(ann, spelling, [(cream, 20_000), (dill, 100)])
        batches.push(Batch { name, spelling, number })
      } else {
        whole = copy batches[rng.below(batches.size)]
        grams = ann.send(Server.stock.one(whole.number)).grams_left / 2
        number = ann.send(Server.splitting.split(whole.number, [grams], ""))[0]
        batches.push(Batch { ..whole, number })
      }
    }

    for edit batch in reverse batches {
      if rng.below(2) == 0 { continue }
      batch.grams_lost = 1 + rng.below(5)
      ann.send(Server.stock.throw_out(batch.number, batch.grams_lost, :spoiled))
    }

    var expected = List<(Text, Int)>()
    for name in 0..spellings.size {
      lost = batches.filter(it => it.name == name and it.grams_lost > 0)
      lowest = lost.first() else continue
      expected.push((Text(listed.get(name) else lowest.spelling), lost.sum(it => it.grams_lost)))
    }

    report = ann.send(Server.waste.report(7))
    expect report.by_food.map(it => (it.name, it.grams)).sorted() == expected.sorted()
    expect report.by_food.map(it => it.grams) == expected.map(it => it.1).sorted().reversed()
    expect report.by_reason == [Tally { name: "Spoiled early", grams: report.grams_lost }]
  })
}

test "weight that a correction puts back is discarded, and counts as lost on that day"
    with scenarios, test_tabs {
  play(() => {
    ann = open_kitchen_with_pantry()
    ann.send(Server.stock.use_some(deliver(ann, "Cream", 1000), 1000))
    _ = go_to("03-08")
    bo = new_cook("Bo")
    correct_delivery(bo, 1, it => { it.weight = 1.2 })
    tab = bo.open_tab("/")
    expect tab.texts(css(".discard .what")) == ["Cream #1 200 g"]
    expect ends(bo, 1) == "03-06 Cream #1"

    tab.visit("/containers/1")
    tab.click("Throw out")
    tab.type("Reason", "missing")
    tab.click("Record")
    expect tab.texts(css(".history .event")).last() == "Found missing"

    tab.visit("/waste")
    expect tab.texts(css(".stats dd")) == ["200 g", "0 g", "100%"]
    tab.click("90 days")
    expect tab.texts(css(".stats dd")) == ["200 g", "1 kg", "17%"]
  })
}
