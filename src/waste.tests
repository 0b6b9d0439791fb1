import test_tabs { BrowserTab, css }
import server/scenarios { wait }
import ./helpers { deliver, mixed, open_kitchen, seen_contents }
import ./main { play }
import ./mistakes
import ./stock

fn rows(tab: BrowserTab, title: Str) -> List<Text> { tab.texts(css("[aria-label='{title}'] li")) }

test "the report adds up a week's losses, and leaves out what was taken back"
    with scenarios, test_tabs {
  play(() => {
    ann = open_kitchen()
    (mustard, dill) = (deliver(ann, "Mustard", 5000), deliver(ann, "Dill", 150))
    ann.send(Server.stock.throw_out(mustard, 1000, :spilled))
    wait(24h)
    sauce = mixed(ann, "Sauce", [(mustard, 350), (dill, 50)])
    ann.send(Server.stock.use_some(mustard, 1500))
    ann.send(Server.stock.throw_out(dill, 20, :trimmings))
    wait(24h * 6)
    for number in [dill, sauce] {
      _ = ann.send(Server.stock.finish(seen_contents(ann, number), :lost(:past_date)))
    }

    slip = ann.send(Server.stock.finish(seen_contents(ann, mustard), :lost(:spoiled)))
    ann.send(Server.mistakes.take_back_draw(slip))

    tab = ann.open_tab("/waste")
    expect tab.texts(css(".stats dd")) == ["500 g", "1.5 kg", "25%"]
    expect rows(tab, "By food") == ["Sauce 400 g", "Dill 100 g"]
    expect rows(tab, "By reason") == ["Past its date 480 g", "Trimmings 20 g"]
    expect rows(tab, "Past its date because of") == ["Dill 480 g"]
    second_bar = css("[aria-label='By food'] li:nth-child(2) .bar")
    expect (tab.attribute(second_bar, "style") else "").contains("25%")

    tab.click("30 days")
    expect tab.texts(css(".stats dd")) == ["1.5 kg", "1.5 kg", "50%"]
  })
}
