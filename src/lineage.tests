import test_tabs { css }
import server/scenarios
import ./helpers { deliver, mixed, open_kitchen }
import ./main { play }
import ./splitting

test "a container shows each thing that limits it, and all that was made from it"
    with scenarios, test_tabs {
  play(() => {
    ann = open_kitchen()
    (mustard, dill) = (deliver(ann, "Mustard", 900), deliver(ann, "Dill", 50, days_ago: 2))
    cream = deliver(ann, "Cream", 500, days_ago: 1)
    base = mixed(ann, "Base", [(mustard, 300), (dill, 20)])
    portion = ann.send(Server.splitting.split(base, [320], "Line"))[0]

    // The dill reaches the dip by two ways.
    dip = mixed(ann, "Herb dip", [(portion, 100), (dill, 5), (cream, 200)])
    tab = ann.open_tab("/containers/{dip}")
    expect tab.texts(css(".limits a")) == ["Dill #2", "Herb dip #6", "Cream #3", "Mustard #1"]
    expect tab.texts(css(".limits .day")) == ["Tue Mar 2", "Wed Mar 3", "Fri Mar 5", "Sun May 30"]
    expect [1, 2, 3, 4].map(row => tab.texts(css(".limits li:nth-child({row}) .good")).join(""))
      == ["MonTue", "MonTueWed", "MonTueWedThuFri", "MonTueWedThuFriSatSun"]

    tab.visit("/containers/{each(mustard, dill)}")
    expect tab.texts(css(".offspring div"))
      == ["Base #4 Empty", "Base #5 220 g · Line", "Herb dip #6 305 g"]
    tab.visit("/containers/{cream}")
    expect tab.texts(css(".offspring li")) == ["Herb dip #6 305 g Tomorrow Tue Mar 2"]
  })
}
