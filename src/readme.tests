// Follows the example in README.md, step by step. Change the two together.
import test_tabs { css, open_tab }
import server/scenarios
import ./account_helpers { sign_in_by_form }
import ./main { play }

test "the example in README.md runs as shown" with scenarios, test_tabs {
  set_time_limit(3m)
  play(() => {
    tab = open_tab("/")
    sign_in_by_form(tab, "manager", "a-password")
    tab.click("set the kitchen's time zone")
    tab.type("The kitchen's time zone", "Lisbon")
    tab.click("Europe/Lisbon")
    tab.click("Save")

    tab.click("Foods")
    for (food, days) in [("Cream", "5"), ("Dill", "3")] {
      tab.type("New food", food)
      tab.type("Days it keeps", days)
      tab.click("Add food")
    }

    tab.click("Deliveries")
    for (food, kilograms, answer) in [
      ("Cream", "2", "Label it Cream #1, last good day Sat Mar 6"),
      ("Dill", "0.2", "Label it Dill #2, last good day Thu Mar 4"),
    ] {
      tab.type("Food", food)
      tab.type("Weight in kg", kilograms)
      tab.click("Record delivery")
      expect tab.is_visible(answer)
    }

    tab.click("Mix")
    for (food, title, grams) in [("Cream", "Cream #1", "600"), ("Dill", "Dill #2", "40")] {
      tab.type("Add a container", food)
      tab.press("enter")
      tab.type("Grams of {title}", grams)
    }

    tab.type("Name", "Green sauce")
    tab.click("Record mixture")
    expect tab.texts(css("h1")) == ["Green sauce #3"]
    expect tab.texts(css(".facts dd")) == [
      "Thu Mar 4",
      "3 more days after today",
      "Dill #2",
      "delivered Mar 1, keeps 3 days",
      "640 g",
    ]

    tab.type("Go to a container's number", "1")
    tab.press("enter")
    tab.click("Correct")
    tab.type("Delivered on", "2027-02-25")
    tab.click("Save")
    tab.click(css(".offspring a", text: "Green sauce #3"))
    expect tab.texts(css(".facts dd")) == [
      "Tue Mar 2",
      "1 more day after today",
      "Cream #1",
      "delivered Feb 25, keeps 5 days",
      "640 g",
    ]

    tab.click("Today")
    expect tab.texts(css(".relabel .what")) == ["Cream #1 1.4 kg", "Green sauce #3 640 g"]
  })
}
