// The stories that several of the freezer's test files begin with. Each checks its own steps.
import server/scenarios { TestClient }
import ../share/weights { Grams }
import ./account_helpers { new_cook }
import ./freezer { Process }
import ./helpers {
  deliver, deliver_frozen, delivery_of, ends, freeze, go_to, mixed, open_kitchen_with_freezer,
  processing, thaw, to_discard, weights_left,
}
import ./splitting
import ./stock

// The reason that a cook is shown, which they're also given if they try anyway.
pub fn refusal(cook: TestClient, number: Int, process: Process) -> Text {
  :refused(reason) = cook.send(Server.freezer.outlook(number, process)) else never
  expect cook.send(processing(cook, number, process, 1)) fails e and e.message == reason
  reason
}

// It's then April 10. #1 is past its date, #2 is frozen, and #3 is thawed. This returns Ann.
pub fn freeze_and_thaw_salmon() -> TestClient {
  _ = deliver(open_kitchen_with_freezer(), "Salmon", 4000)
  var ann = go_to("03-03")
  expect freeze(ann, 1, 3000) == 2
  expect weights_left(ann) == [(1, 1000), (2, 3000)]
  expect [1, 2].map(it => ends(ann, it)) == ["03-04 Salmon #1", "05-02 Salmon #1"]

  ann = go_to("03-05")
  expect to_discard(ann) == [1]
  expect refusal(ann, 1, :freeze)
    == "Salmon #1 is past its last good day, and has to be thrown out."

  ann = go_to("04-10")
  expect thaw(ann, 2, 1000) == 3
  expect weights_left(ann) == [(1, 1000), (2, 2000), (3, 1000)]
  expect [2, 3].map(it => ends(ann, it)) == ["05-02 Salmon #1", "04-11 Salmon #1"]
  ann
}

// It's then April 10. #2 and #4 are frozen, #3 is thawed, and #6 is a paste of #3 and butter.
pub fn make_salmon_paste() -> TestClient {
  ann = freeze_and_thaw_salmon()
  expect ann.send(Server.splitting.split(2, [500], "")) == [4]
  ann.send(Server.stock.use_some(4, 100))
  expect deliver(ann, "Butter", 1000) == 5
  expect mixed(ann, "Paste", [(4, 200), (5, 100)]) fails e
    and e.message == "Salmon #4 is frozen, so thaw it before you mix it."
  expect mixed(ann, "Paste", [(3, 200), (5, 100)]) == 6
  ann
}

// #1 arrives frozen on March 1. It's then March 10, and this returns Bo.
pub fn stock_frozen_salmon(grams: Grams) -> TestClient {
  ann = open_kitchen_with_freezer()
  _ = deliver_frozen(ann, "Salmon", grams)
  _ = go_to("03-10")
  new_cook("Bo")
}
