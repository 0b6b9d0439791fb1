// What the scenes share. Each starts on Monday, March 1, 2027, just after 09:00 UTC.
import calls { Edit, ExportCall, Seen }
import test_tabs { BrowserTab, css }
import time { Date }
import server/scenarios { TestClient, move_clock, wait }
import ../share/values { KeepsDays }
import ../share/weights { Grams }
import ./account_helpers { new_cook, signed_in }
import ./board
import ./corrections
import ./deliveries { DeliveryDetails }
import ./foods { FoodDetails }
import ./freezer { Plan, Process }
import ./kitchen
import ./mixing { Ingredient, MixtureDetails }
import ./records { Source }
import ./stock { Contents }
import ./summaries { Summary }

// ## Kitchens
// Each lists some of these foods, and returns a cook called Ann.

// A food's days, its days frozen and its days thawed.
table days_of(food: Str) -> (KeepsDays, KeepsDays?, KeepsDays?) {
  "Almond cream" => (5, none, none)
  "Basil"        => (2, 120, 3)
  "Butter"       => (20, 90, 5)
  "Cream"        => (5, none, none)
  "Dill"         => (3, none, none)
  "Flour"        => (400, none, none)
  "Herb dip"     => (2, none, none)
  "Lettuce"      => (4, none, none)
  "Mustard"      => (90, 30, 10)
  "Oat cream"    => (5, none, none)
  "Salmon"       => (3, 60, 2)
  "Salt"         => (700, none, none)
  "Yeast"        => (400, none, none)
  else           => never
}

pub fn open_kitchen() -> TestClient { open_kitchen_with(["Cream", "Dill", "Mustard", "Herb dip"]) }

// Its Monday ends at 08:00 on Tuesday in UTC.
pub fn open_kitchen_in_los_angeles() -> TestClient {
  signed_in("manager").send(Server.kitchen.set_time_zone("America/Los_Angeles"))
  open_kitchen_with(["Mustard", "Cream", "Almond cream", "Oat cream", "Basil"])
}

// All but the lettuce can be frozen.
pub fn open_kitchen_with_freezer() -> TestClient {
  open_kitchen_with(["Salmon", "Butter", "Basil", "Lettuce"])
}

// It has dry goods, and mustard, which keeps longer if it isn't frozen.
pub fn open_kitchen_with_pantry() -> TestClient {
  open_kitchen_with(["Butter", "Mustard", "Cream", "Salt", "Flour", "Yeast"])
}

pub fn open_kitchen_with(names: [Text]) -> TestClient {
  manager = signed_in("manager")
  for name in names {
    (keeps_days, days_frozen, days_thawed) = days_of(name)
    _ = manager.send(Server.foods.add(FoodDetails { name, keeps_days, days_frozen, days_thawed }))
  }

  new_cook("Ann")
}

// ## Days

pub fn march(day: Int) -> Date { Date.of(2027, 3, day) else never }

// Sets the clock at once, so an open screen stays as it was.
pub fn jump_to(moment: Str) { move_clock((time.parse(moment) else never) - Clock.now()) }

// Goes to 09:00 UTC on a day such as "03-04". A session ends after 30 days, so this returns Ann,
// who has signed in again.
pub fn go_to(day: Str) -> TestClient {
  jump_to("2027-{day}T09:00:00Z")
  signed_in("ann")
}

// Goes to 23:59:30 on March 1, by way of a time zone where that's under an hour off.
pub fn wait_until_nearly_midnight() {
  signed_in("manager").send(Server.kitchen.set_time_zone("Pacific/Kiritimati"))
  wait((time.parse("2027-03-01T23:59:30+14:00") else never) - Clock.now())
}

// ## Making entries

pub fn food_id(cook: TestClient, name: Str) -> Text {
  (cook.send(Server.foods.list()).first_where(food => food.name == name) else never).id
}

pub fn delivery_of(
  cook: TestClient,
  name: Str,
  grams: Grams,
  days_ago: Int = 0,
) -> DeliveryDetails {
  today = cook.send(Server.kitchen.calendar()).today
  DeliveryDetails {
    food_id: food_id(cook, name),
    weight: weights.kilograms(grams),
    delivered_on: today.plus_days(-days_ago) else never,
  }
}

// Returns the new container's number.
pub fn deliver(cook: TestClient, name: Str, grams: Grams, days_ago: Int = 0) -> Int {
  cook.send(Server.deliveries.record(delivery_of(cook, name, grams, days_ago), "")).number
}

pub fn deliver_frozen(cook: TestClient, name: Str, grams: Grams, days_ago: Int = 0) -> Int {
  details = delivery_of(cook, name, grams, days_ago)
  cook.send(Server.deliveries.record(details, "", arrived_frozen: true)).number
}

pub fn correct_delivery(cook: TestClient, number: Int, make_edit: fn(edit DeliveryDetails)) {
  seen = cook.send(Server.corrections.details(number)) else never
  var corrected = copy seen
  make_edit(edit corrected)
  _ = cook.send(Server.corrections.correct(number, Edit.of(seen, corrected)))
}

pub fn correct_food(cook: TestClient, number: Int, name: Str) {
  id = food_id(cook, name)
  correct_delivery(cook, number, it => { it.food_id = id })
}

pub fn change_food(chef: TestClient, name: Str, make_edit: fn(edit FoodDetails)) {
  listed = chef.send(Server.foods.list()).first_where(food => food.name == name) else never
  seen = FoodDetails {
    name: listed.name,
    keeps_days: listed.keeps_days,
    days_frozen: listed.days_frozen,
    days_thawed: listed.days_thawed,
  }

  var changed = copy seen
  make_edit(edit changed)
  _ = chef.send(Server.foods.update(listed.id, Edit.of(seen, changed)))
}

pub fn clear_days(chef: TestClient, name: Str) {
  change_food(chef, name, it => { (it.days_frozen, it.days_thawed) = (none, none) })
}

// Each of `parts` is a container's number and a weight.
pub fn mix_of(name: Str, parts: [(Int, Grams)]) -> ExportCall<Int> {
  ingredients = parts.map(((number, grams)) => Ingredient { number, grams })
  Server.mixing.mix(MixtureDetails { ingredients, name })
}

pub fn mixed(cook: TestClient, name: Str, parts: [(Int, Grams)]) -> Int {
  cook.send(mix_of(name, parts))
}

// Confirms the date that the cook is shown. If they're shown a refusal, the call is made anyway.
pub fn processing(
  cook: TestClient,
  number: Int,
  process: Process,
  grams: Grams,
  on: Date? = none,
) -> ExportCall<Int> {
  last_day = match cook.send(Server.freezer.outlook(number, process, on)) {
    :good_through(day, _) => day
    :wrong_day(_) | :refused(_) => cook.send(Server.stock.one(number)).last_day
  }

  Server.freezer.carry_out(Seen.of(Plan { number, process, last_day, chosen_day: on }), grams, "")
}

pub fn freeze(cook: TestClient, number: Int, grams: Grams, on: Date? = none) -> Int {
  cook.send(processing(cook, number, :freeze, grams, on))
}

pub fn thaw(cook: TestClient, number: Int, grams: Grams, on: Date? = none) -> Int {
  cook.send(processing(cook, number, :thaw, grams, on))
}

// ## Asking the server

// A container's last good day and its cause, as in "03-04 Salmon #1".
pub fn ends(cook: TestClient, number: Int) -> Text {
  Summary { last_day, cause, .. } = cook.send(Server.stock.one(number))
  "{last_day.month.zero_pad(2)}-{last_day.day.zero_pad(2)} {cause.name} #{cause.number}"
}

pub fn to_discard(cook: TestClient) -> List<Int> {
  cook.send(Server.board.for_today()).discard.map(it => it.number)
}

pub fn mislabeled(cook: TestClient) -> List<Summary> {
  cook.send(Server.board.for_today()).use_first.filter(it => it.is_mislabeled)
}

pub fn to_relabel(cook: TestClient) -> List<Int> { mislabeled(cook).map(it => it.number) }

// The number and the weight of each container that holds something.
pub fn weights_left(cook: TestClient) -> List<(Int, Int)> {
  cook.send(Server.stock.on_shelves()).map(it => (it.number, it.grams_left)).sorted()
}

pub fn seen_contents(cook: TestClient, number: Int) -> Seen<Contents> {
  shown = cook.send(Server.stock.on_shelves()).first_where(it => it.number == number) else never
  Seen.of(Contents { number, grams_left: shown.grams_left, last_day: shown.last_day })
}

// ## Reading a screen

// The texts in one column of the screen's table, counting from 1.
pub fn column(tab: BrowserTab, position: Int) -> List<Text> {
  tab.texts(css("tbody tr > :nth-child({position})"))
}

// Opens a container's screen, and returns the reason that's given for its date.
pub fn reason(tab: BrowserTab, number: Int) -> Text {
  tab.visit("/containers/{number}")
  tab.texts(css(".facts > :nth-child(2) dd"))[1]
}

// ## For tests that build their own rows

// The sources of food that has never been frozen.
pub fn fresh(numbers: [Int]) -> List<Source> { numbers.map(number => Source { number }) }
