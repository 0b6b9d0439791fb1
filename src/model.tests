// Compares the server with a plain model, over generated days in a kitchen. The model keeps each
// container's parents, and finds a date by walking up through them, as the brief describes it.
import calls { Edit, Seen }
import server/scenarios { TestClient, wait }
import ./account { signed_in }
import ./dates { march }
import ./foods { FoodDetails }
import ./helpers { correct_delivery, deliver, food_id, mixed, open_kitchen }
import ./main { play }
import ./mistakes
import ./splitting
import ./stock
import ./corrections
import ./summaries
import ./board

// These ranges are small, so that dates often tie and containers often run out.
type FoodIndex = Int where 0 <= it <= 2
type Pick = Int where 0 <= it <= 5  // This counts back from the newest container.
type Weight = Int where 1 <= it <= 6
type DayCount = Int where 0 <= it <= 4

type Step =
  | deliver(FoodIndex, DayCount)
  | split(Pick, Weight, Weight)
  | mix(Pick, Weight, Pick, Weight, is_listed: Bool)
  | use(Pick, Weight)
  | redate(Pick, days_before_entry: DayCount)
  | set_keeps(FoodIndex, DayCount)
  | take_back(Pick)
  | next_day

// A scene is only run a few times, so each run has to be long.
type Steps = List<Step> where 120 <= it.size <= 200

const food_names: List<Text> = ["Cream", "Dill", "Herb dip"]
const dip = 2
const delivered_grams = 12

// Days are counted from March 1. `parents` has each one's position, and the grams that it gave.
data Tub {
  grams: Int,
  parents: List<(Int, Int)> = [],
  food: Int? = none,
  since: Int = 0,
  entered: Int = 0,
  is_taken_back: Bool = false,
}

data Model { today: Int = 0, keeps: List<Int> = [5, 3, 2], tubs: List<Tub> = [] }

fn Model.at(self, pick: Pick) -> Int { @tubs.size - 1 - pick % @tubs.size }

// The last good day, and the position of the tub that's responsible.
fn Model.deadline(self, at: Int) -> (Int, Int) {
  tub = @tubs[at]
  var limits = tub.parents.map(parent => @deadline(parent.0))
  if tub.food is some(food) { limits.push((tub.since + @keeps[food], at)) }
  limits.min() else never
}

fn Model.draw(edit self, parts: [(Int, Int)]) -> Bool {
  if parts.any(((at, grams)) => grams > @tubs[at].grams or @deadline(at).0 < @today) {
    return false
  }

  for (at, grams) in parts { @tubs[at].grams -= grams }
  true
}

fn Model.take_back(edit self, at: Int) -> Bool {
  tub = copy @tubs[at]
  full = if tub.parents.is_empty() { delivered_grams } else { tub.parents.sum(parent => parent.1) }
  if tub.grams != full { return false }
  for (parent, grams) in tub.parents { @tubs[parent].grams += grams }
  @tubs[at] = Tub { ..tub, grams: 0, is_taken_back: true }
  true
}

// Returns whether the step is allowed.
fn Model.apply(edit self, step: Step) -> Bool {
  match step {
    :deliver(food, days_ago) =>
      @tubs.push(Tub { grams: delivered_grams, food, since: @today - days_ago, entered: @today })
    :split(pick, first, second) => {
      at = @at(pick)
      if not @draw([(at, first + second)]) { return false }
      for grams in [first, second] { @tubs.push(Tub { grams, parents: [(at, grams)] }) }
    }
    :mix(one, one_grams, other, other_grams, is_listed) => {
      parents: List<(Int, Int)> = [(@at(one), one_grams), (@at(other), other_grams)]
      if @at(one) == @at(other) or not @draw(parents) { return false }
      food: Int? = if is_listed { dip } else { none }
      @tubs.push(Tub { grams: one_grams + other_grams, parents, food, since: @today })
    }
    :use(pick, grams) => return @draw([(@at(pick), grams)])
    :redate(pick, days) => {
      at = @at(pick)
      if not @tubs[at].parents.is_empty() or @tubs[at].is_taken_back { return false }
      @tubs[at].since = @tubs[at].entered - days
    }
    :set_keeps(food, days) => @keeps[food] = days * 2
    :take_back(pick) => return @take_back(@at(pick))
    :next_day => @today += 1
  }

  true
}

// Takes the step on the server. `model` is as it was before the step.
fn send(chef: TestClient, model: Model, step: Step) {
  match step {
    :deliver(food, days_ago) => _ = deliver(chef, food_names[food], delivered_grams, days_ago)
    :split(pick, first, second) =>
      _ = chef.send(Server.splitting.split(model.at(pick) + 1, [first, second], ""))
    :mix(one, one_grams, other, other_grams, is_listed) => {
      name: Text = if is_listed { food_names[dip] } else { "Special" }
      _ = mixed(chef, name, [(model.at(one) + 1, one_grams), (model.at(other) + 1, other_grams)])
    }
    :use(pick, grams) => chef.send(Server.stock.use_some(model.at(pick) + 1, grams))
    :redate(pick, days) => {
      at = model.at(pick)
      if chef.send(Server.corrections.details(at + 1)) is none {
        fail calls.invalid("No delivery.")
      }

      day = march(1).plus_days(model.tubs[at].entered - days) else never
      correct_delivery(chef, at + 1, it => { it.delivered_on = day })
    }
    :set_keeps(food, days) => {
      was = FoodDetails { name: food_names[food], keeps_days: model.keeps[food] }
      change = Edit.of(was, FoodDetails { ..was, keeps_days: days * 2 })
      _ = chef.send(Server.foods.update(food_id(chef, was.name), change))
    }
    :take_back(pick) => {
      contents = stock.contents_of(chef.send(Server.stock.one(model.at(pick) + 1)))
      chef.send(Server.mistakes.take_back_container(Seen.of(contents)))
    }
    :next_day => wait(24h)
  }
}

// Each container's last good day, number, weight and cause, in the order of the day's lists.
fn Model.shelves(self) -> List<(Int, Int, Int, Int)> {
  var rows = List<(Int, Int, Int, Int)>()
  for at, tub in @tubs {
    (day, cause) = @deadline(at)
    if tub.grams > 0 { rows.push((day, at + 1, tub.grams, cause + 1)) }
  }

  rows.sorted()
}

fn as_row(it: summaries.Summary) -> (Int, Int, Int, Int) {
  (it.last_day.day_number() - march(1).day_number(), it.number, it.grams_left, it.cause.number)
}

test "the server agrees with a plain model" (steps: Steps) with scenarios {
  set_time_limit(5m)
  play(() => {
    _ = open_kitchen()
    var chef = signed_in("manager"), model = Model {}
    opening: List<Step> = [:deliver(0, 0), :deliver(1, 0), :mix(0, 6, 1, 6, false)]
    for step in opening + steps {
      var was_saved = true
      send(chef, model, step) catch refusal {
        expect refusal.kind is :invalid
        was_saved = false
      }

      expect model.apply(step) == was_saved
      if step is :next_day { chef = signed_in("manager") }  // A session ends after 30 days.
      lists = chef.send(Server.board.for_today())
      expect lists.discard.map(as_row) == model.shelves().filter(row => row.0 < model.today)
      expect lists.use_first.map(as_row) == model.shelves().filter(row => row.0 >= model.today)
    }
  })
}
