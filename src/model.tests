// Compares the server with a plain model, over generated days in a kitchen. The model keeps each
// container's parents, and finds a date by walking up through them, as the brief describes it.
import calls { Edit, Seen }
import random
import time { Date }
import server/scenarios { TestClient, wait }
import ../share/losses { Loss }
import ../share/values { KeepsDays }
import ../share/weights
import ./account_helpers { new_chef, new_cook, signed_in }
import ./board
import ./corrections
import ./deliveries { DeliveryDetails }
import ./foods { FoodDetails }
import ./freezer { Plan, Process }
import ./helpers { food_id, march, mixed, open_kitchen }
import ./history
import ./labels { NewLabel }
import ./lineage { Offspring }
import ./main { play }
import ./mistakes
import ./records { Condition }
import ./splitting
import ./stock { Contents, Fate }
import ./summaries { Summary }
import ./waste

// These ranges are small, so that dates often tie and containers often run out.
type FoodIndex = Int where 0 <= it <= 2
type Pick = Int where 0 <= it <= 5  // This counts back from the newest container, use or loss.
type Weight = Int where 1 <= it <= 6
type DeliveredWeight = Int where 1 <= it <= 16
type DayCount = Int where 0 <= it <= 4
type DayOffset = Int where -1 <= it <= 4

type Person = ann | bo | ines | manager  // Ann and Bo are cooks, and Ines is a chef.

type Fix =
  | date(days_before_entry: DayOffset)
  | pack(days_after_entry: DayOffset?)
  | weight(DeliveredWeight)
  | food(FoodIndex)

type Step =
  | deliver(FoodIndex, days_ago: DayOffset, pack_days_left: DayOffset?)
  | deliver_frozen(FoodIndex, days_ago: DayOffset, pack_days_left: DayOffset?)
  | split(Pick, Weight, Weight)
  | freeze(Pick, Weight)
  | thaw(Pick, Weight)
  | freeze_on(Pick, Weight, days_ago: DayOffset)
  | thaw_on(Pick, Weight, days_ago: DayOffset)
  | mix(Pick, Weight, Pick, Weight, is_listed: Bool)
  | use(Pick, Weight)
  | lose(Pick, Weight, Loss)
  | finish(Pick, Fate)
  | correct(Pick, Fix)
  | correct_ingredient(Pick, Fix)
  | set_keeps(FoodIndex, DayCount)
  | set_freezer_days(FoodIndex, frozen: DayCount?, thawed: DayCount?)
  | take_back(Pick)
  | take_back_exit(Pick)
  | relabel(Pick)
  | next_day

// A scene is only run a few times, so each run has to be long.
type Steps = List<(Person, Step)> where 120 <= it.size <= 200

type Outcome = saved | invalid | forbidden

const food_names: List<Text> = ["Cream", "Dill", "Herb dip"]
const dip = 2
const delivered_grams = 12

// ## The model

// Days are counted from March 1. `parents` has each one's position, and the grams that it gave.
// `since` is the day of its delivery, mixing, freezing or thawing.
data Tub {
  author: Person,
  full_grams: Int,
  grams: Int,
  entered: Int,
  parents: List<(Int, Int)> = [],
  food: Int? = none,
  since: Int,
  printed: Int? = none,
  arrived_frozen: Bool = false,
  process: Process? = none,
  corrected_by: List<Person> = [],
  taken_back_by: Person? = none,
}

// A use or a loss. `cause` is the position of the tub that set its date at the time.
data Exit {
  author: Person,
  at: Int,
  grams: Int,
  fate: Fate,
  day: Int,
  cause: Int,
  taken_back_by: Person? = none,
}

data Model {
  today: Int = 0,
  keeps: List<Int> = [5, 3, 2],
  freezer_days: List<(Int, Int)?> = [none, none, none],       // frozen and thawed
  last_freezer_days: List<(Int, Int)?> = [none, none, none],  // These outlast a clearing.
  tubs: List<Tub> = [],
  exits: List<Exit> = [],
  labels: List<(Int?, Int)> = [],  // the food and the day that are written on each tub
}

fn Person.is_chef(self) -> Bool { self is :ines | :manager }

fn Model.at(self, pick: Pick) -> Int { @tubs.size - 1 - pick % @tubs.size }
fn Model.exit_at(self, pick: Pick) -> Int { @exits.size - 1 - pick % @exits.size }

// A delivery that went into a tub, however long ago.
fn Model.ancestor(self, at: Int) -> Int {
  if @tubs[at].parents.first() is some(parent) { @ancestor(parent.0) } else { at }
}

// A tub and all that went into it, oldest first. Each comes once, though mixtures of mixtures can
// lead to it by more ways than could ever be followed.
fn Model.with_ancestors(self, at: Int) -> List<Int> {
  var found = Set.of([at])
  for position in reverse 0..=at {
    if not found.has(position) { continue }
    for (parent, _) in @tubs[position].parents { found.add(parent) }
  }

  found.into_list().sorted()
}

// An ingredient as it is in one tub. `once_thawed` is the days that a thawing would give it, or
// none if it would keep its date. `cap` is the date on a pack that arrived frozen.
data Part {
  at: Int,
  food: Int,
  day: Int,
  condition: Condition = :fresh,
  once_thawed: Int? = none,
  cap: Int? = none,
}

fn capped(day: Int, cap: Int?) -> Int { min(day, cap else day) }

fn Model.frozen(self, part: Part, on: Int, days_left: Int) -> Part {
  unchanged = Part { ..part, condition: :frozen }
  (frozen, thawed) = @last_freezer_days[part.food] else return unchanged
  if days_left < 0 { return unchanged }
  Part { ..unchanged, day: capped(on + frozen, part.cap), once_thawed: min(days_left, thawed) }
}

fn Part.thawed(self, on: Int) -> Part {
  day = if @once_thawed is some(days) and on <= @day { capped(on + days, @cap) } else { @day }
  Part { ..self, condition: :thawed, day }
}

// A food whose days were cleared has the earlier of the date that they'd give and its unfrozen one.
fn Model.parts(self, at: Int) -> List<Part> {
  @parts_by_last_days(at).map(part => {
    if @freezer_days[part.food] is not none { return part }
    own = @tubs[part.at]
    Part { ..part, day: min(part.day, capped(own.since + @keeps[part.food], own.printed)) }
  })
}

fn Model.parts_by_last_days(self, at: Int) -> List<Part> {
  var parts_in = List.filled(at + 1, List<Part>())
  for position in @with_ancestors(at) {
    poured = @tubs[position].parents.flat_map(parent => parts_in[parent.0])
    parts_in[position] = @parts_given(position, Set.of(poured).into_list())
  }

  parts_in[at]
}

// A tub's parts, given those that were poured into it.
fn Model.parts_given(self, at: Int, poured: [Part]) -> List<Part> {
  tub = @tubs[at]
  var parts = poured.map(part => match tub.process {
    some(:freeze) => @frozen(part, tub.since, part.day - max(tub.since, @tubs[part.at].since))
    some(:thaw) => part.thawed(tub.since)
    none => part
  })

  if tub.food is some(food) {
    own = Part { at, food, day: capped(tub.since + @keeps[food], tub.printed) }
    parts.push(
      if tub.arrived_frozen {
        @frozen(Part { ..own, cap: tub.printed }, tub.since, @keeps[food])
      } else {
        own
      }
    )
  }

  parts
}

// The last good day, and the position of the tub that's responsible.
fn Model.deadline(self, at: Int) -> (Int, Int) {
  @parts(at).map(part => (part.day, part.at)).min() else never
}

fn Model.has(self, at: Int, condition: Condition) -> Bool {
  @parts(at).any(part => part.condition == condition)
}

// A portion is whatever it was split from.
fn Model.food(self, at: Int) -> Int? {
  if @tubs[at].parents is [parent] { @food(parent.0) } else { @tubs[at].food }
}

fn Model.right_label(self, at: Int) -> (Int?, Int) { (@food(at), @deadline(at).0) }

fn Model.add(edit self, tub: Tub) {
  @tubs.push(tub)
  @labels.push(@right_label(@tubs.size - 1))
}

fn Model.can_use(self, at: Int, grams: Int) -> Bool {
  grams <= @tubs[at].grams and @today <= @deadline(at).0
}

fn Model.fill(
  edit self,
  author: Person,
  parents: [(Int, Int)],
  food: Int?,
  process: Process? = none,
  days_ago: Int = 0,
) {
  for (at, grams) in parents { @tubs[at].grams -= grams }
  grams = parents.sum(parent => parent.1)
  @add(Tub {
    author,
    full_grams: grams,
    grams,
    entered: @today,
    parents,
    food,
    since: @today - days_ago,
    process,
  })
}

// The day that a frozen tub's food went into the freezer.
fn Model.frozen_since(self, at: Int) -> Int {
  tub = @tubs[at]
  if tub.process is none and tub.parents is [parent] { @frozen_since(parent.0) } else { tub.since }
}

fn Model.last_delivery(self, at: Int) -> Int {
  deliveries = @with_ancestors(at).filter(it => @tubs[it].parents.is_empty())
  deliveries.map(it => @tubs[it].since).max() else never
}

fn Model.process(
  edit self,
  who: Person,
  at: Int,
  grams: Int,
  process: Process,
  days_ago: Int = 0,
) -> Outcome {
  is_possible = match process {
    :freeze =>
      @parts(at).all(part => part.condition is :fresh and @freezer_days[part.food] is not none)
    :thaw => @has(at, :frozen)
  }

  if not is_possible or not @can_use(at, grams) { return :invalid }
  first_day = if process is :freeze { @last_delivery(at) } else { @frozen_since(at) }
  if days_ago < 0 or days_ago > 3 or @today - days_ago < first_day { return :invalid }
  @fill(who, [(at, grams)], none, process, days_ago)
  :saved
}

fn Model.take_out(edit self, author: Person, at: Int, grams: Int, fate: Fate) -> Outcome {
  if grams == 0 or grams > @tubs[at].grams { return :invalid }
  if fate is :used and not @can_use(at, grams) { return :invalid }
  @tubs[at].grams -= grams
  @exits.push(Exit { author, at, grams, fate, day: @today, cause: @deadline(at).1 })
  :saved
}

fn Tub.fixed(self, fix: Fix) -> Tub {
  match fix {
    :date(days) => Tub { ..self, since: @entered - days }
    :pack(days) => Tub { ..self, printed: days.map(it => @entered + it) }
    :weight(grams) => Tub { ..self, full_grams: grams, grams: @grams + grams - @full_grams }
    :food(food) => Tub { ..self, food }
  }
}

fn Model.correct(edit self, who: Person, at: Int, fix: Fix) -> Outcome {
  tub = @tubs[at].fixed(fix)
  if not tub.parents.is_empty() or tub.taken_back_by is not none { return :invalid }
  if tub.since > tub.entered or tub.grams < 0 { return :invalid }
  if tub != @tubs[at] {
    @tubs[at] = Tub { ..tub, corrected_by: tub.corrected_by + [who] }
  }

  :saved
}

fn Model.take_back(edit self, who: Person, at: Int) -> Outcome {
  tub = copy @tubs[at]
  if who != tub.author and not who.is_chef() { return :forbidden }
  is_for_a_day = tub.parents.size > 1 or tub.process is not none
  if is_for_a_day and tub.entered != @today and not who.is_chef() { return :forbidden }
  if tub.grams != tub.full_grams { return :invalid }
  for (parent, grams) in tub.parents { @tubs[parent].grams += grams }
  @tubs[at] = Tub { ..tub, grams: 0, taken_back_by: who }
  :saved
}

fn Model.take_back_exit(edit self, who: Person, position: Int) -> Outcome {
  exit = copy @exits[position]
  if exit.taken_back_by is not none { return :saved }  // A second press changes nothing.
  if who != exit.author and not who.is_chef() { return :forbidden }
  @tubs[exit.at].grams += exit.grams
  @exits[position].taken_back_by = who
  :saved
}

fn Model.delivery(
  self,
  author: Person,
  food: Int,
  days_ago: Int,
  pack_days_left: DayOffset?,
) -> Tub {
  Tub {
    author,
    full_grams: delivered_grams,
    grams: delivered_grams,
    entered: @today,
    food,
    since: @today - days_ago,
    printed: pack_days_left.map(days => @today + days),
  }
}

fn Model.apply(edit self, who: Person, step: Step) -> Outcome {
  match step {
    :deliver(food, days_ago, pack_days_left) => {
      if days_ago < 0 { return :invalid }
      @add(@delivery(who, food, days_ago, pack_days_left))
    }
    :deliver_frozen(food, days_ago, pack_days_left) => {
      if days_ago < 0 or @freezer_days[food] is none { return :invalid }
      @add(Tub { ..@delivery(who, food, days_ago, pack_days_left), arrived_frozen: true })
    }
    :freeze(pick, grams) => return @process(who, @at(pick), grams, :freeze)
    :thaw(pick, grams) => return @process(who, @at(pick), grams, :thaw)
    :freeze_on(pick, grams, days_ago) => return @process(who, @at(pick), grams, :freeze, days_ago)
    :thaw_on(pick, grams, days_ago) => return @process(who, @at(pick), grams, :thaw, days_ago)
    :split(pick, first, second) => {
      at = @at(pick)
      if not @can_use(at, first + second) { return :invalid }
      for grams in [first, second] { @fill(who, [(at, grams)], none) }
    }
    :mix(one, one_grams, other, other_grams, is_listed) => {
      parents: List<(Int, Int)> = [(@at(one), one_grams), (@at(other), other_grams)]
      if @at(one) == @at(other) { return :invalid }
      if not parents.all(((at, grams)) => @can_use(at, grams)) { return :invalid }
      if parents.any(((at, _)) => @has(at, :frozen)) { return :invalid }
      @fill(who, parents, if is_listed { dip } else { none })
    }
    :use(pick, grams) => return @take_out(who, @at(pick), grams, :used)
    :lose(pick, grams, loss) => return @take_out(who, @at(pick), grams, :lost(loss))
    :finish(pick, fate) => return @take_out(who, @at(pick), @tubs[@at(pick)].grams, fate)
    :correct(pick, fix) => return @correct(who, @at(pick), fix)
    :correct_ingredient(pick, fix) => return @correct(who, @ancestor(@at(pick)), fix)
    :set_keeps(food, days) => {
      if not who.is_chef() { return :forbidden }
      @keeps[food] = days * 2
    }
    :set_freezer_days(food, frozen, thawed) => {
      if not who.is_chef() { return :forbidden }
      if (frozen is none) != (thawed is none) { return :invalid }
      @freezer_days[food] = frozen.map(days => (days * 2, thawed else never))
      if frozen is not none { @last_freezer_days[food] = @freezer_days[food] }
    }
    :take_back(pick) => return @take_back(who, @at(pick))
    :take_back_exit(pick) => return @take_back_exit(who, @exit_at(pick))
    :relabel(pick) => @labels[@at(pick)] = @right_label(@at(pick))
    :next_day => @today += 1
  }

  :saved
}

// ## Taking the same steps on the server

fn date_of(day: Int) -> Date { march(1).plus_days(day) else never }

fn typed(client: TestClient, tub: Tub) -> DeliveryDetails {
  DeliveryDetails {
    food_id: tub.food.map(food => food_id(client, food_names[food])),
    weight: weights.kilograms(tub.full_grams),
    delivered_on: date_of(tub.since),
    printed_date: tub.printed.map(date_of),
  }
}

fn Model.seen(self, at: Int) -> Seen<Contents> {
  Seen.of(Contents {
    number: at + 1,
    grams_left: @tubs[at].grams,
    last_day: date_of(@deadline(at).0),
  })
}

fn send_correction(client: TestClient, model: Model, at: Int, fix: Fix) {
  change = Edit.of(typed(client, model.tubs[at]), typed(client, model.tubs[at].fixed(fix)))
  _ = client.send(Server.corrections.correct(at + 1, change))
}

// Sends the date that the model expects, which the server has to have shown too.
fn send_process(
  client: TestClient,
  model: Model,
  who: Person,
  at: Int,
  grams: Weight,
  process: Process,
  days_ago: Int? = none,
) {
  chosen_day = days_ago.map(days => date_of(model.today - days))
  var after = copy model
  is_saved = after.process(who, at, grams, process, days_ago else 0) is :saved
  last_day = date_of(after.deadline(after.at(0)).0)
  if is_saved {
    expect client.send(Server.freezer.outlook(at + 1, process, chosen_day)) is :good_through(day, _)
      and day == last_day
  }

  plan = Plan { number: at + 1, process, last_day, chosen_day }
  _ = client.send(Server.freezer.carry_out(Seen.of(plan), grams, ""))
}

fn send_food(client: TestClient, model: Model, food: Int, make_edit: fn(edit FoodDetails)) {
  was = FoodDetails {
    name: food_names[food],
    keeps_days: model.keeps[food],
    days_frozen: model.freezer_days[food]?.0,
    days_thawed: model.freezer_days[food]?.1,
  }

  var now = copy was
  make_edit(edit now)
  _ = client.send(Server.foods.update(food_id(client, was.name), Edit.of(was, now)))
}

// Finds a use or a loss in its container's history, as a cook would.
fn exit_id(client: TestClient, model: Model, position: Int) -> Text {
  at = model.exits[position].at
  listed = client.send(Server.history.entries(at + 1)).filter(it => it.event is :used | :lost(_))
  copy listed[model.exits[..position].count(it => it.at == at)].id
}

// `model` is as it was before the step.
fn send(client: TestClient, model: Model, who: Person, step: Step) {
  match step {
    :deliver(food, days_ago, pack_days_left) => {
      details = typed(client, model.delivery(who, food, days_ago, pack_days_left))
      _ = client.send(Server.deliveries.record(details, ""))
    }
    :deliver_frozen(food, days_ago, pack_days_left) => {
      details = typed(client, model.delivery(who, food, days_ago, pack_days_left))
      _ = client.send(Server.deliveries.record(details, "", arrived_frozen: true))
    }
    :freeze(pick, grams) => send_process(client, model, who, model.at(pick), grams, :freeze)
    :thaw(pick, grams) => send_process(client, model, who, model.at(pick), grams, :thaw)
    :freeze_on(pick, grams, days_ago) =>
      send_process(client, model, who, model.at(pick), grams, :freeze, days_ago)
    :thaw_on(pick, grams, days_ago) =>
      send_process(client, model, who, model.at(pick), grams, :thaw, days_ago)
    :split(pick, first, second) =>
      _ = client.send(Server.splitting.split(model.at(pick) + 1, [first, second], ""))
    :mix(one, one_grams, other, other_grams, is_listed) => {
      name: Text = if is_listed { food_names[dip] } else { "Special" }
      _ = mixed(client, name, [(model.at(one) + 1, one_grams), (model.at(other) + 1, other_grams)])
    }
    :use(pick, grams) => client.send(Server.stock.use_some(model.at(pick) + 1, grams))
    :lose(pick, grams, loss) => client.send(Server.stock.throw_out(model.at(pick) + 1, grams, loss))
    :finish(pick, fate) => _ = client.send(Server.stock.finish(model.seen(model.at(pick)), fate))
    :correct(pick, fix) => send_correction(client, model, model.at(pick), fix)
    :correct_ingredient(pick, fix) =>
      send_correction(client, model, model.ancestor(model.at(pick)), fix)
    :set_keeps(food, days) => send_food(client, model, food, it => { it.keeps_days = days * 2 })
    :set_freezer_days(food, frozen, thawed) => send_food(client, model, food, it => {
      it.days_frozen = frozen.map(days => KeepsDays(days * 2))
      it.days_thawed = thawed.map(days => KeepsDays(days))
    })
    :take_back(pick) => client.send(Server.mistakes.take_back_container(model.seen(model.at(pick))))
    :take_back_exit(pick) =>
      client.send(Server.mistakes.take_back_draw(exit_id(client, model, model.exit_at(pick))))
    :relabel(pick) => {
      (food, day) = model.right_label(model.at(pick))
      id = food.map(it => food_id(client, food_names[it]))
      written = NewLabel { number: model.at(pick) + 1, food_id: id, day: date_of(day) }
      client.send(Server.labels.relabel(Seen.of(written)))
    }
    :next_day => wait(24h)
  }
}

fn outcome_of(client: TestClient, model: Model, who: Person, step: Step) -> Outcome {
  send(client, model, who, step) catch refusal {
    if refusal.kind is :forbidden { return :forbidden }
    expect refusal.kind is :invalid and refusal.code != "changed_elsewhere"
    return :invalid
  }

  :saved
}

// ## Comparing them

// A container's last good day, number and weight, the number and the name of its cause, and whether
// it's frozen and has anything thawed in it.
type Row = (Date, Int, Int, Int, Text, Bool, Bool)

// In the order of the day's lists.
fn Model.shelves(self) -> List<Row> {
  var rows = List<Row>()
  for at, tub in @tubs {
    if tub.grams == 0 { continue }
    (day, cause) = @deadline(at)
    food = food_names[@tubs[cause].food else never]
    rows.push(
      (date_of(day), at + 1, tub.grams, cause + 1, food, @has(at, :frozen), @has(at, :thawed))
    )
  }

  rows.sorted()
}

fn as_row(it: Summary) -> Row {
  (
    it.last_day,
    it.number,
    it.grams_left,
    it.cause.number,
    it.cause.name,
    it.condition is :frozen,
    it.condition is :thawed,
  )
}

// A container's number, the food on its label or "" if that's right, and the day on its label.
type WrongLabel = (Int, Text, Date)

// The tubs that are still to be used, and whose labels name another food or day.
fn Model.to_relabel(self) -> List<WrongLabel> {
  var wrong = List<WrongLabel>()
  for at, (food, day) in @labels {
    if not @can_use(at, 1) or (food, day) == @right_label(at) { continue }
    name: Text = if food == @food(at) { "" } else { food_names[food else never] }
    wrong.push((at + 1, name, date_of(day)))
  }

  wrong
}

fn as_wrong_label(it: Summary) -> WrongLabel {
  (it.number, it.labeled_food else "", it.labeled_day)
}

// The grams that passed their date because of each food, in alphabetical order.
fn Model.blame(self) -> List<(Text, Int)> {
  lost = @exits.filter(it => it.fate is :lost(:past_date) and it.taken_back_by is none)
  var totals = List<(Text, Int)>()
  for food, name in food_names {
    grams = lost.filter(it => @tubs[it.cause].food == food).sum(it => it.grams)
    if grams > 0 { totals.push((name, grams)) }
  }

  totals
}

// An entry's grams, who made it, who took it back, and its earlier day. Those two may be "".
type Line = (Int, Text, Text, Text)

fn line(grams: Int, author: Person, taken_back_by: Person?) -> Line {
  (grams, author.name, taken_back_by?.name else "", "")
}

fn pour_line(grams: Int, into: Tub) -> Line {
  day: Text = if into.since == into.entered { "" } else { "{date_of(into.since)}" }
  (grams, into.author.name, into.taken_back_by?.name else "", day)
}

fn Model.history(self, at: Int) -> List<Line> {
  own = @tubs[at]
  var lines = own.corrected_by.map(who => line(0, who, none))
  if own.parents.is_empty() {
    lines.push(line(own.full_grams, own.author, own.taken_back_by))
  }

  for position, tub in @tubs {
    for (parent, grams) in tub.parents {
      if position == at { lines.push(pour_line(grams, tub)) }
      if parent == at { lines.push(pour_line(-grams, tub)) }
    }
  }

  for exit in @exits {
    if exit.at == at {
      lines.push(line(-exit.grams, exit.author, exit.taken_back_by))
    }
  }

  lines.sorted()
}

fn as_line(entry: history.Entry) -> Line {
  day: Text = match entry.event {
    :came_from(other) | :went_into(other) if other.earlier_day is some(earlier) => "{earlier}"
    else => ""
  }

  (entry.grams, entry.by.name.lower_ascii(), (entry.taken_back?.name else "").lower_ascii(), day)
}

fn Model.made_from(self, ancestor: Int) -> List<Int> {
  var reached = Set.of([ancestor]), numbers = List<Int>()
  for at, tub in @tubs {
    if not tub.parents.any(parent => reached.has(parent.0)) { continue }
    reached.add(at)
    if tub.taken_back_by is none { numbers.push(at + 1) }
  }

  numbers
}

// Each ingredient's earliest date in a tub, and its number.
fn Model.limits(self, at: Int) -> List<(Date, Int)> {
  parts = @parts(at)
  earliest = parts.filter(part => parts.all(other => other.at != part.at or part.day <= other.day))
  Set.of(earliest.map(part => (date_of(part.day), part.at + 1))).into_list().sorted()
}

fn compare_offspring(client: TestClient, model: Model, at: Int) {
  numbers = model.made_from(at)
  empty = numbers.filter(it => model.tubs[it - 1].grams == 0).reversed()
  Offspring { holding, empty: first_page } = client.send(Server.lineage.made_from(at + 1))
  expect holding.map(it => it.number) == numbers.filter(it => not empty.has(it))
  expect first_page.total == empty.size
  for i, expected in empty.chunks(25) {
    page = client.send(Server.lineage.made_from(at + 1, i + 1)).empty
    expect page.rows.map(it => it.number) == expected
  }
}

fn compare_records(client: TestClient, model: Model) {
  for at in 0..model.tubs.size {
    expect client.send(Server.history.entries(at + 1)).map(as_line).sorted() == model.history(at)
    compare_offspring(client, model, at)
    limits = client.send(Server.lineage.limits(at + 1))
    expect limits.map(it => (it.last_day, it.cause.number)) == model.limits(at)
  }

  report = client.send(Server.waste.report(3))
  counted = model.exits.filter(it => it.taken_back_by is none and it.day > model.today - 3)
  expect report.grams_used == counted.filter(it => it.fate is :used).sum(it => it.grams)
  expect report.grams_lost == counted.filter(it => it.fate is :lost(_)).sum(it => it.grams)
}

// Compares the lists and the blame after each step, and the records at the end. It returns how the
// steps ended.
fn compare(steps: [(Person, Step)]) -> List<Outcome> {
  var clients: List<TestClient> = [
    open_kitchen(), new_cook("Bo"), new_chef("Ines"), signed_in("manager"),
  ]
  var model = Model {}, outcomes = List<Outcome>()
  for (who, step) in steps {
    outcome = outcome_of(clients[Int(who)], model, who, step)
    expect model.apply(who, step) == outcome
    outcomes.push(outcome)

    // A session ends after 30 days.
    if step is :next_day and model.today % 5 == 0 {
      clients = Person.all.map(it => signed_in(it.name))
    }

    (lists, shelves) = (clients[Int(who)].send(Server.board.for_today()), model.shelves())
    expect lists.discard.map(as_row) == shelves.filter(row => row.0 < date_of(model.today))
    expect lists.use_first.map(as_row) == shelves.filter(row => row.0 >= date_of(model.today))
    mislabeled = lists.use_first.filter(it => it.is_mislabeled)
    expect mislabeled.map(as_wrong_label).sorted() == model.to_relabel()
    blamed = clients[Int(who)].send(Server.waste.report(366)).by_ingredient
    expect blamed.map(it => (it.name, it.grams)).sorted() == model.blame()
  }

  compare_records(clients[0], model)
  outcomes
}

// This gives every step something to pick, and lets all but the dip be frozen.
const opening: List<(Person, Step)> = [
  (:ines, :set_freezer_days(0, 3, 2)),
  (:ines, :set_freezer_days(1, 4, 4)),
  (:ann, :deliver(0, 0, none)),
  (:bo, :deliver(1, 0, none)),
  (:ann, :mix(0, 6, 1, 6, false)),
  (:ann, :use(0, 1)),
]

test "the server agrees with a plain model" (steps: Steps) with scenarios {
  set_time_limit(5m)
  play(() => { _ = compare(opening + steps) })
}

test "they agree when each mixture is made of two earlier ones" with scenarios {
  set_time_limit(5m)
  mixing = (Person.bo, Step.mix(1, 1, 2, 2, is_listed: each(false, true)))
  play(() => {
    expect compare(opening + List.filled(163, mixing)).count(it => it is :saved) > 163
  })
}

// Generated steps could all be refused, and the two would still agree.
test "the model and the server accept and refuse each kind of step" with scenarios {
  expected: List<(Person, Step, Outcome)> = [
    (:bo, :take_back_exit(0), :forbidden),
    (:ann, :take_back(0), :invalid),  // Some of it has been used.
    (:ann, :take_back_exit(0), :saved),
    (:bo, :correct(0, :date(1)), :invalid),  // It's a mixture.
    (:ann, :correct_ingredient(0, :date(-1)), :invalid),
    (:ann, :correct_ingredient(0, :date(1)), :saved),
    (:ann, :correct(1, :weight(5)), :invalid),  // 6 g have been taken.
    (:ann, :correct(1, :weight(6)), :saved),
    (:bo, :correct(1, :food(0)), :saved),
    (:bo, :correct(2, :pack(0)), :saved),  // The cream and the mixture now end today.
    (:bo, :split(0, 6, 6), :saved),
    (:ann, :take_back(0), :forbidden),
    (:ines, :take_back(0), :saved),
    (:ann, :finish(1, :used), :saved),
    (:ann, :next_day, :saved),
    (:ann, :finish(2, :used), :invalid),
    (:bo, :lose(2, 2, :missing), :saved),
    (:bo, :finish(2, :lost(:past_date)), :saved),
    (:manager, :take_back_exit(1), :saved),
    (:bo, :lose(2, 3, :spilled), :invalid),
    (:bo, :set_keeps(0, 1), :forbidden),
    (:ines, :set_keeps(0, 1), :saved),
    (:ann, :deliver(1, -1, none), :invalid),
    (:ann, :deliver(1, 0, 1), :saved),
    (:ann, :deliver(0, 0, none), :saved),
    (:ann, :mix(0, 1, 1, 1, false), :saved),
    (:ann, :take_back(0), :saved),
    (:ann, :mix(1, 1, 2, 1, true), :saved),
    (:ann, :next_day, :saved),
    (:ann, :take_back(0), :forbidden),  // It was mixed yesterday.
    (:ines, :take_back(0), :saved),
    (:ann, :take_back(2), :saved),  // A delivery has no such limit.
    (:bo, :deliver(0, 0, 1), :saved),
    (:bo, :split(0, 2, 2), :saved),
    (:bo, :split(0, 1, 1), :saved),
    (:ann, :correct_ingredient(0, :food(1)), :saved),  // The pack still sets their date.
    (:ann, :relabel(0), :saved),
    (:ann, :correct_ingredient(0, :food(0)), :saved),
    (:ann, :deliver(1, 0, none), :saved),
    (:ann, :mix(0, 2, 1, 1, true), :saved),
    (:ann, :lose(0, 1, :past_date), :saved),  // The cream's pack is to blame.
    (:ann, :correct(1, :date(4)), :saved),
    (:ann, :finish(0, :lost(:past_date)), :saved),  // Now the dill is.
    (:ines, :set_keeps(1, 4), :saved),
    (:ann, :deliver_frozen(dip, 0, none), :invalid),
    (:ann, :deliver_frozen(0, 1, 4), :saved),
    (:ann, :freeze(0, 1), :invalid),
    (:ann, :thaw(0, 6), :saved),
    (:ann, :thaw(0, 1), :invalid),
    (:ann, :freeze(0, 1), :invalid),
    (:bo, :deliver(1, 0, none), :saved),
    (:bo, :mix(0, 1, 2, 1, false), :invalid),  // The cream is frozen.
    (:bo, :mix(0, 1, 1, 1, false), :saved),
    (:bo, :freeze(0, 1), :invalid),  // It has thawed cream in it.
    (:bo, :freeze(1, 4), :saved),
    (:ann, :next_day, :saved),
    (:bo, :take_back(0), :forbidden),  // It was frozen yesterday.
    (:bo, :thaw(0, 2), :saved),
    (:bo, :set_freezer_days(1, 0, 0), :forbidden),
    (:ines, :set_freezer_days(1, 0, none), :invalid),
    (:ines, :set_freezer_days(1, 0, 0), :saved),  // The dill was thawed a day too late.
    (:bo, :thaw(1, 1), :invalid),
    (:ines, :set_freezer_days(1, none, none), :saved),
    (:bo, :take_back(0), :saved),
    (:ines, :set_freezer_days(1, 4, 4), :saved),
    (:ann, :deliver(1, 4, none), :saved),
    (:ann, :freeze_on(0, 6, -1), :invalid),
    (:ann, :freeze_on(0, 6, 4), :invalid),
    (:ann, :freeze_on(0, 6, 3), :saved),
    (:ann, :thaw_on(0, 1, 3), :saved),
    (:ann, :take_back(0), :saved),         // It was entered today.
    (:bo, :correct(2, :date(1)), :saved),  // The dill came after it was frozen.
    (:bo, :freeze_on(2, 6, 2), :invalid),
    (:bo, :freeze_on(2, 6, 1), :saved),
    (:bo, :thaw_on(0, 1, 2), :invalid),  // It wasn't frozen yet.
  ]

  play(() => {
    outcomes = compare(opening + expected.map(((who, step, _)) => (who, step)))
    expect outcomes[opening.size..] == expected.map(it => it.2)
  })
}

// One step of each kind, with every choice as likely as another.
fn some_steps(edit rng: random.Rng) -> List<Step> {
  [pick, other] = [rng.below(6), rng.below(6)]
  [grams, more] = [1 + rng.below(6), 1 + rng.below(6)]
  (food, days, loss) = (rng.below(3), rng.below(5), Loss.all[rng.below(Loss.all.size)])
  pack: DayOffset? = if rng.below(2) == 0 { rng.below(5) } else { none }
  fix = [Fix.date(days), :pack(pack), :weight(grams + more + days), :food(food)][rng.below(4)]
  [
    :deliver(food, rng.below(2), pack),
    :split(pick, grams, more),
    :mix(pick, grams, other, more, rng.below(2) == 0),
    :deliver_frozen(food, rng.below(2), pack),
    :freeze(pick, grams),
    :thaw(pick, grams),
    :freeze_on(pick, grams, 1 + rng.below(3)),
    :thaw_on(pick, grams, 1 + rng.below(3)),
    :use(pick, grams),
    :lose(pick, grams, loss),
    :finish(pick, [Fate.used, :lost(loss)][rng.below(2)]),
    :correct(pick, fix),
    :correct_ingredient(pick, fix),
    :set_keeps(food, days),
    if rng.below(4) == 0 {
      :set_freezer_days(food, none, none)
    } else {
      :set_freezer_days(food, days, rng.below(5))
    },
    :take_back(pick),
    :take_back_exit(pick),
    :relabel(pick),
    :next_day,
  ]
}

// Generated values lean toward the ends of their ranges, and the shelves are then soon bare. So
// these runs take mostly steps that the model accepts.
test "they agree in a busy kitchen too" with scenarios {
  set_time_limit(5m)
  var rng = random.new(each(1..=8)), model = Model {}, steps = copy opening
  for (who, step) in opening { _ = model.apply(who, step) }

  var accepted = some_steps(edit rng).map(_ => 0)
  while accepted.any(count => count < 8) {
    // Half of the steps make containers, so that mixtures get mixed again.
    (who, kind) = (Person.all[rng.below(4)], rng.below([8, accepted.size][rng.below(2)]))
    step = some_steps(edit rng)[kind]
    is_saved = model.apply(who, step) is :saved
    if is_saved { accepted[kind] += 1 }
    if is_saved or rng.below(4) == 0 { steps.push((who, step)) }
  }

  play(() => { _ = compare(steps) })
}
