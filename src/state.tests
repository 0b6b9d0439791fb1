// These tests break each rule on purpose. The mutations never do, so nothing else would notice if a
// rule were weakened or removed.
import ./helpers { fresh, march }
import ./records { Correction, Delivery, Destination, Freezing, Mixture, Origin, Source, Stamp }

const containers_rule = "a container is signed, and how it was made is never rewritten"

fn by(user_id: Str) -> Stamp { Stamp { user_id, at: march(10).start_of_day() } }

// It's March 10. Ann has recorded a kilogram of cream as #1, and has used 100 g of it.
// The cream in #8 is on its last day, and that in #9 is a day past it.
fn sample_state() -> State {
  var sample = State {}
  sample.foods.insert("cream", Food { name: "Cream", keeps_days: 3 })
  force_container(edit sample, 1, cream(1, "ann"))
  force_container(edit sample, 8, cream(8, "ann", day: 7))
  force_container(edit sample, 9, cream(9, "ann", day: 6))
  force_draw(edit sample, "first", "ann", :used)
  sample
}

fn cream(number: Int, user_id: Str, day: Int = 9) -> Container {
  delivery = Delivery { food_id: "cream", grams: 1000, delivered_on: march(day) }
  Container {
    origin: :delivery(delivery),
    sources: fresh([number]),
    made: by(user_id),
    made_on: march(10),
  }
}

fn force_container(edit db: State, number: Int, container: Container) {
  db.containers.insert(number, container)
  db.labels.insert(number, Label { food_id: "cream", day: march(12) })
}

// Takes 100 g, with none of a mutation's checks.
fn force_draw(edit db: State, id: Str, user_id: Str, to: Destination, from: Int = 1) {
  blamed = if to is :lost(:past_date) { some(from) } else { none }
  db.draws.insert(id, Draw { from, to, grams: 100, made: by(user_id), made_on: march(10), blamed })
  change(edit db, from, container => { container.taken += 100 })
}

// Takes 100 g, and saves a portion that says what it's told to.
fn force_portion(edit db: State, from: Int = 1, poured_in: Size = 100, sources: List<Int> = [1]) {
  force_draw(edit db, "pour", "ann", :container(2), from)
  portion = Container {
    origin: :portion(from),
    sources: fresh(sources),
    made: by("ann"),
    made_on: march(10),
    poured_in,
  }

  force_container(edit db, 2, portion)
}

const sauce: Origin = :mixture(Mixture { name: "Sauce", food_id: none })

fn force_mixture(edit db: State, sources: List<Int>) {
  force_portion(edit db, sources: sources)
  change(edit db, 2, it => { it.origin = sauce })
}

fn force_take_back(edit db: State, user_id: Str) {
  _ = db.draws.update("first", draw => { draw.taken_back = by(user_id) })
  change(edit db, 1, container => { container.taken = 0 })
}

fn change(edit db: State, number: Int, make_edit: fn(edit Container)) {
  expect db.containers.update(number, container => make_edit(edit container))
}

fn broken_rule(user_id: Str, role: Role = :cook, make_edit: fn(edit State)) -> Text? {
  before = sample_state()
  var after = copy before
  make_edit(edit after)
  broken_between(before, after, user_id, role)
}

fn broken_between(before: State, after: State, user_id: Str, role: Role) -> Text? {
  var tx = saved_state.fake_tx(user_id, by(user_id).at, role.rank())
  saved_state.run_rules(before, after, edit tx)
  tx.broken_rule.map(refusal => Text("{refusal}"))
}

fn is_allowed(user_id: Str, role: Role = :cook, make_edit: fn(edit State)) -> Bool {
  broken_rule(user_id, role, make_edit) is none
}

test "only a chef can set someone else's name" {
  expect is_allowed("ann", db => db.names.put("ann", "Ann"))
  expect not is_allowed("bo", db => db.names.put("ann", "Ann"))
  expect is_allowed("bo", :chef, db => db.names.put("ann", "Ann"))
}

test "only an account that's called Manager changes its own name" {
  (name, role) = (each<UserName>("Manager", "Ann"), each(Role.cook, :manager))
  var before = sample_state()
  before.names.put("ann", name)
  var after = copy before
  after.names.put("ann", "Rosa")
  expect (broken_between(before, after, "ann", role) is none) == (name == "Manager")
}

test "only a chef sends or ends an invitation, and it's saved as theirs" {
  expect is_allowed("ines", :chef, db => db.invited_by.put("bo", "ines"))
  expect not is_allowed("ines", :chef, db => db.invited_by.put("bo", "rosa"))
  expect not is_allowed("ann", db => db.invited_by.put("bo", "ann"))

  var before = sample_state()
  before.invited_by.put("bo", "ines")
  role = each(Role.cook, :chef)
  expect (broken_between(before, sample_state(), "ann", role) is none) == (role is :chef)
}

test "only a chef changes the foods, and none is erased" {
  longer = Food { name: "Cream", keeps_days: 30 }
  expect is_allowed("ann", :chef, db => db.foods.put("cream", longer))
  expect not is_allowed("ann", db => db.foods.put("cream", longer))
  expect not is_allowed("ann", :chef, db => db.foods.remove("cream"))
}

test "a container is signed, and how it was made is never rewritten" {
  expect is_allowed("bo", db => force_container(edit db, 2, cream(2, "bo")))
  expect not is_allowed("bo", db => force_container(edit db, 2, cream(2, "ann")))
  expect is_allowed("bo", db => change(edit db, 1, it => { it.place = "Walk-in" }))
  expect not is_allowed("bo", :chef, db => change(edit db, 1, it => { it.sources = [] }))
  expect not is_allowed("bo", :chef, db => change(edit db, 1, it => { it.made = by("bo") }))
  expect not is_allowed("bo", :chef, db => change(edit db, 1, it => { it.made_on = march(11) }))
}

test "a draw is signed, and is never rewritten" {
  expect is_allowed("bo", db => force_draw(edit db, "next", "bo", :used))
  expect not is_allowed("bo", db => force_draw(edit db, "next", "ann", :used))
  expect not is_allowed("ann", db => {
    _ = db.draws.update("first", it => { it.to = :lost(:spilled) })
  })

  expect not is_allowed("ann", :chef, db => {
    db.draws.remove("first")
    change(edit db, 1, it => { it.taken = 0 })
  })
}

test "only its author or a chef takes an entry back, and under their own name" {
  expect is_allowed("ann", db => force_take_back(edit db, "ann"))
  expect is_allowed("bo", :chef, db => force_take_back(edit db, "bo"))
  expect not is_allowed("bo", db => force_take_back(edit db, "bo"))
  expect not is_allowed("bo", :chef, db => force_take_back(edit db, "ann"))
}

test "every gram that has left a container is on record" {
  expect not is_allowed("ann", db => change(edit db, 1, it => { it.taken = each(99, 101) }))
}

test "every gram that's poured into a container came from one" {
  expect is_allowed("ann", db => force_portion(edit db))
  expect not is_allowed("ann", db => force_portion(edit db, poured_in: each(99, 101)))
}

test "only a chef sets the time zone" {
  expect is_allowed("ann", :chef, db => { db.time_zone = "Asia/Tokyo" })
  expect not is_allowed("ann", db => { db.time_zone = "Asia/Tokyo" })
}

test "food that's past its date is never used, split, mixed, frozen or thawed" {
  expect is_allowed("ann", db => force_draw(edit db, "next", "ann", :used, from: 8))
  expect not is_allowed("ann", db => force_draw(edit db, "next", "ann", :used, from: 9))
  expect is_allowed("ann", db => force_draw(edit db, "next", "ann", :lost(:past_date), from: 9))
  expect is_allowed("ann", db => force_portion(edit db, from: 8, sources: [8]))
  expect not is_allowed("ann", db => force_portion(edit db, from: 9, sources: [9]))
}

test "food that's lost to its date is saved with what set that date, for good" {
  var lost = sample_state()
  force_draw(edit lost, "loss", "ann", :lost(:past_date), from: 9)
  var misblamed = copy lost
  blamed = each(none, some(8))
  _ = misblamed.draws.update("loss", draw => { draw.blamed = blamed })
  expect broken_between(sample_state(), misblamed, "ann", :manager)
    == "food that's lost to its date is saved with what set that date"
  expect broken_between(lost, misblamed, "ann", :manager)
    == "a draw is signed, and is never rewritten"
}

test "a container has the day that it was entered" {
  postdated = Container { ..cream(2, "ann"), made_on: march(11) }
  expect not is_allowed("ann", db => force_container(edit db, 2, postdated))
}

test "a container has the sources of all that went into it" {
  expect not is_allowed("ann", db => force_portion(edit db, from: 8, sources: [1]))
  expect broken_rule("ann", db => force_portion(edit db, sources: []))
    == "a container has the sources of all that went into it"
}

test "a delivery or a mixture counts itself" {
  rule = "a delivery or a mixture counts itself"
  expect broken_rule("ann", db => force_container(edit db, 2, Container {
    ..cream(2, "ann"),
    sources: [],
  })) == rule

  expect is_allowed("ann", db => force_mixture(edit db, [1, 2]))
  expect broken_rule("ann", db => force_mixture(edit db, [1])) == rule

  // Only a delivery arrives frozen.
  (unfrozen, arrived) = (Source { number: 1 }, Source.itself(2, arrived_frozen: true))
  expect is_allowed("ann", db => force_container(edit db, 2, Container {
    ..cream(2, "ann"),
    sources: [arrived],
  }))

  expect broken_by_pour(unfrozen, sauce, [unfrozen, arrived]) == rule
}

test "a container counts nothing that didn't go into it" {
  rule = "a container counts nothing that didn't go into it"
  expect broken_rule("ann", db => force_container(edit db, 2, Container {
    ..cream(2, "ann"),
    sources: fresh([2, 9]),
  })) == rule

  expect broken_rule("ann", db => force_portion(edit db, sources: [1, 9])) == rule
  expect broken_rule("ann", db => force_mixture(edit db, [1, 2, 9])) == rule
}

test "a pour is only taken back with its container" {
  var before = sample_state()
  force_portion(edit before)
  var after = copy before
  _ = after.draws.update("pour", draw => { draw.taken_back = by("ann") })
  change(edit after, 1, it => { it.taken -= 100 })
  change(edit after, 2, it => { it.poured_in = 0 })
  expect broken_between(before, after, "ann", :cook)
    == "a pour is only taken back with its container"
  change(edit after, 2, it => { it.taken_back = by("ann") })
  expect broken_between(before, after, "ann", :cook) is none
}

test "no cook undoes a mixture, a freezing or a thawing after its day" {
  (day, role) = (each(9, 10, 11), each(Role.cook, :chef, :manager))
  origin = each(sauce, :frozen(1), :thawed(1), :portion(1))
  var before = sample_state()
  force_portion(edit before)
  change(edit before, 2, it => { (it.origin, it.made_on) = (origin, march(day)) })

  var after = copy before
  _ = after.draws.update("pour", draw => { draw.taken_back = by("ann") })
  change(edit after, 1, it => { it.taken -= 100 })
  change(edit after, 2, it => { it.poured_in = 0 })
  change(edit after, 2, it => { it.taken_back = by("ann") })
  broken = broken_between(before, after, "ann", role)
  if origin is not :portion(_) and day == 9 and role is :cook {
    expect broken == "no cook undoes a mixture, a freezing or a thawing after its day of entry"
  } else {
    expect broken is none
  }
}

fn cold_cream(frozen: Int, thawed: Int? = none) -> Source {
  freezing = Freezing { frozen_on: :day(march(frozen)), thawed_on: thawed.map(march) }
  Source { number: 1, freezing }
}

fn backdated_cream(frozen: Int) -> Source {
  Source { number: 1, freezing: Freezing { frozen_on: :backdated(march(frozen)) } }
}

// Pours from #1, which holds `poured`, into a new container that says it holds `saved`.
fn broken_by_pour(poured: Source, origin: Origin, saved: List<Source>) -> Text? {
  var before = sample_state()
  change(edit before, 1, it => { it.sources = [poured] })
  var after = copy before
  force_portion(edit after)
  change(edit after, 2, it => { (it.origin, it.sources) = (origin, saved) })
  broken_between(before, after, "ann", :cook)
}

test "only fresh food is frozen, and frozen food is thawed but never mixed" {
  rule = "only fresh food is frozen, and frozen food is thawed but never mixed"
  (unfrozen, frozen, thawed) = (Source { number: 1 }, cold_cream(9), cold_cream(9, 9))
  expect broken_by_pour(unfrozen, :frozen(1), [cold_cream(10)]) is none
  expect broken_by_pour(frozen, :thawed(1), [cold_cream(9, 10)]) is none
  expect broken_by_pour(frozen, :portion(1), [frozen]) is none
  expect broken_by_pour(thawed, sauce, [thawed, Source { number: 2 }]) is none

  expect broken_by_pour(frozen, sauce, [frozen, Source { number: 2 }]) == rule
  for it in [frozen, thawed] { expect broken_by_pour(it, :frozen(1), [it]) == rule }
  for it in [unfrozen, thawed] { expect broken_by_pour(it, :thawed(1), [it]) == rule }
}

test "food is frozen or thawed on the day of entry, or up to three days before" {
  rule = "food is frozen or thawed on the day of entry, or up to three days before"
  day = each(6..=11)
  frozen = if day < 10 { backdated_cream(day) } else { cold_cream(day) }
  for broken in [
    broken_by_pour(Source { number: 1 }, :frozen(1), [frozen]),
    broken_by_pour(cold_cream(9), :thawed(1), [cold_cream(9, day)]),
  ] {
    if 7 <= day <= 10 { expect broken is none } else { expect broken == rule }
  }

  expect broken_by_pour(Source { number: 1 }, :frozen(1), [backdated_cream(9), backdated_cream(6)])
    == "a container counts nothing that didn't go into it"
}

test "food is saved as frozen or thawed on its day, and never forgets that" {
  rule = "a container has the sources of all that went into it"
  unfrozen = Source { number: 1 }
  expect broken_by_pour(unfrozen, :frozen(1), [each(unfrozen, cold_cream(9))]) == rule
  expect broken_by_pour(cold_cream(9), :thawed(1), [cold_cream(10, 10)]) == rule
  expect broken_by_pour(cold_cream(9, 9), :portion(1), [unfrozen]) == rule
  expect broken_by_pour(unfrozen, :portion(1), [unfrozen, cold_cream(10)])
    == "a container counts nothing that didn't go into it"
}

test "a container's food is listed" {
  origin = each(
    Origin.delivery(Delivery { food_id: "caviar", grams: 50, delivered_on: march(9) }),
    Origin.mixture(Mixture { name: "Caviar", food_id: "caviar" }),
  )
  unlisted = Container { ..cream(2, "ann"), origin }
  expect broken_rule("ann", db => force_container(edit db, 2, unlisted))
    == "a container's food is listed"
}

test "what a delivery said before it was corrected is kept" {
  older = cream(8, "ann", day: 2)
  (was, now) = (cream(8, "ann", day: 7).delivery() else never, older.delivery() else never)
  noted = Container { ..older, corrections: [Correction { was, now, made: by("bo") }] }
  expect is_allowed("bo", db => db.containers.put(8, noted))
  expect not is_allowed("cy", db => db.containers.put(8, noted))
  expect not is_allowed("bo", db => db.containers.put(8, older))
}

test "a new container doesn't come with corrections" {
  delivery = cream(2, "ann").delivery() else never
  forged = Container {
    ..cream(2, "ann"),
    corrections: [Correction { was: delivery, now: delivery, made: by("bo") }],
  }

  expect broken_rule("ann", db => force_container(edit db, 2, forged)) == containers_rule
}

test "no container is erased, so no number is used again" {
  expect broken_rule("ann", :manager, db => db.containers.remove(9)) == containers_rule
}

test "only its author or a chef takes a container back, and nobody undoes that" {
  expect is_allowed("ann", db => change(edit db, 9, it => { it.taken_back = by("ann") }))
  expect is_allowed("bo", :chef, db => change(edit db, 9, it => { it.taken_back = by("bo") }))
  expect broken_rule("bo", db => change(edit db, 9, it => { it.taken_back = by("bo") }))
    == containers_rule

  var taken_back = sample_state()
  change(edit taken_back, 9, it => { it.taken_back = by("bo") })
  var revived = copy taken_back
  change(edit revived, 9, it => { it.taken_back = none })
  expect broken_between(taken_back, revived, "bo", :chef) == containers_rule
}

test "a draw has the day that it was entered" {
  broken = broken_rule("ann", db => {
    force_draw(edit db, "next", "ann", :lost(:spilled))
    _ = db.draws.update("next", draw => { draw.made_on = march(9) })
  })

  expect broken == "a draw has the day that it was entered"
}

test "food is only poured into a new container" {
  var before = sample_state()
  force_portion(edit before)
  var after = copy before
  force_draw(edit after, "top-up", "ann", :container(2))
  change(edit after, 2, it => { it.poured_in += 100 })
  expect broken_between(before, after, "ann", :cook) == "food is only poured into a new container"
}

test "every container has a label" {
  rule = "every container has a label"
  expect broken_rule("ann", db => db.containers.insert(2, cream(2, "ann"))) == rule
  expect broken_rule("ann", db => db.labels.remove(1)) == rule
}

test "a label's food is listed" {
  caviar = Label { food_id: "caviar", day: march(12) }
  expect broken_rule("ann", db => db.labels.put(1, caviar)) == "a label's food is listed"
}
