// What the server saves, and the rules that every change has to follow. Rows are held in memory,
// and each change is synced to a log on disk before the reply is sent.
import unicode
import server/members
import server/saved_state
import server/store
import ../share/names { key_of }
import ./kitchen
import ./records { Container, Draw, Food, Label, Stamp }
import ./roles { Role }
import ./rules

pub type UserName = Text
  where not it.is_blank() and it.char_count() <= 100, "Enter a name of up to 100 characters."

// What a manager who's added at start-up is called, until they give their name.
pub const unnamed_manager: UserName = "Manager"

// Everyone who has been invited to the kitchen may see all of these rows.
pub type State {
  // By user id. These are shown to others in place of email addresses.
  pub names: store.Table<Text, UserName> = store.Table(),

  // Who last sent each person's invitation, by user id. Older invitations have no row.
  pub invited_by: store.Table<Text, Text> = store.Table(),
  pub foods: store.Table<Text, Food, store.InMemory, FoodIndexes> = store.Table(),  // by id

  // By the number that's written on the container's label.
  pub containers: store.Table<Int, Container, store.InMemory, ContainerIndexes> = store.Table(),

  // By id, and so oldest first.
  pub draws: store.Table<Text, Draw, store.InMemory, DrawIndexes> = store.Table(),

  // By the container's number. No date is worked out from a label.
  pub labels: store.Table<Int, Label> = store.Table(),

  // A name such as "Europe/Lisbon". It's none until a chef has chosen.
  pub time_zone: Text? = none,
}

pub State is store.Tables

// These two follow a reference from another row. For an id that a caller sent, use access.stet.
pub fn State.food(self, id: Str) -> Food { @foods.get(id) else panic("no food is erased") }

pub fn State.container(self, number: Int) -> Container {
  @containers.get(number) else panic("no container is erased")
}

// The listed food that a container is now. A portion is whatever it's a part of.
pub fn State.food_id_of(self, container: Container) -> Text? {
  if container.origin.part_of() is some(whole) {
    @containers.get(whole)?.food_id()
  } else {
    container.food_id()
  }
}

// `reads_as` isn't unique, since the server has to start on a saved list that has two such foods.
pub data FoodIndexes { name: store.Index<Text>, reads_as: store.Index<Text> }

pub FoodIndexes is store.Indexes<Text, Food> {
  fn add_keys(edit self, _id: Text, food: Food) {
    @name.add_unique(unicode.name_key(food.name))
    @reads_as.add(key_of(food.name))
  }
}

pub data ContainerIndexes {
  delivered: store.Index<Int>,
  in_stock: store.Index<Int>,
  emptied: store.Index<Int>,
}

pub ContainerIndexes is store.Indexes<Int, Container> {
  fn add_keys(edit self, number: Int, container: Container) {
    if container.origin is :delivery(_) and container.taken_back is none { @delivered.add(number) }
    if container.grams_left() > 0 { @in_stock.add(number) } else { @emptied.add(number) }
  }
}

// `container` has a draw under both the container that it left and the one that it went into.
// `counted_on` has it under its day's number, unless it has been taken back.
pub data DrawIndexes { container: store.Index<Int>, counted_on: store.Index<Int> }

pub DrawIndexes is store.Indexes<Text, Draw> {
  fn add_keys(edit self, _id: Text, draw: Draw) {
    @container.add(draw.from)
    if draw.to is :container(into) { @container.add(into) }
    if draw.taken_back is none { @counted_on.add(draw.made_on.day_number()) }
  }
}

pub const database = saved_state.Database<State>.new()

// Users sign in with an email address that they've shown is theirs. Their session is in a cookie.
pub const store_options: saved_state.Options = saved_state.Options {
  members: members.Options {
    token_transport: :cookie,
    names: :confirmed_emails,
    // So that a manager who leaves can be removed by another.
    top_role: Role.manager.rank(),
  },
}

pub State is saved_state.Stored {
  keeps_members = true
  keeps_jobs = true
  staff_role = Role.chef.rank()  // The lowest rank for an export that takes `Staff`.

  // This runs after every change, and nothing is saved if a rule is broken. Each `proved require`
  // also has the prover show that no mutation ever breaks it.
  fn rules(before: State, after: State, edit tx: saved_state.Tx) {
    // A new table won't compile until it's listed here.
    State { names, invited_by, foods, containers, draws, labels: _, time_zone } = after
    is_chef = tx.role >= Role.chef.rank()
    stamp = Stamp { user_id: tx.user_id, at: tx.now }
    today = kitchen.today(before, tx.now)

    kept_names = tx.keeps_rule(
      "only a chef can set someone else's name",
      is_chef or names.all_changes(before.names, (id, _, _) => id == tx.user_id),
    )
    proved require kept_names

    tx.guard_rule(
      "only an account that's called Manager changes its own name",
      names.all_changes(before.names, (id, was, _) => {
        id != tx.user_id or was is none or was == unnamed_manager
      }),
    )

    kept_senders = tx.keeps_rule(
      "only a chef sends or ends an invitation, and it's saved as theirs",
      invited_by.all_changes(before.invited_by, (_, _, sender) => {
        is_chef and (sender is none or sender == tx.user_id)
      }),
    )
    proved require kept_senders

    kept_foods = tx.keeps_rule(
      "only a chef changes the foods, and none is erased",
      foods.all_changes(before.foods, (_, _, food) => is_chef and food is not none),
    )
    proved require kept_foods

    kept_zone =
      tx.keeps_rule("only a chef sets the time zone", is_chef or time_zone == before.time_zone)
    proved require kept_zone

    kept_containers = tx.keeps_rule(
      "a container is signed, and how it was made is never rewritten",
      containers.all_changes(before.containers, (_, was, now) => {
        rules.allows_container(was, now, stamp, is_chef)
      }),
    )
    proved require kept_containers

    kept_draws = tx.keeps_rule(
      "a draw is signed, and is never rewritten",
      draws.all_changes(before.draws, (_, was, now) => rules.allows_draw(was, now, stamp, is_chef)),
    )
    proved require kept_draws

    kept_days = tx.keeps_rule(
      "a container has the day that it was entered",
      rules.dates_new_containers(before, after, today),
    )
    proved require kept_days

    kept_recent = tx.keeps_rule(
      "food is frozen or thawed on the day of entry, or up to three days before",
      rules.fills_only_lately(before, after, today),
    )
    proved require kept_recent

    kept_draw_days = tx.keeps_rule(
      "a draw has the day that it was entered",
      rules.dates_new_draws(before, after, today),
    )
    proved require kept_draw_days

    kept_filled_once = tx.keeps_rule(
      "food is only poured into a new container",
      rules.pours_only_into_new(before, after),
    )
    proved require kept_filled_once

    kept_in_date = tx.keeps_rule(
      "food that's past its date is never used, split, mixed, frozen or thawed",
      rules.uses_only_good_food(before, after, today),
    )
    proved require kept_in_date

    kept_day_to_undo = tx.keeps_rule(
      "no cook undoes a mixture, a freezing or a thawing after its day of entry",
      is_chef or rules.undoes_only_todays(before, after, today),
    )
    proved require kept_day_to_undo

    kept_cold = tx.keeps_rule(
      "only fresh food is frozen, and frozen food is thawed but never mixed",
      rules.pours_only_what_suits(before, after),
    )
    proved require kept_cold

    kept_blame = tx.keeps_rule(
      "food that's lost to its date is saved with what set that date",
      rules.blames_new_losses(before, after),
    )
    proved require kept_blame
  }

  // These are true of all the rows, and a new release tests them on those that it starts with.
  // With the `where` on Container, the first two mean that no gram is made, lost or taken twice.
  fn invariants(before: State, after: State, edit checks: saved_state.Checks) {
    kept_taken = checks.keeps_rule(
      "every gram that has left a container is on record",
      rules.taken_adds_up(before, after),
    )
    proved require kept_taken

    kept_poured = checks.keeps_rule(
      "every gram that's poured into a container came from one",
      rules.poured_adds_up(before, after),
    )
    proved require kept_poured

    kept_sources = checks.keeps_rule(
      "a container has the sources of all that went into it",
      rules.passes_on_sources(before, after),
    )
    proved require kept_sources

    kept_itself =
      checks.keeps_rule("a delivery or a mixture counts itself", rules.counts_itself(before, after))
    proved require kept_itself

    kept_no_others = checks.keeps_rule(
      "a container counts nothing that didn't go into it",
      rules.counts_nothing_else(before, after),
    )
    proved require kept_no_others

    kept_whole = checks.keeps_rule(
      "a pour is only taken back with its container",
      rules.takes_back_whole_containers(before, after),
    )
    proved require kept_whole

    kept_listed =
      checks.keeps_rule("a container's food is listed", rules.lists_each_food(before, after))
    proved require kept_listed

    kept_labels =
      checks.keeps_rule("every container has a label", rules.labels_each_container(before, after))
    proved require kept_labels

    checks.guard_rule("a label's food is listed", rules.lists_each_labeled_food(before, after))
  }
}
