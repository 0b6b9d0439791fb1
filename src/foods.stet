// The chef's list of foods, and how many days each keeps.
import calls { Edit }
import fields
import unicode
import server/backend { Staff, Tx, User }
import ../share/names
import ../share/values { FoodName, KeepsDays }
import ./access
import ./dates
import ./records { Food, FreezerDays, Source }
import ./state { State }

// A food as its form has it.
pub data FoodDetails {
  name: FoodName,
  keeps_days: KeepsDays,
  days_frozen: KeepsDays? = none,
  days_thawed: KeepsDays? = none,
}

pub data ListedFood {
  key id: Text,
  name: FoodName,
  keeps_days: KeepsDays,
  days_frozen: KeepsDays?,
  days_thawed: KeepsDays?,
  is_retired: Bool,
}

pub ListedFood is fields.Fields

// In alphabetical order.
export query list(_user: User, db: State) -> List<ListedFood> {
  db.foods.all_by(it => it.name).map(row => {
    food = row.value()
    FoodDetails { name, keeps_days, days_frozen, days_thawed } = details_of(food)
    ListedFood {
      id: row.key(),
      name,
      keeps_days,
      days_frozen,
      days_thawed,
      is_retired: food.is_retired,
    }
  })
}

export mutation add(_chef: Staff, edit db: State, edit tx: Tx, details: FoodDetails) -> Text {
  claim if succeeds {
    has_days(db, result, details) and db.foods.row(result)?.cleared_days is none
  }

  claim if succeeds {
    (old db).foods.row(result) is none and db.foods.differs_only_at((old db).foods, result)
  }

  id = tx.new_id()
  name = free_name(db, id, details.name)
  freezer_days = read_freezer_days(details)
  db.foods.insert(id, Food { name, keeps_days: details.keeps_days, freezer_days })
  id
}

export mutation update(
  chef: Staff,
  edit db: State,
  id: Text,
  change: Edit<FoodDetails>,
) -> FoodDetails {
  // The days that the chef typed are saved, and no other food changes.
  claim if succeeds {
    (old db).foods.row(id) is some(was)
      and change.over(details_of(was)) returns entered
      and has_days(db, id, entered)
  }

  claim db.foods.differs_only_at((old db).foods, id)

  // The days that it last had are kept as cleared, until it's given others.
  claim if succeeds and (old db).foods.row(id) is some(was) and db.foods.row(id) is some(food) {
    food.cleared_days == match (was.freezer_days, food.freezer_days) {
      (_, some(_)) => none
      (some(_), none) => was.freezer_days
      (none, none) => was.cleared_days
    }
  }

  // No container lasts longer by an edit that leaves a food with no days frozen, unless the chef
  // changed its ordinary days too.
  claim if (old db).foods.row(id) is some(was)
      and db.foods.row(id) is some(food)
      and food.freezer_days is none
      and food.keeps_days == was.keeps_days {
    lengthens_nothing(old db, db)
  }

  saved = access.food_to_change(db, chef, id)
  typed = change.over(details_of(saved))
  name = free_name(db, id, typed.name)
  freezer_days = read_freezer_days(typed)
  cleared_days = if freezer_days is none {
    saved.freezer_days else saved.cleared_days
  } else {
    none
  }

  db.foods.put(id, Food { ..saved, name, keeps_days: typed.keeps_days, freezer_days, cleared_days })
  if freezer_days is none and typed.keeps_days == saved.keeps_days {
    prove every source: Source { ends_no_later(old db, db, source) }
  }

  FoodDetails { ..typed, name }
}

spec fn has_days(db: State, id: Str, typed: FoodDetails) -> Bool {
  db.foods.row(id) is some(food)
    and food.keeps_days == typed.keeps_days
    and food.freezer_days?.frozen == typed.days_frozen
    and food.freezer_days?.thawed == typed.days_thawed
}

spec fn lengthens_nothing(before: State, after: State) -> Bool {
  every number: Int {
    if before.containers.row(number) is some(was)
        and dates.earliest(before, was.sources) is some(limit) {
      dates.earliest(after, was.sources) is some(found) and found.day <= limit.day
    }
  }
}

spec fn ends_no_later(before: State, after: State, source: Source) -> Bool {
  if dates.own_limit(before, source) is some(was) {
    dates.own_limit(after, source) is some(now) and now <= was
  }
}

fn details_of(food: Food) -> FoodDetails {
  Food { name, keeps_days, freezer_days, .. } = food
  FoodDetails {
    name,
    keeps_days,
    days_frozen: freezer_days?.frozen,
    days_thawed: freezer_days?.thawed,
  }
}

fn read_freezer_days(details: FoodDetails) -> FreezerDays? {
  both = "Give both its days frozen and its days thawed, or neither."
  match (details.days_frozen, details.days_thawed) {
    (some(frozen), some(thawed)) => FreezerDays { frozen, thawed }
    (none, none) => none
    (none, some(_)) => fail calls.invalid(both, field: "days_frozen")
    (some(_), none) => fail calls.invalid(both, field: "days_thawed")
  }
}

export mutation set_retired(chef: Staff, edit db: State, id: Text, is_retired: Bool) {
  // Every food keeps its name and its days, so no container's date moves.
  claim db.foods.differs_only_at((old db).foods, id)
  claim succeeds == ((old db).foods.row(id) is not none)
  claim if (old db).foods.row(id) is some(was) { db.foods.row(id) == Food { ..was, is_retired } }

  saved = access.food_to_change(db, chef, id)
  db.foods.put(id, Food { ..saved, is_retired })
}

// Finds the food whose name reads the same, and its id. One that's typed the same comes first.
pub fn named(db: State, name: Str) -> (Text, Food)? {
  claim if result is some((id, food)) { db.foods.row(id) == food and has_name(food, name) }
  claim if result is none {
    every id: Text {
      if db.foods.row(id) is some(food) { not has_name(food, name) }
    }
  }

  if db.foods.find(it => it.name, unicode.name_key(name)) is some(found) { return found }
  id = try db.foods.all_with_key(it => it.reads_as, names.key_of(name)).keys().first()
  (id, db.food(id))
}

spec fn has_name(food: Food, name: Str) -> Bool {
  unicode.name_key(food.name) == unicode.name_key(name)
    or names.key_of(food.name) == names.key_of(name)
}

pub fn trimmed(name: Str) -> FoodName {
  FoodName.of(unicode.trim(name)) else fail calls.invalid("Enter a name.", field: "name")
}

// Returns the name to save for the food `id`, unless another food has it.
fn free_name(db: State, id: Str, typed: Str) -> FoodName {
  name = trimmed(typed)
  if named(db, name) is some((other_id, other)) and other_id != id {
    fail calls.invalid("{other.name} is already on the list.", field: "name")
  }

  name
}
