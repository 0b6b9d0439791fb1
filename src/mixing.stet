// Combining food from several containers into an uncooked mixture.
import calls
import time { Date }
import server/backend { Now, Tx, User }
import ../share/values { FoodName, ShortText }
import ../share/weights { Grams, max_grams }
import ./access
import ./dates
import ./facts {
  can_supply, counts, grams_in, is_frozen, is_untouched, keeps_sources, was_ever_poured,
}
import ./foods
import ./kitchen
import ./ledger
import ./records { Container, Mixture, Source }
import ./refusals
import ./rule_lemmas {
  adds_up, keeps_the_rules, only_adds_sound_draws, only_adds_traced_containers,
}
import ./shelf_life { keeps_until }
import ./state { State }
import ./summaries { Cause, summarize }

pub data Ingredient { key number: Int, grams: Grams }

// A mixture as its form has it.
pub data MixtureDetails { ingredients: List<Ingredient>, name: FoodName, place: ShortText = "" }

// The last good day that a mixture would have. `ingredient` is none if that's set by the mixture's
// own shelf life.
pub data Forecast { last_day: Date, ingredient: Cause?, own_keeps_days: Int? }

// Returns the new container's number.
export mutation mix(user: User, edit db: State, edit tx: Tx, details: MixtureDetails) -> Int {
  spec today = kitchen.today(old db, old tx.now)

  // It's accepted just when it's fair.
  claim succeeds == is_fair(old db, details.ingredients, details.name, old tx.now)

  // The mixture is a new container, which weighs exactly what went into it.
  claim if succeeds {
    (old db).containers.row(result) is none
      and grams_in(db, result) == details.ingredients.sum(it => Int(it.grams))
  }

  // Each ingredient's container is lighter by its own grams, and no other container changes.
  claim if succeeds {
    every it in details.ingredients {
      grams_in(db, it.number) == grams_in(old db, it.number) - it.grams
    }
  }

  claim if succeeds {
    every other: Int {
      other == result or is_among(details.ingredients, other) or is_untouched(old db, db, other)
    }
  }

  // It counts itself and all that its ingredients count, and nothing else.
  claim if succeeds {
    counts(db, result, Source { number: result })
      and every it in details.ingredients { dates.inherits(db, it.number, result) }
  }

  claim if succeeds {
    every source: Source {
      if counts(db, result, source) {
        source == Source { number: result }
          or any it in details.ingredients { counts(old db, it.number, source) }
      }
    }
  }

  // It has a limit of its own just when it has a listed food's name, and that counts from today.
  claim if succeeds {
    dates.own_limit(db, Source { number: result })
      == foods.named(old db, details.name).map(((_, food)) => keeps_until(today, food))
  }

  // These are for the proofs of `State.rules`.
  claim if succeeds { keeps_the_rules(old db, db, today) }
  claim if succeeds { only_adds_traced_containers(old db, db) }

  MixtureDetails { ingredients, name, place } = details
  numbers = ingredients.map(ingredient => ingredient.number)
  if numbers.size < 2 {
    fail calls.invalid("A mixture needs at least two containers.")
  }

  if ingredients.sum(it => Int(it.grams)) > max_grams {
    fail calls.invalid("A container can't hold more than 1,000 kg.")
  }

  inherited = all_sources(look_up(db, user, numbers))
  prove every source in inherited {
    any it in ingredients { counts(db, it.number, source) }
  }

  check_usable(db, ingredients, kitchen.today(db, tx.now))

  mixture = Mixture { name: foods.trimmed(name), food_id: foods.named(db, name)?.0 }
  prove is_fair(db, ingredients, name, tx.now)
  number = ledger.add_container(edit db, tx, :mixture(mixture), inherited, place)
  spec unfilled = db
  for done, ingredient in ingredients {
    invariant grams_in(db, number) == ingredients[..done].sum(it => Int(it.grams))
    invariant every i, it in ingredients {
      grams_in(db, it.number)
        == grams_in(old db, it.number) - if i < done { Int(it.grams) } else { 0 }
    }

    invariant every other: Int {
      other == number or is_among(ingredients, other) or is_untouched(old db, db, other)
    }

    invariant every it in ingredients { dates.inherits(db, it.number, number) }
    invariant every it in ingredients[..done] { was_ever_poured(db, it.number, number) }
    invariant keeps_sources(old db, db) and keeps_sources(unfilled, db)
    invariant adds_up(old db, db)
    invariant db.containers.row(number)?.sources == inherited + [Source { number }]
    invariant dates.shelf_life_of(db, number) == dates.shelf_life_of(unfilled, number)
    invariant only_adds_sound_draws(old db, db, today)

    _ = ledger.draw(edit db, edit tx, ingredient.number, ingredient.grams, :container(number))
  }

  proof mixture_is_traced(old db, db, ingredients, inherited, number)
  proof rule_lemmas.rules_follow(old db, db, today)
  number
}

spec fn is_fair(db: State, ingredients: [Ingredient], name: Str, now: Moment) -> Bool {
  ingredients.size >= 2
    and ingredients.all_distinct(it => it.number)
    and ingredients.sum(it => Int(it.grams)) <= 1_000_000
    and foods.trimmed(name) succeeds
    and every it in ingredients {
      can_supply(db, it.number, it.grams, now) and not is_frozen(db, it.number)
    }
}

spec fn is_among(ingredients: [Ingredient], number: Int) -> Bool {
  any it in ingredients { it.number == number }
}

proof fn mixture_is_traced(
  before: State,
  after: State,
  ingredients: [Ingredient],
  inherited: [Source],
  number: Int,
) {
  require keeps_sources(before, after), after.containers.row(number)?.origin is some(:mixture(_))
  require after.containers.row(number)?.sources == inherited + [Source { number }]
  require every source in inherited {
    any it in ingredients { counts(before, it.number, source) }
  }

  require every it in ingredients { was_ever_poured(after, it.number, number) }
  claim facts.is_traced(after, number)
}

export query forecast(
  user: User,
  now: Now,
  db: State,
  numbers: List<Int>,
  name: Text,
) -> Forecast? {
  spec by_itself =
    foods.named(db, name).map(((_, food)) => keeps_until(kitchen.today(db, now), food))

  // It's no later than any ingredient's limit or the mixture's own, and it's one of those.
  claim if succeeds and result is some(shown) {
    shown.last_day <= (by_itself else shown.last_day) and every source: Source {
      if brings(db, numbers, source) and dates.own_limit(db, source) is some(limit) {
        shown.last_day <= limit
      }
    }
  }

  claim if succeeds and result is some(shown) {
    if shown.ingredient is some(cause) {
      brings(db, numbers, cause.source()) and dates.own_limit(db, cause.source()) == shown.last_day
    } else {
      by_itself == shown.last_day
    }
  }

  first = try dates.earliest(db, all_sources(look_up(db, user, numbers)))
  listed = foods.named(db, name)?.1
  own_limit = listed.map(food => keeps_until(kitchen.today(db, now), food))
  own_keeps_days = listed.map(food => Int(food.keeps_days))
  if own_limit is some(last_day) and last_day < first.day {
    return Forecast { last_day, ingredient: none, own_keeps_days }
  }

  Forecast { last_day: first.day, ingredient: summaries.cause_of(db, first.source), own_keeps_days }
}

spec fn brings(db: State, numbers: [Int], source: Source) -> Bool {
  any number in numbers { counts(db, number, source) }
}

fn look_up(db: State, user: User, numbers: [Int]) -> List<Container> {
  claim if succeeds {
    result.size == numbers.size and every i in 0..numbers.size {
      db.containers.row(numbers[i]) is some(found) and identical(found, result[i])
    }
  }

  claim succeeds
    == (numbers.all_distinct(it => it)
      and every it in numbers { db.containers.row(it) is not none })

  if Set.of(numbers).size < numbers.size { fail calls.invalid("List each container only once.") }
  numbers.map(number => access.container(db, user, number))
}

fn check_usable(db: State, ingredients: [Ingredient], today: Date) {
  claim succeeds == every it in ingredients {
    it.grams <= grams_in(db, it.number)
      and dates.is_good_on(db, it.number, today)
      and not is_frozen(db, it.number)
  }

  for ingredient in ingredients {
    container = summarize(db, ingredient.number, db.container(ingredient.number))
    refusals.check_holds(container, ingredient.grams)
    refusals.check_in_date(container, today)
    if container.condition is :frozen {
      fail calls.invalid("{container.title} is frozen, so thaw it before you mix it.")
    }
  }
}

fn all_sources(containers: [Container]) -> List<Source> {
  // Nothing that could shorten the mixture's life is left out.
  claim every container in containers {
    every source in container.sources { result.has(source) }
  }

  // Nothing can be blamed for its date that isn't in it.
  claim every source in result {
    any container in containers { container.sources.has(source) }
  }

  Set.of(containers.flat_map(container => container.sources)).into_list()
}
