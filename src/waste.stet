// How much food was lost lately, and why.
import server/backend { Now, User }
import ../share/losses { Loss }
import ../share/names { key_of }
import ./dates
import ./foods
import ./kitchen
import ./records { Draw }
import ./state { State }
import ./summaries

pub type Days = Int where 1 <= it <= 366

pub data Tally { key name: Text, grams: Int }

// Each list has the heaviest first. `by_ingredient` has only the food that passed its date, under
// the ingredient that was responsible for that date when the loss was entered.
pub data Report {
  grams_used: Int,
  grams_lost: Int,
  by_food: List<Tally>,
  by_reason: List<Tally>,
  by_ingredient: List<Tally>,
}

data Lost { number: Int, food: Text, loss: Loss, ingredient: Text, grams: Int }

// Today counts as one of the `days`.
export query report(_user: User, now: Now, db: State, days: Days) -> Report {
  first_day = kitchen.today(db, now).day_number() - days + 1
  draws = db.draws.all_by(it => it.counted_on).from(first_day).values()
  losses = draws.filter_map(draw => lost_in(db, draw))
  past_date = losses.filter(lost => lost.loss is :past_date)
  Report {
    grams_used: draws.filter(draw => draw.to is :used).sum(draw => Int(draw.grams)),
    grams_lost: losses.sum(lost => lost.grams),
    by_food: tally_by_name(db, losses, lost => lost.food),
    by_reason: tally(losses, lost => lost.loss.label),
    by_ingredient: tally_by_name(db, past_date, lost => lost.ingredient),
  }
}

fn lost_in(db: State, draw: Draw) -> Lost? {
  // A loss that was saved with its cause is shown under that one's present name, whatever the
  // dates are now.
  claim if draw.to is :lost(_)
      and draw.blamed is some(blamed)
      and db.containers.row(blamed)?.food_id() is some(id) {
    result is some(lost) and db.foods.row(id) is some(food) and lost.ingredient == food.name
  }

  :lost(loss) = draw.to else return none
  container = db.container(draw.from)
  cause = draw.blamed else dates.deadline(db, container.sources).source.number
  Lost {
    number: draw.from,
    food: summaries.name_of(db, container),
    loss,
    ingredient: summaries.name_of(db, db.container(cause)),
    grams: draw.grams,
  }
}

// Names that read the same share a row. It has the listed food's spelling, or else that of its
// lowest-numbered container.
fn tally_by_name(db: State, losses: [Lost], name_of: fn(Lost) -> Text) -> List<Tally> {
  var spellings = Map<Text, Text>()
  for lost in losses.sorted_by(lost => lost.number) {
    name = name_of(lost)
    if spellings.has(key_of(name)) { continue }
    listed = foods.named(db, name)?.1
    spellings[key_of(name)] = if listed is some(food) { food.name } else { name }
  }

  tally(losses, lost => spellings.get(key_of(name_of(lost))) else panic("each name has a spelling"))
}

fn tally(losses: [Lost], name_of: fn(Lost) -> Text) -> List<Tally> {
  var totals = Map<Text, Int>()
  for lost in losses { totals.get_or_insert(name_of(lost), 0) += lost.grams }
  totals.map((name, grams) => Tally { name, grams }).sorted_by(total => -total.grams)
}
