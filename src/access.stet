// Who may do what. Only people who were invited have an account, and they all share the kitchen, so
// any `User` may look a row up. An export that's only for chefs takes `Staff`.
import calls
import server/backend { Staff }
import ./records { Food }
import ./state { State }

pub fn food_to_change(db: State, _chef: Staff, id: Str) -> Food {
  db.foods.get(id) else fail calls.not_found("That food isn't on the list.")
}
