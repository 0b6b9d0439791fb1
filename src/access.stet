// Who may do what. Only people who were invited have an account, and they all share the kitchen, so
// any `User` may look a row up. An export that's only for chefs takes `Staff`.
import calls
import server/backend { Staff, User }
import ./records { Container, Food }
import ./state { State }

pub fn food_to_change(db: State, _chef: Staff, id: Str) -> Food {
  db.foods.get(id) else fail calls.not_found("That food isn't on the list.")
}

pub fn container(db: State, _user: User, number: Int) -> Container {
  db.containers.get(number) else fail calls.not_found("There's no container #{number}.")
}
