// The server's routes.
import server/backend
import server/http
import server/members { Members }
import ./account
import ./account_mail
import ./board
import ./corrections
import ./deliveries
import ./foods
import ./freezer
import ./history
import ./kitchen
import ./labels
import ./lineage
import ./mistakes
import ./mixing
import ./people
import ./reset
import ./splitting
import ./state { database }
import ./stock
import ./waste

// Only the kitchen's own people have accounts, so their calls have no limit.
pub fn config() -> http.Config {
  http.Config {
    logged_params: ["id"],  // The log shows each mutation's id, so it mustn't be a secret.
  }
}

// A file's add_routes serves its queries and mutations.
pub fn add(edit router: backend.Router) {
  add_kitchen(edit router)
  account.add_routes(edit router)
  people.add_routes(edit router)
  reset.add_routes(edit router)
  backend.add_sign_out(edit router, database)
  router.background(() => account_mail.send_links(database))
}

fn add_kitchen(edit router: backend.Router) {
  // Email addresses are kept with the accounts, and none of these routes looks an account up.
  claim never uses Members.list
  claim never uses Members.get
  claim never uses Members.by_name
  claim never uses Members.any_by_name

  board.add_routes(edit router)
  corrections.add_routes(edit router)
  deliveries.add_routes(edit router)
  foods.add_routes(edit router)
  freezer.add_routes(edit router)
  history.add_routes(edit router)
  kitchen.add_routes(edit router)
  labels.add_routes(edit router)
  lineage.add_routes(edit router)
  mistakes.add_routes(edit router)
  mixing.add_routes(edit router)
  splitting.add_routes(edit router)
  stock.add_routes(edit router)
  waste.add_routes(edit router)
}

// Says who sent each request.
pub fn identify(request: backend.Credentials) -> backend.Identity {
  backend.identify(request, database.members())
}
