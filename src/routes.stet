// The server's routes.
import server/backend
import server/http
import ./account
import ./account_mail
import ./catalog
import ./for_you
import ./imports
import ./people
import ./picks
import ./ratings
import ./reading_list
import ./regulars
import ./reset
import ./reviews
import ./series
import ./shelf
import ./state { database }
import ./stock

// To keep one user from filling the server, add `calls_per_tenant` (`stet doc OVERLOAD`).
pub fn config() -> http.Config {
  http.Config {
    logged_params: ["id"],  // The log shows each mutation's id, so it mustn't be a secret.
  }
}

// The largest stock list, with long names in a script such as Korean, needs more than the usual.
const import_options = http.Options { memory: 1 << 30, cpu: 30s }

// The Desk's lists have every book, and a full catalog's titles and authors can be 150 MB of JSON.
const desk_options = http.Options { memory: 1 << 30 }

// A file's add_routes serves its queries and mutations.
pub fn add(edit router: backend.Router) {
  account.add_routes(edit router)
  catalog.add_routes(edit router)
  for_you.add_routes(edit router)
  router.with(import_options, group => imports.add_routes(edit group))
  people.add_routes(edit router)
  picks.add_routes(edit router)
  ratings.add_routes(edit router)
  reading_list.add_routes(edit router)
  regulars.add_routes(edit router)
  reset.add_routes(edit router)
  reviews.add_routes(edit router)
  router.with(desk_options, group => series.add_routes(edit group))
  shelf.add_routes(edit router)
  router.with(desk_options, group => stock.add_routes(edit group))
  backend.add_sign_out(edit router, database)
  router.background(() => account_mail.send_codes(database))
  router.background(() => account_mail.send_links(database))
}

// Says who sent each request.
pub fn identify(request: backend.Credentials) -> backend.Identity {
  backend.identify(request, database.members())
}
