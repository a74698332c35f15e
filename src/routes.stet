// The server's routes.
import server/backend
import server/http
import ./account
import ./account_mail
import ./booking_page
import ./bookings
import ./catalog
import ./finds
import ./grid
import ./loans
import ./losses
import ./orders
import ./people
import ./quotes
import ./reset
import ./sample
import ./shortages
import ./state { database }
import ./stock
import ./storeroom
import ./washing

// To keep one user from filling the server, add `calls_per_tenant` (`stet doc OVERLOAD`).
pub fn config() -> http.Config {
  http.Config {
    logged_params: ["id"],  // The log shows each mutation's id, so it mustn't be a secret.
  }
}

// A file's add_routes serves its queries and mutations.
pub fn add(edit router: backend.Router) {
  account.add_routes(edit router)
  booking_page.add_routes(edit router)
  bookings.add_routes(edit router)
  catalog.add_routes(edit router)
  finds.add_routes(edit router)
  grid.add_routes(edit router)
  loans.add_routes(edit router)
  losses.add_routes(edit router)
  orders.add_routes(edit router)
  people.add_routes(edit router)
  quotes.add_routes(edit router)
  reset.add_routes(edit router)
  sample.add_routes(edit router)
  shortages.add_routes(edit router)
  stock.add_routes(edit router)
  storeroom.add_routes(edit router)
  washing.add_routes(edit router)
  backend.add_sign_out(edit router, database)
  router.background(() => account_mail.send_links(database))
}

// Says who sent each request.
pub fn identify(request: backend.Credentials) -> backend.Identity {
  backend.identify(request, database.members())
}
