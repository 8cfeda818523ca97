// Tracks a power station's imbalance with its gas pipeline, and recommends changes to its orders.
// core/ has the rules, as functions of plain values. routes/ reads requests and keeps the rows.
// NOTES.md lists what must always hold, and README.md says what checks each of those rules.

import cores
import keys
import settings
import system
import server/config
import server/db { Db, Tx }
import server/http
import ./access { Role }
import ./core/order_book
import ./core/schedule
import ./database
import ./routes/accounts
import ./routes/errors
import ./routes/heat_content
import ./routes/contract
import ./routes/terms
import ./routes/plans
import ./routes/readings
import ./routes/orders
import ./routes/settlements
import ./routes/storage
import ./routes/imbalance
import ./routes/recommendations

// Whichever route saves an order or a confirmation, the core has accepted it in that transaction.
claim never uses access.orders_for except [orders.save_order, orders.save_confirmation]

claim before orders.save_order(_, _, day, window, ordered, _, placed_at) inside db.change {
  any schedule.Schedule.check_order(current, _, checked, _, _, now) returned accepted {
    current.day == day and checked == ordered and accepted == window and now == placed_at
  }
}

claim before orders.save_confirmation(_, _, _, saved) inside db.change {
  order_book.check_confirmation(confirmed: saved) returned _
}

fn add_routes(edit router: http.Router<Text>) {
  accounts.add_routes(edit router)
  heat_content.add_routes(edit router)
  contract.add_routes(edit router)
  terms.add_routes(edit router)
  plans.add_routes(edit router)
  readings.add_routes(edit router)
  orders.add_routes(edit router)
  settlements.add_routes(edit router)
  storage.add_routes(edit router)
  imbalance.add_routes(edit router)
  recommendations.add_routes(edit router)
  router.health("/healthz", () => true)
}

// HOSTS lists the names that the server answers to, and DATABASE_URL names the database.
fn main() {
  system.private_file_modes()  // so that this machine's other users can't read what it saves
  host = settings.host("HOST") else "127.0.0.1"
  port = settings.port("PORT") else 8080
  admin_token = Keys.get("ADMIN_TOKEN") else fail config.invalid("ADMIN_TOKEN", "it isn't set")
  if not keys.has_min_size(admin_token, 16) {
    fail config.invalid("ADMIN_TOKEN", "it's under 16 bytes, so it could be guessed")
  }

  http_config = http.Config { max_body: 65_536, staff_role: Int(Role.admin) }

  // Check the settings first, since a migration can't be undone.
  http_config.validate(host)

  // Transactions behave as if they ran one at a time, across all copies of the server. So what a
  // handler has checked is still true when it commits.
  var opened = db.open_from_settings(db.all_serializable())
  opened.migrate<database.Migrations>()

  // Up to four cores serve requests. They share what's created above, and the database's
  // connections. Each has its own copy of anything that's created inside this call.
  cores.each(config.core_count(port), _ => {
    with Db = opened {
      http.serve(
        host,
        port,
        http_config,
        request => access.sign_in(request, admin_token),
        errors.respond,
        add_routes,
      )
    }
  })
}
