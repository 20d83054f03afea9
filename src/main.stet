// A buying office's service for suppliers' volume rebates. Any number of copies can share the
// database. database.stet has the tables, access.stet says who may do what, and turns.stet how
// requests share the server. NOTES.md lists the rules that must always hold, and README.md says
// what checks each one.

import cores
import keys
import settings
import system
import server/config
import server/db { Db, Tx }
import server/http
import ./access { Role }
import ./accounts
import ./agreements
import ./claims
import ./credits
import ./database
import ./invoices
import ./lines
import ./reports
import ./returns
import ./statements
import ./suppliers
import ./turns
import ./write_offs

// The claims on `prepare_claims` and `save_chosen` therefore cover every claim that's saved.
claim never uses access.LockedSupplier.claims except [claims.save]
claim never uses claims.save except [claims.save_chosen]
claim never uses claims.save_chosen except [claims.prepare_claims]

// A write reads none of a supplier's records until it has the lock.
claim before access.lock_supplier(_, _) inside agreements.add_agreement,
    agreements.replace_terms,
    agreements.delete_agreement,
    invoices.add_invoice,
    invoices.delete_invoice,
    returns.add_return,
    returns.delete_return,
    credits.add_credit,
    credits.delete_credit,
    claims.prepare_claims,
    write_offs.add_write_off,
    write_offs.delete_write_off {
  access.agreements never called
    and access.invoices never called
    and access.invoice_lines never called
    and access.returns never called
    and access.return_lines never called
    and access.claims never called
    and access.credits never called
    and access.credit_lines never called
    and access.write_offs never called
}

fn add_routes(edit router: http.Router<Text>) {
  accounts.add_routes(edit router)
  suppliers.add_routes(edit router)
  invoices.add_routes(edit router)
  returns.add_routes(edit router)
  credits.add_routes(edit router)

  router.with(turns.long_work, group => {
    agreements.add_routes(edit group)
    statements.add_routes(edit group)
    lines.add_routes(edit group)
    claims.add_routes(edit group)
    write_offs.add_routes(edit group)
    reports.add_routes(edit group)
  })

  router.health("/healthz", () => true)
}

// HOSTS lists the names that the server answers to, and DATABASE_URL names the database.
fn main() {
  system.private_file_modes()  // so that this machine's other users can't read what it saves
  host = settings.host("HOST") else "127.0.0.1"
  port = settings.port("PORT") else 8080
  admin_token = Keys.get("ADMIN_TOKEN") else fail config.invalid("ADMIN_TOKEN", "it isn't set")
  if not keys.has_min_size(admin_token, 16) {
    fail config.invalid("ADMIN_TOKEN", "it's under 16 bytes, so it could be guessed")
  }

  http_config = http.Config {
    max_body: turns.max_body,
    time_limit: turns.usual_time_limit,
    staff_role: Int(Role.admin),
  }

  // Check the settings first, since a migration can't be undone.
  http_config.validate(host)

  // Every write to a supplier's records locks that supplier first (access.stet), so what a handler
  // has checked is still true when it commits.
  var opened = db.open_from_settings(db.all_read_committed())
  opened.migrate<database.Migrations>()

  // Up to four cores serve requests. They share what's created above, and the database's
  // connections. Each has its own copy of anything that's created inside this call
  // (`stet doc SERVICE.cores`).
  cores.each(config.core_count(port), _ => {
    with Db = opened {
      http.serve(
        host,
        port,
        http_config,
        request => access.sign_in(request, admin_token),
        http.json_errors,
        add_routes,
        order: turns.BySupplier {},
      )
    }
  })
}
