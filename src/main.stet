// Level pay for language teachers: an HTTP API on Postgres. Any number of copies can share the
// database. NOTES.md lists the rules that must always hold, and README.md says what keeps each.

import cores
import keys
import settings
import system
import server/config
import server/db { Db }
import server/http
import ./access { Role }
import ./accounts
import ./calendar
import ./cancellations
import ./closures
import ./contracts
import ./database
import ./endings
import ./holidays
import ./lines
import ./overview
import ./payroll
import ./reports
import ./settlement
import ./statements
import ./substitutions
import ./terms

// No route, including any that's added later, pays an amount of its own. An installment is for the
// term's first unpaid month, and it and a settlement are worked out in the transaction that saves
// them.
claim before payroll.save(_, _, term, month, item) inside db.change {
  any payroll.work_out(_, _, of_term, _, unpaid, _) returned due {
    due == item
      and of_term == term
      and unpaid.first() == month
      and any terms.unpaid_months(_, asked) returned months { asked == term and months == unpaid }
  }
}

claim before settlement.save(_, _, item, _) inside db.change {
  any settlement.work_out(_, _, _, _, _) returned due { due == item }
}

claim never uses access.Administrator.installments except [payroll.save]
claim never uses access.Administrator.settlements except [settlement.save]

fn add_routes(edit router: http.Router<Text>) {
  accounts.add_routes(edit router)
  terms.add_routes(edit router)
  contracts.add_routes(edit router)
  lines.add_routes(edit router)
  reports.add_routes(edit router)
  statements.add_routes(edit router)
  cancellations.add_routes(edit router)
  closures.add_routes(edit router)
  holidays.add_routes(edit router)
  substitutions.add_routes(edit router)
  endings.add_routes(edit router)

  // These read a whole term, which can take two minutes if every quota is used up.
  router.with(http.Options { time_limit: 5m }, group => {
    payroll.add_routes(edit group)
    settlement.add_routes(edit group)
    overview.add_routes(edit group)
  })

  router.health("/healthz", () => true)
}

// HOSTS lists the names that the server answers to, and DATABASE_URL names the database.
fn main() {
  system.private_file_modes()  // so that this machine's other users can't read what it saves
  host = settings.host("HOST") else "127.0.0.1"
  port = settings.port("PORT") else 8080
  admin_token = Keys.get("ADMIN_TOKEN") else fail config.invalid("ADMIN_TOKEN", "it isn't set")
  if not keys.has_min_size(admin_token, 16) {
    fail config.invalid("ADMIN_TOKEN", "it's under 16 bytes, so it could be guessed")
  }

  time_zone = calendar.zone_from_settings()
  http_config = http.Config { max_body: 65_536, staff_role: Int(Role.head) }

  // Check the settings first, since a migration can't be undone.
  http_config.validate(host)

  // Transactions behave as if they ran one at a time, across all copies of the server. So what a
  // handler has checked is still true when it commits.
  var opened = db.open_from_settings(db.all_serializable())

  // A settlement conflicts with every report, so even a large term's has to be able to run alone.
  // A request has 30 s, and waits for at most half of that.
  opened.max_write_pause = 15s
  opened.migrate<database.Migrations>()

  // Up to four cores serve requests. They share what's created above, and the database's
  // connections. Each has its own copy of anything that's created inside this call
  // (`stet doc SERVICE.cores`).
  cores.each(config.core_count(port), _ => {
    with Db = opened, settings.Given = settings.give(time_zone) {
      http.serve(
        host,
        port,
        http_config,
        request => access.sign_in(request, admin_token),
        http.json_errors,
        add_routes,
      )
    }
  })
}
