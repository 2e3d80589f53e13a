// A staffing service that keeps workshop leaders away from a recent client's competitors. Any
// number of copies can share the database. NOTES.md lists the rules that must always hold.

import cores
import keys
import settings
import system
import server/config
import server/db { Db }
import server/http
import ./access
import ./accounts
import ./amendments
import ./bookings
import ./breaches
import ./companies
import ./database
import ./engagements
import ./facts
import ./moves
import ./people
import ./records
import ./teams
import ./waivers
import ./work

// Whichever route saves a team, it was judged for that engagement in the same transaction.
claim before bookings.save(_, _, engagement_id, proposal) inside db.change {
  any teams.propose(_, _, id, _, _) returned judged {
    id == engagement_id and identical(judged, proposal)
  }
}

// Nobody is booked for a client until it has a markets record of its own, which has begun by their
// first day.
claim before bookings.save(_, _, engagement_id, proposal) inside db.change {
  any teams.terms_of(_, _, id) returned terms {
    id == engagement_id and any facts.read_market_records returned records {
      any record in records {
        record.company_id == terms.client_id and record.since <= proposal.work.days.first
      }
    }
  }
}

// These are the only ways to write a booking. A scheduler can only add one that has been judged, or
// cancel or move one that hasn't begun. A move is judged too, and a partner's other writes only
// record the past.
claim never uses access.Booker.bookings except [bookings.save, bookings.cancel, moves.move_booking]

claim never uses access.Partner.bookings except [
  work.record_work,
  work.record_no_work,
  work.add_unbooked_work,
  amendments.read_staffing,
]

// A waiver is only changed by a withdrawal that has been judged.
claim never uses access.Partner.waivers except [waivers.add_waiver, amendments.withdraw_waiver]

// A markets record is only saved by the route that compares it with the company's next one.
claim never uses access.Compliance.presences except [records.set_markets, records.remove_markets]

fn add_routes(edit router: http.Router<Text>) {
  accounts.add_routes(edit router)
  companies.add_routes(edit router)
  records.add_routes(edit router)
  people.add_routes(edit router)
  engagements.add_routes(edit router)
  waivers.add_routes(edit router)
  work.add_routes(edit router)

  // These may compare hundreds of people's work, which can outlast the usual quarter of a second.
  router.with(http.Options { cpu: 5s }, group => {
    teams.add_routes(edit group)
    bookings.add_routes(edit group)
    moves.add_routes(edit group)
    amendments.add_routes(edit group)
    breaches.add_routes(edit group)
  })

  router.health("/healthz", () => true)
}

// HOSTS lists the names that the server answers to, and DATABASE_URL names the database.
fn main() {
  system.private_file_modes()  // so that this machine's other users can't read what it saves
  host = settings.host("HOST") else "127.0.0.1"
  port = settings.port("PORT") else 8080
  admin_token = Keys.get("ADMIN_TOKEN") else fail config.invalid("ADMIN_TOKEN", "it isn't set")
  if not keys.has_min_size(admin_token, 16) {
    fail config.invalid("ADMIN_TOKEN", "it's under 16 bytes, so it could be guessed")
  }

  http_config = http.Config { max_body: 65_536 }

  // Check the settings first, since a migration can't be undone.
  http_config.validate(host)

  // Transactions behave as if they ran one at a time, across all copies of the server. So what a
  // handler has checked is still true when it commits.
  var opened = db.open_from_settings(db.all_serializable())
  opened.migrate<database.Migrations>()

  // Up to four cores serve requests, and share the database's connections.
  cores.each(config.core_count(port), _ => {
    with Db = opened {
      http.serve(
        host,
        port,
        http_config,
        request => access.sign_in(request, admin_token),
        http.json_errors,
        add_routes,
      )
    }
  })
}
