// Wagon Fleet Search: shippers save searches over wagons by payload, and are mailed new matches.
// Any number of copies can share the database. NOTES.md has the rules that must always hold.

import cores
import keys
import settings
import smtp
import system
import time { TimeOfDay }
import server/config
import server/db { Db }
import server/http
import server/mail
import ./access { Role }
import ./database
import ./hires
import ./line_classes
import ./mailed
import ./nightly { Post }
import ./nights { Nights }
import ./replies
import ./searches
import ./shippers
import ./turns
import ./wagons

// Only `settle` forgets a mail that's past being a draft, so its claims cover the whole program.
claim never uses mailed.forget except [nightly.settle]

fn add_routes(edit router: http.Router<Text>, post: Post) {
  from post

  shippers.add_routes(edit router)
  wagons.add_routes(edit router)
  line_classes.add_routes(edit router)
  searches.add_routes(edit router)
  hires.add_routes(edit router)
  router.background(() => nightly.run(post))
  router.health("/healthz", () => true)
}

fn nights_from_settings() -> Nights {
  mail_at =
    settings.parsed("MAIL_AT", text => TimeOfDay.parse(text), "a time of day, such as 02:00")
  Nights { mail_at: mail_at else TimeOfDay { hour: 2, minute: 0, second: 0, ms: 0 } }
}

fn open_relay() -> mail.Relay {
  from constants

  relay = mail.relay("SMTP")
  if settings.has("SMTP_LOGIN") { relay.with_login_from_env("SMTP_LOGIN") } else { relay }
}

// HOSTS lists the names that the server answers to, and DATABASE_URL names the database.
pub fn main() {
  system.private_file_modes()
  host = settings.host("HOST") else "127.0.0.1"
  port = settings.port("PORT") else 8080
  admin_token = Keys.get("ADMIN_TOKEN") else fail config.invalid("ADMIN_TOKEN", "it isn't set")
  if not keys.has_min_size(admin_token, 16) {
    fail config.invalid("ADMIN_TOKEN", "it's under 16 bytes, so it could be guessed")
  }

  nights = nights_from_settings()
  sender = settings.parsed("MAIL_FROM", text => smtp.Address.parse(text), "an email address")
    else fail config.invalid("MAIL_FROM", "it isn't set")

  // Check the settings first, since a migration can't be undone.
  http_config = http.Config { max_body: 65_536, staff_role: Int(Role.staff) }
  http_config.validate(host)

  // At this level, a transaction has to lock whatever it relies on. A serializable one that changes
  // the whole fleet would start again each time that someone saved a wagon.
  var opened = db.open_from_settings(db.all_read_committed())
  opened.migrate<database.Migrations>()

  cores.each(config.core_count(port), _ => {
    post = Post { relay: open_relay(), sender }
    with Db = opened, settings.Given = settings.give(nights) {
      http.serve(
        host,
        port,
        http_config,
        request => access.sign_in(request, admin_token),
        replies.for_failure,
        router => add_routes(edit router, post),
        order: turns.TakeTurns {},
      )
    }
  })
}
