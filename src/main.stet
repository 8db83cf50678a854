// The call sheet dispatcher: an HTTP service that stores each shoot day's breakdown, and mails
// everyone their own call time. NOTES.md lists what must always hold.

import cores
import settings
import system
import server/auth
import server/config
import server/http
import server/mail
import server/members
import server/saved_state
import ./access { Role }
import ./accounts
import ./day_routes
import ./delivery { Delivery }
import ./draft_routes
import ./mailer { Mailer }
import ./state { database }
import ./trial { Purpose }

// All mail goes through `attempt`, which has the claims on when it's sent and taken back.
claim never uses mail.try_send_smtp_if except [Mailer.attempt]
claim never uses mailer.prepare_retry except [Mailer.attempt]
claim never uses Delivery.take_back except [mailer.prepare_retry, mailer.record]

fn add_routes(edit router: http.Router<Text>, mailer: Mailer) {
  from mailer

  accounts.add_routes(edit router)
  day_routes.add_routes(edit router)
  draft_routes.add_routes(edit router)
  router.background(() => mailer.run())
  router.health("/healthz", () => true)
}

fn sign_in(request: http.SignInRequest) -> auth.SignIn<Text> {
  members.identify_caller(request, database.members())
}

spec fn has_settled_purpose() -> Bool {
  last Purpose.from_settings returned purpose and trial.settle(purpose) returned _
}

// HOSTS lists the names that the server answers to, and DATA is the folder for its data.
fn main() {
  // A start on the wrong kind of data adds no account, and serves and mails nothing.
  claim before members.add_admin_from_env(_) { has_settled_purpose() }
  claim before http.serve(_) { has_settled_purpose() }

  system.private_file_modes()  // so that this machine's other users can't read what it saves
  host = settings.host("HOST") else "127.0.0.1"
  port = settings.port("PORT") else 8080

  http_config = http.Config {
    max_body: 65_536,
    staff_role: Role.admin.level,
    logged_params: ["date"],
  }

  // Check the settings first, since opening the data may upgrade it, and that can't be undone.
  http_config.validate(host)
  _ = Mailer.from_settings()
  purpose = Purpose.from_settings()
  with saved_state.Store = database.open() {
    trial.settle(purpose)
    members.add_admin_from_env("ADMIN_NAME", "ADMIN_PASSWORD", database, Role.admin.level)
    cores.each(config.core_count(port), _ => {
      mailer = Mailer.from_settings()
      http.serve(
        host,
        port,
        http_config,
        sign_in,
        http.coded_errors,
        router => add_routes(edit router, mailer),
        store: database.upkeep(),
      )
    })
  }
}
