// Runs the real server on a simulated network, disk and clock, and makes clients for it.
import json
import server/access_test { Customer }
import server/scenarios { Reply, TestClient, anonymous, as_user, mail_relay_address, wait }
import ../main
import ./sample_days { bo_in, usual_day }

pub fn with_server(scene: fn()) { with_relay_at(mail_relay_address("smtp"), scene) }

pub fn with_relay_at(address: Str, scene: fn()) {
  settings = settings_for(address)
  scenarios.run(main.main, settings: settings.map(it => it[..]), scene)
}

pub fn settings_for(relay: Str) -> List<Text> {
  [
    "ADMIN_NAME=admin",
    "ADMIN_PASSWORD=admin password",
    "SMTP={relay}",
    "MAIL_FROM=calls@example.com",
  ]
}

pub fn log_in(name: Str) -> TestClient {
  as_user(name)
    .with_login(anonymous().post("/login", "name={name}&password={name}+password", :form))
}

pub fn admin() -> TestClient { log_in("admin") }

pub fn add_account(name: Str, role: Str) -> TestClient {
  form = json.object().put("name", name).put("password", "{name} password").put("role", role)
  expect admin().post("/accounts", form.finish()).status() == 201
  log_in(name)
}

pub fn assistant_director(name: Str) -> TestClient { add_account(name, "assistant_director") }

pub const day_path = "/days/2027-03-02"
pub const sheet_path = "/days/2027-03-02/sheet.csv"
pub const resend_path = "/days/2027-03-02/resend"
pub const everyone_path = "/days/2027-03-02/mail-everyone"
pub const draft_path = "/days/2027-03-02/draft"
pub const preview_path = "/days/2027-03-02/draft/preview"

pub fn publish_draft(client: TestClient, draft: Int, revision: Int) -> Reply {
  client.post("{draft_path}/publish", "\{\"draft\":{draft},\"revision\":{revision}}")
}

// Saves the day, lets its mail go out, and returns its revision.
pub fn save_day(client: TestClient, day: Str) -> Int {
  revision = client.put(day_path, day).int_at("revision")
  wait(5s)
  revision
}

// Returns a director whose usual day has been mailed.
pub fn day_mailed() -> TestClient {
  dee = assistant_director("dee")
  _ = save_day(dee, usual_day())
  dee
}

// For the tests that make up their own requests. Everyone works on the one production, so their two
// "customers" share everything.
pub fn set_up(name: Str) -> Customer {
  (director, office) = (assistant_director(name), add_account("{name}-office", "office"))
  spare = assistant_director("{name}-spare")
  _ = director.put(day_path, bo_in("{name}'s pub"))
  revision = director.get("/days").int_at("days.0.revision")
  _ = publish_draft(director, director.put(draft_path, usual_day()).int_at("draft"), revision)
  _ = director.put(draft_path, bo_in("{name}'s cafe"))
  Customer {
    people: [director, office],
    staff: [admin()],
    staff_only: ["/accounts", "/accounts/*", "/days/:date/mail-everyone"],
    refused: [(office, "POST PUT DELETE /days/*")],
    leavers: [(spare, admin().new_request("DELETE", "/accounts/{name}-spare", ""))],
  }
}
