// Helpers for the tests that run the real server on a simulated network, disk and clock.
import csv
import json
import server/scenarios {
  Checkpoint, Reply, TestClient, anonymous, as_user, mail_relay_address, move_clock, wait,
}
import ./main

pub fn with_server(scene: fn()) { with_relay_at(mail_relay_address("smtp"), scene) }

pub fn with_relay_at(address: Str, scene: fn()) {
  settings = settings_for(address)
  scenarios.run(main.main, settings: settings.map(it => it[..]), scene)
}

pub fn settings_for(relay: Str) -> List<Text> {
  [
    "ADMIN_NAME=admin",
    "ADMIN_PASSWORD=admin password",
    "SMTP={relay}",
    "MAIL_FROM=calls@example.com",
  ]
}

pub fn log_in(name: Str) -> TestClient {
  as_user(name)
    .with_login(anonymous().post("/login", "name={name}&password={name}+password", :form))
}

pub fn admin() -> TestClient { log_in("admin") }

pub fn add_account(name: Str, role: Str) -> TestClient {
  form = json.object().put("name", name).put("password", "{name} password").put("role", role)
  expect admin().post("/accounts", form.finish()).status() == 201
  log_in(name)
}

pub fn assistant_director(name: Str) -> TestClient { add_account(name, "assistant_director") }

// Returns a scene as JSON. `people` has names from `breakdown`, with spaces between them.
pub fn scene(number: Str, start: Str, location: Str, people: Str) -> Text {
  json.object()
    .put("number", number)
    .put("start", start)
    .put("location", location)
    .put("people", people.words().map(name => "{name}@example.com"))
    .finish()
}

// Returns a breakdown as JSON. Ann needs 90 minutes before a scene, Bo 15 and Cy none.
pub fn breakdown(scenes: [Text]) -> Text {
  """
    \{"time_zone":"Europe/Berlin","people":[
      \{"name":"Ann","email":"ann@example.com","makeup_minutes":60,"wardrobe_minutes":30},
      \{"name":"Bo","email":"bo@example.com","wardrobe_minutes":15},
      \{"name":"Cy","email":"cy@example.com"}
    ],"scenes":[{scenes.join(",")}]}
    """
}

pub const day_path = "/days/2027-03-02"
pub const sheet_path = "/days/2027-03-02/sheet.csv"
pub const draft_path = "/days/2027-03-02/draft"
pub const preview_path = "/days/2027-03-02/draft/preview"

// Ann and Cy start at the docks, and Bo joins Cy in the pub.
pub fn usual_day() -> Text {
  breakdown([
    scene("1", "2027-03-02T08:00", "Docks", "ann cy"),
    scene("2", "2027-03-02T11:00", "Pub", "bo cy"),
  ])
}

// Only Ann goes on to the second scene, so moving it changes no call. Here Bo has no lead time.
pub fn pub_then(location: Str, start: Str) -> Text {
  breakdown([
    scene("7", "2027-03-02T09:30", "Pub", "ann bo"),
    scene("8", "2027-03-02T{start}", location, "ann"),
  ]).replace(":15}", ":0}")
}

pub fn publish_draft(client: TestClient, draft: Int, revision: Int) -> Reply {
  client.post("{draft_path}/publish", "\{\"draft\":{draft},\"revision\":{revision}}")
}

// Lets the mail go out, and returns the name in each recipient's address, sorted.
pub fn mailed(since: Checkpoint) -> List<Text> {
  wait(5s)
  since.outgoing_calls("MAIL").map(mail => copy mail.text.trim_prefix("MAIL ").cut('@').0).sorted()
}

// Each mail that's waiting has one more try, and fails if the relay doesn't take it.
pub fn pass_three_days() {
  move_clock(72h)
  wait(6m)
}

pub fn subjects(since: Checkpoint, name: Str) -> List<Text> {
  since.outgoing_calls("MAIL {name}@example.com").map(mail => mail.header("subject"))
}

// Returns each row of the sheet as its name and its mark.
pub fn marks(client: TestClient) -> List<Text> {
  csv.rows(client.get(sheet_path).body, ',')[1..].map(row => "{row[2]}: {row[9]}")
}

pub fn day_changed(client: TestClient) -> Text { client.get(preview_path).json_at("day_changed") }

// Returns each person in the preview as their name and whether they'd be mailed.
pub fn forecasts(client: TestClient) -> List<Text> {
  shown = client.get(preview_path)
  List.filled_by(Size(shown.int_at("people.size")), i => {
    "{shown.text_at("people.{i}.name")}: {shown.text_at("people.{i}.mail")}"
  })
}
