// Drafting, previewing and publishing one date, from its first draft to its last. Each part goes on
// from the one before it.
import server/scenarios { TestClient, anonymous, checkpoint, kill, start }
import ./testing/clients {
  add_account, admin, assistant_director, day_path, draft_path, everyone_path, preview_path,
  publish_draft, sheet_path, with_server,
}
import ./testing/downloads { forecasts, marks, sheet_cells }
import ./testing/inbox { correction, mailed, subject, subjects }
import ./testing/relay { decline_mail_to }
import ./testing/sample_days { TestPerson, one_scene, person }

with scenarios

test "a day is drafted, previewed and published, again and again" {
  with_server(() => {
    dee = assistant_director("dee")
    first_draft_mails_nobody(dee)
    office_checks_it()
    publishing_mails_each_once(dee)
    second_draft_leaves_the_day_alone(dee)
    only_the_latest_is_published(dee)
    stale_etag = preview_follows_troubled_mail(dee)
    same_breakdown_makes_no_revision(dee, stale_etag)
  })
}

const ann = person("Ann", makeup: 60, wardrobe: 30)
const quicker_ann = person("Ann", makeup: 45, wardrobe: 30)
const bo = person("Bo")
const cy = person("Cy")
const di = person("Di")

fn first_day(at: Str = "09:30") -> Text { one_scene([ann, bo, cy], uncalled: [di], at: at) }
fn second_day() -> Text { one_scene([quicker_ann, bo, di], uncalled: [cy]) }

fn at_docks(anns_name: Str = "Ann") -> Text {
  called = [TestPerson { ..quicker_ann, name: anns_name }, bo, di]
  one_scene(called, uncalled: [cy], location: "Docks")
}

fn call_at(time: Str) -> Text {
  `{"time":"2027-03-02T` + time + `+01:00","location":"Pub","scenes":["7"]}`
}

fn first_draft_mails_nobody(dee: TestClient) {
  since = checkpoint()
  expect dee.put(draft_path, first_day()).body == `{"date":"2027-03-02","draft":1}`
  expect dee.get(day_path).status() == 404 and dee.get(sheet_path).status() == 404
  expect dee.get("/days").body == `{"days":[]}`
  expect dee.get("/drafts").body == `{"drafts":[{"date":"2027-03-02","draft":1}]}`
  slipped = dee.put(draft_path, first_day(at: "09:3"))
  expect slipped.status() == 400 and slipped.text_at("field") == "scenes[0].start"

  kill()
  start([])
  preview = dee.get(preview_path)
  expect preview.int_at("draft") == 1 and preview.int_at("revision") == 0
  expect forecasts(dee) == ["Ann: yes", "Bo: yes", "Cy: yes"]
  for i in 0..3 { expect preview.json_at("people.{i}.current") == "null" }
  expect preview.json_at("people.0.proposed") == call_at("08:00")
  expect mailed(since).is_empty()
}

fn office_checks_it() {
  office = add_account("olga", "office")
  expect sheet_cells(office, draft_path, ["Revision", "Name", "Call time", "Mail"]) == [
    "DRAFT 1|Ann|08:00|NOT PUBLISHED",
    "DRAFT 1|Bo|09:30|NOT PUBLISHED",
    "DRAFT 1|Cy|09:30|NOT PUBLISHED",
  ]
  for (client, status) in [(office, 403), (anonymous(), 401)] {
    expect client.put(draft_path, one_scene([ann])).status() == status
    expect client.delete(draft_path).status() == status
    expect publish_draft(client, draft: 1, revision: 0).status() == status
  }

  for path in ["/drafts", draft_path, preview_path, "{draft_path}/sheet.csv"] {
    expect anonymous().get(path).status() == 401
  }
}

fn publishing_mails_each_once(dee: TestClient) {
  since = checkpoint()
  expect dee.post("{draft_path}/publish", `{"draft":1}`).status() == 400
  reply = publish_draft(dee, draft: 1, revision: 0)
  expect reply.status() == 201 and reply.body == `{"date":"2027-03-02","revision":1}`
  expect dee.get("/drafts").body == `{"drafts":[]}`
  expect publish_draft(dee, draft: 1, revision: 0).status() == 404
  expect mailed(since) == ["ann", "bo", "cy"]
  for (name, time) in [("ann", "08:00"), ("bo", "09:30"), ("cy", "09:30")] {
    expect subjects(since, name) == [subject(1, "call at {time} on Tue 2 Mar")]
  }
}

fn second_draft_leaves_the_day_alone(dee: TestClient) {
  (since, sheet) = (checkpoint(), dee.get(sheet_path).body)
  expect dee.put(draft_path, second_day()).int_at("draft") == 2
  preview = dee.get(preview_path)
  expect preview.int_at("revision") == 1
  expect forecasts(dee) == ["Ann: yes", "Bo: no", "Cy: yes", "Di: yes"]
  expect [0, 1, 2, 3].map(i => preview.json_at("people.{i}.current"))
    == [call_at("08:00"), call_at("09:30"), call_at("09:30"), "null"]
  expect [0, 1, 2, 3].map(i => preview.json_at("people.{i}.proposed"))
    == [call_at("08:15"), call_at("09:30"), "null", call_at("09:30")]
  expect dee.get(sheet_path).body == sheet

  expect admin().post(everyone_path, "").int_at("revision") == 2
  expect mailed(since) == ["ann", "bo", "cy"]
  for (name, time) in [("ann", "08:00"), ("bo", "09:30"), ("cy", "09:30")] {
    expect subjects(since, name) == [correction(2, "call at {time} on Tue 2 Mar")]
  }
}

fn only_the_latest_is_published(dee: TestClient) {
  since = checkpoint()
  expect publish_draft(dee, draft: 2, revision: 1).status() == 412
  expect dee.put(draft_path, second_day()).int_at("draft") == 3
  expect publish_draft(dee, draft: 2, revision: 2).status() == 412
  reply = publish_draft(dee, draft: 3, revision: 2)
  expect reply.status() == 200 and reply.int_at("revision") == 3
  expect mailed(since) == ["ann", "cy", "di"]
  expect subjects(since, "ann") == [correction(3, "call at 08:15 on Tue 2 Mar")]
  expect subjects(since, "cy") == [correction(3, "no call")]
  expect subjects(since, "di") == [subject(3, "call at 09:30 on Tue 2 Mar")]
}

const troubled: List<Text> = [
  "Ann: accepted",
  "Bo: NOT ACCEPTED: still trying",
  "Di: NOT ACCEPTED: refused, still trying",
]

// Returns the ETag of draft 4.
fn preview_follows_troubled_mail(dee: TestClient) -> Text {
  decline_mail_to("bo@example.com", 451)
  decline_mail_to("di@example.com", 550)
  since = checkpoint()
  expect dee.put(day_path, at_docks()).int_at("revision") == 4
  expect mailed(since) == ["ann"]

  expect dee.put(draft_path, at_docks()).int_at("draft") == 4
  etag = dee.get(draft_path).header("etag")
  expect forecasts(dee) == ["Ann: no", "Bo: maybe", "Di: maybe"]

  expect dee.put(draft_path, at_docks(anns_name: "Anna")).int_at("draft") == 5
  expect forecasts(dee) == ["Anna: no", "Bo: maybe", "Di: maybe"]
  preview = dee.get(preview_path)
  expect preview.json_at("people.2.current") == preview.json_at("people.2.proposed")
  expect marks(dee) == troubled
  etag
}

fn same_breakdown_makes_no_revision(dee: TestClient, stale_etag: Str) {
  since = checkpoint()
  expect dee.with_header("if-match", stale_etag).put(draft_path, at_docks()).status() == 412
  expect dee.delete(draft_path).status() == 204 and dee.get(preview_path).status() == 404

  kill()
  start([])
  expect dee.put(draft_path, at_docks()).int_at("draft") == 6
  reply = publish_draft(dee, draft: 6, revision: 4)
  expect reply.status() == 200 and reply.int_at("revision") == 4
  expect dee.get(draft_path).status() == 404
  expect mailed(since).is_empty() and marks(dee) == troubled
}
