// An evening on which the relay refuses mail, and colleagues edit the same day. Each part goes on
// from the one before it.
import server/scenarios { TestClient, checkpoint, set_peer, start, wait }
import ./testing/clients {
  admin, day_path, draft_path, everyone_path, publish_draft, resend_path, with_server,
}
import ./testing/downloads { day_changed, forecasts, marks, sheet_cells }
import ./testing/inbox { last_mail, mailed, subjects }
import ./testing/relay { decline_mail_to, pass_three_days }
import ./testing/sample_days { pub_then }

with scenarios

test "neither a sending limit nor a colleague's edit goes unnoticed" {
  with_server(() => {
    boss = admin()
    refused_mail_is_retried(boss)
    preview_warns_of_a_direct_save(boss)
    only_the_named_draft_is_discarded(boss)
  })
}

fn refused_mail_is_retried(boss: TestClient) {
  since = checkpoint()
  set_peer("smtp", :status(550))
  _ = boss.put(day_path, pub_then("Docks", "14:00"))
  refused = ["Ann", "Bo"].map(name => "{name}: NOT ACCEPTED: refused, still trying")
  expect mailed(since).is_empty() and marks(boss) == refused
  start([])
  expect marks(boss) == refused and boss.post(resend_path, "").int_at("revision") == 1

  set_peer("smtp", :ok)
  decline_mail_to("bo@example.com", 550)
  wait(2m)
  expect marks(boss) == ["Ann: accepted", refused[1]]
  pass_three_days()
  expect marks(boss) == ["Ann: accepted", "Bo: NOT ACCEPTED: failed"]
  expect subjects(since, "ann")
    == ["Shoot of Tue 2 Mar 2027, revision 1: call at 08:00 on Tue 2 Mar"]

  set_peer("smtp", :ok)
  later = checkpoint()
  expect boss.post(resend_path, "").int_at("revision") == 2 and mailed(later) == ["bo"]
  expect sheet_cells(boss, day_path, ["Scenes"]) == ["Sc. 7, 8", "Sc. 7"]
  expect last_mail(since, "ann").body.contains("\nScenes: 7, 8\n")
}

fn preview_warns_of_a_direct_save(boss: TestClient) {
  expect boss.put(draft_path, pub_then("Docks", "15:00")).int_at("draft") == 1
  expect day_changed(boss) == "false"
  expect boss.post(everyone_path, "").int_at("revision") == 3
  expect day_changed(boss) == "false"

  wait(5s)
  expect boss.put(day_path, pub_then("Castle", "12:00")).int_at("revision") == 4
  expect day_changed(boss) == "true" and forecasts(boss) == ["Ann: no", "Bo: no"]
  expect boss.put(draft_path, pub_then("Docks", "15:00")).int_at("draft") == 2
  start([])
  expect day_changed(boss) == "true"

  drafted = boss.get(draft_path).body
  reply = publish_draft(boss, draft: 2, revision: 4)
  expect reply.status() == 200 and reply.int_at("revision") == 5
  expect boss.get(day_path).body == drafted
}

fn only_the_named_draft_is_discarded(boss: TestClient) {
  usual = pub_then("Docks", "14:00")
  expect boss.put(draft_path, usual).int_at("draft") == 3 and day_changed(boss) == "false"
  renumbered = pub_then("Docks", "14:00", first_number: "3-4")
  expect boss.put(draft_path, renumbered).int_at("draft") == 4
  expect sheet_cells(boss, draft_path, ["Scenes"]) == ["Sc. 3-4, 8", "Sc. 3-4"]

  for etag in [`"draft-3"`, boss.get(day_path).header("etag")] {
    expect boss.with_header("if-match", etag).delete(draft_path).status() == 412
    expect boss.get(draft_path).header("etag") == `"draft-4"`
  }

  for status in [204, 404] {
    expect boss.with_header("if-match", `"draft-4"`).delete(draft_path).status() == status
  }
}
