// What happens to a mail that the relay refuses.
import server/scenarios {
  PeerResponse, becomes_true, checkpoint, close, listen_at, move_clock, power_loss, set_peer, start,
  wait, write_bytes,
}
import ./testing/clients {
  admin, day_mailed, day_path, draft_path, everyone_path, resend_path, save_day, with_relay_at,
  with_server,
}
import ./testing/downloads { bos_mark, forecasts, marks, sheet_cells }
import ./testing/inbox { correction, mailed, subject, subjects }
import ./testing/relay { conversation, decline_mail_to, pass_three_days }
import ./testing/sample_days { TestPerson, ann, ann_in, bo, bo_at, cy, one_scene, person, pub_then }

with scenarios

test "a mail that met a sending limit goes out once the relay recovers" {
  with_server(() => {
    (boss, since) = (admin(), checkpoint())
    set_peer("smtp", :status(550))
    _ = boss.put(day_path, ann_in("Pub"))
    expect mailed(since).is_empty()

    set_peer("smtp", :ok)
    wait(2m)
    expect subjects(since, "ann")
      == ["Shoot of Tue 2 Mar 2027, revision 1: call at 08:00 on Tue 2 Mar"]
    expect marks(boss) == ["Ann: accepted"]
  })
}

const refusals: List<Text> = [
  "421 4.3.2 Closing",
  "450 4.2.1 Later",
  "550 Daily sending quota exceeded",
  "550 5.1.1 No such user",
  "550 5.2.1 Receiving mail too quickly",
  "550 5.7.1 Denied",
  "552 5.2.2 Mailbox full",
  "552 5.3.4 Too big",
  "553 Sender is not allowed to relay",
  "554 5.6.0 Content",
]

// Waits for the server's next try, and gives it these replies. Returns what the server sent.
fn play_relay(replies: [Text]) -> Text {
  listen_at("relay", 2525)
  sent = replies.map(reply => write_bytes("relay", "{reply}\r\n", 2m).body).join("")
  close("relay")
  wait(500ms)
  sent
}

test "every refusal, at any step, is retried for three days, and the mail then goes once" {
  set_time_limit(5m)
  refused = conversation[..each(0..conversation.size)] + [refusals[each(0..refusals.size)]]
  with_relay_at("localhost:2525", () => {
    boss = admin()
    _ = boss.put(day_path, ann_in("Pub"))
    _ = play_relay(refused)
    move_clock(71h + 50m)
    _ = play_relay(refused)
    expect marks(boss) is [mark] and mark.ends_with("still trying")

    expect play_relay(conversation).contains("Subject: Shoot of Tue 2 Mar 2027, revision 1:")
    expect marks(boss) == ["Ann: accepted"] and play_relay(conversation[..1]) == ""
  })
}

const refused_mark = "Ann: NOT ACCEPTED: refused, still trying"

test "the mark follows the latest try, and counts as still trying" {
  trouble = each(PeerResponse.status(451), PeerResponse.down)
  with_server(() => {
    boss = admin()
    set_peer("smtp", :status(550))
    for path in [day_path, draft_path] { _ = boss.put(path, ann_in("Pub")) }
    wait(2s)
    expect marks(boss) == [refused_mark] and forecasts(boss) == ["Ann: maybe"]
    expect boss.post(resend_path, "").int_at("revision") == 1

    // A typo stays in sight while the day is revised.
    expect boss.put(day_path, ann_in("Cafe")).int_at("revision") == 2
    power_loss()
    start([])
    expect marks(boss) == [refused_mark]

    set_peer("smtp", trouble)
    wait(2m)
    expect marks(boss) == ["Ann: NOT ACCEPTED: still trying"]
    set_peer("smtp", :status(550))
    wait(2m)
    expect marks(boss) == [refused_mark]
  })
}

test "a refused address that's corrected leaves the sheet, and isn't tried again" {
  with_server(() => {
    (boss, since) = (admin(), checkpoint())
    set_peer("smtp", :status(550))
    mistyped = TestPerson { ..ann, email: "anm@example.com" }
    _ = boss.put(day_path, one_scene([mistyped], uncalled: [bo, cy]))
    wait(2s)

    set_peer("smtp", :ok)
    _ = boss.put(day_path, ann_in("Pub"))
    wait(2m)
    expect mailed(since) == ["ann"] and marks(boss) == ["Ann: accepted"]

    // If it's called again, its new mail isn't marked by the old one's refusal.
    set_peer("smtp", :slow(20s))
    new_owner = person("Cy", email: mistyped.email)
    _ = boss.put(day_path, one_scene([ann, new_owner], uncalled: [bo]))
    wait(2s)
    expect marks(boss) == ["Ann: accepted", "Cy: NOT ACCEPTED: still trying"]
  })
}

test "mailing everyone brings a refused address back to the sheet, even once it's corrected" {
  with_server(() => {
    (boss, since) = (admin(), checkpoint())
    decline_mail_to("anm@example.com", 550)
    _ = save_day(boss, one_scene([TestPerson { ..ann, email: "anm@example.com" }]))
    expect marks(boss) == [refused_mark]
    expect save_day(boss, one_scene([ann])) == 2 and marks(boss) == ["Ann: accepted"]

    expect boss.post(everyone_path, "").int_at("revision") == 3
    wait(5s)
    headline = "call at 08:00 on Tue 2 Mar"
    expect subjects(since, "ann") == [subject(2, headline), correction(3, headline)]
    expect sheet_cells(boss, day_path, ["Email", "Call time", "Scenes", "Mail"]) == [
      "ann@example.com|08:00|Sc. 7|accepted",
      "anm@example.com|no call||NOT ACCEPTED: refused, still trying",
    ]
    expect boss.post(resend_path, "").int_at("revision") == 3
  })
}

test "a refused mail is marked at once, and fails after three days, as a deferred one does" {
  is_refused = each(true, false)
  with_server(() => {
    (dee, since) = (day_mailed(), checkpoint())
    set_peer("smtp", :status(if is_refused { 550 } else { 451 }))
    _ = dee.put(day_path, bo_at(12))
    wait(2s)
    for passed in [71h, 1h] {
      expect bos_mark(dee)
        == "NOT ACCEPTED: {if is_refused { "refused, " } else { "" }}still trying"
      move_clock(passed)
      wait(6m)
    }

    set_peer("smtp", :ok)
    expect mailed(since).is_empty() and bos_mark(dee) == "NOT ACCEPTED: failed"
  })
}

test "refused mail outlasts a restart, and what is still refused fails and can be resent" {
  with_server(() => {
    boss = admin()
    since = checkpoint()
    set_peer("smtp", :status(550))
    _ = boss.put(day_path, pub_then("Docks", "14:00"))
    refused = ["Ann", "Bo"].map(name => "{name}: NOT ACCEPTED: refused, still trying")
    expect mailed(since).is_empty() and marks(boss) == refused
    start([])
    expect marks(boss) == refused and boss.post(resend_path, "").int_at("revision") == 1

    set_peer("smtp", :ok)
    decline_mail_to("bo@example.com", 550)
    wait(2m)
    expect marks(boss) == ["Ann: accepted", refused[1]]
    pass_three_days()
    expect marks(boss) == ["Ann: accepted", "Bo: NOT ACCEPTED: failed"]
    expect subjects(since, "ann")
      == ["Shoot of Tue 2 Mar 2027, revision 1: call at 08:00 on Tue 2 Mar"]

    set_peer("smtp", :ok)
    later = checkpoint()
    expect boss.post(resend_path, "").int_at("revision") == 2 and mailed(later) == ["bo"]
  })
}

test "whatever fails while a mail is refused, it goes once when the relay recovers" {
  set_time_limit(5m)
  with_server(() => {
    (boss, since) = (admin(), checkpoint())
    decline_mail_to("ann@example.com", 550)
    simulate(() => {
      _ = boss.put(day_path, ann_in("Pub"))
      wait(2s)
    })

    expect boss.put(day_path, ann_in("Pub")).int_at("revision") == 1
    expect becomes_true(20m, () => marks(boss) == [refused_mark])
    set_peer("smtp", :ok)
    expect becomes_true(2m, () => marks(boss) == ["Ann: accepted"]) and mailed(since) == ["ann"]
  })
}
