// What happens to a mail that the relay refuses.
import server/scenarios { checkpoint, close, listen_at, move_clock, set_peer, wait, write_bytes }
import ./scenes {
  admin, breakdown, day_path, mailed, marks, scene, subjects, with_relay_at, with_server,
}

with scenarios

fn in_pub(people: Str) -> Text { breakdown([scene("7", "2027-03-02T09:30", "Pub", people)]) }

test "a mail that met a sending limit goes out once the relay recovers" {
  with_server(() => {
    (boss, since) = (admin(), checkpoint())
    set_peer("smtp", :status(550))
    _ = boss.put(day_path, in_pub("ann"))
    expect mailed(since).is_empty()

    set_peer("smtp", :ok)
    wait(2m)
    expect subjects(since, "ann")
      == ["Shoot of Tue 2 Mar 2027, revision 1: call at 08:00 on Tue 2 Mar"]
    expect marks(boss) == ["Ann: accepted"]
  })
}

// What a relay says, from its greeting to its answer to a mail's last line.
const conversation: List<Text> = [
  "220 relay",
  "250-relay\r\n250 STARTTLS",
  "220 go ahead",
  "250 relay",
  "250 sender ok",
  "250 recipient ok",
  "354 go ahead",
  "250 taken",
]

const refusals: List<Text> = [
  "421 4.3.2 Closing",
  "450 4.2.1 Later",
  "550 Daily sending quota exceeded",
  "550 5.1.1 No such user",
  "550 5.2.1 Receiving mail too quickly",
  "550 5.7.1 Denied",
  "552 5.2.2 Mailbox full",
  "552 5.3.4 Too big",
  "553 Sender is not allowed to relay",
  "554 5.6.0 Content",
]

// Waits for the server's next try, and gives it these replies. Returns what the server sent.
fn play_relay(replies: [Text]) -> Text {
  listen_at("relay", 2525)
  sent = replies.map(reply => write_bytes("relay", "{reply}\r\n", 2m).body).join("")
  close("relay")
  wait(500ms)
  sent
}

test "every refusal, at any step, is retried for three days, and the mail then goes once" {
  set_time_limit(5m)
  refused = conversation[..each(0..conversation.size)] + [refusals[each(0..refusals.size)]]
  with_relay_at("localhost:2525", () => {
    boss = admin()
    _ = boss.put(day_path, in_pub("ann"))
    _ = play_relay(refused)
    move_clock(71h + 50m)
    _ = play_relay(refused)
    expect marks(boss) is [mark] and mark.ends_with("still trying")

    expect play_relay(conversation).contains("Subject: Shoot of Tue 2 Mar 2027, revision 1:")
    expect marks(boss) == ["Ann: accepted"] and play_relay(conversation[..1]) == ""
  })
}
