// What happens to the mail when the relay, the disk or the server itself fails.
import tasks
import server/scenarios {
  becomes_true, checkpoint, kill, listen_at, send_sigterm, set_peer, start, wait, write_bytes,
}
import ./testing/clients {
  assistant_director, day_mailed, day_path, sheet_path, with_relay_at, with_server,
}
import ./testing/downloads { bos_mark, marks }
import ./testing/inbox { mailed, revisions_mailed, subjects }
import ./testing/relay { conversation }
import ./testing/sample_days { ann_in, bo_at, usual_day }

with scenarios

test "a change that's undone while the relay has its mail is corrected back" {
  with_server(() => {
    (dee, since) = (day_mailed(), checkpoint())
    set_peer("smtp", :slow(10s))
    _ = dee.put(day_path, bo_at(12))
    wait(2s)
    _ = dee.put(day_path, usual_day())
    expect bos_mark(dee) == "NOT ACCEPTED: still trying"

    wait(30s)
    expect subjects(since, "bo").map(subject => copy subject.split(':').get(2) else "")
      == [" call at 11", " call at 10"]
    expect bos_mark(dee) == "accepted"
  })
}

test "a mail that the relay never confirms isn't sent again" {
  is_killed = each(false, true)
  with_server(() => {
    (dee, since) = (day_mailed(), checkpoint())
    set_peer("smtp", if is_killed { :stall } else { :drop })
    _ = dee.put(day_path, bo_at(12))
    wait(2s)
    set_peer("smtp", :ok)
    if is_killed {
      kill()
      start([])
    }

    wait(5m)
    expect mailed(since) == ["bo"] and bos_mark(dee) == "NOT ACCEPTED: may have been sent"
  })
}

test "a shutdown waits for the relay's answer" {
  with_server(() => {
    (dee, since) = (day_mailed(), checkpoint())
    set_peer("smtp", :slow(10s))
    _ = dee.put(day_path, bo_at(12))
    wait(2s)
    send_sigterm()
    start([])
    expect mailed(since) == ["bo"] and bos_mark(dee) == "accepted"
  })
}

test "a relay that takes minutes to answer gets one copy, which is marked as accepted" {
  with_server(() => {
    (dee, since) = (day_mailed(), checkpoint())
    set_peer("smtp", :slow(3m))
    _ = dee.put(day_path, bo_at(12))
    wait(8m)
    expect mailed(since) == ["bo"] and bos_mark(dee) == "accepted"
  })
}

// The usual relay is only slow to confirm, so this test plays one itself.
test "a relay that takes 11 s over each reply gets the mail at the first try" {
  // What the server should send after each line of the relay's `conversation`.
  answers = [
    "EHLO",
    "STARTTLS",
    "EHLO",
    "MAIL FROM",
    "RCPT TO:<ann@example.com>",
    "DATA",
    "revision 1: call at 08:00",
    "QUIT",
  ]
  with_relay_at("localhost:2525", () => {
    listen_at("relay", 2525)
    dee = assistant_director("dee")
    _ = dee.put(day_path, ann_in("Pub"))
    for i, reply in conversation {
      wait(11s)
      expect write_bytes("relay", "{reply}\r\n", 2s).body.contains(answers[i])
    }

    expect becomes_true(5s, () => marks(dee) == ["Ann: accepted"])
  })
}

test "whatever fails while two directors revise a day, nobody is mailed twice or misled" {
  set_time_limit(5m)
  with_server(() => {
    since = checkpoint()
    directors = [day_mailed(), assistant_director("dan")]
    simulate(() => {
      _ = tasks.map_index(2, i => directors[i].put(day_path, bo_at(12 + i)))
      wait(2s)
    })

    dee = directors[0]
    expect becomes_true(20m, () => bos_mark(dee) != "NOT ACCEPTED: still trying")
    expect revisions_mailed(since, "ann") == [1] and revisions_mailed(since, "cy") == [1]
    revisions = revisions_mailed(since, "bo")
    for i in 1..revisions.size { expect revisions[i - 1] < revisions[i] }

    // Unless the sheet marks him, Bo's last mail has the time that the sheet does.
    if bos_mark(dee) == "accepted" {
      told = subjects(since, "bo").last()?.cut_text("call at ").1?.first_bytes(5)
        else panic("he was mailed")
      expect dee.get(sheet_path).body.contains("\"bo@example.com\",\"2027-03-02\",\"{told}\"")
    }
  })
}
