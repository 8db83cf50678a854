// How long mail is retried, and what a resend does after that. Refusals are in refusals.tests.
import server/scenarios { checkpoint, move_clock, power_loss, set_peer, start, wait }
import ./testing/clients {
  assistant_director, day_mailed, day_path, draft_path, publish_draft, resend_path, with_server,
}
import ./testing/downloads { bos_mark, marks }
import ./testing/inbox { mailed, revisions_mailed, subjects }
import ./testing/relay { pass_three_days }
import ./testing/sample_days { bo_at, bo_in, usual_day }

with scenarios

test "after an outage, only the latest revision is mailed, and only if it differs" {
  last_hour = each(11, 13)
  with_server(() => {
    (dee, since) = (day_mailed(), checkpoint())
    set_peer("smtp", :down)
    for hour in [12, last_hour] { _ = dee.put(day_path, bo_at(hour)) }
    power_loss()
    start([])

    set_peer("smtp", :ok)
    wait(2m)
    expect mailed(since).join(" ") == if last_hour == 11 { "" } else { "bo" }
    expect subjects(since, "bo").all(subject => subject.contains("revision 3: call at 12:45"))
    expect bos_mark(dee) == "accepted"
  })
}

test "a correction gets its own three days, however long the mail that it replaces has waited" {
  with_server(() => {
    (dee, since) = (day_mailed(), checkpoint())
    set_peer("smtp", :down)
    _ = dee.put(day_path, bo_at(12))
    wait(2s)
    move_clock(71h)
    expect dee.put(day_path, bo_at(13)).int_at("revision") == 3
    wait(6m)
    move_clock(2h)
    wait(6m)
    expect bos_mark(dee) == "NOT ACCEPTED: still trying"

    set_peer("smtp", :ok)
    wait(6m)
    expect revisions_mailed(since, "bo") == [3] and bos_mark(dee) == "accepted"
  })
}

test "a draft's mail gets its three days from when it's published" {
  with_server(() => {
    dee = assistant_director("dee")
    set_peer("smtp", :down)
    _ = dee.put(day_path, usual_day())
    _ = dee.put(draft_path, bo_in("Cafe"))
    move_clock(71h)
    expect publish_draft(dee, draft: 1, revision: 1).status() == 200
    move_clock(2h)
    wait(6m)
    expect marks(dee) == ["Ann", "Cy", "Bo"].map(name => "{name}: NOT ACCEPTED: still trying")
  })
}

test "a resend is a new revision, for just those whose mail failed or wasn't confirmed" {
  is_refused = each(true, false)
  with_server(() => {
    dee = day_mailed()
    set_peer("smtp", if is_refused { :status(550) } else { :drop })
    _ = dee.put(day_path, bo_at(12))
    wait(2s)
    if is_refused { pass_three_days() }

    set_peer("smtp", :ok)
    since = checkpoint()
    for _ in 0..2 { expect dee.post(resend_path, "").int_at("revision") == 3 }

    expect mailed(since) == ["bo"] and revisions_mailed(since, "bo") == [3]
    expect bos_mark(dee) == "accepted"
  })
}

test "a correction that wasn't confirmed is still a correction when it's resent" {
  with_server(() => {
    dee = day_mailed()
    set_peer("smtp", :drop)
    _ = dee.put(day_path, bo_at(12))
    wait(2s)

    set_peer("smtp", :ok)
    since = checkpoint()
    _ = dee.post(resend_path, "")
    wait(5s)
    expect subjects(since, "bo")
      == ["CORRECTION: Shoot of Tue 2 Mar 2027, revision 3: call at 11:45 on Tue 2 Mar"]
  })
}

test "a date that has no day can't be resent" {
  with_server(() => {
    expect day_mailed().post("/days/2027-03-09/resend", "").status() == 404
  })
}
