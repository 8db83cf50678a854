// An admin's request to mail everyone. restore.tests has its use after a restore.
import tasks
import server/scenarios {
  TestClient, anonymous, becomes_true, checkpoint, kill, set_peer, start, wait,
}
import ./testing/clients {
  admin, assistant_director, day_mailed, day_path, everyone_path, resend_path, save_day,
  with_server,
}
import ./testing/downloads { has_mail_settled, marks }
import ./testing/inbox { correction, mailed, revisions_mailed, subjects }
import ./testing/relay { RelayState, decline_mail_to, pass_three_days }
import ./testing/sample_days { ann, bo_at, cy, one_scene, person }

with scenarios

// In the days that are written out here, his call is at the scene's start, as Cy's is.
const bo = person("Bo", wardrobe: 0)

// Returns the admin, once Ann, Bo and Cy have been called, and Cy has been told that he's cut.
fn cy_cut() -> TestClient {
  boss = admin()
  expect save_day(boss, one_scene([ann, bo, cy])) == 1
  since = checkpoint()
  expect save_day(boss, one_scene([ann, bo], uncalled: [cy])) == 2 and mailed(since) == ["cy"]
  boss
}

test "mailing everyone is a new revision, for all who were ever called on that day alone" {
  with_server(() => {
    boss = cy_cut()
    _ = boss.put("/days/2027-03-01", one_scene([ann, cy], uncalled: [bo], at: "01:30"))
    wait(5s)
    (since, shown) = (checkpoint(), boss.get(day_path).body)
    reply = boss.post(everyone_path, "")
    expect reply.status() == 200 and reply.body == `{"date":"2027-03-02","revision":3}`
    expect mailed(since) == ["ann", "bo", "cy"]
    expect subjects(since, "ann") == [correction(3, "call at 08:00 on Tue 2 Mar")]
    expect subjects(since, "bo") == [correction(3, "call at 09:30 on Tue 2 Mar")]
    expect subjects(since, "cy") == [correction(3, "no call")]
    expect marks(boss) == ["Ann: accepted", "Bo: accepted"] and boss.get(day_path).body == shown

    later = checkpoint()
    expect boss.post(resend_path, "").int_at("revision") == 3
    expect boss.post("/days/2027-03-01/resend", "").int_at("revision") == 1
    expect mailed(later).is_empty()
  })
}

test "a mail to everyone stays due across a restart and a save, and has the latest call" {
  with_server(() => {
    boss = cy_cut()
    _ = boss.post(everyone_path, "")
    wait(5s)

    decline_mail_to("bo@example.com", 451)
    since = checkpoint()
    expect boss.post(everyone_path, "").int_at("revision") == 4
    expect mailed(since) == ["ann", "cy"]
    expect marks(boss) == ["Ann: accepted", "Bo: NOT ACCEPTED: still trying"]

    kill()
    start([])
    later = checkpoint()
    quicker_ann = person("Ann", makeup: 45, wardrobe: 30)
    expect save_day(boss, one_scene([quicker_ann, bo], uncalled: [cy])) == 5
    expect mailed(later) == ["ann"]
    expect subjects(later, "ann") == [correction(5, "call at 08:15 on Tue 2 Mar")]

    set_peer("smtp", :ok)
    wait(2m)
    expect subjects(since, "bo") == [correction(5, "call at 09:30 on Tue 2 Mar")]
    expect marks(boss) == ["Ann: accepted", "Bo: accepted"]
  })
}

test "someone whose mail is just going out is mailed again" {
  is_cut = each(false, true)
  with_server(() => {
    (boss, since) = (admin(), checkpoint())
    set_peer("smtp", :slow(20s))
    _ = save_day(boss, one_scene([ann], uncalled: [bo, cy]))
    if is_cut { _ = save_day(boss, one_scene([], uncalled: [ann, bo, cy])) }
    revision = boss.post(everyone_path, "").int_at("revision")

    // By now the relay has accepted the first mail, and not the second.
    wait(20s)
    expect marks(boss) == ["Ann: NOT ACCEPTED: still trying"]
    wait(30s)
    expect subjects(since, "ann") == [
      "Shoot of Tue 2 Mar 2027, revision 1: call at 08:00 on Tue 2 Mar",
      correction(revision, if is_cut { "no call" } else { "call at 08:00 on Tue 2 Mar" }),
    ]
    expect marks(boss).join("") == if is_cut { "" } else { "Ann: accepted" }
  })
}

test "a mail to everyone that fails or isn't confirmed is marked, and goes with a resend" {
  (trouble, mark) = each((RelayState.refusing, "failed"), (RelayState.silent, "may have been sent"))
  with_server(() => {
    boss = cy_cut()
    set_peer("smtp", trouble.response)
    _ = boss.post(everyone_path, "")
    wait(2m)
    if trouble is :refusing { pass_three_days() }
    expect marks(boss) == ["Ann", "Bo", "Cy"].map(name => "{name}: NOT ACCEPTED: {mark}")

    set_peer("smtp", :ok)
    since = checkpoint()
    expect boss.post(resend_path, "").int_at("revision") == 4
    expect mailed(since) == ["ann", "bo", "cy"]
    expect subjects(since, "bo") == [correction(4, "call at 09:30 on Tue 2 Mar")]
    expect marks(boss) == ["Ann: accepted", "Bo: accepted"]
  })
}

test "someone who is first called after a mail to everyone gets a first mail, and nobody else any" {
  with_server(() => {
    boss = admin()
    _ = save_day(boss, one_scene([ann], uncalled: [bo, cy]))
    _ = boss.post(everyone_path, "")
    wait(5s)
    since = checkpoint()
    _ = save_day(boss, one_scene([ann, bo], uncalled: [cy]))
    expect mailed(since) == ["bo"]
    expect subjects(since, "bo")
      == ["Shoot of Tue 2 Mar 2027, revision 3: call at 09:30 on Tue 2 Mar"]
  })
}

test "only an admin mails everyone, and only about a day that there is" {
  with_server(() => {
    (boss, dee, since) = (cy_cut(), assistant_director("dee"), checkpoint())
    expect dee.post(everyone_path, "").status() == 403
    expect anonymous().post(everyone_path, "").status() == 401
    expect boss.post("/days/2027-03-03/mail-everyone", "").status() == 404
    expect boss.get("/days").body == `{"days":[{"date":"2027-03-02","revision":2}]}`
    expect mailed(since).is_empty()
  })
}

test "whatever fails as everyone is mailed during a save, nobody is missed or mailed twice" {
  set_time_limit(5m)
  with_server(() => {
    (dee, boss, since) = (day_mailed(), admin(), checkpoint())
    replies = simulate(() => {
      both = tasks.map_index(2, i => {
        if i == 0 { boss.post(everyone_path, "") } else { dee.put(day_path, bo_at(12)) }
      })

      wait(2s)
      both
    })

    expect becomes_true(20m, () => has_mail_settled(dee))
    for name in ["Ann", "Bo", "Cy"] {
      revisions = revisions_mailed(since, name.lower_ascii())
      for i in 1..revisions.size { expect revisions[i - 1] < revisions[i] }
      if replies[0].end is :status(200) and marks(dee).has("{name}: accepted") {
        expect (revisions.last() else 0) >= replies[0].int_at("revision")
      }
    }
  })
}
