// Restoring a backup, and mailing everyone afterwards.
import server/scenarios {
  TestClient, anonymous, becomes_true, checkpoint, kill, main_host, send_sigterm, set_peer, start,
  wait,
}
import ./testing/clients {
  admin, assistant_director, day_path, everyone_path, resend_path, save_day, with_server,
}
import ./testing/downloads { marks }
import ./testing/inbox { correction, mailed, subjects }
import ./testing/relay { RelayState, decline_mail_to, pass_three_days }
import ./testing/sample_days { Plan, ann, cy, needed, one_scene, person }

with scenarios

// His call is at the scene's start, as Cy's is.
const bo = person("Bo", wardrobe: 0)

// Stops the server, hands its files to `f`, and starts it again.
fn with_files(f: nonblocking fn(edit Map<Text, List<u8>>)) {
  send_sigterm()
  main_host().edit_disk(disk => f(edit disk.files))
  start([])
}

test "after a restore, mailing everyone replaces a call that the server has forgotten" {
  with_server(() => {
    (boss, since) = (admin(), checkpoint())
    _ = save_day(boss, one_scene([ann], uncalled: [bo, cy]))
    var backup = Map<Text, List<u8>>()
    with_files(files => { backup = files })
    _ = save_day(boss, one_scene([ann], uncalled: [bo, cy], at: "07:30"))
    with_files(files => { files = copy backup })
    expect marks(boss) == ["Ann: accepted"]

    expect boss.post(everyone_path, "").status() == 200
    wait(5s)
    expect subjects(since, "ann") == [
      "Shoot of Tue 2 Mar 2027, revision 1: call at 08:00 on Tue 2 Mar",
      "CORRECTION: Shoot of Tue 2 Mar 2027, revision 2: call at 06:00 on Tue 2 Mar",
      "CORRECTION: Shoot of Tue 2 Mar 2027, revision 2: call at 08:00 on Tue 2 Mar",
    ]
  })
}

// Returns the admin, once Ann, Bo and Cy have been called, and Cy has been told that he's cut.
fn cy_cut() -> TestClient {
  boss = admin()
  expect save_day(boss, one_scene([ann, bo, cy])) == 1
  since = checkpoint()
  expect save_day(boss, one_scene([ann, bo], uncalled: [cy])) == 2 and mailed(since) == ["cy"]
  boss
}

test "mailing everyone is a new revision, for all who were ever called on that day alone" {
  with_server(() => {
    boss = cy_cut()
    _ = boss.put("/days/2027-03-01", one_scene([ann, cy], uncalled: [bo], at: "01:30"))
    wait(5s)
    (since, shown) = (checkpoint(), boss.get(day_path).body)
    reply = boss.post(everyone_path, "")
    expect reply.status() == 200 and reply.body == `{"date":"2027-03-02","revision":3}`
    expect mailed(since) == ["ann", "bo", "cy"]
    expect subjects(since, "ann") == [correction(3, "call at 08:00 on Tue 2 Mar")]
    expect subjects(since, "bo") == [correction(3, "call at 09:30 on Tue 2 Mar")]
    expect subjects(since, "cy") == [correction(3, "no call")]
    expect marks(boss) == ["Ann: accepted", "Bo: accepted"] and boss.get(day_path).body == shown

    later = checkpoint()
    expect boss.post(resend_path, "").int_at("revision") == 3
    expect boss.post("/days/2027-03-01/resend", "").int_at("revision") == 1
    expect mailed(later).is_empty()
  })
}

test "a mail to everyone stays due across a restart and a save, and has the latest call" {
  with_server(() => {
    boss = cy_cut()
    _ = boss.post(everyone_path, "")
    wait(5s)

    decline_mail_to("bo@example.com", 451)
    since = checkpoint()
    expect boss.post(everyone_path, "").int_at("revision") == 4
    expect mailed(since) == ["ann", "cy"]
    expect marks(boss) == ["Ann: accepted", "Bo: NOT ACCEPTED: still trying"]

    kill()
    start([])
    later = checkpoint()
    quicker_ann = person("Ann", makeup: 45, wardrobe: 30)
    expect save_day(boss, one_scene([quicker_ann, bo], uncalled: [cy])) == 5
    expect mailed(later) == ["ann"]
    expect subjects(later, "ann") == [correction(5, "call at 08:15 on Tue 2 Mar")]

    set_peer("smtp", :ok)
    wait(2m)
    expect subjects(since, "bo") == [correction(5, "call at 09:30 on Tue 2 Mar")]
    expect marks(boss) == ["Ann: accepted", "Bo: accepted"]
  })
}

test "someone whose mail is just going out is mailed again" {
  is_cut = each(false, true)
  with_server(() => {
    (boss, since) = (admin(), checkpoint())
    set_peer("smtp", :slow(20s))
    _ = save_day(boss, one_scene([ann], uncalled: [bo, cy]))
    if is_cut { _ = save_day(boss, one_scene([], uncalled: [ann, bo, cy])) }
    revision = boss.post(everyone_path, "").int_at("revision")

    // By now the relay has accepted the first mail, and not the second.
    wait(20s)
    expect marks(boss) == ["Ann: NOT ACCEPTED: still trying"]
    wait(30s)
    expect subjects(since, "ann") == [
      "Shoot of Tue 2 Mar 2027, revision 1: call at 08:00 on Tue 2 Mar",
      correction(revision, if is_cut { "no call" } else { "call at 08:00 on Tue 2 Mar" }),
    ]
    expect marks(boss).join("") == if is_cut { "" } else { "Ann: accepted" }
  })
}

test "a mail to everyone that fails or isn't confirmed is marked, and goes with a resend" {
  (trouble, mark) = each((RelayState.refusing, "failed"), (RelayState.silent, "may have been sent"))
  with_server(() => {
    boss = cy_cut()
    set_peer("smtp", trouble.response)
    _ = boss.post(everyone_path, "")
    wait(2m)
    if trouble is :refusing { pass_three_days() }
    expect marks(boss) == ["Ann", "Bo", "Cy"].map(name => "{name}: NOT ACCEPTED: {mark}")

    set_peer("smtp", :ok)
    since = checkpoint()
    expect boss.post(resend_path, "").int_at("revision") == 4
    expect mailed(since) == ["ann", "bo", "cy"]
    expect subjects(since, "bo") == [correction(4, "call at 09:30 on Tue 2 Mar")]
    expect marks(boss) == ["Ann: accepted", "Bo: accepted"]
  })
}

test "someone who is first called after a mail to everyone gets a first mail, and nobody else any" {
  with_server(() => {
    boss = admin()
    _ = save_day(boss, one_scene([ann], uncalled: [bo, cy]))
    _ = boss.post(everyone_path, "")
    wait(5s)
    since = checkpoint()
    _ = save_day(boss, one_scene([ann, bo], uncalled: [cy]))
    expect mailed(since) == ["bo"]
    expect subjects(since, "bo")
      == ["Shoot of Tue 2 Mar 2027, revision 3: call at 09:30 on Tue 2 Mar"]
  })
}

test "only an admin mails everyone, and only about a day that there is" {
  with_server(() => {
    (boss, dee, since) = (cy_cut(), assistant_director("dee"), checkpoint())
    expect dee.post(everyone_path, "").status() == 403
    expect anonymous().post(everyone_path, "").status() == 401
    expect boss.post("/days/2027-03-03/mail-everyone", "").status() == 404
    expect boss.get("/days").body == `{"days":[{"date":"2027-03-02","revision":2}]}`
    expect mailed(since).is_empty()
  })
}

type Step = revise(Plan) | relay(RelayState) | three_days | back_up | restore
type Steps = List<Step> where it.size <= 6

// What the server's files should say: the latest plan, and who has ever been called.
data Memory { plan: Plan, called: Set<Text> = Set() }

fn expected_headline(plan: Plan, name: Str) -> Text {
  if not needed(plan.needs).any(who => who.mailbox() == name) { return "no call" }
  (early, late) = match name {
    "ann" => ("06:00", "08:00")
    "bo" => ("07:15", "09:15")
    else => ("07:30", "09:30")
  }

  "call at {if plan.is_early { early } else { late }} on Tue 2 Mar"
}

fn revise(client: TestClient, edit memory: Memory, plan: Plan) {
  _ = save_day(client, plan.body())
  memory.plan = plan
  memory.called.extend(needed(plan.needs).map(who => who.mailbox()))
}

test "whatever was mailed or forgotten, mailing everyone tells each what the sheet says" (
  first: Plan,
  steps: Steps,
) {
  set_time_limit(5m)
  with_server(() => {
    boss = admin()
    var memory = Memory { plan: first }
    revise(boss, edit memory, first)
    var backup = Map<Text, List<u8>>(), backed_up: Memory? = none
    for step in steps {
      match step {
        :revise(plan) => revise(boss, edit memory, plan)
        :relay(state) => set_peer("smtp", state.response, optional: true)
        :three_days => pass_three_days()
        :back_up => {
          with_files(files => { backup = copy files })
          backed_up = memory
        }
        :restore => {
          memory = backed_up else continue
          with_files(files => { files = copy backup })
        }
      }
    }

    set_peer("smtp", :down, optional: true)
    wait(2s)
    since = checkpoint()
    revision = boss.post(everyone_path, "").int_at("revision")
    expect marks(boss).size == memory.called.size
    expect marks(boss).all(mark => {
      mark.ends_with("NOT ACCEPTED: still trying")
        or steps.has(:relay(:refusing)) and mark.ends_with("NOT ACCEPTED: refused, still trying")
    })

    set_peer("smtp", :ok)
    expect becomes_true(10m, () => marks(boss).all(mark => mark.ends_with(": accepted")))
    expect mailed(since) == memory.called.keys().sorted()
    for name in memory.called {
      expect subjects(since, name) == [correction(revision, expected_headline(memory.plan, name))]
    }
  })
}
