// Restoring a backup, and mailing everyone afterwards.
import server/scenarios {
  TestClient, becomes_true, checkpoint, main_host, send_sigterm, set_peer, start, wait,
}
import ./testing/clients { admin, everyone_path, save_day, with_server }
import ./testing/downloads { marks }
import ./testing/inbox { correction, mailed, subjects }
import ./testing/relay { RelayState, pass_three_days }
import ./testing/sample_days { Plan, ann, bo, cy, needed, one_scene }

with scenarios

// Stops the server, hands its files to `f`, and starts it again.
fn with_files(f: nonblocking fn(edit Map<Text, List<u8>>)) {
  send_sigterm()
  main_host().edit_disk(disk => f(edit disk.files))
  start([])
}

test "after a restore, mailing everyone replaces a call that the server has forgotten" {
  with_server(() => {
    (boss, since) = (admin(), checkpoint())
    _ = save_day(boss, one_scene([ann], uncalled: [bo, cy]))
    var backup = Map<Text, List<u8>>()
    with_files(files => { backup = files })
    _ = save_day(boss, one_scene([ann], uncalled: [bo, cy], at: "07:30"))
    with_files(files => { files = copy backup })
    expect marks(boss) == ["Ann: accepted"]

    expect boss.post(everyone_path, "").status() == 200
    wait(5s)
    expect subjects(since, "ann") == [
      "Shoot of Tue 2 Mar 2027, revision 1: call at 08:00 on Tue 2 Mar",
      "CORRECTION: Shoot of Tue 2 Mar 2027, revision 2: call at 06:00 on Tue 2 Mar",
      "CORRECTION: Shoot of Tue 2 Mar 2027, revision 2: call at 08:00 on Tue 2 Mar",
    ]
  })
}

type Step = revise(Plan) | relay(RelayState) | three_days | back_up | restore
type Steps = List<Step> where it.size <= 6

// What the server's files should say: the latest plan, and who has ever been called.
data Memory { plan: Plan, called: Set<Text> = Set() }

fn expected_headline(plan: Plan, name: Str) -> Text {
  if not needed(plan.needs).any(who => who.mailbox() == name) { return "no call" }
  (early, late) = match name {
    "ann" => ("06:00", "08:00")
    "bo" => ("07:15", "09:15")
    else => ("07:30", "09:30")
  }

  "call at {if plan.is_early { early } else { late }} on Tue 2 Mar"
}

fn revise(client: TestClient, edit memory: Memory, plan: Plan) {
  _ = save_day(client, plan.body())
  memory.plan = plan
  memory.called.extend(needed(plan.needs).map(who => who.mailbox()))
}

test "whatever was mailed or forgotten, mailing everyone tells each what the sheet says" (
  first: Plan,
  steps: Steps,
) {
  set_time_limit(5m)
  with_server(() => {
    boss = admin()
    var memory = Memory { plan: first }
    revise(boss, edit memory, first)
    var backup = Map<Text, List<u8>>(), backed_up: Memory? = none
    for step in steps {
      match step {
        :revise(plan) => revise(boss, edit memory, plan)
        :relay(state) => set_peer("smtp", state.response, optional: true)
        :three_days => pass_three_days()
        :back_up => {
          with_files(files => { backup = copy files })
          backed_up = memory
        }
        :restore => {
          memory = backed_up else continue
          with_files(files => { files = copy backup })
        }
      }
    }

    set_peer("smtp", :down, optional: true)
    wait(2s)
    since = checkpoint()
    revision = boss.post(everyone_path, "").int_at("revision")
    expect marks(boss).size == memory.called.size
    expect marks(boss).all(mark => {
      mark.ends_with("NOT ACCEPTED: still trying")
        or steps.has(:relay(:refusing)) and mark.ends_with("NOT ACCEPTED: refused, still trying")
    })

    set_peer("smtp", :ok)
    expect becomes_true(10m, () => marks(boss).all(mark => mark.ends_with(": accepted")))
    expect mailed(since) == memory.called.keys().sorted()
    for name in memory.called {
      expect subjects(since, name) == [correction(revision, expected_headline(memory.plan, name))]
    }
  })
}
