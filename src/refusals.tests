// What happens to a mail that the relay refuses.
import server/scenarios { checkpoint, set_peer, wait }
import ./scenes { admin, breakdown, day_path, mailed, marks, scene, subjects, with_server }

with scenarios

fn in_pub(people: Str) -> Text { breakdown([scene("7", "2027-03-02T09:30", "Pub", people)]) }

test "a mail that met a sending limit goes out once the relay recovers" {
  with_server(() => {
    (boss, since) = (admin(), checkpoint())
    set_peer("smtp", :status(550))
    _ = boss.put(day_path, in_pub("ann"))
    expect mailed(since).is_empty()

    set_peer("smtp", :ok)
    wait(2m)
    expect subjects(since, "ann")
      == ["Shoot of Tue 2 Mar 2027, revision 1: call at 08:00 on Tue 2 Mar"]
    expect marks(boss) == ["Ann: accepted"]
  })
}
