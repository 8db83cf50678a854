// Restoring a backup, and mailing everyone afterwards.
import server/scenarios { TestClient, checkpoint, main_host, send_sigterm, start, wait }
import ./scenes { admin, breakdown, day_path, mailed, marks, scene, subjects, with_server }

with scenarios

const everyone_path = "/days/2027-03-02/mail-everyone"

// Ann's call is 90 minutes before `start`, and Bo's and Cy's are at it.
fn pub_scene(start: Str, people: Str) -> Text {
  breakdown([scene("7", "2027-03-02T{start}", "Pub", people)]).replace(":15}", ":0}")
}

fn save(client: TestClient, day: Str) -> Int {
  revision = client.put(day_path, day).int_at("revision")
  wait(5s)
  revision
}

// Stops the server, hands its files to `f`, and starts it again.
fn with_files(f: nonblocking fn(edit Map<Text, List<u8>>)) {
  send_sigterm()
  main_host().edit_disk(disk => f(edit disk.files))
  start([])
}

test "after a restore, mailing everyone replaces a call that the server has forgotten" {
  with_server(() => {
    (boss, since) = (admin(), checkpoint())
    _ = save(boss, pub_scene("09:30", "ann"))
    var backup = Map<Text, List<u8>>()
    with_files(files => { backup = files })
    _ = save(boss, pub_scene("07:30", "ann"))
    with_files(files => { files = copy backup })
    expect marks(boss) == ["Ann: accepted"]

    expect boss.post(everyone_path, "").status() == 200
    wait(5s)
    expect subjects(since, "ann") == [
      "Shoot of Tue 2 Mar 2027, revision 1: call at 08:00 on Tue 2 Mar",
      "CORRECTION: Shoot of Tue 2 Mar 2027, revision 2: call at 06:00 on Tue 2 Mar",
      "CORRECTION: Shoot of Tue 2 Mar 2027, revision 2: call at 08:00 on Tue 2 Mar",
    ]
  })
}
