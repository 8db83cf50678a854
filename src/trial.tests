// Keeping data that's for trying the server out apart from data that's for real.
import server/scenarios { checkpoint, kill, mail_relay_address, start, start_command }
import ./scenes { admin, day_path, mailed, marks, usual_day, with_relay_at }

with scenarios

// Expects the server to exit, and say why, if it's started with these settings.
fn expect_refusal(settings: Str) {
  server = start_command(settings)
  expect server.wait_for_exit(10s) == 2 and server.stdout() == ""
  expect server.stderr().lines().any(line => line.contains("SMTP") and line.contains("DATA"))
}

test "data whose mail was only printed doesn't start with a real relay" {
  with_relay_at("log", () => {
    (boss, since) = (admin(), checkpoint())
    _ = boss.put(day_path, usual_day())
    expect mailed(since).is_empty() and since.was_logged("revision 1: call at 06:30")
    expect marks(boss) == ["Ann: accepted", "Cy: accepted", "Bo: accepted"]

    kill()
    expect_refusal("SMTP={mail_relay_address("smtp")}")
    expect mailed(since).is_empty()

    start([])
    expect boss.get("/days").int_at("days.0.revision") == 1
  })
}
