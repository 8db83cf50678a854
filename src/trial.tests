import system
import server/members
import server/saved_state
import server/scenarios {
  anonymous, checkpoint, kill, mail_relay_address, power_loss, run_command, send_sigterm,
  set_disk_fault, start, start_command,
}
import ./access { Role }
import ./main
import ./testing/clients { admin, day_path, everyone_path, log_in, settings_for, with_relay_at }
import ./testing/downloads { marks }
import ./testing/inbox { mailed }
import ./testing/sample_days { ann, bo, breakdown, cy, scene, usual_day }

with scenarios

// Expects the server to exit, and say why, if it's started with these settings.
fn expect_refusal(settings: Str) {
  server = start_command(settings)
  expect server.wait_for_exit(10s) == 2 and server.stdout() == ""
  expect server.stderr().lines().any(line => line.contains("SMTP") and line.contains("DATA"))
}

test "data whose mail was only printed doesn't start with a real relay" {
  with_relay_at("log", () => {
    (boss, since) = (admin(), checkpoint())
    _ = boss.put(day_path, usual_day())
    expect mailed(since).is_empty() and since.was_logged("revision 1: call at 06:30")
    expect marks(boss) == ["Ann: accepted", "Cy: accepted", "Bo: accepted"]

    kill()
    expect_refusal("SMTP={mail_relay_address("smtp")}")
    expect mailed(since).is_empty()

    start([])
    expect boss.get("/days").int_at("days.0.revision") == 1
  })
}

type Ending = stopped | killed | power_lost

// One run of the server. With `adds_admin`, it's started with an admin's name that's new.
data Run { prints: Bool, adds_admin: Bool, saves: Bool, ending: Ending }
type Runs = List<Run> where it.size <= 3

test "however it's started and stopped, data only ever serves as it first did" (
  first: Run,
  later: Runs,
) {
  set_time_limit(5m)
  scenarios.run(main.main, autostart: false, settings: ["MAIL_FROM=calls@example.com"], () => {
    var accounts = 0
    for i, run in [first] + later {
      smtp = if run.prints { "log" } else { mail_relay_address("relay {i}") }
      name = if run.adds_admin { "admin{i}" } else { "" }
      settings: List<Text> = ["SMTP={smtp}", "ADMIN_NAME={name}", "ADMIN_PASSWORD={name} password"]
      since = checkpoint()
      if run.prints != first.prints {
        expect_refusal(settings.map(it => "'{it}'").join(" "))
        expect mailed(since).is_empty()
        continue
      }

      start(settings)
      expect anonymous().get("/healthz").status() == 200
      if run.adds_admin {
        // A start that was refused has added nobody.
        accounts += 1
        boss = log_in(name)
        expect boss.get("/accounts").int_at("accounts.size") == accounts
        if run.saves {
          day = breakdown([ann, bo, cy], [scene("{i}", "2027-03-02T09:30", "Pub", [ann])])
          _ = boss.put(day_path, day)
          expect mailed(since).has("ann") != first.prints and marks(boss) == ["Ann: accepted"]
        }
      }

      match run.ending {
        :stopped => send_sigterm()
        :killed => kill()
        :power_lost => power_loss()
      }
    }
  })
}

test "data that had a real relay doesn't start with SMTP=log, even with nothing saved" {
  with_relay_at(mail_relay_address("first"), () => {
    send_sigterm()
    expect_refusal("SMTP=log")

    start(["SMTP={mail_relay_address("second")}"])
    since = checkpoint()
    _ = admin().put(day_path, usual_day())
    expect mailed(since) == ["ann", "bo", "cy"]
  })
}

test "whatever fails in its first start, data that has printed a mail is a trial's" {
  set_time_limit(5m)
  scenarios.run(main.main, autostart: false, () => {
    simulate(() => start(settings_for("log")))
    start([])
    expect admin().put(day_path, usual_day()).status() == 201
    power_loss()
    expect_refusal("SMTP={mail_relay_address("smtp")}")
  })
}

// Leaves the data as the first start of an older release did.
fn older_main() {
  with saved_state.Store = database.open() {
    members.add_admin_from_env("ADMIN_NAME", "ADMIN_PASSWORD", database, Role.admin.level)
    database.close()
  }
}

fn either_build() -> u8 {
  if Env.get("BUILD") != "old" { return main.main() }
  older_main() catch _ { return 1 }
  0
}

test "older data starts either way, and mailing everyone replaces its printed mail" {
  printing = settings_for("log")
  scenarios.run(either_build, autostart: false, settings: printing.map(it => it[..]), () => {
    expect run_command("BUILD=old").exit_code == 0
    start([])
    (boss, since) = (admin(), checkpoint())
    _ = boss.put(day_path, usual_day())
    expect mailed(since).is_empty()

    start(["SMTP={mail_relay_address("smtp")}"])
    expect boss.post(everyone_path, "").int_at("revision") == 2
    expect mailed(since) == ["ann", "bo", "cy"]

    start(["SMTP=log"])
    expect boss.get(day_path).status() == 200
  })
}

test "the check needs no room on the disk after the first start" {
  with_relay_at("log", () => {
    boss = admin()
    _ = boss.put(day_path, usual_day())
    kill()
    set_disk_fault(:full, optional: true)
    start([])
    expect boss.get(day_path).status() == 200
  })
}
