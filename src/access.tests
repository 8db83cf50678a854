// Who may see and change a day or a draft. Who may manage accounts is in accounts.tests.
import server/access_test
import server/scenarios { anonymous }
import server/two_worlds
import ./testing/clients {
  add_account, admin, assistant_director, day_path, draft_path, preview_path, publish_draft,
  resend_path, set_up, sheet_path, with_server,
}
import ./testing/sample_days { usual_day }

with scenarios

test "the office reads days, and a stranger does nothing" {
  with_server(() => {
    _ = assistant_director("dee").put(day_path, usual_day())
    office = add_account("olga", "office")
    expect office.put(day_path, usual_day()).status() == 403
    expect office.post(resend_path, "").status() == 403
    for path in ["/days", day_path] {
      expect office.get(path).status() == 200
      expect anonymous().get(path).status() == 401
    }
  })
}

test "the office reads a draft but can't change it, and a stranger can do neither" {
  with_server(() => {
    office = add_account("olga", "office")
    _ = admin().put(draft_path, usual_day())
    for path in ["/drafts", draft_path, preview_path, "{draft_path}/sheet.csv"] {
      expect office.get(path).status() == 200 and anonymous().get(path).status() == 401
    }

    for (client, status) in [(office, 403), (anonymous(), 401)] {
      expect client.put(draft_path, usual_day()).status() == status
      expect client.delete(draft_path).status() == status
      expect publish_draft(client, draft: 1, revision: 0).status() == status
    }
  })
}

test "each route refuses those who may not use it" {
  set_time_limit(5m)
  access_test.run(with_server, set_up, [:shared("/*")])
}

test "a stranger and a removed account can't tell that there's a day or a draft" {
  set_time_limit(5m)
  path = each(day_path, draft_path)
  two_worlds.run(with_server, worlds => {
    (dee, leaver) = (assistant_director("dee"), assistant_director("lee"))
    expect admin().delete("/accounts/lee").status() == 204
    _ = worlds.secretly(
      owner: dee,
      outsiders: [anonymous(), leaver],
      () => dee.put(path, usual_day()),
    )
    worlds.also_get([day_path, sheet_path, draft_path, preview_path, "{draft_path}/sheet.csv"])
  })
}
