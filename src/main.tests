// Tests of the whole server that make up their own requests.
import server/access_test { Customer }
import server/request_search
import server/scenarios { anonymous }
import server/two_worlds
import ./testing/clients {
  add_account, admin, assistant_director, day_path, draft_path, preview_path, publish_draft,
  sheet_path, with_server,
}
import ./testing/sample_days { bo_in, usual_day }

with scenarios

// Everyone works on the one production, so the two "customers" share everything.
fn set_up(name: Str) -> Customer {
  (director, office) = (assistant_director(name), add_account("{name}-office", "office"))
  spare = assistant_director("{name}-spare")
  _ = director.put(day_path, bo_in("{name}'s pub"))
  revision = director.get("/days").int_at("days.0.revision")
  _ = publish_draft(director, director.put(draft_path, usual_day()).int_at("draft"), revision)
  _ = director.put(draft_path, bo_in("{name}'s cafe"))
  Customer {
    people: [director, office],
    staff: [admin()],
    staff_only: ["/accounts", "/accounts/*", "/days/:date/mail-everyone"],
    refused: [(office, "POST PUT DELETE /days/*")],
    leavers: [(spare, admin().new_request("DELETE", "/accounts/{name}-spare", ""))],
  }
}

test "each route refuses those who may not use it" {
  set_time_limit(5m)
  access_test.run(with_server, set_up, [:shared("/*")])
}

test "a stranger and a removed account can't tell that there's a day or a draft" {
  set_time_limit(5m)
  path = each(day_path, draft_path)
  two_worlds.run(with_server, worlds => {
    (dee, leaver) = (assistant_director("dee"), assistant_director("lee"))
    expect admin().delete("/accounts/lee").status() == 204
    _ = worlds.secretly(
      owner: dee,
      outsiders: [anonymous(), leaver],
      () => dee.put(path, usual_day()),
    )
    worlds.also_get([day_path, sheet_path, draft_path, preview_path, "{draft_path}/sheet.csv"])
  })
}

test "no sequence of requests breaks a rule" (seed: request_search.Seed) {
  request_search.run(with_server, seed, set_up)
}
