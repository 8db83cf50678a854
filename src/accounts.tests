import tasks
import server/scenarios { anonymous, as_user, kill, start }
import ./testing/clients { add_account, admin, assistant_director, day_path, with_server }
import ./testing/sample_days { usual_day }

with scenarios

test "only the admin adds and removes accounts" {
  with_server(() => {
    dee = assistant_director("dee")
    eve = `{"name":"eve","password":"eve password","role":"office"}`
    expect anonymous().post("/accounts", eve).status() == 401
    expect dee.post("/accounts", eve).status() == 403
    expect admin().post("/accounts", eve).status() == 201
    expect admin().post("/accounts", eve).status() == 409

    expect dee.delete("/accounts/eve").status() == 403
    expect admin().delete("/accounts/admin").status() == 403
    expect admin().delete("/accounts/dee").status() == 204
    expect dee.get("/days").status() == 401
  })
}

test "an account that's named by an email address can be removed" {
  with_server(() => {
    dee = assistant_director("dee@example.com")
    expect admin().delete("/accounts/dee@example.com").status() == 204
    expect dee.put(day_path, usual_day()).status() == 401
  })
}

test "an admin can remove another, even the first" {
  with_server(() => {
    (first, second) = (admin(), add_account("ada", "admin"))
    expect second.delete("/accounts/ADA").status() == 403
    expect second.delete("/accounts/admin").status() == 204
    expect first.get("/days").status() == 401
  })
}

test "of two admins who remove each other at once, one is left" {
  with_server(() => {
    (admins, rivals) = ([admin(), add_account("ada", "admin")], ["ada", "admin"])
    statuses = simulate(only: [], () => {
      tasks.map_index(2, i => admins[i].delete("/accounts/{rivals[i]}").status())
    })

    expect statuses.sorted() == [204, 401]
    expect admins.map(it => it.get("/days").status()).sorted() == [200, 401]
  })
}

test "an admin sees the account that a removed admin left behind, and nobody else does" {
  with_server(() => {
    (boss, zed, eve) = (admin(), add_account("Zed", "office"), add_account("eve", "admin"))
    spare = `{"name":"spare","password":"spare password","role":"admin"}`
    expect eve.post("/accounts", spare).status() == 201
    expect boss.delete("/accounts/eve").status() == 204

    listed = boss.get("/accounts")
    expect listed.status() == 200
    expect listed.body
      == `{"accounts":[{"name":"admin","role":"admin"},`
        + `{"name":"spare","role":"admin"},{"name":"Zed","role":"office"}]}`
    expect zed.get("/accounts").status() == 403 and anonymous().get("/accounts").status() == 401

    expect boss.delete("/accounts/spare").status() == 204
    expect boss.get("/accounts").body
      == `{"accounts":[{"name":"admin","role":"admin"},{"name":"Zed","role":"office"}]}`
  })
}

// Names are put together from these, since random text seldom looks like an address or a path.
const name_parts: List<Text> = ["dee", "Zoë", "@", "@example.com", ".", " ", "/", "%41", "?", "+"]

type NamePart = Int where 0 <= it < name_parts.size
type NameParts = List<NamePart> where 1 <= it.size <= 4

test "any account that's added can be removed, and then has no access" (
  parts: NameParts,
  role: Role,
) {
  name = parts.map(part => name_parts[part]).join("")
  login = json.object().put("name", name).put("password", "a long password")
  with_server(() => {
    boss = admin()
    added = boss.post("/accounts", (copy login).put("role", role.name).finish())
    if added.status() != 201 {
      expect added.text_at("error") == "bad_name"
      return
    }

    leaver = as_user("leaver").with_login(anonymous().post("/login", (copy login).finish()))
    expect leaver.get("/days").status() == 200

    expect boss.delete("/accounts/{name.percent_encode()}").status() == 204
    expect leaver.get("/days").status() == 401
    expect anonymous().post("/login", (copy login).finish()).status() == 401
  })
}

// These are in the order of the list, which isn't the order of their bytes.
const listed_names: List<Text> = ["_x", "Abe", "admin", "dee@example.com", "Zed", "zoe", "Émile"]

type ListedName = Int where 0 <= it < listed_names.size
type AccountStep = add(ListedName, Role) | remove(ListedName)
type AccountSteps = List<AccountStep> where it.size <= 8

test "the list has just the accounts that can sign in, and only an admin sees it" (
  steps: AccountSteps,
) {
  set_time_limit(2m)
  with_server(() => {
    boss = admin()
    var roles = Map<Text, Role>()
    for step in steps {
      match step {
        :add(i, role) => {
          name = listed_names[i]
          form = json.object().put("name", name).put("password", "{name} password")
          if boss.post("/accounts", form.put("role", role.name).finish()).status() == 201 {
            roles[name] = role
          }
        }
        :remove(i) => _ = boss.delete("/accounts/{listed_names[i].percent_encode()}")
      }
    }

    list = boss.get("/accounts").body
    var expected = List<Text>()
    for i, name in listed_names {
      form = json.object().put("name", name).put("password", "{name} password")
      login = anonymous().post("/login", form.finish())
      if login.status() != 200 { continue }

      role = roles.get(name) else Role.admin
      expected.push(json.object().put("name", name).put("role", role.name).finish())
      seen = as_user("user{i}").with_login(login).get("/accounts")
      expect if role is :admin { seen.body == list } else { seen.status() == 403 }
    }

    expect list == "\{\"accounts\":[{expected.join(",")}]}"
  })
}

test "a new password replaces the one that the admin chose" {
  with_server(() => {
    change = `{"old_password":"dee password","new_password":"only dee knows"}`
    expect assistant_director("dee").post("/password", change).status() == 200
    expect anonymous().post("/login", `{"name":"dee","password":"dee password"}`).status() == 401
    expect anonymous().post("/login", `{"name":"dee","password":"only dee knows"}`).status() == 200
  })
}

test "logging out ends that session alone, even after a crash" {
  with_server(() => {
    (first, second) = (admin(), admin())
    expect second.post("/logout", "").status() == 204

    kill()
    start([])
    expect second.get("/days").status() == 401 and first.get("/days").status() == 200
  })
}
