// Accounts. Nobody signs themselves up, because an assistant director can have mail sent to any
// address. The admin comes from the settings, and adds everyone else.
import error
import json { Json }
import server/account
import server/http { Anyone, NoLimit, Request, Response, SignedIn, Staff }
import server/members
import server/verbs { Verbs }
import ./access { Role }
import ./state { database }

pub fn add_routes(edit router: http.Router<Text>) {
  // Every route about other people's accounts is for admins, who are the server's staff.
  claim before http.Router.adds(_, route, _) {
    route.entry is :staff or route.text is "POST /login" | "POST /logout" | "POST /password"
  }

  router.write("POST /logout", log_out)
  router.read("GET /accounts", list)
  router.write("DELETE /accounts/:name", remove)

  // These hash a password, so they get a longer time limit.
  router.with(members.slow, group => {
    group.write("POST /login", log_in)
    group.write("POST /password", change_password)
    group.write("POST /accounts", add)
  })
}

// server/members limits this itself.
fn log_in(_: Anyone<NoLimit>, request: Request) -> Response {
  members.log_in_by_name(request, database)
}

fn log_out(caller: SignedIn<Text>, request: Request) -> Response {
  members.log_out(request, caller, database)
}

data PasswordChange is Json { old_password: account.Password, new_password: account.Password }

fn change_password(caller: SignedIn<Text>, request: Request, form: PasswordChange) -> Response {
  members.new_password(
    request,
    caller,
    form.old_password,
    form.new_password,
    database,
    (_, member) => { member.to_response() },
  )
}

data ListedAccount is Json { name: Text, role: Role }
data AccountList is Json { accounts: List<ListedAccount> }

fn list(_: Staff<Text>, request: Request) -> AccountList {
  everyone = database.members()
  request.compute(() => AccountList { accounts: listed(everyone.list().items) })
}

fn listed(everyone: [members.Member]) -> List<ListedAccount> {
  // Nobody is left out, or shown with another role.
  claim result.size == everyone.size
  claim every member in everyone {
    result.any(it => it.name == member.name and it.role.level == member.role)
  }

  everyone
    .map(member => ListedAccount { name: member.name, role: Role.at_level(member.role) })
    .sorted_by(it => it.name.lower_ascii())
}

data NewAccount is Json { name: Text, password: Text, role: Role }

fn add(admin: Staff<Text>, request: Request, form: NewAccount) -> Response {
  hash = members.hash_password(form.password, database)
  database.write(request, admin, (_, tx) => {
    member = members.add_account(edit tx, form.name, hash, database)
    members.set_role(edit tx, member.id, form.role.level, members.as_staff(admin), database)
    http.json(201, json.object().put("name", member.name).finish())
  })
}

// An admin may remove anyone but themselves, so there's always an admin left.
fn remove(admin: Staff<Text>, request: Request, name: Str) -> Response {
  database.write(request, admin, (_, tx) => {
    // `by_name` skips a name that looks like an address, since nobody here confirms theirs.
    member = error.found(tx.members.any_by_name(name))
    if member.id == tx.user_id {
      fail error.new(403, "you can't remove your own account", code: "own_account")
    }

    // `as_staff` doesn't cover another admin.
    members.remove_account(edit tx, member.id, members.allowed_by_app(), database)
    http.empty(204)
  })
}
