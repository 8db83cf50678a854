import tasks
import server/scenarios { anonymous, checkpoint, kill, power_loss, start }
import ./testing/clients {
  add_account, admin, assistant_director, day_path, draft_path, everyone_path, preview_path,
  publish_draft, resend_path, save_day, sheet_path, with_server,
}
import ./testing/inbox { mailed }
import ./testing/sample_days { TestScene, ann_in, bo, bo_in, cy, person, pub_scene, usual_day }

with scenarios

test "a draft survives a power loss, and makes no day and no mail" {
  with_server(() => {
    (dee, since) = (assistant_director("dee"), checkpoint())
    expect dee.get(draft_path).status() == 404
    saved = dee.put(draft_path, usual_day())
    expect saved.status() == 200 and saved.body == `{"date":"2027-03-02","draft":1}`
    _ = dee.put("/days/2027-03-01/draft", usual_day())

    power_loss()
    start([])
    expect dee.get("/drafts").body
      == `{"drafts":[{"date":"2027-03-01","draft":1},{"date":"2027-03-02","draft":1}]}`
    expect dee.get(day_path).status() == 404 and dee.get(sheet_path).status() == 404
    expect dee.get("/days").body == `{"days":[]}` and mailed(since).is_empty()

    // It's given back just as a day is.
    shown = dee.get(draft_path).body
    expect dee.put(day_path, usual_day()).status() == 201 and dee.get(day_path).body == shown
  })
}

test "every save takes the date's next number, even after a discard and a crash" {
  with_server(() => {
    dee = assistant_director("dee")
    for number in 1..=2 {
      expect dee.put(draft_path, usual_day()).int_at("draft") == number
    }

    expect dee.delete(draft_path).status() == 204
    expect dee.delete(draft_path).status() == 404 and dee.get(draft_path).status() == 404
    expect dee.get("/drafts").body == `{"drafts":[]}`

    kill()
    start([])
    numbers = simulate(only: [], () => {
      tasks.map_index(3, _ => dee.put(draft_path, usual_day()).int_at("draft"))
    })

    expect numbers.sorted() == [3, 4, 5]
  })
}

test "a bad draft is refused as a bad day is, and takes no number" {
  mistakes = [
    usual_day(second: TestScene { ..pub_scene, start: "2027-03-02T11:0" }),
    usual_day([person("Ann", makeup: -1, wardrobe: 30), bo, cy]),
    usual_day(second: TestScene { ..pub_scene, people: ["eve@example.com", cy.email] }),
  ]
  with_server(() => {
    dee = assistant_director("dee")
    for bad in mistakes {
      reply = dee.put(draft_path, bad)
      expect reply.status() == 400 and reply.body == dee.put(day_path, bad).body
    }

    expect dee.put(draft_path, usual_day()).int_at("draft") == 1
  })
}

test "of two edits that name the same draft, only one is saved" {
  with_server(() => {
    dee = assistant_director("dee")
    _ = dee.put(draft_path, usual_day())
    careful = dee.with_header("if-match", dee.get(draft_path).header("etag"))
    statuses = simulate(only: [], () => {
      tasks.map_index(2, _ => careful.put(draft_path, usual_day()).status())
    })

    expect statuses.sorted() == [200, 412]
  })
}

test "an ETag is no good for a discarded draft, or between a day and a draft" {
  with_server(() => {
    dee = assistant_director("dee")
    for path in [day_path, draft_path] { _ = dee.put(path, usual_day()) }
    of_day = dee.with_header("if-match", dee.get(day_path).header("etag"))
    of_draft = dee.with_header("if-match", dee.get(draft_path).header("etag"))
    expect of_day.put(draft_path, usual_day()).status() == 412
    expect of_draft.put(day_path, usual_day()).status() == 412

    _ = dee.delete(draft_path)
    expect of_draft.put(draft_path, usual_day()).status() == 412
  })
}

test "saving the day, resending and mailing everyone neither use nor change the draft" {
  with_server(() => {
    (boss, since) = (admin(), checkpoint())
    _ = boss.put(draft_path, usual_day())
    drafted = boss.get(draft_path)
    _ = save_day(boss, ann_in("Pub"))
    expect boss.post(resend_path, "").int_at("revision") == 1
    expect boss.post(everyone_path, "").int_at("revision") == 2
    expect mailed(since) == ["ann", "ann"]

    kept = boss.get(draft_path)
    expect kept.body == drafted.body and kept.header("etag") == drafted.header("etag")
  })
}

test "the office reads a draft but can't change it, and a stranger can do neither" {
  with_server(() => {
    office = add_account("olga", "office")
    _ = admin().put(draft_path, usual_day())
    for path in ["/drafts", draft_path, preview_path, "{draft_path}/sheet.csv"] {
      expect office.get(path).status() == 200 and anonymous().get(path).status() == 401
    }

    for (client, status) in [(office, 403), (anonymous(), 401)] {
      expect client.put(draft_path, usual_day()).status() == status
      expect client.delete(draft_path).status() == status
      expect publish_draft(client, draft: 1, revision: 0).status() == status
    }
  })
}

test "a discard that names an earlier draft leaves a colleague's" {
  with_server(() => {
    dee = assistant_director("dee")
    _ = dee.put(draft_path, usual_day())
    careful = dee.with_header("if-match", dee.get(draft_path).header("etag"))
    _ = admin().put(draft_path, bo_in("Cafe"))
    expect careful.delete(draft_path).status() == 412 and dee.get(draft_path).contains("Cafe")
  })
}

test "If-Match lets a save or a discard take away just a draft that it names" {
  set_time_limit(5m)
  (latest, discards) = (each(0..=3), each(false, true))
  (tags, matches) = each(
    (`"draft-1"`, latest == 1),
    (`"draft-2"`, latest == 2),
    (`"draft-3", "draft-1"`, latest is 1 | 3),
    ("*", latest > 0),
    (`W/"draft-1"`, false),
    (`"1"`, false),
    ("draft-1", false),
    (" ", false),  // The test client would leave out an empty one.
  )
  with_server(() => {
    boss = admin()
    _ = boss.put(day_path, usual_day())
    for _ in 0..latest { _ = boss.put(draft_path, usual_day()) }
    listed = boss.get("/drafts").body

    careful = boss.with_header("if-match", tags)
    if discards {
      expect careful.delete(draft_path).status()
        == if matches { 204 } else if latest == 0 { 404 } else { 412 }
    } else {
      expect careful.put(draft_path, usual_day()).status() == if matches { 200 } else { 412 }
    }

    expect (boss.get("/drafts").body != listed) == matches
  })
}

test "a discard with If-Match that races a save never removes what was saved" {
  with_server(() => {
    (dee, boss) = (assistant_director("dee"), admin())
    _ = dee.put(draft_path, usual_day())
    careful = dee.with_header("if-match", `"draft-1"`)
    statuses = simulate(only: [], () => tasks.map_index(2, i => {
      (if i == 0 { careful.delete(draft_path) } else { boss.put(draft_path, usual_day()) }).status()
    }))

    expect statuses is [204 | 412, 200] and dee.get(draft_path).header("etag") == `"draft-2"`
  })
}

test "without If-Match, a discard takes any draft, whatever other conditions it has" {
  (name, value) = each(("if-none-match", "*"), ("if-unmodified-since", "never"))
  with_server(() => {
    boss = admin()
    _ = boss.put(draft_path, usual_day())
    for status in [204, 404] {
      expect boss.with_header(name, value).delete(draft_path).status() == status
    }
  })
}
