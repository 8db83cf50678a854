import tasks
import server/scenarios { anonymous, checkpoint, kill, power_loss, start }
import ./testing/clients {
  add_account, admin, assistant_director, day_path, draft_path, everyone_path, preview_path,
  publish_draft, resend_path, save_day, sheet_path, with_server,
}
import ./testing/inbox { mailed }
import ./testing/sample_days { TestScene, ann_in, bo, cy, person, pub_scene, usual_day }

with scenarios

test "a draft survives a power loss, and makes no day and no mail" {
  with_server(() => {
    (dee, since) = (assistant_director("dee"), checkpoint())
    expect dee.get(draft_path).status() == 404
    saved = dee.put(draft_path, usual_day())
    expect saved.status() == 200 and saved.body == `{"date":"2027-03-02","draft":1}`
    _ = dee.put("/days/2027-03-01/draft", usual_day())

    power_loss()
    start([])
    expect dee.get("/drafts").body
      == `{"drafts":[{"date":"2027-03-01","draft":1},{"date":"2027-03-02","draft":1}]}`
    expect dee.get(day_path).status() == 404 and dee.get(sheet_path).status() == 404
    expect dee.get("/days").body == `{"days":[]}` and mailed(since).is_empty()

    // It's given back just as a day is.
    shown = dee.get(draft_path).body
    expect dee.put(day_path, usual_day()).status() == 201 and dee.get(day_path).body == shown
  })
}

test "every save takes the date's next number, even after a discard and a crash" {
  with_server(() => {
    dee = assistant_director("dee")
    for number in 1..=2 {
      expect dee.put(draft_path, usual_day()).int_at("draft") == number
    }

    expect dee.delete(draft_path).status() == 204
    expect dee.delete(draft_path).status() == 404 and dee.get(draft_path).status() == 404
    expect dee.get("/drafts").body == `{"drafts":[]}`

    kill()
    start([])
    numbers = simulate(only: [], () => {
      tasks.map_index(3, _ => dee.put(draft_path, usual_day()).int_at("draft"))
    })

    expect numbers.sorted() == [3, 4, 5]
  })
}

test "a bad draft is refused as a bad day is, and takes no number" {
  mistakes = [
    usual_day(second: TestScene { ..pub_scene, start: "2027-03-02T11:0" }),
    usual_day([person("Ann", makeup: -1, wardrobe: 30), bo, cy]),
    usual_day(second: TestScene { ..pub_scene, people: ["eve@example.com", cy.email] }),
  ]
  with_server(() => {
    dee = assistant_director("dee")
    for bad in mistakes {
      reply = dee.put(draft_path, bad)
      expect reply.status() == 400 and reply.body == dee.put(day_path, bad).body
    }

    expect dee.put(draft_path, usual_day()).int_at("draft") == 1
  })
}

test "saving the day, resending and mailing everyone neither use nor change the draft" {
  with_server(() => {
    (boss, since) = (admin(), checkpoint())
    _ = boss.put(draft_path, usual_day())
    drafted = boss.get(draft_path)
    _ = save_day(boss, ann_in("Pub"))
    expect boss.post(resend_path, "").int_at("revision") == 1
    expect boss.post(everyone_path, "").int_at("revision") == 2
    expect mailed(since) == ["ann", "ann"]

    kept = boss.get(draft_path)
    expect kept.body == drafted.body and kept.header("etag") == drafted.header("etag")
  })
}

test "the office reads a draft but can't change it, and a stranger can do neither" {
  with_server(() => {
    office = add_account("olga", "office")
    _ = admin().put(draft_path, usual_day())
    for path in ["/drafts", draft_path, preview_path, "{draft_path}/sheet.csv"] {
      expect office.get(path).status() == 200 and anonymous().get(path).status() == 401
    }

    for (client, status) in [(office, 403), (anonymous(), 401)] {
      expect client.put(draft_path, usual_day()).status() == status
      expect client.delete(draft_path).status() == status
      expect publish_draft(client, draft: 1, revision: 0).status() == status
    }
  })
}
