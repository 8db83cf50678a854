import tasks
import server/scenarios { checkpoint, kill, power_loss, start }
import ./testing/clients {
  admin, assistant_director, day_path, draft_path, everyone_path, resend_path, save_day, sheet_path,
  with_server,
}
import ./testing/inbox { mailed }
import ./testing/sample_days { ann_in, usual_day }

with scenarios

test "a draft survives a power loss, and makes no day and no mail" {
  with_server(() => {
    (dee, since) = (assistant_director("dee"), checkpoint())
    expect dee.get(draft_path).status() == 404
    saved = dee.put(draft_path, usual_day())
    expect saved.status() == 200 and saved.body == `{"date":"2027-03-02","draft":1}`
    _ = dee.put("/days/2027-03-01/draft", usual_day())

    power_loss()
    start([])
    expect dee.get("/drafts").body
      == `{"drafts":[{"date":"2027-03-01","draft":1},{"date":"2027-03-02","draft":1}]}`
    expect dee.get(day_path).status() == 404 and dee.get(sheet_path).status() == 404
    expect dee.get("/days").body == `{"days":[]}` and mailed(since).is_empty()

    // It's given back just as a day is.
    shown = dee.get(draft_path).body
    expect dee.put(day_path, usual_day()).status() == 201 and dee.get(day_path).body == shown
  })
}

test "every save takes the date's next number, even after a discard and a crash" {
  with_server(() => {
    dee = assistant_director("dee")
    for number in 1..=2 {
      expect dee.put(draft_path, usual_day()).int_at("draft") == number
    }

    expect dee.delete(draft_path).status() == 204
    expect dee.delete(draft_path).status() == 404 and dee.get(draft_path).status() == 404
    expect dee.get("/drafts").body == `{"drafts":[]}`

    kill()
    start([])
    numbers = simulate(only: [], () => {
      tasks.map_index(3, _ => dee.put(draft_path, usual_day()).int_at("draft"))
    })

    expect numbers.sorted() == [3, 4, 5]
  })
}

test "saving the day, resending and mailing everyone neither use nor change the draft" {
  with_server(() => {
    (boss, since) = (admin(), checkpoint())
    _ = boss.put(draft_path, usual_day())
    drafted = boss.get(draft_path)
    _ = save_day(boss, ann_in("Pub"))
    expect boss.post(resend_path, "").int_at("revision") == 1
    expect boss.post(everyone_path, "").int_at("revision") == 2
    expect mailed(since) == ["ann", "ann"]

    kept = boss.get(draft_path)
    expect kept.body == drafted.body and kept.header("etag") == drafted.header("etag")
  })
}
