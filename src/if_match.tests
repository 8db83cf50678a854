// If-Match, on saving a day and on saving or discarding a draft.
import tasks
import server/scenarios
import ./testing/clients {
  admin, assistant_director, day_path, draft_path, publish_draft, with_server,
}
import ./testing/downloads { day_changed }
import ./testing/sample_days { bo_in, pub_then, usual_day }

with scenarios

test "of two edits that name the same revision, only one is saved" {
  with_server(() => {
    dee = assistant_director("dee")
    _ = dee.put(day_path, usual_day())
    careful = dee.with_header("if-match", dee.get(day_path).header("etag"))
    statuses = simulate(only: [], () => {
      tasks.map_index(2, i => careful.put(day_path, bo_in("Pub {i}")).status())
    })

    expect statuses.sorted() == [200, 412]
  })
}

test "of two edits that name the same draft, only one is saved" {
  with_server(() => {
    dee = assistant_director("dee")
    _ = dee.put(draft_path, usual_day())
    careful = dee.with_header("if-match", dee.get(draft_path).header("etag"))
    statuses = simulate(only: [], () => {
      tasks.map_index(2, _ => careful.put(draft_path, usual_day()).status())
    })

    expect statuses.sorted() == [200, 412]
  })
}

test "an ETag is no good for a discarded draft, or between a day and a draft" {
  with_server(() => {
    dee = assistant_director("dee")
    for path in [day_path, draft_path] { _ = dee.put(path, usual_day()) }
    of_day = dee.with_header("if-match", dee.get(day_path).header("etag"))
    of_draft = dee.with_header("if-match", dee.get(draft_path).header("etag"))
    expect of_day.put(draft_path, usual_day()).status() == 412
    expect of_draft.put(day_path, usual_day()).status() == 412

    _ = dee.delete(draft_path)
    expect of_draft.put(draft_path, usual_day()).status() == 412
  })
}

test "a discard that names an earlier draft leaves a colleague's" {
  with_server(() => {
    dee = assistant_director("dee")
    _ = dee.put(draft_path, usual_day())
    careful = dee.with_header("if-match", dee.get(draft_path).header("etag"))
    _ = admin().put(draft_path, bo_in("Cafe"))
    expect careful.delete(draft_path).status() == 412 and dee.get(draft_path).contains("Cafe")
  })
}

test "after a publish, a discard takes only the draft that it names, and only once" {
  with_server(() => {
    boss = admin()
    _ = boss.put(draft_path, pub_then("Docks", "15:00"))
    _ = boss.put(day_path, pub_then("Castle", "12:00"))
    _ = boss.put(draft_path, pub_then("Docks", "15:00"))
    expect publish_draft(boss, draft: 2, revision: 1).status() == 200

    usual = pub_then("Docks", "14:00")
    expect boss.put(draft_path, usual).int_at("draft") == 3 and day_changed(boss) == "false"
    expect boss.put(draft_path, pub_then("Park", "14:00")).int_at("draft") == 4

    for etag in [`"draft-3"`, boss.get(day_path).header("etag")] {
      expect boss.with_header("if-match", etag).delete(draft_path).status() == 412
      expect boss.get(draft_path).header("etag") == `"draft-4"`
    }

    for status in [204, 404] {
      expect boss.with_header("if-match", `"draft-4"`).delete(draft_path).status() == status
    }
  })
}

test "If-Match lets a save or a discard take away just a draft that it names" {
  set_time_limit(5m)
  (latest, discards) = (each(0..=3), each(false, true))
  (tags, matches) = each(
    (`"draft-1"`, latest == 1),
    (`"draft-2"`, latest == 2),
    (`"draft-3", "draft-1"`, latest is 1 | 3),
    ("*", latest > 0),
    (`W/"draft-1"`, false),
    (`"1"`, false),
    ("draft-1", false),
    (" ", false),  // The test client would leave out an empty one.
  )
  with_server(() => {
    boss = admin()
    _ = boss.put(day_path, usual_day())
    for _ in 0..latest { _ = boss.put(draft_path, usual_day()) }
    listed = boss.get("/drafts").body

    careful = boss.with_header("if-match", tags)
    if discards {
      expect careful.delete(draft_path).status()
        == if matches { 204 } else if latest == 0 { 404 } else { 412 }
    } else {
      expect careful.put(draft_path, usual_day()).status() == if matches { 200 } else { 412 }
    }

    expect (boss.get("/drafts").body != listed) == matches
  })
}

test "a discard with If-Match that races a save never removes what was saved" {
  with_server(() => {
    (dee, boss) = (assistant_director("dee"), admin())
    _ = dee.put(draft_path, usual_day())
    careful = dee.with_header("if-match", `"draft-1"`)
    statuses = simulate(only: [], () => tasks.map_index(2, i => {
      (if i == 0 { careful.delete(draft_path) } else { boss.put(draft_path, usual_day()) }).status()
    }))

    expect statuses is [204 | 412, 200] and dee.get(draft_path).header("etag") == `"draft-2"`
  })
}

test "without If-Match, a discard takes any draft, whatever other conditions it has" {
  (name, value) = each(("if-none-match", "*"), ("if-unmodified-since", "never"))
  with_server(() => {
    boss = admin()
    _ = boss.put(draft_path, usual_day())
    for status in [204, 404] {
      expect boss.with_header(name, value).delete(draft_path).status() == status
    }
  })
}
