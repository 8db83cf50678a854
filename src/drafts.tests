// Publishing a draft, even while others edit or the server fails.
import tasks
import server/scenarios { becomes_true, checkpoint, wait }
import ./testing/clients {
  admin, assistant_director, day_path, draft_path, publish_draft, with_server,
}
import ./testing/downloads { has_mail_settled, marks }
import ./testing/inbox { correction, mailed, subjects }
import ./testing/sample_days { ann_in, bo_in, usual_day }

with scenarios

test "publishing replies and mails as saving the day does, and the draft is gone" {
  with_server(() => {
    dee = assistant_director("dee")
    rounds = [("Pub", 0, 201, 1, "ann bo cy"), ("Pub", 1, 200, 1, ""), ("Cafe", 1, 200, 2, "bo")]
    for (location, previewed, status, revision, recipients) in rounds {
      since = checkpoint()
      number = dee.put(draft_path, bo_in(location)).int_at("draft")
      drafted = dee.get(draft_path).body
      reply = publish_draft(dee, number, previewed)
      expect reply.status() == status
      expect reply.body == "\{\"date\":\"2027-03-02\",\"revision\":{revision}}"
      expect dee.get(day_path).body == drafted and dee.get(draft_path).status() == 404
      expect publish_draft(dee, number, revision).status() == 404
      expect mailed(since).join(" ") == recipients
    }
  })
}

test "a publish that doesn't name the latest draft and revision changes nothing" {
  with_server(() => {
    dee = assistant_director("dee")
    _ = dee.put(day_path, usual_day())
    for location in ["Park", "Cafe"] { _ = dee.put(draft_path, bo_in(location)) }
    wait(5s)

    (since, day, draft) = (checkpoint(), dee.get(day_path).body, dee.get(draft_path).body)
    for body in [`{}`, `{"draft":2}`, `{"revision":1}`, `{"draft":2,"revision":null}`] {
      expect dee.post("{draft_path}/publish", body).status() == 400
    }

    for (number, revision) in [(1, 1), (3, 1), (0, 1), (2, 0), (2, 2), (1, 2), (-1, -1)] {
      expect publish_draft(dee, number, revision).status() == 412
    }

    expect dee.get(day_path).body == day and dee.get(draft_path).body == draft
    expect mailed(since).is_empty() and publish_draft(dee, draft: 2, revision: 1).status() == 200
  })
}

test "a stale publish or save says what's stale, and the draft comes first" {
  with_server(() => {
    boss = admin()
    for location in ["Park", "Cafe", "Docks"] { _ = boss.put(day_path, ann_in(location)) }
    _ = boss.put(draft_path, ann_in("Pub"))
    refusals = [
      (publish_draft(boss, draft: 2, revision: 3), "stale_draft"),
      (publish_draft(boss, draft: 1, revision: 2), "stale_revision"),
      (publish_draft(boss, draft: 2, revision: 2), "stale_draft"),
      (boss.with_header("if-match", `"2"`).put(day_path, ann_in("Pub")), "stale_revision"),
    ]
    for (reply, code) in refusals {
      expect reply.status() == 412 and reply.text_at("error") == code
    }
  })
}

type Rival = publishes | saves_draft | discards | saves_day

test "a publish that races another change happens as it was previewed, or not at all" {
  set_time_limit(5m)
  rival = each(Rival.all)
  with_server(() => {
    (dee, boss, since) = (assistant_director("dee"), admin(), checkpoint())
    _ = dee.put(draft_path, usual_day())
    statuses = simulate(only: [], () => tasks.map_index(2, i => {
      if i == 0 { return publish_draft(dee, draft: 1, revision: 0).status() }
      match rival {
        :publishes => publish_draft(boss, draft: 1, revision: 0).status()
        :saves_draft => boss.put(draft_path, bo_in("Cafe")).status()
        :discards => boss.delete(draft_path).status()
        :saves_day => boss.put(day_path, bo_in("Cafe")).status()
      }
    }))

    has_won = statuses[0] == 201
    expect (statuses[0], statuses[1]) == match rival {
      :publishes => if has_won { (201, 404) } else { (404, 201) }
      :saves_draft => if has_won { (201, 200) } else { (412, 200) }
      :discards => if has_won { (201, 404) } else { (404, 204) }
      :saves_day => if has_won { (201, 200) } else { (412, 201) }
    }

    has_draft = rival is :saves_draft or (rival is :saves_day and not has_won)
    expect (dee.get(draft_path).status() == 200) == has_draft
    if rival is not :saves_day {
      is_published = has_won or rival is :publishes
      expect mailed(since).join(" ") == if is_published { "ann bo cy" } else { "" }
      expect dee.get(day_path).contains("Pub") == is_published
    }
  })
}

test "whatever fails, a publish happens wholly or not at all, and nobody is mailed twice" {
  set_time_limit(5m)
  with_server(() => {
    dee = assistant_director("dee")
    _ = dee.put(day_path, usual_day())
    _ = dee.put(draft_path, bo_in("Cafe"))
    wait(5s)
    since = checkpoint()
    reply = simulate(() => publish_draft(dee, draft: 1, revision: 1))

    is_published = dee.get(day_path).contains("Cafe")
    expect dee.get(draft_path).status() == if is_published { 404 } else { 200 }
    if reply.end is :status(200) { expect is_published }
    if not is_published { expect mailed(since).is_empty() }

    // So someone who got no answer can just send it again.
    expect publish_draft(dee, draft: 1, revision: 1).status()
      == if is_published { 404 } else { 200 }
    expect becomes_true(20m, () => has_mail_settled(dee))
    if marks(dee).has("Bo: accepted") {
      expect mailed(since) == ["bo"]
      expect subjects(since, "bo") == [correction(2, "call at 10:45 on Tue 2 Mar")]
    } else {
      expect marks(dee).has("Bo: NOT ACCEPTED: may have been sent") and mailed(since) is [] | ["bo"]
    }
  })
}
