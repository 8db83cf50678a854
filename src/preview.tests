import server/scenarios { PeerResponse, becomes_true, checkpoint, set_peer, start, wait }
import ./draft { Draft }
import ./testing/clients {
  admin, day_path, draft_path, everyone_path, preview_path, publish_draft, resend_path, save_day,
  with_server,
}
import ./testing/downloads { day_changed, forecasts, has_mail_settled }
import ./testing/inbox { subjects }
import ./testing/relay { RelayState, pass_three_days }
import ./testing/sample_days {
  Plan, TestPerson, ann, ann_in, bo, cast, cy, one_scene, person, pub_then,
}
import ./testing/sample_values { date, day_from }

with scenarios

test "a preview has both calls of all who are in the draft or on the sheet, by address" {
  with_server(() => {
    boss = admin()
    _ = save_day(boss, one_scene([bo, cy], uncalled: [ann]))
    expect boss.get(preview_path).status() == 404

    // Bo is renamed but in no scene, and Cy's place is taken by Al.
    bob = TestPerson { ..bo, name: "Bob" }
    _ = boss.put(draft_path, one_scene([person("Al")], uncalled: [ann, bob]))
    call = `{"time":"2027-03-02T09:30+01:00","location":"Pub","scenes":["7"]}`
    bos_call = `{"time":"2027-03-02T09:15+01:00","location":"Pub","scenes":["7"]}`
    people = [
      `{"email":"al@example.com","name":"Al","current":null,"proposed":` + call,
      `{"email":"bo@example.com","name":"Bob","current":` + bos_call + `,"proposed":null`,
      `{"email":"cy@example.com","name":"Cy","current":` + call + `,"proposed":null`,
    ].map(entry => entry + `,"mail":"yes"}`)
    expect boss.get(preview_path).body
      == `{"date":"2027-03-02","draft":1,"revision":1,"day_changed":false,"people":[`
        + people.join(",")
        + "]}"
  })
}

test "someone whose mail failed or wasn't confirmed is mailed by any revision, and only by one" {
  trouble = each(PeerResponse.status(550), PeerResponse.drop)
  with_server(() => {
    boss = admin()
    set_peer("smtp", trouble)
    _ = save_day(boss, ann_in("Pub"))
    if trouble is :status(_) { pass_three_days() }

    _ = boss.put(draft_path, ann_in("Pub"))
    expect forecasts(boss) == ["Ann: no"]
    _ = boss.put(draft_path, one_scene([ann], uncalled: [bo, TestPerson { ..cy, name: "Cyd" }]))
    expect forecasts(boss) == ["Ann: yes"]

    // If she's cut, she only needs telling if she may have had her call.
    _ = boss.put(draft_path, one_scene([], uncalled: [ann, bo, cy]))
    expect forecasts(boss) == [if trouble is :drop { "Ann: yes" } else { "Ann: no" }]
  })
}

test "someone whose mail is waiting or in flight is a maybe, even if they're cut" {
  trouble = each(PeerResponse.down, PeerResponse.slow(20s))
  with_server(() => {
    boss = admin()
    _ = save_day(boss, one_scene([ann, bo], uncalled: [cy]))
    set_peer("smtp", trouble)
    _ = boss.put(day_path, ann_in("Pub"))
    _ = boss.put(draft_path, ann_in("Pub"))
    wait(2s)
    expect forecasts(boss) == ["Ann: no", "Bo: maybe"]

    set_peer("smtp", :ok)
    wait(2m)
    expect forecasts(boss) == ["Ann: no"]
  })
}

type Action = revise(Plan) | resend | mail_everyone
data Step { relay: RelayState, action: Action, lasts_three_days: Bool }
type Steps = List<Step> where it.size <= 3

// The relay is as `meanwhile` has it between the preview and the publish.
test "whatever was mailed before, publishing mails each `yes` the call shown, and no `no`" (
  steps: Steps,
  drafted: Plan,
  meanwhile: RelayState,
) {
  set_time_limit(5m)
  with_server(() => {
    boss = admin()
    _ = boss.put(draft_path, drafted.body())
    for step in steps {
      set_peer("smtp", step.relay.response, optional: true)
      _ = match step.action {
        :revise(plan) => boss.put(day_path, plan.body())
        :resend => boss.post(resend_path, "")
        :mail_everyone => boss.post(everyone_path, "")
      }

      wait(5s)
      if step.lasts_three_days { pass_three_days() }
    }

    (since, preview) = (checkpoint(), boss.get(preview_path))
    set_peer("smtp", meanwhile.response, optional: true)
    wait(30s)
    set_peer("smtp", :ok, optional: true)
    revision = publish_draft(boss, 1, preview.int_at("revision")).int_at("revision")
    expect becomes_true(10m, () => has_mail_settled(boss))

    var unlisted = Set.of(cast.map(who => who.mailbox()))
    for i in 0..preview.int_at("people.size") {
      name = copy preview.text_at("people.{i}.email").cut('@').0
      _ = unlisted.swap_remove(name)
      headline = if preview.json_at("people.{i}.proposed") == "null" {
        "no call"
      } else {
        "call at {preview.text_at("people.{i}.proposed.time")[11..16]} on Tue 2 Mar"
      }

      got = subjects(since, name)
      match preview.text_at("people.{i}.mail") {
        "yes" => {
          expect got is [only] and only.ends_with("revision {revision}: {headline}")
        }
        "no" => { expect got.is_empty() }
        else => {
          expect got.count(subject => subject.contains("revision {revision}:")) <= 1
        }
      }
    }

    for name in unlisted { expect subjects(since, name).is_empty() }
  })
}

test "a preview warns of a direct save, even one that changed no call, until it's undone" {
  with_server(() => {
    boss = admin()
    _ = boss.put(day_path, pub_then("Docks", "14:00"))
    _ = boss.put(draft_path, pub_then("Docks", "15:00"))
    _ = save_day(boss, pub_then("Castle", "12:00"))
    expect forecasts(boss) == ["Ann: no", "Bo: no"]
    expect day_changed(boss) == "true"

    _ = boss.put(day_path, pub_then("Docks", "14:00"))
    expect day_changed(boss) == "false"
  })
}

test "the warning ignores mailing everyone, outlasts a restart, and doesn't stop a publish" {
  with_server(() => {
    boss = admin()
    _ = save_day(boss, pub_then("Docks", "14:00"))
    expect boss.put(draft_path, pub_then("Docks", "15:00")).int_at("draft") == 1
    expect day_changed(boss) == "false"
    expect boss.post(everyone_path, "").int_at("revision") == 2
    expect day_changed(boss) == "false"

    wait(5s)
    expect boss.put(day_path, pub_then("Castle", "12:00")).int_at("revision") == 3
    expect day_changed(boss) == "true" and forecasts(boss) == ["Ann: no", "Bo: no"]
    expect boss.put(draft_path, pub_then("Docks", "15:00")).int_at("draft") == 2
    start([])
    expect day_changed(boss) == "true"

    drafted = boss.get(draft_path).body
    reply = publish_draft(boss, draft: 2, revision: 3)
    expect reply.status() == 200 and reply.int_at("revision") == 4
    expect boss.get(day_path).body == drafted
  })
}

type Place = docks | castle | park
type Edit = save_day(Place) | save_draft(Place) | discard | publish | mail_everyone | restart
type Edits = List<Edit> where it.size <= 10

test "whatever is saved, a preview says if the day isn't as it was when the draft was begun" (
  edits: Edits,
) {
  set_time_limit(5m)
  with_server(() => {
    boss = admin()
    var day: Place? = none, draft: Place? = none, day_at_first: Place? = none
    for step in edits {
      match step {
        :save_day(place) => {
          _ = boss.put(day_path, pub_then(place.name, "14:00"))
          day = place
        }
        :save_draft(place) => {
          _ = boss.put(draft_path, pub_then(place.name, "14:00"))
          if draft is none { day_at_first = day }
          draft = place
        }
        :discard => if draft.take() is not none { _ = boss.delete(draft_path) }
        :publish => if draft.take() is some(place) {
          seen = boss.get(preview_path)
          expect publish_draft(boss, seen.int_at("draft"), seen.int_at("revision")).status()
            == if day is none { 201 } else { 200 }
          day = place
        }
        :mail_everyone => { _ = boss.post(everyone_path, "") }
        :restart => start([])
      }

      if draft is not none { expect day_changed(boss) == "{day != day_at_first}" }
    }
  })
}

test "a draft from an older release never says that the day has changed" {
  day = day_from(ann_in("Pub"))
  var state = State {}
  state.drafts.put(date, Draft { number: 1, day })
  if each(false, true) { state.days.put(date, day) }
  expect not of_draft(state, date).day_changed
}
