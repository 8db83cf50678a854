// The times for makeup, wardrobe and the set, as the mail and the sheets give them.
import tasks
import server/scenarios {
  Checkpoint, TestClient, becomes_true, checkpoint, last_as_reply, set_peer, wait,
}
import ./testing/clients {
  admin, assistant_director, day_path, draft_path, everyone_path, publish_draft, save_day,
  sheet_path, with_server,
}
import ./testing/downloads { forecasts, marks, sheet_cells }
import ./testing/inbox { last_mail, mailed, revision_in }
import ./testing/relay { decline_mail_to }
import ./testing/sample_days { TestPerson, breakdown, clock, one_scene, person, scene }

with scenarios

// Each part goes on from the one before it.
test "everyone is given their times, through corrections, drafts, midnight and clock changes" {
  with_server(() => {
    dee = assistant_director("dee")
    mail_has_the_times_that_each_has(dee)
    sheet_has_them_last(dee)
    no_call_has_none(dee)
    draft_has_its_own(dee)
    each_is_on_its_own_date(dee)
    each_has_its_own_offset(dee)
  })
}

const ann = person("Ann", makeup: 60, wardrobe: 30)
const bo = person("Bo")
const cy = person("Cy", wardrobe: 20)
const di = person("Di", makeup: 45)

fn pub_then_docks(start: Str, in_pub: [TestPerson]) -> Text {
  breakdown(
    [ann, bo, cy, di],
    [
      scene("7", "2027-03-02T{start}", "Pub", in_pub),
      scene("8", "2027-03-02T14:00", "Docks", [ann]),
    ],
  )
}

// Returns the lines of the person's latest mail, between the greeting and the revision.
fn details(since: Checkpoint, name: Str) -> List<Text> {
  last_mail(since, name).body.split_text("\n\n")[1].lines().map(line => copy line)
}

fn tuesday(label: Str, time: Str) -> Text { "{label}: Tuesday 2 March 2027, {time} (UTC+01:00)" }

// Returns each row of the sheet as its name and its three times.
fn sheet_times(client: TestClient, path: Str) -> List<Text> {
  sheet_cells(client, path, ["Name", "Makeup", "Wardrobe", "On set"])
}

fn mail_has_the_times_that_each_has(dee: TestClient) {
  since = checkpoint()
  _ = dee.put(day_path, pub_then_docks("09:30", [ann, bo, cy, di]))
  expect mailed(since) == ["ann", "bo", "cy", "di"]
  expect details(since, "ann") == [
    "Call time: Tuesday 2 March 2027, 08:00 (UTC+01:00)",
    "Makeup: Tuesday 2 March 2027, 08:00 (UTC+01:00)",
    "Wardrobe: Tuesday 2 March 2027, 09:00 (UTC+01:00)",
    "On set: Tuesday 2 March 2027, 09:30 (UTC+01:00)",
    "Location: Pub",
    "Scenes: 7, 8",
  ]

  rest: List<Text> = [tuesday("On set", "09:30"), "Location: Pub", "Scenes: 7"]
  expect details(since, "bo") == [tuesday("Call time", "09:30")] + rest
  expect details(since, "cy")
    == [tuesday("Call time", "09:10"), tuesday("Wardrobe", "09:10")] + rest
  expect details(since, "di") == [tuesday("Call time", "08:45"), tuesday("Makeup", "08:45")] + rest
}

fn sheet_has_them_last(dee: TestClient) {
  expect dee.get(sheet_path).body.lines()[0].ends_with("Scenes,Mail,Makeup,Wardrobe,On set")
  expect sheet_times(dee, day_path) == [
    "Ann|2027-03-02T08:00+01:00|2027-03-02T09:00+01:00|2027-03-02T09:30+01:00",
    "Di|2027-03-02T08:45+01:00||2027-03-02T09:30+01:00",
    "Cy||2027-03-02T09:10+01:00|2027-03-02T09:30+01:00",
    "Bo|||2027-03-02T09:30+01:00",
  ]
}

fn no_call_has_none(dee: TestClient) {
  decline_mail_to("di@example.com", 451)
  since = checkpoint()
  _ = dee.put(day_path, pub_then_docks("10:00", [ann, bo, cy]))
  expect mailed(since) == ["ann", "bo", "cy"]
  expect details(since, "ann")[1..4]
    == [tuesday("Makeup", "08:30"), tuesday("Wardrobe", "09:30"), tuesday("On set", "10:00")]
  expect sheet_times(dee, day_path)[3] == "Di|||"
  call_headings = ["Email", "Call date", "Call time", "Zone", "Location", "Scenes", "Mail"]
  expect sheet_cells(dee, day_path, call_headings)[3]
    == "di@example.com||no call||||NOT ACCEPTED: still trying"

  set_peer("smtp", :ok)
  wait(2m)
  expect details(since, "di") == [
    "You're no longer called for this day.",
    "If this revision gives you a call at another email address, that call stands.",
  ]
}

fn draft_has_its_own(dee: TestClient) {
  since = checkpoint()
  _ = dee.put(draft_path, pub_then_docks("10:00", [bo, cy]))
  expect sheet_times(dee, draft_path)
    .has("Ann|2027-03-02T12:30+01:00|2027-03-02T13:30+01:00|2027-03-02T14:00+01:00")
  expect sheet_times(dee, day_path)
    .has("Ann|2027-03-02T08:30+01:00|2027-03-02T09:30+01:00|2027-03-02T10:00+01:00")

  expect publish_draft(dee, draft: 1, revision: 2).status() == 200
  expect mailed(since) == ["ann"]
  expect details(since, "ann")[1..5] == [
    tuesday("Makeup", "12:30"),
    tuesday("Wardrobe", "13:30"),
    tuesday("On set", "14:00"),
    "Location: Docks",
  ]
}

// Saves a day with one scene, for Ann, and returns the three lines of her mail.
fn mailed_to_ann(dee: TestClient, date: Str, start: Str) -> List<Text> {
  since = checkpoint()
  _ = dee.put("/days/{date}", breakdown([ann, bo, cy, di], [scene("1", start, "Pub", [ann])]))
  expect mailed(since) == ["ann"]
  copy details(since, "ann")[1..4]
}

fn each_is_on_its_own_date(dee: TestClient) {
  expect mailed_to_ann(dee, "2027-03-03", "2027-03-04T00:15") == [
    "Makeup: Wednesday 3 March 2027, 22:45 (UTC+01:00)",
    "Wardrobe: Wednesday 3 March 2027, 23:45 (UTC+01:00)",
    "On set: Thursday 4 March 2027, 00:15 (UTC+01:00)",
  ]
}

fn each_has_its_own_offset(dee: TestClient) {
  expect mailed_to_ann(dee, "2027-03-27", "2027-03-28T03:15") == [
    "Makeup: Sunday 28 March 2027, 00:45 (UTC+01:00)",
    "Wardrobe: Sunday 28 March 2027, 01:45 (UTC+01:00)",
    "On set: Sunday 28 March 2027, 03:15 (UTC+02:00)",
  ]
  expect sheet_times(dee, "/days/2027-03-27")
    == ["Ann|2027-03-28T00:45+01:00|2027-03-28T01:45+01:00|2027-03-28T03:15+02:00"]

  expect mailed_to_ann(dee, "2027-10-30", "2027-10-31T02:15+01:00") == [
    "Makeup: Sunday 31 October 2027, 01:45 (UTC+02:00)",
    "Wardrobe: Sunday 31 October 2027, 02:45 (UTC+02:00)",
    "On set: Sunday 31 October 2027, 02:15 (UTC+01:00)",
  ]
  expect sheet_times(dee, "/days/2027-10-30")
    == ["Ann|2027-10-31T01:45+02:00|2027-10-31T02:45+02:00|2027-10-31T02:15+01:00"]
}

// Ann's call is at 08:00, whatever her minutes are.
fn called_at_eight(makeup: Int, wardrobe: Int) -> Text {
  start = clock(8 * 60 + makeup + wardrobe)
  one_scene([person("Ann", makeup, wardrobe)], uncalled: [bo, cy], at: start)
}

test "a change to the times alone is on the sheet and in any later mail, but mails nobody" {
  (makeup, wardrobe, in_wardrobe, on_set) =
    each((45, 45, "08:45", "09:30"), (60, 15, "09:00", "09:15"))
  with_server(() => {
    dee = assistant_director("dee")
    _ = save_day(dee, called_at_eight(60, 30))

    (since, changed) = (checkpoint(), called_at_eight(makeup, wardrobe))
    _ = dee.put(draft_path, changed)
    expect forecasts(dee) == ["Ann: no"]
    expect publish_draft(dee, draft: 1, revision: 1).int_at("revision") == 2
    expect mailed(since).is_empty() and marks(dee) == ["Ann: accepted"]
    expect sheet_times(dee, day_path)
      == ["Ann|2027-03-02T08:00+01:00|2027-03-02T{in_wardrobe}+01:00|2027-03-02T{on_set}+01:00"]

    _ = admin().post(everyone_path, "")
    expect mailed(since) == ["ann"]
    expect details(since, "ann")[2..4]
      == [tuesday("Wardrobe", in_wardrobe), tuesday("On set", on_set)]
  })
}

// Revision n gives Ann n minutes of makeup and n of wardrobe, and only her times tell them apart.
test "whatever fails as two directors revise a day, a mail has the times of the revision it names" {
  set_time_limit(5m)
  with_server(() => {
    (directors, since) = ([assistant_director("dee"), assistant_director("dan")], checkpoint())
    set_peer("smtp", :down)
    _ = directors[0].put(day_path, called_at_eight(1, 1))
    _ = directors[0].put(draft_path, called_at_eight(60, 30))
    wait(500ms)
    set_peer("smtp", :ok)
    simulate(() => {
      _ = tasks.map_index(2, i => {
        for n in 2..=3 {
          _ = directors[i].with_header("if-match", "\"{n - 1}\"")
            .put(day_path, called_at_eight(n, n))
          wait(500ms)
        }
      })
    })

    expect becomes_true(20m, () => marks(directors[0]) != ["Ann: NOT ACCEPTED: still trying"])
    for mail in since.outgoing_calls("MAIL") {
      n = revision_in(mail.header("subject"))
      expect last_as_reply([mail]).body
        .contains("{tuesday("Wardrobe", "08:0{n}")}\n{tuesday("On set", "08:0{2 * n}")}\n")
    }
  })
}
