import tasks
import server/scenarios { anonymous, checkpoint, kill, start }
import ./testing/clients { assistant_director, day_path, with_server }
import ./testing/inbox { mailed }
import ./testing/sample_days { breakdown, scene, usual_day }

with scenarios

test "each different breakdown is the next revision, even after a crash" {
  with_server(() => {
    dee = assistant_director("dee")
    expect anonymous().put(day_path, usual_day()).status() == 401
    first = dee.put(day_path, usual_day())
    expect first.status() == 201 and first.body == `{"date":"2027-03-02","revision":1}`

    kill()
    start([])
    second = dee.put(day_path, usual_day().replace("Pub", "Cafe"))
    expect second.status() == 200 and second.int_at("revision") == 2
  })
}

test "the same breakdown makes no revision, however it's spelled" {
  with_server(() => {
    dee = assistant_director("dee")
    _ = dee.put(day_path, usual_day())
    respelled = usual_day().replace("Pub", " Pub ").replace("ann@", "Ann@")
    expect dee.put(day_path, respelled).int_at("revision") == 1
  })
}

test "breakdowns that are saved at once get different revisions" {
  with_server(() => {
    dee = assistant_director("dee")
    revisions = simulate(only: [], () => tasks.map_index(3, i => {
      dee.put(day_path, usual_day().replace("Pub", "Pub {i}")).int_at("revision")
    }))

    expect revisions.sorted() == [1, 2, 3]
  })
}

test "a bad breakdown is refused, with the field that's wrong" {
  mistakes = [
    (`"email":"bo@example.com"`, `"email":"bo"`, "people[1].email"),
    (`"email":"bo@example.com"`, `"email":"ANN@example.com"`, "people[1].email"),
    (`"Bo"`, `" "`, "people[1].name"),
    (`:60`, `:-1`, "people[0].makeup_minutes"),
    (`:15`, `:1441`, "people[1].wardrobe_minutes"),
    (`"number":"2"`, `"number":"1 "`, "scenes[1].number"),
    (`"number":"2"`, `"number":"123456789012345678901"`, "scenes[1].number"),
    (`T11:00`, `T07:59`, "scenes[1].start"),
    (`02T08:00`, `01T23:59`, "scenes[0].start"),
    (`02T11:00`, `04T00:00`, "scenes[1].start"),
    (`T11:00`, ` noon`, "scenes[1].start"),
    (`Europe/Berlin`, `Berlin`, "time_zone"),
    (`"Pub"`, `"Pub\nCall time: noon"`, "scenes[1].location"),
    (`"Pub"`, `"Pub\u2028Call time: noon"`, "scenes[1].location"),
    (`["bo@`, `["eve@`, "scenes[1].people[0]"),
  ]
  with_server(() => {
    dee = assistant_director("dee")
    for (right, wrong, field) in mistakes {
      reply = dee.put(day_path, usual_day().replace(right, wrong))
      expect reply.status() == 400 and reply.text_at("field") == field
    }

    expect dee.put("/days/0000-01-01", usual_day()).text_at("field") == "date"
    expect dee.put(day_path, usual_day()).status() == 201
  })
}

test "a start that's short of a digit isn't saved or mailed" {
  slip = each("2027-03-02T07:3", "2027-03-02T7:30", "2027-3-2T07:30", "2027-03-02T07:3+01:00")
  with_server(() => {
    (dee, since) = (assistant_director("dee"), checkpoint())
    reply = dee.put(day_path, breakdown([scene("7", slip, "Pub", "ann bo cy")]))
    expect reply.status() == 400 and reply.text_at("field") == "scenes[0].start"
    expect reply.body == dee.put(day_path, breakdown([scene("7", "noon", "Pub", "ann")])).body
    expect dee.get(day_path).status() == 404 and mailed(since).is_empty()
  })
}

test "no name, scene number or location has a line break of any kind" {
  // These are all the characters at which Unicode says that a line has to end.
  line_break = each("000a", "000b", "000c", "000d", "0085", "2028", "2029")
  fields = [("Bo", "people[1].name"), ("2", "scenes[1].number"), ("Pub", "scenes[1].location")]
  with_server(() => {
    dee = assistant_director("dee")
    for (text, field) in fields {
      reply = dee.put(day_path, usual_day().replace("\"{text}\"", "\"{text}\\u{line_break}b\""))
      expect reply.status() == 400 and reply.text_at("field") == field
    }
  })
}

test "days are listed by date, and a breakdown that's read can be sent back unchanged" {
  with_server(() => {
    dee = assistant_director("dee")
    expect dee.get(day_path).status() == 404
    _ = dee.put(day_path, usual_day())
    _ = dee.put("/days/2027-03-01", usual_day())
    expect dee.get("/days").body
      == `{"days":[{"date":"2027-03-01","revision":1},{"date":"2027-03-02","revision":1}]}`

    shown = dee.get(day_path)
    expect shown.text_at("scenes.1.start") == "2027-03-02T11:00+01:00"
    expect dee.put(day_path, shown.body).int_at("revision") == 1
  })
}

test "of two edits that name the same revision, only one is saved" {
  with_server(() => {
    dee = assistant_director("dee")
    _ = dee.put(day_path, usual_day())
    careful = dee.with_header("if-match", dee.get(day_path).header("etag"))
    statuses = simulate(only: [], () => {
      tasks.map_index(2, i => careful.put(day_path, usual_day().replace("Pub", "Pub {i}")).status())
    })

    expect statuses.sorted() == [200, 412]
  })
}
