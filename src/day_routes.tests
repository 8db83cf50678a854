import tasks
import server/scenarios { anonymous, checkpoint, kill, start }
import ./testing/clients { assistant_director, day_path, with_server }
import ./testing/inbox { mailed }
import ./testing/sample_days {
  TestPerson, TestScene, ann, bo, bo_in, breakdown, cy, docks_scene, person, pub_scene, scene,
  usual_day,
}

with scenarios

test "each different breakdown is the next revision, even after a crash" {
  with_server(() => {
    dee = assistant_director("dee")
    expect anonymous().put(day_path, usual_day()).status() == 401
    first = dee.put(day_path, usual_day())
    expect first.status() == 201 and first.body == `{"date":"2027-03-02","revision":1}`

    kill()
    start([])
    second = dee.put(day_path, bo_in("Cafe"))
    expect second.status() == 200 and second.int_at("revision") == 2
  })
}

test "the same breakdown makes no revision, however it's spelled" {
  with_server(() => {
    dee = assistant_director("dee")
    _ = dee.put(day_path, usual_day())
    capital_ann = TestPerson { ..ann, email: "Ann@example.com" }
    respelled = breakdown(
      [capital_ann, bo, cy],
      [
        TestScene { ..docks_scene, people: [capital_ann.email, cy.email] },
        TestScene { ..pub_scene, location: " Pub " },
      ],
    )
    expect dee.put(day_path, respelled).int_at("revision") == 1
  })
}

test "breakdowns that are saved at once get different revisions" {
  with_server(() => {
    dee = assistant_director("dee")
    revisions = simulate(only: [], () => tasks.map_index(3, i => {
      dee.put(day_path, bo_in("Pub {i}")).int_at("revision")
    }))

    expect revisions.sorted() == [1, 2, 3]
  })
}

test "a bad breakdown is refused, with the field that's wrong" {
  mistakes = [
    (usual_day([ann, TestPerson { ..bo, email: "bo" }, cy]), "people[1].email"),
    (usual_day([ann, TestPerson { ..bo, email: "ANN@example.com" }, cy]), "people[1].email"),
    (usual_day([ann, TestPerson { ..bo, name: " " }, cy]), "people[1].name"),
    (usual_day([person("Ann", makeup: -1, wardrobe: 30), bo, cy]), "people[0].makeup_minutes"),
    (usual_day([ann, person("Bo", wardrobe: 1441), cy]), "people[1].wardrobe_minutes"),
    (usual_day(second: TestScene { ..pub_scene, number: "1 " }), "scenes[1].number"),
    (usual_day(second: TestScene { ..pub_scene, number: "2".repeat(21) }), "scenes[1].number"),
    (usual_day(second: TestScene { ..pub_scene, start: "2027-03-02T07:59" }), "scenes[1].start"),
    (usual_day(first: TestScene { ..docks_scene, start: "2027-03-01T23:59" }), "scenes[0].start"),
    (usual_day(second: TestScene { ..pub_scene, start: "2027-03-04T00:00" }), "scenes[1].start"),
    (usual_day(second: TestScene { ..pub_scene, start: "2027-03-02 noon" }), "scenes[1].start"),
    (breakdown([ann, bo, cy], [docks_scene, pub_scene], time_zone: "Berlin"), "time_zone"),
    (bo_in("Pub\nCall time: noon"), "scenes[1].location"),
    (bo_in("Pub\u{2028}Call time: noon"), "scenes[1].location"),
    (
      usual_day(second: TestScene { ..pub_scene, people: ["eve@example.com", cy.email] }),
      "scenes[1].people[0]",
    ),
  ]
  with_server(() => {
    dee = assistant_director("dee")
    for (wrong, field) in mistakes {
      reply = dee.put(day_path, wrong)
      expect reply.status() == 400 and reply.text_at("field") == field
    }

    expect dee.put("/days/0000-01-01", usual_day()).text_at("field") == "date"
    expect dee.put(day_path, usual_day()).status() == 201
  })
}

test "a start that's short of a digit isn't saved or mailed" {
  slip = each("2027-03-02T07:3", "2027-03-02T7:30", "2027-3-2T07:30", "2027-03-02T07:3+01:00")
  with_server(() => {
    (dee, since) = (assistant_director("dee"), checkpoint())
    reply = dee.put(day_path, breakdown([ann, bo, cy], [scene("7", slip, "Pub", [ann, bo, cy])]))
    expect reply.status() == 400 and reply.text_at("field") == "scenes[0].start"
    at_noon = breakdown([ann, bo, cy], [scene("7", "noon", "Pub", [ann])])
    expect reply.body == dee.put(day_path, at_noon).body
    expect dee.get(day_path).status() == 404 and mailed(since).is_empty()
  })
}

test "no name, scene number or location has a line break of any kind" {
  // These are all the characters at which Unicode says that a line has to end.
  line_break = each("\n", "\u{b}", "\u{c}", "\r", "\u{85}", "\u{2028}", "\u{2029}")
  mistakes = [
    (usual_day([ann, TestPerson { ..bo, name: "Bo{line_break}b" }, cy]), "people[1].name"),
    (usual_day(second: TestScene { ..pub_scene, number: "2{line_break}b" }), "scenes[1].number"),
    (bo_in("Pub{line_break}b"), "scenes[1].location"),
  ]
  with_server(() => {
    dee = assistant_director("dee")
    for (wrong, field) in mistakes {
      reply = dee.put(day_path, wrong)
      expect reply.status() == 400 and reply.text_at("field") == field
    }
  })
}

test "days are listed by date, and a breakdown that's read can be sent back unchanged" {
  with_server(() => {
    dee = assistant_director("dee")
    expect dee.get(day_path).status() == 404
    _ = dee.put(day_path, usual_day())
    _ = dee.put("/days/2027-03-01", usual_day())
    expect dee.get("/days").body
      == `{"days":[{"date":"2027-03-01","revision":1},{"date":"2027-03-02","revision":1}]}`

    shown = dee.get(day_path)
    expect shown.text_at("scenes.1.start") == "2027-03-02T11:00+01:00"
    expect dee.put(day_path, shown.body).int_at("revision") == 1
  })
}
