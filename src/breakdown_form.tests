// Which breakdowns are refused, as a day or as a draft.
import server/scenarios { checkpoint }
import ./testing/clients { assistant_director, day_path, draft_path, with_server }
import ./testing/inbox { mailed }
import ./testing/sample_days {
  TestPerson, TestScene, ann, bo, bo_in, breakdown, cy, docks_scene, one_scene, person, pub_scene,
  scene, usual_day,
}

with scenarios

test "a bad breakdown is refused, with the field that's wrong" {
  mistakes = [
    (usual_day([ann, TestPerson { ..bo, email: "bo" }, cy]), "people[1].email"),
    (usual_day([ann, TestPerson { ..bo, email: "ANN@example.com" }, cy]), "people[1].email"),
    (usual_day([ann, TestPerson { ..bo, name: " " }, cy]), "people[1].name"),
    (usual_day([person("Ann", makeup: -1, wardrobe: 30), bo, cy]), "people[0].makeup_minutes"),
    (usual_day([ann, person("Bo", wardrobe: 1441), cy]), "people[1].wardrobe_minutes"),
    (usual_day(second: TestScene { ..pub_scene, number: "1 " }), "scenes[1].number"),
    (usual_day(second: TestScene { ..pub_scene, number: "2".repeat(21) }), "scenes[1].number"),
    (usual_day(second: TestScene { ..pub_scene, start: "2027-03-02T07:59" }), "scenes[1].start"),
    (usual_day(first: TestScene { ..docks_scene, start: "2027-03-01T23:59" }), "scenes[0].start"),
    (usual_day(second: TestScene { ..pub_scene, start: "2027-03-04T00:00" }), "scenes[1].start"),
    (usual_day(second: TestScene { ..pub_scene, start: "2027-03-02 noon" }), "scenes[1].start"),
    (breakdown([ann, bo, cy], [docks_scene, pub_scene], time_zone: "Berlin"), "time_zone"),
    (bo_in("Pub\nCall time: noon"), "scenes[1].location"),
    (bo_in("Pub\u{2028}Call time: noon"), "scenes[1].location"),
    (
      usual_day(second: TestScene { ..pub_scene, people: ["eve@example.com", cy.email] }),
      "scenes[1].people[0]",
    ),
  ]
  with_server(() => {
    dee = assistant_director("dee")
    for (wrong, field) in mistakes {
      reply = dee.put(day_path, wrong)
      expect reply.status() == 400 and reply.text_at("field") == field
    }

    expect dee.put("/days/0000-01-01", usual_day()).text_at("field") == "date"
    expect dee.put(day_path, usual_day()).status() == 201
  })
}

test "a start that's short of a digit isn't saved or mailed" {
  slip = each("2027-03-02T07:3", "2027-03-02T7:30", "2027-3-2T07:30", "2027-03-02T07:3+01:00")
  with_server(() => {
    (dee, since) = (assistant_director("dee"), checkpoint())
    reply = dee.put(day_path, breakdown([ann, bo, cy], [scene("7", slip, "Pub", [ann, bo, cy])]))
    expect reply.status() == 400 and reply.text_at("field") == "scenes[0].start"
    at_noon = breakdown([ann, bo, cy], [scene("7", "noon", "Pub", [ann])])
    expect reply.body == dee.put(day_path, at_noon).body
    expect dee.get(day_path).status() == 404 and mailed(since).is_empty()
  })
}

test "no name, scene number or location has a line break of any kind" {
  // These are all the characters at which Unicode says that a line has to end.
  line_break = each("\n", "\u{b}", "\u{c}", "\r", "\u{85}", "\u{2028}", "\u{2029}")
  mistakes = [
    (usual_day([ann, TestPerson { ..bo, name: "Bo{line_break}b" }, cy]), "people[1].name"),
    (usual_day(second: TestScene { ..pub_scene, number: "2{line_break}b" }), "scenes[1].number"),
    (bo_in("Pub{line_break}b"), "scenes[1].location"),
  ]
  with_server(() => {
    dee = assistant_director("dee")
    for (wrong, field) in mistakes {
      reply = dee.put(day_path, wrong)
      expect reply.status() == 400 and reply.text_at("field") == field
    }
  })
}

test "a day has at most 1,000 people and 100 scenes, and a name 200 characters" {
  crowd = List.filled_by(1_001, i => person("Extra{i}"))
  scenes = List.filled_by(101, i => scene("{i}", "2027-03-02T09:30", "Pub", [ann]))
  mistakes = [
    (breakdown(crowd, []), "people"),
    (breakdown([ann], scenes), "scenes"),
    (one_scene([TestPerson { ..ann, name: "é".repeat(201) }]), "people[0].name"),
  ]
  with_server(() => {
    dee = assistant_director("dee")
    for (wrong, field) in mistakes {
      reply = dee.put(day_path, wrong)
      expect reply.status() == 400 and reply.text_at("field") == field
    }

    longest = dee.put(day_path, one_scene([TestPerson { ..ann, name: "é".repeat(200) }]))
    expect longest.status() == 201 and longest.int_at("revision") == 1
  })
}

test "a bad draft is refused as a bad day is, and takes no number" {
  mistakes = [
    usual_day(second: TestScene { ..pub_scene, start: "2027-03-02T11:0" }),
    usual_day([person("Ann", makeup: -1, wardrobe: 30), bo, cy]),
    usual_day(second: TestScene { ..pub_scene, people: ["eve@example.com", cy.email] }),
  ]
  with_server(() => {
    dee = assistant_director("dee")
    for bad in mistakes {
      reply = dee.put(draft_path, bad)
      expect reply.status() == 400 and reply.body == dee.put(day_path, bad).body
    }

    expect dee.put(draft_path, usual_day()).int_at("draft") == 1
  })
}
