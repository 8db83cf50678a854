import tasks
import server/scenarios { anonymous, kill, start }
import ./testing/clients { assistant_director, day_path, with_server }
import ./testing/sample_days {
  TestPerson, TestScene, ann, bo, bo_in, breakdown, cy, docks_scene, pub_scene, usual_day,
}

with scenarios

test "each different breakdown is the next revision, even after a crash" {
  with_server(() => {
    dee = assistant_director("dee")
    expect anonymous().put(day_path, usual_day()).status() == 401
    first = dee.put(day_path, usual_day())
    expect first.status() == 201 and first.body == `{"date":"2027-03-02","revision":1}`

    kill()
    start([])
    second = dee.put(day_path, bo_in("Cafe"))
    expect second.status() == 200 and second.int_at("revision") == 2
  })
}

test "the same breakdown makes no revision, however it's spelled" {
  with_server(() => {
    dee = assistant_director("dee")
    _ = dee.put(day_path, usual_day())
    capital_ann = TestPerson { ..ann, email: "Ann@example.com" }
    respelled = breakdown(
      [capital_ann, bo, cy],
      [
        TestScene { ..docks_scene, people: [capital_ann.email, cy.email] },
        TestScene { ..pub_scene, location: " Pub " },
      ],
    )
    expect dee.put(day_path, respelled).int_at("revision") == 1
  })
}

test "breakdowns that are saved at once get different revisions" {
  with_server(() => {
    dee = assistant_director("dee")
    revisions = simulate(only: [], () => tasks.map_index(3, i => {
      dee.put(day_path, bo_in("Pub {i}")).int_at("revision")
    }))

    expect revisions.sorted() == [1, 2, 3]
  })
}

test "days are listed by date, and a breakdown that's read can be sent back unchanged" {
  with_server(() => {
    dee = assistant_director("dee")
    expect dee.get(day_path).status() == 404
    _ = dee.put(day_path, usual_day())
    _ = dee.put("/days/2027-03-01", usual_day())
    expect dee.get("/days").body
      == `{"days":[{"date":"2027-03-01","revision":1},{"date":"2027-03-02","revision":1}]}`

    shown = dee.get(day_path)
    expect shown.text_at("scenes.1.start") == "2027-03-02T11:00+01:00"
    expect dee.put(day_path, shown.body).int_at("revision") == 1
  })
}
