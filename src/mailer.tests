import server/scenarios { checkpoint, set_peer, wait }
import ./testing/clients {
  assistant_director, day_mailed, day_path, save_day, sheet_path, with_server,
}
import ./testing/inbox { last_mail, mailed, subjects }
import ./testing/sample_days {
  TestPerson, TestScene, ann, bo, bo_at, bo_in, breakdown, cy, docks_scene, person, pub_scene,
  scene, usual_day,
}

with scenarios

test "everyone is mailed their own call, and nobody else's" {
  with_server(() => {
    since = checkpoint()
    _ = assistant_director("dee").put(day_path, usual_day())
    expect mailed(since) == ["ann", "bo", "cy"]
    expect subjects(since, "ann")
      == ["Shoot of Tue 2 Mar 2027, revision 1: call at 06:30 on Tue 2 Mar"]

    bos = last_mail(since, "bo")
    expect bos.contains("Tuesday 2 March 2027, 10:45") and bos.contains("Location: Pub")
    expect not bos.contains("ann@") and not bos.contains("Docks")
  })
}

// Returns who gets a correction when the usual day is changed to this.
fn corrected_by(revised: Str) -> List<Text> {
  dee = day_mailed()
  since = checkpoint()
  expect dee.put(day_path, revised).int_at("revision") == 2
  mailed(since)
}

test "a correction goes to just those whose call time, location or scenes changed" {
  new_address = TestPerson { ..ann, email: "annie@example.com" }
  (revised, affected) = each(
    (bo_at(12), "bo"),
    (usual_day(first: TestScene { ..docks_scene, start: "2027-03-02T07:00" }), "ann cy"),
    (bo_in("Cafe"), "bo"),
    (usual_day(second: TestScene { ..pub_scene, number: "2A" }), "bo cy"),
    (usual_day([person("Ann", makeup: 45, wardrobe: 30), bo, cy]), "ann"),
    (usual_day([person("Ann", makeup: 45, wardrobe: 45), bo, cy]), ""),
    (usual_day([TestPerson { ..ann, name: "Annie" }, bo, cy]), ""),
    (
      usual_day([new_address, bo, cy], first: TestScene {
        ..docks_scene,
        people: [new_address.email, cy.email],
      }),
      "ann annie",
    ),
    (breakdown([ann, bo, cy], [docks_scene]), "bo cy"),
    (breakdown([ann, bo, cy], []), "ann bo cy"),
  )
  with_server(() => { expect corrected_by(revised).join(" ") == affected })
}

test "scenes that swap places correct only the person who is in both" {
  with_server(() => {
    dee = assistant_director("dee")
    (one, two) = (
      scene("1", "2027-03-02T08:00", "Pub", [ann, cy]),
      scene("2", "2027-03-02T08:00", "Pub", [bo, cy]),
    )
    _ = save_day(dee, breakdown([ann, bo, cy], [one, two]))
    since = checkpoint()
    _ = dee.put(day_path, breakdown([ann, bo, cy], [two, one]))
    expect mailed(since) == ["cy"]
    expect last_mail(since, "cy").contains("Scenes: 2, 1")
  })
}

test "someone who is cut is told once, and again if they're put back" {
  with_server(() => {
    dee = assistant_director("dee")
    since = checkpoint()
    canceled = breakdown([ann, bo, cy], [])
    renamed = breakdown([ann, bo, TestPerson { ..cy, name: "Cyd" }], [])
    for day in [usual_day(), canceled, renamed, usual_day()] { _ = save_day(dee, day) }

    expect subjects(since, "bo") == [
      "Shoot of Tue 2 Mar 2027, revision 1: call at 10:45 on Tue 2 Mar",
      "CORRECTION: Shoot of Tue 2 Mar 2027, revision 2: no call",
      "CORRECTION: Shoot of Tue 2 Mar 2027, revision 4: call at 10:45 on Tue 2 Mar",
    ]
  })
}

test "the same instant in another time zone is corrected to the date and time there" {
  with_server(() => {
    dee = assistant_director("dee")
    in_berlin = scene("1", "2027-03-03T09:30", "Docks", [ann])
    _ = save_day(dee, breakdown([ann, bo, cy], [in_berlin]))
    since = checkpoint()
    moved = scene("1", "2027-03-03T00:30", "Docks", [ann])
    _ = dee.put(day_path, breakdown([ann, bo, cy], [moved], time_zone: "America/Los_Angeles"))
    expect mailed(since) == ["ann"]
    expect subjects(since, "ann")
      == ["CORRECTION: Shoot of Tue 2 Mar 2027, revision 2: call at 23:00 on Tue 2 Mar"]
    expect last_mail(since, "ann").contains("Tuesday 2 March 2027, 23:00 (UTC-08:00)")
    expect dee.get(sheet_path).body.contains(`"2027-03-02","23:00","UTC-08:00"`)
  })
}

test "someone who is waiting for two days' mail gets each day's own call" {
  with_server(() => {
    (dee, since) = (assistant_director("dee"), checkpoint())
    set_peer("smtp", :down)
    _ = dee.put(day_path, usual_day())
    next_day = breakdown([ann, bo, cy], [scene("9", "2027-03-03T14:00", "Park", [bo])])
    _ = dee.put("/days/2027-03-03", next_day)
    set_peer("smtp", :ok)
    wait(2m)
    expect mailed(since) == ["ann", "bo", "bo", "cy"]
    expect subjects(since, "bo").sorted() == [
      "Shoot of Tue 2 Mar 2027, revision 1: call at 10:45 on Tue 2 Mar",
      "Shoot of Wed 3 Mar 2027, revision 1: call at 13:45 on Wed 3 Mar",
    ]
  })
}
