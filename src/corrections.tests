// Who is mailed when a day is revised.
import server/scenarios { checkpoint, wait }
import ./testing/clients {
  admin, assistant_director, day_mailed, day_path, save_day, sheet_path, with_server,
}
import ./testing/downloads { marks }
import ./testing/inbox { correction, last_mail, mailed, subjects }
import ./testing/sample_days {
  TestPerson, TestScene, ann, bo, bo_at, bo_in, breakdown, cast, clock, cy, docks_scene, needed,
  one_scene, person, pub_scene, scene, usual_day,
}

with scenarios

// Returns who gets a correction when the usual day is changed to this.
fn corrected_by(revised: Str) -> List<Text> {
  dee = day_mailed()
  since = checkpoint()
  expect dee.put(day_path, revised).int_at("revision") == 2
  mailed(since)
}

test "a correction goes to just those whose call time, location or scenes changed" {
  new_address = TestPerson { ..ann, email: "annie@example.com" }
  (revised, affected) = each(
    (bo_at(12), "bo"),
    (usual_day(first: TestScene { ..docks_scene, start: "2027-03-02T07:00" }), "ann cy"),
    (bo_in("Cafe"), "bo"),
    (usual_day(second: TestScene { ..pub_scene, number: "2A" }), "bo cy"),
    (usual_day([person("Ann", makeup: 45, wardrobe: 30), bo, cy]), "ann"),
    (usual_day([person("Ann", makeup: 45, wardrobe: 45), bo, cy]), ""),
    (usual_day([TestPerson { ..ann, name: "Annie" }, bo, cy]), ""),
    (
      usual_day([new_address, bo, cy], first: TestScene {
        ..docks_scene,
        people: [new_address.email, cy.email],
      }),
      "ann annie",
    ),
    (breakdown([ann, bo, cy], [docks_scene]), "bo cy"),
    (breakdown([ann, bo, cy], []), "ann bo cy"),
  )
  with_server(() => { expect corrected_by(revised).join(" ") == affected })
}

test "scenes that swap places correct only the person who is in both" {
  with_server(() => {
    dee = assistant_director("dee")
    (one, two) = (
      scene("1", "2027-03-02T08:00", "Pub", [ann, cy]),
      scene("2", "2027-03-02T08:00", "Pub", [bo, cy]),
    )
    _ = save_day(dee, breakdown([ann, bo, cy], [one, two]))
    since = checkpoint()
    _ = dee.put(day_path, breakdown([ann, bo, cy], [two, one]))
    expect mailed(since) == ["cy"]
    expect last_mail(since, "cy").contains("Scenes: 2, 1")
  })
}

test "someone who is cut is told once, and again if they're put back" {
  with_server(() => {
    dee = assistant_director("dee")
    since = checkpoint()
    canceled = breakdown([ann, bo, cy], [])
    renamed = breakdown([ann, bo, TestPerson { ..cy, name: "Cyd" }], [])
    for day in [usual_day(), canceled, renamed, usual_day()] { _ = save_day(dee, day) }

    expect subjects(since, "bo") == [
      "Shoot of Tue 2 Mar 2027, revision 1: call at 10:45 on Tue 2 Mar",
      "CORRECTION: Shoot of Tue 2 Mar 2027, revision 2: no call",
      "CORRECTION: Shoot of Tue 2 Mar 2027, revision 4: call at 10:45 on Tue 2 Mar",
    ]
  })
}

test "the same instant in another time zone is corrected to the date and time there" {
  with_server(() => {
    dee = assistant_director("dee")
    in_berlin = scene("1", "2027-03-03T09:30", "Docks", [ann])
    _ = save_day(dee, breakdown([ann, bo, cy], [in_berlin]))
    since = checkpoint()
    moved = scene("1", "2027-03-03T00:30", "Docks", [ann])
    _ = dee.put(day_path, breakdown([ann, bo, cy], [moved], time_zone: "America/Los_Angeles"))
    expect mailed(since) == ["ann"]
    expect subjects(since, "ann")
      == ["CORRECTION: Shoot of Tue 2 Mar 2027, revision 2: call at 23:00 on Tue 2 Mar"]
    expect last_mail(since, "ann").contains("Tuesday 2 March 2027, 23:00 (UTC-08:00)")
    expect dee.get(sheet_path).body.contains(`"2027-03-02","23:00","UTC-08:00"`)
  })
}

test "a new name at the same address mails nobody, and is on the sheet and in the next correction" {
  bea = TestPerson { ..ann, name: "Bea" }
  with_server(() => {
    boss = admin()
    _ = save_day(boss, one_scene([ann]))
    since = checkpoint()
    expect save_day(boss, one_scene([bea])) == 2
    expect mailed(since).is_empty() and marks(boss) == ["Bea: accepted"]

    expect save_day(boss, one_scene([bea], location: "Docks")) == 3
    expect subjects(since, "ann") == [correction(3, "call at 08:00 on Tue 2 Mar")]
    sent = last_mail(since, "ann")
    expect sent.header("to") == "Bea <ann@example.com>" and sent.body.starts_with("Bea,\n")
  })
}

test "a day that has passed is mailed and corrected like any other" {
  with_server(() => {
    (boss, since) = (admin(), checkpoint())
    for (at, status) in [("09:30", 201), ("10:00", 200)] {
      day = breakdown([ann], [scene("7", "2020-03-02T{at}", "Pub", [ann])])
      expect boss.put("/days/2020-03-02", day).status() == status
      wait(5s)
    }

    expect subjects(since, "ann") == [
      "Shoot of Mon 2 Mar 2020, revision 1: call at 08:00 on Mon 2 Mar",
      "CORRECTION: Shoot of Mon 2 Mar 2020, revision 2: call at 08:30 on Mon 2 Mar",
    ]
  })
}

// The choices are few, so that a revision often leaves someone's day as it was.
type Half = Int where 0 <= it <= 2
data PlannedScene { number: Half, half_hours_later: Half, is_indoors: Bool, needs: [Bool; 3] }
type NightPlan = List<PlannedScene> where it.size <= 3
type NightPlans = List<NightPlan> where it.size <= 4

// A scene of a night shoot. `start` is in minutes from the midnight before it.
data NightScene { number: Text, start: Int, location: Text, people: List<TestPerson> }

fn night_of(plan: NightPlan) -> List<NightScene> {
  var night = List<NightScene>(), start = 23 * 60 + 30
  for planned in plan {
    number = "{planned.number}"
    if night.any(it => it.number == number) { continue }
    start += 30 * planned.half_hours_later
    night.push(NightScene {
      number,
      start,
      location: if planned.is_indoors { "Pub" } else { "Docks" },
      people: needed(planned.needs),
    })
  }

  night
}

fn time_line(label: Str, minutes: Int) -> Text {
  date = if minutes < 24 * 60 { "Tuesday 2" } else { "Wednesday 3" }
  "{label}: {date} March 2027, {clock(minutes)} (UTC+01:00)\n"
}

// The spec's rule in plain minutes. It returns the lines that a person's mail has to have.
fn expected_lines(night: [NightScene], who: TestPerson) -> List<Text> {
  (makeup, wardrobe) = (who.makeup_minutes else 0, who.wardrobe_minutes else 0)
  theirs = night.filter(it => it.people.has(who))
  first = theirs.first() else return ["no longer called"]
  call = first.start - makeup - wardrobe
  var lines: List<Text> = [time_line("Call time", call)]
  if makeup != 0 { lines.push(time_line("Makeup", call)) }
  if wardrobe != 0 { lines.push(time_line("Wardrobe", first.start - wardrobe)) }
  lines + [
    time_line("On set", first.start),
    "Location: {first.location}\n",
    "Scenes: {theirs.map(it => it.number).join(", ")}\n",
  ]
}

test "each revision of a night shoot mails exactly those whose day changed" (plans: NightPlans) {
  set_time_limit(5m)
  with_server(() => {
    dee = assistant_director("dee")
    var last_mailed = Map.of(cast, who => (who.email, expected_lines([], who)))
    for plan in plans {
      (night, since) = (night_of(plan), checkpoint())
      scenes = night.map(it => {
        start = "2027-03-0{2 + it.start / (24 * 60)}T{clock(it.start)}"
        scene(it.number, start, it.location, it.people)
      })

      expect dee.put(day_path, breakdown(cast, scenes)).status() is 200 | 201

      recipients = mailed(since)
      var affected = List<Text>()
      for who in cast {
        (name, lines) = (who.mailbox(), expected_lines(night, who))
        if last_mailed.get(who.email) == lines { continue }
        affected.push(name)
        mail = last_mail(since, name)
        expect mail.body.contains(lines.join(""))
        last_mailed[who.email] = lines
      }

      expect recipients == affected
      called = cast.count(who => night.any(it => it.people.has(who)))
      expect marks(dee).size == called and marks(dee).all(mark => mark.ends_with(": accepted"))
    }
  })
}
