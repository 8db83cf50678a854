// Tests of the whole server that make up their own requests.
import server/access_test { Customer }
import server/request_search
import server/scenarios { anonymous, checkpoint }
import server/two_worlds
import ./testing/clients {
  add_account, admin, assistant_director, day_path, draft_path, preview_path, publish_draft,
  sheet_path, with_server,
}
import ./testing/downloads { marks }
import ./testing/inbox { last_mail, mailed }
import ./testing/sample_days { TestPerson, bo_in, breakdown, cast, clock, needed, scene, usual_day }

with scenarios

// The choices are few, so that a revision often leaves someone's day as it was.
type Half = Int where 0 <= it <= 2
data PlannedScene { number: Half, half_hours_later: Half, is_indoors: Bool, needs: [Bool; 3] }
type NightPlan = List<PlannedScene> where it.size <= 3
type NightPlans = List<NightPlan> where it.size <= 4

// A scene of a night shoot. `start` is in minutes from the midnight before it.
data NightScene { number: Text, start: Int, location: Text, people: List<TestPerson> }

fn night_of(plan: NightPlan) -> List<NightScene> {
  var night = List<NightScene>(), start = 23 * 60 + 30
  for planned in plan {
    number = "{planned.number}"
    if night.any(it => it.number == number) { continue }
    start += 30 * planned.half_hours_later
    night.push(NightScene {
      number,
      start,
      location: if planned.is_indoors { "Pub" } else { "Docks" },
      people: needed(planned.needs),
    })
  }

  night
}

fn time_line(label: Str, minutes: Int) -> Text {
  date = if minutes < 24 * 60 { "Tuesday 2" } else { "Wednesday 3" }
  "{label}: {date} March 2027, {clock(minutes)} (UTC+01:00)\n"
}

// The spec's rule in plain minutes. It returns the lines that a person's mail has to have.
fn expected_lines(night: [NightScene], who: TestPerson) -> List<Text> {
  (makeup, wardrobe) = (who.makeup_minutes else 0, who.wardrobe_minutes else 0)
  theirs = night.filter(it => it.people.has(who))
  first = theirs.first() else return ["no longer called"]
  call = first.start - makeup - wardrobe
  var lines: List<Text> = [time_line("Call time", call)]
  if makeup != 0 { lines.push(time_line("Makeup", call)) }
  if wardrobe != 0 { lines.push(time_line("Wardrobe", first.start - wardrobe)) }
  lines + [
    time_line("On set", first.start),
    "Location: {first.location}\n",
    "Scenes: {theirs.map(it => it.number).join(", ")}\n",
  ]
}

test "each revision of a night shoot mails exactly those whose day changed" (plans: NightPlans) {
  set_time_limit(5m)
  with_server(() => {
    dee = assistant_director("dee")
    var last_mailed = Map.of(cast, who => (who.email, expected_lines([], who)))
    for plan in plans {
      (night, since) = (night_of(plan), checkpoint())
      scenes = night.map(it => {
        start = "2027-03-0{2 + it.start / (24 * 60)}T{clock(it.start)}"
        scene(it.number, start, it.location, it.people)
      })

      expect dee.put(day_path, breakdown(cast, scenes)).status() is 200 | 201

      recipients = mailed(since)
      var affected = List<Text>()
      for who in cast {
        (name, lines) = (who.mailbox(), expected_lines(night, who))
        if last_mailed.get(who.email) == lines { continue }
        affected.push(name)
        mail = last_mail(since, name)
        expect mail.body.contains(lines.join(""))
        last_mailed[who.email] = lines
      }

      expect recipients == affected
      called = cast.count(who => night.any(it => it.people.has(who)))
      expect marks(dee).size == called and marks(dee).all(mark => mark.ends_with(": accepted"))
    }
  })
}

// Everyone works on the one production, so the two "customers" share everything.
fn set_up(name: Str) -> Customer {
  (director, office) = (assistant_director(name), add_account("{name}-office", "office"))
  spare = assistant_director("{name}-spare")
  _ = director.put(day_path, bo_in("{name}'s pub"))
  revision = director.get("/days").int_at("days.0.revision")
  _ = publish_draft(director, director.put(draft_path, usual_day()).int_at("draft"), revision)
  _ = director.put(draft_path, bo_in("{name}'s cafe"))
  Customer {
    people: [director, office],
    staff: [admin()],
    staff_only: ["/accounts", "/accounts/*", "/days/:date/mail-everyone"],
    refused: [(office, "POST PUT DELETE /days/*")],
    leavers: [(spare, admin().new_request("DELETE", "/accounts/{name}-spare", ""))],
  }
}

test "each route refuses those who may not use it" {
  set_time_limit(5m)
  access_test.run(with_server, set_up, [:shared("/*")])
}

test "a stranger and a removed account can't tell that there's a day or a draft" {
  set_time_limit(5m)
  path = each(day_path, draft_path)
  two_worlds.run(with_server, worlds => {
    (dee, leaver) = (assistant_director("dee"), assistant_director("lee"))
    expect admin().delete("/accounts/lee").status() == 204
    _ = worlds.secretly(
      owner: dee,
      outsiders: [anonymous(), leaver],
      () => dee.put(path, usual_day()),
    )
    worlds.also_get([day_path, sheet_path, draft_path, preview_path, "{draft_path}/sheet.csv"])
  })
}

test "no sequence of requests breaks a rule" (seed: request_search.Seed) {
  request_search.run(with_server, seed, set_up)
}
