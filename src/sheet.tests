import server/scenarios { anonymous, checkpoint, set_peer, wait }
import ./testing/clients {
  add_account, assistant_director, day_mailed, day_path, draft_path, publish_draft, save_day,
  sheet_path, with_server,
}
import ./testing/downloads { cells_under, marks, sheet_cells }
import ./testing/inbox { last_mail }
import ./testing/sample_days {
  ann, bo, breakdown, cy, docks_scene, one_scene, person, pub_then, scene, usual_day,
}
import ./testing/sample_values { call_to, date, day_from }

with scenarios

test "the office downloads the latest revision of a night shoot" {
  with_server(() => {
    (dee, office) = (assistant_director("dee"), add_account("olga", "office"))
    expect office.get(sheet_path).status() == 404
    _ = dee.put(day_path, usual_day())
    _ = dee.put(
      day_path,
      breakdown(
        [ann, bo, cy],
        [
          scene("3-4", "2027-03-03T00:30", "=Docks", [ann, cy]),
          scene("5", "2027-03-03T02:00", "Pub, upstairs", [bo, cy]),
        ],
      ),
    )
    wait(5s)

    expect anonymous().get(sheet_path).status() == 401
    download = office.get(sheet_path)
    expect download.header("content-disposition").contains("call-sheet-2027-03-02-revision-2.csv")
    expect csv.rows(download.body, ',').map(row => row.join("|")) == [
      "Shoot date|Revision|Name|Email|Call date|Call time|Zone|Location|Scenes|Mail"
        + "|Makeup|Wardrobe|On set",
      "2027-03-02|2|Ann|ann@example.com|2027-03-02|23:00|UTC+01:00|'=Docks|Sc. 3-4|accepted"
        + "|2027-03-02T23:00+01:00|2027-03-03T00:00+01:00|2027-03-03T00:30+01:00",
      "2027-03-02|2|Cy|cy@example.com|2027-03-03|00:30|UTC+01:00|'=Docks|Sc. 3-4, 5|accepted"
        + "|||2027-03-03T00:30+01:00",
      "2027-03-02|2|Bo|bo@example.com|2027-03-03|01:45|UTC+01:00|Pub, upstairs|Sc. 5|accepted"
        + "||2027-03-03T01:45+01:00|2027-03-03T02:00+01:00",
    ]
  })
}

test "those whom a revision affects are marked until their mail is accepted" {
  with_server(() => {
    dee = day_mailed()

    // Bo's scene is cut, which changes Cy's list too.
    set_peer("smtp", :down)
    _ = save_day(dee, breakdown([ann, bo, cy], [docks_scene]))
    expect marks(dee)
      == ["Ann: accepted", "Cy: NOT ACCEPTED: still trying", "Bo: NOT ACCEPTED: still trying"]
    expect dee.get(sheet_path).body.contains(`"bo@example.com","","no call"`)

    set_peer("smtp", :ok)
    wait(2m)
    expect marks(dee) == ["Ann: accepted", "Cy: accepted"]
  })
}

test "a draft's sheet has a row for each of its calls, and leaves the day's sheet alone" {
  with_server(() => {
    (dee, office) = (assistant_director("dee"), add_account("olga", "office"))
    _ = save_day(dee, usual_day())
    expect office.get("{draft_path}/sheet.csv").status() == 404

    days_sheet = office.get(sheet_path).body
    night = breakdown([ann, bo, cy], [scene("3-4", "2027-03-03T00:30", "=Docks", [cy, ann])])
    for _ in 0..2 { _ = dee.put(draft_path, night) }

    download = office.get("{draft_path}/sheet.csv")
    expect download.header("content-disposition").contains(`"draft-2-call-sheet-2027-03-02.csv"`)
    expect csv.rows(download.body, ',').map(row => row.join("|")) == [
      "Shoot date|Revision|Name|Email|Call date|Call time|Zone|Location|Scenes|Mail"
        + "|Makeup|Wardrobe|On set",
      "2027-03-02|DRAFT 2|Ann|ann@example.com|2027-03-02|23:00|UTC+01:00|'=Docks|Sc. 3-4"
        + "|NOT PUBLISHED|2027-03-02T23:00+01:00|2027-03-03T00:00+01:00|2027-03-03T00:30+01:00",
      "2027-03-02|DRAFT 2|Cy|cy@example.com|2027-03-03|00:30|UTC+01:00|'=Docks|Sc. 3-4"
        + "|NOT PUBLISHED|||2027-03-03T00:30+01:00",
    ]
    expect office.get(sheet_path).body == days_sheet
  })
}

test "a draft's rows are in the order that the day's will be, even where times and names tie" {
  with_server(() => {
    dee = assistant_director("dee")
    als = [person("Al", email: "zed@example.com"), person("Al", email: "cy@example.com")]
    _ = dee.put(draft_path, one_scene([ann] + als))
    drafted = dee.get("{draft_path}/sheet.csv")
    _ = publish_draft(dee, draft: 1, revision: 0)
    for sheet in [drafted, dee.get(sheet_path)] {
      expect cells_under(sheet.body, ["Email"])
        == ["ann@example.com", "cy@example.com", "zed@example.com"]
    }
  })
}

test "an ordinary list of scenes has no apostrophe on either sheet" {
  first = each("7", "3-4")
  with_server(() => {
    (dee, since) = (assistant_director("dee"), checkpoint())
    for path in [day_path, draft_path] {
      _ = dee.put(path, pub_then("Docks", "14:00", first_number: first))
      expect sheet_cells(dee, path, ["Scenes"]) == ["Sc. {first}, 8", "Sc. {first}"]
    }

    // A mail needs no label.
    wait(5s)
    expect last_mail(since, "ann").body.contains("\nScenes: {first}, 8\n")
  })
}

// Returns the cell that a sheet has for these scenes.
fn cell_for(scenes: [Text]) -> Text {
  day = day_from(breakdown([ann, bo, cy], []))
  call = Call { ..call_to("Pub"), scenes }
  line = Line { name: "Ann", email: "ann@example.com", call, mark: :not_published }
  var sheet = write(date, "1", day, [line])
  cells_under(sheet.take_text(), ["Scenes"])[0]
}

// Together, these make what a spreadsheet takes for a number, a date, a time or a truth value.
const pieces: List<Text> = [
  "0", "7", "12", "3-4", "/4", ".5", ":30", "1 1", "E5", "%", "A", "Mar", "true",
]

type Piece = Int where 0 <= it < pieces.size
type Number = List<Piece> where 1 <= it.size <= 4
type Numbers = List<Number> where 1 <= it.size <= 6

test "whatever scenes' numbers look like, their cell is plain words that list them" (
  drawn: Numbers,
) {
  numbers = drawn.map(number => number.map(i => pieces[i]).join(""))
  expect cell_for(numbers) == "Sc. {numbers.join(", ")}"
}

test "no part of a cell of scenes runs as a formula, even if it's split at another separator" {
  formula = "{each("=", "+", "-", "@")}SUM(A1)"
  expect cell_for([formula]) == "Sc. {formula}"
  for part in cell_for(["7", formula, "8;{formula}", "9,{formula}"]).split_in(ascii_set(",;")) {
    expect not part.starts_with(formula)
  }
}
