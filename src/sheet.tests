import server/scenarios { anonymous, set_peer, wait }
import ./scenes {
  add_account, assistant_director, breakdown, day_path, draft_path, marks, publish_draft, scene,
  sheet_path, usual_day, with_server,
}

with scenarios

test "the office downloads the latest revision of a night shoot" {
  with_server(() => {
    (dee, office) = (assistant_director("dee"), add_account("olga", "office"))
    expect office.get(sheet_path).status() == 404
    _ = dee.put(day_path, usual_day())
    _ = dee.put(day_path, breakdown([
      scene("3-4", "2027-03-03T00:30", "=Docks", "ann cy"),
      scene("5", "2027-03-03T02:00", "Pub, upstairs", "bo cy"),
    ]))
    wait(5s)

    expect anonymous().get(sheet_path).status() == 401
    download = office.get(sheet_path)
    expect download.header("content-disposition").contains("call-sheet-2027-03-02-revision-2.csv")
    expect csv.rows(download.body, ',').map(row => row.join("|")) == [
      "Shoot date|Revision|Name|Email|Call date|Call time|Zone|Location|Scenes|Mail"
        + "|Makeup|Wardrobe|On set",
      "2027-03-02|2|Ann|ann@example.com|2027-03-02|23:00|UTC+01:00|'=Docks|'3-4|accepted"
        + "|2027-03-02T23:00+01:00|2027-03-03T00:00+01:00|2027-03-03T00:30+01:00",
      "2027-03-02|2|Cy|cy@example.com|2027-03-03|00:30|UTC+01:00|'=Docks|'3-4, 5|accepted"
        + "|||2027-03-03T00:30+01:00",
      "2027-03-02|2|Bo|bo@example.com|2027-03-03|01:45|UTC+01:00|Pub, upstairs|5|accepted"
        + "||2027-03-03T01:45+01:00|2027-03-03T02:00+01:00",
    ]
  })
}

test "those whom a revision affects are marked until their mail is accepted" {
  with_server(() => {
    dee = assistant_director("dee")
    _ = dee.put(day_path, usual_day())
    wait(5s)

    // Bo's scene is cut, which changes Cy's list too.
    set_peer("smtp", :down)
    _ = dee.put(day_path, breakdown([scene("1", "2027-03-02T08:00", "Docks", "ann cy")]))
    wait(5s)
    expect marks(dee)
      == ["Ann: accepted", "Cy: NOT ACCEPTED: still trying", "Bo: NOT ACCEPTED: still trying"]
    expect dee.get(sheet_path).body.contains(`"bo@example.com","","no call"`)

    set_peer("smtp", :ok)
    wait(2m)
    expect marks(dee) == ["Ann: accepted", "Cy: accepted"]
  })
}

test "a draft's sheet has a row for each of its calls, and leaves the day's sheet alone" {
  with_server(() => {
    (dee, office) = (assistant_director("dee"), add_account("olga", "office"))
    _ = dee.put(day_path, usual_day())
    wait(5s)
    expect office.get("{draft_path}/sheet.csv").status() == 404

    days_sheet = office.get(sheet_path).body
    for _ in 0..2 {
      _ = dee.put(draft_path, breakdown([scene("3-4", "2027-03-03T00:30", "=Docks", "cy ann")]))
    }

    download = office.get("{draft_path}/sheet.csv")
    expect download.header("content-disposition").contains(`"draft-2-call-sheet-2027-03-02.csv"`)
    expect csv.rows(download.body, ',').map(row => row.join("|")) == [
      "Shoot date|Revision|Name|Email|Call date|Call time|Zone|Location|Scenes|Mail"
        + "|Makeup|Wardrobe|On set",
      "2027-03-02|DRAFT 2|Ann|ann@example.com|2027-03-02|23:00|UTC+01:00|'=Docks|'3-4|NOT PUBLISHED"
        + "|2027-03-02T23:00+01:00|2027-03-03T00:00+01:00|2027-03-03T00:30+01:00",
      "2027-03-02|DRAFT 2|Cy|cy@example.com|2027-03-03|00:30|UTC+01:00|'=Docks|'3-4|NOT PUBLISHED"
        + "|||2027-03-03T00:30+01:00",
    ]
    expect office.get(sheet_path).body == days_sheet
  })
}

test "a draft's rows are in the order that the day's will be, even where times and names tie" {
  with_server(() => {
    dee = assistant_director("dee")
    day = breakdown([scene("7", "2027-03-02T09:30", "Pub", "ann bo cy")]).replace(":15}", ":0}")
    _ = dee.put(draft_path, day.replace("Cy", "Al").replace("Bo", "Al").replace("bo@", "zed@"))
    drafted = dee.get("{draft_path}/sheet.csv")
    _ = publish_draft(dee, draft: 1, revision: 0)
    for sheet in [drafted, dee.get(sheet_path)] {
      expect csv.rows(sheet.body, ',')[1..].map(row => copy row[3])
        == ["ann@example.com", "cy@example.com", "zed@example.com"]
    }
  })
}

test "an ordinary list of scenes has no apostrophe on either sheet" {
  with_server(() => {
    dee = assistant_director("dee")
    for path in [day_path, draft_path] {
      _ = dee.put(path, breakdown([
        scene("7", "2027-03-02T09:30", "Pub", "ann bo"),
        scene("8", "2027-03-02T14:00", "Docks", "ann"),
      ]))
      expect csv.rows(dee.get("{path}/sheet.csv").body, ',')[1..].map(row => copy row[8])
        == ["Sc. 7, 8", "Sc. 7"]
    }
  })
}
