import server/scenarios { PeerResponse, checkpoint, set_peer, wait }
import ./scenes {
  admin, breakdown, day_path, draft_path, forecasts, mailed, marks, preview_path, publish_draft,
  scene, usual_day, with_server,
}

with scenarios

fn in_pub(people: Str) -> Text { breakdown([scene("7", "2027-03-02T09:30", "Pub", people)]) }

test "a preview has both calls of all who are in the draft or on the sheet, by address" {
  with_server(() => {
    boss = admin()
    _ = boss.put(day_path, in_pub("bo cy"))
    wait(5s)
    expect boss.get(preview_path).status() == 404

    // Bo is renamed but in no scene, and Cy's place is taken by Al.
    _ = boss.put(
      draft_path,
      in_pub("cy").replace("Bo", "Bob").replace("Cy", "Al").replace("cy@", "al@"),
    )
    call = `{"time":"2027-03-02T09:30+01:00","location":"Pub","scenes":["7"]}`
    bos_call = call.replace("09:30", "09:15")
    people = [
      `{"email":"al@example.com","name":"Al","current":null,"proposed":` + call,
      `{"email":"bo@example.com","name":"Bob","current":` + bos_call + `,"proposed":null`,
      `{"email":"cy@example.com","name":"Cy","current":` + call + `,"proposed":null`,
    ].map(entry => entry + `,"mail":"yes"}`)
    expect boss.get(preview_path).body
      == `{"date":"2027-03-02","draft":1,"revision":1,"people":[` + people.join(",") + "]}"
  })
}

test "someone whose mail failed or wasn't confirmed is mailed by any revision, and only by one" {
  trouble = each(PeerResponse.status(550), PeerResponse.drop)
  with_server(() => {
    boss = admin()
    set_peer("smtp", trouble)
    _ = boss.put(day_path, in_pub("ann"))
    wait(5s)

    _ = boss.put(draft_path, in_pub("ann"))
    expect forecasts(boss) == ["Ann: no"]
    _ = boss.put(draft_path, in_pub("ann").replace("Cy", "Cyd"))
    expect forecasts(boss) == ["Ann: yes"]

    // If she's cut, she only needs telling if she may have had her call.
    _ = boss.put(draft_path, in_pub(""))
    expect forecasts(boss) == [if trouble is :drop { "Ann: yes" } else { "Ann: no" }]
  })
}

test "someone whose mail is waiting or in flight is a maybe, even if they're cut" {
  trouble = each(PeerResponse.down, PeerResponse.slow(20s))
  with_server(() => {
    boss = admin()
    _ = boss.put(day_path, in_pub("ann bo"))
    wait(5s)
    set_peer("smtp", trouble)
    _ = boss.put(day_path, in_pub("ann"))
    _ = boss.put(draft_path, in_pub("ann"))
    wait(2s)
    expect forecasts(boss) == ["Ann: no", "Bo: maybe"]

    set_peer("smtp", :ok)
    wait(2m)
    expect forecasts(boss) == ["Ann: no"]
  })
}
