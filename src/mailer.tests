import server/scenarios { checkpoint, set_peer, start, wait }
import ./testing/clients { admin, assistant_director, day_path, with_server }
import ./testing/inbox { last_mail, mailed, subject, subjects }
import ./testing/sample_days { ann, bo, breakdown, cy, one_scene, scene, usual_day }

with scenarios

test "everyone is mailed their own call, and nobody else's" {
  with_server(() => {
    since = checkpoint()
    _ = assistant_director("dee").put(day_path, usual_day())
    expect mailed(since) == ["ann", "bo", "cy"]
    expect subjects(since, "ann")
      == ["Shoot of Tue 2 Mar 2027, revision 1: call at 06:30 on Tue 2 Mar"]

    bos = last_mail(since, "bo")
    expect bos.contains("Tuesday 2 March 2027, 10:45") and bos.contains("Location: Pub")
    expect not bos.contains("ann@") and not bos.contains("Docks")
  })
}

test "someone who is waiting for two days' mail gets each day's own call" {
  with_server(() => {
    (dee, since) = (assistant_director("dee"), checkpoint())
    set_peer("smtp", :down)
    _ = dee.put(day_path, usual_day())
    next_day = breakdown([ann, bo, cy], [scene("9", "2027-03-03T14:00", "Park", [bo])])
    _ = dee.put("/days/2027-03-03", next_day)
    set_peer("smtp", :ok)
    wait(2m)
    expect mailed(since) == ["ann", "bo", "bo", "cy"]
    expect subjects(since, "bo").sorted() == [
      "Shoot of Tue 2 Mar 2027, revision 1: call at 10:45 on Tue 2 Mar",
      "Shoot of Wed 3 Mar 2027, revision 1: call at 13:45 on Wed 3 Mar",
    ]
  })
}

test "a mail is from the production, and to the person by name" {
  with_server(() => {
    start(["PRODUCTION=Night Film"])
    since = checkpoint()
    _ = admin().put(day_path, one_scene([ann]))
    expect mailed(since) == ["ann"]

    sent = last_mail(since, "ann")
    expect sent.header("from") == "Night Film <calls@example.com>"
    expect sent.header("to") == "Ann <ann@example.com>"
    expect sent.header("subject") == subject(1, "call at 08:00 on Tue 2 Mar")
  })
}
