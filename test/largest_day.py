#!/usr/bin/env python3
"""Runs the largest day through the built server, with a real SMTP conversation over TLS."""
import json
from harness import DAY, PEOPLE, Admin, Relay, largest_day, start_server, stop, wait_for

day = largest_day("2027-03-02")
emails = [person["email"] for person in day["people"]]

relay = Relay()
accepted, to_defer = relay.accepted, relay.to_defer
server = start_server()
try:
    admin = Admin()
    call, marks = admin.call, admin.marks
    call("PUT", DAY, day)
    wait_for(lambda: len(accepted) >= PEOPLE)
    wait_for(lambda: marks() == {"accepted": PEOPLE})
    assert sorted(accepted) == [(email, 1) for email in emails]

    # The day and its mail are really on the disk, so a change for one person mails only them.
    server.kill()
    server.wait()
    server = start_server()
    day = json.loads(call("GET", DAY))
    day["people"][7]["wardrobe_minutes"] = 5
    call("PUT", DAY, day)
    wait_for(lambda: marks() == {"accepted": PEOPLE})
    assert accepted[PEOPLE:] == [(emails[7], 2)]

    # Four more casts bring the day to its limit of 5,000 addresses, and then they're all mailed.
    casts = ["a-", "b-", "c-", "d-", "person-"]
    for cast in casts:
        call("PUT", DAY, json.loads(json.dumps(day).replace("person-", cast)))
        wait_for(lambda: marks() == {"accepted": PEOPLE})

    accepted.clear()
    assert json.loads(call("POST", DAY + "/mail-everyone"))["revision"] == 8
    wait_for(lambda: marks() == {"accepted": PEOPLE})
    assert sorted(accepted) == [(to.replace("person-", cast), 8) for cast in casts for to in emails]

    # A mail that's deferred after its last line wasn't sent, so undoing its change needs no other.
    # This comes last, since the relay's 421 pauses the whole queue for a minute.
    accepted.clear()
    to_defer.add(emails[7])
    day["people"][7]["wardrobe_minutes"] = 10
    call("PUT", DAY, day)
    wait_for(lambda: not to_defer)
    assert marks() == {"accepted": PEOPLE - 1, "NOT ACCEPTED: still trying": 1}
    day["people"][7]["wardrobe_minutes"] = 5
    call("PUT", DAY, day)
    wait_for(lambda: marks() == {"accepted": PEOPLE})
    assert accepted == []

    assert json.loads(call("POST", DAY + "/resend"))["revision"] == 10
    assert json.loads(call("GET", "/days"))["days"] == [{"date": "2027-03-02", "revision": 10}]

    stop(server)
finally:
    server.kill()
