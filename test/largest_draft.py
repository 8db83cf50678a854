#!/usr/bin/env python3
"""Drafts, previews and publishes the largest day in the built server, up to its 5,000 addresses."""
import collections, json, time, urllib.error
from harness import PEOPLE, Admin, Relay, largest_day, start_server, stop, wait_for

DATE = "2027-03-03"
DAY, DRAFT = f"/days/{DATE}", f"/days/{DATE}/draft"


def preview():
    return json.loads(admin.call("GET", DRAFT + "/preview"))


def forecasts(seen):
    return collections.Counter(person["mail"] for person in seen["people"])


def publish(seen):
    body = {"draft": seen["draft"], "revision": seen["revision"]}
    return json.loads(admin.call("POST", DRAFT + "/publish", body))["revision"]


relay = Relay()
server = start_server()
try:
    admin = Admin()
    day = largest_day(DATE)
    emails = [person["email"] for person in day["people"]]
    admin.call("PUT", DRAFT, day)

    # The draft is really on the disk, and nobody is mailed until it's published.
    server.kill()
    server.wait()
    server = start_server()
    seen = preview()
    assert [person["email"] for person in seen["people"]] == emails
    assert forecasts(seen) == {"yes": PEOPLE}
    assert admin.marks(DRAFT) == {"NOT PUBLISHED": PEOPLE}
    day = json.loads(admin.call("GET", DRAFT))
    time.sleep(1)
    assert relay.accepted == []

    assert publish(seen) == 1
    wait_for(lambda: admin.marks(DAY) == {"accepted": PEOPLE})
    assert sorted(relay.accepted) == [(email, 1) for email in emails]

    # This preview is the longest, since everyone has two calls.
    day["people"][7]["wardrobe_minutes"] = 5
    admin.call("PUT", DRAFT, day)
    seen = preview()
    assert forecasts(seen) == {"yes": 1, "no": PEOPLE - 1}
    assert publish(seen) == 2
    wait_for(lambda: admin.marks(DAY) == {"accepted": PEOPLE})
    assert relay.accepted[PEOPLE:] == [(emails[7], 2)]

    # With the relay gone, four more casts make 5,000 addresses. One that's only drafted adds none.
    relay.shutdown()
    relay.server_close()
    admin.call("PUT", DRAFT, largest_day(DATE, "dropped"))
    for cast in "abcd":
        admin.call("PUT", DRAFT, largest_day(DATE, cast))
        publish(preview())
    assert json.loads(admin.call("POST", DAY + "/mail-everyone"))["revision"] == 7

    # A sixth cast can be drafted and previewed, but publishing it is refused and changes nothing.
    admin.call("PUT", DRAFT, largest_day(DATE, "e"))
    seen = preview()
    assert forecasts(seen) == {"maybe": 5 * PEOPLE, "yes": PEOPLE}
    try:
        publish(seen)
        assert False, "a day has called 6,000 addresses"
    except urllib.error.HTTPError as refusal:
        assert refusal.code == 409 and b"5,000" in refusal.read()
    assert preview() == seen

    assert json.loads(admin.call("GET", "/drafts"))["drafts"] == [{"date": DATE, "draft": 8}]
    admin.call("DELETE", DRAFT)
    stop(server)
finally:
    server.kill()
