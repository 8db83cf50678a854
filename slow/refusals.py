#!/usr/bin/env python3
"""Six people's mail is refused in six ways, and each is mailed once when the relay recovers.

This takes over a minute, since that's how long a refused mail waits. Run it in an empty folder,
with PROGRAM, PORT and URL set as they are for the scripts in test/.
"""
import json, pathlib, sys

sys.path.insert(0, str(pathlib.Path(__file__).resolve().parent.parent / "test"))
from harness import Admin, Relay, start_server, stop, wait_for

DAY, DRAFT = "/days/2027-03-03", "/days/2027-03-03/draft"
REFUSED, DEFERRED = "NOT ACCEPTED: refused, still trying", "NOT ACCEPTED: still trying"

names = ["Cy", "Di", "Ed", "Flo", "Gus", "Hal"]
emails = [f"{name.lower()}@example.com" for name in names]
day = {
    "time_zone": "Europe/Berlin",
    "people": [{"name": name, "email": email} for name, email in zip(names, emails)],
    "scenes": [{"number": "9", "start": "2027-03-03T09:30", "location": "Pub", "people": emails}],
}

relay = Relay()
relay.address_replies = {
    emails[0]: "550 5.2.1 Receiving mail too quickly",
    emails[1]: "552 5.2.2 Mailbox full",
    emails[2]: "553 Sender is not allowed to relay",
    emails[3]: "450 4.2.1 Later",
}
relay.last_line_replies = {emails[4]: "554 5.6.0 Content", emails[5]: "552 5.3.4 Too big"}
server = start_server()
try:
    admin = Admin()
    admin.call("PUT", DRAFT, day)
    assert json.loads(admin.call("GET", DRAFT + "/preview"))["day_changed"] is False

    admin.call("PUT", DAY, day)
    marks = [REFUSED, REFUSED, REFUSED, DEFERRED, REFUSED, REFUSED]
    wait_for(lambda: len(relay.ended) >= 6 and [row["Mail"] for row in admin.rows(DAY)] == marks)
    preview = json.loads(admin.call("GET", DRAFT + "/preview"))
    assert preview["day_changed"] is True
    assert [person["mail"] for person in preview["people"]] == ["maybe"] * 6

    relay.address_replies, relay.last_line_replies = {}, {}
    wait_for(lambda: admin.marks(DAY) == {"accepted": 6})
    stop(server)
    assert sorted(relay.accepted) == [(email, 1) for email in emails]
finally:
    server.kill()
