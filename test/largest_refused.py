#!/usr/bin/env python3
"""Has the relay refuse everyone on the largest day, which mustn't hold up another day's mail."""
import time
from harness import DAY, PEOPLE, SMALL_DAY, Admin, Relay, largest_day, start_server, stop, wait_for

LARGEST = "/days/2027-03-04"
day = largest_day("2027-03-04")

relay = Relay()
relay.address_replies = {person["email"]: "550 5.1.1 No such user" for person in day["people"]}
server = start_server(open("server.log", "ab"))
try:
    admin = Admin()
    admin.call("PUT", LARGEST, day)
    began = time.time()
    admin.call("PUT", DAY, SMALL_DAY)
    wait_for(lambda: relay.accepted)

    # A queue that took these for failures would slow down to about eight tries a second.
    assert time.time() - began < 60, "the refused mail held up the rest"
    wait_for(lambda: admin.marks(LARGEST) == {"NOT ACCEPTED: refused, still trying": PEOPLE})
    scenes = "Sc. " + ", ".join(scene["number"] for scene in day["scenes"])
    assert {row["Scenes"] for row in admin.rows(LARGEST)} == {scenes}
    stop(server)
    assert relay.accepted == [("ann@example.com", 1)]
finally:
    server.kill()
