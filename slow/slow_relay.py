#!/usr/bin/env python3
"""A relay that's slow at every step of the conversation still gets the mail, at the first try.

The conversation has to last over a minute, which is a job's usual limit. src/mail_faults.tests has
the same in simulated time. Run this in an empty folder, with PROGRAM, PORT and URL set as they are
for the scripts in test/.
"""
import pathlib, sys

sys.path.insert(0, str(pathlib.Path(__file__).resolve().parent.parent / "test"))
from harness import DAY, SMALL_DAY, Admin, Relay, start_server, stop, wait_for

relay = Relay()
relay.delay = 11  # The SMTP client waits 20 s for a reply.
server = start_server()
try:
    admin = Admin()
    admin.call("PUT", DAY, SMALL_DAY)
    wait_for(lambda: relay.ended)
    assert relay.accepted == [("ann@example.com", 1)], "the server hung up on the relay"
    wait_for(lambda: admin.marks() == {"accepted": 1})
    stop(server)
finally:
    server.kill()
