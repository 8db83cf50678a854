#!/usr/bin/env python3
"""Mail that waited on a refused login goes out once, with no resend, when the login is put right.

This takes over a minute, since that's how long the queue pauses after a refusal. Run it in an empty
folder, with PROGRAM, PORT and URL set as they are for the scripts in test/.
"""
import pathlib, sys

sys.path.insert(0, str(pathlib.Path(__file__).resolve().parent.parent / "test"))
from harness import DAY, SMALL_DAY, Admin, Relay, start_server, stop, wait_for

relay = Relay(login=("calls", "right"))
server = start_server(SMTP_LOGIN="calls:wrong@localhost")
try:
    admin = Admin()
    admin.call("PUT", DAY, SMALL_DAY)
    wait_for(lambda: relay.logins_tried and relay.ended)
    stop(server)
    assert relay.accepted == []

    server = start_server(SMTP_LOGIN="calls:right@localhost")
    wait_for(lambda: admin.marks() == {"accepted": 1})
    stop(server)
    assert relay.accepted == [("ann@example.com", 1)]
finally:
    server.kill()
