#!/usr/bin/env python3
"""Runs the built server against a relay that demands a login, which a scene's relay never does."""
import base64, pathlib
from harness import DAY, SMALL_DAY, Admin, Relay, launch, start_server, stop, wait_for

# A password may have the characters that separate the setting's parts.
USER, RIGHT, WRONG = "calls", "right:pass@word", "wrong-password"
WAITING = {"NOT ACCEPTED: still trying": 1}

relay = Relay(login=(USER, RIGHT))
log = open("server.log", "ab")


def start(password, data):
    return start_server(log, SMTP_LOGIN=f"{USER}:{password}@localhost", DATA=data)


# A login that's meant for another host stops the server from starting.
server = launch(log, SMTP_LOGIN=f"{USER}:{RIGHT}@elsewhere.example.com")
try:
    assert server.wait(30) != 0

    # A relay that doesn't offer TLS gets neither the login nor the mail.
    relay.offers_tls = False
    server = start(RIGHT, "data-plain")
    admin = Admin()
    admin.call("PUT", DAY, SMALL_DAY)
    wait_for(lambda: relay.ended)
    assert admin.marks() == WAITING
    stop(server)
    assert relay.logins_tried == [] and relay.accepted == []

    # A login that's refused isn't the recipient's fault, so the mail keeps waiting.
    relay.offers_tls = True
    server = start(WRONG, "data-refused")
    admin = Admin()
    admin.call("PUT", DAY, SMALL_DAY)
    wait_for(lambda: b"535" in pathlib.Path("server.log").read_bytes())
    assert admin.marks() == WAITING
    stop(server)
    assert set(relay.logins_tried) == {(USER, WRONG)} and relay.accepted == []

    # With the right login, the mail goes out.
    server = start(RIGHT, "data")
    admin = Admin()
    admin.call("PUT", DAY, SMALL_DAY)
    wait_for(lambda: admin.marks() == {"accepted": 1})
    stop(server)
    assert relay.logins_tried[-1] == (USER, RIGHT)
    assert relay.accepted == [("ann@example.com", 1)]
finally:
    server.kill()

# Neither password is in the log or the data, as written or as SMTP sends it.
written = b"".join(path.read_bytes() for path in pathlib.Path().rglob("*") if path.is_file())
assert b"ann@example.com" in written, "the data wasn't searched"
for password in (RIGHT, WRONG):
    assert password.encode() not in written
    assert base64.b64encode(f"\0{USER}\0{password}".encode()) not in written
