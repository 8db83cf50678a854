#!/usr/bin/env python3
"""Checks everyone's makeup, wardrobe and on-set times on the largest day's sheets and in its mail."""
from datetime import datetime, timedelta
from harness import PEOPLE, Admin, Relay, largest_day, start_server, stop, wait_for

DATE = "2027-03-05"
DAY, DRAFT = f"/days/{DATE}", f"/days/{DATE}/draft"
LABELS = ["Makeup", "Wardrobe", "On set"]


def times_of(person):
    on_set = datetime(2027, 3, 5, 20, 0)
    wardrobe = on_set - timedelta(minutes=person["wardrobe_minutes"])
    makeup = wardrobe - timedelta(minutes=person["makeup_minutes"])
    return [
        makeup if person["makeup_minutes"] else None,
        wardrobe if person["wardrobe_minutes"] else None,
        on_set,
    ]


def check_sheet(path):
    rows = admin.rows(path)
    assert sorted(row["Email"] for row in rows) == sorted(expected)
    for row in rows:
        cells = [f"{at:%Y-%m-%dT%H:%M}+01:00" if at else "" for at in expected[row["Email"]]]
        assert [row[label] for label in LABELS] == cells, row


def check_mail(address):
    lines = [
        f"{label}: {at:%A} {at.day} {at:%B %Y, %H:%M} (UTC+01:00)"
        for label, at in zip(LABELS, expected[address])
        if at
    ]
    details = relay.texts[address].split("\r\n\r\n")[1].splitlines()
    assert details[1:-2] == lines, details


day = largest_day(DATE)
for i, person in enumerate(day["people"]):
    person["wardrobe_minutes"] = i % 7 * 240
expected = {person["email"]: times_of(person) for person in day["people"]}

relay = Relay()
server = start_server()
try:
    admin = Admin()
    admin.call("PUT", DRAFT, day)
    check_sheet(DRAFT)
    admin.call("POST", DRAFT + "/publish", {"draft": 1, "revision": 0})
    check_sheet(DAY)
    wait_for(lambda: len(relay.accepted) >= PEOPLE)
    for address in expected:
        check_mail(address)

    stop(server)
finally:
    server.kill()
