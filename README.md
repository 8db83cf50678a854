# Call Sheet Dispatcher

An HTTP service for one film production. An assistant director saves each shoot day's breakdown, and
everyone in it is mailed their own call time, location and scenes. When the breakdown changes, only
those whose day changed get a correction. The production office downloads the sheet as CSV.

## Running it

    stet build
    ADMIN_NAME=admin ADMIN_PASSWORD='a long password' MAIL_FROM=calls@example.com SMTP=log tmp/main

| Setting | Meaning |
|-|-|
| `SMTP` | The mail relay's `HOST:PORT`, which has to offer TLS. `log` prints the mail instead |
| `SMTP_LOGIN` | `user:password@HOST`, if the relay needs a login |
| `MAIL_FROM`, `PRODUCTION` | The sender's address and, optionally, its name |
| `ADMIN_NAME`, `ADMIN_PASSWORD` | The first account, which adds the others |
| `HOST`, `PORT`, `DATA` | Where it listens and keeps its data: 127.0.0.1, 8080 and `data` by default |
| `HOSTS` | The host names that it answers to, once it's deployed |

Log in, save a night shoot, and download its sheet. Ann's call is at 23:00 on 2 March.

    TOKEN=$(curl -s 127.0.0.1:8080/login --json '{"name": "admin", "password": "a long password"}' |
      sed 's/.*"token":"\([^"]*\)".*/\1/')
    curl -X PUT 127.0.0.1:8080/days/2027-03-02 -H "Authorization: Bearer $TOKEN" --json '{
      "time_zone": "Europe/Berlin",
      "people": [
        {"name": "Ann", "email": "ann@example.com", "makeup_minutes": 60, "wardrobe_minutes": 30},
        {"name": "Bo", "email": "bo@example.com"}
      ],
      "scenes": [
        {"number": "7", "start": "2027-03-02T21:00", "location": "Pub", "people": ["bo@example.com"]},
        {"number": "12A", "start": "2027-03-03T00:30", "location": "Docks",
         "people": ["ann@example.com", "bo@example.com"]}
      ]
    }'
    curl 127.0.0.1:8080/days/2027-03-02/sheet.csv -H "Authorization: Bearer $TOKEN"

## Routes

The roles are `office`, `assistant_director` and `admin`, and each includes those before it.

| Route | Who | What it does |
|-|-|-|
| `PUT /days/:date` | assistant_director | Saves the whole breakdown. If it differs, it's the next revision, and mail goes out. With `If-Match`, gets 412 if the day has been revised since |
| `POST /days/:date/resend` | assistant_director | If any mail failed or wasn't confirmed, makes a revision that mails those people again |
| `GET /days` | office | Lists the dates and their revisions |
| `GET /days/:date` | office | The latest breakdown, in the form that `PUT` takes, with its `ETag` |
| `GET /days/:date/sheet.csv` | office | The latest sheet |
| `POST /login` | anyone | Takes `name` and `password`, and gives a `token` |
| `POST /logout`, `POST /password` | office | The second takes `old_password` and `new_password` |
| `POST /accounts`, `DELETE /accounts/:name` | admin | The first takes `name`, `password` and `role` |

The sheet's Mail column says `accepted` once the relay has accepted a mail with that person's current
call. Until then it says `NOT ACCEPTED`, and why: `still trying`, `failed` or `may have been sent`.

## What's proved, and what's tested

Proved, for every input:
- Whoever is in a scene has a call, and nobody else does. It's at their first scene's start minus both
  lead times, has that scene's location and their scenes in order, and leaves them their whole lead
  time before each of their scenes (src/call.stet).
- A person is due a mail exactly when their call isn't the one that they're known to have been mailed
  last, no mail to them is in flight, and this revision's hasn't been sent or given up on
  (src/delivery.stet).
- A mail is only cleared for sending if it's due, and is for a later revision than any that the
  person's record says they may have been mailed (src/delivery.stet).
- A person's line on the sheet has the day's call for them, and is marked `accepted` only if that's the
  call that they're known to have been mailed last, and always then (src/sheet.stet).

Checked on every change to the data (src/state.stet): only an assistant director changes a day,
revisions count up by one, everyone who is called has a record of their mail, and the last mail in
that record is only replaced by a later revision's.

Only tested:
- Reading and showing local times, across midnight and clock changes, and the text of the mail and CSV.
- That due mail is queued and sent, that it's cleared before the relay can accept it, and that the
  relay's answer is recorded. So "nobody is mailed twice" rests on tests too, which simulate crashes,
  power loss, lost replies and edits that race.
- That the download has everyone's line, from the latest revision, and who may use each route.
- The largest day, through the built program and a real SMTP conversation (test/largest_day.py, which
  needs Python and OpenSSL).
