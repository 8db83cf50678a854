# Call Sheet Dispatcher

An HTTP service for one film production. An assistant director saves each shoot day's breakdown, and
everyone in it is mailed their own call time, location and scenes, and when they're due in makeup, in
wardrobe and on set. When the breakdown changes, only those whose call changed get a correction. The
production office downloads the sheet as CSV. A day can be prepared and checked as a draft, which mails
nobody until it's published.

## Running it

    stet build
    ADMIN_NAME=admin ADMIN_PASSWORD='a long password' MAIL_FROM=calls@example.com \
      SMTP=log DATA=tmp/trial-data tmp/main

| Setting | Meaning |
|-|-|
| `SMTP` | The mail relay's `HOST:PORT`, which has to offer TLS. `log` prints the mail instead, for trying the server out |
| `SMTP_LOGIN` | `user:password@HOST`, if the relay needs a login |
| `MAIL_FROM`, `PRODUCTION` | The sender's address and, optionally, its name |
| `ADMIN_NAME`, `ADMIN_PASSWORD` | The first account, which adds the others. Each name is only used once, so to replace a lost admin, start with a new one |
| `HOST`, `PORT`, `DATA` | Where it listens and keeps its data: 127.0.0.1, 8080 and `data` by default |
| `HOSTS` | The host names that it answers to, once it's deployed |

Log in, save a night shoot, and download its sheet. Ann's call is at 23:00 on 2 March.

    TOKEN=$(curl -s 127.0.0.1:8080/login --json '{"name": "admin", "password": "a long password"}' |
      sed 's/.*"token":"\([^"]*\)".*/\1/')
    curl -X PUT 127.0.0.1:8080/days/2027-03-02 -H "Authorization: Bearer $TOKEN" --json '{
      "time_zone": "Europe/Berlin",
      "people": [
        {"name": "Ann", "email": "ann@example.com", "makeup_minutes": 60, "wardrobe_minutes": 30},
        {"name": "Bo", "email": "bo@example.com"}
      ],
      "scenes": [
        {"number": "7", "start": "2027-03-02T21:00", "location": "Pub", "people": ["bo@example.com"]},
        {"number": "12A", "start": "2027-03-03T00:30", "location": "Docks",
         "people": ["ann@example.com", "bo@example.com"]}
      ]
    }'
    curl 127.0.0.1:8080/days/2027-03-02/sheet.csv -H "Authorization: Bearer $TOKEN"

## Trial data and real data

A printed mail is marked `accepted`, so data is either for trying out or for real, as its first start
decides. If that had `SMTP=log`, a start with a real relay is refused, and the other way round. The
server then exits with an error, and serves and mails nothing. So give a trial a `DATA` of its own, as
above. Real data can move from one relay to another.

Data from before this check still starts either way, so its sheet may say `accepted` for a mail that
was only printed. To cure that, start it with the real relay, and have an admin send
`POST /days/:date/mail-everyone` for each day whose mail was printed.

## Makeup, wardrobe and the set

People go to makeup, then to wardrobe, and then to the set.

| Time | What it is | Who has it |
|-|-|-|
| Makeup | Their call time | Those whose makeup minutes aren't 0 |
| Wardrobe | Their first scene's start minus their wardrobe minutes | Those whose wardrobe minutes aren't 0 |
| On set | Their first scene's start | Everyone who has a call |

A mail has a line for each one that the person has. This is Ann's, for the night shoot above:

    Subject: Shoot of Tue 2 Mar 2027, revision 1: call at 23:00 on Tue 2 Mar

    Ann,

    Call time: Tuesday 2 March 2027, 23:00 (UTC+01:00)
    Makeup: Tuesday 2 March 2027, 23:00 (UTC+01:00)
    Wardrobe: Wednesday 3 March 2027, 00:00 (UTC+01:00)
    On set: Wednesday 3 March 2027, 00:30 (UTC+01:00)
    Location: Docks
    Scenes: 12A

    This is revision 1 of the call sheet for Tue 2 Mar 2027.
    It replaces any earlier mail about that day.

The day's sheet and the draft's end with the columns `Makeup`, `Wardrobe` and `On set`. A cell is like
`2027-03-03T00:30+01:00`, or empty if the person has no such time.

A correction only goes out for a new call time, location or scene list. So if you move 15 of Ann's
minutes from makeup to wardrobe, the sheet has her new wardrobe time, but she isn't mailed, and stays
`accepted`. Tell her yourself, or have an admin mail everyone.

## An evening's work

Build tomorrow as a draft, and save it as often as you like. Each save takes the next draft number.

    DRAFT=127.0.0.1:8080/days/2027-03-03/draft
    AUTH="Authorization: Bearer $TOKEN"
    curl -X PUT $DRAFT -H "$AUTH" --json '{
      "time_zone": "Europe/Berlin",
      "people": [{"name": "Ann", "email": "ann@example.com", "makeup_minutes": 90}],
      "scenes": [
        {"number": "7", "start": "2027-03-03T09:30", "location": "Pub", "people": ["ann@example.com"]}
      ]
    }'

Have the office check its sheet, and then preview who would be mailed what.

    curl $DRAFT/sheet.csv -H "$AUTH"
    curl $DRAFT/preview -H "$AUTH"

The preview has each person's call now and in the draft:

    {"date":"2027-03-03","draft":1,"revision":0,"day_changed":false,"people":[
      {"email":"ann@example.com","name":"Ann","current":null,
       "proposed":{"time":"2027-03-03T08:00+01:00","location":"Pub","scenes":["7"]},"mail":"yes"}]}

`mail` is `yes` if publishing would mail them, and `no` if it wouldn't. A new revision also mails
someone whose mail failed or wasn't confirmed, even with the same call. It's `maybe` while the sheet
marks them `still trying` or `refused, still trying`, since it then depends on whether that mail gets
through first.

`day_changed` is true if the day's breakdown differs from when the draft was begun, or the day has been
created since. Then compare the day with the draft, by `GET /days/:date` and `GET /days/:date/draft`.
Publishing replaces the whole day, so it can undo a colleague's save even if every call is the same. A
draft is begun by a save when its date has none, so saving it again doesn't clear the warning.

Publish with the preview's `draft` and `revision`. The mail goes out, and the draft is gone.

    curl $DRAFT/publish -H "$AUTH" --json '{"draft": 1, "revision": 0}'

If that gets 412, someone has saved the draft or revised the day since, so preview it again. Before you
leave, see that no other draft is forgotten.

    curl 127.0.0.1:8080/drafts -H "$AUTH"

## Routes

The roles are `office`, `assistant_director` and `admin`, and each includes those before it.

| Route | Who | What it does |
|-|-|-|
| `PUT /days/:date` | assistant_director | Saves the whole breakdown. If it differs, it's the next revision, and mail goes out. With `If-Match`, gets 412 if the day has been revised since |
| `POST /days/:date/resend` | assistant_director | If any mail failed or wasn't confirmed, makes a revision that mails those people again |
| `POST /days/:date/mail-everyone` | admin | Makes a revision that mails everyone afresh, as after a restore |
| `GET /days` | office | Lists the dates and their revisions |
| `GET /days/:date` | office | The latest breakdown, in the form that `PUT` takes, with its `ETag` |
| `GET /days/:date/sheet.csv` | office | The latest sheet |
| `PUT /days/:date/draft` | assistant_director | Saves or replaces the date's draft, with the same body and checks as a day. With `If-Match`, gets 412 if the draft has changed since |
| `POST /days/:date/draft/publish` | assistant_director | Takes the preview's `draft` and `revision`, and gets 412 unless both are the latest. Then does and replies as saving that breakdown would, and removes the draft |
| `DELETE /days/:date/draft` | assistant_director | Discards the draft. With `If-Match`, gets 412 and keeps the draft if it has changed since |
| `GET /drafts` | office | Lists the dates that have a draft, and its number |
| `GET /days/:date/draft` | office | The draft, in the form that `PUT` takes, with its `ETag` |
| `GET /days/:date/draft/preview` | office | Everyone who has a call in the draft or is on the day's sheet, by address, with both calls and whether they'd be mailed. Also whether the day has changed since the draft was begun |
| `GET /days/:date/draft/sheet.csv` | office | The draft's calls as a sheet, marked `DRAFT` and `NOT PUBLISHED` |
| `POST /login` | anyone | Takes `name` and `password`, and gives a `token` |
| `POST /logout`, `POST /password` | office | The second takes `old_password` and `new_password` |
| `GET /accounts` | admin | Lists every account's `name` and `role`, by name, ignoring ASCII case. Removing an admin doesn't remove the accounts that they added, so look here afterwards |
| `POST /accounts`, `DELETE /accounts/:name` | admin | The first takes `name`, `password` and `role`. The second removes any account but your own, even another admin's |

On both sheets, a Scenes cell is like `Sc. 7, 8`, so that a spreadsheet takes it for text. It's empty
for someone with no call.

The sheet's Mail column says `accepted` once the relay has accepted a mail with that person's current
call. Until then it says `NOT ACCEPTED`, and why:

| Mark | Meaning |
|-|-|
| `still trying` | The mail is on its way, or is being retried. Whatever the relay's refusal, that goes on for three days |
| `refused, still trying` | The same, but at the latest try the relay called the address or the mail bad. That may mean a bad address or a sending limit, so check the address for a typo |
| `failed` | It's no longer being tried. A resend tries again |
| `may have been sent` | The relay never confirmed it. A resend mails the person again |

## After restoring a backup

The server doesn't know what it mailed after the backup, so people may hold calls that the sheet
doesn't show, even where it says `accepted`. For each day that may have changed since:

1. Save the breakdown as it should be now, if the restored one is out of date or missing.
2. As an admin, send `POST /days/:date/mail-everyone`. Everyone who has a call is mailed it, and every
   other address that was ever called that day is told that it no longer is. Each subject begins with
   CORRECTION.
3. Download the sheet, which marks each of them until that mail is accepted.

This has two limits. Revision numbers may be used again, so people should go by the latest mail and
not the highest number. And someone who was first called after the backup is unknown to the server,
so unless step 1 calls them again, tell them yourself.

Look at `GET /accounts` too, since a restore brings back any account that was removed since. And look
at `GET /drafts`, which may have drafts that were since replaced, discarded or published. Draft numbers
may be used again too, so don't publish from a preview that's older than the restore.

## What's proved, and what's tested

The proofs take Stet's libraries at their word, such as the store, the job queue, the SMTP client and
the time zone data. What they say of earlier mail doesn't hold across a restore from a backup.

Two things are only tested, for all the rules below:
- **That a valid request does its job.** The proofs cover steps such as saving, discarding, publishing
  and writing a sheet, and would still hold if a route refused, or took the wrong step. The rules that
  say "for every route and job" hold whichever step is taken.
- **The text that people read.** A mail is proved to be written from the right call and times, but not
  to say them correctly. The same goes for how a sheet or a preview shows a time.

A person's *call* is their call time, location and scene list. It doesn't include their wardrobe or
on-set time. A mail is *in flight* from just before its last line goes to the relay until the answer is
saved. Someone *has been told* their call if the relay accepted their last mail, it had that call, none
is in flight, and no admin has since asked to mail everyone. Being cut counts as a call here, except
that someone who was never mailed is only told of it if an admin mails everyone.

**Call times** (src/breakdown_form.stet, src/call.stet, src/day.stet)
- Proved: reading a breakdown keeps everyone's lead times, the order of the scenes, and each scene's
  number, location and people.
- Proved: a saved day has a call for each person in a scene, and no others. It's at their first scene's
  start minus both lead times, with that scene's location and their scenes in order. It leaves them
  their whole lead time before each of their scenes.
- Proved: when a call is worked out, it gets the offset from UTC that the day's time zone has at that
  moment, and so falls on the date there.
- Only tested: finding the time zone by its name, and reading a scene's start in that zone, which
  includes refusing one that's short of a digit.

**Makeup, wardrobe and on-set times** (src/times.stet, src/day.stet)
- Proved: everyone who has a call has these times, and nobody else. On set is their first scene's start,
  and no scene of theirs starts earlier. They have a makeup or a wardrobe time just when its minutes
  aren't 0, and it leaves them exactly those minutes. The first of their times is at their call.
- Proved: Makeup is shown as the call time is, and On set as the scene's start is. Wardrobe gets the
  zone's offset at its own moment, so long as the zone's data agrees with the saved call and start.
- Proved: a mail or a sheet is written from the times of the revision or draft that it names.

**Corrections** (src/delivery.stet, src/outbox.stet, src/mailer.stet)
- Proved: a person is due a mail exactly when they haven't been told their call, no mail to them is in
  flight, and this revision's hasn't been sent or given up on.
- Proved for every route and job: a mail is only put in flight with the person's own call from the
  latest revision, and only if they haven't been told it.
- Proved: after a revision or an answer from the relay, the queue is asked for a job for whoever is due
  a mail and has none. A job can't end in success without offering the relay the mail that it finds due,
  addressed to that person alone. Each try gets the time that the SMTP client says it may need.
- Proved: whatever the relay says in declining a mail, that try only ends the job if it's three days
  old and the day's latest revision is too. The queue is told never to give up by itself.
- Checked at run time, on every change: whoever is due a mail, or has one in flight, has exactly one
  job. The proofs can't see into the queue.
- Only tested: that a mail that's due does go out, even through a slow relay, that retries end after the
  three days, which rows say `refused`, when a resend makes a revision, and which mails say CORRECTION.

**Mailing everyone** (src/outbox.stet, src/delivery.stet, src/state.stet)
- Proved: once a revision mails everyone, no earlier mail counts for any address on record for that day.
  None of them is marked `accepted` until a mail of that revision or a later one is accepted.
- Proved for every route and job: only an admin can make earlier mail stop counting, and only by a new
  revision of that day.
- Only tested: that the breakdown stays the same, and what people then get. The tests restore older
  copies of the server's files, between random saves and relay faults.

**Drafts** (src/drafts.stet, src/preview.stet, src/state.stet)
- Proved: saving or discarding a draft changes no day, and no record of anyone's mail. Those are all
  that the day's sheet and the mail are written from.
- Proved for every route and job: a draft is only saved under its date's next number. A draft and its
  day only change together when the day gets the draft's breakdown and calls, and the draft is removed.
- Proved: a publish only succeeds with the latest draft number and revision. The day then has the
  draft's breakdown, and the draft is gone.
- Proved: the preview leaves out nobody who has a call in the draft or would be mailed, and says
  `maybe` for just those whom the sheet marks `still trying`, refused or not. If nothing happens between
  it and the publish, each `yes` is then due a mail about their call in the draft, and each `no` isn't
  due one.
- Proved for every route and job: a new draft records the day's breakdown, or that there's no day, and
  keeps that when it's saved again. The preview's `day_changed` is true just when the day differs from
  that record. A draft from before there were such records says false.
- Proved: a draft's sheet has a row for each of its calls and for nobody else, marked `NOT PUBLISHED`.
- Only tested: that the preview still holds when mail goes out before the publish, its names and order,
  and that it lists nobody else. Also If-Match, the list of drafts, and that a publish is all or nothing
  in a crash, a race or a refusal.

**Nobody is mailed twice** (src/delivery.stet, src/state.stet, src/mailer.stet)
- Proved: a mail is saved as in flight before the relay can accept it. That's only allowed for a later
  revision than any that the person may already have been mailed. package.stet rules out the SMTP
  client's other ways to send.
- Proved for every route and job: a mail in flight stays on record until it's recorded as the person's
  last mail, or as not taken. Their last mail is only replaced by a later revision's that was in flight.
- Proved: a try only reports a mail as accepted, as not taken or as failed if the SMTP client's answer
  bears that out.
- Only tested: that the client's answers are true, and that the queue runs one try of a job at a time
  and records that try's own answer. The tests simulate crashes, power loss, lost replies and edits
  that race.

**Trial data and real data** (src/trial.stet, src/main.stet, src/state.stet)
- Proved: if the data is marked as trial or real, and the server is started the other way, it adds no
  admin, and serves and mails nothing.
- Proved for every route and job: the mark never changes, and data that has a day is never given one.
- Only tested: telling from `SMTP` whether mail is printed, that new data gets its mark and older data
  none, that any other start goes ahead, and what the error says.

**The sheet** (src/sheet.stet)
- Proved: the download is written from the day's latest revision. It has exactly one row for each person
  who has a call, and for each who has yet to be told that they're cut. A row has that person's address,
  call date, call time and location.
- Proved: a row is marked `accepted` exactly when the person has been told its call. Their mail may still
  have older wardrobe and on-set times than the row.
- Only tested: the names, zones and scene lists, the header, the order of the rows, and how the CSV is
  quoted.

**Access and limits** (src/state.stet, src/day_routes.stet, src/draft_routes.stet, src/accounts.stet)
- Proved for every route and job: only an assistant director or an admin changes a day or a draft, a
  day's revisions count up by one, and everyone who is called has a record of their mail.
- Proved: every route for days and drafts needs an account. Listing, adding and removing accounts needs
  what the server calls a staff account. That only admins count as staff is only tested.
- Proved: sorting the list of accounts for display drops none and changes no role. That it's in order,
  and has everyone who can sign in and nobody else, is only tested.
- Checked at run time, on every change: the limit of 5,000 addresses, and the rules above that are
  proved for every route and job.
- Only tested: signing in, that any other account can be removed and then has no access, and that a
  stranger can't tell that a day or a draft exists.

The scripts in test/ run the built program against a real SMTP conversation, and need Python and
OpenSSL. They try the largest day and the largest draft, everyone's times on them, a relay that refuses
them all, and `SMTP_LOGIN` with a relay that takes it, refuses it or offers no TLS. Those in slow/ are
run by hand. They check that mail goes out once a login is put right, once a relay stops refusing it,
and through a relay that's slow at every step.
