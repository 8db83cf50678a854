# Call Sheet Dispatcher

This is an HTTP service that tells a film's cast and crew when and where to turn up. An assistant
director saves each shoot day's *breakdown*, which is its scenes and the people they need. Everyone in it
is then mailed their own *call*, which is their call time, location and scene list. The mail also says
when they're due in makeup, in wardrobe and on set.

Each change to the breakdown is a new *revision* of the day, and only those whose call changed get a
correction. The production office downloads the day's sheet as CSV. A day can be prepared and checked as
a *draft*, which mails nobody until it's published. One server serves one production.

## Trying it out

Build the server and start it, from the project's folder. It runs until you press Ctrl-C, so it needs a
terminal of its own. With `SMTP=log`, it prints each mail there instead of sending it.

    stet build
    ADMIN_NAME=admin ADMIN_PASSWORD='a long password' MAIL_FROM=calls@example.com \
      SMTP=log DATA=tmp/trial-data tmp/main

Once it says `ready`, open a second terminal. There, log in, save a night shoot, and download its sheet.
These commands need curl 7.82 or later.

    TOKEN=$(curl -s 127.0.0.1:8080/login --json '{"name": "admin", "password": "a long password"}' |
      sed 's/.*"token":"\([^"]*\)".*/\1/')
    curl -X PUT 127.0.0.1:8080/days/2027-03-02 -H "Authorization: Bearer $TOKEN" --json '{
      "time_zone": "Europe/Berlin",
      "people": [
        {"name": "Ann", "email": "ann@example.com", "makeup_minutes": 60, "wardrobe_minutes": 30},
        {"name": "Bo", "email": "bo@example.com"}
      ],
      "scenes": [
        {"number": "7", "start": "2027-03-02T21:00", "location": "Pub", "people": ["bo@example.com"]},
        {"number": "12A", "start": "2027-03-03T00:30", "location": "Docks",
         "people": ["ann@example.com", "bo@example.com"]}
      ]
    }'
    curl 127.0.0.1:8080/days/2027-03-02/sheet.csv -H "Authorization: Bearer $TOKEN"

Ann's first scene is at 00:30 and she needs 90 minutes, so she's called at 23:00 the evening before.
The first terminal logs her mail a line at a time. In her inbox, it would read like this:

    Subject: Shoot of Tue 2 Mar 2027, revision 1: call at 23:00 on Tue 2 Mar

    Ann,

    Call time: Tuesday 2 March 2027, 23:00 (UTC+01:00)
    Makeup: Tuesday 2 March 2027, 23:00 (UTC+01:00)
    Wardrobe: Wednesday 3 March 2027, 00:00 (UTC+01:00)
    On set: Wednesday 3 March 2027, 00:30 (UTC+01:00)
    Location: Docks
    Scenes: 12A

    This is revision 1 of the call sheet for Tue 2 Mar 2027.
    It replaces any earlier mail about that day.

## Writing a breakdown

You always send the whole breakdown. To correct a day, send it again with the change, and to cancel a
day, send it with no scenes. A breakdown that breaks a rule in this table gets 400, which names the field.

| Field | What it holds |
|-|-|
| `time_zone` | This is the IANA name of the time zone on set, such as `Europe/Berlin`. |
| `people` | This lists up to 1,000 people. Someone who is in no scene has no call. |
| `people[].name` | A name is one line of 1 to 200 characters. |
| `people[].email` | A person is known by their address, which is ASCII and is put in lower case. Two people can't share one. |
| `people[].makeup_minutes`, `people[].wardrobe_minutes` | These lead times are elapsed minutes, from 0 to 1,440 each. They're 0 if you leave them out. |
| `scenes` | This lists up to 100 scenes in shooting order, so none starts before the one above it. To reorder scenes, give them new starts too, unless they start together. |
| `scenes[].number` | A number is one line of text, of 1 to 20 characters. No two of a day's scenes have the same one. |
| `scenes[].start` | A start is a local time on the shoot's date or the next, with every digit, as in `2027-03-02T07:30`. One that the clocks skip is refused. One that they show twice has to end in its offset, such as `+01:00`. |
| `scenes[].location` | A location is one line of 1 to 200 characters. |
| `scenes[].people` | This lists the addresses of those whom the scene needs, who have to be among `people`. |

Spaces around a name, a scene's number or a location are dropped. The shoot's date is in the years 2000
to 2999, and the JSON can be up to 8 MiB. A day can call at most 5,000 different addresses over all its
revisions, and a save that would pass that gets 409.

## Calls and corrections

A person's call time is their first scene's start minus both lead times. Their location is that scene's,
since that's where they report, and their scene list has their scenes' numbers in shooting order. They
get a correction when one of those three differs from what they were last mailed.

People go to makeup, then to wardrobe, and then to the set. A mail has a line for each of these times
that the person has.

| Time | What it is | Who has it |
|-|-|-|
| Makeup | Their call time | Those whose makeup minutes aren't 0 |
| Wardrobe | Their first scene's start minus their wardrobe minutes | Those whose wardrobe minutes aren't 0 |
| On set | Their first scene's start | Everyone who has a call |

## Reading the sheet

The sheet has a row for each person who has a call. Someone who was mailed a call and is then in no scene
is told so, and stays on the sheet as `no call` until that mail is accepted.

A Scenes cell is like `Sc. 7, 8`, so that a spreadsheet takes it for text. It's empty for someone with no
call. The last three columns are `Makeup`, `Wardrobe` and `On set`. Each of those cells is like
`2027-03-03T00:30+01:00`, or empty if the person has no such time. A draft's sheet has the same columns.

The sheet's Mail column says `accepted` once the relay has accepted a mail with that person's current
call. Until then it says `NOT ACCEPTED`, and why:

| Mark | Meaning |
|-|-|
| `still trying` | The mail is on its way, or is being retried. Whatever the relay's refusal, that goes on for three days |
| `refused, still trying` | The same, but at the latest try the relay called the address or the mail bad. That may mean a bad address or a sending limit, so check the address for a typo |
| `failed` | It's no longer being tried. A resend tries again |
| `may have been sent` | The relay never confirmed it. A resend mails the person again |

To resend, send `POST /days/:date/resend`. Any other new revision also mails those whose mail failed or
wasn't confirmed, even if their call is the same.

## Preparing a day as a draft

Build tomorrow as a draft, and save it as often as you like. Each save takes the next draft number. A
date has at most one draft, which everyone shares. These commands go on from those above.

    DRAFT=127.0.0.1:8080/days/2027-03-03/draft
    AUTH="Authorization: Bearer $TOKEN"
    curl -X PUT $DRAFT -H "$AUTH" --json '{
      "time_zone": "Europe/Berlin",
      "people": [{"name": "Ann", "email": "ann@example.com", "makeup_minutes": 90}],
      "scenes": [
        {"number": "7", "start": "2027-03-03T09:30", "location": "Pub", "people": ["ann@example.com"]}
      ]
    }'

Have the office check its sheet, and then preview who would be mailed what.

    curl $DRAFT/sheet.csv -H "$AUTH"
    curl $DRAFT/preview -H "$AUTH"

The preview has each person's call now and in the draft:

    {"date":"2027-03-03","draft":1,"revision":0,"day_changed":false,"people":[
      {"email":"ann@example.com","name":"Ann","current":null,
       "proposed":{"time":"2027-03-03T08:00+01:00","location":"Pub","scenes":["7"]},"mail":"yes"}]}

`mail` is `yes` if publishing would mail them, and `no` if it wouldn't. A new revision also mails
someone whose mail failed or wasn't confirmed, even with the same call. It's `maybe` while the sheet
marks them `still trying` or `refused, still trying`, since it then depends on whether that mail gets
through first.

`day_changed` is true if the day's breakdown differs from when the draft was begun, or the day has been
created since. Then compare the day with the draft, by `GET /days/:date` and `GET /days/:date/draft`.
Publishing replaces the whole day, so it can undo a colleague's save even if every call is the same. A
draft is begun by a save when its date has none, so saving it again doesn't clear the warning.

Publish with the preview's `draft` and `revision`. The mail goes out, and the draft is gone.

    curl $DRAFT/publish -H "$AUTH" --json '{"draft": 1, "revision": 0}'

If that gets 412, someone has saved the draft or revised the day since, so preview it again. Before you
leave, see that no other draft is forgotten.

    curl 127.0.0.1:8080/drafts -H "$AUTH"

## Routes

The roles are `office`, `assistant_director` and `admin`, and each includes those before it. Nobody can
sign themselves up, so an admin adds each account.

| Route | Who | What it does |
|-|-|-|
| `PUT /days/:date` | assistant_director | Saves the whole breakdown. If it differs, it's the next revision, and mail goes out. With `If-Match`, gets 412 if the day has been revised since |
| `POST /days/:date/resend` | assistant_director | If any mail failed or wasn't confirmed, makes a revision that mails those people again |
| `POST /days/:date/mail-everyone` | admin | Makes a revision that mails everyone afresh, as after a restore |
| `GET /days` | office | Lists the dates and their revisions |
| `GET /days/:date` | office | The latest breakdown, in the form that `PUT` takes, with its `ETag` |
| `GET /days/:date/sheet.csv` | office | The latest sheet |
| `PUT /days/:date/draft` | assistant_director | Saves or replaces the date's draft, with the same body and checks as a day. With `If-Match`, gets 412 if the draft has changed since |
| `POST /days/:date/draft/publish` | assistant_director | Takes the preview's `draft` and `revision`, and gets 412 unless both are the latest. Then does and replies as saving that breakdown would, and removes the draft |
| `DELETE /days/:date/draft` | assistant_director | Discards the draft. With `If-Match`, gets 412 and keeps the draft if it has changed since |
| `GET /drafts` | office | Lists the dates that have a draft, and its number |
| `GET /days/:date/draft` | office | The draft, in the form that `PUT` takes, with its `ETag` |
| `GET /days/:date/draft/preview` | office | Everyone who has a call in the draft or is on the day's sheet, by address, with both calls and whether they'd be mailed. Also whether the day has changed since the draft was begun |
| `GET /days/:date/draft/sheet.csv` | office | The draft's calls as a sheet, marked `DRAFT` and `NOT PUBLISHED` |
| `POST /login` | anyone | Takes `name` and `password`, and gives a `token` |
| `POST /logout`, `POST /password` | office | The second takes `old_password` and `new_password` |
| `GET /accounts` | admin | Lists every account's `name` and `role`, by name, ignoring ASCII case. Removing an admin doesn't remove the accounts that they added, so look here afterwards |
| `POST /accounts`, `DELETE /accounts/:name` | admin | The first takes `name`, `password` and `role`. The second removes any account but your own, even another admin's |

## Running it for real

The server takes its settings from the environment.

| Setting | Meaning |
|-|-|
| `SMTP` | The mail relay's `HOST:PORT`, which has to offer TLS. `log` prints the mail instead, for trying the server out |
| `SMTP_LOGIN` | `user:password@HOST`, if the relay needs a login |
| `MAIL_FROM`, `PRODUCTION` | The sender's address and, optionally, its name |
| `ADMIN_NAME`, `ADMIN_PASSWORD` | The first account, which adds the others. Each name is only used once, so to replace a lost admin, start with a new one |
| `HOST`, `PORT`, `DATA` | Where it listens and keeps its data: 127.0.0.1, 8080 and `data` by default |
| `HOSTS` | The host names that it answers to, once it's deployed |

A printed mail is marked `accepted`, so data is either for trying out or for real, as its first start
decides. If that had `SMTP=log`, a start with a real relay is refused, and the other way round. The
server then exits with an error, and serves and mails nothing. So give a trial a `DATA` of its own, as
above. Real data can move from one relay to another.

## Known limits

Some changes mail nobody. After one of these, tell the person yourself.
- **Moving a later scene mails nobody.** If a scene that isn't someone's first moves in time or place and
  keeps its order, their call is the same. Neither their mail nor their row has that time or place.
- **A change to the makeup, wardrobe or on-set time alone mails nobody.** If you move 15 of Ann's minutes
  from makeup to wardrobe, the preview says `no`. The sheet has her new times and still says `accepted`,
  while her last mail has the old ones. An admin can also put that right by mailing everyone.
- **Recasting at the same address mails nobody.** If Bea replaces Ann at an agent's address, with the
  same call, Bea's row says `accepted`, though the only mail was written to Ann.

Mail can be late, or can need a look at the sheet.
- **A crash can leave a mail as `may have been sent`.** That person is only mailed again by a resend or
  another revision.
- **A call can be mailed after its shoot.** Mail is retried for three days, even if the shoot has passed
  by the time that the relay takes it.
- **A date that has passed is mailed and corrected like any other.** Nothing warns of a mistyped year.
- **Mailing everyone brings a mistyped address back to the sheet,** even one that you've corrected. If the
  relay refuses it, its row says `no call` and `refused, still trying`, and after three days `failed`. A
  resend then makes another revision, and the row stays.

What's saved has limits too.
- **A day can't be deleted,** and no route gives an earlier revision's breakdown.
- **After new time zone data, a saved day may be stale, and nothing says so.** If its zone's offset has
  changed, `GET` has the old one, and `PUT` refuses that with a 400. Saving it without the offsets sends
  everyone a CORRECTION with the same clock times.
- **A restore forgets what happened after the backup.** Someone who was first called since is unknown to
  the server, so unless you call them again, tell them yourself. Revision numbers may be used again, so
  people should go by the latest mail and not the highest number. Draft numbers may be used again too, so
  don't publish from a preview that's older than the restore.

## Older data

Data from a release that didn't tell trial data from real data still starts either way, so its sheet may
say `accepted` for a mail that was only printed. To cure that, start it with the real relay, and have an
admin send `POST /days/:date/mail-everyone` for each day whose mail was printed.

## After restoring a backup

The server doesn't know what it mailed after the backup, so people may hold calls that the sheet
doesn't show, even where it says `accepted`. For each day that may have changed since:

1. Save the breakdown as it should be now, if the restored one is out of date or missing.
2. As an admin, send `POST /days/:date/mail-everyone`. Everyone who has a call is mailed it, and every
   other address that was ever called that day is told that it no longer is. Each subject begins with
   CORRECTION.
3. Download the sheet, which marks each of them until that mail is accepted.

Look at `GET /accounts` too, since a restore brings back any account that was removed since. And look
at `GET /drafts`, which may have drafts that were since replaced, discarded or published. The last of the
known limits says what these steps can't mend.

## What's proved, and what's tested

`stet prove --thorough` checks the proofs, which cover every input, and `stet test --thorough --scripts`
runs the tests. In short, the proofs cover how a call is worked out, who is due a correction, that nobody
is mailed twice for a revision, and whom the sheet marks as `accepted`.

The proofs take Stet's libraries at their word, such as the store, the job queue, the SMTP client and
the time zone data. What they say of earlier mail doesn't hold across a restore from a backup.

Two things are only tested, for all the rules below. The first is that a valid request does its job. The
proofs cover steps such as saving, discarding, publishing and writing a sheet, and would still hold if a
route refused, or took the wrong step. The rules that say "in every route and job" hold whichever step is
taken. The second is the text that people read. A mail is proved to be written from the right call and
times, but not to say them correctly. The same goes for how a sheet or a preview shows a time.

A mail is *in flight* from just before its last line goes to the relay until the answer is saved. Someone
*has been told* their call if the relay accepted their last mail, it had that call, none is in flight, and
no admin has since asked to mail everyone. Being cut counts as a call here, except that someone who was
never mailed is only told of it if an admin mails everyone.

### Call times

These are proved in src/breakdown_form.stet, src/call.stet and src/day.stet:
- Reading a breakdown keeps everyone's lead times, the order of the scenes, and each scene's number,
  location and people.
- A saved day has a call for each person in a scene, and no others. It's at their first scene's start
  minus both lead times, with that scene's location and their scenes in order. It leaves them their whole
  lead time before each of their scenes.
- When a call is worked out, it gets the offset from UTC that the day's time zone has at that moment, and
  so falls on the date there.

Finding the time zone by its name is only tested. So is reading a scene's start in that zone, which
includes refusing one that's short of a digit.

### Makeup, wardrobe and on-set times

These are proved in src/day.stet, src/mailer.stet and src/sheet.stet:
- Everyone who has a call has these times, and nobody else. On set is their first scene's start, and no
  scene of theirs starts earlier. They have a makeup or a wardrobe time just when its minutes aren't 0,
  and it leaves them exactly those minutes. The first of their times is at their call.
- Makeup is shown as the call time is, and On set as the scene's start is. Wardrobe gets the zone's offset
  at its own moment, so long as the zone's data agrees with the saved call and start.
- A mail or a sheet is written from the times of the revision or draft that it names.

### Corrections and retries

These are proved in src/delivery.stet, src/mail_rules.stet, src/revisions.stet and src/mailer.stet:
- A person is due a mail exactly when they haven't been told their call, no mail to them is in flight,
  and this revision's hasn't been sent or given up on.
- In every route and job, a mail is only put in flight with the person's own call from the latest
  revision, and only if they haven't been told it.
- After a revision, or when a job ends, the queue is asked for a job for whoever is due a mail and has
  none. A job can't end in success without offering the relay the mail that it finds due, addressed to
  that person alone. Each try gets the time that the SMTP client says it may need.
- Whatever the relay says in declining a mail, that try only ends the job if the job is three days old
  and the day's latest revision is too. The queue is told never to give up by itself.

The proofs can't see into the queue. So src/queue_rules.stet checks, on every change, that whoever is due
a mail or has one in flight has exactly one job.

It's only tested that a mail that's due does go out, even through a slow relay, and that retries end
after the three days. The same goes for which rows say `refused`, when a resend makes a revision, and
which mails say CORRECTION.

### Mailing everyone

These are proved in src/revisions.stet, src/delivery.stet and src/mail_rules.stet:
- Mailing everyone makes the day's next revision, with the same breakdown and calls.
- After that, no earlier mail counts for any address on record for that day. None of them is marked
  `accepted` until a mail of that revision or a later one is accepted.
- In every route and job, only an admin can make earlier mail stop counting, and only by a new revision
  of that day.

What people then get is only tested. The tests restore older copies of the server's files, between random
saves and relay faults.

### Drafts

These are proved in src/drafts.stet, src/draft_rules.stet, src/preview.stet and src/sheet.stet:
- Saving or discarding a draft changes no day, and no record of anyone's mail. Those are all that the
  day's sheet and the mail are written from.
- In every route and job, a draft is only saved under its date's next number. A draft and its day only
  change together when the day gets the draft's breakdown and calls, and the draft is removed.
- A publish only succeeds with the latest draft number and revision. The day then has the draft's
  breakdown, and the draft is gone.
- The preview leaves out nobody who has a call in the draft or would be mailed, and says `maybe` for just
  those whom the sheet marks `still trying`, refused or not. If nothing happens between it and the
  publish, each `yes` is then due a mail about their call in the draft, and each `no` isn't due one.
- In every route and job, a new draft records the day's breakdown, or that there's no day, and keeps that
  when it's saved again. The preview's `day_changed` is true just when the day differs from that record.
  A draft from before there were such records says false.
- A draft's sheet has a row for each of its calls and for nobody else, marked `NOT PUBLISHED`.

It's only tested that the preview still holds when mail goes out before the publish, that its names and
order are right, and that it lists nobody else. The same goes for If-Match, the list of drafts, and that
a publish is all or nothing in a crash, a race or a refusal.

### Nobody is mailed twice

These are proved in src/delivery.stet, src/mail_rules.stet and src/mailer.stet:
- A mail is saved as in flight before the relay can accept it. That's only allowed for a later revision
  than any that the person may already have been mailed. package.stet rules out the SMTP client's other
  ways to send.
- In every route and job, a mail in flight stays on record until it's recorded as the person's last mail,
  or as not taken. Their last mail is only replaced by a later revision's that was in flight.
- A try only reports a mail as accepted, as not taken or as failed if the SMTP client's answer bears that
  out.

It's only tested that the client's answers are true, and that the queue runs one try of a job at a time
and records that try's own answer. The tests simulate crashes, power loss, lost replies and edits that
race.

### Trial data and real data

These are proved in src/trial.stet, src/trial_rules.stet and src/main.stet:
- If the data is marked as trial or real, and the server is started the other way, it adds no admin, and
  serves and mails nothing.
- In every route and job, the mark never changes, and data that has a day is never given one.

Telling from `SMTP` whether mail is printed is only tested. It's also only tested that new data gets its
mark and older data none, that any other start goes ahead, and what the error says.

### The sheet

These are proved in src/sheet.stet:
- The download is written from the day's latest revision. It has exactly one row for each person who has
  a call, and for each who has yet to be told that they're cut. A row has that person's address, call
  date, call time and location.
- A row is marked `accepted` exactly when the person has been told its call. Their mail may still have
  older wardrobe and on-set times than the row.

The names, zones and scene lists are only tested, as are the header, the order of the rows, and how the
CSV is quoted.

### Access and limits

These are proved in the files of routes and of rules, and in src/accounts.stet:
- In every route and job, only an assistant director or an admin changes a day or a draft, a day's
  revisions count up by one, and everyone who is called has a record of their mail.
- Every route for days and drafts needs an account. Listing, adding and removing accounts needs what the
  server calls a staff account.
- Sorting the list of accounts for display drops none and changes no role.

The limit of 5,000 addresses is checked on every change, and so is each rule above that holds in every
route and job.

Signing in and the other limits on a breakdown are only tested. It's also only tested that just admins
count as staff, that the list of accounts is in order and has just those who can sign in, that any other
account can be removed and then has no access, and that a stranger can't tell that a day or a draft
exists.

### The scripts

The scripts in test/ run the built program against a real SMTP conversation, and need Python and
OpenSSL. They try the largest day and the largest draft, everyone's times on them, a relay that refuses
them all, and `SMTP_LOGIN` with a relay that takes it, refuses it or offers no TLS. Those in slow/ are
run by hand. They check that mail goes out once a login is put right, once a relay stops refusing it,
and through a relay that's slow at every step.
