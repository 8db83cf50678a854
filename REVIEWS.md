# Reviews

Since these reviews, the bug and gaps 3, 4, 8 and 9 have been dealt with, and the owner has settled gap 1
as it stands. The other gaps are as described.

## 2027-01-07, at 58b1543

**No bug was found.** All of this ran against the built server, with a relay that speaks SMTP over TLS.

- **Times and corrections.** 900 random saves and publishes around clock changes, in 14 zones and years
  from 2000 to 2999, with tied scenes and lead times up to 1,440. Both sheets, the previews' `yes`, who
  was mailed and the times in 1,351 mails all agreed with a separate model in Python.
- **Input.** Misspelled, repeated and null fields, mistyped starts, dates and zones, odd addresses, and
  names that look like formulas or mail headers. Each was refused or came through safely.
- **The relay.** Refused, deferred and hanging addresses among 100 good ones held the rest up by 21 s at
  most. Also a revision during a send, and lost or garbled answers after a mail's last line.
- **Restarts.** Twelve kills and shutdowns while mailing 250 people sent no revision twice or out of
  order. Also a restore through a link, a second server on the same data, and a journal that's cut
  short. The store refuses that after a clean stop. After a kill, it logs it and starts from what's left.
- **Callers.** The day, draft and account routes as a stranger and as lesser roles, removing accounts
  with odd names, repeats with an Idempotency-Key, and twelve publishes or If-Match saves at once.
- **Size.** With 1,000 people in 100 scenes and 5,000 addresses, no request took a second. With 40 more
  such days and their drafts, the server used 1.4 GB and restarted in 6 s.

Not tried: the three days of retries, and a change of time zone data under a saved day.

### For the owner to decide

These look deliberate, and all but the last are in README.md or NOTES.md. Each was seen, and could hurt
someone. Ann has 60 minutes of makeup and 30 of wardrobe, and has been mailed scene 7 at Pub at 09:30
and scene 8 at Docks at 14:00.

1. **Her mail can have the wrong on-set time while the sheet says `accepted`.** Move scene 7 to 09:00
   and cut her makeup to 30. Her call is still 08:00, so she isn't mailed. Her mail says wardrobe at
   09:00 and on set at 09:30, and the sheet says 08:30 and 09:00. This is the open question in NOTES.md.
   Should those times be corrected, or at least marked on the sheet?
2. **A later scene can move without a word.** Move scene 8 to Airport at 11:00. She isn't mailed, and
   her row doesn't change. SPEC.md corrects a changed "location", which is taken as the first scene's.
3. **Publishing can undo a colleague's save, and the preview needn't show it.** With a draft waiting,
   save the day directly with scene 8 at Castle at 12:00. A fresh preview has the same call on both
   sides and `no`, and publishing puts scene 8 back as the draft has it. No route gives the replaced
   breakdown. Should the preview say that the day was revised after the draft was saved?
4. **Discarding ignores If-Match.** Save draft 1 and then draft 2. `DELETE` with `If-Match: "draft-1"`
   gets 204, and draft 2 is gone for good.
5. **After a restore,** Bo, who was first called after the backup, gets nothing from mailing everyone,
   and keeps his call. Ann got two different mails that both say revision 2. Draft number 1 was used
   again, and publishing with the numbers from before the restore published the new draft.
6. **A crash can leave people waiting until someone reads the sheet.** After the kills above, 2 of 250
   were marked `may have been sent`. They're only mailed again by a resend or another revision.
7. **A date that has passed is mailed like any other.** Saving 2026-03-02, as with last year's number
   typed by habit, mailed Ann a call for it, with no warning.
8. **An ordinary scene list has an apostrophe in the CSV.** Ann's Scenes cell is `'7, 8`, though `7` and
   `12A, 13` have none. It keeps a spreadsheet from reading the cell as a number or a date, but the CSV
   library says that Excel shows it. Neither README.md nor NOTES.md mentions it.

## 2027-01-07, a second look, at 84a9fb4

**One minor bug was found.** This review looked where the one above didn't. It used the built server and
a relay that speaks SMTP over TLS, except that the three days and the disk faults were simulated.

- **The relay's refusals.** 14 replies at each of MAIL, RCPT, DATA and a mail's last line. See the bug.
- **The relay's limits.** With 3 connections at once or 30 mails a minute, 100 people were each mailed
  within about 3 minutes, or 7 under a harsher limit. Forty addresses left waiting from the day before
  held them up by 68 s at most. Port 465 and AUTH LOGIN work.
- **Three days of retries.** With the relay down or deferring, and a power loss halfway, mail was still
  tried at 71:50 and marked failed by 72:20. A resend then mailed each person once.
- **A full or failing disk,** before a send and during one. Saves were refused, each person was mailed
  once, and the sheet was right after a restart.
- **Upgrades** from 2fde812, 192b09d and 4309563, after a stop or a kill, with mail in every state. Days,
  accounts, sessions, waiting mail and a draft all came through, and got the three new times.
- **New time zone data,** by saving with a build that had Vancouver's old rules. No saved time changed.
- **What a mail reader sees.** Names, locations and `PRODUCTION` with emoji, quotes, leading dots and
  encoded words all decoded correctly, and each mail had its own Message-ID.
- **Callers.** Malformed and weak If-Match, password changes and logouts across a kill, an account
  removed halfway through its upload, and starting with an `ADMIN_NAME` that's taken.
- **Size.** An 8 MiB day in four-byte characters, up to 5,000 addresses, took 0.6 s a request at most.
  Saving 200 days of 100 people at once sent 20,000 mails, none of them twice.

### Bug

1. **Some refusals that don't call the address bad are never retried, including a sending limit.**
   - *Input.* Save a day that calls Ann. The relay answers `RCPT TO` with
     `550 Daily sending quota exceeded`, and takes all mail again 3 s later.
   - *Right answer.* Her row says `still trying`, and she's mailed once the relay recovers. NOTES.md
     says that only an address that the relay calls bad is marked at once: "Any other refusal … may be
     a sending limit, so it counts as deferred." That's what happens if the same words come after the
     mail's last line, or with the code `550 5.4.5`. She's then mailed a minute later.
   - *What it did.* Her row said `NOT ACCEPTED: failed` after one try, and there was no other in ten
     minutes. The log has only "550 at recipients", without the relay's words. A resend did mail her,
     so she only misses her call if nobody reads the sheet.
   - *Also marked failed at once.* At `RCPT TO`: `550 5.2.1 The user is receiving mail too quickly`,
     `552 5.2.2 Mailbox full` and `553 Sender is not allowed to relay emails`. At any of the four steps:
     `554 5.6.0` and `552 5.3.4`. Those two are about the message, so there the rule may be what's wrong.

### For the owner to decide

These follow from rules that look deliberate, and add to the eight above. Each was seen.

9. **Mail that's only printed counts as accepted.** Save a day under `SMTP=log`, as README.md's example
   does, and restart on the same data with a real relay. The sheet says `accepted`, and neither the same
   save nor a resend mails anyone. Should README.md warn of this?
10. **Recasting at the same address mails nobody.** Replace Ann with Bea at an agent's address, with the
    same call. Bea's row says `accepted`, though the only mail was written to Ann.
11. **After mailing everyone, a mistyped address stays on the sheet.** Save `anm@`, which the relay
    refuses, and correct it to `ann@`, which clears its row. Mailing everyone brings it back as
    `no call` and `failed`. Each resend then makes another revision, and the row stays.
12. **A call can be mailed after its shoot.** With the relay down from 1 March until the evening of
    3 March, everyone was then mailed their call for 2 March, and marked `accepted`.
13. **After new time zone data, a saved day can't be sent back as it's read.** `GET` has the old offset,
    as in `09:30-08:00`, and `PUT` refuses that with a 400 that names the field. Saving it without the
    offset sends everyone a CORRECTION with the same clock times. Until then nothing says that it's stale.
