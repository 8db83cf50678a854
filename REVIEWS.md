# Reviews

## 2027-01-07, at 58b1543

**No bug was found.** All of this ran against the built server, with a relay that speaks SMTP over TLS.

- **Times and corrections.** 900 random saves and publishes around clock changes, in 14 zones and years
  from 2000 to 2999, with tied scenes and lead times up to 1,440. Both sheets, the previews' `yes`, who
  was mailed and the times in 1,351 mails all agreed with a separate model in Python.
- **Input.** Misspelled, repeated and null fields, mistyped starts, dates and zones, odd addresses, and
  names that look like formulas or mail headers. Each was refused or came through safely.
- **The relay.** Refused, deferred and hanging addresses among 100 good ones held the rest up by 21 s at
  most. Also a revision during a send, and lost or garbled answers after a mail's last line.
- **Restarts.** Twelve kills and shutdowns while mailing 250 people sent no revision twice or out of
  order. Also a restore through a link, a second server on the same data, and a journal that's cut
  short. The store refuses that after a clean stop. After a kill, it logs it and starts from what's left.
- **Callers.** The day, draft and account routes as a stranger and as lesser roles, removing accounts
  with odd names, repeats with an Idempotency-Key, and twelve publishes or If-Match saves at once.
- **Size.** With 1,000 people in 100 scenes and 5,000 addresses, no request took a second. With 40 more
  such days and their drafts, the server used 1.4 GB and restarted in 6 s.

Not tried: the three days of retries, and a change of time zone data under a saved day.

### For the owner to decide

These look deliberate, and all but the last are in README.md or NOTES.md. Each was seen, and could hurt
someone. Ann has 60 minutes of makeup and 30 of wardrobe, and has been mailed scene 7 at Pub at 09:30
and scene 8 at Docks at 14:00.

1. **Her mail can have the wrong on-set time while the sheet says `accepted`.** Move scene 7 to 09:00
   and cut her makeup to 30. Her call is still 08:00, so she isn't mailed. Her mail says wardrobe at
   09:00 and on set at 09:30, and the sheet says 08:30 and 09:00. This is the open question in NOTES.md.
   Should those times be corrected, or at least marked on the sheet?
2. **A later scene can move without a word.** Move scene 8 to Airport at 11:00. She isn't mailed, and
   her row doesn't change. SPEC.md corrects a changed "location", which is taken as the first scene's.
3. **Publishing can undo a colleague's save, and the preview needn't show it.** With a draft waiting,
   save the day directly with scene 8 at Castle at 12:00. A fresh preview has the same call on both
   sides and `no`, and publishing puts scene 8 back as the draft has it. No route gives the replaced
   breakdown. Should the preview say that the day was revised after the draft was saved?
4. **Discarding ignores If-Match.** Save draft 1 and then draft 2. `DELETE` with `If-Match: "draft-1"`
   gets 204, and draft 2 is gone for good.
5. **After a restore,** Bo, who was first called after the backup, gets nothing from mailing everyone,
   and keeps his call. Ann got two different mails that both say revision 2. Draft number 1 was used
   again, and publishing with the numbers from before the restore published the new draft.
6. **A crash can leave people waiting until someone reads the sheet.** After the kills above, 2 of 250
   were marked `may have been sent`. They're only mailed again by a resend or another revision.
7. **A date that has passed is mailed like any other.** Saving 2026-03-02, as with last year's number
   typed by habit, mailed Ann a call for it, with no warning.
8. **An ordinary scene list has an apostrophe in the CSV.** Ann's Scenes cell is `'7, 8`, though `7` and
   `12A, 13` have none. It keeps a spreadsheet from reading the cell as a number or a date, but the CSV
   library says that Excel shows it. Neither README.md nor NOTES.md mentions it.
