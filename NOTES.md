# Notes

## What must always hold

1. My call time is my first scene's start minus my makeup and wardrobe times, on the right day even
   across midnight or a clock change. It never leaves me too little time for any of my scenes.
2. I get a correction if my call time, location or scene list differs from what I was last mailed,
   and not otherwise, unless an admin asks to mail everyone.
3. I'm never mailed twice for the same revision of a day.
4. The last mail that I'm sent is never older than one that I was sent before.
5. The download shows the latest revision, and marks me until my mail for it has been accepted.
6. Only an assistant director changes a day or a draft, and only the production's accounts see one.
7. An admin can remove any account but their own, and it loses its access at once.
8. A start that's short of a digit is never saved or mailed.
9. An admin sees every account that can sign in, and nobody else sees the list.
10. Mail gets through a relay that's slow but keeps answering.
11. After an admin asks to mail everyone about a day, no earlier mail for it counts as accepted.
12. Nothing in a draft is mailed, or changes the day or its sheet, until it's published.
13. I publish exactly what I previewed, or nothing, even in a crash. Everyone marked `yes` is then due
    a mail with the call shown. Nobody marked `no`, or left out, is mailed because of it.
14. No draft number is used twice for a date.
15. My makeup, wardrobe and on-set times leave me exactly the minutes that were entered for each. Each
    is shown as the clocks on set are at that moment.
16. The times in a mail or on a sheet are those of the revision or draft that it names.
17. A printed mail never stands in for a real one, except in data that's older than this rule.
18. No refusal ends my mail's retries before its three days are up.
19. A preview says `day_changed` just when the day was created, or its breakdown differs, since the draft
    was begun. A draft that's older than this rule says false, even once it's saved again.
20. Discarding with If-Match never removes a draft that it doesn't match.

## Other rules

- One server is one production, with one sheet for each date. Nobody can sign themselves up.
- Older data that has no account and no day counts as new, so its next start makes it trial or real.
- Admins are equal, so any of them can remove the rest, even the first.
- A person's location is where they report, which is their first scene's, and their scene list is the
  scene numbers in shooting order. So when one of their later scenes moves in time or place and keeps
  its order, they get no correction.
- A change to someone's makeup, wardrobe or on-set time alone sends no correction, and the preview says
  `no`. The sheet has their new times and still says `accepted`, while their last mail has the old ones.
- Scenes are listed in shooting order, so none starts before the one above it. Reordering them means
  giving them new start times too, unless they start together.
- A scene starts on the shoot's date or the next, and a shoot is in the years 2000 to 2999.
- A start has four digits for its year, and two each for its month, day, hour and minute.
- A start that the clocks skip is refused. One that they show twice needs its offset, as in `+01:00`.
- Lead times are elapsed minutes, from 0 to 1,440 each, and are 0 if they're left out.
- A call time also differs if it's the same instant but the day's new time zone shows it differently.
- If newer time zone data disagrees with a saved call or its first scene's start, those keep the
  offsets that they were saved with, and the wardrobe time is shown with the call's.
- A person is known by their email address, in lower case and ASCII. Two people can't share one.
- Changing someone's address sends their call to the new one, and "no longer called" to the old one.
- Someone who was mailed a call and is then in no scene is told so. They stay on the sheet, as
  "no call", until that mail is accepted.
- A mail's subject begins with CORRECTION if the person may have been mailed a different call for that
  day. So a correction that's resent says so again, and a first mail that's resent doesn't.
  Once an admin has asked to mail everyone, that goes for all who had been called by then.
- Mailing everyone reaches someone who was called and cut with no mail on record, since a restore may
  have lost that mail. So "no longer called" may be the first that they hear of the day. Someone who
  was only ever in a draft was never called, and is left out.
- A day can't be deleted. To cancel it, save it with no scenes.
- Editing a day that has passed mails corrections, as for any other.
- Mail that hasn't gone yet is replaced by the latest revision's, or dropped if the change is undone.
  But once an admin has asked to mail everyone, no later save cancels a person's mail.
- A mail that the relay never confirms isn't sent again for its revision, and is marked "may have been
  sent". The next revision mails that person again, even if their call is the same.
- Mail that the relay defers or refuses, or that can't reach it, is retried until three days after the
  day's latest revision, and then marked as failed. Each later revision tries those people again.
- The mark `refused, still trying` goes by the latest try that has ended, even one for an earlier
  revision. A refusal that blames neither the address nor the mail, such as 550 5.7.1, doesn't get it.
- A day has at most 1,000 people and 100 scenes, in 8 MiB of JSON, and calls at most 5,000 addresses
  over all its revisions.
- Names and locations are one line of up to 200 characters, and scene numbers of up to 20. Spaces
  around them are dropped, and no two of a day's scenes have the same number.
- A date has at most one draft, which everyone shares. Saving the day directly, resending and mailing
  everyone neither use nor change it. So publishing it replaces whatever was saved directly meanwhile.
- Every save of a draft takes the next number, even if nothing in it changed. A refused one takes none.
- A draft's ETag never matches a day's. If there's no draft, a save with If-Match gets 412, and a
  discard 404. Publishing goes by its two numbers, and doesn't look at If-Match.
- A draft's calls are worked out when it's saved, so newer time zone data can't change what's published.
- A draft's addresses count toward the 5,000 only when it's published. One that would pass the limit
  is saved and previewed as usual, and publishing it gets 409.
- The preview has a person's name from the draft if they're among its people, even in no scene.
