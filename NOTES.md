# Notes

## What must always hold

1. My call time is my first scene's start minus my makeup and wardrobe times, on the right day even
   across midnight or a clock change. It never leaves me too little time for any of my scenes.
2. My makeup, wardrobe and on-set times leave me exactly the minutes that were entered for each. Each
   is shown as the clocks on set are at that moment, and is that of the revision or draft that the
   mail or the sheet names.
3. A start that's short of a digit is never saved or mailed.
4. I get a correction if my call time, location or scene list differs from what I was last mailed,
   and not otherwise, unless an admin asks to mail everyone.
5. I'm never mailed twice for the same revision of a day, and the last mail that I'm sent is never
   older than one that I was sent before.
6. My mail gets through a relay that's slow but keeps answering. If the relay defers it, refuses it or
   can't be reached, it's retried until three days after the day's latest revision. Only then is it
   marked as failed, and each later revision tries again.
7. The download shows the latest revision, and marks me until my mail for it has been accepted.
8. After an admin asks to mail everyone about a day, no earlier mail for it counts as accepted, and no
   later save cancels my mail.
9. Nothing in a draft is mailed, or changes the day or its sheet, until it's published. Saving the day
   directly, resending and mailing everyone never change the draft.
10. I publish exactly what I previewed, or nothing, even in a crash. Everyone marked `yes` is then due
    a mail with the call shown. Nobody marked `no`, or left out, is mailed because of it.
11. No draft number is used twice for a date. Every save takes the next, even if nothing in it
    changed, and a refused one takes none.
12. A preview says `day_changed` just when the day was created, or its breakdown differs, since the
    draft was begun. A draft that's older than this rule says false, even once it's saved again.
13. A save or a discard with If-Match never takes away a draft that it doesn't match, and a draft's ETag
    never matches a day's. If there's no draft, such a save gets 412, and a discard 404. Publishing
    goes by its two numbers, and doesn't look at If-Match.
14. Only an assistant director changes a day or a draft, and only the production's accounts see one.
15. An admin sees every account that can sign in, and nobody else sees the list. They can remove any
    account but their own, even the first admin's, and it loses its access at once.
16. A printed mail never stands in for a real one, except in data that's older than this rule.

## Other rules

### Mail

- A mail's subject begins with CORRECTION if the person may have been mailed a different call for that
  day. So a correction that's resent says so again, and a first mail that's resent doesn't.
  Once an admin has asked to mail everyone, that goes for all who had been called by then.
- Changing someone's address sends their call to the new one, and "no longer called" to the old one.
- Mail that hasn't gone yet is replaced by the latest revision's, or dropped if the change is undone.
- The mark `refused, still trying` goes by the latest try that has ended, even one for an earlier
  revision. A refusal that blames neither the address nor the mail, such as 550 5.7.1, doesn't get it.
- Mailing everyone reaches someone who was called and cut with no mail on record, since a restore may
  have lost that mail. So "no longer called" may be the first that they hear of the day. Someone who
  was only ever in a draft was never called, and is left out.

### Drafts

- A draft's addresses count toward the 5,000 only when it's published. One that would pass the limit
  is saved and previewed as usual, and publishing it gets 409.
- The preview has a person's name from the draft if they're among its people, even in no scene.

### Time zones

- A call time also differs if it's the same instant but the day's new time zone shows it differently.
- A day's or a draft's calls are worked out when it's saved, so newer time zone data can't change them,
  or what's published. If that data disagrees with a saved call or its first scene's start, those keep
  the offsets that they were saved with, and the wardrobe time is shown with the call's.

### Older data

- Older data that has no account and no day counts as new, so its next start makes it trial or real.
