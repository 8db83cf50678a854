# Notes

## Open questions about the spec

- **Is a person's "location" only where they report?** We take it as their first scene's location,
  and their "scene list" as the scene numbers in shooting order. So when one of their later scenes
  moves in time or place and keeps its order, they get no correction. Their mail says nothing about
  those times and places, so it doesn't go stale.
- **What if the relay never says whether it took a mail?** "Nobody is mailed twice" wins: it isn't
  sent again for that revision, and the sheet marks the person `unconfirmed`. We then don't know
  what they were last mailed, so the next revision mails them even if their call is the same.
- **Who uses one server?** We take it as one production, with one sheet for each date. Nobody can
  sign themselves up, since an account can send mail to any address.

## What must always hold

1. My call time is my first scene's start minus my makeup and wardrobe times, on the right day even
   across midnight or a clock change. It never leaves me too little time for any of my scenes.
2. I get a correction if my call time, location or scene list differs from what I was last mailed,
   and not otherwise.
3. I'm never mailed twice for the same revision of a day.
4. The last mail that I'm sent is never older than one that I was sent before.
5. The download shows the latest revision, and marks me until my mail for it has been accepted.
6. Only an assistant director changes a day, and only the production's accounts see one.
