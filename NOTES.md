# Notes

## Open questions
SPEC.md is a brief, so these were decided here.

- **Does an open transaction outlive the run that began it?** No. The end of a script rolls it
  back, and so does a kill. Otherwise a later script could commit half of an earlier one's work.
- **What if two sessions write the same key?** A script can't wait, so the second write is refused.
- **Can a subscriber get a transaction twice?** Yes, until it acknowledges it. Positions let it tell.
- **May a stalled subscriber fill the disk?** Yes. Its log is kept until it is unsubscribed.

## What must always hold
1. I see each transaction whole, and in the order of the commits, with none missing.
2. I never see a change that was rolled back, to a savepoint or altogether, or that was never
   committed.
3. My snapshot plus my feed is exactly the table, whenever I subscribed.
4. Each change's "before" is the value that I hold for that key.
5. After a kill or a power cut, my feed resumes right after the position that I acknowledged.
6. A commit that was reported, or that any subscriber saw, is never lost.
7. Log that I or an open transaction still need is never freed.
