# Reviews

## 2027-01-09, of 38f8998

All of this was tried on the built server, over HTTP.

- About 1,800 random agencies of 30 changes each, with times to the minute, against a separate
  brute-force check. No gap, team, shift, travel time or limit was broken.
- About 43,000 random newcomers, each entered with and without usual times. That led to bugs 1 to 3.
- About 230,000 random changes on the real clock, with visits under way, some across midnight. None
  got a 500.
- Odd times, dates and text, outsiders and relatives, a repeated `Idempotency-Key`, 12 callers at
  once, and a restart after a kill. Nothing was wrong.
- 1,000 people with usual times and overnight gaps, 400 helpers and 12 days. The slowest change took
  3.4 s. README.md's slowest cases, and the nights when the clocks change, weren't tried.

Each case below starts afresh, in next week. Visits take 30 minutes and one helper, and travel takes
15. Helpers have every skill, and work daily from 06:00 to 23:00 unless other hours are given. Enter
helpers, and `familiar` lists, in the order given.

### Bugs

**1. A usual time costs the person another of their own visits.**
- Input: Ann works 06:00 to 10:30, and Bo 09:15 to 23:00. Frank is the only person. He knows Bo and
  Ann, and his limit is 1. His `breakfast` starts 08:00 to 09:00, with `usual` 09:00, and his `bath`
  09:00 to 11:00. The gap from breakfast to bath is 45 to 60 minutes. Book Monday.
- Right: Ann makes both, at 08:45 and 10:00. The ticket gives the window "so that it can be covered".
  Without `usual` both are covered, at 08:00 and 09:15, and a move to 08:45 covers both too.
- Got: breakfast at 09:00 with Ann, and the bath uncovered, as `helper_limit`. Booking the day again
  doesn't help. A limit of 3 does the same, once two other helpers have come earlier in the week.
- NOTES.md's question 2 accepts lost cover when helpers are too few, but nobody else needs these.

**2. Someone else's booked visit is moved for a usual time.**
- Input: Ann works all day, and Bo 08:00 to 23:00. Edith knows Ann. Her `breakfast` starts 07:00 to
  09:30, with `usual` 09:00. Book Monday, which puts it at 09:00. Then enter Frank, who knows Bo and
  Ann, with a limit of 1. His `breakfast` starts 07:15 to 07:45, with `usual` 07:30, and his `bath`
  08:00 to 09:15. The gap from breakfast to bath is 30 to 120 minutes.
- Right: Ann comes to Frank at 07:15 and 08:15, and Edith stays at 09:00, as happens without his
  `usual`. The ticket and NOTES.md both say that no booked visit is moved for a usual time.
- Got: Frank at 07:30 and 08:30, and Edith moved to 09:15. In a random case, a booked visit moved by
  an hour.

**3. A new visit is put an hour from its usual time, when it could be 15 minutes from it.**
- Input: as in bug 1, but Frank's `familiar` has Ann first, and then Bo.
- Right: breakfast at 08:45 and the bath at 10:00, both with Ann. The ticket says that it starts as
  near as it can, and that the person's other new visits leave room for that.
- Got: 08:00 and 09:15 on Monday. Booking Tuesday, which has the same hours, gives 08:45 and 10:00.

**4. Booking a day uncovers a visit on a later day, and the reply doesn't say so.**
- Input: Ann works on Tuesdays and Wednesdays, and Bo on Mondays. Edith knows Ann, and her limit is 1.
  Her `breakfast` starts 07:00 to 09:30. Book Tuesday, which Ann gets. Then book Monday.
- Right: the reply lists Tuesday's breakfast as uncovered. NOTES.md says that if Monday's stand-in
  takes the last place, "the reply lists any visit that this uncovers".
- Got: Monday with Bo, and `"uncovered": []`. Tuesday's breakfast is now `helper_limit`, which the
  coordinator learns only by asking for that day or for `/uncovered`.
- Another line of NOTES.md says that this reply "has that day alone", but it warns only of changes to
  earlier days, which never lose cover.

### For the owner to decide

1. **Should a newcomer cost someone a booked visit on the next day?** Edith's `bedtime` starts 20:00
   to 22:00, at least 600 minutes before her `breakfast`, 07:00 to 09:30. Ann, the only helper, is
   absent on Tuesday from 07:30 to 12:00. Monday and Tuesday are booked, and all is covered. Enter
   Frank, with a Monday visit at exactly 20:00. Edith's bedtime moves to 20:45 for him, and she loses
   Tuesday's breakfast. The reply lists it. NOTES.md protects her cover only "on that day". In random
   agencies, a call-off or a withdrawn absence also sometimes uncovered a later day's visit.
2. **Should withdrawing a mistaken absence bring back a finished visit?** An absence over a visit
   that's over books it again. Withdrawing the absence at once leaves the second visit booked, and
   the first is gone from the record.
3. **Should renaming a visit book it again today?** Once `supper` is over, renaming it `dinner` sends
   a helper for a second meal, if its window is still open.
4. **Should a repair go on until it can cover no more?** In about 3% of the random agencies, booking
   a day again or changing only `usual` moved booked visits, mostly to cover one that the last repair
   had left uncovered. So a visit may wait for an unrelated change. In at least one, booking a day
   again uncovered a later day's visit.
5. **Should the server refuse a different `TIME_ZONE` for existing data?** After a restart from UTC
   into Europe/Berlin, a breakfast that was booked at 08:00 is shown at 09:00, with no warning.
