# Reviews

## 2027-01-09, of 38f8998

All of this was tried on the built server, over HTTP.

- About 1,800 random agencies of 30 changes each, with times to the minute, against a separate
  brute-force check. No gap, team, shift, travel time or limit was broken.
- About 43,000 random newcomers, each entered with and without usual times. That led to bugs 1 to 3.
- About 230,000 random changes on the real clock, with visits under way, some across midnight. None
  got a 500.
- Odd times, dates and text, outsiders and relatives, a repeated `Idempotency-Key`, 12 callers at
  once, and a restart after a kill. Nothing was wrong.
- 1,000 people with usual times and overnight gaps, 400 helpers and 12 days. The slowest change took
  3.4 s. README.md's slowest cases, and the nights when the clocks change, weren't tried.

Each case below starts afresh, in next week. Visits take 30 minutes and one helper, and travel takes
15. Helpers have every skill, and work daily from 06:00 to 23:00 unless other hours are given. Enter
helpers, and `familiar` lists, in the order given.

### Bugs

**1. A usual time costs the person another of their own visits.**
- Input: Ann works 06:00 to 10:30, and Bo 09:15 to 23:00. Frank is the only person. He knows Bo and
  Ann, and his limit is 1. His `breakfast` starts 08:00 to 09:00, with `usual` 09:00, and his `bath`
  09:00 to 11:00. The gap from breakfast to bath is 45 to 60 minutes. Book Monday.
- Right: Ann makes both, at 08:45 and 10:00. The ticket gives the window "so that it can be covered".
  Without `usual` both are covered, at 08:00 and 09:15, and a move to 08:45 covers both too.
- Got: breakfast at 09:00 with Ann, and the bath uncovered, as `helper_limit`. Booking the day again
  doesn't help. A limit of 3 does the same, once two other helpers have come earlier in the week.
- NOTES.md's question 2 accepts lost cover when helpers are too few, but nobody else needs these.

**2. Someone else's booked visit is moved for a usual time.**
- Input: Ann works all day, and Bo 08:00 to 23:00. Edith knows Ann. Her `breakfast` starts 07:00 to
  09:30, with `usual` 09:00. Book Monday, which puts it at 09:00. Then enter Frank, who knows Bo and
  Ann, with a limit of 1. His `breakfast` starts 07:15 to 07:45, with `usual` 07:30, and his `bath`
  08:00 to 09:15. The gap from breakfast to bath is 30 to 120 minutes.
- Right: Ann comes to Frank at 07:15 and 08:15, and Edith stays at 09:00, as happens without his
  `usual`. The ticket and NOTES.md both say that no booked visit is moved for a usual time.
- Got: Frank at 07:30 and 08:30, and Edith moved to 09:15. In a random case, a booked visit moved by
  an hour.

**3. A new visit is put an hour from its usual time, when it could be 15 minutes from it.**
- Input: as in bug 1, but Frank's `familiar` has Ann first, and then Bo.
- Right: breakfast at 08:45 and the bath at 10:00, both with Ann. The ticket says that it starts as
  near as it can, and that the person's other new visits leave room for that.
- Got: 08:00 and 09:15 on Monday. Booking Tuesday, which has the same hours, gives 08:45 and 10:00.

**4. Booking a day uncovers a visit on a later day, and the reply doesn't say so.**
- Input: Ann works on Tuesdays and Wednesdays, and Bo on Mondays. Edith knows Ann, and her limit is 1.
  Her `breakfast` starts 07:00 to 09:30. Book Tuesday, which Ann gets. Then book Monday.
- Right: the reply lists Tuesday's breakfast as uncovered. NOTES.md says that if Monday's stand-in
  takes the last place, "the reply lists any visit that this uncovers".
- Got: Monday with Bo, and `"uncovered": []`. Tuesday's breakfast is now `helper_limit`, which the
  coordinator learns only by asking for that day or for `/uncovered`.
- Another line of NOTES.md says that this reply "has that day alone", but it warns only of changes to
  earlier days, which never lose cover.

### For the owner to decide

1. **Should a newcomer cost someone a booked visit on the next day?** Edith's `bedtime` starts 20:00
   to 22:00, at least 600 minutes before her `breakfast`, 07:00 to 09:30. Ann, the only helper, is
   absent on Tuesday from 07:30 to 12:00. Monday and Tuesday are booked, and all is covered. Enter
   Frank, with a Monday visit at exactly 20:00. Edith's bedtime moves to 20:45 for him, and she loses
   Tuesday's breakfast. The reply lists it. NOTES.md protects her cover only "on that day". In random
   agencies, a call-off or a withdrawn absence also sometimes uncovered a later day's visit.
2. **Should withdrawing a mistaken absence bring back a finished visit?** An absence over a visit
   that's over books it again. Withdrawing the absence at once leaves the second visit booked, and
   the first is gone from the record.
3. **Should renaming a visit book it again today?** Once `supper` is over, renaming it `dinner` sends
   a helper for a second meal, if its window is still open.
4. **Should a repair go on until it can cover no more?** In about 3% of the random agencies, booking
   a day again or changing only `usual` moved booked visits, mostly to cover one that the last repair
   had left uncovered. So a visit may wait for an unrelated change. In at least one, booking a day
   again uncovered a later day's visit.
5. **Should the server refuse a different `TIME_ZONE` for existing data?** After a restart from UTC
   into Europe/Berlin, a breakfast that was booked at 08:00 is shown at 09:00, with no warning.

## 2027-01-09, of 43d5266

A second review of the same code, which looked where the first didn't. Its four bugs are still open.

- About 12,000 random agencies and 420,000 changes on the built server, most with overnight gaps. A
  separate check looked for missed openings, needless strangers, refused moves that fit, lost cover
  and wrong replies to a change. That led to bugs 1 to 3. It found no needless stranger, no wrong
  reply, no repair that went back and forth, and no 500.
- About 4,000 more on a scratch copy with a clock that can be set, with restarts, over New Year and
  over the clock changes of five zones. That led to bug 4, which I then saw in the committed code, in
  a scenario test. A year of bookings for 1,000 people slowed no repair on that copy.
- 480 agencies saved by four older builds, from c22ae9c on. All opened unchanged, and could be repaired.
- A journal that's cut short, altered or empty, and a second server on the same data. Each was refused.
- Misspelled fields, the first and last dates in five zones, and a dismissed coordinator's repeated
  request. Nothing was wrong. README.md's slowest cases still haven't been tried.

The cases have the same defaults as the first review's, and a person's limit is 3 unless it's given.

### Bugs

**1. A booked bedtime is lost to leave time for a breakfast that nobody can make.**
- Input: Ann, the only helper, works 12:00 to 20:30. Edith knows her. Her `bedtime` starts 20:00 to
  22:00 and her `breakfast` 07:00 to 09:30, with an overnight gap of at most 600 minutes. Call off
  Tuesday's breakfast, and book Monday: bedtime is at 20:00. Enter Frank, who knows Ann and has the
  same `bedtime`, which stays uncovered. Now undo the call-off.
- Right: Edith keeps Ann at 20:00, as she does if there's no Frank. Rule 13 says that she doesn't
  miss a visit to leave time for one that isn't booked, and NOTES.md says that covering a visit never
  costs another on that day its cover.
- Got: Frank has Ann at 20:00, and Edith's bedtime is `no_helper_free`. Calling breakfast off again
  doesn't bring it back. Removing a stay over that breakfast, or adding it to her plan, does the same.

**2. A move is refused as `no_helper_free` while the visit's own helper is free then.**
- Input: Ann, the only helper, works 07:00 to 08:00. Edith knows nobody, and her `breakfast` starts
  07:00 to 09:30. Book Monday, which gives her Ann at 07:00. Enter Frank, who knows Ann and has the
  same breakfast, which stays uncovered. Move Edith's to 07:05.
- Right: 200, with Ann at 07:05. Ann has no other visit, and nobody would lose their helpers. That's
  the answer if Frank doesn't know Ann.
- Got: 409 `no_helper_free`, for every start from 07:01 to 07:30. And if Ann is instead absent from
  07:00 to 07:10, Frank gets her at 07:10, and Edith's promised breakfast is uncovered.
- In random agencies, moves that fitted with nothing else changed were also refused as `helper_limit`,
  `no_time_between_visits` and `would_uncover_another`, once at the start that the visit already had.
  I didn't reduce those to small cases.

**3. A visit is missed though its helper is free, because she's also free the next day.**
- Input: Ann, the only helper, works 14:00 to 14:30 on Mondays and Tuesdays, and all day on
  Wednesdays. Edith knows her. Her `lunch` starts 12:00 to 14:00, and her `supper` 17:00 to 17:30, at
  least 240 minutes after lunch. Lunch has an overnight gap to itself of at least 1,410 minutes. Book
  Wednesday, then Tuesday, then Monday.
- Right: Ann makes Monday's lunch at 14:00, under rule 13. Tuesday's is uncovered either way, and
  Wednesday's stays at 12:00. That's the answer if Ann doesn't work on Tuesdays.
- Got: Monday's lunch is `no_helper_free`, and a move to 14:00 gets 409 `no_time_between_visits`.
  It's rare: two of the 12,000 agencies had a missed opening.

**4. When the clocks go back, a round shows a helper in two homes at once.**
- Input: `TIME_ZONE=Europe/Berlin`, on 2027-10-29. Ann works 00:00 to 06:00. Edith and Frank both
  know her, and each has a 45-minute visit that starts 02:00 to 03:30. Book 2027-10-31.
- Right: times that Ann and the relatives can tell apart. NOTES.md says that a repeated time is read
  as its first occurrence, so by the reply rule 5 is broken.
- Got: her round has both from `02:00` to `02:45`. Frank's is in the second 02:00, but nothing says so.

### For the owner to decide

1. **Should one early visit cost the rest of the week?** Edith knows Ann, has a limit of 1, and has
   breakfast, lunch and bedtime booked with her from Monday to Sunday. Bo works only on Mondays. Ann is
   absent on Monday from 07:00 to 10:00. Bo gets breakfast, and also Ann's lunch and bedtime, and all
   18 later visits become `helper_limit`. Leaving that breakfast uncovered would lose one. NOTES.md says
   that earlier days go first, but speaks only of a helper who's booked "only for later in the week".
   Likewise, if Ann works only on Mondays and a stranger could come daily, six breakfasts of seven go
   uncovered. Adding a helper uncovered a booked visit in about 3% of the random agencies.
2. **Should a longer visit for one person take another's booked visit?** Ann has Frank at exactly 07:00
   and Edith at 07:45, whose window ends at 08:00. Make Frank's visit 60 minutes. He keeps Ann, and
   Edith is uncovered, even if she's pinned. The reply lists it.
3. **Should a repair move two visits to cover a two-person one?** Ann has Edith's breakfast at 07:00,
   and Bo has Frank's. Both may start until 09:30. Enter Gus, whose bath for two starts 07:00 to 07:30.
   It's `no_helper_free`, and a move to 07:00 is refused. Moving either breakfast to 07:45 by hand
   covers all three. The planner doesn't promise the best plan, but this is an ordinary morning.
4. **Should the admin be able to see who the coordinators are?** No route lists them, and dismissing
   one takes an id that the admin has to have kept, or find in the log. A coordinator can also link
   their own account as anyone's relative, and after dismissal still sees that person's address and
   visits, until someone looks through each person's relatives.
