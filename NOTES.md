# Notes

## Open questions about the spec
1. **Should a stranger at my usual time go before a familiar helper at another?** The ticket says
   that a visit starts at its usual time if a helper is free then. Here rule 3 goes first, so Ann at
   08:20 is booked before a stranger at 08:00. Nor is a start chosen for a usual time if another of
   my new visits that day would need a stranger for it.
2. **Should usual times give way on a day with too few helpers?** Here they give way only as far as
   any booking does, to cover one visit at a time. Scattered starts leave helpers idle in between,
   so an agency that was far short of helpers covered about a tenth fewer visits with them.

## Rules that must always hold
1. My visits are never closer together or further apart than my gaps allow, whatever is moved.
2. When I need two helpers, two different helpers are with me from the start to the end.
3. I get a stranger only when no familiar, qualified helper has a fitting opening.
4. I never meet more different helpers in a week than my limit.
5. Whoever is booked can come: they are qualified, on shift, not absent and not somewhere else.
6. No visit vanishes. On a booked day, each of my visits has its helpers, or is listed as uncovered
   or as cancelled.
7. Only coordinators, my own relatives and the helpers who come to me can see my visits.
8. I don't miss a visit when another start for the one that it follows overnight, with the same
   helpers and no third visit moved, would give it a fitting opening. Rule 9 overrides this. A
   repair may also stop searching once every night has had its likely tries, and the visit is then
   listed as uncovered.
9. That earlier visit moves only if the later one is then covered, and nobody's visit on any day
   loses its cover by it. It never moves if it's pinned, under way, or on a day that's over.
10. Booking the same days again doesn't move my bedtime back and forth.
11. A helper can't learn from an old round where I live now.
12. I don't keep a stranger for the day when one helper whom I know could take their place in all of
    their visits, in the same order.
13. I don't miss a visit just to leave time for one that isn't booked. A repair may stop searching
    once every visit has had the opening that asks the least of later days, and the visit is then
    listed as uncovered.
14. My bedtime doesn't go to a stranger to cover breakfast. If a familiar helper has a fitting
    opening, they get it, even if it's too early for any breakfast that someone can make. If it
    went ahead with them, it stays with them when a stranger can later come at a start with room.
15. A coordinator's move takes no room for tomorrow from a visit that's booked with it, whether
    that's the visit that moves or another, and even if tomorrow isn't booked. It's refused.
16. Nobody is booked to come while I'm away, or for a visit that's called off, unless they had
    already set out.
17. My visit is cancelled only if it was called off, or my stays leave it no start. Every other one
    is booked or listed as uncovered.
18. Only coordinators and my own relatives are told that I'm away.
19. An evening leaves room for the part of tomorrow's window that a stay leaves, even if tomorrow
    isn't booked. If I'm home at 09:00, my bedtime is late enough for breakfast then, which may take
    a stranger.
20. My usual time is always inside its visit's window.
21. If nobody has a usual time, every booking is as it was before there were usual times.

## Other rules
- A person's `max_helpers` is for a week, Monday to Sunday, and is strict. A visit that only one
  helper too many could make is listed as uncovered, with that reason. Earlier days go first: if
  Monday's stand-in takes the last place, a helper who was booked only for later in the week is taken
  off, and the reply lists any visit that this uncovers.
- A helper is familiar if the coordinator lists them for the person, or they have been to them, or
  they are booked for them on an earlier day. Nobody is ever forgotten.
- A fitting opening is any start in the visit's window that keeps every other rule, while the day's
  other visits and the earlier days stay as they are. So a visit changes its time to get a familiar
  helper, but nobody else's visit is moved to get one. A start doesn't fit if it would leave
  tomorrow's visit no time within an overnight gap, unless every start would, or rule 13 applies.
- That time has to be clear of the person's stays, and to leave room for the other gaps of tomorrow
  and the day after, too. If stays leave no such timetable, only tomorrow's own gaps count, and
  failing that, none of them. A pin still gets its room, if only a stay makes its gaps impossible.
- Under rule 13, a visit that has no other opening goes ahead at a start that leaves no such room,
  as near as it can be to those that do, or to its usual time if it's new, unless a booked visit on
  any day would lose its cover. It then counts as booked itself, so a breakfast that it leaves no
  time for is `no_time_between_visits`.
- A visit that went ahead moves to a start with room, or to fewer strangers, once that costs no
  visit its cover. It never takes more strangers for the sake of room.
- An evening also goes ahead of a morning that only the same repair would have booked, as when a
  person is added to days that are booked already.
- A visit that's booked with room gives it up only to cover another visit, on that day or the next.
- Under rule 12, the visits keep any second helper, and the day's other visits and the earlier days
  stay as they are. Each start changes as little as it can, the earliest visit's first. A stand-in
  who has set out for one visit is familiar from then on, and so keeps the rest.
- A gap lapses when one of its two visits is uncovered or cancelled. If breakfast and supper have to
  stay apart even without lunch, give them a gap of their own. A gap between two booked visits holds
  across a stay.
- No part of a visit may fall in a stay, but it may end as one begins, or start as one ends. Its
  helpers may travel during one.
- Whether stays cancel a visit depends on its whole window, and not on the time now. If the only
  starts that they leave have passed, it's uncovered, as `too_late`.
- A cancelled visit has no helpers and no pin. No room is left for it, even if its day isn't booked.
  It makes nobody familiar, and takes no place in the weekly limit. Once it's no longer cancelled,
  it's booked as a new visit would be.
- `called_off` wins over `away`. A change's reply doesn't list a cancelled visit again when only its
  reason changes.
- A call-off lasts as long as the plan has a visit of that name on that date, and doesn't come back
  with the visit. Undoing one is refused whenever making it would be.
- Past days are kept for as long as the person is, and in memory.
- A visit that moves under rule 8 goes as far as it takes to give the later one the fewest strangers,
  and further only to spare another visit. It isn't pinned, and doesn't move back when the need has
  passed. The time that it gives up may go to someone else, and rule 9 counts what that costs them.
- So booking a day may change earlier days too, though its reply has that day alone.
- A day is booked only when a coordinator asks, from today to 13 days ahead. Until then it gets 404.
- Days that are over never change, and an absence can't begin before today.
- A visit is under way once its helpers have to set out. That may be before midnight. It then stays
  as it is, whatever is edited, and a new travel time counts only for the visits that aren't.
- But if an absence covers any part of a visit today, even a finished one, that visit counts as not
  made. It's booked again if its window allows, and is otherwise listed as `too_late`.
- A repair keeps each booking that still fits. It moves one only to cover another visit, to put a
  familiar helper in a stranger's place, or to leave room again. It tries a limited number of such
  moves to cover a visit.
- Covering a visit may cost another on that day its familiar helper, but never its cover.
- Among equally familiar helpers, the order is: who was to come, who is coming that day or that
  week anyway, and who can keep the time. A new visit without a usual time is as early as the
  person's others allow.
- A visit is new if it had no booking before the change: its day is being booked, or it was just
  added, uncovered or cancelled. If it has a usual time, it gets the fitting opening that's nearest
  to it, of those with the fewest strangers, and the earlier of two. That comes before who is coming
  that day or that week anyway.
- The person's other new visits that day leave room for that start, or for as near to it as they
  can. If two usual times clash, one that can be kept exactly goes first, and then the earlier.
- No booked visit is moved for a usual time. So a new visit keeps to starts and helpers that let the
  later days' bookings stay, if it has any: their overnight gaps, the journeys to them, and their
  helpers' places in the limit. A visit that moves to cover it goes no further for its usual time.
  The other rules still apply afterward: a stranger who comes at my usual time is familiar from the
  next day, and may then take another stranger's place.
- A usual time leaves room for tomorrow, as any start does. It leaves none for a visit of the same
  day that stays uncovered.
- Nobody else's visit, and no other day's, is placed to suit a usual time. New visits take their
  turns as they would without any, so an earlier one may take the time.
- A usual time isn't a pin. A booked visit is repaired from the start that it has, and doesn't move
  when its usual time is set, changed or removed, or becomes free in a later change.
- A moved visit is pinned. Repairs may change its helpers but not its time, even if that leaves it
  uncovered, until it's released, its window no longer has that time, or a stay or a call-off rules
  it out. The pin doesn't come back when they're removed.
- A move gets `cancelled` before any other reason, even if the day isn't booked. It gets
  `person_away` only if the start is in the window, the day isn't over and the visit isn't under way.
- A move may shift the person's other visits, and other people's. It's refused if any would lose
  its helpers.
- A visit ends by midnight. Travel is needed only between two homes, and may fall outside a shift.
- Gaps are in real minutes when the clocks change. A skipped time is read as the moment of the jump,
  and a repeated one as its first occurrence.
- A plan is refused if no timetable could keep its gaps week after week. Visits that would have to
  overlap are accepted, and one of them is listed as uncovered.
- If a limit is lowered below the number of helpers who have come that week, they may come again.
- A helper who leaves is given no shifts, and isn't removed. Removing a person removes all their
  visits, stays and call-offs, and their relatives' links.
- A reply's `is_familiar` says whether the person knew the helper before that day.
