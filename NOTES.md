# Notes

## Open questions about the spec
1. **Is the limit on different helpers strict, and over what time?** Here each person has a
   `max_helpers` for a week, Monday to Sunday, and it is strict. A visit that only one helper too
   many could make is listed as uncovered, with that reason, so a coordinator can raise the limit.
2. **Who is familiar?** Here: a helper whom the coordinator lists for the person, or who has been
   to them, or who is booked for them on an earlier day. Nobody is ever forgotten.
3. **What is a fitting opening?** Here: any start in the visit's window that keeps every other rule,
   while the day's other visits and the earlier days stay as they are. So a visit changes its time
   to get a familiar helper, but nobody else's visit is moved to get one.
4. **What becomes of a gap when one of its two visits is uncovered?** Here it lapses. If breakfast
   and supper have to stay apart even without lunch, give them a gap of their own.

## Rules that must always hold
1. My visits are never closer together or further apart than my gaps allow, whatever is moved.
2. When I need two helpers, two different helpers are with me from the start to the end.
3. I get a stranger only when no familiar, qualified helper has a fitting opening.
4. I never meet more different helpers in a week than my limit.
5. Whoever is booked can come: they are qualified, on shift, not absent and not somewhere else.
6. No visit vanishes. On a booked day, each of my visits has its helpers or is listed as uncovered.
7. Only coordinators, my own relatives and the helpers who come to me can see my visits.
