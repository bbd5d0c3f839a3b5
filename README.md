# Familiar Faces at Home

An HTTP service that books home help for older people. Coordinators enter helpers' shifts and each
person's visits and gaps. The service books the visits into rounds, familiar faces first. When a
helper is absent or a person is away it repairs the booked days, shows relatives who is coming, and
lists what it couldn't cover. NOTES.md has the rules, and the open questions.

## Running it

    stet build
    ADMIN_NAME=admin ADMIN_PASSWORD='a long password' TIME_ZONE=Europe/Berlin tmp/main

It listens on 127.0.0.1:8080 (`HOST`, `PORT`) and keeps its data in data/ (`DATA`). All dates and
times are in `TIME_ZONE`, which is UTC if it isn't set. In another shell:

```sh
field() { python3 -c "import json, sys; print(json.load(sys.stdin)['$1'])"; }
token=$(curl -s 127.0.0.1:8080/login --json '{"name": "admin", "password": "a long password"}' | field token)
api() { path=$1; shift; curl -s -H "Authorization: Bearer $token" "127.0.0.1:8080$path" "$@"; }
day=$(date -d '2 days' +%F)

can='"skills": ["meal", "bathing"], "shifts": [{"from": "07:00", "until": "15:00"}]'
ann=$(api /helpers --json '{"name": "Ann", '"$can"'}' | field id)
api /helpers --json '{"name": "Bo", '"$can"'}'
edith=$(api /people --json '{
  "name": "Edith", "max_helpers": 3, "familiar": ["'$ann'"],
  "visits": [
    {"name": "breakfast", "care": "meal", "minutes": 30, "earliest": "07:30", "latest": "09:00"},
    {"name": "bath", "care": "bathing", "minutes": 45, "earliest": "09:00", "latest": "11:00", "helpers": 2}
  ],
  "gaps": [{"from": "breakfast", "to": "bath", "min_minutes": 60, "max_minutes": 120}]
}' | field id)

api /days/$day -X PUT    # Ann at 07:30, and Ann with Bo at 09:00
api /people/$edith/days/$day/visits/breakfast/start -X PUT --json '{"start": "08:30"}'    # the bath follows, to 10:00
api /absences --json '{"helper": "'$ann'", "from": "'$day'T00:00", "until": "'$day'T12:00"}'    # Bo does breakfast
api /uncovered           # the bath, since Bo can't do it alone
api /people/$edith/stays --json '{"from": "'$day'T09:30"}'    # the bath is cancelled
```

## Routes

| Route | Who | What |
|-|-|-|
| `POST /join`, `/login`, `/logout` | anyone | `name` and `password` give a bearer `token`. A new account sees nothing |
| `GET /me` | any account | Its `id`, and the people and helpers that it's linked to |
| `PUT`, `DELETE /coordinators/:account` | the admin | Appoints or dismisses a coordinator |
| `GET`, `POST /helpers`, `PUT /helpers/:id` | coordinators | Helpers |
| `GET`, `POST /people`, `GET`, `PUT`, `DELETE /people/:id` | coordinators | People, with their visits and gaps |
| `PUT`, `GET /days/:date` | coordinators | Books a day, or shows it |
| `GET`, `POST /absences`, `DELETE /absences/:id` | coordinators | A `helper` is absent `from` one time `until` another |
| `PUT`, `DELETE /people/:id/days/:date/visits/:name/start` | coordinators | Moves a visit and pins it there, or releases it |
| `GET`, `POST /people/:id/stays`, `PUT`, `DELETE …/:stay` | coordinators | A person is away from home. The list has their `stays` and what's `called_off`, from today on |
| `PUT`, `DELETE /people/:id/days/:date/visits/:name/cancellation` | coordinators | Calls off one visit, up to 365 days ahead, or undoes that |
| `GET /uncovered` | coordinators | Every uncovered visit from today on |
| `GET /people/:id/relatives`, `PUT`, `DELETE …/:account` | coordinators | Links a relative, by their account's id |
| `GET /helpers/:id/accounts`, `PUT`, `DELETE …/:account` | coordinators | Links a helper's own account |
| `GET /people/:id/days/:date` | their relatives, coordinators | Who is coming, and what's uncovered or cancelled |
| `GET /helpers/:id/days/:date` | that helper, coordinators | The helper's round. Once the day is over, the helper gets `""` as each `address` |

- **A helper** has a `name`, `skills` (`meal`, `bathing`, `bedtime`) and `shifts`. A shift has `from`,
  `until` (up to `24:00`) and `days` (`mon` to `sun`, all by default).
- **A person** has a `name`, `max_helpers` and `visits`, and may have `gaps`, an `address`, `familiar`
  helpers' ids, and the `travel_minutes` that it takes to reach them from another home (15).
- **A visit** has a `name`, a `care`, its `minutes`, its `earliest` and `latest` start, and may have
  `helpers` (1 or 2), `days` and a `usual` start. When it gets a booking, it's put at its usual time
  or as near as it can be, but a familiar helper comes first. A usual time outside its window gets
  400 `usual_outside_window`.
- **A gap** runs `from` the end of one visit `to` the start of another, with `min_minutes`,
  `max_minutes` or both. With `"overnight": true`, the second visit is the next day's. If it would be
  uncovered, the first is moved to a time that covers it, as a later bedtime may for breakfast. The
  first leaves room for the second, unless it would be missed for that and no booked visit needs it.
- **A stay** runs `from` one time `until` another, or has no `until` and is open-ended. Stays may
  overlap, and may be past. A visit is booked clear of them, or cancelled if they leave it no start.

A day is shown as `{"booked": […], "uncovered": […], "cancelled": […]}`. A change to a helper, a
person, an absence, a stay, a call-off or a start repairs the booked days at once, and replies in
that form with just the visits that it affected, and any record's `id`. Those are the ones that are
new, or whose cover, helpers, times or care have changed. A visit that's been removed isn't listed.

An uncovered visit's `reason` is `no_helper_free`, `helper_limit`, `no_time_between_visits` or
`too_late`. A cancelled visit's is `called_off` or `away`, and a change's reply names the helpers who
were booked for it in `stood_down`. A helper's round and `/uncovered` list no cancelled visit.

A refused move gets 409 with an uncovered visit's reason, or `cancelled`, `outside_window`,
`under_way`, `person_away` or `would_uncover_another`, and changes nothing. A call-off or its undoing
gets 404 if the plan has no such visit on that date, 400 `date_out_of_range`, or 409 `too_late` or
`under_way`. A stay that doesn't end after it begins gets 400 `empty_stay`.

The quotas are 1,000 helpers and 1,000 people, with 12 visits each. With two weeks booked, a repair
takes about 0.1 s for 100 people, 1 s for 700 people with five visits a day, and up to 10 s at the
quotas. Moving visits for the next day's adds to that: with too few helpers and a tight overnight gap
on all 12 of everyone's visits, it took 30 s. Two short stays a day for everyone add a second or two.
With too few helpers, usual times for everyone add up to 10 s. Booking a first day took 27 s when
everyone's 12 visits needed two strangers, could start at any hour, and had the same usual time.
A repair is refused after 60 s. Other changes, including logins, wait for it. The longest reply, from
`/uncovered`, may use up to 1 GiB of memory.

So a repair limits its searches, and lists a visit that it misses as uncovered:
- **Moving an evening for a morning (rule 8).** Every night gets a few likely tries. The nights where
  those fail share **5,000** more, which is enough for some 10 to 30 of them, always in the same
  order. Those try each team only at its earliest time.
- **Going ahead without room (rule 13).** Every visit gets the opening that lets tomorrow's visits
  stay and takes no later helper's place in the limit. Its other likely tries stop once 500 have
  failed. All visits share 1,000 tries of other starts and teams, and 3,000 moves of other visits.

Visits that can go ahead aren't limited. A repair in which 13,000 did so at once took 28 s, and one in
which 143,000 would have was refused.

A new visit is put near its usual time when its turn comes. If it was covered by moving others or by
going ahead, or a booking that day didn't fit any more, a last step brings it nearer. That step looks
at up to **2,000** people's days in one repair and changes up to **300**. Any others keep their starts.

## How the rules are checked

**Proved,** of the planner, which books one day at a time from what it's told about that day:
- Every minimum and maximum gap between two booked visits of that day is kept, whatever is moved.
  Each visit starts in its window, and a person's visits don't overlap.
- A two-person visit has two different helpers, and both are there for every minute of it.
- Each booked helper is qualified and at work, and has time to travel between their visits.
- With the other visits left as they are, no visit could have fewer strangers, and no uncovered
  visit could be booked. That counts only the starts that the planner is offered, which mostly leave
  room for tomorrow. An uncovered visit might still have fitted if another had been placed
  differently.
- A person's different helpers, counting those met earlier in the week, stay within their limit.
  If it was lowered below the number already met, nobody new is added.
- It changes only the bookings, and never a visit, window, gap, familiar list, limit, skill or shift.

**Proved,** of the steps around it:
- The planner is told each visit's own care, length and number of helpers, and its gaps to the day's
  other visits.
- It's offered no start that's outside the visit's window, too soon to get to, or that puts any part
  of the visit in a stay. Nor does a start break a gap to yesterday's visits, or to one of that day's
  that's under way.
- It's given every visit that's due, unless that's called off, under way, or left no start by stays.
  It's never given one that's called off.
- It's told that a helper can't work at any time of the day outside their shifts.
- When a repair goes through the booked days, it stores only what the planner has finished. If a
  later step reports that it moved visits, the planner goes over the days again from that day.
- The check of a person's plan finds every usual time that's outside its window, and objects to no
  other usual time. Where a visit with a usual time is then booked isn't proved.

What links those steps isn't proved. It's tested, and partly checked on every save:
- finding the absences, stays and call-offs, who is familiar, and who was met earlier in the week;
- which visits are due or under way, and how soon a helper could arrive;
- giving each step the right records and days, and storing the planner's answer as it is;
- that the routes refuse a plan that fails its check.

**Proved,** of the replies that show a day, a person's day, a helper's round or `/uncovered`:
- Each lists every stored visit that it should, and no other. A visit is shown with its own person,
  address, times, helpers or reason.
- A person's day and a helper's round go only to coordinators and linked accounts, who can get them
  for any booked day.
- A helper's round has no cancelled visit in it. Once the day is over, every address in it is `""`,
  unless the caller is a coordinator.
- Another household's record, visits, stays and call-offs make no difference to what a relative is
  sent for a day or for `/me`, even if that's a refusal. A helper's round doesn't depend on the
  record of anyone whom they don't visit that day.

Those proofs are about src/replies.stet, and take the visits as they're stored. Other people's needs
do affect when a helper is free, and so which times are booked. The reply to a change, with the
visits that it affected, is only tested. So are the JSON's names, the order of a list, the time
zone's arithmetic, and that each route passes on its real caller. Nothing is claimed of how long a
reply takes. The proof of a round's privacy assumes that editing a person adds or removes nobody.

**Checked on every save,** which is refused with 500 if one fails:
- No change to a booking or a person leaves a gap broken, overnight ones included, unless both of
  its visits have begun.
- On each booked day that the change could affect, every visit that's due is listed once. Unless
  it's under way, it's as its plan and its pin say, its helpers are qualified and on shift, and
  they have time to get there. Nobody is booked during an absence, or beyond a person's limit.
- On those days, nobody is booked during a stay or for a visit that's called off, unless they have
  set out. Any other visit is cancelled just if it's called off or the stays leave it no start.
- A booked visit has as many different helpers as it needs.
- Days that are over don't change, and nor does a visit that's under way, unless a helper was absent.
- A usual time is inside its visit's window.
- Only coordinators change the records.

**Only tested:**
- The rest of turning the records into the planner's day, and its answer into stored visits. That
  includes who is familiar, and that no opening is hidden from the planner, so rule 3 as a whole is
  tested and not proved. src/model.tests checks random agencies by brute force, in UTC. For the
  nights when the clocks change there are examples, and random agencies against the checks above.
- That a stranger's visits go back to a familiar helper together. The model tries every such helper
  at every choice of starts.
- Moving a visit to cover the one that follows it overnight, and that this uncovers nothing. The
  model tries every other start and team, wherever no third visit's gap or travel is in the way. The
  program tries a few likely moves, and then every start with every team at its earliest time, apart
  from a start or a team that it has blamed for a failed try, and within the limit above.
- That a visit goes ahead without room, with the fewest strangers, and that this uncovers no booked
  visit. The model tries every start and team for each visit that's uncovered or has gone ahead.
  Moving other visits for it, and handing it back at another such start, have only examples.
- That a stay or a call-off releases a pin, and what room it leaves for tomorrow. The model's random
  agencies have both, including short stays in the middle of a window. Who is `stood_down`, the list
  of stays and the refusals have only examples.
- That a new visit is as near to its usual time as it can be. The model tries every nearer start and
  team, with the other visits as they are. It also repeats each repair without usual times, and
  expects the same visits if none got a booking. That other new visits leave room, and that no booked
  visit moves for a new one's usual time, have only examples.
- That bookings are as they were if nobody has a usual time. Those of 1,300 random agencies are
  compared with hashes from before there were any.
- Which plans are refused. Random ones are checked against eight weeks of timetables.
- That a repair follows each change, changes little and lists what it changed, the moves that make
  room for a visit, and the reasons. The planner doesn't promise to cover as many visits as the best
  possible plan would.
- That each route asks for the right caller, and that no GET tells a relative or a helper another
  household's name or address, or whether a visit was cancelled for a stay.
- That a change and its repair are saved together, through races and crashes.

## The code
src/round.stet, home.stet and rota.stet hold a day and its rules. openings.stet searches for one
visit, and planner.stet plans a day, with hints.stet, making_room.stet and stand_ins.stet.
usual_times.stet places new visits by their usual times, with offers.stet and timetable.stet.
day_input.stet, day_output.stet and replanning.stet connect that to the store in state.stet, whose
rules call audit.stet. time_off.stet cuts stays out of windows, and says what's cancelled.
nights.stet then moves evenings to cover mornings, going_ahead.stet and rearranging.stet book the
visits that can leave no room, retiming.stet brings new ones nearer to their usual times, and
knock_on.stet follows each such change through the days.
replies.stet chooses the visits for a reply, reports.stet shows them, and privacy.stet proves what
they don't depend on. src/main.stet lists the modules with routes.
