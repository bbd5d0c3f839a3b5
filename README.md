# Familiar Faces at Home

An HTTP service that books home help for older people. Coordinators enter helpers' shifts and each
person's visits and gaps. The service books the visits into rounds, familiar faces first. When a
helper is absent it repairs the booked days, shows relatives who is coming, and lists what it
couldn't cover. NOTES.md has the rules, and an open question about SPEC.md.

## Running it

    stet build
    ADMIN_NAME=admin ADMIN_PASSWORD='a long password' TIME_ZONE=Europe/Berlin tmp/main

It listens on 127.0.0.1:8080 (`HOST`, `PORT`) and keeps its data in data/ (`DATA`). All dates and
times are in `TIME_ZONE`, which is UTC if it isn't set. In another shell:

```sh
field() { python3 -c "import json, sys; print(json.load(sys.stdin)['$1'])"; }
token=$(curl -s 127.0.0.1:8080/login --json '{"name": "admin", "password": "a long password"}' | field token)
api() { path=$1; shift; curl -s -H "Authorization: Bearer $token" "127.0.0.1:8080$path" "$@"; }
day=$(date -d '2 days' +%F)

can='"skills": ["meal", "bathing"], "shifts": [{"from": "07:00", "until": "15:00"}]'
ann=$(api /helpers --json '{"name": "Ann", '"$can"'}' | field id)
api /helpers --json '{"name": "Bo", '"$can"'}'
edith=$(api /people --json '{
  "name": "Edith", "max_helpers": 3, "familiar": ["'$ann'"],
  "visits": [
    {"name": "breakfast", "care": "meal", "minutes": 30, "earliest": "07:30", "latest": "09:00"},
    {"name": "bath", "care": "bathing", "minutes": 45, "earliest": "09:00", "latest": "11:00", "helpers": 2}
  ],
  "gaps": [{"from": "breakfast", "to": "bath", "min_minutes": 60, "max_minutes": 120}]
}' | field id)

api /days/$day -X PUT    # Ann at 07:30, and Ann with Bo at 09:00
api /people/$edith/days/$day/visits/breakfast/start -X PUT --json '{"start": "08:30"}'    # the bath follows, to 10:00
api /absences --json '{"helper": "'$ann'", "from": "'$day'T00:00", "until": "'$day'T12:00"}'    # Bo does breakfast
api /uncovered           # the bath, since Bo can't do it alone
```

## Routes

| Route | Who | What |
|-|-|-|
| `POST /join`, `/login`, `/logout` | anyone | `name` and `password` give a bearer `token`. A new account sees nothing |
| `GET /me` | any account | Its `id`, and the people and helpers that it's linked to |
| `PUT`, `DELETE /coordinators/:account` | the admin | Appoints or dismisses a coordinator |
| `GET`, `POST /helpers`, `PUT /helpers/:id` | coordinators | Helpers |
| `GET`, `POST /people`, `GET`, `PUT`, `DELETE /people/:id` | coordinators | People, with their visits and gaps |
| `PUT`, `GET /days/:date` | coordinators | Books a day, or shows it |
| `GET`, `POST /absences`, `DELETE /absences/:id` | coordinators | A `helper` is absent `from` one time `until` another |
| `PUT`, `DELETE /people/:id/days/:date/visits/:name/start` | coordinators | Moves a visit and pins it there, or releases it |
| `GET /uncovered` | coordinators | Every uncovered visit from today on |
| `GET /people/:id/relatives`, `PUT`, `DELETE …/:account` | coordinators | Links a relative, by their account's id |
| `GET /helpers/:id/accounts`, `PUT`, `DELETE …/:account` | coordinators | Links a helper's own account |
| `GET /people/:id/days/:date` | their relatives, coordinators | Who is coming, and what's uncovered |
| `GET /helpers/:id/days/:date` | that helper, coordinators | The helper's round |

- **A helper** has a `name`, `skills` (`meal`, `bathing`, `bedtime`) and `shifts`. A shift has `from`,
  `until` (up to `24:00`) and `days` (`mon` to `sun`, all by default).
- **A person** has a `name`, `max_helpers` and `visits`, and may have `gaps`, an `address`, `familiar`
  helpers' ids, and the `travel_minutes` that it takes to reach them from another home (15).
- **A visit** has a `name`, a `care`, its `minutes`, its `earliest` and `latest` start, and may have
  `helpers` (1 or 2) and `days`.
- **A gap** runs `from` the end of one visit `to` the start of another, with `min_minutes`,
  `max_minutes` or both. With `"overnight": true`, the second visit is the next day's. If it would be
  uncovered, the first is moved to a time that covers it, as a later bedtime may for breakfast.

A day is shown as `{"booked": […], "uncovered": […]}`. A change to a helper, a person, an absence or
a start repairs the booked days at once, and replies in that form with just the visits that it
affected, and the record's `id`. An uncovered visit's `reason` is `no_helper_free`, `helper_limit`,
`no_time_between_visits` or `too_late`. A refused move gets 409 with one of those, or
`outside_window`, `under_way` or `would_uncover_another`, and changes nothing.

The quotas are 1,000 helpers and 1,000 people, with 12 visits each. With two weeks booked, a repair
takes about 0.1 s for 100 people, 1 s for 700 people with five visits a day, and up to 10 s at the
quotas. Each visit that has to move for the next day's adds up to about a millisecond. Other changes,
including logins, wait for it.

## How the rules are checked

**Proved,** of the planner, for any one day that it's given:
- Every minimum and maximum gap between two booked visits of that day is kept, whatever is moved.
  Each visit starts in its window, and a person's visits don't overlap.
- A two-person visit has two different helpers, and both are there for every minute of it.
- Each booked helper is qualified and at work, and has time to travel between their visits.
- When planning ends, no visit has a fitting opening with fewer strangers than it got, and no
  uncovered visit has a fitting opening at all.
- A person's different helpers, counting those met earlier in the week, stay within their limit.
  If it was lowered below the number already met, nobody new is added.

It's also proved that the check for seeing a person's day or a helper's round lets in just
coordinators and linked accounts.

**Checked on every save:** no change to a booking breaks a gap, overnight ones included. A booked
visit has as many different helpers as it needs. Only coordinators change the records.

**Only tested:**
- Turning the records into the planner's day, and its answer into stored visits and replies. That
  includes who is familiar or was met, shifts and absences, overnight gaps, visits under way, clock
  changes, and that no visit vanishes. src/model.tests checks random agencies by brute force.
- Moving a visit to cover the one that follows it overnight, and that this uncovers nothing. The
  model tries every other start, wherever that would disturb no other visit. The days then go
  through the planner again, so the proofs above cover them.
- That a repair changes little, the moves that make room for a visit, and the reasons. The planner
  doesn't promise to cover as many visits as the best possible plan would.
- That each route asks for the right caller, and that a change and its repair are saved together,
  through races and crashes.

## The code
src/round.stet, home.stet and rota.stet hold a day and its rules. openings.stet searches for one
visit, and planner.stet plans a day, with hints.stet and making_room.stet. day_input.stet,
day_output.stet and replanning.stet connect that to the store in state.stet. nights.stet then moves
evenings to cover mornings, and knock_on.stet follows each move through the days. src/main.stet
lists the modules with routes.
