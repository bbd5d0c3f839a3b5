import json
import tzdata
import zone { Zone }
import ./calendar { ClockTime }
import ./care { Gap, Helper, Need, Person }
import ./schedule { Absence, Stay }

fn march(day: Int) -> Date { Date.of(2027, 3, day) else panic("that's a date") }

// 1 March 2027 is a Monday.
fn on(day: Int, clock: Str, zone: Zone = Zone.new_utc()) -> Calendar {
  Calendar(zone, time.parse("{march(day)}T{clock}:00Z") else panic("that's a time"))
}

fn State.hire(edit self, id: Str, shifts: Str = `{"from":"00:00","until":"24:00"}`) {
  @helpers.put(
    id,
    json.decode<Helper>("\{\"name\":\"{id}\",\"skills\":[\"meal\"],\"shifts\":[{shifts}]}"),
  )
}

// Edith's two visits are "am", which starts from 07:00 to 09:00, and "pm", from 19:00 to 21:00.
fn State.enter_edith(edit self, fields: Str) {
  am = `{"name":"am","care":"meal","minutes":30,"earliest":"07:00","latest":"09:00"}`
  pm = `{"name":"pm","care":"meal","minutes":30,"earliest":"19:00","latest":"21:00"}`
  @people.put("edith", json.decode<Person>("\{\"name\":\"Edith\",\"visits\":[{am},{pm}],{fields}}"))
}

fn State.book(edit self, calendar: Calendar, days: [Int] = []) {
  for day in days { @booked_days.put(march(day), Moment.epoch()) }
  _ = replan(edit self, calendar, calendar.today)
}

fn State.edith_on(self, day: Int, calendar: Calendar = on(1, "00:00")) -> Text {
  @visits_on("edith", day, calendar)
}

fn State.visits_on(self, person: Str, day: Int, calendar: Calendar = on(1, "00:00")) -> Text {
  @day_of(person, march(day)).visits
    .map(visit => match visit.cover {
      :booked(it) => "{calendar.clock_time(it.start)} {it.helpers.join("+")}"
      :uncovered(reason) => "{reason}"
      :cancelled(reason) => "{reason}"
    })
    .join(", ")
}

test "a helper who came once is familiar from then on, even in another week" {
  var state = State {}
  state.hire("bo")
  state.enter_edith(`"max_helpers":2`)
  state.book(on(1, "00:00"), [1])
  state.hire("ann")
  state.book(on(8, "00:00"), [8])
  expect state.edith_on(8) == "07:00 bo, 19:00 bo"
}

test "the limit on different helpers starts again on Monday" {
  var state = State {}
  state.hire("ann", `{"days":["sat"],"from":"06:00","until":"22:00"}`)
  state.hire("bo", `{"days":["sun","mon"],"from":"06:00","until":"22:00"}`)
  state.enter_edith(`"max_helpers":1`)
  state.book(on(1, "00:00"), [6, 7, 8])
  expect [6, 7, 8].map(day => state.edith_on(day))
    == ["07:00 ann, 19:00 ann", "helper_limit, helper_limit", "07:00 bo, 19:00 bo"]
}

test "an overnight gap is kept in real time when the clocks go forward" {
  calendar = on(27, "00:00", tzdata.load("Europe/Berlin") else panic("that's a zone"))
  var state = State {}
  state.hire("ann")
  state.enter_edith(
    `"max_helpers":1,"gaps":[{"from":"pm","to":"am","overnight":true,"min_minutes":630,"max_minutes":660}]`
  )
  state.book(calendar, [27, 28])
  expect state.edith_on(27, calendar) == "07:00 ann, 19:00 ann"
  expect state.edith_on(28, calendar) == "07:00 ann, 19:30 ann"
}

test "a visit that's under way stays, and still sets the gap to the next" {
  var state = State {}
  state.hire("ann")
  state.enter_edith(`"max_helpers":2`)
  state.book(on(1, "00:00"), [1])
  state.hire("ann", "")
  state.hire("bo")
  state.enter_edith(`"max_helpers":2,"gaps":[{"from":"am","to":"pm","min_minutes":750}]`)
  state.book(on(1, "06:46"))
  expect state.edith_on(1) == "07:00 ann, 20:00 bo"
}

test "nothing is booked sooner than a helper could get there" {
  for (now, expected) in [("08:45", "09:00 ann, 19:00 ann"), ("08:46", "too_late, 19:00 ann")] {
    var state = State {}
    state.hire("ann")
    state.enter_edith(`"max_helpers":1`)
    state.book(on(1, now), [1])
    expect state.edith_on(1) == expected
  }
}

test "shifts that touch count as one" {
  var state = State {}
  state.hire("ann", `{"from":"07:10","until":"07:30"},{"from":"07:00","until":"07:10"}`)
  state.enter_edith(`"max_helpers":1`)
  state.book(on(1, "00:00"), [1])
  expect state.edith_on(1) == "07:00 ann, no_helper_free"
}

test "a familiar helper's evening isn't an opening if no morning visit could then keep the gap" {
  var state = State {}
  state.hire("ann", `{"from":"06:00","until":"19:30"}`)
  state.hire("bo")
  state.enter_edith(
    `"max_helpers":2,"familiar":["ann"],"gaps":[{"from":"pm","to":"am","overnight":true,"max_minutes":660}]`
  )
  state.book(on(1, "00:00"), [1, 2])
  expect state.edith_on(1) == "07:00 ann, 19:30 bo"
  expect state.edith_on(2).starts_with("07:00 ann")
}

// Gives someone a single visit of 30 minutes, in place of any that they had.
fn State.enter_one_visit(edit self, id: Str, name: Str, earliest: Str, latest: Str) {
  visit = json.object()
    .put("name", name)
    .put("care", "meal")
    .put("minutes", 30)
    .put("earliest", earliest)
    .put("latest", latest)
    .finish()
  @people.put(
    id,
    json.decode<Person>("\{\"name\":\"{id}\",\"max_helpers\":2,\"visits\":[{visit}]}"),
  )
}

test "a helper has time to travel across midnight" {
  var state = State {}
  state.hire("ann")
  state.enter_one_visit("edith", "early", "00:00", "01:00")
  state.enter_one_visit("frank", "late", "23:30", "23:30")
  state.book(on(1, "12:00"), [1, 2])
  expect state.edith_on(2) == "00:15 ann"
}

test "nothing is booked after midnight sooner than a helper could get there" {
  (now, expected) = each(("23:45", "00:00 ann"), ("23:55", "00:10 ann"), ("23:59", "too_late"))
  var state = State {}
  state.hire("ann")
  state.enter_one_visit("edith", "pills", "00:00", "00:10")
  state.book(on(1, now), [2])
  expect state.edith_on(2) == expected
}

test "a helper who has set out for a visit after midnight keeps it, and is sent nowhere else" {
  var state = State {}
  state.hire("ann")
  state.enter_one_visit("edith", "pills", "00:30", "00:30")
  _ = state.people.update("edith", it => it.travel_minutes = 120)
  state.book(on(1, "12:00"), [1, 2])
  state.enter_one_visit("frank", "late", "23:15", "23:15")
  state.book(on(1, "23:00"))
  expect state.edith_on(2) == "00:30 ann" and state.visits_on("frank", 1) == "no_helper_free"
}

test "a longer journey is allowed for, if the helper hasn't set out yet" {
  var state = State {}
  state.hire("ann")
  state.enter_one_visit("edith", "tea", "10:45", "12:00")
  state.enter_one_visit("frank", "bath", "10:00", "10:00")
  state.book(on(1, "00:00"), [1])
  expect state.edith_on(1) == "10:45 ann"
  _ = state.people.update("edith", it => it.travel_minutes = 60)
  state.book(on(1, "10:10"))
  expect state.edith_on(1) == "11:30 ann" and state.visits_on("frank", 1) == "10:00 ann"
}

test "a shorter journey doesn't call back a helper who has set out" {
  var state = State {}
  state.hire("ann")
  state.enter_one_visit("edith", "tea", "10:45", "12:00")
  _ = state.people.update("edith", it => it.travel_minutes = 60)
  state.book(on(1, "00:00"), [1])
  _ = state.people.update("edith", it => it.travel_minutes = 5)
  state.book(on(1, "10:00"))
  state.enter_one_visit("frank", "bath", "10:20", "10:20")
  state.book(on(1, "10:01"))
  expect state.edith_on(1) == "10:45 ann" and state.visits_on("frank", 1) == "no_helper_free"
}

test "a shorter journey lets no visit in ahead of one that's under way for tomorrow" {
  var state = State {}
  state.hire("ann", `{"from":"00:00","until":"01:00"}`)
  state.enter_one_visit("edith", "pills", "00:30", "00:30")
  late = `{"name":"late","care":"meal","minutes":30,"earliest":"23:15","latest":"23:15"}`
  _ = state.people.update("edith", it => {
    it.travel_minutes = 120
    it.visits.push(json.decode<Need>(late))
  })

  state.book(on(1, "12:00"), [1, 2])
  _ = state.people.update("edith", it => it.travel_minutes = 0)
  state.hire("bo")
  state.book(on(1, "23:00"))
  expect state.edith_on(1) == "too_late, too_late" and state.edith_on(2) == "00:30 ann, 23:15 bo"
}

test "a visit that was stored without its travel time has the person's" {
  var state = State {}
  state.hire("ann")
  state.enter_one_visit("edith", "tea", "10:45", "12:00")
  _ = state.people.update("edith", it => it.travel_minutes = 60)
  state.book(on(1, "00:00"), [1])
  _ = state.visits.update(("edith", march(1)), day => day.visits[0].travel_minutes = none)
  state.book(on(1, "10:00"))
  expect state.edith_on(1) == "10:45 ann"
}

test "a new visit waits for the one that's under way" {
  var state = State {}
  state.hire("ann")
  state.hire("bo")
  state.enter_one_visit("edith", "first", "07:00", "07:00")
  state.book(on(1, "00:00"), [1])
  state.hire("ann", "")
  state.enter_one_visit("edith", "second", "07:01", "09:00")
  state.book(on(1, "07:00"))
  expect state.edith_on(1) == "07:00 ann, 07:30 bo"
}

test "a visit isn't booked after one that it has to come before" {
  var state = State {}
  state.hire("ann")
  state.enter_one_visit("edith", "pm", "06:00", "06:00")
  state.book(on(1, "00:00"), [1])
  state.enter_edith(`"max_helpers":2,"gaps":[{"from":"am","to":"pm"}]`)
  state.book(on(1, "06:00"))
  expect state.edith_on(1) == "06:00 ann, no_time_between_visits"
}

test "a limit that's lowered in midweek lets in nobody new" {
  var state = State {}
  state.hire("ann", `{"from":"06:00","until":"12:00"}`)
  state.hire("bo", `{"from":"12:00","until":"22:00"}`)
  state.enter_edith(`"max_helpers":3`)
  state.book(on(1, "00:00"), [1, 2])
  state.enter_edith(`"max_helpers":1`)
  state.hire("bo", "")
  state.hire("cy")
  state.book(on(2, "00:00"))
  expect state.edith_on(2) == "07:00 ann, helper_limit"
}

// Edith's "pm" is at 19:00, unless it's moved, and "am" can then be no later than 07:30.
const short_night = `"gaps":[{"from":"pm","to":"am","overnight":true,"max_minutes":720}]`

test "an evening moves far enough for a familiar helper, though a stranger could come sooner" {
  var state = State {}
  state.hire("ann", `{"from":"08:30","until":"22:00"}`)
  state.hire("bo", `{"days":["tue"],"from":"08:00","until":"12:00"}`)
  state.enter_edith(`"max_helpers":2,` + short_night)
  state.book(on(1, "00:00"), [1, 2])
  expect [1, 2].map(day => state.edith_on(day)) == ["08:30 ann, 20:00 ann", "08:30 ann, 19:00 ann"]
}

test "an evening isn't given to a stranger for the morning's sake" {
  var state = State {}
  state.hire("ann", `{"from":"08:00","until":"19:30"}`)
  state.hire("bo", `{"from":"19:00","until":"22:00"}`)
  state.enter_edith(`"max_helpers":2,"familiar":["ann"],` + short_night)
  state.book(on(1, "00:00"), [1, 2])
  expect state.edith_on(1) == "08:00 ann, 19:00 ann"
  expect state.edith_on(2) == "no_helper_free, 19:00 ann"
}

test "an evening moves past its helper's other visit, which stays" {
  var state = State {}
  state.hire("ann", `{"from":"08:00","until":"22:00"}`)
  state.enter_edith(`"max_helpers":1,` + short_night)
  state.enter_one_visit("frank", "tea", "19:45", "19:45")
  state.book(on(1, "00:00"), [7, 8])
  expect state.edith_on(7) == "08:00 ann, 20:30 ann" and state.visits_on("frank", 7) == "19:45 ann"
  expect state.edith_on(8) == "08:00 ann, 19:00 ann"
}

test "an evening moves by real minutes when the clocks go forward" {
  calendar = on(27, "00:00", tzdata.load("Europe/Berlin") else panic("that's a zone"))
  var state = State {}
  state.hire("ann", `{"from":"09:00","until":"22:00"}`)
  state.enter_edith(`"max_helpers":1,` + short_night)
  state.book(calendar, [27, 28])
  expect state.edith_on(27, calendar) == "09:00 ann, 19:30 ann"
  expect state.edith_on(28, calendar) == "09:00 ann, 19:00 ann"
}

test "an evening stays if the morning's helper would take the place of one who's needed later" {
  (more_shifts, monday, wednesday) = each(
    ("", "no_helper_free, 19:00 ann", "07:00 cy, 19:00 ann"),
    (
      `,{"days":["wed"],"from":"07:00","until":"12:00"}`,
      "no_helper_free, 19:30 ann",
      "07:00 bo, 19:00 ann",
    ),
  )
  var state = State {}
  state.hire("ann", `{"from":"19:00","until":"22:00"}`)
  state.hire("cy", `{"days":["wed"],"from":"07:00","until":"12:00"}`)
  state.enter_edith(`"max_helpers":2,` + short_night)
  state.book(on(1, "00:00"), [1, 2, 3])
  state.hire("bo", `{"days":["tue"],"from":"08:00","until":"12:00"}` + more_shifts)
  state.book(on(1, "00:00"))
  expect state.edith_on(1) == monday and state.edith_on(3) == wednesday
}

test "an evening then moves further, for the helper who's needed later" {
  var state = State {}
  state.hire("ann", `{"from":"19:00","until":"22:00"}`)
  wednesday = `{"days":["wed"],"from":"07:00","until":"12:00"}`
  state.hire("cy", wednesday)
  state.hire("bo", "")

  // The minimum gap is what keeps Bo, who is familiar, from having an opening as well.
  gaps = short_night.replace("720", `720,"min_minutes":690`)
  state.enter_edith(`"max_helpers":2,"familiar":["ann","bo"],` + gaps)
  state.book(on(1, "00:00"), [1, 2, 3])
  state.hire("bo", `{"days":["tue"],"from":"08:00","until":"08:30"}`)
  state.hire("cy", `{"days":["tue"],"from":"09:00","until":"12:00"},` + wednesday)
  state.book(on(1, "00:00"))
  expect [1, 2, 3].map(day => state.edith_on(day))
    == ["no_helper_free, 20:30 ann", "09:00 cy, 19:00 ann", "07:00 cy, 19:00 ann"]
}

// Frank knows Ann, but gets Bo, since she's with Edith at 19:00. Ann works only on Monday, and Cy,
// who has just been hired, could do Edith's next morning at 09:00.
fn frank_and_edith(days: [Int], franks_limit: Int) -> State {
  var state = State {}
  state.hire("ann", `{"days":["mon"],"from":"07:00","until":"22:00"}`)
  state.hire("bo", `{"from":"19:00","until":"19:30"}`)
  state.enter_edith(`"max_helpers":2,"familiar":["ann"],` + short_night)
  state.book(on(1, "00:00"), [1])
  state.enter_one_visit("frank", "tea", "19:00", "19:00")
  _ = state.people.update("frank", it => {
    it.familiar = ["ann"]
    it.max_helpers = franks_limit
  })

  state.book(on(1, "00:00"), days)
  expect state.visits_on("frank", 1) == "19:00 bo"
  state.hire("cy", `{"from":"09:00","until":"12:00"}`)
  state
}

test "the time that an evening gives up goes to someone who knows its helper" {
  var state = frank_and_edith([1], franks_limit: 2)
  state.booked_days.put(march(2), Moment.epoch())
  _ = replan(edit state, on(1, "00:00"), march(2))
  expect state.edith_on(1) == "07:00 ann, 20:30 ann" and state.visits_on("frank", 1) == "19:00 ann"
}

test "an evening stays if the time that it gave up would cost someone else a later visit" {
  // Frank would have to have Ann on Monday, and only Bo can come to him on Tuesday.
  (limit, edith, frank) =
    each((1, "07:00 ann, 19:00 ann", "19:00 bo"), (2, "07:00 ann, 20:30 ann", "19:00 ann"))
  var state = frank_and_edith([1, 2], limit)
  state.book(on(1, "00:00"))
  expect state.edith_on(1) == edith and state.visits_on("frank", 1) == frank
  expect state.visits_on("frank", 2) == "19:00 bo"
}

test "an evening doesn't move so late that its helper would miss a visit after midnight" {
  (franks_time, evening) = each(("00:14", "20:45"), ("00:15", "21:00"))
  var state = State {}
  state.hire("ann")
  state.enter_edith(`"max_helpers":1,` + short_night.replace("720", "690"))
  state.enter_one_visit("frank", "night", franks_time, franks_time)
  _ = state.people.update("frank", it => it.travel_minutes = 165)
  for (id, until) in [("first", "08:45"), ("second", "09:00")] {
    state.absences.put(id, Absence {
      helper: "ann",
      from: on(2, "07:00").now,
      until: on(2, until).now,
    })

    state.book(on(1, "12:00"), [1, 2])
  }

  expect state.edith_on(1) == "too_late, {evening} ann"
  expect state.visits_on("frank", 2) == "{franks_time} ann"
}

test "an evening moves for the morning, though that leaves no room for a visit nobody can make" {
  var state = State {}
  state.hire("ann", `{"days":["mon"],"from":"07:00","until":"22:00"}`)
  state.hire("bo", `{"days":["tue"],"from":"07:00","until":"07:30"}`)

  // For lunch's sake, "am" would be at 07:30 or later, and so "pm" at 19:30 or later.
  lunch = `{"name":"lunch","care":"meal","minutes":30,"earliest":"12:00","latest":"12:00"}`
  same_day = `{"from":"am","to":"lunch","max_minutes":240}`
  overnight = `{"from":"pm","to":"am","overnight":true,"min_minutes":690,"max_minutes":690}`
  state.enter_edith("\"max_helpers\":2,\"gaps\":[{same_day},{overnight}]")
  _ = state.people.update("edith", it => it.visits.push(json.decode<Need>(lunch)))
  state.book(on(1, "00:00"), [1])
  expect state.edith_on(1) == "07:30 ann, 12:00 ann, 19:30 ann"

  for _ in 0..2 {
    state.book(on(1, "00:00"), [2])
    expect state.edith_on(1) == "07:30 ann, 12:00 ann, 19:00 ann"
    expect state.edith_on(2) == "07:00 bo, no_helper_free, no_helper_free"
  }
}

test "the later visit is put early enough for its helper to reach another after midnight" {
  var state = State {}
  state.hire("ann")
  state.enter_one_visit("edith", "pills", "23:30", "23:30")
  state.book(on(1, "00:00"), [1])
  state.enter_one_visit("edith", "pills", "22:00", "23:30")
  gap = Gap { from: "pills", to: "pills", min_minutes: 1410, overnight: true }
  _ = state.people.update("edith", it => {
    it.gaps = [gap]
    it.visits[0].days = [:mon, :tue]
  })

  state.enter_one_visit("frank", "night", "00:00", "00:00")
  _ = state.people.update("frank", it => it.visits[0].days = [:wed])
  state.absences.put("break", Absence {
    helper: "ann",
    from: on(2, "23:55").now,
    until: on(3, "00:00").now,
  })

  state.book(on(1, "00:00"), [2, 3])
  expect state.edith_on(1) == "22:00 ann" and state.edith_on(2) == "22:00 ann"
  expect state.visits_on("frank", 3) == "00:00 ann"
}

test "each day that a move has changed gives its uncovered visits their present reasons" {
  var state = State {}
  state.hire("ann", `{"from":"19:00","until":"22:00"}`)
  state.enter_edith(`"max_helpers":2,` + short_night)
  state.book(on(1, "00:00"), [1, 2, 3])

  // Frank meets only Bo, who makes his breakfast, so Ann is no use to him even when she's free.
  state.hire("bo", `{"from":"06:00","until":"06:30"}`)
  state.enter_one_visit("frank", "breakfast", "06:00", "06:00")
  tea = `{"name":"tea","care":"meal","minutes":30,"earliest":"19:00","latest":"19:00"}`
  _ = state.people.update("frank", it => {
    it.max_helpers = 1
    it.familiar = ["bo"]
    it.visits.push(json.decode<Need>(tea))
  })

  state.book(on(1, "00:00"))
  expect [1, 2].all(day => state.visits_on("frank", day) == "06:00 bo, no_helper_free")
  state.hire("cy", `{"days":["tue","wed"],"from":"09:00","until":"12:00"}`)
  state.book(on(1, "00:00"))
  expect [1, 2].all(day => state.edith_on(day).ends_with("20:30 ann"))
  expect [1, 2].all(day => state.visits_on("frank", day) == "06:00 bo, helper_limit")
}

test "an evening moves into the time that someone else's has just given up" {
  var state = State {}
  state.hire("ann", `{"days":["mon"],"from":"07:00","until":"22:00"}`)
  state.enter_edith(`"max_helpers":2,` + short_night)
  state.people.put("frank", state.person("edith"))
  _ = state.people.update("edith", it => it.visits[1].latest = ClockTime { minutes: 19 * 60 + 45 })

  state.book(on(1, "00:00"), [1])
  expect state.edith_on(1) == "07:00 ann, 19:00 ann"
  expect state.visits_on("frank", 1) == "07:45 ann, 19:45 ann"

  // Edith's night is looked at first, while Frank's evening is still in the way.
  state.hire("bo", `{"days":["tue"],"from":"08:15","until":"08:45"}`)
  state.hire("cy", `{"days":["tue"],"from":"09:00","until":"09:45"}`)
  _ = state.people.update("frank", it => it.visits[0].minutes = 45)
  state.book(on(1, "00:00"), [2])
  expect state.visits_on("frank", 1).ends_with("20:30 ann")
    and state.edith_on(1).ends_with("19:45 ann")
  expect state.visits_on("frank", 2).starts_with("09:00 cy")
    and state.edith_on(2).starts_with("08:15 bo")
}

test "an evening moves for the one stand-in who can also take over from the helper they displace" {
  var state = State {}
  state.hire("ann", `{"from":"19:00","until":"22:00"}`)
  state.hire("cy", `{"days":["wed"],"from":"07:00","until":"12:00"}`)
  state.enter_edith(`"max_helpers":2,` + short_night)
  state.book(on(1, "00:00"), [1, 2, 3])
  state.hire("bo", `{"days":["tue"],"from":"08:00","until":"12:00"}`)
  state.hire(
    "di",
    `{"days":["tue"],"from":"08:00","until":"12:00"},{"days":["wed"],"from":"07:00","until":"12:00"}`,
  )
  state.book(on(1, "00:00"))
  expect [1, 2, 3].map(day => state.edith_on(day))
    == ["no_helper_free, 19:30 ann", "08:00 di, 19:00 ann", "07:00 di, 19:00 ann"]
}

test "an evening moves for a second helper, if the first would miss a visit after midnight" {
  var state = State {}
  state.hire("ann", `{"days":["mon"],"from":"22:00","until":"24:00"}`)
  state.hire("bo", `{"days":["tue","wed"],"from":"00:00","until":"01:00"}`)
  state.enter_one_visit("edith", "pills", "22:00", "23:30")
  gap = Gap { from: "pills", to: "pills", max_minutes: 1410, overnight: true }
  _ = state.people.update("edith", it => {
    it.gaps = [gap]
    it.max_helpers = 3
    it.visits[0].days = [:mon, :tue]
  })

  state.enter_one_visit("frank", "night", "00:00", "00:00")
  state.book(on(1, "00:00"), [1, 2, 3])
  expect state.edith_on(1) == "22:00 ann" and state.visits_on("frank", 3) == "00:00 bo"

  late = `{"days":["tue"],"from":"23:30","until":"24:00"}`
  state.hire("bo", `{"days":["tue","wed"],"from":"00:00","until":"01:00"},` + late)
  state.hire("cy", late)
  state.book(on(1, "00:00"))
  expect state.edith_on(1) == "23:30 ann" and state.edith_on(2) == "23:30 cy"
  expect state.visits_on("frank", 3) == "00:00 bo"
}

test "an evening moves further, past the starts that would cost a later visit its helper" {
  var state = State {}
  state.hire(
    "ann",
    `{"from":"19:00","until":"22:00"},{"days":["tue"],"from":"08:00","until":"09:00"}`,
  )
  state.hire("cy", `{"days":["wed"],"from":"07:00","until":"12:00"}`)
  snack =
    `{"name":"snack","care":"meal","minutes":30,"earliest":"09:30","latest":"11:30","days":["tue"]}`
  gap = `{"from":"pm","to":"snack","overnight":true,"min_minutes":840,"max_minutes":840}`
  state.enter_edith(`"max_helpers":2,` + short_night.replace("]", ",{gap}]"))
  _ = state.people.update("edith", it => it.visits.push(json.decode<Need>(snack)))
  state.book(on(1, "00:00"), [1, 3])

  // If "pm" were from 19:30 to 19:40, Bo would make the snack, and take Cy's place in the limit.
  state.hire("bo", `{"days":["tue"],"from":"10:00","until":"10:40"}`)
  state.book(on(1, "00:00"), [2])
  expect state.edith_on(1) == "no_helper_free, 19:41 ann"
  expect [2, 3].map(day => state.edith_on(day))
    == ["08:00 ann, no_helper_free, 19:00 ann", "07:00 cy, 19:00 ann"]
}

test "an evening moves, though the next one would then leave more room at another time" {
  var state = State {}
  state.hire(
    "ann",
    `{"days":["mon"],"from":"07:00","until":"22:00"},{"days":["tue"],"from":"19:15","until":"19:45"}`,
  )
  state.hire("bo", `{"days":["tue"],"from":"08:15","until":"08:45"}`)

  // Up to Thursday, each "pm" is 15 to 30 minutes earlier than the last.
  earlier = `{"from":"pm","to":"pm","overnight":true,"min_minutes":1380,"max_minutes":1395}`
  state.enter_edith(`"max_helpers":2,` + short_night.replace("]", ",{earlier}]"))
  _ = state.people.update("edith", it => it.visits[1].days = [:mon, :tue, :wed, :thu])
  state.book(on(1, "00:00"), [1, 2])
  expect [1, 2].map(day => state.edith_on(day)) == ["07:00 ann, 19:45 ann", "08:15 bo, 19:15 ann"]
}

test "an evening stays where it is, if the morning can be covered from there" {
  var state = State {}
  state.hire(
    "ann",
    `{"from":"19:00","until":"22:00"},{"days":["tue","wed"],"from":"07:00","until":"07:30"}`,
  )

  // For the sake of Wednesday's lunch, which nobody can make, "am" would be at 07:30 or later.
  lunch =
    `{"name":"lunch","care":"meal","minutes":30,"earliest":"12:00","latest":"12:00","days":["wed"]}`
  same_day = `{"from":"am","to":"lunch","max_minutes":240}`
  daily = `{"from":"am","to":"am","overnight":true,"max_minutes":1410}`
  state.enter_edith(
    `"max_helpers":1,` + short_night.replace("720", "780").replace("]", ",{same_day},{daily}]")
  )
  _ = state.people.update("edith", it => it.visits.push(json.decode<Need>(lunch)))
  state.book(on(1, "00:00"), [1, 2, 3])
  expect [1, 2].map(day => state.edith_on(day))
    == ["no_helper_free, 19:00 ann", "07:00 ann, 19:00 ann"]
}

test "a stranger gives back two visits, even if giving back just one would go over the limit" {
  limit = each(1, 2)
  var state = State {}
  state.hire("ann", "")
  state.hire("bo")
  state.enter_edith("\"max_helpers\":{limit},\"familiar\":[\"ann\"]")
  state.book(on(1, "00:00"), [1])
  state.hire("ann")
  state.book(on(1, "00:00"))
  expect state.edith_on(1) == "07:00 ann, 19:00 ann"
}

// "pm" leaves room for the next "am" only from 19:30 on.
const shorter_night = `"gaps":[{"from":"pm","to":"am","overnight":true,"max_minutes":660}]`
const at_seven = `{"from":"19:00","until":"19:30"}`

test "an evening goes ahead without room with a familiar helper, though a stranger could come later" {
  var state = State {}
  state.hire("ann", `{"from":"19:15","until":"19:45"}`)
  state.hire("bo", at_seven)
  state.enter_edith(`"max_helpers":2,"familiar":["bo"],` + shorter_night)
  state.book(on(1, "00:00"), [1])
  expect state.edith_on(1) == "no_helper_free, 19:00 bo"
}

test "an evening doesn't go ahead with a stand-in who would take the place of one who's needed later" {
  (limit, monday) = each((1, "no_helper_free, no_helper_free"), (2, "no_helper_free, 19:00 bo"))
  var state = State {}
  state.hire("ann", at_seven)
  state.hire("bo", at_seven.replace("}", `,"days":["mon"]}`))
  state.enter_edith("\"max_helpers\":{limit},\"familiar\":[\"ann\"],{shorter_night}")
  state.book(on(1, "00:00"), [1, 2])
  state.absences.put("flu", Absence {
    helper: "ann",
    from: on(1, "00:00").now,
    until: on(2, "00:00").now,
  })

  state.book(on(1, "00:00"))
  expect state.edith_on(1) == monday and state.edith_on(2).ends_with("19:00 ann")
}

test "an evening goes ahead with the one stand-in who can also take over from the helper they displace" {
  var state = State {}
  state.hire("ann", `{"days":["wed"],"from":"19:00","until":"22:00"}`)
  state.enter_edith(`"max_helpers":1,` + shorter_night)
  state.book(on(1, "00:00"), [1, 3])
  state.hire("bo", at_seven.replace("}", `,"days":["mon"]}`))
  state.hire(
    "cy",
    at_seven.replace("}", `,"days":["mon"]},{"days":["wed"],"from":"20:00","until":"22:00"}`),
  )
  state.book(on(1, "00:00"))
  expect [1, 3].map(day => state.edith_on(day))
    == ["no_helper_free, 19:00 cy", "no_helper_free, 20:00 cy"]
}

test "an evening that once went ahead doesn't go back there at the cost of a booked morning" {
  var state = State {}
  state.hire("ann", at_seven)
  state.hire("bo", `{"days":["tue"],"from":"07:00","until":"12:00"}`)
  state.enter_edith(`"max_helpers":2,` + shorter_night)
  for day in [1, 2] { state.book(on(1, "00:00"), [day]) }
  expect state.edith_on(2) == "no_time_between_visits, 19:00 ann"

  state.hire("ann", `{"from":"19:00","until":"22:00"}`)
  state.book(on(1, "00:00"))
  expect state.edith_on(1).ends_with("19:30 ann") and state.edith_on(2).starts_with("07:00 bo")

  state.hire("ann", at_seven)
  state.book(on(1, "00:00"))
  expect state.edith_on(1).ends_with("no_helper_free") and state.edith_on(2).starts_with("07:00 bo")
}

test "an evening that went ahead gets a familiar helper, or room again, but never a stranger for that" {
  (first, hired, from, until, expected) = each(
    ("bo", "ann", "19:00", "19:30", "19:00 ann"),
    ("bo", "cy", "20:00", "22:00", "20:00 cy"),
    ("ann", "ann", "19:00", "22:00", "19:30 ann"),
    ("ann", "cy", "20:00", "22:00", "19:15 ann"),
  )
  var state = State {}
  state.hire("ann", "")
  state.hire(first, `{"from":"19:15","until":"19:45"}`)
  state.enter_edith(`"max_helpers":1,"familiar":["ann"],` + shorter_night)
  state.book(on(1, "00:00"), [1])
  state.hire(hired, json.object().put("from", from).put("until", until).finish())
  for _ in 0..2 {
    state.book(on(1, "00:00"))
    expect state.edith_on(1) == "no_helper_free, {expected}"
  }
}

test "a stand-in has the evening that went ahead, though the morning could be booked without it" {
  var state = State {}
  for id in ["ann", "cy", "di"] { state.hire(id, at_seven) }
  state.hire("bo", `{"days":["tue"],"from":"07:00","until":"12:00"}`)
  state.enter_edith(`"max_helpers":4,"familiar":["ann","bo","cy","di"],` + shorter_night)
  _ = state.people.update("edith", it => it.visits[1].helpers = 2)
  state.hire("ann", "")
  for day in [1, 2] { state.book(on(1, "00:00"), [day]) }
  expect state.edith_on(1) == "no_helper_free, 19:00 cy+di"

  state.hire("ann", at_seven)
  state.hire("cy", "")
  state.book(on(1, "00:00"))
  expect state.edith_on(1) == "no_helper_free, 19:00 ann+di"
  expect state.edith_on(2).starts_with("no_time_between_visits")
}

test "an evening moves for a morning, though one of them then leaves no room for what isn't booked" {
  gap = each(
    `{"from":"am","to":"tea","overnight":true,"min_minutes":1920}`,
    `{"from":"pm","to":"tea","overnight":true,"min_minutes":1200}`,
  )
  var state = State {}
  state.hire("ann", `{"days":["mon"],"from":"19:00","until":"22:00"}`)
  state.hire("bo", `{"days":["tue"],"from":"08:30","until":"09:00"}`)
  state.enter_edith(`"max_helpers":2,` + short_night.replace("]", ",{gap}]"))
  tea = `{"name":"tea","care":"meal","minutes":30,"earliest":"16:00","latest":"16:00"}`
  _ = state.people.update("edith", it => it.visits.push(json.decode<Need>(tea)))
  for _ in 0..2 {
    state.book(on(1, "00:00"), [1, 2])
    expect state.edith_on(1).ends_with("20:00 ann") and state.edith_on(2).starts_with("08:30 bo")
  }
}

test "visits that are tied together are both made, though that leaves no room" {
  // Someone could come for just one of them at the time that leaves room.
  other_shift = each(`{"from":"07:30","until":"08:00"}`, `{"from":"19:30","until":"20:00"}`)
  var state = State {}
  state.hire("ann", `{"from":"07:00","until":"07:30"},` + at_seven + ",{other_shift}")
  tied = `{"from":"am","to":"pm","min_minutes":690,"max_minutes":690}`
  state.enter_edith(`"max_helpers":1,` + shorter_night.replace("]", ",{tied}]"))
  _ = state.people.update("edith", it => it.visits[1].days = [:mon])
  for _ in 0..2 {
    state.book(on(1, "00:00"), [1])
    expect state.edith_on(1) == "07:00 ann, 19:00 ann"
  }
}

test "someone else's visit moves, so that an evening can go ahead" {
  var state = State {}
  state.hire("ann", at_seven + `,{"from":"22:00","until":"22:30"}`)
  state.enter_one_visit("frank", "tea", "19:00", "22:00")
  state.book(on(1, "00:00"), [1])
  state.enter_edith(`"max_helpers":1,` + shorter_night)
  state.book(on(1, "00:00"))
  expect state.edith_on(1) == "no_helper_free, 19:00 ann"
    and state.visits_on("frank", 1) == "22:00 ann"
}

test "a stranger hands back an evening that went ahead, at another start that leaves no room" {
  var state = State {}
  state.hire("ann", "")
  state.hire("bo", `{"from":"07:00","until":"08:00"},{"from":"19:15","until":"19:45"}`)
  state.enter_edith(`"max_helpers":1,"familiar":["ann"],` + shorter_night)
  state.book(on(1, "00:00"), [1])
  expect state.edith_on(1) == "07:00 bo, 19:15 bo"
  state.hire("ann", `{"from":"07:00","until":"08:00"},` + at_seven)
  state.book(on(1, "00:00"))
  expect state.edith_on(1) == "07:00 ann, 19:00 ann"
}

test "an evening goes ahead, though its helper's visit after midnight then has to be later" {
  var state = State {}
  state.hire("ann", `{"from":"00:00","until":"02:00"}`)
  state.enter_one_visit("frank", "night", "00:00", "01:00")
  _ = state.people.update("frank", it => it.travel_minutes = 240)
  state.book(on(1, "12:00"), [1, 2])
  state.hire("ann", `{"from":"20:15","until":"20:45"},{"from":"00:00","until":"02:00"}`)
  state.enter_edith(`"max_helpers":1,` + shorter_night.replace("660", "570"))
  state.book(on(1, "12:00"))
  expect state.edith_on(1) == "too_late, 20:15 ann" and state.visits_on("frank", 2) == "00:45 ann"
}

fn State.edith_is_away(edit self, day: Int, from: Str, until: Str) {
  stay = Stay { from: on(day, from).now, until: on(day, until).now }
  @stays.put(("edith", "{day} {from}"), stay)
}

test "an evening leaves room for a start that's clear of tomorrow's stay, on either side of it" {
  (from, expected) = each(("19:00", "19:00 ann"), ("19:01", "20:40 ann"))
  var state = State {}
  state.hire("ann", "\{\"from\":\"{from}\",\"until\":\"24:00\"}")
  state.enter_edith(
    `"max_helpers":1,"gaps":[{"from":"pm","to":"am","overnight":true,"min_minutes":690,"max_minutes":700}]`
  )
  state.edith_is_away(2, "07:30", "08:50")
  state.book(on(1, "00:00"), [1])
  expect state.edith_on(1) == "no_helper_free, {expected}"
}

test "an evening goes ahead between two runs of starts with room, and leaves once it can" {
  var state = State {}
  state.hire("ann", `{"from":"20:00","until":"20:30"}`)
  state.enter_edith(
    `"max_helpers":1,"gaps":[{"from":"pm","to":"am","overnight":true,"min_minutes":690,"max_minutes":700}]`
  )
  state.edith_is_away(2, "07:30", "08:50")
  state.book(on(1, "00:00"), [1])
  expect state.edith_on(1) == "no_helper_free, 20:00 ann"
  state.hire("ann", `{"from":"20:00","until":"22:00"}`)
  state.book(on(1, "00:00"))
  expect state.edith_on(1) == "no_helper_free, 20:40 ann"
}

test "an evening still leaves room for the morning, if a stay leaves tomorrow no timetable" {
  var state = State {}
  state.hire("ann")
  night = `{"from":"pm","to":"am","overnight":true,"max_minutes":660}`
  state.enter_edith(
    "\"max_helpers\":1,\"gaps\":[{night},\{\"from\":\"am\",\"to\":\"pm\",\"min_minutes\":660}]"
  )
  state.edith_is_away(2, "00:00", "08:30")
  state.edith_is_away(2, "19:30", "23:00")
  state.book(on(1, "00:00"), [1])
  expect state.edith_on(1) == "07:00 ann, 21:00 ann"
  state.book(on(1, "00:00"), [2])
  expect state.edith_on(2) == "08:30 ann, no_time_between_visits"
}

test "an evening stays for a pinned morning, though a stay leaves the next visit no time after it" {
  var state = State {}
  state.hire("ann")
  night = `{"from":"pm","to":"am","overnight":true,"min_minutes":690,"max_minutes":690}`
  day = `{"from":"am","to":"pm","max_minutes":720}`
  state.enter_edith("\"max_helpers\":1,\"gaps\":[{night},{day}]")
  state.book(on(1, "00:00"), [1, 2])
  state.edit_visit("edith", march(2), "am", it => it.pinned_start = on(2, "07:00").now)
  state.edith_is_away(2, "12:00", "20:00")
  state.book(on(1, "00:00"))
  expect [1, 2].map(it => state.edith_on(it))
    == ["07:00 ann, 19:00 ann", "07:00 ann, no_time_between_visits"]
}

test "a gap to a cancelled visit lapses, and so does the room that it needed" {
  var state = State {}
  night = `{"from":"pm","to":"am","overnight":true,"min_minutes":660}`
  state.hire("ann", `{"from":"21:00","until":"22:00"}`)
  state.enter_edith(
    "\"max_helpers\":1,\"gaps\":[{night},\{\"from\":\"am\",\"to\":\"pm\",\"min_minutes\":780}]"
  )
  state.call_offs.put(("edith", march(2), "pm"), Moment.epoch())
  state.book(on(1, "00:00"), [1])
  expect state.edith_on(1) == "no_helper_free, 21:00 ann"
  expect state.day_of("edith", march(1)).visits.all(it => not it.leaves_no_room)
}

test "a visit that has only past starts left by a stay is too late, and not cancelled" {
  var state = State {}
  state.hire("ann")
  state.enter_edith(`"max_helpers":1`)
  state.edith_is_away(1, "07:30", "12:00")
  state.book(on(1, "07:00"), [1])
  expect state.edith_on(1) == "too_late, 19:00 ann"
}

// A visit of 30 minutes.
fn meal(name: Str, earliest: Str, latest: Str, usual: Str? = none) -> Need {
  Need {
    name,
    care: :meal,
    minutes: 30,
    earliest: ClockTime.read(earliest) else panic("that's a time"),
    latest: ClockTime.read(latest) else panic("that's a time"),
    usual: usual.map(it => ClockTime.read(it) else panic("that's a time")),
  }
}

fn breakfast(usual: Str? = none) -> Need { meal("breakfast", "07:00", "09:30", usual) }

fn lunch(usual: Str? = none) -> Need { meal("lunch", "12:00", "13:00", usual) }

fn before_lunch(min_minutes: Int, max_minutes: Int) -> Gap {
  Gap { from: "breakfast", to: "lunch", min_minutes, max_minutes }
}

fn shift(from: Str, until: Str) -> Text {
  json.object().put("from", from).put("until", until).finish()
}

// They know each helper who has been hired so far.
fn State.enter(edit self, id: Str, visits: [Need], gaps: [Gap] = [], max_helpers: Int = 3) {
  familiar = @helpers.all().keys()
  @people.put(id, Person { name: id, max_helpers, familiar, visits: copy visits, gaps: copy gaps })
}

test "a new visit with no gap to another keeps out of its usual time" {
  var state = State {}
  state.hire("ann")
  state.enter("edith", [breakfast("08:00"), meal("pills", "07:45", "09:00")])
  state.book(on(1, "00:00"), [1])
  expect state.edith_on(1) == "08:00 ann, 08:30 ann"
}

test "a new visit leaves as much room as it can, and takes another familiar helper for that" {
  for (knows_bo, expected) in [(false, "07:40 ann, 12:40 ann"), (true, "08:00 bo, 13:00 ann")] {
    var state = State {}
    state.hire("ann", "{shift("06:00", "08:10")},{shift("12:00", "14:00")}")
    if knows_bo { state.hire("bo", shift("06:00", "10:00")) }
    state.enter("edith", [breakfast(), lunch("13:00")], [before_lunch(180, 270)])
    state.hire("cy")
    state.book(on(1, "00:00"), [1])
    expect state.edith_on(1) == expected
  }
}

test "a usual time costs another new visit neither its cover nor its familiar helper" {
  (has_stranger, usual) = (each(false, true), each(("09:00", "12:00"), ("08:30", "13:00")))
  var state = State {}
  state.hire("ann", shift("06:00", "12:30"))
  state.enter("edith", [breakfast(usual.0), lunch(usual.1)], [before_lunch(180, 180)])
  if has_stranger { state.hire("bo") }
  state.book(on(1, "00:00"), [1])
  expect state.edith_on(1) == "08:30 ann, 12:00 ann"
}

test "a new visit leaves a place in the limit for the helper who can keep a usual time" {
  var state = State {}
  state.hire("ann", shift("06:00", "12:30"))
  state.hire("bo")
  state.enter("edith", [breakfast(), lunch("12:45")], max_helpers: 1)
  state.book(on(1, "00:00"), [1])
  expect state.edith_on(1) == "07:00 bo, 12:45 bo"
}

test "of two usual times that clash, one that can be kept goes first, and then the earlier" {
  for (from, expected) in [("06:00", "07:30 ann, 12:30 ann"), ("07:40", "08:00 ann, 13:00 ann")] {
    var state = State {}
    state.hire("ann", shift(from, "23:00"))
    state.enter("edith", [breakfast("07:30"), lunch("13:00")], [before_lunch(180, 270)])
    state.book(on(1, "00:00"), [1])
    expect state.edith_on(1) == expected
  }
}

test "someone else's new visit isn't placed to suit a usual time" {
  var state = State {}
  state.hire("ann")
  state.enter("edith", [breakfast(), lunch("12:15")])
  state.enter("frank", [meal("lunch", "12:00", "12:59")])
  state.book(on(1, "00:00"), [1])
  expect state.visits_on("frank", 1) == "12:00 ann"
  expect state.edith_on(1) == "07:00 ann, 12:45 ann"
}

test "a usual time is on the agency's own clock, on the day that it changes" {
  calendar = on(27, "00:00", tzdata.load("Europe/Berlin") else panic("that's a zone"))
  var state = State {}
  state.hire("ann")
  state.enter("edith", [meal("pills", "01:00", "04:00", "02:30"), breakfast("08:00")])
  state.book(calendar, [27, 28])
  expect state.edith_on(27, calendar) == "02:30 ann, 08:00 ann"
  expect state.edith_on(28, calendar) == "03:00 ann, 08:00 ann"
}

fn bed(usual: Str? = none) -> Need { meal("bed", "19:00", "21:30", usual) }

fn night(min_minutes: Int, max_minutes: Int) -> Gap {
  Gap { from: "bed", to: "breakfast", overnight: true, min_minutes, max_minutes }
}

test "tomorrow's booked breakfast doesn't move for a usual bedtime" {
  for (days, expected) in [([2, 1], "19:30 ann"), ([1, 2], "21:00 ann")] {
    var state = State {}
    state.hire("ann")
    state.enter("edith", [breakfast(), bed("21:00")], [night(660, 780)])
    for day in days { state.book(on(1, "00:00"), [day]) }
    expect state.edith_on(1) == "07:00 ann, {expected}"
    expect state.edith_on(2).starts_with(if days[0] == 2 { "07:00" } else { "08:30" })
  }
}

test "a bedtime has its usual time, if tomorrow's breakfast has to move anyway" {
  var state = State {}
  state.hire("ann", shift("06:00", "21:00"))
  state.enter("edith", [breakfast("09:00"), bed("20:00")], [night(0, 660)])
  for day in [2, 1] { state.book(on(1, "00:00"), [day]) }
  expect state.edith_on(1) == "09:00 ann, 20:00 ann" and state.edith_on(2) == "07:30 ann, 20:00 ann"
}

test "but then that breakfast moves no further for it" {
  var state = State {}
  state.hire("ann", "{shift("06:00", "08:30")},{shift("20:00", "23:00")}")
  state.enter("edith", [breakfast(), bed("21:00")], [night(660, 780)])
  for day in [2, 1] { state.book(on(1, "00:00"), [day]) }
  expect state.edith_on(1) == "07:00 ann, 20:00 ann" and state.edith_on(2).starts_with("07:30 ann")
}

test "a bedtime isn't placed to suit tomorrow's usual breakfast, and leaves room for any" {
  var state = State {}
  state.hire("ann")
  state.enter("edith", [breakfast("08:00"), bed(each<Str?>(none, "19:00"))], [night(0, 660)])
  state.book(on(1, "00:00"), [1, 2])
  expect state.edith_on(1) == "08:00 ann, 19:30 ann" and state.edith_on(2) == "07:00 ann, 19:30 ann"
}

test "a usual time doesn't take the last place in the limit from a later day's helper" {
  for (max_helpers, expected) in [(1, "08:20 ann"), (2, "08:00 bo")] {
    var state = State {}
    state.hire("ann", shift("08:20", "23:00"))
    state.hire("bo", `{"days":["mon"],"from":"06:00","until":"23:00"}`)
    state.enter("edith", [breakfast("08:00")], max_helpers: max_helpers)
    for day in [2, 1] { state.book(on(1, "00:00"), [day]) }
    expect state.edith_on(1) == expected and state.edith_on(2) == "08:20 ann"
  }
}

test "a usual time doesn't make a helper late for a visit that's booked after midnight" {
  for (knows_bo, expected) in [(false, "23:15 ann"), (true, "23:30 bo")] {
    var state = State {}
    state.hire("ann")
    state.enter("frank", [Need { ..meal("pills", "00:00", "01:00"), days: [:tue] }])
    if knows_bo { state.hire("bo") }
    state.enter("edith", [meal("bed", "22:00", "23:30", "23:30")])
    for day in [2, 1] { state.book(on(1, "00:00"), [day]) }
    expect state.edith_on(1) == expected and state.visits_on("frank", 2) == "00:00 ann"
  }
}

test "a booked visit moves to cover a new one, and no further for its usual time" {
  var state = State {}
  state.hire("ann")
  state.enter("frank", [meal("pills", "07:30", "08:30")])
  state.book(on(1, "00:00"), [1])
  state.enter("edith", [meal("breakfast", "07:00", "07:30", "07:30")])
  state.book(on(1, "00:00"))
  expect state.edith_on(1) == "07:00 ann" and state.visits_on("frank", 1) == "07:45 ann"
}

test "a visit that another had to move for is then as near to its usual time as it can be" {
  var state = State {}
  state.hire("ann", shift("06:00", "09:30"))
  state.enter("frank", [Need { ..meal("bath", "07:00", "09:00"), minutes: 120 }])
  state.book(on(1, "00:00"), [1])
  state.hire("bo", shift("09:00", "11:00"))
  state.enter("edith", [meal("breakfast", "07:00", "08:15", "08:00")])
  state.book(on(1, "00:00"))
  expect state.edith_on(1) == "08:00 ann" and state.visits_on("frank", 1) == "09:00 bo"
}

test "new visits move together to a usual time, after one that was promised has found its start" {
  var state = State {}
  state.hire("ann")
  state.enter("edith", [bed()])
  state.book(on(1, "00:00"), [1])
  later = meal("bed", "20:00", "21:30", "21:00")
  state.enter("edith", [breakfast(), lunch("13:00"), later], [before_lunch(180, 270)])
  state.book(on(1, "00:00"))
  expect state.edith_on(1) == "08:00 ann, 13:00 ann, 20:00 ann"
}

test "an evening moves to cover a morning, and no further for its usual time" {
  var state = State {}
  state.hire("ann", shift("08:00", "23:00"))
  state.enter(
    "edith",
    [breakfast("09:00"), lunch("13:00"), bed()],
    [night(0, 660), before_lunch(180, 270)],
  )
  state.book(on(1, "00:00"), [1, 2])
  expect state.edith_on(1) == "09:00 ann, 13:00 ann, 20:30 ann"
  expect state.edith_on(2) == "08:00 ann, 13:00 ann, 19:30 ann"
}

test "a visit that goes ahead without room has its usual time" {
  var state = State {}
  state.hire("ann", shift("06:00", "19:45"))
  state.enter("edith", [breakfast(), bed("19:05")], [night(0, 660)])
  state.book(on(1, "00:00"), [1])
  expect state.edith_on(1) == "07:00 ann, 19:05 ann"
}

test "a usual time doesn't give way to a visit that nobody can make" {
  var state = State {}
  state.hire("ann", shift("06:00", "10:00"))
  state.enter("edith", [breakfast("07:00"), lunch()], [before_lunch(180, 240)])
  state.book(on(1, "00:00"), [1])
  expect state.edith_on(1) == "07:00 ann, no_helper_free"
}
