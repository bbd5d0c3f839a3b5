// These tests put a sound week wrong in one way each, and expect the store to refuse it. The routes
// never do that, so nothing else would notice if a check were weakened.
import json
import settings
import zone { Zone }
import server/saved_state
import ./calendar { ClockTime }
import ./schedule { Cover, PersonDay, Staffing }
import ./state { coordinator_role }

with settings.Given = settings.give(Zone.new_utc())

const monday = Date { year: 2027, month: 3, day: 1 }
const tuesday = Date { year: 2027, month: 3, day: 2 }

fn clock(text: Str) -> ClockTime { ClockTime.read(text) else panic("that's a time") }

fn at(date: Date, text: Str) -> Minutes { date.day_number() * 1440 + clock(text).minutes }

fn State.book(edit self, person: Str, date: Date, start: Str, helper: Str) {
  visit = DayVisit {
    name: "meal",
    care: :meal,
    minutes: 30,
    team_size: 1,
    window: spacing.Window { earliest: at(date, "00:00"), latest: at(date, "23:30") },
    travel_minutes: 15,
    cover: :booked(Staffing { start: at(date, start), helpers: [helper] }),
  }

  @visits.put((person, date), PersonDay { visits: [visit] })
}

// On both days, Ann goes to Edith at 10:00, and to Frank at 12:00. Each may meet one helper.
fn sound_week() -> State {
  helper = `{"name":"helper","skills":["meal"],"shifts":[{"from":"00:00","until":"24:00"}]}`
  meal = `{"name":"meal","care":"meal","minutes":30,"earliest":"00:00","latest":"23:30"}`
  var state = State {}
  for id in ["ann", "bo"] { state.helpers.put(id, json.decode<Helper>(helper)) }
  for (id, start) in [("edith", "10:00"), ("frank", "12:00")] {
    state.people.put(
      id,
      json.decode<Person>("\{\"name\":\"{id}\",\"max_helpers\":1,\"visits\":[{meal}]}"),
    )
    for date in [monday, tuesday] {
      state.booked_days.put(date, Moment.epoch())
      state.book(id, date, start, "ann")
    }
  }

  state
}

// Returns the name of the rule that refuses the edit, or "" if it's saved.
fn refusal(make_edit: fn(edit State), now: Minutes = at(monday, "00:00")) -> Text {
  before = sound_week()
  var after = copy before
  var tx = saved_state.fake_tx("kim", Moment.from_ms(now * 60_000), role: coordinator_role)
  make_edit(edit after)
  saved_state.run_rules(before, after, edit tx)
  if tx.broken_rule is some(rule) { "{rule.text()}" } else { "" }
}

fn State.change_edith(edit self, change: fn(edit Person)) { _ = @people.update("edith", change) }

fn State.change_ann(edit self, change: fn(edit Helper)) { _ = @helpers.update("ann", change) }

test "no visit vanishes, and none is left out" {
  case = each(0..4)
  expect refusal(state => match case {
    0 => state.visits.remove(("edith", tuesday))
    1 => _ = state.visits.update(("edith", tuesday), day => day.visits.push(copy day.visits[0]))
    2 => state.booked_days.put(Date { ..tuesday, day: 3 }, Moment.epoch())
    else => state.people.put("gus", state.person("edith"))
  }) == "each visit of a booked day is listed"
}

test "a visit follows its person's plan and its pin" {
  case = each(0..9)
  expect refusal(state => match case {
    0 => state.change_edith(it => it.visits.clear())
    1 => state.change_edith(it => it.visits[0].days = [:mon])
    2 => state.change_edith(it => it.visits[0].care = :bathing)
    3 => state.change_edith(it => it.visits[0].minutes = 29)
    4 => state.change_edith(it => it.visits[0].helpers = 2)
    5 => state.change_edith(it => it.visits[0].earliest = clock("10:01"))
    6 => state.change_edith(it => it.visits[0].latest = clock("09:59"))
    7 => state.change_edith(it => it.travel_minutes = 16)
    else => _ = state.visits.update(
      ("edith", tuesday),
      day => day.visits[0].pinned_start = at(tuesday, "10:01"),
    )
  }) == "each visit is as its person's plan says"
}

test "the limit counts the whole week, whichever day changes" {
  date = each(monday, tuesday)
  expect refusal(state => state.book("edith", date, "10:00", "bo"))
    == "nobody meets more helpers than their limit"
  expect refusal(state => {
    state.book("edith", date, "10:00", "bo")
    state.change_edith(it => it.max_helpers = 2)
  }) == ""
}

test "a new gap has to be kept by the booked visits, unless both have begun" {
  (min_minutes, now, expected) = each(
    (1410, at(monday, "00:00"), ""),
    (1411, at(monday, "00:00"), "every gap is kept"),
    (1411, at(tuesday, "09:45"), "every gap is kept"),
    (1411, at(tuesday, "09:46"), ""),
  )
  gap = care.Gap { from: "meal", to: "meal", min_minutes, overnight: true }
  expect refusal(state => state.change_edith(it => it.gaps = [gap]), now) == expected
}

const cannot_come = "a booked helper is qualified, on shift and not absent"

test "nobody is booked during an absence" {
  (from, until, expected) = each(
    ("09:00", "10:00", ""),
    ("09:00", "10:01", cannot_come),
    ("10:29", "11:00", cannot_come),
    ("10:30", "12:00", ""),
  )
  absence = Absence { helper: "ann", from: at(tuesday, from), until: at(tuesday, until) }
  now = each(at(monday, "00:00"), at(tuesday, "23:59"))
  expect refusal(state => state.absences.put("flu", absence), now) == expected
}

test "nobody is booked off shift" {
  (shifts, expected) = each(
    (`{"from":"10:00","until":"12:30"}`, ""),
    (`{"from":"10:01","until":"12:30"}`, cannot_come),
    (`{"from":"10:00","until":"12:29"}`, cannot_come),
    (`{"from":"10:00","until":"12:30","days":["mon"]}`, cannot_come),
    (`{"from":"10:15","until":"12:30"},{"from":"10:00","until":"10:15"}`, ""),
    (`{"from":"10:16","until":"12:30"},{"from":"10:00","until":"10:15"}`, cannot_come),
  )
  ann = json.decode<Helper>("\{\"name\":\"Ann\",\"skills\":[\"meal\"],\"shifts\":[{shifts}]}")
  expect refusal(state => state.helpers.put("ann", ann)) == expected
}

test "nobody is booked without the skill, unless the visit is under way" {
  (now, expected) = each(("11:45", cannot_come), ("11:46", ""))
  expect refusal(state => state.change_ann(it => it.skills = [:bathing]), at(tuesday, now))
    == expected
}

const double_booked = "no helper is in two places at once"

test "a helper has time to get from one home to the next" {
  (start, expected) = each(
    ("11:15", ""),
    ("11:16", double_booked),
    ("12:00", double_booked),
    ("12:44", double_booked),
    ("12:45", ""),
  )
  expect refusal(state => state.book("edith", tuesday, start, "ann")) == expected
}

test "and so they have across midnight" {
  (start, expected) = each(("00:14", double_booked), ("00:15", ""))
  expect refusal(state => {
    state.book("edith", monday, "23:30", "ann")
    state.book("frank", tuesday, start, "ann")
  }) == expected
}

const past = "what's under way or over stays as it was"

test "a visit stays once its helper has to set out, and none is booked too late for that" {
  (start, now, expected) = each(
    ("11:00", "09:45", ""),
    ("11:00", "09:46", past),
    ("09:00", "08:45", ""),
    ("09:00", "08:46", past),
  )
  expect refusal(state => state.book("edith", tuesday, start, "ann"), at(tuesday, now)) == expected
}

test "a shorter journey doesn't free a visit that's under way" {
  expect refusal(state => {
    state.change_edith(it => it.travel_minutes = 0)
    state.book("edith", tuesday, "11:00", "ann")
  }, at(tuesday, "09:46")) == past
}

test "a helper sets out before midnight for a visit just after it" {
  (now, expected) = each(("23:45", ""), ("23:46", past))
  expect refusal(state => state.book("edith", tuesday, "00:00", "ann"), at(monday, now)) == expected
}

test "a visit that an absent helper never made may be booked again that day, but not afterward" {
  (now, expected) = each((at(monday, "10:30"), ""), (at(tuesday, "00:00"), past))
  absence = Absence { helper: "ann", from: at(monday, "10:00"), until: at(monday, "10:30") }
  expect refusal(state => {
    state.absences.put("flu", absence)
    state.book("edith", monday, "11:00", "ann")
  }, now) == expected
}

test "a person's past goes only with them, and nobody else has visits" {
  now = at(tuesday, "12:00")
  expect refusal(state => state.remove_person("edith"), now) == ""
  expect refusal(state => state.visits.remove(("edith", monday)), now) == past
  expect refusal(state => state.book("gus", tuesday, "15:00", "ann"), now) == past
}

const not_wanted = "nobody is booked for a stay or a call-off"
const wrongly_cancelled = "just the visits that can't be had are cancelled"

fn State.edith_is_away(edit self, from: Str, until: Str?) {
  stay = Stay { from: at(tuesday, from), until: until.map(it => at(tuesday, it)) }
  @stays.put(("edith", from), stay)
}

test "nobody is booked during a stay, unless they have set out" {
  (from, until, now, expected) = each<(Str, Str?, Str, Str)>(
    ("09:00", "10:00", "09:45", ""),
    ("09:00", "10:01", "09:45", not_wanted),
    ("10:29", none, "09:45", not_wanted),
    ("10:30", none, "09:45", ""),
    ("09:00", none, "09:46", ""),
  )
  expect refusal(state => state.edith_is_away(from, until), at(tuesday, now)) == expected
}

test "nobody is booked for a visit that's called off" {
  expect refusal(state => state.call_offs.put(("edith", tuesday, "meal"), Moment.epoch()))
    == not_wanted
}

test "a visit is cancelled just if it's called off or has no start, and says which" {
  (is_called_off, home_until) = (each(false, true), each("12:29", "12:30"))
  covers: List<Cover> = [:uncovered(:no_helper_free), :cancelled(:away), :cancelled(:called_off)]
  right = if is_called_off { 2 } else if home_until == "12:29" { 1 } else { 0 }
  for i, cover in covers {
    expect refusal(state => {
      if is_called_off {
        state.call_offs.put(("edith", tuesday, "meal"), Moment.epoch())
      }

      state.edith_is_away("00:00", "12:00")
      state.edith_is_away(home_until, none)
      state.edit_visit("edith", tuesday, "meal", it => it.cover = cover)
    }) == if i == right { "" } else { wrongly_cancelled }
  }
}

test "a usual time is inside its visit's window" {
  (usual, expected) = each(("23:30", ""), ("23:31", "a usual time is inside its visit's window"))
  expect refusal(state => state.change_edith(it => it.visits[0].usual = clock(usual))) == expected
}
