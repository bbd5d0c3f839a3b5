// These tests break each rule in `State.rules` on purpose. The routes never do, so nothing else
// would notice if a rule were weakened or removed.
import json
import settings
import zone { Zone }
import ./schedule { DayVisit, Staffing }
import ./spacing { Window }

with settings.Given = settings.give(Zone.new_utc())

const monday = Date { year: 2027, month: 3, day: 1 }
const tuesday = Date { year: 2027, month: 3, day: 2 }
const ann = Helper { name: "Ann", skills: [], shifts: [] }

// "b" is 60 to 90 minutes after "a", and the next day's "a" is at most 1,320 after "b".
fn edith() -> Person {
  same_day = `{"from":"a","to":"b","min_minutes":60,"max_minutes":90}`
  overnight = `{"from":"b","to":"a","overnight":true,"max_minutes":1320}`
  json.decode<Person>(
    "\{\"name\":\"Edith\",\"max_helpers\":1,\"visits\":[],\"gaps\":[{same_day},{overnight}]}"
  )
}

fn book(edit state: State, date: Date, a: Minutes, b: Minutes) {
  visits = [("a", a), ("b", b)].map(((name, start)) => DayVisit {
    name,
    care: :meal,
    minutes: 30,
    team_size: 1,
    window: Window.at(start),
    cover: :booked(Staffing { start, helpers: ["ann"] }),
  })

  state.visits.put(("edith", date), PersonDay { visits })
}

// Returns whether the rules let someone with this role make the edit.
fn is_allowed(role: Int, make_edit: fn(edit State)) -> Bool {
  var before = State {}
  before.people.put("edith", edith())
  book(edit before, monday, 0, 100)
  book(edit before, tuesday, 1440, 1540)

  // The visits' times count from 1970, and none is under way a day before that.
  var after = copy before, tx = saved_state.fake_tx("someone", Moment.epoch() - 24h, role: role)
  make_edit(edit after)
  saved_state.run_rules(before, after, edit tx)
  tx.broken_rule is none
}

test "only coordinators change the records" {
  role = each(0, coordinator_role)
  table_number = each(0..9)
  expect (role == coordinator_role) == is_allowed(role, state => match table_number {
    0 => state.helpers.put("ann", ann)
    1 => state.people.put("frank", edith())
    2 => state.relatives.put(("edith", "someone"), Moment.epoch())
    3 => state.helper_accounts.put(("ann", "someone"), Moment.epoch())
    4 => state.absences.put("flu", Absence { helper: "ann", from: 0, until: 1 })
    5 => state.booked_days.put(day_before(monday), Moment.epoch())
    6 => state.call_offs.put(("edith", tuesday, "a"), Moment.epoch())
    7 => state.stays.put(("edith", "hip"), Stay { from: 0, until: none })
    else => state.visits.remove(("edith", monday))
  })
}

test "no change to a booking breaks a gap" {
  expect [89, 90, 120, 121].map(b => is_allowed(1, state => book(edit state, monday, 0, b)))
    == [false, true, true, false]
  expect not is_allowed(1, state => book(edit state, monday, -20, 89))
  expect is_allowed(1, state => book(edit state, tuesday, 1450, 1540))
  expect not is_allowed(1, state => book(edit state, tuesday, 1451, 1550))
}

test "nor does a longer visit with the same start" {
  minutes = each(40, 41)
  expect (minutes == 40) == is_allowed(1, state => {
    _ = state.visits.update(("edith", monday), day => day.visits[0].minutes = minutes)
  })
}

test "the numbers of helpers and of people are limited" {
  extra = each(0, 1)
  person = edith()
  expect (extra == 0)
    == is_allowed(1, state => for i in 0..max_helpers + extra { state.helpers.put("{i}", ann) })
  expect (extra == 0)
    == is_allowed(1, state => for i in 1..max_people + extra { state.people.put("{i}", person) })
}
