// These tests run the real server on a simulated network, disk and clock. Each begins on Monday
// 2027-03-01, just after 09:00 UTC.
import json
import tasks
import server/access_test { Customer }
import server/request_search
import server/scenarios { Reply, TestClient, anonymous, as_user, kill, start, wait }
import server/two_worlds

with scenarios

const admin_settings: List<Text> = ["ADMIN_NAME=admin", "ADMIN_PASSWORD=admin password"]

fn with_server(scene: fn()) { scenarios.run(main, settings: admin_settings, scene) }

fn log_in(name: Str) -> TestClient {
  as_user(name)
    .with_login(anonymous().post("/login", "name={name}&password={name}+password", :form))
}

fn sign_up(name: Str) -> TestClient {
  as_user(name).with_login(anonymous().post("/join", "name={name}&password={name}+password", :form))
}

// A helper who can do everything, and works these hours every day.
fn helper_json(name: Str, from: Str = "06:00", until: Str = "23:00") -> Text {
  shifts = "[\{\"from\":\"{from}\",\"until\":\"{until}\"}]"
  "\{\"name\":\"{name}\",\"skills\":[\"meal\",\"bathing\",\"bedtime\"],\"shifts\":{shifts}}"
}

fn add_helper(admin: TestClient, name: Str, from: Str = "06:00", until: Str = "23:00") -> Text {
  admin.post("/helpers", helper_json(name, from, until)).text_at("id")
}

test "a coordinator enters and edits a helper, who outlasts a crash" {
  with_server(() => {
    admin = log_in("admin")
    ann = add_helper(admin, "Ann")
    expect admin.put("/helpers/{ann}", helper_json("Ann Lee")).status() == 200
    expect admin.put("/helpers/nobody", helper_json("Bo")).status() == 404
    expect admin.post("/helpers", helper_json("Bo", "12:00", "11:00")).status() == 400

    kill()
    start([])
    listed = admin.get("/helpers")
    expect listed.int_at("helpers.size") == 1 and listed.text_at("helpers.0.name") == "Ann Lee"
    expect sign_up("eve").get("/helpers").status() == 403
  })
}

// Lunch starts between 12:00 and 13:00, three to four hours after breakfast has ended.
const two_meals = """
  "visits": [
    \{"name": "breakfast", "care": "meal", "minutes": 30, "earliest": "07:00", "latest": "09:00"},
    \{"name": "lunch", "care": "meal", "minutes": 30, "earliest": "12:00", "latest": "13:00"}
  ],
  "gaps": [\{"from": "breakfast", "to": "lunch", "min_minutes": 180, "max_minutes": 240}]
  """

fn person_json(name: Str, plan: Str, familiar: [Text] = [], max_helpers: Int = 4) -> Text {
  "\{\"name\":\"{name}\",\"max_helpers\":{max_helpers},\"familiar\":{json.encode(familiar)},{plan}}"
}

fn add_person(
  admin: TestClient,
  name: Str,
  plan: Str,
  familiar: [Text] = [],
  max_helpers: Int = 4,
) -> Text {
  admin.post("/people", person_json(name, plan, familiar, max_helpers)).text_at("id")
}

test "a coordinator enters, edits and removes a person" {
  with_server(() => {
    admin = log_in("admin")
    edith = add_person(admin, "Edith", two_meals)
    expect admin.put("/people/{edith}", person_json("Edith Ray", two_meals)).status() == 200
    expect admin.get("/people").text_at("people.0.name") == "Edith Ray"
    expect admin.get("/people/{edith}").int_at("gaps.0.max_minutes") == 240
    expect admin.delete("/people/{edith}").status() == 200
    expect admin.get("/people/{edith}").status() == 404
  })
}

// Lunch takes 30 minutes, so it would be half an hour later every day.
const later_each_day = `{"from": "lunch", "to": "lunch", "overnight": true, "min_minutes": 1440},`

test "a plan that could never be booked is refused" {
  with_server(() => {
    admin = log_in("admin")
    for (was, now, code) in [
      (`"name": "lunch"`, `"name": "breakfast"`, "repeated_visit_name"),
      (`"to": "lunch"`, `"to": "tea"`, "gap_names_unknown_visit"),
      (`"latest": "09:00"`, `"latest": "07:29"`, "gaps_cannot_be_kept"),
      (`"to": "lunch"`, `"to": "lunch", "overnight": true`, "gaps_cannot_be_kept"),
      (`"gaps": [`, `"gaps": [` + later_each_day, "gaps_cannot_be_kept"),
      (`"latest": "13:00"`, `"latest": "23:31"`, "must end by midnight"),
      (`"max_minutes": 240`, `"max_minutes": 179`, "less than its minimum"),
    ] {
      reply = admin.post("/people", person_json("Edith", two_meals.replace(was, now)))
      expect reply.status() == 400 and reply.contains(code)
    }

    expect admin.post("/people", person_json("Edith", two_meals, ["nobody"]))
      .contains("unknown_helper")
    expect admin.get("/people").int_at("people.size") == 0
  })
}

const tuesday = "2027-03-02"

// The booked visits of a report in a line, such as "lunch 12:00 Ann+Bo".
fn booked(reply: Reply) -> Text {
  List
    .filled_by(reply.int_at("booked.size"), i => {
      helpers = List.filled_by(
        reply.int_at("booked.{i}.helpers.size"),
        j => reply.text_at("booked.{i}.helpers.{j}.name"),
      )
      "{reply.text_at("booked.{i}.visit")} {reply.text_at("booked.{i}.start")} {helpers.sorted().join("+")}"
    })
    .join(", ")
}

fn uncovered(reply: Reply) -> Text {
  List
    .filled_by(reply.int_at("uncovered.size"), i => {
      "{reply.text_at("uncovered.{i}.visit")} {reply.text_at("uncovered.{i}.reason")}"
    })
    .join(", ")
}

test "a day is booked with the familiar helper, and booking it again changes nothing" {
  with_server(() => {
    admin = log_in("admin")
    _ = add_helper(admin, "Ann")
    bo = add_helper(admin, "Bo")
    _ = add_person(admin, "Edith", two_meals, [bo])
    expect admin.get("/days/{tuesday}").status() == 404

    day = admin.put("/days/{tuesday}", "")
    expect booked(day) == "breakfast 07:30 Bo, lunch 12:00 Bo" and uncovered(day) == ""
    expect day.text_at("booked.0.end") == "08:00"
      and day.json_at("booked.0.helpers.0.is_familiar") == "true"
    expect admin.put("/days/{tuesday}", "").body == day.body
    expect admin.get("/days/{tuesday}").body == day.body
  })
}

const bath_and_tea = """
  "address": "1 Elm Row",
  "visits": [
    \{"name": "bath", "care": "bathing", "minutes": 45, "earliest": "10:00", "latest": "11:00"},
    \{"name": "tea", "care": "meal", "minutes": 20, "earliest": "16:00", "latest": "17:00", "helpers": 2}
  ]
  """

test "a reply has each visit's details under their names, on the agency's own clock" {
  scenarios.run(main, settings: admin_settings + ["TIME_ZONE=Asia/Kolkata"], () => {
    admin = log_in("admin")
    ann = add_helper(admin, "Ann")
    edith = add_person(admin, "Edith", bath_and_tea)
    person = json.object().put("id", edith).put("name", "Edith").put("address", "1 Elm Row")
    day = admin.put("/days/{tuesday}", "")
    expect day.body.replace(person.finish(), "EDITH").replace(ann, "ANN")
      == [
        `{"booked":[{"date":"2027-03-02","person":EDITH,"visit":"bath","care":"bathing",`,
        `"start":"10:00","end":"10:45","is_pinned":false,`,
        `"helpers":[{"id":"ANN","name":"Ann","is_familiar":false}]}],`,
        `"uncovered":[{"date":"2027-03-02","person":EDITH,"visit":"tea","care":"meal",`,
        `"earliest":"16:00","latest":"17:00","minutes":20,"helpers_needed":2,`,
        `"reason":"no_helper_free"}],"cancelled":[]}`,
      ].join("")
  })
}

test "only the next two weeks can be booked, by the agency's own clock" {
  scenarios.run(main, settings: admin_settings + ["TIME_ZONE=Pacific/Honolulu"], () => {
    admin = log_in("admin")
    dates = ["2027-02-27", "2027-02-28", "2027-03-13", "2027-03-14", "9999-12-31"]
    expect dates.map(date => admin.put("/days/{date}", "").status()) == [400, 200, 200, 400, 400]
  })
}

test "booked days follow each change to a helper or a person, and the reply says how" {
  with_server(() => {
    admin = log_in("admin")
    _ = admin.put("/days/{tuesday}", "")
    added = admin.post("/people", person_json("Edith", two_meals))
    expect uncovered(added) == "breakfast no_helper_free, lunch no_helper_free"

    hired = admin.post("/helpers", helper_json("Ann", until: "10:00"))
    expect booked(hired) == "breakfast 07:30 Ann" and uncovered(hired) == ""
    expect hired.json_at("booked.0.helpers.0.is_familiar") == "false"
    expect uncovered(admin.get("/uncovered")) == "lunch no_helper_free"
    expect booked(admin.put("/helpers/{hired.text_at("id")}", helper_json("Ann")))
      == "lunch 12:00 Ann"

    later = person_json("Edith", two_meals.replace("07:00", "08:00"))
    expect booked(admin.put("/people/{added.text_at("id")}", later)) == "breakfast 08:00 Ann"
    _ = admin.delete("/people/{added.text_at("id")}")
    expect booked(admin.get("/days/{tuesday}")) == ""
  })
}

test "the reply lists a visit that keeps its start and helper, but is longer or for other care" {
  (was, now, shown) = each(("30", "45", `"end":"08:15"`), ("meal", "bathing", `"care":"bathing"`))
  with_server(() => {
    admin = log_in("admin")
    _ = add_helper(admin, "Ann")
    edith = add_person(admin, "Edith", two_meals)
    _ = admin.put("/days/{tuesday}", "")
    reply = admin.put("/people/{edith}", person_json("Edith", two_meals.replace(was, now)))
    expect booked(reply) == "breakfast 07:30 Ann, lunch 12:00 Ann" and reply.contains(shown)
  })
}

test "the helper whom a removal frees goes to someone who had none, at once" {
  with_server(() => {
    admin = log_in("admin")
    (_, _) = (add_helper(admin, "Ann"), add_helper(admin, "Bo"))
    edith = add_person(admin, "Edith", hoisted_bath)
    _ = admin.put("/days/{tuesday}", "")
    expect uncovered(admin.post("/people", person_json("Frank", hoisted_bath)))
      == "bath no_helper_free"
    expect booked(admin.delete("/people/{edith}")) == "bath 10:00 Ann+Bo"
    expect admin.get("/days/{tuesday}").text_at("booked.0.person.name") == "Frank"
  })
}

test "uncovered visits are listed until their day is over" {
  with_server(() => {
    admin = log_in("admin")
    _ = add_person(admin, "Edith", two_meals)
    for date in ["2027-03-01", tuesday] { _ = admin.put("/days/{date}", "") }
    on_tuesday = "breakfast no_helper_free, lunch no_helper_free"

    wait(14h + 59m)
    expect uncovered(admin.get("/uncovered"))
      == "breakfast too_late, lunch no_helper_free, {on_tuesday}"
    wait(1m)
    expect uncovered(admin.get("/uncovered")) == on_tuesday
  })
}

fn absence_json(helper: Str, from: Str, until: Str) -> Text {
  json.object().put("helper", helper).put("from", from).put("until", until).finish()
}

fn absent_on_tuesday(
  admin: TestClient,
  helper: Str,
  from: Str = "00:00",
  until: Str = "23:59",
) -> Reply {
  admin.post("/absences", absence_json(helper, "{tuesday}T{from}", "{tuesday}T{until}"))
}

test "an absence is covered by a familiar helper, then by a stranger, and then not at all" {
  with_server(() => {
    admin = log_in("admin")
    (cy, ann) = (add_helper(admin, "Cy"), add_helper(admin, "Ann"))
    bo = add_helper(admin, "Bo", from: "08:15")
    _ = add_person(admin, "Edith", two_meals, [ann, bo])
    expect booked(admin.put("/days/{tuesday}", "")) == "breakfast 07:30 Ann, lunch 12:00 Ann"

    first = absent_on_tuesday(admin, ann)
    expect booked(first) == "breakfast 08:15 Bo, lunch 12:00 Bo"
    expect booked(absent_on_tuesday(admin, bo, from: "12:29")) == "lunch 12:00 Cy"
    expect uncovered(absent_on_tuesday(admin, cy)) == "lunch no_helper_free"
    expect admin.get("/absences").int_at("absences.size") == 3

    expect booked(admin.delete("/absences/{first.text_at("id")}")) == "lunch 12:00 Ann"
    expect uncovered(admin.get("/uncovered")) == ""
  })
}

const hoisted_bath = """
  "visits": [
    \{"name": "bath", "care": "bathing", "minutes": 60, "earliest": "10:00", "latest": "11:00", "helpers": 2}
  ]
  """

test "a two-person visit is never left with one helper" {
  with_server(() => {
    admin = log_in("admin")
    (ann, _) = (add_helper(admin, "Ann"), add_helper(admin, "Bo"))
    cy = add_helper(admin, "Cy", from: "10:40")
    _ = add_person(admin, "Edith", hoisted_bath)
    expect booked(admin.put("/days/{tuesday}", "")) == "bath 10:00 Ann+Bo"
    expect booked(absent_on_tuesday(admin, ann, from: "10:59")) == "bath 10:40 Bo+Cy"
    expect uncovered(absent_on_tuesday(admin, cy, from: "11:39")) == "bath no_helper_free"
    expect booked(admin.get("/days/{tuesday}")) == ""
  })
}

test "a visit that an absent helper never made is made later, or listed as missed" {
  with_server(() => {
    admin = log_in("admin")
    ann = add_helper(admin, "Ann")
    _ = add_person(admin, "Edith", two_meals, [ann])
    bo = add_helper(admin, "Bo")
    _ = admin.put("/days/{tuesday}", "")

    wait(22h + 44m)  // It's just after 07:44, and Ann hasn't come.
    expect booked(absent_on_tuesday(admin, ann)) == "breakfast 08:00 Bo, lunch 12:00 Bo"
    wait(2h)
    expect uncovered(absent_on_tuesday(admin, bo, from: "10:00")) == "lunch no_helper_free"
    expect uncovered(absent_on_tuesday(admin, bo, until: "10:00")) == "breakfast too_late"
  })
}

test "a helper who never came on the first day is a stranger on the second" {
  with_server(() => {
    admin = log_in("admin")
    ann = add_helper(admin, "Ann")
    _ = add_person(admin, "Edith", two_meals)
    _ = admin.put("/days/{tuesday}", "")
    _ = admin.put("/days/2027-03-03", "")
    _ = add_helper(admin, "Bo")
    _ = absent_on_tuesday(admin, ann)
    expect booked(admin.get("/days/2027-03-03")) == "breakfast 07:30 Bo, lunch 12:00 Bo"
  })
}

test "an absence has to be a known helper's, from today on" {
  with_server(() => {
    admin = log_in("admin")
    ann = add_helper(admin, "Ann")
    expect absent_on_tuesday(admin, "nobody").status() == 400
    expect absent_on_tuesday(admin, ann, "10:00", "10:00").status() == 400
    expect admin.post("/absences", absence_json(ann, "2027-02-28T23:59", "2027-03-02T00:00"))
        .status()
      == 400
    expect admin.post("/absences", absence_json(ann, "2027-03-01T00:00", "9999-12-31T23:59"))
        .status()
      == 201
    expect admin.get("/absences").text_at("absences.0.until") == "9999-12-31T23:59:00"
  })
}

fn move(admin: TestClient, person: Str, visit: Str, to: Str, date: Str = tuesday) -> Reply {
  admin.put(
    "/people/{person}/days/{date}/visits/{visit}/start",
    json.object().put("start", to).finish(),
  )
}

fn is_refused(reply: Reply, code: Str) -> Bool { reply.status() == 409 and reply.contains(code) }

test "moving a visit takes the next one along, as far as its gap needs" {
  with_server(() => {
    admin = log_in("admin")
    _ = add_helper(admin, "Ann")
    edith = add_person(admin, "Edith", two_meals)
    _ = admin.put("/days/{tuesday}", "")
    expect booked(move(admin, edith, "breakfast", "08:30")) == "breakfast 08:30 Ann"
    expect booked(move(admin, edith, "breakfast", "09:00"))
      == "breakfast 09:00 Ann, lunch 12:30 Ann"

    // Breakfast is pinned, so lunch can't pull it back until it's released.
    expect is_refused(move(admin, edith, "lunch", "12:00"), "no_time_between_visits")
    expect booked(admin.delete("/people/{edith}/days/{tuesday}/visits/breakfast/start")) == ""
    expect booked(move(admin, edith, "lunch", "12:00")) == "breakfast 08:30 Ann, lunch 12:00 Ann"
  })
}

test "a move that would break a gap or uncover a visit is refused, and changes nothing" {
  with_server(() => {
    admin = log_in("admin")
    _ = add_helper(admin, "Ann", until: "12:45")
    edith = add_person(admin, "Edith", two_meals)
    day = admin.put("/days/{tuesday}", "")
    expect is_refused(move(admin, edith, "breakfast", "07:29"), "no_time_between_visits")
    expect is_refused(move(admin, edith, "breakfast", "08:46"), "no_time_between_visits")
    expect is_refused(move(admin, edith, "breakfast", "09:01"), "outside_window")
    expect is_refused(move(admin, edith, "lunch", "12:16"), "no_helper_free")
    expect move(admin, edith, "tea", "12:00").status() == 404
    expect move(admin, edith, "lunch", "12:00", "9999-12-31").status() == 404
    expect admin.get("/days/{tuesday}").body == day.body

    wait(22h + 16m)
    expect is_refused(move(admin, edith, "breakfast", "08:00"), "under_way")
    expect is_refused(move(admin, edith, "breakfast", "07:30"), "under_way")
    wait(24h)
    expect is_refused(move(admin, edith, "lunch", "12:10"), "too_late")
  })
}

const night_and_morning = """
  "visits": [
    \{"name": "breakfast", "care": "meal", "minutes": 30, "earliest": "07:00", "latest": "09:00"},
    \{"name": "bed", "care": "bedtime", "minutes": 30, "earliest": "19:00", "latest": "22:00"}
  ],
  "gaps": [\{"from": "bed", "to": "breakfast", "overnight": true, "min_minutes": 600, "max_minutes": 720}]
  """

test "a move keeps the overnight gap, from either side" {
  with_server(() => {
    admin = log_in("admin")
    ann = add_helper(admin, "Ann")
    edith = add_person(admin, "Edith", night_and_morning)
    for date in [tuesday, "2027-03-03", "2027-03-04"] { _ = admin.put("/days/{date}", "") }
    expect booked(move(admin, edith, "bed", "22:00")) == "bed 22:00 Ann, breakfast 08:30 Ann"
    expect booked(move(admin, edith, "breakfast", "09:00", "2027-03-04"))
      == "bed 20:30 Ann, breakfast 09:00 Ann"

    _ = move(admin, edith, "bed", "20:00")
    _ = admin.post("/absences", absence_json(ann, "2027-03-03T08:30", "2027-03-03T10:00"))
    expect is_refused(move(admin, edith, "bed", "22:00"), "would_uncover_another")
  })
}

// Edith's week begins on Monday 2027-03-08, and she knows each of her helpers.
fn next_week(day: Int) -> Text { "2027-03-{(8 + day).zero_pad(2)}" }

const bed_and_breakfast = """
  "visits": [
    \{"name": "breakfast", "care": "meal", "minutes": 30, "earliest": "07:00", "latest": "09:30"},
    \{"name": "bed", "care": "bedtime", "minutes": 30, "earliest": "19:00", "latest": "21:30"}
  ],
  "gaps": [\{"from": "bed", "to": "breakfast", "overnight": true, "min_minutes": 480, "max_minutes": 660}]
  """

fn book_days(admin: TestClient, days: [Int]) -> List<Text> {
  days.map(day => booked(admin.put("/days/{next_week(day)}", "")))
}

fn show_days(admin: TestClient, days: [Int]) -> List<Text> {
  days.map(day => booked(admin.get("/days/{next_week(day)}")))
}

// Books Monday and Tuesday with Ann, who works from 07:00. Returns her id and Edith's.
fn book_one_night(admin: TestClient) -> (Text, Text) {
  ann = add_helper(admin, "Ann", "07:00", "22:00")
  edith = add_person(admin, "Edith", bed_and_breakfast, [ann], 3)
  expect book_days(admin, [0, 1]).all(day => day == "breakfast 07:00 Ann, bed 19:30 Ann")
  (ann, edith)
}

fn late_on_tuesday(admin: TestClient, helper: Str, until: Str) -> Reply {
  admin.post("/absences", absence_json(helper, "{next_week(1)}T07:00", "{next_week(1)}T{until}"))
}

fn release_bed(admin: TestClient, person: Str) -> Reply {
  admin.delete("/people/{person}/days/{next_week(0)}/visits/bed/start")
}

test "bedtime is late enough for breakfast's helper, in whatever order the days are booked" {
  order = each([0, 1, 2, 3], [3, 2, 1, 0], [2, 0, 3, 1])
  with_server(() => {
    admin = log_in("admin")
    ann = add_helper(admin, "Ann", "08:00", "22:00")
    _ = add_person(admin, "Edith", bed_and_breakfast, [ann], 3)
    for day in order {
      expect admin.put("/days/{next_week(day)}", "").body
        == admin.get("/days/{next_week(day)}").body
    }

    week = show_days(admin, [0, 1, 2, 3])
    expect uncovered(admin.get("/uncovered")) == ""
    expect week[..3].all(day => day == "breakfast 08:00 Ann, bed 20:30 Ann")
    for day in order {
      _ = book_days(admin, [day])
      expect show_days(admin, [0, 1, 2, 3]) == week
    }
  })
}

test "a morning's absence moves the bedtime before it, as far as the gap needs and its window lets" {
  (until, changed, left) = each(
    ("08:30", "bed 21:00 Ann, breakfast 08:30 Ann", ""),
    ("09:00", "bed 21:30 Ann, breakfast 09:00 Ann", ""),
    ("09:01", "", "breakfast no_helper_free"),
  )
  with_server(() => {
    admin = log_in("admin")
    (ann, _) = book_one_night(admin)
    reply = late_on_tuesday(admin, ann, until)
    expect booked(reply) == changed and uncovered(reply) == left
    expect not reply.contains(`"is_pinned":true`)
    expect show_days(admin, [0])[0].ends_with("bed 19:30 Ann") == changed.is_empty()
  })
}

test "a pinned bedtime stays, and moves for breakfast once it's released" {
  with_server(() => {
    admin = log_in("admin")
    (ann, edith) = book_one_night(admin)
    _ = move(admin, edith, "bed", "19:30", next_week(0))
    reply = late_on_tuesday(admin, ann, "08:30")
    expect booked(reply) == "" and uncovered(reply) == "breakfast no_helper_free"
    expect booked(release_bed(admin, edith)) == "bed 21:00 Ann, breakfast 08:30 Ann"
  })
}

test "bedtime moves earlier for a minimum gap" {
  with_server(() => {
    admin = log_in("admin")
    two_shifts =
      helper_json("Ann", "07:00", "08:00").replace("}]", `},{"from":"19:00","until":"22:00"}]`)
    ann = admin.post("/helpers", two_shifts).text_at("id")
    plan = bed_and_breakfast.replace(`480, "max_minutes": 660`, "660")
    edith = add_person(admin, "Edith", plan, [ann], 3)
    _ = book_days(admin, [0])
    expect booked(move(admin, edith, "bed", "20:30", next_week(0))) == "bed 20:30 Ann"
    _ = release_bed(admin, edith)
    _ = book_days(admin, [1])
    expect show_days(admin, [0, 1])
      == ["breakfast 07:00 Ann, bed 20:00 Ann", "breakfast 07:30 Ann, bed 19:00 Ann"]
  })
}

test "a bedtime for two moves only as far as both can stay" {
  (until, changed, left, bed) = each(
    ("08:00", "bed 20:30 Ann+Bo, breakfast 08:00 Ann", "", "20:30"),
    ("08:15", "", "breakfast no_helper_free", "19:30"),
  )
  with_server(() => {
    admin = log_in("admin")
    (ann, bo) =
      (add_helper(admin, "Ann", "07:00", "22:00"), add_helper(admin, "Bo", "19:00", "21:00"))
    plan = bed_and_breakfast.replace(`"21:30"`, `"21:30", "helpers": 2`)
    _ = add_person(admin, "Edith", plan, [ann, bo], 3)
    _ = book_days(admin, [0, 1])
    reply = late_on_tuesday(admin, ann, until)
    expect booked(reply) == changed and uncovered(reply) == left
    expect show_days(admin, [0]) == ["breakfast 07:00 Ann, bed {bed} Ann+Bo"]
  })
}

test "a bedtime that's under way or over isn't moved for breakfast" {
  // It's then just after 19:14 or 19:20 on Monday, or 05:00 on Tuesday.
  (delay, changed, left) = each(
    (10h + 14m, "bed 21:00 Ann, breakfast 08:30 Ann", ""),
    (10h + 20m, "", "breakfast no_helper_free"),
    (20h, "", "breakfast no_helper_free"),
  )
  with_server(() => {
    (ann, _) = book_one_night(log_in("admin"))
    wait(7 * 24h + delay)
    reply = late_on_tuesday(log_in("admin"), ann, "08:30")
    expect booked(reply) == changed and uncovered(reply) == left
  })
}

const breakfast_json =
  `{"name":"breakfast","care":"meal","minutes":30,"earliest":"07:00","latest":"09:30"}`

const lunch_json = `{"name":"lunch","care":"meal","minutes":30,"earliest":"12:00","latest":"13:00"}`
const bed_json = `{"name":"bed","care":"bedtime","minutes":30,"earliest":"19:00","latest":"21:30"}`

fn plan_json(visits: [Str], gap: Str = "") -> Text {
  "\"visits\":[{visits.join(",")}],\"gaps\":[{gap}]"
}

fn absent_all_day(admin: TestClient, helper: Str, day: Int) -> Reply {
  admin.post(
    "/absences",
    absence_json(helper, "{next_week(day)}T00:00", "{next_week(day + 1)}T00:00"),
  )
}

fn withdraw(admin: TestClient, absence: Reply) -> Reply {
  admin.delete("/absences/{absence.text_at("id")}")
}

test "when an absence is withdrawn, the usual helper has the stand-in's day and the week back" {
  with_server(() => {
    admin = log_in("admin")
    (ann, cy) =
      (add_helper(admin, "Ann", "07:00", "14:00"), add_helper(admin, "Cy", "18:00", "22:00"))
    _ = admin.post(
      "/helpers",
      helper_json("Bo", "07:00", "14:00").replace("}]", `,"days":["mon"]}]`),
    )
    _ = add_person(admin, "Edith", plan_json([breakfast_json, lunch_json, bed_json]), [ann, cy], 2)
    week = [0, 1, 2, 3, 4, 5, 6]
    _ = book_days(admin, week)
    absence = absent_all_day(admin, ann, 0)
    expect booked(absence) == "breakfast 07:00 Bo, lunch 12:00 Bo"
    expect absence.int_at("uncovered.size") == 12

    meals = "breakfast 07:00 Ann, lunch 12:00 Ann"
    expect booked(withdraw(admin, absence)) == List.filled(7, copy meals).join(", ")
    expect uncovered(admin.get("/uncovered")) == ""
    expect show_days(admin, week).all(day => day == "{meals}, bed 19:00 Cy")
    expect book_days(admin, week).all(day => day == "{meals}, bed 19:00 Cy")
  })
}

test "a stand-in's visits change their starts to go back together, unless one is pinned" {
  is_pinned = each(false, true)
  with_server(() => {
    admin = log_in("admin")
    two_shifts =
      helper_json("Ann", "07:00", "08:00").replace("}]", `},{"from":"12:00","until":"12:30"}]`)
    ann = admin.post("/helpers", two_shifts).text_at("id")
    _ = add_helper(admin, "Bo", "08:30", "14:00")
    gap = `{"from":"breakfast","to":"lunch","min_minutes":240,"max_minutes":270}`
    edith = add_person(admin, "Edith", plan_json([breakfast_json, lunch_json], gap), [ann], 3)
    _ = book_days(admin, [0])
    absence = absent_all_day(admin, ann, 0)
    expect booked(absence) == "breakfast 08:30 Bo, lunch 13:00 Bo"

    reply = if is_pinned {
      _ = move(admin, edith, "breakfast", "08:30", next_week(0))
      expect booked(withdraw(admin, absence)) == ""
      admin.delete("/people/{edith}/days/{next_week(0)}/visits/breakfast/start")
    } else {
      withdraw(admin, absence)
    }

    expect booked(reply) == "breakfast 07:30 Ann, lunch 12:00 Ann"
  })
}

test "a stand-in's visits for two go back together, and keep their second helper" {
  with_server(() => {
    admin = log_in("admin")
    (ann, _, cy) = (add_helper(admin, "Ann"), add_helper(admin, "Bo"), add_helper(admin, "Cy"))
    for_two = plan_json([breakfast_json, lunch_json]).replace("}", `,"helpers":2}`)
    _ = add_person(admin, "Edith", for_two, [ann, cy], 2)
    _ = book_days(admin, [0])
    absence = absent_all_day(admin, ann, 0)
    expect booked(absence) == "breakfast 07:00 Bo+Cy, lunch 12:00 Bo+Cy"
    expect booked(withdraw(admin, absence)) == "breakfast 07:00 Ann+Cy, lunch 12:00 Ann+Cy"
  })
}

test "bedtime goes ahead if it can only be made too early for any breakfast" {
  order = each([0, 1], [1, 0])
  with_server(() => {
    admin = log_in("admin")
    ann = add_helper(admin, "Ann", "19:00", "19:30")
    _ = add_person(admin, "Edith", bed_and_breakfast, [ann], 3)
    for _ in 0..2 {
      expect book_days(admin, order) == ["bed 19:00 Ann", "bed 19:00 Ann"]
      expect show_days(admin, order) == ["bed 19:00 Ann", "bed 19:00 Ann"]
      expect uncovered(admin.get("/uncovered"))
        == "breakfast no_helper_free, breakfast no_time_between_visits"
    }
  })
}

test "bedtime is missed for a breakfast that's booked, and goes ahead once it isn't" {
  with_server(() => {
    admin = log_in("admin")
    (ann, bo) =
      (add_helper(admin, "Ann", "19:00", "22:00"), add_helper(admin, "Bo", "07:00", "12:00"))
    _ = add_person(admin, "Edith", bed_and_breakfast, [ann, bo], 3)
    _ = book_days(admin, [0, 1])
    evening =
      admin.post("/absences", absence_json(ann, "{next_week(0)}T19:30", "{next_week(0)}T22:00"))
    expect booked(evening) == "" and uncovered(evening) == "bed no_helper_free"
    expect show_days(admin, [1]) == ["breakfast 07:00 Bo, bed 19:30 Ann"]

    morning = absent_all_day(admin, bo, 1)
    expect booked(morning) == "bed 19:00 Ann" and morning.text_at("booked.0.date") == next_week(0)
    expect uncovered(morning) == "breakfast no_time_between_visits"
  })
}

test "bedtime can be moved to a start that leaves no room only if it had none" {
  (until, status) = each(("19:45", 200), ("22:00", 409))
  with_server(() => {
    admin = log_in("admin")
    ann = add_helper(admin, "Ann", "19:00", until)
    edith = add_person(admin, "Edith", bed_and_breakfast, [ann], 3)
    _ = book_days(admin, [0])
    reply = move(admin, edith, "bed", "19:05", next_week(0))
    expect reply.status() == status
    expect is_refused(reply, "no_time_between_visits") or booked(reply) == "bed 19:05 Ann"
  })
}

test "a move is refused if it would cost bedtime its room, or its cover" {
  (visit, start, day, code) = each(
    ("lunch", "12:00", 0, "no_time_between_visits"),
    ("breakfast", "09:00", 1, "would_uncover_another"),
  )
  with_server(() => {
    admin = log_in("admin")
    ann = add_helper(admin, "Ann", "09:00", "20:00")
    night = `{"from":"bed","to":"breakfast","overnight":true,"max_minutes":660}`
    gaps = night + `,{"from":"lunch","to":"bed","max_minutes":390}`
    edith =
      add_person(admin, "Edith", plan_json([breakfast_json, lunch_json, bed_json], gaps), [ann], 3)
    expect book_days(admin, [0, 1])[0] == "breakfast 09:00 Ann, lunch 12:30 Ann, bed 19:30 Ann"
    expect is_refused(move(admin, edith, visit, start, next_week(day)), code)
  })
}

// The cancelled visits of a report in a line, such as "lunch away".
fn cancelled(reply: Reply) -> Text {
  List
    .filled_by(reply.int_at("cancelled.size"), i => {
      "{reply.text_at("cancelled.{i}.visit")} {reply.text_at("cancelled.{i}.reason")}"
    })
    .join(", ")
}

fn is_empty(reply: Reply) -> Bool {
  reply.status() < 300 and booked(reply) == "" and uncovered(reply) == "" and cancelled(reply) == ""
}

fn cancellation(person: Str, visit: Str, date: Str) -> Text {
  "/people/{person}/days/{date}/visits/{visit}/cancellation"
}

fn call_off(admin: TestClient, person: Str, visit: Str, day: Int) -> Reply {
  admin.put(cancellation(person, visit, next_week(day)), "")
}

fn undo_call_off(admin: TestClient, person: Str, visit: Str, day: Int) -> Reply {
  admin.delete(cancellation(person, visit, next_week(day)))
}

test "a call-off frees its helper for someone else, who keeps them when it's undone" {
  with_server(() => {
    admin = log_in("admin")
    ann = add_helper(admin, "Ann", "12:00", "12:30")
    edith = add_person(admin, "Edith", plan_json([lunch_json]), [ann], 3)
    _ = book_days(admin, [0])
    frank = admin.post("/people", person_json("Frank", plan_json([lunch_json]), [ann], 3))
    expect uncovered(frank) == "lunch no_helper_free"

    reply = call_off(admin, edith, "lunch", 0)
    expect reply.status() == 200 and booked(reply) == "lunch 12:00 Ann"
    expect reply.text_at("booked.0.person.name") == "Frank" and uncovered(reply) == ""
    expect reply.json_at("cancelled").replace(edith, "EDITH").replace(ann, "ANN")
      == [
        `[{"date":"2027-03-08","person":{"id":"EDITH","name":"Edith","address":""},"visit":"lunch",`,
        `"care":"meal","reason":"called_off","stood_down":[{"id":"ANN","name":"Ann"}]}]`,
      ].join("")
    expect is_empty(call_off(admin, edith, "lunch", 0))
    for start in ["12:00", "03:00"] {
      expect is_refused(move(admin, edith, "lunch", start, next_week(0)), `"cancelled"`)
    }

    day = admin.get("/days/{next_week(0)}")
    expect cancelled(day) == "lunch called_off" and not day.contains("stood_down")
    expect is_empty(admin.get("/uncovered"))

    undone = undo_call_off(admin, edith, "lunch", 0)
    expect booked(undone) == "" and cancelled(undone) == ""
    expect uncovered(undone) == "lunch no_helper_free"
      and undone.text_at("uncovered.0.person.name") == "Edith"
    expect is_empty(undo_call_off(admin, edith, "lunch", 0))

    // Nobody was booked for it this time.
    expect call_off(admin, edith, "lunch", 0).json_at("cancelled.0.stood_down") == "[]"
  })
}

test "a visit that's called off takes no place in the limit" {
  with_server(() => {
    admin = log_in("admin")
    ann = add_helper(admin, "Ann")
    _ = admin.post("/helpers", helper_json("Bo").replace("}]", `,"days":["mon"]}]`))
    edith = add_person(admin, "Edith", plan_json([lunch_json]), [ann], 1)
    _ = absent_all_day(admin, ann, 0)
    expect book_days(admin, [0, 1, 2]) == ["lunch 12:00 Bo", "", ""]
    expect uncovered(admin.get("/uncovered")) == "lunch helper_limit, lunch helper_limit"
    expect booked(call_off(admin, edith, "lunch", 0)) == "lunch 12:00 Ann, lunch 12:00 Ann"
  })
}

test "a visit that's called off makes nobody familiar" {
  with_server(() => {
    admin = log_in("admin")
    _ = add_helper(admin, "Bo")
    edith = add_person(admin, "Edith", plan_json([lunch_json]), [], 1)
    _ = book_days(admin, [0, 1])
    is_familiar = "booked.0.helpers.0.is_familiar"
    expect admin.get("/days/{next_week(1)}").json_at(is_familiar) == "true"
    _ = call_off(admin, edith, "lunch", 0)
    expect admin.get("/days/{next_week(1)}").json_at(is_familiar) == "false"
  })
}

test "a call-off releases the pin, and lasts as long as the plan has the visit on that date" {
  with_server(() => {
    admin = log_in("admin")
    ann = add_helper(admin, "Ann")
    edith = add_person(admin, "Edith", plan_json([lunch_json]), [ann], 3)
    _ = book_days(admin, [0])
    _ = move(admin, edith, "lunch", "12:45", next_week(0))
    _ = call_off(admin, edith, "lunch", 0)
    undone = undo_call_off(admin, edith, "lunch", 0)
    expect booked(undone) == "lunch 12:00 Ann" and undone.json_at("booked.0.is_pinned") == "false"

    for day in [0, 1] { _ = call_off(admin, edith, "lunch", day) }
    for lunch in [
      lunch_json.replace("}", `,"days":["tue"]}`),
      lunch_json.replace("12:00", "12:10"),
    ] {
      _ = admin.put("/people/{edith}", person_json("Edith", plan_json([lunch]), [ann], 3))
    }

    expect book_days(admin, [0, 1]) == ["lunch 12:10 Ann", ""]
    expect cancelled(admin.get("/days/{next_week(1)}")) == "lunch called_off"
  })
}

test "only a visit that's still to come, within a year, can be called off or put back" {
  method = each("PUT", "DELETE")
  with_server(() => {
    planner = log_in("admin")
    ann = add_helper(planner, "Ann")
    bath = lunch_json.replace("lunch", "bath").replace("}", `,"days":["sun"]}`)
    edith = add_person(planner, "Edith", plan_json([breakfast_json, lunch_json, bath]), [ann], 3)
    _ = book_days(planner, [0, 1])
    wait(7 * 24h + 22h + 10m)  // It's just after 07:10 on Tuesday, 9 March.

    admin = log_in("admin")
    for (person, visit, date, status, code) in [
      (edith[..], "breakfast", "2027-03-09", 409, "under_way"),
      (edith, "lunch", "2027-03-08", 409, "too_late"),
      (edith, "lunch", "0000-01-01", 409, "too_late"),
      (edith, "bath", "2027-03-10", 404, ""),
      (edith, "tea", "2027-03-10", 404, ""),
      ("nobody", "lunch", "2027-03-10", 404, ""),
      (edith, "lunch", "2028-03-09", 400, "date_out_of_range"),
      (edith, "lunch", "9999-12-31", 400, "date_out_of_range"),
      (edith, "lunch", "2028-03-08", 200, ""),
      (edith, "lunch", "2027-03-09", 200, ""),
    ] {
      path = cancellation(person, visit, date)
      reply = if method == "PUT" { admin.put(path, "") } else { admin.delete(path) }
      expect reply.status() == status and (code.is_empty() or reply.contains(code))
    }
  })
}

fn account_of(client: TestClient) -> Text { client.get("/me").text_at("id") }

fn stay_json(from: Str, until: Str? = none) -> Text {
  if until is some(end) {
    json.object().put("from", from).put("until", end).finish()
  } else {
    json.object().put("from", from).finish()
  }
}

fn add_stay(admin: TestClient, person: Str, from: Str, until: Str? = none) -> Reply {
  admin.post("/people/{person}/stays", stay_json(from, until))
}

fn stay_path(person: Str, added: Reply) -> Text { "/people/{person}/stays/{added.text_at("id")}" }

fn monday_at(clock: Str) -> Text { "{next_week(0)}T{clock}" }

const three_visits: List<Str> = [breakfast_json, lunch_json, bed_json]

test "a stay cancels visits until it's ended, and only the person's relatives are told" {
  with_server(() => {
    (admin, sam, phone) = (log_in("admin"), sign_up("sam"), sign_up("ann"))
    ann = add_helper(admin, "Ann")
    edith = add_person(admin, "Edith", plan_json(three_visits), [ann], 3)
    _ = admin.put("/people/{edith}/relatives/{account_of(sam)}", "")
    _ = admin.put("/helpers/{ann}/accounts/{account_of(phone)}", "")
    _ = book_days(admin, [0, 1, 2, 3, 4])
    (away, home) = (
      "breakfast away, lunch away, bed away",
      "breakfast 07:00 Ann, lunch 12:00 Ann, bed 19:00 Ann",
    )

    added = add_stay(admin, edith, "{next_week(1)}T10:00")
    expect added.status() == 201 and booked(added) == "" and uncovered(added) == ""
    expect cancelled(added) == "lunch away, bed away, {away}, {away}, {away}"
    stood_down = json.object().put("id", ann).put("name", "Ann").finish()
    for i in 0..11 {
      expect added.json_at("cancelled.{i}.stood_down") == "[{stood_down}]"
    }

    expect show_days(admin, [1]) == ["breakfast 07:00 Ann"] and is_empty(admin.get("/uncovered"))
    expect cancelled(admin.put("/days/{next_week(5)}", "")) == away

    ended =
      admin.put(stay_path(edith, added), stay_json("{next_week(1)}T10:00", "{next_week(3)}T12:40"))
    expect booked(ended) == "lunch 12:40 Ann, bed 19:00 Ann, {home}, {home}"
    expect cancelled(ended) == "" and ended.text_at("id") == added.text_at("id")

    wednesday = sam.get("/people/{edith}/days/{next_week(2)}")
    expect cancelled(wednesday) == away and not wednesday.contains("stood_down")
    expect phone.get("/helpers/{ann}/days/{next_week(2)}").body
      == `{"booked":[],"uncovered":[],"cancelled":[]}`

    // A visit that's cancelled already isn't listed again.
    expect is_empty(call_off(admin, edith, "lunch", 2))
    expect cancelled(admin.get("/days/{next_week(2)}"))
      == "breakfast away, lunch called_off, bed away"
    expect is_empty(undo_call_off(admin, edith, "lunch", 2))
    expect cancelled(admin.get("/days/{next_week(2)}")) == away
  })
}

test "a visit may touch a stay, and is cancelled only if the stays together leave it no start" {
  with_server(() => {
    admin = log_in("admin")
    ann = add_helper(admin, "Ann")
    edith = add_person(admin, "Edith", plan_json([lunch_json]), [ann], 3)
    _ = book_days(admin, [0])
    first = add_stay(admin, edith, monday_at("12:30"), monday_at("18:00"))
    expect is_empty(first) and show_days(admin, [0]) == ["lunch 12:00 Ann"]
    for (from, until, expected) in [
      ("12:29", "18:00", "lunch away"),
      ("09:00", "13:00", "lunch 13:00 Ann"),
      ("09:00", "13:01", "lunch away"),
      ("09:00", "12:20", "lunch 12:20 Ann"),
    ] {
      reply = admin.put(stay_path(edith, first), stay_json(monday_at(from), monday_at(until)))
      expect booked(reply) + cancelled(reply) == expected
    }

    second = add_stay(admin, edith, monday_at("12:45"), monday_at("18:00"))
    expect cancelled(second) == "lunch away"
    expect booked(admin.delete(stay_path(edith, second))) == "lunch 12:20 Ann"
    expect admin.delete(stay_path(edith, second)).status() == 404
  })
}

test "a stay releases a pin, and a gap holds across it" {
  with_server(() => {
    admin = log_in("admin")
    ann = add_helper(admin, "Ann")
    gap = `{"from":"breakfast","to":"lunch","min_minutes":180,"max_minutes":270}`
    edith = add_person(admin, "Edith", plan_json([breakfast_json, lunch_json], gap), [ann], 3)
    _ = book_days(admin, [0])
    _ = move(admin, edith, "lunch", "12:00", next_week(0))
    added = add_stay(admin, edith, monday_at("10:00"), monday_at("12:45"))
    expect booked(added) == "breakfast 07:45 Ann, lunch 12:45 Ann"
    expect added.json_at("booked.1.is_pinned") == "false"

    day = admin.get("/days/{next_week(0)}")
    expect is_refused(move(admin, edith, "lunch", "12:30", next_week(0)), "person_away")
    expect is_refused(move(admin, edith, "lunch", "11:59", next_week(0)), "outside_window")
    expect admin.get("/days/{next_week(0)}").body == day.body
    expect is_empty(admin.delete(stay_path(edith, added)))
  })
}

test "no room is left for a breakfast that's cancelled, even if its day isn't booked" {
  reason = each("called_off", "away")
  with_server(() => {
    admin = log_in("admin")
    (ann, _) = (add_helper(admin, "Ann", "19:00", "19:30"), add_helper(admin, "Bo"))
    edith = add_person(admin, "Edith", bed_and_breakfast, [ann], 3)
    expect book_days(admin, [0]) == ["breakfast 07:00 Bo, bed 19:30 Bo"]
    reply = if reason == "away" {
      add_stay(admin, edith, "{next_week(1)}T06:00", "{next_week(1)}T12:00")
    } else {
      call_off(admin, edith, "breakfast", 1)
    }

    expect booked(reply) == "bed 19:00 Ann" and reply.text_at("booked.0.date") == next_week(0)
    expect cancelled(reply) == ""
    expect cancelled(admin.put("/days/{next_week(1)}", "")) == "breakfast {reason}"
  })
}

test "moving a cancelled visit is refused as that, even if its day isn't booked" {
  with_server(() => {
    admin = log_in("admin")
    edith = add_person(admin, "Edith", plan_json([lunch_json]))
    _ = call_off(admin, edith, "lunch", 0)
    _ = add_stay(admin, edith, "{next_week(1)}T12:30")
    for date in [next_week(0), next_week(2), "9999-12-31"] {
      expect is_refused(move(admin, edith, "lunch", "12:00", date), `"cancelled"`)
    }

    for (visit, date) in [("lunch", next_week(1)), ("lunch", "0000-01-01"), ("tea", next_week(2))] {
      expect move(admin, edith, visit, "12:00", date).status() == 404
    }
  })
}

test "a stay from the past leaves alone what's over or under way" {
  with_server(() => {
    planner = log_in("admin")
    ann = add_helper(planner, "Ann")
    edith = add_person(planner, "Edith", plan_json([breakfast_json, lunch_json]), [ann], 3)
    _ = book_days(planner, [0, 1])
    wait(7 * 24h + 22h + 10m)  // It's just after 07:10 on Tuesday.

    admin = log_in("admin")
    yesterday = admin.get("/days/{next_week(0)}")
    added = add_stay(admin, edith, monday_at("06:00"))
    expect cancelled(added) == "lunch away" and added.text_at("cancelled.0.date") == next_week(1)
    expect show_days(admin, [1]) == ["breakfast 07:00 Ann"]
    expect admin.get("/days/{next_week(0)}").body == yesterday.body

    wait(24h)
    expect is_refused(move(log_in("admin"), edith, "lunch", "12:00", next_week(1)), `"cancelled"`)
  })
}

test "stays and call-offs are listed in order, outlast an edit and a restart, and are private" {
  with_server(() => {
    (admin, sam, phone) = (log_in("admin"), sign_up("sam"), sign_up("ann"))
    ann = add_helper(admin, "Ann")
    (edith, frank) = (
      add_person(admin, "Edith", plan_json(three_visits), [ann], 3),
      add_person(admin, "Frank", two_meals),
    )
    _ = admin.put("/people/{edith}/relatives/{account_of(sam)}", "")
    _ = admin.put("/helpers/{ann}/accounts/{account_of(phone)}", "")
    for (visit, date) in [("bed", "2027-03-31"), ("lunch", "2027-03-31"), ("bed", "2027-03-01")] {
      expect is_empty(admin.put(cancellation(edith, visit, date), ""))
    }

    later = add_stay(admin, edith, "2027-04-10T08:00", "2027-04-12T08:00")
    earlier = add_stay(admin, edith, "2027-02-01T08:00")
    _ = add_stay(admin, edith, "2027-02-01T08:00", "2027-03-02T00:00")
    _ = add_stay(admin, frank, "2027-04-01T08:00")
    moved = person_json("Edith", `"address":"2 New Street",` + plan_json(three_visits), [ann], 3)
    expect admin.put("/people/{edith}", moved).status() == 200
    expect admin.get("/people/{edith}/stays").int_at("stays.size") == 3

    kill()
    start([])
    wait(15h)
    expect admin.get("/people/{edith}/stays").body
        .replace(earlier.text_at("id"), "A")
        .replace(later.text_at("id"), "B")
      == [
        `{"stays":[{"id":"A","from":"2027-02-01T08:00:00"},`,
        `{"id":"B","from":"2027-04-10T08:00:00","until":"2027-04-12T08:00:00"}],"called_off":[`,
        `{"date":"2027-03-31","visit":"lunch"},{"date":"2027-03-31","visit":"bed"}]}`,
      ].join("")

    (stay, lunch) = (stay_json("2027-04-10T08:00"), cancellation(edith, "lunch", "2027-03-31"))
    for client in [sam, phone] {
      for reply in [
        client.get("/people/{edith}/stays"),
        client.post("/people/{edith}/stays", stay),
        client.put(stay_path(edith, later), stay),
        client.delete(stay_path(edith, later)),
        client.put(lunch, ""),
        client.delete(lunch),
      ] {
        expect reply.status() == 403
      }
    }

    empty = stay_json("2027-04-10T08:00", "2027-04-10T08:00")
    for reply in [
      admin.post("/people/{edith}/stays", empty),
      admin.put(stay_path(edith, later), empty),
    ] {
      expect reply.status() == 400 and reply.contains("empty_stay")
    }

    expect admin.put(stay_path(frank, later), stay).status() == 404
    _ = admin.delete("/people/{edith}")
    expect admin.get("/people/{edith}/stays").status() == 404
    expect admin.post("/people/{edith}/stays", stay).status() == 404
    expect admin.delete(stay_path(edith, later)).status() == 404
  })
}

test "a stay may run from the first day of the calendar to the last, in any zone" {
  zone_name = each("UTC", "Europe/Berlin", "Asia/Tokyo", "Pacific/Honolulu")
  scenarios.run(main, settings: admin_settings + ["TIME_ZONE={zone_name}"], () => {
    admin = log_in("admin")
    edith = add_person(admin, "Edith", plan_json([lunch_json]))
    _ = book_days(admin, [0])
    expect cancelled(add_stay(admin, edith, "0000-01-01T00:00", "9999-12-31T23:59")) == "lunch away"
    listed = admin.get("/people/{edith}/stays")
    (from, until) = (listed.text_at("stays.0.from"), listed.text_at("stays.0.until"))

    // As for an absence, a time that's outside UTC's calendar is shown as the nearest one in it.
    expect from.starts_with("0000-01-01T") and until.starts_with("9999-12-31T")
    if zone_name == "UTC" {
      expect from.ends_with("T00:00:00") and until.ends_with("T23:59:00")
    }
  })
}

fn with_usual(visit: Str, usual: Str) -> Text { visit.replace("}", ",\"usual\":\"{usual}\"}") }

fn breakfast_at(usual: Str) -> Text { plan_json([with_usual(breakfast_json, usual)]) }

test "a usual time has to be in its visit's window, and the record shows it only if it's set" {
  with_server(() => {
    admin = log_in("admin")
    edith = add_person(admin, "Edith", plan_json([breakfast_json]))
    expect not admin.get("/people/{edith}").contains("usual")
    for usual in ["07:00", "09:30", "08:00"] {
      expect admin.put("/people/{edith}", person_json("Edith", breakfast_at(usual))).status() == 200
      expect admin.get("/people/{edith}").text_at("visits.0.usual") == usual
    }

    record = admin.get("/people/{edith}").body
    closes_early = breakfast_at("08:00").replace("09:30", "07:59")
    for plan in [breakfast_at("06:59"), breakfast_at("09:31"), closes_early] {
      body = person_json("Edith", plan)
      for reply in [admin.put("/people/{edith}", body), admin.post("/people", body)] {
        expect reply.status() == 400 and reply.contains("usual_outside_window")
      }
    }

    expect admin.get("/people/{edith}").body == record
    expect admin.get("/people").int_at("people.size") == 1
  })
}

test "a visit is booked at its usual time, and isn't pinned there" {
  with_server(() => {
    admin = log_in("admin")
    plan = plan_json([with_usual(breakfast_json, "08:00"), lunch_json])
    edith = add_person(admin, "Edith", plan, [add_helper(admin, "Ann")], 3)
    for day in 0..3 {
      reply = admin.put("/days/{next_week(day)}", "")
      expect booked(reply) == "breakfast 08:00 Ann, lunch 12:00 Ann"
      expect reply.json_at("booked.0.is_pinned") == "false"
    }

    kill()
    start([])
    expect admin.get("/people/{edith}").text_at("visits.0.usual") == "08:00"
  })
}

test "or else as near to it as it can be, and at the earlier of two starts" {
  (from, until, absent_until, expected) = each<(Str, Str, Str?, Str)>(
    ("08:20", "23:00", none, "08:20"),
    ("06:00", "08:10", none, "07:40"),
    ("06:00", "23:00", "08:40", "07:20"),
    ("06:00", "23:00", "08:39", "08:39"),
  )
  with_server(() => {
    admin = log_in("admin")
    ann = add_helper(admin, "Ann", from, until)
    _ = add_person(admin, "Edith", breakfast_at("08:00"), [ann], 3)
    if absent_until is some(end) {
      _ = admin.post("/absences", absence_json(ann, monday_at("07:50"), monday_at(end)))
    }

    expect book_days(admin, [0]) == ["breakfast {expected} Ann"]
  })
}

test "a usual time comes before the helper who is coming anyway" {
  with_server(() => {
    admin = log_in("admin")
    known = [add_helper(admin, "Ann", until: "12:30"), add_helper(admin, "Bo", "12:00")]
    plan = plan_json([with_usual(breakfast_json, "08:00"), with_usual(lunch_json, "12:45")])
    _ = add_person(admin, "Edith", plan, known, 3)
    expect book_days(admin, [0]) == ["breakfast 08:00 Ann, lunch 12:45 Bo"]
  })
}

test "a new visit leaves room for another's usual time" {
  with_server(() => {
    admin = log_in("admin")
    gap = `{"from":"breakfast","to":"lunch","min_minutes":180,"max_minutes":270}`
    plan = plan_json([breakfast_json, with_usual(lunch_json, "13:00")], gap)
    _ = add_person(admin, "Edith", plan, [add_helper(admin, "Ann")], 3)
    expect book_days(admin, [0]) == ["breakfast 08:00 Ann, lunch 13:00 Ann"]
  })
}

test "nobody else's booked visit moves for a usual time" {
  with_server(() => {
    admin = log_in("admin")
    ann = add_helper(admin, "Ann")
    _ = add_person(admin, "Edith", breakfast_at("08:00"), [ann], 3)
    _ = book_days(admin, [0])
    frank = admin.post("/people", person_json("Frank", breakfast_at("08:10"), [ann], 3))
    expect booked(frank) == "breakfast 08:45 Ann" and uncovered(frank) == ""
    expect frank.text_at("booked.0.person.name") == "Frank"
    expect show_days(admin, [0]) == ["breakfast 08:00 Ann, breakfast 08:45 Ann"]
  })
}

test "a usual time counts only when a visit gets a booking, and doesn't move one that it has" {
  with_server(() => {
    admin = log_in("admin")
    ann = add_helper(admin, "Ann")
    edith = add_person(admin, "Edith", breakfast_at("08:00"), [ann], 3)
    _ = book_days(admin, [0])
    for plan in [plan_json([breakfast_json]), breakfast_at("09:00")] {
      expect is_empty(admin.put("/people/{edith}", person_json("Edith", plan, [ann], 3)))
    }

    expect book_days(admin, [0, 1]) == ["breakfast 08:00 Ann", "breakfast 09:00 Ann"]
    _ = call_off(admin, edith, "breakfast", 0)
    expect booked(undo_call_off(admin, edith, "breakfast", 0)) == "breakfast 09:00 Ann"

    expect booked(move(admin, edith, "breakfast", "07:15", next_week(0))) == "breakfast 07:15 Ann"
    expect is_empty(admin.delete("/people/{edith}/days/{next_week(0)}/visits/breakfast/start"))
    expect show_days(admin, [0]) == ["breakfast 07:15 Ann"]

    // It's repaired from 07:15, and is new again once it has been uncovered.
    late = admin.post("/absences", absence_json(ann, monday_at("07:00"), monday_at("07:30")))
    expect booked(late) == "breakfast 07:30 Ann"
    expect booked(withdraw(admin, absent_all_day(admin, ann, 0))) == "breakfast 09:00 Ann"
  })
}

test "two helpers come as near to the usual time as both can" {
  with_server(() => {
    admin = log_in("admin")
    known = [add_helper(admin, "Ann"), add_helper(admin, "Bo", "08:15")]
    plan = breakfast_at("08:00").replace(`"care"`, `"helpers":2,"care"`)
    _ = add_person(admin, "Edith", plan, known, 3)
    expect book_days(admin, [0]) == ["breakfast 08:15 Ann+Bo"]
  })
}

test "a familiar helper at another time goes before a stranger at the usual time" {
  with_server(() => {
    admin = log_in("admin")
    (ann, _) = (add_helper(admin, "Ann", "08:20"), add_helper(admin, "Bo"))
    _ = add_person(admin, "Edith", breakfast_at("08:00"), [ann], 3)
    expect book_days(admin, [0]) == ["breakfast 08:20 Ann"]
  })
}

test "a relative sees who is coming to their own person, for as long as they're linked" {
  with_server(() => {
    (admin, sam) = (log_in("admin"), sign_up("sam"))
    ann = add_helper(admin, "Ann")
    (edith, frank) = (add_person(admin, "Edith", two_meals), add_person(admin, "Frank", two_meals))
    _ = admin.put("/days/{tuesday}", "")
    (day, link) = ("/people/{edith}/days/{tuesday}", "/people/{edith}/relatives/{account_of(sam)}")
    expect sam.get(day).status() == 404 and sam.put(link, "").status() == 403

    expect admin.put(link, "").status() == 204
    expect admin.get("/people/{edith}/relatives").text_at("accounts.0.name") == "sam"
    expect sam.get("/me").text_at("people.0.id") == edith
    _ = absent_on_tuesday(admin, ann, from: "11:00")
    expect booked(sam.get(day)) == "breakfast 07:30 Ann"
      and uncovered(sam.get(day)) == "lunch no_helper_free"
    expect sam.get("/people/{frank}/days/{tuesday}").status() == 404
    expect sam.get("/helpers/{ann}/days/{tuesday}").status() == 404

    expect admin.delete(link).status() == 204 and sam.get(day).status() == 404
    _ = admin.put(link, "")
    _ = admin.delete("/people/{edith}")
    expect sam.get("/me").int_at("people.size") == 0
  })
}

test "a helper sees their own round, and no more" {
  with_server(() => {
    (admin, phone) = (log_in("admin"), sign_up("ann"))
    (ann, bo) = (add_helper(admin, "Ann", until: "11:00"), add_helper(admin, "Bo", from: "10:00"))
    edith = add_person(admin, "Edith", two_meals)
    _ = add_person(admin, "Frank", hoisted_bath)
    _ = admin.put("/days/{tuesday}", "")
    link = "/helpers/{ann}/accounts/{account_of(phone)}"
    expect admin.put(link, "").status() == 204
    expect booked(phone.get("/helpers/{ann}/days/{tuesday}"))
      == "breakfast 07:30 Ann, bath 10:00 Ann+Bo"
    expect phone.get("/helpers/{bo}/days/{tuesday}").status() == 404
    expect phone.get("/people/{edith}/days/{tuesday}").status() == 404
    expect admin.delete(link).status() == 204
    expect phone.get("/helpers/{ann}/days/{tuesday}").status() == 404
  })
}

test "once a day is over, its round doesn't tell the helper where anyone lives" {
  // It's then just after 00:00 on Tuesday, on the agency's clock.
  (zone_name, delay) = each(("UTC", 15h), ("Asia/Tokyo", 6h), ("Pacific/Honolulu", 25h))
  scenarios.run(main, settings: admin_settings + ["TIME_ZONE={zone_name}"], () => {
    (planner, helper, relative) = (log_in("admin"), sign_up("ann"), sign_up("sam"))
    ann = add_helper(planner, "Ann")
    plan = "\"address\":\"1 Old Road\",{two_meals}"
    edith = add_person(planner, "Edith", plan, [ann], 3)
    _ = planner.put("/helpers/{ann}/accounts/{account_of(helper)}", "")
    _ = planner.put("/people/{edith}/relatives/{account_of(relative)}", "")
    _ = book_days(planner, [0, 1])
    rounds = [0, 1].map(day => "/helpers/{ann}/days/{next_week(day)}")

    wait(7 * 24h + delay - 1m)
    (admin, phone, sam) = (log_in("admin"), log_in("ann"), log_in("sam"))
    monday = phone.get(rounds[0])
    expect monday.text_at("booked.0.person.address") == "1 Old Road"

    wait(1m)
    moved = person_json("Edith", plan.replace("1 Old Road", "2 New Street"), [ann], 3)
    expect admin.put("/people/{edith}", moved).status() == 200
    expect phone.get(rounds[0]).body == monday.body.replace("1 Old Road", "")
    for reply in [
      phone.get(rounds[1]),
      admin.get(rounds[0]),
      admin.get(rounds[1]),
      sam.get("/people/{edith}/days/{next_week(0)}"),
    ] {
      expect reply.text_at("booked.0.person.address") == "2 New Street"
    }
  })
}

// Frank has one visit that Bo makes, and one that's uncovered for each reason.
const franks_visits = """
  "visits": [
    \{"name": "early", "care": "meal", "minutes": 30, "earliest": "05:00", "latest": "05:00"},
    \{"name": "tea", "care": "meal", "minutes": 30, "earliest": "16:00", "latest": "16:00"},
    \{"name": "wash", "care": "bathing", "minutes": 30, "earliest": "16:10", "latest": "16:10"},
    \{"name": "supper", "care": "meal", "minutes": 30, "earliest": "20:00", "latest": "20:00"},
    \{"name": "bed", "care": "bedtime", "minutes": 30, "earliest": "23:00", "latest": "23:00"}
  ]
  """

// The test below would play its scene again for each of these, which is more than a test may do.
// "each route keeps households apart" checks that they refuse everyone but coordinators.
const staff_writes: List<Text> = [
  "POST /absences",
  "DELETE /absences/:id",
  "PUT /coordinators/:account",
  "DELETE /coordinators/:account",
  "PUT /days/:date",
  "POST /helpers",
  "PUT /helpers/:id",
  "PUT /people/:id/days/:date/visits/:visit/start",
  "DELETE /people/:id/days/:date/visits/:visit/start",
  "PUT /people/:id/days/:date/visits/:visit/cancellation",
  "DELETE /people/:id/days/:date/visits/:visit/cancellation",
  "POST /people/:id/stays",
  "PUT /people/:id/stays/:stay",
  "DELETE /people/:id/stays/:stay",
  "POST /people",
  "PUT /people/:id",
  "DELETE /people/:id",
  "PUT /people/:id/relatives/:account",
  "DELETE /people/:id/relatives/:account",
  "PUT /helpers/:id/accounts/:account",
  "DELETE /helpers/:id/accounts/:account",
]

test "nothing that Edith's relative or her helper is sent depends on who Frank is" {
  set_time_limit(5m)
  two_worlds.run(with_server, worlds => {
    (admin, relative, phone) = (log_in("admin"), sign_up("sam"), sign_up("ann"))
    ann = add_helper(admin, "Ann", until: "14:00")
    _ = add_helper(admin, "Bo", "15:00", "18:00")
    _ = add_helper(admin, "Cy", "19:00", "22:00")
    edith = add_person(admin, "Edith", two_meals)
    _ = admin.put("/people/{edith}/relatives/{account_of(relative)}", "")
    _ = admin.put("/helpers/{ann}/accounts/{account_of(phone)}", "")
    frank = add_person(admin, "Frank", franks_visits, max_helpers: 1)
    dates = ["2027-03-01", tuesday]
    for date in dates { _ = admin.put("/days/{date}", "") }
    reasons = ["too_late", "no_time_between_visits", "helper_limit", "no_helper_free"]
    expect reasons.all(reason => admin.get("/uncovered").contains(reason))

    moved = person_json("Francis", `"address": "2 Oak Lane",` + franks_visits, max_helpers: 1)
    outsiders = [relative, phone, anonymous()]
    _ = worlds.secretly(admin, outsiders, () => admin.put("/people/{frank}", moved))
    for date in dates {
      expect booked(relative.get("/people/{edith}/days/{date}")).contains("lunch")
      expect booked(phone.get("/helpers/{ann}/days/{date}")).contains("lunch")
    }
  }, except: staff_writes)
}

test "Frank's helper and Edith's relative can't tell his stay from a call-off" {
  set_time_limit(5m)
  two_worlds.run(with_server, worlds => {
    (admin, relative, phone) = (log_in("admin"), sign_up("sam"), sign_up("ann"))
    ann = add_helper(admin, "Ann")
    edith = add_person(admin, "Edith", two_meals, [ann])
    frank = add_person(admin, "Frank", plan_json([lunch_json, bed_json]), [ann])
    _ = admin.put("/people/{edith}/relatives/{account_of(relative)}", "")
    _ = admin.put("/helpers/{ann}/accounts/{account_of(phone)}", "")
    _ = admin.put("/days/{tuesday}", "")
    _ = worlds.secretly_either(
      admin,
      [relative, phone, anonymous()],
      () => add_stay(admin, frank, "{tuesday}T18:00"),
      () => admin.put(cancellation(frank, "bed", tuesday), ""),
    )
    expect booked(relative.get("/people/{edith}/days/{tuesday}")).contains("lunch")
    expect not booked(phone.get("/helpers/{ann}/days/{tuesday}")).contains("bed")
  }, except: staff_writes)
}

test "only the admin appoints and dismisses coordinators" {
  with_server(() => {
    (admin, kim, eve) = (log_in("admin"), sign_up("kim"), sign_up("eve"))
    expect admin.put("/coordinators/{account_of(kim)}", "").status() == 204
    expect eve.put("/coordinators/{account_of(eve)}", "").status() == 403
    expect kim.get("/people").status() == 200
    expect kim.put("/coordinators/{account_of(eve)}", "").status() == 403
    expect admin.delete("/coordinators/{account_of(admin)}").status() == 403
    expect admin.delete("/coordinators/{account_of(kim)}").status() == 204
    expect kim.get("/people").status() == 403
  })
}

// With `only: []` there are no faults, and just the order of the server's tasks changes.
test "two absences and a move at the same time leave one sound day" {
  with_server(() => {
    admin = log_in("admin")
    (ann, bo, _) = (add_helper(admin, "Ann"), add_helper(admin, "Bo"), add_helper(admin, "Cy"))
    edith = add_person(admin, "Edith", two_meals, [ann, bo])
    _ = admin.put("/days/{tuesday}", "")
    statuses = simulate(only: [], () => tasks.map_index(3, i => match i {
      0 => absent_on_tuesday(admin, ann).status()
      1 => absent_on_tuesday(admin, bo).status()
      else => move(admin, edith, "breakfast", "09:00").status()
    }))

    expect statuses == [201, 201, 200]
    expect booked(admin.get("/days/{tuesday}")) == "breakfast 09:00 Cy, lunch 12:30 Cy"
  })
}

test "a stay, a call-off and a move at the same time leave one sound day" {
  with_server(() => {
    admin = log_in("admin")
    ann = add_helper(admin, "Ann")
    edith = add_person(admin, "Edith", plan_json(three_visits), [ann], 3)
    _ = book_days(admin, [0])
    replies = simulate(only: [], () => tasks.map_index(3, i => match i {
      0 => add_stay(admin, edith, monday_at("06:00"), monday_at("12:40"))
      1 => call_off(admin, edith, "breakfast", 0)
      else => move(admin, edith, "lunch", "12:20", next_week(0))
    }))

    expect replies[0].status() == 201 and replies[1].status() == 200
    expect replies[2].status() == 200 or is_refused(replies[2], "person_away")

    // Whichever came first stood Ann down, and the other didn't list breakfast again.
    expect replies[0].int_at("cancelled.size") + replies[1].int_at("cancelled.size") == 1
    day = admin.get("/days/{next_week(0)}")
    expect booked(day) == "lunch 12:40 Ann, bed 19:00 Ann"
      and cancelled(day) == "breakfast called_off"
    expect day.json_at("booked.0.is_pinned") == "false"
  })
}

test "whatever fails, an absence is saved along with its repair, and only once" {
  with_server(() => {
    admin = log_in("admin")
    (ann, _) = (add_helper(admin, "Ann"), add_helper(admin, "Bo"))
    _ = add_person(admin, "Edith", two_meals, [ann])
    _ = admin.put("/days/{tuesday}", "")
    keyed = admin.with_header("idempotency-key", "flu")
    reply = simulate(() => absent_on_tuesday(keyed, ann))

    is_saved = admin.get("/absences").int_at("absences.size") == 1
    helper = if is_saved { "Bo" } else { "Ann" }
    expect booked(admin.get("/days/{tuesday}")) == "breakfast 07:30 {helper}, lunch 12:00 {helper}"
    if reply.end is :status(201) { expect is_saved }

    expect booked(absent_on_tuesday(keyed, ann)) == "breakfast 07:30 Bo, lunch 12:00 Bo"
    expect admin.get("/absences").int_at("absences.size") == 1
  })
}

// A customer here is one person, with a relative and a helper of their own.
fn set_up_household(name: Str) -> Customer {
  admin = log_in("admin")
  (relative, former, phone) = (sign_up(name), sign_up("{name}-former"), sign_up("{name}-helper"))
  helper = add_helper(admin, "{name}'s helper")
  plan =
    "\"address\":\"{name}'s street\",{two_meals}".replace(`"09:00"`, `"09:00", "usual": "08:00"`)
  person = add_person(admin, "{name}'s mother", plan, [helper])
  _ = admin.put("/days/{tuesday}", "")
  _ = absent_on_tuesday(admin, helper, from: "20:00")
  _ = move(admin, person, "lunch", "12:15")
  _ = call_off(admin, person, "breakfast", 0)
  _ = add_stay(admin, person, "{tuesday}T07:00", "{tuesday}T07:45")
  _ = admin.put("/helpers/{helper}/accounts/{account_of(phone)}", "")
  for client in [relative, former] {
    _ = admin.put("/people/{person}/relatives/{account_of(client)}", "")
  }

  _ = relative.get("/people/{person}/days/{tuesday}")
  _ = phone.get("/helpers/{helper}/days/{tuesday}")

  Customer {
    people: [relative, phone],
    staff: [admin],
    staff_only: [
      "/* except /join /login /logout /me /healthz /people/:id/days/:date /helpers/:id/days/:date",
    ],
    leavers: [
      (former, admin.new_request("DELETE", "/people/{person}/relatives/{account_of(former)}", "")),
    ],
  }
}

test "each route keeps households apart" {
  set_time_limit(5m)

  // Left to itself, the test has the admin appoint the former relative, who then rightly sees all.
  // So that route has a scene of its own, above.
  access_test.run(with_server, set_up_household, [:untested("PUT /coordinators/:account")])
}

test "no sequence of requests breaks a rule or gets a 500" (seed: request_search.Seed) {
  set_time_limit(120s)
  request_search.run(with_server, seed, set_up_household)
}
