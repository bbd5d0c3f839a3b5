// The routes by which coordinators enter people, with their visits and gaps.
import error
import format
import json { Json }
import server/http { Created, Reply, Request, Response, Staff }
import server/verbs { Verbs }
import ./calendar { agency_calendar }
import ./care { Person }
import ./reports { replan_and_report }
import ./state { State, database }

pub fn add_routes(edit router: http.Router<Text>) {
  router.read("GET /people", list)
  router.read("GET /people/:id", show)

  // allow(mass-assignment): a coordinator sets every field of a person.
  router.write("POST /people", create)

  // allow(mass-assignment): the same.
  router.write("PUT /people/:id", update)
  router.write("DELETE /people/:id", remove)
}

data PersonView is Json { id: Text, person: format.Flat<Person> }
data ListedPerson is Json { id: Text, name: Text }
data PersonList is Json { people: List<ListedPerson> }

fn view(id: Str, person: Person) -> PersonView { PersonView { id, person: format.Flat(person) } }

fn list(_: Staff<Text>, request: Request) -> PersonList {
  database.read(request, state => PersonList {
    people: state.people.all().map(row => ListedPerson { id: row.key(), name: row.value().name }),
  })
}

fn show(_: Staff<Text>, request: Request, id: Str) -> PersonView {
  database.read(request, state => view(id, error.found(state.people.get(id))))
}

fn check_person(state: State, person: Person) {
  if person.flaw() is some(flaw) { fail error.bad_request(code: "{flaw}") }
  error.check(person.familiar.all(id => state.helpers.has(id)), code: "unknown_helper")
}

fn create(caller: Staff<Text>, request: Request, person: Person) -> Response {
  database.write(request, caller, (state, tx) => {
    check_person(state, person)
    id = tx.new_id()
    state.people.insert(id, person)
    Created(replan_and_report(edit state, agency_calendar(tx.now), id)).respond()
  })
}

fn update(caller: Staff<Text>, request: Request, id: Str, person: Person) -> Response {
  database.write(request, caller, (state, tx) => {
    if not state.people.has(id) { fail error.not_found() }
    check_person(state, person)
    state.replace_person(id, person)
    http.json_of(200, replan_and_report(edit state, agency_calendar(tx.now), id))
  })
}

fn remove(caller: Staff<Text>, request: Request, id: Str) -> Response {
  database.write(request, caller, (state, tx) => {
    if not state.people.has(id) { fail error.not_found() }
    state.remove_person(id)
    http.json_of(200, replan_and_report(edit state, agency_calendar(tx.now), id))
  })
}
