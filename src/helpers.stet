// The routes by which coordinators keep the list of helpers.
import error
import format
import json { Json }
import server/http { Created, Reply, Request, Response, Staff }
import server/verbs { Verbs }
import ./calendar { agency_calendar }
import ./care { Helper }
import ./reports { replan_and_report }
import ./state { database }

pub fn add_routes(edit router: http.Router<Text>) {
  router.read("GET /helpers", list)

  // allow(mass-assignment): a coordinator sets every field of a helper.
  router.write("POST /helpers", create)

  // allow(mass-assignment): the same.
  router.write("PUT /helpers/:id", update)
}

data HelperView is Json { id: Text, helper: format.Flat<Helper> }
data HelperList is Json { helpers: List<HelperView> }

fn view(id: Str, helper: Helper) -> HelperView { HelperView { id, helper: format.Flat(helper) } }

fn list(_: Staff<Text>, request: Request) -> HelperList {
  database.read(request, state => HelperList {
    helpers: state.helpers.all().map(row => view(row.key(), row.value())),
  })
}

fn create(caller: Staff<Text>, request: Request, helper: Helper) -> Response {
  database.write(request, caller, (state, tx) => {
    id = tx.new_id()
    state.helpers.insert(id, helper)
    Created(replan_and_report(edit state, agency_calendar(tx.now), id)).respond()
  })
}

fn update(caller: Staff<Text>, request: Request, id: Str, helper: Helper) -> Response {
  database.write(request, caller, (state, tx) => {
    if not state.helpers.has(id) { fail error.not_found() }
    state.helpers.put(id, helper)
    http.json_of(200, replan_and_report(edit state, agency_calendar(tx.now), id))
  })
}
