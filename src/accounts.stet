// Signing up, logging in and appointing coordinators. A new account can see nothing until a
// coordinator links it to a helper or to a person.
import error
import server/http { Anyone, NoLimit, Request, Response, SignedIn, Staff }
import server/members
import server/verbs { Verbs }
import ./state { admin_role, coordinator_role, database }

pub fn add_routes(edit router: http.Router<Text>) {
  router.write("POST /logout", log_out)
  router.write("PUT /coordinators/:account", appoint)
  router.write("DELETE /coordinators/:account", dismiss)

  // These hash a password, so they get a longer time limit.
  router.with(members.slow, group => {
    group.write("POST /join", join)
    group.write("POST /login", log_in)
  })
}

// server/members limits the rate of these two itself.
fn join(_: Anyone<NoLimit>, request: Request) -> Response {
  members.sign_up_by_name(request, database)
}

fn log_in(_: Anyone<NoLimit>, request: Request) -> Response {
  members.log_in_by_name(request, database)
}

fn log_out(caller: SignedIn<Text>, request: Request) -> Response {
  members.log_out(request, caller, database)
}

fn appoint(caller: Staff<Text>, request: Request, account: Str) -> Response {
  set_role(caller, request, account, coordinator_role)
}

fn dismiss(caller: Staff<Text>, request: Request, account: Str) -> Response {
  set_role(caller, request, account, 0)
}

fn set_role(caller: Staff<Text>, request: Request, account: Str, role: Int) -> Response {
  if caller.role < admin_role { fail error.forbidden("only the admin chooses coordinators") }
  database.write(request, caller, (_, tx) => {
    members.set_role(edit tx, account, role, members.as_staff(caller), database)
    http.empty(204)
  })
}
