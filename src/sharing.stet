// What relatives and helpers see, and the routes by which coordinators let them.
//
// An account is linked by its id, which its owner hands over. A name wouldn't do, since anyone can
// sign up under any name that's free.
import error
import json { Json }
import time { Date }
import server/http { Request, Response, SignedIn, Staff }
import server/verbs { Verbs }
import ./calendar { agency_calendar }
import ./replies { Me, Named }
import ./reports { Report }
import ./state { Links, database }

pub fn add_routes(edit router: http.Router<Text>) {
  router.read("GET /me", show_me)
  router.read("GET /people/:id/days/:date", show_who_is_coming)
  router.read("GET /helpers/:id/days/:date", show_round)

  router.read("GET /people/:id/relatives", list_relatives)
  router.write("PUT /people/:id/relatives/:account", add_relative)
  router.write("DELETE /people/:id/relatives/:account", remove_relative)
  router.read("GET /helpers/:id/accounts", list_helper_accounts)
  router.write("PUT /helpers/:id/accounts/:account", add_helper_account)
  router.write("DELETE /helpers/:id/accounts/:account", remove_helper_account)
}

data AccountList is Json { accounts: List<Named> }

fn show_me(caller: SignedIn<Text>, request: Request) -> Me {
  database.read(request, state => replies.me(state, caller))
}

fn show_who_is_coming(caller: SignedIn<Text>, request: Request, id: Str, date: Date) -> Report {
  calendar = agency_calendar(Clock.now())
  database.read(request, state => replies.who_is_coming(state, calendar, caller, id, date))
}

fn show_round(caller: SignedIn<Text>, request: Request, id: Str, date: Date) -> Report {
  calendar = agency_calendar(Clock.now())
  database.read(request, state => replies.round(state, calendar, caller, id, date))
}

fn accounts_of(links: Links, id: Str) -> AccountList {
  members = database.members()
  AccountList {
    accounts: links.all().under(id).keys().map(((_, account)) => Named {
      id: account,
      name: members.get(account)?.name else panic("accounts are never removed"),
    }),
  }
}

fn list_relatives(_: Staff<Text>, id: Str) -> AccountList {
  state = database.state()
  if not state.people.has(id) { fail error.not_found() }
  accounts_of(state.relatives, id)
}

fn add_relative(caller: Staff<Text>, request: Request, id: Str, account: Str) -> Response {
  database.write(request, caller, (state, tx) => {
    if not state.people.has(id) or tx.members.get(account) is none { fail error.not_found() }
    state.relatives.put((id, account), tx.now)
    http.empty(204)
  })
}

fn remove_relative(caller: Staff<Text>, request: Request, id: Str, account: Str) -> Response {
  database.write(request, caller, (state, _) => unlink(edit state.relatives, id, account))
}

fn list_helper_accounts(_: Staff<Text>, id: Str) -> AccountList {
  state = database.state()
  if not state.helpers.has(id) { fail error.not_found() }
  accounts_of(state.helper_accounts, id)
}

fn add_helper_account(caller: Staff<Text>, request: Request, id: Str, account: Str) -> Response {
  database.write(request, caller, (state, tx) => {
    if not state.helpers.has(id) or tx.members.get(account) is none { fail error.not_found() }
    state.helper_accounts.put((id, account), tx.now)
    http.empty(204)
  })
}

fn remove_helper_account(caller: Staff<Text>, request: Request, id: Str, account: Str) -> Response {
  database.write(request, caller, (state, _) => unlink(edit state.helper_accounts, id, account))
}

// A mistyped id gets 404, so that nobody thinks they've ended access that's still there.
fn unlink(edit links: Links, id: Str, account: Str) -> Response {
  if not links.has((id, account)) { fail error.not_found() }
  links.remove((id, account))
  http.empty(204)
}
