// Who may see what. Only coordinators can change anything, and their routes take a `Staff` caller.
// The routes that others can reach ask here first. Whatever they may not see gets 404, as if it
// didn't exist.
import error
import time { Date }
import server/http { SignedIn }
import ./calendar { Calendar }
import ./reports { Addresses }
import ./state { State, coordinator_role }

pub spec fn may_see_person(state: State, caller: SignedIn<Text>, person_id: Str) -> Bool {
  state.people.has(person_id)
    and (caller.role >= coordinator_role or state.relatives.has((person_id, caller.id)))
}

pub spec fn may_see_round(state: State, caller: SignedIn<Text>, helper_id: Str) -> Bool {
  state.helpers.has(helper_id)
    and (caller.role >= coordinator_role or state.helper_accounts.has((helper_id, caller.id)))
}

pub fn check_may_see_person(state: State, caller: SignedIn<Text>, person_id: Str) {
  claim succeeds == may_see_person(state, caller, person_id)

  is_allowed = caller.role >= coordinator_role or state.relatives.has((person_id, caller.id))
  if not is_allowed or not state.people.has(person_id) { fail error.not_found() }
}

pub fn check_may_see_round(state: State, caller: SignedIn<Text>, helper_id: Str) {
  claim succeeds == may_see_round(state, caller, helper_id)

  is_allowed = caller.role >= coordinator_role or state.helper_accounts.has((helper_id, caller.id))
  if not is_allowed or not state.helpers.has(helper_id) { fail error.not_found() }
}

// A round has each person's present address, which a helper has no use for once the day is over.
pub fn addresses_in_round(caller: SignedIn<Text>, calendar: Calendar, date: Date) -> Addresses {
  claim (result is :hidden) == (caller.role < coordinator_role and date < calendar.today)

  if caller.role >= coordinator_role or date >= calendar.today { :shown } else { :hidden }
}
