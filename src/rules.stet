// The rules in NOTES.md about saved data. Each compares the State before and after a change that's
// made for `user_id`, and `State.rules` applies them all to every change.
import ./state { State }

pub fn people_set_own_details(before: State, after: State, user_id: Str) -> Bool {
  after.people.all_changes(before.people, (id, _, _) => id == user_id)
}

pub fn founders_keep_companies(before: State, after: State, user_id: Str) -> Bool {
  after.companies.all_changes(before.companies, (_, was, now) => {
    (was is none or was?.founder_id == user_id) and now?.founder_id == user_id
  })
}

// Whoever is invited may remove the invitation, by answering it.
pub fn founders_invite(before: State, after: State, user_id: Str) -> Bool {
  after.invitations.all_changes(before.invitations, ((company_id, email), _, now) => {
    before.is_founder(company_id, user_id) or (now is none and before.email_of(user_id) == email)
  })
}

pub fn advisers_accept_invitations(before: State, after: State, user_id: Str) -> Bool {
  after.seats.all_changes(before.seats, ((company_id, adviser_id), _, now) => {
    is_founder = before.is_founder(company_id, user_id)
    if now is none { return is_founder or adviser_id == user_id }

    // The invitation is used up, so that it can't bring back an adviser who was removed.
    email = before.email_of(user_id) else return false
    adviser_id == user_id
      and not is_founder
      and before.invitations.has((company_id, email))
      and not after.invitations.has((company_id, email))
  })
}
