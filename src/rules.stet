// The rules in NOTES.md about saved data. Each compares the State before and after a change that's
// made for `user_id`, and `State.rules` applies them all to every change.
import ./state { State }

pub fn people_set_own_details(before: State, after: State, user_id: Str) -> Bool {
  after.people.all_changes(before.people, (id, _, _) => id == user_id)
}

pub fn founders_keep_companies(before: State, after: State, user_id: Str) -> Bool {
  after.companies.all_changes(before.companies, (_, was, now) => {
    (was is none or was?.founder_id == user_id) and now?.founder_id == user_id
  })
}
