// What's true of all the saved rows at once. A new server's State is valid, and `State.rules` has
// `stet prove` show that every mutation keeps it so.
import server/private_rows
import ./apart
import ./state { State }

// apart.stet has the last of these.
pub spec fn is_valid(db: State) -> Bool {
  has_no_gaps(db) and has_true_names(db) and apart.are_apart(db.updates, db.drafts)
}

pub proof fn new_state_is_valid() { claim is_valid(State {}) }

// ## Numbers

// Each update is its company's, and is either the first or follows another.
pub spec fn has_no_gaps(db: State) -> Bool {
  every company_id: Text {
    every number: Int {
      if db.updates.row((company_id, number)) is some(update) {
        update.owner == company_id
          and (number == 1 or (number > 1 and db.updates.row((company_id, number - 1)) is not none))
      }
    }
  }
}

pub fn updates_leave_no_gaps(before: State, after: State) -> Bool {
  after.updates.all_changes(before.updates, ((company_id, number), _, now) => {
    now?.owner == company_id
      and (number == 1 or (number > 1 and after.updates.has((company_id, number - 1))))
  })
}

// So a company's keys, in order, have the numbers 1, 2, 3 and so on.
pub proof fn keys_count_up(db: State, company_id: Str, keys: [(Text, Int)]) {
  require are_its_keys(db, company_id, keys)
  claim if has_no_gaps(db) {
    db.has_published(company_id, keys.size) and every at, key in keys { key.1 == at + 1 }
  }

  if has_no_gaps(db) {
    prove every at in 0..keys.size { keys[at].1 == at + 1 } by {
      key_has_its_number(db, company_id, keys, at)
    }

    prove every number in 1..=keys.size {
      keys[number - 1] == (company_id, number) and db.updates.row((company_id, number)) is not none
    }
  }
}

proof fn key_has_its_number(db: State, company_id: Str, keys: [(Text, Int)], at: Int) {
  require has_no_gaps(db) and are_its_keys(db, company_id, keys) and 0 <= at < keys.size
  claim keys[at].1 == at + 1

  if at > 0 { key_has_its_number(db, company_id, keys, at - 1) }
}

spec fn are_its_keys(db: State, company_id: Str, keys: [(Text, Int)]) -> Bool {
  are_saved = every key in keys { key.0 == company_id and db.updates.row(key) is not none }
  are_all = every number: Int {
    if db.updates.row((company_id, number)) is not none { keys.has((company_id, number)) }
  }

  are_in_order = every later in 0..keys.size {
    every earlier in 0..later { keys[earlier].1 < keys[later].1 }
  }

  are_saved and are_all and are_in_order
}

// ## Names

// Each line has the keys of the names that it shows, so it can't answer another's pin.
pub spec fn has_true_names(db: State) -> Bool {
  in_drafts = every company_id: Text {
    if db.drafts.row(company_id) is some(stored)
        and stored.read(private_rows.read_as(stored.owner)) is some(draft) {
      every line in draft.lines { line.has_true_keys() }
    }
  }

  in_updates = every key: (Text, Int) {
    if db.updates.row(key) is some(stored)
        and stored.read(private_rows.read_as(stored.owner)) is some(update) {
      every line in update.lines { line.has_true_keys() }
    }
  }

  in_drafts and in_updates
}
