// The rules in NOTES.md about saved data. Each compares the State before and after a change that's
// made for `user_id`, and `State.rules` applies them all to every change.
import server/private_rows { Reader }
import ./respelling
import ./state { Sent, State, max_lines, names_of, story_of }
import ./story { Line, prospect_key }

// This takes the place of the rules about people, invitations and tallies, for that one change.
pub fn starts_only_respell(before: State, after: State, user_id: Str) -> Bool {
  var expected = copy before

  // allow(lost-edit): this run is only compared.
  respelling.run(edit expected)
  user_id == ""
    and after.people.all().to_list() == expected.people.all().to_list()
    and after.invitations.all().to_list() == expected.invitations.all().to_list()
    and after.tallies.all().to_list() == expected.tallies.all().to_list()
}

pub fn people_set_own_details(before: State, after: State, user_id: Str) -> Bool {
  after.people.all_changes(before.people, (id, _, _) => id == user_id)
}

// Invitations go by the address, so whoever could change theirs could take someone else's.
pub fn addresses_never_change(before: State, after: State) -> Bool {
  after.people.all_changes(before.people, (_, was, now) => was is none or now?.email == was?.email)
}

// This isn't a unique index, since an earlier release let some addresses join twice.
pub fn addresses_join_once(before: State, after: State) -> Bool {
  after.people.all_new_values(
    before.people,
    person => person.email,
    email => after.people.count_by(it => it.email, email) == 1,
  )
}

pub fn founders_keep_companies(before: State, after: State, user_id: Str) -> Bool {
  after.companies.all_changes(before.companies, (_, was, now) => {
    (was is none or was?.founder_id == user_id) and now?.founder_id == user_id
  })
}

// Whoever is invited may remove the invitation, by answering it.
pub fn founders_invite(before: State, after: State, user_id: Str) -> Bool {
  after.invitations.all_changes(before.invitations, ((company_id, email), _, now) => {
    before.is_founder(company_id, user_id) or (now is none and before.email_of(user_id) == email)
  })
}

// The tally names the company, so that one entry can't cover invitations from two.
pub fn invitations_are_counted(before: State, after: State, user_id: Str, time: Moment) -> Bool {
  after.invitations.all_changes(before.invitations, ((company_id, email), _, now) => {
    if now is none { return true }
    tally = after.tallies.get((user_id, email)) else return false
    earlier = before.counted(user_id, email, time)
    earlier.size < 3 and tally.sent == earlier + [Sent { company_id, at: time }]
  })
}

pub fn tallies_only_grow(before: State, after: State, time: Moment) -> Bool {
  after.tallies.all_changes(before.tallies, ((founder_id, email), _, now) => {
    earlier = before.counted(founder_id, email, time)
    tally = now else return earlier.is_empty()
    tally.sent.size >= earlier.size and tally.sent[..earlier.size] == earlier
  })
}

pub fn advisers_accept_invitations(before: State, after: State, user_id: Str) -> Bool {
  after.seats.all_changes(before.seats, ((company_id, adviser_id), _, now) => {
    is_founder = before.is_founder(company_id, user_id)
    if now is none { return is_founder or adviser_id == user_id }

    // The invitation is used up, so that it can't bring back an adviser who was removed.
    email = before.email_of(user_id) else return false
    adviser_id == user_id
      and not is_founder
      and before.invitations.has((company_id, email))
      and not after.invitations.has((company_id, email))
  })
}

pub fn founders_write_drafts(before: State, after: State, user_id: Str) -> Bool {
  after.drafts.all_changes(before.drafts, (company_id, _, now) => {
    before.is_founder(company_id, user_id) and (now is none or now?.owner == user_id)
  })
}

pub fn updates_never_change(before: State, after: State) -> Bool {
  after.updates.all_old_rows(before.updates, _ => false)
}

pub fn founders_publish_in_order(before: State, after: State, user_id: Str) -> Bool {
  after.updates.all_changes(before.updates, ((company_id, number), _, now) => {
    before.is_founder(company_id, user_id)
      and number == before.next_number(company_id)
      and now?.owner == company_id
  })
}

// Only `State.rules` may make a Reader for any company, so it passes in `reader_for`.
pub fn updates_answer_pins(before: State, after: State, reader_for: fn(Str) -> Reader) -> Bool {
  after.updates.all_changes(before.updates, ((company_id, _), _, now) => {
    stored = now else return true
    update = stored.read(reader_for(company_id)) else return false
    pins = before.pins_in(company_id)
    names = names_of(before.published(reader_for(company_id)))
    update.pins == pins and pins.all(pin => names.mentions(update.lines, pin.prospect))
  })
}

// A join changes who the old updates are about, so this looks at those too.
pub fn updates_keep_prospects_apart(
  before: State,
  after: State,
  reader_for: fn(Str) -> Reader,
) -> Bool {
  after.updates.all_changes(before.updates, ((company_id, _), _, _) => {
    updates = after.published(reader_for(company_id))
    names = names_of(updates)
    updates.all(
      it => Set.of(it.lines.map(line => names.prospect_of(line.prospect))).size == it.lines.size
    )
  })
}

pub fn updates_are_the_draft(
  before: State,
  after: State,
  user_id: Str,
  reader_for: fn(Str) -> Reader,
) -> Bool {
  after.updates.all_changes(before.updates, ((company_id, _), _, now) => {
    stored = now else return true
    update = stored.read(reader_for(company_id)) else return false
    stored_draft = before.drafts.get(company_id) else return false
    draft = stored_draft.read(reader_for(user_id)) else return false
    update.lines == draft.lines and not after.drafts.has(company_id)
  })
}

pub fn updates_free_pins(before: State, after: State) -> Bool {
  after.updates.all_changes(before.updates, ((company_id, _), _, _) => {
    after.pins.count_under(company_id) == 0
  })
}

pub fn advisers_pin_the_vanished(
  before: State,
  after: State,
  user_id: Str,
  reader_for: fn(Str) -> Reader,
) -> Bool {
  after.pins.all_changes(before.pins, ((company_id, adviser_id), _, now) => {
    pin = now else return true
    adviser_id == user_id
      and pin.adviser_id == user_id
      and before.is_adviser(company_id, user_id)
      and story_of(before.published(reader_for(company_id))).has_vanished(pin.prospect)
  })
}

// Any new update answers the pin, by `updates_answer_pins`.
pub fn pins_stay(before: State, after: State, user_id: Str) -> Bool {
  after.pins.all_changes(before.pins, ((company_id, adviser_id), _, _) => {
    next = (company_id, before.next_number(company_id))
    adviser_id == user_id or (after.updates.has(next) and not before.updates.has(next))
  })
}

pub fn pins_fit_in_an_update(before: State, after: State) -> Bool {
  after.pins.all_changes(before.pins, ((company_id, _), was, _) => {
    was is not none or after.pins.count_under(company_id) <= max_lines
  })
}

// This isn't a `where` on Line, or tested at a start, since a newer Unicode could change the key of
// some rare name, and that mustn't keep the server from starting.
pub fn lines_have_true_names(before: State, after: State, reader_for: fn(Str) -> Reader) -> Bool {
  in_drafts = after.drafts.all_changes(before.drafts, (_, _, now) => {
    stored = now else return true
    stored.read(reader_for(stored.owner)) is some(draft) and are_filed_by_name(draft.lines)
  })

  in_updates = after.updates.all_changes(before.updates, (_, _, now) => {
    stored = now else return true
    stored.read(reader_for(stored.owner)) is some(update) and are_filed_by_name(update.lines)
  })

  in_drafts and in_updates
}

fn are_filed_by_name(lines: [Line]) -> Bool {
  claim result == every line in lines { line.has_true_keys() }

  lines.all(line => {
    line.prospect == prospect_key(line.name)
      and line.formerly?.prospect == line.formerly.map(former => prospect_key(former.name))
  })
}
