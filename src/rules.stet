// The rules in NOTES.md about saved data. Each compares the State before and after a change that's
// made for `user_id`. `State.rules` puts every change through each section's first function, where
// a `proved require` has `stet prove` show that no change can break that rule.
//
// Only `State.rules` may make a Reader for any company, so it passes in `reader_for`.
import server/private_rows { Reader }
import server/saved_state { Tx }
import ./lines { Line, key_of }
import ./respelling
import ./state { Sent, State, max_lines, names_of, story_of }

// ## People, their addresses and invitations

// Converting an earlier release's addresses has to rewrite everyone's rows. So that one change is
// let off these rules, but only if it has no caller and saves exactly what the conversion gives.
pub fn about_addresses(before: State, after: State, edit tx: Tx) {
  is_conversion = is_just_the_conversion(before, after, tx.user_id)
  kept_conversion = tx.keeps_rule(
    "only a start converts addresses, and it does no more",
    is_conversion or after.respellings == before.respellings,
  )
  proved require kept_conversion

  kept_people = tx.keeps_rule(
    "a person's details are their own",
    is_conversion or people_set_own_details(before, after, tx.user_id),
  )
  proved require kept_people

  kept_addresses = tx.keeps_rule(
    "a person keeps the address that they joined with",
    is_conversion or addresses_never_change(before, after),
  )
  proved require kept_addresses

  // This rests on the sign-in library, which refuses a name that's taken.
  tx.guard_rule(
    "nobody makes a second account for an address",
    is_conversion or addresses_join_once(before, after),
  )

  kept_invitations = tx.keeps_rule(
    "only the founder invites",
    is_conversion or founders_invite(before, after, tx.user_id),
  )
  proved require kept_invitations

  kept_limit = tx.keeps_rule(
    "every invitation is counted, and none is the fourth in 30 days",
    is_conversion or invitations_are_counted(before, after, tx.user_id, tx.now),
  )
  proved require kept_limit

  kept_tallies = tx.keeps_rule(
    "an invitation counts until it's 30 days old",
    is_conversion or tallies_only_grow(before, after, tx.now),
  )
  proved require kept_tallies
}

fn is_just_the_conversion(before: State, after: State, user_id: Str) -> Bool {
  if after.respellings == before.respellings or user_id != "" { return false }
  expected = respelling.converted(before)
  after.people.all().to_list() == expected.people.all().to_list()
    and after.invitations.all().to_list() == expected.invitations.all().to_list()
    and after.tallies.all().to_list() == expected.tallies.all().to_list()
}

fn people_set_own_details(before: State, after: State, user_id: Str) -> Bool {
  after.people.all_changes(before.people, (id, _, _) => id == user_id)
}

// Invitations go by the address, so whoever could change theirs could take someone else's.
fn addresses_never_change(before: State, after: State) -> Bool {
  after.people.all_changes(before.people, (_, was, now) => was is none or now?.email == was?.email)
}

// This isn't a unique index, since an earlier release let some addresses join twice.
fn addresses_join_once(before: State, after: State) -> Bool {
  after.people.all_new_values(
    before.people,
    person => person.email,
    email => after.people.count_by(it => it.email, email) == 1,
  )
}

// Whoever is invited may remove the invitation, by answering it.
fn founders_invite(before: State, after: State, user_id: Str) -> Bool {
  after.invitations.all_changes(before.invitations, ((company_id, email), _, now) => {
    before.is_founder(company_id, user_id) or (now is none and before.email_of(user_id) == email)
  })
}

// The tally names the company, so that one entry can't cover invitations from two.
fn invitations_are_counted(before: State, after: State, user_id: Str, time: Moment) -> Bool {
  after.invitations.all_changes(before.invitations, ((company_id, email), _, now) => {
    if now is none { return true }
    tally = after.tallies.get((user_id, email)) else return false
    earlier = before.counted(user_id, email, time)
    earlier.size < 3 and tally.sent == earlier + [Sent { company_id, at: time }]
  })
}

fn tallies_only_grow(before: State, after: State, time: Moment) -> Bool {
  after.tallies.all_changes(before.tallies, ((founder_id, email), _, now) => {
    earlier = before.counted(founder_id, email, time)
    tally = now else return earlier.is_empty()
    tally.sent.size >= earlier.size and tally.sent[..earlier.size] == earlier
  })
}

// ## Companies, their advisers and drafts

pub fn about_companies(before: State, after: State, edit tx: Tx) {
  kept_companies = tx.keeps_rule(
    "a company is its founder's for good",
    founders_keep_companies(before, after, tx.user_id),
  )
  proved require kept_companies

  kept_seats = tx.keeps_rule(
    "an adviser accepts their own invitation, and stays until they leave or are removed",
    advisers_accept_invitations(before, after, tx.user_id),
  )
  proved require kept_seats

  kept_drafts = tx.keeps_rule(
    "a draft is its founder's alone",
    founders_write_drafts(before, after, tx.user_id),
  )
  proved require kept_drafts
}

fn founders_keep_companies(before: State, after: State, user_id: Str) -> Bool {
  after.companies.all_changes(before.companies, (_, was, now) => {
    (was is none or was?.founder_id == user_id) and now?.founder_id == user_id
  })
}

fn advisers_accept_invitations(before: State, after: State, user_id: Str) -> Bool {
  after.seats.all_changes(before.seats, ((company_id, adviser_id), _, now) => {
    is_founder = before.is_founder(company_id, user_id)
    if now is none { return is_founder or adviser_id == user_id }

    // The invitation is used up, so that it can't bring back an adviser who was removed.
    email = before.email_of(user_id) else return false
    adviser_id == user_id
      and not is_founder
      and before.invitations.has((company_id, email))
      and not after.invitations.has((company_id, email))
  })
}

fn founders_write_drafts(before: State, after: State, user_id: Str) -> Bool {
  after.drafts.all_changes(before.drafts, (company_id, _, now) => {
    before.is_founder(company_id, user_id) and (now is none or now?.owner == user_id)
  })
}

// ## Publishing

pub fn about_publishing(before: State, after: State, edit tx: Tx, reader_for: fn(Str) -> Reader) {
  kept_updates = tx.keeps_rule(
    "a published update is never edited or removed",
    updates_never_change(before, after),
  )
  proved require kept_updates

  kept_order = tx.keeps_rule(
    "only the founder publishes, and in order",
    founders_publish_in_order(before, after, tx.user_id),
  )
  proved require kept_order

  kept_answers = tx.keeps_rule(
    "no update leaves out a pinned prospect",
    updates_answer_pins(before, after, reader_for),
  )
  proved require kept_answers

  // This one is proved as part of `invariants.is_valid`.
  are_apart = updates_keep_prospects_apart(before, after, reader_for)
  tx.guard_rule("no update has two lines about one prospect", are_apart)

  kept_lines = tx.keeps_rule(
    "an update has just the draft's lines, and uses the draft up",
    updates_are_the_draft(before, after, tx.user_id, reader_for),
  )
  proved require kept_lines

  kept_freeing = tx.keeps_rule("publishing frees every pin", updates_free_pins(before, after))
  proved require kept_freeing
}

fn updates_never_change(before: State, after: State) -> Bool {
  after.updates.all_old_rows(before.updates, _ => false)
}

fn founders_publish_in_order(before: State, after: State, user_id: Str) -> Bool {
  after.updates.all_changes(before.updates, ((company_id, number), _, now) => {
    before.is_founder(company_id, user_id)
      and number == before.next_number(company_id)
      and now?.owner == company_id
  })
}

fn updates_answer_pins(before: State, after: State, reader_for: fn(Str) -> Reader) -> Bool {
  after.updates.all_changes(before.updates, ((company_id, _), _, now) => {
    stored = now else return true
    update = stored.read(reader_for(company_id)) else return false
    pins = before.pins_in(company_id)
    names = names_of(before.published(reader_for(company_id)))
    update.pins == pins and pins.all(pin => names.mentions(update.lines, pin.prospect))
  })
}

// A join changes who the old updates are about, so this looks at those too.
fn updates_keep_prospects_apart(
  before: State,
  after: State,
  reader_for: fn(Str) -> Reader,
) -> Bool {
  after.updates.all_changes(before.updates, ((company_id, _), _, _) => {
    updates = after.published(reader_for(company_id))
    names = names_of(updates)
    updates.all(
      it => Set.of(it.lines.map(line => names.prospect_of(line.name_key))).size == it.lines.size
    )
  })
}

fn updates_are_the_draft(
  before: State,
  after: State,
  user_id: Str,
  reader_for: fn(Str) -> Reader,
) -> Bool {
  after.updates.all_changes(before.updates, ((company_id, _), _, now) => {
    stored = now else return true
    update = stored.read(reader_for(company_id)) else return false
    stored_draft = before.drafts.get(company_id) else return false
    draft = stored_draft.read(reader_for(user_id)) else return false
    update.lines == draft.lines and not after.drafts.has(company_id)
  })
}

fn updates_free_pins(before: State, after: State) -> Bool {
  after.updates.all_changes(before.updates, ((company_id, _), _, _) => {
    after.pins.count_under(company_id) == 0
  })
}

// ## Pins

pub fn about_pins(before: State, after: State, edit tx: Tx, reader_for: fn(Str) -> Reader) {
  kept_pinning = tx.keeps_rule(
    "an adviser pins for themselves, and only a vanished prospect",
    advisers_pin_the_vanished(before, after, tx.user_id, reader_for),
  )
  proved require kept_pinning

  kept_pins = tx.keeps_rule(
    "a pin stays until it's taken back or answered",
    pins_stay(before, after, tx.user_id),
  )
  proved require kept_pins

  kept_room = tx.keeps_rule(
    "a company has no more pins than an update can answer",
    pins_fit_in_an_update(before, after),
  )
  proved require kept_room
}

fn advisers_pin_the_vanished(
  before: State,
  after: State,
  user_id: Str,
  reader_for: fn(Str) -> Reader,
) -> Bool {
  after.pins.all_changes(before.pins, ((company_id, adviser_id), _, now) => {
    pin = now else return true
    adviser_id == user_id
      and pin.adviser_id == user_id
      and before.is_adviser(company_id, user_id)
      and story_of(before.published(reader_for(company_id))).has_vanished(pin.prospect)
  })
}

// Any new update answers the pin, by `updates_answer_pins`.
fn pins_stay(before: State, after: State, user_id: Str) -> Bool {
  after.pins.all_changes(before.pins, ((company_id, adviser_id), _, _) => {
    next = (company_id, before.next_number(company_id))
    adviser_id == user_id or (after.updates.has(next) and not before.updates.has(next))
  })
}

fn pins_fit_in_an_update(before: State, after: State) -> Bool {
  after.pins.all_changes(before.pins, ((company_id, _), was, _) => {
    was is not none or after.pins.count_under(company_id) <= max_lines
  })
}

// ## Names

pub fn about_names(before: State, after: State, edit tx: Tx, reader_for: fn(Str) -> Reader) {
  // This one is proved as part of `invariants.is_valid` too.
  is_named = lines_have_true_names(before, after, reader_for)
  tx.guard_rule("a line is filed under the prospect that it names", is_named)
}

// This isn't a `where` on Line, or tested at a start, since a newer Unicode could change the key of
// some rare name, and that mustn't keep the server from starting.
fn lines_have_true_names(before: State, after: State, reader_for: fn(Str) -> Reader) -> Bool {
  in_drafts = after.drafts.all_changes(before.drafts, (_, _, now) => {
    stored = now else return true
    stored.read(reader_for(stored.owner)) is some(draft) and are_filed_by_name(draft.lines)
  })

  in_updates = after.updates.all_changes(before.updates, (_, _, now) => {
    stored = now else return true
    stored.read(reader_for(stored.owner)) is some(update) and are_filed_by_name(update.lines)
  })

  in_drafts and in_updates
}

fn are_filed_by_name(lines: [Line]) -> Bool {
  claim result == every line in lines { line.has_true_keys() }

  lines.all(line => {
    line.name_key == key_of(line.name)
      and line.formerly?.name_key == line.formerly.map(former => key_of(former.name))
  })
}
