// All that's allowed for the addresses that an earlier release spelled differently. A start
// converts those in the State, so that everything else can compare them as they're saved. It can't
// reach the sign-in library's accounts or the mail that's queued, so those are looked up through
// here.
import unicode
import server/rules
import ./addresses
import ./state { Person, State, Tally, database, max_per_address }

// A saved address, as it's spelled today.
pub fn respelled(saved: Str) -> Text { addresses.read(saved) else saved }

// ## Accounts

// The name that the sign-in library has for the account at this address, if there is one. An
// earlier release gave it the spelling that was typed, and so could let one address join twice.
// Then each account has its own spelling, and any other means the older one.
pub fn account_name(typed: Str, address: Str) -> Text? {
  joined_as(typed, address) else try oldest_account(address)
}

fn joined_as(typed: Str, address: Str) -> Text? {
  member = try database.members().by_name(unicode.trim(typed))
  if addresses.read(member.name) == address { member.name } else { none }
}

fn oldest_account(address: Str) -> Text? {
  oldest = try database.state().people.all_with_key(it => it.email, address).keys().min()
  database.members().get(oldest)?.name else panic("each person is a member")
}

// ## The conversion

// This saves nothing unless an address needs it, so that the earlier release can still start.
pub fn run_if_due() {
  if is_due(database.state()) {
    database.change(rules.no_caller(), (db, _) => db = converted(db))
  }
}

fn is_due(db: State) -> Bool {
  db.people.all().values().any(person => is_outdated(person.email))
    or (db.invitations.all().keys() + db.tallies.all().keys()).any(key => is_outdated(key.1))
}

fn is_outdated(saved: Str) -> Bool { respelled(saved) != saved }

// The change and the rule that checks it both call this, which is how the rule is proved.
pub fn converted(before: State) -> State {
  claim identical(result, State {
    ..before,
    people: result.people,
    invitations: result.invitations,
    tallies: result.tallies,
    respellings: result.respellings,
  })

  claim result.respellings > before.respellings

  var db = copy before
  db.respellings += 1
  for (id, person) in db.people.all().to_list() {
    if is_outdated(person.email) {
      db.people.put(id, Person { ..person, email: respelled(person.email) })
    }
  }

  merge_invitations(edit db)
  merge_tallies(edit db)
  db
}

// Two to one address become the one that was sent last. One to someone who is already in the
// company goes, since it could bring them back after they were removed.
fn merge_invitations(edit db: State) {
  for ((company_id, saved), invitation) in db.invitations.all().to_list() {
    address = respelled(saved)
    is_in = db.people
      .all_with_key(it => it.email, address)
      .keys()
      .any(id => db.is_founder(company_id, id) or db.is_adviser(company_id, id))
    if address == saved and not is_in { continue }

    db.invitations.remove((company_id, saved))
    is_outdone = db.invitations.get((company_id, address)) is some(other)
      and other.sent_at > invitation.sent_at
    if not is_in and not is_outdone { db.invitations.put((company_id, address), invitation) }
  }
}

// Together they may be over the limit, and then it's the latest few that say how long to wait.
fn merge_tallies(edit db: State) {
  for ((founder_id, saved), tally) in db.tallies.all().to_list() {
    if not is_outdated(saved) { continue }
    key = (founder_id, respelled(saved))
    sent = (tally.sent + (db.tallies.get(key)?.sent else [])).sorted_by(it => it.at)
    db.tallies.remove((founder_id, saved))
    db.tallies.put(key, Tally { sent: sent[max(0, sent.size - max_per_address)..] })
  }
}
