// What the server saves. rules.stet has the rules that every change to it must pass.
import server/members
import server/private_rows { Private, Reader }
import server/saved_state
import server/store
import ../share/words { Name, Question }
import ./invariants { has_no_gaps, is_valid }
import ./lines { Line }
import ./names { Names, ProspectKey }
import ./rules
import ./story { Story }

// The address has been confirmed by a mailed code, and is spelled as `addresses.read` gives it.
// `invited_at` has the times of the last invitations that this person sent.
pub data Person { name: Name, email: Text, invited_at: List<Moment> = [] }
pub data PersonIndexes { email: store.Index<Text> }

pub PersonIndexes is store.Indexes<Text, Person> {
  fn add_keys(edit self, _id: Text, person: Person) { @email.add(person.email) }
}

pub data Company { name: Name, founder_id: Text }
pub data CompanyIndexes { founder: store.Index<Text> }

pub CompanyIndexes is store.Indexes<Text, Company> {
  fn add_keys(edit self, _id: Text, company: Company) { @founder.add(company.founder_id) }
}

// An adviser's place in a company.
pub data Seat { since: Moment }
pub data SeatIndexes { adviser: store.Index<Text> }

pub SeatIndexes is store.Indexes<(Text, Text), Seat> {
  fn add_keys(edit self, key: (Text, Text), _seat: Seat) { @adviser.add(key.1) }
}

// `sent_at` is when it was last sent.
pub data Invitation { sent_at: Moment }
pub data InvitationIndexes { email: store.Index<Text> }

pub InvitationIndexes is store.Indexes<(Text, Text), Invitation> {
  fn add_keys(edit self, key: (Text, Text), _invitation: Invitation) { @email.add(key.1) }
}

// The invitations that one founder has lately sent to one address, whatever became of them.
pub data Tally { sent: List<Sent> }
pub data Sent { company_id: Text, at: Moment }

// A founder may invite one address this many times in this many days.
pub const max_per_address = 3
pub const days_counted = 30

pub const max_lines = 200

// Each pin may need a line of its own, so with any more a company might never publish again.
pub const max_pins = max_lines

// The lines of a draft or an update. No two have the same name. apart.stet proves that no two are
// about the same prospect.
pub type Lines = List<Line> where it.size <= max_lines and are_distinct(it)

fn are_distinct(lines: [Line]) -> Bool {
  claim result == lines.all_distinct(line => line.name_key)

  Set.of(lines.map(line => line.name_key)).size == lines.size
}

pub data Draft { lines: Lines }

// `prospect` is the key that the prospect had when it was pinned, which a later join may replace.
pub data Pin { adviser_id: Text, prospect: ProspectKey, question: Question }

// `pins` are those that the update answered.
pub data Update { published_at: Moment, lines: Lines, pins: List<Pin> } where not lines.is_empty()

pub type State {
  // By user id.
  pub people: store.Table<Text, Person, store.InMemory, PersonIndexes> = store.Table(),

  pub companies: store.Table<Text, Company, store.InMemory, CompanyIndexes> = store.Table(),

  // By company and user id.
  pub seats: store.Table<(Text, Text), Seat, store.InMemory, SeatIndexes> = store.Table(),

  // By company and address.
  pub invitations: store.Table<(Text, Text), Invitation, store.InMemory, InvitationIndexes> =
    store.Table(),

  // By founder and address.
  pub tallies: store.Table<(Text, Text), Tally> = store.Table(),

  // By company. Each row's owner is the founder.
  pub drafts: store.Table<Text, Private<Draft>> = store.Table(),

  // By company and number. Each row's owner is the company.
  pub updates: store.Table<(Text, Int), Private<Update>> = store.Table(),

  // By company and adviser, so that nobody can have two.
  pub pins: store.Table<(Text, Text), Pin> = store.Table(),

  // How many starts have converted the saved addresses. The rules know that change by it.
  pub respellings: Int = 0,
}

pub State is store.Tables

// The rules and the mutations share these helpers, so only their claims would notice a slip in one.

pub fn State.is_founder(self, company_id: Str, user_id: Str) -> Bool {
  claim result == (@companies.row(company_id)?.founder_id == user_id)

  @companies.get(company_id) is some(company) and company.founder_id == user_id
}

pub fn State.is_adviser(self, company_id: Str, user_id: Str) -> Bool {
  claim result == (@seats.row((company_id, user_id)) is not none)

  @seats.has((company_id, user_id))
}

pub fn State.email_of(self, user_id: Str) -> Text? {
  claim result == @people.row(user_id)?.email

  @people.get(user_id)?.email
}

// Whether the company has an invitation waiting for this user's own address.
pub spec fn State.has_invited(self, company_id: Str, user_id: Str) -> Bool {
  @people.row(user_id) is some(person) and @invitations.row((company_id, person.email)) is not none
}

// The founder's invitations to this address that still count against them.
pub fn State.counted(self, founder_id: Str, address: Str, now: Moment) -> List<Sent> {
  claim if @tallies.row((founder_id, address)) is some(tally) {
    result == tally.sent.filter(sent => now - sent.at < 720h)
  } else {
    result.is_empty()
  }

  tally = @tallies.get((founder_id, address)) else return []
  tally.sent.filter(sent => now - sent.at < 24h * days_counted)
}

pub fn State.next_number(self, company_id: Str) -> Int {
  claim result == @updates.count_in(:under(company_id)) + 1
  claim if has_no_gaps(self) { @has_published(company_id, result - 1) }

  @update_keys(company_id).size + 1
}

fn State.update_keys(self, company_id: Str) -> List<(Text, Int)> {
  claim result.size == @updates.count_in(:under(company_id))
  claim if has_no_gaps(self) {
    every at, key in result { key == (company_id, at + 1) }
  }

  claim if has_no_gaps(self) { @has_published(company_id, result.size) }

  keys = @updates.keys_in(:under(company_id))
  prove every key in keys { key.0 == company_id }
  prove every number: Int {
    if @updates.row((company_id, number)) is not none { keys.has((company_id, number)) }
  }

  proof invariants.keys_count_up(self, company_id, keys)
  keys
}

// The company's updates have the numbers from 1 to `count`, and no others.
pub spec fn State.has_published(self, company_id: Str, count: Int) -> Bool {
  every number: Int {
    (@updates.row((company_id, number)) is not none) == (1 <= number <= count)
  }
}

pub fn State.pins_in(self, company_id: Str) -> List<Pin> {
  claim every adviser_id: Text {
    if @pins.row((company_id, adviser_id)) is some(pin) { result.has(pin) }
  }

  claim every pin in result {
    any adviser_id: Text { @pins.row((company_id, adviser_id)) == pin }
  }

  claim result.size == @pins.count_in(:under(company_id))

  rows = @pins.all().under(company_id).to_list()
  prove every (key, _) in rows { key.0 == company_id }
  prove every (key, pin) in rows { @pins.row((company_id, key.1)) == pin }
  rows.map(row => row.1)
}

// All that the reader's company has published, oldest first.
pub fn State.published(self, reader: Reader) -> List<Update> {
  claim result.size == @updates.count_in(:under(reader.owner))
  claim if has_no_gaps(self) { @has_published(reader.owner, result.size) }
  claim if has_no_gaps(self) {
    every at, update in result { @updates.row((reader.owner, at + 1))?.read(reader) == update }
  }

  @update_keys(reader.owner).map(key => {
    stored = @updates.get(key) else panic("each key has a row")
    copy (stored.read(reader) else panic("an update is owned by its company"))
  })
}

// The saved draft's lines, for claims. Code has to ask a Member.
pub spec fn State.drafted(self, company_id: Str, user_id: Str) -> [Line] {
  stored = @drafts.row(company_id) else return []
  draft = stored.read(private_rows.read_as(user_id)) else return []
  draft.lines
}

pub fn story_of(updates: [Update]) -> Story { Story.of(updates.map(update => update.lines)) }

pub fn names_of(updates: [Update]) -> Names { Names.of(updates.map(update => update.lines)) }

pub const database = saved_state.Database<State>.new()

// Users sign in with an email address that they've shown is theirs. Their session is in a cookie.
pub const store_options: saved_state.Options = saved_state.Options {
  members: members.Options { token_transport: :cookie, names: :confirmed_emails },
}

pub State is saved_state.Stored {
  keeps_members = true
  keeps_jobs = true

  // This runs after every change, and nothing is saved if a rule is broken.
  fn rules(before: State, after: State, edit tx: saved_state.Tx) {
    // A new table won't compile until it's listed here, as a reminder to give it a rule.
    State {
      people: _,
      companies: _,
      seats: _,
      invitations: _,
      tallies: _,
      drafts: _,
      updates: _,
      pins: _,
      respellings: _,
    } = after

    rules.about_addresses(before, after, edit tx)
    rules.about_companies(before, after, edit tx)
    rules.about_publishing(before, after, edit tx, id => private_rows.read_as(id))
    rules.about_pins(before, after, edit tx, id => private_rows.read_as(id))
    rules.about_names(before, after, edit tx, id => private_rows.read_as(id))
    if not tx.skips_proof {
      proved require if is_valid(before) { is_valid(after) }
    }
  }

  // This runs after every change too, and on all of the rows when a new release first starts.
  fn invariants(before: State, after: State, edit checks: saved_state.Checks) {
    is_numbered = invariants.updates_leave_no_gaps(before, after)
    checks.guard_rule("updates are numbered from 1 with no gaps", is_numbered)
    proved require if has_no_gaps(before) and checks.have_passed() { has_no_gaps(after) }
  }
}
