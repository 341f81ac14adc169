// What the server saves. rules.stet has the rules that every change to it must pass.
import server/members
import server/saved_state
import server/store
import ../share/words { Name }
import ./rules

// The address has been confirmed by a mailed code, and is in lower case.
pub data Person { name: Name, email: Text }

pub data Company { name: Name, founder_id: Text }
pub data CompanyIndexes { founder: store.Index<Text> }

pub CompanyIndexes is store.Indexes<Text, Company> {
  fn add_keys(edit self, _id: Text, company: Company) { @founder.add(company.founder_id) }
}

// An adviser's place in a company.
pub data Seat { since: Moment }
pub data SeatIndexes { adviser: store.Index<Text> }

pub SeatIndexes is store.Indexes<(Text, Text), Seat> {
  fn add_keys(edit self, key: (Text, Text), _seat: Seat) { @adviser.add(key.1) }
}

pub data Invitation { sent_at: Moment }
pub data InvitationIndexes { email: store.Index<Text> }

pub InvitationIndexes is store.Indexes<(Text, Text), Invitation> {
  fn add_keys(edit self, key: (Text, Text), _invitation: Invitation) { @email.add(key.1) }
}

pub type State {
  pub people: store.Table<Text, Person> = store.Table(),  // by user id
  pub companies: store.Table<Text, Company, store.InMemory, CompanyIndexes> = store.Table(),

  // By company and user id.
  pub seats: store.Table<(Text, Text), Seat, store.InMemory, SeatIndexes> = store.Table(),

  // By company and address.
  pub invitations: store.Table<(Text, Text), Invitation, store.InMemory, InvitationIndexes> =
    store.Table(),
}

pub State is store.Tables

pub fn State.is_founder(self, company_id: Str, user_id: Str) -> Bool {
  @companies.get(company_id) is some(company) and company.founder_id == user_id
}

pub fn State.is_adviser(self, company_id: Str, user_id: Str) -> Bool {
  @seats.has((company_id, user_id))
}

pub fn State.email_of(self, user_id: Str) -> Text? { @people.get(user_id)?.email }

pub const database = saved_state.Database<State>.new()

// Users sign in with an email address that they've shown is theirs. Their session is in a cookie.
pub const store_options: saved_state.Options = saved_state.Options {
  members: members.Options { token_transport: :cookie, names: :confirmed_emails },
}

pub State is saved_state.Stored {
  keeps_members = true
  keeps_jobs = true

  // This runs after every change, and nothing is saved if a rule is broken. Each `proved require`
  // has `stet prove` show that no mutation can break that rule.
  fn rules(before: State, after: State, edit tx: saved_state.Tx) {
    // A new table won't compile until it's listed here, as a reminder to give it a rule.
    State { people: _, companies: _, seats: _, invitations: _ } = after

    kept_people = tx.keeps_rule(
      "a person's details are their own",
      rules.people_set_own_details(before, after, tx.user_id),
    )
    proved require kept_people

    kept_companies = tx.keeps_rule(
      "a company is its founder's for good",
      rules.founders_keep_companies(before, after, tx.user_id),
    )
    proved require kept_companies

    kept_invitations =
      tx.keeps_rule("only the founder invites", rules.founders_invite(before, after, tx.user_id))
    proved require kept_invitations

    kept_seats = tx.keeps_rule(
      "an adviser accepts their own invitation, and stays until they leave or are removed",
      rules.advisers_accept_invitations(before, after, tx.user_id),
    )
    proved require kept_seats
  }
}
