// Who may see and do what. Queries and mutations get a company's rows from here, and don't test the
// user themselves.
import calls
import server/backend { User }
import server/private_rows
import ./state { Company, Invitation, Lines, Pin, Seat, State, Update }

pub type Role = founder | adviser

// A user who belongs to a company. Only this module can make one, so an export can't skip the
// check.
pub check Member { pub readonly company_id: Text, pub readonly id: Text, pub readonly role: Role }

pub spec fn Member.is_for(self, user: User, company_id: Str) -> Bool {
  @id == user.id and @company_id == company_id
}

const no_such_company = "There's no such company, or you aren't one of its advisers."

// A stranger gets the same answer whether or not the company exists.
pub fn member(db: State, user: User, company_id: Str) -> Member {
  claim succeeds == (db.is_founder(company_id, user.id) or db.is_adviser(company_id, user.id))
  claim if succeeds {
    result.is_for(user, company_id)
      and (result.role == :founder) == db.is_founder(company_id, user.id)
  }

  role: Role = if db.is_founder(company_id, user.id) {
    :founder
  } else if db.is_adviser(company_id, user.id) {
    :adviser
  } else {
    fail calls.not_found(no_such_company)
  }

  Member { company_id, id: user.id, role }
}

pub fn founder(db: State, user: User, company_id: Str) -> Member {
  claim succeeds == db.is_founder(company_id, user.id)
  claim if succeeds { result.is_for(user, company_id) and result.role == :founder }

  found = member(db, user, company_id)
  if found.role != :founder {
    fail calls.forbidden("That's only for the company's founder.")
  }

  found
}

pub fn adviser(db: State, user: User, company_id: Str) -> Member {
  claim succeeds == (db.is_adviser(company_id, user.id) and not db.is_founder(company_id, user.id))
  claim if succeeds { result.is_for(user, company_id) and result.role == :adviser }

  found = member(db, user, company_id)
  if found.role != :adviser {
    fail calls.forbidden("That's only for the company's advisers.")
  }

  found
}

pub fn memberships(db: State, user: User) -> List<Member> {
  founded = db.companies.all_with_key(it => it.founder, user.id).keys()
  advised = db.seats.all_with_key(it => it.adviser, user.id).keys().map(key => key.0)
  (founded + advised).map(id => member(db, user, id))
}

// The companies that have invited this user, each with its id.
pub fn inviting(db: State, user: User) -> List<(Text, Company)> {
  claim every (company_id, _) in result { db.has_invited(company_id, user.id) }

  email = db.email_of(user.id) else return []
  keys = db.invitations.all_with_key(it => it.email, email).keys()
  prove every key in keys { key.1 == email and db.invitations.row(key) is not none }
  db.companies.get_all(keys.map(key => key.0))
}

// The key of this user's invitation from a company.
pub fn own_invitation(db: State, user: User, company_id: Str) -> (Text, Text) {
  claim succeeds == (db.email_of(user.id) is some(own) and db.invitations.has((company_id, own)))
  claim if succeeds { result.0 == company_id and db.email_of(user.id) == result.1 }

  if db.email_of(user.id) is some(email) and db.invitations.has((company_id, email)) {
    return (company_id, email)
  }

  fail calls.not_found("That invitation has been withdrawn, or you've already answered it.")
}

pub fn Member.company(self, db: State) -> Company {
  db.companies.get(@company_id) else fail calls.not_found(no_such_company)
}

// The company's advisers, each with their user id.
pub fn Member.seats(self, db: State) -> List<(Text, Seat)> {
  claim every (id, _) in result { db.is_adviser(@company_id, id) }
  claim every id: Text {
    if db.seats.row((@company_id, id)) is some(seat) { result.has((id, seat)) }
  }

  db.seats.all().under(@company_id).to_list().map(((key, seat)) => (key.1, seat))
}

// Only the founder sees addresses.
pub fn Member.email_of(self, db: State, adviser_id: Str) -> Text? {
  claim @role == :founder or result is none

  if @role == :founder { db.email_of(adviser_id) } else { none }
}

// The invitations that are waiting, each with its address, and in the order of those.
pub fn Member.invitations(self, db: State) -> List<(Text, Invitation)> {
  claim @role == :founder or result.is_empty()
  claim every (address, invitation) in result {
    db.invitations.row((@company_id, address)) == invitation
  }

  claim @role != :founder or every address: Text {
    if db.invitations.row((@company_id, address)) is some(it) { result.has((address, it)) }
  }

  if @role != :founder { return [] }
  rows = db.invitations.all().under(@company_id).to_list()
  prove every (key, _) in rows { key.0 == @company_id }
  prove every (key, invitation) in rows { db.invitations.row((@company_id, key.1)) == invitation }
  rows.map(((key, invitation)) => (key.1, invitation))
}

pub fn Member.published(self, db: State) -> List<Update> {
  db.published(private_rows.read_as(@company_id))
}

pub fn Member.pins(self, db: State) -> List<Pin> { db.pins_in(@company_id) }

// This reads as the member and not as the company, so an adviser would find nothing.
pub fn Member.draft(self, db: State) -> Lines {
  claim result.is_empty() or db.drafts.get(@company_id)?.owner == @id
  claim result == db.drafted(@company_id, @id)

  stored = db.drafts.get(@company_id) else return []
  stored.read(private_rows.read_as(@id))?.lines else []
}
