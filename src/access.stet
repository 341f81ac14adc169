// Who may see and do what. Queries and mutations get a company's rows from here, and don't test the
// user themselves.
import calls
import server/backend { User }
import ./state { Company, State }

pub type Role = founder

// A user who belongs to a company. Only this module can make one, so an export can't skip the
// check.
pub check Member { pub readonly company_id: Text, pub readonly id: Text, pub readonly role: Role }

const no_such_company = "There's no such company, or you aren't one of its advisers."

// A stranger gets the same answer whether or not the company exists.
pub fn member(db: State, user: User, company_id: Str) -> Member {
  if not db.is_founder(company_id, user.id) { fail calls.not_found(no_such_company) }
  Member { company_id, id: user.id, role: :founder }
}

pub fn memberships(db: State, user: User) -> List<Member> {
  db.companies.all_with_key(it => it.founder, user.id).keys().map(id => member(db, user, id))
}

pub fn Member.company(self, db: State) -> Company {
  db.companies.get(@company_id) else fail calls.not_found(no_such_company)
}
