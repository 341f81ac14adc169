// Starting a company, and finding the ones that a user belongs to.
import calls { Edit }
import server/backend { Tx, User }
import ../share/words { Name }
import ./access { Member, Role }
import ./account
import ./invisible
import ./shown { Record, Summary }
import ./state { Company, State }

// `latest` is the number of the last update, or 0 if there's none. `pinned` are the prospects that
// the next has to mention.
pub data Profile {
  key id: Text,
  name: Name,
  founder: Text,
  role: Role,
  latest: Int,
  published_at: Moment?,
  vanished_warming: Int,
  pinned: List<Summary>,
}

fn profile(db: State, member: Member) -> Profile {
  (company, record) = (member.company(db), Record(db, member))
  prospects = record.summaries()
  Profile {
    id: member.company_id,
    name: company.name,
    founder: account.name_of(db, company.founder_id),
    role: member.role,
    latest: record.story.latest,
    published_at: record.updates.last()?.published_at,
    vanished_warming: prospects.count(prospect => prospect.standing is :vanished_warming),
    pinned: prospects.filter(prospect => not prospect.asks.is_empty()),
  }
}

export query mine(user: User, db: State) -> List<Profile> {
  access.memberships(db, user).map(member => profile(db, member))
}

export query one(user: User, db: State, company_id: Text) -> Profile {
  profile(db, access.member(db, user, company_id))
}

// Returns the new company's id.
export mutation start(user: User, edit db: State, edit tx: Tx, name: Name) -> Text {
  invisible.check_name(name)
  id = tx.new_id()
  db.companies.insert(id, Company { name, founder_id: user.id })
  id
}

export mutation rename(user: User, edit db: State, company_id: Text, name: Edit<Name>) -> Name {
  var company = access.founder(db, user, company_id).company(db)
  company.name = name.over(company.name)
  invisible.check_name(company.name)
  db.companies.put(company_id, company)
  company.name
}
