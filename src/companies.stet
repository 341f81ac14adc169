// Starting a company, and finding the ones that a user belongs to.
import server/backend { Tx, User }
import ../share/words { Name }
import ./access { Member, Role }
import ./state { Company, State }

pub data Profile { key id: Text, name: Name, role: Role }

fn profile(db: State, member: Member) -> Profile {
  Profile { id: member.company_id, name: member.company(db).name, role: member.role }
}

export query mine(user: User, db: State) -> List<Profile> {
  access.memberships(db, user).map(member => profile(db, member))
}

// Returns the new company's id.
export mutation start(user: User, edit db: State, edit tx: Tx, name: Name) -> Text {
  id = tx.new_id()
  db.companies.insert(id, Company { name, founder_id: user.id })
  id
}
