// Who advises a company, and how they stop.
import calls
import server/backend { User }
import ./access
import ./account
import ./state { State }

pub data Adviser { key id: Text, name: Text, email: Text?, since: Moment, is_me: Bool }
pub data Invited { key address: Text, sent_at: Moment }

// Only the founder is sent addresses, so `invited` is empty for an adviser.
pub data Roster { advisers: List<Adviser>, invited: List<Invited> }

export query roster(user: User, db: State, company_id: Text) -> Roster {
  claim if succeeds and not db.is_founder(company_id, user.id) {
    result.invited.is_empty() and every adviser in result.advisers { adviser.email is none }
  }

  claim if succeeds and db.is_founder(company_id, user.id) {
    every row: Invited {
      result.invited.has(row)
        == (db.invitations.row((company_id, row.address))?.sent_at == row.sent_at)
    }
  }

  member = access.member(db, user, company_id)
  advisers = member.seats(db).map(((id, seat)) => Adviser {
    id,
    name: account.name_of(db, id),
    email: member.email_of(db, id),
    since: seat.since,
    is_me: id == member.id,
  })

  invited = member.invitations(db).map(((address, it)) => Invited { address, sent_at: it.sent_at })
  Roster { advisers: advisers.sorted_by(it => it.since), invited }
}

export mutation remove(user: User, edit db: State, company_id: Text, adviser_id: Text) {
  founder = access.founder(db, user, company_id)
  if not db.is_adviser(company_id, adviser_id) {
    fail calls.not_found("They no longer advise you.")
  }

  db.seats.remove((founder.company_id, adviser_id))
}

export mutation leave(user: User, edit db: State, company_id: Text) {
  adviser = access.adviser(db, user, company_id)
  db.seats.remove((company_id, adviser.id))
}
