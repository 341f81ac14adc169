// A founder invites an address, and whoever has confirmed that address may accept. Nothing here
// tells the founder whether it has an account.
import calls
import email { Email }
import server/backend { Now, User }
import ./access
import ./account
import ./state { Invitation, Seat, State }

const max_advisers = 50

export mutation send(user: User, now: Now, edit db: State, company_id: Text, email: Email) {
  founder = access.founder(db, user, company_id)
  address = "{email.local_part}@{email.domain}".lower_ascii()
  if refusal(db, founder, address) is some(reason) { fail calls.invalid(reason, field: "email") }
  db.invitations.put((company_id, address), Invitation { sent_at: now })
}

fn refusal(db: State, founder: access.Member, address: Str) -> Text? {
  (seats, invited) = (founder.seats(db), founder.invited_emails(db))
  if db.email_of(founder.id) == address { return "You can't advise your own company." }
  if seats.any(((id, _)) => db.email_of(id) == address) { return "They already advise you." }
  if invited.has(address) { return "You've already invited them." }
  if seats.size + invited.size >= max_advisers {
    return "There's only room for {max_advisers} advisers, counting those you've invited."
  }

  none
}

export mutation withdraw(user: User, edit db: State, company_id: Text, address: Text) {
  if not access.founder(db, user, company_id).invited_emails(db).has(address) {
    fail calls.invalid("That invitation has already been answered or withdrawn.")
  }

  db.invitations.remove((company_id, address))
}

pub data Received { key company_id: Text, company: Text, founder: Text }

export query received(user: User, db: State) -> List<Received> {
  access.inviting(db, user).map(((company_id, company)) => Received {
    company_id,
    company: company.name,
    founder: account.name_of(db, company.founder_id),
  })
}

export mutation accept(user: User, now: Now, edit db: State, company_id: Text) {
  db.invitations.remove(access.own_invitation(db, user, company_id))
  if db.is_founder(company_id, user.id) { fail calls.invalid("You can't advise your own company.") }
  db.seats.put((company_id, user.id), Seat { since: now })
}

export mutation decline(user: User, edit db: State, company_id: Text) {
  db.invitations.remove(access.own_invitation(db, user, company_id))
}
