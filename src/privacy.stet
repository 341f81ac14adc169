// Proves that a draft makes no difference to anyone but its founder, and that a stranger's account
// makes none to an invitation. Nothing calls this code.
// Add a case here for each new export that takes the State.
import calls { Edit, Seen }
import server/backend { Now, Tx, User }
import server/private_rows { Private }
import ../share/words { Name, Question }
import ./account
import ./advisers { Invited }
import ./chart
import ./companies
import ./drafts { Contents }
import ./invitations
import ./pins
import ./prospects
import ./publishing
import ./shown { Wording }
import ./state { Draft, Person, State }
import ./updates

// What a company's draft might be instead, where none is no draft at all.
pub data Secret { company_id: Text, draft: Private<Draft>? }

pub type Query =
  | my_name
  | my_companies
  | my_invitations
  | company
  | roster
  | chart(number: Int?)
  | update(number: Int?)
  | prospects
  | history(number: Int)
  | desk

// `id` is the company that the user asks about, which may be any.
pub fn no_query_reveals_a_draft(
  db: State,
  user: User,
  id: Text,
  query: Query,
  secret: Secret,
) -> ProofOnly<Bool> fails nothing {
  claim result

  if db.companies.get(secret.company_id)?.founder_id == user.id { return proof_only(true) }
  match query {
    :my_name => ignores(secret, db, it => account.my_name(user, it))
    :my_companies => ignores(secret, db, it => companies.mine(user, it))
    :my_invitations => ignores(secret, db, it => invitations.received(user, it))
    :company => ignores(secret, db, it => companies.one(user, it, id))
    :roster => ignores(secret, db, it => advisers.roster(user, it, id))
    :chart(number) => ignores(secret, db, it => chart.around(user, it, id, number))
    :update(number) => ignores(secret, db, it => updates.one(user, it, id, number))
    :prospects => ignores(secret, db, it => prospects.list(user, it, id))
    :history(number) => ignores(secret, db, it => prospects.history(user, it, id, number))
    :desk => ignores(secret, db, it => drafts.desk(user, it, id))
  }
}

pub type Mutation =
  | start(Name)
  | rename(Edit<Name>)
  | invite(email: Text)
  | send_again(Seen<Invited>)
  | withdraw(address: Text)
  | accept
  | decline
  | leave
  | remove_adviser(adviser_id: Text)
  | pin(prospect: Text, replacing: Text?, question: Question)
  | unpin(prospect: Text)
  | add_line(Wording)
  | change_line(name_key: Text, change: Edit<Wording>)
  | remove_line(Seen<Wording>)
  | publish(Seen<Contents>)

// This covers the mutations that are sent to the draft's own company.
pub fn no_mutation_reveals_a_draft(
  db: State,
  tx: Tx,
  user: User,
  now: Now,
  mutation: Mutation,
  secret: Secret,
) -> ProofOnly<Bool> fails nothing {
  claim result

  id = secret.company_id
  if db.companies.get(id)?.founder_id == user.id { return proof_only(true) }

  // allow(lost-edit): each run has a Tx of its own, which is never saved.
  match mutation {
    :start(name) => ignores(secret, db, it => {
      var own = copy tx
      companies.start(user, edit it, edit own, name)
    })
    :rename(name) => ignores(secret, db, it => companies.rename(user, edit it, id, name))
    :invite(email) => ignores(secret, db, it => {
      var own = copy tx
      invitations.send(user, now, edit it, edit own, id, email)
    })
    :send_again(seen) => ignores(secret, db, it => {
      var own = copy tx
      invitations.send_again(user, now, edit it, edit own, id, seen)
    })
    :withdraw(address) =>
      ignores(secret, db, it => invitations.withdraw(user, edit it, id, address))
    :accept => ignores(secret, db, it => invitations.accept(user, now, edit it, id))
    :decline => ignores(secret, db, it => invitations.decline(user, edit it, id))
    :leave => ignores(secret, db, it => advisers.leave(user, edit it, id))
    :remove_adviser(who) => ignores(secret, db, it => advisers.remove(user, edit it, id, who))
    :pin(prospect, replacing, question) =>
      ignores(secret, db, it => pins.put(user, edit it, id, prospect, replacing, question))
    :unpin(prospect) => ignores(secret, db, it => pins.take_back(user, edit it, id, prospect))
    :add_line(wording) => ignores(secret, db, it => drafts.add_line(user, edit it, id, wording))
    :change_line(name_key, change) =>
      ignores(secret, db, it => drafts.change_line(user, edit it, id, name_key, change))
    :remove_line(seen) => ignores(secret, db, it => drafts.remove_line(user, edit it, id, seen))
    :publish(seen) => ignores(secret, db, it => {
      var own = copy tx
      publishing.publish(user, now, edit it, edit own, id, seen)
    })
  }
}

// Whether the call has the same reply or refusal with the secret as without it, and saves the same
// rows, so that no later call can reveal it either.
fn ignores<T, E>(secret: Secret, db: State, call: fn(edit State) -> T fails E) -> ProofOnly<Bool>
    fails nothing {
  var first = copy db, second = with_secret(copy db, secret)

  // allow(lost-edit): the two runs are only compared.
  outcomes = (outcome(edit first, call), outcome(edit second, call))
  proof_only(
    identical(outcomes.0, outcomes.1) and differ_only_in_draft(first, second, secret.company_id)
  )
}

fn with_secret(take db: State, secret: Secret) -> State {
  if secret.draft is some(draft) {
    db.drafts.put(secret.company_id, draft)
  } else {
    db.drafts.remove(secret.company_id)
  }

  db
}

type Outcome<T, E> = replied(T) | refused(E)

fn outcome<T, E>(edit db: State, call: fn(edit State) -> T fails E) -> Outcome<T, E> {
  :replied(call(edit db) catch refusal { return :refused(refusal) })
}

spec fn differ_only_in_draft(first: State, second: State, company_id: Str) -> Bool {
  identical(first, State { ..second, drafts: first.drafts }) and every id: Text {
    id == company_id or identical(first.drafts.row(id), second.drafts.row(id))
  }
}

// The stranger may have any address, including the one that's invited.
pub fn no_invitation_reveals_an_account(
  db: State,
  tx: Tx,
  user: User,
  now: Now,
  id: Text,
  email: Text,
  stranger_id: Text,
  stranger: Person,
) -> ProofOnly<Bool> fails nothing {
  claim result

  if stranger_id == user.id or db.is_adviser(id, stranger_id) { return proof_only(true) }
  var first = copy db, second = copy db

  // allow(lost-edit): the two runs are only compared.
  second.people.put(stranger_id, stranger)
  prove every other: Text {
    other == stranger_id or identical(first.people.row(other), second.people.row(other))
  }

  // allow(lost-edit): each run has a Tx of its own too.
  outcomes = (
    outcome(edit first, it => {
      var own = copy tx
      invitations.send(user, now, edit it, edit own, id, email)
    }),
    outcome(edit second, it => {
      var own = copy tx
      invitations.send(user, now, edit it, edit own, id, email)
    }),
  )

  proof_only(identical(outcomes.0, outcomes.1))
}

// Nor does sending one again.
pub fn no_second_mail_reveals_an_account(
  db: State,
  tx: Tx,
  user: User,
  now: Now,
  id: Text,
  seen: Seen<Invited>,
  stranger_id: Text,
  stranger: Person,
) -> ProofOnly<Bool> fails nothing {
  claim result

  if stranger_id == user.id { return proof_only(true) }
  var first = copy db, second = copy db

  // allow(lost-edit): the two runs are only compared.
  second.people.put(stranger_id, stranger)

  // allow(lost-edit): each run has a Tx of its own too.
  outcomes = (
    outcome(edit first, it => {
      var own = copy tx
      invitations.send_again(user, now, edit it, edit own, id, seen)
    }),
    outcome(edit second, it => {
      var own = copy tx
      invitations.send_again(user, now, edit it, edit own, id, seen)
    }),
  )

  proof_only(identical(outcomes.0, outcomes.1))
}
