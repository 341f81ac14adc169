// A founder invites an address, and whoever has confirmed that address may accept. Nothing here
// tells the founder whether it has an account.
import calls { Seen }
import server/backend { Now, Tx, User }
import ./access { Member }
import ./account
import ./addresses
import ./advisers { Invited }
import ./notices { Notice }
import ./state { Invitation, Seat, Sent, State, Tally, days_counted, max_per_address, max_pins }

const max_advisers = 50
const max_per_day = 50
const already_gone = "That invitation has already been answered or withdrawn."

export mutation send(
  user: User,
  now: Now,
  edit db: State,
  edit tx: Tx,
  company_id: Text,
  email: Text,
) {
  founder = access.founder(db, user, company_id)
  address = addresses.read(email)
    else fail calls.invalid("That isn't a valid email address.", field: "email")
  if refusal(db, founder, address) is some(reason) { fail calls.invalid(reason, field: "email") }
  count_toward_limits(edit db, founder, address, now, field: "email")
  save_and_mail(edit db, edit tx, founder, address, now)
}

// `seen` is the row that the founder pressed. Its date tells it from a later invitation to the same
// address, and keeps two presses on it from sending two mails.
export mutation send_again(
  user: User,
  now: Now,
  edit db: State,
  edit tx: Tx,
  company_id: Text,
  seen: Seen<Invited>,
) {
  spec pressed = (company_id, seen.value.address)
  spec sent_today = (old db).people.row(user.id)?.invited_at else []
  claim succeeds
    == ((old db).is_founder(company_id, user.id)
      and (old db).invitations.row(pressed)?.sent_at == seen.value.sent_at
      and (old db).counted(user.id, pressed.1, now).size < 3
      and sent_today.count(moment => now - moment < 24h) < 50)

  // No invitation comes or goes, and nor does an adviser.
  claim identical(db.seats, (old db).seats) and every key: (Text, Text) {
    (db.invitations.row(key) is none) == ((old db).invitations.row(key) is none)
  }

  claim every key: (Text, Text) {
    db.invitations.row(key)?.sent_at
      == if succeeds and key == pressed {
        some(now)
      } else {
        (old db).invitations.row(key)?.sent_at
      }
  }

  claim notices.queue.calls.size == if succeeds { 1 } else { 0 }
  claim before notices.queue(_, notice) {
    notice == Notice { company_id, address: seen.value.address, topic: :invitation }
  }

  founder = access.founder(db, user, company_id)
  address = seen.value.address
  waiting = db.invitations.get((company_id, address)) else fail calls.invalid(already_gone)
  seen.check_unchanged(
    Invited { address, sent_at: waiting.sent_at },
    message: "You've sent them an invitation since this screen was drawn, so no other was sent.",
  )
  count_toward_limits(edit db, founder, address, now, field: none)
  save_and_mail(edit db, edit tx, founder, address, now)
}

fn save_and_mail(edit db: State, edit tx: Tx, founder: Member, address: Str, now: Moment) {
  db.invitations.put((founder.company_id, address), Invitation { sent_at: now })
  notices.queue(edit tx, Notice { company_id: founder.company_id, address, topic: :invitation })
}

// Fails if either limit has been reached. `field` is where the address was typed.
fn count_toward_limits(edit db: State, founder: Member, address: Str, now: Moment, field: Str?) {
  count_for_address(edit db, founder, address, now, field)
  count_for_day(edit db, founder.id, now)
}

// Otherwise saying no wouldn't stop the mail.
fn count_for_address(edit db: State, founder: Member, address: Str, now: Moment, field: Str?) {
  var sent = db.counted(founder.id, address, now)
  if sent.size >= max_per_address {
    oldest = sent.map(it => it.at).min() else panic("there are several")
    days_left = (oldest + 24h * days_counted - now).round_up(24h) / 24h
    fail calls.invalid(
      "You've invited them {max_per_address} times in the last {days_counted} days. You can invite them again in {days_left.with_noun("day", "days")}.",
      field,
    )
  }

  sent.push(Sent { company_id: founder.company_id, at: now })
  db.tallies.put((founder.id, address), Tally { sent })
}

// Anyone can start a company, so without this anyone could use the site to mail a crowd.
fn count_for_day(edit db: State, user_id: Str, now: Moment) {
  var person = db.people.get(user_id) else panic("joining saves a person")
  person.invited_at.retain(moment => now - moment < 24h)
  if person.invited_at.size >= max_per_day {
    fail calls.invalid("You've sent {max_per_day} invitations in a day. Please try again tomorrow.")
  }

  person.invited_at.push(now)
  db.people.put(user_id, person)
}

fn refusal(db: State, founder: Member, address: Str) -> Text? {
  (seats, invited) = (founder.seats(db), founder.invitations(db))
  if db.email_of(founder.id) == address { return "You can't advise your own company." }
  if is_advised_by(db, founder, address) { return "They already advise you." }
  if is_waiting(db, founder, address) { return "You've already invited them." }
  if seats.size + invited.size >= max_advisers {
    return "There's only room for {max_advisers} advisers, counting those you've invited."
  }

  // Pins outlive their advisers, and everyone who's let in has to have room for theirs.
  left_behind = founder.pins(db).count(pin => not db.is_adviser(founder.company_id, pin.adviser_id))
  if seats.size + invited.size + left_behind >= max_pins {
    return "Publish an update first. Former advisers have left so many pins that there's no room for another."
  }

  none
}

fn is_waiting(db: State, founder: Member, address: Str) -> Bool {
  db.invitations.has((founder.company_id, address))
}

fn is_advised_by(db: State, founder: Member, address: Str) -> Bool {
  claim result == any id: Text {
    db.seats.row((founder.company_id, id)) is not none and db.people.row(id)?.email == address
  }

  founder.seats(db).any(((id, _)) => db.email_of(id) == address)
}

export mutation withdraw(user: User, edit db: State, company_id: Text, address: Text) {
  founder = access.founder(db, user, company_id)
  if not is_waiting(db, founder, address) { fail calls.invalid(already_gone) }
  db.invitations.remove((company_id, address))
}

pub data Received { key company_id: Text, company: Text, founder: Text }

export query received(user: User, db: State) -> List<Received> {
  claim if succeeds {
    every shown in result { db.has_invited(shown.company_id, user.id) }
  }

  access.inviting(db, user).map(((company_id, company)) => Received {
    company_id,
    company: company.name,
    founder: account.name_of(db, company.founder_id),
  })
}

export mutation accept(user: User, now: Now, edit db: State, company_id: Text) {
  db.invitations.remove(access.own_invitation(db, user, company_id))
  if db.is_founder(company_id, user.id) { fail calls.invalid("You can't advise your own company.") }
  db.seats.put((company_id, user.id), Seat { since: now })
}

export mutation decline(user: User, edit db: State, company_id: Text) {
  db.invitations.remove(access.own_invitation(db, user, company_id))
}
