// Takes generated steps through the exports, and compares each invitation's fate with a plain list
// of all that were ever sent.
import calls { Seen }
import error
import server/backend { Tx, User, fake_user }
import server/saved_state
import ./advisers { Invited }
import ./invitations
import ./state { Company, Person, State }

table Firm  | founder: Str {
  tidewater | "fay"
  ebb       | "fay"
  gusts     | "gus"
}

// Only José has an account.
table Guest | saved: Str                   | respelled: Str {
  jose      | "josé@xn--bcher-kva.example" | "JOSÉ@bücher.example"
  sam       | "sam@example.com"            | " Sam@ｅxample.com"
}

table Pause       | length: Duration {
  no_time         | 0s
  a_moment        | 1ms
  a_day           | 24h
  nearly_ten_days | 240h - 1ms
  ten_days        | 240h
}

type Ending = waits | withdrawn | declined | accepted_and_left | accepted_and_removed

// After typing the address, the founder presses "Send again" once for each of `presses`.
data Attempt {
  pause: Pause,
  firm: Firm,
  guest: Guest,
  is_respelled: Bool,
  presses: Presses,
  ending: Ending,
}

// A screen that's behind was drawn before the attempt began.
data Press { pause: Pause, is_behind: Bool }
type Presses = List<Press> where it.size <= 3

data Mailed { founder: Text, guest: Guest, at: Moment }

// This tries each day in turn.
fn days_until_allowed(mailed: [Mailed], founder: Str, guest: Guest, now: Moment) -> Int {
  var days = 0
  theirs = mailed.filter(it => it.founder == founder and it.guest == guest)
  while theirs.count(it => it.at + 720h > now + 24h * days) >= 3 { days += 1 }
  days
}

// Makes the call as the firm's founder. Returns the refusal's message, or "" if it was accepted.
fn reply_to(
  edit db: State,
  firm: Firm,
  now: Moment,
  call: fn(User, edit State, edit Tx) fails calls.CallError | error.Error,
) -> Text {
  var after = copy db, tx = saved_state.fake_tx(firm.founder, now)
  call(fake_user(firm.founder), edit after, edit tx) catch calls.CallError(e) { return e.message }
  db = after
  ""
}

fn expect_rows(db: State, waiting: Map<(Firm, Guest), Moment>) {
  for firm in Firm.all {
    rows = Guest.all.filter_map(guest => {
      waiting.get((firm, guest)).map(sent_at => Invited { address: guest.saved, sent_at })
    })

    expect advisers.roster(fake_user(firm.founder), db, firm.name).invited == rows
  }
}

fn end(edit db: State, attempt: Attempt, now: Moment) {
  Attempt { firm, guest, ending, .. } = attempt
  (founder, invitee) = (fake_user(firm.founder), fake_user(guest.name))
  if ending is :withdrawn or guest is :sam {
    invitations.withdraw(founder, edit db, firm.name, guest.saved)
  } else if ending is :declined {
    invitations.decline(invitee, edit db, firm.name)
  } else {
    invitations.accept(invitee, now, edit db, firm.name)
    if ending is :accepted_and_left {
      advisers.leave(invitee, edit db, firm.name)
    } else {
      advisers.remove(founder, edit db, firm.name, guest.name)
    }
  }
}

test "a founder can invite an address three times in any 30 days, new or again, and no more" (
  attempts: List<Attempt>,
) {
  var db = State {}, now = Moment.epoch()
  for firm in Firm.all {
    db.people.put(firm.founder, Person { name: "Founder", email: "{firm.founder}@example.com" })
    db.companies.put(firm.name, Company { name: "Firm", founder_id: firm.founder })
  }

  db.people.put("jose", Person { name: "José", email: Guest.jose.saved })
  var mailed = List<Mailed>(), waiting = Map<(Firm, Guest), Moment>()
  for attempt in attempts {
    Attempt { firm, guest, .. } = attempt
    drawn_before = copy (waiting.get((firm, guest)) else Moment.epoch() - 1ms)
    now += attempt.pause.length
    days = days_until_allowed(mailed, firm.founder, guest, now)
    email = if attempt.is_respelled { guest.respelled } else { guest.saved }
    refusal = reply_to(edit db, firm, now, (founder, after, tx) => {
      invitations.send(founder, now, edit after, edit tx, firm.name, email)
    })

    if waiting.has((firm, guest)) {
      expect refusal == "You've already invited them."
    } else if days > 0 {
      expect refusal.ends_with("again in {days.with_noun("day", "days")}.")
    } else {
      expect refusal == ""
      mailed.push(Mailed { founder: firm.founder, guest, at: now })
      waiting[(firm, guest)] = now
    }

    for press in attempt.presses {
      last_sent = copy waiting.get((firm, guest))
      shown = if press.is_behind { drawn_before } else { last_sent else drawn_before }
      now += press.pause.length
      days_left = days_until_allowed(mailed, firm.founder, guest, now)
      seen = Seen.of(Invited { address: guest.saved, sent_at: shown })
      reply = reply_to(edit db, firm, now, (founder, after, tx) => {
        invitations.send_again(founder, now, edit after, edit tx, firm.name, seen)
      })

      if last_sent is none {
        expect reply == "That invitation has already been answered or withdrawn."
      } else if last_sent != shown {
        expect reply.contains("since this screen was drawn")
      } else if days_left > 0 {
        expect reply.ends_with("again in {days_left.with_noun("day", "days")}.")
      } else {
        expect reply == ""
        mailed.push(Mailed { founder: firm.founder, guest, at: now })
        waiting[(firm, guest)] = now
      }
    }

    if attempt.ending is not :waits and waiting.has((firm, guest)) {
      end(edit db, attempt, now)
      _ = waiting.swap_remove((firm, guest))
    }

    expect_rows(db, waiting)
  }
}
