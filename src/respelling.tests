// Starting on data that an earlier release saved, which spelled addresses differently.
import server/backend { fake_user }
import server/members
import server/saved_state
import server/scenarios
import ./account { expect_taken, reset_password, signed_in_as, signed_in_at }
import ./advisers
import ./helpers { tidewater }
import ./invitations
import ./main { play_after }
import ./state { Company, Invitation, Seat, Sent }

with scenarios

// An account as an earlier release saved it. Its password is "a-password".
data Account { joined_as: Text, person: Person }

fn save(accounts: [Account]) {
  with saved_state.Store = database.open(state.store_options) {
    for account in accounts {
      hash = members.hash_password("a-password", database)
      database.change(rules.no_caller(), (db, tx) => {
        id = members.add_account(edit tx, account.joined_as, hash, database).id
        members.confirm_address(edit tx, id, account.joined_as, members.allowed_by_app(), database)
        saved_state.act_as(edit tx, id)
        db.people.insert(id, account.person)
      })
    }

    database.close()
  }
}

test "an account from before has every spelling of its address" {
  spellings: List<Text> = ["zoë@bücher.example", "zoë@xn--bcher-kva.example", "ZOË@ｂücher.example"]
  zoe = Account { joined_as: each(spellings), person: Person { name: "Zoë", email: spellings[1] } }
  play_after(
    () => save([zoe]),
    () => {
      expect spellings.all(email => signed_in_as(email) == "Zoë")
      for email in spellings { expect_taken(email) }
      reset_password(each(spellings), "another-password")
      expect signed_in_as(zoe.joined_as, "another-password") == "Zoë"
    },
  )
}

test "an address that joined twice keeps both accounts, each under its own spelling" {
  spellings: List<Text> = ["zoë@bücher.example", "zoë@xn--bcher-kva.example"]
  first = each(0, 1)
  (older, newer) = (spellings[first], spellings[1 - first])
  accounts = [
    Account { joined_as: older, person: Person { name: "Older", email: older } },
    Account { joined_as: newer, person: Person { name: "Newer", email: newer } },
  ]
  play_after(
    () => save(accounts),
    () => {
      expect signed_in_as(older) == "Older" and signed_in_as(newer) == "Newer"
      expect signed_in_as("zoë@ｂücher.example") == "Older"
      expect_taken("zoë@ｂücher.example")
      reset_password(newer, "another-password")
      expect signed_in_as(newer, "another-password") == "Newer" and signed_in_as(older) == "Older"
    },
  )
}

// ## Invitations and their limit

// An earlier release could save any of these. The first is today's spelling.
const spellings_of_nikos: List<Text> = [
  "νίκος.παπάς@example.com", "νίκοσ.παπάς@example.com", "νίκοσ.παπάσ@example.com",
]

fn on_day(day: Int) -> Moment { Moment.epoch() + 24h * day }

// Fay has invited Nikos once a day, each time by one of these spellings, and he joined by `own`.
fn inviting_nikos(own: Str, invited_as: [Text]) -> State {
  var db = State {}
  db.people.put("fay", Person { name: "Fay", email: "fay@example.com" })
  db.people.put("nikos", Person { name: "Nikos", email: own })
  db.companies.put("co", Company { name: "Tidewater", founder_id: "fay" })
  db.invitations.put(("co", "ivy@example.com"), Invitation { sent_at: on_day(0) })
  for day, address in invited_as {
    db.invitations.put(("co", address), Invitation { sent_at: on_day(day) })
    sent = db.counted("fay", address, on_day(day)) + [Sent { company_id: "co", at: on_day(day) }]
    db.tallies.put(("fay", address), Tally { sent })
  }

  db
}

fn invited(db: State) -> List<(Text, Moment)> {
  advisers.roster(fake_user("fay"), db, "co").invited.map(it => (it.address, it.sent_at))
}

test "invitations to one address become the last of them, and all count toward its limit" {
  (own, count) = (each(spellings_of_nikos), each(1..=4))
  invited_as = List.filled_by(count, _ => each(spellings_of_nikos))
  var db = inviting_nikos(own, invited_as)
  address = spellings_of_nikos[0]
  expect is_due(db) == (invited_as + [own]).any(it => it != address)
  if is_due(db) { db = converted(db) }
  expect not is_due(db)
  expect invited(db) == [("ivy@example.com", on_day(0)), (address, on_day(count - 1))]
  expect invitations.received(fake_user("nikos"), db).size == 1

  // Each can be sent again once the third from last is 30 days old.
  for day in count..40 {
    expect (db.counted("fay", address, on_day(day)).size >= 3) == (count >= 3 and day < count + 27)
  }
}

test "an invitation that an adviser never saw can't bring them back" {
  var db =
    inviting_nikos(spellings_of_nikos[1], [each(spellings_of_nikos[0], spellings_of_nikos[2])])
  db.seats.put(("co", "nikos"), Seat { since: on_day(1) })
  db = converted(db)
  expect invited(db) == [("ivy@example.com", on_day(0))] and db.is_adviser("co", "nikos")
}

test "someone who joined in Greek capitals before signs in as they did, and sees an invitation" {
  joined_as = "ΝΊΚΟΣ.ΠΑΠΆΣ@example.com"
  nikos = Account { joined_as, person: Person { name: "Nikos", email: spellings_of_nikos[1] } }
  play_after(
    () => save([nikos]),
    () => {
      team = tidewater()
      team.invite_at(each(spellings_of_nikos))
      signed_in_at(joined_as).send(Server.invitations.accept(team.id))
      expect_taken(spellings_of_nikos[2])
    },
  )
}
