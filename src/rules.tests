// These tests break each rule on purpose. The mutations never do, so nothing else would notice if a
// rule were weakened or removed.
import server/saved_state
import ./state { Company, Invitation, Person, Seat }

// Fay has founded the company "co". Ada and Ben advise it, and Ivy has been invited. Sam is a
// stranger.
fn sample() -> State {
  var db = State {}
  for id in ["fay", "ada", "ben", "ivy", "sam"] { db.people.put(id, person(id)) }
  db.companies.put("co", Company { name: "Tidewater", founder_id: "fay" })
  for id in ["ada", "ben"] { db.seats.put(("co", id), Seat { since: Moment.epoch() }) }
  invite(edit db, "ivy")
  db
}

fn invite(edit db: State, id: Str) {
  db.invitations.put(("co", "{id}@example.com"), Invitation { sent_at: Moment.epoch() })
}

fn accept(edit db: State, id: Str) {
  db.invitations.remove(("co", "{id}@example.com"))
  db.seats.put(("co", id), Seat { since: Moment.epoch() })
}

fn person(id: Str) -> Person { Person { name: "Someone", email: "{id}@example.com" } }

fn is_allowed(user_id: Str, make_edit: fn(edit State)) -> Bool {
  before = sample()
  var after = copy before, tx = saved_state.fake_tx(user_id, Moment.epoch())
  make_edit(edit after)
  saved_state.run_rules(before, after, edit tx)
  tx.broken_rule is none
}

test "a person's details are their own" {
  expect is_allowed("ada", db => db.people.put("ada", person("new")))
  expect not is_allowed("fay", db => db.people.put("ada", person("new")))
}

test "a company is its founder's for good" {
  fays = Company { name: "Ebb", founder_id: "fay" }
  sams = Company { name: "Ebb", founder_id: "sam" }
  expect is_allowed("fay", db => db.companies.put(each("co", "new"), fays))
  expect not is_allowed("sam", db => db.companies.put(each("co", "new"), fays))
  expect not is_allowed(each("fay", "sam"), db => db.companies.put("co", sams))
  expect not is_allowed("fay", db => db.companies.remove("co"))
}

test "only the founder invites" {
  expect is_allowed("fay", db => invite(edit db, "sam"))
  expect not is_allowed(each("ada", "sam"), db => invite(edit db, "sam"))
  expect is_allowed(each("fay", "ivy"), db => db.invitations.remove(("co", "ivy@example.com")))
  expect not is_allowed("ada", db => db.invitations.remove(("co", "ivy@example.com")))
}

test "an adviser accepts their own invitation, and stays until they leave or are removed" {
  expect is_allowed("ivy", db => accept(edit db, "ivy"))
  expect not is_allowed("fay", db => accept(edit db, "ivy"))
  expect not is_allowed("sam", db => accept(edit db, "sam"))
  expect not is_allowed("ivy", db => db.seats.put(("co", "ivy"), Seat { since: Moment.epoch() }))
  expect is_allowed(each("fay", "ada"), db => db.seats.remove(("co", "ada")))
  expect not is_allowed("ben", db => db.seats.remove(("co", "ada")))
}
