// These tests break each rule on purpose. The mutations never do, so nothing else would notice if a
// rule were weakened or removed.
import server/private_rows { Private }
import server/saved_state
import ../share/words { Name }
import ./state { Company, Draft, Invitation, Person, Pin, Seat, Update }
import ./story { line }

// Fay has founded the company "co". Ada and Ben advise it, and Ivy has been invited. Sam is a
// stranger. After three updates Acme and Birch have vanished, and Ada has pinned Acme.
fn sample() -> State {
  var db = State {}
  for id in ["fay", "ada", "ben", "ivy", "sam"] { db.people.put(id, person(id)) }
  db.companies.put("co", Company { name: "Tidewater", founder_id: "fay" })
  for id in ["ada", "ben"] { db.seats.put(("co", id), Seat { since: Moment.epoch() }) }
  invite(edit db, "ivy")
  publish(edit db, 1, ["Acme", "Birch"])
  publish(edit db, 2, ["Cole"])
  publish(edit db, 3, ["Dune"])
  pin(edit db, "ada", "acme")
  write_draft(edit db, "fay", "Elm")
  db
}

// These make each edit with none of the mutations' checks.

fn write_draft(edit db: State, owner: Str, name: Name) {
  db.drafts.put("co", Private(owner, Draft { lines: [line(name, :warmer)] }))
}

fn publish(edit db: State, number: Int, names: [Name]) {
  lines = names.map(name => line(name, :warmer))
  update = Update { published_at: Moment.epoch(), lines, pins: db.pins_in("co") }
  db.updates.put(("co", number), Private("co", update))
}

fn pin(edit db: State, adviser_id: Str, prospect: Str) {
  db.pins.put(("co", adviser_id), Pin { adviser_id, prospect, question: "" })
}

fn invite(edit db: State, id: Str) {
  db.invitations.put(("co", "{id}@example.com"), Invitation { sent_at: Moment.epoch() })
}

fn accept(edit db: State, id: Str) {
  db.invitations.remove(("co", "{id}@example.com"))
  db.seats.put(("co", id), Seat { since: Moment.epoch() })
}

fn person(id: Str) -> Person { Person { name: "Someone", email: "{id}@example.com" } }

fn is_allowed(user_id: Str, make_edit: fn(edit State)) -> Bool {
  before = sample()
  var after = copy before, tx = saved_state.fake_tx(user_id, Moment.epoch())
  make_edit(edit after)
  saved_state.run_rules(before, after, edit tx)
  tx.broken_rule is none
}

test "a person's details are their own" {
  expect is_allowed("ada", db => db.people.put("ada", person("new")))
  expect not is_allowed("fay", db => db.people.put("ada", person("new")))
}

test "a company is its founder's for good" {
  fays = Company { name: "Ebb", founder_id: "fay" }
  sams = Company { name: "Ebb", founder_id: "sam" }
  expect is_allowed("fay", db => db.companies.put(each("co", "new"), fays))
  expect not is_allowed("sam", db => db.companies.put(each("co", "new"), fays))
  expect not is_allowed(each("fay", "sam"), db => db.companies.put("co", sams))
  expect not is_allowed("fay", db => db.companies.remove("co"))
}

test "only the founder invites" {
  expect is_allowed("fay", db => invite(edit db, "sam"))
  expect not is_allowed(each("ada", "sam"), db => invite(edit db, "sam"))
  expect is_allowed(each("fay", "ivy"), db => db.invitations.remove(("co", "ivy@example.com")))
  expect not is_allowed("ada", db => db.invitations.remove(("co", "ivy@example.com")))
}

test "an adviser accepts their own invitation, and stays until they leave or are removed" {
  expect is_allowed("ivy", db => accept(edit db, "ivy"))
  expect not is_allowed("fay", db => accept(edit db, "ivy"))
  expect not is_allowed("sam", db => accept(edit db, "sam"))
  expect not is_allowed("ivy", db => db.seats.put(("co", "ivy"), Seat { since: Moment.epoch() }))
  expect is_allowed(each("fay", "ada"), db => db.seats.remove(("co", "ada")))
  expect not is_allowed("ben", db => db.seats.remove(("co", "ada")))
}

test "a draft is its founder's alone" {
  expect is_allowed("fay", db => write_draft(edit db, "fay", "Fir"))
  expect not is_allowed("fay", db => write_draft(edit db, each("ada", "co"), "Fir"))
  expect not is_allowed("ada", db => write_draft(edit db, each("ada", "fay"), "Fir"))
  expect not is_allowed("ada", db => db.drafts.remove("co"))
}

test "a published update is never edited or removed" {
  expect not is_allowed("fay", db => publish(edit db, each(1, 3), ["Acme"]))
  expect not is_allowed("fay", db => db.updates.remove(("co", each(1, 3))))
}

test "only the founder publishes, and in order" {
  expect is_allowed("fay", db => publish(edit db, 4, ["Acme"]))
  expect not is_allowed(each("ada", "sam", ""), db => publish(edit db, 4, ["Acme"]))
  expect not is_allowed("fay", db => publish(edit db, each(0, 5), ["Acme"]))
}

test "no update leaves out a pinned prospect" {
  expect not is_allowed("fay", db => publish(edit db, 4, ["Birch"]))

  // Nor can it drop the pin first, to lose the prospect or just the question.
  expect not is_allowed("fay", db => {
    db.pins.remove(("co", "ada"))
    publish(edit db, 4, [each("Acme", "Birch")])
  })
}

test "an adviser pins for themselves, and only a vanished prospect" {
  expect is_allowed("ben", db => pin(edit db, "ben", each("acme", "birch")))
  expect not is_allowed("ben", db => pin(edit db, "ben", each("cole", "dune", "elm")))
  expect not is_allowed("ben", db => pin(edit db, "ada", "birch"))
  for id in ["fay", "ivy", "sam"] { expect not is_allowed(id, db => pin(edit db, id, "birch")) }
}

test "a pin stays until it's taken back or answered" {
  expect is_allowed("ada", db => db.pins.remove(("co", "ada")))
  expect not is_allowed(each("fay", "ben"), db => db.pins.remove(("co", "ada")))
  expect is_allowed("fay", db => {
    publish(edit db, 4, ["Acme"])
    db.pins.remove(("co", "ada"))
  })
}
