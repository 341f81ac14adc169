// These tests break each rule on purpose. The mutations never do, so nothing else would notice if a
// rule were weakened or removed.
import server/private_rows { Private }
import server/saved_state
import ../share/words { Name }
import ./lines { Former, line, line_formerly }
import ./state { Company, Draft, Invitation, Lines, Person, Pin, Seat, Sent, Tally, Update }

const drafted: List<Name> = ["Acme", "Elm"]

// Fay has founded the company "co". Ada and Ben advise it, and Ivy has been invited. Sam is a
// stranger. After three updates Acme and Birch have vanished, and Ada has pinned Acme. Fay's draft
// answers that pin.
pub fn sample() -> State {
  var db = State {}
  for id in ["fay", "ada", "ben", "ivy", "sam"] { db.people.put(id, person(id)) }
  db.companies.put("co", Company { name: "Tidewater", founder_id: "fay" })
  for id in ["ada", "ben"] { db.seats.put(("co", id), Seat { since: Moment.epoch() }) }
  invite(edit db, "ivy")
  publish(edit db, 1, ["Acme", "Birch"])
  publish(edit db, 2, ["Cole"])
  publish(edit db, 3, ["Dune"])
  pin(edit db, "ada", "acme")
  write_draft(edit db, "fay", drafted)
  db
}

// These make each edit with none of the mutations' checks.

fn write_draft(edit db: State, owner: Str, names: [Name]) {
  db.drafts.put("co", Private(owner, Draft { lines: names.map(name => line(name, :warmer)) }))
}

fn publish(edit db: State, number: Int, names: [Name]) {
  save_update(edit db, number, names)
  db.drafts.remove("co")
  _ = db.pins.remove_range(:under("co"))
}

pub fn save_update(edit db: State, number: Int, names: [Name]) {
  lines = names.map(name => line(name, :warmer))
  update = Update { published_at: Moment.epoch(), lines, pins: db.pins_in("co") }
  db.updates.put(("co", number), Private("co", update))
}

pub fn pin(edit db: State, adviser_id: Str, prospect: Str) {
  db.pins.put(("co", adviser_id), Pin { adviser_id, prospect, question: "" })
}

fn invite(edit db: State, id: Str) {
  invite_uncounted(edit db, "co", id)
  var tally = db.tallies.get(("fay", "{id}@example.com")) else Tally { sent: [] }
  tally.sent.push(Sent { company_id: "co", at: Moment.epoch() })
  db.tallies.put(("fay", "{id}@example.com"), tally)
}

fn invite_uncounted(edit db: State, company_id: Str, id: Str) {
  db.invitations.put((company_id, "{id}@example.com"), Invitation { sent_at: Moment.epoch() })
}

fn accept(edit db: State, id: Str) {
  db.invitations.remove(("co", "{id}@example.com"))
  db.seats.put(("co", id), Seat { since: Moment.epoch() })
}

fn person(id: Str) -> Person { Person { name: "Someone", email: "{id}@example.com" } }

fn is_allowed(user_id: Str, make_edit: fn(edit State)) -> Bool {
  broken_by(user_id, make_edit) is none
}

// The name of the first rule that the edit breaks, so that one rule can't cover for another.
fn broken_by(user_id: Str, make_edit: fn(edit State)) -> Text? {
  broken_in(sample(), Moment.epoch(), user_id, make_edit)
}

fn broken_in(before: State, now: Moment, user_id: Str, make_edit: fn(edit State)) -> Text? {
  var after = copy before, tx = saved_state.fake_tx(user_id, now)
  make_edit(edit after)
  saved_state.run_rules(before, after, edit tx)
  tx.broken_rule.map(broken => "{broken.text()}")
}

test "a person's details are their own" {
  rule = "a person's details are their own"
  renamed = Person { ..person("ada"), name: "Ada" }
  expect is_allowed("ada", db => db.people.put("ada", renamed))
  expect broken_by("fay", db => db.people.put("ada", renamed)) == rule
}

test "a person keeps the address that they joined with" {
  rule = "a person keeps the address that they joined with"
  expect is_allowed("new", db => db.people.put("new", person("new")))
  expect broken_by("sam", db => db.people.put("sam", person("ivy"))) == rule
  expect broken_by("sam", db => db.people.remove("sam")) == rule
}

test "nobody makes a second account for an address" {
  rule = "nobody makes a second account for an address"
  expect broken_by("new", db => db.people.put("new", person("ivy"))) == rule

  var twice = sample()
  twice.people.put("old", person("ivy"))
  renamed = Person { ..person("ivy"), name: "Ivy" }
  expect broken_in(twice, Moment.epoch(), "old", db => db.people.put("old", renamed)) is none
}

test "only a start converts addresses, and it does no more" {
  rule = "only a start converts addresses, and it does no more"
  var before = sample()
  before.people.put("sam", person("SAM"))
  expect broken_in(before, Moment.epoch(), "", db => db = respelling.converted(db)) is none
  expect broken_in(before, Moment.epoch(), "sam", db => db = respelling.converted(db)) == rule
  expect broken_in(before, Moment.epoch(), "", db => {
    db = respelling.converted(db)
    match each(0, 1, 2) {
      0 => db.people.put("sam", person("ivy"))
      1 => invite_uncounted(edit db, "co", "sam")
      else => _ = db.tallies.remove(("fay", "ivy@example.com"))
    }
  }) == rule
}

test "a company is its founder's for good" {
  rule = "a company is its founder's for good"
  fays = Company { name: "Ebb", founder_id: "fay" }
  sams = Company { name: "Ebb", founder_id: "sam" }
  expect is_allowed("fay", db => db.companies.put(each("co", "new"), fays))
  expect broken_by("sam", db => db.companies.put(each("co", "new"), fays)) == rule
  expect broken_by(each("fay", "sam"), db => db.companies.put("co", sams)) == rule
  expect broken_by("fay", db => db.companies.remove("co")) == rule
}

test "only the founder invites" {
  rule = "only the founder invites"
  expect is_allowed("fay", db => invite(edit db, "sam"))
  expect broken_by(each("ada", "sam"), db => invite(edit db, "sam")) == rule
  expect is_allowed(each("fay", "ivy"), db => db.invitations.remove(("co", "ivy@example.com")))
  expect broken_by("ada", db => db.invitations.remove(("co", "ivy@example.com"))) == rule
}

test "every invitation is counted, and none is the fourth in 30 days" {
  rule = "every invitation is counted, and none is the fourth in 30 days"
  var before = sample()
  before.companies.put("co2", Company { name: "Ebb", founder_id: "fay" })
  expect broken_by("fay", db => invite_uncounted(edit db, "co", "sam")) == rule
  expect broken_in(before, Moment.epoch(), "fay", db => {
    invite(edit db, "sam")
    invite_uncounted(edit db, "co2", "sam")
  }) == rule

  for earlier in 0..=3 {
    broken = broken_in(before, Moment.epoch(), "fay", db => invite(edit db, "sam"))
    expect if earlier < 3 { broken is none } else { broken == rule }
    invite(edit before, "sam")
    before.invitations.remove(("co", "sam@example.com"))
  }
}

test "an invitation counts until it's 30 days old" {
  rule = "an invitation counts until it's 30 days old"
  ivys: (Text, Text) = ("fay", "ivy@example.com")
  expiry = Moment.epoch() + 720h
  backdated = Tally { sent: [Sent { company_id: "co", at: Moment.epoch() - 1ms }] }
  expect broken_by("fay", db => db.tallies.put(ivys, each(Tally { sent: [] }, backdated))) == rule
  expect broken_in(sample(), expiry - 1ms, each("fay", "ivy"), db => db.tallies.remove(ivys))
    == rule
  expect broken_in(sample(), expiry, "fay", db => db.tallies.remove(ivys)) is none
}

test "an adviser accepts their own invitation, and stays until they leave or are removed" {
  rule = "an adviser accepts their own invitation, and stays until they leave or are removed"
  expect is_allowed("ivy", db => accept(edit db, "ivy"))
  expect broken_by("fay", db => accept(edit db, "ivy")) == rule
  expect broken_by("sam", db => accept(edit db, "sam")) == rule
  expect broken_by("ivy", db => db.seats.put(("co", "ivy"), Seat { since: Moment.epoch() })) == rule
  expect is_allowed(each("fay", "ada"), db => db.seats.remove(("co", "ada")))
  expect broken_by("ben", db => db.seats.remove(("co", "ada"))) == rule
}

test "a draft is its founder's alone" {
  rule = "a draft is its founder's alone"
  expect is_allowed("fay", db => write_draft(edit db, "fay", ["Fir"]))
  expect broken_by("fay", db => write_draft(edit db, each("ada", "co"), ["Fir"])) == rule
  expect broken_by("ada", db => write_draft(edit db, each("ada", "fay"), ["Fir"])) == rule
  expect broken_by("ada", db => db.drafts.remove("co")) == rule
}

test "a published update is never edited or removed" {
  rule = "a published update is never edited or removed"
  expect broken_by("fay", db => publish(edit db, each(1, 3), ["Acme"])) == rule
  expect broken_by("fay", db => db.updates.remove(("co", each(1, 3)))) == rule
}

test "only the founder publishes, and in order" {
  rule = "only the founder publishes, and in order"
  expect is_allowed("fay", db => publish(edit db, 4, drafted))
  expect broken_by(each("ada", "sam", ""), db => save_update(edit db, 4, drafted)) == rule
  expect broken_by("fay", db => publish(edit db, each(0, 5), drafted)) == rule
}

test "no update leaves out a pinned prospect" {
  rule = "no update leaves out a pinned prospect"
  expect broken_by("fay", db => publish(edit db, 4, ["Birch"])) == rule

  // Nor can it drop the pin first, to lose the prospect or just the question.
  expect broken_by("fay", db => {
    db.pins.remove(("co", "ada"))
    publish(edit db, 4, [each("Acme", "Birch")])
  }) == rule
}

test "no update has two lines about one prospect" {
  rule = "no update has two lines about one prospect"
  (acme, joining) = (line("Acme", :won), line_formerly("Cole", "Acme"))
  expect publishing_breaks([joining]) is none
  expect publishing_breaks([joining, each(acme, line_formerly("Fir", "Acme"))]) == rule
  expect publishing_breaks([line_formerly("Birch", "Acme")]) == rule
  expect publishing_breaks([line_formerly("Cole", "Acme"), line_formerly("Birch", "Cole")]) == rule
}

// The rule that's broken by publishing a draft that has these lines.
fn publishing_breaks(lines: Lines) -> Text? {
  var before = sample()
  before.drafts.put("co", Private("fay", Draft { lines }))
  broken_in(before, Moment.epoch(), "fay", db => {
    update = Update { published_at: Moment.epoch(), lines, pins: db.pins_in("co") }
    db.updates.put(("co", 4), Private("co", update))
    db.drafts.remove("co")
    _ = db.pins.remove_range(:under("co"))
  })
}

test "an update has just the draft's lines, and uses the draft up" {
  rule = "an update has just the draft's lines, and uses the draft up"
  expect broken_by("fay", db => publish(edit db, 4, ["Acme"])) == rule
  expect broken_by("fay", db => publish(edit db, 4, ["Elm", "Acme"])) == rule
  expect broken_by("fay", db => publish(edit db, 4, ["Acme", "Elm", "Fir"])) == rule
  expect broken_by("fay", db => {
    publish(edit db, 4, drafted)
    write_draft(edit db, "fay", drafted)
  }) == rule
}

test "publishing frees every pin" {
  rule = "publishing frees every pin"
  expect broken_by("fay", db => {
    save_update(edit db, 4, drafted)
    db.drafts.remove("co")
  }) == rule
}

test "an adviser pins for themselves, and only a vanished prospect" {
  rule = "an adviser pins for themselves, and only a vanished prospect"
  expect is_allowed("ben", db => pin(edit db, "ben", each("acme", "birch")))
  expect broken_by("ben", db => pin(edit db, "ben", each("cole", "dune", "elm"))) == rule
  expect broken_by("ben", db => pin(edit db, "ada", "birch")) == rule
  for id in ["fay", "ivy", "sam"] {
    expect broken_by(id, db => pin(edit db, id, "birch")) == rule
  }
}

test "a pin stays until it's taken back or answered" {
  rule = "a pin stays until it's taken back or answered"
  expect is_allowed("ada", db => db.pins.remove(("co", "ada")))
  expect broken_by(each("fay", "ben"), db => db.pins.remove(("co", "ada"))) == rule
  expect is_allowed("fay", db => publish(edit db, 4, drafted))
}

test "a line is filed under the prospect that it names" {
  rule = "a line is filed under the prospect that it names"
  misfiled = each(
    Line { ..line("Fir", :won), name_key: "acme" },
    Line { ..line("Fir", :won), formerly: Former { name_key: "acme", name: "Birch" } },
  )
  draft = Private("fay", Draft { lines: [line("Elm", :won), misfiled] })
  expect broken_by("fay", db => db.drafts.put("co", draft)) == rule
}

test "a company has no more pins than an update can answer" {
  var before = sample()
  others = each(198, 199)
  for at in 0..others { pin(edit before, "left{at}", "acme") }
  var after = copy before, tx = saved_state.fake_tx("ben", Moment.epoch())
  pin(edit after, "ben", "birch")
  saved_state.run_rules(before, after, edit tx)
  expect (tx.broken_rule is none) == (others == 198)
}
