// These tests break each rule on purpose. The mutations never do, so nothing else would notice if a
// rule were weakened or removed.
import server/saved_state
import ./state { Company, Person }

// Fay has founded the company "co".
fn sample() -> State {
  var db = State {}
  for id in ["fay", "ada", "ben", "ivy", "sam"] { db.people.put(id, person(id)) }
  db.companies.put("co", Company { name: "Tidewater", founder_id: "fay" })
  db
}

fn person(id: Str) -> Person { Person { name: "Someone", email: "{id}@example.com" } }

fn is_allowed(user_id: Str, make_edit: fn(edit State)) -> Bool {
  before = sample()
  var after = copy before, tx = saved_state.fake_tx(user_id, Moment.epoch())
  make_edit(edit after)
  saved_state.run_rules(before, after, edit tx)
  tx.broken_rule is none
}

test "a person's details are their own" {
  expect is_allowed("ada", db => db.people.put("ada", person("new")))
  expect not is_allowed("fay", db => db.people.put("ada", person("new")))
}

test "a company is its founder's for good" {
  fays = Company { name: "Ebb", founder_id: "fay" }
  sams = Company { name: "Ebb", founder_id: "sam" }
  expect is_allowed("fay", db => db.companies.put(each("co", "new"), fays))
  expect not is_allowed("sam", db => db.companies.put(each("co", "new"), fays))
  expect not is_allowed(each("fay", "sam"), db => db.companies.put("co", sams))
  expect not is_allowed("fay", db => db.companies.remove("co"))
}
