// These tests break each invariant on purpose, in rows that a new release might be started on.
import server/private_rows { Private }
import ./lines { line }
import ./state { Update }

fn with_updates(numbers: [Int], owner: Str = "co") -> State {
  var db = State {}
  update = Update { published_at: Moment.epoch(), lines: [line("Acme", :warmer)], pins: [] }
  db.updates.put(("co2", 1), Private("co2", update))
  for number in numbers { db.updates.put(("co", number), Private(owner, update)) }
  db
}

test "updates are numbered from 1 with no gaps" {
  expect updates_leave_no_gaps(State {}, with_updates([1, 2, 3]))
  expect not updates_leave_no_gaps(State {}, with_updates([1, each(-1, 0, 3)]))
  expect not updates_leave_no_gaps(State {}, with_updates([1], owner: "co2"))
}
