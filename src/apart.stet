// Proves that no update, old or new, has two lines about one prospect. It holds because a draft is
// always fit to publish, and what's published doesn't change while there's a draft.
import server/private_rows { Private }
import server/store
import ./as_saved { Updates, lines_in, said, said_up_to }
import ./lines { Line }
import ./names { meant_by }
import ./state { Draft }

pub spec fn are_apart(updates: Updates, drafts: store.Table<Text, Private<Draft>>) -> Bool {
  every company_id: Text {
    has_one_line_each(updates, company_id)
      and if drafts.row(company_id) is some(stored)
          and stored.read(private_rows.read_as(stored.owner)) is some(draft) {
            is_fit(updates, company_id, draft.lines)
          }
  }
}

pub spec fn has_one_line_each(updates: Updates, company_id: Str) -> Bool {
  every number: Int {
    are_distinct(said(updates, company_id), lines_in(updates, company_id, number))
  }
}

spec fn are_distinct(earlier: [Line], lines: [Line]) -> Bool {
  every i, one in lines {
    every j, other in lines {
      i == j or meant_by(earlier, one.name_key) != meant_by(earlier, other.name_key)
    }
  }
}

// No two of the lines are about one prospect, and none joins two that have shared an update.
pub spec fn is_fit(updates: Updates, company_id: Str, lines: [Line]) -> Bool {
  are_separate(said(updates, company_id), lines)
    and every line in lines { may_join(updates, company_id, line) }
}

spec fn are_separate(earlier: [Line], lines: [Line]) -> Bool {
  every i, one in lines {
    every j, other in lines { i == j or not overlap(earlier, one, other) }
  }
}

pub spec fn overlap(earlier: [Line], one: Line, other: Line) -> Bool {
  is_about(earlier, one, other.name_key) or is_about(earlier, one, former_key(other))
}

pub spec fn is_about(earlier: [Line], line: Line, name_key: Str) -> Bool {
  meant_by(earlier, line.name_key) == meant_by(earlier, name_key)
    or meant_by(earlier, former_key(line)) == meant_by(earlier, name_key)
}

spec fn former_key(line: Line) -> Str {
  if line.formerly is some(former) { former.name_key } else { line.name_key }
}

pub spec fn may_join(updates: Updates, company_id: Str, line: Line) -> Bool {
  every number: Int {
    not joins_two_of(said(updates, company_id), line, lines_in(updates, company_id, number))
  }
}

spec fn joins_two_of(earlier: [Line], line: Line, lines: [Line]) -> Bool {
  (own, former) = (meant_by(earlier, line.name_key), meant_by(earlier, former_key(line)))
  own != former
    and any one in lines { meant_by(earlier, one.name_key) == own }
    and any other in lines { meant_by(earlier, other.name_key) == former }
}

// `after` is `before` with one more update, which has these lines.
pub proof fn publishing_keeps_them_apart(
  before: Updates,
  after: Updates,
  company_id: Str,
  lines: [Line],
) {
  spec count = before.count_in(:under(company_id))

  require has_one_line_each(before, company_id) and is_fit(before, company_id, lines)
  require after.count_in(:under(company_id)) == count + 1
  require identical(lines_in(after, company_id, count + 1), lines)
  require every number: Int {
    number == count + 1
      or identical(lines_in(after, company_id, number), lines_in(before, company_id, number))
  }

  claim has_one_line_each(after, company_id)

  spec earlier = said(before, company_id)
  said_stays(before, after, company_id, count)
  prove identical(said(after, company_id), earlier + lines)
  stay_distinct(earlier, lines, lines)
  prove every number: Int {
    are_distinct(earlier + lines, lines_in(before, company_id, number))
  } by {
    stay_distinct(earlier, lines, lines_in(before, company_id, number))
  }
}

pub proof fn said_stays(before: Updates, after: Updates, company_id: Str, count: Int) {
  require every number in 1..=count {
    identical(lines_in(after, company_id, number), lines_in(before, company_id, number))
  }

  claim identical(said_up_to(after, company_id, count), said_up_to(before, company_id, count))

  if count > 0 { said_stays(before, after, company_id, count - 1) }
}

// An update's lines are still about different prospects once `added` are published.
proof fn stay_distinct(earlier: [Line], added: [Line], lines: [Line]) {
  require are_separate(earlier, added) and are_distinct(earlier, lines)
  require every line in added { not joins_two_of(earlier, line, lines) }
  claim are_distinct(earlier + added, lines)

  prove every line in lines { moves_once(earlier, added, line.name_key) } by {
    names_move_once(earlier, added, line.name_key)
  }
}

// A name comes to mean the former prospect of the one line that has its own, if there is such a
// line.
spec fn moves_once(earlier: [Line], added: [Line], name_key: Str) -> Bool {
  (was, now) = (meant_by(earlier, name_key), meant_by(earlier + added, name_key))
  (now == was or any line in added { meant_by(earlier, line.name_key) == was })
    and every line in added {
      if meant_by(earlier, line.name_key) == was { now == meant_by(earlier, former_key(line)) }
    }
}

proof fn names_move_once(earlier: [Line], added: [Line], name_key: Str) {
  require are_separate(earlier, added)
  claim moves_once(earlier, added, name_key)

  if added.last() is some(last) {
    rest = added[..added.size - 1]
    names_move_once(earlier, rest, name_key)
    names_move_once(earlier, rest, last.name_key)
    names_move_once(earlier, rest, former_key(last))
    prove identical((earlier + added)[..earlier.size + added.size - 1], earlier + rest)
    prove meant_by(earlier + rest, last.name_key) == meant_by(earlier, last.name_key)
    prove meant_by(earlier + rest, former_key(last)) == meant_by(earlier, former_key(last))
  }
}
