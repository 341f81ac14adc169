// The spec's words, defined on the saved updates alone. The exports' claims hold what they send up
// against these, so nothing here may call the code that they check.
import server/private_rows { Private }
import server/store
import ./lines { Line }
import ./names { in_order, meant_by }
import ./shown { Summary, Wording }
import ./state { State, Update }
import ./story { GoodNews, Mention }

pub type Updates = store.Table<(Text, Int), Private<Update>>

// The lines of the update with this number, which are empty if there's no such update.
pub spec fn lines(db: State, company_id: Str, number: Int) -> [Line] {
  lines_in(db.updates, company_id, number)
}

pub spec fn lines_in(updates: Updates, company_id: Str, number: Int) -> [Line] {
  if number < 1 or number > Int.max_value() { return [] }
  stored = updates.row((company_id, number)) else return []
  update = stored.read(private_rows.read_as(company_id)) else return []
  update.lines
}

// Every line that the company has published, oldest first.
pub spec fn said(updates: Updates, company_id: Str) -> [Line] {
  said_up_to(updates, company_id, updates.count_in(:under(company_id)))
}

pub spec fn said_up_to(updates: Updates, company_id: Str, number: Int) -> [Line] {
  if number < 1 { return [] }
  said_up_to(updates, company_id, number - 1) + lines_in(updates, company_id, number)
}

pub proof fn said_is_in_order(updates: Updates, company_id: Str, found: [List<Line>]) {
  require every at, lines in found { identical(lines[..], lines_in(updates, company_id, at + 1)) }
  claim identical(in_order(found), said_up_to(updates, company_id, found.size))

  if found.size > 0 {
    said_is_in_order(updates, company_id, found[..found.size - 1])
  }
}

// The key of the prospect that the name with this key means today.
pub spec fn prospect(db: State, company_id: Str, name_key: Str) -> Str {
  meant_by(said(db.updates, company_id), name_key)
}

pub spec fn is_wording_of(wording: Wording, line: Line) -> Bool {
  wording
    == Wording { name: line.name, mark: line.mark, news: line.news, formerly: line.formerly?.name }
}

pub spec fn mentions(db: State, company_id: Str, number: Int, key: Str) -> Bool {
  any line in lines(db, company_id, number) { prospect(db, company_id, line.name_key) == key }
}

pub spec fn is_last_mention(db: State, company_id: Str, key: Str, last: Mention) -> Bool {
  was_said = any line in lines(db, company_id, last.update) {
    prospect(db, company_id, line.name_key) == key
      and line.mark == last.mark
      and line.news == last.news
  }

  was_said and every number: Int {
    if mentions(db, company_id, number, key) { number <= last.update }
  }
}

pub spec fn has_vanished_since(db: State, company_id: Str, last: Mention) -> Bool {
  db.updates.count_in(:under(company_id)) >= last.update + 2
    and last.mark != :won
    and last.mark != :lost
}

pub spec fn is_true(db: State, company_id: Str, shown: Summary) -> Bool {
  has_vanished = has_vanished_since(db, company_id, shown.last)
  is_last_mention(db, company_id, shown.key, shown.last)
    and shown.standing.has_vanished == has_vanished
    and (shown.standing == :vanished_warming) == (has_vanished and shown.last.mark == :warmer)
}

pub spec fn is_brand_new(db: State, company_id: Str, number: Int, name_key: Str) -> Bool {
  every earlier in 1..number {
    not mentions(db, company_id, earlier, prospect(db, company_id, name_key))
  }
}

pub spec fn is_good_news_of(db: State, company_id: Str, number: Int, counts: GoodNews) -> Bool {
  saved = lines(db, company_id, number)
  counts.total == saved.count(is_good)
    and counts.from_new_names
      == saved.count(line => is_good(line) and is_brand_new(db, company_id, number, line.name_key))
}

spec fn is_good(line: Line) -> Bool { line.mark == :warmer or line.mark == :won }
