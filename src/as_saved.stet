// The spec's words, defined on the saved updates alone. The exports' claims hold what they send up
// against these, so nothing here may call the code that they check.
import server/private_rows
import ./shown { Summary }
import ./state { State }
import ./story { GoodNews, Line, Mention }

// The lines of the update with this number, which are empty if there's no such update.
pub spec fn lines(db: State, company_id: Str, number: Int) -> [Line] {
  if number < 1 or number > Int.max_value() { return [] }
  stored = db.updates.row((company_id, number)) else return []
  update = stored.read(private_rows.read_as(company_id)) else return []
  update.lines
}

pub spec fn mentions(db: State, company_id: Str, number: Int, key: Str) -> Bool {
  any line in lines(db, company_id, number) { line.prospect == key }
}

pub spec fn is_last_mention(db: State, company_id: Str, key: Str, last: Mention) -> Bool {
  was_said = any line in lines(db, company_id, last.update) {
    line.prospect == key and line.mark == last.mark and line.news == last.news
  }

  was_said and every number: Int {
    if mentions(db, company_id, number, key) { number <= last.update }
  }
}

pub spec fn has_vanished_since(db: State, company_id: Str, last: Mention) -> Bool {
  db.updates.count_in(:under(company_id)) >= last.update + 2
    and last.mark != :won
    and last.mark != :lost
}

pub spec fn is_true(db: State, company_id: Str, shown: Summary) -> Bool {
  has_vanished = has_vanished_since(db, company_id, shown.last)
  is_last_mention(db, company_id, shown.key, shown.last)
    and shown.standing.has_vanished == has_vanished
    and (shown.standing == :vanished_warming) == (has_vanished and shown.last.mark == :warmer)
}

pub spec fn is_brand_new(db: State, company_id: Str, number: Int, key: Str) -> Bool {
  every earlier in 1..number { not mentions(db, company_id, earlier, key) }
}

pub spec fn is_good_news_of(db: State, company_id: Str, number: Int, counts: GoodNews) -> Bool {
  saved = lines(db, company_id, number)
  counts.total == saved.count(is_good)
    and counts.from_new_names
      == saved.count(line => is_good(line) and is_brand_new(db, company_id, number, line.prospect))
}

spec fn is_good(line: Line) -> Bool { line.mark == :warmer or line.mark == :won }
