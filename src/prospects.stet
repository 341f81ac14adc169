// The list of prospects, and all that was ever said about one.
import calls
import fields
import server/backend { User }
import ../share/marks { Mark, Standing }
import ./access
import ./as_saved
import ./invariants { has_no_gaps }
import ./lines { Line }
import ./shown { Ask, Record, Summary, Wording, wording_of }
import ./state { State }

pub data Listed {
  number: Int,
  name: Text,
  other_names: Text,
  standing: Standing,
  mark: Mark,
  news: Text,
  first_update: Int,
  last_update: Int,
  mentions: Int,
}

pub Listed is fields.Fields

export query list(user: User, db: State, company_id: Text) -> List<Listed> {
  story = state.story_of(access.member(db, user, company_id).published(db))
  story.prospects.map((key, prospect) => Listed {
    number: prospect.number,
    name: prospect.name,
    other_names: story.other_names(key, prospect).join(", "),
    standing: story.standing(prospect),
    mark: prospect.last.mark,
    news: prospect.last.news,
    first_update: prospect.first_update,
    last_update: prospect.last.update,
    mentions: prospect.mentions().size,
  })
}

// One line, as it was published. `silence_before` counts the updates since the mention before, and
// `asks` are the pins that this one answered.
pub data Entry {
  update: Int,
  wording: Wording,
  published_at: Moment,
  silence_before: Int,
  asks: List<Ask>,
}

pub data History { today: Summary, entries: List<Entry> }

// A prospect's address has a number, which keeps its name out of access logs. The number of any of
// its names will do.
export query history(user: User, db: State, company_id: Text, number: Int) -> History {
  claim if succeeds and has_no_gaps(db) {
    every update: Int {
      every line in as_saved.lines(db, company_id, update) {
        if as_saved.prospect(db, company_id, line.name_key) == result.today.key {
          any entry in result.entries {
            entry.update == update and as_saved.is_wording_of(entry.wording, line)
          }
        }
      }
    }
  }

  claim if succeeds and has_no_gaps(db) {
    every entry in result.entries {
      any line in as_saved.lines(db, company_id, entry.update) {
        as_saved.prospect(db, company_id, line.name_key) == result.today.key
          and as_saved.is_wording_of(entry.wording, line)
      }
    }
  }

  member = access.member(db, user, company_id)
  record = Record(db, member)
  names = record.story.names
  key = names.numbered(number)
    else fail calls.not_found("No published update mentions that prospect.")
  prospect = record.story.prospects.get(key) else panic("each published name has a prospect")
  var entries = List<Entry>(), previous = prospect.first_update - 1
  found = lines_about(record, key)
  for done, (at, line) in found {
    invariant entries.size == done and every i in 0..done {
      entries[i].update == found[i].0 + 1 and as_saved.is_wording_of(entries[i].wording, found[i].1)
    }

    update = record.updates[at]
    answered = update.pins.filter(pin => names.is_about(line, pin.prospect))
    entries.push(Entry {
      update: at + 1,
      wording: wording_of(line),
      published_at: update.published_at,
      silence_before: at - previous,
      asks: shown.asks_of(db, member, answered),
    })

    previous = at + 1
  }

  prove every (at, line) in found {
    any entry in entries {
      entry.update == at + 1 and as_saved.is_wording_of(entry.wording, line)
    }
  }

  prove if has_no_gaps(db) {
    every update: Int {
      every line in as_saved.lines(db, company_id, update) {
        1 <= update <= record.updates.size and record.updates[update - 1].lines.has(line)
      }
    }
  }

  History { today: record.summary(key, prospect), entries }
}

// Each line about the prospect, with the position of its update.
fn lines_about(record: Record, key: Str) -> List<(Size, Line)> {
  claim every at, update in record.updates {
    every line in update.lines {
      if record.story.names.prospect_of(line.name_key) == key { result.has((at, line)) }
    }
  }

  claim every (at, line) in result {
    at < record.updates.size
      and record.updates[at].lines.has(line)
      and record.story.names.prospect_of(line.name_key) == key
  }

  var found = List<(Size, Line)>()
  for at, update in record.updates {
    for line in update.lines {
      if record.story.names.prospect_of(line.name_key) == key { found.push((at, line)) }
    }
  }

  found
}
