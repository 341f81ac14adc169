// The list of prospects, and all that was ever said about one.
import calls
import fields
import server/backend { User }
import ../share/marks { Mark, Standing }
import ./access
import ./shown { Ask, Record, Summary, Wording, wording_of }
import ./state { State }

pub data Listed {
  number: Int,
  name: Text,
  other_names: Text,
  standing: Standing,
  mark: Mark,
  news: Text,
  first_update: Int,
  last_update: Int,
  mentions: Int,
}

pub Listed is fields.Fields

export query list(user: User, db: State, company_id: Text) -> List<Listed> {
  story = state.story_of(access.member(db, user, company_id).published(db))
  story.prospects.map((key, prospect) => Listed {
    number: prospect.number,
    name: prospect.name,
    other_names: story.other_names(key, prospect).join(", "),
    standing: story.standing(prospect),
    mark: prospect.last.mark,
    news: prospect.last.news,
    first_update: prospect.first_update,
    last_update: prospect.last.update,
    mentions: prospect.mentions().size,
  })
}

// One line, as it was published. `silence_before` counts the updates since the mention before, and
// `asks` are the pins that this one answered.
pub data Entry {
  update: Int,
  wording: Wording,
  published_at: Moment,
  silence_before: Int,
  asks: List<Ask>,
}

pub data History { today: Summary, entries: List<Entry> }

// A prospect's address has a number, which keeps its name out of access logs. The number of any of
// its names will do.
export query history(user: User, db: State, company_id: Text, number: Int) -> History {
  member = access.member(db, user, company_id)
  record = Record(db, member)
  names = record.story.names
  key = names.numbered(number)
    else fail calls.not_found("No published update mentions that prospect.")
  prospect = record.story.prospects.get(key) else panic("each published name has a prospect")
  var entries = List<Entry>(), previous = prospect.first_update - 1
  for at, update in record.updates {
    for line in update.lines {
      if names.prospect_of(line.prospect) != key { continue }
      entries.push(Entry {
        update: at + 1,
        wording: wording_of(line),
        published_at: update.published_at,
        silence_before: at - previous,
        asks: shown.asks_of(
          db,
          member,
          update.pins.filter(pin => names.is_about(line, pin.prospect)),
        ),
      })

      previous = at + 1
    }
  }

  History { today: record.summary(key, prospect), entries }
}
