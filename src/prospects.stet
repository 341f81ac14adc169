// The list of prospects, and all that was ever said about one.
import calls
import fields
import server/backend { User }
import ../share/marks { Mark, Standing }
import ./access
import ./shown { Ask, Record, Summary }
import ./state { State }
import ./story { Mention }

pub data Listed {
  number: Int,
  name: Text,
  standing: Standing,
  mark: Mark,
  news: Text,
  first_update: Int,
  last_update: Int,
  mentions: Int,
}

pub Listed is fields.Fields

export query list(user: User, db: State, company_id: Text) -> List<Listed> {
  story = state.story_of(access.member(db, user, company_id).published(db))
  story.prospects.map((_, prospect) => Listed {
    number: prospect.number,
    name: prospect.name,
    standing: story.standing(prospect),
    mark: prospect.last.mark,
    news: prospect.last.news,
    first_update: prospect.first_update,
    last_update: prospect.last.update,
    mentions: prospect.mentions().size,
  })
}

// `silence_before` counts the updates since the mention before, and `asks` are the pins that this
// one answered.
pub data Entry { mention: Mention, published_at: Moment, silence_before: Int, asks: List<Ask> }

pub data History { today: Summary, entries: List<Entry> }

// A prospect's address has its number, which keeps its name out of access logs.
export query history(user: User, db: State, company_id: Text, number: Int) -> History {
  member = access.member(db, user, company_id)
  record = Record(db, member)
  for key, prospect in record.story.prospects {
    if prospect.number != number { continue }
    var entries = List<Entry>(), previous = prospect.first_update - 1
    for mention in prospect.mentions() {
      update = record.updates[mention.update - 1]
      entries.push(Entry {
        mention,
        published_at: update.published_at,
        silence_before: mention.update - previous - 1,
        asks: shown.asks_of(db, member, update.pins.filter(pin => pin.prospect == key)),
      })

      previous = mention.update
    }

    return History { today: record.summary(key, prospect), entries }
  }

  fail calls.not_found("No published update mentions that prospect.")
}
