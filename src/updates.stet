// Reading a published update.
import calls
import server/backend { User }
import ./access
import ./as_saved
import ./invariants { has_no_gaps }
import ./shown { Record, ShownLine }
import ./state { State }
import ./story { GoodNews }

pub data Published {
  number: Int,
  published_at: Moment,
  lines: List<ShownLine>,
  good_news: GoodNews,
}

// With no number, this gives the latest update, or none if nothing has been published.
export query one(user: User, db: State, company_id: Text, number: Int?) -> Published? {
  claim if succeeds {
    (result?.number else 0) == (number else db.updates.count_in(:under(company_id)))
  }

  claim if succeeds and has_no_gaps(db) and result is some(sent) {
    sent.lines.map(line => line.wording)
      == as_saved.lines(db, company_id, sent.number).map(line => shown.Wording {
        name: line.name,
        mark: line.mark,
        news: line.news,
        formerly: line.formerly?.name,
      })
  }

  claim if succeeds and has_no_gaps(db) and result is some(sent) {
    as_saved.is_good_news_of(db, company_id, sent.number, sent.good_news)
  }

  member = access.member(db, user, company_id)
  record = Record(db, member)
  if number is none and record.updates.is_empty() { return none }

  wanted = number else record.story.latest
  if not (1 <= wanted <= record.updates.size) {
    fail calls.not_found("Update {wanted} hasn't been published.")
  }

  update = record.updates[wanted - 1]
  answered = shown.asks_of(db, member, update.pins)
  Published {
    number: wanted,
    published_at: update.published_at,
    lines: record.lines(wanted, update.lines, answered),
    good_news: record.story.good_news(wanted, update.lines),
  }
}
