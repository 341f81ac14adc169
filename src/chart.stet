// The chart of every prospect that was ever mentioned, with a column for each update.
import server/backend { User }
import ./access
import ./as_saved
import ./invariants { has_no_gaps }
import ./shown { Record, Summary }
import ./state { State }
import ./story { GoodNews, Mention }

const max_columns = 12

pub data Column { key number: Int, published_at: Moment, good_news: GoodNews }

// One prospect's row. `mentions` has only those that fall in the chart's columns.
pub data Trail { prospect: Summary, first_update: Int, mentions: List<Mention> }

pub data Chart { columns: List<Column>, trails: List<Trail> }

// The columns include the update with this number, or else the latest. Whichever they are, the rows
// are all of the prospects, as they stand today.
export query around(user: User, db: State, company_id: Text, number: Int?) -> Chart {
  claim succeeds == (db.is_founder(company_id, user.id) or db.is_adviser(company_id, user.id))
  claim if succeeds and has_no_gaps(db) {
    every update: Int {
      every line in as_saved.lines(db, company_id, update) {
        any trail in result.trails {
          trail.prospect.key == as_saved.prospect(db, company_id, line.name_key)
        }
      }
    }
  }

  claim if succeeds and has_no_gaps(db) {
    every trail in result.trails { as_saved.is_true(db, company_id, trail.prospect) }
  }

  claim if succeeds and has_no_gaps(db) {
    every column in result.columns {
      as_saved.is_good_news_of(db, company_id, column.number, column.good_news)
    }
  }

  record = Record(db, access.member(db, user, company_id))
  (start, end) = window(record.updates.size, number else record.updates.size)
  var columns = List<Column>()
  for at in start..end {
    update = record.updates[at]
    good_news = record.story.good_news(at + 1, update.lines)
    columns.push(Column { number: at + 1, published_at: update.published_at, good_news })
  }

  trails = record.story.prospects.map((key, prospect) => Trail {
    prospect: record.summary(key, prospect),
    first_update: prospect.first_update,
    mentions: prospect.mentions().filter(mention => start < mention.update <= end),
  })

  Chart {
    columns,
    trails: trails.sorted_by(it => (Int(it.prospect.standing), it.prospect.silence)),
  }
}

// The chart has the updates after `start`, up to `end`. It moves a whole screenful at a time, so
// that it stays still while someone pages through the updates on it.
fn window(latest: Size, number: Int) -> (Int, Int) {
  claim 0 <= result.0 and result.1 <= latest and result.1 - result.0 == min(latest, max_columns)
  claim if 1 <= number <= latest { result.0 < number <= result.1 }

  newer = if 1 <= number <= latest { latest - number } else { 0 }
  start = max(0, latest - (newer / max_columns + 1) * max_columns)
  (start, min(latest, start + max_columns))
}
