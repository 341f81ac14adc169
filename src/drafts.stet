// The founder's draft of the next update. A name in it isn't a prospect until it's published.
import calls { Edit, Seen }
import server/backend { User }
import server/private_rows { Private }
import ./access { Member }
import ./invariants { is_valid }
import ./invisible
import ./shown { Ask, Record, ShownLine, Summary, Wording, wording_of }
import ./state { Draft, Lines, State, max_lines, story_of }
import ./story { GoodNews, Line, Story, is_key_of, mentions, prospect_key }

// All that publishing would make public, for the founder to send back as what they reviewed.
pub data Contents { number: Int, wordings: List<Wording>, asks: List<Ask> }

pub fn contents(db: State, founder: Member) -> Contents {
  Contents {
    number: db.next_number(founder.company_id),
    wordings: founder.draft(db).map(wording_of),
    asks: shown.asks_of(db, founder, founder.pins(db)),
  }
}

// `left_out` has every published prospect that the draft doesn't mention.
pub data Desk {
  contents: Contents,
  lines: List<ShownLine>,
  good_news: GoodNews,
  left_out: List<Summary>,
}

export query desk(user: User, db: State, company_id: Text) -> Desk {
  founder = access.founder(db, user, company_id)
  (record, lines, number) = (Record(db, founder), founder.draft(db), db.next_number(company_id))
  Desk {
    contents: contents(db, founder),
    lines: lines.map(line => record.line(number, line, record.asks)),
    good_news: record.story.good_news(number, lines),
    left_out: record.summaries().filter(prospect => not mentions(lines, prospect.key)),
  }
}

export mutation add_line(user: User, edit db: State, company_id: Text, wording: Wording) {
  spec was = (old db).drafted(company_id, user.id)
  claim if succeeds { (old db).is_founder(company_id, user.id) }
  claim if access.founder(old db, user, company_id) returns member {
    succeeds
      == (is_readable(wording, story_of(member.published(old db)))
        and was.size < max_lines
        and every line in was { line.prospect != prospect_key(wording.name) })
  }

  claim if succeeds {
    db.drafted(company_id, user.id).last() is some(added)
      and db.drafted(company_id, user.id) == was + [added]
      and is_key_of(added.prospect, wording.name)
      and added.mark == wording.mark
      and added.news == wording.news
  }

  founder = access.founder(db, user, company_id)
  save(edit db, founder, founder.draft(db) + [line_for(db, founder, wording)])
}

export mutation change_line(
  user: User,
  edit db: State,
  company_id: Text,
  prospect: Text,
  change: Edit<Wording>,
) -> Wording {
  founder = access.founder(db, user, company_id)
  var lines: List<Line> = founder.draft(db)
  at = position(lines, prospect)
  lines[at] = line_for(db, founder, change.over(wording_of(lines[at])))
  save(edit db, founder, lines)
  wording_of(lines[at])
}

export mutation remove_line(user: User, edit db: State, company_id: Text, seen: Seen<Wording>) {
  founder = access.founder(db, user, company_id)
  var lines: List<Line> = founder.draft(db)
  removed = lines.remove(position(lines, prospect_key(seen.value.name)))
  seen.check_unchanged(wording_of(removed))
  save(edit db, founder, lines)
}

fn position(lines: [Line], prospect: Str) -> Size {
  lines.find_where(line => line.prospect == prospect)
    else fail calls.not_found("That line is no longer in the draft. It was removed or published.")
}

// A prospect keeps the spelling that was first published.
fn line_for(db: State, founder: Member, wording: Wording) -> Line {
  claim succeeds == is_readable(wording, story_of(founder.published(db)))
  claim if succeeds { is_key_of(result.prospect, wording.name) }
  claim if succeeds { result.mark == wording.mark and result.news == wording.news }
  claim if succeeds and is_valid(db) { is_key_of(result.prospect, result.name) }

  prospect = prospect_key(wording.name)
  story = story_of(founder.published(db))
  if not story.prospects.has(prospect) { check_new_name(wording.name) }
  if not invisible.shows(wording.news) { fail calls.invalid("Say what happened.", field: "news") }
  name = story.prospects.get(prospect)?.name else wording.name
  Line { prospect, name, mark: wording.mark, news: wording.news }
}

fn check_new_name(name: Str) {
  invisible.check_name(name)
  if not invisible.hides_nothing(name) {
    fail calls.invalid(
      "That name has a hidden character in it, or one that we don't know. Please type it afresh.",
      field: "name",
    )
  }
}

// A name that has been published always passes, so that a pin on it can be answered.
spec fn is_readable(wording: Wording, story: Story) -> Bool {
  invisible.shows(wording.news)
    and (story.prospects.has(prospect_key(wording.name))
      or (invisible.shows(wording.name) and invisible.hides_nothing(wording.name)))
}

fn save(edit db: State, founder: Member, wanted: List<Line>) {
  if wanted.size > max_lines {
    fail calls.invalid("An update only has room for {max_lines} lines.")
  }

  lines = Lines.of(wanted) else fail calls.invalid(
    "The draft already has a line about them. Edit that one.",
    field: "name",
  )
  db.drafts.put(founder.company_id, Private(founder.id, Draft { lines }))
}
