// The founder's draft of the next update. A name in it isn't a prospect until it's published.
import calls { Edit, Seen }
import server/backend { User }
import server/private_rows { Private }
import ../share/words { Name }
import ./access { Member }
import ./invariants { is_valid }
import ./invisible
import ./lookalikes { Lookalikes }
import ./names { Names }
import ./shown { Ask, Record, ShownLine, Summary, Wording, wording_of }
import ./state { Draft, Lines, State, Update, max_lines, story_of }
import ./story { Former, GoodNews, Line, Story, is_key_of, prospect_key }

// All that publishing would make public, for the founder to send back as what they reviewed.
pub data Contents { number: Int, wordings: List<Wording>, asks: List<Ask> }

pub fn contents(db: State, founder: Member) -> Contents {
  Contents {
    number: db.next_number(founder.company_id),
    wordings: founder.draft(db).map(wording_of),
    asks: shown.asks_of(db, founder, founder.pins(db)),
  }
}

// Each published prospect is either `mentioned` by the draft, or `left_out`. `offers` has the
// names that a brand-new one resembles, by its line's `prospect`.
pub data Desk {
  contents: Contents,
  lines: List<ShownLine>,
  offers: Map<Text, List<Name>>,
  good_news: GoodNews,
  mentioned: List<Summary>,
  left_out: List<Summary>,
}

export query desk(user: User, db: State, company_id: Text) -> Desk {
  founder = access.founder(db, user, company_id)
  (record, lines, number) = (Record(db, founder), founder.draft(db), db.next_number(company_id))
  prospects = record.summaries()
  keys = Set.of(lines.flat_map(line => record.story.names.prospects_of(line)))
  Desk {
    contents: contents(db, founder),
    lines: record.lines(number, lines, record.asks),
    offers: offers(record.story, lines.filter(line => record.story.introduces(number, line))),
    good_news: record.story.good_news(number, lines),
    mentioned: prospects.filter(prospect => keys.has(prospect.key)),
    left_out: prospects.filter(prospect => not keys.has(prospect.key)),
  }
}

fn offers(story: Story, new_lines: [Line]) -> Map<Text, List<Name>> {
  if new_lines.is_empty() { return Map() }
  lookalikes = Lookalikes(story)
  Map.of(new_lines, line => (line.prospect, lookalikes.of(line.prospect)))
}

export mutation add_line(user: User, edit db: State, company_id: Text, wording: Wording) {
  spec was = (old db).drafted(company_id, user.id)
  claim if succeeds { (old db).is_founder(company_id, user.id) }
  claim if access.founder(old db, user, company_id) returns member {
    succeeds
      == (is_readable(wording, story_of(member.published(old db)))
        and was.size < max_lines
        and every line in was { line.prospect != prospect_key(wording.name) })
  }

  claim if succeeds {
    db.drafted(company_id, user.id).last() is some(added)
      and db.drafted(company_id, user.id) == was + [added]
      and is_key_of(added.prospect, wording.name)
      and added.mark == wording.mark
      and added.news == wording.news
  }

  founder = access.founder(db, user, company_id)
  lines = founder.draft(db)
  save(edit db, founder, lines + [line_for(db, founder, wording, lines)])
}

export mutation change_line(
  user: User,
  edit db: State,
  company_id: Text,
  prospect: Text,
  change: Edit<Wording>,
) -> Wording {
  founder = access.founder(db, user, company_id)
  var lines: List<Line> = founder.draft(db)
  at = position(lines, prospect)
  wording = change.over(wording_of(lines.remove(at)))
  lines.insert(at, line_for(db, founder, wording, lines))
  save(edit db, founder, lines)
  wording_of(lines[at])
}

export mutation remove_line(user: User, edit db: State, company_id: Text, seen: Seen<Wording>) {
  founder = access.founder(db, user, company_id)
  var lines: List<Line> = founder.draft(db)
  removed = lines.remove(position(lines, prospect_key(seen.value.name)))
  seen.check_unchanged(wording_of(removed))
  save(edit db, founder, lines)
}

fn position(lines: [Line], prospect: Str) -> Size {
  lines.find_where(line => line.prospect == prospect)
    else fail calls.not_found("That line is no longer in the draft. It was removed or published.")
}

// `others` are the draft's other lines.
fn line_for(db: State, founder: Member, wording: Wording, others: [Line]) -> Line {
  claim succeeds == is_readable(wording, story_of(founder.published(db)))
  claim if succeeds { is_key_of(result.prospect, wording.name) }
  claim if succeeds { result.mark == wording.mark and result.news == wording.news }
  claim if succeeds and is_valid(db) { is_key_of(result.prospect, result.name) }

  updates = founder.published(db)
  story = story_of(updates)
  name = name_for(story, wording)
  if not invisible.shows(wording.news) { fail calls.invalid("Say what happened.", field: "news") }
  if others.size >= max_lines {
    fail calls.invalid("An update only has room for {max_lines} lines.")
  }

  var line = Line { prospect: prospect_key(name), name, mark: wording.mark, news: wording.news }
  if wording.formerly is some(typed) {
    former = former_for(story, updates, line, typed)
    check_is_alone(story.names, others, former.prospect, field: "formerly")
    line.formerly = former
  }

  check_is_alone(story.names, others, line.prospect, field: "name")
  line
}

// A published prospect is called what it is today, unless the line has a "formerly".
fn name_for(story: Story, wording: Wording) -> Name {
  if wording.formerly is none and story.find(prospect_key(wording.name)) is some(known) {
    return known.name
  }

  check_new_name(wording.name)
  wording.name
}

// Whichever of a prospect's names is typed, the line shows the one that advisers know it by.
fn former_for(story: Story, updates: [Update], line: Line, typed: Str) -> Former {
  known = story.find(prospect_key(typed))
    else fail calls.invalid("No published prospect has that name.", field: "formerly")
  if known.name == line.name {
    fail calls.invalid(
      "That would change nothing, since they're already called {known.name}.",
      field: "formerly",
    )
  }

  former = Former { prospect: prospect_key(known.name), name: known.name }
  if first_shared(story.names, updates, line.prospect, former.prospect) is some(number) {
    fail calls.invalid(
      "Update {number} has a line about each of them, so they can't be joined.",
      field: "formerly",
    )
  }

  former
}

// The earliest update that has a line about each of two different prospects.
fn first_shared(names: Names, updates: [Update], key: Str, other_key: Str) -> Int? {
  if names.prospect_of(key) == names.prospect_of(other_key) { return none }
  at = try updates.find_where(
    it => names.mentions(it.lines, key) and names.mentions(it.lines, other_key)
  )
  at + 1
}

fn check_is_alone(names: Names, others: [Line], key: Str, field: Str) {
  if names.mentions(others, key) {
    fail calls.invalid("The draft already has a line about them. Edit that one.", field: field)
  }
}

fn check_new_name(name: Str) {
  invisible.check_name(name)
  if not invisible.hides_nothing(name) {
    fail calls.invalid(
      "That name has a hidden character in it, or one that we don't know. Please type it afresh.",
      field: "name",
    )
  }
}

// A name that has been published always passes, so that a pin on it can be answered.
spec fn is_readable(wording: Wording, story: Story) -> Bool {
  invisible.shows(wording.news)
    and (story.prospects.has(prospect_key(wording.name))
      or (invisible.shows(wording.name) and invisible.hides_nothing(wording.name)))
}

fn save(edit db: State, founder: Member, wanted: List<Line>) {
  lines = Lines.of(wanted) else panic("each line was checked against the others")
  db.drafts.put(founder.company_id, Private(founder.id, Draft { lines }))
}
