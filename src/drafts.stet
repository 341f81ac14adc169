// The founder's draft of the next update. A name in it isn't a prospect until it's published.
import calls { Edit, Seen }
import server/backend { User }
import server/private_rows { Private }
import ../share/words { Name }
import ./access { Member }
import ./apart
import ./as_saved
import ./invariants { has_no_gaps, has_true_names, is_valid }
import ./invisible
import ./lines { Former, Line, NameKey, is_key_of, key_of }
import ./lookalikes { Lookalikes }
import ./names { Names }
import ./shown { Ask, Record, ShownLine, Summary, Wording, wording_of }
import ./state { Draft, Lines, State, Update, max_lines }
import ./story { GoodNews, Story }

// All that publishing would make public, for the founder to send back as what they reviewed.
pub data Contents { number: Int, wordings: List<Wording>, asks: List<Ask> }

pub fn contents(db: State, founder: Member) -> Contents {
  Contents {
    number: db.next_number(founder.company_id),
    wordings: founder.draft(db).map(wording_of),
    asks: shown.asks_of(db, founder, founder.pins(db)),
  }
}

// Each published prospect is either `mentioned` by the draft, or `left_out`. `offers` has the
// names that a brand-new one resembles, by its key.
pub data Desk {
  contents: Contents,
  lines: List<ShownLine>,
  offers: Map<NameKey, List<Name>>,
  good_news: GoodNews,
  mentioned: List<Summary>,
  left_out: List<Summary>,
}

export query desk(user: User, db: State, company_id: Text) -> Desk {
  founder = access.founder(db, user, company_id)
  (record, lines, number) = (Record(db, founder), founder.draft(db), db.next_number(company_id))
  prospects = record.summaries()
  mentioned = Set.of(lines.flat_map(line => record.story.names.prospects_of(line)))
  Desk {
    contents: contents(db, founder),
    lines: record.lines(number, lines, record.asks),
    offers: offers(record.story, lines.filter(line => record.story.introduces(number, line))),
    good_news: record.story.good_news(number, lines),
    mentioned: prospects.filter(prospect => mentioned.has(prospect.key)),
    left_out: prospects.filter(prospect => not mentioned.has(prospect.key)),
  }
}

fn offers(story: Story, new_lines: [Line]) -> Map<NameKey, List<Name>> {
  if new_lines.is_empty() { return Map() }
  lookalikes = Lookalikes(story)
  Map.of(new_lines, line => (line.name_key, lookalikes.of(line.name_key)))
}

export mutation add_line(user: User, edit db: State, company_id: Text, wording: Wording) {
  spec was = (old db).drafted(company_id, user.id)
  claim if succeeds { (old db).is_founder(company_id, user.id) }
  claim if access.founder(old db, user, company_id) returns member
      and Record(old db, member) returns record {
    succeeds == is_taken(wording, record, was)
  }

  claim if succeeds {
    db.drafted(company_id, user.id).last() is some(added)
      and db.drafted(company_id, user.id) == was + [added]
      and added.mark == wording.mark
      and added.news == wording.news
      and if has_no_gaps(old db) { has_names_of(old db, company_id, added, wording) }
  }

  founder = access.founder(db, user, company_id)
  lines = founder.draft(db)
  save(edit db, founder, lines + [line_for(db, founder, wording, lines)])
}

// `prospect` is the line's `name_key`. A page sends it under this name, so that has to stay.
export mutation change_line(
  user: User,
  edit db: State,
  company_id: Text,
  prospect: NameKey,
  change: Edit<Wording>,
) -> Wording {
  claim if succeeds and is_valid(old db) { is_valid(db) }

  founder = access.founder(db, user, company_id)
  var lines: List<Line> = founder.draft(db)
  at = position(lines, prospect)
  wording = change.over(wording_of(lines.remove(at)))
  prove if is_valid(db) {
    apart.is_fit(db.updates, company_id, lines) and every line in lines { line.has_true_keys() }
  }

  lines.insert(at, line_for(db, founder, wording, lines))
  prove if is_valid(db) {
    every line in lines { line.has_true_keys() }
  }

  prove if is_valid(db) { apart.is_fit(db.updates, company_id, lines) }
  save(edit db, founder, lines)
  wording_of(lines[at])
}

export mutation remove_line(user: User, edit db: State, company_id: Text, seen: Seen<Wording>) {
  founder = access.founder(db, user, company_id)
  var lines: List<Line> = founder.draft(db)
  removed = lines.remove(position(lines, key_of(seen.value.name)))
  seen.check_unchanged(wording_of(removed))
  save(edit db, founder, lines)
}

fn position(lines: [Line], name_key: Str) -> Size {
  lines.find_where(line => line.name_key == name_key)
    else fail calls.not_found("That line is no longer in the draft. It was removed or published.")
}

fn save(edit db: State, founder: Member, wanted: List<Line>) {
  lines = Lines.of(wanted) else panic("each line was checked against the others")
  db.drafts.put(founder.company_id, Private(founder.id, Draft { lines }))
}

// ## From what was typed to a line

// `others` are the draft's other lines.
fn line_for(db: State, founder: Member, wording: Wording, others: [Line]) -> Line {
  spec id = founder.company_id
  claim if Record(db, founder) returns record { succeeds == is_taken(wording, record, others) }
  claim if succeeds { result.mark == wording.mark and result.news == wording.news }
  claim if succeeds and has_no_gaps(db) { has_names_of(db, id, result, wording) }
  claim if succeeds and has_no_gaps(db) and has_true_names(db) { result.has_true_keys() }
  claim if succeeds and has_no_gaps(db) {
    apart.may_join(db.updates, id, result) and every other in others {
      not apart.overlap(as_saved.said(db.updates, id), other, result)
    }
  }

  record = Record(db, founder)
  line = named_line(record.story, wording)
  check_is_readable(record.story, wording)
  check_has_room(others)
  if wording.formerly is not none { check_formerly(record, line, others) }
  check_is_alone(record.story.names, others, line.name_key, field: "name")
  proof if has_no_gaps(db) { unshared_prospects_may_join(db, id, record, line) }
  line
}

// Whichever of a prospect's names is typed, the line shows the one that advisers know it by. The
// exception is the line's own name beside a "formerly", which is the name to come. A "formerly"
// that means nobody is left out.
fn named_line(story: Story, wording: Wording) -> Line {
  var line = Line {
    name_key: key_of(wording.name),
    name: wording.name,
    mark: wording.mark,
    news: wording.news,
  }

  if wording.formerly is some(typed) {
    if story.find(key_of(typed)) is some(known) {
      line.formerly = Former { name_key: known.name_key, name: known.name }
    }
  } else if story.find(line.name_key) is some(known) {
    (line.name_key, line.name) = (known.name_key, known.name)
  }

  line
}

fn check_is_readable(story: Story, wording: Wording) {
  is_known = wording.formerly is none and story.find(key_of(wording.name)) is not none
  if not is_known { check_new_name(wording.name) }
  if not invisible.shows(wording.news) { fail calls.invalid("Say what happened.", field: "news") }
}

fn check_new_name(name: Str) {
  invisible.check_name(name)
  if not invisible.hides_nothing(name) {
    fail calls.invalid(
      "That name has a hidden character in it, or one that we don't know. Please type it afresh.",
      field: "name",
    )
  }
}

fn check_has_room(others: [Line]) {
  if others.size >= max_lines {
    fail calls.invalid("An update only has room for {max_lines} lines.")
  }
}

fn check_formerly(record: Record, line: Line, others: [Line]) {
  former =
    line.formerly else fail calls.invalid("No published prospect has that name.", field: "formerly")
  if former.name == line.name {
    fail calls.invalid(
      "That would change nothing, since they're already called {former.name}.",
      field: "formerly",
    )
  }

  names = record.story.names
  if first_shared(names, record.updates, line.name_key, former.name_key) is some(number) {
    fail calls.invalid(
      "Update {number} has a line about each of them, so they can't be joined.",
      field: "formerly",
    )
  }

  check_is_alone(names, others, former.name_key, field: "formerly")
}

// The earliest update that has a line about each of two different prospects.
fn first_shared(names: Names, updates: [Update], name_key: Str, other_name_key: Str) -> Int? {
  claim (result is none)
    == (names.prospect_of(name_key) == names.prospect_of(other_name_key)
      or every update in updates {
        not (names.mentions(update.lines, name_key)
          and names.mentions(update.lines, other_name_key))
      })

  if names.prospect_of(name_key) == names.prospect_of(other_name_key) { return none }
  at = try updates.find_where(
    it => names.mentions(it.lines, name_key) and names.mentions(it.lines, other_name_key)
  )
  at + 1
}

fn check_is_alone(names: Names, others: [Line], name_key: Str, field: Str) {
  if names.mentions(others, name_key) {
    fail calls.invalid("The draft already has a line about them. Edit that one.", field: field)
  }
}

// ## What's proved

// Just when a line is taken into a draft that has these others.
spec fn is_taken(wording: Wording, record: Record, others: [Line]) -> Bool {
  is_readable(wording, record.story)
    and others.size < max_lines
    and every other in others { not record.story.names.is_about(other, key_of(wording.name)) }
    and if wording.formerly is some(former) {
      can_become(record, key_of(former), wording.name)
        and every other in others { not record.story.names.is_about(other, key_of(former)) }
    }
}

// With no "formerly", a name that has been published always passes, so that a pin can be answered.
spec fn is_readable(wording: Wording, story: Story) -> Bool {
  invisible.shows(wording.news)
    and ((wording.formerly is none and story.find(key_of(wording.name)) is not none)
      or (invisible.shows(wording.name) and invisible.hides_nothing(wording.name)))
}

spec fn can_become(record: Record, former_key: Str, name: Str) -> Bool {
  (names, name_key) = (record.story.names, key_of(name))
  record.story.find(former_key) is some(former)
    and former.name != name
    and (names.prospect_of(name_key) == names.prospect_of(former_key)
      or every update in record.updates {
        not (names.mentions(update.lines, name_key) and names.mentions(update.lines, former_key))
      })
}

// The line is about the prospects that were named, and with a "formerly" its name is as typed.
spec fn has_names_of(db: State, company_id: Str, line: Line, wording: Wording) -> Bool {
  typed = wording.formerly
    else return line.formerly is none and means(db, company_id, line.name_key, wording.name)
  line.name == wording.name
    and is_key_of(line.name_key, wording.name)
    and line.formerly is some(former)
    and means(db, company_id, former.name_key, typed)
}

spec fn means(db: State, company_id: Str, name_key: Str, name: Str) -> Bool {
  if key_of(name) returns named {
    as_saved.prospect(db, company_id, name_key) == as_saved.prospect(db, company_id, named)
  }
}

// What `check_formerly` finds in the record is true of the saved updates.
proof fn unshared_prospects_may_join(db: State, company_id: Str, record: Record, line: Line) {
  spec names = record.story.names

  require has_no_gaps(db) and db.has_published(company_id, record.updates.size)
  require every at, update in record.updates {
    identical(update.lines[..], as_saved.lines(db, company_id, at + 1))
  }

  require every name_key: Text {
    names.prospect_of(name_key) == as_saved.prospect(db, company_id, name_key)
  }

  require if line.formerly is some(former) {
    first_shared(names, record.updates, line.name_key, former.name_key) is none
  }

  claim apart.may_join(db.updates, company_id, line)

  prove every number: Int {
    as_saved.lines(db, company_id, number).is_empty()
      or (1 <= number <= record.updates.size
        and identical(as_saved.lines(db, company_id, number), record.updates[number - 1].lines[..]))
  }
}
