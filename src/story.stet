// What a run of updates adds up to: each prospect that they mention, and what has become of it.
// Nothing here is saved, so it can't disagree with what was published.
import ../share/marks { Mark, Standing }
import ../share/words { Name }
import ./lines { Line, NameKey }
import ./names { Names, ProspectKey, in_order, meant_by }

// Updates are numbered from 1.
pub data Mention { update: Size, mark: Mark, news: Text }

// `number` is that of its first name, and `name` is what it's called today.
pub data Prospect {
  number: Int,
  name: Name,
  name_key: NameKey,
  first_update: Size,
  last: Mention,
  earlier: List<Mention>,
}

pub fn Prospect.mentions(self) -> List<Mention> { @earlier + [@last] }

// `latest` is the number of the last update, or 0 if there's none.
pub type Story {
  pub readonly latest: Size,
  pub readonly names: Names,
  pub readonly prospects: Map<ProspectKey, Prospect>,
}

// Takes the lines of each update, oldest first. The names are settled first, so that the story is
// told as if each prospect had always had just one.
pub fn Story.of(updates: [List<Line>]) -> Story {
  claim result.latest == updates.size
  claim result.names.are_true_to(in_order(updates))
  claim every lines in updates {
    every line in lines { result.names.have_taken(line) }
  }

  claim every key: Text {
    is_true_to(updates, result.names, key, result.prospects.get(key))
  }

  names = Names.of(updates)
  var prospects = Map<ProspectKey, Prospect>()
  for at, lines in updates {
    invariant every key: Text { is_true_to(updates[..at], names, key, prospects.get(key)) }

    add_update(edit prospects, names, at + 1, lines)
  }

  Story { latest: updates.size, names, prospects }
}

fn add_update(
  edit prospects: Map<ProspectKey, Prospect>,
  names: Names,
  update: Size,
  lines: [Line],
) {
  proved require every line in lines { names.spellings.has(line.name_key) }
  claim every key: Text {
    follows(old prospects.get(key), names, update, lines, key, prospects.get(key))
  }

  for at, line in lines {
    invariant every key: Text {
      follows(old prospects.get(key), names, update, lines[..at], key, prospects.get(key))
    }

    add_line(edit prospects, names, update, line)
  }
}

fn add_line(edit prospects: Map<ProspectKey, Prospect>, names: Names, update: Size, line: Line) {
  proved require names.spellings.has(line.name_key)

  key = names.prospect_of(line.name_key)
  last = Mention { update, mark: line.mark, news: line.news }
  if edit prospects.get(key) is some(known) {
    known.earlier.push(replace(edit known.last, last))
    if line.formerly is not none { (known.name, known.name_key) = (line.name, line.name_key) }
    return
  }

  prospects[key] = Prospect {
    number: names.number_of(line.name_key),
    name: line.name,
    name_key: line.name_key,
    first_update: update,
    last,
    earlier: [],
  }
}

// The prospect that has, or has had, the name with this key.
pub fn Story.find(self, name_key: Str) -> read Prospect? {
  from self

  @prospects.get(@names.prospect_of(name_key))
}

// What a prospect was called just before it was joined to another, and its last mention until then.
pub data Quote { name: Name, last: Mention }

fn Prospect.quote(self) -> Quote { Quote { name: @name, last: @last } }

// What this line has to quote if it's published next. A join quotes the former prospect, and the
// other one too if the line calls that by an earlier name.
pub fn Story.quotes_for(self, line: Line) -> List<Quote> {
  formerly = line.formerly else return []
  if @names.prospect_of(line.name_key) == @names.prospect_of(formerly.name_key) { return [] }
  former = @find(formerly.name_key) else return []
  own = @find(line.name_key) else return []
  if own.name_key == line.name_key { [former.quote()] } else { [former.quote(), own.quote()] }
}

pub fn Story.other_names(self, key: Str, prospect: Prospect) -> List<Name> {
  @names.keys_of(key).filter(it => it != prospect.name_key).map(it => copy @names.spellings[it])
}

pub fn Story.standing(self, prospect: Prospect) -> Standing {
  marks.standing(prospect.last.mark, @latest - prospect.last.update)
}

pub fn Story.has_vanished(self, key: Str) -> Bool {
  @prospects.get(key) is some(prospect) and @standing(prospect).has_vanished
}

// Whether no update before this one mentions the prospect. The update may be one that's to come.
pub fn Story.is_new_in(self, update: Int, name_key: Str) -> Bool {
  prospect = @find(name_key) else return true
  prospect.first_update >= update
}

// Whether no update before this one mentions a prospect that the line is about.
pub fn Story.introduces(self, update: Int, line: Line) -> Bool {
  @is_new_in(update, line.name_key)
    and (if line.formerly is some(former) { @is_new_in(update, former.name_key) } else { true })
}

// How many of an update's lines are good news, and how many of those are about brand-new names.
pub data GoodNews { total: Size, from_new_names: Size }

pub fn Story.good_news(self, update: Int, lines: [Line]) -> GoodNews {
  GoodNews {
    total: lines.count(line => line.mark.is_good_news),
    from_new_names: lines.count(line => line.mark.is_good_news and @introduces(update, line)),
  }
}

// ## What's proved
// These speak only of the updates' lines, and hold for every run of updates. Whose a line is goes
// by `meant_by`, in names.stet, which has the claims about that.

spec fn is_filed_under(updates: [List<Line>], line: Line, key: Str) -> Bool {
  meant_by(in_order(updates), line.name_key) == key
}

spec fn is_mentioned(updates: [List<Line>], at: Int, key: Str) -> Bool {
  0 <= at < updates.size and any line in updates[at] { is_filed_under(updates, line, key) }
}

// A prospect has vanished just when two updates have followed its last mention, unless that marked
// it won or lost.
pub proof fn vanishes_after_two_updates(updates: [List<Line>], key: Str, at: Size, mark: Mark) {
  require at < updates.size and is_mentioned(updates, at, key)
  require every line in updates[at] {
    if is_filed_under(updates, line, key) { line.mark == mark }
  }

  require every later in at + 1..updates.size { not is_mentioned(updates, later, key) }
  claim Story.of(updates).has_vanished(key)
    == (at + 2 < updates.size and mark != :won and mark != :lost)
  claim Story.of(updates).prospects.get(key) is some(prospect)
    and (Story.of(updates).standing(prospect) == :vanished_warming)
      == (at + 2 < updates.size and mark == :warmer)
}

// A founder is never said to have dropped a prospect that either of the last two updates mentions,
// under any of its names.
pub proof fn recent_names_never_vanish(updates: [List<Line>], key: Str, at: Size) {
  require updates.size - 2 <= at < updates.size and is_mentioned(updates, at, key)
  claim not Story.of(updates).has_vanished(key)
}

// The story has every prospect that was ever mentioned, and no other.
pub proof fn nobody_is_forgotten(updates: [List<Line>], key: Str) {
  claim Story.of(updates).prospects.has(key)
    == any at in 0..updates.size { is_mentioned(updates, at, key) }
}

// A name is brand-new in an update just when no earlier one mentions its prospect.
pub proof fn names_are_new_once(updates: [List<Line>], name_key: Str, at: Size) {
  require at <= updates.size
  claim Story.of(updates).is_new_in(at + 1, name_key) == is_unheard_of(updates, at, name_key)
}

// Good news is the lines marked warmer or won, and a line's is from a new name just when no earlier
// update mentions a prospect that it's about. The lines may be a draft's, for the update to come.
pub proof fn good_news_is_counted(updates: [List<Line>], at: Size, lines: [Line]) {
  require at <= updates.size
  claim if Story.of(updates) returns story {
    is_good_news_of(story.good_news(at + 1, lines), lines, updates, at)
  }

  if Story.of(updates) returns story {
    prove every name_key: Text {
      story.is_new_in(at + 1, name_key) == is_unheard_of(updates, at, name_key)
    }

    prove every line in lines {
      story.introduces(at + 1, line) == is_about_nobody_known(updates, at, line)
    }
  }
}

spec fn is_good_news_of(counts: GoodNews, lines: [Line], updates: [List<Line>], at: Int) -> Bool {
  counts.total == lines.count(is_good)
    and counts.from_new_names
      == lines.count(line => is_good(line) and is_about_nobody_known(updates, at, line))
}

spec fn is_good(line: Line) -> Bool { line.mark == :warmer or line.mark == :won }

spec fn is_about_nobody_known(updates: [List<Line>], at: Int, line: Line) -> Bool {
  is_unheard_of(updates, at, line.name_key)
    and if line.formerly is some(former) { is_unheard_of(updates, at, former.name_key) }
}

spec fn is_unheard_of(updates: [List<Line>], at: Int, name_key: Str) -> Bool {
  every earlier in 0..at {
    not is_mentioned(updates, earlier, meant_by(in_order(updates), name_key))
  }
}

// If the line makes two of this story's prospects one, a reader can tell who each was: it's either
// quoted, or is called what the line is.
pub spec fn Story.hides_nobody(self, line: Line, quotes: [Quote]) -> Bool {
  every key, one in @prospects {
    every other_key, _ in @prospects {
      if key != other_key and @names.is_about(line, key) and @names.is_about(line, other_key) {
        one.name_key == line.name_key or quotes.has(Quote { name: one.name, last: one.last })
      }
    }
  }
}

// Whatever is published later, a prospect's number leads to it, or to the one that it has become.
pub proof fn links_last(updates: [List<Line>], so_far: Size, key: Str) {
  require so_far <= updates.size
  claim if Story.of(updates[..so_far]) returns then
      and Story.of(updates) returns today
      and then.prospects.get(key) is some(was) {
    today.names.numbered(was.number) == meant_by(in_order(updates), key)
  }

  names.updates_only_add(updates, so_far)
  if Story.of(updates[..so_far]) returns then
      and Story.of(updates) returns today
      and then.prospects.get(key) is some(was) {
    names.numbers_still_lead_there(
      then.names,
      today.names,
      in_order(updates),
      in_order(updates[..so_far]).size,
      was.number,
    )
  }
}

// A prospect's address has its number, so no other may have the same one.
pub proof fn numbers_are_not_shared(updates: [List<Line>], key: Str, other_key: Str) {
  claim if Story.of(updates).prospects.get(key) is some(one)
      and Story.of(updates).prospects.get(other_key) is some(other) {
    key == other_key or one.number != other.number
  }
}

spec fn is_true_to(updates: [List<Line>], names: Names, key: Str, found: Prospect?) -> Bool {
  prospect = found else return every at in 0..updates.size { not has(updates[at], names, key) }
  (first, last) = (prospect.first_update, prospect.last.update)
  1 <= first <= last <= updates.size
    and names.numbered(prospect.number) == key
    and has(updates[first - 1], names, key)
    and is_rightly_named(updates, names, key, prospect)
    and says(updates[last - 1], names, key, prospect.last)
    and every at in 0..updates.size {
      if has(updates[at], names, key) { first <= at + 1 <= last }
    }
}

// A prospect has the spelling of its latest line with a "formerly", or else of its first line.
spec fn is_rightly_named(
  updates: [List<Line>],
  names: Names,
  key: Str,
  prospect: Prospect,
) -> Bool {
  at = last_renaming(updates, names, key)
    else return spells(updates[prospect.first_update - 1], names, key, prospect)
  respells(updates[at], names, key, prospect)
}

spec fn last_renaming(updates: [List<Line>], names: Names, key: Str) -> Int? {
  claim if result is some(at) { 0 <= at < updates.size and renames(updates[at], names, key) }

  latest = updates.last() else return none
  if renames(latest, names, key) { return updates.size - 1 }
  last_renaming(updates[..updates.size - 1], names, key)
}

// How one update's lines take a prospect from `was` to `now`.
spec fn follows(
  was: Prospect?,
  names: Names,
  update: Int,
  lines: [Line],
  key: Str,
  now: Prospect?,
) -> Bool {
  if not has(lines, names, key) { return identical(now, was) }
  prospect = now else return false
  is_named = if renames(lines, names, key) {
    respells(lines, names, key, prospect)
  } else if was is some(known) {
    prospect.name == known.name and prospect.name_key == known.name_key
  } else {
    spells(lines, names, key, prospect)
  }

  is_named
    and prospect.first_update == (was?.first_update else update)
    and (if was is some(known) {
      prospect.number == known.number
    } else {
      names.numbered(prospect.number) == key
    })
    and prospect.last.update == update
    and says(lines, names, key, prospect.last)
}

spec fn has(lines: [Line], names: Names, key: Str) -> Bool {
  any line in lines { names.prospect_of(line.name_key) == key }
}

spec fn renames(lines: [Line], names: Names, key: Str) -> Bool {
  any line in lines {
    names.prospect_of(line.name_key) == key and line.formerly is not none
  }
}

spec fn says(lines: [Line], names: Names, key: Str, mention: Mention) -> Bool {
  any line in lines {
    names.prospect_of(line.name_key) == key
      and line.mark == mention.mark
      and line.news == mention.news
  }
}

spec fn spells(lines: [Line], names: Names, key: Str, prospect: Prospect) -> Bool {
  any line in lines {
    names.prospect_of(line.name_key) == key and has_name_of(line, prospect)
  }
}

spec fn respells(lines: [Line], names: Names, key: Str, prospect: Prospect) -> Bool {
  any line in lines {
    names.prospect_of(line.name_key) == key
      and line.formerly is not none
      and has_name_of(line, prospect)
  }
}

spec fn has_name_of(line: Line, prospect: Prospect) -> Bool {
  line.name == prospect.name and line.name_key == prospect.name_key
}
