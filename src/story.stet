// What a run of updates adds up to: each prospect that they mention, and what has become of it.
// Nothing here is saved, so it can't disagree with what was published.
import unicode
import ../share/marks { Mark, Standing }
import ../share/words { Name, News }
import ./names { Names }

// `prospect` is the name's `prospect_key`. Names says which keys mean one prospect.
pub data Line { prospect: Text, name: Name, mark: Mark, news: News, formerly: Former? = none }

// What the prospect that a line renames or joins was called until then, with that name's key.
pub data Former { prospect: Text, name: Name }

// The keys of the line's one or two names.
pub fn Line.keys(self) -> List<Text> {
  if @formerly is some(former) { [@prospect, former.prospect] } else { [@prospect] }
}

// Capitals, spacing and invisible characters can't make an old name pass for a new one.
pub fn prospect_key(name: Str) -> Text {
  visible = unicode.split_where(name, unicode.is_default_ignorable).join("")
  unicode.name_key(unicode.words(visible).join(" "))
}

// This is opaque since no proof needs to know how a key is worked out.
pub spec fn is_key_of(key: Str, name: Str) -> Bool {
  opaque
  if prospect_key(name) returns expected { key == expected }
}

pub spec fn Line.has_true_keys(self) -> Bool {
  is_key_of(@prospect, @name)
    and if @formerly is some(former) { is_key_of(former.prospect, former.name) }
}

pub fn mentions(lines: [Line], prospect: Str) -> Bool {
  claim result == any line in lines { line.prospect == prospect }

  lines.any(line => line.prospect == prospect)
}

// Updates are numbered from 1.
pub data Mention { update: Size, mark: Mark, news: Text }

// `number` is that of its first name, and `name` is what it's called today.
pub data Prospect {
  number: Int,
  name: Name,
  first_update: Size,
  last: Mention,
  earlier: List<Mention>,
}

pub fn Prospect.mentions(self) -> List<Mention> { @earlier + [@last] }

// `latest` is the number of the last update, or 0 if there's none. The prospects are by key.
pub type Story {
  pub readonly latest: Size,
  pub readonly names: Names,
  pub readonly prospects: Map<Text, Prospect>,
}

// Takes the lines of each update, oldest first. The names are settled first, so that the story is
// told as if each prospect had always had just one.
pub fn Story.of(updates: [List<Line>]) -> Story {
  claim result.latest == updates.size
  claim every key: Text { is_true_to(updates, key, result.prospects.get(key)) }
  claim are_numbered(result.prospects, debuts(updates))

  names = Names.of(updates)
  var prospects = Map<Text, Prospect>()
  for at, lines in updates {
    invariant every key: Text { is_true_to(updates[..at], key, prospects.get(key)) }
    invariant are_numbered(prospects, debuts(updates[..at]))

    spec known = Debuts { lines: debuts(updates[..at]) }
    prove are_numbered(prospects, known.lines)
    add_update(edit prospects, names, at + 1, lines)
    prove are_numbered(prospects, with_debuts(known.lines, lines))
  }

  Story { latest: updates.size, names, prospects }
}

fn add_update(edit prospects: Map<Text, Prospect>, names: Names, update: Size, lines: [Line]) {
  claim every key: Text {
    follows(old prospects.get(key), update, lines, key, prospects.get(key))
  }

  claim every known: Debuts {
    if are_numbered(old prospects, known.lines) {
      are_numbered(prospects, with_debuts(known.lines, lines))
    }
  }

  for at, line in lines {
    invariant every known: Debuts {
      if are_numbered(old prospects, known.lines) {
        are_numbered(prospects, with_debuts(known.lines, lines[..at]))
      }
    }

    invariant every key: Text {
      follows(old prospects.get(key), update, lines[..at], key, prospects.get(key))
    }

    add_line(edit prospects, names, update, line)
  }
}

fn add_line(edit prospects: Map<Text, Prospect>, names: Names, update: Size, line: Line) {
  key = names.prospect_of(line.prospect)
  last = Mention { update, mark: line.mark, news: line.news }
  if edit prospects.get(key) is some(known) {
    known.earlier.push(replace(edit known.last, last))
    if line.formerly is not none { known.name = line.name }
    return
  }

  prospects[key] = Prospect {
    number: names.number_of(line.prospect),
    name: line.name,
    first_update: update,
    last,
    earlier: [],
  }
}

// The prospect that has, or has had, the name with this key.
pub fn Story.find(self, key: Str) -> read Prospect? {
  from self

  @prospects.get(@names.prospect_of(key))
}

// The former prospect, if publishing this line next would join it to another.
pub fn Story.joined_by(self, line: Line) -> read Prospect? {
  from self

  former = try line.formerly
  is_another = @find(line.prospect) is not none
    and @names.prospect_of(line.prospect) != @names.prospect_of(former.prospect)
  if is_another { @find(former.prospect) } else { none }
}

pub fn Story.other_names(self, key: Str, prospect: Prospect) -> List<Name> {
  @names.keys_of(key).map(it => copy @names.spellings[it]).filter(name => name != prospect.name)
}

pub fn Story.standing(self, prospect: Prospect) -> Standing {
  marks.standing(prospect.last.mark, @latest - prospect.last.update)
}

pub fn Story.has_vanished(self, key: Str) -> Bool {
  @prospects.get(key) is some(prospect) and @standing(prospect).has_vanished
}

// Whether no update before this one mentions the prospect. The update may be one that's to come.
pub fn Story.is_new_in(self, update: Int, key: Str) -> Bool {
  prospect = @find(key) else return true
  prospect.first_update >= update
}

// Whether no update before this one mentions a prospect that the line is about.
pub fn Story.introduces(self, update: Int, line: Line) -> Bool {
  @is_new_in(update, line.prospect)
    and (if line.formerly is some(former) { @is_new_in(update, former.prospect) } else { true })
}

// How many of an update's lines are good news, and how many of those are about brand-new names.
pub data GoodNews { total: Size, from_new_names: Size }

pub fn Story.good_news(self, update: Int, lines: [Line]) -> GoodNews {
  GoodNews {
    total: lines.count(line => line.mark.is_good_news),
    from_new_names: lines.count(line => line.mark.is_good_news and @introduces(update, line)),
  }
}

// ## What's proved
// These speak only of the updates' lines, and hold for every run of updates.

// A prospect has vanished just when two updates have followed its last mention, unless that marked
// it won or lost.
pub proof fn vanishes_after_two_updates(updates: [List<Line>], key: Str, at: Size, mark: Mark) {
  require at < updates.size and mentions(updates[at], key)
  require every line in updates[at] {
    if line.prospect == key { line.mark == mark }
  }

  require every later in at + 1..updates.size { not mentions(updates[later], key) }
  claim Story.of(updates).has_vanished(key)
    == (at + 2 < updates.size and mark != :won and mark != :lost)
  claim Story.of(updates).prospects.get(key) is some(prospect)
    and (Story.of(updates).standing(prospect) == :vanished_warming)
      == (at + 2 < updates.size and mark == :warmer)
}

// A founder is never said to have dropped a prospect that either of the last two updates mentions.
pub proof fn recent_names_never_vanish(updates: [List<Line>], key: Str, at: Size) {
  require updates.size - 2 <= at < updates.size and mentions(updates[at], key)
  claim not Story.of(updates).has_vanished(key)
}

// The story has every prospect that was ever mentioned, and no other.
pub proof fn nobody_is_forgotten(updates: [List<Line>], key: Str) {
  claim Story.of(updates).prospects.has(key) == any lines in updates { mentions(lines, key) }
}

// A name is brand-new in an update just when no earlier one mentions it.
pub proof fn names_are_new_once(updates: [List<Line>], key: Str, at: Size) {
  require at <= updates.size
  claim Story.of(updates).is_new_in(at + 1, key)
    == every earlier in 0..at { not mentions(updates[earlier], key) }
}

// Good news is the lines marked warmer or won, and a line's is from a new name just when no earlier
// update mentions its prospect. The lines may be a draft's, for the update that's to come.
pub proof fn good_news_is_counted(updates: [List<Line>], at: Size, lines: [Line]) {
  require at <= updates.size
  claim if Story.of(updates) returns story {
    is_good_news_of(story.good_news(at + 1, lines), lines, updates[..at])
  }
}

spec fn is_good_news_of(counts: GoodNews, lines: [Line], earlier: [List<Line>]) -> Bool {
  counts.total == lines.count(is_good)
    and counts.from_new_names
      == lines.count(line => is_good(line) and is_unheard_of(earlier, line.prospect))
}

spec fn is_good(line: Line) -> Bool { line.mark == :warmer or line.mark == :won }

spec fn is_unheard_of(updates: [List<Line>], key: Str) -> Bool {
  every lines in updates {
    every line in lines { line.prospect != key }
  }
}

// Whatever is published later, a prospect keeps its number and its spelling.
pub proof fn prospects_stay_themselves(updates: [List<Line>], so_far: Size, key: Str) {
  require so_far <= updates.size
  claim if Story.of(updates[..so_far]) returns then
      and Story.of(updates) returns today
      and then.prospects.get(key) is some(was) {
    today.prospects.get(key) is some(now) and now.number == was.number and now.name == was.name
  }

  debuts_only_grow(updates, so_far)
}

// A prospect's address has its number, so no other may have the same one.
pub proof fn numbers_are_not_shared(updates: [List<Line>], key: Str, other_key: Str) {
  claim if Story.of(updates).prospects.get(key) is some(one)
      and Story.of(updates).prospects.get(other_key) is some(other) {
    key == other_key or one.number != other.number
  }
}

spec data Debuts { lines: [Line] }

// The first line about each prospect, in the order that they were published.
spec fn debuts(updates: [List<Line>]) -> [Line] {
  latest = updates.last() else return []
  with_debuts(debuts(updates[..updates.size - 1]), latest)
}

spec fn with_debuts(known: [Line], lines: [Line]) -> [Line] {
  claim result.size >= known.size and result[..known.size] == known

  last = lines.last() else return known
  earlier = with_debuts(known, lines[..lines.size - 1])
  if any line in earlier { line.prospect == last.prospect } { earlier } else { earlier + [last] }
}

proof fn debuts_only_grow(updates: [List<Line>], so_far: Int) {
  require 0 <= so_far <= updates.size

  spec early = debuts(updates[..so_far])
  claim debuts(updates).size >= early.size and debuts(updates)[..early.size] == early

  if so_far < updates.size { debuts_only_grow(updates[..updates.size - 1], so_far) }
}

// Each prospect has the position and the spelling of its first line.
spec fn are_numbered(prospects: Map<Text, Prospect>, first_lines: [Line]) -> Bool {
  prospects.size == first_lines.size
    and every at, line in first_lines {
      prospects.get(line.prospect) is some(it) and it.number == at + 1
    }
    and every key, prospect in prospects {
      1 <= prospect.number <= first_lines.size
        and first_lines[prospect.number - 1].prospect == key
        and first_lines[prospect.number - 1].name == prospect.name
    }
}

spec fn is_true_to(updates: [List<Line>], key: Str, found: Prospect?) -> Bool {
  prospect = found else return every at in 0..updates.size { not mentions(updates[at], key) }
  (first, last) = (prospect.first_update, prospect.last.update)
  1 <= first <= last <= updates.size
    and spells(updates[first - 1], key, prospect.name)
    and says(updates[last - 1], key, prospect.last)
    and every at in 0..updates.size {
      if mentions(updates[at], key) { first <= at + 1 <= last }
    }
}

// How one update's lines take a prospect from `was` to `now`.
spec fn follows(was: Prospect?, update: Int, lines: [Line], key: Str, now: Prospect?) -> Bool {
  if not mentions(lines, key) { return identical(now, was) }
  now is some(prospect)
    and prospect.first_update == (was?.first_update else update)
    and (if was is some(known) {
      prospect.name == known.name and prospect.number == known.number
    } else {
      spells(lines, key, prospect.name)
    })
    and prospect.last.update == update
    and says(lines, key, prospect.last)
}

spec fn says(lines: [Line], key: Str, mention: Mention) -> Bool {
  any line in lines {
    line.prospect == key and line.mark == mention.mark and line.news == mention.news
  }
}

spec fn spells(lines: [Line], key: Str, name: Str) -> Bool {
  any line in lines { line.prospect == key and line.name == name }
}
