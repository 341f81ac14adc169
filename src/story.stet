// What a run of updates adds up to: each prospect that they mention, and what has become of it.
// Nothing here is saved, so it can't disagree with what was published.
import unicode
import ../share/marks { Mark, Standing }
import ../share/words { Name, News }

// `prospect` is the name's `prospect_key`, which links the lines about one prospect.
pub data Line { prospect: Text, name: Name, mark: Mark, news: News }

// Capitals, spacing and invisible characters can't make an old name pass for a new one.
pub fn prospect_key(name: Str) -> Text {
  visible = unicode.split_where(name, unicode.is_default_ignorable).join("")
  unicode.name_key(unicode.words(visible).join(" "))
}

pub spec fn is_key_of(key: Str, name: Str) -> Bool {
  opaque
  if prospect_key(name) returns expected { key == expected }
}

pub fn mentions(lines: [Line], prospect: Str) -> Bool {
  claim result == any line in lines { line.prospect == prospect }

  lines.any(line => line.prospect == prospect)
}

// Updates are numbered from 1.
pub data Mention { update: Size, mark: Mark, news: Text }

// `number` counts the prospects in the order that they first came up, so it never changes.
pub data Prospect {
  number: Int,
  name: Name,
  first_update: Size,
  last: Mention,
  earlier: List<Mention>,
}

pub fn Prospect.mentions(self) -> List<Mention> { @earlier + [@last] }

// `latest` is the number of the last update, or 0 if there's none. The prospects are by key.
pub type Story { pub readonly latest: Size, pub readonly prospects: Map<Text, Prospect> }

// Takes the lines of each update, oldest first.
pub fn Story.of(updates: [List<Line>]) -> Story {
  claim result.latest == updates.size
  claim every key: Text { is_true_to(updates, key, result.prospects.get(key)) }

  var prospects = Map<Text, Prospect>()
  for at, lines in updates {
    invariant every key: Text { is_true_to(updates[..at], key, prospects.get(key)) }

    add_update(edit prospects, at + 1, lines)
  }

  Story { latest: updates.size, prospects }
}

fn add_update(edit prospects: Map<Text, Prospect>, update: Size, lines: [Line]) {
  claim every key: Text {
    follows(old prospects.get(key), update, lines, key, prospects.get(key))
  }

  for at, line in lines {
    invariant every key: Text {
      follows(old prospects.get(key), update, lines[..at], key, prospects.get(key))
    }

    add_line(edit prospects, update, line)
  }
}

fn add_line(edit prospects: Map<Text, Prospect>, update: Size, line: Line) {
  last = Mention { update, mark: line.mark, news: line.news }
  if edit prospects.get(line.prospect) is some(known) {
    known.earlier.push(replace(edit known.last, last))
    return
  }

  number = prospects.size + 1
  prospects[line.prospect] = Prospect {
    number,
    name: line.name,
    first_update: update,
    last,
    earlier: [],
  }
}

pub fn Story.standing(self, prospect: Prospect) -> Standing {
  marks.standing(prospect.last.mark, @latest - prospect.last.update)
}

pub fn Story.has_vanished(self, key: Str) -> Bool {
  @prospects.get(key) is some(prospect) and @standing(prospect).has_vanished
}

// Whether no update before this one mentions the prospect. The update may be one that's to come.
pub fn Story.is_new_in(self, update: Int, key: Str) -> Bool {
  prospect = @prospects.get(key) else return true
  prospect.first_update >= update
}

// How many of an update's lines are good news, and how many of those are about brand-new names.
pub data GoodNews { total: Size, from_new_names: Size }

pub fn Story.good_news(self, update: Int, lines: [Line]) -> GoodNews {
  GoodNews {
    total: lines.count(line => line.mark.is_good_news),
    from_new_names: lines.count(
      line => line.mark.is_good_news and @is_new_in(update, line.prospect)
    ),
  }
}

// ## What's proved
// These speak only of the updates' lines, and hold for every run of updates.

// A prospect has vanished just when two updates have followed its last mention, unless that marked
// it won or lost.
pub proof fn vanishes_after_two_updates(updates: [List<Line>], key: Str, at: Size, mark: Mark) {
  require at < updates.size and mentions(updates[at], key)
  require every line in updates[at] {
    if line.prospect == key { line.mark == mark }
  }

  require every later in at + 1..updates.size { not mentions(updates[later], key) }
  claim Story.of(updates).has_vanished(key)
    == (at + 2 < updates.size and mark != :won and mark != :lost)
  claim Story.of(updates).prospects.get(key) is some(prospect)
    and (Story.of(updates).standing(prospect) == :vanished_warming)
      == (at + 2 < updates.size and mark == :warmer)
}

// A founder is never said to have dropped a prospect that either of the last two updates mentions.
pub proof fn recent_names_never_vanish(updates: [List<Line>], key: Str, at: Size) {
  require updates.size - 2 <= at < updates.size and mentions(updates[at], key)
  claim not Story.of(updates).has_vanished(key)
}

// The story has every prospect that was ever mentioned, and no other.
pub proof fn nobody_is_forgotten(updates: [List<Line>], key: Str) {
  claim Story.of(updates).prospects.has(key) == any lines in updates { mentions(lines, key) }
}

// A name is brand-new in an update just when no earlier one mentions it.
pub proof fn names_are_new_once(updates: [List<Line>], key: Str, at: Size) {
  require at <= updates.size
  claim Story.of(updates).is_new_in(at + 1, key)
    == every earlier in 0..at { not mentions(updates[earlier], key) }
}

spec fn is_true_to(updates: [List<Line>], key: Str, found: Prospect?) -> Bool {
  prospect = found else return every at in 0..updates.size { not mentions(updates[at], key) }
  (first, last) = (prospect.first_update, prospect.last.update)
  1 <= first <= last <= updates.size
    and spells(updates[first - 1], key, prospect.name)
    and says(updates[last - 1], key, prospect.last)
    and every at in 0..updates.size {
      if mentions(updates[at], key) { first <= at + 1 <= last }
    }
}

// How one update's lines take a prospect from `was` to `now`.
spec fn follows(was: Prospect?, update: Int, lines: [Line], key: Str, now: Prospect?) -> Bool {
  if not mentions(lines, key) { return identical(now, was) }
  now is some(prospect)
    and prospect.first_update == (was?.first_update else update)
    and (if was is some(known) {
      prospect.name == known.name and prospect.number == known.number
    } else {
      spells(lines, key, prospect.name)
    })
    and prospect.last.update == update
    and says(lines, key, prospect.last)
}

spec fn says(lines: [Line], key: Str, mention: Mention) -> Bool {
  any line in lines {
    line.prospect == key and line.mark == mention.mark and line.news == mention.news
  }
}

spec fn spells(lines: [Line], key: Str, name: Str) -> Bool {
  any line in lines { line.prospect == key and line.name == name }
}
