// What a run of updates adds up to: each prospect that they mention, and what has become of it.
// Nothing here is saved, so it can't disagree with what was published.
import unicode
import ../share/marks { Mark, Standing }
import ../share/words { Name, News }

// `prospect` is the name's `prospect_key`, which links the lines about one prospect.
pub data Line { prospect: Text, name: Name, mark: Mark, news: News }

pub fn prospect_key(name: Str) -> Text { unicode.name_key(unicode.words(name).join(" ")) }

pub fn mentions(lines: [Line], prospect: Str) -> Bool {
  lines.any(line => line.prospect == prospect)
}

// Updates are numbered from 1.
pub data Mention { update: Size, mark: Mark, news: Text }

// `number` counts the prospects in the order that they first came up, so it never changes.
pub data Prospect {
  number: Int,
  name: Text,
  first_update: Size,
  last: Mention,
  earlier: List<Mention>,
}

pub fn Prospect.mentions(self) -> List<Mention> { @earlier + [@last] }

// `latest` is the number of the last update, or 0 if there's none. The prospects are by key.
pub type Story { pub readonly latest: Size, pub readonly prospects: Map<Text, Prospect> }

// Takes the lines of each update, oldest first.
pub fn Story.of(updates: [List<Line>]) -> Story {
  var prospects = Map<Text, Prospect>()
  for at, lines in updates { add_update(edit prospects, at + 1, lines) }
  Story { latest: updates.size, prospects }
}

fn add_update(edit prospects: Map<Text, Prospect>, update: Size, lines: [Line]) {
  for line in lines { add_line(edit prospects, update, line) }
}

fn add_line(edit prospects: Map<Text, Prospect>, update: Size, line: Line) {
  last = Mention { update, mark: line.mark, news: line.news }
  if edit prospects.get(line.prospect) is some(known) {
    known.earlier.push(replace(edit known.last, last))
    return
  }

  number = prospects.size + 1
  prospects[line.prospect] = Prospect {
    number,
    name: line.name,
    first_update: update,
    last,
    earlier: [],
  }
}

pub fn Story.standing(self, prospect: Prospect) -> Standing {
  marks.standing(prospect.last.mark, @latest - prospect.last.update)
}

pub fn Story.has_vanished(self, key: Str) -> Bool {
  @prospects.get(key) is some(prospect) and @standing(prospect).has_vanished
}

// Whether no update before this one mentions the prospect. The update may be one that's to come.
pub fn Story.is_new_in(self, update: Int, key: Str) -> Bool {
  prospect = @prospects.get(key) else return true
  prospect.first_update >= update
}

// How many of an update's lines are good news, and how many of those are about brand-new names.
pub data GoodNews { total: Size, from_new_names: Size }

pub fn Story.good_news(self, update: Int, lines: [Line]) -> GoodNews {
  GoodNews {
    total: lines.count(line => line.mark.is_good_news),
    from_new_names: lines.count(
      line => line.mark.is_good_news and @is_new_in(update, line.prospect)
    ),
  }
}
