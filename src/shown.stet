// Prospects, lines and pins in the forms that the page is sent.
import json { Json }
import ../share/marks { Mark, Standing }
import ../share/words { Name, News }
import ./access { Member }
import ./account
import ./as_saved
import ./invariants { has_no_gaps, has_true_names }
import ./lines { Line, NameKey, is_key_of }
import ./names { ProspectKey }
import ./state { Pin, State, Update, story_of }
import ./story { Mention, Prospect, Quote, Story }

// What a founder writes on one line.
pub data Wording { name: Name, mark: Mark, news: News, formerly: Name? = none }

pub fn wording_of(line: Line) -> Wording {
  Wording { name: line.name, mark: line.mark, news: line.news, formerly: line.formerly?.name }
}

// A pin, as everyone in the company sees it.
pub data Ask {
  key adviser_id: Text,
  adviser: Text,
  prospect: ProspectKey,
  question: Text,
  is_mine: Bool,
}

pub fn asks_of(db: State, member: Member, pins: [Pin]) -> List<Ask> {
  pins.map(pin => Ask {
    adviser_id: pin.adviser_id,
    adviser: account.name_of(db, pin.adviser_id),
    prospect: pin.prospect,
    question: pin.question,
    is_mine: pin.adviser_id == member.id,
  })
}

// Where a prospect stands today. `silence` counts the updates since its last mention, and `asks`
// are the pins that are on it.
pub data Summary {
  key number: Int,
  key: ProspectKey,
  name: Name,
  other_names: List<Name>,
  standing: Standing,
  silence: Int,
  last: Mention,
  asks: List<Ask>,
}

// `previous` is the mention before this one, and `asks` are the pins that the line answers. `today`
// is none for a name that's only in the draft. If the line joins two prospects, `joined` quotes
// them as they were just before.
pub data ShownLine {
  key name_key: NameKey,
  wording: Wording,
  is_new: Bool,
  previous: Mention?,
  joined: List<Quote>,
  asks: List<Ask>,
  today: Summary?,
}

// Pages that are already open know the field by its first name.
pub ShownLine is Json { name_key as "prospect" }

// All that a company has published, what that adds up to, and the pins that wait for an answer.
pub data Record { updates: List<Update>, story: Story, asks: List<Ask> }

pub fn Record.new(db: State, member: Member) -> Record {
  spec id = member.company_id
  claim result.story.latest == result.updates.size
    and result.updates.size == db.updates.count_in(:under(id))
  claim if has_no_gaps(db) {
    every at, update in result.updates {
      identical(update.lines[..], as_saved.lines(db, id, at + 1))
    }
  }

  claim every key, prospect in result.story.prospects {
    result.story.names.prospect_of(prospect.name_key) == key
      and if has_no_gaps(db) and has_true_names(db) { is_key_of(prospect.name_key, prospect.name) }
  }

  claim if has_no_gaps(db) {
    every name_key: Text {
      result.story.names.prospect_of(name_key) == as_saved.prospect(db, id, name_key)
    }
  }

  claim if has_no_gaps(db) {
    every number: Int {
      every line in as_saved.lines(db, id, number) {
        result.story.prospects.has(as_saved.prospect(db, id, line.name_key))
      }
    }
  }

  claim if has_no_gaps(db) {
    every key, prospect in result.story.prospects {
      as_saved.is_last_mention(db, id, key, prospect.last)
    }
  }

  claim if has_no_gaps(db) {
    every at, update in result.updates {
      every line in update.lines {
        result.story.introduces(at + 1, line)
          == as_saved.is_brand_new(db, id, at + 1, line.name_key)
      }
    }
  }

  updates = member.published(db)
  story = story_of(updates)
  proof if has_no_gaps(db) {
    as_saved.said_is_in_order(db.updates, id, updates.map(update => update.lines))
  }

  prove every update in updates {
    every line in update.lines { story.names.have_taken(line) }
  }

  Record { updates, story, asks: asks_of(db, member, member.pins(db)) }
}

pub fn Record.summary(self, key: Str, prospect: Prospect) -> Summary {
  Summary {
    number: prospect.number,
    key,
    name: prospect.name,
    other_names: @story.other_names(key, prospect),
    standing: @story.standing(prospect),
    silence: @story.latest - prospect.last.update,
    last: prospect.last,
    asks: @asks.filter(ask => ask.prospect == key),
  }
}

// Every prospect, in the order that they first came up.
pub fn Record.summaries(self) -> List<Summary> {
  @story.prospects.map((key, prospect) => @summary(key, prospect))
}

// Shows the lines of the update with this number, which answers `asks`. It may be the one to come.
pub fn Record.lines(self, number: Int, lines: [Line], asks: [Ask]) -> List<ShownLine> {
  claim if 1 <= number <= @updates.size + 1 and story_of(@updates[..number - 1]) returns then {
    result.size == lines.size
      and every at, line in lines { then.hides_nobody(line, result[at].joined) }
  }

  // Only a "formerly" needs the story as it was before the update, which takes time to work out.
  has_formerly = lines.any(line => line.formerly is not none)
  before = if has_formerly { some(story_of(@updates[..number - 1])) } else { none }
  lines.map(line => @line(number, line, asks, before?.quotes_for(line) else []))
}

fn Record.line(self, number: Int, line: Line, asks: [Ask], joined: List<Quote>) -> ShownLine {
  key = @story.names.prospect_of(line.name_key)
  mentions = line.name_keys().flat_map(it => @story.find(it)?.mentions() else [])
  ShownLine {
    name_key: line.name_key,
    wording: wording_of(line),
    is_new: @story.introduces(number, line),
    previous: mentions.filter(it => it.update < number).max_by(it => it.update),
    joined,
    asks: asks.filter(ask => @story.names.is_about(line, ask.prospect)),
    today: @story.prospects.get(key).map(prospect => @summary(key, prospect)),
  }
}
