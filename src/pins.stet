// An adviser's one pin, on a vanished prospect that the next update has to mention.
import calls
import server/backend { User }
import ../share/words { Question }
import ./access
import ./as_saved
import ./invariants { has_no_gaps }
import ./names { ProspectKey }
import ./shown { Record }
import ./state { Pin, State, max_pins }
import ./story { Mention, Story }

// `replacing` is the prospect that the adviser saw their pin on, if any, so that a screen that's
// behind can't drop a pin that it never showed.
export mutation put(
  user: User,
  edit db: State,
  company_id: Text,
  prospect: ProspectKey,
  replacing: ProspectKey?,
  question: Question,
) {
  spec placed = (old db).pins.row((company_id, user.id))
  spec meant = as_saved.prospect(old db, company_id, prospect)
  claim if access.adviser(old db, user, company_id) returns member
      and Record(old db, member) returns record {
    succeeds
      == (record.story.has_vanished(record.story.names.prospect_of(prospect))
        and if placed is some(pin) {
          replacing == pin.prospect
        } else {
          (old db).pins.count_in(:under(company_id)) < max_pins
        })
  }

  claim if succeeds {
    db.pins.row((company_id, user.id)) is some(pin)
      and pin.adviser_id == user.id
      and pin.question == question
      and if has_no_gaps(old db) { pin.prospect == meant }
  }

  claim if succeeds and has_no_gaps(old db) {
    any last: Mention {
      as_saved.is_last_mention(old db, company_id, meant, last)
        and as_saved.has_vanished_since(old db, company_id, last)
    }
  }

  adviser = access.adviser(db, user, company_id)
  story = Record(db, adviser).story
  wanted = story.names.prospect_of(prospect)  // A screen that's behind may have an old key.
  if not story.has_vanished(wanted) { fail calls.invalid(why_not_missing(story, wanted)) }

  key = (company_id, adviser.id)
  if db.pins.get(key) is some(current) and replacing != current.prospect {
    fail calls.invalid(
      "You've placed your pin from another screen since this one was drawn. Look again first."
    )
  }

  if not db.pins.has(key) and db.pins.count_under(company_id) >= max_pins {
    fail calls.invalid("The next update already has {max_pins} pins to answer. Pin after it's out.")
  }

  db.pins.put(key, Pin { adviser_id: adviser.id, prospect: wanted, question })
}

fn why_not_missing(story: Story, key: Str) -> Text {
  prospect = story.prospects.get(key) else return "No published update mentions that prospect."
  what = match prospect.last.mark {
    :won | :lost => prospect.last.mark.name
    else => "mentioned"
  }

  "{prospect.name} isn't missing. It was {what} in update {prospect.last.update}."
}

export mutation take_back(user: User, edit db: State, company_id: Text, prospect: ProspectKey) {
  key = (company_id, access.adviser(db, user, company_id).id)
  if db.pins.get(key)?.prospect != prospect {
    fail calls.invalid("That pin has already been answered, moved or taken back.")
  }

  db.pins.remove(key)
}
