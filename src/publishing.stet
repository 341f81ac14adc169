// Turning the draft into the next update, which answers every pin.
import calls { Seen }
import server/backend { Now, Tx, User }
import server/private_rows { Private }
import ./access { Member }
import ./apart
import ./as_saved
import ./drafts { Contents }
import ./invariants { has_no_gaps }
import ./lines { Line }
import ./names { Names, ProspectKey }
import ./notices { Notice }
import ./state { Pin, State, Update, names_of, story_of }

export mutation publish(
  user: User,
  now: Now,
  edit db: State,
  edit tx: Tx,
  company_id: Text,
  reviewed: Seen<Contents>,
) {
  // The rules would all hold if every draft were refused, so this says exactly when one isn't.
  spec drafted = (old db).drafted(company_id, user.id)
  claim if access.founder(old db, user, company_id) returns member and has_no_gaps(old db) {
    succeeds
      == (drafted.size > 0
        and reviewed.value == drafts.contents(old db, member)
        and every pin in (old db).pins_in(company_id) {
          any line in drafted {
            apart.is_about(as_saved.said((old db).updates, company_id), line, pin.prospect)
          }
        })
  }

  claim if succeeds and has_no_gaps(old db) and apart.are_apart((old db).updates, (old db).drafts) {
    apart.are_apart(db.updates, db.drafts)
  }

  founder = access.founder(db, user, company_id)
  (lines, pins, number) = (founder.draft(db), founder.pins(db), db.next_number(company_id))
  if reviewed.value.number < number {
    fail calls.invalid("Update {reviewed.value.number} has already been published.")
  }

  updates = founder.published(db)
  names = names_of(updates)
  proof if has_no_gaps(db) {
    as_saved.said_is_in_order(db.updates, company_id, updates.map(update => update.lines))
  }

  if obstacle(names, lines, pins) is some(found) { fail calls.invalid(explain(db, founder, found)) }
  reviewed.check_unchanged(
    drafts.contents(db, founder),
    message: "The draft or its pins have changed since you reviewed it. Please review it again.",
  )

  db.updates.insert((company_id, number), Private(company_id, Update {
    published_at: now,
    lines,
    pins,
  }))

  db.drafts.remove(company_id)
  _ = db.pins.remove_range(:under(company_id))
  proof if has_no_gaps(old db) and apart.are_apart((old db).updates, (old db).drafts) {
    apart.publishing_keeps_them_apart((old db).updates, db.updates, company_id, drafted)
    prove every id: Text {
      id == company_id
        or identical(as_saved.said(db.updates, id), as_saved.said((old db).updates, id))
    } by {
      if id != company_id {
        apart.said_stays((old db).updates, db.updates, id, db.updates.count_in(:under(id)))
      }
    }
  }

  tell_advisers(db, edit tx, founder, number)
}

fn tell_advisers(db: State, edit tx: Tx, founder: Member, number: Int) {
  for (id, _) in founder.seats(db) {
    address = founder.email_of(db, id) else continue
    notices.queue(edit tx, Notice {
      company_id: founder.company_id,
      address,
      topic: :update(number, id),
    })
  }
}

// What keeps a draft from being published. `unanswered` has the pinned prospects.
type Obstacle = empty | unanswered(List<ProspectKey>)

fn obstacle(names: Names, lines: [Line], pins: [Pin]) -> Obstacle? {
  claim (result is none)
    == (lines.size > 0 and every pin in pins {
      any line in lines { names.is_about(line, pin.prospect) }
    })

  unanswered = pins.filter(pin => not names.mentions(lines, pin.prospect))
  if not unanswered.is_empty() { return :unanswered(unanswered.map(pin => pin.prospect)) }
  if lines.is_empty() { :empty } else { none }
}

fn explain(db: State, founder: Member, found: Obstacle) -> Text {
  :unanswered(keys) = found else return "Write at least one line before you publish."
  var names = List<Text>()
  for key, prospect in story_of(founder.published(db)).prospects {
    if keys.has(key) { names.push(prospect.name) }
  }

  "You can't publish until the update mentions every pinned prospect. It leaves out {names.join(", ")}."
}
