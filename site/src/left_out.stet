// The open prospects that the draft doesn't mention yet, with the most pressing first.
import ../../share/words { Name }
import ../../src/shown { Summary }
import ./line_views { AskNote }
import ./mark_views { MarkWord }

table Urgency | title: Str            | hint: Str {
  pinned      | "Pinned"              | "You can't publish without these."
  vanishing   | "About to vanish"     | "Leave these out again, and they count as vanished."
  recent      | "In your last update" | "Your advisers will have these in mind."
  vanished    | "Already vanished"    | "If one is over, mark it lost."
}

fn urgency_of(prospect: Summary) -> Urgency? {
  if not prospect.asks.is_empty() { return :pinned }
  match prospect.standing {
    :quiet => :vanishing
    :current => :recent
    :vanished_warming | :vanished => :vanished
    :won | :lost => none
  }
}

pub view LeftOut(prospects: List<Summary>, on.choose: Name) {
  <aside class="stack" aria-label="Not in the draft">
    for urgency in Urgency.all {
      group = prospects.filter(prospect => urgency_of(prospect) == urgency)
      if group.is_empty() { continue }
      <section class="group {urgency.name}">
        <h2>{urgency.title}</h2>
        <p class="muted">{urgency.hint}</p>
        <ul>
          for prospect in group {
            <Reminder prospect={prospect} on.choose={on.choose(prospect.name)}/>
          }
        </ul>
      </section>
    }
    if prospects.all(prospect => urgency_of(prospect) is none) {
      <p class="empty">
        "Nobody is left out. Open prospects from earlier updates are listed here until the draft mentions them."
      </p>
    }
  </aside>
}

view Reminder(prospect: Summary, on.choose) {
  <li>
    <div>
      <p><strong>{prospect.name}</strong> " " <MarkWord mark={prospect.last.mark}/></p>
      <small class="muted">"Update {prospect.last.update}: “{prospect.last.news}”"</small>
      for ask in prospect.asks { <AskNote ask={ask}/> }
    </div>
    <button class="small" aria-label="Write about {prospect.name}" on.click={on.choose()}>
      "Write"
    </button>
  </li>
}
