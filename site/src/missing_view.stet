// Points out the prospects that were warming when they vanished, in the founder's own last words.
import ../../src/companies { Profile }
import ../../src/shown { Summary }
import ./line_views { AskNote }
import ./pin_button { PinButton }

const shown_at_first = 3

pub view MissingView(company: Profile, prospects: List<Summary>) {
  live missing = prospects.filter(prospect => prospect.standing is :vanished_warming)
  var shows_all = false

  if not @missing.is_empty() {
    <section class="missing" aria-label="Vanished while warming">
      <div class="title">
        <h2>"Whatever happened to them?"</h2>
        <p>
          "{@missing.size.with_noun("prospect was", "prospects were")} getting warmer, and then dropped out of the story."
        </p>
        if @missing.size > shown_at_first {
          <button class="link" aria-expanded={@shows_all} on.click={@shows_all = not @shows_all}>
            if @shows_all { "Show fewer" } else { "Show all {@missing.size}" }
          </button>
        }
      </div>
      <ul>
        for at, prospect in @missing if @shows_all or at < shown_at_first {
          <LastWords company={company} prospect={prospect}/>
        }
      </ul>
    </section>
  }
}

view LastWords(company: Profile, prospect: Summary) {
  <li>
    <div class="name">
      <h3>
        <a class="prospect" href="/c/{company.id}/prospects/{prospect.number}">{prospect.name}</a>
      </h3>
      <PinButton company={company} prospect={prospect}/>
    </div>
    <q>{prospect.last.news}</q>
    <small class="muted">
      "Update {prospect.last.update}, then nothing for {prospect.silence} updates"
    </small>
    for ask in prospect.asks { <AskNote ask={ask}/> }
  </li>
}
