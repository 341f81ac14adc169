// All that was ever said about one prospect, with the silences in between.
import locale
import ../../src/companies
import ../../src/prospects { Entry }
import ./company_layout { CompanyLayout }
import ./line_views { AskNote, OtherNames }
import ./mark_views { MarkDot, MarkWord, StandingBadge }
import ./pin_button { PinButton }

view HistoryScreen(
  company_id: Text,
  number: Int,
) at "/c/{company_id}/prospects/{number}" in CompanyLayout {
  live company = await Server.companies.one(company_id)
  live history = await Server.prospects.history(company_id, number)
  live today = @history.today

  <title>"{@today.name} · {@company.name}"</title>
  <div class="stack history">
    <div class="row">
      <h1>{@today.name}</h1>
      <StandingBadge standing={@today.standing}/>
      <div class="end"><PinButton company={@company} prospect={@today}/></div>
    </div>
    <OtherNames names={@today.other_names}/>
    for ask in @today.asks { <AskNote ask={ask}/> }
    <ol class="card">
      for at, entry in @history.entries key entry.update {
        if entry.silence_before > 0 {
          <li class="silence">
            "Left out of {entry.silence_before.with_noun("update", "updates")}"
          </li>
        }
        <EntryView company_id={company_id} entry={entry} name={@today.name} is_first={at == 0}/>
      }
      if @today.silence > 0 and @today.standing is not :won | :lost {
        <li class="silence">"Left out of {@today.silence.with_noun("update", "updates")} since"</li>
      }
    </ol>
  </div>
}

// `name` is what the prospect is called today.
view EntryView(company_id: Str, entry: Entry, name: Str, is_first: Bool) {
  live wording = entry.wording

  <li class="entry">
    <MarkDot mark={@wording.mark} is_new={is_first}/>
    <div>
      <p class="when">
        <MarkWord mark={@wording.mark}/>
        " in "
        <a href="/c/{company_id}/updates/{entry.update}">"update {entry.update}"</a>
        ", on {locale.moment_date(entry.published_at)}"
      </p>
      if @wording.formerly is some(formerly) {
        <p class="renamed">"Became {@wording.name}, formerly {formerly}"</p>
      } else if @wording.name != name {
        <p class="also">"As {@wording.name}"</p>
      }
      for ask in entry.asks { <AskNote ask={ask}/> }
      <p class="news">{@wording.news}</p>
    </div>
  </li>
}
