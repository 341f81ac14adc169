// A published update, beside the chart of every prospect.
import icons { Icon }
import locale
import ../../src/chart { Chart }
import ../../src/companies { Profile }
import ../../src/shown { Summary }
import ../../src/updates { Published }
import ./chart_view { ChartView }
import ./company_layout { CompanyLayout }
import ./example_chart { ExampleChart }
import ./line_views { GoodNewsNote, LineView }
import ./missing_view { MissingView }

view LatestUpdate(company_id: Text) at "/c/{company_id}" in CompanyLayout {
  live company = await Server.companies.one(company_id)
  live found = await Server.updates.one(company_id, none)
  live everyone = await Server.chart.around(company_id, none)

  if @found is some(update) {
    <Reading company={@company} update={update} everyone={@everyone}/>
  } else {
    <NothingYet company={@company}/>
  }
}

view NumberedUpdate(
  company_id: Text,
  number: Int,
) at "/c/{company_id}/updates/{number}" in CompanyLayout {
  live company = await Server.companies.one(company_id)
  live found = await Server.updates.one(company_id, number)
  live everyone = await Server.chart.around(company_id, number)

  if @found is some(update) {
    <Reading company={@company} update={update} everyone={@everyone}/>
  }
}

view Reading(company: Profile, update: Published, everyone: Chart) {
  <title>"Update {update.number} · {company.name}"</title>
  <MissingView company={company} prospects={everyone.trails.map(trail => trail.prospect)}/>
  <div class="reading">
    <UpdateArticle company={company} update={update}/>
    <ChartView company={company} chart={everyone} selected={update.number}/>
  </div>
}

view UpdateArticle(company: Profile, update: Published) {
  <article class="stack update">
    <header class="row">
      <hgroup>
        <h1>"Update {update.number}"</h1>
        <p>"{company.founder} · {locale.moment_date(update.published_at, :long)}"</p>
      </hgroup>
      <Pager company={company} number={update.number}/>
    </header>
    <GoodNewsNote good_news={update.good_news}/>
    <ul class="lines">
      for line in update.lines {
        <li>
          <LineView company_id={company.id} number={update.number} line={line}>
            if line.today is some(today) and hindsight(update.number, today) is some(words) {
              <p class="since" class.alarming={today.standing is :vanished_warming}>
                "Since then: {words}"
              </p>
            }
          </LineView>
        </li>
      }
    </ul>
  </article>
}

// What has become of a prospect since the update with this number, if anything has.
fn hindsight(number: Int, today: Summary) -> Text? {
  last = today.last
  if today.standing.has_vanished {
    return if last.update == number {
      "never mentioned again"
    } else {
      "vanished after update {last.update}"
    }
  }

  if last.update > number { "{last.mark.name} in update {last.update}" } else { none }
}

view Pager(company: Profile, number: Int) {
  <nav class="row end pager" aria-label="Other updates">
    if number > 1 {
      <a class="button small" href="/c/{company.id}/updates/{number - 1}">
        <Icon name={icons.chevron_left}/>
        "Earlier"
      </a>
    }
    if number < company.latest {
      <a class="button small" href="/c/{company.id}/updates/{number + 1}">
        "Later"
        <Icon name={icons.chevron_right}/>
      </a>
    }
  </nav>
}

view NothingYet(company: Profile) {
  <div class="stack nothing-yet">
    <h1>"No updates yet"</h1>
    if company.role is :founder {
      <p>
        "Once a week, write a short line about each prospect. Every name is remembered from then on."
      </p>
      <div class="row">
        <a class="button primary" href="/c/{company.id}/draft">"Write your first update"</a>
        <a class="button" href="/c/{company.id}/advisers">"Invite your advisers"</a>
      </div>
    } else {
      <p>"When {company.founder} publishes the first, you'll read it here."</p>
    }
    <ExampleChart/>
  </div>
}
