// The chart: a bar of good news for each update, over a row for each prospect.
import locale
import widgets/tooltips
import ../../share/marks { Mark, Standing }
import ../../src/chart { Chart, Column, Trail }
import ../../src/companies { Profile }
import ./line_views { OtherNames, describe, new_name_percent }
import ./mark_views { MarkDot }
import ./pin_button { PinButton }
import ./trail_view { TrailView }

// `selected` is the number of the update that's being read.
pub view ChartView(company: Profile, chart: Chart, selected: Int) {
  live numbers = chart.columns.map(column => column.number)
  live tallest = chart.columns.map(column => column.good_news.total).max() else 0

  <section class="card chart" aria-label="Chart">
    <hgroup>
      <h2>"Every prospect ever mentioned"</h2>
      <p>"{chart.trails.size.with_noun("name", "names")}, grouped by where they stand today"</p>
    </hgroup>
    <div class="chart-row">
      <div class="bar-key">
        <strong>"Good news"</strong>
        <small><span class="swatch new"></span>"from new names"</small>
        <small><span class="swatch old"></span>"from earlier ones"</small>
      </div>
      <nav class="track" aria-label="Good news in each update">
        for column in chart.columns {
          <Bar
            company_id={company.id}
            column={column}
            tallest={@tallest}
            is_selected={column.number == selected}
          />
        }
      </nav>
    </div>
    for standing in Standing.all {
      trails = chart.trails.filter(trail => trail.prospect.standing == standing)
      if trails.is_empty() { continue }
      <h3 class={standing.name}>"{standing.label} · {trails.size}"</h3>
      <ul>
        for trail in trails key trail.prospect.number {
          <ProspectRow company={company} trail={trail} numbers={@numbers} selected={selected}/>
        }
      </ul>
    }
    <Legend/>
    <tooltips.Tooltips delay={100ms}/>
  </section>
}

view ProspectRow(company: Profile, trail: Trail, numbers: List<Int>, selected: Int) {
  live prospect = trail.prospect

  <li class="chart-row" id="trail-{@prospect.number}">
    <div class="name">
      <a class="prospect" href="/c/{company.id}/prospects/{@prospect.number}">{@prospect.name}</a>
      <OtherNames names={@prospect.other_names}/>
      if not @prospect.asks.is_empty() {
        <small class="pinned">
          "Pinned by {locale.list(@prospect.asks.map(ask => ask.adviser))}"
        </small>
      }
    </div>
    <TrailView trail={trail} numbers={numbers} selected={selected}/>
    <PinButton company={company} prospect={@prospect} is_compact={true}/>
  </li>
}

view Bar(company_id: Str, column: Column, tallest: Int, is_selected: Bool) {
  live date = locale.moment_date(column.published_at, :month_and_day)
  live words: Text = "Update {column.number}, {@date}. {describe(column.good_news)}"

  <a
    class="column"
    class.selected={is_selected}
    href="/c/{company_id}/updates/{column.number}"
    aria-current={if is_selected { "true" }}
    aria-label="{@words}"
    data-tip="{@words}"
  >
    <span class="plot">
      if new_name_percent(column.good_news) is some(percent) {
        <span class="percent">"{percent}%"</span>
        <span class="bar old" style.height="{column.good_news.total * 100 / max(1, tallest)}%">
          <span class="new" style.height="{percent}%"></span>
        </span>
      } else {
        <span class="percent">"–"</span>
      }
    </span>
    <span class="update-number">"{column.number}"</span>
  </a>
}

view Legend() {
  <div class="legend" aria-hidden="true">
    for mark in Mark.all { <span><MarkDot mark={mark}/>{mark.label}</span> }
    <span><span class="ring"></span>"First mention"</span>
  </div>
  <p class="terms">
    "Each column is an update. Good news is a line marked warmer or won. A prospect has vanished after two updates without a mention, unless it was won or lost."
  </p>
}
