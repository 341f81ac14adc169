// The lines of an update, which look the same in a draft as they will once they're published.
import icons { Icon }
import ../../share/words { Name }
import ../../src/shown { Ask, ShownLine }
import ../../src/story { GoodNews }
import ./mark_views { MarkDot, MarkWord }

// `number` is the update's, and `children` go under the line.
pub view LineView(company_id: Str, number: Int, line: ShownLine, children: view()) {
  <div class="line">
    <MarkDot mark={line.wording.mark} is_new={line.is_new}/>
    <div class="body">
      <div class="heading">
        <h3>
          if line.today is some(today) {
            <a class="prospect" href="/c/{company_id}/prospects/{today.number}">
              {line.wording.name}
            </a>
          } else {
            {line.wording.name}
          }
        </h3>
        if line.wording.formerly is some(formerly) {
          <span class="also">"formerly {formerly}"</span>
        }
        // A draft's line comes after the last mention, and its name is the one to come.
        if line.today is some(today)
            and today.name != line.wording.name
            and number <= today.last.update {
          <span class="also">"now {today.name}"</span>
        }
        <MarkWord mark={line.wording.mark}/>
        if line.is_new { <span class="badge primary">"New name"</span> }
        if line.previous is some(previous) and number - previous.update > 2 {
          <span class="badge">"First word since update {previous.update}"</span>
        }
      </div>
      for ask in line.asks { <AskNote ask={ask}/> }
      <p class="news">{line.wording.news}</p>
      for quote in line.joined key quote.name {
        last = quote.last
        <small class="muted joined">
          "{quote.name} was last marked {last.mark.name} in update {last.update}: “{last.news}”"
        </small>
      }
      children()
    </div>
  </div>
}

pub view OtherNames(names: [Name]) {
  if not names.is_empty() { <small class="also">"Also called {names.join(", ")}"</small> }
}

pub view AskNote(ask: Ask) {
  live who: Text = if ask.is_mine { "You" } else { ask.adviser }

  <p class="ask">
    <Icon name={icons.pin}/>
    <span>
      if ask.question.is_blank() { "{@who} pinned this" } else { "{@who} asked: {ask.question}" }
    </span>
  </p>
}

pub view GoodNewsNote(good_news: GoodNews) {
  <div class="good-news">
    <p>{describe(good_news)}</p>
    if new_name_percent(good_news) is some(percent) {
      <div class="share" aria-hidden="true"><div style.width="{percent}%"></div></div>
    }
  </div>
}

pub fn describe(good_news: GoodNews) -> Text {
  percent = new_name_percent(good_news) else return "There's no good news in this update."
  lines = good_news.total.with_noun("line", "lines")
  "{percent}% of the good news comes from brand-new names ({good_news.from_new_names} of {lines})."
}

// This is rounded to the nearest whole number, and is none if there's no good news.
pub fn new_name_percent(good_news: GoodNews) -> Int? {
  if good_news.total == 0 { return none }
  (good_news.from_new_names * 100 + good_news.total / 2) / good_news.total
}
