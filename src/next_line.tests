// Beginning the next line while the last one is still being saved.
import test_tabs { BrowserTab, css }
import server/scenarios { wait }
import ./helpers { Team, fill_in_line, tidewater }
import ./main { play }
import ./shown { Wording }

with scenarios, test_tabs

const ivy = Wording { name: "Ivy", mark: :won, news: "They signed." }

// Birch is in update 1. Fay has filled in a line about Ivy, on a slow connection.
fn about_to_add_ivy(team: Team, round_trip: Duration) -> BrowserTab {
  team.publish([("Birch", :warmer)])
  tab = team.open_draft()
  fill_in_line(tab, ivy.name, "Won", ivy.news)
  tab.set_network(:late_reply(round_trip))
  tab
}

// Unlike `type`, this leaves the focus where the page has put it.
fn key_in(tab: BrowserTab, text: Str) {
  for c in text.chars {
    tab.press(match c {
      ' ' => "space"
      'A'..='Z' => "shift+{c}".lower_ascii()
      else => "{c}"
    })
  }
}

const fields: List<Text> = ["Prospect", "Formerly (optional)", "What happened"]

fn entries(tab: BrowserTab) -> List<Text> { fields.map(field => tab.value(field)) }

fn notices(tab: BrowserTab) -> Text { tab.texts(css("#notices, .toasts")).join(" ") }

test "Write, and the news that's typed after it, wait until the last line has been added" {
  play(() => {
    team = tidewater()
    tab = about_to_add_ivy(team, 800ms)
    tab.press_in(each("What happened", "Prospect"), "enter")
    tab.click("Write about Birch")
    key_in(tab, "They have gone quiet")
    wait(2s)
    expect entries(tab) == ["Birch", "", "They have gone quiet"] and notices(tab).is_blank()
    expect team.desk().contents.wordings == [ivy]
  })
}

test "a line that's begun by hand has its news in the right field, and its name in a notice" {
  play(() => {
    tab = about_to_add_ivy(tidewater(), 1500ms)
    tab.press_in(each("What happened", "Prospect"), "enter")
    key_in(tab, "Moss")
    tab.click("What happened")
    key_in(tab, "They rang")
    wait(3s)
    expect entries(tab) == ["", "", "They rang"] and notices(tab).contains("“Moss”")
  })
}

// ## Whatever is done during a save

// Where the founder goes before typing. After Enter they're in Prospect, ready for the next line.
type Move = stay | write | name | formerly | news

// Returns the field that they've chosen.
fn make(tab: BrowserTab, move: Move, current: Str) -> Text {
  field: Text = match move {
    :stay => return current
    :write => {
      tab.click("Write about Birch")
      return "What happened"
    }
    :name => "Prospect"
    :formerly => "Formerly (optional)"
    :news => "What happened"
  }

  tab.click(field)
  field
}

test "each word is in the field that was chosen or in a notice, and a refused line is untouched" {
  set_time_limit(2m)
  (first, second, is_refused) = (each(Move.all), each(Move.all), each(false, true))
  play(() => {
    team = tidewater()
    tab = about_to_add_ivy(team, 1500ms)
    if is_refused { team.write("Ivy", :lost) }
    tab.press_in("What happened", "enter")
    first_field = make(tab, first, "Prospect")
    key_in(tab, "moss")
    second_field = make(tab, second, first_field)

    // The answer comes in the middle of these.
    for word in ["fern", "reed", "kelp"] {
      key_in(tab, word)
      wait(1s)
    }

    wait(1s)
    var typed: List<(Text, Text)> = [("moss", first_field)]
    for word in ["fern", "reed", "kelp"] { typed.push((word, second_field)) }
    if [first, second].has(:write) { typed.push(("Birch", "Prospect")) }
    for (word, chosen) in typed {
      holders = fields.filter(field => tab.value(field).contains(word))
      expect holders == [chosen] or (holders.is_empty() and notices(tab).contains(word))
    }

    if is_refused {
      expect entries(tab) == [ivy.name, "", ivy.news] and tab.is_checked("Won")
      expect tab.is_visible("The draft already has a line about them. Edit that one.")
    } else {
      expect team.desk().contents.wordings == [ivy]
    }
  })
}
