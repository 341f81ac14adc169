// Beginning the next line while the last one is still being saved.
import test_tabs { BrowserTab, css }
import server/scenarios { wait }
import ./helpers { Team, tidewater }
import ./main { play }
import ./shown { Wording }

with scenarios, test_tabs

const ivy = Wording { name: "Ivy", mark: :won, news: "They signed." }

// Birch is in update 1. Fay has filled in a line about Ivy, on a slow connection.
fn about_to_add_ivy(team: Team, round_trip: Duration) -> BrowserTab {
  team.publish([("Birch", :warmer)])
  tab = team.founder.open_tab("/c/{team.id}/draft")
  tab.type("Prospect", ivy.name)
  tab.click("Won")
  tab.type("What happened", ivy.news)
  tab.set_network(:late_reply(round_trip))
  tab
}

// Unlike `type`, this leaves the focus where the page has put it.
fn key_in(tab: BrowserTab, text: Str) {
  for c in text.chars {
    tab.press(match c {
      ' ' => "space"
      'A'..='Z' => "shift+{c}".lower_ascii()
      else => "{c}"
    })
  }
}

const fields: List<Text> = ["Prospect", "Formerly (optional)", "What happened"]

fn entries(tab: BrowserTab) -> List<Text> { fields.map(field => tab.value(field)) }

fn notices(tab: BrowserTab) -> Text { tab.texts(css("#notices, .toasts")).join(" ") }

test "Write, and the news that's typed after it, wait until the last line has been added" {
  play(() => {
    team = tidewater()
    tab = about_to_add_ivy(team, 800ms)
    tab.press_in(each("What happened", "Prospect"), "enter")
    tab.click("Write about Birch")
    key_in(tab, "They have gone quiet")
    wait(2s)
    expect entries(tab) == ["Birch", "", "They have gone quiet"] and notices(tab).is_blank()
    expect team.desk().contents.wordings == [ivy]
  })
}

test "a line that's begun by hand has its news in the right field, and its name in a notice" {
  play(() => {
    tab = about_to_add_ivy(tidewater(), 1500ms)
    tab.press_in(each("What happened", "Prospect"), "enter")
    key_in(tab, "Moss")
    tab.click("What happened")
    key_in(tab, "They rang")
    wait(3s)
    expect entries(tab) == ["", "", "They rang"] and notices(tab).contains("“Moss”")
  })
}
