// A correction that hasn't been saved is never dropped without a word.
import test_tabs { BrowserTab, css }
import server/scenarios
import ./helpers { Team, tidewater }
import ./main { play }

with scenarios, test_tabs

const lost = ".draft input[value=lost]"

// Birch and Cole are in update 1, and in the draft as warmer. This opens Birch's editor.
fn editing_birch(team: Team) -> BrowserTab {
  team.publish([("Birch", :warmer), ("Cole", :warmer)])
  team.write("Birch", :warmer)
  team.write("Cole", :warmer)
  tab = team.founder.open_tab("/c/{team.id}/draft")
  tab.click("Edit Birch")
  tab
}

test "a mark that was chosen is still there after a link and Back, and can be saved" {
  play(() => {
    team = tidewater()
    tab = editing_birch(team)
    tab.click(css(lost))
    tab.click(each("Cole", "Prospects"))
    tab.back()
    expect tab.is_disabled("Review and publish") and tab.is_checked(css(lost))
    tab.click("Save")
    expect team.desk().contents.wordings.map(it => it.mark) == [:lost, :warmer]
  })
}

test "there's no warning if nothing was changed, or if the change was canceled or saved" {
  play(() => {
    tab = editing_birch(tidewater())
    if each(none, some("Cancel"), some("Save")) is some(button) {
      tab.click(css(lost))
      tab.click(button)
    }

    tab.click(each("Cole", "Prospects"))
    tab.back()
    expect tab.is_enabled("Review and publish") and not tab.screen().contains("saved")
    expect tab.browser_messages().is_empty()
  })
}
