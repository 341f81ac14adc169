// A correction that hasn't been saved is never dropped without a word.
import calls { Edit, Seen }
import test_tabs { BrowserTab, css, role }
import server/scenarios { becomes_true, wait }
import ./account { sign_in_by_form }
import ./drafts
import ./helpers { Team, add_line, draft_lines, founded, mark_button, tidewater }
import ./main { play }
import ./shown { Wording }

with scenarios, test_tabs

fn is_editing(tab: BrowserTab) -> Bool { tab.count(css("#edited-line-news")) > 0 }

// Birch and Cole are in update 1, and in the draft as warmer. This opens Birch's editor. If it's
// renamed, that line is "Birch Ltd, formerly Birch".
fn editing_birch(team: Team, is_renamed: Bool = false) -> BrowserTab {
  team.publish([("Birch", :warmer), ("Cole", :warmer)])
  if is_renamed { team.write_formerly("Birch Ltd", "Birch") } else { team.write("Birch", :warmer) }
  team.write("Cole", :warmer)
  tab = team.founder.open_tab("/c/{team.id}")
  tab.click("Draft")
  tab.click(if is_renamed { "Edit Birch Ltd" } else { "Edit Birch" })
  tab
}

test "a mark that was chosen is still there after a link and Back, and can be saved" {
  play(() => {
    team = tidewater()
    tab = editing_birch(team)
    tab.click(mark_button("lost"))
    tab.click(each("Cole", "Prospects"))
    tab.back()
    expect tab.is_disabled("Review and publish") and tab.is_checked(mark_button("lost"))
    tab.click("Save")
    expect team.desk().contents.wordings.map(it => it.mark) == [:lost, :warmer]
  })
}

test "there's no warning if nothing was changed, or if the change was canceled or saved" {
  play(() => {
    tab = editing_birch(tidewater())
    if each(none, some("Cancel"), some("Save")) is some(button) {
      tab.click(mark_button("lost"))
      tab.click(button)
    }

    tab.click(each("Cole", "Prospects"))
    tab.back()
    expect tab.is_enabled("Review and publish") and not tab.screen().contains("saved")
    expect tab.browser_messages().is_empty()
  })
}

test "a correction isn't lost to the pencil of another line" {
  play(() => {
    team = tidewater()
    team.write("Acme", :warmer)
    team.write("Birch", :warmer)
    tab = team.open_draft()
    tab.click("Edit Acme")
    tab.type(css("#edited-line-news"), "They said no.")
    expect tab.is_disabled("Edit Birch")
    tab.click("Save")
    tab.click("Edit Birch")
    expect team.desk().contents.wordings.map(it => it.news) == ["They said no.", "Some news."]
  })
}

test "a line that's being corrected isn't published as it was" {
  play(() => {
    team = tidewater()
    team.write("Acme", :warmer)
    tab = team.open_draft()
    tab.click("Edit Acme")
    tab.click(mark_button("lost"))
    expect tab.is_disabled("Review and publish")
    expect tab.is_visible("Save or cancel your change to Acme before you publish.")
    tab.click("Save")
    tab.click("Review and publish")
    tab.click("Publish update 1")
    expect tab.texts(css(".update h3, .update .word")) == ["Acme", "Lost"]
  })
}

// The label of each button that can be pressed now, read off the screen so that it has new ones
// too.
fn pressable(tab: BrowserTab) -> List<Text> {
  screen = tab.screen()
  labels = screen.split('[').list().map(part => Text(part.cut(']').0))
  labels.filter(label => tab.count(role(:button, label)) == 1)
}

type Presses = List<u8> where it.size <= 4

test "no button but Cancel drops a correction, or publishes without it" (presses: Presses) {
  set_time_limit(2m)
  play(() => {
    team = tidewater()
    team.publish([("Cole", :warmer)])
    team.write("Acme", :warmer)
    team.write("Birch", :warmer)
    tab = team.open_draft()
    tab.click("Edit Acme")
    tab.type(css("#edited-line-news"), "They said no.")
    for press in presses {
      labels = pressable(tab).filter(label => label != "Cancel")
      label = labels[Int(press) % labels.size]
      tab.click(role(:button, label))
      wait(1s)
      expect tab.screen().contains("They said no.") and team.desk().contents.number == 2
      if label == "Save" { break }
    }
  })
}

test "next week's line doesn't open in an editor that was left open last week" {
  play(() => {
    team = tidewater()
    team.write("Acme", :warmer)
    tab = team.open_draft()
    tab.click("Edit Acme")
    team.publish([])
    wait(5s)
    tab.click("Write about Acme")
    add_line(tab, mark: "Won", news: "Signed.")
    expect draft_lines(tab) == ["Acme", "Won", "Signed."]
  })
}

test "a correction stays in its own company, and Discard puts the saved line back in its editor" {
  play(() => {
    team = tidewater()
    ebb = founded("Ebb", team.founder)
    ebb.publish([("Birch", :warmer), ("Cole", :warmer)])
    ebb.write("Birch", :cooler)
    tab = editing_birch(team)
    tab.click(mark_button("lost"))

    tab.click("Tidewater: go to your companies")
    tab.click("Ebb")
    tab.click("Draft")
    expect draft_lines(tab) == ["Birch", "Cooler", "Some news."] and not is_editing(tab)
    expect tab.is_enabled("Review and publish") and not tab.screen().contains("saved")
    tab.click("Edit Birch")
    expect tab.is_checked(mark_button("cooler"))
    tab.click("Cancel")

    tab.click("Ebb: go to your companies")
    tab.click("Tidewater")
    tab.click("Draft")
    expect tab.value(css("#edited-line-name")) == "Birch" and tab.is_checked(mark_button("lost"))
    tab.click("Discard")
    expect is_editing(tab) and tab.is_checked(mark_button("warmer"))
    tab.reload()
    expect tab.is_visible("Edit Birch") and not is_editing(tab)
  })
}

// ## Every kind of correction, and every way to lose one

type Correction = mark | news | name | cleared_formerly

fn make(tab: BrowserTab, correction: Correction) {
  match correction {
    :mark => tab.click(mark_button("lost"))
    :news => tab.type(css("#edited-line-news"), "They said no.")
    :name => tab.type(css("#edited-line-name"), "Birch Inc")
    :cleared_formerly => tab.type(css("#edited-line-formerly"), "")
  }
}

fn corrected(was: Wording, correction: Correction) -> Wording {
  match correction {
    :mark => Wording { ..was, mark: :lost }
    :news => Wording { ..was, news: "They said no." }
    :name => Wording { ..was, name: "Birch Inc" }
    :cleared_formerly => Wording { ..was, formerly: none }
  }
}

type Outing = link | top_bar | menu | back | reload | closed_tab

// Leaves the draft, and returns the tab that has come back to it.
fn come_back(team: Team, tab: BrowserTab, outing: Outing) -> BrowserTab {
  match outing {
    :link => {
      tab.click("Cole")
      tab.back()
    }
    :top_bar => {
      tab.click("Advisers")
      tab.click("Draft")
    }
    :menu => {
      tab.click("Your menu")
      tab.click("Your account")
      tab.back()
    }
    :back => {
      tab.back()
      tab.forward()
    }
    :reload => tab.reload()
    :closed_tab => {
      tab.close()
      return team.open_draft()
    }
  }

  tab
}

test "any correction outlasts any way of leaving, and holds up publishing until it's saved" {
  set_time_limit(2m)
  (correction, outing) = (each(Correction.all), each(Outing.all))
  play(() => {
    team = tidewater()
    left = editing_birch(team, is_renamed: true)
    make(left, correction)
    tab = come_back(team, left, outing)
    expect tab.is_disabled("Review and publish")
    was = team.desk().contents.wordings[0]
    tab.click("Save")
    expect team.desk().contents.wordings[0] == corrected(was, correction)
    expect tab.is_enabled("Review and publish")
  })
}

type Ending = published | removed | renamed

test "the founder is told of any correction whose line another screen takes away" {
  set_time_limit(2m)
  (correction, ending, is_away) = (each(Correction.all), each(Ending.all), each(false, true))
  play(() => {
    team = tidewater()
    tab = editing_birch(team, is_renamed: true)
    make(tab, correction)
    if is_away { tab.click("Cole") }
    was = team.desk().contents.wordings[0]
    renaming = Edit.of(was, Wording { ..was, name: "Beech" })
    match ending {
      :published => team.publish([])
      :removed => team.founder.send(Server.drafts.remove_line(team.id, Seen.of(was)))
      :renamed => _ = team.founder.send(Server.drafts.change_line(team.id, "birch ltd", renaming))
    }

    wait(5s)
    if is_away { tab.back() }
    expect tab.screen().contains("hasn't been saved")
  })
}

test "signing out says that a correction wasn't kept, and leaves none on the device" {
  correction = each(Correction.all)
  play(() => {
    team = tidewater()
    tab = editing_birch(team, is_renamed: true)
    make(tab, correction)
    expect becomes_true(5s, () => not tab.stored_keys(:unsent).is_empty())
    tab.click("Your menu")
    tab.click("Sign out")
    expect becomes_true(5s, () => tab.screen().contains("may not have been saved"))
    sign_in_by_form(tab, "fay@example.com")
    tab.visit("/c/{team.id}/draft")
    expect tab.is_enabled("Review and publish") and tab.stored_keys(:unsent).is_empty()
  })
}

test "a mark that's pressed too late to be saved with the rest is named in a notice" {
  play(() => {
    team = tidewater()
    tab = editing_birch(team, is_renamed: true)
    make(tab, :news)
    tab.set_network(:late_reply(2s))
    tab.click("Save")
    tab.click(mark_button("lost"))
    wait(1m)
    expect tab.is_visible("Birch Ltd wasn't marked lost, since the line was being saved.")
    expect team.desk().contents.wordings[0].mark == :warmer
  })
}
