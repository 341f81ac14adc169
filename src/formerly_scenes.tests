// Renaming and joining prospects, through the page.
import test_tabs { BrowserTab, css }
import server/scenarios { wait }
import ./helpers { tidewater }
import ./main { play }
import ./pins

with scenarios, test_tabs

const formerly = "Formerly (optional)"

fn add_line(tab: BrowserTab, name: Str, former_name: Str, mark: Str = "Warmer") {
  tab.type("Prospect", name)
  tab.type(formerly, former_name)
  tab.click(mark)
  tab.type("What happened", "They signed.")
  tab.click("Add to the draft")
}

fn draft_names(tab: BrowserTab) -> List<Text> { tab.texts(css(".draft h3, .draft .also")) }

fn edit_formerly(tab: BrowserTab, name: Str, former_name: Str) {
  tab.click("Edit {name}")
  tab.type(css("#edited-line-formerly"), former_name)
  tab.click("Save")
}

test "a former name is suggested as names are, and refused beside its field" {
  play(() => {
    team = tidewater()
    _ = team.split_vantage()
    tab = team.founder.open_tab("/c/{team.id}/draft")
    add_line(tab, "Birch", "Vantage")
    expect tab.texts(css(".names > :last-child .field-error"))
      == ["Update 2 has a line about each of them, so they can't be joined."]

    tab.type("Prospect", "VP Ltd")
    tab.type(formerly, "pharm")
    tab.click(css(".suggestion", text: "Vantage Pharma"))
    tab.click("Add to the draft")
    expect draft_names(tab) == ["VP Ltd", "formerly Vantage Pharma"] and tab.value(formerly) == ""

    // A line's own prospect is suggested while it's edited, and by any of its names later on.
    tab.click("Edit VP Ltd")
    tab.type(css("#edited-line-formerly"), "pharm")
    expect tab.texts(css(".suggestion")) == ["Vantage Pharma"]
    tab.click("Cancel")
    team.publish([])
    wait(5s)
    tab.type(each("Prospect", formerly), "pharm")
    expect tab.texts(css(".suggestion .also")) == ["Also called Vantage Pharma"]
  })
}

test "a former name that's left blank is none, and one alone is a line that's been begun" {
  play(() => {
    team = tidewater()
    tab = team.founder.open_tab("/c/{team.id}/draft")
    add_line(tab, "Acme", each("", "  "))
    expect draft_names(tab) == ["Acme"]
    tab.type(formerly, "Birch")
    tab.click("Review and publish")
    expect tab.has_text(css("dialog"), "You've begun a line")
    expect tab.count(css(".name-changes")) == 0
  })
}

test "the review spells out each former name, and warns that it's for good" {
  play(() => {
    team = tidewater()
    team.split_vantage().send(Server.pins.take_back(team.id, "vantage pharma"))
    team.write_formerly("Vantage Inc", "Vantage")
    team.publish([("Birch", :unchanged), ("Cole", :warmer)])
    team.write_formerly("Vantage", "Vantage Pharma")
    team.write_formerly("Birch Ltd", "Birch")
    team.write_formerly("COLE", "Cole")
    tab = team.founder.open_tab("/c/{team.id}/draft")
    tab.click("Review and publish")
    expect tab.texts(css(".name-changes p")) == [
      "Vantage Pharma and Vantage Inc will be joined as one prospect, called Vantage.",
      "Birch will be renamed Birch Ltd.",
      "Cole will be renamed COLE.",
      "A “formerly” is for good. Your advisers will always see it, and a join can't be undone.",
    ]

    expect tab.texts(css("dialog h3, dialog .also, dialog .joined")) == [
      "Vantage",
      "formerly Vantage Pharma",
      "Vantage Pharma was last marked warmer in update 1: “They loved the demo.”",
      "Birch Ltd",
      "formerly Birch",
      "COLE",
      "formerly Cole",
    ]

    expect tab.is_visible("0% of the good news comes from brand-new names (0 of 3 lines).")
  })
}

test "a former name that's cleared answers no pin, and Undo brings one back with its line" {
  play(() => {
    team = tidewater()
    _ = team.split_vantage()
    (first, second) =
      (team.founder.open_tab("/c/{team.id}/draft"), team.founder.open_tab("/c/{team.id}/draft"))
    add_line(first, "Vantage", "Vantage Pharma")
    first.click("Review and publish")
    wait(5s)
    edit_formerly(second, "Vantage", "")
    first.click("Publish update 4")
    expect first.has_text(css("dialog"), "It leaves out Vantage Pharma.")
    expect draft_names(second) == ["Vantage"] and second.is_disabled("Review and publish")
    expect team.publish([]) fails e and e.message.ends_with("leaves out Vantage Pharma.")
    expect team.pinned() == ["ada: vantage pharma"]

    edit_formerly(second, "Vantage", "Vantage Pharma")
    second.click("Remove Vantage")
    second.click("Undo")
    expect draft_names(second) == ["Vantage", "formerly Vantage Pharma"]
    second.click("Review and publish")
    second.click("Publish update 4")
    expect second.is_visible("Update 4") and team.pinned().is_empty()
  })
}
