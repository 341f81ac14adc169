// Writing the draft. See also corrections.tests, next_line.tests and, for its secrecy,
// privacy.tests.
import test_tabs { css }
import server/scenarios { becomes_true, wait }
import ../share/marks { Mark }
import ./account { reset_password, sign_in_by_form }
import ./helpers { add_line, draft_lines, fill_in_line, mark_button, tidewater }
import ./main { play }

with scenarios

const acme = Wording { name: "Acme", mark: :warmer, news: "Some news." }

test "a draft has one line for each prospect, however its name is typed" {
  play(() => {
    team = tidewater()
    team.write("Acme", :warmer)
    team.write("Birch", :cooler)
    expect team.write(" ACME ", :won) fails e and e.message.contains("already has a line")
    renaming = Edit.of(acme, Wording { ..acme, name: "birch" })
    expect team.founder.send(Server.drafts.change_line(team.id, "acme", renaming)) fails e
      and e.message.contains("already has a line")
    expect team.desk().lines.map(line => line.name_key) == ["acme", "birch"]
  })
}

test "a screen that's behind can't overwrite or remove a line that has changed" {
  play(() => {
    team = tidewater()
    team.write("Acme", :warmer)
    (won, lost) = (Wording { ..acme, mark: :won }, Wording { ..acme, mark: :lost })
    _ = team.founder.send(Server.drafts.change_line(team.id, "acme", Edit.of(acme, won)))
    expect team.founder.send(
      Server.drafts.change_line(team.id, "acme", Edit.of(acme, lost))
    ) fails e and e.code == "changed_elsewhere"
    expect team.founder.send(Server.drafts.remove_line(team.id, Seen.of(acme))) fails e
      and e.code == "changed_elsewhere"
    expect team.desk().contents.wordings == [won]
  })
}

// ## On the page

test "a founder adds, corrects and removes a line, and undoes that" with test_tabs {
  play(() => {
    team = tidewater()
    tab = team.founder.open_tab("/c/{team.id}")
    tab.click("Draft")
    add_line(tab, "Acne", "Cooler", "No reply.")
    expect draft_lines(tab) == ["Acne", "Cooler", "No reply."] and tab.value("Prospect") == ""

    tab.click("Edit Acne")
    tab.type(css("#edited-line-name"), "Acme")
    tab.click(mark_button("lost"))
    tab.click("Save")
    expect draft_lines(tab) == ["Acme", "Lost", "No reply."]
    tab.click("Remove Acme")
    expect draft_lines(tab).is_empty()
    tab.click("Undo")
    expect draft_lines(tab) == ["Acme", "Lost", "No reply."]
  })
}

test "a mistake is explained, and what was typed stays" with test_tabs {
  play(() => {
    team = tidewater()
    team.write("Acme", :warmer)
    tab = team.open_draft()
    tab.type("Prospect", "Birch")
    tab.type("What happened", "No mark is chosen.")
    tab.click("Add to the draft")
    expect tab.count(css(".marks .field-error")) == 1
    add_line(tab, mark: "Won", news: "x".repeat(241))
    expect tab.is_visible("Say what happened, in up to 240 characters.")

    add_line(tab, "acme", "Won", "Signed.")
    expect tab.is_visible("The draft already has a line about them. Edit that one.")
    expect tab.value("What happened") == "Signed." and team.desk().lines.size == 1
  })
}

test "the founder is reminded of each open prospect until the draft mentions it" with test_tabs {
  play(() => {
    team = tidewater()
    team.publish_three()
    team.add_adviser("ada").send(team.pin("birch", "Any word?"))
    tab = team.open_draft()
    expect tab.texts(css("aside h2, aside strong, aside .ask")) == [
      "Pinned", "Birch", "ada asked: Any word?", "About to vanish", "Dune",
      "In your last update", "Elm", "Already vanished", "Acme",
    ]

    expect tab.texts(css("nav .badge")) == ["1 pinned"]
    tab.click("Write about Birch")
    add_line(tab, mark: "Lost", news: "They built their own.")
    tab.type("Prospect", "du")
    tab.click(css(".suggestion", text: "Dune"))
    add_line(tab, mark: "Won", news: "Signed.")
    expect tab.texts(css(".draft-lines h3")) == ["Birch", "Dune"]
    expect tab.is_visible("Warmer in update 2: “Some news.”")
    expect tab.texts(css("aside strong")) == ["Elm", "Acme"]

    // Elm has been mentioned twice, and it's the later mention that's quoted.
    tab.click("Write about Elm")
    add_line(tab, mark: "Won", news: "Signed.")
    expect tab.is_visible("Warmer in update 3: “Some news.”")
  })
}

test "a line is added once, whatever the network does" with test_tabs {
  play(() => {
    team = tidewater()
    tab = team.open_draft()
    tab.type("Prospect", "Acme")
    tab.set_network(each(:lost_request(1), :lost_reply(1), :repeat(5s)))
    add_line(tab, mark: "Warmer", news: "A good call.")
    wait(45s)
    expect draft_lines(tab) == ["Acme", "Warmer", "A good call."] and tab.value("Prospect") == ""
  })
}

test "the first eight prospects that match are suggested, apart from those in the draft"
    with test_tabs {
  play(() => {
    team = tidewater()
    team.publish(List.filled_by(10, at => match at + 1 {
      3 => (Name("Elm 3"), Mark.won)
      4 => (Name("Elm 4"), Mark.lost)
      else => (Name("Elm {at + 1}"), Mark.warmer)
    }))

    team.write("Elm 2", :warmer)
    tab = team.open_draft()
    tab.type("Prospect", "elm")
    expect tab.texts(css(".suggestion"))
      == ["Elm 1", "Elm 3", "Elm 4", "Elm 5", "Elm 6", "Elm 7", "Elm 8", "Elm 9"]
  })
}

test "a line that's being written is hidden when the session ends, and is back after signing in"
    with test_tabs {
  play(() => {
    team = tidewater()
    team.write("Acme", :warmer)
    tab = team.open_draft()
    fill_in_line(tab, "Ivy", "Won", "They signed.")
    reset_password("fay@example.com", "another-password")
    expect becomes_true(1m, () => tab.is_visible("Your session has ended."))
    expect tab.is_visible("Sign in") and tab.title() == "Sign in again"
    expect ["Draft", "Acme", "Ivy", "They signed."].all(it => not tab.screen().contains(it))

    sign_in_by_form(tab, "fay@example.com", "another-password")
    expect tab.value("Prospect") == "Ivy" and tab.is_checked("Won")
    expect tab.value("What happened") == "They signed."
    tab.click("Add to the draft")
    expect draft_lines(tab) == ["Acme", "Warmer", "Some news.", "Ivy", "Won", "They signed."]
  })
}
