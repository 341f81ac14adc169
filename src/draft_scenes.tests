// The founder's screen, through the page.
import test_tabs { css }
import server/scenarios { becomes_true, wait }
import ./helpers { add_line, draft_lines, tidewater }
import ./main { play }

with scenarios, test_tabs

test "a founder adds, corrects and removes a line, and undoes that" {
  play(() => {
    team = tidewater()
    tab = team.founder.open_tab("/c/{team.id}")
    tab.click("Draft")
    add_line(tab, "Acne", "Cooler", "No reply.")
    expect draft_lines(tab) == ["Acne", "Cooler", "No reply."] and tab.value("Prospect") == ""

    tab.click("Edit Acne")
    tab.type(css("#edited-line-name"), "Acme")
    tab.click(css(".draft input[value=lost]"))
    tab.click("Save")
    expect draft_lines(tab) == ["Acme", "Lost", "No reply."]
    tab.click("Remove Acme")
    expect draft_lines(tab).is_empty()
    tab.click("Undo")
    expect draft_lines(tab) == ["Acme", "Lost", "No reply."]
  })
}

test "a mistake is explained, and what was typed stays" {
  play(() => {
    team = tidewater()
    team.write("Acme", :warmer)
    tab = team.open_draft()
    tab.type("Prospect", "Birch")
    tab.type("What happened", "No mark is chosen.")
    tab.click("Add to the draft")
    expect tab.count(css(".marks .field-error")) == 1
    add_line(tab, mark: "Won", news: "x".repeat(241))
    expect tab.is_visible("Say what happened, in up to 240 characters.")

    add_line(tab, "acme", "Won", "Signed.")
    expect tab.is_visible("The draft already has a line about them. Edit that one.")
    expect tab.value("What happened") == "Signed." and team.desk().lines.size == 1
  })
}

test "the founder is reminded of each open prospect until the draft mentions it" {
  play(() => {
    team = tidewater()
    team.publish_three()
    team.add_adviser("ada").send(team.pin("birch", "Any word?"))
    tab = team.open_draft()
    expect tab.texts(css("aside h2, aside strong, aside .ask")) == [
      "Pinned", "Birch", "ada asked: Any word?", "About to vanish", "Dune",
      "In your last update", "Elm", "Already vanished", "Acme",
    ]

    expect tab.texts(css("nav .badge")) == ["1 pinned"]
    tab.click("Write about Birch")
    add_line(tab, mark: "Lost", news: "They built their own.")
    tab.type("Prospect", "du")
    tab.click(css(".suggestion", text: "Dune"))
    add_line(tab, mark: "Won", news: "Signed.")
    expect tab.texts(css(".draft h3")) == ["Birch", "Dune"]
    expect tab.is_visible("Warmer in update 2: “Some news.”")
    expect tab.texts(css("aside strong")) == ["Elm", "Acme"]

    // Elm has been mentioned twice, and it's the later mention that's quoted.
    tab.click("Write about Elm")
    add_line(tab, mark: "Won", news: "Signed.")
    expect tab.is_visible("Warmer in update 3: “Some news.”")
  })
}

test "a line is added once, whatever the network does" {
  play(() => {
    team = tidewater()
    tab = team.open_draft()
    tab.type("Prospect", "Acme")
    tab.set_network(each(:lost_request(1), :lost_reply(1), :repeat(5s)))
    add_line(tab, mark: "Warmer", news: "A good call.")
    wait(45s)
    expect draft_lines(tab) == ["Acme", "Warmer", "A good call."] and tab.value("Prospect") == ""
  })
}

// ## Publishing

test "the review says who is about to vanish, and a lost reply doesn't publish twice" {
  play(() => {
    team = tidewater()
    team.publish_three()
    team.write("Acme", :won)
    team.write("Fir", :warmer)
    tab = team.open_draft()
    tab.click("Review and publish")
    expect tab.texts(css("dialog h3")) == ["Acme", "Fir"]
    expect tab.is_visible("50% of the good news comes from brand-new names (1 of 2 lines).")
    expect tab.is_visible("With this update, Dune will have vanished.")

    tab.set_network(each(:ok, :lost_reply(1)))
    tab.click("Publish update 4")
    expect becomes_true(45s, () => tab.is_visible("Update 4"))
    tab.click("Draft")
    expect tab.is_visible("Draft of update 5") and tab.is_disabled("Review and publish")
  })
}

test "the review says when a line has been typed but not added" {
  play(() => {
    team = tidewater()
    team.write("Acme", :warmer)
    tab = team.open_draft()
    warning = "You've begun a line that you haven't added to the draft, so it isn't in this update."
    tab.type(each("Prospect", "What happened"), "Birch")
    tab.click("Review and publish")
    expect tab.is_visible(warning)

    tab.click("Back to the draft")
    add_line(tab, "Birch", "Won", "Signed.")
    tab.click("Review and publish")
    expect tab.texts(css("dialog h3")) == ["Acme", "Birch"] and not tab.is_visible(warning)
  })
}

test "a pin that arrives during the review holds the update up until it's answered" {
  play(() => {
    team = tidewater()
    ada = team.add_adviser("ada")
    team.publish_three()
    team.write("Elm", :won)
    tab = team.open_draft()
    tab.click("Review and publish")
    ada.send(team.pin("acme"))
    tab.click("Publish update 4")
    expect tab.has_text(css("dialog"), "It leaves out Acme.")

    tab.click("Back to the draft")
    expect tab.is_visible("You can't publish until you say what happened to Acme.")
    expect tab.is_disabled("Review and publish")
    tab.click("Write about Acme")
    add_line(tab, mark: "Lost", news: "Their champion left.")
    tab.click("Review and publish")
    tab.click("Publish update 4")
    expect tab.texts(css(".update h3")) == ["Elm", "Acme"]
  })
}
