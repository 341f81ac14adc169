// What an adviser sees of vanished prospects and pins, through the page.
import test_tabs { BrowserTab, css }
import server/scenarios { becomes_true }
import ./helpers { tidewater }
import ./main { play }
import ./season { ten_weeks }

with scenarios, test_tabs

fn press_on_chart(tab: BrowserTab, label: Str) { tab.click(css(".chart [aria-label='{label}']")) }

test "those who vanished while warming are pointed out with their last words, newest first" {
  play(() => {
    (_, priya) = ten_weeks()
    tab = priya.open_tab("/")
    expect tab.texts(css(".company p, .company .badge"))
      == ["You advise Maya", "Update 10, on May 10, 2027", "3 vanished while warming", "1 pinned"]

    tab.click("Tidewater")
    expect tab.is_visible("3 prospects were getting warmer, and then dropped out of the story.")
    expect tab.texts(css(".missing h3, .missing small, .missing .ask")) == [
      "Vantage Pharma", "Update 6, then nothing for 4 updates",
      "Brightwater Foods", "Update 4, then nothing for 6 updates",
      "Halden Freight", "Update 2, then nothing for 8 updates",
      "Tomas asked: Did the pilot ever start?",
    ]
    expect tab.texts(css(".missing q"))[1]
      == "The contract is with their legal team. Should sign next week."
  })
}

test "a long list of them is folded, and an empty one isn't drawn" {
  play(() => {
    team = tidewater()
    team.publish([("Acme", :warmer), ("Birch", :warmer), ("Cole", :warmer), ("Dune", :warmer)])
    team.publish([("Elm", :warmer)])
    tab = team.founder.open_tab("/c/{team.id}")
    expect tab.count(css(".missing")) == 0
    team.publish([("Elm", :warmer)])
    expect becomes_true(15s, () => tab.count(css(".missing h3")) == 3)
    tab.click("Show all 4")
    expect tab.texts(css(".missing h3")) == ["Acme", "Birch", "Cole", "Dune"]
    tab.visit("/")
    expect tab.texts(css(".company .badge")) == ["4 vanished while warming"]
  })
}

test "an adviser pins a prospect, moves the pin and takes it back, while the founder watches" {
  play(() => {
    team = tidewater()
    team.publish_three()
    (ada, fay) =
      (team.add_adviser("ada").open_tab("/c/{team.id}"), team.founder.open_tab("/c/{team.id}"))
    expect ada.count(css(".chart button")) == 2 and fay.count(css(".chart button")) == 0

    ada.click(css(".missing button"))
    ada.type("Your question (optional)", "Any word?")
    ada.click("Pin for the next update")
    expect ada.is_visible("You asked: Any word?") and ada.count(css("dialog")) == 0
    expect becomes_true(15s, () => fay.is_visible("ada asked: Any word?"))

    press_on_chart(ada, "Pin Birch")
    expect ada.is_visible("You have one pin, so this takes it off Acme.")
    ada.click("Pin for the next update")
    expect ada.texts(css("#trail-2 .pinned")) == ["Pinned by ada"]
      and team.pinned() == ["ada: birch"]

    press_on_chart(ada, "Unpin Birch")
    ada.click("Take it off")
    expect ada.count(css(".pinned")) == 0 and team.pinned().is_empty()
  })
}

test "an adviser whose pin is overtaken by the answer is told so" {
  play(() => {
    team = tidewater()
    team.publish_three()
    ada = team.add_adviser("ada").open_tab("/c/{team.id}")
    press_on_chart(ada, "Pin Acme")
    ada.set_network(:late_request(1s))
    ada.click("Pin for the next update")
    team.publish([("Acme", :lost)])
    expect becomes_true(15s, () => ada.is_visible("Acme isn't missing. It was lost in update 4."))
    expect team.pinned().is_empty()
  })
}

test "a dialog that was left open doesn't wipe out the question asked from another screen" {
  play(() => {
    team = tidewater()
    team.publish_three()
    ada = team.add_adviser("ada")
    tab = ada.open_tab("/c/{team.id}")
    press_on_chart(tab, "Pin Acme")
    ada.send(team.pin("acme", "Did they ever reply?"))
    scenarios.wait(5s)
    tab.click("Pin for the next update")
    expect team.desk().contents.asks.map(ask => ask.question) == ["Did they ever reply?"]
  })
}

test "a dialog only takes off the pin that the adviser had when they opened it" {
  play(() => {
    team = tidewater()
    team.publish_three()
    team.publish([("Elm", :warmer)])  // Now Dune has vanished too.
    ada = team.add_adviser("ada")
    at_first = each(none, some(Text("birch")))
    if at_first is some(prospect) { ada.send(team.pin(prospect)) }
    tab = ada.open_tab("/c/{team.id}")
    press_on_chart(tab, "Pin Acme")

    ada.send(team.pin(each("acme", "dune"), "Any word?", replacing: at_first))
    placed = team.desk().contents.asks
    scenarios.wait(each(0s, 5s))
    tab.click("Pin for the next update")
    expect team.desk().contents.asks == placed
    expect tab.has_text(css("dialog"), "You've placed your pin from another screen")
  })
}
