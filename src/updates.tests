import test_tabs { css, open_tab }
import server/scenarios { becomes_true }
import ./account { joined, sign_in_by_form }
import ./helpers { tidewater }
import ./main { play }
import ./season { ten_weeks }

with scenarios

test "an adviser reads each update as it's published, and nothing of the draft" with test_tabs {
  play(() => {
    team = tidewater()
    tab = team.add_adviser("ada").open_tab("/c/{team.id}")
    team.write("Acme", :warmer, "They asked for a quote.")
    tab.reload()
    expect tab.is_visible("No updates yet") and not tab.screen().contains("Acme")

    team.publish([("Birch", :lost)])
    expect becomes_true(15s, () => tab.is_visible("Update 1"))
    expect tab.is_visible("fay · March 1, 2027")
    expect tab.texts(css(".update h3, .update .word")) == ["Acme", "Warmer", "Birch", "Lost"]
    expect tab.texts(css(".update .news")) == ["They asked for a quote.", "Some news."]

    team.publish([("Acme", :cooler)])
    expect becomes_true(15s, () => tab.is_visible("There's no good news in this update."))
  })
}

test "an update shows its new names, its returning ones and the questions that it answers"
    with test_tabs {
  play(() => {
    team = tidewater()
    (ada, ben) = (team.add_adviser("ada"), team.add_adviser("ben"))
    team.publish_three()
    ada.send(team.pin("acme", "Any word?"))
    ben.send(team.pin("acme"))
    team.publish([
      ("ACME", :warmer), ("Dune", :cooler), ("Fir", :won), ("Gum", :warmer), ("Hay", :lost),
    ])

    tab = ben.open_tab("/c/{team.id}")
    expect tab.is_visible("67% of the good news comes from brand-new names (2 of 3 lines).")
    expect tab.texts(css(".update h3, .update .badge, .update .ask")) == [
      "Acme", "First word since update 1", "ada asked: Any word?", "You pinned this",
      "Dune", "Fir", "New name", "Gum", "New name", "Hay", "New name",
    ]
  })
}

test "an earlier update says what has become of each prospect since" with test_tabs {
  play(() => {
    team = tidewater()
    team.publish([("Birch", :warmer), ("Cole", :warmer)])
    team.publish_three()
    team.add_adviser("ada").send(team.pin("acme", "Any word?"))
    tab = team.founder.open_tab("/c/{team.id}")
    expect not tab.is_visible("Later")
    for _ in 0..2 { tab.click("Earlier") }
    expect tab.texts(css(".update h3, .update .since, .update .ask")) == [
      "Acme",
      "Since then: never mentioned again",
      "Birch",
      "Since then: never mentioned again",
      "Cole",
    ]

    tab.click("Earlier")
    expect tab.texts(css(".since"))
      == ["Since then: vanished after update 2", "Since then: won in update 2"]
    expect tab.is_visible("Later") and not tab.is_visible("Earlier")
  })
}

test "there's no reading an update that isn't published, or another company's" {
  play(() => {
    team = tidewater()
    team.publish([("Acme", :warmer)])
    team.write("Birch", :warmer)
    for number in [Int.min_value(), 0, 2] {
      expect team.founder.send(Server.updates.one(team.id, number)) fails e and e.kind is :not_found
    }

    expect joined("sam").send(Server.updates.one(team.id, 1)) fails e and e.kind is :not_found
  })
}

test "a mailed link shows a visitor only the welcome, and the update once they sign in"
    with test_tabs {
  play(() => {
    team = tidewater()
    _ = team.add_adviser("ada")
    team.publish_three()
    tab = open_tab("/c/{team.id}/updates/2")
    expect tab.is_visible("Whatever Happened to Them") and not tab.screen().contains("Tidewater")
    sign_in_by_form(tab, "ada@example.com")
    expect tab.is_visible("Update 2")
    tab.click("Your menu")
    tab.click("Sign out")
    expect tab.is_visible("Sign in")
  })
}

// ## Those who vanished while warming

test "those who vanished while warming are pointed out with their last words, newest first"
    with test_tabs {
  play(() => {
    (_, priya) = ten_weeks()
    tab = priya.open_tab("/")
    expect tab.texts(css(".company p, .company .badge"))
      == ["You advise Maya", "Update 10, on May 10, 2027", "3 vanished while warming", "1 pinned"]

    tab.click("Tidewater")
    expect tab.is_visible("3 prospects were getting warmer, and then dropped out of the story.")
    expect tab.texts(css(".missing h3, .missing small, .missing .ask")) == [
      "Vantage Pharma", "Update 6, then nothing for 4 updates",
      "Brightwater Foods", "Update 4, then nothing for 6 updates",
      "Halden Freight", "Update 2, then nothing for 8 updates",
      "Tomas asked: Did the pilot ever start?",
    ]
    expect tab.texts(css(".missing q"))[1]
      == "The contract is with their legal team. Should sign next week."
  })
}

test "a long list of them is folded, and an empty one isn't drawn" with test_tabs {
  play(() => {
    team = tidewater()
    team.publish([("Acme", :warmer), ("Birch", :warmer), ("Cole", :warmer), ("Dune", :warmer)])
    team.publish([("Elm", :warmer)])
    tab = team.founder.open_tab("/c/{team.id}")
    expect tab.count(css(".missing")) == 0
    team.publish([("Elm", :warmer)])
    expect becomes_true(15s, () => tab.count(css(".missing h3")) == 3)
    tab.click("Show all 4")
    expect tab.texts(css(".missing h3")) == ["Acme", "Birch", "Cole", "Dune"]
    tab.visit("/")
    expect tab.texts(css(".company .badge")) == ["4 vanished while warming"]
  })
}
