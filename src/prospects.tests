import test_tabs { css }
import server/scenarios
import ./account { joined }
import ./helpers { tidewater }
import ./main { play }

with scenarios

test "the table has each published prospect, and can be searched" with test_tabs {
  play(() => {
    team = tidewater()
    tab = team.founder.open_tab("/c/{team.id}/prospects")
    expect tab.is_visible("Nobody has been mentioned yet.")
    team.publish([("Elm", :cooler)])
    team.publish_three()
    team.write("Fir", :warmer)
    tab.reload()
    expect tab.texts(css(".row-link")) == ["Acme", "Birch", "Dune", "Elm", "Cole"]
    tab.type("Search", "elm")
    scenarios.wait(1s)
    expect tab.texts(css("tbody tr > *"))
      == ["Elm", "Still in the story", "Warmer Some news.", "1", "4", "3"]
  })
}

test "a prospect's history has its mentions, its silences and what was asked" with test_tabs {
  play(() => {
    team = tidewater()
    (ada, ben) = (team.add_adviser("ada"), team.add_adviser("ben"))
    team.publish_three()
    ada.send(team.pin("acme", "Any word?"))
    ben.send(team.pin("birch"))
    scenarios.wait(48h)
    team.write("Acme", :cooler, "They've gone quiet.")
    team.publish([("Birch", :lost)])
    team.publish([("Elm", :won)])

    tab = ben.open_tab("/c/{team.id}/prospects")
    tab.click("Acme")
    expect tab.texts(css("h1, .history .badge, .history li p, .silence")) == [
      "Acme", "Missed one update", "Warmer in update 1, on Mar 1, 2027", "Some news.",
      "Left out of 2 updates", "Cooler in update 4, on Mar 3, 2027", "ada asked: Any word?",
      "They've gone quiet.", "Left out of 1 update since",
    ]
    tab.visit("/c/{team.id}/prospects/3")
    expect tab.texts(css("h1, .history .badge, .silence")) == ["Cole", "Won"]
  })
}

test "a stranger sees no prospects, and a name in the draft has no history" {
  play(() => {
    (team, sam) = (tidewater(), joined("sam"))
    team.publish([("Acme", :warmer)])
    team.write("Birch", :warmer)
    expect sam.send(Server.prospects.list(team.id)) fails e and e.kind is :not_found
    expect sam.send(Server.prospects.history(team.id, 1)) fails e and e.kind is :not_found
    expect team.founder.send(Server.prospects.history(team.id, 2)) fails e and e.kind is :not_found
  })
}
