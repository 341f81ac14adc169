import test_tabs { BrowserTab, css }
import server/scenarios { becomes_true, wait }
import ../share/marks { Mark }
import ../share/words { Name }
import ./account { joined }
import ./advisers
import ./helpers { tidewater }
import ./main { play }
import ./rules

with scenarios

test "only a vanished prospect can be pinned, however much time passes or what the draft says" {
  play(() => {
    team = tidewater()
    ada = team.add_adviser("ada")
    team.publish_three()
    team.write("Fir", :warmer)
    team.write("Acme", :won)
    wait(24h * 21)
    for (prospect, reason) in [
      ("cole", "Cole isn't missing. It was won in update 1."),
      ("dune", "Dune isn't missing. It was mentioned in update 2."),
      ("fir", "No published update mentions that prospect."),
    ] {
      expect ada.send(team.pin(prospect)) fails e and e.message == reason
    }

    ada.send(team.pin("acme"))
  })
}

test "an adviser has one pin, which a screen that's behind can't move or take back" {
  play(() => {
    team = tidewater()
    ada = team.add_adviser("ada")
    team.publish_three()
    ada.send(team.pin("acme"))
    expect ada.send(team.pin("birch")) fails e and e.message.contains("from another screen")
    ada.send(team.pin("birch", replacing: "acme"))
    expect ada.send(Server.pins.take_back(team.id, "acme")) fails e and e.message.contains("moved")
    expect team.pinned() == ["ada: birch"]
    ada.send(Server.pins.take_back(team.id, "birch"))
    team.publish([("Elm", :won)])
  })
}

test "nobody else can pin or unpin, and removing an adviser doesn't remove their pin" {
  play(() => {
    team = tidewater()
    (ada, ben) = (team.add_adviser("ada"), team.add_adviser("ben"))
    team.publish_three()
    ada.send(team.pin("acme"))
    unpinning = Server.pins.take_back(team.id, "acme")
    expect team.founder.send(team.pin("birch")) fails e and e.kind is :forbidden
    expect joined("sam").send(team.pin("birch")) fails e and e.kind is :not_found
    expect team.founder.send(unpinning) fails e and e.kind is :forbidden
    expect ben.send(unpinning) fails e and e.kind is :invalid

    team.founder.send(Server.advisers.remove(team.id, team.id_of("ada")))
    expect team.publish([("Elm", :won)]) fails e and e.message.ends_with("leaves out Acme.")
    team.publish([("Acme", :lost)])
    expect team.pinned().is_empty()
  })
}

test "however many advisers come and go, each can pin, and one update can answer them all" {
  set_time_limit(5m)
  play(() => {
    team = tidewater()
    names = List.filled_by(201, at => Name("p{at}"))
    for some_names in names.chunks(200) {
      team.publish(some_names.map(name => (name, Mark.warmer)))
    }

    for _ in 0..2 { team.publish([("Elm", :warmer)]) }
    for at in 0..200 {
      if at % 50 == 0 { wait(24h) }
      adviser = team.add_adviser("guest{at}")
      adviser.send(team.pin(names[at]))
      adviser.send(Server.advisers.leave(team.id))
    }

    wait(24h)
    expect team.invite("ivy") fails e and e.message.starts_with("Publish an update first.")
    team.publish(names[..200].map(name => (name, Mark.lost)))
    team.add_adviser("ivy").send(team.pin("p200"))
    expect team.pinned() == ["ivy: p200"]
  })
}

// Only an earlier release could have let so many advisers in.
test "a full company takes no new pin, but one can still be moved" {
  var db = rules.sample()
  for at in 1..200 { rules.pin(edit db, "left{at}", "acme") }
  expect put(backend.fake_user("ben"), edit db, "co", "birch", none, "") fails calls.CallError(e)
    and e.message.contains("already has 200 pins")
  put(backend.fake_user("ada"), edit db, "co", "birch", "acme", "")
  expect db.pins.get(("co", "ada"))?.prospect == "birch"
}

// ## On the page

fn press_on_chart(tab: BrowserTab, label: Str) { tab.click(css(".chart [aria-label='{label}']")) }

test "an adviser pins a prospect, moves the pin and takes it back, while the founder watches"
    with test_tabs {
  play(() => {
    team = tidewater()
    team.publish_three()
    (ada, fay) =
      (team.add_adviser("ada").open_tab("/c/{team.id}"), team.founder.open_tab("/c/{team.id}"))
    expect ada.count(css(".chart button")) == 2 and fay.count(css(".chart button")) == 0

    ada.click(css(".missing button"))
    ada.type("Your question (optional)", "Any word?")
    ada.click("Pin for the next update")
    expect ada.is_visible("You asked: Any word?") and ada.count(css("dialog")) == 0
    expect becomes_true(15s, () => fay.is_visible("ada asked: Any word?"))

    press_on_chart(ada, "Pin Birch")
    expect ada.is_visible("You have one pin, so this takes it off Acme.")
    ada.click("Pin for the next update")
    expect ada.texts(css("#trail-2 .pinned")) == ["Pinned by ada"]
      and team.pinned() == ["ada: birch"]

    press_on_chart(ada, "Unpin Birch")
    ada.click("Take it off")
    expect ada.count(css(".pinned")) == 0 and team.pinned().is_empty()
  })
}

test "an adviser whose pin is overtaken by the answer is told so" with test_tabs {
  play(() => {
    team = tidewater()
    team.publish_three()
    ada = team.add_adviser("ada").open_tab("/c/{team.id}")
    press_on_chart(ada, "Pin Acme")
    ada.set_network(:late_request(1s))
    ada.click("Pin for the next update")
    team.publish([("Acme", :lost)])
    expect becomes_true(15s, () => ada.is_visible("Acme isn't missing. It was lost in update 4."))
    expect team.pinned().is_empty()
  })
}

test "a dialog that was left open doesn't wipe out the question asked from another screen"
    with test_tabs {
  play(() => {
    team = tidewater()
    team.publish_three()
    ada = team.add_adviser("ada")
    tab = ada.open_tab("/c/{team.id}")
    press_on_chart(tab, "Pin Acme")
    ada.send(team.pin("acme", "Did they ever reply?"))
    wait(5s)
    tab.click("Pin for the next update")
    expect team.desk().contents.asks.map(ask => ask.question) == ["Did they ever reply?"]
  })
}

test "a dialog only takes off the pin that the adviser had when they opened it" with test_tabs {
  play(() => {
    team = tidewater()
    team.publish_three()
    team.publish([("Elm", :warmer)])  // Now Dune has vanished too.
    ada = team.add_adviser("ada")
    at_first = each(none, some(Text("birch")))
    if at_first is some(prospect) { ada.send(team.pin(prospect)) }
    tab = ada.open_tab("/c/{team.id}")
    press_on_chart(tab, "Pin Acme")

    ada.send(team.pin(each("acme", "dune"), "Any word?", replacing: at_first))
    placed = team.desk().contents.asks
    wait(each(0s, 5s))
    tab.click("Pin for the next update")
    expect team.desk().contents.asks == placed
    expect tab.has_text(css("dialog"), "You've placed your pin from another screen")
  })
}

test "a question of over 240 characters is refused beside its field" with test_tabs {
  play(() => {
    team = tidewater()
    team.publish_three()
    ada = team.add_adviser("ada").open_tab("/c/{team.id}")
    press_on_chart(ada, "Pin Acme")
    question = "Your question (optional)"
    ada.type(question, "x".repeat(241))
    ada.click("Pin for the next update")
    expect ada.texts(css(".field-error")) == ["Keep the question to 240 characters."]
    expect ada.attribute(question, "aria-invalid") == "true" and team.pinned().is_empty()

    ada.type(question, "x".repeat(240))
    ada.click("Pin for the next update")
    expect team.pinned() == ["ada: acme"]
  })
}
