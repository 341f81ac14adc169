import server/scenarios { wait }
import ./account { joined }
import ./advisers
import ./helpers { tidewater }
import ./main { play }

with scenarios

test "only a vanished prospect can be pinned, however much time passes or what the draft says" {
  play(() => {
    team = tidewater()
    ada = team.add_adviser("ada")
    team.publish_three()
    team.write("Fir", :warmer)
    team.write("Acme", :won)
    wait(24h * 21)
    for (prospect, reason) in [
      ("cole", "Cole isn't missing. It was won in update 1."),
      ("dune", "Dune isn't missing. It was mentioned in update 2."),
      ("fir", "No published update mentions that prospect."),
    ] {
      expect ada.send(team.pin(prospect)) fails e and e.message == reason
    }

    ada.send(team.pin("acme"))
  })
}

test "an adviser has one pin, which a screen that's behind can't move or take back" {
  play(() => {
    team = tidewater()
    ada = team.add_adviser("ada")
    team.publish_three()
    ada.send(team.pin("acme"))
    expect ada.send(team.pin("birch")) fails e and e.message.contains("from another screen")
    ada.send(team.pin("birch", replacing: "acme"))
    expect ada.send(Server.pins.take_back(team.id, "acme")) fails e and e.message.contains("moved")
    expect team.pinned() == ["ada: birch"]
    ada.send(Server.pins.take_back(team.id, "birch"))
    team.publish([("Elm", :won)])
  })
}

test "nobody else can pin or unpin, and removing an adviser doesn't remove their pin" {
  play(() => {
    team = tidewater()
    (ada, ben) = (team.add_adviser("ada"), team.add_adviser("ben"))
    team.publish_three()
    ada.send(team.pin("acme"))
    unpinning = Server.pins.take_back(team.id, "acme")
    expect team.founder.send(team.pin("birch")) fails e and e.kind is :forbidden
    expect joined("sam").send(team.pin("birch")) fails e and e.kind is :not_found
    expect team.founder.send(unpinning) fails e and e.kind is :forbidden
    expect ben.send(unpinning) fails e and e.kind is :invalid

    team.founder.send(Server.advisers.remove(team.id, team.id_of("ada")))
    expect team.publish([("Elm", :won)]) fails e and e.message.ends_with("leaves out Acme.")
    team.publish([("Acme", :lost)])
    expect team.pinned().is_empty()
  })
}
