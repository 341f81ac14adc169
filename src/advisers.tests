import test_tabs { css }
import server/scenarios { becomes_true }
import ./helpers { tidewater }
import ./invitations
import ./main { play }

with scenarios, test_tabs

test "an adviser sees no addresses, and can't invite or remove anyone" {
  play(() => {
    team = tidewater()
    (ada, _) = (team.add_adviser("ada"), team.add_adviser("ben"))
    team.invite("ivy")
    roster = ada.send(Server.advisers.roster(team.id))
    expect roster.advisers.map(it => it.name) == ["ada", "ben"]
    expect roster.advisers.all(it => it.email is none) and roster.invited.is_empty()
    for call in [
      Server.invitations.send(team.id, "sam@example.com"),
      team.withdrawing("ivy"),
      Server.advisers.remove(team.id, team.id_of("ben")),
    ] {
      expect ada.send(call) fails e and e.message == "That's only for the company's founder."
    }

    expect team.founder.send(Server.advisers.leave(team.id)) fails e and e.kind is :forbidden
  })
}

test "an adviser who is removed loses the screen that they have open" {
  play(() => {
    team = tidewater()
    ada = team.add_adviser("ada").open_tab("/c/{team.id}/advisers")
    fay = team.open_advisers()
    expect fay.is_visible("Invite") and not ada.is_visible("Invite")
    fay.click("Remove ada")
    fay.click(css("dialog button", text: "Remove"))
    expect becomes_true(15s, () => ada.has_text(css("h1"), "you aren't one of its advisers"))
  })
}

test "an adviser leaves" {
  play(() => {
    team = tidewater()
    ada = team.add_adviser("ada").open_tab("/c/{team.id}/advisers")
    ada.click("Stop advising")
    ada.click("Leave")
    expect ada.address() == "/" and ada.count(css(".company")) == 0
  })
}

test "on a phone, no row's address or date is cut off, however long the address is" {
  name = each(Text("ada"), "m".repeat(48), "w".repeat(64))
  play(() => {
    team = tidewater()
    _ = team.add_adviser(name)
    team.invite("ivy")
    fay = team.open_advisers()
    expect fay.texts(css(".adviser small")) == ["{name}@example.com · Since Mar 1, 2027"]
    for width in [390, 320] {
      fay.resize(width, 800)
      expect not fay.overflows_horizontally(css(".list small"))
      expect not fay.overflows_horizontally(css("html"))
      expect fay.bounding_boxes(css(".list :is(small, button)"))
        .all(box => box.x >= 0.0 and box.x + box.width <= F64(width))
    }
  })
}
