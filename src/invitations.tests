// Inviting an adviser, and what becomes of the invitation. See also invitation_limits.tests,
// send_again.tests and, for spellings, addresses.tests.
import test_tabs { css, open_blank_tab }
import server/scenarios { becomes_true, day, wait }
import ./account { joined }
import ./advisers
import ./companies
import ./helpers { tidewater }
import ./main { play }

with scenarios

test "an invitation waits for its address to join, whatever its capitals, and works once" {
  play(() => {
    team = tidewater()
    team.invite("ADA")
    (ada, sam) = (joined("Ada"), joined("sam"))
    expect sam.send(Server.invitations.received()).is_empty()
    expect sam.send(Server.invitations.accept(team.id)) fails e and e.kind is :not_found

    expect ada.send(Server.invitations.received()).map(it => it.company) == ["Tidewater"]
    expect ada.send(Server.advisers.roster(team.id)) fails e and e.kind is :not_found
    ada.send(Server.invitations.accept(team.id))
    expect ada.send(Server.companies.mine()).size == 1

    team.founder.send(Server.advisers.remove(team.id, team.id_of("Ada")))
    expect ada.send(Server.invitations.accept(team.id)) fails e and e.kind is :not_found
    expect ada.send(Server.companies.mine()).is_empty()
  })
}

test "whoever comes second to an invitation is told that it has gone" {
  play(() => {
    (team, ivy) = (tidewater(), joined("ivy"))
    team.invite("ivy")
    team.withdraw("ivy")
    expect ivy.send(Server.invitations.accept(team.id)) fails e and e.message.contains("withdrawn")

    _ = team.add_adviser("ada")
    expect team.withdraw("ada") fails e and e.message.contains("already been answered")
  })
}

// ## On the page

test "a founder invites three people, of whom one accepts, one declines and one is withdrawn"
    with test_tabs {
  play(() => {
    team = tidewater()
    (ada, ben) = (joined("ada").open_tab("/"), joined("ben").open_tab("/"))
    fay = team.open_advisers()
    for name in ["ada", "ben", "ivy"] {
      fay.type("Their email", "{name}@example.com")
      fay.click("Invite")
    }

    fay.click("Withdraw ivy@example.com")
    expect fay.texts(css(".invited strong")) == ["ada@example.com", "ben@example.com"]
    expect becomes_true(15s, () => ben.is_visible("fay has invited you to advise Tidewater"))
    ada.click("Accept Tidewater")
    ben.click("Decline Tidewater")
    expect ada.is_visible("You advise fay") and ben.count(css(".company, .invitation")) == 0
    expect becomes_true(15s, () => fay.count(css(".invited")) == 0)
    expect fay.texts(css(".adviser small")) == ["ada@example.com · Since Mar 1, 2027"]
  })
}

test "each waiting invitation shows the founder its date, in their time zone, as a Since does"
    with test_tabs {
  play(() => {
    team = tidewater()
    team.invite("ivy")
    wait(day * 2)
    ada = team.add_adviser("ada").open_tab("/c/{team.id}/advisers")
    team.invite("ben")
    (zone, first, second) = each(("UTC", "Mar 1", "Mar 3"), ("Pacific/Honolulu", "Feb 28", "Mar 2"))
    open_blank_tab(browser: "laptop").set_time_zone(zone)
    fay = team.founder.open_tab("/c/{team.id}/advisers", browser: "laptop")
    expect fay.texts(css(".list small")) == [
      "ada@example.com · Since {second}, 2027",
      "Hasn't answered yet · Last sent {second}, 2027",
      "Hasn't answered yet · Last sent {first}, 2027",
    ]

    ada.reload()
    expect ada.texts(css(".list small")) == ["Since Mar 3, 2027"]
  })
}
