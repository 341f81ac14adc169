import test_tabs { css, open_tab }
import server/scenarios
import ./account { join_by_form, joined }
import ./helpers { tidewater }
import ./main { play }

with scenarios

test "someone joins and starts a company, which only they see" with test_tabs {
  play(() => {
    tab = open_tab("/")
    join_by_form(tab, "fay", "fay@example.com", mailbox: "fay@example.com")
    tab.type("Company name", " ")
    tab.click("Start a company")
    expect tab.is_visible("Enter a name of up to 80 characters.")
    tab.type("Company name", "Tidewater")
    tab.click("Start a company")
    tab.visit("/")
    expect tab.texts(css(".company h2")) == ["Tidewater"]
    expect joined("sam").send(Server.companies.mine()).is_empty()
  })
}

test "only the founder can rename the company" with test_tabs {
  play(() => {
    team = tidewater()
    (ada, tab) = (team.add_adviser("ada"), team.open_advisers())
    tab.type("Company name", "Ebb")
    tab.click("Rename")
    expect ada.send(Server.companies.one(team.id)).name == "Ebb"
    expect ada.send(Server.companies.rename(team.id, Edit.of("Ebb", "Mine"))) fails e
      and e.kind is :forbidden
  })
}
