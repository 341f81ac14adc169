import test_tabs { css, open_blank_tab }
import server/scenarios { becomes_true, day, wait }
import ./account { joined }
import ./helpers { tidewater }
import ./main { play }

with scenarios, test_tabs

test "a founder invites three people, of whom one accepts, one declines and one is withdrawn" {
  play(() => {
    team = tidewater()
    (ada, ben) = (joined("ada").open_tab("/"), joined("ben").open_tab("/"))
    fay = team.open_advisers()
    for name in ["ada", "ben", "ivy"] {
      fay.type("Their email", "{name}@example.com")
      fay.click("Invite")
    }

    fay.click("Withdraw ivy@example.com")
    expect fay.texts(css(".invited strong")) == ["ada@example.com", "ben@example.com"]
    expect becomes_true(15s, () => ben.is_visible("fay has invited you to advise Tidewater"))
    ada.click("Accept Tidewater")
    ben.click("Decline Tidewater")
    expect ada.is_visible("You advise fay") and ben.count(css(".company, .invitation")) == 0
    expect becomes_true(15s, () => fay.count(css(".invited")) == 0)
    expect fay.texts(css(".adviser small")) == ["ada@example.com · Since Mar 1, 2027"]
  })
}

test "each waiting invitation shows the founder its date, in their time zone, as a Since does" {
  play(() => {
    team = tidewater()
    team.invite("ivy")
    wait(day * 2)
    ada = team.add_adviser("ada").open_tab("/c/{team.id}/advisers")
    team.invite("ben")
    (zone, first, second) = each(("UTC", "Mar 1", "Mar 3"), ("Pacific/Honolulu", "Feb 28", "Mar 2"))
    open_blank_tab(browser: "laptop").set_time_zone(zone)
    fay = team.founder.open_tab("/c/{team.id}/advisers", browser: "laptop")
    expect fay.texts(css(".list small")) == [
      "ada@example.com · Since {second}, 2027",
      "Hasn't answered yet · Last sent {second}, 2027",
      "Hasn't answered yet · Last sent {first}, 2027",
    ]

    ada.reload()
    expect ada.texts(css(".list small")) == ["Since Mar 3, 2027"]
  })
}

test "a fourth invitation is refused beside the address, which stays" {
  play(() => {
    team = tidewater()
    fay = team.open_advisers()
    for count in 1..=4 {
      fay.type("Their email", "ivy@example.com")
      fay.click("Invite")
      if count < 4 { fay.click("Withdraw ivy@example.com") }
    }

    expect fay.texts(css(".field-error"))
      == ["You've invited them 3 times in the last 30 days. You can invite them again in 30 days."]
    expect fay.attribute("Their email", "aria-invalid") == "true"
    expect fay.value("Their email") == "ivy@example.com" and fay.count(css(".invited")) == 0
  })
}

test "an adviser who is removed loses the screen that they have open" {
  play(() => {
    team = tidewater()
    ada = team.add_adviser("ada").open_tab("/c/{team.id}/advisers")
    fay = team.open_advisers()
    expect fay.is_visible("Invite") and not ada.is_visible("Invite")
    fay.click("Remove ada")
    fay.click(css("dialog button", text: "Remove"))
    expect becomes_true(15s, () => ada.has_text(css("h1"), "you aren't one of its advisers"))
  })
}

test "an adviser leaves" {
  play(() => {
    team = tidewater()
    ada = team.add_adviser("ada").open_tab("/c/{team.id}/advisers")
    ada.click("Stop advising")
    ada.click("Leave")
    expect ada.address() == "/" and ada.count(css(".company")) == 0
  })
}

test "on a phone, no row's address or date is cut off, however long the address is" {
  name = each(Text("ada"), "m".repeat(48), "w".repeat(64))
  play(() => {
    team = tidewater()
    _ = team.add_adviser(name)
    team.invite("ivy")
    fay = team.open_advisers()
    expect fay.texts(css(".adviser small")) == ["{name}@example.com · Since Mar 1, 2027"]
    for width in [390, 320] {
      fay.resize(width, 800)
      expect not fay.overflows_horizontally(css(".list small"))
      expect not fay.overflows_horizontally(css("html"))
      expect fay.bounding_boxes(css(".list :is(small, button)"))
        .all(box => box.x >= 0.0 and box.x + box.width <= F64(width))
    }
  })
}
