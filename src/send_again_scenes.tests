// The "Send again" button, on the Advisers screen.
import test_tabs { BrowserTab, css }
import server/scenarios { becomes_true, checkpoint, day, kill, start, wait }
import ./account { joined }
import ./companies
import ./helpers { Team, mails_to, tidewater }
import ./invitations
import ./main { play }

with scenarios, test_tabs

fn rows(tab: BrowserTab) -> List<Text> { tab.texts(css(".invited strong, .invited .date")) }

test "an invitation that's sent again has today's date, and is still the one invitation" {
  play(() => {
    (team, since) = (tidewater(), checkpoint())
    for name in ["ada", "bo"] { team.invite(name) }
    wait(day * 7)
    fay = team.open_advisers()
    expect rows(fay)
      == ["ada@example.com", "Last sent Mar 1, 2027", "bo@example.com", "Last sent Mar 1, 2027"]
    fay.click("Send again to ada@example.com")
    expect fay.is_visible("Sent again to ada@example.com.")
    after = rows(fay)
    expect after
      == ["ada@example.com", "Last sent Mar 8, 2027", "bo@example.com", "Last sent Mar 1, 2027"]
    expect mails_to("ada", since) == 2 and mails_to("bo", since) == 1

    kill()
    start([])
    fay.reload()
    expect rows(fay) == after and mails_to("ada", since) == 2 and mails_to("bo", since) == 1

    ada = joined("ada").open_tab("/")
    expect ada.count(css(".invitation")) == 1
    ada.click("Accept Tidewater")
    expect becomes_true(15s, () => fay.texts(css(".list strong")) == ["ada", "bo@example.com"])
    expect fay.texts(css(".list button")) == ["Remove", "Send again", "Withdraw"]
    expect not fay.is_visible("Send again to ada@example.com")
    ada.visit("/c/{team.id}/advisers")
    expect ada.texts(css(".list strong")) == ["ada"] and not ada.received_text().contains("bo@")
  })
}

test "a screen that hasn't heard of an answer or a withdrawal is told of it, and sends nothing" {
  play(() => {
    (team, ada, bo) = (tidewater(), joined("ada"), joined("bo"))
    for name in ["ada", "bo", "cy"] { team.invite(name) }
    wait(1m)
    (fay, since) = (team.open_advisers(), checkpoint())
    fay.set_network(:offline)
    ada.send(Server.invitations.accept(team.id))
    bo.send(Server.invitations.decline(team.id))
    team.withdraw("cy")

    name = each("ada", "bo", "cy")
    expect fay.count(css(".invited")) == 3
    fay.click("Send again to {name}@example.com")
    fay.set_network(:ok)
    told = "That invitation has already been answered or withdrawn."
    expect becomes_true(15s, () => fay.is_visible(told))
    expect not fay.screen().contains("Sent again") and rows(fay).is_empty()
    expect mails_to(name, since) == 0 and ada.send(Server.companies.mine()).size == 1
  })
}

test "a screen that hasn't heard of a newer mail is told of it, and can then send another" {
  play(() => {
    team = tidewater()
    team.invite("ada")
    wait(day)
    (fay, since) = (team.open_advisers(), checkpoint())
    fay.set_network(:offline)
    team.send_again("ada")
    fay.click("Send again to ada@example.com")
    fay.set_network(:ok)
    told = "You've sent them an invitation since this screen was drawn, so no other was sent."
    expect becomes_true(15s, () => fay.is_visible(told))
    expect rows(fay) == ["ada@example.com", "Last sent Mar 2, 2027"] and mails_to("ada", since) == 1
    fay.click("Send again to ada@example.com")
    expect fay.is_visible("Sent again to ada@example.com.") and mails_to("ada", since) == 2
  })
}

test "a double click sends one mail, whatever the network does" {
  play(() => {
    (team, since) = (tidewater(), checkpoint())
    team.invite("ada")
    wait(day)
    fay = team.open_advisers()
    fay.set_network(each(:ok, :lost_request(1), :lost_reply(1), :late_reply(2s), :repeat(5s)))
    fay.double_click("Send again to ada@example.com")
    expect becomes_true(45s, () => fay.is_visible("Sent again to ada@example.com."))
    expect mails_to("ada", since) == 2 and not fay.screen().contains("no other was sent")
  })
}

test "a press that would be a fourth invitation says how long to wait, and the date stays" {
  play(() => {
    (team, since) = (tidewater(), checkpoint())
    team.invite("ada")
    for _ in 0..2 { team.send_again("ada") }
    wait(day)
    fay = team.open_advisers()
    fay.click("Send again to ada@example.com")
    expect fay.is_visible(
      "You've invited them 3 times in the last 30 days. You can invite them again in 29 days."
    )
    expect fay.count(css(".field-error")) == 0 and not fay.screen().contains("Sent again")
    expect rows(fay) == ["ada@example.com", "Last sent Mar 1, 2027"] and mails_to("ada", since) == 3
  })
}

test "the longest address fits a phone, with its date, both buttons and the news that it was sent" {
  play(() => {
    team = tidewater()
    address = "m".repeat(64) + "@" + ("w".repeat(60) + ".").repeat(3) + "museum"
    team.invite_at(address)
    fay = team.open_advisers()
    width = each(320, 390)
    fay.resize(width, 800)
    fay.click("Send again to {address}")
    for part in ["html", ".invited", ".invited small", ".toasts", ".toasts *"] {
      expect not fay.overflows_horizontally(css(part))
    }

    boxes = fay.bounding_boxes(css(".invited strong, .invited .date, .invited button"))
    expect boxes.size == 4 and boxes.all(box => box.x >= 0.0 and box.x + box.width <= F64(width))
    expect boxes[2].y == boxes[3].y and not boxes[2].overlaps(boxes[3])
    expect fay.is_visible("Sent again to {address}.")
  })
}
