// Sending an invitation again. invitation_limits.tests has how that's counted.
import calls { Edit }
import tasks
import test_tabs { css }
import server/scenarios { becomes_true, checkpoint, day, kill, last_as_reply, start, wait }
import ./account { joined }
import ./advisers
import ./companies
import ./helpers { invited_rows, mails_to, tidewater }
import ./invitations
import ./main { play }

with scenarios

const gone = "That invitation has already been answered or withdrawn."

const overtaken =
  "You've sent them an invitation since this screen was drawn, so no other was sent."

test "the mail has the company's name as it is today, and typing the address is still refused" {
  play(() => {
    (team, since) = (tidewater(), checkpoint())
    team.invite("ada")
    wait(1m)
    _ = team.founder.send(Server.companies.rename(team.id, Edit.of("Tidewater", "Tidewater Labs")))
    team.send_again("ada")
    expect team.invite("ADA") fails e and e.message == "You've already invited them."
    expect mails_to("ada", since) == 2 and since.outgoing_calls("MAIL").size == 2
    expect last_as_reply(since.outgoing_calls("MAIL")).header("subject")
      == "fay has invited you to advise Tidewater Labs"
  })
}

test "an invitation that was answered or withdrawn isn't sent again, or brought back" {
  play(() => {
    (team, ada, bo) = (tidewater(), joined("ada"), joined("bo"))
    names: List<Text> = ["ada", "bo", "cy"]
    for name in names { team.invite(name) }
    presses = names.map(name => team.sending_again(name))
    ada.send(Server.invitations.accept(team.id))
    bo.send(Server.invitations.decline(team.id))
    team.withdraw("cy")
    wait(1m)

    since = checkpoint()
    for press in presses {
      expect team.founder.send(press) fails e and e.message == gone
    }

    expect names.all(name => mails_to(name, since) == 0) and team.invited().is_empty()
    expect ada.send(Server.companies.mine()).size == 1
  })
}

test "a row that's behind sends nothing, if it was sent again or its address was invited afresh" {
  play(() => {
    team = tidewater()
    team.invite("ada")
    press = team.sending_again("ada")
    wait(day)
    if each(true, false) {
      team.send_again("ada")
    } else {
      team.withdraw("ada")
      team.invite("ada")
    }

    wait(day)
    since = checkpoint()
    expect team.founder.send(press) fails e and e.message == overtaken
    expect mails_to("ada", since) == 0 and team.dates() == ["ada@example.com 2027-03-02"]
  })
}

test "nobody but the founder can send an invitation again, or see its date" {
  play(() => {
    team = tidewater()
    (ada, bo, gus) = (team.add_adviser("ada"), joined("bo"), joined("gus"))
    _ = gus.send(Server.companies.start("Gusts"))
    team.invite("bo")
    wait(day)
    (press, since) = (team.sending_again("bo"), checkpoint())
    expect ada.send(press) fails e and e.kind is :forbidden
    expect ada.send(Server.advisers.roster(team.id)).invited.is_empty()
    for outsider in [bo, gus] {
      expect outsider.send(press) fails e and e.kind is :not_found
      expect outsider.send(Server.advisers.roster(team.id)) fails e and e.kind is :not_found
    }

    expect mails_to("bo", since) == 0 and team.dates() == ["bo@example.com 2027-03-01"]
  })
}

test "of five presses on one row at once, one sends a mail" {
  play(() => {
    team = tidewater()
    team.invite("ada")
    wait(day)
    (press, since) = (team.sending_again("ada"), checkpoint())
    replies = simulate(only: [], () => tasks.map_index(5, _ => team.founder.post_call(press)))
    expect replies.count(reply => reply.status() == 200) == 1
    expect replies.count(reply => reply.contains(overtaken)) == 4
    expect mails_to("ada", since) == 1
  })
}

test "a press that races an answer or a withdrawal leaves no invitation" {
  play(() => {
    (team, ada) = (tidewater(), joined("ada"))
    team.invite("ada")
    wait(day)
    ending = each(
      (ada, Server.invitations.accept(team.id)),
      (ada, Server.invitations.decline(team.id)),
      (team.founder, team.withdrawing("ada")),
    )
    racers = [(team.founder, team.sending_again("ada")), ending]
    replies = simulate(only: [], () => tasks.map_index(2, i => racers[i].0.post_call(racers[i].1)))
    expect replies[0].status() == 200 or replies[0].contains(gone)
    expect replies[1].status() == 200 and team.invited().is_empty()
  })
}

// ## On the page

test "an invitation that's sent again has today's date, and is still the one invitation"
    with test_tabs {
  play(() => {
    (team, since) = (tidewater(), checkpoint())
    for name in ["ada", "bo"] { team.invite(name) }
    wait(day * 7)
    fay = team.open_advisers()
    expect invited_rows(fay)
      == ["ada@example.com", "Last sent Mar 1, 2027", "bo@example.com", "Last sent Mar 1, 2027"]
    fay.click("Send again to ada@example.com")
    expect fay.is_visible("Sent again to ada@example.com.")
    after = invited_rows(fay)
    expect after
      == ["ada@example.com", "Last sent Mar 8, 2027", "bo@example.com", "Last sent Mar 1, 2027"]
    expect mails_to("ada", since) == 2 and mails_to("bo", since) == 1

    kill()
    start([])
    fay.reload()
    expect invited_rows(fay) == after and mails_to("ada", since) == 2 and mails_to("bo", since) == 1

    ada = joined("ada").open_tab("/")
    expect ada.count(css(".invitation")) == 1
    ada.click("Accept Tidewater")
    expect becomes_true(15s, () => fay.texts(css(".list strong")) == ["ada", "bo@example.com"])
    expect fay.texts(css(".list button")) == ["Remove", "Send again", "Withdraw"]
    expect not fay.is_visible("Send again to ada@example.com")
    ada.visit("/c/{team.id}/advisers")
    expect ada.texts(css(".list strong")) == ["ada"] and not ada.received_text().contains("bo@")
  })
}

test "a screen that hasn't heard of an answer or a withdrawal is told of it, and sends nothing"
    with test_tabs {
  play(() => {
    (team, ada, bo) = (tidewater(), joined("ada"), joined("bo"))
    for name in ["ada", "bo", "cy"] { team.invite(name) }
    wait(1m)
    (fay, since) = (team.open_advisers(), checkpoint())
    fay.set_network(:offline)
    ada.send(Server.invitations.accept(team.id))
    bo.send(Server.invitations.decline(team.id))
    team.withdraw("cy")

    name = each("ada", "bo", "cy")
    expect fay.count(css(".invited")) == 3
    fay.click("Send again to {name}@example.com")
    fay.set_network(:ok)
    expect becomes_true(15s, () => fay.is_visible(gone))
    expect not fay.screen().contains("Sent again") and invited_rows(fay).is_empty()
    expect mails_to(name, since) == 0 and ada.send(Server.companies.mine()).size == 1
  })
}

test "a screen that hasn't heard of a newer mail is told of it, and can then send another"
    with test_tabs {
  play(() => {
    team = tidewater()
    team.invite("ada")
    wait(day)
    (fay, since) = (team.open_advisers(), checkpoint())
    fay.set_network(:offline)
    team.send_again("ada")
    fay.click("Send again to ada@example.com")
    fay.set_network(:ok)
    expect becomes_true(15s, () => fay.is_visible(overtaken))
    expect invited_rows(fay) == ["ada@example.com", "Last sent Mar 2, 2027"]
      and mails_to("ada", since) == 1
    fay.click("Send again to ada@example.com")
    expect fay.is_visible("Sent again to ada@example.com.") and mails_to("ada", since) == 2
  })
}

test "a double click sends one mail, whatever the network does" with test_tabs {
  play(() => {
    (team, since) = (tidewater(), checkpoint())
    team.invite("ada")
    wait(day)
    fay = team.open_advisers()
    fay.set_network(each(:ok, :lost_request(1), :lost_reply(1), :late_reply(2s), :repeat(5s)))
    fay.double_click("Send again to ada@example.com")
    expect becomes_true(45s, () => fay.is_visible("Sent again to ada@example.com."))
    expect mails_to("ada", since) == 2 and not fay.screen().contains("no other was sent")
  })
}

test "the longest address fits a phone, with its date, both buttons and the news that it was sent"
    with test_tabs {
  play(() => {
    team = tidewater()
    address = "m".repeat(64) + "@" + ("w".repeat(60) + ".").repeat(3) + "museum"
    team.invite_at(address)
    fay = team.open_advisers()
    width = each(320, 390)
    fay.resize(width, 800)
    fay.click("Send again to {address}")
    for part in ["html", ".invited", ".invited small", ".toasts", ".toasts *"] {
      expect not fay.overflows_horizontally(css(part))
    }

    boxes = fay.bounding_boxes(css(".invited strong, .invited .date, .invited button"))
    expect boxes.size == 4 and boxes.all(box => box.x >= 0.0 and box.x + box.width <= F64(width))
    expect boxes[2].y == boxes[3].y and not boxes[2].overlaps(boxes[3])
    expect fay.is_visible("Sent again to {address}.")
  })
}
