// The limits on invitations, whether they're new or sent again: three to an address in 30 days,
// 50 in a day, and the room in a company. invitations_model.tests has a model of the first.
import calls
import tasks
import test_tabs { css }
import server/backend
import server/saved_state
import server/scenarios { checkpoint, day, kill, start, wait }
import ./account { joined, signed_in }
import ./advisers
import ./companies
import ./helpers { Team, founded, invited_rows, mails_to, tidewater }
import ./invitations
import ./main { play }
import ./rules

with scenarios

fn expect_told_to_wait(team: Team, name: Str, time: Str) {
  expect team.invite(name) fails e
    and e.field == "email"
    and e.message
      == "You've invited them 3 times in the last 30 days. You can invite them again in {time}."
}

fn invite_and_withdraw(team: Team, name: Str) {
  team.invite(name)
  team.withdraw(name)
}

// ## Three to an address

test "someone who declines three times gets no fourth invitation, even after a restart" {
  play(() => {
    (team, ada) = (tidewater(), joined("ada"))
    since = checkpoint()
    for count in 1..=3 {
      team.invite("ada")
      expect mails_to("ada", since) == count
      ada.send(Server.invitations.decline(team.id))
    }

    expect_told_to_wait(team, "ADA", "30 days")
    expect mails_to("ada", since) == 3 and ada.send(Server.invitations.received()).is_empty()
    kill()
    start([])
    expect_told_to_wait(team, "ada", "30 days")
  })
}

test "withdrawn invitations count in all of their founder's companies, and for nobody else" {
  play(() => {
    (team, gus) = (tidewater(), joined("gus"))
    second = founded("Ebb", team.founder)
    for _ in 0..3 { invite_and_withdraw(team, "sam") }
    expect_told_to_wait(team, "sam", "30 days")
    expect_told_to_wait(second, "sam", "30 days")
    team.invite("ben")
    founded("Gusts", gus).invite("sam")
  })
}

test "each invitation stops counting when it's 30 days old, and a refused one never counts" {
  play(() => {
    (team, _) = (tidewater(), joined("ada"))
    for pause in [day * 10, day * 10, day * 10 - 1h] {
      team.invite("ada")
      signed_in("ada").send(Server.invitations.decline(team.id))
      wait(pause)
    }

    expect_told_to_wait(team, "ada", "1 day")
    fay = Team { ..team, founder: signed_in("fay") }  // A session only lasts for 30 days.
    wait(1h)
    fay.invite("ada")
    signed_in("ada").send(Server.invitations.decline(team.id))
    expect_told_to_wait(fay, "ada", "10 days")
  })
}

test "an invitation that was accepted counts too" {
  play(() => {
    team = tidewater()
    ada = team.add_adviser("ada")
    ada.send(Server.advisers.leave(team.id))
    team.invite("ada")
    ada.send(Server.invitations.accept(team.id))
    team.founder.send(Server.advisers.remove(team.id, team.id_of("ada")))
    invite_and_withdraw(team, "ada")
    expect_told_to_wait(team, "ada", "30 days")
  })
}

test "trying again while an invitation waits doesn't count" {
  play(() => {
    team = tidewater()
    for _ in 0..3 {
      team.invite("ada")
      for _ in 0..5 {
        expect team.invite("ada") fails e and e.message == "You've already invited them."
      }

      team.withdraw("ada")
    }

    expect_told_to_wait(team, "ada", "30 days")
  })
}

test "of five companies that invite one address at once, three get through" {
  play(() => {
    (fay, since) = (joined("fay"), checkpoint())
    ids = List.filled_by(5, _ => fay.send(Server.companies.start("Ebb")))
    replies = simulate(only: [], () => {
      tasks.map_index(5, i => fay.post_call(Server.invitations.send(ids[i], "sam@example.com")))
    })

    expect replies.count(reply => reply.status() == 200) == 3
    expect replies.count(reply => reply.contains("again in 30 days")) == 2
    expect mails_to("sam", since) == 3
  })
}

test "an invitation counts once, even if the server crashes or its disk fails" {
  play(() => {
    team = tidewater()
    same_call = team.founder.with_header("idempotency-key", "first")
    inviting = Server.invitations.send(team.id, "sam@example.com")
    _ = simulate(() => same_call.post_call(inviting))
    same_call.send(inviting)
    team.withdraw("sam")
    for _ in 0..2 { invite_and_withdraw(team, "sam") }
    expect_told_to_wait(team, "sam", "30 days")
  })
}

test "a fourth invitation is refused beside the address, which stays" with test_tabs {
  play(() => {
    team = tidewater()
    fay = team.open_advisers()
    for count in 1..=4 {
      fay.type("Their email", "ivy@example.com")
      fay.click("Invite")
      if count < 4 { fay.click("Withdraw ivy@example.com") }
    }

    expect fay.texts(css(".field-error"))
      == ["You've invited them 3 times in the last 30 days. You can invite them again in 30 days."]
    expect fay.attribute("Their email", "aria-invalid") == "true"
    expect fay.value("Their email") == "ivy@example.com" and fay.count(css(".invited")) == 0
  })
}

test "sending again is one of the three invitations to an address in 30 days" {
  play(() => {
    (team, since) = (tidewater(), checkpoint())
    team.invite("ada")
    for _ in 0..2 {
      wait(day)
      team.send_again("ada")
    }

    wait(day)
    refusal =
      "You've invited them 3 times in the last 30 days. You can invite them again in 27 days."
    expect team.send_again("ada") fails e and e.message == refusal and e.field is none
    expect team.dates() == ["ada@example.com 2027-03-03"]
    team.withdraw("ada")
    expect team.invite("ada") fails e and e.message == refusal
    expect mails_to("ada", since) == 3
  })
}

test "sending again counts once, even if the server crashes or its disk fails" {
  play(() => {
    team = tidewater()
    team.invite("ada")
    wait(day + 6h)  // A fault can set the clock back, and the days left are rounded up.
    same_call = team.founder.with_header("idempotency-key", "first")
    press = team.sending_again("ada")
    _ = simulate(() => same_call.post_call(press))
    same_call.send(press)
    expect team.dates() == ["ada@example.com 2027-03-02"]
    team.send_again("ada")
    expect team.send_again("ada") fails e and e.message.contains("again in 29 days")
  })
}

test "a press that would be a fourth invitation says how long to wait, and the date stays"
    with test_tabs {
  play(() => {
    (team, since) = (tidewater(), checkpoint())
    team.invite("ada")
    for _ in 0..2 { team.send_again("ada") }
    wait(day)
    fay = team.open_advisers()
    fay.click("Send again to ada@example.com")
    expect fay.is_visible(
      "You've invited them 3 times in the last 30 days. You can invite them again in 29 days."
    )
    expect fay.count(css(".field-error")) == 0 and not fay.screen().contains("Sent again")
    expect invited_rows(fay) == ["ada@example.com", "Last sent Mar 1, 2027"]
      and mails_to("ada", since) == 3
  })
}

// ## Fifty in a day

test "withdrawing an invitation doesn't get round the daily limit" {
  play(() => {
    team = tidewater()
    for number in 0..50 { invite_and_withdraw(team, "guest{number}") }
    wait(23h)
    expect team.invite("ivy") fails e and e.message.contains("try again tomorrow")
    wait(1h)
    team.invite("ivy")
  })
}

test "a refusal by either limit doesn't count toward the other" {
  play(() => {
    team = tidewater()
    for _ in 0..3 { invite_and_withdraw(team, "ada") }
    for _ in 0..5 { expect_told_to_wait(team, "ada", "30 days") }
    for number in 0..47 { invite_and_withdraw(team, "guest{number}") }
    for _ in 0..5 {
      expect team.invite("ivy") fails e and e.message.contains("try again tomorrow")
    }

    expect_told_to_wait(team, "ada", "30 days")  // Tomorrow would be too soon.
    wait(day)
    for _ in 0..3 { invite_and_withdraw(team, "ivy") }
    expect_told_to_wait(team, "ada", "29 days")
  })
}

test "sending again is one of the day's 50 invitations, and a refusal counts for nothing" {
  play(() => {
    (team, since) = (tidewater(), checkpoint())
    for number in 1..=49 { team.invite("guest{number}") }
    team.send_again("guest1")
    wait(23h)
    rows = team.invited()
    expect team.invite("ivy") fails e and e.message.contains("try again tomorrow")
    for _ in 0..3 {
      expect team.send_again("guest2") fails e and e.message.contains("try again tomorrow")
    }

    expect mails_to("guest2", since) == 1 and team.invited() == rows
    wait(1h)
    for _ in 0..2 { team.send_again("guest2") }
    expect mails_to("guest2", since) == 3
  })
}

// ## Room in the company

test "a founder can't invite themselves, or anyone twice, or more than there's room for" {
  play(() => {
    team = tidewater()
    _ = team.add_adviser("ada")
    for number in 2..=50 { team.invite("guest{number}") }
    expect team.invite("fay") fails e and e.message == "You can't advise your own company."
    expect team.invite("ada") fails e and e.message == "They already advise you."
    expect team.invite("guest2") fails e and e.message == "You've already invited them."
    expect team.invite("guest51") fails e and e.message.contains("only room for 50")
  })
}

test "an invitation can be sent again when the company is full, and takes no more room" {
  play(() => {
    team = tidewater()
    for number in 1..=50 { team.invite("guest{number}") }
    wait(day * 7)
    since = checkpoint()
    team.send_again("guest1")
    expect mails_to("guest1", since) == 1 and team.invited().size == 50
    expect team.invite("guest51") fails e and e.message.contains("only room for 50")
  })
}

test "there's always room for a pin from each adviser, and from everyone who's invited" {
  var db = rules.sample()  // Ada, Ben and Ivy need three places, and Ada's pin is in one of them.
  left_behind = each(196, 197)
  for at in 0..left_behind { rules.pin(edit db, "left{at}", "acme") }
  (fay, now) = (backend.fake_user("fay"), Moment.epoch())
  var tx = saved_state.fake_tx("fay", now)
  invitations.send(fay, now, edit db, edit tx, "co", "sam@example.com") catch calls.CallError(e) {
    expect e.message.starts_with("Publish an update first.")
  }

  expect db.invitations.has(("co", "sam@example.com")) == (left_behind == 196)
}
