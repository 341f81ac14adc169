import tasks
import server/scenarios { checkpoint, day, kill, start, wait }
import ./account { joined, signed_in }
import ./advisers
import ./companies
import ./helpers { Team, founded, mails_to, tidewater }
import ./main { play }
import ./rules

with scenarios

test "an invitation waits for its address to join, whatever its capitals, and works once" {
  play(() => {
    team = tidewater()
    team.invite("ADA")
    (ada, sam) = (joined("Ada"), joined("sam"))
    expect sam.send(Server.invitations.received()).is_empty()
    expect sam.send(Server.invitations.accept(team.id)) fails e and e.kind is :not_found

    expect ada.send(Server.invitations.received()).map(it => it.company) == ["Tidewater"]
    expect ada.send(Server.advisers.roster(team.id)) fails e and e.kind is :not_found
    ada.send(Server.invitations.accept(team.id))
    expect ada.send(Server.companies.mine()).size == 1

    team.founder.send(Server.advisers.remove(team.id, team.id_of("Ada")))
    expect ada.send(Server.invitations.accept(team.id)) fails e and e.kind is :not_found
    expect ada.send(Server.companies.mine()).is_empty()
  })
}

test "whoever comes second to an invitation is told that it has gone" {
  play(() => {
    (team, ivy) = (tidewater(), joined("ivy"))
    team.invite("ivy")
    team.withdraw("ivy")
    expect ivy.send(Server.invitations.accept(team.id)) fails e and e.message.contains("withdrawn")

    _ = team.add_adviser("ada")
    expect team.withdraw("ada") fails e and e.message.contains("already been answered")
  })
}

test "a founder can't invite themselves, or anyone twice, or more than there's room for" {
  play(() => {
    team = tidewater()
    _ = team.add_adviser("ada")
    for number in 2..=50 { team.invite("guest{number}") }
    expect team.invite("fay") fails e and e.message == "You can't advise your own company."
    expect team.invite("ada") fails e and e.message == "They already advise you."
    expect team.invite("guest2") fails e and e.message == "You've already invited them."
    expect team.invite("guest51") fails e and e.message.contains("only room for 50")
  })
}

test "withdrawing an invitation doesn't get round the daily limit" {
  play(() => {
    team = tidewater()
    for number in 0..50 { invite_and_withdraw(team, "guest{number}") }
    wait(23h)
    expect team.invite("ivy") fails e and e.message.contains("try again tomorrow")
    wait(1h)
    team.invite("ivy")
  })
}

fn expect_told_to_wait(team: Team, name: Str, time: Str) {
  expect team.invite(name) fails e
    and e.field == "email"
    and e.message
      == "You've invited them 3 times in the last 30 days. You can invite them again in {time}."
}

fn invite_and_withdraw(team: Team, name: Str) {
  team.invite(name)
  team.withdraw(name)
}

test "someone who declines three times gets no fourth invitation, even after a restart" {
  play(() => {
    (team, ada) = (tidewater(), joined("ada"))
    since = checkpoint()
    for count in 1..=3 {
      team.invite("ada")
      expect mails_to("ada", since) == count
      ada.send(Server.invitations.decline(team.id))
    }

    expect_told_to_wait(team, "ADA", "30 days")
    expect mails_to("ada", since) == 3 and ada.send(Server.invitations.received()).is_empty()
    kill()
    start([])
    expect_told_to_wait(team, "ada", "30 days")
  })
}

test "withdrawn invitations count in all of their founder's companies, and for nobody else" {
  play(() => {
    (team, gus) = (tidewater(), joined("gus"))
    second = founded("Ebb", team.founder)
    for _ in 0..3 { invite_and_withdraw(team, "sam") }
    expect_told_to_wait(team, "sam", "30 days")
    expect_told_to_wait(second, "sam", "30 days")
    team.invite("ben")
    founded("Gusts", gus).invite("sam")
  })
}

test "each invitation stops counting when it's 30 days old, and a refused one never counts" {
  play(() => {
    (team, _) = (tidewater(), joined("ada"))
    for pause in [day * 10, day * 10, day * 10 - 1h] {
      team.invite("ada")
      signed_in("ada").send(Server.invitations.decline(team.id))
      wait(pause)
    }

    expect_told_to_wait(team, "ada", "1 day")
    fay = Team { ..team, founder: signed_in("fay") }  // A session only lasts for 30 days.
    wait(1h)
    fay.invite("ada")
    signed_in("ada").send(Server.invitations.decline(team.id))
    expect_told_to_wait(fay, "ada", "10 days")
  })
}

test "an invitation that was accepted counts too" {
  play(() => {
    team = tidewater()
    ada = team.add_adviser("ada")
    ada.send(Server.advisers.leave(team.id))
    team.invite("ada")
    ada.send(Server.invitations.accept(team.id))
    team.founder.send(Server.advisers.remove(team.id, team.id_of("ada")))
    invite_and_withdraw(team, "ada")
    expect_told_to_wait(team, "ada", "30 days")
  })
}

test "trying again while an invitation waits doesn't count" {
  play(() => {
    team = tidewater()
    for _ in 0..3 {
      team.invite("ada")
      for _ in 0..5 {
        expect team.invite("ada") fails e and e.message == "You've already invited them."
      }

      team.withdraw("ada")
    }

    expect_told_to_wait(team, "ada", "30 days")
  })
}

test "a refusal by either limit doesn't count toward the other" {
  play(() => {
    team = tidewater()
    for _ in 0..3 { invite_and_withdraw(team, "ada") }
    for _ in 0..5 { expect_told_to_wait(team, "ada", "30 days") }
    for number in 0..47 { invite_and_withdraw(team, "guest{number}") }
    for _ in 0..5 {
      expect team.invite("ivy") fails e and e.message.contains("try again tomorrow")
    }

    expect_told_to_wait(team, "ada", "30 days")  // Tomorrow would be too soon.
    wait(day)
    for _ in 0..3 { invite_and_withdraw(team, "ivy") }
    expect_told_to_wait(team, "ada", "29 days")
  })
}

test "of five companies that invite one address at once, three get through" {
  play(() => {
    (fay, since) = (joined("fay"), checkpoint())
    ids = List.filled_by(5, _ => fay.send(Server.companies.start("Ebb")))
    replies = simulate(only: [], () => {
      tasks.map_index(5, i => fay.post_call(Server.invitations.send(ids[i], "sam@example.com")))
    })

    expect replies.count(reply => reply.status() == 200) == 3
    expect replies.count(reply => reply.contains("again in 30 days")) == 2
    expect mails_to("sam", since) == 3
  })
}

test "an invitation counts once, even if the server crashes or its disk fails" {
  play(() => {
    team = tidewater()
    same_call = team.founder.with_header("idempotency-key", "first")
    inviting = Server.invitations.send(team.id, "sam@example.com")
    _ = simulate(() => same_call.post_call(inviting))
    same_call.send(inviting)
    team.withdraw("sam")
    for _ in 0..2 { invite_and_withdraw(team, "sam") }
    expect_told_to_wait(team, "sam", "30 days")
  })
}

test "an adviser sees no addresses, and can't invite or remove anyone" {
  play(() => {
    team = tidewater()
    (ada, _) = (team.add_adviser("ada"), team.add_adviser("ben"))
    team.invite("ivy")
    roster = ada.send(Server.advisers.roster(team.id))
    expect roster.advisers.map(it => it.name) == ["ada", "ben"]
    expect roster.advisers.all(it => it.email is none) and roster.invited.is_empty()
    for call in [
      Server.invitations.send(team.id, "sam@example.com"),
      team.withdrawing("ivy"),
      Server.advisers.remove(team.id, team.id_of("ben")),
    ] {
      expect ada.send(call) fails e and e.message == "That's only for the company's founder."
    }

    expect team.founder.send(Server.advisers.leave(team.id)) fails e and e.kind is :forbidden
  })
}

test "there's always room for a pin from each adviser, and from everyone who's invited" {
  var db = rules.sample()  // Ada, Ben and Ivy need three places, and Ada's pin is in one of them.
  left_behind = each(196, 197)
  for at in 0..left_behind { rules.pin(edit db, "left{at}", "acme") }
  founder = access.founder(db, backend.fake_user("fay"), "co")
  expect (refusal(db, founder, "sam@example.com") is none) == (left_behind == 196)
}
