// Sending an invitation again, by the calls that the page would make.
import calls { Edit }
import tasks
import time
import server/scenarios { checkpoint, day, kill, last_as_reply, start, wait }
import ./account { joined }
import ./advisers
import ./companies
import ./helpers { Team, mails_to, tidewater }
import ./invitations
import ./main { play }

with scenarios

const gone = "That invitation has already been answered or withdrawn."

const overtaken =
  "You've sent them an invitation since this screen was drawn, so no other was sent."

fn dates(team: Team) -> List<Text> {
  team.invited().map(it => "{it.address} {time.date(it.sent_at)}")
}

test "the mail has the company's name as it is today, and typing the address is still refused" {
  play(() => {
    (team, since) = (tidewater(), checkpoint())
    team.invite("ada")
    wait(1m)
    _ = team.founder.send(Server.companies.rename(team.id, Edit.of("Tidewater", "Tidewater Labs")))
    team.send_again("ada")
    expect team.invite("ADA") fails e and e.message == "You've already invited them."
    expect mails_to("ada", since) == 2 and since.outgoing_calls("MAIL").size == 2
    expect last_as_reply(since.outgoing_calls("MAIL")).header("subject")
      == "fay has invited you to advise Tidewater Labs"
  })
}

test "an invitation that was answered or withdrawn isn't sent again, or brought back" {
  play(() => {
    (team, ada, bo) = (tidewater(), joined("ada"), joined("bo"))
    names: List<Text> = ["ada", "bo", "cy"]
    for name in names { team.invite(name) }
    presses = names.map(name => team.sending_again(name))
    ada.send(Server.invitations.accept(team.id))
    bo.send(Server.invitations.decline(team.id))
    team.withdraw("cy")
    wait(1m)

    since = checkpoint()
    for press in presses {
      expect team.founder.send(press) fails e and e.message == gone
    }

    expect names.all(name => mails_to(name, since) == 0) and team.invited().is_empty()
    expect ada.send(Server.companies.mine()).size == 1
  })
}

test "a row that's behind sends nothing, if it was sent again or its address was invited afresh" {
  play(() => {
    team = tidewater()
    team.invite("ada")
    press = team.sending_again("ada")
    wait(day)
    if each(true, false) {
      team.send_again("ada")
    } else {
      team.withdraw("ada")
      team.invite("ada")
    }

    wait(day)
    since = checkpoint()
    expect team.founder.send(press) fails e and e.message == overtaken
    expect mails_to("ada", since) == 0 and dates(team) == ["ada@example.com 2027-03-02"]
  })
}

test "an invitation can be sent again when the company is full, and takes no more room" {
  play(() => {
    team = tidewater()
    for number in 1..=50 { team.invite("guest{number}") }
    wait(day * 7)
    since = checkpoint()
    team.send_again("guest1")
    expect mails_to("guest1", since) == 1 and team.invited().size == 50
    expect team.invite("guest51") fails e and e.message.contains("only room for 50")
  })
}

test "nobody but the founder can send an invitation again, or see its date" {
  play(() => {
    team = tidewater()
    (ada, bo, gus) = (team.add_adviser("ada"), joined("bo"), joined("gus"))
    _ = gus.send(Server.companies.start("Gusts"))
    team.invite("bo")
    wait(day)
    (press, since) = (team.sending_again("bo"), checkpoint())
    expect ada.send(press) fails e and e.kind is :forbidden
    expect ada.send(Server.advisers.roster(team.id)).invited.is_empty()
    for outsider in [bo, gus] {
      expect outsider.send(press) fails e and e.kind is :not_found
      expect outsider.send(Server.advisers.roster(team.id)) fails e and e.kind is :not_found
    }

    expect mails_to("bo", since) == 0 and dates(team) == ["bo@example.com 2027-03-01"]
  })
}

test "sending again is one of the three invitations to an address in 30 days" {
  play(() => {
    (team, since) = (tidewater(), checkpoint())
    team.invite("ada")
    for _ in 0..2 {
      wait(day)
      team.send_again("ada")
    }

    wait(day)
    refusal =
      "You've invited them 3 times in the last 30 days. You can invite them again in 27 days."
    expect team.send_again("ada") fails e and e.message == refusal and e.field is none
    expect dates(team) == ["ada@example.com 2027-03-03"]
    team.withdraw("ada")
    expect team.invite("ada") fails e and e.message == refusal
    expect mails_to("ada", since) == 3
  })
}

test "sending again is one of the day's 50 invitations, and a refusal counts for nothing" {
  play(() => {
    (team, since) = (tidewater(), checkpoint())
    for number in 1..=49 { team.invite("guest{number}") }
    team.send_again("guest1")
    wait(23h)
    rows = team.invited()
    expect team.invite("ivy") fails e and e.message.contains("try again tomorrow")
    for _ in 0..3 {
      expect team.send_again("guest2") fails e and e.message.contains("try again tomorrow")
    }

    expect mails_to("guest2", since) == 1 and team.invited() == rows
    wait(1h)
    for _ in 0..2 { team.send_again("guest2") }
    expect mails_to("guest2", since) == 3
  })
}

test "of five presses on one row at once, one sends a mail" {
  play(() => {
    team = tidewater()
    team.invite("ada")
    wait(day)
    (press, since) = (team.sending_again("ada"), checkpoint())
    replies = simulate(only: [], () => tasks.map_index(5, _ => team.founder.post_call(press)))
    expect replies.count(reply => reply.status() == 200) == 1
    expect replies.count(reply => reply.contains(overtaken)) == 4
    expect mails_to("ada", since) == 1
  })
}

test "a press that races an answer or a withdrawal leaves no invitation" {
  play(() => {
    (team, ada) = (tidewater(), joined("ada"))
    team.invite("ada")
    wait(day)
    ending = each(
      (ada, Server.invitations.accept(team.id)),
      (ada, Server.invitations.decline(team.id)),
      (team.founder, team.withdrawing("ada")),
    )
    racers = [(team.founder, team.sending_again("ada")), ending]
    replies = simulate(only: [], () => tasks.map_index(2, i => racers[i].0.post_call(racers[i].1)))
    expect replies[0].status() == 200 or replies[0].contains(gone)
    expect replies[1].status() == 200 and team.invited().is_empty()
  })
}

test "sending again counts once, even if the server crashes or its disk fails" {
  play(() => {
    team = tidewater()
    team.invite("ada")
    wait(day + 6h)  // A fault can set the clock back, and the days left are rounded up.
    same_call = team.founder.with_header("idempotency-key", "first")
    press = team.sending_again("ada")
    _ = simulate(() => same_call.post_call(press))
    same_call.send(press)
    expect dates(team) == ["ada@example.com 2027-03-02"]
    team.send_again("ada")
    expect team.send_again("ada") fails e and e.message.contains("again in 29 days")
  })
}
