import server/scenarios { Checkpoint, checkpoint, last_as_reply, wait }
import ./advisers
import ./helpers { tidewater }
import ./main { play }
import ./state { Company, Invitation }

fn only_mail(since: Checkpoint, name: Str) -> Text {
  sent = since.outgoing_calls("MAIL {name}@example.com")
  expect sent.size == 1
  last_as_reply(sent).body
}

test "an invitation is mailed" with scenarios {
  play(() => {
    (team, since) = (tidewater(), checkpoint())
    team.invite("ivy")
    wait(1m)
    expect only_mail(since, "ivy").contains("https://app.example")
  })
}

test "a link to each update goes to the advisers, and not to those invited or removed"
    with scenarios {
  play(() => {
    team = tidewater()
    _ = (team.add_adviser("ada"), team.add_adviser("ben"))
    team.invite("ivy")
    team.founder.send(Server.advisers.remove(team.id, team.id_of("ben")))
    wait(1m)

    since = checkpoint()
    team.publish([("Acme", :warmer)])
    wait(1m)
    text = only_mail(since, "ada")
    expect text.contains("https://app.example/c/{team.id}/updates/1") and not text.contains("Acme")
    for name in ["ben", "ivy"] {
      expect since.outgoing_calls("MAIL {name}@example.com").is_empty()
    }
  })
}

test "mail that's still waiting isn't sent once its invitation or its adviser has gone" {
  var db = State {}
  db.companies.put("co", Company { name: "Tidewater", founder_id: "fay" })
  topic = each(Topic.invitation, Topic.update(1, "ada"))
  expect letter_for(db, Notice { company_id: "co", address: "ada@example.com", topic }, "/") is none
}

test "an invitation's mail that was queued under an earlier spelling is still sent" {
  var db = State {}
  db.companies.put("co", Company { name: "Tidewater", founder_id: "fay" })
  db.invitations.put(("co", "ada@example.com"), Invitation { sent_at: Moment.epoch() })
  notice = Notice { company_id: "co", address: "Ada@example.com", topic: :invitation }
  expect letter_for(db, notice, "/") is not none
}
