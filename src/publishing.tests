import tasks
import server/scenarios { kill, start }
import ./companies
import ./helpers { Team, tidewater }
import ./main { play }

with scenarios

test "an empty draft isn't published, nor one twice, nor by an adviser" {
  play(() => {
    team = tidewater()
    expect team.publish([]) fails e and e.message == "Write at least one line before you publish."
    team.write("Acme", :warmer)
    first = team.review()
    expect team.add_adviser("ada").send(first) fails e and e.kind is :forbidden
    team.founder.send(first)
    team.write("Acme", :warmer)
    expect team.founder.send(first) fails e and e.message == "Update 1 has already been published."
  })
}

test "publishing is refused until every pinned prospect is mentioned, and then frees the pins" {
  play(() => {
    team = tidewater()
    team.publish_three()
    for (name, prospect) in [("ada", "acme"), ("ben", "birch"), ("cy", "acme")] {
      team.add_adviser(name).send(team.pin(prospect))
    }

    expect team.publish([("Acme Inc", :won)]) fails e
      and e.message.ends_with("leaves out Acme, Birch.")
    expect team.publish([("ACME", :lost)]) fails e and e.message.ends_with("leaves out Birch.")
    team.publish([("Birch", :unchanged)])
    expect team.pinned().is_empty() and team.desk().lines.is_empty()
    expect team.desk().contents.number == 5
  })
}

test "one company's pins neither hold up another's update nor go with it" {
  play(() => {
    team = tidewater()
    other = Team { ..team, id: team.founder.send(Server.companies.start("Ebb")) }
    team.publish_three()
    team.add_adviser("ada").send(team.pin("acme"))
    other.publish([("Fir", :warmer)])
    expect team.pinned() == ["ada: acme"] and other.desk().contents.number == 2
  })
}

test "nothing is published that the founder hasn't reviewed, whether a line or a question" {
  play(() => {
    team = tidewater()
    team.publish_three()
    team.write("Acme", :cooler)
    reviewed = team.review()
    if each(true, false) {
      team.write("Fir", :warmer)
    } else {
      team.add_adviser("ada").send(team.pin("acme", "Did they ever reply?"))
    }

    expect team.founder.send(reviewed) fails e and e.message.contains("review it again")
  })
}

test "a pin that races an update either holds it up, or waits for the next" {
  play(() => {
    team = tidewater()
    ada = team.add_adviser("ada")
    team.publish_three()
    team.write("Elm", :won)
    sent = [(team.founder, team.review()), (ada, team.pin("acme"))]
    replies = simulate(only: [], () => tasks.map_index(2, i => sent[i].0.post_call(sent[i].1)))
    is_published = replies[0].status() == 200
    expect team.desk().contents.number == if is_published { 5 } else { 4 }
    expect is_published or replies[0].contains("leaves out Acme")
    expect team.pinned() == ["ada: acme"]
  })
}

test "an update is published once and whole, even if the server crashes or its disk fails" {
  play(() => {
    team = tidewater()
    team.publish_three()
    team.add_adviser("ada").send(team.pin("acme"))
    team.write("Acme", :lost)
    (same_call, reviewed) = (team.founder.with_header("idempotency-key", "fourth"), team.review())
    _ = simulate(() => same_call.post_call(reviewed))
    same_call.send(reviewed)
    expect team.desk().contents == Contents { number: 5, wordings: [], asks: [] }
  })
}

test "the updates, the pins and the draft outlast a restart" {
  play(() => {
    team = tidewater()
    team.publish_three()
    team.add_adviser("ada").send(team.pin("acme", "Any word?"))
    team.write("Fir", :warmer)
    before = team.desk()
    kill()
    start([])
    expect team.desk() == before
  })
}
