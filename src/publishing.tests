import tasks
import server/scenarios { kill, start }
import ./helpers { Team, founded, tidewater }
import ./main { play }
import ./shown { Wording }
import ./updates

with scenarios

test "an empty draft isn't published, nor one twice, nor by an adviser" {
  play(() => {
    team = tidewater()
    expect team.publish([]) fails e and e.message == "Write at least one line before you publish."
    team.write("Acme", :warmer)
    first = team.review()
    expect team.add_adviser("ada").send(first) fails e and e.kind is :forbidden
    team.founder.send(first)
    team.write("Acme", :warmer)
    expect team.founder.send(first) fails e and e.message == "Update 1 has already been published."
  })
}

test "publishing is refused until every pinned prospect is mentioned, and then frees the pins" {
  play(() => {
    team = tidewater()
    team.publish_three()
    for (name, prospect) in [("ada", "acme"), ("ben", "birch"), ("cy", "acme")] {
      team.add_adviser(name).send(team.pin(prospect))
    }

    expect team.publish([("Acme Inc", :won)]) fails e
      and e.message.ends_with("leaves out Acme, Birch.")
    expect team.publish([("ACME", :lost)]) fails e and e.message.ends_with("leaves out Birch.")
    team.publish([("Birch", :unchanged)])
    expect team.pinned().is_empty() and team.desk().lines.is_empty()
    expect team.desk().contents.number == 5
  })
}

test "one company's pins neither hold up another's update nor go with it" {
  play(() => {
    team = tidewater()
    other = founded("Ebb", team.founder)
    team.publish_three()
    team.add_adviser("ada").send(team.pin("acme"))
    other.publish([("Fir", :warmer)])
    expect team.pinned() == ["ada: acme"] and other.desk().contents.number == 2
  })
}

test "nothing is published that the founder hasn't reviewed, whether a line or a question" {
  play(() => {
    team = tidewater()
    team.publish_three()
    team.write("Acme", :cooler)
    reviewed = team.review()
    if each(true, false) {
      team.write("Fir", :warmer)
    } else {
      team.add_adviser("ada").send(team.pin("acme", "Did they ever reply?"))
    }

    expect team.founder.send(reviewed) fails e and e.message.contains("review it again")
  })
}

test "a pin that races an update either holds it up, or waits for the next" {
  play(() => {
    team = tidewater()
    ada = team.add_adviser("ada")
    team.publish_three()
    team.write("Elm", :won)
    sent = [(team.founder, team.review()), (ada, team.pin("acme"))]
    replies = simulate(only: [], () => tasks.map_index(2, i => sent[i].0.post_call(sent[i].1)))
    is_published = replies[0].status() == 200
    expect team.desk().contents.number == if is_published { 5 } else { 4 }
    expect is_published or replies[0].contains("leaves out Acme")
    expect team.pinned() == ["ada: acme"]
  })
}

test "an update is published once and whole, even if the server crashes or its disk fails" {
  play(() => {
    team = tidewater()
    team.publish_three()
    team.add_adviser("ada").send(team.pin("acme"))
    team.write("Acme", :lost)
    (same_call, reviewed) = (team.founder.with_header("idempotency-key", "fourth"), team.review())
    _ = simulate(() => same_call.post_call(reviewed))
    same_call.send(reviewed)
    expect team.desk().contents == Contents { number: 5, wordings: [], asks: [] }
  })
}

test "the updates, the pins and the draft outlast a restart" {
  play(() => {
    team = tidewater()
    team.publish_three()
    team.add_adviser("ada").send(team.pin("acme", "Any word?"))
    team.write("Fir", :warmer)
    before = team.desk()
    kill()
    start([])
    expect team.desk() == before
  })
}

test "a pin can be answered under the name that's shown, however odd that is" {
  play(() => {
    team = tidewater()
    ada = team.add_adviser("ada")
    team.publish([
      (each("a\u{200b}b", " İpek\u{a0}\tLtd ", "Cafe\u{200d}\u{301}", "ΟΔΟΣ"), :warmer),
    ])
    for _ in 0..2 { team.publish([("Elm", :warmer)]) }
    missing = team.desk().left_out[0]
    ada.send(team.pin(missing.key))
    team.publish([(missing.name, :lost)])
    expect team.pinned().is_empty() and team.desk().left_out.size == 2
  })
}

test "when two screens publish while a third adds a line, no line is lost or goes out unreviewed" {
  play(() => {
    team = tidewater()
    team.write("Acme", :warmer)
    fir = Wording { name: "Fir", mark: :won, news: "They signed." }
    sent = [team.review(), team.review(), Server.drafts.add_line(team.id, fir)]
    replies = simulate(only: [], () => tasks.map_index(3, i => team.founder.post_call(sent[i])))
    published = team.founder.send(Server.updates.one(team.id, none))
    expect replies[..2].count(reply => reply.status() == 200) == (published?.number else 0)
    expect published is none or published?.lines.map(line => line.prospect) == some(["acme"])
    left = team.desk().lines.map(line => line.prospect).join(" ")
    expect left == if published is none { "acme fir" } else { "fir" }
  })
}
