// Reviewing the draft and publishing it.
import tasks
import test_tabs { css }
import server/scenarios { becomes_true, kill, start }
import ./helpers { add_line, founded, tidewater }
import ./main { play }
import ./shown { Wording }
import ./updates

with scenarios

test "an empty draft isn't published, nor one twice, nor by an adviser" {
  play(() => {
    team = tidewater()
    expect team.publish([]) fails e and e.message == "Write at least one line before you publish."
    team.write("Acme", :warmer)
    first = team.review()
    expect team.add_adviser("ada").send(first) fails e and e.kind is :forbidden
    team.founder.send(first)
    team.write("Acme", :warmer)
    expect team.founder.send(first) fails e and e.message == "Update 1 has already been published."
  })
}

test "publishing is refused until every pinned prospect is mentioned, and then frees the pins" {
  play(() => {
    team = tidewater()
    team.publish_three()
    for (name, prospect) in [("ada", "acme"), ("ben", "birch"), ("cy", "acme")] {
      team.add_adviser(name).send(team.pin(prospect))
    }

    expect team.publish([("Acme Inc", :won)]) fails e
      and e.message.ends_with("leaves out Acme, Birch.")
    expect team.publish([("ACME", :lost)]) fails e and e.message.ends_with("leaves out Birch.")
    team.publish([("Birch", :unchanged)])
    expect team.pinned().is_empty() and team.desk().lines.is_empty()
    expect team.desk().contents.number == 5
  })
}

test "one company's pins neither hold up another's update nor go with it" {
  play(() => {
    team = tidewater()
    other = founded("Ebb", team.founder)
    team.publish_three()
    team.add_adviser("ada").send(team.pin("acme"))
    other.publish([("Fir", :warmer)])
    expect team.pinned() == ["ada: acme"] and other.desk().contents.number == 2
  })
}

test "nothing is published that the founder hasn't reviewed, whether a line or a question" {
  play(() => {
    team = tidewater()
    team.publish_three()
    team.write("Acme", :cooler)
    reviewed = team.review()
    if each(true, false) {
      team.write("Fir", :warmer)
    } else {
      team.add_adviser("ada").send(team.pin("acme", "Did they ever reply?"))
    }

    expect team.founder.send(reviewed) fails e and e.message.contains("review it again")
  })
}

test "a pin that races an update either holds it up, or waits for the next" {
  play(() => {
    team = tidewater()
    ada = team.add_adviser("ada")
    team.publish_three()
    team.write("Elm", :won)
    sent = [(team.founder, team.review()), (ada, team.pin("acme"))]
    replies = simulate(only: [], () => tasks.map_index(2, i => sent[i].0.post_call(sent[i].1)))
    is_published = replies[0].status() == 200
    expect team.desk().contents.number == if is_published { 5 } else { 4 }
    expect is_published or replies[0].contains("leaves out Acme")
    expect team.pinned() == ["ada: acme"]
  })
}

test "an update is published once and whole, even if the server crashes or its disk fails" {
  play(() => {
    team = tidewater()
    team.publish_three()
    team.add_adviser("ada").send(team.pin("acme"))
    team.write("Acme", :lost)
    (same_call, reviewed) = (team.founder.with_header("idempotency-key", "fourth"), team.review())
    _ = simulate(() => same_call.post_call(reviewed))
    same_call.send(reviewed)
    expect team.desk().contents == Contents { number: 5, wordings: [], asks: [] }
  })
}

test "the updates, the pins and the draft outlast a restart" {
  play(() => {
    team = tidewater()
    team.publish_three()
    team.add_adviser("ada").send(team.pin("acme", "Any word?"))
    team.write("Fir", :warmer)
    before = team.desk()
    kill()
    start([])
    expect team.desk() == before
  })
}

test "a pin can be answered under the name that's shown, however odd that is" {
  play(() => {
    team = tidewater()
    ada = team.add_adviser("ada")
    team.publish([
      (each("a\u{200b}b", " İpek\u{a0}\tLtd ", "Cafe\u{200d}\u{301}", "ΟΔΟΣ"), :warmer),
    ])
    for _ in 0..2 { team.publish([("Elm", :warmer)]) }
    missing = team.desk().left_out[0]
    ada.send(team.pin(missing.key))
    team.publish([(missing.name, :lost)])
    expect team.pinned().is_empty() and team.desk().left_out.size == 2
  })
}

test "when two screens publish while a third adds a line, no line is lost or goes out unreviewed" {
  play(() => {
    team = tidewater()
    team.write("Acme", :warmer)
    fir = Wording { name: "Fir", mark: :won, news: "They signed." }
    sent = [team.review(), team.review(), Server.drafts.add_line(team.id, fir)]
    replies = simulate(only: [], () => tasks.map_index(3, i => team.founder.post_call(sent[i])))
    published = team.founder.send(Server.updates.one(team.id, none))
    expect replies[..2].count(reply => reply.status() == 200) == (published?.number else 0)
    expect published is none or published?.lines.map(line => line.name_key) == some(["acme"])
    left = team.desk().lines.map(line => line.name_key).join(" ")
    expect left == if published is none { "acme fir" } else { "fir" }
  })
}

// ## On the page

test "the review says who is about to vanish, and a lost reply doesn't publish twice"
    with test_tabs {
  play(() => {
    team = tidewater()
    team.publish_three()
    team.write("Acme", :won)
    team.write("Fir", :warmer)
    tab = team.open_draft()
    tab.click("Review and publish")
    expect tab.texts(css("dialog h3")) == ["Acme", "Fir"]
    expect tab.is_visible("50% of the good news comes from brand-new names (1 of 2 lines).")
    expect tab.is_visible("With this update, Dune will have vanished.")

    tab.set_network(each(:ok, :lost_reply(1)))
    tab.click("Publish update 4")
    expect becomes_true(45s, () => tab.is_visible("Update 4"))
    tab.click("Draft")
    expect tab.is_visible("Draft of update 5") and tab.is_disabled("Review and publish")
  })
}

test "the review says when a line has been typed but not added" with test_tabs {
  play(() => {
    team = tidewater()
    team.write("Acme", :warmer)
    tab = team.open_draft()
    warning = "You've begun a line that you haven't added to the draft, so it isn't in this update."
    tab.type(each("Prospect", "What happened"), "Birch")
    tab.click("Review and publish")
    expect tab.is_visible(warning)

    tab.click("Back to the draft")
    add_line(tab, "Birch", "Won", "Signed.")
    tab.click("Review and publish")
    expect tab.texts(css("dialog h3")) == ["Acme", "Birch"] and not tab.is_visible(warning)
  })
}

test "a pin that arrives during the review holds the update up until it's answered" with test_tabs {
  play(() => {
    team = tidewater()
    ada = team.add_adviser("ada")
    team.publish_three()
    team.write("Elm", :won)
    tab = team.open_draft()
    tab.click("Review and publish")
    ada.send(team.pin("acme"))
    tab.click("Publish update 4")
    expect tab.has_text(css("dialog"), "It leaves out Acme.")

    tab.click("Back to the draft")
    expect tab.is_visible("You can't publish until you say what happened to Acme.")
    expect tab.is_disabled("Review and publish")
    tab.click("Write about Acme")
    add_line(tab, mark: "Lost", news: "Their champion left.")
    tab.click("Review and publish")
    tab.click("Publish update 4")
    expect tab.texts(css(".update h3")) == ["Elm", "Acme"]
  })
}
