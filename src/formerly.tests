// Renaming and joining prospects, by the calls that the page would make.
import calls { Edit, Seen }
import tasks
import server/scenarios
import ../share/words { Name }
import ./companies
import ./drafts
import ./helpers { Team, founded, tidewater }
import ./main { play }
import ./prospects
import ./shown { Wording }
import ./story { GoodNews }
import ./updates

with scenarios

const already_there = "The draft already has a line about them. Edit that one."

// The field that the line is refused beside, and the reason.
fn refusal(team: Team, name: Name, formerly: Name) -> Text {
  team.write_formerly(name, formerly) catch e { return "{e.field else ""}: {e.message}" }
  "It was taken."
}

fn shared(number: Int) -> Text {
  "formerly: Update {number} has a line about each of them, so they can't be joined."
}

test "a former name has to be published, and can't have shared an update with the line's" {
  play(() => {
    team = tidewater()
    _ = team.split_vantage()
    expect refusal(team, "Birch", "Vantage") == shared(2)
    team.write("Nobody", :warmer)
    expect refusal(team, "Vantage", "Nobody") == "formerly: No published prospect has that name."

    other = founded("Ebb", team.founder)
    other.publish([("Alder", :warmer), ("Cedar", :warmer)])
    other.write_formerly("Beech", "Alder")
    other.publish([])
    expect refusal(other, "Beech", "Cedar") == shared(1)
    expect refusal(other, "Cedar", "Beech") == shared(1)
  })
}

test "no other line of the draft may be about either prospect" {
  play(() => {
    team = tidewater()
    _ = team.split_vantage()
    team.write("Vantage Pharma", :warmer)
    expect refusal(team, "Vantage", "Vantage Pharma") == "formerly: {already_there}"
    team.founder.send(Server.drafts.remove_line(team.id, Seen.of(team.desk().lines[0].wording)))
    team.write_formerly("Vantage", "Vantage Pharma")
    expect team.write("Vantage Pharma", :warmer) fails e and e.message == already_there
    expect refusal(team, "VP Ltd", "Vantage Pharma") == "formerly: {already_there}"
    expect refusal(team, "VP Ltd", "Vantage") == "formerly: {already_there}"
    expect team.desk().left_out.map(it => it.name) == ["Birch"]
    expect team.desk().lines[0].asks.map(it => it.question) == ["Still alive?"]
  })
}

test "a line with a former name keeps its own as typed, which is checked as a new name is" {
  play(() => {
    team = tidewater()
    _ = team.split_vantage()
    expect refusal(team, "Van\u{202e}tage", "Vantage Pharma")
      .starts_with("name: That name has a hidden")
    expect refusal(team, "\u{3164}", "Vantage Pharma") == "name: Enter a name."
    team.write_formerly("VANTAGE", " vantage  pharma")
    joining = team.desk().lines[0].wording
    expect joining.name == "VANTAGE" and joining.formerly == "Vantage Pharma"

    clearing = Edit.of(joining, Wording { ..joining, formerly: none })
    expect team.founder.send(Server.drafts.change_line(team.id, "vantage", clearing)).name
      == "Vantage"
  })
}

test "a prospect is one row under each name and spelling in turn, and each update keeps its own" {
  play(() => {
    team = tidewater()
    team.publish([("Acem", :warmer)])
    for (name, formerly) in respellings {
      team.write_formerly(name, formerly)
      expect team.desk().good_news == GoodNews { total: 1, from_new_names: 0 }
      team.publish([])
      expect team.founder.send(Server.prospects.list(team.id)).map(it => it.name) == [name]
    }

    sent = [1, 2, 3, 4].filter_map(number => team.founder.send(Server.updates.one(team.id, number)))
    expect sent.map(it => it.lines[0].wording.name) == ["Acem", "Acme", "ACME", "Acem"]
    expect sent.map(it => it.good_news.from_new_names) == [1, 0, 0, 0]
    expect refusal(team, "Acem", "Acme")
      == "formerly: That would change nothing, since they're already called Acem."
  })
}

const respellings: List<(Name, Name)> = [("Acme", "Acem"), ("ACME", "Acme"), ("Acem", "ACME")]

test "after a join, each name means the one prospect, in a line and in a pin" {
  play(() => {
    team = tidewater()
    ada = team.split_vantage()
    team.write_formerly("Vantage", "vantage pharma", :won)
    team.publish([])
    team.write("vantage pharma", :warmer)
    expect team.desk().contents.wordings.map(it => (it.name, it.formerly)) == [("Vantage", none)]
    expect team.write("Vantage", :warmer) fails e and e.message == already_there
    for _ in 0..3 { team.publish([("Birch", :unchanged)]) }
    rows = ada.send(Server.prospects.list(team.id))
    expect rows.filter(it => it.standing is :vanished_warming).map(it => it.name) == ["Vantage"]

    ada.send(team.pin(each("vantage", "vantage pharma"), "And now?"))
    expect ada.send(Server.companies.one(team.id)).pinned.map(it => it.name) == ["Vantage"]
    expect team.publish([]) fails e and e.message.ends_with("leaves out Vantage.")
    team.publish([("Vantage Pharma", :lost)])
    answer = ada.send(Server.updates.one(team.id, 8))?.lines else []
    expect answer.map(it => (it.wording.name, it.asks[0].question)) == [("Vantage", "And now?")]
    expect team.pinned().is_empty()
  })
}

test "one line answers the pins on both of the prospects that it joins" {
  play(() => {
    team = tidewater()
    (ada, bo) = (team.add_adviser("ada"), team.add_adviser("bo"))
    team.publish([("Elm", :warmer), ("Birch", :unchanged)])
    team.publish([("Elm Ltd", :cooler), ("Birch", :unchanged)])
    for _ in 0..2 { team.publish([("Birch", :unchanged)]) }
    ada.send(team.pin("elm", "Any word?"))
    bo.send(team.pin("elm ltd", "Who are they?"))
    team.write_formerly("Elm", "Elm Ltd", :lost)
    team.publish([])

    lines = ada.send(Server.updates.one(team.id, 5))?.lines else []
    expect lines.size == 1 and team.pinned().is_empty()
    expect lines[0].asks.map(it => it.question).sorted() == ["Any word?", "Who are they?"]
    history = ada.send(Server.prospects.history(team.id, 1))
    expect history.today.name == "Elm"
    expect history.entries.map(it => (it.update, it.silence_before, it.asks.size))
      == [(1, 0, 0), (2, 0, 0), (5, 2, 2)]
  })
}

test "only the founder gives a former name, and it means nothing to another company" {
  play(() => {
    team = tidewater()
    ada = team.split_vantage()
    expect Team { ..team, founder: ada }.write_formerly("Vantage", "Vantage Pharma") fails e
      and e.kind is :forbidden
    other = founded("Ebb", ada)
    expect refusal(other, "Fir", "Birch") == "formerly: No published prospect has that name."

    other.publish([("Vantage Pharma", :warmer)])
    other.write_formerly("Vantage", "Vantage Pharma")
    other.publish([])
    expect ada.send(Server.prospects.list(team.id)).map(it => (it.name, it.other_names))
      == [("Vantage Pharma", ""), ("Birch", ""), ("Vantage", "")]
  })
}

test "a review doesn't cover a former name that's added or changed after it" {
  play(() => {
    team = tidewater()
    team.publish([("Acme", :warmer), ("Birch", :warmer)])
    was = Wording { name: "Cole", mark: :won, news: "Signed.", formerly: each(none, some("Acme")) }
    team.founder.send(Server.drafts.add_line(team.id, was))
    reviewed = team.review()
    change = Edit.of(was, Wording { ..was, formerly: "Birch" })
    _ = team.founder.send(Server.drafts.change_line(team.id, "cole", change))
    expect team.founder.send(reviewed) fails e and e.message.contains("review it again")
  })
}

test "when several screens each write about one prospect at once, just one line is taken" {
  play(() => {
    team = tidewater()
    _ = team.split_vantage()
    plain = Wording { name: "Vantage Pharma", mark: :won, news: "They signed." }
    sent = [
      plain,
      Wording { ..plain, name: "Vantage", formerly: "Vantage Pharma" },
      Wording { ..plain, name: "VP Ltd", formerly: "Vantage Pharma" },
    ].map(wording => Server.drafts.add_line(team.id, wording))
    replies = simulate(only: [], () => tasks.map_index(3, i => team.founder.post_call(sent[i])))
    expect replies.count(reply => reply.contains(already_there)) == 2
    expect team.desk().lines.size == 1
    team.publish([])
    expect team.pinned().is_empty()
  })
}
