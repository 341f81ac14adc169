// Renaming and joining prospects.
import calls { Edit, Seen }
import tasks
import test_tabs { BrowserTab, css }
import server/scenarios { kill, start, wait }
import ../share/words { Name }
import ./companies
import ./drafts
import ./helpers { Team, add_line, founded, tidewater }
import ./main { play }
import ./pins
import ./prospects
import ./shown { Wording }
import ./story { GoodNews }
import ./updates

with scenarios

const already_there = "The draft already has a line about them. Edit that one."

// The field that the line is refused beside, and the reason.
fn refusal(team: Team, name: Name, formerly: Name) -> Text {
  team.write_formerly(name, formerly) catch e { return "{e.field else ""}: {e.message}" }
  "It was taken."
}

fn shared(number: Int) -> Text {
  "formerly: Update {number} has a line about each of them, so they can't be joined."
}

test "a former name has to be published, and can't have shared an update with the line's" {
  play(() => {
    team = tidewater()
    _ = team.split_vantage()
    expect refusal(team, "Birch", "Vantage") == shared(2)
    team.write("Nobody", :warmer)
    expect refusal(team, "Vantage", "Nobody") == "formerly: No published prospect has that name."

    other = founded("Ebb", team.founder)
    other.publish([("Alder", :warmer), ("Cedar", :warmer)])
    other.write_formerly("Beech", "Alder")
    other.publish([])
    expect refusal(other, "Beech", "Cedar") == shared(1)
    expect refusal(other, "Cedar", "Beech") == shared(1)
  })
}

test "no other line of the draft may be about either prospect" {
  play(() => {
    team = tidewater()
    _ = team.split_vantage()
    team.write("Vantage Pharma", :warmer)
    expect refusal(team, "Vantage", "Vantage Pharma") == "formerly: {already_there}"
    team.founder.send(Server.drafts.remove_line(team.id, Seen.of(team.desk().lines[0].wording)))
    team.write_formerly("Vantage", "Vantage Pharma")
    expect team.write("Vantage Pharma", :warmer) fails e and e.message == already_there
    expect refusal(team, "VP Ltd", "Vantage Pharma") == "formerly: {already_there}"
    expect refusal(team, "VP Ltd", "Vantage") == "formerly: {already_there}"
    expect team.desk().left_out.map(it => it.name) == ["Birch"]
    expect team.desk().lines[0].asks.map(it => it.question) == ["Still alive?"]
  })
}

test "a line with a former name keeps its own as typed, which is checked as a new name is" {
  play(() => {
    team = tidewater()
    _ = team.split_vantage()
    expect refusal(team, "Van\u{202e}tage", "Vantage Pharma")
      .starts_with("name: That name has a hidden")
    expect refusal(team, "\u{3164}", "Vantage Pharma") == "name: Enter a name."
    team.write_formerly("VANTAGE", " vantage  pharma")
    joining = team.desk().lines[0].wording
    expect joining.name == "VANTAGE" and joining.formerly == "Vantage Pharma"

    clearing = Edit.of(joining, Wording { ..joining, formerly: none })
    expect team.founder.send(Server.drafts.change_line(team.id, "vantage", clearing)).name
      == "Vantage"
  })
}

test "a prospect is one row under each name and spelling in turn, and each update keeps its own" {
  play(() => {
    team = tidewater()
    team.publish([("Acem", :warmer)])
    for (name, formerly) in respellings {
      team.write_formerly(name, formerly)
      expect team.desk().good_news == GoodNews { total: 1, from_new_names: 0 }
      team.publish([])
      expect team.founder.send(Server.prospects.list(team.id)).map(it => it.name) == [name]
    }

    sent = [1, 2, 3, 4].filter_map(number => team.founder.send(Server.updates.one(team.id, number)))
    expect sent.map(it => it.lines[0].wording.name) == ["Acem", "Acme", "ACME", "Acem"]
    expect sent.map(it => it.good_news.from_new_names) == [1, 0, 0, 0]
    expect refusal(team, "Acem", "Acme")
      == "formerly: That would change nothing, since they're already called Acem."
  })
}

const respellings: List<(Name, Name)> = [("Acme", "Acem"), ("ACME", "Acme"), ("Acem", "ACME")]

test "after a join, each name means the one prospect, in a line and in a pin" {
  play(() => {
    team = tidewater()
    ada = team.split_vantage()
    team.write_formerly("Vantage", "vantage pharma", :won)
    team.publish([])
    team.write("vantage pharma", :warmer)
    expect team.desk().contents.wordings.map(it => (it.name, it.formerly)) == [("Vantage", none)]
    expect team.write("Vantage", :warmer) fails e and e.message == already_there
    for _ in 0..3 { team.publish([("Birch", :unchanged)]) }
    rows = ada.send(Server.prospects.list(team.id))
    expect rows.filter(it => it.standing is :vanished_warming).map(it => it.name) == ["Vantage"]

    ada.send(team.pin(each("vantage", "vantage pharma"), "And now?"))
    expect ada.send(Server.companies.one(team.id)).pinned.map(it => it.name) == ["Vantage"]
    expect team.publish([]) fails e and e.message.ends_with("leaves out Vantage.")
    team.publish([("Vantage Pharma", :lost)])
    answer = ada.send(Server.updates.one(team.id, 8))?.lines else []
    expect answer.map(it => (it.wording.name, it.asks[0].question)) == [("Vantage", "And now?")]
    expect team.pinned().is_empty()
  })
}

test "one line answers the pins on both of the prospects that it joins" {
  play(() => {
    team = tidewater()
    (ada, bo) = (team.add_adviser("ada"), team.add_adviser("bo"))
    team.publish([("Elm", :warmer), ("Birch", :unchanged)])
    team.publish([("Elm Ltd", :cooler), ("Birch", :unchanged)])
    for _ in 0..2 { team.publish([("Birch", :unchanged)]) }
    ada.send(team.pin("elm", "Any word?"))
    bo.send(team.pin("elm ltd", "Who are they?"))
    team.write_formerly("Elm", "Elm Ltd", :lost)
    team.publish([])

    lines = ada.send(Server.updates.one(team.id, 5))?.lines else []
    expect lines.size == 1 and team.pinned().is_empty()
    expect lines[0].asks.map(it => it.question).sorted() == ["Any word?", "Who are they?"]
    history = ada.send(Server.prospects.history(team.id, 1))
    expect history.today.name == "Elm"
    expect history.entries.map(it => (it.update, it.silence_before, it.asks.size))
      == [(1, 0, 0), (2, 0, 0), (5, 2, 2)]
  })
}

test "only the founder gives a former name, and it means nothing to another company" {
  play(() => {
    team = tidewater()
    ada = team.split_vantage()
    expect Team { ..team, founder: ada }.write_formerly("Vantage", "Vantage Pharma") fails e
      and e.kind is :forbidden
    other = founded("Ebb", ada)
    expect refusal(other, "Fir", "Birch") == "formerly: No published prospect has that name."

    other.publish([("Vantage Pharma", :warmer)])
    other.write_formerly("Vantage", "Vantage Pharma")
    other.publish([])
    expect ada.send(Server.prospects.list(team.id)).map(it => (it.name, it.other_names))
      == [("Vantage Pharma", ""), ("Birch", ""), ("Vantage", "")]
  })
}

test "a review doesn't cover a former name that's added or changed after it" {
  play(() => {
    team = tidewater()
    team.publish([("Acme", :warmer), ("Birch", :warmer)])
    was = Wording { name: "Cole", mark: :won, news: "Signed.", formerly: each(none, some("Acme")) }
    team.founder.send(Server.drafts.add_line(team.id, was))
    reviewed = team.review()
    change = Edit.of(was, Wording { ..was, formerly: "Birch" })
    _ = team.founder.send(Server.drafts.change_line(team.id, "cole", change))
    expect team.founder.send(reviewed) fails e and e.message.contains("review it again")
  })
}

test "when several screens each write about one prospect at once, just one line is taken" {
  play(() => {
    team = tidewater()
    _ = team.split_vantage()
    plain = Wording { name: "Vantage Pharma", mark: :won, news: "They signed." }
    sent = [
      plain,
      Wording { ..plain, name: "Vantage", formerly: "Vantage Pharma" },
      Wording { ..plain, name: "VP Ltd", formerly: "Vantage Pharma" },
    ].map(wording => Server.drafts.add_line(team.id, wording))
    replies = simulate(only: [], () => tasks.map_index(3, i => team.founder.post_call(sent[i])))
    expect replies.count(reply => reply.contains(already_there)) == 2
    expect team.desk().lines.size == 1
    team.publish([])
    expect team.pinned().is_empty()
  })
}

// ## On the page

const formerly_field = "Formerly (optional)"

fn draft_names(tab: BrowserTab) -> List<Text> {
  tab.texts(css(".draft-lines h3, .draft-lines .also"))
}

fn edit_formerly(tab: BrowserTab, name: Str, former_name: Str) {
  tab.click("Edit {name}")
  tab.type(css("#edited-line-formerly"), former_name)
  tab.click("Save")
}

test "a former name is suggested as names are, and refused beside its field" with test_tabs {
  play(() => {
    team = tidewater()
    _ = team.split_vantage()
    tab = team.open_draft()
    add_line(tab, "Birch", formerly: "Vantage")
    expect tab.texts(css(".names > :last-child .field-error"))
      == ["Update 2 has a line about each of them, so they can't be joined."]

    tab.type("Prospect", "VP Ltd")
    tab.type(formerly_field, "pharm")
    tab.click(css(".suggestion", text: "Vantage Pharma"))
    tab.click("Add to the draft")
    expect draft_names(tab) == ["VP Ltd", "formerly Vantage Pharma"]
      and tab.value(formerly_field) == ""

    // A line's own prospect is suggested while it's edited, and by any of its names later on.
    tab.click("Edit VP Ltd")
    tab.type(css("#edited-line-formerly"), "pharm")
    expect tab.texts(css(".suggestion")) == ["Vantage Pharma"]
    tab.click("Cancel")
    team.publish([])
    wait(5s)
    tab.type(each("Prospect", formerly_field), "pharm")
    expect tab.texts(css(".suggestion .also")) == ["Also called Vantage Pharma"]
  })
}

test "a former name that's left blank is none, and one alone is a line that's been begun"
    with test_tabs {
  play(() => {
    team = tidewater()
    tab = team.open_draft()
    add_line(tab, "Acme", formerly: each("", "  "))
    expect draft_names(tab) == ["Acme"]
    tab.type(formerly_field, "Birch")
    tab.click("Review and publish")
    expect tab.has_text(css("dialog"), "You've begun a line")
    expect tab.count(css(".name-changes")) == 0
  })
}

test "the review spells out each former name, and warns that it's for good" with test_tabs {
  play(() => {
    team = tidewater()
    team.split_vantage().send(Server.pins.take_back(team.id, "vantage pharma"))
    team.write_formerly("Vantage Inc", "Vantage")
    team.publish([("Birch", :unchanged), ("Cole", :warmer)])
    team.write_formerly("Vantage", "Vantage Pharma")
    team.write_formerly("Birch Ltd", "Birch")
    team.write_formerly("COLE", "Cole")
    tab = team.open_draft()
    tab.click("Review and publish")
    expect tab.texts(css(".name-changes p")) == [
      "Vantage Pharma and Vantage Inc will be joined as one prospect, called Vantage.",
      "Birch will be renamed Birch Ltd.",
      "Cole will be renamed COLE.",
      "A “formerly” is for good. Your advisers will always see it, and a join can't be undone.",
    ]

    expect tab.texts(css("dialog h3, dialog .also, dialog .joined")) == [
      "Vantage",
      "formerly Vantage Pharma",
      "Vantage Pharma was last marked warmer in update 1: “They loved the demo.”",
      "Vantage Inc was last marked warmer in update 4: “Some news.”",
      "Birch Ltd",
      "formerly Birch",
      "COLE",
      "formerly Cole",
    ]

    expect tab.is_visible("0% of the good news comes from brand-new names (0 of 3 lines).")
  })
}

test "a former name that's cleared answers no pin, and Undo brings one back with its line"
    with test_tabs {
  play(() => {
    team = tidewater()
    _ = team.split_vantage()
    (first, second) = (team.open_draft(), team.open_draft())
    add_line(first, "Vantage", formerly: "Vantage Pharma")
    first.click("Review and publish")
    wait(5s)
    edit_formerly(second, "Vantage", "")
    first.click("Publish update 4")
    expect first.has_text(css("dialog"), "It leaves out Vantage Pharma.")
    expect draft_names(second) == ["Vantage"] and second.is_disabled("Review and publish")
    expect team.publish([]) fails e and e.message.ends_with("leaves out Vantage Pharma.")
    expect team.pinned() == ["ada: vantage pharma"]

    edit_formerly(second, "Vantage", "Vantage Pharma")
    second.click("Remove Vantage")
    second.click("Undo")
    expect draft_names(second) == ["Vantage", "formerly Vantage Pharma"]
    second.click("Review and publish")
    second.click("Publish update 4")
    expect second.is_visible("Update 4") and team.pinned().is_empty()
  })
}

// ## Once it's published

// What's on each of an adviser's screens.
fn screens(tab: BrowserTab, company_id: Str) -> List<Text> {
  var found = List<Text>()
  for path in ["", "/updates/1", "/updates/2", "/prospects", "/prospects/1", "/prospects/3"] {
    tab.visit("/c/{company_id}{path}")
    found.push(tab.screen())
  }

  found
}

test "a join shows nowhere until it's published, and then everywhere, for good" with test_tabs {
  set_time_limit(2m)
  play(() => {
    team = tidewater()
    tab = team.split_vantage().open_tab("/c/{team.id}/updates/2")
    expect tab.is_visible("100% of the good news comes from brand-new names (1 of 1 line).")
    links = ["Vantage Pharma", "Vantage", "Birch"].map(name => {
      tab.attribute(css(".chart a.prospect", text: name), "href") else panic("each row has a link")
    })

    before = screens(tab, team.id)
    fay = team.open_draft()
    add_line(fay, "Vantage", "Won", formerly: "vantage pharma")
    expect screens(tab, team.id) == before
    fay.click("Review and publish")
    fay.click("Publish update 4")
    if each(false, true) {
      kill()
      start([])
    }

    tab.visit("/c/{team.id}")
    expect tab.texts(css(".update :is(h3, .also, .word, .badge, .ask, .joined)")) == [
      "Vantage",
      "formerly Vantage Pharma",
      "Won",
      "You asked: Still alive?",
      "Vantage Pharma was last marked warmer in update 1: “They loved the demo.”",
    ]

    expect team.pinned().is_empty() and not tab.is_visible("Whatever happened to them?")
    expect tab.texts(css(".chart :is(h3, a.prospect, .also, .pinned)"))
      == ["Missed one update · 1", "Birch", "Won · 1", "Vantage", "Also called Vantage Pharma"]

    expect tab.count(css("#trail-1 .dot")) == 4
    tab.visit("/c/{team.id}/updates/1")
    expect tab.texts(css(".update h3, .update .also")) == ["Vantage Pharma", "now Vantage", "Birch"]
    tab.click("Later")
    expect tab.texts(css(".update :is(h3, .also, .badge)")) == ["Vantage", "Birch"]
    expect tab.is_visible("0% of the good news comes from brand-new names (0 of 1 line).")

    for link in links[..2] {
      tab.visit(link)
      expect tab.texts(css(".history :is(h1, .also, .when a, .renamed, .ask, .silence)")) == [
        "Vantage",
        "Also called Vantage Pharma",
        "update 1",
        "As Vantage Pharma",
        "update 2",
        "update 3",
        "update 4",
        "Became Vantage, formerly Vantage Pharma",
        "You asked: Still alive?",
      ]
    }

    tab.visit(links[2])
    expect tab.texts(css("h1")) == ["Birch"]
    tab.click("Prospects")
    expect tab.texts(css(".row-link")) == ["Birch", "Vantage"]
    tab.type("Search", "pharma")
    wait(1s)
    expect tab.texts(css("tbody :is(.row-link, .also)"))
      == ["Vantage", "Also called Vantage Pharma"]
  })
}

test "a line keeps its former name when the prospect is renamed again" with test_tabs {
  play(() => {
    team = tidewater()
    team.publish([("Acem", :warmer)])
    team.write_formerly("Acme", "Acem")
    team.publish([])
    team.write_formerly("Acme Ltd", "Acem")
    team.publish([])
    tab = team.founder.open_tab("/c/{team.id}/updates/2")
    line = css(".update :is(h3, .also, .joined)")
    expect tab.texts(line) == ["Acme", "formerly Acem", "now Acme Ltd"]
    tab.click("Later")
    expect tab.texts(line) == ["Acme Ltd", "formerly Acme"]
    expect tab.texts(css(".chart .also")) == ["Also called Acem, Acme"]
  })
}

// ## A join under an earlier name

// After these four updates HF has become Halden Freight, which has vanished while warming.
fn lose_halden(team: Team) {
  team.publish([("HF", :warmer)])
  renaming = Wording {
    name: "Halden Freight",
    mark: :warmer,
    news: "They loved it.",
    formerly: "HF",
  }

  team.founder.send(Server.drafts.add_line(team.id, renaming))
  team.publish([])
  team.publish([("Birch", :warmer)])
  team.write("Birch", :warmer, "Second call booked.")
  team.publish([])
}

const birch_quote = "Birch was last marked warmer in update 4: “Second call booked.”"

test "a join under an earlier name names and quotes both prospects, for good" with test_tabs {
  play(() => {
    team = tidewater()
    ada = team.add_adviser("ada")
    lose_halden(team)
    ada.send(team.pin("hf"))
    quotes: List<Text> = [
      birch_quote,
      "Halden Freight was last marked warmer in update 2: “They loved it.”",
    ]
    fay = team.open_draft()
    add_line(fay, "HF", formerly: "Birch")
    expect fay.texts(css(".draft-lines :is(.also, small)")) == ["formerly Birch"] + quotes
    fay.click("Review and publish")
    expect fay.texts(css("dialog :is(.also, .joined)")) == ["formerly Birch"] + quotes
    fay.click("Publish update 5")

    tab = ada.open_tab("/c/{team.id}/updates/5")
    line = css(".update :is(.also, .ask, .joined)")
    expect tab.texts(line) == ["formerly Birch", "You pinned this"] + quotes
    expect team.pinned().is_empty()
    expect ada.send(Server.prospects.list(team.id)).map(it => (it.name, it.mentions)) == [("HF", 5)]

    team.write_formerly("Harbor", "HF")
    team.publish([])
    kill()
    start([])
    tab.reload()
    expect tab.texts(line) == ["formerly Birch", "now Harbor", "You pinned this"] + quotes
  })
}

test "a join under today's name quotes just the former prospect, and a rename quotes nothing"
    with test_tabs {
  play(() => {
    team = tidewater()
    ada = team.add_adviser("ada")
    lose_halden(team)
    is_join = each(true, false)
    if is_join {
      team.write_formerly("HALDEN FREIGHT", "Birch")
    } else {
      team.write_formerly("HF", "Halden Freight")
    }

    team.publish([])
    expect ada.open_tab("/c/{team.id}/updates/5").texts(css(".update small"))
      == if is_join { [birch_quote] } else { [] }
  })
}
