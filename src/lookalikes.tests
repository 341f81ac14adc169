// "Did you mean": which published prospects a brand-new name is offered.
import test_tabs { css }
import server/scenarios
import ../share/marks { Mark }
import ./helpers { tidewater }
import ./lines { Line, line, line_formerly, key_of }
import ./main { play }
import ./prospects

fn offered(updates: [List<Line>], name: Str) -> List<Name> {
  Lookalikes(Story.of(updates)).of(key_of(name))
}

fn lines(names: [Name]) -> List<Line> { names.map(name => line(name, :warmer)) }

test "names resemble each other if one begins with the other, by their letters and digits alone" {
  published = [lines(["Vantage Pharma", "McDonald's", "3M", "Café Noir", "ΟΔΟΣ", "&"])]
  expect offered(published, each("vantage", "V.", "VantagePharma plc")) == ["Vantage Pharma"]
  expect offered(published, each("McDonald’s Corp", "mc donalds")) == ["McDonald's"]
  expect offered(published, "3-M Health") == ["3M"]
  expect offered(published, each("CAFE\u{301}", "Cafe")) == ["Café Noir"]
  expect offered(published, "οδοσα") == ["ΟΔΟΣ"]
  expect offered(published, each("Advantage", "Pharma", "Vantage Foods", "4M", "???", "&&"))
    .is_empty()
  expect offered([], "Vantage").is_empty()
}

test "three are offered, latest mentioned first, and then earliest to come up" {
  published = [
    lines(["Elm E", "Elm D", "Elm C"]),
    lines(["Elm B", "Elm C", "Elm A"]),
    lines(["Elm A"]),
  ]
  expect offered(published, "Elm") == ["Elm A", "Elm C", "Elm B"]
  expect offered(published[..1], "Elm") == ["Elm E", "Elm D", "Elm C"]
}

test "any of a prospect's names counts, and it's offered once, by today's" {
  published: List<List<Line>> = [
    lines(["Elm Ltd"]),
    [line_formerly("Elm Inc", "Elm Ltd")],
    [line_formerly("Oak", "Elm Inc")],
  ]
  expect offered(published, each("Elm", "Elm Lt", "Oaks")) == ["Oak"]
}

fn is_offered(published: Str, typed: Str) -> Bool {
  offered([lines([Name(published)])], typed) == [Name(published)]
}

// Here İ is the capital of i, and I of ı.
fn in_turkish_capitals(name: Str) -> Text { unicode.upper(name.replace("i", "İ")) }

fn every_letter() -> List<Char> {
  List.filled_by(0x20000, code => Char.of(code)).filter_map(c => c).filter(unicode.is_letter)
}

test "whatever its letters, a name in capitals or in lower case resembles itself" {
  for letter in every_letter() {
    if not unicode.is_upper(letter) and not unicode.is_lower(letter) { continue }
    name: Text = "x{letter}z"
    for typed in [unicode.upper(name), unicode.lower(name), in_turkish_capitals(name)] {
      expect is_offered(name, typed) and is_offered(typed, name)
    }
  }
}

test "any of the usual accents can be left off any letter, or put on it" {
  (letter, accent) = (each("aAeiIıİnsSαΑωи".chars.list()), each(0x300..0x345))
  (plain, accented) = (Text("x{letter}z"), Text("x{letter}{Char(accent)}z"))
  expect is_offered(plain, accented) and is_offered(accented, plain)
}

test "a letter of its own isn't an accented one, and half of a syllable doesn't begin it" {
  (published, typed) = each(("Ørsted", "Orsted"), ("Łódź", "Lodz"), ("한국", "하"))
  expect not is_offered(published, typed)
  expect key_of("Weiß") == key_of("Weiss")
}

// ## On the page

test "a brand-new name offers the prospects that it resembles, and the offer can be ignored"
    with scenarios, test_tabs {
  play(() => {
    team = tidewater()
    team.publish([("Vantage Pharma", :warmer), ("McDonald's", :warmer)])
    typed: List<Name> = ["vantage", "McDonald’s Corp", "Advantage", "???"]
    for name in typed { team.write(name, :warmer) }
    tab = team.open_draft()
    expect tab.texts(css(".draft-lines h3, .offers button"))
      == ["vantage", "Vantage Pharma?", "McDonald’s Corp", "McDonald's?", "Advantage", "???"]

    tab.click("Change vantage to Vantage Pharma")
    expect tab.texts(css(".offers button")) == ["McDonald's?"]
    tab.click("Review and publish")
    tab.click("Publish update 2")
    expect tab.texts(css(".update :is(h3, .also, .badge)")) == [
      "Vantage Pharma", "McDonald’s Corp", "New name", "Advantage", "New name", "???", "New name",
    ]
  })
}

test "only a brand-new name has an offer, and taking it can't make a second line"
    with scenarios, test_tabs {
  play(() => {
    team = tidewater()
    team.publish([("Elm", :warmer), ("Elm Ltd", :warmer), ("Fir", :warmer)])
    team.write("Elm", :warmer)
    team.write_formerly("Elm Two", "Fir")
    team.write("Elms", :warmer)
    tab = team.open_draft()
    expect tab.texts(css(".draft-lines h3, .offers button")) == ["Elm", "Elm Two", "Elms", "Elm?"]
    tab.click("Change Elms to Elm")
    expect tab.screen().contains("The draft already has a line about them.")
    expect tab.texts(css(".draft-lines h3")) == ["Elm", "Elm Two", "Elms"]
  })
}

test "a name in capitals or without its accents is offered its prospect, and is only offered"
    with scenarios, test_tabs {
  play(() => {
    team = tidewater()
    known: List<Name> = ["Yıldız Holding", "İş Bankası", "Nestlé", "Παπάς", "Ørsted"]
    team.publish(known.map(name => (name, Mark.warmer)))
    typed: List<Name> = ["YILDIZ HOLDING", "İŞ BANKASI", "Nestle", "ΠΑΠΑΣ", "Orsted"]
    for name in typed { team.write(name, :warmer) }
    tab = team.open_draft()
    expect tab.texts(css(".draft-lines h3, .offers button")) == [
      "YILDIZ HOLDING", "Yıldız Holding?", "İŞ BANKASI", "İş Bankası?", "Nestle", "Nestlé?",
      "ΠΑΠΑΣ", "Παπάς?", "Orsted",
    ]

    tab.click("Change YILDIZ HOLDING to Yıldız Holding")
    team.publish([])
    rows = team.founder.send(Server.prospects.list(team.id))
    expect rows.map(it => it.name) == (known + typed[1..]).map(name => Text(name))
    expect rows.map(it => it.mentions) == [2, 1, 1, 1, 1, 1, 1, 1, 1]
  })
}
