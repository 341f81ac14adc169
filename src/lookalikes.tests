import ./story { Line, line, line_formerly, prospect_key }

fn offered(updates: [List<Line>], name: Str) -> List<Name> {
  Lookalikes(Story.of(updates)).of(prospect_key(name))
}

fn lines(names: [Name]) -> List<Line> { names.map(name => line(name, :warmer)) }

test "names resemble each other if one begins with the other, by their letters and digits alone" {
  published = [lines(["Vantage Pharma", "McDonald's", "3M", "Café Noir", "ΟΔΟΣ", "&"])]
  expect offered(published, each("vantage", "V.", "VantagePharma plc")) == ["Vantage Pharma"]
  expect offered(published, each("McDonald’s Corp", "mc donalds")) == ["McDonald's"]
  expect offered(published, "3-M Health") == ["3M"]
  expect offered(published, "CAFE\u{301}") == ["Café Noir"]
  expect offered(published, "οδοσα") == ["ΟΔΟΣ"]
  expect offered(published, each("Advantage", "Pharma", "Vantage Foods", "4M", "Cafe", "???", "&&"))
    .is_empty()
  expect offered([], "Vantage").is_empty()
}

test "three are offered, latest mentioned first, and then earliest to come up" {
  published = [
    lines(["Elm E", "Elm D", "Elm C"]),
    lines(["Elm B", "Elm C", "Elm A"]),
    lines(["Elm A"]),
  ]
  expect offered(published, "Elm") == ["Elm A", "Elm C", "Elm B"]
  expect offered(published[..1], "Elm") == ["Elm E", "Elm D", "Elm C"]
}

test "any of a prospect's names counts, and it's offered once, by today's" {
  published: List<List<Line>> = [
    lines(["Elm Ltd"]),
    [line_formerly("Elm Inc", "Elm Ltd")],
    [line_formerly("Oak", "Elm Inc")],
  ]
  expect offered(published, each("Elm", "Elm Lt", "Oaks")) == ["Oak"]
}
