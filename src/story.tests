import ./lines { line, line_formerly }

// Where Acme stands after updates that give it these marks, or leave it out.
fn standing_after(given: [Mark?]) -> Standing {
  story = Story.of(given.map(mark => lines_for(mark, :unchanged)))
  story.standing(story.prospects.get("acme") else panic("Acme isn't mentioned"))
}

fn lines_for(acme: Mark?, birch: Mark?) -> List<Line> {
  var lines = List<Line>()
  if acme is some(mark) { lines.push(line("Acme", mark)) }
  if birch is some(mark) { lines.push(line("Birch", mark)) }
  lines
}

test "a prospect vanishes at the second update that leaves it out" {
  expect standing_after([:warmer]) == :current
  expect standing_after([:warmer, none]) == :quiet
  expect standing_after([:warmer, none, none]) == :vanished_warming
  expect standing_after([:warmer, each(Mark.unchanged, Mark.cooler), none, none, none]) == :vanished
}

test "a prospect that was won or lost doesn't vanish, unless it's opened again" {
  expect standing_after([:warmer, :won, none, none, none]) == :won
  expect standing_after([:warmer, :lost, none, none, none]) == :lost
  expect standing_after([:lost, :warmer, none, none]) == :vanished_warming
}

test "a mention starts the count again" {
  expect standing_after([:warmer, none, :warmer, none]) == :quiet
  expect standing_after([:warmer, none, none, :cooler]) == :current
}

test "capitals, spacing and invisible characters don't make a new prospect" {
  story = Story.of([[line("Café Noir", :warmer)], [line(" CAFÉ\u{a0} no\u{200b}ir ", :won)]])
  expect story.prospects.values().map(it => (it.name, it.mentions().size)) == [("Café Noir", 2)]
}

test "good news is what's warmer or won, and a name is only new once" {
  first = [line("Acme", :cooler), line("Birch", :warmer)]
  last = [line("Acme", :warmer), line("Birch", :won), line("Cole", :won), line("Dune", :unchanged)]
  story = Story.of([first, [], [], last])
  expect story.good_news(1, first) == GoodNews { total: 1, from_new_names: 1 }
  expect story.good_news(4, last) == GoodNews { total: 3, from_new_names: 1 }
}

test "a prospect's mentions are all of its lines, in order" (given: List<(Mark?, Mark?)>) {
  story = Story.of(given.map(((acme, birch)) => lines_for(acme, birch)))
  var expected = List<Mention>()
  for at, (acme, _) in given {
    if acme is some(mark) {
      expected.push(Mention { update: at + 1, mark, news: "Some news." })
    }
  }

  expect (story.prospects.get("acme")?.mentions() else []) == expected
}

// ## Names

// Each prospect, as its name, its other names and the updates that mention it.
fn told(story: Story) -> List<Text> {
  story.prospects.map((key, it) => {
    numbers = it.mentions().map(mention => "{mention.update}")
    "{it.name} ({story.other_names(key, it).join(", ")}) {numbers.join(" ")}"
  })
}

test "a prospect that's renamed keeps its mentions, and has each name's latest spelling" {
  updates: List<List<Line>> = [
    [line("Acem", :warmer)],
    [line_formerly("Acme", "Acem")],
    [line_formerly("ACME", "Acme")],
    [line_formerly("Acem", "ACME")],
  ]
  expect told(Story.of(updates[..2])) == ["Acme (Acem) 1 2"]
  expect told(Story.of(updates[..3])) == ["ACME (Acem) 1 2 3"]
  expect told(Story.of(updates)) == ["Acem (ACME) 1 2 3 4"]
}

test "joined prospects are one, which every name and number of either leads to" {
  story = Story.of([
    [line("Elm", :warmer), line("Birch", :cooler)],
    [line("Fir", :warmer)],
    [line_formerly("Elm Ltd", "Elm"), line("Birch", :cooler)],
    [line_formerly("Fir Ltd", "Fir")],
    [each(line_formerly("Fir", "Elm Ltd"), line_formerly("Fir", "Elm"))],
  ])
  expect told(story) == ["Fir (Elm, Elm Ltd, Fir Ltd) 1 2 3 4 5", "Birch () 1 3"]
  expect story.find(each("elm", "elm ltd", "fir", "fir ltd"))?.number == 1
  expect List.filled_by(7, number => story.find(story.names.numbered(number) else "")?.name else "")
    == ["", "Fir", "Birch", "Fir", "Fir", "Fir", ""]
}

test "a join makes a name old in hindsight, and is counted so before it's published" {
  (second, joining) = ([line("Vantage", :warmer)], [line_formerly("Vantage", "VP", :won)])
  before = Story.of([[line("VP", :warmer)], second])
  after = Story.of([[line("VP", :warmer)], second, joining])
  expect before.good_news(2, second).from_new_names == 1
  expect after.good_news(2, second).from_new_names == 0
  expect before.good_news(3, [line_formerly("VP Ltd", "VP")]).from_new_names == 0
  expect before.quotes_for(joining[0]).map(it => it.name) == ["VP"]
  expect after.quotes_for(joining[0]).is_empty()
  expect before.quotes_for(line_formerly("VP Ltd", "VP")).is_empty()
}
