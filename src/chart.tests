import test_tabs { BrowserTab, css }
import server/scenarios
import ../share/marks { Mark }
import ../share/words { Name }
import ./helpers { tidewater }
import ./main { play }

with scenarios, test_tabs

// Reads back a row of the chart. In each cell, "-" is a solid stroke and "." a dashed one, and "*"
// is the ring round a first mention.
fn drawing(tab: BrowserTab, prospect: Int) -> List<Text> {
  List.filled_by(tab.count(css("#trail-{prospect} .cell")), at => {
    cell = "#trail-{prospect} .cell:nth-child({at + 1})"
    parts = [(".from-solid", "-"), (".from-dashed", "."), (" .new", "*"), (" .unknown", "?")]
    var drawn = ""
    for (selector, sign) in parts {
      if tab.count(css("{cell}{selector}")) > 0 { drawn.add(sign) }
    }

    for mark in Mark.all {
      if tab.count(css("{cell} .mark-{mark.name}")) > 0 { drawn.add(mark.name) }
    }

    for (selector, sign) in [(".to-solid", "-"), (".to-dashed", ".")] {
      if tab.count(css("{cell}{selector}")) > 0 { drawn.add(sign) }
    }

    drawn
  })
}

test "the chart groups every prospect by its standing, and draws its path" {
  play(() => {
    team = tidewater()
    team.publish([("Birch", :warmer), ("Fir", :lost), ("Gum", :warmer), ("Elm", :cooler)])
    team.publish_three()
    team.write("Hay", :warmer)
    tab = team.founder.open_tab("/c/{team.id}")
    expect tab.is_visible("7 names, grouped by where they stand today")
    expect tab.texts(css(".chart h3, .chart .prospect")) == [
      "Vanished while warming · 2", "Acme", "Gum", "Vanished · 1", "Birch",
      "Missed one update · 1", "Dune", "Still in the story · 1", "Elm",
      "Won · 1", "Cole", "Lost · 1", "Fir",
    ]
    expect drawing(tab, 1) == ["*warmer-", "-cooler.", "..", ".?"]
    expect drawing(tab, 2) == ["*lost", "", "", ""]
    expect drawing(tab, 4) == ["*cooler-", "--", "-unchanged-", "-warmer"]
    expect drawing(tab, 7) == ["", "", "*warmer.", "."]
  })
}

test "each bar is as tall as its update's good news, and shows the share from new names" {
  play(() => {
    team = tidewater()
    team.publish([("Acme", :warmer), ("Birch", :cooler), ("Cole", :warmer)])
    team.publish([("Dune", :lost)])
    team.publish([("Acme", :won), ("Birch", :warmer), ("Cole", :warmer), ("Elm", :warmer)])
    team.publish([("Elm", :won)])
    tab = team.founder.open_tab("/c/{team.id}")
    expect tab.texts(css(".percent")) == ["100%", "–", "25%", "0%"]
    for (number, height, share) in [(1, 50, 100), (3, 100, 25), (4, 25, 0)] {
      bar = ".column:nth-child({number}) .bar"
      expect tab.attribute(css(bar), "style") == "height: {height}%;"
      expect tab.attribute(css("{bar} .new"), "style") == "height: {share}%;"
    }

    tab.click(css(".column:nth-child(2)"))
    expect tab.is_visible("Update 2") and tab.texts(css(".selected .update-number")) == ["2"]
  })
}

test "a prospect stays on the chart after its mentions have scrolled off it" {
  play(() => {
    team = tidewater()
    team.publish([("Acme", :warmer)])
    for _ in 2..=14 { team.publish([("Birch", :unchanged)]) }
    tab = team.founder.open_tab("/c/{team.id}")
    expect tab.texts(css(".update-number")).join(" ") == "3 4 5 6 7 8 9 10 11 12 13 14"
    expect drawing(tab, 1).join("") == "{".".repeat(23)}?"
    expect drawing(tab, 2)[0] == "-unchanged-"

    tab.visit("/c/{team.id}/updates/2")
    expect tab.texts(css(".update-number")).join(" ") == "1 2 3 4 5 6 7 8 9 10 11 12"
    expect drawing(tab, 1).join("") == "*warmer{".".repeat(23)}"
  })
}

test "each bar and mark explains itself, and the update that's being read is shaded" {
  play(() => {
    team = tidewater()
    team.publish([("Acme", :warmer)])
    scenarios.wait(48h)
    team.write("Acme", :won, "Signed.")
    team.publish([])
    tab = team.founder.open_tab("/c/{team.id}")
    expect tab.attribute(css(".cell.selected .dot"), "data-tip") == "Won in update 2: Signed."
    expect tab.attribute(css(".column.selected"), "data-tip")
      == "Update 2, Mar 3. 0% of the good news comes from brand-new names (0 of 1 line)."
  })
}

test "the chart moves twelve updates at a time, counting back from the latest" {
  play(() => {
    team = tidewater()
    for _ in 1..=25 { team.publish([("Birch", :unchanged)]) }
    tab = team.founder.open_tab("/c/{team.id}")
    for (number, first) in [(25, 14), (14, 14), (13, 2), (2, 2), (1, 1)] {
      tab.visit("/c/{team.id}/updates/{number}")
      expect tab.texts(css(".update-number")) == List.filled_by(12, at => Text("{first + at}"))
    }
  })
}

test "half a percent is rounded up, in the update's words and on its bar" {
  play(() => {
    team = tidewater()
    seven = List.filled_by(7, at => (Name("Elm {at}"), Mark.warmer))
    team.publish(seven)
    team.write("Zed", :won)
    team.write("Yew", :cooler)
    team.publish(seven)
    tab = team.founder.open_tab("/c/{team.id}")
    expect tab.is_visible("13% of the good news comes from brand-new names (1 of 8 lines).")
    expect tab.texts(css(".percent")) == ["100%", "13%"]
  })
}
