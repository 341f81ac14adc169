import server/scenarios
import ./helpers { tidewater }
import ./main { play }

with scenarios

const acme = Wording { name: "Acme", mark: :warmer, news: "Some news." }

test "a draft has one line for each prospect, however its name is typed" {
  play(() => {
    team = tidewater()
    team.write("Acme", :warmer)
    team.write("Birch", :cooler)
    expect team.write(" ACME ", :won) fails e and e.message.contains("already has a line")
    renaming = Edit.of(acme, Wording { ..acme, name: "birch" })
    expect team.founder.send(Server.drafts.change_line(team.id, "acme", renaming)) fails e
      and e.message.contains("already has a line")
    expect team.desk().lines.map(line => line.prospect) == ["acme", "birch"]
  })
}

test "a screen that's behind can't overwrite or remove a line that has changed" {
  play(() => {
    team = tidewater()
    team.write("Acme", :warmer)
    (won, lost) = (Wording { ..acme, mark: :won }, Wording { ..acme, mark: :lost })
    _ = team.founder.send(Server.drafts.change_line(team.id, "acme", Edit.of(acme, won)))
    expect team.founder.send(
      Server.drafts.change_line(team.id, "acme", Edit.of(acme, lost))
    ) fails e and e.code == "changed_elsewhere"
    expect team.founder.send(Server.drafts.remove_line(team.id, Seen.of(acme))) fails e
      and e.code == "changed_elsewhere"
    expect team.desk().contents.wordings == [won]
  })
}
