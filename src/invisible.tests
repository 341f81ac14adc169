// Text that doesn't show can't pass for a name, or for an answer.
import server/scenarios
import ./helpers { tidewater }
import ./main { play }

test "a character that can't be seen doesn't make an old name a new one" with scenarios {
  play(() => {
    team = tidewater()
    team.publish_three()
    name = each("Acme\u{fffc}", "Acme\u{2800}", "Ac\u{1f}me", "\u{202e}emcA")
    expect team.write(name, :warmer) fails e and e.message.contains("hidden character")
  })
}

test "a line needs a name and some news that can be seen" with scenarios {
  play(() => {
    team = tidewater()
    team.publish_three()
    team.add_adviser("ada").send(team.pin("acme", "Any word?"))
    expect team.write("Acme", :unchanged, "\u{200e}") fails e and e.message == "Say what happened."
    expect team.write("\u{3164}", :warmer) fails e and e.message == "Enter a name."
  })
}
