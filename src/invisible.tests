// Text that doesn't show can't pass for a name, or for an answer.
import calls { Edit }
import unicode
import server/backend { fake_user }
import server/saved_state
import server/scenarios
import ../share/words { Name, News }
import ./account
import ./companies
import ./drafts
import ./helpers { tidewater }
import ./lines { key_of }
import ./main { play }
import ./rules
import ./shown { Wording }
import ./state { State }

test "a character that can't be seen doesn't make an old name a new one" with scenarios {
  play(() => {
    team = tidewater()
    team.publish_three()
    name = each("Acme\u{fffc}", "Acme\u{2800}", "Ac\u{1f}me", "\u{202e}emcA")
    expect team.write(name, :warmer) fails e and e.message.contains("hidden character")
  })
}

test "a line needs a name and some news that can be seen" with scenarios {
  play(() => {
    team = tidewater()
    team.publish_three()
    team.add_adviser("ada").send(team.pin("acme", "Any word?"))
    expect team.write("Acme", :unchanged, "\u{200e}") fails e and e.message == "Say what happened."
    expect team.write("\u{3164}", :warmer) fails e and e.message == "Enter a name."
  })
}

// Each character that Unicode gives no shape, and the three symbols that are drawn as nothing.
fn shapeless() -> List<Char> {
  var found: List<Char> = ['\u{2800}', '\u{fffc}', '\u{1d159}']
  for property in ["Cc", "Cf", "White_Space", "Default_Ignorable_Code_Point"] {
    for range in ranges_of(property).chunks(2) {
      for code in range[0]..=range[1] { found.push(Char(u32(code))) }
    }
  }

  found
}

fn ranges_of(property: Str) -> List<Int> {
  unicode.property_ranges(property) else panic("Unicode has no such property")
}

// Writes a line in place of the sample's line about Acme, both by editing it and by adding it anew.
// Returns the name's key that it's filed under, or none if it's refused.
fn filed_under(db: State, name: Name, news: News = "Some news.") -> Text? {
  (fay, wording) = (fake_user("fay"), Wording { name, mark: :warmer, news })
  var edited = copy db, added = copy db
  change = Edit.of(drafts.desk(fay, db, "co").contents.wordings[0], wording)
  added.drafts.remove("co")
  by_editing = some(drafts.change_line(fay, edit edited, "co", "acme", change)) catch _ { none }
  by_adding = some(drafts.add_line(fay, edit added, "co", wording)) catch _ { none }
  expect (by_editing is none) == (by_adding is none)
  drafts.desk(fay, added, "co").lines.first()?.name_key
}

test "no character without a shape makes a second Acme" {
  set_time_limit(2m)
  db = rules.sample()
  for hidden in shapeless() {
    for name in ["{hidden}Acme", "Acme{hidden}"] {
      expect (filed_under(db, Name(name)) else "acme") == "acme"
    }
  }
}

test "no new name can be drawn in another order than it's spelled" {
  db = rules.sample()
  for turn in "\u{202a}\u{202b}\u{202d}\u{202e}\u{2066}\u{2067}\u{2068}".chars {
    expect filed_under(db, Name("{turn}emcA")) is none
  }
}

// A later Unicode may give one a lower case, and its prospect's pins could then never be answered.
test "no new name has a character that Unicode hasn't assigned yet" {
  db = rules.sample()
  for code in ranges_of("Cn") {
    expect (filed_under(db, Name("Acme{Char(u32(code))}")) else "acme") == "acme"
  }
}

test "nothing is saved under a name, or as news, that has no shape" {
  set_time_limit(2m)
  var db = rules.sample(), tx = saved_state.fake_tx("fay", Moment.epoch())
  fay = fake_user("fay")
  for hidden in shapeless() {
    name = Name.of("{hidden} {hidden}") else continue
    expect filed_under(db, name) is none and filed_under(db, "Acme", News(name)) is none
    expect companies.start(fay, edit db, edit tx, name) fails _
    expect companies.rename(fay, edit db, "co", Edit.of("Tidewater", name)) fails _
  }
}

test "nobody joins under a name that has no shape" with scenarios {
  play(() => {
    joining = Server.account.join("\u{3164}", "ann@example.com", "a-password", none)
    expect scenarios.anonymous().send(joining) fails e and e.message == "Enter a name."
  })
}

test "a name in any script is welcome, with the joiners and marks that it needs" {
  name: Name = each(
    "دیجی\u{200c}کالا",
    "טבע\u{200f} (US)",
    "टाटा स्टील",
    "葛\u{e0100}飾\u{3000}工業",
    "👩\u{200d}🔬 Labs",
    "L'Oréal®",
    "3M",
    "&",
    "\u{feff}Fir\tLtd\r\n",
  )
  expect filed_under(rules.sample(), name, News(name)) is not none
}

test "a prospect that an earlier release let in with a hidden character can still be answered" {
  var db = rules.sample()
  name: Name = each("Fir\u{fffc}", "\u{202e}riF", "\u{200e}")
  rules.save_update(edit db, 4, [name])
  expect filed_under(db, name) == key_of(name)
}
