// What scenes use to set up a company, by the calls that the page would make, and to work its
// forms.
import calls { ExportCall, Seen }
import test_tabs { BrowserTab, css }
import time
import server/scenarios { Checkpoint, TestClient, wait }
import ../share/marks { Mark }
import ../share/words { Name, News, Question }
import ./account { joined }
import ./advisers { Invited }
import ./companies
import ./drafts { Desk }
import ./invitations
import ./pins
import ./publishing
import ./shown { Wording }

pub data Team { id: Text, founder: TestClient }

// A company that has no advisers and no updates.
pub fn founded(name: Str, founder: TestClient) -> Team {
  Team { id: founder.send(Server.companies.start(Name(name))), founder }
}

pub fn tidewater() -> Team { founded("Tidewater", joined("fay")) }

pub fn Team.invite(self, name: Str) { @invite_at("{name}@example.com") }

pub fn Team.invite_at(self, email: Str) { @founder.send(Server.invitations.send(@id, email)) }

pub fn Team.invited(self) -> List<Invited> { @founder.send(Server.advisers.roster(@id)).invited }

pub fn Team.withdrawing(self, name: Str) -> ExportCall<()> {
  Server.invitations.withdraw(@id, "{name}@example.com")
}

pub fn Team.withdraw(self, name: Str) { @founder.send(@withdrawing(name)) }

// Each waiting invitation, as "address date".
pub fn Team.dates(self) -> List<Text> {
  @invited().map(it => "{it.address} {time.date(it.sent_at)}")
}

// The call that "Send again" makes, from the row as it is now.
pub fn Team.sending_again(self, name: Str) -> ExportCall<()> {
  row = @invited().first_where(it => it.address == "{name}@example.com")
    else panic("they have no invitation")
  Server.invitations.send_again(@id, Seen.of(row))
}

pub fn Team.send_again(self, name: Str) { @founder.send(@sending_again(name)) }

// How many mails they've had, once the queue has had time to empty.
pub fn mails_to(name: Str, since: Checkpoint) -> Int {
  wait(1m)
  since.outgoing_calls("MAIL {name}@example.com").size
}

pub fn Team.add_adviser(self, name: Str) -> TestClient {
  adviser = joined(name)
  @invite(name)
  adviser.send(Server.invitations.accept(@id))
  adviser
}

pub fn Team.id_of(self, name: Str) -> Text {
  roster = @founder.send(Server.advisers.roster(@id))
  roster.advisers.first_where(it => it.name == name)?.id else panic("there's no such adviser")
}

pub fn Team.write(self, name: Name, mark: Mark, news: News = "Some news.") {
  @founder.send(Server.drafts.add_line(@id, Wording { name, mark, news }))
}

pub fn Team.write_formerly(self, name: Name, formerly: Name, mark: Mark = :warmer) {
  @founder.send(Server.drafts.add_line(@id, Wording { name, mark, news: "Some news.", formerly }))
}

pub fn Team.desk(self) -> Desk { @founder.send(Server.drafts.desk(@id)) }

// The call that publishes the draft as it is now.
pub fn Team.review(self) -> ExportCall<()> {
  Server.publishing.publish(@id, Seen.of(@desk().contents))
}

// Adds these lines to the draft, and publishes it.
pub fn Team.publish(self, lines: [(Name, Mark)]) {
  for (name, mark) in lines { @write(name, mark) }
  @founder.send(@review())
}

// Publishes three updates. Then Acme has vanished while warming, Birch has vanished, Cole is won,
// Dune has missed one update, and Elm is still in the story.
pub fn Team.publish_three(self) {
  @publish([("Acme", :warmer), ("Birch", :cooler), ("Cole", :won)])
  @publish([("Dune", :warmer), ("Elm", :unchanged)])
  @publish([("Elm", :warmer)])
}

// Publishes three updates that call one customer Vantage Pharma and then Vantage. Returns an
// adviser who has pinned the first name.
pub fn Team.split_vantage(self) -> TestClient {
  @write("Vantage Pharma", :warmer, "They loved the demo.")
  @publish([("Birch", :unchanged)])
  for _ in 0..2 { @publish([("Vantage", :warmer), ("Birch", :unchanged)]) }
  ada = @add_adviser("ada")
  ada.send(@pin("vantage pharma", "Still alive?"))
  ada
}

pub fn Team.pin(
  self,
  prospect: Str,
  question: Question = "",
  replacing: Text? = none,
) -> ExportCall<()> {
  Server.pins.put(@id, prospect, replacing, question)
}

// Each pin, as "adviser: prospect".
pub fn Team.pinned(self) -> List<Text> {
  @desk().contents.asks.map(ask => "{ask.adviser}: {ask.prospect}")
}

// ## On the page

pub fn Team.open_draft(self) -> BrowserTab { @founder.open_tab("/c/{@id}/draft") }

pub fn Team.open_advisers(self) -> BrowserTab { @founder.open_tab("/c/{@id}/advisers") }

// Fills in the form for a new line. A name that isn't given is left as the form has it.
pub fn fill_in_line(tab: BrowserTab, name: Str?, mark: Str, news: Str, formerly: Str? = none) {
  if name is some(typed) { tab.type("Prospect", typed) }
  if formerly is some(typed) { tab.type("Formerly (optional)", typed) }
  tab.click(mark)
  tab.type("What happened", news)
}

pub fn add_line(
  tab: BrowserTab,
  name: Str? = none,
  mark: Str = "Warmer",
  news: Str = "They signed.",
  formerly: Str? = none,
) {
  fill_in_line(tab, name, mark, news, formerly)
  tab.click("Add to the draft")
}

pub fn draft_lines(tab: BrowserTab) -> List<Text> {
  tab.texts(css(".draft-lines h3, .draft-lines .word, .draft-lines .news"))
}

pub fn invited_rows(tab: BrowserTab) -> List<Text> {
  tab.texts(css(".invited strong, .invited .date"))
}

// One of the marks in the line that's being edited.
pub fn mark_button(mark: Str) -> Text { css(".draft-lines input[value={mark}]") }
