// What scenes use to set up a company, by the calls that the page would make.
import email { Email }
import server/scenarios { TestClient }
import ../share/marks { Mark }
import ../share/words { Name, News }
import ./account { joined }
import ./advisers
import ./companies
import ./drafts { Desk }
import ./invitations
import ./shown { Wording }

pub data Team { id: Text, founder: TestClient }

// Fay's company, which has no advisers and no updates.
pub fn tidewater() -> Team {
  founder = joined("fay")
  Team { id: founder.send(Server.companies.start("Tidewater")), founder }
}

pub fn address_of(name: Str) -> Email {
  Email.read("{name}@example.com") else panic("that isn't an address")
}

pub fn Team.invite(self, name: Str) {
  @founder.send(Server.invitations.send(@id, address_of(name)))
}

pub fn Team.add_adviser(self, name: Str) -> TestClient {
  adviser = joined(name)
  @invite(name)
  adviser.send(Server.invitations.accept(@id))
  adviser
}

pub fn Team.id_of(self, name: Str) -> Text {
  roster = @founder.send(Server.advisers.roster(@id))
  roster.advisers.first_where(it => it.name == name)?.id else panic("there's no such adviser")
}

pub fn Team.write(self, name: Name, mark: Mark, news: News = "Some news.") {
  @founder.send(Server.drafts.add_line(@id, Wording { name, mark, news }))
}

pub fn Team.desk(self) -> Desk { @founder.send(Server.drafts.desk(@id)) }
