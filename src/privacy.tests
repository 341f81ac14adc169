// What outsiders can't learn. `two_worlds` plays a scene with a secret and without it, and fails if
// any export then sends an outsider something different. It finds the exports by itself, so it
// covers a new one too.
import calls { Edit, Seen }
import json
import test_tabs { css }
import server/scenarios { Reply, TestClient, becomes_true }
import server/two_worlds
import ./account { joined, joining, reset_password, sign_in_by_form }
import ./advisers { Invited }
import ./companies
import ./drafts { Contents }
import ./helpers { Team, founded, tidewater }
import ./invitations
import ./main { play }
import ./pins
import ./publishing
import ./shown { Wording }

with scenarios

const acme = Wording { name: "Acme", mark: :lost, news: "They chose a rival." }
const birch = Wording { name: "Birch", mark: :won, news: "They signed." }
const fir = Wording { name: "Fir", mark: :warmer, news: "They asked for a quote." }

// ## The draft

test "an adviser, a stranger and a visitor can't read or change the draft" {
  play(() => {
    team = tidewater()
    team.write(acme.name, acme.mark, acme.news)
    outsiders = [
      (team.add_adviser("ada"), calls.CallErrorKind.forbidden),
      (joined("sam"), calls.CallErrorKind.not_found),
      (scenarios.anonymous(), calls.CallErrorKind.signed_out),
    ]
    for (outsider, kind) in outsiders {
      expect outsider.send(Server.drafts.desk(team.id)) fails e and e.kind == kind
      expect outsider.send(Server.drafts.add_line(team.id, acme)) fails e and e.kind == kind
      expect outsider.send(Server.drafts.remove_line(team.id, Seen.of(acme))) fails e
        and e.kind == kind
      expect outsider.send(Server.drafts.change_line(team.id, "acme", Edit.of(acme, acme))) fails e
        and e.kind == kind
    }
  })
}

test "an adviser isn't offered the draft, and is refused at its address" with test_tabs {
  play(() => {
    team = tidewater()
    tab = team.add_adviser("ada").open_tab("/c/{team.id}")
    expect tab.is_visible("Advisers") and not tab.is_visible("Draft")
    tab.visit("/c/{team.id}/draft")
    expect tab.is_visible("That's only for the company's founder.")
  })
}

test "nobody but the founder can tell that there's a draft" {
  set_time_limit(5m)
  two_worlds.run(play, worlds => {
    team = tidewater()
    outsiders = [team.add_adviser("ada"), joined("sam"), scenarios.anonymous()]
    wording = Wording { name: "Elm", mark: :warmer, news: "They asked for a quote." }
    _ = worlds.secretly(owner: team.founder, outsiders: outsiders, () => {
      team.founder.post_call(Server.drafts.add_line(team.id, wording))
    })

    // Even an exact guess at the draft isn't confirmed.
    guess = Seen.of(Contents { number: 1, wordings: [wording], asks: [] })
    for outsider in outsiders {
      _ = outsider.post_call(Server.publishing.publish(team.id, guess))
    }
  })
}

test "the next person to sign in on the founder's browser isn't shown a correction" with test_tabs {
  play(() => {
    team = tidewater()
    own = founded("Ada Ltd", team.add_adviser("ada"))
    for it in [team, own] { it.write("Birch", :warmer) }
    tab = team.open_draft()
    tab.click("Edit Birch")
    tab.type(css("#edited-line-news"), "Secret words")
    tab.click("Prospects")
    reset_password("fay@example.com", "another-password")
    expect becomes_true(1m, () => tab.is_visible("Your session has ended."))
    expect not tab.stored_keys(:unsent).is_empty()

    sign_in_by_form(tab, "ada@example.com")
    tab.visit("/c/{own.id}/draft")
    expect tab.is_visible("Edit Birch") and not tab.screen().contains("Secret words")
    tab.visit("/c/{team.id}/draft")
    expect tab.is_visible("That's only for the company's founder.")
    expect not tab.screen().contains("Secret words")
  })
}

type DraftChange =
  | answer_pin
  | mention_vanished
  | add_new_name
  | change_mark
  | rename
  | join
  | remove

// Ada has pinned Acme, and Birch has vanished too, so Ben could pin either.
test "an adviser can't tell what the draft does about a pinned, a vanished or a new prospect" {
  set_time_limit(20m)
  change = each(DraftChange.all)
  two_worlds.run(play, worlds => {
    team = tidewater()
    (ada, ben) = (team.add_adviser("ada"), team.add_adviser("ben"))
    team.publish_three()
    ada.send(team.pin("acme", "Any word?"))
    if change is :change_mark | :rename | :join | :remove {
      team.write(acme.name, acme.mark, acme.news)
    }

    _ = worlds.secretly(owner: team.founder, outsiders: [ada, ben], () => make(team, change))
    guess_at_draft(team, ada)
    guess_at_invitation(team, ada)
    for prospect in ["acme", "birch", "fir"] {
      _ = ben.post_call(team.pin(prospect))
      _ = ben.post_call(Server.pins.take_back(team.id, prospect))
    }
  })
}

fn make(team: Team, change: DraftChange) -> Reply {
  match change {
    :answer_pin => team.founder.post_call(Server.drafts.add_line(team.id, acme))
    :mention_vanished => team.founder.post_call(Server.drafts.add_line(team.id, birch))
    :add_new_name => team.founder.post_call(Server.drafts.add_line(team.id, fir))
    :change_mark => change_acme(team, team.founder, Wording { ..acme, mark: :warmer })
    :rename => change_acme(team, team.founder, birch)
    :join => change_acme(team, team.founder, Wording { ..acme, name: "Dune", formerly: "Acme" })
    :remove => team.founder.post_call(Server.drafts.remove_line(team.id, Seen.of(acme)))
  }
}

fn change_acme(team: Team, client: TestClient, wanted: Wording) -> Reply {
  client.post_call(Server.drafts.change_line(team.id, "acme", Edit.of(acme, wanted)))
}

// Several of these calls' inputs have to agree, so `two_worlds` wouldn't make them up.
fn guess_at_draft(team: Team, outsider: TestClient) {
  for wording in [acme, birch, fir] {
    _ = outsider.post_call(Server.drafts.add_line(team.id, wording))
    _ = change_acme(team, outsider, wording)
    _ = outsider.post_call(Server.drafts.remove_line(team.id, Seen.of(wording)))
    guess = Contents { number: 4, wordings: [wording], asks: [] }
    _ = outsider.post_call(Server.publishing.publish(team.id, Seen.of(guess)))
  }
}

fn guess_at_invitation(team: Team, outsider: TestClient) {
  guess = Invited { address: "ivy@example.com", sent_at: Moment.epoch() }
  _ = outsider.post_call(Server.invitations.send_again(team.id, Seen.of(guess)))
}

// ## The company and its invitations

test "nobody outside a company can tell that it has a new update or pin" {
  set_time_limit(10m)
  is_update = each(true, false)
  two_worlds.run(
    play,
    worlds => {
      team = tidewater()
      (ada, removed) = (team.add_adviser("ada"), team.add_adviser("ben"))
      outsiders = [removed, joined("ivy"), joined("sam")]
      team.invite("ivy")
      team.publish_three()
      removed.send(team.pin("acme"))
      team.founder.send(Server.advisers.remove(team.id, team.id_of("ben")))
      team.write("Acme", :lost)
      review = team.review()
      _ = worlds.secretly(owner: team.founder, outsiders: outsiders, () => {
        if is_update { team.founder.post_call(review) } else { ada.post_call(team.pin("birch")) }
      })

      for outsider in outsiders {
        _ = outsider.post_call(review)
        _ = outsider.post_call(team.withdrawing("ivy"))
        _ = outsider.post_call(Server.pins.take_back(team.id, "acme"))
      }
    },
    except: ["POST /_calls/invitations/accept"],
  )  // Ivy is no outsider once she accepts.
}

test "an adviser can't tell who has been invited" {
  set_time_limit(5m)
  two_worlds.run(play, worlds => {
    team = tidewater()
    ada = team.add_adviser("ada")
    inviting = Server.invitations.send(team.id, "ivy@example.com")
    _ = worlds.secretly(
      owner: team.founder,
      outsiders: [ada],
      () => team.founder.post_call(inviting),
    )
    _ = ada.post_call(inviting)
    guess_at_invitation(team, ada)
    _ = ada.post_call(team.review())
    _ = ada.post_call(team.withdrawing("ivy"))
  })
}

test "nobody but the founder can tell that an invitation was sent again, even by guessing its date" {
  set_time_limit(5m)
  two_worlds.run(play, worlds => {
    team = tidewater()
    outsiders = [team.add_adviser("ada"), joined("ivy"), joined("sam")]
    team.invite("ivy")
    press = team.sending_again("ivy")
    _ = worlds.secretly(
      owner: team.founder,
      outsiders: outsiders,
      () => team.founder.post_call(press),
    )
    for outsider in outsiders { _ = outsider.post_call(press) }
  })
}

test "a stranger can't tell that a company exists" {
  set_time_limit(5m)
  two_worlds.run(play, worlds => {
    (fay, sam) = (joined("fay"), joined("sam"))
    outsiders = [sam, scenarios.anonymous()]
    started = worlds.secretly(owner: fay, outsiders: outsiders, () => {
      fay.post_call(Server.companies.start("Tidewater"))
    })

    team = Team { id: json.decode<Text>(started.body), founder: fay }
    for outsider in outsiders {
      guess_at_draft(team, outsider)
      guess_at_invitation(team, outsider)
      _ = outsider.post_call(team.withdrawing("ivy"))
    }
  })
}

test "a founder can't tell whether someone they invite has an account" {
  set_time_limit(5m)
  two_worlds.run(
    play,
    worlds => {
      (team, sam) = (tidewater(), scenarios.anonymous())
      with_code = joining("Sam", "sam@example.com", mailbox: "sam@example.com")
      _ = worlds.secretly(owner: sam, outsiders: [team.founder], () => sam.post_call(with_code))
      _ = sam.post_call(Server.account.sign_in("sam@example.com", "a-password"))
      for _ in 0..4 {
        for _ in 0..2 {
          _ = team.founder.post_call(Server.invitations.send(team.id, "sam@example.com"))
        }

        _ = team.founder.post_call(Server.advisers.roster(team.id))
        _ = team.founder.post_call(team.withdrawing("sam"))
      }
    },
    // There Fay would be handed Sam's own code and password.
    except: ["POST /_calls/account/join", "POST /_calls/account/sign_in"],
  )
}
