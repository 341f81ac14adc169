import calls { Edit }
import server/access_test { Customer }
import server/request_search
import server/scenarios
import ./account { joined }
import ./advisers
import ./helpers { founded }
import ./pins
import ./shown { Wording }
import ./main { play }
import ./drafts

with scenarios

// This fails if a user can see or change what's another company's. It finds each export by itself.
test "each route keeps companies apart" {
  set_time_limit(5m)
  access_test.run(play, set_up_company, [
    :shared("/_calls/account/join"),
    :shared("/_calls/reset/*"),
  ])
}

// This sends generated requests, and fails if one panics or gets a 500 in place of a refusal.
// A seed takes half a minute, so it tries just two.
test "no request breaks a rule" {
  set_time_limit(10m)
  request_search.run(play, each(0, 1), set_up_company)
}

const only_for_founders = """
  /_calls/advisers/remove /_calls/invitations/send /_calls/invitations/withdraw
  /_calls/invitations/send_again /_calls/companies/rename /_calls/drafts/* /_calls/publishing/*
  """

// This is called for each of two companies, on one server.
fn set_up_company(name: Str) -> Customer {
  (owner, signed_out) = (joined(name), joined("old-{name}"))
  expect signed_out.post("/_calls/sign_out", "").status() == 204
  team = founded("{name} Ltd", owner)
  leaver = team.add_adviser("left-{name}")
  removal = Server.advisers.remove(team.id, team.id_of("left-{name}"))
  team.invite("gone-{name}")
  team.withdraw("gone-{name}")
  invitee = joined("new-{name}")
  team.invite("new-{name}")
  team.send_again("new-{name}")
  helper = team.add_adviser("aid-{name}")
  team.write("Fir {name}", :warmer)
  team.publish_three()
  helper.send(team.pin("acme"))
  helper.send(Server.pins.take_back(team.id, "acme"))
  helper.send(team.pin("acme", "What now, {name}?", replacing: "acme"))
  elm = Wording { name: "Elm", mark: :warmer, news: "They like {name}." }
  owner.send(Server.drafts.add_line(team.id, elm))
  _ = owner.send(Server.drafts.change_line(team.id, "elm", Edit.of(elm, elm)))
  Customer {
    people: [owner, helper, invitee],
    refused: [(signed_out, "/_calls/account/my_name"), (helper, only_for_founders)],
    leavers: [(leaver, owner.new_call(removal))],
  }
}
