import server/access_test { Customer }
import server/scenarios
import ./account { joined }
import ./advisers
import ./companies
import ./helpers { Team }
import ./main { play }
import ./invitations

with scenarios

// This fails if a user can see or change what's another company's. It finds each export by itself.
test "each route keeps companies apart" {
  set_time_limit(5m)
  access_test.run(play, set_up_company, [
    :shared("/_calls/account/join"),
    :shared("/_calls/reset/*"),
  ])
}

const only_for_founders = """
  /_calls/advisers/remove /_calls/invitations/send /_calls/invitations/withdraw
  """

// This is called for each of two companies, on one server.
fn set_up_company(name: Str) -> Customer {
  (owner, signed_out) = (joined(name), joined("old-{name}"))
  expect signed_out.post("/_calls/sign_out", "").status() == 204
  team = Team { id: owner.send(Server.companies.start("{name} Ltd")), founder: owner }
  leaver = team.add_adviser("left-{name}")
  removal = Server.advisers.remove(team.id, team.id_of("left-{name}"))
  team.invite("gone-{name}")
  owner.send(Server.invitations.withdraw(team.id, "gone-{name}@example.com"))
  invitee = joined("new-{name}")
  team.invite("new-{name}")
  helper = team.add_adviser("aid-{name}")
  Customer {
    people: [owner, helper, invitee],
    refused: [(signed_out, "/_calls/account/my_name"), (helper, only_for_founders)],
    leavers: [(leaver, owner.new_call(removal))],
  }
}
