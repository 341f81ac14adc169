import server/access_test { Customer }
import server/scenarios
import ./account { joined }
import ./companies
import ./main { play }

with scenarios

// This fails if a user can see or change what's another company's. It finds each export by itself.
test "each route keeps companies apart" {
  set_time_limit(5m)
  access_test.run(play, set_up_company, [
    :shared("/_calls/account/join"),
    :shared("/_calls/reset/*"),
  ])
}

// This is called for each of two companies, on one server.
fn set_up_company(name: Str) -> Customer {
  (owner, signed_out) = (joined(name), joined("old-{name}"))
  expect signed_out.post("/_calls/sign_out", "").status() == 204
  _ = owner.send(Server.companies.start("{name} Ltd"))
  Customer { people: [owner], refused: [(signed_out, "/_calls/account/my_name")] }
}
