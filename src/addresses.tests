// Which spellings are one address. Joining decides what an address is, so these tests compare
// inviting with that. respelling.tests has the addresses that an earlier release saved.
import tasks
import test_tabs { css, open_tab }
import server/scenarios { TestClient, anonymous, checkpoint, wait }
import ./account {
  expect_taken, join_by_form, joined, joined_at, joining, reset_password, sign_in_by_form,
  signed_in_as,
}
import ./advisers
import ./companies
import ./helpers { Team, tidewater }
import ./invitations
import ./main { play }
import ./reset
import ./updates

with scenarios

const local_parts: List<Text> = [
  "Di",
  "a/b",
  "a..b",
  "josé",
  "JOSÉ",
  "jose\u{301}",
  "İpek",
  "νίκος",
  "用户",
  "a b",
  "",
]

const domains: List<Text> = [
  "Example.com", "BÜCHER.example", "xn--bcher-kva.example", "faß.example", "ｅxample.com",
  "☃.example", "℀.example", "1.2.3.4", "[1.2.3.4]", "localhost", "example.com.", "",
]

fn expect_invitable_if_it_can_join(team: Team, email: Str, joins_first: Bool) {
  var guest = if joins_first { try_joining(email) } else { none }
  (since, is_invited) = (checkpoint(), is_sent(team, email))
  wait(5s)
  expect since.outgoing_calls("MAIL").size == if is_invited { 1 } else { 0 }
  if not joins_first { guest = try_joining(email) }
  expect is_invited == (guest is not none)

  adviser = guest else return
  expect adviser.send(Server.invitations.received()).map(it => it.company) == ["Tidewater"]
  adviser.send(Server.invitations.accept(team.id))
}

fn try_joining(email: Str) -> TestClient? {
  some(joined_at(email)) catch _ { none }
}

fn is_sent(team: Team, email: Str) -> Bool {
  team.invite_at(email) catch _ { return false }
  true
}

test "an address can be invited just if it can join, whichever happens first" {
  set_time_limit(2m)
  (domain, local_part, joins_first) = (each(domains), each(local_parts), each(true, false))
  play(() => expect_invitable_if_it_can_join(tidewater(), "{local_part}@{domain}", joins_first))
}

test "so it is with any ASCII character in it" {
  set_time_limit(2m)
  c = Char(u8(each(0..128)))
  play(() => {
    team = tidewater()
    for email in ["a{c}b@example.com", "c@d{c}e.example"] {
      expect_invitable_if_it_can_join(team, email, true)
    }
  })
}

// A founder is shown the saved spelling, and may invite that.
test "a saved address is read as itself" (text: Text) {
  for local_part in local_parts + [text] {
    for domain in domains + ["{text}.example"] {
      if read("{local_part}@{domain}") is some(address) { expect read(address) == address }
    }
  }
}

// Whether someone who joined with one spelling sees an invitation to the other.
fn is_seen(joined_as: Str, invited_as: Str) -> Bool {
  team = tidewater()
  guest = joined_at(joined_as)
  team.invite_at(invited_as)
  is_listed = not guest.send(Server.invitations.received()).is_empty()
  expect (guest.post_call(Server.invitations.accept(team.id)).status() == 200) == is_listed
  is_listed
}

test "an invitation is found under any spelling of its address" {
  spellings: List<Text> = each(
    [
      "di@bücher.example",
      "DI@BÜCHER.example",
      "di@bu\u{308}cher.example",
      "di@XN--bcher-kva.example",
    ],
    ["josé@bücher.example", "JOSÉ@xn--bcher-kva.example", "jose\u{301}@Bücher.example"],
    ["ada@example.com", "ada@ｅxample.com", "ada@exampᴸe.com"],
  )
  (joined_as, invited_as) = (each(spellings), each(spellings))
  play(() => { expect is_seen(joined_as, invited_as) })
}

test "an invitation isn't found under an address that only resembles its own" {
  pair: List<Text> = each(
    ["josé@example.com", "jose@example.com"],
    ["kate@example.com", "\u{212a}ate@example.com"],  // the sign for kelvins
    ["sam@example.com", "ſam@example.com"],
    ["ipek@example.com", "İpek@example.com"],
    ["ada@example.com", "ａda@example.com"],
    ["ada@example.com", "ada+1@example.com"],
    ["di@bücher.example", "di@bucher.example"],
    ["di@faß.example", "di@fass.example"],
  )
  first = each(0, 1)
  play(() => { expect not is_seen(pair[first], pair[1 - first]) })
}

test "someone whose domain has an accent finds the invitation that was mailed to them" {
  play(() => {
    team = tidewater()
    (typed, mailbox) = each(
      ("di@bücher.example", "di@xn--bcher-kva.example"),
      ("Di@BÜCHER.example", "di@xn--bcher-kva.example"),
      ("di@faß.example", "di@xn--fa-hia.example"),
      ("di@οδος.example", "di@xn--pxavbm.example"),
    )
    di = joined_at(typed, mailbox)
    team.invite_at(mailbox)
    expect di.send(Server.invitations.received()).map(it => it.company) == ["Tidewater"]
  })
}

test "an accented domain is invited as it's spelled, and is one address with its xn-- spelling" {
  play(() => {
    team = tidewater()
    team.publish_three()
    di = joined_at("di@bücher.example", "di@xn--bcher-kva.example")
    team.invite_at("Di@bücher.example")
    expect di.send(Server.invitations.received()).map(it => it.company) == ["Tidewater"]
    expect team.invite_at("di@xn--bcher-kva.example") fails e
      and e.message == "You've already invited them."
    di.send(Server.invitations.accept(team.id))
    expect di.send(Server.updates.one(team.id, none))?.number == 3
  })
}

test "an address with an accent, a slash or a question mark is invited, and then joins" {
  play(() => {
    team = tidewater()
    emails: List<Text> = ["josé@example.com", "a/b@example.com", "a?b@example.com"]
    for email in emails { team.invite_at(email) }
    wait(1m)
    jose = joined("jose")
    expect jose.send(Server.invitations.received()).is_empty()
    expect jose.send(Server.invitations.accept(team.id)) fails e and e.kind is :not_found

    for email in emails {
      guest = joined_at(email, email)
      expect guest.send(Server.invitations.received()).map(it => it.company) == ["Tidewater"]
      guest.send(Server.invitations.accept(team.id))
    }

    roster = team.founder.send(Server.advisers.roster(team.id))
    expect roster.advisers.filter_map(it => it.email).sorted() == emails.sorted()
    for email in ["ada", "ada@"] {
      expect team.invite_at(email) fails e and e.message.contains("email address")
    }
  })
}

// A browser's email field has rules of its own, and tidies what's typed in it.
test "what the page takes for inviting, it takes for joining and signing in" with test_tabs {
  set_time_limit(2m)
  email = each(
    "josé@example.com",
    "josé@bücher.example",
    " Di@bücher.example ",
    "a/b?c@example.com",
    "ada@ｅxam\u{ad}ple。com",
  )
  play(() => {
    team = tidewater()
    fay = team.open_advisers()
    fay.type("Their email", email)
    fay.click("Invite")
    expect fay.count(css(".invited")) == 1

    guest = open_tab("/", browser: "laptop")
    join_by_form(guest, "Di", email)
    expect guest.is_visible("Accept Tidewater")

    phone = open_tab("/", browser: "phone")
    sign_in_by_form(phone, email)
    phone.click("Accept Tidewater")
    expect phone.is_visible("You advise fay")
  })
}

test "an address with an accent can ask for a new password, and what's no address can't"
    with test_tabs {
  play(() => {
    _ = joined_at("josé@example.com", "josé@example.com")
    (tab, since) = (open_tab("/forgot-password"), checkpoint())
    tab.type("Email", "jose")
    tab.click("Send a link")
    expect tab.count(css(".field-error")) == 1
    tab.type("Email", "josé@example.com")
    tab.reload()  // The page puts back what was typed.
    tab.click("Send a link")
    wait(20s)
    expect since.outgoing_calls("MAIL josé@example.com").size == 1
  })
}

test "the page invites the domain that was typed, though a browser would respell it"
    with test_tabs {
  play(() => {
    team = tidewater()
    di = joined_at("di@faß.example", "di@xn--fa-hia.example")
    fay = team.open_advisers()
    fay.type("Their email", "di@faß.example")
    fay.click("Invite")
    expect di.send(Server.invitations.received()).size == 1
  })
}

// ## One account for an address

test "a domain's accented and xn-- forms are one account, whichever joined" with test_tabs {
  spellings: List<Text> = ["zoë@bücher.example", "zoë@xn--bcher-kva.example"]
  first = each(0, 1)
  (joined_as, other) = (spellings[first], spellings[1 - first])
  play(() => {
    team = tidewater()
    zoe = joined_at(joined_as)
    team.invite_at(joined_as)
    zoe.send(Server.invitations.accept(team.id))
    tab = open_tab("/", browser: "phone")
    sign_in_by_form(tab, other)
    expect tab.is_visible("Tidewater")

    reset_password(other, "another-password")
    expect signed_in_as(joined_as, "another-password") == "Di"
    expect_taken(other)
    stranger = joined_at("zoe@bücher.example")
    expect stranger.send(Server.companies.mine()).is_empty()
    expect stranger.send(Server.invitations.received()).is_empty()
  })
}

test "a Greek address in capitals has the one invitation to it in lower case" {
  play(() => {
    team = tidewater()
    nikos = joined_at("ΝΊΚΟΣ.ΠΑΠΆΣ@example.com")
    team.invite_at("νίκος.παπάς@example.com")
    expect nikos.send(Server.invitations.received()).size == 1
    expect team.invited().map(it => it.address) == ["νίκος.παπάς@example.com"]

    wait(1m)
    since = checkpoint()
    expect team.invite_at("ΝΊΚΟΣ.ΠΑΠΆΣ@example.com") fails e
      and e.message == "You've already invited them."
    wait(1m)
    expect since.outgoing_calls("MAIL").is_empty()
    nikos.send(Server.invitations.accept(team.id))
    expect nikos.send(Server.companies.one(team.id)).role is :adviser
  })
}

// ## Every spelling, for everything

// Each list has the spellings of one address.
const families: List<List<Text>> = [
  ["zoë@bücher.example", "ZOË@XN--BCHER-KVA.example", "zoe\u{308}@bu\u{308}cher.example"],
  ["ada@example.com", "ADA@ｅxample.com", "ada@exampᴸe.com"],
  ["νίκος.παπάς@example.com", "ΝΊΚΟΣ.ΠΑΠΆΣ@example.com", "νίκοσ.παπάσ@example.com"],

  // This domain has no xn-- form that the mail library knows.
  ["di@☃ü.example", "di@☃Ü.EXAMPLE", "di@☃u\u{308}.example"],

  // In lower case, this would be too long before the @.
  [
    "{"İ".repeat(30)}σς@bücher.example",
    "{"İ".repeat(30)}σς@xn--bcher-kva.example",
    "{"İ".repeat(30)}ςσ@Bücher.example",
  ],
]

test "any spelling signs in, resets the password, is refused a second account and is invited" {
  set_time_limit(2m)
  family = each(families)
  joined_as = each(family)
  play(() => {
    team = tidewater()
    guest = joined_at(joined_as)
    for email in family {
      team.invite_at(email)
      expect guest.send(Server.invitations.received()).size == 1
      guest.send(Server.invitations.decline(team.id))
    }

    wait(1m)
    for at, email in family {
      expect team.invite_at(email) fails e and e.message.contains("invited them 3 times")
      expect_taken(email)
      reset_password(email, "password-number-{at}")
      expect family.all(it => signed_in_as(it, "password-number-{at}") == "Di")
      wait(10m)
    }
  })
}

test "an address's spellings share its limits on codes and on password links" {
  family = each(families)
  play(() => {
    _ = joined_at(family[0])
    since = checkpoint()
    for email in family + family {
      anonymous().send(Server.account.join("Di", email, "a-password", none))
      anonymous().send(Server.reset.send_link(email))
      wait(20s)
    }

    // Joining took the first of the hour's five codes.
    subjects = since.outgoing_calls("MAIL").map(it => it.header("subject"))
    expect subjects.count(it => it == "Your code to join") == 4
    expect subjects.count(it => it == "Reset your password") == 1
  })
}

test "when several spellings join at once, there's one account" {
  family = each(families)
  play(() => {
    joinings = family.map(email => joining("Di", email))
    replies = simulate(only: [], () => tasks.map_index(3, i => anonymous().post_call(joinings[i])))
    expect replies.count(reply => reply.status() == 200) == 1
    expect replies.count(reply => reply.contains("already has an account")) == 2
  })
}

table Piece | spellings: List<Text> {
  sigma     | ["σ", "ς", "Σ"]
  alpha     | ["ά", "Ά", "α\u{301}"]
  latin     | ["e", "E", "e"]
  accented  | ["ë", "E\u{308}", "Ë"]
  dot       | [".", ".", "."]
  digit     | ["1", "1", "1"]
  mark      | ["'", "'", "'"]
}

type Choice = Int where 0 <= it < 3
type Spelled = List<(Piece, Choice)> where it.size <= 12

fn spell(pieces: Spelled, is_plain: Bool) -> Text {
  "{pieces.map(((piece, at)) => piece.spellings[if is_plain { 0 } else { at }]).join("")}@example.com"
}

test "two spellings are one address just when they have the same letters" (
  one: Spelled,
  other: Spelled,
) {
  address = read(spell(one, false))
  expect address == read(spell(one, true))
  if address is not none and one.map(it => it.0) != other.map(it => it.0) {
    expect address != read(spell(other, false))
  }
}
