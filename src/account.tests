// Joining, signing in and passwords, with the helpers that scenes use for them.
import calls { ExportCall }
import test_tabs { BrowserTab, open_tab }
import server/scenarios {
  Checkpoint, TestClient, anonymous, as_user, becomes_true, checkpoint, wait,
}
import ./main { play }
import ./reset

// A mail that has a code in its first line.
pub table CodeMail | subject: Str          | before_code: Str {
  joining          | "Your code to join"   | ""
  reset            | "Reset your password" | "https://app.example/reset#"
}

// There has to be just one such mail. `mailbox` is where it has to go. Without one, this waits in
// case another goes to some other spelling.
pub fn mailed_code(kind: CodeMail, since: Checkpoint, mailbox: Str? = none) -> Text {
  if mailbox is none { wait(20s) }
  prefix: Text = if mailbox is some(to) { "MAIL {to}" } else { "MAIL" }
  expect becomes_true(20s, () => not since.outgoing_calls(prefix).is_empty())
  mails = since.outgoing_calls(prefix).filter(it => it.header("subject") == kind.subject)
  expect mails.size == 1
  line = copy mails[0].body.lines()[0]
  Text(line.strip_prefix(kind.before_code) else panic("the mail begins with its code"))
}

// Asks for a code, and returns the call that joins with it. Fails if the address is refused.
pub fn joining(name: Str, email: Str, mailbox: Str? = none) -> ExportCall<()> {
  since = checkpoint()
  anonymous().send(Server.account.join(name, email, "a-password", none))
  Server.account.join(name, email, "a-password", mailed_code(:joining, since, mailbox))
}

pub fn joined(name: Str) -> TestClient {
  client_after(name, joining(name, "{name}@example.com", "{name.lower_ascii()}@example.com"))
}

// Di, who has joined with this address.
pub fn joined_at(email: Str, mailbox: Str? = none) -> TestClient {
  client_after("di", joining("Di", email, mailbox))
}

pub fn expect_taken(email: Str) {
  expect anonymous().send(joining("Di", email)) fails e
    and e.message.contains("already has an account")
}

pub fn signed_in(name: Str) -> TestClient { signed_in_at("{name}@example.com", name: name) }

pub fn signed_in_at(email: Str, password: Str = "a-password", name: Str = "di") -> TestClient {
  client_after(name, Server.account.sign_in(email, password))
}

// The name of whoever these details sign in.
pub fn signed_in_as(email: Str, password: Str = "a-password") -> Text {
  signed_in_at(email, password).send(Server.account.my_name())
}

fn client_after(name: Str, call: ExportCall<()>) -> TestClient {
  reply = anonymous().post_call(call)
  expect reply.status() == 200
  as_user(name).with_login(reply)
}

// Asks for a link with this spelling, and uses it.
pub fn reset_password(email: Str, password: Str) {
  since = checkpoint()
  anonymous().send(Server.reset.send_link(email))
  code = mailed_code(:reset, since)
  expect since.outgoing_calls("MAIL").size == 1
  anonymous().send(Server.reset.set_password(code, password))
}

pub fn join_by_form(tab: BrowserTab, name: Str, email: Str, mailbox: Str? = none) {
  tab.click("Create an account")
  tab.type("Email", email)
  tab.type("Name", name)
  tab.type("Password", "a-password")
  since = checkpoint()
  tab.click("Join")
  tab.type("Code", mailed_code(:joining, since, mailbox))
  tab.click("Join")
}

pub fn sign_in_by_form(tab: BrowserTab, email: Str, password: Str = "a-password") {
  tab.type("Email", email)
  tab.type("Password", password)
  tab.click("Sign in")
}

test "signing in takes the right password, which its owner can change" with scenarios, test_tabs {
  play(() => {
    (_, tab) = (joined("ann"), open_tab("/"))
    sign_in_by_form(tab, "ann@example.com", "a-wrong-one")
    expect tab.is_visible("Those details don't match an account.")
    sign_in_by_form(tab, "ann@example.com")
    tab.visit("/account")
    tab.type("Current password", "a-password")
    tab.type("New password", "another-password")
    tab.click("Change password")
    expect tab.is_visible("Your password has been changed.")
  })
}

test "nobody joins without the code that was mailed to their address" with scenarios {
  play(() => {
    since = checkpoint()
    anonymous().send(Server.account.join("ann", "ann@example.com", "a-password", none))
    code = mailed_code(:joining, since, "ann@example.com")
    expect anonymous().send(Server.account.join("bo", "bo@example.com", "a-password", code)) fails e
      and e.message.contains("That code is wrong")
    expect anonymous().send(Server.account.sign_in("bo@example.com", "a-password")) fails _
  })
}
