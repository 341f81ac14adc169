// Email addresses. A person's and an invitation's are both read here, so that they always agree.
import smtp
import unicode
import server/account as accounts

// The one spelling that an address is saved, compared and mailed under, or none if it's no address.
pub fn read(typed: Str) -> Text? {
  trimmed = unicode.trim(typed)
  if trimmed.char_count() > 254 { return none }  // too long to be one, and slow to respell
  (local_part, some(domain)) = trimmed.cut('@') else return none
  address = "{respell_local_part(local_part)}@{respell_domain(domain)}"
  if can_join(address) { return address }

  // Respelling can spoil an odd address, as by making it too long.
  if can_join(trimmed) { trimmed.lower_ascii() } else { none }
}

// An address that was saved, perhaps by an earlier release, as it's spelled today.
pub fn respelled(saved: Str) -> Text { read(saved) else saved }

// These are the tests that `backend.sign_up_with_code` makes.
fn can_join(address: Str) -> Bool {
  accounts.is_email(address) and smtp.Address.parse_international(address) is not none
}

// Capitals make no difference, and nor does whether an accent is a character of its own.
fn respell_local_part(local_part: Str) -> Text {
  lowered = unicode.nfc(unicode.lower(local_part))

  // The sign for kelvins would become a k, and so give its owner someone else's mailbox.
  if lowered.bytes.all(byte => byte < 128) { local_part.lower_ascii() } else { lowered }
}

// As browsers and mail servers do, this takes wide letters for plain ones and skips hidden ones.
fn respell_domain(domain: Str) -> Text {
  var plain = ""
  for c in unicode.nfkc(domain).replace("。", ".").chars {
    if not unicode.is_default_ignorable(c) { plain.push_char(c) }
  }

  // smtp only gives a domain its xn-- spelling after a local part that's ASCII.
  stand_in = smtp.Address.parse_international("x@{plain}") else return plain
  stand_in.with_ascii_domain().as_str()["x@".size..].lower_ascii()
}
