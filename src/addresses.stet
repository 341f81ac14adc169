// Email addresses. A person's and an invitation's are both read here, so that they always agree.
import smtp
import unicode
import server/account as accounts

// The one spelling that an address is saved, compared and mailed under, or none if it's no address.
pub fn read(typed: Str) -> Text? {
  trimmed = unicode.trim(typed)
  if trimmed.char_count() > 254 { return none }  // too long to be one, and slow to respell
  (local_part, some(domain)) = trimmed.cut('@') else return none
  plain = plain_domain(domain)

  // Respelling can spoil an odd half of an address, as by making it too long. It's then respelled
  // less, and the other half as usual.
  for mailbox in [lower_local_part(local_part), local_part.lower_ascii()] {
    for host in [ascii_domain(plain), lowered(plain), domain.lower_ascii()] {
      address: Text = "{settle_sigmas(mailbox)}@{host}"
      if can_join(address) { return address }
    }
  }

  none
}

// These are the tests that `backend.sign_up_with_code` makes.
fn can_join(address: Str) -> Bool {
  accounts.is_email(address) and smtp.Address.parse_international(address) is not none
}

// Capitals make no difference, and nor does whether an accent is a character of its own.
fn lowered(text: Str) -> Text { unicode.nfc(unicode.lower(text)) }

fn lower_local_part(local_part: Str) -> Text {
  lower = lowered(local_part)

  // The sign for kelvins would become a k, and so give its owner someone else's mailbox.
  if lower.bytes.all(byte => byte < 128) { local_part.lower_ascii() } else { lower }
}

// σ and ς are one letter, which is written ς at the end of a word.
fn settle_sigmas(local_part: Str) -> Text {
  chars = local_part.chars.list()
  var settled = ""
  for at, c in chars {
    ends_word = at > 0
      and unicode.is_letter(chars[at - 1])
      and not (chars.get(at + 1) is some(next) and unicode.is_letter(next))
    settled.push_char(if c is not 'σ' | 'ς' { c } else if ends_word { 'ς' } else { 'σ' })
  }

  settled
}

// As browsers and mail servers do, this takes wide letters for plain ones and skips hidden ones.
fn plain_domain(domain: Str) -> Text {
  var plain = ""
  for c in unicode.nfkc(domain).replace("。", ".").chars {
    if not unicode.is_default_ignorable(c) { plain.push_char(c) }
  }

  plain
}

// The domain's xn-- spelling, or just its lower case if it has none.
fn ascii_domain(plain: Str) -> Text {
  // smtp only gives a domain that spelling after a local part that's ASCII.
  stand_in = smtp.Address.parse_international("x@{plain}") else return lowered(plain)
  lowered(stand_in.with_ascii_domain().as_str()["x@".size..])
}
